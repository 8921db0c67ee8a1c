// What a collection tells its caller.

import ./handles { Handle }

// A stack word that landed inside an object, and so might have been a reference. Space that several
// words share is charged to the first of them on the stack.
pub data DoubtfulWord {
  // The word's index in the stack, its value, and the object that it landed in.
  slot: Size,
  word: u64,
  object: u64,

  // The size of the pages that it held in place.
  held_bytes: Size,

  // The part of those pages that has no live object, and yet can't be reused.
  wasted_bytes: Size,

  // The size of the objects that it kept alive, whether they stayed or were copied. Those that a
  // strong handle reaches don't count.
  live_bytes: Size,
}

// All the space that's charged to this word.
pub fn DoubtfulWord.held_back_bytes(self) -> Int { @live_bytes + @wasted_bytes }

pub data Report {
  // A row for each doubtful word, in the stack's order.
  words: List<DoubtfulWord>,

  // The size of the objects that strong handles reach. No word is charged for those.
  handle_bytes: Size = 0,

  // The weak handles that this collection cleared, in the order in which they were made.
  cleared: List<Handle> = [],
}

pub fn Report.held_bytes(self) -> Int { @words.sum(word => Int(word.held_bytes)) }

pub fn Report.wasted_bytes(self) -> Int { @words.sum(word => Int(word.wasted_bytes)) }

pub fn Report.live_bytes(self) -> Int { @handle_bytes + @words.sum(word => Int(word.live_bytes)) }

pub fn Report.copied_bytes(self) -> Int { @live_bytes() - (@held_bytes() - @wasted_bytes()) }

// A table with the costliest word first, and then the totals.
pub Report is Shown {
  fn text(self) -> Text {
    widths = column_widths(@words)
    var out = ""
    add_row(edit out, ["slot", "word", "held", "wasted", "live", "held back"], widths)
    for row in @words.sorted_by(word => -word.held_back_bytes()) {
      add_row(edit out, entries(row.slot, row.word, row.sizes()), widths)
    }

    if @handle_bytes > 0 {
      out.add("{@handle_bytes.with_commas()} bytes kept by handles\n")
    }

    out.add("{@live_bytes().with_commas()} bytes live ({@copied_bytes().with_commas()} copied), ")
    out.add("{@held_bytes().with_commas()} held ({@wasted_bytes().with_commas()} wasted)")
    out
  }
}

fn DoubtfulWord.sizes(self) -> [Int; 4] {
  [@held_bytes, @wasted_bytes, @live_bytes, @held_back_bytes()]
}

fn entries(slot: Size, word: u64, sizes: [Int; 4]) -> [Text; 6] {
  [held, wasted, live, held_back] = sizes
  [
    "{slot}",
    "0x{word.hex(12)}",
    held.with_commas(),
    wasted.with_commas(),
    live.with_commas(),
    held_back.with_commas(),
  ]
}

const least_widths = [6, 14, 11, 11, 11, 11]

// A column's widest entry is its largest number, so no other has to be formatted.
fn column_widths(rows: [DoubtfulWord]) -> List<Int> {
  var slot: Size = 0, word: u64 = 0, sizes = [0; 4]
  for row in rows {
    (slot, word) = (max(slot, row.slot), max(word, row.word))
    for column, size in row.sizes() { sizes[column] = max(sizes[column], size) }
  }

  widest = entries(slot, word, sizes)
  List.filled_by(widest.size, column => max(least_widths[column], widest[column].size))
}

fn add_row(edit out: Text, row: [Text; 6], widths: [Int]) {
  out.add("{row[0].pad_start(widths[0])}  {row[1].pad_end(widths[1])}")
  for column in 2..row.size { out.add(row[column].pad_start(widths[column] + 1)) }
  out.add("\n")
}
