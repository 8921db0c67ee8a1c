// What a collection tells its caller.

import ./handles { Handle }

// A stack word that landed inside an object, and so might have been a reference. Space that several
// words share is charged to the first of them on the stack.
pub data DoubtfulWord {
  // The word's index in the stack, its value, and the object that it landed in.
  slot: Size,
  word: u64,
  object: u64,

  // The size of the pages that it held in place.
  held_bytes: Size,

  // The part of those pages that has no live object, and yet can't be reused.
  wasted_bytes: Size,

  // The size of the objects that it kept alive, whether they stayed or were copied. Those that a
  // strong handle reaches don't count.
  live_bytes: Size,
}

// All the space that's charged to this word.
pub fn DoubtfulWord.held_back_bytes(self) -> Int { @live_bytes + @wasted_bytes }

pub data Report {
  // A row for each doubtful word, in the stack's order.
  words: List<DoubtfulWord>,

  // The size of the objects that strong handles reach. No word is charged for those.
  handle_bytes: Size = 0,

  // The weak handles that this collection cleared, in the order in which they were made.
  cleared: List<Handle> = [],
}

pub fn Report.held_bytes(self) -> Int { @words.sum(word => Int(word.held_bytes)) }

pub fn Report.wasted_bytes(self) -> Int { @words.sum(word => Int(word.wasted_bytes)) }

pub fn Report.live_bytes(self) -> Int { @handle_bytes + @words.sum(word => Int(word.live_bytes)) }

pub fn Report.copied_bytes(self) -> Int { @live_bytes() - (@held_bytes() - @wasted_bytes()) }

// A table with the costliest word first, and then the totals.
pub Report is Shown {
  fn text(self) -> Text {
    var out = table_row("slot", "word", ["held", "wasted", "live", "held back"])
    for row in @words.sorted_by(word => -word.held_back_bytes()) {
      sizes: List<Int> = [row.held_bytes, row.wasted_bytes, row.live_bytes, row.held_back_bytes()]
      out.add(table_row("{row.slot}", "0x{row.word.hex(12)}", sizes.map(n => n.with_commas())))
    }

    if @handle_bytes > 0 {
      out.add("{@handle_bytes.with_commas()} bytes kept by handles\n")
    }

    out.add("{@live_bytes().with_commas()} bytes live ({@copied_bytes().with_commas()} copied), ")
    out.add("{@held_bytes().with_commas()} held ({@wasted_bytes().with_commas()} wasted)")
    out
  }
}

fn table_row(slot: Str, word: Str, sizes: [Text]) -> Text {
  columns = sizes.map(size => size.pad_start(11)).join(" ")
  "{slot.pad_start(6)}  {word.pad_end(14)} {columns}\n"
}
