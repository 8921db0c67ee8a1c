// What a collection tells its caller.

import ./handles { Handle }

// A stack word that landed inside an object, and so might have been a reference. Space that several
// words share is charged to the first of them on the stack.
pub data DoubtfulWord {
  // The word's index in the stack, its value, and the object that it landed in.
  slot: Size,
  word: u64,
  object: u64,

  // The size of the pages that it held in place.
  held_bytes: Size,

  // The part of those pages that has no live object, and yet can't be reused.
  wasted_bytes: Size,

  // The size of the objects that it kept alive, whether they stayed or were copied. Those that a
  // strong handle reaches don't count.
  live_bytes: Size,
}

// All the space that's charged to this word.
pub fn DoubtfulWord.held_back_bytes(self) -> Int { @live_bytes + @wasted_bytes }

pub data Report {
  // A row for each doubtful word, in the stack's order.
  words: List<DoubtfulWord>,

  // The size of the objects that strong handles reach. No word is charged for those.
  handle_bytes: Size = 0,

  // The weak handles that this collection cleared, in the order in which they were made.
  cleared: List<Handle> = [],
}

pub fn Report.held_bytes(self) -> Int { @words.sum(word => Int(word.held_bytes)) }

pub fn Report.wasted_bytes(self) -> Int { @words.sum(word => Int(word.wasted_bytes)) }

pub fn Report.live_bytes(self) -> Int { @handle_bytes + @words.sum(word => Int(word.live_bytes)) }

pub fn Report.copied_bytes(self) -> Int { @live_bytes() - (@held_bytes() - @wasted_bytes()) }

// A table with the costliest word first, and then the totals.
pub Report is Shown {
  fn text(self) -> Text {
    widths = Column.all.map(column => column.width_for(@words))
    var out = ""
    add_row(edit out, widths, column => column.heading)
    for row in @words.sorted_by(word => -word.held_back_bytes()) {
      add_row(edit out, widths, column => column.format(column.number_in(row)))
    }

    if @handle_bytes > 0 {
      out.add("{@handle_bytes.with_commas()} bytes kept by handles\n")
    }

    out.add("{@live_bytes().with_commas()} bytes live ({@copied_bytes().with_commas()} copied), ")
    out.add("{@held_bytes().with_commas()} held ({@wasted_bytes().with_commas()} wasted)")
    out
  }
}

type Notation = digits | hex | with_commas
type Side = left | right

// The printed table's columns, from left to right. `side` is the one that a column's entries are
// aligned on, and `gap` is the number of spaces before it.
table Column | heading: Str | notation: Notation | side: Side | least_width: Int | gap: Int {
  slot       | "slot"       | :digits            | :right     | 6                | 0
  word       | "word"       | :hex               | :left      | 14               | 2
  held       | "held"       | :with_commas       | :right     | 11               | 1
  wasted     | "wasted"     | :with_commas       | :right     | 11               | 1
  live       | "live"       | :with_commas       | :right     | 11               | 1
  held_back  | "held back"  | :with_commas       | :right     | 11               | 1
}

fn Column.number_in(self, row: DoubtfulWord) -> u64 {
  match self {
    :slot => u64(row.slot)
    :word => row.word
    :held => u64(row.held_bytes)
    :wasted => u64(row.wasted_bytes)
    :live => u64(row.live_bytes)
    :held_back => u64(row.held_back_bytes())
  }
}

fn Column.format(self, number: u64) -> Text {
  match @notation {
    :digits => "{number}"
    :hex => "0x{number.hex(12)}"
    :with_commas => Int(number).with_commas()
  }
}

// A column's widest entry is its largest number, so no other has to be formatted.
fn Column.width_for(self, rows: [DoubtfulWord]) -> Int {
  var largest = u64(0)
  for row in rows { largest = max(largest, @number_in(row)) }
  max(@least_width, @format(largest).size)
}

// `widths` has an entry for each column.
fn add_row(edit out: Text, widths: [Int], entry_in: fn(Column) -> Text) {
  for index, column in Column.all {
    entry = entry_in(column)
    padding = widths[index] - entry.size
    (before, after) = match column.side {
      :left => (0, padding)
      :right => (padding, 0)
    }

    for _ in 0..column.gap + before { out.push(' ') }
    out.add(entry)
    for _ in 0..after { out.push(' ') }
  }

  out.add("\n")
}
