// A number of any length up to 15 digits.
type Scaled { digits: u8, value: u64 }

fn Scaled.size(self) -> Size { Int(@value % u64(10.pow(Int(@digits % 16)))) }

type Drawn { slot: Scaled, word: u64, held: Scaled, wasted: Scaled, live: Scaled }

test "each column is as wide as its widest entry or its usual width, in the heading and every row" (
  drawn: List<Drawn>,
) {
  words = drawn.map(row => DoubtfulWord {
    slot: row.slot.size(),
    word: row.word,
    object: row.word,
    held_bytes: row.held.size(),
    wasted_bytes: row.wasted.size(),
    live_bytes: row.live.size(),
  })

  var entries: List<List<Text>> = [["slot", "word", "held", "wasted", "live", "held back"]]
  for row in words.sorted_by(word => -(word.live_bytes + word.wasted_bytes)) {
    sizes: List<Int> = [row.held_bytes, row.wasted_bytes, row.live_bytes, row.held_back_bytes()]
    entries.push(["{row.slot}", "0x{row.word.hex(12)}"] + sizes.map(size => size.with_commas()))
  }

  text = "{Report { words }}"
  lines = text.lines()
  expect lines.size == entries.size + 1

  // The words are set to the left, after two spaces, and the numbers to the right, after one.
  var left = 0
  for column, usual in [6, 14, 11, 11, 11, 11] {
    width = max(usual, entries.map(row => row[column].size).max() else 0)
    for index, row in entries {
      entry = row[column]
      padded = if column == 1 { entry.pad_end(width) } else { entry.pad_start(width) }
      expect lines[index].slice(left, left + width) == padded
      if column == 5 { expect lines[index].size == left + width }
    }

    left += width + if column == 0 { 2 } else { 1 }
  }
}
