test "objects go end to end, across pages and as the heap grows" {
  var pages = Pages.new(), memory = Memory {}, end = 0
  for size in [33, 33, 1, 4000, 33, 10_000, 2] {
    expect pages.reserve(edit memory, size) == end
    end += size
    expect pages.used_words() == end and memory.words.size >= end
  }
}

test "an object takes the lowest hole that it fits" {
  var pages = Pages.new(), memory = Memory {}
  _ = pages.reserve(edit memory, 14 * 64)
  expect pages.begin_collection() == [Run { first: 0, end: 14 }]
  pages.end_collection([12, 3, 9].map(first => Run { first, end: first + 1 }))

  expect pages.reserve(edit memory, 64) == 0
  expect pages.reserve(edit memory, 5 * 64) == 4 * 64
  expect pages.reserve(edit memory, 2 * 64) == 64  // This is the rest of the first hole.
  expect pages.reserve(edit memory, 2 * 64) == 10 * 64
  expect pages.reserve(edit memory, 1) == 13 * 64
}

test "a small object follows a large one, unless there's a wide hole below them" {
  var pages = Pages.new(), memory = Memory {}
  width = each(7, 8)
  _ = pages.reserve(edit memory, 10 * 64)
  _ = pages.begin_collection()
  pages.end_collection([Run { first: width, end: width + 1 }])

  large = pages.reserve(edit memory, 513)
  expect large == (width + 1) * 64
  expect pages.reserve(edit memory, 2) == if width == 8 { 0 } else { large + 513 }
}

test "words that are taken back are the next to be handed out, wherever they were" {
  // The holes have 2, 8, 12 and 20 pages.
  var pages = Pages.new(), memory = Memory {}
  _ = pages.reserve(edit memory, 46 * 64)
  _ = pages.begin_collection()
  pages.end_collection([2, 11, 24, 45].map(first => Run { first, end: first + 1 }))

  sizes = [1, 64, 65, 128, 129, 512, 513, 768, 769, 1280, 1281, 5000]
  _ = pages.reserve(edit memory, each(sizes))
  used = pages.used_words()
  size = each(sizes)
  at = pages.reserve(edit memory, size)
  reserved = memory.words.size
  for _ in 0..3 {
    pages.take_back(at)
    expect pages.used_words() == used
    expect pages.reserve(edit memory, size) == at and memory.words.size == reserved
  }
}

test "a small object doesn't take the place of a large one above a wide hole" {
  var pages = Pages.new(), memory = Memory {}
  _ = pages.reserve(edit memory, 30 * 64)
  _ = pages.begin_collection()
  pages.end_collection([8, each(9, 29)].map(first => Run { first, end: first + 1 }))

  pages.take_back(pages.reserve(edit memory, 513))
  expect pages.reserve(edit memory, 2) == 0
}

type Words = Int where 1 <= it <= 700
type Round { made: List<Words>, copied: List<Words>, held_pages: u64 }

// Reserves each size, and expects that none of the words was already taken.
fn reserve_all(edit pages: Pages, edit memory: Memory, sizes: [Words]) {
  for size in sizes {
    at = pages.reserve(edit memory, size)
    expect not memory.words[at..at + size].has(1)
    memory.words[at..at + size].fill(1)
  }
}

test "no word is handed out twice, or while its page is held" (rounds: List<Round>) {
  var pages = Pages.new(), memory = Memory {}
  for round in rounds {
    reserve_all(edit pages, edit memory, round.made)
    old_runs = pages.begin_collection()
    for run in old_runs { memory.words[run.first * 64..run.end * 64].fill(1) }
    reserve_all(edit pages, edit memory, round.copied)

    var held = List<Run>()
    for run in old_runs {
      for page in run.first..run.end {
        if ((round.held_pages >> (page % 64)) & 1) == 1 {
          held.push(Run { first: page, end: page + 1 })
        } else {
          memory.words[page * 64..(page + 1) * 64].fill(0)
        }
      }
    }

    pages.end_collection(held)
    taken = memory.words.chunks(64).filter(page => page.has(1)).size
    expect pages.used_words() == taken * 64
    expect taken + pages.holes.runs.sum(hole => Int(hole.page_count())) == pages.state.top
  }
}
