test "objects go end to end, across pages and as the heap grows" {
  var pages = Pages.new(), space = Memory {}, end = 0
  for size in [33, 33, 1, 4000, 33, 10_000, 2] {
    expect pages.reserve(edit space, size) == end
    end += size
    expect pages.used_words() == end and space.words.size >= end
  }
}

test "an object takes the smallest hole that it fits" {
  var pages = Pages.new(), space = Memory {}
  _ = pages.reserve(edit space, 10 * 64)
  expect pages.begin_collection() == [Run { first: 0, end: 10 }]
  pages.end_collection([Run { first: 8, end: 9 }, Run { first: 5, end: 6 }])

  expect pages.reserve(edit space, 64) == 6 * 64
  expect pages.reserve(edit space, 5 * 64) == 0
  expect pages.reserve(edit space, 64) == 7 * 64  // This is the rest of the first hole.
  expect pages.reserve(edit space, 1) == 9 * 64
}

type Words = Int where 1 <= it <= 300
type Round { made: List<Words>, copied: List<Words>, held_pages: u64 }

// Reserves each size, and expects that none of the words was already taken.
fn reserve_all(edit pages: Pages, edit space: Memory, sizes: [Words]) {
  for size in sizes {
    at = pages.reserve(edit space, size)
    expect not space.words[at..at + size].has(1)
    space.words[at..at + size].fill(1)
  }
}

test "no word is handed out twice, or while its page is held" (rounds: List<Round>) {
  var pages = Pages.new(), space = Memory {}
  for round in rounds {
    reserve_all(edit pages, edit space, round.made)
    old_runs = pages.begin_collection()
    for run in old_runs { space.words[run.first * 64..run.end * 64].fill(1) }
    reserve_all(edit pages, edit space, round.copied)

    var held = List<Run>()
    for run in old_runs {
      for page in run.first..run.end {
        if ((round.held_pages >> (page % 64)) & 1) == 1 {
          held.push(Run { first: page, end: page + 1 })
        } else {
          space.words[page * 64..(page + 1) * 64].fill(0)
        }
      }
    }

    pages.end_collection(held)
    taken = space.words.chunks(64).filter(page => page.has(1)).size
    expect pages.used_words() == taken * 64
    expect taken + pages.holes.keys().sum(hole => hole.0) == pages.top
  }
}
