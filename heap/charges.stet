// What each row of a report has to say, in the prover's terms. None of this is compiled.
//
// A word is charged for what it adds to the strong handles and the words before it, so nothing is
// charged twice or missed.

import ./memory { Memory, position }
import ./reach { is_held_page, reachable_words }
import ./report { DoubtfulWord }

// Whether the word in `slot` is the first to hold a page.
pub spec fn is_charged_page(before: Memory, stack: [u64], slot: Int, page: Int) -> Bool {
  0 <= slot < stack.size
    and is_held_page(before, stack[..slot + 1], page)
    and not is_held_page(before, stack[..slot], page)
}

pub spec fn charged_pages(before: Memory, stack: [u64], slot: Int) -> [Int] {
  range_list(0, before.starts.size).filter(page => is_charged_page(before, stack, slot, page))
}

// The size of the objects that the word in `slot` is the first to reach. `strong` is the strong
// handles' targets.
pub spec fn charged_words(before: Memory, strong: [u64], stack: [u64], slot: Int) -> Int {
  if not 0 <= slot < stack.size { return 0 }
  reachable_words(before, strong + stack[..slot + 1])
    - reachable_words(before, strong + stack[..slot])
}

// Whether a word lands in any object.
pub spec fn is_doubtful(memory: Memory, word: u64) -> Bool {
  any at in 0..memory.words.size { memory.covers(at, word) }
}

pub spec fn is_right_row(
  row: DoubtfulWord,
  before: Memory,
  after: Memory,
  strong: [u64],
  stack: [u64],
) -> Bool {
  pages = charged_pages(before, stack, row.slot)
  stack.get(row.slot) == row.word
    and before.is_object(row.object)
    and before.covers(position(row.object), row.word)
    and row.live_bytes == 8 * charged_words(before, strong, stack, row.slot)
    and row.held_bytes == 512 * pages.size
    and row.wasted_bytes
      == 8 * pages.sum(page => 64 - after.count_occupied(64 * page, 64 * page + 64))
}

// There's a row for each doubtful word, in the stack's order, and each is right.
pub spec fn are_right_rows(
  rows: [DoubtfulWord],
  before: Memory,
  after: Memory,
  strong: [u64],
  stack: [u64],
) -> Bool {
  (every row in rows { is_right_row(row, before, after, strong, stack) })
    and (every index in 1..rows.size { rows[index - 1].slot < rows[index].slot })
    and every slot, word in stack {
      if is_doubtful(before, word) {
        any row in rows { row.slot == slot }
      }
    }
}

// The pages that a word is charged for are one run.
pub proof fn charged_pages_are_run(
  before: Memory,
  stack: [u64],
  slot: Int,
  first: Int,
  end: Int,
  count: Int,
) {
  require 0 <= first <= end, count >= 0
  require every page in 0..count {
    is_charged_page(before, stack, slot, page) == (first <= page < end)
  }

  claim range_list(0, count).filter(page => is_charged_page(before, stack, slot, page))
    == range_list(min(first, count), min(end, count))
  decreases count

  if count > 0 {
    charged_pages_are_run(before, stack, slot, first, end, count - 1)
  }
}
