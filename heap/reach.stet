// What a stack means for a heap: which objects it can reach, and which pages it holds. This is the
// spec in the prover's terms, and none of it is compiled.

import ./memory { Memory, address }

// Whether a stack word lands inside the object at `at`.
pub spec fn is_root(space: Memory, stack: [u64], at: Int) -> Bool {
  any word in stack { space.covers(at, word) }
}

// Whether a page has any part of such an object.
pub spec fn is_held_page(space: Memory, stack: [u64], page: Int) -> Bool {
  opaque

  any at in 0..space.words.size {
    is_root(space, stack, at) and at / 64 <= page and 64 * page < space.end_of(at)
  }
}

// Whether an object is wholly on held pages.
pub spec fn stays(space: Memory, stack: [u64], at: Int) -> Bool {
  opaque

  every page in at / 64..(space.end_of(at) + 63) / 64 { is_held_page(space, stack, page) }
}

// Whether a table has an entry for each page, which says whether it's held.
pub spec fn lists_held_pages(is_held: [Bool], space: Memory, stack: [u64]) -> Bool {
  is_held.size >= space.starts.size
    and every page in 0..is_held.size { is_held[page] == is_held_page(space, stack, page) }
}

// A page between an object's first and last has no other object, so only that one can hold it.
pub proof fn inner_page_holds_all(space: Memory, stack: [u64], at: Int) {
  require space.has_sound_tables(), space.starts_at(at)
  claim every page in at / 64 + 1..(space.end_of(at) - 1) / 64 {
    if is_held_page(space, stack, page) { stays(space, stack, at) }
  }
}

pub proof fn held_pages_are_inside(space: Memory, stack: [u64]) {
  require space.has_sound_tables()
  claim every page: Int {
    if is_held_page(space, stack, page) { 0 <= page < space.starts.size }
  }
}

// One more stack word holds the pages of the object that it lands in, and no others.
pub proof fn word_holds_its_pages(space: Memory, stack: [u64], slot: Int, found: Size?) {
  require space.has_sound_tables(), 0 <= slot < stack.size
  require every at in 0..space.words.size { space.covers(at, stack[slot]) == (found == at) }
  require if found is some(at) { at < space.words.size }
  claim every page: Int {
    is_held_page(space, stack[..slot + 1], page)
      == (is_held_page(space, stack[..slot], page)
        or found is some(at) and at / 64 <= page and 64 * page < space.end_of(at))
  }
}
