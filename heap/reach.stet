// Which objects of a heap can be reached, and which of its pages are held. This is the spec in the
// prover's terms, and none of it is compiled.
//
// A strong handle reaches what a stack word with its target's address would, but holds no page. So
// there are two kinds of list here:
// - `sources` decides what survives. It has the strong handles' targets, and then stack words.
// - `stack` decides what's held. It must have only stack words.

import ./memory { Memory, address }

// A root is an object that a word lands inside. `words` may be either kind of list.
pub spec fn is_root(space: Memory, words: [u64], at: Int) -> Bool {
  any word in words { space.covers(at, word) }
}

// Whether the object at `from` has a reference to the one at `to`.
pub spec fn has_reference_to(space: Memory, from: Int, to: Int) -> Bool {
  space.starts_at(from) and any field in from + 1..from + 1 + space.references_of(from) {
    space.word(field) == address(to)
  }
}

// Whether `steps` references lead from a root to the object at `at`.
pub spec fn is_reachable_in(space: Memory, sources: [u64], at: Int, steps: Int) -> Bool {
  decreases max(steps, 0)

  if steps <= 0 { return is_root(space, sources, at) }
  space.starts_at(at) and any from in 0..space.words.size {
    has_reference_to(space, from, at) and is_reachable_in(space, sources, from, steps - 1)
  }
}

// A count with no limit, which a plain Int in an `any` would have.
pub spec data Steps { count: Int }

pub spec fn is_reachable(space: Memory, sources: [u64], at: Int) -> Bool {
  opaque

  any steps: Steps {
    steps.count >= 0 and is_reachable_in(space, sources, at, steps.count)
  }
}

// The total size of the objects that the sources can reach.
pub spec fn reachable_words(space: Memory, sources: [u64]) -> Int {
  opaque

  range_list(0, space.words.size)
    .sum(at => if is_reachable(space, sources, at) { space.end_of(at) - at } else { 0 })
}

// Whether a page has any part of an object that a stack word lands in.
pub spec fn is_held_page(space: Memory, stack: [u64], page: Int) -> Bool {
  opaque

  any at in 0..space.words.size {
    is_root(space, stack, at) and at / 64 <= page and 64 * page < space.end_of(at)
  }
}

// Whether an object is wholly on held pages.
pub spec fn stays(space: Memory, stack: [u64], at: Int) -> Bool {
  opaque

  every page in at / 64..(space.end_of(at) + 63) / 64 { is_held_page(space, stack, page) }
}

// Whether a table has an entry for each page, which says whether it's held.
pub spec fn lists_held_pages(is_held: [Bool], space: Memory, stack: [u64]) -> Bool {
  is_held.size >= space.starts.size
    and every page in 0..is_held.size { is_held[page] == is_held_page(space, stack, page) }
}

// A page between an object's first and last has no other object, so only that one can hold it.
pub proof fn inner_page_holds_all(space: Memory, stack: [u64], at: Int) {
  require space.has_sound_tables(), space.starts_at(at)
  claim every page in at / 64 + 1..(space.end_of(at) - 1) / 64 {
    if is_held_page(space, stack, page) { stays(space, stack, at) }
  }
}

pub proof fn held_pages_are_inside(space: Memory, stack: [u64]) {
  require space.has_sound_tables()
  claim every page: Int {
    if is_held_page(space, stack, page) { 0 <= page < space.starts.size }
  }
}

// One more stack word holds the pages of the object that it lands in, and no others.
pub proof fn word_holds_its_pages(space: Memory, stack: [u64], slot: Int, found: Size?) {
  require space.has_sound_tables(), 0 <= slot < stack.size
  require every at in 0..space.words.size { space.covers(at, stack[slot]) == (found == at) }
  require if found is some(at) { at < space.words.size }
  claim every page: Int {
    is_held_page(space, stack[..slot + 1], page)
      == (is_held_page(space, stack[..slot], page)
        or found is some(at) and at / 64 <= page and 64 * page < space.end_of(at))
  }
}

proof fn is_reachable_by(space: Memory, sources: [u64], at: Int, steps: Steps) {
  require steps.count >= 0, is_reachable_in(space, sources, at, steps.count)
  claim is_reachable(space, sources, at)
}

pub proof fn root_is_reachable(space: Memory, sources: [u64], at: Int) {
  require is_root(space, sources, at)
  claim is_reachable(space, sources, at)
}

pub proof fn target_is_reachable(space: Memory, sources: [u64], from: Int, to: Int) {
  require is_reachable(space, sources, from), has_reference_to(space, from, to), space.starts_at(to)
  claim is_reachable(space, sources, to)

  prove every steps: Steps {
    if steps.count >= 0 and is_reachable_in(space, sources, from, steps.count) {
      is_reachable(space, sources, to)
    }
  } by {
    is_reachable_by(space, sources, to, Steps { count: steps.count + 1 })
  }
}

// A list of sources that has all of another's roots reaches all that the other does.
pub proof fn reaches_no_less(space: Memory, few: [u64], more: [u64]) {
  require every at in 0..space.words.size {
    if is_root(space, few, at) { is_root(space, more, at) }
  }

  claim every at in 0..space.words.size {
    if is_reachable(space, few, at) { is_reachable(space, more, at) }
  }

  prove every at in 0..space.words.size {
    if is_reachable(space, few, at) { is_reachable(space, more, at) }
  } by {
    prove every steps: Steps {
      if is_reachable_in(space, few, at, steps.count) {
        is_reachable_in(space, more, at, steps.count)
      }
    } by {
      reaches_no_less_in(space, few, more, at, steps.count)
    }
  }
}

proof fn reaches_no_less_in(space: Memory, few: [u64], more: [u64], at: Int, steps: Int) {
  require every root in 0..space.words.size {
    if is_root(space, few, root) { is_root(space, more, root) }
  }

  claim if is_reachable_in(space, few, at, steps) { is_reachable_in(space, more, at, steps) }
  decreases max(steps, 0)

  if steps > 0 {
    prove every from in 0..space.words.size {
      if is_reachable_in(space, few, from, steps - 1) {
        is_reachable_in(space, more, from, steps - 1)
      }
    } by {
      reaches_no_less_in(space, few, more, from, steps - 1)
    }
  }
}
