// Which objects of a heap can be reached, and which of its pages are held. This is the spec in the
// prover's terms, and none of it is compiled.
//
// A strong handle reaches what a stack word with its target's address would, but holds no page. So
// there are two kinds of list here:
// - `sources` decides what survives. It has the strong handles' targets, and then stack words.
// - `stack` decides what's held. It must have only stack words.

import ./memory { Memory, address }

// A root is an object that a word lands inside. `words` may be either kind of list.
pub spec fn is_root(memory: Memory, words: [u64], at: Int) -> Bool {
  any word in words { memory.covers(at, word) }
}

// Whether the object at `from` has a reference to the one at `to`.
pub spec fn has_reference_to(memory: Memory, from: Int, to: Int) -> Bool {
  memory.starts_at(from) and any field in from + 1..from + 1 + memory.references_of(from) {
    memory.word(field) == address(to)
  }
}

// Whether `steps` references lead from a root to the object at `at`.
pub spec fn is_reachable_in(memory: Memory, sources: [u64], at: Int, steps: Int) -> Bool {
  decreases max(steps, 0)

  if steps <= 0 { return is_root(memory, sources, at) }
  memory.starts_at(at) and any from in 0..memory.words.size {
    has_reference_to(memory, from, at) and is_reachable_in(memory, sources, from, steps - 1)
  }
}

// A count with no limit, which a plain Int in an `any` would have.
pub spec data Steps { count: Int }

pub spec fn is_reachable(memory: Memory, sources: [u64], at: Int) -> Bool {
  opaque

  any steps: Steps {
    steps.count >= 0 and is_reachable_in(memory, sources, at, steps.count)
  }
}

// The total size of the objects that the sources can reach.
pub spec fn reachable_words(memory: Memory, sources: [u64]) -> Int {
  opaque

  range_list(0, memory.words.size)
    .sum(at => if is_reachable(memory, sources, at) { memory.end_of(at) - at } else { 0 })
}

// Whether a page has any part of an object that a stack word lands in.
pub spec fn is_held_page(memory: Memory, stack: [u64], page: Int) -> Bool {
  opaque

  any at in 0..memory.words.size {
    is_root(memory, stack, at) and at / 64 <= page and 64 * page < memory.end_of(at)
  }
}

// Whether an object is wholly on held pages.
pub spec fn stays(memory: Memory, stack: [u64], at: Int) -> Bool {
  opaque

  every page in at / 64..(memory.end_of(at) + 63) / 64 { is_held_page(memory, stack, page) }
}

// Whether a table has an entry for each page, which says whether it's held.
pub spec fn lists_held_pages(is_held: [Bool], memory: Memory, stack: [u64]) -> Bool {
  is_held.size >= memory.starts.size
    and every page in 0..is_held.size { is_held[page] == is_held_page(memory, stack, page) }
}

// A page between an object's first and last has no other object, so only that one can hold it.
pub proof fn inner_page_holds_all(memory: Memory, stack: [u64], at: Int) {
  require memory.has_sound_tables(), memory.starts_at(at)
  claim every page in at / 64 + 1..(memory.end_of(at) - 1) / 64 {
    if is_held_page(memory, stack, page) { stays(memory, stack, at) }
  }
}

pub proof fn held_pages_are_inside(memory: Memory, stack: [u64]) {
  require memory.has_sound_tables()
  claim every page: Int {
    if is_held_page(memory, stack, page) { 0 <= page < memory.starts.size }
  }
}

// One more stack word holds the pages of the object that it lands in, and no others.
pub proof fn word_holds_its_pages(memory: Memory, stack: [u64], slot: Int, found: Size?) {
  require memory.has_sound_tables(), 0 <= slot < stack.size
  require every at in 0..memory.words.size { memory.covers(at, stack[slot]) == (found == at) }
  require if found is some(at) { at < memory.words.size }
  claim every page: Int {
    is_held_page(memory, stack[..slot + 1], page)
      == (is_held_page(memory, stack[..slot], page)
        or found is some(at) and at / 64 <= page and 64 * page < memory.end_of(at))
  }
}

proof fn is_reachable_by(memory: Memory, sources: [u64], at: Int, steps: Steps) {
  require steps.count >= 0, is_reachable_in(memory, sources, at, steps.count)
  claim is_reachable(memory, sources, at)
}

pub proof fn root_is_reachable(memory: Memory, sources: [u64], at: Int) {
  require is_root(memory, sources, at)
  claim is_reachable(memory, sources, at)
}

pub proof fn target_is_reachable(memory: Memory, sources: [u64], from: Int, to: Int) {
  require is_reachable(memory, sources, from),
    has_reference_to(memory, from, to),
    memory.starts_at(to)
  claim is_reachable(memory, sources, to)

  prove every steps: Steps {
    if steps.count >= 0 and is_reachable_in(memory, sources, from, steps.count) {
      is_reachable(memory, sources, to)
    }
  } by {
    is_reachable_by(memory, sources, to, Steps { count: steps.count + 1 })
  }
}

// A list of sources that has all of another's roots reaches all that the other does.
pub proof fn reaches_no_less(memory: Memory, few: [u64], more: [u64]) {
  require every at in 0..memory.words.size {
    if is_root(memory, few, at) { is_root(memory, more, at) }
  }

  claim every at in 0..memory.words.size {
    if is_reachable(memory, few, at) { is_reachable(memory, more, at) }
  }

  prove every at in 0..memory.words.size {
    if is_reachable(memory, few, at) { is_reachable(memory, more, at) }
  } by {
    prove every steps: Steps {
      if is_reachable_in(memory, few, at, steps.count) {
        is_reachable_in(memory, more, at, steps.count)
      }
    } by {
      reaches_no_less_in(memory, few, more, at, steps.count)
    }
  }
}

proof fn reaches_no_less_in(memory: Memory, few: [u64], more: [u64], at: Int, steps: Int) {
  require every root in 0..memory.words.size {
    if is_root(memory, few, root) { is_root(memory, more, root) }
  }

  claim if is_reachable_in(memory, few, at, steps) { is_reachable_in(memory, more, at, steps) }
  decreases max(steps, 0)

  if steps > 0 {
    prove every from in 0..memory.words.size {
      if is_reachable_in(memory, few, from, steps - 1) {
        is_reachable_in(memory, more, from, steps - 1)
      }
    } by {
      reaches_no_less_in(memory, few, more, from, steps - 1)
    }
  }
}
