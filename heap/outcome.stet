// How a collection's Progress starts, and what it means once it has finished. None of this is
// compiled.

import ./handles { address_after_trace }
import ./memory { Memory, Object, address, null, position }
import ./pages { Pages }
import ./progress { Progress, Stored, is_fresh }
import ./reach { is_held_page, is_reachable, is_reachable_in, is_root, reachable_words, stays }

// The heap has each object that was reachable, once, and nothing else.
pub spec fn is_outcome(done: Progress, memory: Memory) -> Bool {
  done.places.size == done.before.words.size
    and (every at in 0..done.places.size {
      done.is_saved(at) == is_reachable(done.before, done.strong + done.stack, at)
        and if done.is_saved(at) { has_survived(done, memory, at) }
    })
    and every place in 0..memory.words.size {
      if memory.starts_at(place) {
        any at in 0..done.places.size { done.place_of(at) == place }
      }
    }
}

// An object is where it belongs, with the same numbers, and references to its targets' new places.
pub spec fn has_survived(done: Progress, memory: Memory, at: Int) -> Bool {
  place = done.place_of(at)
  done.before.starts_at(at)
    and memory.starts_at(place)
    and memory.word(place) == done.before.word(at)
    and (every field in at + 1..done.fields_end(at) {
      target = done.before.word(field)
      (target == null or done.is_saved(position(target)))
        and memory.word(place + field - at) == done.forwarded(target)
    })
    and (every field in done.fields_end(at)..done.before.end_of(at) {
      memory.word(place + field - at) == done.before.word(field)
    })
    and (every other in 0..done.places.size { other == at or done.place_of(other) != place })
    and if stays(done.before, done.stack, at) {
      place == at
    } else {
      is_fresh(done.before, place, place + done.size_of(at))
    }
}

// A page is set aside whole, so the gaps between old objects can't be handed out either.
pub proof fn sets_old_pages_aside(
  before: Memory,
  strong: [u64],
  stack: [u64],
  was: Pages,
  pages: Pages,
) {
  require before.has_sound_tables(),
    was.accounts_for(before),
    pages.is_valid(),
    pages.state.open.limit == 0
  require every at: Size {
    if was.is_used(at) { not pages.is_free_page(at / 64) }
  }

  require before.words.size <= 1 << 56
  claim Progress.new(before, strong, stack).matches_pages(pages)

  prove every at in 0..before.words.size {
    if before.starts_at(at) {
      every page in at / 64..(before.end_of(at) + 63) / 64 {
        was.is_used(max(at, 64 * page)) and not pages.is_free_page(page)
      }
    }
  }
}

// No saved object has a reference that's left to update.
pub spec fn is_scanned(done: Progress) -> Bool {
  every at in 0..done.places.size {
    if done.is_saved(at) {
      every field in at + 1..done.fields_end(at) {
        done.before.word(field) == null
          or field < done.next_field(at) and done.is_saved(position(done.before.word(field)))
      }
    }
  }
}

proof fn saves_within(done: Progress, at: Int, steps: Int) {
  require is_scanned(done), done.places.size == done.before.words.size
  require every root in 0..done.places.size {
    if is_root(done.before, done.traced, root) { done.is_saved(root) }
  }

  claim if is_reachable_in(done.before, done.traced, at, steps) { done.is_saved(at) }
  decreases max(steps, 0)

  if steps > 0 {
    prove every from in 0..done.places.size {
      if is_reachable_in(done.before, done.traced, from, steps - 1) { done.is_saved(from) }
    } by {
      saves_within(done, from, steps - 1)
    }
  }
}

// Each root among the traced words has been saved.
pub spec fn has_saved_roots(done: Progress) -> Bool {
  every root in 0..done.before.words.size {
    if is_root(done.before, done.traced, root) { done.is_saved(root) }
  }
}

// Between roots, the saved objects are just those that the traced words can reach.
pub proof fn has_saved_all(done: Progress, stored: Stored) {
  require done.matches(stored.words, stored.starts, stored.pending, 0),
    not done.needs_scan(done.current),
    has_saved_roots(done)
  claim is_scanned(done), done.saved_words() == reachable_words(done.before, done.traced)
  claim every at in 0..done.places.size {
    done.is_saved(at) == is_reachable(done.before, done.traced, at)
  }

  prove is_scanned(done)
  prove every at in 0..done.places.size {
    if is_reachable(done.before, done.traced, at) { done.is_saved(at) }
  } by {
    prove every steps: reach.Steps {
      if is_reachable_in(done.before, done.traced, at, steps.count) { done.is_saved(at) }
    } by {
      saves_within(done, at, steps.count)
    }
  }

  prove every at in 0..done.places.size {
    done.is_saved(at) == is_reachable(done.before, done.traced, at)
  }
}

// It ends when the strong handles and the whole stack have been traced.
pub proof fn ends_well(done: Progress, memory: Memory, pending: [Size]) {
  require done.matches(memory.words, memory.starts, pending, 0), not done.needs_scan(done.current)
  require done.matches_crossings(memory),
    has_saved_roots(done),
    done.traced == done.strong + done.stack
  claim is_outcome(done, memory) and memory.is_sound()

  has_saved_all(done, Stored { words: memory.words, starts: memory.starts, pending, depth: 0 })
  prove every at in 0..done.places.size {
    if done.is_saved(at) { has_survived(done, memory, at) }
  }

  survivors_are_sound(done, memory)
}

proof fn survivors_are_sound(done: Progress, memory: Memory) {
  require is_outcome(done, memory), done.is_consistent(), done.matches_crossings(memory)
  require every at in 0..done.places.size {
    if done.is_saved(at) { done.place_of(at) + done.size_of(at) <= memory.words.size }
  }

  claim memory.has_sound_tables(), memory.has_sound_references()
}

// Phase 5 keeps the held pages and the copies' pages, and so every survivor's.
pub proof fn frees_no_survivor(done: Progress, memory: Memory, was: Pages, pages: Pages) {
  require is_outcome(done, memory), done.matches_pages(was), memory.has_sound_tables()
  require every at: Size {
    if was.is_used(at) or is_held_page(done.before, done.stack, at / 64) { pages.is_used(at) }
  }

  claim pages.accounts_for(memory)
}

// The rest of this file says what that means for a runtime, which has addresses and not positions.

pub spec fn new_address(done: Progress, object: u64) -> u64? {
  if not done.before.is_object(object) or not done.is_saved(position(object)) { return none }
  u64.of(address(done.place_of(position(object))))
}

pub spec fn is_moved(done: Progress, after: Object, before: Object) -> Bool {
  after.numbers == before.numbers
    and after.references.size == before.references.size
    and every index, target in before.references {
      if target == null {
        after.references[index] == null
      } else {
        new_address(done, target) == after.references[index]
      }
    }
}

// What phase 4 reads at each old object is its new address, or null if it has none.
pub proof fn leaves_new_addresses(done: Progress, memory: Memory, pending: [Size]) {
  require done.matches(memory.words, memory.starts, pending, 0)
  claim every object: u64 {
    if done.before.is_object(object) {
      address_after_trace(memory, object) == (new_address(done, object) else null)
    }
  }
}

pub proof fn keeps_roots(done: Progress, memory: Memory) {
  require is_outcome(done, memory), done.before.is_sound()
  claim every at in 0..done.places.size {
    if is_root(done.before, done.stack, at) { done.place_of(at) == at }
  }

  claim every target in done.strong {
    if done.before.is_object(target) { done.is_saved(position(target)) }
  }
}

pub proof fn keeps_contents(done: Progress, memory: Memory) {
  require is_outcome(done, memory),
    done.before.is_sound(),
    memory.is_sound(),
    memory.words.size <= 1 << 56
  claim every object: u64 {
    if new_address(done, object) is some(moved) {
      done.before.object_at(object) is some(before)
        and memory.object_at(moved) is some(after)
        and is_moved(done, after, before)
    }
  } by {
    keeps_contents_of(done, memory, object)
  }
}

proof fn keeps_contents_of(done: Progress, memory: Memory, object: u64) {
  require is_outcome(done, memory),
    done.before.is_sound(),
    memory.is_sound(),
    memory.words.size <= 1 << 56
  claim if new_address(done, object) is some(moved) {
    done.before.object_at(object) is some(before)
      and memory.object_at(moved) is some(after)
      and is_moved(done, after, before)
  }

  at = position(object)
  if new_address(done, object) is not none { prove has_survived(done, memory, at) }
}

pub proof fn has_only_survivors(done: Progress, memory: Memory) {
  require is_outcome(done, memory), done.before.words.size <= 1 << 56
  claim every moved: u64 {
    if memory.is_object(moved) {
      any object: u64 { new_address(done, object) == moved }
    }
  }

  prove every at in 0..done.places.size {
    if done.is_saved(at) {
      new_address(done, u64(address(at))) == u64.of(address(done.place_of(at)))
    }
  }
}
