// The one object that a heap may take back, and whether that would leave anything dangling.
//
// Nothing refers to an object when it's made. So counting from then on gives an exact answer, and
// an offer needn't search the heap.

import ./handles { Handles }
import ./header { Layout }
import ./memory { Address, Memory, address_of, null, position }
import ./pages { Pages }

// This is neither null nor an object's address, so it equals no target. An optional in its place
// made allocating a pair a quarter slower.
pub const no_object: Address = 1

pub data Newest {
  // The last object that was allocated, until it's taken back or there's a collection.
  object: Address = no_object,

  // How many handles, and fields of other objects, refer to it.
  referrers: Int = 0,

  // The pages as they were just before it was allocated.
  pages_before: ProofOnly<Pages> = proof_only(Pages.new()),
}

// Counts a change to a handle, or to a field of another object.
pub inline fn Newest.retarget(edit self, from: Address, to: Address) {
  @referrers += Int(to == @object) - Int(from == @object)
}

// The claims are written in these terms.

// The object exists, and the pages can go back to how they were, with its words free and every
// other object's used.
pub spec fn Newest.has_right_pages_before(self, memory: Memory, pages: Pages) -> Bool {
  at = position(@object)
  memory.is_object(@object)
    and pages.can_undo(@pages_before, at)
    and @pages_before.is_valid()
    and @pages_before.state.open.limit <= memory.words.size
    and (every word in at..memory.end_of(at) { @pages_before.is_free(word) })
    and every other in 0..memory.words.size {
      if other != at and memory.starts_at(other) {
        every word in other..memory.end_of(other) { @pages_before.is_used(word) }
      }
    }
}

pub spec fn Newest.has_right_count(self, memory: Memory, table: Handles) -> Bool {
  @referrers == count_fields(memory, @object) + table.count_to(@object)
}

// Whether a position is a reference field of another object, and refers to this one.
pub spec fn is_referring_field(memory: Memory, field: Int, object: u64) -> Bool {
  memory.word(field) == object and any at in 0..memory.words.size {
    memory.starts_at(at) and at != position(object) and at < field <= at + memory.references_of(at)
  }
}

pub spec fn count_fields(memory: Memory, object: u64) -> Int {
  claim result >= 0
  claim (result == 0)
    == every field in 0..memory.words.size { not is_referring_field(memory, field, object) }

  range_list(0, memory.words.size).count(field => is_referring_field(memory, field, object))
}

// A write to one field changes the count by what that field adds to it.
pub proof fn counts_write(was: Memory, now: Memory, written: Int, object: u64) {
  require was.words.size == now.words.size, 0 <= written < now.words.size
  require every field in 0..now.words.size {
    field == written
      or is_referring_field(now, field, object) == is_referring_field(was, field, object)
  }

  claim count_fields(now, object) - Int(is_referring_field(now, written, object))
    == count_fields(was, object) - Int(is_referring_field(was, written, object))

  counts_write_below(was, now, written, object, now.words.size)
}

proof fn counts_write_below(was: Memory, now: Memory, written: Int, object: u64, end: Int) {
  require 0 <= written, 0 <= end
  require every field in 0..end {
    field == written
      or is_referring_field(now, field, object) == is_referring_field(was, field, object)
  }

  claim range_list(0, end).count(field => is_referring_field(now, field, object))
      - Int(written < end and is_referring_field(now, written, object))
    == range_list(0, end).count(field => is_referring_field(was, field, object))
      - Int(written < end and is_referring_field(was, written, object))
  decreases end

  if end > 0 { counts_write_below(was, now, written, object, end - 1) }
}

// No field refers to a new object, since none dangled.
pub proof fn starts_uncounted(was: Memory, now: Memory, object: u64, layout: Layout) {
  require was.is_sound(), object != null, not was.is_object(object)
  require now.adds(was, position(object), layout)
  claim count_fields(now, object) == 0
}

// A field is counted just if it's among another object's references.
pub proof fn counts_other_objects(memory: Memory, object: u64) {
  require memory.is_sound(), memory.is_object(object)
  claim (count_fields(memory, object) != 0) == any other: u64 {
    other != object and memory.object_at(other) is some(found) and found.references.has(object)
  }

  prove every at in 0..memory.words.size {
    every field in at + 1..at + 1 + memory.references_of(at) {
      if memory.starts_at(at) {
        memory.object_at(address_of(at)) is some(found)
          and found.references.get(field - at - 1) == memory.word(field)
      }
    }
  }
}
