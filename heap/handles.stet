// The table of handles. The unreleased ones lie side by side in it, so a collection never visits a
// released one.
//
// It isn't an IdMap, since in a development build those take longer to add to the larger they are.

import ./header
import ./memory { Address, Memory, null, position, position_of }

pub type Strength = strong | weak

// A released handle's `ticket` goes to a later one, so it's `serial` that tells them apart. That is
// how many handles were made before this one.
pub type Handle { ticket: Size, serial: Size }

pub Handle is Equal

pub data Entry { handle: Handle, strength: Strength, target: Address }

pub type Handles {
  entries: List<Entry> = [],

  // For each ticket that's in use, the index of its entry.
  indexes: List<Size> = [],
  spare_tickets: List<Size> = [],
  pub readonly made: Size = 0,
}
  claim every index, entry in @entries {
    @indexes.get(entry.handle.ticket) == index
      and not @spare_tickets.has(entry.handle.ticket)
      and entry.handle.serial < @made
      and every earlier in 0..index { @entries[earlier].handle.serial != entry.handle.serial }
  }
  claim every index, ticket in @spare_tickets {
    ticket < @indexes.size and every earlier in 0..index { @spare_tickets[earlier] != ticket }
  }
  claim every method { @made >= old @made }

pub fn Handles.new() -> Handles {
  claim every handle: Handle { result.entry(handle) is none }

  Handles {}
}

// How many handles are unreleased.
pub fn Handles.count(self) -> Size { @entries.size }

pub fn Handles.add(edit self, strength: Strength, target: Address) -> Handle {
  claim @entry(result) == Entry { handle: result, strength, target }
  claim @matches_except(old self, result) and @has_just_made(old self, result)
  claim @has_retargeted(old self, null, target)

  handle = Handle { ticket: @spare_tickets.pop() else @indexes.size, serial: @made }
  @made += 1
  @indexes.grow_to(handle.ticket + 1, 0)
  @indexes[handle.ticket] = @entries.size
  @entries.push(Entry { handle, strength, target })
  handle
}

pub fn Handles.target(self, handle: Handle) -> Address {
  claim @entry(handle) is some(entry) and result == entry.target

  @entries[@locate(handle)].target
}

pub fn Handles.set_target(edit self, handle: Handle, target: Address) {
  claim (old self).entry(handle) is some(was) and @entry(handle) == Entry { ..was, target }
  claim @matches_except(old self, handle)
  claim (old self).entry(handle) is some(was) and @has_retargeted(old self, was.target, target)

  @entries[@locate(handle)].target = target
}

pub fn Handles.release(edit self, handle: Handle) {
  claim (old self).entry(handle) is not none and @entry(handle) is none
  claim @matches_except(old self, handle)
  claim (old self).entry(handle) is some(was) and @has_retargeted(old self, was.target, null)

  index = @locate(handle)
  @indexes[@entries[@entries.size - 1].handle.ticket] = index
  _ = @entries.swap_remove(index)
  @spare_tickets.push(handle.ticket)
}

// Returns the index of a handle's entry, and panics if it has none.
inline fn Handles.locate(self, handle: Handle) -> Size {
  @index_of(handle) else panic("this handle was released, or is from another heap")
}

inline fn Handles.index_of(self, handle: Handle) -> Size? {
  claim (result is none) == (@entry(handle) is none)
  claim if result is some(index) { @entries.get(index) == @entry(handle) }
  claim never panics

  index = try @indexes.get(handle.ticket)
  if @entries.get(index)?.handle == handle { index } else { none }
}

// The objects that strong handles refer to. An object is listed once for each of them.
pub fn Handles.strong_targets(self) -> List<Address> {
  claim result == @strong()

  var targets = List<Address>()
  for entry in @entries {
    if entry.strength is :strong and entry.target != null { targets.push(entry.target) }
  }

  targets
}

// Once a collection has traced everything, this points each handle at its target's new address, or
// clears it if its target is dead. Returns those that it cleared, in the order they were made.
pub fn Handles.follow_targets(edit self, memory: Memory) -> List<Handle> {
  claim every handle: Handle {
    if (old self).entry(handle) is some(was) {
      @entry(handle) == Entry { ..was, target: address_after_trace(memory, was.target) }
    } else {
      @entry(handle) is none
    }
  }

  claim @lists_cleared(old self, result)

  var cleared = List<Handle>()
  for index, edit entry in @entries {
    invariant has_followed(@entries, old @entries, index, memory)
    invariant lists_cleared_entries(cleared, @entries, old @entries, index)

    if entry.target == null { continue }
    entry.target = surviving_address(memory, entry.target)
    if entry.target == null { cleared.push(entry.handle) }
  }

  cleared.sort_by_int(handle => handle.serial)
  cleared
}

// Returns where the trace left an object, or null if it didn't reach it.
fn surviving_address(memory: Memory, object: Address) -> Address {
  claim object == null or result == address_after_trace(memory, object)

  at = position_of(object)
  first_word = memory.words[at]
  if header.is_forwarding(first_word) { return header.forwarded_address(first_word) }
  if memory.has_object(at) { object } else { null }
}

// The claims are written in these terms.

// A handle's entry, or none if it has been released.
pub spec fn Handles.entry(self, handle: Handle) -> Entry? {
  entry = try @entries.get(try @indexes.get(handle.ticket))
  if entry.handle == handle { entry } else { none }
}

// No other handle has been made, changed or released.
pub spec fn Handles.matches_except(self, was: Handles, handle: Handle) -> Bool {
  every other: Handle { other == handle or @entry(other) == was.entry(other) }
}

// A handle has the next serial. Nothing lowers `made`, so no earlier handle is equal to it.
pub spec fn Handles.has_just_made(self, was: Handles, handle: Handle) -> Bool {
  handle.serial == was.made and @made == was.made + 1 and was.entry(handle) is none
}

// How many handles refer to an object.
pub spec fn Handles.count_to(self, object: u64) -> Int {
  claim result >= 0
  claim (result == 0) == every handle: Handle { @entry(handle)?.target != object }

  @entries.count(entry => entry.target == object)
}

// One handle fewer refers to `from`, and one more to `to`.
pub spec fn Handles.has_retargeted(self, was: Handles, from: u64, to: u64) -> Bool {
  every object: u64 {
    object == null
      or @count_to(object) == was.count_to(object) + Int(to == object) - Int(from == object)
  }
}

// Each handle is null or refers to an object.
pub spec fn Handles.are_sound(self, memory: Memory) -> Bool {
  every handle: Handle {
    if @entry(handle) is some(entry) { entry.target == null or memory.is_object(entry.target) }
  }
}

pub spec fn Handles.strong(self) -> [u64] {
  opaque

  claim every target in result {
    target != null and any handle: Handle {
      @entry(handle) == Entry { handle, strength: :strong, target }
    }
  }

  claim every handle: Handle {
    if @entry(handle) is some(entry) and entry.strength is :strong and entry.target != null {
      result.has(entry.target)
    }
  }

  @entries
    .filter(entry => entry.strength is :strong and entry.target != null)
    .map(entry => entry.target)
}

// A list has just the handles that have become null since `was`, once each, and the oldest first.
pub spec fn Handles.lists_cleared(self, was: Handles, cleared: [Handle]) -> Bool {
  (every handle: Handle {
    cleared.has(handle)
      == (was.entry(handle) is some(before)
        and before.target != null
        and @entry(handle) is some(after)
        and after.target == null)
  }) and are_oldest_first(cleared)
}

pub spec fn are_oldest_first(list: [Handle]) -> Bool {
  every index in 1..list.size { list[index - 1].serial < list[index].serial }
}

// What an old object's first word and start bit say has become of it.
pub spec fn address_after_trace(memory: Memory, object: u64) -> u64 {
  if object == null { return null }
  first_word = memory.word(position(object))
  if header.is_forwarding(first_word) { return header.forwarded_address(first_word) }
  if memory.starts_at(position(object)) { object } else { null }
}

// The first `count` entries have followed their targets, and nothing else has changed.
spec fn has_followed(entries: [Entry], was: [Entry], count: Int, memory: Memory) -> Bool {
  entries.size == was.size and every index, before in was {
    target = if index < count { address_after_trace(memory, before.target) } else { before.target }
    entries[index] == Entry { ..before, target }
  }
}

// A list has just those of the first `count` entries that have become null, once each.
spec fn lists_cleared_entries(
  cleared: [Handle],
  entries: [Entry],
  was: [Entry],
  count: Int,
) -> Bool {
  count <= entries.size == was.size
    and (every handle: Handle {
      cleared.has(handle) == any index in 0..count {
        was[index].handle == handle and was[index].target != null and entries[index].target == null
      }
    })
    and every index, handle in cleared {
      every other in 0..cleared.size { other == index or cleared[other].serial != handle.serial }
    }
}
