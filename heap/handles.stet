// The table of handles. The unreleased ones lie side by side in it, so a collection never visits a
// released one.
//
// It isn't an IdMap, since in a development build those take longer to add to the larger they are.

import ./header
import ./memory { Address, Memory, null, position_of }

pub type Strength = strong | weak

// A released handle's `ticket` goes to a later one, so it's `serial` that tells them apart. That is
// how many handles were made before this one.
pub type Handle { ticket: Size, serial: Size }

pub Handle is Equal

pub data Entry { handle: Handle, strength: Strength, target: Address }

pub type Handles {
  entries: List<Entry> = [],

  // For each ticket that's in use, the index of its entry.
  indexes: List<Size> = [],
  spare_tickets: List<Size> = [],
  made: Size = 0,
}

pub fn Handles.new() -> Handles { Handles {} }

// How many handles are unreleased.
pub fn Handles.count(self) -> Size { @entries.size }

pub fn Handles.add(edit self, strength: Strength, target: Address) -> Handle {
  handle = Handle { ticket: @spare_tickets.pop() else @indexes.size, serial: @made }
  @made += 1
  @indexes.grow_to(handle.ticket + 1, 0)
  @indexes[handle.ticket] = @entries.size
  @entries.push(Entry { handle, strength, target })
  handle
}

pub fn Handles.target(self, handle: Handle) -> Address { @entries[@locate(handle)].target }

pub fn Handles.set_target(edit self, handle: Handle, target: Address) {
  @entries[@locate(handle)].target = target
}

pub fn Handles.release(edit self, handle: Handle) {
  index = @locate(handle)
  @indexes[@entries[@entries.size - 1].handle.ticket] = index
  _ = @entries.swap_remove(index)
  @spare_tickets.push(handle.ticket)
}

// Returns the index of a handle's entry, and panics if it has none.
inline fn Handles.locate(self, handle: Handle) -> Size {
  @index_of(handle) else panic("this handle was released, or is from another heap")
}

inline fn Handles.index_of(self, handle: Handle) -> Size? {
  index = try @indexes.get(handle.ticket)
  if @entries.get(index)?.handle == handle { index } else { none }
}

// The objects that strong handles refer to. An object is listed once for each of them.
pub fn Handles.strong_targets(self) -> List<Address> {
  @entries.filter_map(entry => entry.strong_target())
}

fn Entry.strong_target(self) -> Address? {
  if @strength is :strong and @target != null { @target } else { none }
}

// Once a collection has traced everything, this points each handle at its target's new address, or
// clears it if its target is dead. Returns those that it cleared, in the order they were made.
pub fn Handles.follow_targets(edit self, space: Memory) -> List<Handle> {
  var cleared = List<Handle>()
  for edit entry in @entries {
    if entry.target == null { continue }
    entry.target = surviving_address(space, entry.target)
    if entry.target == null { cleared.push(entry.handle) }
  }

  cleared.sort_by_int(handle => handle.serial)
  cleared
}

// Returns where the trace left an object, or null if it didn't reach it.
fn surviving_address(space: Memory, object: Address) -> Address {
  at = position_of(object)
  first_word = space.words[at]
  if header.is_forwarding(first_word) { return header.forwarded_address(first_word) }
  if space.has_object(at) { object } else { null }
}
