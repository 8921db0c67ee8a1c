// The table of handles. The unreleased ones lie side by side in it, so a collection never visits a
// released one.

import idmap { Id, IdMap }

import ./header
import ./memory { Address, Memory, null, position_of }

pub type Strength = strong | weak

// `serial` is how many handles were made before this one.
pub type Handle { id: Id<Entry>, serial: Size }

pub Handle is Equal

pub data Entry { serial: Size, strength: Strength, target: Address }

pub type Handles { entries: IdMap<Entry> = IdMap.new(), made: Size = 0 }

pub fn Handles.new() -> Handles { Handles {} }

// How many handles are unreleased.
pub fn Handles.count(self) -> Size { @entries.size() }

pub fn Handles.add(edit self, strength: Strength, target: Address) -> Handle {
  serial = @made
  @made += 1
  Handle { id: @entries.add(Entry { serial, strength, target }), serial }
}

pub fn Handles.target(self, handle: Handle) -> Address { @entries.at(@locate(handle)).target }

pub fn Handles.set_target(edit self, handle: Handle, target: Address) {
  @entries.at(@locate(handle)).target = target
}

pub fn Handles.release(edit self, handle: Handle) { _ = @entries.remove(@locate(handle)) }

// The objects that strong handles refer to. An object is listed once for each of them.
pub fn Handles.strong_targets(self) -> List<Address> {
  @entries.values.filter_map(entry => entry.strong_target())
}

fn Entry.strong_target(self) -> Address? {
  if @strength is :strong and @target != null { @target } else { none }
}

// Once a collection has traced everything, this points each handle at its target's new address, or
// clears it if its target is dead. Returns those that it cleared, in the order they were made.
pub fn Handles.follow_targets(edit self, space: Memory) -> List<Handle> {
  var cleared = List<Handle>()
  for index in 0..@count() {
    id = @entries.id_at(index)
    edit entry = @entries.at(id)
    if entry.target == null { continue }
    entry.target = surviving_address(space, entry.target)
    if entry.target == null { cleared.push(Handle { id, serial: entry.serial }) }
  }

  cleared.sort_by_int(handle => handle.serial)
  cleared
}

// Returns where the trace left an object, or null if it didn't reach it.
fn surviving_address(space: Memory, object: Address) -> Address {
  at = position_of(object)
  first_word = space.words[at]
  if header.is_forwarding(first_word) { return header.forwarded_address(first_word) }
  if space.has_object(at) { object } else { null }
}

// Returns the id of a handle's entry, and panics if it has none.
inline fn Handles.locate(self, handle: Handle) -> Id<Entry> {
  if @entries.get(handle.id)?.serial != handle.serial {
    panic("this handle was released, or is from another heap")
  }

  handle.id
}
