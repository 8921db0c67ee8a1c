// The table of handles. The unreleased ones lie side by side in it, so a collection never visits a
// released one.

import idmap { Id, IdMap }

import ./memory { Address }

pub type Strength = strong | weak

// `serial` is how many handles were made before this one.
pub type Handle { id: Id<Entry>, serial: Size }

pub Handle is Equal

pub data Entry { serial: Size, strength: Strength, target: Address }

pub type Handles { entries: IdMap<Entry> = IdMap.new(), made: Size = 0 }

pub fn Handles.new() -> Handles { Handles {} }

// How many handles are unreleased.
pub fn Handles.count(self) -> Size { @entries.size() }

pub fn Handles.add(edit self, strength: Strength, target: Address) -> Handle {
  serial = @made
  @made += 1
  Handle { id: @entries.add(Entry { serial, strength, target }), serial }
}

pub fn Handles.target(self, handle: Handle) -> Address { @entries.at(@locate(handle)).target }

pub fn Handles.set_target(edit self, handle: Handle, target: Address) {
  @entries.at(@locate(handle)).target = target
}

pub fn Handles.release(edit self, handle: Handle) { _ = @entries.remove(@locate(handle)) }

// Returns the id of a handle's entry, and panics if it has none.
inline fn Handles.locate(self, handle: Handle) -> Id<Entry> {
  if @entries.get(handle.id)?.serial != handle.serial {
    panic("this handle was released, or is from another heap")
  }

  handle.id
}
