// The one object that a heap may take back, and whether that would leave anything dangling.
//
// Nothing refers to an object when it's made. So counting from then on gives an exact answer, and
// an offer needn't search the heap.

import ./memory { Address }

// This is neither null nor an object's address, so it equals no target. An optional in its place
// made allocating a pair a quarter slower.
pub const no_object: Address = 1

pub data Newest {
  // The last object that was allocated, until it's taken back or there's a collection.
  object: Address = no_object,

  // How many handles, and fields of other objects, refer to it.
  referrers: Int = 0,
}

// Counts a change to a handle, or to a field of another object.
pub inline fn Newest.retarget(edit self, from: Address, to: Address) {
  @referrers += Int(to == @object) - Int(from == @object)
}
