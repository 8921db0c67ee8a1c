// The one object that a heap may take back, and whether that would leave anything dangling.
//
// Nothing refers to an object when it's made. So counting from then on gives an exact answer, and
// an offer needn't search the heap.

import ./memory { Address }

pub data Newest {
  // The last object that was allocated, until it's taken back or there's a collection.
  object: Address? = none,

  // How many handles, and fields of other objects, refer to it.
  referrers: Int = 0,
}

// Counts a change to a handle, or to a field of another object.
pub inline fn Newest.retarget(edit self, from: Address, to: Address) {
  @referrers += Int(to == @object) - Int(from == @object)
}
