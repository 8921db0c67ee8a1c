import random
import sim
import tasks

import ../mostlycopy { Address, Heap, Layout, null }

const cell = Layout { numbers: 1 }
const array = Layout { numbers: 1000 }

fn offer_to_copy(take heap: Heap, object: Address) -> Bool { heap.give_back(object) }

test "an object that's taken back is gone, and the next of its layout takes its place" {
  var heap = Heap.new()
  a = heap.allocate(cell)
  heap.set_number(a, 0, 7)
  b = heap.allocate(array)
  heap.set_number(b, 999, 42)
  reserved = heap.reserved_bytes()
  expect heap.used_bytes() == 8024

  expect heap.give_back(b)
  expect heap.used_bytes() == 16 and heap.reserved_bytes() == reserved and heap.number(a, 0) == 7
  for word in [b, b + 8, b + 8007] { expect heap.find(word) is none }
  sim.allow_panics(2)
  expect tasks.isolated(() => heap.number(b, 0)) fails tasks.StopReport { .. }
  expect tasks.isolated(() => offer_to_copy(heap, b)) fails tasks.StopReport { .. }

  c = heap.allocate(array)
  expect c == b and heap.number(c, 999) == 0 and heap.used_bytes() == 8024
  expect heap.give_back(c)
}

test "only the newest object is taken back, and the one before it doesn't become the newest" {
  var heap = Heap.new()
  a = heap.allocate(cell)
  b = heap.allocate(cell)
  expect not heap.give_back(a)
  expect heap.used_bytes() == 32
  expect heap.give_back(b)
  expect not heap.give_back(a)
  expect heap.used_bytes() == 16

  sim.allow_panics(1)
  word = each(a + 8, null)
  expect tasks.isolated(() => offer_to_copy(heap, word)) fails tasks.StopReport { .. }
}

test "a second offer of an address takes back the object that has taken its place" {
  var heap = Heap.new()
  a = heap.allocate(cell)
  expect heap.give_back(a)
  b = heap.allocate(cell)
  expect heap.give_back(a)
  expect heap.find(b) is none
}

test "no object is the newest after a collection" {
  var heap = Heap.new()
  a = heap.allocate(cell)
  heap.set_number(a, 0, 7)
  heap.collect([a])
  expect not heap.give_back(a)
  expect heap.number(a, 0) == 7 and heap.used_bytes() == 512
}

test "an object that was taken back holds nothing, and keeps nothing alive" {
  var heap = Heap.new()
  a = heap.allocate(cell)
  c = heap.allocate(cell)
  b = heap.allocate(Layout { references: 1 })
  heap.set_reference(b, 0, c)
  expect heap.give_back(b)

  report = heap.collect([b, a])
  expect report.words is [row]
    and (row.slot, row.held_bytes, row.wasted_bytes, row.live_bytes) == (1, 512, 496, 16)
}

test "taking an object back can put off a collection that was due" {
  var heap = Heap.new(min_budget_bytes: 1024)
  object = heap.allocate(Layout { numbers: 127 })
  expect heap.should_collect()
  expect heap.give_back(object)
  expect not heap.should_collect() and heap.used_bytes() == 0
}

test "buffers that are given back neither grow the heap nor bring a collection nearer" {
  var heap = Heap.new()
  for _ in 0..1000 {
    buffer = heap.allocate(Layout { numbers: 8191 })
    heap.set_number(buffer, 8190, 42)
    expect not heap.should_collect()
    expect heap.give_back(buffer)
    expect not heap.should_collect()
  }

  expect heap.used_bytes() == 0 and heap.reserved_bytes() == 65_536
}

test "a large object that passed over free pages is taken back, with the rest of its last page" {
  var heap = Heap.new()
  _ = heap.allocate(Layout { numbers: 1023 })
  a = heap.allocate(cell)
  heap.collect([a])
  expect heap.used_bytes() == 512

  b = heap.allocate(Layout { numbers: 2000 })
  expect heap.give_back(b)
  expect heap.used_bytes() == 512
  expect heap.allocate(Layout { numbers: 2000 }) == b
}

test "a large object that left a gap in front of it is taken back, with the gap" {
  var heap = Heap.new()
  _ = heap.allocate(Layout { numbers: 1023 })
  a = heap.allocate(cell)
  heap.collect([a])
  _ = heap.allocate(cell)
  expect heap.used_bytes() == 528

  b = heap.allocate(Layout { numbers: 2000 })
  expect heap.give_back(b)
  expect heap.used_bytes() == 528
  expect heap.allocate(Layout { numbers: 2000 }) == b
}

test "taking an object back from a later hole reopens the earlier one, and frees the later" {
  var heap = Heap.new()
  _ = heap.allocate(Layout { numbers: 127 })
  a = heap.allocate(Layout { numbers: 63 })
  _ = heap.allocate(Layout { numbers: 255 })
  b = heap.allocate(Layout { numbers: 63 })
  heap.collect([a, b])

  c = heap.allocate(cell)
  expect c == a - 1024 and heap.used_bytes() == 1040
  d = heap.allocate(Layout { numbers: 191 })
  expect d == a + 512 and heap.used_bytes() == 3072
  expect heap.give_back(d)
  expect heap.used_bytes() == 1040

  expect heap.allocate(cell) == c + 16
  expect heap.allocate(Layout { numbers: 255 }) == a + 512
  expect heap.used_bytes() == 3584
}

test "an offer to a copy of a heap leaves the original as it was" {
  var heap = Heap.new()
  a = heap.allocate(cell)
  heap.set_number(a, 0, 7)

  var other = copy heap
  expect other.give_back(a)
  expect other.used_bytes() == 0
  expect heap.used_bytes() == 16 and heap.number(a, 0) == 7
  expect heap.give_back(a)
}

test "an offer is declined until no field of another object refers to the object" {
  var heap = Heap.new()
  owner = heap.allocate(Layout { references: 2 })
  object = heap.allocate(cell)
  for index in [0, 0, 1] { heap.set_reference(owner, index, object) }
  expect not heap.give_back(object)
  heap.set_reference(owner, 0, null)
  expect not heap.give_back(object)
  expect heap.layout(heap.reference(owner, 1)) == cell and heap.used_bytes() == 40

  heap.set_reference(owner, 1, owner)
  expect heap.give_back(object)
}

test "an offer is declined until no handle refers to the object" {
  var heap = Heap.new()
  earlier = heap.weak_handle(null)
  object = heap.allocate(cell)
  handle = if each(true, false) { heap.strong_handle(object) } else { heap.weak_handle(object) }
  expect not heap.give_back(object)
  heap.set_target(earlier, object)
  heap.release(handle)
  expect not heap.give_back(object)
  expect heap.layout(heap.target(earlier)) == cell

  heap.set_target(earlier, null)
  expect heap.give_back(object)
  expect heap.collect([]).cleared.is_empty()
}

test "a cleared handle that's given a new target stops an offer, until it's null again" {
  var heap = Heap.new()
  handle = heap.weak_handle(heap.allocate(cell))
  expect heap.collect([]).cleared == [handle]

  b = heap.allocate(cell)
  heap.set_target(handle, b)
  expect not heap.give_back(b)
  heap.set_target(handle, null)
  expect heap.give_back(b)
  expect heap.used_bytes() == 0
  expect heap.collect([]).cleared.is_empty()
}

test "an object that a weak handle watches is left for the collection that lists the handle" {
  var heap = Heap.new()
  object = heap.allocate(cell)
  handle = heap.weak_handle(object)
  expect not heap.give_back(object)
  expect heap.collect([]).cleared == [handle]
}

test "an object's references to itself don't keep it, and nor do those to an earlier object" {
  var heap = Heap.new()
  _ = heap.strong_handle(heap.allocate(cell))
  object = heap.allocate(Layout { references: 3 })
  for index in 0..3 { heap.set_reference(object, index, object) }
  heap.set_reference(object, 0, null)
  expect heap.give_back(object)
}

// Objects of under a page, of a few pages, and of more than the heap grows by are all common.
fn draw_layout(edit rng: random.Rng) -> Layout { Layout { numbers: rng.below(2 << rng.below(13)) } }

test "a heap that takes objects back goes on just like one that never made them" (seed: u64) {
  var rng = random.new(seed), heap = Heap.new(100_000), without = Heap.new(100_000)
  var stack = List.filled(20, null)
  for _ in 0..200 {
    layout = draw_layout(edit rng)
    object = heap.allocate(layout)
    if rng.chance(0.5) {
      expect heap.give_back(object)
    } else {
      expect object == without.allocate(layout)
      if rng.chance(0.3) { stack[rng.below(stack.size)] = object }
    }

    expect heap.used_bytes() == without.used_bytes()
    expect heap.should_collect() == without.should_collect()
    if heap.should_collect() or rng.chance(0.05) {
      expect heap.collect(stack) == without.collect(stack)
    }
  }
}
