import sim
import tasks

const pair = Layout { references: 2, numbers: 1 }

test "a new object is blank, and keeps what's put in it" {
  var heap = Heap.new()
  a = heap.allocate(pair)
  b = heap.allocate(pair)
  expect heap.layout(a) == pair and b == a + 32 and heap.used_bytes() == 64
  expect heap.reference(a, 1) == null and heap.number(a, 0) == 0

  heap.set_reference(a, 1, b)
  heap.set_number(a, 0, u64.max_value())
  expect heap.reference(a, 0) == null and heap.reference(a, 1) == b
  expect heap.number(a, 0) == u64.max_value() and heap.layout(b) == pair
}

test "every byte of an object finds it, and the bytes around it don't" {
  var heap = Heap.new()
  layout = Layout { numbers: each(0, 1, 63, 64, 500) }
  object = heap.allocate(layout)
  size = u64(8 + 8 * layout.numbers)
  for word in object..object + size { expect heap.find(word) == object }
  expect heap.find(object - 1) is none and heap.find(object + size) is none
}

type Misuse =
  | read_null
  | read_unaligned
  | read_interior
  | read_below_the_heap
  | read_past_the_heap
  | read_collected
  | negative_index
  | number_as_reference
  | past_the_numbers
  | store_interior
  | store_number

fn commit(misuse: Misuse) {
  var heap = Heap.new()
  object = heap.allocate(pair)
  _ = heap.allocate(pair)
  match misuse {
    :read_null => _ = heap.layout(null)
    :read_unaligned => _ = heap.layout(object + 1)
    :read_interior => _ = heap.layout(object + 8)
    :read_below_the_heap => _ = heap.number(object - 8, 0)
    :read_past_the_heap => _ = heap.reference(object + u64(heap.reserved_bytes()), 0)
    :read_collected => {
      heap.collect([object + 32])
      _ = heap.number(object, 0)
    }
    :negative_index => heap.set_number(object, -1, 7)
    :number_as_reference => _ = heap.reference(object, 2)
    :past_the_numbers => heap.set_number(object, 1, 7)
    :store_interior => heap.set_reference(object, 0, object + 8)
    :store_number => heap.set_reference(object, 0, 4096)
  }
}

test "a bad address or index panics before it can damage the heap" {
  sim.allow_panics(1)
  misuse = each(Misuse.all)
  expect tasks.isolated(() => commit(misuse)) fails tasks.StopReport { .. }
}

test "a word finds the same object after a collection, under any stack" (
  sizes: List<u8>,
  offsets: List<u16>,
) {
  var heap = Heap.new(), last = null
  for numbers in sizes {
    object = heap.allocate(Layout { references: 1, numbers })
    heap.set_reference(object, 0, last)
    last = object
  }

  stack = offsets.map(offset => address_of(0) + u64(offset))
  found = stack.map(word => heap.find(word))
  for _ in 0..2 {
    heap.collect(stack)
    expect every slot, word in stack { found[slot] is none or heap.find(word) == found[slot] }
  }
}

test "an address is accepted only if an object starts at it" (noise: u64) {
  var heap = Heap.new()
  object = heap.allocate(pair)
  word = each(noise, object ^ (u64(1) << Int(noise % 64)))
  if word == object { return }

  sim.allow_panics(1)
  expect tasks.isolated(() => heap.layout(word)) fails tasks.StopReport { .. }
}
