// Held pages can't move, so they cut the free pages into holes. These check that the heap still
// stays in proportion to what it keeps.

import ../mostlycopy { Heap, Layout }

const buffer = Layout { numbers: 10_000 }
const buffer_bytes = 80_008
const cell = Layout { numbers: 1 }

test "a small object on the stack doesn't strand the dead buffer that was made before it" {
  var heap = Heap.new(), stack = List<u64>()
  for _ in 0..50 {
    _ = heap.allocate(buffer)
    stack.push(heap.allocate(cell))
    heap.collect(stack)
  }

  expect heap.reserved_bytes() <= 4 * (heap.used_bytes() + buffer_bytes)
}

test "a small object on the stack doesn't strand the old copy of a buffer" {
  var heap = Heap.new()
  root = heap.allocate(Layout { references: 2, numbers: 61 })
  var stack: List<u64> = [root]
  heap.set_reference(root, 0, heap.allocate(buffer))
  for _ in 0..50 {
    heap.set_reference(root, 1, heap.allocate(cell))
    heap.collect(stack)
    stack.push(heap.reference(root, 1))
  }

  expect heap.reserved_bytes() <= 4 * heap.used_bytes()
}
