import ../mostlycopy { Address, Heap, Layout, null }

// Allocates an object of `words` words, with one reference.
fn block(edit heap: Heap, words: Int) -> Address {
  heap.allocate(Layout { references: 1, numbers: words - 2 })
}

test "any byte of an object keeps it in place, and what it refers to is copied" {
  var heap = Heap.new()
  root = block(edit heap, 192)
  child = block(edit heap, 3)
  heap.set_reference(root, 0, child)
  heap.set_number(child, 0, 42)

  heap.collect([root + each(0, 1, 8, 511, 512, 1100, 1535)])
  moved = heap.reference(root, 0)
  expect moved != child and heap.number(moved, 0) == 42 and heap.find(child) is none
}

test "a later word holds an object that an earlier word reaches through a field" {
  var heap = Heap.new()
  parent = block(edit heap, 64)
  child = block(edit heap, 64)
  heap.set_reference(parent, 0, child)
  heap.collect([parent, child + 17])
  expect heap.reference(parent, 0) == child
}

test "a dead object on a held page keeps nothing alive, and can't be brought back" {
  var heap = Heap.new()
  live = block(edit heap, 32)
  dead = block(edit heap, 32)
  baggage = block(edit heap, 640)
  heap.set_reference(dead, 0, baggage)

  heap.collect([live])
  expect heap.find(dead) is none and heap.find(baggage) is none and heap.used_bytes() == 512
  heap.collect([dead])
  expect heap.used_bytes() == 0
}

test "a live neighbor stays with a held page, unless part of it is on another" {
  var heap = Heap.new()
  words = each(32, 33)
  root = block(edit heap, 32)
  neighbor = block(edit heap, words)
  heap.set_reference(root, 0, neighbor)
  heap.collect([root])
  expect (heap.reference(root, 0) == neighbor) == (words == 32)
}

test "a large object is copied from between two held pages" {
  var heap = Heap.new()
  before = block(edit heap, 32)
  large = block(edit heap, 128)
  after = block(edit heap, 32)
  heap.set_reference(before, 0, large)
  heap.collect([before, after])
  expect heap.reference(before, 0) != large and heap.find(after - 1) is none
}

test "two references to one object agree, even around a cycle" {
  var heap = Heap.new()
  left = block(edit heap, 32)
  right = block(edit heap, 32)
  ring = block(edit heap, 3)
  for object in [left, right, ring] { heap.set_reference(object, 0, ring) }

  heap.collect([left, right])
  moved = heap.reference(left, 0)
  expect moved != ring and heap.reference(right, 0) == moved and heap.reference(moved, 0) == moved
}

// The tracer leaves an object in the heap's last 16 words to the collector, even once it's copied.
test "two references agree on an object at the very end of the heap" {
  var heap = Heap.new()
  root = heap.allocate(Layout { references: 2, numbers: 61 })
  _ = block(edit heap, heap.reserved_bytes() / 8 - 64 - 2)
  last = block(edit heap, 2)
  for index in 0..2 { heap.set_reference(root, index, last) }

  // The first collection leaves a hole for the copy, so that the heap doesn't grow.
  heap.collect([root, last])
  heap.collect([root])
  expect heap.reference(root, 0) != last and heap.reference(root, 1) == heap.reference(root, 0)
  expect heap.find(heap.reference(root, 0)) is not none and heap.used_bytes() == 1024
}

test "a number field that looks like an address is neither followed nor changed" {
  var heap = Heap.new()
  root = block(edit heap, 64)
  live = block(edit heap, 3)
  dead = block(edit heap, 3)
  heap.set_reference(root, 0, live)
  heap.set_number(root, 0, live)
  heap.set_number(root, 1, dead)

  heap.collect([root])
  expect heap.number(root, 0) == live and heap.number(root, 1) == dead and heap.find(dead) is none
}

test "scattered survivors end up side by side" {
  var heap = Heap.new()
  root = block(edit heap, 64)
  var last = root
  for _ in 0..64 {
    next = block(edit heap, 33)
    heap.set_reference(last, 0, next)
    last = next
    _ = block(edit heap, 50)
  }

  heap.collect([root])
  expect heap.used_bytes() == 512 + 64 * 33 * 8
}

// This is README.md's example of a limit on tight packing.
test "copies that go to single free pages can leave nearly half of each as a gap" {
  var heap = Heap.new(), stack = List<u64>()
  for _ in 0..1000 {
    _ = block(edit heap, 64)
    stack.push(block(edit heap, 64))
  }

  chain = heap.strong_handle(null)
  for _ in 0..1000 {
    link = block(edit heap, 33)
    heap.set_reference(link, 0, heap.target(chain))
    heap.set_target(chain, link)
  }

  heap.collect(stack)
  report = heap.collect(stack)
  expect report.copied_bytes() == 264_000 and report.wasted_bytes() == 0
  expect heap.used_bytes() - report.held_bytes() == 512_000
}

test "freed pages are used again, and new objects in them are blank" {
  var heap = Heap.new()
  first = block(edit heap, 3)
  heap.set_reference(first, 0, first)
  heap.set_number(first, 0, 9)
  heap.collect([])

  second = block(edit heap, 3)
  expect second == first and heap.reference(second, 0) == null and heap.number(second, 0) == 0
}

test "an empty heap can be collected" {
  var heap = Heap.new()
  heap.collect([0, 1, u64.max_value()])
  expect heap.used_bytes() == 0 and heap.reserved_bytes() == 0
}

test "the report charges shared space to the first word, and lists the costliest first" {
  var heap = Heap.new()
  small = block(edit heap, 4)
  neighbor = block(edit heap, 6)
  large = block(edit heap, 1000)
  heap.set_reference(neighbor, 0, large)

  report = heap.collect([7, small, neighbor + 3, small + 8])
  expect report.words.map(word => word.slot) == [1, 2, 3]
  expect "{report}" == """
      slot  word                  held      wasted        live   held back
         2  0x5a0000000023           0           0       8,048       8,048
         1  0x5a0000000000         512         432          32         464
         3  0x5a0000000008           0           0           0           0
    8,080 bytes live (8,000 copied), 512 held (432 wasted)
    """
}

test "the report counts wasted space when it ranks the words" {
  var heap = Heap.new()
  full = block(edit heap, 64)
  _ = block(edit heap, 63)
  across_pages = block(edit heap, 2)
  expect "{heap.collect([full, across_pages])}" == """
      slot  word                  held      wasted        live   held back
         1  0x5a00000003f8       1,024       1,008          16       1,024
         0  0x5a0000000000         512           0         512         512
    528 bytes live (0 copied), 1,536 held (1,008 wasted)
    """
}

test "words that cost the same are printed in the stack's order" {
  var heap = Heap.new()
  a = heap.allocate(Layout { numbers: 63 })
  b = heap.allocate(Layout { numbers: 63 })
  c = heap.allocate(Layout { numbers: 63 })
  expect "{heap.collect([c, a, b + 511, a])}" == """
      slot  word                  held      wasted        live   held back
         0  0x5a0000000400         512           0         512         512
         1  0x5a0000000000         512           0         512         512
         2  0x5a00000003ff         512           0         512         512
         3  0x5a0000000000           0           0           0           0
    1,536 bytes live (0 copied), 1,536 held (0 wasted)
    """
}

test "the report's first column widens for a slot of a million" {
  var heap = Heap.new(), stack = List.filled(1_000_000, null)
  stack.push(heap.allocate(Layout { numbers: 1 }))
  expect "{heap.collect(stack)}" == """
       slot  word                  held      wasted        live   held back
    1000000  0x5a0000000000         512         496          16         512
    16 bytes live (0 copied), 512 held (496 wasted)
    """
}

test "a collection is due after the least budget, or as much as the last one kept and read" {
  var heap = Heap.new(min_budget_bytes: 1024)
  root = block(edit heap, 127)
  expect not heap.should_collect()
  child = block(edit heap, 128)
  heap.set_reference(root, 0, child)
  expect heap.should_collect()

  heap.collect([root, 0])
  _ = block(edit heap, 256)
  expect not heap.should_collect()
  _ = block(edit heap, 2)
  expect heap.should_collect()
}

test "a new heap's first collection is due once its least budget is used, even if that's 0" {
  var heap = Heap.new(min_budget_bytes: 9)
  _ = heap.allocate(Layout {})
  expect not heap.should_collect()
  _ = heap.allocate(Layout {})
  expect heap.should_collect()

  expect Heap.new(min_budget_bytes: 0).should_collect()
}
