// Held pages can't move, so they cut the free pages into holes. These runs check that objects are
// placed so as to keep those holes useful, and that nothing else makes the heap grow.
//
// Their bounds aren't promises. The only promise is README.md's estimate, which estimate.tests
// checks. But that allows for the worst run, in which every word cuts off the largest object's
// worth of pages, so a heap that placed objects badly could still meet it here. Each bound below is
// one that its own runs meet with good placement.

import random

import ../mostlycopy { Heap, Layout, null }

const buffer_of_80_kb = Layout { numbers: 10_000 }
const buffer_bytes = 80_008
const cell = Layout { numbers: 1 }

// How many times larger the heap may be than what one of these runs keeps and makes at once.
const allowed_ratio = 4

test "a small object on the stack doesn't strand the dead buffer that was made before it" {
  var heap = Heap.new(), stack = List<u64>()
  for _ in 0..50 {
    _ = heap.allocate(buffer_of_80_kb)
    stack.push(heap.allocate(cell))
    heap.collect(stack)
  }

  expect heap.reserved_bytes() <= allowed_ratio * (heap.used_bytes() + buffer_bytes)
}

test "a small object on the stack doesn't strand the old copy of a buffer" {
  var heap = Heap.new()
  root = heap.allocate(Layout { references: 2, numbers: 61 })
  var stack: List<u64> = [root]
  heap.set_reference(root, 0, heap.allocate(buffer_of_80_kb))
  for _ in 0..50 {
    heap.set_reference(root, 1, heap.allocate(cell))
    heap.collect(stack)
    stack.push(heap.reference(root, 1))
  }

  expect heap.reserved_bytes() <= allowed_ratio * heap.used_bytes()
}

test "a small object on the stack doesn't follow a buffer that was given back up the heap" {
  var heap = Heap.new(), stack = List<u64>()
  for _ in 0..50 {
    _ = heap.allocate(buffer_of_80_kb)
    expect heap.give_back(heap.allocate(buffer_of_80_kb))
    stack.push(heap.allocate(cell))
    heap.collect(stack)
  }

  expect heap.reserved_bytes() <= allowed_ratio * (heap.used_bytes() + buffer_bytes)
}

test "a steady turnover of mixed sizes among held pages doesn't keep growing the heap" {
  var heap = Heap.new(min_budget_bytes: 0), stack = List.filled(40, null), rng = random.new(1)
  var most_kept = 0
  for _ in 0..30_000 {
    if heap.should_collect() {
      heap.collect(stack)
      most_kept = max(most_kept, heap.used_bytes())
    }

    root = heap.allocate(Layout { references: 1, numbers: rng.between(0, 8) })
    most_numbers = if rng.chance(0.1) { 2998 } else { 58 }
    child = heap.allocate(Layout { references: 1, numbers: rng.between(0, most_numbers) })
    heap.set_reference(root, 0, child)
    stack[rng.below(40)] = root
  }

  expect heap.reserved_bytes() <= allowed_ratio * most_kept
}

type Numbers = Int where 0 <= it <= 12_000

type Step = make_garbage(Numbers) | replace_field(Numbers) | push_new(u8) | push_copy(u8)

// What a recursion does at each of its levels.
type Level = List<Step> where it.size <= 5

// Each level's garbage and fields have `growth` more numbers than the last one's, so that they
// never fit in exactly the same hole.
fn expect_heap_in_proportion(level: [Step], growth: Int) {
  var heap = Heap.new(min_budget_bytes: 0), most_kept = 0, most_made = 0
  root = heap.allocate(Layout { references: level.size })
  var stack: List<u64> = [root]
  for depth in 0..60 {
    used_before = heap.used_bytes()
    for field, step in level {
      numbers: Int = match step {
        :make_garbage(count) | :replace_field(count) => count + depth * growth
        :push_new(count) | :push_copy(count) => count
      }

      object = heap.allocate(Layout { numbers })
      match step {
        :make_garbage(_) => {}
        :push_new(_) => stack.push(object)
        :replace_field(_) | :push_copy(_) => heap.set_reference(root, field, object)
      }
    }

    most_made = max(most_made, heap.used_bytes() - used_before)
    if heap.should_collect() {
      report = heap.collect(stack)
      most_kept = max(most_kept, report.held_bytes() + report.copied_bytes())
    }

    for field, step in level {
      if step is :push_copy(_) { stack.push(heap.reference(root, field)) }
    }
  }

  // Here a word's object is small, and only goes above holes of under 4 KB. The heap grows by 32 KB
  // at a time.
  expect heap.reserved_bytes()
    <= allowed_ratio * (most_kept + most_made) + 4096 * stack.size + 32_768
}

test "the heap stays in proportion to what it keeps, whatever a recursion allocates" (
  level: Level,
  growth: u8,
) {
  expect_heap_in_proportion(level, growth)
}

test "small objects on the stack don't scatter among the slivers that growing buffers leave" {
  expect_heap_in_proportion([:replace_field(11_183), :push_new(15)], 103)
  expect_heap_in_proportion(
    [:replace_field(8030), :push_new(0), :make_garbage(0), :replace_field(8530)],
    58,
  )
}

// An object is `kept` until a later one takes its place, or else it's garbage with weak handles.
type Made = kept(u8) | watched(u8, u8)

test "weak handles on garbage change neither when a collection is due nor the heap's size" (
  min_budget_bytes: u8,
  pattern: List<Made>,
) {
  var heap = Heap.new(min_budget_bytes), unwatched = Heap.new(min_budget_bytes)
  (root, unwatched_root) = (heap.strong_handle(null), unwatched.strong_handle(null))
  for _ in 0..20 {
    for made in pattern {
      match made {
        :kept(numbers) => {
          heap.set_target(root, heap.allocate(Layout { numbers }))
          unwatched.set_target(unwatched_root, unwatched.allocate(Layout { numbers }))
        }
        :watched(numbers, handles) => {
          object = heap.allocate(Layout { numbers: numbers % 8 })
          for _ in 0..handles % 8 { _ = heap.weak_handle(object) }
          _ = unwatched.allocate(Layout { numbers: numbers % 8 })
        }
      }

      expect heap.should_collect() == unwatched.should_collect()
      if heap.should_collect() {
        for handle in heap.collect([]).cleared { heap.release(handle) }
        unwatched.collect([])
      }

      expect heap.reserved_bytes() == unwatched.reserved_bytes()
    }
  }
}
