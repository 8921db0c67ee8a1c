// Times the collector's jobs at real sizes, and checks just enough to know that each did its work.
// A large case that's there for its answer belongs in exact_answers.stet.

import random

import mostlycopy { Address, Heap, Layout, null }

import ./support { Machine, check }

fn print_time(job: Str, start: MonotonicTime, count: Int) {
  elapsed = Clock.monotonic() - start
  each = elapsed.float_seconds() * 1e9 / F64(count)
  Console.print("{job}: {count.with_commas()} in {elapsed.ms()} ms, {each.to_fixed(1)} ns each")
}

fn long_chain(length: Size) {
  var heap = Heap.new(), head = null
  for item in 0..length {
    cell = heap.allocate(Layout { references: 1, numbers: 1 })
    heap.set_reference(cell, 0, head)
    heap.set_number(cell, 0, u64(item))
    head = cell
  }

  for pages in ["new", "reused"] {
    start = Clock.monotonic()
    report = heap.collect([head])
    print_time("cells of a chain copied to {pages} memory", start, length)
    check(report.live_bytes() == 24 * length, "the whole chain is live")
    check(heap.used_bytes() <= 24 * length + 2048, "the chain is packed tightly")
  }

  for item in reverse 0..length {
    check(heap.number(head, 0) == u64(item), "each cell keeps its item")
    head = heap.reference(head, 0)
  }
}

fn short_lived(count: Size) {
  var heap = Heap.new(), last = null
  start = Clock.monotonic()
  for _ in 0..count {
    if heap.should_collect() { heap.collect([last]) }
    last = heap.allocate(Layout { references: 2 })
  }

  print_time("short-lived pairs allocated", start, count)
  check(heap.reserved_bytes() < 2 << 20, "garbage doesn't pile up")
}

// allow(may-not-terminate): push_tree makes no cycles, and its trees are shallow.
fn node_count(heap: Heap, tree: Address) -> Int {
  if tree == null { return 0 }
  1 + node_count(heap, heap.reference(tree, 0)) + node_count(heap, heap.reference(tree, 1))
}

fn binary_trees(rounds: Size) {
  var machine = Machine { heap: Heap.new() }, nodes = 0
  start = Clock.monotonic()
  machine.push_tree(19, numbers: 0)
  for _ in 0..rounds {
    machine.push_tree(15, numbers: 0)
    tree = machine.stack.remove(1)
    nodes += node_count(machine.heap, tree)
  }

  nodes += node_count(machine.heap, machine.stack[0])
  print_time("tree nodes built, walked and collected", start, nodes)
  check(nodes == (1 << 20) - 1 + rounds * ((1 << 16) - 1), "no node is lost")
}

fn word_checks(numbers: Size, count: Size) {
  var heap = Heap.new(), found = 0
  object = heap.allocate(Layout { numbers })
  last_field = object + u64(8 * numbers)
  start = Clock.monotonic()
  for index in 0..count {
    found += Int(heap.find(last_field - u64(index % 16)) == object)
  }

  print_time("words checked at the end of {numbers.with_commas()} fields", start, count)
  check(found == count, "every word finds the object")

  // This would take minutes if each word paid for each of the object's pages.
  report = heap.collect(List.filled(1_000_000, last_field))
  check(report.words.count(word => word.held_bytes > 0) == 1, "only one word is charged")
}

// Every other page is held by a word of its own, which leaves as many holes as there can be.
fn deep_stack(depth: Size) {
  var heap = Heap.new(), stack = List<u64>()
  for _ in 0..depth {
    root = heap.allocate(Layout { references: 1, numbers: 62 })
    heap.set_reference(root, 0, heap.allocate(Layout { numbers: 63 }))
    stack.push(root + 100)
  }

  start = Clock.monotonic()
  for _ in 0..4 {
    report = heap.collect(stack)
    check(report.held_bytes() == 512 * depth, "each word holds a page")
    check(report.copied_bytes() == 512 * depth, "each child is copied")
  }

  print_time("stack words that each hold a page and copy another", start, 4 * depth)
}

fn tiny_heaps(count: Size) {
  start = Clock.monotonic()
  for _ in 0..count {
    var heap = Heap.new()
    root = heap.allocate(Layout { references: 1, numbers: 62 })
    heap.set_reference(root, 0, heap.allocate(Layout { numbers: 1 }))
    check(heap.collect([root]).copied_bytes() == 16, "the child is copied")
  }

  print_time("heaps of two objects made and collected", start, count)
}

// Each object refers to the one before it, to a class that stays in place, and to one at random.
fn random_graph(numbers: Size, count: Size) {
  var heap = Heap.new(), rng = random.new(1)
  class = heap.allocate(Layout {})
  var objects: List<Address> = [class]
  for index in 0..count {
    object = heap.allocate(Layout { references: 3, numbers })
    heap.set_reference(object, 0, objects[index])
    heap.set_reference(object, 1, class)
    heap.set_reference(object, 2, objects[rng.below(objects.size)])
    objects.push(object)
  }

  start = Clock.monotonic()
  for _ in 0..4 {
    report = heap.collect([class, objects[count]])
    check(report.live_bytes() == 8 + 8 * (4 + numbers) * count, "the whole graph is live")
  }

  print_time("objects of {3 + numbers} fields copied in a random graph", start, 4 * count)
}

// A word lands in every page, so nothing is copied.
fn held_chain(length: Size) {
  var heap = Heap.new(), head = null, stack = List<u64>()
  for index in 0..length {
    cell = heap.allocate(Layout { references: 1 })
    heap.set_reference(cell, 0, head)
    head = cell
    if index % 32 == 31 { stack.push(cell) }
  }

  start = Clock.monotonic()
  for _ in 0..4 {
    check(heap.collect(stack).copied_bytes() == 0, "every cell stays")
  }

  print_time("cells of a chain left on held pages", start, 4 * length)
}

// Each object has a weak handle, and every other one has a strong handle too.
fn many_handles(count: Size) {
  var heap = Heap.new(), rng = random.new(1)
  var objects = List.filled_by(count, _ => heap.allocate(Layout { references: 2, numbers: 1 }))
  rng.shuffle(edit objects)
  for index, object in objects { heap.set_number(object, 0, u64(index)) }
  weak = List.filled_by(count, index => heap.weak_handle(objects[index]))
  strong = List.filled_by(count / 2, index => heap.strong_handle(objects[2 * index]))

  start = Clock.monotonic()
  report = heap.collect([])
  print_time("handles to scattered objects followed or cleared", start, weak.size + strong.size)
  check(report.handle_bytes == 32 * strong.size, "only the strong handles keep anything")
  check(report.cleared.size == count - strong.size, "the other objects' handles are listed")
  for index, handle in strong {
    check(heap.number(heap.target(handle), 0) == u64(2 * index), "each target keeps its number")
    check(heap.target(weak[2 * index]) == heap.target(handle), "handles to one object agree")
    check(report.cleared[index] == weak[2 * index + 1], "the cleared handles are in order")
  }
}

// Each buffer passes over a wide hole and many narrow ones, so its pages have to find their way
// back to the last hole of all. This would take minutes if an offer looked at each hole.
fn unused_buffers(holes: Size, count: Size) {
  var heap = Heap.new(), stack = List<u64>()
  for index in 0..holes {
    pages = if index == 0 { 8 } else if index == holes - 1 { 20 } else { 1 }
    _ = heap.allocate(Layout { numbers: 64 * pages - 1 })
    stack.push(heap.allocate(Layout { numbers: 63 }))
  }

  heap.collect(stack)
  reserved = heap.reserved_bytes()
  start = Clock.monotonic()
  for _ in 0..count {
    buffer = heap.allocate(Layout { numbers: 512 })
    check(buffer == stack[holes - 2] + 512, "each buffer is in the last hole")
    check(heap.give_back(buffer), "each buffer is taken back")
  }

  print_time("buffers of 4 KB made and given back above {holes.with_commas()} holes", start, count)
  check(heap.used_bytes() == 512 * holes, "only the held pages are in use")
  check(heap.reserved_bytes() == reserved, "the heap hasn't grown")
}

fn main() {
  tiny_heaps(100_000)
  short_lived(50_000_000)
  long_chain(10_000_000)
  binary_trees(300)
  word_checks(2, 20_000_000)
  word_checks(20_000_000, 20_000_000)
  deep_stack(250_000)
  random_graph(1, 1_000_000)
  random_graph(30, 200_000)
  held_chain(3_200_000)
  many_handles(2_000_000)
  unused_buffers(250_000, 1_000_000)
}
