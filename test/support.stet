// What the programs in this folder share. It has no `main`, so it isn't run as a script.

import mostlycopy { Address, Heap, Layout }

pub fn check(is_right: Bool, what: Str) {
  if not is_right { panic("expected that {what}") }
}

// A heap and a stack, which collects when it's due and keeps a record of its collections.
pub data Machine {
  heap: Heap,
  stack: List<u64> = [],
  allocations: Int = 0,

  // This covers every report, and so where the objects are. A program may add what it reads.
  checksum: u64 = 0,
  collections: Int = 0,
  collecting_time: Duration = 0s,
  live_bytes: Int = 0,
}

fn Machine.collect(edit self) {
  start = Clock.monotonic()
  report = @heap.collect(@stack)
  @collecting_time += Clock.monotonic() - start
  @collections += 1
  @live_bytes = report.live_bytes()
  for row in report.words {
    @checksum = @checksum *% 31 +% row.object +% u64(row.held_bytes + 3 * row.held_back_bytes())
  }
}

pub fn Machine.allocate(edit self, layout: Layout) -> Address {
  if @heap.should_collect() { @collect() }
  @allocations += 1
  @heap.allocate(layout)
}

// Pushes a full binary tree. Each node has two references, and `numbers` copies of its depth.
// allow(deep-input): the deepest tree in these programs has 20 levels.
pub fn Machine.push_tree(edit self, depth: Size, numbers: Size) {
  decreases depth

  children = if depth == 0 { 0 } else { 2 }
  for _ in 0..children { @push_tree(depth - 1, numbers) }
  node = @allocate(Layout { references: 2, numbers })
  for index in 0..numbers { @heap.set_number(node, index, u64(depth)) }
  for side in 0..children {
    @heap.set_reference(node, side, @stack.pop() else panic("no child"))
  }

  @stack.push(node)
}
