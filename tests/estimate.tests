// Checks README.md's estimate of the heap's size, in runs that follow its advice.

import ../mostlycopy { Address, Heap, Layout }

const cell = Layout { numbers: 1 }
const buffer = Layout { numbers: 8191 }

// A runtime that collects when it's due, and expects the estimate to hold after each call.
type Runtime {
  heap: Heap,
  min_budget_bytes: Size,
  stack: List<u64> = [],

  // The estimate's terms. Each is the most that it has been so far.
  kept_bytes: Int = 0,
  largest_bytes: Int = 0,
  holding_words: Int = 0,
}

fn Runtime.new(min_budget_bytes: Size) -> Runtime {
  Runtime { heap: Heap.new(min_budget_bytes), min_budget_bytes }
}

fn Runtime.estimate(self) -> Int {
  4 * (@kept_bytes + @largest_bytes) + @min_budget_bytes + 4096 * @holding_words + 32_768
}

fn Runtime.allocate(edit self, layout: Layout) -> ignorable Address {
  if @heap.should_collect() { @collect() }
  object = @heap.allocate(layout)
  @largest_bytes = max(@largest_bytes, 8 * (1 + layout.references + layout.numbers))
  expect @heap.reserved_bytes() <= @estimate()
  object
}

fn Runtime.allocate_until_due(edit self, layout: Layout) {
  while not @heap.should_collect() { @allocate(layout) }
}

fn Runtime.collect(edit self) {
  report = @heap.collect(@stack)
  @kept_bytes = max(@kept_bytes, @heap.used_bytes())
  @holding_words = max(@holding_words, report.words.count(word => word.held_bytes > 0))
  expect @heap.reserved_bytes() <= @estimate()
}

test "the estimate covers words that each cut off nearly a buffer's worth of pages" {
  var runtime = Runtime.new(1 << 20)
  for count in 1..=65_536 {
    object = runtime.allocate(cell)
    if count % 4096 == 0 { runtime.stack.push(object) }
  }

  runtime.collect()
  runtime.allocate_until_due(buffer)
  expect runtime.heap.reserved_bytes() == 2_097_152
}

test "the estimate covers a deep stack of plain numbers" {
  var runtime = Runtime.new(1 << 20)
  runtime.stack = List.filled(10_000_000, 7)
  runtime.collect()
  runtime.allocate_until_due(cell)
  expect runtime.heap.reserved_bytes() == 80_019_456
}

fn pages(count: Int) -> Layout { Layout { numbers: 64 * count - 1 } }

// Garbage fills all but the last page of each hole, so each copy goes to a hole of its own. There's
// one more hole after each collection, and none is long enough for a buffer.
test "the estimate covers copies that cut off pages, with nothing on the stack" {
  var runtime = Runtime.new(1 << 20)
  for holes in 0..16 {
    _ = runtime.heap.strong_handle(runtime.allocate(pages(1)))
    runtime.allocate(pages(126 - holes))
    for _ in 0..holes { runtime.allocate(pages(126)) }
    runtime.collect()
  }

  runtime.allocate_until_due(buffer)
  expect runtime.kept_bytes == 8192 and runtime.heap.reserved_bytes() > 2_000_000
}
