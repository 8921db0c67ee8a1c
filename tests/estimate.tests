// Checks README.md's estimate of the heap's size, in runs that follow its advice. That's the only
// bound that users are promised. growth.tests holds particular runs to bounds of its own.

import random

import ../mostlycopy { Address, Handle, Heap, Layout, null }

const cell = Layout { numbers: 1 }
const buffer_of_64_kb = Layout { numbers: 8191 }

// A runtime that collects when it's due, and expects the estimate to hold after each call.
type Runtime {
  heap: Heap,
  min_budget_bytes: Size,
  stack: List<u64> = [],

  // These are all strong. A weak handle is only put on garbage, so the next collection clears it.
  handles: List<Handle> = [],

  // The estimate's terms. Each is the most that it has been so far.
  kept_bytes: Int = 0,
  roots: Int = 0,
  largest_bytes: Int = 0,
  holding_words: Int = 0,
}

fn Runtime.new(min_budget_bytes: Size) -> Runtime {
  Runtime { heap: Heap.new(min_budget_bytes), min_budget_bytes }
}

fn Runtime.estimate(self) -> Int {
  budget = max(@min_budget_bytes, @kept_bytes + 8 * @roots)
  3 * (budget + 2 * @kept_bytes + @largest_bytes) + @holding_words * @largest_bytes + 32_768
}

fn Runtime.allocate(edit self, layout: Layout) -> ignorable Address {
  if @heap.should_collect() { @collect() }
  object = @heap.allocate(layout)
  @largest_bytes = max(@largest_bytes, 8 * (1 + layout.references + layout.numbers))
  expect @heap.reserved_bytes() <= @estimate()
  object
}

fn Runtime.allocate_until_due(edit self, layout: Layout) {
  while not @heap.should_collect() { @allocate(layout) }
}

fn Runtime.collect(edit self) {
  report = @heap.collect(@stack)
  for handle in report.cleared { @heap.release(handle) }
  @kept_bytes = max(@kept_bytes, @heap.used_bytes())
  @roots = max(@roots, @stack.size + @handles.size)
  @holding_words = max(@holding_words, report.words.count(word => word.held_bytes > 0))
  expect @heap.reserved_bytes() <= @estimate()
}

test "the estimate covers words that each cut off nearly a buffer's worth of pages" {
  var runtime = Runtime.new(1 << 20)
  for count in 1..=65_536 {
    object = runtime.allocate(cell)
    if count % 4096 == 0 { runtime.stack.push(object) }
  }

  runtime.collect()
  runtime.allocate_until_due(buffer_of_64_kb)
  expect runtime.heap.reserved_bytes() == 2_097_152
}

test "the estimate covers a deep stack of plain numbers" {
  var runtime = Runtime.new(1 << 20)
  runtime.stack = List.filled(10_000_000, 7)
  runtime.collect()
  runtime.allocate_until_due(cell)
  expect runtime.heap.reserved_bytes() == 80_019_456
}

fn pages(count: Int) -> Layout { Layout { numbers: 64 * count - 1 } }

// Garbage fills all but the last page of each hole, so each copy goes to a hole of its own. There's
// one more hole after each collection, and none is long enough for a buffer.
test "the estimate covers copies that cut off pages, with nothing on the stack" {
  var runtime = Runtime.new(1 << 20)
  for holes in 0..16 {
    runtime.use(runtime.allocate(pages(1)), :keep_by_handle)
    runtime.allocate(pages(126 - holes))
    for _ in 0..holes { runtime.allocate(pages(126)) }
    runtime.collect()
  }

  runtime.allocate_until_due(buffer_of_64_kb)
  expect runtime.kept_bytes == 8192 and runtime.heap.reserved_bytes() > 2_000_000
}

// What a runtime does with an object that it has just made.
type Use = push | keep_by_handle | keep_by_field | watch | give_back | drop

const uses_that_keep: List<Use> = [:push, :keep_by_handle, :keep_by_field]
const uses_that_discard: List<Use> = [:watch, :give_back, :drop]

fn Runtime.use(edit self, object: Address, use: Use) {
  match use {
    :push => @stack.push(object)
    :keep_by_handle => @handles.push(@heap.strong_handle(object))
    :keep_by_field => {
      // The object joins the front of a list.
      handle = @handles.last() else return
      @heap.set_reference(object, 0, @heap.target(handle))
      @heap.set_target(handle, object)
    }
    :watch => for _ in 0..3 { _ = @heap.weak_handle(object) }
    :give_back => expect @heap.give_back(object)
    :drop => {}
  }
}

// Draws a number from 1 to 2^bits, with each power of two about as likely as any other.
fn draw_scale(edit rng: random.Rng, bits: Int) -> Int {
  high = 1 << rng.between(0, bits)
  rng.between(high.ceil_div(2), high)
}

// Makes objects of one size, from 16 bytes to 256 KB, until they come to about `bytes`. It keeps a
// few of them, evenly spaced.
fn Runtime.run_phase(edit self, edit rng: random.Rng, bytes: Int) {
  words = 1 + draw_scale(edit rng, 15)
  total = bytes.ceil_div(8 * words)
  spacing = max(total / draw_scale(edit rng, 6), draw_scale(edit rng, 8))
  rare = uses_that_keep[rng.below(uses_that_keep.size)]
  common = uses_that_discard[rng.below(uses_that_discard.size)]
  for count in 1..=total {
    object = @allocate(Layout { references: 1, numbers: words - 2 })
    @use(object, if count % spacing == 0 { rare } else { common })
  }
}

fn Runtime.change_roots(edit self, edit rng: random.Rng) {
  match rng.below(8) {
    0 => @stack.truncate(rng.between(0, @stack.size))
    1 => @stack.grow_by(draw_scale(edit rng, 18), 7)
    2 => for handle in @handles.split_off(rng.between(0, @handles.size)) { @heap.release(handle) }
    3 => for _ in 0..draw_scale(edit rng, 16) { @handles.push(@heap.strong_handle(null)) }
    4 => @collect()
    else => {}
  }
}

test "the estimate covers drawn runs that mix very different sizes" (seed: u64) {
  var rng = random.new(seed)
  phase_bytes = 16_384 * draw_scale(edit rng, 6)
  var runtime = Runtime.new(if rng.chance(0.25) { 0 } else { phase_bytes })
  for _ in 0..8 {
    runtime.run_phase(edit rng, phase_bytes)
    runtime.change_roots(edit rng)
  }
}
