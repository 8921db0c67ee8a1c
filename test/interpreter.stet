// An interpreter's run, which is the load that the package is tuned on. It makes 100 million
// objects, or as many as its argument says, and checks everything that it reads back.

import random

import mostlycopy { Address, Heap, Layout, null }

const full_run = 100_000_000

// What a full run comes to. Only a change to where objects go should alter it.
const full_checksum = 0x29b1_9bfd_bbe4_0ede

// About 100 MB stays alive: 48 in the table and its entries, 25 in trees and 27 in lists.
const table_size = 1_000_000
const tree_count = 24
const tree_depth = 14
const list_count = 8
const list_length = 140_000

const entry_layout = Layout { references: 1, numbers: 3 }
const node_layout = Layout { references: 2, numbers: 1 }
const cell_layout = Layout { references: 1, numbers: 1 }

// The stack begins with the globals and a register. In the rest of it, the even slots have plain
// numbers, and the odd ones land at or inside objects.
const stack_size = 10_000
const table_slot = 0
const trees_slot = 1
const lists_slot = 2
const register_slot = 3
const first_frame_slot = 4

type Machine {
  heap: Heap,
  stack: List<u64>,
  rng: random.Rng,
  allocations: Int = 0,

  // This covers every number that's read and every report, and so where the objects are.
  checksum: u64 = 0,
  collections: Int = 0,
  collecting_time: Duration = 0s,
  live_bytes: Int = 0,
}

fn check(is_right: Bool, what: Str) {
  if not is_right { panic("expected that {what}") }
}

fn Machine.collect(edit self) {
  start = Clock.monotonic()
  report = @heap.collect(@stack)
  @collecting_time += Clock.monotonic() - start
  @collections += 1
  @live_bytes = report.live_bytes()
  for row in report.words {
    @checksum = @checksum *% 31 +% row.object +% u64(row.held_bytes + 3 * row.held_back_bytes())
  }
}

fn Machine.allocate(edit self, layout: Layout) -> Address {
  if @heap.should_collect() { @collect() }
  @allocations += 1
  @heap.allocate(layout)
}

// Makes a short-lived object, writes and reads all its fields, and leaves it on the stack.
fn Machine.make_temporary(edit self, references: Int, numbers: Int, dice: u64) {
  object = @allocate(Layout { references, numbers })
  target = @stack[trees_slot]
  for index in 0..references { @heap.set_reference(object, index, target) }
  for index in 0..numbers { @heap.set_number(object, index, dice +% u64(index)) }

  for index in 0..references {
    check(@heap.reference(object, index) == target, "a reference is kept")
  }

  for index in 0..numbers { @checksum +%= @heap.number(object, index) }

  slot = first_frame_slot + 2 * (Int(dice >> 48) % ((stack_size - first_frame_slot) / 2))
  @stack[slot] = dice >> 32
  @stack[slot + 1] = object + ((dice >> 40) & 15)
}

fn Machine.replace_entry(edit self, key: Int) {
  entry = @allocate(entry_layout)
  for index in 0..entry_layout.numbers { @heap.set_number(entry, index, u64(key + index)) }
  entries = @stack[table_slot]
  previous = @heap.reference(entries, key)
  if previous != null {
    check(@heap.number(previous, 0) == u64(key), "an entry keeps its key")
  }

  @heap.set_reference(entries, key, entry)
}

// Pushes a full binary tree.
// allow(deep-input): the trees here have 15 levels.
fn Machine.push_tree(edit self, depth: Size) {
  decreases depth

  children = if depth == 0 { 0 } else { 2 }
  for _ in 0..children { @push_tree(depth - 1) }
  node = @allocate(node_layout)
  @heap.set_number(node, 0, u64(depth))
  for side in 0..children {
    @heap.set_reference(node, side, @stack.pop() else panic("no child"))
  }

  @stack.push(node)
}

// allow(may-not-terminate): push_tree makes no cycles, and its trees are shallow.
fn tree_sum(heap: Heap, node: Address) -> u64 {
  if node == null { return 0 }
  heap.number(node, 0)
    + tree_sum(heap, heap.reference(node, 0))
    + tree_sum(heap, heap.reference(node, 1))
}

fn Machine.check_tree(self, index: Int) {
  sum = tree_sum(@heap, @heap.reference(@stack[trees_slot], index))
  check(sum == (2 << tree_depth) - tree_depth - 2, "a tree keeps its nodes")
}

fn Machine.replace_tree(edit self, index: Int) {
  @push_tree(tree_depth)
  @heap.set_reference(@stack[trees_slot], index, @stack.pop() else panic("no tree"))
}

fn Machine.check_list(self, index: Int) {
  var cell = @heap.reference(@stack[lists_slot], index)
  for item in reverse 0..list_length {
    check(@heap.number(cell, 0) == u64(item), "a list keeps its items")
    cell = @heap.reference(cell, 0)
  }
}

fn Machine.replace_list(edit self, index: Int) {
  for item in 0..list_length {
    cell = @allocate(cell_layout)
    @heap.set_number(cell, 0, u64(item))
    @heap.set_reference(cell, 0, @stack[register_slot])
    @stack[register_slot] = cell
  }

  @heap.set_reference(@stack[lists_slot], index, @stack[register_slot])
  @stack[register_slot] = null
}

fn Machine.load_globals(edit self) {
  @stack[table_slot] = @allocate(Layout { references: table_size })
  @stack[trees_slot] = @allocate(Layout { references: tree_count })
  @stack[lists_slot] = @allocate(Layout { references: list_count })
  for key in 0..table_size { @replace_entry(key) }
  for index in 0..tree_count { @replace_tree(index) }
  for index in 0..list_count { @replace_list(index) }
}

fn Machine.step(edit self, count: Int) {
  dice = @rng.next()
  if count % 10_000 == 0 {
    length = @rng.between(13, 4000)
    references = if (dice & 1) == 0 { length } else { 0 }
    @make_temporary(references, length - references, dice)
  } else if count % 32 == 1 {
    @replace_entry(@rng.below(table_size))
  } else if count % 2_000_000 == 2 {
    index = @rng.below(tree_count)
    @check_tree(index)
    @replace_tree(index)
  } else if count % 8_000_000 == 3 {
    index = @rng.below(list_count)
    @check_list(index)
    @replace_list(index)
  } else {
    fields = 2 + Int(dice & 0xffff) % 11
    references = Int((dice >> 16) & 3) % (fields + 1)
    @make_temporary(references, fields - references, dice)
  }
}

fn main() {
  goal = Env.args().first()?.to_int() else full_run
  start = Clock.monotonic()
  var machine = Machine { heap: Heap.new(), stack: List.filled(stack_size, 0), rng: random.new(1) }
  machine.load_globals()

  var count = 0
  while machine.allocations < goal {
    machine.step(count)
    count += 1
  }

  for index in 0..tree_count { machine.check_tree(index) }
  for index in 0..list_count { machine.check_list(index) }
  reserved = machine.heap.reserved_bytes()
  check(reserved < 400_000_000, "garbage doesn't pile up")
  check(goal != full_run or machine.checksum == full_checksum, "no answer has changed")

  Console.print("{machine.allocations.with_commas()} objects, checksum {machine.checksum.hex(16)}")
  Log.line("{machine.live_bytes / 1_000_000} MB live, in a heap of {reserved / 1_000_000} MB")
  Log.line("{machine.collections} collections took {machine.collecting_time.ms()} ms")
  Log.line("the whole run took {(Clock.monotonic() - start).ms()} ms")
}
