// An interpreter's run, which is the load that the package is tuned on. It makes 100 million
// objects, or as many as its argument says, and checks everything that it reads back.

import random

import mostlycopy { Address, Heap, Layout, null }

import ./support { Machine, check }

const full_run = 100_000_000

// What a full run's reports and the numbers that it reads come to. Only a change to where objects
// go should alter it.
const full_checksum = 0x29b1_9bfd_bbe4_0ede

// About 100 MB stays alive: 48 in the table and its entries, 25 in trees and 27 in lists.
const table_size = 1_000_000
const tree_count = 24
const tree_depth = 14
const list_count = 8
const list_length = 140_000

const entry_layout = Layout { references: 1, numbers: 3 }
const cell_layout = Layout { references: 1, numbers: 1 }

// The stack begins with the globals and a register. In the rest of it, the even slots have plain
// numbers, and the odd ones land at or inside objects.
const stack_size = 10_000
const table_slot = 0
const trees_slot = 1
const lists_slot = 2
const register_slot = 3
const first_frame_slot = 4

// Makes a short-lived object, writes and reads all its fields, and leaves it on the stack.
fn make_temporary(edit machine: Machine, references: Int, numbers: Int, dice: u64) {
  object = machine.allocate(Layout { references, numbers })
  target = machine.stack[trees_slot]
  for index in 0..references { machine.heap.set_reference(object, index, target) }
  for index in 0..numbers { machine.heap.set_number(object, index, dice +% u64(index)) }

  for index in 0..references {
    check(machine.heap.reference(object, index) == target, "a reference is kept")
  }

  for index in 0..numbers { machine.checksum +%= machine.heap.number(object, index) }

  slot = first_frame_slot + 2 * (Int(dice >> 48) % ((stack_size - first_frame_slot) / 2))
  machine.stack[slot] = dice >> 32
  machine.stack[slot + 1] = object + ((dice >> 40) & 15)
}

fn replace_entry(edit machine: Machine, key: Int) {
  entry = machine.allocate(entry_layout)
  for index in 0..entry_layout.numbers { machine.heap.set_number(entry, index, u64(key + index)) }
  entries = machine.stack[table_slot]
  previous = machine.heap.reference(entries, key)
  if previous != null {
    check(machine.heap.number(previous, 0) == u64(key), "an entry keeps its key")
  }

  machine.heap.set_reference(entries, key, entry)
}

// allow(may-not-terminate): push_tree makes no cycles, and its trees are shallow.
fn tree_sum(heap: Heap, node: Address) -> u64 {
  if node == null { return 0 }
  heap.number(node, 0)
    + tree_sum(heap, heap.reference(node, 0))
    + tree_sum(heap, heap.reference(node, 1))
}

fn check_tree(machine: Machine, index: Int) {
  sum = tree_sum(machine.heap, machine.heap.reference(machine.stack[trees_slot], index))
  check(sum == (2 << tree_depth) - tree_depth - 2, "a tree keeps its nodes")
}

fn replace_tree(edit machine: Machine, index: Int) {
  machine.push_tree(tree_depth, numbers: 1)
  tree = machine.stack.pop() else panic("no tree")
  machine.heap.set_reference(machine.stack[trees_slot], index, tree)
}

fn check_list(machine: Machine, index: Int) {
  var cell = machine.heap.reference(machine.stack[lists_slot], index)
  for item in reverse 0..list_length {
    check(machine.heap.number(cell, 0) == u64(item), "a list keeps its items")
    cell = machine.heap.reference(cell, 0)
  }
}

fn replace_list(edit machine: Machine, index: Int) {
  for item in 0..list_length {
    cell = machine.allocate(cell_layout)
    machine.heap.set_number(cell, 0, u64(item))
    machine.heap.set_reference(cell, 0, machine.stack[register_slot])
    machine.stack[register_slot] = cell
  }

  machine.heap.set_reference(machine.stack[lists_slot], index, machine.stack[register_slot])
  machine.stack[register_slot] = null
}

fn load_globals(edit machine: Machine) {
  machine.stack[table_slot] = machine.allocate(Layout { references: table_size })
  machine.stack[trees_slot] = machine.allocate(Layout { references: tree_count })
  machine.stack[lists_slot] = machine.allocate(Layout { references: list_count })
  for key in 0..table_size { replace_entry(edit machine, key) }
  for index in 0..tree_count { replace_tree(edit machine, index) }
  for index in 0..list_count { replace_list(edit machine, index) }
}

fn step(edit machine: Machine, edit rng: random.Rng, count: Int) {
  dice = rng.next()
  if count % 10_000 == 0 {
    length = rng.between(13, 4000)
    references = if (dice & 1) == 0 { length } else { 0 }
    make_temporary(edit machine, references, length - references, dice)
  } else if count % 32 == 1 {
    replace_entry(edit machine, rng.below(table_size))
  } else if count % 2_000_000 == 2 {
    index = rng.below(tree_count)
    check_tree(machine, index)
    replace_tree(edit machine, index)
  } else if count % 8_000_000 == 3 {
    index = rng.below(list_count)
    check_list(machine, index)
    replace_list(edit machine, index)
  } else {
    fields = 2 + Int(dice & 0xffff) % 11
    references = Int((dice >> 16) & 3) % (fields + 1)
    make_temporary(edit machine, references, fields - references, dice)
  }
}

fn main() {
  goal = Env.args().first()?.to_int() else full_run
  start = Clock.monotonic()
  var machine = Machine { heap: Heap.new(), stack: List.filled(stack_size, 0) }, rng = random.new(1)
  load_globals(edit machine)

  var count = 0
  while machine.allocations < goal {
    step(edit machine, edit rng, count)
    count += 1
  }

  for index in 0..tree_count { check_tree(machine, index) }
  for index in 0..list_count { check_list(machine, index) }
  reserved = machine.heap.reserved_bytes()
  check(reserved < 400_000_000, "garbage doesn't pile up")
  check(goal != full_run or machine.checksum == full_checksum, "no answer has changed")

  Console.print("{machine.allocations.with_commas()} objects, checksum {machine.checksum.hex(16)}")
  Log.line("{machine.live_bytes / 1_000_000} MB live, in a heap of {reserved / 1_000_000} MB")
  Log.line("{machine.collections} collections took {machine.collecting_time.ms()} ms")
  Log.line("the whole run took {(Clock.monotonic() - start).ms()} ms")
}
