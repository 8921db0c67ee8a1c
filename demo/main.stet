// A tiny stack machine that builds lists. Its stack mixes numbers and references, with no tags.

import mostlycopy { Heap, Layout, null }

// A list's cell has the rest of the list, and an item.
const cell_layout = Layout { references: 1, numbers: 1 }

type Machine { heap: Heap, stack: List<u64> = [] }

fn Machine.pop(edit self) -> u64 { @stack.pop() else panic("the stack is empty") }

// Pops an item and a list, and pushes a list with that item in front.
fn Machine.cons(edit self) {
  // This comes first, while the list is still on the stack.
  if @heap.should_collect() { @heap.collect(@stack) }

  item = @pop()
  rest = @pop()
  cell = @heap.allocate(cell_layout)
  @heap.set_number(cell, 0, item)
  @heap.set_reference(cell, 0, rest)
  @stack.push(cell)
}

// Pushes a list of the numbers from `count` down to 1.
fn Machine.push_list(edit self, count: Size) {
  @stack.push(null)
  for item in 1..=count {
    @stack.push(u64(item))
    @cons()
  }
}

// Pops a list, and returns the sum of its items.
fn Machine.pop_sum(edit self) -> u64 {
  var cell = @pop(), total = u64(0)
  while cell != null {
    total += @heap.number(cell, 0)
    cell = @heap.reference(cell, 0)
  }

  total
}

fn Machine.collect_and_print(edit self, title: Str) {
  report = @heap.collect(@stack)
  Console.print("{title}\n{report}\n")
}

fn main() {
  var machine = Machine { heap: Heap.new() }
  machine.push_list(1000)
  machine.stack.push(42)

  // The long list is dropped, but a number that happens to land in its first cell takes its place.
  machine.push_list(100_000)
  unlucky_number = machine.pop() + 5
  machine.stack.push(unlucky_number)
  machine.collect_and_print("The stack has a list, the number 42, and an unlucky number:")

  _ = machine.pop()
  _ = machine.pop()
  machine.collect_and_print("Now it has only the list:")

  Console.print("The list still adds up to {machine.pop_sum()}.")
}
