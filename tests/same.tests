// Makes the same calls on the heap and on its plain version, and expects the same answers, down to
// the address of each copy.

import random

import ../mostlycopy { Address, Handle, Heap, Layout, null }
import ./draws { Weighted, draw }
import ./plain { PlainHandle, PlainHeap }

type Pair { heap: Heap, plain: PlainHeap, objects: List<Address> = [], stack: List<u64> = [] }

fn Pair.new(min_budget_bytes: Size) -> Pair {
  Pair { heap: Heap.new(min_budget_bytes), plain: PlainHeap.new(min_budget_bytes) }
}

fn Pair.expect_same_sizes(self) {
  expect @heap.used_bytes() == @plain.used_bytes()
  expect @heap.reserved_bytes() == @plain.reserved_bytes()
  expect @heap.should_collect() == @plain.should_collect()
}

fn Pair.expect_same_object(self, object: Address) {
  references = @plain.references(object)
  numbers = @plain.numbers(object)
  expect @heap.layout(object) == Layout { references: references.size, numbers: numbers.size }
  for index, target in references { expect @heap.reference(object, index) == target }
  for index, number in numbers { expect @heap.number(object, index) == number }
}

// Fills the numbers, so that it shows if the space is ever handed out again without being cleared.
fn Pair.allocate(edit self, layout: Layout) -> ignorable Address {
  object = @heap.allocate(layout)
  expect object == @plain.allocate(layout)
  @expect_same_object(object)
  @expect_same_sizes()
  for index in 0..layout.numbers {
    @heap.set_number(object, index, object + u64(index))
    @plain.numbers(object)[index] = object + u64(index)
  }

  @objects.push(object)
  object
}

fn Pair.offer(edit self, object: Address) {
  is_taken = @heap.give_back(object)
  expect is_taken == @plain.give_back(object)
  expect @heap.find(object) == @plain.find(object)
  @expect_same_sizes()
  if is_taken { @objects.retain(other => other != object) } else { @expect_same_object(object) }
}

fn Pair.link(edit self, from: Address, field: Size, to: Address) {
  count = @plain.references(from).size
  if count == 0 { return }
  @heap.set_reference(from, field % count, to)
  @plain.references(from)[field % count] = to
}

fn Pair.make_handle(edit self, is_strong: Bool, target: Address) {
  handle = if is_strong { @heap.strong_handle(target) } else { @heap.weak_handle(target) }
  @plain.add_handle(handle, PlainHandle { is_strong, target })
  @expect_same_sizes()
}

fn Pair.set_target(edit self, handle: Handle, target: Address) {
  @heap.set_target(handle, target)
  @plain.handles[handle].target = target
}

fn Pair.release(edit self, handle: Handle) {
  @heap.release(handle)
  @plain.handles.swap_remove(handle)
}

fn Pair.collect(edit self) {
  expect @heap.collect(@stack) == @plain.collect(@stack)
  @expect_same_sizes()
  for handle, entry in @plain.handles { expect @heap.target(handle) == entry.target }
  for word in @objects { expect @heap.find(word) == @plain.find(word) }

  @objects = @plain.addresses()
  for object in @objects { @expect_same_object(object) }
}

fn Pair.pick(self, choice: u16) -> Address? {
  if @objects.is_empty() { none } else { @objects[Int(choice) % @objects.size] }
}

fn Pair.pick_handle(self, choice: u8) -> Handle? {
  count = @plain.handles.size
  if count == 0 { none } else { @plain.handles.key_at(Int(choice) % count) }
}

type ArrayLength = Int where 0 <= it < 1500

type Step =
  | allocate_small(u8, u8)
  | allocate_large(u8, u8)
  | allocate_array(ArrayLength)
  | link(u16, u8, u16)
  | unlink(u16, u8)
  | push_near(u16, u8)
  | drop_word(u8)
  | make_handle(Bool, u16)
  | set_target(u8, u16)
  | release(u8)
  | offer(u16)
  | offer_last
  | collect

fn Pair.take_step(edit self, step: Step) {
  match step {
    :allocate_small(references, numbers) =>
      @allocate(Layout { references: references % 5, numbers: numbers % 16 })
    :allocate_large(references, numbers) => @allocate(Layout { references, numbers })
    :allocate_array(numbers) => @allocate(Layout { references: 1, numbers })
    :link(from, field, to) => @link(@pick(from) else return, field, @pick(to) else return)
    :unlink(from, field) => @link(@pick(from) else return, field, null)
    :push_near(choice, offset) => @stack.push((@pick(choice) else return) + u64(offset) - 1)
    :drop_word(choice) => if @stack.size > 0 { @stack.remove(Int(choice) % @stack.size) }
    :make_handle(is_strong, to) => @make_handle(is_strong, @pick(to) else null)
    :set_target(choice, to) => @set_target(@pick_handle(choice) else return, @pick(to) else null)
    :release(choice) => @release(@pick_handle(choice) else return)
    :offer(choice) => @offer(@pick(choice) else return)
    :offer_last => @offer(@objects.last() else return)
    :collect => @collect()
  }
}

test "the heap gives the plain version's answers" (min_budget_bytes: u16, steps: List<Step>) {
  var pair = Pair.new(min_budget_bytes)
  for step in steps { pair.take_step(step) }
  pair.collect()
}

// A run draws its steps from one or more of these groups.
type Group = tangled_graph | handles | offers_among_holes

// `last` is the choice that picks the last object.
fn Group.steps(self, edit rng: random.Rng, last: u16) -> Weighted<Step> {
  (a, b, c) = (u16.wrap(rng.next()), u8.wrap(rng.next()), u16.wrap(rng.next()))
  match self {
    :tangled_graph => [
      (40, :allocate_small(u8.wrap(a), b)),
      (2, :allocate_large(u8.wrap(a), b)),
      (138, :link(a, b, c)),
      (4, :unlink(a, b)),
      (7, :push_near(a, b)),
      (7, :drop_word(b)),
      (2, :collect),
    ]
    :handles => [(14, :make_handle(rng.chance(0.3), a)), (5, :set_target(b, a)), (11, :release(b))]

    // With few objects, the newest often gains and loses referrers. With many words and
    // collections, large ones often pass over holes.
    :offers_among_holes => [
      (15, :allocate_small(u8.wrap(a), b)),
      (10, :allocate_array(rng.below(1500))),
      (5, :link(a, b, last)),
      (20, :unlink(a, b)),
      (3, :make_handle(rng.chance(0.3), last)),
      (5, :set_target(b, c)),
      (5, :release(b)),
      (5, :push_near(a, b)),
      (5, :drop_word(b)),
      (3, :collect),
      (4, :offer(a)),
      (20, :offer_last),
    ]
  }
}

fn take_random_steps(seed: u64, count: Size, groups: [Group]) {
  var pair = Pair.new(2000), rng = random.new(seed)
  for _ in 0..count {
    last = u16(max(pair.objects.size - 1, 0))
    steps = groups.flat_map(group => group.steps(edit rng, last))
    pair.take_step(draw(edit rng, steps))
  }
}

test "the heap gives the plain version's answers for a tangled graph" {
  groups: List<Group> = each([:tangled_graph], [:tangled_graph, :handles])
  take_random_steps(u64(each(0..8)), 4000, groups)
}

test "the heap gives the plain version's answers to offers among holes" {
  take_random_steps(u64(each(0..8)), 2000, [:offers_among_holes])
}

// The short cuts read and write a fixed number of words, which could run past the end.
test "the heap gives the plain version's answers for an object at its very end" {
  var pair = Pair.new(0)
  numbers = each(0..20)
  root = pair.allocate(Layout { references: 1, numbers: 62 })
  pair.allocate(Layout { numbers: pair.heap.reserved_bytes() / 8 - 66 - numbers })
  last = pair.allocate(Layout { numbers })
  expect pair.heap.used_bytes() == pair.heap.reserved_bytes()

  pair.link(root, 0, last)
  pair.stack = [root, each(null, last)]
  pair.make_handle(each(false, true), last)
  pair.collect()
}

// This is test/interpreter.stet in small: a table of short lists, among temporaries and arrays.
test "the heap gives the plain version's answers for an interpreter's run" {
  var pair = Pair.new(4096), rng = random.new(u64(each(0..4)))
  entries = pair.allocate(Layout { references: 100 })
  pair.stack = List.filled(20, entries)
  for count in 0..5000 {
    if pair.heap.should_collect() { pair.collect() }
    fields = if count % 500 == 0 { rng.between(13, 4000) } else { rng.between(2, 12) }
    references = rng.below(fields + 1)
    object = pair.allocate(Layout { references, numbers: fields - references })
    pair.stack[rng.between(1, 19)] = if rng.chance(0.5) { object + 9 } else { rng.next() }
    if count % 8 == 0 {
      key = rng.below(100)
      if rng.chance(0.7) {
        pair.link(object, rng.below(9), pair.heap.reference(entries, key))
      }

      pair.link(entries, key, object)
    }
  }
}
