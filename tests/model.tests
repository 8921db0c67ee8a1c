// Compares the heap with a slow, plain model that's written from the spec's words. The model keeps
// objects in a list, links them by their places in it, and searches it for every word.

import random

import ../mostlycopy { DoubtfulWord, Handle, Heap, Layout }
import ./draws { Weighted, draw }

type Object { address: u64, references: List<Size?>, numbers: List<u64> }

fn Object.bytes(self) -> Int { 8 * (1 + @references.size + @numbers.size) }

fn Object.end(self) -> u64 { @address + u64(@bytes()) }

fn Object.pages(self) -> List<Int> {
  first = Int(@address / 512)
  List.filled_by(Int((@end() - 1) / 512) - first + 1, index => first + index)
}

fn Object.bytes_on(self, page: Int) -> Int {
  max(0, min(Int(@end()), 512 * (page + 1)) - max(Int(@address), 512 * page))
}

type ModelHandle { handle: Handle, is_strong: Bool, target: Size? }

// The last object that was allocated, and the bytes that were in use just before.
type Newest { id: Size, used_before: Int }

// An object's id is its place in `objects`, where it stays after it has been collected.
type Model {
  objects: List<Object> = [],
  existing: List<Size> = [],
  stack: List<u64> = [],

  // The unreleased handles, in the order in which they were made.
  handles: List<ModelHandle> = [],
  newest: Newest? = none,
}

fn Model.address(self, target: Size?) -> u64 {
  if target is some(id) { @objects[id].address } else { 0 }
}

fn Model.strong_targets(self) -> List<Size> {
  @handles.filter(entry => entry.is_strong).filter_map(entry => entry.target)
}

fn Model.find(self, word: u64) -> Size? {
  @existing.first_where(id => @objects[id].address <= word < @objects[id].end())
}

fn Model.reachable(self, roots: [Size]) -> List<Size> {
  var found = List<Size>(), done = 0
  for id in roots { found.push_unique(id) }
  while done < found.size {
    for reference in @objects[found[done]].references {
      if reference is some(id) { found.push_unique(id) }
    }

    done += 1
  }

  found
}

fn Model.reachable_bytes(self, roots: [Size]) -> Int {
  @reachable(roots).sum(id => @objects[id].bytes())
}

fn Model.pick(self, choice: u8) -> Size? {
  if @existing.is_empty() { none } else { @existing[Int(choice) % @existing.size] }
}

// Learns where each survivor is now by following the strong handles and the heap's fields. It
// expects that no root has moved, that no contents have changed, and that all the references to an
// object agree.
fn new_addresses(model: Model, heap: Heap, roots: [Size]) -> Map<Size, u64> {
  var addresses = Map.of(roots, id => (id, model.objects[id].address))
  for entry in model.handles {
    if entry.is_strong and entry.target is some(id) {
      actual = heap.target(entry.handle)
      expect addresses.get_or_insert(id, actual) == actual
    }
  }

  for id in model.reachable(model.strong_targets() + roots) {
    object = model.objects[id]
    address = addresses.get(id) else panic("an object comes after one that refers to it")
    layout = Layout { references: object.references.size, numbers: object.numbers.size }
    expect heap.layout(address) == layout
    for index, number in object.numbers { expect heap.number(address, index) == number }
    for index, reference in object.references {
      actual = heap.reference(address, index)
      match reference {
        some(target) => expect addresses.get_or_insert(target, actual) == actual
        none => expect actual == 0
      }
    }
  }

  addresses
}

// Each copy starts a page or follows another copy, and a gap is too small for the largest of them.
// The last page to be filled is the one exception.
fn expect_tight(copies: [Object]) {
  ends = Set.of(copies.map(object => object.end()))
  starts = Set.of(copies.map(object => object.address))
  expect starts.all(start => start % 512 == 0 or ends.has(start))

  largest = copies.map(object => object.bytes()).max() else return
  expect ends.difference(starts).count(end => Int(end.round_up(512) - end) >= largest) <= 1
}

// Charges each doubtful word with what it adds to the strong handles and the words before it. The
// model has been collected.
fn expected_rows(model: Model, slots: [Int]) -> List<DoubtfulWord> {
  var rows = List<DoubtfulWord>(), roots = model.strong_targets(), held = Set<Int>()
  var live_before = model.reachable_bytes(roots)
  for slot in slots {
    word = model.stack[slot]
    root = model.find(word) else panic("a doubtful word's object has moved")
    roots.push(root)
    pages = model.objects[root].pages().filter(page => not held.has(page))
    held.extend(pages)
    live = model.reachable_bytes(roots)
    rows.push(DoubtfulWord {
      slot,
      word,
      object: model.objects[root].address,
      held_bytes: 512 * pages.size,
      wasted_bytes: pages.sum(
        page => 512 - model.existing.sum(id => model.objects[id].bytes_on(page))
      ),
      live_bytes: live - live_before,
    })

    live_before = live
  }

  rows
}

fn clear_dead_handles(edit model: Model) -> List<Handle> {
  var cleared = List<Handle>()
  for edit entry in model.handles {
    if entry.target is some(id) and not model.existing.has(id) {
      entry.target = none
      cleared.push(entry.handle)
    }
  }

  cleared
}

fn collect_and_compare(edit model: Model, edit heap: Heap) {
  roots = model.stack.filter_map(word => model.find(word))
  slots = List
    .filled_by(model.stack.size, slot => slot)
    .filter(slot => model.find(model.stack[slot]) is not none)
  held = Set.of(roots.flat_map(id => model.objects[id].pages()))
  old_pages = Set.of(model.existing.flat_map(id => model.objects[id].pages()))
  var probes = edges(model)

  report = heap.collect(model.stack)
  model.newest = none

  var copies = List<Object>()
  for id, address in new_addresses(model, heap, roots) {
    edit object = model.objects[id]
    if object.pages().all(page => held.has(page)) {
      expect address == object.address
    } else {
      object.address = address
      expect not object.pages().any(page => old_pages.has(page))
      copies.push(object)
    }
  }

  expect_tight(copies)
  fresh_pages = Set.of(copies.flat_map(object => object.pages()))
  expect heap.used_bytes() == 512 * (held.size + fresh_pages.size)

  model.existing = model.reachable(model.strong_targets() + roots)
  expect report.cleared == clear_dead_handles(edit model)
  for entry in model.handles {
    expect heap.target(entry.handle) == model.address(entry.target)
  }

  expect report.handle_bytes == model.reachable_bytes(model.strong_targets())
  expect report.live_bytes() == model.existing.sum(id => model.objects[id].bytes())
  expect report.words == expected_rows(model, slots)
  expect report.copied_bytes() == copies.sum(object => object.bytes())

  probes.append(edges(model))
  for word in probes {
    expect heap.find(word) == model.find(word).map(id => model.objects[id].address)
  }
}

// The addresses just inside and just outside each end of every object.
fn edges(model: Model) -> List<u64> {
  model.existing.flat_map(id => {
    object = model.objects[id]
    [object.address - 1, object.address, object.end() - 1, object.end()]
  })
}

type Step =
  | allocate_small(u8, u8)
  | allocate_large(u8, u8)
  | allocate_huge(u8, u8)
  | link(u8, u8, u8)
  | push_near(u8, u16)
  | push_number(u64)
  | drop_word(u8)
  | make_handle(Bool, u8?)
  | set_target(u8, u8?)
  | release(u8)
  | offer(u8)
  | offer_last(Bool)
  | collect

fn allocate(edit model: Model, edit heap: Heap, references: Int, count: Int) {
  model.newest = Newest { id: model.objects.size, used_before: heap.used_bytes() }
  address = heap.allocate(Layout { references, numbers: count })

  // Every other number looks like an address nearby, and the rest have to start as 0.
  numbers = List.filled_by(count, i => if i % 2 == 0 { address - u64(4 * i) } else { u64(0) })
  for index in 0..count by 2 { heap.set_number(address, index, numbers[index]) }
  model.existing.push(model.objects.size)
  model.objects.push(Object { address, references: List.filled(references, none), numbers })
}

// Whether a handle or another object refers to an object.
fn Model.is_referred_to(self, id: Size) -> Bool {
  @handles.any(entry => entry.target == id)
    or @existing.any(other => other != id and @objects[other].references.has(id))
}

fn offer_and_compare(edit model: Model, edit heap: Heap, id: Size) -> ignorable Bool {
  object = model.objects[id]
  (used, reserved) = (heap.used_bytes(), heap.reserved_bytes())
  is_taken = heap.give_back(object.address)
  expect is_taken == (model.newest?.id == id and not model.is_referred_to(id))
  expect heap.reserved_bytes() == reserved
  if is_taken and model.newest.take() is some(newest) {
    expect heap.used_bytes() == newest.used_before
    model.existing.retain(other => other != id)
  } else {
    expect heap.used_bytes() == used
  }

  for word in object.address..object.end() by 8 {
    expect heap.find(word) == if is_taken { none } else { object.address }
  }

  is_taken
}

fn Model.pick_target(self, choice: u8?) -> Size? { @pick(try choice) }

fn take_step(edit model: Model, edit heap: Heap, step: Step) {
  match step {
    :allocate_small(references, numbers) =>
      allocate(edit model, edit heap, references % 4, numbers % 20)
    :allocate_large(references, numbers) =>
      allocate(edit model, edit heap, references % 70, numbers)
    :allocate_huge(references, numbers) =>
      allocate(edit model, edit heap, references % 70, 500 + 3 * Int(numbers))
    :link(from, field, to) => {
      source = model.pick(from) else return
      target = model.pick(to) else return
      address = model.objects[target].address
      edit object = model.objects[source]
      if object.references.is_empty() { return }
      index = Int(field) % object.references.size
      object.references[index] = target
      heap.set_reference(object.address, index, address)
    }
    :push_near(choice, offset) => {
      object = model.objects[model.pick(choice) else return]
      model.stack.push(object.address - 1 + u64(Int(offset) % (object.bytes() + 2)))
    }
    :push_number(number) => model.stack.push(number)
    :drop_word(choice) => if model.stack.size > 0 {
      model.stack.remove(Int(choice) % model.stack.size)
    }
    :make_handle(is_strong, to) => {
      target = model.pick_target(to)
      address = model.address(target)
      handle = if is_strong { heap.strong_handle(address) } else { heap.weak_handle(address) }
      model.handles.push(ModelHandle { handle, is_strong, target })
    }
    :set_target(choice, to) => if model.handles.size > 0 {
      target = model.pick_target(to)
      index = Int(choice) % model.handles.size
      model.handles[index].target = target
      heap.set_target(model.handles[index].handle, model.address(target))
    }
    :release(choice) => if model.handles.size > 0 {
      heap.release(model.handles.remove(Int(choice) % model.handles.size).handle)
    }
    :offer(choice) => offer_and_compare(edit model, edit heap, model.pick(choice) else return)
    :offer_last(is_made_again) => {
      id = model.existing.last() else return
      object = model.objects[id]
      if offer_and_compare(edit model, edit heap, id) and is_made_again {
        allocate(edit model, edit heap, object.references.size, object.numbers.size)
        expect model.objects.last()?.address == object.address
      }
    }
    :collect => collect_and_compare(edit model, edit heap)
  }
}

test "the heap agrees with the model" (steps: List<Step>) {
  var model = Model {}, heap = Heap.new()
  for step in steps { take_step(edit model, edit heap, step) }
  collect_and_compare(edit model, edit heap)
}

// A run draws its steps from one or more of these groups.
type Group = objects | handles | offers

fn Group.steps(self, edit rng: random.Rng) -> Weighted<Step> {
  [a, b, c] = rng.bytes(3) else panic("three bytes were asked for")
  target: u8? = if rng.chance(0.125) { none } else { b }
  match self {
    :objects => [
      (20, :allocate_small(a, b)),
      (4, :allocate_large(a, b)),
      (1, :allocate_huge(a, b)),
      (63, :link(a, b, c)),
      (5, :push_near(a, u16(rng.below(4096)))),
      (5, :drop_word(a)),
      (2, :collect),
    ]
    :handles => [
      (8, :make_handle(rng.chance(0.3), target)),
      (4, :set_target(a, target)),
      (6, :release(a)),
    ]
    :offers => [(2, :offer(a)), (11, :offer_last(rng.chance(0.5)))]
  }
}

// Generated lists are short, and seldom build a tangled graph or a heap that's full of holes.
fn take_random_steps(seed: u64, count: Size, groups: [Group]) {
  var model = Model {}, heap = Heap.new(), rng = random.new(seed)
  for _ in 0..count {
    steps = groups.flat_map(group => group.steps(edit rng))
    take_step(edit model, edit heap, draw(edit rng, steps))
  }
}

test "the heap agrees with the model over a long run" {
  groups: List<Group> = each([:objects], [:objects, :handles])
  take_random_steps(u64(each(0..12)), 2000, groups)
}

test "the heap agrees with the model over a long run with offers" {
  take_random_steps(u64(each(0..12)), 2250, [:objects, :handles, :offers])
}

// This is the one that `stet test --for` can vary.
test "the heap agrees with the model from any seed" (seed: u64) {
  groups: List<Group> =
    each([:objects], [:objects, :handles], [:objects, :offers], [:objects, :handles, :offers])
  take_random_steps(seed, 460, groups)
}
