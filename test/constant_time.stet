// Checks that the time to check a word doesn't grow with its object or with the heap, that the time
// to use a handle doesn't grow with their number, and that released ones cost a collection nothing.
// An offer's time mustn't grow with the objects, fields or handles that could refer to its object.
//
// A busy machine only adds time, so the cases take turns at short rounds, and each is judged by its
// best. Each round's words are close together, so that cache misses don't count.

import mostlycopy { Heap, Layout, null }

const rounds = 100

// An operation is checking one word, one handle's whole life, or making and offering one object.
const operations_per_round = 10_000

const huge_fields = 16_000_000
const many_objects = 4_000_000
const many_handles = 1_000_000

// The cases are within a third of each other, so this leaves room for noise. A walk over an
// object's pages would take thousands of times as long.
const slowest_ratio = 3.0

// A heap, and a place in it whose 16 bytes all land in `object`, or in nothing.
type Case { name: Text, heap: Heap, word: u64, object: u64? }

fn in_object(numbers: Size, offset: Size) -> Case {
  var heap = Heap.new()
  object = heap.allocate(Layout { numbers })
  name = "word {offset.with_commas()} of an object of {numbers.with_commas()} fields"
  Case { name, heap, word: object + u64(8 * offset), object }
}

fn among_objects(count: Size, index: Size) -> Case {
  var heap = Heap.new()
  first = heap.allocate(Layout { numbers: 2 })
  for _ in 1..count { _ = heap.allocate(Layout { numbers: 2 }) }
  object = first + u64(24 * index)
  name = "object {index.with_commas()} of {count.with_commas()}"
  Case { name, heap, word: object, object }
}

fn in_freed_object(numbers: Size) -> Case {
  var heap = Heap.new()
  object = heap.allocate(Layout { numbers })
  heap.collect([])
  name = "the middle of a freed object of {numbers.with_commas()} fields"
  Case { name, heap, word: object + u64(4 * numbers), object: none }
}

fn with_handles(kept: Size, released: Size) -> Case {
  var case = in_object(2, 0)
  case.name = "{kept.with_commas()} handles, and {released.with_commas()} released"
  handles = List.filled_by(released + kept, _ => case.heap.strong_handle(case.word))
  for handle in handles[..released] { case.heap.release(handle) }
  case
}

fn with_references(count: Size) -> Case {
  var case = in_object(2, 0)
  case.name = "an object of {count.with_commas()} references"
  _ = case.heap.allocate(Layout { references: count })
  case
}

fn Case.words(self) -> List<u64> {
  List.filled_by(operations_per_round, index => @word + u64(index % 16))
}

fn Case.time_find(self) -> Duration {
  words = @words()
  start = Clock.monotonic()
  right = words.count(word => @heap.find(word) == @object)
  elapsed = Clock.monotonic() - start
  if right != words.size { panic("expected every word to find its object") }
  elapsed
}

// A collection also has to hold each word's pages, and mustn't go over them again for every word.
fn Case.time_collect(edit self) -> Duration {
  stack = @words()
  start = Clock.monotonic()
  @heap.collect(stack)
  Clock.monotonic() - start
}

fn Case.time_handles(edit self) -> Duration {
  start = Clock.monotonic()
  for _ in 0..operations_per_round {
    handle = @heap.weak_handle(null)
    @heap.set_target(handle, @word)
    if @heap.target(handle) != @word { panic("expected the handle to read its target") }
    @heap.release(handle)
  }

  Clock.monotonic() - start
}

fn Case.time_offers(edit self) -> Duration {
  owner = @heap.allocate(Layout { references: 1 })
  start = Clock.monotonic()
  for _ in 0..operations_per_round {
    object = @heap.allocate(Layout { numbers: 2 })
    @heap.set_reference(owner, 0, object)
    if @heap.give_back(object) { panic("expected the offer to be declined") }
    @heap.set_reference(owner, 0, null)
    if not @heap.give_back(object) { panic("expected the object to be taken back") }
  }

  Clock.monotonic() - start
}

// Prints each case's best time for one operation, and panics unless all are close to the first's.
fn expect_constant_time(job: Str, take cases: List<Case>, time_round: fn(edit Case) -> Duration) {
  var best = List.filled(cases.size, 1h)
  for _ in 0..rounds {
    for index, edit case in cases { best[index] = min(best[index], time_round(edit case)) }
  }

  for index, time in best {
    nanoseconds = time.float_seconds() * 1e9 / F64(operations_per_round)
    Console.print("{job}, {cases[index].name}: {nanoseconds.to_fixed(1)} ns")
  }

  if best.any(time => time.float_seconds() > slowest_ratio * best[0].float_seconds()) {
    panic("expected constant time for: {job}")
  }
}

fn cases_for_find() -> List<Case> {
  [
    in_object(2, 0),
    in_object(huge_fields, 0),
    in_object(huge_fields, 64),
    in_object(huge_fields, huge_fields / 2),
    in_object(huge_fields, huge_fields - 1),
    in_freed_object(huge_fields),
    among_objects(many_objects, 0),
    among_objects(many_objects, many_objects / 2),
    among_objects(many_objects, many_objects - 1),
  ]
}

// The large object has 1,000 pages, so paying for them once is small beside a round's words.
fn cases_for_collect() -> List<Case> {
  [
    in_object(2, 0),
    in_object(64_000, 0),
    in_object(64_000, 63_999),
    with_handles(1, 4 * many_handles),
  ]
}

fn cases_for_handles() -> List<Case> {
  [with_handles(1, 0), with_handles(many_handles, 0), with_handles(1, many_handles)]
}

fn cases_for_offers() -> List<Case> {
  [
    with_references(1),
    with_references(huge_fields),
    among_objects(many_objects, 0),
    with_handles(many_handles, 0),
  ]
}

fn main() {
  expect_constant_time("find", cases_for_find(), (edit case) => case.time_find())
  expect_constant_time("collect", cases_for_collect(), (edit case) => case.time_collect())
  expect_constant_time(
    "make, set, read and release",
    cases_for_handles(),
    (edit case) => case.time_handles(),
  )
  expect_constant_time(
    "allocate and offer twice",
    cases_for_offers(),
    (edit case) => case.time_offers(),
  )
}
