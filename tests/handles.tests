import sim
import tasks

import ../mostlycopy { Address, Handle, Heap, Layout, null }

const heading = "  slot  word                  held      wasted        live   held back"

// Makes an owner of 16 bytes, which refers to an array of 8,008 whose last number is 42.
fn owner_of_array(edit heap: Heap) -> Address {
  owner = heap.allocate(Layout { references: 1 })
  array = heap.allocate(Layout { numbers: 1000 })
  heap.set_number(array, 999, 42)
  heap.set_reference(owner, 0, array)
  owner
}

test "a strong handle keeps what its target reaches, and holds no page" {
  var heap = Heap.new()
  owner = owner_of_array(edit heap)
  handle = heap.strong_handle(owner)

  report = heap.collect([])
  moved = heap.target(handle)
  expect moved != owner and heap.number(heap.reference(moved, 0), 999) == 42
  expect report.words.is_empty() and report.cleared.is_empty()
  expect "{report}" == """
    {heading}
    8,024 bytes kept by handles
    8,024 bytes live (8,024 copied), 0 held (0 wasted)
    """
}

test "a word isn't charged for what a strong handle reaches, but still holds its page" {
  var heap = Heap.new()
  owner = owner_of_array(edit heap)
  first = heap.strong_handle(owner)
  second = heap.strong_handle(owner)

  report = heap.collect([7, owner + 8])
  expect heap.target(first) == owner and heap.target(second) == owner
  expect (report.handle_bytes, report.live_bytes(), report.copied_bytes()) == (8024, 8024, 8008)
  expect "{report}" == """
    {heading}
         1  0x5a0000000008         512         496           0         496
    8,024 bytes kept by handles
    8,024 bytes live (8,008 copied), 512 held (496 wasted)
    """
}

test "a word is charged for its page, but not for the neighbor on it that a handle keeps" {
  var heap = Heap.new()
  a = heap.allocate(Layout { numbers: 1 })
  b = heap.allocate(Layout { numbers: 1 })
  handle = heap.strong_handle(b)

  report = heap.collect([a])
  expect heap.target(handle) == b
  expect "{report}" == """
    {heading}
         0  0x5a0000000000         512         480          16         496
    16 bytes kept by handles
    32 bytes live (0 copied), 512 held (480 wasted)
    """
}

test "a weak handle follows its target for as long as a handle or a word keeps it" {
  var heap = Heap.new()
  owner = owner_of_array(edit heap)
  weak = heap.weak_handle(heap.reference(owner, 0))
  strong = heap.strong_handle(owner)
  expect heap.collect([]).cleared.is_empty()
  moved = heap.target(strong)
  expect heap.target(weak) == heap.reference(moved, 0)

  heap.release(strong)
  report = heap.collect([moved])
  expect heap.target(weak) == heap.reference(moved, 0) and report.cleared.is_empty()
  expect report.words is [row] and row.live_bytes == 8024
  expect not "{report}".contains("handles")

  expect heap.collect([]).cleared == [weak]
  expect heap.target(weak) == null and heap.used_bytes() == 0
}

test "a strong handle keeps only its latest target" {
  var heap = Heap.new()
  owner = owner_of_array(edit heap)
  strong = heap.strong_handle(owner)
  weak = heap.weak_handle(owner)
  heap.set_target(strong, heap.reference(owner, 0))
  report = heap.collect([])
  expect report.handle_bytes == 8008 and report.cleared == [weak]

  heap.set_target(strong, null)
  expect heap.collect([]).cleared.is_empty() and heap.used_bytes() == 0
}

test "scattered objects that handles keep end up side by side" {
  var heap = Heap.new()
  for index in 0..400_000 {
    object = heap.allocate(Layout { references: 2, numbers: 1 })
    if index % 20 == 0 { _ = heap.strong_handle(object) }
  }

  report = heap.collect([])
  expect report.words.is_empty() and report.handle_bytes == 640_000
  expect report.copied_bytes() == 640_000 and heap.used_bytes() == 640_000
}

test "a weak handle is cleared even if its dead target shares a held page" {
  var heap = Heap.new()
  a = heap.allocate(Layout { numbers: 1 })
  b = heap.allocate(Layout { references: 1 })
  c = heap.allocate(Layout { numbers: 1 })
  heap.set_reference(b, 0, c)
  to_c = heap.weak_handle(c)
  to_b = heap.weak_handle(b)
  to_a = heap.weak_handle(a)

  report = heap.collect([a])
  expect heap.target(to_a) == a and heap.target(to_b) == null and heap.target(to_c) == null
  expect report.cleared == [to_c, to_b]
  expect report.words is [row]
    and (row.held_bytes, row.wasted_bytes, row.live_bytes) == (512, 496, 16)

  again = heap.collect([a, b])
  expect again.words.size == 1 and again.cleared.is_empty() and heap.target(to_b) == null
}

test "a word just past an object's end doesn't keep it, and its weak handle is cleared" {
  var heap = Heap.new()
  empty = heap.allocate(Layout {})
  cell = heap.allocate(Layout { numbers: 1 })
  handle = heap.weak_handle(cell)
  expect heap.find(empty + 7) == empty and heap.find(empty + 8) == cell

  report = heap.collect([cell + 16, empty + 7])
  expect heap.target(handle) == null and report.cleared == [handle]
  expect report.words is [row]
    and (row.slot, row.held_bytes, row.wasted_bytes, row.live_bytes) == (1, 512, 504, 8)
}

test "cleared handles are listed in the order they were made, and can be set again" {
  var heap = Heap.new()
  object = heap.allocate(Layout {})
  p = heap.weak_handle(object)
  q = heap.weak_handle(object)
  heap.release(p)
  r = heap.weak_handle(object)
  expect heap.collect([]).cleared == [q, r]

  heap.set_target(q, heap.allocate(Layout {}))
  expect heap.collect([]).cleared == [q]
  heap.release(r)
}

test "releasing a handle doesn't change the order of the others" {
  var heap = Heap.new()
  object = heap.allocate(Layout {})
  var handles = List.filled_by(5, _ => heap.weak_handle(object))
  heap.release(handles.remove(each(0..5)))
  expect heap.collect([]).cleared == handles
}

test "an unreleased handle takes no heap space, but puts off a collection as a stack word does" {
  var heap = Heap.new(min_budget_bytes: 0)
  strong = List.filled_by(75, _ => heap.strong_handle(null))
  weak = List.filled_by(75, _ => heap.weak_handle(null))
  for index in 0..25 {
    heap.release(strong[index])
    heap.release(weak[index])
  }

  expect heap.collect([]).cleared.is_empty()
  expect heap.used_bytes() == 0 and heap.reserved_bytes() == 0
  for _ in 0..49 { _ = heap.allocate(Layout { numbers: 1 }) }
  expect not heap.should_collect()
  _ = heap.allocate(Layout { numbers: 1 })
  expect heap.should_collect()
}

fn cells_until_due(edit heap: Heap) -> Int {
  var count = 0
  while not heap.should_collect() {
    _ = heap.allocate(Layout { numbers: 1 })
    count += 1
  }

  count
}

test "a handle doesn't put off the collection after the one that clears it, but does later ones" {
  var heap = Heap.new(min_budget_bytes: 0)
  cell = heap.allocate(Layout { numbers: 1 })
  for _ in 0..100 { _ = heap.weak_handle(cell) }
  for _ in 0..50 { _ = heap.strong_handle(null) }

  heap.collect([])
  expect cells_until_due(edit heap) == 25
  heap.collect([])
  expect cells_until_due(edit heap) == 75
}

type Misuse =
  | read_released
  | set_released
  | release_again
  | strong_interior
  | weak_interior
  | set_interior
  | make_collected
  | set_collected

fn commit(take heap: Heap, misuse: Misuse, object: Address, released: Handle, valid: Handle) {
  if misuse is :make_collected | :set_collected { heap.collect([]) }
  match misuse {
    :read_released => _ = heap.target(released)
    :set_released => heap.set_target(released, object)
    :release_again => heap.release(released)
    :strong_interior => _ = heap.strong_handle(object + 8)
    :weak_interior => _ = heap.weak_handle(object + 8)
    :set_interior => heap.set_target(valid, object + 8)
    :make_collected => _ = heap.weak_handle(object)
    :set_collected => heap.set_target(valid, object)
  }
}

test "a released handle or a bad target panics, however many handles have been made since" {
  var heap = Heap.new()
  object = heap.allocate(Layout { numbers: 2 })
  first = if each(true, false) { heap.strong_handle(object) } else { heap.weak_handle(object) }
  heap.release(first)
  later = List.filled_by(1000, _ => heap.weak_handle(object))
  expect not later.has(first) and Set.of(later).size == 1000

  sim.allow_panics(1)
  misuse = each(Misuse.all)
  expect tasks.isolated(
    () => commit(heap, misuse, object, first, later[0])
  ) fails tasks.StopReport { .. }
}
