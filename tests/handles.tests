import sim
import tasks

import ../mostlycopy { Address, Handle, Heap, Layout, null }

test "a weak handle is cleared even if its dead target shares a held page" {
  var heap = Heap.new()
  a = heap.allocate(Layout { numbers: 1 })
  b = heap.allocate(Layout { references: 1 })
  c = heap.allocate(Layout { numbers: 1 })
  heap.set_reference(b, 0, c)
  to_c = heap.weak_handle(c)
  to_b = heap.weak_handle(b)
  to_a = heap.weak_handle(a)

  report = heap.collect([a])
  expect heap.target(to_a) == a and heap.target(to_b) == null and heap.target(to_c) == null
  expect report.cleared == [to_c, to_b]
  expect report.words is [row]
    and (row.held_bytes, row.wasted_bytes, row.live_bytes) == (512, 496, 16)

  again = heap.collect([a, b])
  expect again.words.size == 1 and again.cleared.is_empty() and heap.target(to_b) == null
}

test "cleared handles are listed in the order they were made, and can be set again" {
  var heap = Heap.new()
  object = heap.allocate(Layout {})
  p = heap.weak_handle(object)
  q = heap.weak_handle(object)
  heap.release(p)
  r = heap.weak_handle(object)
  expect heap.collect([]).cleared == [q, r]

  heap.set_target(q, heap.allocate(Layout {}))
  expect heap.collect([]).cleared == [q]
  heap.release(r)
}

test "releasing a handle doesn't change the order of the others" {
  var heap = Heap.new()
  object = heap.allocate(Layout {})
  var handles = List.filled_by(5, _ => heap.weak_handle(object))
  heap.release(handles.remove(each(0..5)))
  expect heap.collect([]).cleared == handles
}

type Misuse =
  | read_released
  | set_released
  | release_again
  | make_interior
  | set_interior
  | make_collected
  | set_collected

fn commit(take heap: Heap, misuse: Misuse, object: Address, released: Handle, valid: Handle) {
  if misuse is :make_collected | :set_collected { heap.collect([]) }
  match misuse {
    :read_released => _ = heap.target(released)
    :set_released => heap.set_target(released, object)
    :release_again => heap.release(released)
    :make_interior => _ = heap.weak_handle(object + 8)
    :set_interior => heap.set_target(valid, object + 8)
    :make_collected => _ = heap.weak_handle(object)
    :set_collected => heap.set_target(valid, object)
  }
}

test "a released handle or a bad target panics, however many handles have been made since" {
  var heap = Heap.new()
  object = heap.allocate(Layout { numbers: 2 })
  first = heap.weak_handle(object)
  heap.release(first)
  later = List.filled_by(1000, _ => heap.weak_handle(object))
  expect not later.has(first) and Set.of(later).size == 1000

  sim.allow_panics(1)
  misuse = each(Misuse.all)
  expect tasks.isolated(
    () => commit(heap, misuse, object, first, later[0])
  ) fails tasks.StopReport { .. }
}
