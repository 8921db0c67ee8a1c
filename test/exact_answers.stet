// Cases with exact answers that take too much time or memory for a .tests file. Nothing is timed.

import mostlycopy { Heap, Layout }

import ./support { check }

// Makes short-lived cells with weak handles, beside `kept` objects of 1 KB, and returns the size of
// the heap.
fn watched_cells(count: Size, handles_each: Size, kept: Size) -> Int {
  var heap = Heap.new()
  for _ in 0..kept {
    _ = heap.strong_handle(heap.allocate(Layout { numbers: 127 }))
  }

  for _ in 0..count {
    cell = heap.allocate(Layout { numbers: 1 })
    for _ in 0..handles_each { _ = heap.weak_handle(cell) }
    if heap.should_collect() {
      for handle in heap.collect([]).cleared { heap.release(handle) }
    }
  }

  heap.reserved_bytes()
}

fn weak_handles_take_no_space() {
  check(watched_cells(3_000_000, 3, kept: 0) == 1_048_576, "the heap is just its least budget")
  for handles_each in [0, 2] {
    reserved = watched_cells(30_000_000, handles_each, kept: 1024)
    check(reserved == 3_153_920, "weak handles don't change the heap's size")
  }
}

// No buffer fits between two held pages, so each leaves the run of pages that the cells are in.
fn cells_between_unused_buffers() {
  var heap = Heap.new(), stack = List<u64>(), rounds = 0
  for count in 1..=65_536 {
    cell = heap.allocate(Layout { numbers: 1 })
    if count % 4096 == 0 { stack.push(cell) }
  }

  heap.collect(stack)
  while not heap.should_collect() {
    _ = heap.allocate(Layout { numbers: 1 })
    check(heap.give_back(heap.allocate(Layout { numbers: 8191 })), "each buffer is taken back")
    rounds += 1
  }

  check(rounds == 65_536, "the buffers bring no collection nearer")
}

fn report_of_a_gigabyte() {
  var heap = Heap.new()
  object = heap.allocate(Layout { numbers: 130_000_000 })
  expected = """
      slot  word                    held      wasted          live     held back
         0  0x5a0000000000 1,040,000,512         504 1,040,000,008 1,040,000,512
    1,040,000,008 bytes live (0 copied), 1,040,000,512 held (504 wasted)
    """
  check("{heap.collect([object])}" == expected, "the report's columns widen to fit")
}

fn main() {
  weak_handles_take_no_space()
  cells_between_unused_buffers()
  report_of_a_gigabyte()
}
