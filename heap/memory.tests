type Words = Int where 0 <= it <= 140

test "find agrees with a search of all the objects" (plan: [(Words, Words); 4], byte: u8) {
  var memory = Memory {}, objects = List<(Size, Int)>(), end = 0
  for (gap, numbers) in plan {
    at = end + gap
    end = at + 1 + numbers
    memory.grow_to(end.ceil_div(64))
    memory.create(at, Layout { numbers })
    objects.push((at, end))

    // Contents that look like headers mustn't mislead it.
    memory.words[at + 1..end].fill(u64.max_value())
  }

  for target in 0..end + 70 {
    expected = objects.first_where(((from, to)) => from <= target < to).map(object => object.0)
    expect memory.find(address_of(target) + u64(byte % 8)) == expected
  }
}

test "a word outside the heap finds nothing" {
  var memory = Memory {}
  expect memory.find(base) is none
  memory.grow_to(1)
  memory.create(0, Layout { numbers: 63 })
  expect memory.find(base) == 0 and memory.find(base + 511) == 0
  expect memory.find(each(0, 1, base - 1, base + 512, 1 << 63, u64.max_value())) is none
}

test "a crossing that's left from a dead object finds nothing" {
  var memory = Memory {}
  memory.grow_to(3)
  memory.create(10, Layout { numbers: 150 })
  memory.starts[0] = 0
  expect memory.find(address_of(100)) is none

  memory.create(10, Layout { numbers: 60 })
  expect memory.find(address_of(70)) == 10 and memory.find(address_of(71)) is none
}
