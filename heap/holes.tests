test "the tree finds what a search from the start does" (
  counts: List<u8>,
  changes: List<(u8, u8)>,
) {
  var holes = Holes.new(counts.map(count => Run { first: 0, end: count % 8 }))
  for (choice, count) in changes {
    for needed in 1..=8 {
      expect holes.lowest_fit(needed) == holes.runs.find_where(run => run.page_count() >= needed)
    }

    if counts.size > 0 {
      holes.set(Int(choice) % counts.size, Run { first: 0, end: count % 8 })
    }
  }
}
