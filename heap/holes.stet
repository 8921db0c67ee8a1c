// The free runs below the top of the heap, and a tree that finds the lowest one that's long enough.

// The pages from `first` up to, but not including, `end`.
pub data Run { first: Size, end: Size } where first <= end

pub fn Run.page_count(self) -> Size { @end - @first }

pub type Holes {
  // They're in order of address, and one that has been used up stays here as an empty run.
  pub readonly runs: List<Run>,

  // The second half has each run's page count. Before that, entry n is the larger of entries 2n and
  // 2n + 1, so entry 1 is the longest of all.
  longest: List<Size>,
}

pub fn Holes.new(take runs: List<Run>) -> Holes {
  claim result.runs == old runs

  leaves = 1 << runs.size.bit_width()
  var longest = List.filled(2 * leaves, Size(0))
  for index, run in runs { longest[leaves + index] = run.page_count() }
  for node in reverse 1..leaves {
    longest[node] = max(longest[2 * node], longest[2 * node + 1])
  }

  Holes { runs, longest }
}

// Returns the index of the first run that has at least `needed` pages.
pub fn Holes.lowest_fit(self, needed: Int) -> Int? {
  require needed > 0

  if @longest[1] < needed { return none }

  leaves = @longest.size / 2
  var node = 1
  while node < leaves { node = 2 * node + Int(@longest[2 * node] < needed) }

  // With this check, no proof has to rely on the tree.
  index = node - leaves
  if @runs[index].page_count() < needed { panic("the tree disagrees with the runs") }
  index
}

pub fn Holes.set(edit self, index: Int, run: Run) {
  claim 0 <= index < @runs.size and @runs == (old @runs).with_item_at(index, run)

  @runs[index] = run
  var node = @longest.size / 2 + index
  @longest[node] = run.page_count()
  while node > 1 {
    node /= 2
    pages = max(@longest[2 * node], @longest[2 * node + 1])
    if @longest[node] == pages { return }
    @longest[node] = pages
  }
}
