// Hands out room for objects, both new ones and copies.
//
// Objects go end to end in a run of free pages, and cross from one page to the next. One that
// doesn't fit in the rest of its run leaves a gap, and opens the lowest run that has room.
//
// That keeps small objects at the bottom of the heap. If they followed large ones up it, each that
// was held could cut off a hole that's just too short for the next large one, and the heap would
// grow without end.

import ./holes { Holes, Run }
import ./memory { Memory, page_words }
import ./packing { is_over_eight_pages, with_gaps }

// The top of the heap rises by at least this many pages, so that few objects take the slow path.
const growth_pages = 64

// No run is left open above a hole of this many pages. That can cost a gap after a larger object,
// and this is enough pages for the gap to be small beside it. The claims on packing state the same
// limit for themselves, in `is_over_eight_pages`.
const wide_hole_pages = 8

pub type Pages {
  holes: Holes = Holes.new([]),

  // The runs in use, apart from the open one.
  closed: List<Run> = [],
  pub readonly state: State = State {},

  // This is none if the words that were handed out last fitted in the open run.
  undo: Undo? = none,
}

// All that's known of the pages apart from the two lists of runs. An Undo copies it whole, so a new
// field that allocation changes belongs here.
pub data State {
  // Every page from here up is free.
  top: Size = 0,

  // How many words the closed runs have.
  closed_words: Size = 0,
  open: OpenRun = no_open_run,
}

// The run that objects are going into, in words. It's full from `start` to `next`, and has room up
// to `limit`.
pub data OpenRun {
  start: Size,
  next: Size,
  limit: Size,

  // The index of the hole that it came from, unless it's at the top.
  hole: Int?,
}

// No run is open in a new heap, or after `close`. An empty run stands for that, and not an
// optional, so that one test for room covers both a full run and none.
const no_open_run = OpenRun { start: 0, next: 0, limit: 0, hole: none }

// How the pages were before `reserve` made room for an object. The lists may be long, so it has
// only what's needed to change them back.
type Undo {
  state: State,
  closed_count: Size,

  // The hole that the object went to and its index, unless it went to the top.
  taken_hole: (Int, Run)?,
}

// What stands in the list of holes for the one that's open.
const emptied_hole = Run { first: 0, end: 0 }

pub fn Pages.new() -> Pages {
  claim result.is_valid() and result.state.open.limit == 0

  Pages {}
}

// The words that have been handed out and not freed, with the gaps between them.
pub fn Pages.used_words(self) -> Int { @state.closed_words + @state.open.next - @state.open.start }

// The free words that are left in the open run.
pub fn Pages.room(self) -> Int { @state.open.limit - @state.open.next }

// Returns the position of `size` free words, and grows the memory if there are none.
pub inline fn Pages.reserve(edit self, edit memory: Memory, size: Int) -> Size {
  claim memory.extends(old memory)
  claim if (old self).is_valid() and size > 0 { @hands_out(old self, result, result + size) }
  claim @state.open.next == result + size or @state.open.next == 0 and is_over_eight_pages(size)
  claim if (old self).is_valid() {
    result == old @state.open.next
      or result % 64 == 0 and size > old @state.open.limit - old @state.open.next
  }

  claim if (old self).is_valid() { @used_words() <= (old self).used_words() + with_gaps(size) }
  claim if (old self).is_valid() and size > 0 { @can_undo(old self, result) }

  if size <= @room() { @advance(size) } else { @reserve_in_new_room(edit memory, size) }
}

// The slow path of `reserve`, for an object that doesn't fit in the open run.
fn Pages.reserve_in_new_room(edit self, edit memory: Memory, size: Int) -> Size {
  needed = size.ceil_div(page_words)
  (state, closed_count) = (@state, @closed.size)
  taken_hole = @make_room(edit memory, needed)
  @undo = Undo { state, closed_count, taken_hole }

  at = @take_words(size)
  if needed > wide_hole_pages and @is_above_wide_hole() { @close() }
  at
}

// Hands out the next `size` words of the open run, which has to have room for them. To take those
// back needs no Undo.
pub inline fn Pages.advance(edit self, size: Size) -> Size {
  claim result == old @state.open.next
    and @state.open.next == result + size
    and @state.open.limit == old @state.open.limit
  claim if (old self).is_valid() { @hands_out(old self, result, result + size) }
  claim @can_undo(old self, result)

  @undo = none
  @take_words(size)
}

inline fn Pages.take_words(edit self, size: Size) -> Size {
  require size <= @room()

  at = @state.open.next
  @state.open.next += size
  at
}

// Frees the words that were handed out last, which begin at `at`. Later objects go just where they
// would have gone if those had never been asked for.
pub fn Pages.take_back(edit self, at: Size) {
  claim every was: Pages {
    if (old self).can_undo(was, at) { @is_like(was) }
  }

  if @undo is some(undo) { @restore(undo) } else { @state.open.next = at }
}

fn Pages.restore(edit self, undo: Undo) {
  if undo.state.open.hole is some(index) { @holes.set(index, emptied_hole) }
  if undo.taken_hole is some((index, run)) { @holes.set(index, run) }
  @closed.truncate(undo.closed_count)
  @state = undo.state
  @undo = none
}

// Opens the lowest hole that has `needed` pages, and returns its index and what it was. If there's
// no such hole, it raises the top.
fn Pages.make_room(edit self, edit memory: Memory, needed: Int) -> (Int, Run)? {
  claim memory.extends(old memory)
  claim if (old self).is_valid() { @follows(old self) }
  claim @state.open.next == old @state.open.next or @state.open.next % 64 == 0
  claim if (old self).is_valid() { @used_words() <= 64 * (old self).used_pages() }

  if @holes.lowest_fit(needed) is some(index) {
    hole = @holes.runs[index]
    @close()
    @open(hole, index)
    @holes.set(index, emptied_hole)
    return (index, hole)
  }

  if not @is_open_at_top() {
    @close()
    @open(Run { first: @state.top, end: @state.top }, hole: none)
  }

  @state.top += max(needed, growth_pages)
  @state.open.limit = @state.top * page_words
  memory.grow_to(@state.top)
  none
}

fn Pages.is_open_at_top(self) -> Bool { @state.open.limit == @state.top * page_words }

fn Pages.is_above_wide_hole(self) -> Bool {
  @holes.lowest_fit(wide_hole_pages) is some(index)
    and @holes.runs[index].first < @state.open.start / page_words
}

fn Pages.open(edit self, run: Run, hole: Int?) {
  start = run.first * page_words
  @state.open = OpenRun { start, next: start, limit: run.end * page_words, hole }
}

// Closes the open run, and frees the pages of it that no object has touched.
fn Pages.close(edit self) {
  claim @state.open == no_open_run
  claim if (old self).is_valid() {
    @follows(old self) and @used_pages() == (old self).used_pages()
  }

  filled = Run { first: @state.open.start / page_words, end: @state.open.next.ceil_div(page_words) }
  spare = Run { first: filled.end, end: @state.open.limit / page_words }
  if filled.page_count() > 0 { @mark_used(filled) }
  if @state.open.hole is some(index) {
    @holes.set(index, spare)
  } else if @is_open_at_top() {
    @state.top = spare.first
  }

  @state.open = no_open_run
}

fn Pages.mark_used(edit self, run: Run) {
  @closed.push(run)
  @state.closed_words += run.page_count() * page_words
}

// Returns the runs that are in use. None of their pages is handed out before `end_collection`.
pub fn Pages.begin_collection(edit self) -> List<Run> {
  claim @state.open.limit == 0 and @used_words() == 0
  claim if (old self).is_valid() {
    @is_valid() and every at: Size {
      if (old self).is_used(at) { is_in_runs(result, at / 64) and not @is_free_page(at / 64) }
    }
  }

  @close()
  @state.closed_words = 0
  @closed.take()
}

// Frees every page, except those that are held and those handed out since `begin_collection`.
pub fn Pages.end_collection(edit self, held: [Run]) {
  claim @state.open.limit == 0
  claim if (old self).is_valid() {
    @is_valid() and every at: Size {
      if (old self).is_used(at) or is_in_runs(held, at / 64) { @is_used(at) }
    }
  }

  claim if (old self).is_valid() { @used_pages() == (old self).used_pages() + total_pages(held) }

  @close()
  spec copied = @closed
  for index, run in held {
    invariant total_pages(@closed) == total_pages(copied) + total_pages(held[..index])
    invariant if (old self).is_valid() { @state.closed_words == 64 * total_pages(@closed) }
    invariant every page: Int {
      if is_in_runs(copied, page) or is_in_runs(held[..index], page) { is_in_runs(@closed, page) }
    }

    invariant if (old self).is_valid() {
      every closed in @closed { closed.first < closed.end }
    }

    if run.page_count() > 0 { @mark_used(run) }
  }

  @closed.sort_by_int(run => run.first)
  var gaps = List<Run>()
  @state.top = 0
  for index, run in @closed {
    invariant are_sound_holes(gaps, @state.top)
    invariant every earlier in @closed[..index] {
      earlier.end <= @state.top and every hole in gaps { misses(hole, earlier.first, earlier.end) }
    }

    gap = Run { first: @state.top, end: run.first }
    if gap.page_count() > 0 { gaps.push(gap) }
    @state.top = run.end
  }

  @holes = Holes.new(gaps)
}

// The claims are written in these terms. A word is *free* if it may be handed out, and *used* if it
// has been. No word is both, but during a collection the old pages are neither.

pub spec fn is_in_runs(runs: [Run], page: Int) -> Bool {
  any run in runs { run.first <= page < run.end }
}

pub spec fn total_pages(runs: [Run]) -> Int { runs.sum(run => run.end - run.first) }

// The count of pages that have any used word.
pub spec fn Pages.used_pages(self) -> Int {
  total_pages(@closed) + (@state.open.next - @state.open.start + 63) / 64
}

// Whether a page is free, and isn't in the open run.
pub spec fn Pages.is_free_page(self, page: Int) -> Bool {
  page >= @state.top or is_in_runs(@holes.runs, page)
}

pub spec fn Pages.is_free(self, at: Int) -> Bool {
  @state.open.next <= at < @state.open.limit or @is_free_page(at / 64)
}

pub spec fn Pages.is_used(self, at: Int) -> Bool {
  @state.open.start <= at < @state.open.next or is_in_runs(@closed, at / 64)
}

// A run has none of the pages from `first` up to `end`.
spec fn misses(run: Run, first: Int, end: Int) -> Bool {
  run.first == run.end or run.end <= first or end <= run.first
}

// The pages from `first` up to `end` are below the top, and in no hole.
spec fn Pages.is_set_aside(self, first: Int, end: Int) -> Bool {
  end <= @state.top and every hole in @holes.runs { misses(hole, first, end) }
}

// The holes are below the top, and don't overlap.
spec fn are_sound_holes(runs: [Run], top: Int) -> Bool {
  every index, hole in runs {
    hole.first == hole.end
      or hole.end <= top and every other_index, other in runs {
        other_index == index or misses(other, hole.first, hole.end)
      }
  }
}

pub spec fn Pages.is_valid(self) -> Bool {
  open = @state.open
  are_sound_holes(@holes.runs, @state.top)
    and @state.closed_words == 64 * total_pages(@closed)
    and (if open.hole is some(index) { @holes.runs.get(index) == emptied_hole })
    and open.start <= open.next <= open.limit
    and open.start % 64 == 0
    and open.limit % 64 == 0
    and @is_set_aside(open.start / 64, open.limit / 64)
    and every run in @closed {
      run.first < run.end
        and @is_set_aside(run.first, run.end)
        and (64 * run.end <= open.start or open.limit <= 64 * run.first)
    }
}

// Whatever was used still is, and nothing has become free.
pub spec fn Pages.follows(self, was: Pages) -> Bool {
  @is_valid()
    and (every at: Size {
      if was.is_used(at) { @is_used(at) }
    })
    and every at: Size {
      if @is_free(at) { was.is_free(at) }
    }
}

// The words from `first` up to `end` were free, and now they're used.
pub spec fn Pages.hands_out(self, was: Pages, first: Int, end: Int) -> Bool {
  @follows(was) and every at in first..end { was.is_free(at) and @is_used(at) }
}

// The same words are used and free as in `was`, and the same run is open.
pub spec fn Pages.is_like(self, was: Pages) -> Bool {
  @holes.runs == was.holes.runs and @closed == was.closed and @state == was.state
}

// To take back the words from `at` would leave the pages like `was`.
pub spec fn Pages.can_undo(self, was: Pages, at: Int) -> Bool {
  if @undo is some(undo) { return @can_restore(was, undo) }
  rewound = State { ..@state, open: OpenRun { ..@state.open, next: at } }
  Pages { ..self, state: rewound }.is_like(was)
}

// An Undo has all that has changed since `was`.
spec fn Pages.can_restore(self, was: Pages, undo: Undo) -> Bool {
  undo.state == was.state
    and undo.closed_count <= @closed.size
    and @closed[..undo.closed_count] == was.closed
    and @holes.runs.size == was.holes.runs.size
    and every index, hole in was.holes.runs {
      hole
        == if undo.taken_hole is some((taken, run)) and taken == index {
          run
        } else if undo.state.open.hole == index {
          emptied_hole
        } else {
          @holes.runs[index]
        }
    }
}

// Every word of every object is used.
pub spec fn Pages.accounts_for(self, memory: Memory) -> Bool {
  every at in 0..memory.words.size {
    if memory.starts_at(at) {
      every word in at..memory.end_of(at) { @is_used(word) }
    }
  }
}

pub proof fn used_is_not_free(pages: Pages) {
  require pages.is_valid()
  claim every at: Size {
    if pages.is_used(at) { not pages.is_free(at) }
  }
}

pub proof fn free_words_are_vacant(pages: Pages, memory: Memory, first: Int, end: Int) {
  claim if pages.is_valid()
      and pages.accounts_for(memory)
      and 0 <= first < end
      and (every at in first..end { pages.is_free(at) }) {
    memory.is_vacant(first, end)
  }
}
