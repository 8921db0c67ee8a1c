// Hands out room for objects, both new ones and copies.
//
// Objects go end to end in a run of free pages, and cross from one page to the next, so large ones
// need no special case. A gap is left only when an object doesn't fit in the rest of its run.

import sorted { SortedSet }

import ./memory { Memory, page_words }

// The top of the heap rises by at least this many pages, so that few objects take the slow path.
const growth_pages = 64

// The pages from `first` up to, but not including, `end`.
pub data Run { first: Size, end: Size } where first <= end

pub fn Run.page_count(self) -> Size { @end - @first }

pub type Pages {
  // The free runs below `top`, each as its page count and its first page.
  holes: SortedSet<(Int, Int)> = SortedSet.new(),

  // Every page from here up is free.
  top: Size = 0,

  // The runs in use, apart from the open one, and how many words they have.
  closed: List<Run> = [],
  closed_words: Size = 0,

  // The open run, in words. It's full from `start` to `next`, and has room up to `limit`.
  start: Size = 0,
  pub readonly next: Size = 0,
  pub readonly limit: Size = 0,
}

pub fn Pages.new() -> Pages { Pages {} }

// The words that can't be handed out again before a collection.
pub fn Pages.used_words(self) -> Int { @closed_words + @next - @start }

// The free words that are left in the open run.
pub fn Pages.room(self) -> Int { @limit - @next }

// Returns the position of `size` free words, and grows the memory if there are none.
pub inline fn Pages.reserve(edit self, edit space: Memory, size: Int) -> Size {
  if size > @room() { @make_room(edit space, size) }
  @advance(size)
}

// Hands out the next `size` words of the open run.
pub inline fn Pages.advance(edit self, size: Size) -> Size {
  require size <= @room()

  at = @next
  @next += size
  at
}

// Opens the smallest hole that fits, which saves the large holes for large objects, or else raises
// the top.
fn Pages.make_room(edit self, edit space: Memory, size: Int) {
  needed = size.ceil_div(page_words)
  if @holes.iter().at_least((needed, 0)).first() is some((count, first)) {
    _ = @holes.remove((count, first))
    @open(Run { first, end: first + count })
    return
  }

  if not @is_open_at_top() { @open(Run { first: @top, end: @top }) }
  @top += max(needed, growth_pages)
  @limit = @top * page_words
  space.grow_to(@top)
}

fn Pages.is_open_at_top(self) -> Bool { @limit == @top * page_words }

fn Pages.open(edit self, run: Run) {
  @close()
  @start = run.first * page_words
  @next = @start
  @limit = run.end * page_words
}

// Closes the open run, and frees the pages of it that no object has touched.
fn Pages.close(edit self) {
  filled = Run { first: @start / page_words, end: @next.ceil_div(page_words) }
  spare = Run { first: filled.end, end: @limit / page_words }
  if filled.page_count() > 0 { @mark_used(filled) }
  if @is_open_at_top() { @top = spare.first } else { @add_hole(spare) }
  (@start, @next, @limit) = (0, 0, 0)
}

fn Pages.mark_used(edit self, run: Run) {
  @closed.push(run)
  @closed_words += run.page_count() * page_words
}

fn Pages.add_hole(edit self, run: Run) {
  if run.page_count() > 0 { _ = @holes.add((run.page_count(), run.first)) }
}

// Returns the runs that are in use. None of their pages is handed out before `end_collection`.
pub fn Pages.begin_collection(edit self) -> List<Run> {
  @close()
  @closed_words = 0
  @closed.take()
}

// Frees every page, except those that are held and those handed out since `begin_collection`.
pub fn Pages.end_collection(edit self, held: [Run]) {
  @close()
  for run in held {
    if run.page_count() > 0 { @mark_used(run) }
  }

  @closed.sort_by_int(run => run.first)
  @holes.clear()
  @top = 0
  for index in 0..@closed.size {
    run = @closed[index]
    @add_hole(Run { first: @top, end: run.first })
    @top = run.end
  }
}
