// A collection, which has five phases:
//
// 1. Hold the pages of each object that a stack word lands in. Nothing moves until every word has
//    been checked.
// 2. Forget every object, by clearing its start bit. Its words are still there to be read.
// 3. Trace from the strong handles, and then from the objects of phase 1. Give each object that's
//    reached a start bit again: where it is if its pages are held, or else at its copy. So start
//    bits double as mark bits, and a dead object on a held page is never scanned, and can't be
//    found later.
// 4. Point each handle at its target's new address, or clear it if the trace didn't reach its
//    target.
// 5. Free the old pages that aren't held.
//
// A root is an object that the trace starts from: a strong handle's target, or one that a stack
// word lands in. Only the second kind is a StackRoot, which holds pages and has a row in the
// report.

import ./heap/charges { are_right_rows, charged_words, is_charged_page, is_doubtful, is_right_row }
import ./heap/handles { Entry, Handle, Handles }
import ./heap/header
import ./heap/holes { Run }
import ./heap/memory {
  Address, Memory, address_of, null, page_words, position, position_of, word_bytes,
}
import ./heap/outcome { has_saved_roots, is_outcome, new_address }
import ./heap/packing { is_packed, room_for_copies }
import ./heap/pages { Pages, is_in_runs, total_pages }
import ./heap/progress { Progress, Stored }
import ./heap/reach {
  is_held_page, is_reachable, is_root, lists_held_pages, reachable_words, stays,
}
import ./heap/report { DoubtfulWord, Report }
import ./tracer { Cursor }

// The tracer can't grow `pending`, and hands back to `save` when it's full. Adding this many
// entries at a time makes that rare, and costs a tiny heap little.
const pending_growth = 64

// Roots are scattered over the heap, so each would be a wait for memory. The loops over them
// prefetch this many ahead, so that the waits overlap.
const lookahead_roots = 16

// Scratch space, which is kept so that a small collection needn't pay for a large heap.
pub type Collector {
  // An entry for each page. Between collections, they're all false.
  is_held: List<Bool> = [],

  // A stack of the surviving objects whose references haven't been updated yet. It has `depth`
  // entries, and the rest of the list is room for more.
  pending: List<Size> = [],
  depth: Size = 0,

  // The size of the objects that have been saved for the current entry of the report, which is
  // either all the strong handles together or one stack word.
  saved_words: Size = 0,

  // What the current collection has done, or else what the last one did.
  pub readonly done: ProofOnly<Progress> = proof_only(Progress.new(Memory {}, [], [])),
}

// An object that a stack word landed in, and those of its pages that no earlier word held.
type StackRoot { slot: Size, at: Size, run: Run, live_words: Size = 0 }

pub fn Collector.new() -> Collector {
  claim result.is_idle()

  Collector {}
}

internal fn Collector.collect(
  edit self,
  edit memory: Memory,
  edit pages: Pages,
  edit handles: Handles,
  stack: [u64],
) -> Report {
  proved require memory.is_sound()
    and pages.is_valid()
    and pages.accounts_for(memory)
    and @is_idle()
  proved require handles.are_sound(memory)
  claim memory.is_sound() and pages.is_valid() and pages.accounts_for(memory) and @is_idle()
  claim identical(@done.before, old memory) and @done.stack == stack and is_outcome(@done, memory)
  claim @done.strong == (old handles).strong()
  claim every handle: Handle {
    if (old handles).entry(handle) is some(was) {
      handles.entry(handle) == Entry { ..was, target: new_address(@done, was.target) else null }
    } else {
      handles.entry(handle) is none
    }
  }

  claim handles.lists_cleared(old handles, result.cleared) and handles.made == old handles.made
  claim result.handle_bytes == 8 * reachable_words(old memory, @done.strong)
  claim result.handle_bytes + result.words.sum(row => row.live_bytes) == 8 * @done.saved_words()
  claim any last: Size { is_packed(@done.before, @done.places, last) }
  claim are_right_rows(result.words, old memory, memory, @done.strong, stack)
  claim 8 * pages.used_words()
    < result.words.sum(row => row.held_bytes)
      + 8 * room_for_copies(@done.before, @done.places)
      + 512

  var roots = @hold_pages(memory, stack)
  strong = handles.strong_targets()
  @done = proof_only(Progress.new(memory, strong, stack))

  forget_objects(edit memory, edit pages)
  proof outcome.sets_old_pages_aside(old memory, strong, stack, old pages, pages)

  // The handles come first, so that no word is charged for what they reach.
  handle_words = @trace_handles(edit memory, edit pages, strong)
  @trace_stack(edit memory, edit pages, edit roots)
  proof outcome.leaves_new_addresses(@done, memory, @pending)
  cleared = handles.follow_targets(memory)

  held = roots.map(root => root.run)
  prove every page: Int {
    is_held_page(old memory, stack, page) == is_in_runs(held, page)
  }

  @release_pages(held)
  spec filled = pages
  pages.end_collection(held)
  proof outcome.frees_no_survivor(@done, memory, filled, pages)

  Report {
    words: report_rows(roots, memory, stack, proof_only(old memory), proof_only(strong)),
    handle_bytes: handle_words * word_bytes,
    cleared,
  }
}

// Clears every start bit, and sets aside the pages that are in use.
fn forget_objects(edit memory: Memory, edit pages: Pages) {
  proved require memory.has_sound_tables() and pages.is_valid() and pages.accounts_for(memory)
  claim memory.words == old memory.words and memory.crossings == old memory.crossings
  claim every at in 0..memory.words.size { not memory.starts_at(at) }
  claim pages.is_valid() and pages.state.open.limit == 0 and pages.used_words() == 0
  claim every at: Size {
    if (old pages).is_used(at) { not pages.is_free_page(at / 64) }
  }

  runs = pages.begin_collection()
  for index, run in runs {
    invariant every at in 0..memory.words.size {
      if memory.starts_at(at) {
        (old memory).starts_at(at) and not is_in_runs(runs[..index], at / 64)
      }
    }

    memory.starts[run.first..run.end].fill(0)
  }
}

// Traces from the strong handles' targets, and returns the size of all that they reach.
fn Collector.trace_handles(
  edit self,
  edit memory: Memory,
  edit pages: Pages,
  strong: [Address],
) -> Size {
  proved require @is_collecting(memory, pages) and @is_between_roots()
  proved require @done.traced == strong and @done.saved_words() == 0
  proved require every target in strong { @done.before.is_object(target) }
  claim @is_collecting(memory, pages) and @is_between_roots()
  claim @done.continues(old @done) and has_saved_roots(@done)
  claim result == @done.saved_words() == reachable_words(@done.before, strong)

  @saved_words = 0
  for index, target in strong {
    invariant @is_collecting(memory, pages) and @is_between_roots()
    invariant @done.continues(old @done) and @earlier_words() == 0
    invariant every earlier in strong[..index] { @done.is_saved(position(earlier)) }

    proof reach.root_is_reachable(@done.before, @done.traced, position(target))
    if strong.get(index + lookahead_roots) is some(later) { memory.prefetch(position_of(later)) }
    @trace(edit memory, edit pages, target)
  }

  proof outcome.has_saved_all(@done, @stored(memory))
  @saved_words
}

// Traces from each stack root in turn, and notes how much it was the first to reach.
fn Collector.trace_stack(
  edit self,
  edit memory: Memory,
  edit pages: Pages,
  edit roots: [StackRoot],
) {
  spec before = old @done.before
  spec strong = old @done.strong
  spec stack = old @done.stack

  proved require @is_collecting(memory, pages) and @is_between_roots()
  proved require @done.traced == strong and has_saved_roots(@done)
  proved require lists_words(roots, before, stack, stack.size)
  claim @is_collecting(memory, pages) and @is_between_roots()
  claim identical(@done.before, before) and @done.strong == strong and @done.stack == stack
  claim is_outcome(@done, memory) and memory.is_sound()
  claim are_charged(roots, old roots, roots.size, before, strong, stack)
  claim @done.saved_words() == (old @done).saved_words() + roots.sum(root => root.live_words)

  for index in 0..roots.size {
    invariant @is_collecting(memory, pages) and @is_between_roots() and has_saved_roots(@done)
    invariant identical(@done.before, old @done.before) and @done.stack == old @done.stack
    invariant @done.traced
      == @done.strong + @done.stack[..if index == 0 { 0 } else { roots[index - 1].slot + 1 }]
    invariant are_charged(roots, old roots, index, @done.before, @done.strong, @done.stack)
    invariant @done.saved_words()
      == (old @done).saved_words() + roots[..index].sum(root => root.live_words)

    // The words since the last root land in nothing, so they add nothing to what's been saved.
    @done = proof_only(@done.tracing(roots[index].slot, @stored(memory)))
    proof outcome.has_saved_all(@done, @stored(memory))

    @done = proof_only(@done.tracing(roots[index].slot + 1, @stored(memory)))
    proof reach.root_is_reachable(@done.before, @done.traced, roots[index].at)
    prefetch_root(memory, roots, index + lookahead_roots)
    @saved_words = 0
    @trace(edit memory, edit pages, address_of(roots[index].at))
    prove has_saved_roots(@done)
    proof outcome.has_saved_all(@done, @stored(memory))
    roots[index].live_words = @saved_words
  }

  @done = proof_only(@done.tracing(@done.stack.size, @stored(memory)))
  proof outcome.ends_well(@done, memory, @pending)
}

fn Collector.release_pages(edit self, held: [Run]) {
  proved require every page, is_held in @is_held {
    if is_held { is_in_runs(held, page) }
  }

  claim every is_held in @is_held { not is_held }

  for index, run in held {
    invariant @is_held.size == old @is_held.size and every page in 0..@is_held.size {
      if @is_held[page] { (old @is_held)[page] and not is_in_runs(held[..index], page) }
    }

    @is_held[run.first..run.end].fill(false)
  }
}

fn prefetch_root(memory: Memory, roots: [StackRoot], index: Int) {
  if roots.get(index) is some(root) { memory.prefetch(root.at) }
}

// This has to wait until every root is traced, since a later one may keep a neighbor alive.
fn report_rows(
  roots: [StackRoot],
  memory: Memory,
  stack: [u64],
  before: ProofOnly<Memory>,
  strong: ProofOnly<List<u64>>,
) -> List<DoubtfulWord> {
  proved require memory.has_sound_tables() and lists_words(roots, before, stack, stack.size)
  proved require every root in roots {
    root.live_words == charged_words(before, strong, stack, root.slot)
  }

  claim are_right_rows(result, before, memory, strong, stack)
  claim result.sum(row => row.live_bytes) == 8 * roots.sum(root => root.live_words)
  claim result.sum(row => row.held_bytes) == 512 * total_pages(roots.map(root => root.run))

  List.filled_by(roots.size, index => {
    prefetch_root(memory, roots, index + lookahead_roots)
    roots[index].charges(memory, stack, before, strong)
  })
}

fn StackRoot.charges(
  self,
  memory: Memory,
  stack: [u64],
  before: ProofOnly<Memory>,
  strong: ProofOnly<List<u64>>,
) -> DoubtfulWord {
  proved require memory.has_sound_tables() and @is_right(before, stack)
  proved require @live_words == charged_words(before, strong, stack, @slot)
  claim is_right_row(result, before, memory, strong, stack) and result.slot == @slot
  claim result.held_bytes == 512 * @run.page_count()

  proof charges.charged_pages_are_run(
    before, stack, @slot, @run.first, @run.end, before.starts.size,
  )
  var wasted_words = 0
  for page in @run.first..@run.end {
    invariant wasted_words == range_list(@run.first, page)
      .sum(each => 64 - memory.count_occupied(64 * each, 64 * each + 64))

    wasted_words += page_words - memory.occupied_words(page)
  }

  DoubtfulWord {
    slot: @slot,
    word: stack[@slot],
    object: address_of(@at),
    held_bytes: @run.page_count() * page_words * word_bytes,
    wasted_bytes: wasted_words * word_bytes,
    live_bytes: @live_words * word_bytes,
  }
}

fn Collector.hold_pages(edit self, memory: Memory, stack: [u64]) -> List<StackRoot> {
  proved require memory.has_sound_tables() and @is_idle()
  claim lists_held_pages(@is_held, memory, stack) and lists_stack_roots(result, memory, stack)
  claim lists_words(result, memory, stack, stack.size)

  @is_held.grow_to(memory.starts.size, false)
  var roots = List<StackRoot>()
  for slot, word in stack {
    invariant lists_held_pages(@is_held, memory, stack[..slot])
    invariant lists_stack_roots(roots, memory, stack[..slot])
      and lists_words(roots, memory, stack, slot)

    if stack.get(slot + lookahead_roots) is some(later) { memory.prefetch(position_of(later)) }
    found = memory.find(word)
    proof reach.word_holds_its_pages(memory, stack, slot, found)
    at = found else continue
    proof reach.inner_page_holds_all(memory, stack[..slot], at)
    run = @unheld_pages(at, memory.size_of(at))
    @is_held[run.first..run.end].fill(true)
    roots.push(StackRoot { slot, at, run })
  }

  roots
}

// Returns the pages of an object that aren't held, in constant time. A neighbor can hold only the
// first or the last of them, so if one between those is held, they all are.
inline fn Collector.unheld_pages(self, at: Size, size: Int) -> Run {
  spec low = at / 64
  spec high = (at + size + 63) / 64

  proved require size > 0 and high <= @is_held.size
  proved require every inner in low + 1..high - 1 {
    if @is_held[inner] {
      every page in low..high { @is_held[page] }
    }
  }

  claim low <= result.first and result.end <= high
  claim every page in low..high { @is_held[page] != (result.first <= page < result.end) }

  var first = at / page_words, end = (at + size).ceil_div(page_words)
  if @is_held[first] { first += 1 }
  if first < end and @is_held[end - 1] { end -= 1 }
  if first < end and @is_held[first] { end = first }
  Run { first, end }
}

// Saves all that can be reached from a root. It doesn't recurse, so a chain can be of any length.
fn Collector.trace(edit self, edit memory: Memory, edit pages: Pages, root: Address) {
  proved require @is_collecting(memory, pages) and @is_between_roots() and @can_save(root)
  claim @is_collecting(memory, pages) and @is_between_roots()
  claim @done.continues(old @done) and @done.is_saved(position(root))
  claim @earlier_words() == (old self).earlier_words()

  _ = @save(edit memory, edit pages, root)
  var field: Size = 0, end: Size = 0
  loop {
    invariant @is_collecting(memory, pages) and @done.matches_cursor(field, end)
    invariant @done.continues(old @done) and @done.is_saved(position(root))

    (next, limit) = (pages.state.open.next, pages.state.open.limit)
    proof progress.free_words_are_room(@done, @stored(memory), pages, next, limit)
    from = Cursor { field, end, depth: @depth, next }
    cursor = tracer.trace_small_objects(
      edit memory.words[..],
      edit memory.starts[..],
      @is_held,
      edit @pending,
      limit,
      from,
      edit @done,
    )

    @depth = cursor.depth
    @saved_words += cursor.next - from.next + cursor.stayed_words
    _ = pages.advance(cursor.next - from.next)
    if cursor.field >= cursor.end { return }

    proof progress.reads_field(
      @done, memory.words, memory.starts, @pending, @depth, cursor.field, cursor.end,
    )
    saved = @save(edit memory, edit pages, memory.words[cursor.field])
    spec was = @stored(memory)
    memory.words[cursor.field] = saved
    @done = proof_only(@done.updating(cursor.field, cursor.end, was, memory.words))
    (field, end) = (cursor.field + 1, cursor.end)
  }
}

// Makes an object survive, unless it already has, and returns its address after the collection. It
// takes any object, and the tracer's short cuts have to agree with it.
inline fn Collector.save(
  edit self,
  edit memory: Memory,
  edit pages: Pages,
  object: Address,
) -> Address {
  proved require @is_collecting(memory, pages) and @can_save(object)
  claim @is_collecting(memory, pages)
    and @done.continues(old @done)
    and @done.keeps_cursor(old @done)
  claim @done.is_saved(position(object)) and result == @done.forwarded(object)
  claim @earlier_words() == (old self).earlier_words()
  claim @done.needs_scan(@done.current) == (old @done).needs_scan(@done.current)

  at = position_of(object)
  proof progress.reads_object(@done, memory.words, memory.starts, @pending, @depth, at)
  proof reach.held_pages_are_inside(@done.before, @done.stack)
  first_word = memory.words[at]
  if header.is_forwarding(first_word) { return header.forwarded_address(first_word) }

  size = header.object_words(first_word)
  var to = at
  spec var grown = memory
  spec var was = @stored(memory)

  // This is why `unheld_pages` needn't look at every page.
  proof reach.inner_page_holds_all(@done.before, @done.stack, at)
  if @unheld_pages(at, size).page_count() > 0 {
    prove not stays(@done.before, @done.stack, at)
    to = pages.reserve(edit memory, size)
    proof progress.free_words_are_room(@done, was, old pages, to, to + size)
    proof progress.survives_growth(@done, old memory, memory, @pending, @depth)
    spec grown = memory
    spec was = @stored(memory)
    @is_held.grow_to(memory.starts.size, false)
    memory.words.copy_items(at, to, size)
    memory.words[at] = header.forwarding_to(address_of(to))
  } else if memory.has_object(at) {
    return object
  }

  memory.register(to, size)
  @saved_words += size
  if @depth == @pending.size { @pending.grow_by(pending_growth, 0) }
  if header.reference_count(first_word) > 0 {
    @pending[@depth] = to
    @depth += 1
  }

  proof packing.saving_packs(
    @done.before,
    @done.places,
    at,
    to,
    old pages.state.open.next,
    pages.state.open.next,
  )
  proof packing.saving_adds_room(@done.before, @done.places, at, to)
  @done = proof_only(@done.saving(at, to, to + size, was, @stored(memory)))
  proof progress.saving_matches_crossings(old @done, @done, at, grown, memory, @pending, @depth)
  address_of(to)
}

// The claims are written in these terms.

pub spec fn Collector.is_idle(self) -> Bool {
  @depth == 0 and every is_held in @is_held { not is_held }
}

// The list has each object that a word lands in and no other, and its runs are the held pages.
spec fn lists_stack_roots(roots: [StackRoot], memory: Memory, stack: [u64]) -> Bool {
  (every root in roots { is_root(memory, stack, root.at) })
    and (every at in 0..memory.words.size {
      if is_root(memory, stack, at) {
        any root in roots { root.at == at }
      }
    })
    and every page: Int {
      is_held_page(memory, stack, page)
        == any root in roots { root.run.first <= page < root.run.end }
    }
}

// A root's word lands in its object, and its run is the pages that the word was the first to hold.
spec fn StackRoot.is_right(self, memory: Memory, stack: [u64]) -> Bool {
  stack.get(@slot) is some(word)
    and memory.covers(@at, word)
    and @run.end <= memory.starts.size
    and every page: Int {
      is_charged_page(memory, stack, @slot, page) == (@run.first <= page < @run.end)
    }
}

// The list has a root for each doubtful word among the first `count`, in order.
spec fn lists_words(roots: [StackRoot], memory: Memory, stack: [u64], count: Int) -> Bool {
  (every root in roots { root.slot < count and root.is_right(memory, stack) })
    and (every later in 0..roots.size {
      every index in 0..later { roots[index].slot < roots[later].slot }
    })
    and every slot, word in stack {
      if slot < count and is_doubtful(memory, word) {
        any root in roots { root.slot == slot }
      }
    }
}

// The first `count` roots have their `live_words`, and nothing else about them has changed.
spec fn are_charged(
  roots: [StackRoot],
  was: [StackRoot],
  count: Int,
  before: Memory,
  strong: [u64],
  stack: [u64],
) -> Bool {
  roots.size == was.size and every index, root in roots {
    root == StackRoot { ..was[index], live_words: root.live_words }
      and if index < count {
        root.live_words == charged_words(before, strong, stack, root.slot)
      }
  }
}

// The size of the objects that were saved for earlier entries of the report.
spec fn Collector.earlier_words(self) -> Int { @done.saved_words() - @saved_words }

spec fn Collector.stored(self, memory: Memory) -> Stored {
  Stored { words: memory.words, starts: memory.starts, pending: @pending, depth: @depth }
}

// What holds all through phase 3.
spec fn Collector.is_collecting(self, memory: Memory, pages: Pages) -> Bool {
  @done.matches(memory.words, memory.starts, @pending, @depth)
    and @done.matches_crossings(memory)
    and @done.matches_pages(pages)
    and is_packed(@done.before, @done.places, pages.state.open.next)
    and pages.used_words() <= room_for_copies(@done.before, @done.places)
    and lists_held_pages(@is_held, @done.before, @done.stack)
}

// Every saved object has been scanned.
spec fn Collector.is_between_roots(self) -> Bool {
  @depth == 0 and not @done.needs_scan(@done.current)
}

spec fn Collector.can_save(self, object: u64) -> Bool {
  @done.before.is_object(object) and is_reachable(@done.before, @done.traced, position(object))
}
