// A garbage collector for a runtime that knows the layout of its objects, but can't tell numbers
// from references on its stack. It follows Bartlett's mostly copying method.

pub module

import ./collector { Collector }
import ./heap/charges { are_right_rows }
import ./heap/handles { Handles, Strength }
import ./heap/header
import ./heap/memory {
  Memory, adding_keeps_objects, address_of, growth_keeps_objects, position, small_words, word_bytes,
}
import ./heap/newest { Newest, no_object }
import ./heap/outcome
import ./heap/packing { is_packed, room_for_copies }
import ./heap/pages { Pages, free_words_are_vacant }
import ./heap/progress
import ./heap/reach
import ./heap/report

pub type FieldCount = header.FieldCount

// The address of an object's first byte. It's a plain word, so it can go on the stack as it is.
pub type Address = memory.Address

// How many references and numbers an object has, as in `Layout { references: 2, numbers: 1 }`.
pub type Layout = header.Layout

// A reference from outside the heap, which stays right across collections. It can be copied,
// compared and used as a map's key, and is only for the heap that made it.
pub type Handle = handles.Handle

// What `collect` returns: how much space each stack word held back, and which handles it cleared.
pub type Report = report.Report
pub type DoubtfulWord = report.DoubtfulWord

// The reference that refers to nothing. It's 0.
pub const null: Address = memory.null

pub const page_bytes = memory.page_words * word_bytes

// A heap of objects, which grows as it needs to. A method that takes an `object` panics if no
// object starts at that address, or if the object has no such field. One that takes a `target`
// panics unless that's null or an object's first byte, and one that takes a `handle` panics if
// that has been released.
pub type Heap {
  memory: Memory,
  pages: Pages,
  handles: Handles,
  collector: Collector,
  newest: Newest,
  min_budget_bytes: Size,

  // A collection is due when this many words are in use.
  due_at_words: Int,
} where pages.state.open.limit <= memory.words.size
  // Objects don't overlap, the tables find each of them, and no reference dangles.
  claim @memory.is_sound()
  // No object's space can be handed out again.
  claim @pages.is_valid() and @pages.accounts_for(@memory)
  // No handle dangles.
  claim @handles.are_sound(@memory)
  claim @collector.is_idle()
  // The newest object's allocation can be undone, and all that refers to it is counted.
  claim @newest.object == no_object or @newest.has_right_pages_before(@memory, @pages)
  claim @newest.object == no_object or @newest.has_right_count(@memory, @handles)
  claim every pub method except [allocate, give_back, collect] {
    @newest_object() == (old self).newest_object()
      and @used_bytes_before_newest() == (old self).used_bytes_before_newest()
      and identical(@pages, old @pages)
  }
  claim every pub method except [collect] { @due_at_words == old @due_at_words }
  claim every pub method except [collect, strong_handle, weak_handle, set_target, release] {
    identical(@handles, old @handles)
  }
  claim every pub method { @handles.made >= old @handles.made }

// `min_budget_bytes` is the least that's allocated before `should_collect` asks for a collection.
pub fn Heap.new(min_budget_bytes: Size = 1 << 20) -> Heap {
  claim every word: u64 { result.object_at(word) is none }
  claim every handle: Handle { result.target_of(handle) is none }
  claim result.newest_object() is none

  Heap {
    memory: Memory {},
    pages: Pages.new(),
    handles: Handles.new(),
    collector: Collector.new(),
    newest: Newest {},
    min_budget_bytes,
    due_at_words: words_when_due(min_budget_bytes, kept_words: 0, root_count: 0),
  }
}

// Makes an object whose references are null and whose numbers are 0. It never moves another.
pub inline fn Heap.allocate(edit self, layout: Layout) -> Address {
  claim (old self).object_at(result) is none
    and result != null
    and @object_at(result) is some(made)
    and made.is_blank(layout)
    and @matches_except(old self, result)

  // It's the newest, and to take it back would leave just the bytes in use that were before.
  claim @newest_object() == result
  claim @used_bytes_before_newest() == (old self).used_bytes()

  // The fast path clears `small_words` words for any object, so it needs room for that many.
  at = if layout.words() <= small_words and @pages.room() >= small_words {
    next = @pages.advance(layout.words())
    proof free_words_are_vacant(old @pages, @memory, next, next + small_words)
    @memory.create_small(next, layout)
    next
  } else {
    create_by_slow_path(edit @memory, edit @pages, layout)
  }

  proof adding_keeps_objects(old @memory, @memory, at, layout)
  proof newest.starts_uncounted(old @memory, @memory, address_of(at), layout)
  @newest = Newest { object: address_of(at), pages_before: proof_only(old @pages) }
  address_of(at)
}

// Makes an object of any size, in other pages if need be, and returns its position. It's apart from
// `allocate`, which is inlined at every call, so as to keep that small.
fn create_by_slow_path(edit memory: Memory, edit pages: Pages, layout: Layout) -> Size {
  proved require memory.is_sound() and pages.is_valid() and pages.accounts_for(memory)
  claim pages.state.open.limit <= memory.words.size
  claim memory.is_sound() and memory.adds(old memory, result, layout)
  claim not (old memory).starts_at(result) and memory.words.size >= old memory.words.size
  claim pages.hands_out(old pages, result, result + layout.words())
  claim pages.can_undo(old pages, result)

  at = pages.reserve(edit memory, layout.words())

  // This is Heap's `where`, which would otherwise be tested wherever `allocate` is inlined.
  if pages.state.open.limit > memory.words.size {
    panic("the open run goes past the end of the heap")
  }

  proof free_words_are_vacant(old pages, old memory, at, at + layout.words())
  proof growth_keeps_objects(old memory, memory, at, at + layout.words())
  memory.create(at, layout)
  at
}

// Offers an object that the runtime has no use for, and returns whether the heap took it back. It
// does if that's the last one allocated, with no collection since, and no handle or other object
// refers to it. Otherwise the object is left for a collection.
pub fn Heap.give_back(edit self, object: Address) -> ignorable Bool {
  spec was = old self

  claim was.object_at(object) is not none
  claim result == (was.newest_object() == object and not was.is_referred_to(object))

  // An offer that's declined changes nothing.
  claim result or identical(self, was)

  // An object that's taken back is gone, and no other changes or becomes the newest.
  claim if result {
    @object_at(object) is none and @matches_except(was, object) and @newest_object() is none
  }

  // No word lands in its space, which is free to be allocated.
  claim every word: u64 {
    if result and was.lands_in(word, object) {
      @find(word) is none and @pages.is_free(position(word))
    }
  }

  claim if result { @used_bytes() == was.used_bytes_before_newest() }
  claim @reserved_bytes() == was.reserved_bytes()

  at = @memory.locate(object)
  proof newest.counts_other_objects(@memory, object)
  if object != @newest.object or @newest.referrers != 0 { return false }
  @memory.remove(at)
  @pages.take_back(at)
  @newest = Newest {}
  true
}

// Frees every object that can't be reached from a strong handle or from `stack`, which has to
// include the runtime's registers, and any globals that aren't handles. An object that one of its
// words lands inside stays where it is. Any other may move, so an address that's kept anywhere but
// in `stack`, a handle or a reference field goes stale.
pub fn Heap.collect(edit self, stack: [u64]) -> ignorable Report {
  spec was = old self

  // An object that a stack word lands in doesn't move.
  claim every word in stack { was.find(word) is none or @find(word) == was.find(word) }
  claim every word in stack {
    every object: u64 {
      if was.lands_in(word, object) { @new_address(object) == object }
    }
  }

  // An object survives if the stack or a strong handle could reach it, and not otherwise.
  claim every object: u64 {
    (@new_address(object) is not none) == was.can_reach(stack, object)
  }

  // The heap has those survivors and nothing else, and no two of them have become one.
  claim every moved: u64 {
    if @object_at(moved) is not none {
      any object: u64 { @new_address(object) == moved }
    }
  }

  claim every a: u64 {
    every b: u64 {
      if a != b and @new_address(a) is some(moved) { @new_address(b) != moved }
    }
  }

  // Each has its numbers, and each of its references has followed its target.
  claim every object: u64 {
    if @new_address(object) is some(moved) {
      was.object_at(object) is some(before)
        and @object_at(moved) is some(after)
        and @is_moved(after, before)
    }
  }

  // It stays if it's wholly on held pages, and otherwise goes to pages that had no object.
  claim every object: u64 {
    if @new_address(object) is some(moved) {
      if was.is_on_held_pages(stack, object) {
        moved == object
      } else {
        was.is_on_fresh_pages(object, moved)
      }
    }
  }

  // The copies lie end to end. Only a page's end can be left over, and only if a copy was too large
  // for it.
  claim any last: Size { is_packed(was.memory, @collector.done.places, last) }

  // Nothing stays in use but the held pages, the copies with their own gaps, and a page's end.
  claim @used_bytes()
    < result.words.sum(row => row.held_bytes)
      + 8 * room_for_copies(was.memory, @collector.done.places)
      + 512

  // The report has a row for each word that lands in an object, with what that word holds back.
  claim are_right_rows(result.words, was.memory, @memory, was.handles.strong(), stack)

  // The strong handles are charged for all that they reach, and the words for the other survivors.
  claim result.handle_bytes == 8 * reach.reachable_words(was.memory, was.handles.strong())
  claim result.handle_bytes + result.words.sum(row => row.live_bytes)
    == 8 * @collector.done.saved_words()

  // Each handle follows its target, or is null if that didn't survive. None is made or released.
  claim every handle: Handle {
    if was.target_of(handle) is some(target) {
      @target_of(handle) == (@new_address(target) else null)
        and @is_strong(handle) == was.is_strong(handle)
    } else {
      @target_of(handle) is none
    }
  }

  // A strong handle never loses its target.
  claim every handle: Handle {
    if was.is_strong(handle) and was.target_of(handle) != null {
      @target_of(handle) is some(target) and @object_at(target) is not none
    }
  }

  // The report lists the handles whose targets this collection freed, once each and oldest first.
  claim every handle: Handle {
    result.cleared.has(handle)
      == (was.target_of(handle) is some(target)
        and target != null
        and not was.can_reach(stack, target))
  }

  claim handles.are_oldest_first(result.cleared)

  // No survivor can be given back.
  claim @newest_object() is none

  @newest = Newest {}
  report = @collector.collect(edit @memory, edit @pages, edit @handles, stack)
  proof outcome.keeps_roots(@collector.done, @memory)
  proof outcome.keeps_contents(@collector.done, @memory)
  proof outcome.has_only_survivors(@collector.done, @memory)

  // If the handles that were just cleared counted, each collection could clear more than the last.
  root_count = stack.size + @handles.count() - report.cleared.size
  @due_at_words = words_when_due(@min_budget_bytes, @pages.used_words(), root_count)
  report
}

// Whether enough has been allocated to pay for a collection: as much as the last one kept, plus the
// stack that it read and a word for each handle that it didn't clear. A runtime asks this wherever
// its stack is complete.
pub fn Heap.should_collect(self) -> Bool { @pages.used_words() >= @due_at_words }

// The rule for when a collection is due. Returns how many words will be in use by then, if the last
// one kept `kept_words` and left `root_count` stack words and handles. A new heap has neither.
fn words_when_due(min_budget_bytes: Size, kept_words: Int, root_count: Int) -> Int {
  budget_words = max(min_budget_bytes.ceil_div(word_bytes), kept_words + root_count)
  kept_words + budget_words
}

// Returns the object that a word lands inside, if there is one, in constant time. Any byte of the
// header or the fields counts, but the address just past the end doesn't.
pub fn Heap.find(self, word: u64) -> Address? {
  claim every object: u64 { (result == object) == @lands_in(word, object) }
  claim never panics

  address_of(try @memory.find(word))
}

pub fn Heap.layout(self, object: Address) -> Layout {
  claim @object_at(object) is some(found)
    and result.references == found.references.size
    and result.numbers == found.numbers.size

  @memory.layout(@memory.locate(object))
}

pub fn Heap.reference(self, object: Address, index: Int) -> Address {
  claim @object_at(object) is some(found) and found.references.get(index) == result
  claim result == null or @object_at(result) is not none

  @memory.words[@reference_position(object, index)]
}

// `target` has to be null, or the address of an object's first byte.
pub fn Heap.set_reference(edit self, object: Address, index: Int, target: Address) {
  claim (old self).object_at(object) is some(was)
    and 0 <= index < was.references.size
    and @object_at(object)
      == Object { ..was, references: was.references.with_item_at(index, target) }
    and @matches_except(old self, object)

  @check_target(target)
  field = @reference_position(object, index)

  // Reading the field can be a wait for memory, so that's only done if the count may change.
  if (target == @newest.object or @newest.referrers != 0) and object != @newest.object {
    @newest.retarget(@memory.words[field], target)
  }

  @memory.words[field] = target
  proof newest.counts_write(old @memory, @memory, field, @newest.object)
}

// An object's numbers are counted from 0, apart from its references.
pub fn Heap.number(self, object: Address, index: Int) -> u64 {
  claim @object_at(object) is some(found) and found.numbers.get(index) == result

  @memory.words[@number_position(object, index)]
}

pub fn Heap.set_number(edit self, object: Address, index: Int, value: u64) {
  claim (old self).object_at(object) is some(was)
    and 0 <= index < was.numbers.size
    and @object_at(object) == Object { ..was, numbers: was.numbers.with_item_at(index, value) }
    and @matches_except(old self, object)

  field = @number_position(object, index)
  @memory.words[field] = value
  proof newest.counts_write(old @memory, @memory, field, @newest.object)
}

// Makes a handle that keeps its target alive, with all that it reaches. It holds no page, so the
// target may move, and the handle follows it.
pub fn Heap.strong_handle(edit self, target: Address) -> Handle {
  claim @target_of(result) == target and @is_strong(result)
  claim @handles.has_just_made(old @handles, result) and @matches_except_handle(old self, result)

  @make_handle(:strong, target)
}

// Makes a handle that keeps nothing alive. The collection that frees its target clears it to null,
// and lists it in the report.
pub fn Heap.weak_handle(edit self, target: Address) -> Handle {
  claim @target_of(result) == target and not @is_strong(result)
  claim @handles.has_just_made(old @handles, result) and @matches_except_handle(old self, result)

  @make_handle(:weak, target)
}

inline fn Heap.make_handle(edit self, strength: Strength, target: Address) -> Handle {
  @check_target(target)
  @newest.retarget(null, target)
  @handles.add(strength, target)
}

// The present address of a handle's target, or null.
pub fn Heap.target(self, handle: Handle) -> Address {
  claim @target_of(handle) == result
  claim result == null or @object_at(result) is not none

  @handles.target(handle)
}

pub fn Heap.set_target(edit self, handle: Handle, target: Address) {
  claim @target_of(handle) == target and @is_strong(handle) == (old self).is_strong(handle)
  claim (old self).target_of(handle) is not none
  claim @matches_except_handle(old self, handle)

  @check_target(target)
  @newest.retarget(@handles.target(handle), target)
  @handles.set_target(handle, target)
}

// Ends a handle, and every copy of it. A cleared handle has to be released too.
pub fn Heap.release(edit self, handle: Handle) {
  claim (old self).target_of(handle) is not none and @target_of(handle) is none
  claim @matches_except_handle(old self, handle)

  @newest.retarget(@handles.target(handle), null)
  @handles.release(handle)
}

// The bytes that are taken, whether they're live or not. Only `collect` and `give_back` free any.
pub fn Heap.used_bytes(self) -> Int { @pages.used_words() * word_bytes }

// The size of all the heap's pages, in use or free. It never falls. It doesn't count the tables,
// the handles, or what a collection takes outside the heap.
pub fn Heap.reserved_bytes(self) -> Int { @memory.words.size * word_bytes }

inline fn Heap.check_target(self, target: Address) {
  if target != null { _ = @memory.locate(target) }
}

inline fn Heap.reference_position(self, object: Address, index: Int) -> Size {
  at = @memory.locate(object)
  references = header.reference_count(@memory.words[at])
  if not 0 <= index < references { panic("the object has no such reference") }
  at + 1 + index
}

inline fn Heap.number_position(self, object: Address, index: Int) -> Size {
  at = @memory.locate(object)
  first_word = @memory.words[at]
  if not 0 <= index < header.number_count(first_word) { panic("the object has no such number") }
  at + 1 + header.reference_count(first_word) + index
}

// The claims are written in these terms. None of this is compiled.

// An object's `references` and `numbers`, as two lists.
pub type Object = memory.Object

// The object whose first byte is at an address, if there is one.
pub spec fn Heap.object_at(self, object: u64) -> Object? { @memory.object_at(object) }

// Whether a word is the address of one of an object's bytes.
pub spec fn Heap.lands_in(self, word: u64, object: u64) -> Bool {
  @object_at(object) is some(found)
    and object <= word < object + 8 * (1 + found.references.size + found.numbers.size)
}

// No other object has been made, changed or freed.
pub spec fn Heap.matches_except(self, was: Heap, object: u64) -> Bool {
  every other: u64 { other == object or @object_at(other) == was.object_at(other) }
}

// The last object that was allocated, unless it has been taken back or there's been a collection.
pub spec fn Heap.newest_object(self) -> u64? {
  if @newest.object == no_object { none } else { @newest.object }
}

// The bytes that were in use just before the newest object was allocated.
pub spec fn Heap.used_bytes_before_newest(self) -> Int { 8 * @newest.pages_before.used_words() }

// Whether a handle or another object refers to an object.
pub spec fn Heap.is_referred_to(self, object: u64) -> Bool {
  (any handle: Handle { @target_of(handle) == object }) or any other: u64 {
    other != object and @object_at(other) is some(found) and found.references.has(object)
  }
}

// A handle's target, which may be null, or none if the handle has been released.
pub spec fn Heap.target_of(self, handle: Handle) -> u64? { @handles.entry(handle)?.target }

pub spec fn Heap.is_strong(self, handle: Handle) -> Bool {
  @handles.entry(handle) is some(entry) and entry.strength is :strong
}

// No other handle has been made, changed or released, and the objects and pages are as they were.
pub spec fn Heap.matches_except_handle(self, was: Heap, handle: Handle) -> Bool {
  @handles.matches_except(was.handles, handle)
    and identical(@memory, was.memory)
    and identical(@pages, was.pages)
}

// Where the last collection put the object that was at an address, or none if it didn't keep one.
pub spec fn Heap.new_address(self, object: u64) -> u64? {
  outcome.new_address(@collector.done, object)
}

// Whether `after` has the numbers of `before`, and the new address of each of its references.
pub spec fn Heap.is_moved(self, after: Object, before: Object) -> Bool {
  outcome.is_moved(@collector.done, after, before)
}

// Whether a stack word lands in an object or a strong handle refers to it, or references lead to it
// from such an object.
pub spec fn Heap.can_reach(self, stack: [u64], object: u64) -> Bool {
  @memory.is_object(object)
    and reach.is_reachable(@memory, @handles.strong() + stack, position(object))
}

// Whether each of an object's pages has some part of an object that a stack word lands in.
pub spec fn Heap.is_on_held_pages(self, stack: [u64], object: u64) -> Bool {
  reach.stays(@memory, stack, position(object))
}

// Whether a copy of an object at `moved` would share no page with any of this heap's objects.
pub spec fn Heap.is_on_fresh_pages(self, object: u64, moved: u64) -> Bool {
  size = @memory.end_of(position(object)) - position(object)
  progress.is_fresh(@memory, position(moved), position(moved) + size)
}
