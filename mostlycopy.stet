// A garbage collector for a runtime that knows the layout of its objects, but can't tell numbers
// from references on its stack. It follows Bartlett's mostly copying method.

pub module

import ./heap/collector { Collector }
import ./heap/header
import ./heap/memory { Memory, address_of, position, small_words, word_bytes }
import ./heap/pages { Pages, free_words_are_vacant }
import ./heap/report

pub type FieldCount = header.FieldCount

// The address of an object's first byte. It's a plain word, so it can go on the stack as it is.
pub type Address = memory.Address

// How many references and numbers an object has, as in `Layout { references: 2, numbers: 1 }`.
pub type Layout = header.Layout

// What `collect` returns: how much space each stack word held back.
pub type Report = report.Report
pub type DoubtfulWord = report.DoubtfulWord

// The reference that refers to nothing. It's 0.
pub const null: Address = memory.null

pub const page_bytes = memory.page_words * word_bytes

// A heap of objects, which grows as it needs to. A method that takes an `object` panics if no
// object starts at that address, or if the object has no such field.
pub type Heap {
  space: Memory,
  pages: Pages,
  collector: Collector,
  min_budget_bytes: Size,

  // A collection is due when this many words are in use.
  due_at_words: Int,
} where pages.limit <= space.words.size
  claim every pub method except [collect] {
    if (old self).is_sound() { @is_sound() }
  }

// `min_budget_bytes` is the least that's allocated before `should_collect` asks for a collection.
pub fn Heap.new(min_budget_bytes: Size = 1 << 20) -> Heap {
  claim result.is_sound() and every word: u64 { result.object_at(word) is none }

  Heap {
    space: Memory {},
    pages: Pages.new(),
    collector: Collector.new(),
    min_budget_bytes,
    due_at_words: min_budget_bytes.ceil_div(word_bytes),
  }
}

// Makes an object whose references are null and whose numbers are 0. It never moves another.
pub inline fn Heap.allocate(edit self, layout: Layout) -> Address {
  claim if (old self).is_sound() {
    (old self).object_at(result) is none
      and result != null
      and @object_at(result) is some(made)
      and made.is_blank(layout)
      and @matches_except(old self, result)
  }

  if layout.words() > small_words or @pages.room() < small_words { return @allocate_any(layout) }
  proof free_words_are_vacant(@pages, @space, @pages.next, @pages.next + small_words)
  at = @pages.advance(layout.words())
  @space.create_small(at, layout)
  address_of(at)
}

fn Heap.allocate_any(edit self, layout: Layout) -> Address {
  claim if (old self).is_sound() {
    @is_sound()
      and @space.is_object(result)
      and not (old @space).is_object(result)
      and @space.adds(old @space, position(result), layout)
  }

  at = @pages.reserve(edit @space, layout.words())
  proof free_words_are_vacant(old @pages, old @space, at, at + layout.words())
  @space.create(at, layout)
  address_of(at)
}

// Frees every object that can't be reached from `stack`, which has to include the runtime's
// registers and globals. An object that one of its words lands inside stays where it is. Any other
// may move, so an address that's kept anywhere but in `stack` or a reference field goes stale.
pub fn Heap.collect(edit self, stack: [u64]) -> ignorable Report {
  tested claim (old self).space.has_sound_tables() and @space.has_sound_tables()
  tested claim every word in stack {
    @find(word) == (old self).find(word) or (old self).find(word) is none
  }

  charges = @collector.collect(edit @space, edit @pages, stack)
  budget = max(@min_budget_bytes, @used_bytes() + stack.size * word_bytes)
  @due_at_words = @pages.used_words() + budget.ceil_div(word_bytes)
  charges
}

// Whether enough has been allocated to pay for a collection: as much as the last one kept, plus the
// stack that it read. A runtime asks this wherever its stack is complete.
pub fn Heap.should_collect(self) -> Bool { @pages.used_words() >= @due_at_words }

// Returns the object that a word lands inside, if there is one, in constant time. Any byte of the
// header or the fields counts, but the address just past the end doesn't.
pub fn Heap.find(self, word: u64) -> Address? {
  claim if @is_sound() {
    every object: u64 { (result == object) == @lands_in(word, object) }
  }

  address_of(try @space.find(word))
}

pub fn Heap.layout(self, object: Address) -> Layout {
  claim if @is_sound() {
    @object_at(object) is some(found)
      and result.references == found.references.size
      and result.numbers == found.numbers.size
  }

  @space.layout(@space.locate(object))
}

pub fn Heap.reference(self, object: Address, index: Int) -> Address {
  claim if @is_sound() {
    @object_at(object) is some(found) and found.references.get(index) == result
  }

  claim if @is_sound() { result == null or @object_at(result) is not none }

  @space.words[@reference_position(object, index)]
}

// `target` has to be null, or the address of an object's first byte.
pub fn Heap.set_reference(edit self, object: Address, index: Int, target: Address) {
  claim if (old self).is_sound() {
    (old self).object_at(object) is some(was)
      and 0 <= index < was.references.size
      and @object_at(object)
        == Object { ..was, references: was.references.with_item_at(index, target) }
      and @matches_except(old self, object)
  }

  if target != null { _ = @space.locate(target) }
  @space.words[@reference_position(object, index)] = target
}

// An object's numbers are counted from 0, apart from its references.
pub fn Heap.number(self, object: Address, index: Int) -> u64 {
  claim if @is_sound() {
    @object_at(object) is some(found) and found.numbers.get(index) == result
  }

  @space.words[@number_position(object, index)]
}

pub fn Heap.set_number(edit self, object: Address, index: Int, value: u64) {
  claim if (old self).is_sound() {
    (old self).object_at(object) is some(was)
      and 0 <= index < was.numbers.size
      and @object_at(object) == Object { ..was, numbers: was.numbers.with_item_at(index, value) }
      and @matches_except(old self, object)
  }

  @space.words[@number_position(object, index)] = value
}

// The bytes that can't be allocated before the next collection, whether they're live or not.
pub fn Heap.used_bytes(self) -> Int { @pages.used_words() * word_bytes }

// The size of all the heap's pages, in use or free. It never falls.
pub fn Heap.reserved_bytes(self) -> Int { @space.words.size * word_bytes }

inline fn Heap.reference_position(self, object: Address, index: Int) -> Size {
  at = @space.locate(object)
  references = header.reference_count(@space.words[at])
  if not 0 <= index < references { panic("the object has no such reference") }
  at + 1 + index
}

inline fn Heap.number_position(self, object: Address, index: Int) -> Size {
  at = @space.locate(object)
  first_word = @space.words[at]
  if not 0 <= index < header.number_count(first_word) { panic("the object has no such number") }
  at + 1 + header.reference_count(first_word) + index
}

// The claims are written in these terms. None of this is compiled.

pub spec data Object { references: List<u64>, numbers: List<u64> }

pub spec fn Object.is_blank(self, layout: Layout) -> Bool {
  @references.size == layout.references
    and @numbers.size == layout.numbers
    and (every reference in @references { reference == null })
    and every number in @numbers { number == 0 }
}

// The object whose first byte is at an address, if there is one.
pub spec fn Heap.object_at(self, address: u64) -> Object? {
  at = position(address)
  if not @space.is_object(address) or @space.end_of(at) > @space.words.size { return none }
  middle = at + 1 + @space.references_of(at)
  Object {
    references: @space.words[at + 1..middle],
    numbers: @space.words[middle..@space.end_of(at)],
  }
}

// Whether a word is the address of one of an object's bytes.
pub spec fn Heap.lands_in(self, word: u64, object: u64) -> Bool {
  @object_at(object) is some(found)
    and object <= word < object + 8 * (1 + found.references.size + found.numbers.size)
}

// No other object has been made, changed or freed.
pub spec fn Heap.matches_except(self, was: Heap, object: u64) -> Bool {
  every other: u64 { other == object or @object_at(other) == was.object_at(other) }
}

// Objects don't overlap, no reference dangles, and no object's space can be handed out again.
pub spec fn Heap.is_sound(self) -> Bool {
  @space.is_sound() and @pages.is_valid() and @pages.accounts_for(@space)
}
