// The heap's words, and the two tables that find the object under any of them in constant time.
//
// A position, always named `at`, counts words from the start of the heap. An address counts bytes,
// and is what the runtime sees.

import ./header { Layout }

part objects

pub const word_bytes = 8

// With 64 words in a page, one u64 has a bit for each.
pub const page_words = 64

// Most objects have no more words than this, and the short cuts are written for them.
pub const small_words = 16

// How far ahead to prefetch, where memory is read or written in order.
pub const lookahead_words = 192

pub type Address = u64

pub const null: Address = 0

// This is far from small integers, timestamps and the bits of everyday floats, so that few numbers
// are mistaken for references.
const base: Address = 0x5a00_0000_0000

pub data Memory {
  words: List<u64> = [],

  // For each page, a bit for each word at which an object starts. An object exists only while its
  // bit is set.
  starts: List<u64> = [],

  // For each page, how many words before it the last object began that ran into it from two or more
  // pages back, so a small object needs no entry. An entry is never cleared, so it counts only if
  // that object still exists and still reaches the page. Every object has fewer than 2^32 words.
  crossings: List<u32> = [],
} where words.size == page_words * starts.size

pub fn address_of(at: Size) -> Address {
  claim result == address(at) and position_of(result) == at
  claim result != null and header.is_forwarding(header.forwarding_to(result))

  base + u64(at) * word_bytes
}

// For a word that's below the heap, such as null, the result is far past the heap's end.
pub fn position_of(word: u64) -> Int {
  claim if word >= base { result == position(word) }

  Int((word -% base) / word_bytes)
}

// The bit that stands for a position in its page's entry of `starts`.
pub fn start_bit(at: Size) -> u64 { u64(1) << (at % page_words) }

// Returns the highest bit of `bits` that's set and isn't above `limit`.
fn last_bit_up_to(bits: u64, limit: Int) -> Int? {
  require 0 <= limit < page_words
  claim if result is some(bit) { 0 <= bit <= limit and has_bit(bits, bit) }
  claim every other in 0..64 {
    if other <= limit and has_bit(bits, other) { result is some(bit) and other <= bit }
  }

  from_limit_down = bits <<% (63 - limit)
  if from_limit_down == 0 { none } else { limit - from_limit_down.leading_zeros() }
}

// Sets the bit that says that an object starts at `at`.
pub inline fn mark_start(edit starts: [u64], at: Size) {
  claim records_start(starts, old starts, at)

  starts[at / page_words] |= start_bit(at)
}

pub fn Memory.grow_to(edit self, page_count: Size) {
  claim @extends(old self) and @words.size >= 64 * page_count

  @words.grow_to(page_count * page_words, 0)
  @starts.grow_to(page_count, 0)
  @crossings.grow_to(page_count, 0)
}

pub fn Memory.has_object(self, at: Size) -> Bool {
  require at < @words.size
  claim result == @starts_at(at)

  ((@starts[at / page_words] >> (at % page_words)) & 1) != 0
}

pub fn Memory.layout(self, at: Size) -> Layout { header.decode(@words[at]) }

pub fn Memory.size_of(self, at: Size) -> Int { header.object_words(@words[at]) }

// Starts to load a word and its start bit. The position needn't be in the heap.
pub fn Memory.prefetch(self, at: Int) {
  @words.prefetch(at)
  @starts.prefetch(at / page_words)
}

// Enters an object of `size` words in the tables, so that `find` can find it.
pub inline fn Memory.register(edit self, at: Size, size: Int) {
  claim @words == old @words and records_start(@starts, old @starts, at)
  claim records_crossings(@crossings, old @crossings, at, at + size)

  mark_start(edit @starts, at)
  for page in at / page_words + 2..(at + size).ceil_div(page_words) {
    @crossings[page] = u32(page * page_words - at)
  }
}

// Makes an object whose references are null and whose numbers are 0.
pub inline fn Memory.create(edit self, at: Size, layout: Layout) {
  claim @words.size == old @words.size
  claim if (old self).is_sound() and (old self).is_vacant(at, at + layout.words()) {
    @is_sound() and @adds(old self, at, layout)
  }

  @words[at] = header.encode(layout)
  @words[at + 1..at + layout.words()].fill(0)
  @register(at, layout.words())
}

// Does the same for a small object, with no branch on its size, which would be hard to predict. It
// clears `small_words` words, so they all have to be free.
pub inline fn Memory.create_small(edit self, at: Size, layout: Layout) {
  require at + small_words <= @words.size
  claim @words.size == old @words.size
  claim if layout.words() <= small_words
      and (old self).is_sound()
      and (old self).is_vacant(at, at + small_words) {
    @is_sound() and @adds(old self, at, layout)
  }

  @words.prefetch(at + lookahead_words)
  @words.prefetch(at + lookahead_words + 8)
  edit room = @words[at..at + small_words]
  for index in 0..small_words { room[index] = 0 }
  room[0] = header.encode(layout)
  mark_start(edit @starts, at)
}

// Ends the object at `at`. Its words stay as they are, until `create` clears them for another.
pub fn Memory.remove(edit self, at: Size) {
  claim @words == old @words and @crossings == old @crossings
  claim every other: Int {
    @starts_at(other) == (other != at and (old self).starts_at(other))
  }

  claim if (old self).has_sound_tables() and (old self).starts_at(at) {
    @has_sound_tables() and @is_vacant(at, @end_of(at))
  }

  @starts[at / page_words] &= ~start_bit(at)
}

// Returns the position of the object that has the byte at address `word`, if there is one. It has
// to take constant time, so neither it nor its helpers may loop.
pub fn Memory.find(self, word: u64) -> Size? {
  claim if @has_sound_tables() {
    if result is some(at) {
      @covers(at, word)
    } else {
      every at in 0..@words.size { not @covers(at, word) }
    }
  }

  target = try @position_under(word)
  page = target / page_words
  at: Size = if last_bit_up_to(@starts[page], target % page_words) is some(bit) {
    page * page_words + bit
  } else if page > 0 and last_bit_up_to(@starts[page - 1], page_words - 1) is some(bit) {
    (page - 1) * page_words + bit
  } else {
    page * page_words - @crossings[page]
  }

  if @has_object(at) and target < at + @size_of(at) { at } else { none }
}

// Returns the position of the object that starts at an address, and panics if none does.
pub inline fn Memory.locate(self, object: Address) -> Size {
  claim @starts_at(result) and address(result) == object

  @position_if_object(object)
    else panic("no object starts at this address: was it kept off the stack during a collection?")
}

inline fn Memory.position_if_object(self, object: Address) -> Size? {
  claim (result is not none) == @is_object(object)
  claim if result is some(at) { address(at) == object }
  claim never panics

  // An address that's below the heap or isn't aligned becomes a position far past its end, where no
  // object starts. So one test refuses them all, and a caller's loop has only that one to repeat.
  at = (object -% base).rotate_right(3)
  bits = @starts.get(Int(at / page_words)) else 0
  if ((bits >> Int(at % page_words)) & 1) != 0 { Int(at) } else { none }
}

fn Memory.position_under(self, word: u64) -> Size? {
  if word < base or (word - base) / word_bytes >= u64(@words.size) { return none }
  position_of(word)
}

// Counts the words of a page that belong to objects.
pub fn Memory.occupied_words(self, page: Size) -> Int {
  claim if @has_sound_tables() { result == @count_occupied(64 * page, 64 * page + 64) }

  first = page * page_words
  end = first + page_words
  var total = 0, bits = @starts[page]
  if @find(address_of(first)) is some(at) and at < first {
    total = min(at + @size_of(at), end) - first
  }

  spec var counted = first + total
  while bits != 0 {
    invariant if @has_sound_tables() { @has_counted(first, counted, total, bits) }

    at = first + bits.trailing_zeros()
    proof lowest_bit(bits)
    proof if @has_sound_tables() {
      counts_object(self, first, counted, at, min(@end_of(at), end))
    }

    spec counted = min(@end_of(at), end)
    total += min(@size_of(at), end - at)
    bits &= bits - 1
  }

  proof if @has_sound_tables() { counts_object(self, first, counted, end, end) }
  total
}

// `total` covers a page from `first` up to `counted`, and `bits` has the objects after that.
spec fn Memory.has_counted(self, first: Int, counted: Int, total: Int, bits: u64) -> Bool {
  first <= counted <= first + 64
    and total == @count_occupied(first, counted)
    and (every bit in 0..64 {
      has_bit(bits, bit) == (first + bit >= counted and @starts_at(first + bit))
    })
    and (counted == first + 64 or every at in 0..counted {
      if @starts_at(at) { @end_of(at) <= counted }
    })
}

proof fn lowest_bit(bits: u64) {
  require bits != 0
  claim has_bit(bits, bits.trailing_zeros())
  claim every bit in 0..64 {
    if has_bit(bits, bit) { bit >= bits.trailing_zeros() }
  }

  claim every bit in 0..64 {
    has_bit(bits & (bits - 1), bit) == (has_bit(bits, bit) and bit != bits.trailing_zeros())
  }
}
