// The terms in which claims describe the objects in a Memory. None of this is compiled.

part of memory

pub spec fn address(at: Int) -> Int { base + 8 * at }

pub spec fn position(word: Int) -> Int { (word - base) / 8 }

// Whether a table of start bits has the one for a position.
pub spec fn has_start(starts: [u64], at: Int) -> Bool {
  0 <= at < 64 * starts.size and has_bit(starts[at / 64], at % 64)
}

pub spec fn Memory.starts_at(self, at: Int) -> Bool { has_start(@starts, at) }

pub spec fn Memory.word(self, at: Int) -> u64 { @words.get(at) else 0 }

pub spec fn Memory.references_of(self, at: Int) -> Int { header.reference_count(@word(at)) }

pub spec fn Memory.end_of(self, at: Int) -> Int {
  at + 1 + @references_of(at) + header.number_count(@word(at))
}

// Whether an object starts at `at`, and has the byte at address `word`.
pub spec fn Memory.covers(self, at: Int, word: u64) -> Bool {
  @starts_at(at) and address(at) <= word < address(@end_of(at))
}

// Whether any object has the word at a position.
pub spec fn Memory.is_occupied(self, word: Int) -> Bool {
  any at in 0..@words.size { @starts_at(at) and at <= word < @end_of(at) }
}

pub spec fn Memory.count_occupied(self, first: Int, end: Int) -> Int {
  range_list(first, end).count(word => @is_occupied(word))
}

// Whether a word is the address of an object's first byte.
pub spec fn Memory.is_object(self, word: u64) -> Bool {
  @starts_at(position(word)) and address(position(word)) == word
}

pub spec data Object { references: List<u64>, numbers: List<u64> }

pub spec fn Object.is_blank(self, layout: Layout) -> Bool {
  @references.size == layout.references
    and @numbers.size == layout.numbers
    and (every reference in @references { reference == null })
    and every number in @numbers { number == 0 }
}

// The object whose first byte is at an address, if there is one.
pub spec fn Memory.object_at(self, object: u64) -> Object? {
  at = position(object)
  if not @is_object(object) or @end_of(at) > @words.size { return none }
  middle = at + 1 + @references_of(at)
  Object { references: @words[at + 1..middle], numbers: @words[middle..@end_of(at)] }
}

// Objects lie inside the heap and don't overlap, and each is recorded for its pages past the
// second.
pub spec fn Memory.has_sound_tables(self) -> Bool {
  @words.size == 64 * @crossings.size
    and (every page, distance in @crossings { distance <= 64 * page })
    and every at in 0..@words.size {
      if @starts_at(at) {
        @end_of(at) <= @words.size
          and not header.is_forwarding(@words[at])
          and (every inner in at + 1..@end_of(at) { not @starts_at(inner) })
          and every page in at / 64 + 2..(@end_of(at) + 63) / 64 {
            @crossings[page] == 64 * page - at
          }
      }
    }
}

// Each reference field is null or refers to an object.
pub spec fn Memory.has_sound_references(self) -> Bool {
  every at in 0..@words.size {
    if @starts_at(at) {
      every field in at + 1..at + 1 + @references_of(at) {
        @word(field) == null or @is_object(@word(field))
      }
    }
  }
}

pub spec fn Memory.is_sound(self) -> Bool { @has_sound_tables() and @has_sound_references() }

// No object has any of the words from `first` up to `end`.
pub spec fn Memory.is_vacant(self, first: Int, end: Int) -> Bool {
  every at in 0..@words.size {
    if @starts_at(at) { @end_of(at) <= first or end <= at }
  }
}

// The object that was at `at` is still there, and none of its words has changed.
pub spec fn Memory.keeps(self, was: Memory, at: Int) -> Bool {
  @starts_at(at)
    and @word(at) == was.word(at)
    and every field in at + 1..was.end_of(at) { @word(field) == was.word(field) }
}

// There's a new object at `at`, whose fields are all 0, and every other object is as it was.
pub spec fn Memory.adds(self, was: Memory, at: Int, layout: Layout) -> Bool {
  @references_of(at) == layout.references
    and @end_of(at) == at + 1 + layout.references + layout.numbers
    and (every field in at + 1..@end_of(at) { @word(field) == 0 })
    and (every other: Int { @starts_at(other) == (other == at or was.starts_at(other)) })
    and every other in 0..was.words.size {
      if was.starts_at(other) { @keeps(was, other) }
    }
}

// The table of crossings has entries for an object from `at` up to `end`, and no other change.
pub spec fn records_crossings(now: [u32], was: [u32], at: Int, end: Int) -> Bool {
  now.size == was.size and every page in 0..now.size {
    now[page] == if at / 64 + 2 <= page and 64 * page < end { 64 * page - at } else { was[page] }
  }
}

// The table of start bits has the one for `at`, and no other change.
pub spec fn records_start(now: [u64], was: [u64], at: Int) -> Bool {
  now.size == was.size and has_start(now, at) and every other in 0..64 * now.size {
    other == at or has_start(now, other) == has_start(was, other)
  }
}

// The heap may have more pages than it had, with no objects on them, and has no other change.
pub spec fn Memory.extends(self, was: Memory) -> Bool {
  @words.size >= was.words.size
    and (every at in 0..was.words.size { @words[at] == was.words[at] })
    and (every at: Int { @starts_at(at) == was.starts_at(at) })
    and if was.crossings.size == was.starts.size {
      @crossings.size == @starts.size and every page in 0..@crossings.size {
        @crossings[page] == (was.crossings.get(page) else 0)
      }
    }
}

pub proof fn growth_keeps_objects(was: Memory, now: Memory, first: Int, end: Int) {
  require was.is_sound(), was.is_vacant(first, end), now.extends(was)
  claim now.is_sound(), now.is_vacant(first, end)
  claim every at in 0..now.words.size {
    now.starts_at(at) == was.starts_at(at) and if was.starts_at(at) { now.keeps(was, at) }
  }
}

pub proof fn adding_keeps_objects(was: Memory, now: Memory, at: Int, layout: Layout) {
  require was.has_sound_tables(), now.has_sound_tables(), now.adds(was, at, layout)
  claim every other: u64 {
    other == address(at) or now.object_at(other) == was.object_at(other)
  }
}

// Counting goes on past a gap that ends at `at`, and then past an object's words up to `end`.
proof fn counts_object(memory: Memory, first: Int, gap: Int, at: Int, end: Int) {
  require first <= gap <= at <= end
  require every word in gap..at { not memory.is_occupied(word) }
  require every word in at..end { memory.is_occupied(word) }
  claim memory.count_occupied(first, end) == memory.count_occupied(first, gap) + end - at
}
