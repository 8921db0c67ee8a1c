// The terms in which claims describe the objects in a Memory. None of this is compiled.

part of memory

pub spec fn address(at: Int) -> Int { base + 8 * at }

pub spec fn position(word: Int) -> Int { (word - base) / 8 }

// Whether a table of start bits has the one for a position.
pub spec fn has_start(starts: [u64], at: Int) -> Bool {
  0 <= at < 64 * starts.size and has_bit(starts[at / 64], at % 64)
}

pub spec fn Memory.starts_at(self, at: Int) -> Bool { has_start(@starts, at) }

pub spec fn Memory.word(self, at: Int) -> u64 { @words.get(at) else 0 }

pub spec fn Memory.references_of(self, at: Int) -> Int { header.reference_count(@word(at)) }

pub spec fn Memory.end_of(self, at: Int) -> Int {
  at + 1 + @references_of(at) + header.number_count(@word(at))
}

// Whether an object starts at `at`, and has the byte at address `word`.
pub spec fn Memory.covers(self, at: Int, word: u64) -> Bool {
  @starts_at(at) and address(at) <= word < address(@end_of(at))
}

// Whether a word is the address of an object's first byte.
pub spec fn Memory.is_object(self, word: u64) -> Bool {
  @starts_at(position(word)) and address(position(word)) == word
}

// Objects lie inside the heap and don't overlap, and each is recorded for its pages past the
// second.
pub spec fn Memory.has_sound_tables(self) -> Bool {
  @words.size == 64 * @crossings.size
    and (every page, distance in @crossings { distance <= 64 * page })
    and every at in 0..@words.size {
      if @starts_at(at) {
        @end_of(at) <= @words.size
          and not header.is_forwarding(@words[at])
          and (every inner in at + 1..@end_of(at) { not @starts_at(inner) })
          and every page in at / 64 + 2..(@end_of(at) + 63) / 64 {
            @crossings[page] == 64 * page - at
          }
      }
    }
}
