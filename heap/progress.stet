// How far a collection has come, for the proof's sake. None of this is compiled.
//
// A Progress has the heap as it was, and says where each object that has been saved is now. Its
// `matches_` functions tie that to what the collector really stores. The lemmas at the end show
// that they still hold after each kind of step, and both the tracer and `Collector.save` use them.

import ./header
import ./memory { Memory, address, has_start, null, position, records_crossings, records_start }
import ./pages { Pages, used_is_not_free }
import ./reach { is_reachable, stays }

// An object is always named by the position that it had before the collection.
pub spec data Progress {
  before: Memory,

  // The strong handles' targets, which keep objects alive as stack words do, but hold no pages.
  strong: List<u64>,
  stack: List<u64>,

  // Those targets, and then the start of the stack, up to the word that's being traced.
  traced: List<u64>,

  // For each object, its position now, or -1 if it hasn't been saved.
  places: List<Int>,

  // For each object, how many of its references have been updated.
  updated: List<Int>,

  // The objects that wait to be scanned, and the one that's being scanned, or -1.
  waiting: List<Int> = [],
  current: Int = -1,
}

pub spec fn Progress.new(before: Memory, strong: [u64], stack: [u64]) -> Progress {
  positions = range_list(0, before.words.size)
  Progress {
    before,
    strong,
    stack,
    traced: strong,
    places: positions.map(_ => -1),
    updated: positions.map(_ => 0),
  }
}

pub spec fn Progress.place_of(self, at: Int) -> Int { @places.get(at) else -1 }

pub spec fn Progress.is_saved(self, at: Int) -> Bool { @place_of(at) >= 0 }

pub spec fn Progress.size_of(self, at: Int) -> Int { @before.end_of(at) - at }

// The total size of the objects that have been saved.
pub spec fn Progress.saved_words(self) -> Int { total_size(@before, @places) }

pub spec fn total_size(before: Memory, places: [Int]) -> Int {
  opaque

  range_list(0, places.size).sum(at => if places[at] >= 0 { before.end_of(at) - at } else { 0 })
}

// The first of an object's references that hasn't been updated, and the end of them all.
pub spec fn Progress.next_field(self, at: Int) -> Int { at + 1 + (@updated.get(at) else 0) }

pub spec fn Progress.fields_end(self, at: Int) -> Int { at + 1 + @before.references_of(at) }

// What a reference has to become, once its target is saved.
pub spec fn Progress.forwarded(self, reference: Int) -> Int {
  if reference == null { null } else { address(@place_of(position(reference))) }
}

// Whether an object is saved, and has a reference that isn't null and hasn't been updated.
pub spec fn Progress.needs_scan(self, at: Int) -> Bool {
  @is_saved(at) and any field in @next_field(at)..@fields_end(at) { @before.word(field) != null }
}

// The words from `first` up to `end` share no page with any object of the old heap.
pub spec fn is_fresh(before: Memory, first: Int, end: Int) -> Bool {
  every at in 0..before.words.size {
    if before.starts_at(at) {
      end <= at / 64 * 64 or (before.end_of(at) + 63) / 64 * 64 <= first
    }
  }
}

// They're fresh, and no copy has taken any of them.
pub spec fn Progress.has_room(self, first: Int, end: Int) -> Bool {
  first >= end
    or is_fresh(@before, first, end) and every at in 0..@places.size {
      if @is_saved(at) {
        @place_of(at) + @size_of(at) <= first or end <= @place_of(at)
      }
    }
}

// Only reachable objects are saved, each where it belongs, and no two overlap.
pub spec fn Progress.is_consistent(self) -> Bool {
  @before.is_sound()
    and @places.size == @before.words.size
    and @updated.size == @before.words.size
    and every at in 0..@places.size {
      place = @place_of(at)
      if not @is_saved(at) {
        @updated[at] == 0
      } else {
        @before.starts_at(at)
          and is_reachable(@before, @traced, at)
          and (if stays(@before, @stack, at) {
            place == at
          } else {
            is_fresh(@before, place, place + @size_of(at))
          })
          and (every other in 0..@places.size {
            if other != at and @is_saved(other) {
              place + @size_of(at) <= @place_of(other)
                or @place_of(other) + @size_of(other) <= place
            }
          })
          and at < @next_field(at) <= @fields_end(at)
          and every field in at + 1..@next_field(at) {
            @before.word(field) == null or @is_saved(position(@before.word(field)))
          }
      }
    }
}

// An object that isn't saved is untouched. One that is has all its words at its place, with those
// references updated that should be, and if it was copied, its old header says where to.
pub spec fn Progress.matches_words(self, words: [u64]) -> Bool {
  words.size >= @before.words.size and every at in 0..@before.words.size {
    if @before.starts_at(at) { @matches_object(words, at) }
  }
}

spec fn Progress.matches_object(self, words: [u64], at: Int) -> Bool {
  place = @place_of(at)
  if place < 0 {
    return every word in at..@before.end_of(at) { words.get(word) == @before.word(word) }
  }

  place + @size_of(at) <= words.size
    and words[place] == @before.word(at)
    and (place == at
      or words.get(at) is some(mark)
        and header.is_forwarding(mark)
        and header.forwarded_address(mark) == address(place))
    and every field in at + 1..@before.end_of(at) {
      was = @before.word(field)
      words[place + field - at] == if field < @next_field(at) { @forwarded(was) } else { Int(was) }
    }
}

// The start bits are those of the saved objects.
pub spec fn Progress.matches_starts(self, starts: [u64]) -> Bool {
  (every at in 0..@places.size {
    if @is_saved(at) { has_start(starts, @place_of(at)) }
  })
    and every place in 0..64 * starts.size {
      if has_start(starts, place) {
        any at in 0..@places.size { @place_of(at) == place }
      }
    }
}

// The collector's stack has the waiting objects, and no scan has been forgotten.
pub spec fn Progress.matches_pending(self, pending: [Size], depth: Int) -> Bool {
  @waiting.size == depth
    and depth <= pending.size
    and (@current == -1 or @is_saved(@current))
    and (every index in 0..depth {
      at = @waiting[index]
      @is_saved(at)
        and pending[index] == @place_of(at)
        and @next_field(at) == at + 1
        and at != @current
        and every earlier in 0..index { @waiting[earlier] != at }
    })
    and every at in 0..@places.size {
      if @needs_scan(at) { at == @current or @waiting.has(at) }
    }
}

// The words from `field` up to `end` are the references that are left in the current object.
pub spec fn Progress.matches_cursor(self, field: Int, end: Int) -> Bool {
  if field >= end { return not @needs_scan(@current) }
  shift = @place_of(@current) - @current
  @is_saved(@current)
    and field == @next_field(@current) + shift
    and end == @fields_end(@current) + shift
}

pub spec fn Progress.matches(
  self,
  words: [u64],
  starts: [u64],
  pending: [Size],
  depth: Int,
) -> Bool {
  opaque

  @is_consistent()
    and @matches_words(words)
    and @matches_starts(starts)
    and @matches_pending(pending, depth)
}

// The table of crossings is right for every saved object.
pub spec fn Progress.matches_crossings(self, memory: Memory) -> Bool {
  memory.crossings.size == memory.starts.size
    and (every page, distance in memory.crossings { distance <= 64 * page })
    and every at in 0..@places.size {
      place = @place_of(at)
      if @is_saved(at) {
        every page in place / 64 + 2..(place + @size_of(at) + 63) / 64 {
          memory.crossings.get(page) is some(distance) and distance == 64 * page - place
        }
      }
    }
}

// No page of the old heap can be handed out, and each copy's words have been.
pub spec fn Progress.matches_pages(self, pages: Pages) -> Bool {
  pages.is_valid() and every at in 0..@places.size {
    place = @place_of(at)
    if @before.starts_at(at) {
      (every word in at / 64 * 64..(@before.end_of(at) + 63) / 64 * 64 { not pages.is_free(word) })
        and if @is_saved(at) and place != at {
          every word in place..place + @size_of(at) { word < 1 << 56 and pages.is_used(word) }
        }
    }
  }
}

// It's the same collection, and whatever was saved is still where it was.
pub spec fn Progress.continues(self, was: Progress) -> Bool {
  identical(@before, was.before)
    and @strong == was.strong
    and @stack == was.stack
    and @traced == was.traced
    and @places.size == was.places.size
    and every at in 0..@places.size {
      if was.is_saved(at) { @place_of(at) == was.place_of(at) }
    }
}

// Each object that has been saved since has at most a page, and stayed or is between `first` and
// `end`.
pub spec fn Progress.adds_small_objects(self, was: Progress, first: Int, end: Int) -> Bool {
  @continues(was) and every at in 0..@places.size {
    place = @place_of(at)
    if @is_saved(at) and not was.is_saved(at) {
      @size_of(at) <= 64 and (place == at or first <= place and place + @size_of(at) <= end)
    }
  }
}

// The steps of a collection.

pub spec fn Progress.after_save(self, at: Int, place: Int, is_pushed: Bool) -> Progress {
  require 0 <= at < @places.size

  Progress {
    ..self,
    places: @places.with_item_at(at, place),
    waiting: if is_pushed { @waiting + [at] } else { @waiting },
  }
}

spec fn Progress.after_update(self) -> Progress {
  require 0 <= @current < @updated.size

  Progress { ..self, updated: @updated.with_item_at(@current, @updated[@current] + 1) }
}

// The next reference of the current object, as it was.
pub spec fn Progress.next_reference(self) -> u64 { @before.word(@next_field(@current)) }

// The object at `at` has been copied to `place`, and its old header says so. Any other word that
// has changed is below `limit`, after the copy.
pub spec fn is_copied(now: [u64], was: [u64], at: Int, size: Int, place: Int, limit: Int) -> Bool {
  now.size == was.size
    and 0 <= at
    and at + size <= was.size
    and size > 0
    and 0 <= place
    and place + size <= limit <= was.size
    and header.is_forwarding(now[at])
    and header.forwarded_address(now[at]) == address(place)
    and (every word in at..at + size { now[place + word - at] == was[word] })
    and every word in 0..was.size {
      word == at or place <= word < limit or now[word] == was[word]
    }
}

proof fn saving_is_consistent(was: Progress, at: Int, place: Int, is_pushed: Bool) {
  require was.is_consistent(), was.before.starts_at(at), not was.is_saved(at)
  require is_reachable(was.before, was.traced, at)
  require if stays(was.before, was.stack, at) {
    place == at
  } else {
    place >= 0 and was.has_room(place, place + was.size_of(at))
  }

  claim was.after_save(at, place, is_pushed).is_consistent()
}

proof fn keeping_matches_words(was: Progress, words: [u64], at: Int, is_pushed: Bool) {
  require was.is_consistent(),
    was.matches_words(words),
    was.before.starts_at(at),
    not was.is_saved(at)
  claim was.after_save(at, at, is_pushed).matches_words(words)
}

proof fn copying_matches_words(
  was: Progress,
  words: [u64],
  copied: [u64],
  at: Int,
  place: Int,
  limit: Int,
  is_pushed: Bool,
) {
  require was.is_consistent(),
    was.matches_words(words),
    was.before.starts_at(at),
    not was.is_saved(at)
  require was.has_room(place, limit), is_copied(copied, words, at, was.size_of(at), place, limit)
  claim was.after_save(at, place, is_pushed).matches_words(copied)
}

proof fn saving_matches_starts(
  was: Progress,
  starts: [u64],
  marked: [u64],
  at: Int,
  place: Int,
  is_pushed: Bool,
) {
  require was.matches_starts(starts), 0 <= at < was.places.size, not was.is_saved(at)
  require records_start(marked, starts, place)
  claim was.after_save(at, place, is_pushed).matches_starts(marked)
}

proof fn saving_adds_size(before: Memory, places: [Int], at: Int, place: Int) {
  require 0 <= at < places.size, places[at] < 0, place >= 0
  claim total_size(before, places.with_item_at(at, place))
    == total_size(before, places) + before.end_of(at) - at
}

proof fn updating_is_consistent(was: Progress) {
  require was.is_consistent(),
    was.is_saved(was.current),
    was.next_field(was.current) < was.fields_end(was.current)
  require was.next_reference() == null or was.is_saved(position(was.next_reference()))
  claim was.after_update().is_consistent()
}

proof fn updating_matches_words(was: Progress, words: [u64], field: Int, end: Int, value: u64) {
  require was.is_consistent(), was.matches_words(words), field < end, was.matches_cursor(field, end)
  require value == was.forwarded(was.next_reference())
  claim 0 <= field < words.size
    and was.after_update().matches_words(words.with_item_at(field, value))
}

// What the collector finds at an old object's position.
pub proof fn reads_object(
  now: Progress,
  words: [u64],
  starts: [u64],
  pending: [Size],
  depth: Int,
  at: Int,
) {
  require now.matches(words, starts, pending, depth), now.before.starts_at(at)
  claim now.before.has_sound_tables(), at < now.before.end_of(at) <= now.places.size <= words.size
  claim header.is_forwarding(words[at]) == (now.is_saved(at) and now.place_of(at) != at)
  claim if header.is_forwarding(words[at]) {
    header.forwarded_address(words[at]) == address(now.place_of(at))
  } else {
    words[at] == now.before.word(at)
  }

  claim has_start(starts, at) == (now.place_of(at) == at)
  claim if now.is_saved(at) { stays(now.before, now.stack, at) == (now.place_of(at) == at) }
  claim if not now.is_saved(at) {
    every word in at..now.before.end_of(at) { words[word] == now.before.word(word) }
  }
}

// What it finds in the next field of the current object.
pub proof fn reads_field(
  now: Progress,
  words: [u64],
  starts: [u64],
  pending: [Size],
  depth: Int,
  field: Int,
  end: Int,
) {
  spec target = now.next_reference()
  spec at = position(target)

  require now.matches(words, starts, pending, depth), field < end, now.matches_cursor(field, end)

  claim 0 <= field < words.size and words[field] == target
  claim if target != null {
    now.before.is_object(target) and is_reachable(now.before, now.traced, at)
  }

  claim if target != null and not now.is_saved(at) { field < at or now.before.end_of(at) <= field }

  if target != null {
    reach.target_is_reachable(now.before, now.traced, now.current, at)
  }
}

// What a collector stores, at one moment.
pub spec data Stored { words: List<u64>, starts: List<u64>, pending: List<Size>, depth: Int }

// The object at `at` has been left where it is or copied to `place`, and given its start bit. It's
// been pushed unless it refers to nothing.
pub spec fn Progress.saving(
  self,
  at: Int,
  place: Int,
  limit: Int,
  was: Stored,
  now: Stored,
) -> Progress {
  opaque
  spec is_pushed = now.depth > was.depth

  require @matches(was.words, was.starts, was.pending, was.depth)
  require 0 <= at < @places.size,
    @before.starts_at(at),
    not @is_saved(at),
    is_reachable(@before, @traced, at)
  require if stays(@before, @stack, at) {
    place == at and now.words == was.words
  } else {
    @has_room(place, limit) and is_copied(now.words, was.words, at, @size_of(at), place, limit)
  }

  require records_start(now.starts, was.starts, place)
  require was.depth <= now.depth <= now.pending.size
  require every index in 0..was.depth { now.pending.get(index) == was.pending.get(index) }
  require if is_pushed {
    now.depth == was.depth + 1 and now.pending.get(was.depth) is some(top) and top == place
  } else {
    every field in at + 1..@fields_end(at) { @before.word(field) == null }
  }

  claim result == @after_save(at, place, is_pushed)
  claim result.matches(now.words, now.starts, now.pending, now.depth) and result.keeps_cursor(self)
  claim result.saved_words() == @saved_words() + @size_of(at)

  proof saving_adds_size(@before, @places, at, place)
  proof saving_is_consistent(self, at, place, is_pushed)
  proof saving_matches_starts(self, was.starts, now.starts, at, place, is_pushed)
  proof if stays(@before, @stack, at) {
    keeping_matches_words(self, was.words, at, is_pushed)
  } else {
    copying_matches_words(self, was.words, now.words, at, place, limit, is_pushed)
  }

  prove @after_save(at, place, is_pushed).matches_pending(now.pending, now.depth)
  @after_save(at, place, now.depth > was.depth)
}

pub spec fn Progress.keeps_cursor(self, was: Progress) -> Bool {
  @current == was.current
    and @place_of(@current) == was.place_of(@current)
    and @updated == was.updated
}

// The next field of the current object has been updated, which has left the heap with `words`.
pub spec fn Progress.updating(self, field: Int, end: Int, was: Stored, words: [u64]) -> Progress {
  opaque

  require @matches(was.words, was.starts, was.pending, was.depth),
    field < end,
    @matches_cursor(field, end)
  require @next_reference() == null or @is_saved(position(@next_reference()))
  require words.size == was.words.size,
    words.get(field) is some(value) and value == @forwarded(@next_reference())
  require every word in 0..words.size { word == field or words.get(word) == was.words.get(word) }
  claim result == Progress { ..self, updated: result.updated }
  claim result.matches(words, was.starts, was.pending, was.depth)
    and result.matches_cursor(field + 1, end)

  proof updating_is_consistent(self)
  proof updating_matches_words(self, was.words, field, end, words[field])
  prove words == was.words.with_item_at(field, words[field])
  prove @after_update().matches_starts(was.starts)
  prove @after_update().matches_pending(was.pending, was.depth)

  @after_update()
}

// The current object is done, and the one at the top of the stack takes its place.
pub spec fn Progress.popping(
  self,
  words: [u64],
  starts: [u64],
  pending: [Size],
  depth: Int,
) -> Progress {
  opaque
  spec object = pending[depth - 1]

  require @matches(words, starts, pending, depth), depth > 0, not @needs_scan(@current)

  claim result == Progress { ..self, waiting: result.waiting, current: result.current }
  claim result.matches(words, starts, pending, depth - 1)
  claim depth <= pending.size
    and object < words.size
    and result.matches_cursor(object + 1, object + 1 + header.reference_count(words[object]))

  Progress { ..self, waiting: @waiting[..depth - 1], current: @waiting[depth - 1] }
}

// The collector goes on to a longer start of the stack.
pub spec fn Progress.tracing(self, count: Int, stored: Stored) -> Progress {
  opaque

  require @matches(stored.words, stored.starts, stored.pending, stored.depth)
  require 0 <= count <= @stack.size and @traced.is_prefix_of(@strong + @stack[..count])
  claim result == Progress { ..self, traced: @strong + @stack[..count] }
  claim result.matches(stored.words, stored.starts, stored.pending, stored.depth)

  proof reach.reaches_no_less(@before, @traced, @strong + @stack[..count])

  Progress { ..self, traced: @strong + @stack[..count] }
}

// Words that may be handed out are room for a copy.
pub proof fn free_words_are_room(
  now: Progress,
  stored: Stored,
  pages: Pages,
  first: Int,
  end: Int,
) {
  require now.matches(stored.words, stored.starts, stored.pending, stored.depth),
    now.matches_pages(pages)
  require first >= 0, every word in first..end { pages.is_free(word) }
  claim now.has_room(first, end)

  used_is_not_free(pages)
}

// The heap may grow during a collection.
pub proof fn survives_growth(
  now: Progress,
  was: Memory,
  memory: Memory,
  pending: [Size],
  depth: Int,
) {
  require now.matches(was.words, was.starts, pending, depth),
    now.matches_crossings(was),
    memory.extends(was)
  claim now.matches(memory.words, memory.starts, pending, depth) and now.matches_crossings(memory)
}

// One object's crossings can't overwrite another's, since the two don't overlap.
pub proof fn saving_matches_crossings(
  was: Progress,
  now: Progress,
  at: Int,
  old_memory: Memory,
  memory: Memory,
  pending: [Size],
  depth: Int,
) {
  require now.matches(memory.words, memory.starts, pending, depth),
    was.matches_crossings(old_memory)
  require identical(now.before, was.before),
    0 <= at < was.places.size,
    not was.is_saved(at),
    now.is_saved(at)
  require now.places == was.places.with_item_at(at, now.place_of(at))
  require memory.starts.size == old_memory.starts.size
  require records_crossings(
    memory.crossings,
    old_memory.crossings,
    now.place_of(at),
    now.place_of(at) + now.size_of(at),
  )
  claim now.matches_crossings(memory)
}
