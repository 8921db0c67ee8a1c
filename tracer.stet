// The inner loop of a collection, which saves objects of up to a page. It leaves larger ones, and
// finding more room, to the collector, so that it makes no calls and keeps its state in registers.

import ./heap/header
import ./heap/memory {
  address_of, lookahead_words, mark_start, null, page_words, position_of, small_words, start_bit,
}
import ./heap/packing { is_packed, room_for_copies }
import ./heap/progress { Progress, Stored, reads_field, reads_object }
import ./heap/reach { lists_held_pages, stays }

// In an object with many references, this is how many fields ahead their targets are prefetched.
const lookahead_fields = 96

// How far a trace has come.
pub data Cursor {
  // The references that are left in the object that's being scanned.
  field: Size,
  end: Size,

  // How many entries of `pending` are in use.
  depth: Size,

  // Where the next copy goes.
  next: Size,

  // The size of the objects that this call left where they were.
  stayed_words: Size = 0,
}

// Scans the rest of the cursor's object, and then those in `pending`, last first. Copies may use
// the words up to `limit`. If it returns with a field left, the caller has to save that field's
// target. `done` is only for the proof, and is told of each step.
internal simd fn trace_small_objects(
  edit words: [u64],
  edit starts: [u64],
  is_held: [Bool],
  edit pending: [Size],
  limit: Size,
  from: Cursor,
  edit done: ProofOnly<Progress>,
) -> Cursor {
  require words.size == page_words * starts.size, is_held.size == starts.size
  require limit <= words.size, from.end <= words.size, from.depth <= pending.size
  proved require done.matches(words, starts, pending, from.depth)
    and done.matches_cursor(from.field, from.end)
  proved require done.has_room(from.next, limit) and from.next <= limit
  proved require is_packed(done.before, done.places, from.next)
  proved require lists_held_pages(is_held, done.before, done.stack)
  claim done.matches(words, starts, pending, result.depth)
    and done.matches_cursor(result.field, result.end)
  claim has_advanced(done, old done, from.next, result.next, limit, result.stayed_words)
  claim if result.field < result.end { done.next_reference() != null } else { result.depth == 0 }

  var field = from.field, end = from.end, depth = from.depth, next = from.next, stayed_words = 0
  loop {
    // Between two objects, everything that's stored agrees with `done`.
    invariant done.matches(words, starts, pending, depth) and done.matches_cursor(field, end)
    invariant has_advanced(done, old done, from.next, next, limit, stayed_words)

    while field < end {
      // Between two fields, everything that's stored agrees with `done`.
      invariant done.matches(words, starts, pending, depth) and done.matches_cursor(field, end)
      invariant has_advanced(done, old done, from.next, next, limit, stayed_words)

      spec was = Stored { words, starts, pending, depth }
      proof reads_field(done, words, starts, pending, depth, field, end)
      target = words[field]
      if target == null {
        done = proof_only(done.updating(field, end, was, words))
        field += 1
        continue
      }

      at = position_of(target)
      if at + small_words > words.size or depth == pending.size { break }
      proof reads_object(done, words, starts, pending, depth, at)
      first_word = words[at]
      if header.is_forwarding(first_word) {
        words[field] = header.forwarded_address(first_word)
        done = proof_only(done.updating(field, end, was, words))
        field += 1
        continue
      }

      size = header.object_words(first_word)
      var to = at
      spec old_next = next
      spec var copied_words = words
      if is_held[at / page_words] {
        if (starts[at / page_words] & start_bit(at)) != 0 {
          done = proof_only(done.updating(field, end, was, words))
          field += 1
          continue
        }

        if size > page_words or not is_held[(at + size - 1) / page_words] { break }

        // It has at most two pages, and both are held.
        prove stays(done.before, done.stack, at)
        stayed_words += size
      } else {
        // The last collection left most objects in the order in which this one visits them.
        words.prefetch(at + lookahead_words)
        words.prefetch(next + lookahead_words)
        if field + lookahead_fields < end {
          words.prefetch(position_of(words[field + lookahead_fields]))
        }

        // Its first page isn't held.
        prove not stays(done.before, done.stack, at)
        if not try_copy(edit words, at, size, next, limit) { break }
        to = next
        next += size
        words[at] = header.forwarding_to(address_of(to))
        spec copied_words = words
        words[field] = address_of(to)
      }

      mark_start(edit starts, to)
      if needs_scan(words, at, header.reference_count(first_word)) {
        pending[depth] = to
        depth += 1
      }

      proof packing.saving_packs(done.before, done.places, at, to, old_next, next)
      proof packing.saving_adds_room(done.before, done.places, at, to)
      spec saved = Stored { words: copied_words, starts, pending, depth }
      done = proof_only(done.saving(at, to, limit, was, saved))
      done = proof_only(done.updating(field, end, saved, words))
      field += 1
    }

    if field < end or depth == 0 { return Cursor { field, end, depth, next, stayed_words } }
    done = proof_only(done.popping(words, starts, pending, depth))
    depth -= 1
    object = pending[depth]
    field = object + 1
    end = field + header.reference_count(words[object])
    if end > words.size { panic("an object runs past the end of the heap") }
  }
}

// Copies an object in pieces of a fixed size, which take a few instructions each. It may write past
// the copy's end, but not past `limit`. Returns false if it's too large, or there's too little
// room.
inline fn try_copy(edit words: [u64], at: Size, size: Size, to: Size, limit: Size) -> Bool {
  require at + small_words <= words.size, limit <= words.size
  proved require to >= limit or at + size <= to or limit <= at
  claim words.size == old words.size and if not result { words == old words }
  claim if result {
    size <= page_words
      and to + size <= limit
      and (every word in at..at + size { words[to + word - at] == (old words)[word] })
      and every word in 0..words.size { to <= word < limit or words[word] == (old words)[word] }
  }

  if to + small_words > limit { return false }
  if size <= 4 {
    words.copy_items(at, to, 4)
  } else if size <= 8 {
    words.copy_items(at, to, 8)
  } else if size <= small_words {
    words.copy_items(at, to, small_words)
  } else {
    if size > page_words or to + size > limit { return false }
    last = size - 8
    for offset in 0..last by 8 { words.copy_items(at + offset, to + offset, 8) }
    words.copy_items(at + last, to + last, 8)
  }

  true
}

// Is false for a leaf that has up to two references, which saves coming back to it later.
inline fn needs_scan(words: [u64], at: Size, references: Int) -> Bool {
  require at + 2 < words.size
  claim result or every field in at + 1..at + 1 + references { words[field] == null }

  if references == 0 { return false }
  if words[at + 1] != null { return true }
  references > 2 or (references == 2 and words[at + 2] != null)
}

// The objects that have been saved since `was` are small. Their copies fill the words from `first`
// up to `next`, the others come to `stayed_words`, and there's still room up to `limit`.
spec fn has_advanced(
  done: Progress,
  was: Progress,
  first: Int,
  next: Int,
  limit: Int,
  stayed_words: Int,
) -> Bool {
  first <= next <= limit
    and done.adds_small_objects(was, first, next)
    and done.has_room(next, limit)
    and is_packed(done.before, done.places, next)
    and room_for_copies(done.before, done.places)
      >= room_for_copies(was.before, was.places) + next - first
    and done.saved_words() == was.saved_words() + next - first + stayed_words
}
