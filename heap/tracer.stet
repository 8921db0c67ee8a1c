// The inner loop of a collection, which saves objects of up to a page. It leaves larger ones, and
// finding more room, to the collector, so that it makes no calls and keeps its state in registers.

import ./header
import ./memory {
  address_of, lookahead_words, mark_start, null, page_words, position_of, small_words, start_bit,
}

// In an object with many references, this is how many fields ahead their targets are prefetched.
const lookahead_fields = 96

// How far a trace has come.
pub data Cursor {
  // The references that are left in the object that's being scanned.
  field: Size,
  end: Size,

  // How many entries of `pending` are in use.
  depth: Size,

  // Where the next copy goes.
  next: Size,

  // The size of the objects that this call left where they were.
  stayed_words: Size = 0,
}

// Scans the rest of the cursor's object, and then those in `pending`, last first. Copies may use
// the words up to `limit`. If it returns with a field left, the caller has to save that field's
// target.
pub simd fn trace_small_objects(
  edit words: [u64],
  edit starts: [u64],
  is_held: [Bool],
  edit pending: [Size],
  limit: Size,
  from: Cursor,
) -> Cursor {
  require words.size == page_words * starts.size, is_held.size == starts.size
  require limit <= words.size, from.end <= words.size, from.depth <= pending.size

  var field = from.field, end = from.end, depth = from.depth, next = from.next, stayed_words = 0
  loop {
    while field < end {
      target = words[field]
      if target == null {
        field += 1
        continue
      }

      at = position_of(target)
      if at + small_words > words.size or depth == pending.size { break }
      first_word = words[at]
      if header.is_forwarding(first_word) {
        words[field] = header.forwarded_address(first_word)
        field += 1
        continue
      }

      size = header.object_words(first_word)
      var to = at
      if is_held[at / page_words] {
        if (starts[at / page_words] & start_bit(at)) != 0 {
          field += 1
          continue
        }

        if size > page_words or not is_held[(at + size - 1) / page_words] { break }
        stayed_words += size
      } else {
        // The last collection left most objects in the order in which this one visits them.
        words.prefetch(at + lookahead_words)
        words.prefetch(next + lookahead_words)
        if field + lookahead_fields < end {
          words.prefetch(position_of(words[field + lookahead_fields]))
        }

        if not try_copy(edit words, at, size, next, limit) { break }
        to = next
        next += size
        words[at] = header.forwarding_to(address_of(to))
        words[field] = address_of(to)
      }

      mark_start(edit starts, to)
      if needs_scan(words, at, header.reference_count(first_word)) {
        pending[depth] = to
        depth += 1
      }

      field += 1
    }

    if field < end or depth == 0 { return Cursor { field, end, depth, next, stayed_words } }
    depth -= 1
    object = pending[depth]
    field = object + 1
    end = field + header.reference_count(words[object])
    if end > words.size { panic("an object runs past the end of the heap") }
  }
}

// Copies an object in pieces of a fixed size, which take a few instructions each. It may write past
// the copy's end, but not past `limit`. Returns false if it's too large, or there's too little
// room.
inline fn try_copy(edit words: [u64], at: Size, size: Size, to: Size, limit: Size) -> Bool {
  require at + small_words <= words.size, limit <= words.size

  if to + small_words > limit { return false }
  if size <= 4 {
    words.copy_items(at, to, 4)
  } else if size <= 8 {
    words.copy_items(at, to, 8)
  } else if size <= small_words {
    words.copy_items(at, to, small_words)
  } else {
    if size > page_words or to + size > limit { return false }
    last = size - 8
    for offset in 0..last by 8 { words.copy_items(at + offset, to + offset, 8) }
    words.copy_items(at + last, to + last, 8)
  }

  true
}

// Is false for a leaf that has up to two references, which saves coming back to it later.
inline fn needs_scan(words: [u64], at: Size, references: Int) -> Bool {
  require at + 2 < words.size

  if references == 0 { return false }
  if words[at + 1] != null { return true }
  references > 2 or (references == 2 and words[at + 2] != null)
}
