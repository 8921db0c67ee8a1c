// The inner loop of a collection, which copies small objects from pages that aren't held. It leaves
// every other case to the collector, so that it makes no calls and keeps its state in registers.

import ./header
import ./memory { address_of, lookahead_words, null, page_words, position_of, small_words }

// In an object with many references, this is how many fields ahead their targets are prefetched.
const lookahead_fields = 96

// How far a trace has come.
pub data Cursor {
  // The references that are left in the object that's being scanned.
  field: Size,
  end: Size,

  // How many entries of `pending` are in use.
  depth: Size,

  // Where the next copy goes.
  next: Size,
}

// Scans the rest of the cursor's object, and then those in `pending`, last first. Copies may use
// the words up to `limit`. If it returns with a field left, the caller has to save that field's
// target.
pub simd fn trace_small_objects(
  edit words: [u64],
  edit starts: [u64],
  is_held: [Bool],
  edit pending: [Size],
  limit: Size,
  from: Cursor,
) -> Cursor {
  require words.size == page_words * starts.size, is_held.size == starts.size
  require limit <= words.size, from.end <= words.size, from.depth <= pending.size

  var field = from.field, end = from.end, depth = from.depth, next = from.next
  loop {
    while field < end {
      target = words[field]
      if target == null {
        field += 1
        continue
      }

      at = position_of(target)
      if at + small_words > words.size { break }
      first_word = words[at]
      if header.is_forwarding(first_word) {
        words[field] = header.forwarded_address(first_word)
        field += 1
        continue
      }

      if is_held[at / page_words] or next + small_words > limit or depth == pending.size { break }

      // The last collection left most objects in the order in which this one visits them.
      words.prefetch(at + lookahead_words)
      words.prefetch(next + lookahead_words)
      if field + lookahead_fields < end {
        words.prefetch(position_of(words[field + lookahead_fields]))
      }

      // A copy of a fixed size needs no loop. What it writes past the object's end is free space.
      size = header.object_words(first_word)
      if size <= 4 {
        words.copy_items(at, next, 4)
      } else if size <= 8 {
        words.copy_items(at, next, 8)
      } else if size <= small_words {
        words.copy_items(at, next, small_words)
      } else {
        break
      }

      words[at] = header.forwarding_to(address_of(next))
      words[field] = address_of(next)
      starts[next / page_words] |= memory.start_bit(next)
      if needs_scan(words, at, header.reference_count(first_word)) {
        pending[depth] = next
        depth += 1
      }

      next += size
      field += 1
    }

    if field < end or depth == 0 { return Cursor { field, end, depth, next } }
    depth -= 1
    object = pending[depth]
    field = object + 1
    end = field + header.reference_count(words[object])
    if end > words.size { panic("an object runs past the end of the heap") }
  }
}

// Is false for a leaf that has up to two references, which saves coming back to it later.
inline fn needs_scan(words: [u64], at: Size, references: Int) -> Bool {
  require at + 2 < words.size

  if references == 0 { return false }
  if words[at + 1] != null { return true }
  references > 2 or (references == 2 and words[at + 2] != null)
}
