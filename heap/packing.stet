// What it means for copies to be packed tightly. None of this is compiled.
//
// These take a Progress's `before` and `places`, since no other part of it matters here.

import ./memory { Memory }

spec fn is_copy(places: [Int], at: Int) -> Bool {
  places.get(at) is some(place) and place >= 0 and place != at
}

spec fn end_of_copy(before: Memory, places: [Int], at: Int) -> Int {
  (places.get(at) else 0) + before.end_of(at) - at
}

// A position is at the start of a page, or just after a copy.
spec fn has_no_gap_before(before: Memory, places: [Int], place: Int) -> Bool {
  place % 64 == 0 or any at in 0..places.size {
    is_copy(places, at) and end_of_copy(before, places, at) == place
  }
}

// A page ends or a copy starts at a position, or some copy is too large for the rest of the page.
spec fn has_little_gap_after(before: Memory, places: [Int], place: Int) -> Bool {
  place % 64 == 0 or any at in 0..places.size {
    is_copy(places, at) and (places[at] == place or before.end_of(at) - at > 64 - place % 64)
  }
}

// Those hold on the two sides of each copy, except after the latest, which ends at `next`.
pub spec fn is_packed(before: Memory, places: [Int], next: Int) -> Bool {
  opaque

  has_no_gap_before(before, places, next) and every at in 0..places.size {
    end = end_of_copy(before, places, at)
    if is_copy(places, at) {
      has_no_gap_before(before, places, places[at])
        and (end == next or has_little_gap_after(before, places, end))
    }
  }
}

// Only an object of this many words may leave the rest of its last page empty, with no run open.
pub spec fn is_over_eight_pages(size: Int) -> Bool { size > 8 * 64 }

// An object's size, with the gap that it may leave before it, and after it if it's over 8 pages.
pub spec fn with_gaps(size: Int) -> Int {
  size + min(size, 64) + if is_over_eight_pages(size) { 64 } else { 0 }
}

// The most words that the copies may take. In `is_packed`, one large copy excuses any number of
// gaps, but here each excuses only its own.
pub spec fn room_for_copies(before: Memory, places: [Int]) -> Int {
  opaque

  range_list(0, places.size).sum(at => if places[at] >= 0 and places[at] != at {
    with_gaps(before.end_of(at) - at)
  } else {
    0
  })
}

pub proof fn saving_adds_room(before: Memory, places: [Int], at: Int, place: Int) {
  require 0 <= at < places.size, places[at] < 0, place >= 0
  claim room_for_copies(before, places.with_item_at(at, place))
    == room_for_copies(before, places)
      + if place == at { 0 } else { with_gaps(before.end_of(at) - at) }
}

// Saving an object keeps `is_packed` true if it stays, or goes at `next`, or starts a page because
// it's too large for the rest of this one. One of over 8 pages may leave no run open.
pub proof fn saving_packs(
  before: Memory,
  places: [Int],
  at: Int,
  place: Int,
  next: Int,
  new_next: Int,
) {
  spec size = before.end_of(at) - at

  require is_packed(before, places, next),
    0 <= at < places.size,
    places[at] < 0,
    next >= 0,
    place >= 0
  require if place == at {
    new_next == next
  } else {
    (new_next == place + size or new_next == 0 and is_over_eight_pages(size))
      and (place == next or place % 64 == 0 and (next % 64 == 0 or size > 64 - next % 64))
  }

  claim is_packed(before, places.with_item_at(at, place), new_next)
}
