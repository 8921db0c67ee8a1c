// The heap with no short cuts and no packed tables. Unlike the model, it chooses where each object
// goes, so it has an exact answer for every call.

import ../mostlycopy { Address, DoubtfulWord, Handle, Layout, Report }

const base: Address = 0x5a00_0000_0000

fn address_of(at: Size) -> Address { base + 8 * u64(at) }

fn position_of(address: Address) -> Size { Int((address - base) / 8) }

type Object { references: List<Address>, numbers: List<u64> }

fn Object.size(self) -> Size { 1 + @references.size + @numbers.size }

fn pages_of(at: Size, size: Size) -> List<Int> {
  List.filled_by((at + size).ceil_div(64) - at / 64, index => at / 64 + index)
}

// A run of free pages.
type Hole { first: Int, page_count: Int }

type PlainPages {
  // The pages in use, apart from the open run's.
  closed: Set<Int> = Set(),
  holes: List<Hole> = [],

  // Every page from here up is free.
  top: Size = 0,

  // The open run, in words. These are all 0 if there's none.
  start: Size = 0,
  next: Size = 0,
  limit: Size = 0,
}

fn PlainPages.used_bytes(self) -> Int { 512 * @closed.size + 8 * (@next - @start) }

// Keeps the open run if it has room, or else opens the lowest hole that fits, or raises the top.
fn PlainPages.make_room(edit self, size: Size) {
  if size <= @limit - @next { return }

  needed = size.ceil_div(64)
  if @holes.filter(hole => hole.page_count >= needed).min_by(hole => hole.first) is some(lowest) {
    @holes.retain(hole => hole != lowest)
    @close()
    (@start, @next) = (64 * lowest.first, 64 * lowest.first)
    @limit = 64 * (lowest.first + lowest.page_count)
    return
  }

  if @limit != 64 * @top {
    @close()
    (@start, @next) = (64 * @top, 64 * @top)
  }

  @top += max(needed, 64)
  @limit = 64 * @top
}

// Returns the position of the open run's next words. No run stays open above a hole of 8 pages.
fn PlainPages.take_words(edit self, size: Size) -> Size {
  at = @next
  @next += size
  if @holes.any(hole => hole.page_count >= 8 and 64 * hole.first < at) { @close() }
  at
}

fn PlainPages.close(edit self) {
  spare = @next.ceil_div(64)
  for page in @start / 64..spare { @closed.add(page) }
  if @limit == 64 * @top {
    @top = spare
  } else if spare < @limit / 64 {
    @holes.push(Hole { first: spare, page_count: @limit / 64 - spare })
  }

  (@start, @next, @limit) = (0, 0, 0)
}

// Frees every page that isn't closed.
fn PlainPages.free_the_rest(edit self) {
  @holes.clear()
  @top = 0
  for page in @closed.keys().sorted() {
    if page > @top { @holes.push(Hole { first: @top, page_count: page - @top }) }
    @top = page + 1
  }
}

pub data PlainHandle { is_strong: Bool, target: Address }

pub type PlainHeap {
  min_budget_bytes: Size,
  due_at_bytes: Int,

  // Each object, by the position of its first word.
  objects: Map<Size, Object> = Map(),
  newest: Newest? = none,

  // The unreleased handles, in the order in which they're traced, and all that were ever made.
  pub handles: Map<Handle, PlainHandle> = Map(),
  made: List<Handle> = [],

  pages: PlainPages = PlainPages {},

  // The highest that the pages' top has been.
  peak: Size = 0,
}

// The last object that was allocated, and a copy of the pages from just before.
type Newest { address: Address, pages_before: PlainPages }

pub fn PlainHeap.new(min_budget_bytes: Size) -> PlainHeap {
  PlainHeap { min_budget_bytes, due_at_bytes: min_budget_bytes }
}

pub fn PlainHeap.used_bytes(self) -> Int { @pages.used_bytes() }

pub fn PlainHeap.reserved_bytes(self) -> Int { 512 * @peak }

pub fn PlainHeap.should_collect(self) -> Bool { @used_bytes() >= @due_at_bytes }

pub fn PlainHeap.addresses(self) -> List<Address> { @objects.map((at, _) => address_of(at)) }

pub fn PlainHeap.find(self, word: u64) -> Address? {
  for at, object in @objects {
    if address_of(at) <= word < address_of(at + object.size()) { return address_of(at) }
  }

  none
}

fn PlainHeap.object(self, address: Address) -> edit Object {
  @objects.get(position_of(address)) else panic("there's no such object")
}

pub fn PlainHeap.references(self, object: Address) -> edit [Address] { @object(object).references }

pub fn PlainHeap.numbers(self, object: Address) -> edit [u64] { @object(object).numbers }

pub fn PlainHeap.allocate(edit self, layout: Layout) -> Address {
  pages_before = @pages
  address = @place(Object {
    references: List.filled(layout.references, 0),
    numbers: List.filled(layout.numbers, 0),
  })

  @newest = Newest { address, pages_before }
  address
}

pub fn PlainHeap.give_back(edit self, address: Address) -> Bool {
  at = position_of(address)
  newest = @newest else return false
  if address != newest.address
      or @handles.any((_, entry) => entry.target == address)
      or @objects.any((other, object) => other != at and object.references.has(address)) {
    return false
  }

  @pages = newest.pages_before
  @objects.swap_remove(at)
  @newest = none
  true
}

// Only a real heap can make a Handle, so this is given one.
pub fn PlainHeap.add_handle(edit self, handle: Handle, entry: PlainHandle) {
  @handles[handle] = entry
  @made.push(handle)
}

fn PlainHeap.place(edit self, take object: Object) -> Address {
  @pages.make_room(object.size())
  @peak = max(@peak, @pages.top)
  at = @pages.take_words(object.size())
  @objects[at] = object
  address_of(at)
}

type Collection {
  old_objects: Map<Size, Object>,
  held: Set<Int> = Set(),
  new_addresses: Map<Address, Address> = Map(),

  // The survivors whose references haven't been updated. The last of them is scanned first.
  pending: List<Address> = [],
  saved_bytes: Size = 0,
}

fn PlainHeap.save(edit self, edit collection: Collection, address: Address) -> Address {
  if collection.new_addresses.get(address) is some(saved) { return saved }

  at = position_of(address)
  object = collection.old_objects.get(at) else panic("a reference dangles")
  collection.saved_bytes += 8 * object.size()
  var saved = address
  if pages_of(at, object.size()).all(page => collection.held.has(page)) {
    @objects[at] = object
  } else {
    saved = @place(object)
  }

  collection.new_addresses[address] = saved
  collection.pending.push(saved)
  saved
}

// Returns the size of the objects that this root was the first to reach.
fn PlainHeap.trace(edit self, edit collection: Collection, root: Address) -> Size {
  collection.saved_bytes = 0
  _ = @save(edit collection, root)
  while collection.pending.pop() is some(object) {
    for index, target in copy @references(object) {
      if target == 0 { continue }
      saved = @save(edit collection, target)
      @references(object)[index] = saved
    }
  }

  collection.saved_bytes
}

pub fn PlainHeap.collect(edit self, stack: [u64]) -> Report {
  var collection = Collection { old_objects: @objects }
  var roots = List<(Size, Address, List<Int>)>()
  for slot, word in stack {
    root = @find(word) else continue
    pages = pages_of(position_of(root), @object(root).size())
    roots.push((slot, root, pages.filter(page => not collection.held.has(page))))
    collection.held.extend(pages)
  }

  @pages.close()
  @pages.closed.clear()
  @objects.clear()
  @newest = none
  var handle_bytes = 0, live_bytes = List<Size>()
  for entry in @handles.values() {
    if entry.is_strong and entry.target != 0 {
      handle_bytes += @trace(edit collection, entry.target)
    }
  }

  for (_, root, _) in roots { live_bytes.push(@trace(edit collection, root)) }
  @pages.close()
  @pages.closed.add_all(collection.held)
  @pages.free_the_rest()

  cleared = @update_handles(collection)
  counted = @handles.count((handle, _) => not cleared.has(handle))
  @due_at_bytes = @used_bytes() + max(@min_budget_bytes, @used_bytes() + 8 * (stack.size + counted))
  words = List.filled_by(roots.size, index => {
    (slot, object, pages) = roots[index]
    DoubtfulWord {
      slot,
      word: stack[slot],
      object,
      held_bytes: 512 * pages.size,
      wasted_bytes: pages.sum(page => 512 - 8 * @occupied_words(page)),
      live_bytes: live_bytes[index],
    }
  })

  Report { words, handle_bytes, cleared }
}

// Returns the handles that it cleared.
fn PlainHeap.update_handles(edit self, collection: Collection) -> List<Handle> {
  var cleared = List<Handle>()
  for handle in @made {
    edit entry = @handles.get(handle) else continue
    if entry.target == 0 { continue }
    entry.target = collection.new_addresses.get(entry.target) else 0
    if entry.target == 0 { cleared.push(handle) }
  }

  cleared
}

fn PlainHeap.occupied_words(self, page: Int) -> Int {
  var total = 0
  for at, object in @objects {
    total += max(0, min(at + object.size(), 64 * page + 64) - max(at, 64 * page))
  }

  total
}
