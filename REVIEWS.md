# Reviews

## 2027-01-07, at 8a0a267
I found one bug, which costs memory. I found no lost or changed object, wrong report, or panic on a valid call.

### Bug: a word can cut off far more than 4 KB, so the heap outgrows README.md's estimate
**Input.** A runtime makes small objects and keeps a few on its stack, and then works with 64 KB buffers.
```stet
var heap = Heap.new(64 << 20), stack = List<u64>()
for n in 1..=4_194_304 {
  cell = heap.allocate(Layout { numbers: 1 })
  if n % 4096 == 0 { stack.push(cell) }
}
heap.collect(stack)
while not heap.should_collect() { _ = heap.allocate(Layout { numbers: 8191 }) }
heap.collect(stack)
Console.print("{heap.reserved_bytes()}")
```
**Right answer.** At most about 74 million. README.md's "Space and time" says to expect four times the live data and held pages (16,384 and 524,288 bytes), plus the budget, a few of the largest objects, and "up to 4 KB" for each of the 1,024 words.

**What it did.** It printed 134,217,728, and prints 67,108,864 if no cell is pushed. So each word cost 64 KB, while its row in the report says 512 bytes held back. With the default budget and 65,536 cells, 16 words take the heap from 1 MB to 2 MB. It repeats: with objects of 16 bytes, 1 KB, 64 KB and 4 MB in turn, and every 64th kept, each size added a whole budget, and the heap reached 256 MB for 3 MB live on 34 MB of held pages. (That run has so many words that it's within the estimate.)

### For the owner to decide
These are all as documented or settled, and I saw each of them.
- **Giving buffers back can still bring a collection much nearer.** Run the first half of the input above with the default budget and 65,536 cells. Then repeat: make a 16-byte cell, make a 64 KB buffer, and give the buffer back. A collection is due after 2,761 cells, against 65,536 with no buffers, since the gaps in front of the buffers stay in use. The ticket allows those gaps.
- **A second offer of one address can free another object.** Make A, give it back, make B with the same layout, and offer A again: the answer is yes, and B is gone. Any stale address reaches the object that took its place.
- **A handle from another heap can free an object.** If two heaps each have one strong handle, releasing the first's on the second ends the second's, and its next collection frees the target.
- **A word just past an object's end doesn't keep it,** so a runtime that has only a loop's end pointer loses its object.
- **The open question in NOTES.md:** an offer is declined while a field or a handle refers to the object. That loses nothing, and I'd keep it.

### What I tried
All of it was from a separate program that imports the package.
- README.md's three examples, and the demo.
- 8 million random steps against a model of my own, with sizes around 1, 8 and 64 pages, stacks of up to 500 words, both kinds of handle, 1.6 million offers and 70,000 collections. It checked contents, rows, cleared handles, used bytes, each offer's answer and gap, and that the next object gets the same address.
- 1,500 random recursions with growing buffers, for the heap's size. The worst was 1.35 times README.md's estimate.
- An object of 2^31 - 1 references (16 GB): found by its last byte, given back, made again and held through a collection. One with that many numbers as well doesn't fit in this machine's memory.
- Twelve misuses, such as stale, unaligned and far addresses, bad indexes and released handles. Each panics with the right message.
- A million roots in three orders, an array of 20 million references, 4 million cleared handles, and a million small collections in a large heap. Each took time in proportion to its size.
- The commit before `give_back` against this one. The interpreter has the same checksum and time. A loop that only stores the newest object at random places in an array takes up to 40% longer.
