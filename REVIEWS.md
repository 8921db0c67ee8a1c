# Reviews

## 2027-01-07, at f4dd2fc
A second review, of what the one below didn't try. I found one more bug, which also costs memory, and this one has no limit. I found no lost or changed object, wrong report, or panic on a valid call.

### Bug: with weak handles to short-lived objects, the heap grows without end
**Input.** A runtime watches each object by three weak handles, and releases the cleared ones at once, as README.md's example does. Nothing ever survives.
```stet
var heap = Heap.new()
for _ in 0..30_000_000 {
  object = heap.allocate(Layout { numbers: 1 })
  for _ in 0..3 { _ = heap.weak_handle(object) }
  if heap.should_collect() {
    for handle in heap.collect([]).cleared { heap.release(handle) }
  }
}
Console.print("{heap.reserved_bytes()}")
```
**Right answer.** About 1,048,576, however long it runs. README.md's "Space and time" says to expect three or four times the live data and held pages, which are 0, plus the budget and a few objects.

**What it did.** It printed 136,052,736, and the process took 1.6 GB. After 90 million objects, which is 10 seconds, it took 5.4 GB.

One handle for each object can be enough, if anything else is alive. These runs had 100 million objects, beside 1 MB that strong handles kept, so README.md's estimate is at most 5.3 MB:

| Each object | Its weak handles | Heap | Process |
|-|-|-|-|
| 16 bytes | 1 | 4.2 MB, and steady | 18 MB |
| 16 bytes | 2, as for a symbol table and a file to close | 59 MB, and growing | 490 MB |
| 8 bytes, with no fields | 1 | 42 MB, and 130 MB after a billion objects | 354 MB, and then 1 GB |

`should_collect` does follow its own rule here, which the ticket on handles gave: each handle that's unreleased at a collection counts as a stack word. So that rule and the estimate disagree, and a fix may need the owner. If the runtime collects a second time after it releases the handles, the first input prints 1,048,576.

### For the owner to decide
- **A collection takes memory that neither README.md nor `reserved_bytes` counts.** It's about 88 bytes for each stack word that lands in an object. With 10 million words (80 MB) that all land in one 16-byte object, the process took 960 MB, while 32 KB were reserved. Copying an array of 10 million cells that have references took about 95 MB beyond the heap.
- **README.md's estimate leaves out the stack's size.** Under a stack of 10 million plain numbers, with nothing alive, the heap reaches 80 MB. That's the rule for `should_collect`, and it doesn't grow further.
- **Nearly half of the copies' space really can be gaps,** as README.md's rule for gaps allows, though SPEC.md says "tightly". Make 2,000 objects of 512 bytes with every second one on the stack, and a chain of 1,000 objects of 264 bytes behind a strong handle. Collect twice. The chain's 264,000 bytes then take 512,000, and the report shows 0 wasted.

### What I tried
All of it was from a separate program that imports the package.
- Long runs that follow `should_collect`, with weak handles, deep stacks, a vector that doubles, and a buffer that grows and is given back. I measured the process as well as `reserved_bytes`.
- A search through 32,000 runs of mixed sizes, lifetimes and offers, with strong handles and no stack, for the largest heap. The worst was 1.02 times README.md's estimate, and each survivor kept its last number.
- The same 600,000 random steps in a plain build, with `--dev`, `--min` and `--no-avx512`, and in a release. They had numbers that look like forwarding addresses, and stack words near 2^64. A digest of the addresses, offers, handles and printed reports was the same in all five.
- In those runs, a copy of a heap that goes on apart from the original, and 24 heaps in tasks at the same time. The answers were the same.
- Seven shapes at 1 and 10 million items, in plain and development builds, including a printed report of a million rows. Time grew about in proportion.
- Least budgets of 0, 1, 7, 8, 9 and 2^56 - 1, and the report of an empty heap.

I didn't run it on ARM, in Wasm or in JavaScript.

## 2027-01-07, at 8a0a267
I found one bug, which costs memory. I found no lost or changed object, wrong report, or panic on a valid call.

### Bug: a word can cut off far more than 4 KB, so the heap outgrows README.md's estimate
**Input.** A runtime makes small objects and keeps a few on its stack, and then works with 64 KB buffers.
```stet
var heap = Heap.new(64 << 20), stack = List<u64>()
for n in 1..=4_194_304 {
  cell = heap.allocate(Layout { numbers: 1 })
  if n % 4096 == 0 { stack.push(cell) }
}
heap.collect(stack)
while not heap.should_collect() { _ = heap.allocate(Layout { numbers: 8191 }) }
heap.collect(stack)
Console.print("{heap.reserved_bytes()}")
```
**Right answer.** At most about 74 million. README.md's "Space and time" says to expect four times the live data and held pages (16,384 and 524,288 bytes), plus the budget, a few of the largest objects, and "up to 4 KB" for each of the 1,024 words.

**What it did.** It printed 134,217,728, and prints 67,108,864 if no cell is pushed. So each word cost 64 KB, while its row in the report says 512 bytes held back. With the default budget and 65,536 cells, 16 words take the heap from 1 MB to 2 MB. It repeats: with objects of 16 bytes, 1 KB, 64 KB and 4 MB in turn, and every 64th kept, each size added a whole budget, and the heap reached 256 MB for 3 MB live on 34 MB of held pages. (That run has so many words that it's within the estimate.)

### For the owner to decide
These are all as documented or settled, and I saw each of them.
- **Giving buffers back can still bring a collection much nearer.** Run the first half of the input above with the default budget and 65,536 cells. Then repeat: make a 16-byte cell, make a 64 KB buffer, and give the buffer back. A collection is due after 2,761 cells, against 65,536 with no buffers, since the gaps in front of the buffers stay in use. The ticket allows those gaps.
- **A second offer of one address can free another object.** Make A, give it back, make B with the same layout, and offer A again: the answer is yes, and B is gone. Any stale address reaches the object that took its place.
- **A handle from another heap can free an object.** If two heaps each have one strong handle, releasing the first's on the second ends the second's, and its next collection frees the target.
- **A word just past an object's end doesn't keep it,** so a runtime that has only a loop's end pointer loses its object.
- **The open question in NOTES.md:** an offer is declined while a field or a handle refers to the object. That loses nothing, and I'd keep it.

### What I tried
All of it was from a separate program that imports the package.
- README.md's three examples, and the demo.
- 8 million random steps against a model of my own, with sizes around 1, 8 and 64 pages, stacks of up to 500 words, both kinds of handle, 1.6 million offers and 70,000 collections. It checked contents, rows, cleared handles, used bytes, each offer's answer and gap, and that the next object gets the same address.
- 1,500 random recursions with growing buffers, for the heap's size. The worst was 1.35 times README.md's estimate.
- An object of 2^31 - 1 references (16 GB): found by its last byte, given back, made again and held through a collection. One with that many numbers as well doesn't fit in this machine's memory.
- Twelve misuses, such as stale, unaligned and far addresses, bad indexes and released handles. Each panics with the right message.
- A million roots in three orders, an array of 20 million references, 4 million cleared handles, and a million small collections in a large heap. Each took time in proportion to its size.
- The commit before `give_back` against this one. The interpreter has the same checksum and time. A loop that only stores the newest object at random places in an array takes up to 40% longer.
