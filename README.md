# mostlycopy
A garbage collector for a runtime that knows the layout of its heap objects, but can't tell numbers from references on its stack. It follows Bartlett's mostly copying method. A stack word that lands inside an object holds that object's pages in place, and the other live objects are copied end to end into fresh pages. Each collection reports how much space each such word held back.

## Using it
Add the package with `stet add DIR local/mostlycopy`, where DIR is this folder.

```stet
import local/mostlycopy { Heap, Layout }

fn main() {
  var heap = Heap.new()
  owner = heap.allocate(Layout { references: 1 })
  array = heap.allocate(Layout { numbers: 1000 })
  heap.set_reference(owner, 0, array)
  heap.set_number(array, 999, 42)

  // The second word points into the middle of the owner, which stays. The array moves.
  stack: List<u64> = [7, owner + 8]
  Console.print("{heap.collect(stack)}")
  Console.print("{heap.number(heap.reference(owner, 0), 999)}")
}
```
```text
  slot  word                  held      wasted        live   held back
     1  0x5a0000000008         512         496       8,024       8,520
8,024 bytes live (8,008 copied), 512 held (496 wasted)
42
```

**Give `collect` every word that may be a reference,** including registers and globals. An address that's kept anywhere else, as `array` is above, is stale afterward. Using it panics, or reaches another object that has taken its place. Use an address only with the heap that it came from.

| Call | What it does |
|-|-|
| `Heap.new(min_budget_bytes = 1 << 20)` | Makes an empty heap, which grows as it needs to. |
| `allocate(layout)` | Returns a new object's address, which is a `u64`. Its references are `null`, and its numbers are 0. This never collects. |
| `reference(object, i)`, `set_reference(object, i, target)` | Read and write a reference, which is `null` or the address of an object's first byte. |
| `number(object, i)`, `set_number(object, i, value)` | Read and write a word that the collector never looks at. |
| `layout(object)` | Says how many references and numbers an object has. |
| `find(word)` | Returns the object that a word lands in, if any. Every byte of it counts, and the one just past its end doesn't. |
| `should_collect()` | Is true once you've allocated as much as the last collection kept plus the size of its stack, and at least `min_budget_bytes`. |
| `collect(stack)` | Frees what the stack can't reach, and returns a `Report`. |
| `used_bytes()`, `reserved_bytes()` | Return the space that's taken, and the size of the whole heap. |

demo/main.stet is a small stack machine to start from. Build it with `stet build demo/main.stet -o tmp/demo`, and run `tmp/demo`.

## The report
`report.words` has a row for each stack word that landed in an object, with its `slot`, `word` and `object`. Space that several words share is charged to the first of them.

| In a row | Meaning |
|-|-|
| `held_bytes` | The pages that the word held in place |
| `wasted_bytes` | The part of those pages that has no live object |
| `live_bytes` | The objects that it kept alive, whether they stayed or were copied |
| `held_back_bytes()` | Live plus wasted |

The report's own `held_bytes()`, `wasted_bytes()`, `live_bytes()` and `copied_bytes()` are the totals. Printing it lists the costliest word first.

## Space and time
A page is 512 bytes. An object takes 8 bytes for its header and 8 for each field, has fewer than 2^31 fields of each kind, and may cross pages. Copies leave a gap only where the next one doesn't fit in the rest of a run of free pages, and the gap is smaller than both that object and a page.

A collection needs room for the copies beside the originals, so expect a heap of three or four times its live data. It keeps its freed pages for reuse, and never shrinks.

test/interpreter.stet is an interpreter's run of 100 million allocations, which writes and reads every field and keeps 100 MB alive. It takes 12 s, of which 2.6 s is its 65 collections, and peaks at 306 MB. The times below are from test/large.stet. All are from one core of a busy x86-64 machine, and about halve when it's quiet.

| Job | Time for each |
|-|-|
| Allocating 50 million short-lived pairs, with their collections | 4 ns |
| Copying a chain of 10 million cells | 9 ns, or 27 ns while the heap grows |
| Copying a million small objects that refer to each other at random | 86 ns |
| Checking a word, in an object of 2 fields or of 20 million | 4 to 5 ns |
| Collecting for 250,000 stack words that each hold one page and copy another | 530 ns |

## What's proved, and what's tested
**By the types:** `collect` can only read the stack, so it never changes a word of it.

**Proved:**
- Provided that the heap's tables are sound, checking a word finds the object that it lands in, and finds nothing only if there is none. That allocating and collecting keep the tables sound is only tested.
- A header gives back the layout that was put in it. The mark that replaces it when its object is copied gives back the copy's address, and neither is ever mistaken for the other.

**Only tested,** with examples and against a plain model (tests/model.tests):
- An object that a word lands in never moves, and nor does a live one that's wholly on held pages. Every other live object is copied tightly to fresh pages.
- Reachable objects keep their contents, and two references to one object agree.
- A dead object on a held page keeps nothing alive, and no later word can find it.
- The report's figures are exact.

The short cuts for speed are only tested too. tests/same.tests makes the same calls on a plain version of the heap that has none, and expects the same answers, down to each address.

**Timed:** checking a word has no loop, and takes as long in a huge object as in a tiny one.

**Checked on every call:** a method panics if no object starts at an address that it's given, or if the object has no such field.
