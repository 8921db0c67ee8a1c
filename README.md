# mostlycopy
This package is a garbage collector for an interpreter or another runtime that's written in Stet. It's for a runtime that knows the layout of its heap objects, but can't tell numbers from references on its stack.

It follows Bartlett's mostly copying method. A stack word that lands inside an object might be a reference, so the collector *holds* that object's pages in place. It copies the other live objects end to end into fresh pages, and frees the rest. Each collection reports how much space each such word held back.

It's proved that a collection keeps exactly the objects that you can reach, with their contents, and never moves one that a stack word lands in. The heap's size and speed are only tested, and so is that a valid call never panics. [The full list](#whats-proved-and-whats-tested) is near the end.

## A first program
A runtime's main job is to allocate objects, and to collect when a collection is due. **The heap never collects by itself,** so you ask `should_collect`, and then give your stack to `collect`.

Start in this folder. These commands make a program beside it, and add the package to that program.

```sh
package=$PWD
stet new ../first-heap tool empty
cd ../first-heap
stet add "$package" local/mostlycopy
```

Replace src/main.stet with this code. It makes a million objects, and keeps a thousand of them in a list.

```stet
import local/mostlycopy { Heap, Layout, null }

const cell_layout = Layout { references: 1, numbers: 1 }

fn main() {
  // The stack has a plain number and the head of a list. The heap isn't told which is which.
  var heap = Heap.new(), stack: List<u64> = [7, null], collections = 0
  for item in 1..=1_000_000 {
    // Collect when it's due, at a point where every address that's still needed is on the stack.
    if heap.should_collect() {
      heap.collect(stack)
      collections += 1
    }

    cell = heap.allocate(cell_layout)
    heap.set_number(cell, 0, u64(item))

    // One cell in a thousand joins the list, and the rest are garbage.
    if item % 1000 == 0 {
      heap.set_reference(cell, 0, stack[1])
      stack[1] = cell
    }
  }

  var next = stack[1], total = u64(0)
  while next != null {
    total += heap.number(next, 0)
    next = heap.reference(next, 0)
  }

  Console.print("The list adds up to {total}, after {collections} collections.")
  Console.print("The cells came to 24 MB, and the heap has {heap.reserved_bytes()} bytes.")
}
```

Then build it and run it.

```sh
stet build
tmp/main
```

The program prints:

```text
The list adds up to 500500000, after 22 collections.
The cells came to 24 MB, and the heap has 1125376 bytes.
```

For a larger example, demo/main.stet is a small stack machine. In the package's folder, build it with `stet build demo/main.stet -o tmp/demo`, and run `tmp/demo`.

## What every runtime has to do
- **Give `collect` every word that may be a reference,** including registers, and any globals that aren't [handles](#handles). An address that's kept anywhere else is stale afterward. Using it panics, or reaches another object that has taken its place.
- **Make sure that a stack word lands inside the object that it's meant to keep.** The address just past an object's end doesn't count, so a loop that has only its end pointer loses its object.
- **Use an address or a handle only with the heap that it came from.** Another heap may panic, or may take it for one of its own. So releasing a handle on the wrong heap can end one of that heap's handles, and free its target.

## The calls
An object has *references*, which the collector follows, and *numbers*, which it never looks at. A `Layout` says how many it has of each, and each count has to be less than 2^31. An object takes 8 bytes for its header and 8 for each field. A page is 512 bytes, and an object may cross pages.

| Call | What it does |
|-|-|
| `Heap.new(min_budget_bytes = 1 << 20)` | Makes an empty heap, which grows as it needs to. |
| `allocate(layout)` | Returns a new object's address, which is a `u64`. Its references are `null`, and its numbers are 0. This never collects. |
| `give_back(object)` | Offers an object that you have no use for, and returns whether the heap took it back. |
| `reference(object, i)`, `set_reference(object, i, target)` | Read and write a reference, which is `null` or the address of an object's first byte. |
| `number(object, i)`, `set_number(object, i, value)` | Read and write a word that the collector never looks at. |
| `layout(object)` | Says how many references and numbers an object has. |
| `find(word)` | Returns the object that a word lands in, if any. Every byte of it counts, and the one just past its end doesn't. |
| `should_collect()` | Is true once you've allocated as much as the last collection kept plus 8 bytes for each of its stack words and unreleased handles, and at least `min_budget_bytes`. The handles that it cleared itself don't count. |
| `collect(stack)` | Frees what the stack and the strong handles can't reach, and returns a `Report`. |
| `used_bytes()`, `reserved_bytes()` | Return the space that's taken, and the size of the whole heap. Neither counts handles, or what a collection takes outside the heap. |

A method that takes an object, or a target that isn't `null`, panics if no object starts at that address. It also panics if the object has no such field, or if a handle has been released. Those are checked on every call.

## How much memory to plan for
**The estimate.** If you collect when it's due or sooner, and release cleared handles before the next collection, then however long you run, plan for a heap of at most:

```text
3 × (budget + 2 × kept + largest) + words × largest + 32 KB
```

| Term | The most that this ever is |
|-|-|
| kept | `used_bytes()` just after a collection, which is the held pages and the copies of the other live objects |
| budget | *kept* plus 8 bytes for each stack word and each handle, or `min_budget_bytes` if that's more. Every word of the stack counts, even a plain number. A handle doesn't count in the collection that clears it. |
| largest | The size of an object, even one that's given back. If you make several between two calls of `should_collect`, it's their total. |
| words | The number of stack words that hold pages in one collection |

The estimate is a ceiling, and it's tested but not proved. The sum in brackets is what can be in use at once, since a collection needs room for the copies beside the originals. Many runs take no more than that. The rest is for free pages that lie between kept ones, in runs too short for a large object. **A word that holds one page can cut off nearly as much as your largest object,** and the report doesn't count that. Copies can cut off pages too, even with nothing on the stack. The heap keeps its freed pages for reuse, and never shrinks.

**Outside the heap.** Neither the estimate nor `reserved_bytes` counts the memory below, so add it to your plan. The heap's tables take 13 bytes for each page, and the table of handles takes about 50 bytes for each of the most that it has had at once. A collection takes more. These are measured from the process's peak, with 1 to 10 million of each:

| A collection takes | For each |
|-|-|
| About 88 bytes | Stack word that lands in an object, even if they all land in one. So 10 million take 880 MB. A plain number takes nothing. |
| Up to about 200 bytes in all | Such word that holds a page of its own, with free pages on both sides |
| 8 to 10 bytes | Survivor that has references and is waiting to be scanned, as all the cells of an array do at once. So copying an array of 10 million such cells takes about 95 MB beyond the heap. A chain takes next to nothing. |
| 8 to 12 bytes | Strong handle that isn't `null` |
| 16 to 33 bytes | Weak handle that it clears |

The report keeps its rows and its cleared handles until you drop it. The heap keeps its list of free runs, and its room for waiting survivors.

## The report
`collect` returns a report, which you can print to see what each stack word cost.

```stet
import local/mostlycopy { Heap, Layout }

fn main() {
  var heap = Heap.new()
  owner = heap.allocate(Layout { references: 1 })
  array = heap.allocate(Layout { numbers: 1000 })
  heap.set_reference(owner, 0, array)
  heap.set_number(array, 999, 42)

  // The second word points into the middle of the owner, which stays. The array moves,
  // so `array` is stale afterward.
  stack: List<u64> = [7, owner + 8]
  Console.print("{heap.collect(stack)}")
  Console.print("{heap.number(heap.reference(owner, 0), 999)}")
}
```
```text
  slot  word                  held      wasted        live   held back
     1  0x5a0000000008         512         496       8,024       8,520
8,024 bytes live (8,008 copied), 512 held (496 wasted)
42
```

`report.words` has a row for each stack word that landed in an object, with its `slot`, `word` and `object`. Space that several words share is charged to the first of them.

| In a row | Meaning |
|-|-|
| `held_bytes` | The pages that the word held in place |
| `wasted_bytes` | The part of those pages that has no live object |
| `live_bytes` | The objects that it reaches and no strong handle does, whether they stayed or were copied |
| `held_back_bytes()` | Live plus wasted |

The report's own `held_bytes()`, `wasted_bytes()`, `live_bytes()` and `copied_bytes()` are the totals. `report.handle_bytes` is the size of all the objects that strong handles reach. No word is charged for those, but the live and copied totals cover them. `report.cleared` lists the weak handles that this collection cleared, in the order in which they were made.

Printing a report lists the costliest word first. A column widens to fit its widest entry. If `handle_bytes` isn't 0, a line such as `8,024 bytes kept by handles` comes just above the totals.

## Handles
A `Handle` refers to an object from outside the heap, and stays right across collections. It holds no page, so its target is copied like one that a field reaches. A *strong* handle keeps its target alive, which suits a global. A *weak* one keeps nothing alive, which suits a symbol table, or a file to close. The collection that frees its target clears it to `null`, and lists it.

```stet
import local/mostlycopy { Handle, Heap, Layout }

fn main() {
  var heap = Heap.new(), files = Map<Handle, Text>()
  log = heap.allocate(Layout { numbers: 1 })
  scratch = heap.allocate(Layout { numbers: 1 })
  heap.set_number(log, 0, 42)
  global = heap.strong_handle(log)
  files[heap.weak_handle(log)] = "log.txt"
  files[heap.weak_handle(scratch)] = "scratch.txt"

  for handle in heap.collect([]).cleared {
    if files.swap_remove(handle) is some(name) { Console.print("closing {name}") }
    heap.release(handle)
  }

  Console.print("{heap.number(heap.target(global), 0)}")
}
```
```text
closing scratch.txt
42
```

| Call | What it does |
|-|-|
| `strong_handle(target)`, `weak_handle(target)` | Make a handle. A target is `null` or the address of an object's first byte. |
| `target(handle)` | Returns the target's present address. Read it again after a collection. |
| `set_target(handle, target)` | Sets another target, even if the handle was cleared. |
| `release(handle)` | Ends the handle, and every copy of it. |

**Release each cleared handle before the next collection,** as the example does, unless you give it another target. One that you leave keeps its place in the table of handles, and takes time in every collection. From the next collection on, it also adds 8 bytes to what's allocated before one is due. So if you never release them, the table and the heap both grow without end.

None of these calls collects or moves an object, and each takes constant time on average. A handle can be copied, compared with `==` and used as a map's key. No two that one heap has made are equal, and using a released one always panics.

## Giving an object back
A buffer for a read that returned nothing needn't wait for a collection, or bring one nearer.

```stet
import local/mostlycopy { Heap, Layout }

fn main() {
  var heap = Heap.new()
  buffer = heap.allocate(Layout { numbers: 8191 })
  if heap.give_back(buffer) { Console.print("{heap.used_bytes()} bytes in use") }
}
```
```text
0 bytes in use
```

The heap takes an object back if both of these hold. Otherwise nothing changes, and the object is left for a collection.
- It's the *newest*: the last that was allocated, with no collection since. Taking it back doesn't make the one before it the newest.
- No handle, strong or weak, and no field of another object refers to it now, even a dead object's. So overwrite those fields and release those handles first.

An object that's taken back is gone. **The heap can't see your stack, so drop the address yourself.** Using it panics until another object takes its place, as the next one does if it has the same layout and there's no collection between. From then on the address means that other object, so a second offer of it can free an object that you need.

The used bytes go back to exactly what they were, and later objects go where they would have gone if it had never been made. The reserved bytes don't change. An offer never collects, and takes about as long as an allocation.

## Where objects go
Objects go end to end until one doesn't fit in the rest of its run of free pages. That one goes to the lowest run that has room, and leaves a gap that's smaller than both itself and a page. If it had to pass over 4 KB of free pages in a row, the rest of its last page is left empty too.

**So nearly half of the copies' space can be gaps,** if held pages have cut the free ones into short runs. When every second page is held, 1,000 objects of 264 bytes can each take a page, which is 512,000 bytes for 264,000. The report doesn't count those gaps as wasted, but `used_bytes` counts them.

## Measured speed
test/interpreter.stet is an interpreter's run of 100 million allocations, which writes and reads every field and keeps 100 MB alive. It takes 12 s, of which 2.6 s is its 65 collections, and peaks at 306 MB. The times below are from test/large.stet. All are from one core of a busy x86-64 machine, and about halve when it's quiet.

| Job | Time for each |
|-|-|
| Allocating 50 million short-lived pairs, with their collections | 5 ns |
| Copying a chain of 10 million cells | 9 ns, or 27 ns while the heap grows |
| Copying a million small objects that refer to each other at random | 86 ns |
| Checking a word, in an object of 2 fields or of 20 million | 4 to 5 ns |
| Collecting for 250,000 stack words that each hold one page and copy another | 530 ns |
| Collecting for 3 million handles to scattered objects, of which a third are cleared | 60 ns |
| Allocating a 4 KB buffer above 250,000 runs of free pages, and giving it back | 350 ns |

Storing the newest object in a field has to read that field first, for the sake of `give_back`. A loop that does nothing but store it at random places in an array takes up to 40% longer for that.

The package has been run only on x86-64, and not on ARM, in Wasm or in JavaScript. An object with the most fields of one kind (16 GB) has been tried, but not one with the most of both.

## What's proved, and what's tested
**The types ensure** that `collect` can only read the stack, so it never changes a word of it.

**These rules are proved** for any heap, handles and stack. Their claims are in mostlycopy.stet, except for the last, which is in heap/memory.stet.
- `find` returns the object that a word lands in, and nothing only if there is none. It never panics.
- `allocate` makes a blank object and changes no other. A field gives back what was last put in it, and a write changes only that field.
- Objects never overlap, and no reference or handle dangles.
- `give_back` says yes exactly when the object is the newest and no handle or other object refers to it. If it says no, nothing has changed.
- If it says yes, the object is gone, no word lands in it, and its space is marked free. No other object changes or becomes the newest. The reserved bytes are the same, and the used bytes are exactly what they were before the object was made. A collection is still due at the same number of used bytes.
- An object survives a collection if the stack or a strong handle could reach it, and not otherwise. So a weak handle keeps nothing alive. Nor does a dead object, even on a held page, and no later word can find it.
- A survivor keeps its layout and its numbers, and each of its references follows its target. So two references to one object still agree, and two objects never become one.
- A handle gives back the target that it was last given, until a collection or its release. Making, setting or releasing one changes no other handle and no object. A new handle equals none that the heap made before.
- After a collection, each handle has its target's new address, or `null` if the target was freed, which a strong one's never is. The report lists exactly the handles whose targets it freed, once each and oldest first.
- An object that a word lands in never moves, and nor does a live one that's wholly on held pages. Every other live object is copied to pages that had no object.
- Copies are packed tightly, though only this much of that is proved. Each copy starts a page or follows another copy, and every gap but the last is smaller than the largest copy. After a collection, the space in use is at most the held pages, plus twice the size of the copies, plus one page.
- The report has a row for each word that lands in an object, in the stack's order. Its held, wasted and live bytes are exactly those of the pages that the word was the first to hold, and the objects that it was the first to reach and no strong handle reaches.
- `handle_bytes` is exactly what the strong handles reach. With the rows' live bytes, it adds up to the size of the survivors.
- The check on an object's address passes each object's first byte, and no other address.

**The proofs stop there.** They're about calls that return. That a valid call does return, and doesn't panic at one of the guards that remain or loop forever, is only tested. They say nothing of time, or of how large `reserved_bytes` grows.

**These rules are only tested,** with examples and against a plain model (tests/model.tests).
- Copies leave a gap only where "Where objects go" says that they do. With objects of mixed sizes, the proofs alone would let up to half of the copies' space be gaps.
- The heap stays within the estimate. tests/estimate.tests checks it on drawn runs that mix objects of 16 bytes to 256 KB with deep stacks, handles and offers, and on runs that are made to cut off pages.
- The pages that a collection frees are used again. tests/growth.tests checks the heap's size under a stack that keeps growing, and that weak handles on garbage don't change it.
- After an object is taken back, the next of its layout gets its address. Later objects and collections are as in a heap that never made it (tests/give_back.tests).
- `used_bytes`, `reserved_bytes` and `should_collect` give exactly the answers that are described above.
- The report's totals, `held_back_bytes` and the printed table are right. The table's columns are checked with drawn entries (heap/report.tests).
- A released handle's memory is used again (heap/handles.tests).
- An object goes to the free pages that "Where objects go" names. tests/same.tests makes the same calls on a plain version of the heap that has no short cuts, and expects the same answers, down to each address.

**Constant time is only tested,** by test/constant_time.stet, which fails if one of these takes over three times as long as it does in a tiny heap:
- Checking a word, in an object of 16 million fields or among 4 million objects.
- A collection's work for each stack word, with an object of 1,000 pages or after 4 million handles were released.
- Making, setting, reading and releasing a handle, among a million others.
- An offer, among millions of objects or fields, or a million handles.

## Changing the package
Run `stet prove` for the proofs, and `stet test --scripts` for the tests and the programs in test/. One of those, test/readme.sh, follows "A first program" just as it's written above.

A line that begins with `proof`, `prove`, `spec` or `invariant`, or that sets `done`, isn't compiled, and `stet doc FILE --code` prints a file without its proofs. These files in heap/ have nothing else:

| File | What it defines |
|-|-|
| objects.stet | The objects in a heap, and when its tables and references are sound |
| reach.stet | What the stack and the strong handles reach, and which pages the stack holds |
| progress.stet | What's true partway through a collection, and why each step keeps it so |
| outcome.stet | What that means once the collection has finished |
| packing.stet, charges.stet | Tight packing, and a right report |

Put no `proved require` on a `pub` function, or every program that imports the package has to prove it again. test/importer.sh checks that, and that such a program gets no warning.
