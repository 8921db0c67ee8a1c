# Notes

## Open questions
- **Does an object that only fields reach move, if it lies on a held page?** The spec says both that the page stays and that such objects are copied. As in Bartlett's method, it stays with its page. If any part of it is on a page that isn't held, it's copied.
- **Who is charged when several words hold back the same space?** The first of them on the stack, so that the report's rows add up to its totals. Clearing that word may just move the charge to a later one.
- **Is "space held back" the pages that were held, or the objects that were kept alive?** The report gives both.
- **May a large copy leave the rest of its last page empty?** The spec says that copies are tight, and nothing of the heap's size. One of over 4 KB does, if it passed over 4 KB of free pages in a row, since otherwise the heap can grow without end. A lower limit would give a smaller heap and looser copies.
- **Should a word just past an object's end keep it?** It doesn't, since the spec says "inside". But the spec also says that no object a word "might point at" moves, and a runtime whose only reference is a loop's end pointer loses its object. Counting that word would also keep the object before each one that's pointed at.
- **Should a stale address, or one from another heap, always be refused?** It reads and writes whatever object now starts there, and every heap has the same addresses. Refusing it would take a tag in each address and each object.

## Rules that must always hold
1. A collection never changes a word of my stack.
2. If a stack word lands anywhere inside an object, that object and its pages stay where they are.
3. Whatever I could reach before a collection is still there afterward, with the same contents, and two references to one object still agree.
4. A dead object keeps nothing alive, even if it shares a held page, and no later word brings it back.
5. Every other live object is copied to fresh pages, and packed tightly.
6. Checking a word takes constant time, however large the heap or the object is.
7. The report charges each held page and each surviving byte to exactly one word.

## Other rules
- An object that crosses pages holds all of them, wherever in it the word lands.
- A word that lands in a gap, a free page or a collected object holds nothing, and has no row in the report.
- Addresses start at 0x5a00_0000_0000, so that everyday numbers don't land in the heap.
