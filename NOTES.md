# Notes

## Rules that must always hold
1. A collection never changes a word of my stack.
2. If a stack word lands anywhere inside an object, that object and all of its pages stay where they are. A handle holds no page.
3. Whatever I could reach before a collection, from the stack or a strong handle, is still there afterward with the same contents, and nothing else is. So a weak handle keeps nothing alive. Nor does a dead object, even on a held page, and no later word brings it back. All references and handles to one object still agree, and none ever dangles.
4. Every live object that isn't wholly on held pages is copied to fresh pages, and packed tightly.
5. Checking a word takes constant time, however large the heap or the object is.
6. The report charges each held page to exactly one word. It charges each surviving byte once: to the strong handles if they reach it, and otherwise to one word.
7. Every row of a printed report lines up with its heading.
8. A weak handle is cleared and listed by just the collection that frees its target.
9. No two handles that one heap has made are equal, and a released one never works again.
10. An offer is taken just when its object is the newest, and no handle or field of another object refers to it now. A dead object's fields count, and the object's own don't. An object that's taken back is gone: its space can be allocated again at once, it leaves no bytes in use, and it brings no collection nearer. An offer that's declined changes nothing.
11. If I collect when it's due, and release cleared handles before the next collection, the heap stays within README.md's estimate, however long I run.

## Other rules
- A word that lands in a gap, a free page or a collected object holds nothing, and has no row in the report.
- Addresses start at 0x5a00_0000_0000, so that everyday numbers don't land in the heap.
