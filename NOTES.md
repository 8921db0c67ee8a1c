# Notes

## Rules that must always hold
1. A collection never changes a word of my stack.
2. If a stack word lands anywhere inside an object, that object and its pages stay where they are.
3. Whatever I could reach before a collection, from the stack or a strong handle, is still there afterward, with the same contents. All references and handles to one object still agree.
4. A dead object keeps nothing alive, even if it shares a held page, and no later word brings it back.
5. Every live object that isn't wholly on pages that stack words hold is copied to fresh pages, and packed tightly. A handle holds no page.
6. Checking a word takes constant time, however large the heap or the object is.
7. The report charges each held page to exactly one word. It charges each surviving byte once: to the strong handles if they reach it, and otherwise to one word.
8. A weak handle keeps nothing alive, and is cleared and listed by just the collection that frees its target.
9. No two handles that one heap has made are equal, and a released one never works again.
10. No reference field or handle ever dangles.
11. An object that's taken back is gone, and its space can be allocated again at once. It leaves no bytes in use, and brings no collection nearer.
12. An offer that's declined changes nothing.
13. If I collect when it's due, and release cleared handles before the next collection, the heap stays within README.md's estimate, however long I run.
14. Every row of a printed report lines up with its heading.

## Other rules
- An object that crosses pages holds all of them, wherever in it the word lands.
- A word that lands in a gap, a free page or a collected object holds nothing, and has no row in the report.
- Addresses start at 0x5a00_0000_0000, so that everyday numbers don't land in the heap.
- An offer is declined while a field of another object refers to the object, even if that other object is dead.
- An object's references to itself don't stop it from being taken back, and nor do references or handles that no longer refer to it.
- A handle from another heap needn't be refused: the heap panics, or takes it for one of its own.
