# Notes

## Open questions
None.

## Rules that must always hold
Emptying a table counts as removing each of its entries.

1. An entry keeps its slot until it's removed, so its handle and its one-byte reference go on finding it.
2. In its own table, a handle to a removed entry is rejected for ever, even after another key takes its slot.
3. A handle from a table with another seed, capacity or packing never reads, changes or removes an entry, short of the odds that eight random bytes would. That goes for neighboring seeds and capacities too.
4. A key finds the value that was last put under it. Once it's removed, it finds nothing until it's put again.
5. A one-byte reference never finds another key's entry.
6. A back bucket is used only when the key's front bucket is full at insertion, and then it's the emptier of the two. The overflow area is used only when those are full too.
7. A table never holds more than its capacity, and a refused `put` changes nothing in it.
8. The size and each level's occupancy figures are the true counts.
9. Emptying a table changes no other table, not even a copy of it.
10. A visit or a filter that runs to its end comes to every entry just once.
11. Evicting entries by their place in the order of a visit doesn't crowd a table with the default packing, even if that place moves from round to round.
12. A loaded table answers every series of calls as the saved one would have. So every handle and one-byte reference finds just what it did, and rule 2 covers the entries that were removed before the save.
13. Whatever the bytes, a load gives a refusal or a table that keeps all these rules from then on. It never panics, loops for ever, or takes memory out of proportion to the bytes and the caller's limit.
14. A save that any version of the package wrote loads in every later one. So the hash, the layout and the making of handles are part of the format.
15. A save that succeeds is never refused for the depth of its keys or values. If one is nested too deeply to be read back, `save` fails with `TooDeep`.

## Other rules
- A reference's byte is always below 160. Larger ones find nothing.
- A slot is retired when the entry that had its last handle is removed. It then counts as full, and leaves the occupancy figures.
- A key that isn't equal to itself, such as one that holds a NaN, is a new key each time that it's put. No lookup by key finds it.
- A table of capacity 0 is allowed, and refuses every key. Even that one has 160 slots.
- Any handle can be a key or be written as bytes, even if its table's values can't.
- The same calls give the same bytes in a save.
- If keys hash differently now, a save still loads so long as each key is in one of its own slots, and no two are equal. That's usual in a table with one front bucket.
- A load doesn't ask how an entry came to be in the back or the overflow area. Rule 6 covers the keys that are put afterward.
- The owner requires README.md to keep two warnings: that someone who watches where keys land can crowd a table, and that a float in a key can fail an importer's proof.
