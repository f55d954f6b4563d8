# Notes

## Open questions
None.

## Rules that must always hold
1. An entry keeps its slot until it's removed, so its handle and its one-byte reference go on finding it.
2. In its own table, a handle to a removed entry is rejected for ever, even after another key takes its slot. Emptying a table removes all of its entries.
3. A back bucket is used only when the key's front bucket is full at insertion, and then it's the emptier of the two. The overflow area is used only when those are full too.
4. A key finds the value that was last put under it, until it's removed.
5. A one-byte reference never finds another key's entry.
6. A table never holds more than its capacity, and a refused `put` changes nothing.
7. The occupancy figures are the true counts for each level.
8. A handle from a table with another seed, capacity or packing never reads, changes or removes an entry, short of the odds that eight random bytes would. That goes for neighboring seeds and capacities too.
9. A loaded table answers every series of calls as the saved one would have. Every handle and one-byte reference finds just what it did, and a handle whose entry was removed before the save is rejected for ever.
10. Whatever the bytes, a load gives a refusal or a table that keeps all these rules from then on. It never panics, loops for ever, or takes memory out of proportion to the bytes and the caller's limit.
11. A save that any version of the package wrote loads in every later one. So the hash, the layout and the making of handles are part of the format.
12. Once a table is emptied, no key is found in it until that key is put again, and its size and occupancy figures are the true counts.
13. Emptying a table changes no other table, not even a copy of it.
14. A visit or a filter that runs to its end comes to every entry just once. Evicting entries by their place in its order doesn't crowd a table with the default packing, even if that place moves from round to round.
15. A save that succeeds is never refused for the depth of its keys or values. If one is nested too deeply to be read back, `save` fails with `TooDeep`.

## Other rules
- The owner has settled that a key may be refused as `:crowded` below capacity, when all of its slots are taken or retired.
- The owner has settled that the two densities, 83% and 94%, are right.
- The owner has settled that the table needn't stand up to someone who watches where keys land. README.md has to keep its warning of that, and its warning about a float in a key.
- Any handle can be a key or a part of one, whatever its table holds. Two handles are the same key just when they're equal, and handles and pairs of them spread over the buckets as well as other keys do.
- A one-byte reference isn't checked as a handle is. If its key is removed and put back, it finds the new entry if that has the same slot, and otherwise nothing.
- A reference's byte is always below 160. Larger ones find nothing.
- When a key's two back buckets have equal room, it goes in the first.
- A slot is retired once it has used up its handles, which takes nearly 2^43 removals in a table of a million entries. It then counts as full, and leaves the occupancy figures.
- An emptied table is like a new one only so far as rule 2 allows. It gives out other handles than a new one would, and its saves still list each slot that has ever held an entry. A retired slot stays retired, and emptying retires one whose entry had its last handle.
- A refused `put` drops the key and the value that it took, even a value that can't be copied.
- A key that isn't equal to itself, such as one that holds a NaN, is a new key each time that it's put. No lookup by key finds it.
- A table of capacity 0 is allowed, and refuses every key. Even that one has 160 slots.
- A load is refused for the first of these that applies: damaged, too large for the caller's limit, and doesn't fit. So a save of an unknown version can still be damaged or too large. A change to any one byte is damage, and a load that's too large allocates no slots.
- A save takes at most 1,000 bytes, 16 for each slot that has ever held an entry, and what its keys and values take when each is written alone. It holds no removed key or value, and the same calls give the same bytes.
- If keys hash differently now, a save still loads so long as each key is in one of its own slots, and no two are equal. That's usual in a table with one front bucket.
- A load doesn't ask how an entry came to be in the back or the overflow area. Rule 3 covers the keys that are put afterward.
- Any handle can be written as bytes, even if its table's values can't.
