# Notes

## Open questions
- **May a key be refused below capacity?** A one-byte reference can name at most 256 slots for a key, and no entry may move, so all of a key's slots can be taken while the table has room elsewhere. The spec doesn't say what happens then. Here `put` fails with `:crowded`, and tables are sized to make that very unlikely.
- **How dense is "dense"?** The spec gives no figure. Entries that come and go need more slack than those that are put in once, so the caller chooses: 83% of the slots by default, or 94%.

## Rules that must always hold
1. An entry keeps its slot until it's removed, so its handle and its one-byte reference go on finding it.
2. A handle to a removed entry is rejected for ever, even after another key takes its slot.
3. A back bucket is used only when the key's front bucket is full at insertion, and then it's the emptier of the two. The overflow area is used only when those are full too.
4. A key finds the value that was last put under it, until it's removed.
5. A one-byte reference never finds another key's entry.
6. A table never holds more than its capacity, and a refused `put` changes nothing.
7. The occupancy figures are the true counts for each level.

## Other rules
- A one-byte reference isn't checked as a handle is. If its key is removed and put back, it finds the new entry if that has the same slot, and otherwise nothing.
- A reference's byte is always below 160. Larger ones find nothing.
- When a key's two back buckets have equal room, it goes in the first.
- A slot is retired once it has used up its handles, which takes nearly 2^43 removals in a table of a million entries. It then counts as full, and leaves the occupancy figures.
- A table of capacity 0 is allowed, and refuses every key. Even that one has 160 slots.
