# Reviews

## 2027-01-08, at f7b3236

One bug. Nothing that I tried broke SPEC.md's three rules.

### Bug: a cache that evicts each twentieth of its entries in turn is refused keys below capacity

```stet
var cache = Table<Int, Int>.new(10_000, seed: 1), key = 0
for round in 0..200 {
  while cache.size < 10_000 {
    cache.put(key, key)
    key += 1
  }

  // Drop the first 500 entries, next time the second 500, and so on, as a clock's hand would.
  var step = -1
  cache.retain((_, _) => {
    step += 1
    step / 500 != round % 20
  })
}
```

**The right answer:** every `put` succeeds. The table has the default packing, which is for "entries that come and go", its keys are plain counts, and the caller never looks at a level. README.md says "that a full table can go on replacing entries that are chosen by the order of `each` or `retain`", and this is none of its known causes of `:crowded`. NOTES.md allows the refusal once a key's slots are taken, but ordinary use shouldn't get there.

**What it did:** in round 127, `put(73302, 73302)` fails with `:crowded` at size 9,802, with front 8419/10688, back 1319/1344, overflow 64/64.

- It happened under all of seeds 1 to 20, at capacities of 10,000 and 100,000. With a million and seed 1, it comes in round 67, at size 976,830.
- Choosing the same entries by `each` and `remove_at` fails at the same key.
- Sweeping in 19 or 21 parts fails too, and so does sweeping backward in 20 (at 100,000). No other count from 8 to 69 did in 1,500 rounds, nor did a table of 1,000.
- Dropping a random twentieth instead had no refusal in 2,000 rounds, at 10,000, 100,000 or a million.

### For the owner to decide

These gaps follow from what README.md or NOTES.md says, so I don't count them as bugs. But each could hurt a user.

1. **After going back to a save, a newer handle can find another key's entry.** With capacity 50 and seed 1, put Ann, save, remove Ann, and put Cy. Load the save and put "k35". Cy's handle now finds k35, as it did for 46 of the 1,000 keys that I tried. A program that stores handles elsewhere, and crashes before its next save, would meet this. Ann's handle is good again too.
2. **Tables with the same seed, capacity and packing mix up their handles.** With capacity 50 and one entry in each, it happened for 28 of 1,000 keys.
3. **A save doesn't record its types.** A `Table<Text, Int>` with the value 3 loads as a table of `Decimal(2)`, with 0.03. Likewise 1 loads as `true`, and 65 as `'A'`.
4. **A value's `upgrade` is skipped unless its own line says `is_saved = true`,** which the record in README.md's example doesn't. A price of 3 dollars, whose version 2 is in cents, loaded as 3 and not 300. Stet refuses to build that only if the type isn't inside another saved type too.
5. **Forged saves.** One of 52 bytes stops the program for lack of memory, if `max_capacity` is 2^56. Another, with every slot retired, loads as an empty table of capacity 50 that refuses a key as `:crowded`.
6. **Turnover in a full `:fill_once` table.** With a million Int keys and seed 1, replacing the oldest first was refused after 102,175. That's a tenth, where README.md says that a seventh can be enough.

### What else I tried, from programs that import the package

- About 80 patterns of Int, Text, pair, array and List keys, in full `:fill_once` tables of 272 to 2 million entries. None was refused.
- Other turnover: 90 fixed runs of `retain`'s order, every nth entry, and keeping only the latest keys of each fill. None was refused, and bench/turnover.stet at ten million is as README.md says.
- More than 2^32 puts and removals in one table, with saves and loads on both sides of that count, and then `clear`. No stale handle was accepted.
- Saving optional, empty, Map, Set, float and 20 MB values, and recursive ones at every depth up to the limit. All read back. Saving ten million entries took the memory that README.md says.
- Releasing importers that have claims of their own and other types of key and value, writing to `occupancy` from outside (it doesn't compile), README.md's two programs, and the demo.

I didn't try again the float in a key that can stop an importer's release, or someone who watches where keys land. The owner has settled both.
