# Reviews

## 2027-01-08, at f7b3236

One bug. Nothing that I tried broke SPEC.md's three rules.

### Bug: a cache that evicts each twentieth of its entries in turn is refused keys below capacity

```stet
var cache = Table<Int, Int>.new(10_000, seed: 1), key = 0
for round in 0..200 {
  while cache.size < 10_000 {
    cache.put(key, key)
    key += 1
  }

  // Drop the first 500 entries, next time the second 500, and so on, as a clock's hand would.
  var step = -1
  cache.retain((_, _) => {
    step += 1
    step / 500 != round % 20
  })
}
```

**The right answer:** every `put` succeeds. The table has the default packing, which is for "entries that come and go", its keys are plain counts, and the caller never looks at a level. README.md says "that a full table can go on replacing entries that are chosen by the order of `each` or `retain`", and this is none of its known causes of `:crowded`. NOTES.md allows the refusal once a key's slots are taken, but ordinary use shouldn't get there.

**What it did:** in round 127, `put(73302, 73302)` fails with `:crowded` at size 9,802, with front 8419/10688, back 1319/1344, overflow 64/64.

- It happened under all of seeds 1 to 20, at capacities of 10,000 and 100,000. With a million and seed 1, it comes in round 67, at size 976,830.
- Choosing the same entries by `each` and `remove_at` fails at the same key.
- Sweeping in 19 or 21 parts fails too, and so does sweeping backward in 20 (at 100,000). No other count from 8 to 69 did in 1,500 rounds, nor did a table of 1,000.
- Dropping a random twentieth instead had no refusal in 2,000 rounds, at 10,000, 100,000 or a million.

### For the owner to decide

These gaps follow from what README.md or NOTES.md says, so I don't count them as bugs. But each could hurt a user.

1. **After going back to a save, a newer handle can find another key's entry.** With capacity 50 and seed 1, put Ann, save, remove Ann, and put Cy. Load the save and put "k35". Cy's handle now finds k35, as it did for 46 of the 1,000 keys that I tried. A program that stores handles elsewhere, and crashes before its next save, would meet this. Ann's handle is good again too.
2. **Tables with the same seed, capacity and packing mix up their handles.** With capacity 50 and one entry in each, it happened for 28 of 1,000 keys.
3. **A save doesn't record its types.** A `Table<Text, Int>` with the value 3 loads as a table of `Decimal(2)`, with 0.03. Likewise 1 loads as `true`, and 65 as `'A'`.
4. **A value's `upgrade` is skipped unless its own line says `is_saved = true`,** which the record in README.md's example doesn't. A price of 3 dollars, whose version 2 is in cents, loaded as 3 and not 300. Stet refuses to build that only if the type isn't inside another saved type too.
5. **Forged saves.** One of 52 bytes stops the program for lack of memory, if `max_capacity` is 2^56. Another, with every slot retired, loads as an empty table of capacity 50 that refuses a key as `:crowded`.
6. **Turnover in a full `:fill_once` table.** With a million Int keys and seed 1, replacing the oldest first was refused after 102,175. That's a tenth, where README.md says that a seventh can be enough.

### What else I tried, from programs that import the package

- About 80 patterns of Int, Text, pair, array and List keys, in full `:fill_once` tables of 272 to 2 million entries. None was refused.
- Other turnover: 90 fixed runs of `retain`'s order, every nth entry, and keeping only the latest keys of each fill. None was refused, and bench/turnover.stet at ten million is as README.md says.
- More than 2^32 puts and removals in one table, with saves and loads on both sides of that count, and then `clear`. No stale handle was accepted.
- Saving optional, empty, Map, Set, float and 20 MB values, and recursive ones at every depth up to the limit. All read back. Saving ten million entries took the memory that README.md says.
- Releasing importers that have claims of their own and other types of key and value, writing to `occupancy` from outside (it doesn't compile), README.md's two programs, and the demo.

I didn't try again the float in a key that can stop an importer's release, or someone who watches where keys land. The owner has settled both.

## 2027-01-08, a second review, at 6890a82

One more bug, which few programs would meet. Nothing that I tried broke SPEC.md's three rules. The code hasn't changed, so the bug above is still open.

### Bug: a table with a deeply nested JSON value saves, and then none of it can be loaded

```stet
import bytes { Bytes }
import json
import local/iceberg { Table }

data Doc is Bytes { body: json.Tree }

fn main() {
  var docs = Table<Text, Doc>.new(50, seed: 1)
  docs.put("plain", Doc { body: json.parse("[1]").tree() })

  // This is as deep as `json.parse` goes by default. The program keeps it inside a list.
  sent = json.parse("[".repeat(100) + "]".repeat(100)).tree()
  docs.put("deep", Doc { body: :list([sent]) })

  saved = docs.save()
  Console.print("saved {saved.size} bytes")
  Console.print("loaded {Table<Text, Doc>.load(saved, max_capacity: 50).size} entries")
}
```

**The right answer:** `save` fails with `TooDeep`, or else the save loads. NOTES.md says "A save fails with `TooDeep` if a key or a value is nested too deeply to be read back", and README.md says that such a value "makes `save` fail".

**What it did:** it printed "saved 292 bytes", and then `load` failed with `:does_not_fit`. So a program that writes this save over its last one can't get any entry back, not even "plain". `stet check` gives no warning.

- With `repeat(99)`, both entries load. Trees of 102, 200, 256, 257 and 300 levels fail as this one does, and a `json.RawJson` loads at all of those depths.
- `stet doc BYTES` warns of this limit of a `json.Tree`, but this package's promise makes no exception for it.

### For the owner to decide

The documents allow these, so I don't count them as bugs. But each could hurt a user.

1. **A change to a key's type that Stet allows can stop old saves from loading.** README.md sends users to `stet doc SCHEMAS` for how a type may change. I gave a key record a field with a default, and added it to the hash. Separately, I put a new case in the middle of a variant that's hashed as `Int(@kind)`. Each time `stet check` passed, and the old save was refused as `:does_not_fit`. So is a fresh save, if a key hashes a skipped field that isn't at its default. No call gets the entries out of such a save.
2. **`handle_by` silently misses a List key.** In a `Table<List<Int>, Int>`, after `put([1, 2], 1)`, `has([1, 2])` is true but `handle_by([1, 2], key => key == [1, 2])` is none. The literal is an array there, and hashes differently. A Str misses a `List<u8>` key too.
3. **Using a table as a work list takes quadratic time.** Stopping `each` at its first entry, removing that and repeating took 1.9 seconds to empty 100,000 entries, and 210 seconds for a million. Listing the million handles first and then removing them took 0.02. README.md doesn't warn of it.
4. **A stale one-byte reference is likely to find its key's next entry.** In a table with no other keys, put Ann, 51, take her reference, remove her, and put Ann, 23. The old reference found 23 under all of 1,000 seeds. NOTES.md and the comment on `follow` allow that, but README.md doesn't mention it.
5. **A refused `put` destroys a value that can't be copied.** Its cleanup ran at once, so the caller can't make room and try again with it. README.md doesn't mention this either.
6. **Two tables with the same seed and capacity are enough for `:crowded`.** README.md warns of gathering from "many tables". I reused one batch table through `clear`, and put its first 10 entries in a second table each time. With capacity 10,000 and seed 1, the second refused a key at size 1,604. With a seed of its own, it filled.

### What else I tried

- The package's 127 tests as JavaScript, as Wasm and optimized. All passed.
- A save of 4.4 GB, which read back, and a `:fill_once` table of 400 million keys, which never used the overflow area.
- Upgrading a saved record that holds a handle to its own type, and widening a key's integer. The links and the keys held.
- Wide recursive values, 120 deep. Records of up to 128 KB loaded. One of 512 KB ran out of stack when it was loaded in a task, which the build warns of.
- Passing a table its own keys and values, tables inside tables, and a Frozen table. The answers were right, and the times grew about in step with the size.
- Cleanups on replacing, writing in place, refusing, removing, `retain` and dropping the table. Each ran once.
- Eight tasks that shared one table through a port, for 400,000 puts and removals. No handle found a wrong entry.
- Changing a key through `key_at`, and changing a table from inside its own `each`. Neither compiles.
- More turnover, at capacities of 1,200 and 100,000: heavy-tailed lifetimes, evicting by a score with many ties, replacing entries one at a time in the order of `each` or of their one-byte references, and 300 million replacements of the oldest. None was refused.
