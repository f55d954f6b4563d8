# iceberg

This Stet package is a hash table whose entries never move. It's for programs that link records together. A record can refer to an entry by an eight-byte checked handle, or by one byte beside its key, and both survive any later insertion. Once an entry is removed, its handle is rejected, even if another key takes its slot.

It uses iceberg hashing. A new key goes in its front bucket of 64 slots, or else in the emptier of its two back buckets of 16, or else in an overflow area of 64 that all keys share. Capacity is fixed when the table is made.

This page covers [using it](#using-it), its [limits](#limits), its [speed and memory](#speed-and-memory), [what's proved](#whats-proved), [what's only tested](#whats-only-tested) and [working on the package](#working-on-the-package).

## Using it

Make a program, and add the package to it. The package needs no permissions.

```sh
stet new staff tool empty
cd staff
stet add PATH/TO/THIS/FOLDER local/iceberg
```

Put this in src/main.stet, and run it with `stet run`. The comment beside each print shows its output.

```stet
import local/iceberg { Handle, Table }

data Person { age: Int, boss: Handle<Person>? = none }

fn main() {
  // A random seed makes it hard to prepare keys that collide.
  var staff = Table<Text, Person>.new(1000, seed: Random.bytes(8).load_le64(0))
  ann = staff.put("Ann", Person { age: 51 })
  staff.put("Bo", Person { age: 29, boss: ann })

  if edit staff.at(ann) is some(person) { person.age += 1 }
  Console.print("{staff.get("Ann")?.age == 52}")  // true

  bo = staff.tiny_ref_of("Bo") else return
  Console.print("{staff.follow("Bo", bo)?.age == 29}")  // true

  staff.remove("Ann")
  staff.put("Ann", Person { age: 23 })  // Another Ann takes the same slot.
  Console.print("{staff.at(ann) is none}")  // true
  Console.print("{staff.occupancy}")  // front 2/1088, back 0/160, overflow 0/64
}
```

Give each table its own seed, as this one does. For a longer example, run `stet build demo/main.stet -o tmp/demo && tmp/demo` in the package's folder.

### The calls

| Call | What it does |
|-|-|
| `Table<K, V>.new(capacity, seed, packing)` | Allocates all the slots. [`packing`](#packing) is optional. |
| `put(key, value)` | Stores or replaces a value, and returns the entry's handle. It may [refuse a new key](#refused-keys) as `:full` or `:crowded`. |
| `get(key)`, `has(key)`, `remove(key)` | Work as a Map's do. |
| `handle_of(key)` | Returns a checked handle. |
| `handle_by(word, key => key == word)` | Does the same for a [stand-in](#stand-ins), such as a Str, without copying it. |
| `at(handle)`, `key_at`, `level_at`, `remove_at` | Reach an entry with no hashing, or return none if it has been removed or the handle is [another table's](#handles-and-references). |
| `tiny_ref_of(key)`, `follow(key, tiny_ref)` | Make and use a one-byte reference, which skips the search. |
| `each(visit)`, `retain(keep)` | Visit or filter all the entries, in [an order that can shift](#the-order-of-visits). |
| `clear()` | [Empties the table](#emptied-tables), so that it can be used again. |
| `save()`, `Table<K, V>.load(saved, max_capacity)` | Write a table as bytes, and [read it back](#saving-and-loading) with every link intact. |
| `size`, `capacity`, `occupancy` | Say how full it is. `occupancy.front`, `.back` and `.overflow` each have `used` and `slots`. |

`get`, `at` and `follow` let you change the value in place.

### Keys

Keys can be integers of up to 64 bits, Bools, Chars, Texts and handles, and pairs, arrays and Lists of keys. For a type of your own, list its parts:

```stet
import local/iceberg { Hashed, Hasher }

pub data Cell { sheet: Text, row: Int }

pub Cell is Hashed {
  fn hash(self, hasher: Hasher) -> Hasher { hasher.add(@sheet).add(@row) }
}
```

`Table<(Handle<Person>, Handle<Person>), Int>` is a table of links between people. Two handles are the same key just when they're equal. Removing an entry doesn't remove or disturb a key that holds its handle, and the handle of a later entry in that slot is another key.

### Packing

The packing says how many slots a table has for its capacity.

| `packing` | For | Slots in use in a large, full table |
|-|-|-|
| `:turnover` (the default) | entries that come and go | 83% |
| `:fill_once` | entries that are put in and left | 94% |

### Saving and loading

A table can be saved if Stet's `bytes` can write and read its keys and values. Handles and one-byte references can be written too: alone, in your own records, or in any table's keys and values.

```stet
import bytes { Bytes }
import io
import local/iceberg { Handle, Table }

data Person { age: Int, boss: Handle<Person>? = none }

// Without `is_saved`, a later version's `upgrade` could be skipped.
Person is Bytes { is_saved = true }

fn main() {
  var staff = Table<Text, Person>.new(1000, seed: Random.bytes(8).load_le64(0))
  ann = staff.put("Ann", Person { age: 51 })
  staff.put("Bo", Person { age: 29, boss: ann })
  io.save("staff.bin", staff.save())

  // In this run or another:
  loaded = Table<Text, Person>.load(io.read("staff.bin"), max_capacity: 10_000)
  boss = loaded.get("Bo")?.boss else return
  Console.print("{loaded.key_at(boss) == "Ann"}")  // true
}
```

This program writes a file, so it needs permission. Add this line under `limits src/main.stet` in its package.stet, or have `stet needs --fix` add it:

```text
  may edit staff.bin
```

The loaded table answers every series of calls as the saved one would have, and today's saves will load in later versions of this package. Before you rely on a save, read about [its limits](#saves), and about [changing a saved type](#changing-a-saved-type).

`load` fails with a `LoadRefusal`, which can be printed, and is the first of these that applies:

| Refusal | Why |
|-|-|
| `:damaged` | The bytes aren't a save, are cut short, have more after the end, or were changed. |
| `:too_large` | The capacity is over `max_capacity`. No slots are allocated. |
| `:does_not_fit` | The format's version is unknown, the keys or values can't be read as these types, or the keys now hash or compare so that one would be lost or be there twice. |

## Limits

### Refused keys

`put` refuses a new key as `:full` when the table is at its capacity. A refusal leaves the table as it was, but **it drops the key and the value** that you passed. So a value that can't be copied is gone, and its cleanup runs.

A key has only 160 slots to choose from, so `put` can also refuse it as `:crowded` below capacity. These are the known causes:

- Many keys hash alike.
- A nearly full `:fill_once` table has turnover. Replacing a tenth of its entries can be enough.
- You choose what to remove by its level.
- You keep gathering the first few entries of a visit into another table with the same seed and capacity. Two tables are enough for that, if you refill the first. So give each table its own seed.

bench/turnover.stet keeps full tables under four workloads, and with ten million entries none of them even reached the overflow area.

### The hash

The hash is keyed by the seed, so keys that were chosen to collide under one seed spread out under another. But it isn't cryptographic, and makes no promise against someone who can watch where their keys land, as the order of `each` and the one-byte references show. With the same capacity, packing, seed and calls, a key gets the same slot on every run, though not in every version of this package.

### Handles and references

A table rejects a handle from any table that was made with another seed, capacity or packing, and nothing changes. That has these limits:

- Eight bytes can't make it certain. A table of n entries accepts such a handle about as often as eight random bytes, which is n times in 2^64. For a million entries, that's once in 18 trillion. The odds are over pairs of tables, so the rare pair that mixes up one handle may mix up many.
- Tables with the same seed, capacity and packing aren't told apart, and one's handle may find an unrelated entry in the other. So give each table its own seed.
- A copy of a table goes on accepting the handles that were good when it was copied, until it removes their entries itself. A handle that either makes later may find an unrelated entry in the other, so if you go back to a copy, drop the handles that were made since.

A one-byte reference isn't checked as a handle is. It never finds another key's entry, but **a stale one is likely to find its own key's next entry.** It does so whenever the key is put back in the same slot, and otherwise it finds nothing.

A slot that has used up its handles is retired for good. That takes nearly 2^43 removals from one slot in a table of a million entries.

### Stand-ins

**`handle_by` is sure to find a key only if the stand-in hashes as the key does.** Otherwise it usually gives none, and nothing warns you. These built-in kinds hash alike:

| Key | What can stand in for it |
|-|-|
| An integer, a Bool or a Char | Any of those with the same number. A Bool is 0 or 1, and a Char is its code point. |
| A Text | A Str or a Text, but not its bytes or its Chars. |
| A handle | The same handle. |
| A pair or an array | A pair or an array whose parts stand in for its own, in order, but not a List. |
| A List | A List whose items stand in for its own, but not an array, a pair or a Str. |

The literal `[1, 2]` is an array when it's a stand-in, so it misses a List key. Declare it first, as in `wanted: List<Int> = [1, 2]`, or call `handle_of([1, 2])`. A stand-in for a type of your own has to add the same parts as its `hash` does.

### The order of visits

`each` and `retain` have the same order, but adding or removing any key may change all of it. To come to each entry in turn while the table changes, list their handles once, and work through the list.

Do that to drain a table too, since **removing the first entry of `each` again and again takes quadratic time.** It takes 0.26 seconds for 100,000 entries, and 1.0 for 200,000.

With the default packing, a full cache can evict entries by their place in the order, whether or not that place moves from round to round. In all but the smallest tables, the order shifts as entries come and go, so that's much like evicting at random.

### Emptied tables

`clear()` drops every key and value at once, whatever their types, and can't fail. The table keeps its capacity, seed and packing, and the memory for its slots. Later keys go where they would in a new table.

It counts as removing each entry, so the old handles are rejected for ever. That leaves these differences from a new table:

- It gives out other handles than a new one would.
- Its saves still spend a few bytes on each slot that has ever held an entry.
- A retired slot stays retired.

### Saves

**A save gives away the table's seed.** Anyone who reads it can prepare keys that collide, in that table and in any that's loaded from it. Its checksum only catches accidents, so anyone who can write it can change the entries.

- A loaded table counts as a copy, so drop any handles that were made after the save. An entry that was removed after the save is back, and its handle finds it again.
- Forged bytes are refused, or give a table that keeps the rules. But a few bytes can ask for all the slots that `max_capacity` allows, so pass no more than you have memory for. They can also give your own `hash` any key of its type, so it shouldn't panic on any.
- Each key and value is written as `bytes.encode` would write it. So a field that its line skips isn't saved.
- A save doesn't record its types, so those that are written alike aren't told apart. An Int of 3 loads as a `Decimal(2)` of 0.03.
- `save` fails with `TooDeep` if a key or a value is nested too deeply to be read back, as a `json.Tree` of over 100 levels is. Remove that entry and save again, or hold such JSON as a `json.RawJson`, which has no limit.
- To find that out, `save` reads back each key or value whose type holds JSON, a `StandIn` or another reader that's written by hand. That can take as long as saving and loading together. A reader doesn't say why it refuses, so one of yours that refuses what it wrote gives `TooDeep` too.

### Changing a saved type

`stet doc SCHEMAS` says how a saved type may change. A table has further limits, which `stet check` may not warn you of.

**A record in a save is sure to be upgraded only if the key's or value's own type says `is_saved = true`,** as Person does above. That covers the records inside it. It isn't enough that some other type which holds the record says so. Without the mark, an old record may be read as the newest version, so a price of 3 dollars loads as 3 cents.

- If the key or value is a pair, a List or an optional, wrap it in a record of your own from the start, and mark that.
- If you have saves from before the mark, add it no later than the record's second version. What was saved without it counts as version 1, so a later version would be upgraded again.

**An old save is sure to load only if its keys still hash as they did,** since each has to stay in its slot. Otherwise it may be refused as `:does_not_fit`. So to give a key a new field, add that to the hash only when it isn't the default:

```stet
import bytes { Bytes }
import local/iceberg { Hashed, Hasher }

pub data Cell { sheet: Text, row: Int, column: Int = 0 }
pub Cell is Bytes { is_saved = true }

pub Cell is Hashed {
  fn hash(self, hasher: Hasher) -> Hasher {
    before = hasher.add(@sheet).add(@row)
    if @column == 0 { before } else { before.add(@column) }
  }
}
```

Likewise, an upgraded key has to add the parts that its old version did, and a variant that's hashed by its position can only gain cases at its end. To change a hash anyway, load the save with the old key type, and put its entries in a table with another seed. They get new handles and references there.

## Speed and memory

The times and the memory here were measured by hand, and nothing checks them.

This table gives the nanoseconds for each call, on a full table of Int keys and values in random order, with the built-in Map in brackets. These are from bench/speed.stet on one core of a shared x86-64 server, where times vary by a third or more from run to run.

| Entries | `put` | `get` | a missing key | `remove` | `follow` | `at` |
|-:|-:|-:|-:|-:|-:|-:|
| 20,000 | 10 (10) | 4 (4) | 4 (4) | 7 (24) | 2 | 1 |
| 1 million | 28 (18) | 31 (50) | 7 (21) | 42 (79) | 19 | 9 |
| 100 million | 80 (68) | 59 (82) | 50 (66) | 81 (142) | 31 | 13 |

The package is tuned for bench/load.stet, which fills tables with linked records, reads each entry five times, replaces them all and visits them. On that server it takes:

| Tables | Seconds | Bytes for each slot |
|-|-:|-:|
| One of 10 million entries, with Int keys | 5.5 | 34 |
| One of 1 million, with Text keys of 10 to 40 bytes | 1.7 | 58, and the key's text |
| 500 of 20,000, with Int keys | 0.5 | 34 |

`each` and `retain` go over the table in many laps, so that a cache can evict by their order without crowding it. In the largest of those tables, `each` takes about 25 ns an entry. `clear` takes about 0.07 seconds for ten million Int entries, where a `retain` that rejects them all takes 0.3.

A slot costs at most 10 bytes beside its key and value, apart from padding.

Beside its keys and values, a save takes under 100 bytes, and at most 13 for each slot that has ever held an entry. It holds no removed key or value. With ten million Int keys and values, a save has 180 MB, and saving and loading each take about half a second. Saving needs memory for a second copy of those bytes.

## What's proved

These hold whatever has been done to a table. They're proved for Int values and four kinds of key, and [Where the proofs stop](#where-the-proofs-stop) says what that leaves out. The claims about one call are on the table's methods, and those about several calls are in proved.stet.

### Links to entries

- An entry keeps its slot until it's removed. Its handle and its one-byte reference go on finding it through any series of changes.
- A removed entry's handle is rejected by its table, whatever is put, written or removed later.
- A table accepts just one handle for each of its entries. For any other eight bytes, `at`, `key_at`, `level_at` and `remove_at` all give none, and nothing changes. That another table's handles are among those is only tested.
- A key's one-byte reference finds its value, and no byte finds another key's.

### Keys and values

- A key finds the value that was put under it, and nothing once it's removed. Putting or removing one key doesn't change what any other key or its one-byte reference finds.
- Writing through `get`, `at` or `follow` changes that entry's value and nothing else.
- `handle_by` finds only a key that `is_key` accepts, and doesn't miss one that has the stand-in's hash. So a Str finds what the same Text does.
- `each` visits every entry just once, with its own handle, key and value, unless `visit` fails.

### Removing and emptying

- `remove` returns the key's value, and `remove_at` the handle's key and value. `retain` removes just the entries that `keep` rejects.
- After `clear`, the size is 0, no slot is in use at any level, and no key is found until it's put again. The handles of the entries that it removed are rejected, whatever happens later.
- `clear` keeps the capacity, seed and packing, and frees every slot that hasn't used up its handles. It leaves a copy of the table as it was. It allocates nothing, unless a cleanup of your own does.

### Placing and counting

- A new key goes in a back bucket only if its front bucket is full, and then in the one with more room, or the first if they have the same. It goes in the overflow area only if both are full too.
- `put` refuses a new key with `:full` exactly when the table is at its capacity, and with `:crowded` only if all of that key's slots are taken or retired. It never refuses a key that's there already, and a refusal changes nothing.
- `size` and the occupancy figures are the true counts, and `size` never passes the capacity.
- A table has at most 160 more slots than its packing's density allows for its capacity.

### Saves and loads

- A table's save loads under any limit that allows its capacity. The loaded table is the same in all that a caller can see, so every key, handle and one-byte reference finds just what it did.
- If an entry was removed before a save, the loaded table rejects its handle too, through any later changes, saves and loads. Loading an older save can make that handle find an entry again.
- Whatever the bytes, `load` doesn't panic or loop for ever. Any table that it gives has no key twice, no entry outside its key's slots, and no more entries than its capacity, and all that's proved here holds for it.
- A save that's cut short, added to or changed in any one byte is refused as damaged. One that's whole is refused as too large just when its capacity is over the limit, and no table over the limit is ever made.

### Panics and loops

- Once a table has been made, none of its methods panics or loops for ever.

### Where the proofs stop

- They're checked for Int values with keys of Int, Text and two record types, one of which is a pair of handles, and in part for the records in bench/ and demo/. Other types run the same code, but it's up to you that equal keys add the same parts to their hash.
- A save loads as the same table only if its keys and values read back as they were written. One with a skipped field doesn't, and one that's nested too deeply makes `save` fail.
- Your own code can still panic or loop for ever when the table calls it. That goes for a hash, a closure, a cleanup, and any code that writes or reads your types.
- If your program has any claim of its own, or says `must not panic`, its release may prove some of these again for your types. That can fail if a key holds a float, so keep the float's `bits()` in the key instead. A handle to a float is no trouble, as slow/handle_keys.sh shows.
- `each`, `retain` and `handle_by` are proved for the closures that this package passes them. For `retain`, those cover any choice of entries by key and value. `each` is proved in three steps, which a reader has to put together: the slots that it walks, the call for each slot, and that call's arguments. The two one-line helpers that join the steps and call `visit` are only tested.
- Nothing rules out running out of memory, as `Table.new` and `load` do if the capacity is too large. `Table.new` can also panic then.
- Your own build doesn't rely on these proofs, so it keeps a few checks of indexes and sums at run time. If your program says `must not panic`, it proves those for itself, as test/importer.sh and test/saving_importer.sh do.

## What's only tested

Tests compare the table with a plain model, through puts, writes in place, removals, retired slots, saves and forged saves. They also check the following, which no proof covers.

### Hashing and crowding

- Patterned keys spread evenly under thousands of seeds, and handles and pairs of them spread as well as other keys. Every byte of a key and every secret from the seed counts. Keys that are close in one table don't crowd one with another seed or size. So it isn't proved that `:crowded` is rare, or that collisions are hard to prepare.
- A full table can go on replacing entries that are chosen by the order of `each` or `retain`. Tests replace a fixed part of that order, a moving part, and several parts at once, and slow/sweeps.stet sweeps tables of up to two million entries.
- The built-in kinds stand in for each other as [their table](#stand-ins) says. That's proved only of a Str for a Text.

### Handles

- Another table's handle is rejected, with the odds given above. Tests try drawn pairs of tables and neighboring ones, and check that their handles differ in all 64 bits as random bytes would.
- In a table of a million entries, a slot lasts nearly 2^43 removals. It's proved how many handles a slot starts with, and what putting or removing an entry uses up, but not the total.

### Other calls

- `each` stops at the first failure, and `retain` asks about each entry just once, in the order of `each`.
- An emptied table gives keys the very slots that a new one would, and its later saves have none of the old keys.
- A value's cleanup runs just once when it's refused or replaced, or when its table is emptied or dropped.
- A refusal and the occupancy figures are printed as they should be.

### Saved data

- Old saves load. tests/version_1/ has three, which between them have every kind of key, every level and a retired slot.
- Marked records are upgraded, and a key can gain a field.
- Values other than Ints read back, and `save` fails for every key or value that's nested too deeply.
- A save is refused if its keys or values can't be read as the types that you ask for.
- Beside its keys and values, a save takes at most 1,000 bytes, and 16 for each slot that was used.

## Working on the package

SPEC.md is the brief, and NOTES.md has the rules that every change has to keep.

| Where | What's there |
|-|-|
| iceberg.stet | The table and its calls, apart from `save` and `load`, which are in parts/saving.stet. |
| parts/ | The table's insides. Each file's heading says what it's for. |
| proved.stet | The laws about several calls, arranged by rule. |
| iceberg.tests, parts/\*.tests | The tests that reach inside a table. The first has the plain model. |
| tests/ | The tests that see only what a user would. What they share is in helpers.tests. |
| test/ | Scripts that build whole programs: importers of the package, this page's two programs, and a save of a million entries. |
| slow/ | Checks that take minutes, so they're run by hand. Each file's heading says how. |
| bench/ | Programs that time the table, and measure how far its entries spill. Build one with `stet build`. |
| proofs/, saved/ | Stet's own records of long proofs and of saved types. Commit them as it writes them. |

While you work, run `stet test --fix`. Before a change lands, run `stet prove --thorough`, which can take a quarter of an hour, and then `stet test --thorough --scripts`.
