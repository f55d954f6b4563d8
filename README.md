# iceberg

A hash table whose entries never move, as a Stet package. Other records can refer to an entry by an eight-byte checked handle, or by one byte beside its key, and both survive any later insertion.

It uses iceberg hashing. A new key goes in its front bucket of 64 slots, or else in the emptier of its two back buckets of 16, or else in an overflow area of 64 that all keys share. Capacity is fixed when the table is made.

## Using it

Add it to your program with `stet add PATH/TO/THIS/FOLDER local/iceberg`. It needs no permissions.

```stet
import local/iceberg { Handle, Table }

data Person { age: Int, boss: Handle<Person>? = none }

fn main() {
  // A random seed keeps anyone from preparing keys that collide.
  var staff = Table<Text, Person>.new(1000, seed: Random.bytes(8).load_le64(0))
  ann = staff.put("Ann", Person { age: 51 })
  staff.put("Bo", Person { age: 29, boss: ann })

  if edit staff.at(ann) is some(person) { person.age += 1 }
  Console.print("{staff.get("Ann")?.age == 52}")  // true

  bo = staff.tiny_ref_of("Bo") else return
  Console.print("{staff.follow("Bo", bo)?.age == 29}")  // true

  staff.remove("Ann")
  staff.put("Ann", Person { age: 23 })  // Another Ann takes the same slot.
  Console.print("{staff.at(ann) is none}")  // true
  Console.print("{staff.occupancy}")  // front 2/1088, back 0/160, overflow 0/64
}
```

demo/main.stet is a longer example: `stet build demo/main.stet -o tmp/demo && tmp/demo`.

| Call | What it does |
|-|-|
| `Table<K, V>.new(capacity, seed, packing)` | Allocates all the slots. `packing` is optional (see below). |
| `put(key, value)` | Stores or replaces a value, and returns the entry's handle. Fails with `:full` or `:crowded`. |
| `get(key)`, `has(key)`, `remove(key)` | Work as a Map's do. |
| `handle_of(key)` | Returns a checked handle. `handle_by(word, key => key == word)` takes a Str without copying it. |
| `at(handle)`, `key_at`, `level_at`, `remove_at` | Reach an entry with no hashing, or return none if it has been removed. |
| `tiny_ref_of(key)`, `follow(key, tiny_ref)` | Make and use a one-byte reference, which skips the search. |
| `each(visit)`, `retain(keep)` | Visit or filter all the entries. |
| `size`, `capacity`, `occupancy` | `occupancy.front`, `.back` and `.overflow` each have `used` and `slots`. |

`get`, `at` and `follow` let you change the value in place. A handle belongs to the table that it came from, and in another table it may find an unrelated entry.

Keys can be integers of up to 64 bits, Bools, Chars and Texts, and pairs, arrays and Lists of keys. For a type of your own, list its parts:

```stet
import local/iceberg { Hashed, Hasher }

pub data Cell { sheet: Text, row: Int }

pub Cell is Hashed {
  fn hash(self, hasher: Hasher) -> Hasher { hasher.add(@sheet).add(@row) }
}
```

The hash is keyed by the seed, but it isn't cryptographic. With the same seed and calls, a key gets the same slot on every run, though not in every version of this package.

## Density

| `packing` | For | Slots in use in a large, full table |
|-|-|-|
| `:turnover` (the default) | entries that come and go | 83% |
| `:fill_once` | entries that are put in and left | 94% |

A slot costs at most 10 bytes beside its key and value, apart from padding.

A key has only 160 slots to choose from, so `put` can fail with `:crowded` below capacity. Expect that only if many keys hash alike, if a nearly full `:fill_once` table has heavy turnover, or if you choose what to remove by its level. bench/turnover.stet keeps full tables under four workloads, and with ten million entries none of them even reached the overflow area.

## Speed

Nanoseconds for each call, on a full table of Int keys and values in random order, with the built-in Map in brackets. These are from bench/speed.stet on one core of a shared x86-64 server, where times vary by a third or more from run to run.

| Entries | `put` | `get` | a missing key | `remove` | `follow` | `at` |
|-:|-:|-:|-:|-:|-:|-:|
| 20,000 | 10 (10) | 4 (4) | 4 (4) | 7 (24) | 2 | 1 |
| 1 million | 28 (18) | 31 (50) | 7 (21) | 42 (79) | 19 | 9 |
| 100 million | 80 (68) | 59 (82) | 50 (66) | 81 (142) | 31 | 13 |

The package is tuned for bench/load.stet, which fills tables with linked records, reads each entry five times, replaces them all and visits them. On that server it takes:

| Tables | Seconds | Bytes for each slot |
|-|-:|-:|
| One of 10 million entries, with Int keys | 5.5 | 34 |
| One of 1 million, with Text keys of 10 to 40 bytes | 1.7 | 58, and the key's text |
| 500 of 20,000, with Int keys | 0.5 | 34 |

## What's proved

- An entry keeps its slot and its handle until it's removed.
- A removed entry's handle is rejected, whatever is put or removed later.
- A new key goes in a back bucket only if its front bucket is full, and in the overflow area only if both back buckets are full too. The function that chooses its slot prefers the back bucket with more room.
- A key finds the value that was put under it, and nothing once it's removed. Putting or removing one key doesn't change what any other key or its one-byte reference finds.
- A key's one-byte reference finds its value, and no byte finds another key's.
- `put` refuses only a new key, and only if `size` has reached the capacity or all of that key's slots are full. A refusal changes nothing.

Most of these are about a table whose parts agree with each other, and it's proved that `new` makes one and that every change keeps it so. The proofs are checked for Int keys and values, and those on `put` and `remove` themselves for Text keys too. They're about calls that return: indexes, sums and `size <= capacity` are checked at run time where the compiler couldn't prove them.

Tests also compare the table with a plain model. These are only tested: `size` and the occupancy figures; changing a value in place; `each`, `handle_by`, what `remove_at` returns and which entries `retain` picks; and how evenly keys spread, and so how rare `:crowded` is.
