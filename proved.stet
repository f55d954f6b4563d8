// Laws about a series of calls, under the rule that each one proves. This file is only here for its
// proofs. A law says "whatever happens later" by taking any list of Changes, and passing each to
// `apply`. Add a new generic law to `use_every_law`, at the end, to prove it for each kind of key.
import bytes { Anywhere, Bytes }
import ./iceberg { Handle, Hashed, Hasher, Table, TinyRef, figures_are_true }

// ## An entry stays put

// An entry's handle and its one-byte reference outlast any changes that don't remove it.
pub fn links_outlast_changes<K: TableKey>(
  edit map: Table<K, Int>,
  key: K,
  changes: [Change<K>],
) -> Bool {
  claim result

  handle = map.handle_of(key) else return true
  tiny_ref = map.tiny_ref_of(key) else return false
  spec start = map
  for change in changes {
    invariant map.keeps_in_place(handle, start) and map.keeps_routes(start)

    is_removed = match change {
      :put(_, _) | :write(_, _) => false
      :remove(other) => other == key
      :remove_at(other) => other == handle
      :remove_among(pairs) => map.at(handle) is some(value) and is_among(pairs, key, value)
      :clear => true
    }

    if is_removed { break }
    apply(edit map, change)
  }

  value = map.at(handle) else return false
  map.handle_of(key) == handle
    and map.tiny_ref_of(key) == tiny_ref
    and map.get(key) == value
    and map.follow(key, tiny_ref) == value
}

// A table always saves, and loads under any limit that allows its capacity. Then every key, handle
// and one-byte reference finds just what it did before, even if that's nothing.
pub fn links_outlast_save<K: TableKey>(
  map: Table<K, Int>,
  max_capacity: Size,
  key: K,
  handle: Handle<Int>,
  tiny_ref: TinyRef,
) -> Bool {
  claim if map.capacity <= max_capacity { succeeds and result }

  loaded = Table<K, Int>.load(map.save(), max_capacity)
  (loaded.capacity, loaded.size, loaded.occupancy) == (map.capacity, map.size, map.occupancy)
    and loaded.at(handle) == map.at(handle)
    and loaded.key_at(handle) == map.key_at(handle)
    and loaded.level_at(handle) == map.level_at(handle)
    and loaded.follow(key, tiny_ref) == map.follow(key, tiny_ref)
    and loaded.get(key) == map.get(key)
    and loaded.handle_of(key) == map.handle_of(key)
    and loaded.tiny_ref_of(key) == map.tiny_ref_of(key)
}

// ## A stale or foreign handle is rejected

// A removed entry's handle is rejected, whatever happens to the table afterward.
pub fn remove_rejects_handle<K: TableKey>(edit map: Table<K, Int>, key: K, changes: [Change<K>]) {
  claim if (old map).handle_of(key) is some(stale) {
    map.at(stale) is none and map.key_at(stale) is none and map.level_at(stale) is none
  }

  handle = map.handle_of(key) else return
  map.remove(key)
  for change in changes {
    invariant map.has_expired(handle)

    apply(edit map, change)
  }
}

// Emptying a table rejects each of its entries' handles, whatever happens afterward.
pub fn clear_rejects_handles<K: TableKey>(
  edit map: Table<K, Int>,
  handle: Handle<Int>,
  changes: [Change<K>],
) {
  claim map.at(handle) is none and map.key_at(handle) is none and map.level_at(handle) is none

  if map.at(handle) is none { return }
  map.clear()
  for change in changes {
    invariant map.has_expired(handle)

    apply(edit map, change)
  }
}

// If an entry was removed before a save, the loaded table rejects its handle whatever happens next.
// Here the table is saved and loaded between rounds of changes.
pub fn load_rejects_removed_handle<K: TableKey>(
  edit map: Table<K, Int>,
  key: K,
  rounds: [List<Change<K>>],
) -> Bool {
  claim succeeds and result

  handle = map.handle_of(key) else return true
  map.remove(key)
  for round, changes in rounds {
    invariant map.has_expired(handle)

    if round > 0 { map = Table<K, Int>.load(map.save(), map.capacity) }
    for change in changes { apply(edit map, change) }
  }

  map.at(handle) is none and map.key_at(handle) is none and map.level_at(handle) is none
}

// Whatever table a handle is from, it's either the very handle of an entry here, or all four calls
// give none and nothing changes. So a table accepts no more of the 2^64 than it has entries.
pub fn only_own_handles_are_accepted<K: TableKey>(
  edit map: Table<K, Int>,
  handle: Handle<Int>,
) -> Bool {
  claim result and identical(map, old map)

  if map.key_at(handle) is some(key) { return map.handle_of(key) == handle }
  map.at(handle) is none and map.level_at(handle) is none and map.remove_at(handle) is none
}

// ## A key finds its value, until it's removed

// A key finds what was put under it, and the handle that `put` returned.
pub fn put_is_found<K: TableKey>(edit map: Table<K, Int>, key: K, value: Int) -> Bool {
  claim if succeeds { result }

  handle = map.put(key, value)
  map.handle_of(key) == handle and map.get(key) == value
}

// What `keeps_key` means to a caller. `put` and `remove` claim it for every key but their own.
pub fn kept_key_reads_the_same<K: TableKey>(
  before: Table<K, Int>,
  after: Table<K, Int>,
  key: K,
  tiny_ref: TinyRef,
) -> Bool {
  claim if after.keeps_key(key, before) { result }

  after.get(key) == before.get(key) and after.follow(key, tiny_ref) == before.follow(key, tiny_ref)
}

// Once a table is emptied, no call finds a key until that key is put again.
pub fn clear_forgets_keys<K: TableKey>(
  edit map: Table<K, Int>,
  key: K,
  tiny_ref: TinyRef,
  changes: [Change<K>],
) -> Bool {
  claim result

  map.clear()
  for change in changes {
    invariant not map.has(key)

    if change is :put(other, _) and other == key { break }
    apply(edit map, change)
  }

  not map.has(key)
    and map.get(key) is none
    and map.handle_of(key) is none
    and map.tiny_ref_of(key) is none
    and map.follow(key, tiny_ref) is none
}

// A stand-in that's the key itself finds just what the key does.
pub fn stand_in_finds_key<K: TableKey>(map: Table<K, Int>, key: K) -> Bool {
  claim result

  map.handle_by(key, other => other == key) == map.handle_of(key)
}

// So does borrowed text, in place of a Text.
pub fn borrowed_text_finds_key(map: Table<Text, Int>, key: Text) -> Bool {
  claim result

  word: Str = key
  map.handle_by(word, other => other == word) == map.handle_of(key)
}

// ## A one-byte reference finds only its key's value

// A key's own reference finds its value.
pub fn reference_is_followed<K: TableKey>(map: Table<K, Int>, key: K) -> Bool {
  claim result

  tiny_ref = map.tiny_ref_of(key) else return not map.has(key)
  map.follow(key, tiny_ref) == map.get(key)
}

// Whatever byte it's given, `follow` never finds another key's value.
pub fn reference_and_key_agree<K: TableKey>(map: Table<K, Int>, key: K, tiny_ref: TinyRef) -> Bool {
  claim result

  value = map.follow(key, tiny_ref) else return true
  map.get(key) == value
}

// ## Writing in place changes just one value

// The three calls that lend a value.
pub type Lookup<K: Owned> = get(K) | at(Handle<Int>) | follow(K, TinyRef)

// Writing to a value that was lent changes the value of that one entry, and nothing else.
pub fn write_in_place<K: TableKey>(edit map: Table<K, Int>, lookup: Lookup<K>, value: Int) {
  claim every key: K {
    if leads_to(old map, lookup, key) { map.get(key) == value } else { map.keeps_key(key, old map) }
  }

  claim every handle: Handle<Int> {
    map.keeps_in_place(handle, old map) and map.has_expired(handle) == (old map).has_expired(handle)
  }

  claim map.size == old map.size and map.occupancy == old map.occupancy
  claim map.capacity == old map.capacity and map.keeps_routes(old map)

  match lookup {
    :get(key) => if edit map.get(key) is some(place) { place = value }
    :at(handle) => if edit map.at(handle) is some(place) { place = value }
    :follow(key, tiny_ref) => if edit map.follow(key, tiny_ref) is some(place) { place = value }
  }
}

spec fn leads_to<K: TableKey>(map: Table<K, Int>, lookup: Lookup<K>, key: K) -> Bool {
  match lookup {
    :get(wanted) => wanted == key and map.has(key)
    :at(handle) => map.handle_of(key) == handle
    :follow(wanted, tiny_ref) => wanted == key and map.tiny_ref_of(key) == tiny_ref
  }
}

// ## Emptying a table has no other effect

// Emptying a table leaves a copy of it as it was.
pub fn clear_spares_copy<K: TableKey>(edit map: Table<K, Int>) -> Table<K, Int> {
  claim identical(result, old map)

  copied = copy map
  map.clear()
  copied
}

// This isn't claimed of `clear` itself, since a user's value may have a cleanup that allocates.
pub fn clear_never_allocates<K: TableKey>(edit map: Table<K, Int>) {
  claim never allocates

  map.clear()
}

// ## Every call returns, and every change keeps the rules

// Every way to change a table. A list of pairs can stand for any choice of entries by `retain`.
pub type Change<K: Owned> =
  | put(K, Int)
  | write(Lookup<K>, Int)
  | remove(K)
  | remove_at(Handle<Int>)
  | remove_among(List<(K, Int)>)
  | clear

// The other claims are about calls that return. This and `read_every_way` say that they all do.
pub fn apply<K: TableKey>(edit map: Table<K, Int>, change: Change<K>) {
  claim never panics
  claim terminates

  // No handle is revived, and an entry stays where it is unless the change removes it.
  claim map.keeps_routes(old map)
  claim every handle: Handle<Int> {
    if (old map).has_expired(handle) { map.has_expired(handle) }
  }

  claim every handle: Handle<Int> {
    map.keeps_in_place(handle, old map) or removes(old map, change, handle)
  }

  // Only putting a key adds it.
  claim every key: K {
    if map.has(key) {
      (old map).has(key) or (change is :put(added, _) and added == key)
    }
  }

  match change {
    :put(key, value) => _ = map.put(key, value) catch _ { return }
    :write(lookup, value) => write_in_place(edit map, lookup, value)
    :remove(key) => _ = map.remove(key)
    :remove_at(handle) => _ = map.remove_at(handle)
    :remove_among(pairs) => map.retain((key, value) => not is_among(pairs, key, value))
    :clear => map.clear()
  }
}

spec fn removes<K: TableKey>(map: Table<K, Int>, change: Change<K>, handle: Handle<Int>) -> Bool {
  match change {
    :put(_, _) | :write(_, _) => false
    :remove(key) => map.handle_of(key) == handle
    :remove_at(other) => other == handle
    :remove_among(pairs) => map.key_at(handle) is some(key)
      and map.at(handle) is some(value)
      and is_among(pairs, key, value)
    :clear => true
  }
}

fn is_among<K: TableKey>(pairs: [(K, Int)], key: K, value: Int) -> Bool {
  pairs.any(pair => pair.0 == key and pair.1 == value)
}

pub data Stop {}

pub fn read_every_way<K: TableKey>(
  map: Table<K, Int>,
  key: K,
  handle: Handle<Int>,
  tiny_ref: TinyRef,
) fails Stop {
  claim never panics
  claim terminates

  _ = (map.get(key), map.has(key), map.handle_of(key), map.handle_by(key, other => other == key))
  _ = (map.at(handle), map.key_at(handle), map.level_at(handle))
  _ = (map.tiny_ref_of(key), map.follow(key, tiny_ref))
  map.each((_, _, value) => if value < 0 { fail Stop {} })
}

// ## The kinds of key that the laws are proved for

// Generic code is proved for the types that it's used with. These are the keys for every law here,
// and so for the table's own claims too.
pub trait TableKey: Hashed + Equal + Owned + Copy + Bytes<Anywhere> {}

pub data Cell is Bytes { sheet: Text, position: [Int; 2] }

pub Cell is Hashed {
  fn hash(self, hasher: Hasher) -> Hasher { hasher.add(@sheet).add(@position) }
}

pub data Link is Bytes { from: Handle<Int>, to: Handle<Int> }

pub Link is Hashed {
  fn hash(self, hasher: Hasher) -> Hasher { hasher.add(@from).add(@to) }
}

pub Int is TableKey
pub Text is TableKey
pub Cell is TableKey
pub Link is TableKey

pub fn with_int_keys(edit map: Table<Int, Int>, key: Int) { use_every_law(edit map, key) }
pub fn with_text_keys(edit map: Table<Text, Int>, key: Text) { use_every_law(edit map, key) }
pub fn with_record_keys(edit map: Table<Cell, Int>, key: Cell) { use_every_law(edit map, key) }
pub fn with_handle_keys(edit map: Table<Link, Int>, key: Link) { use_every_law(edit map, key) }

// Only the types matter here. Each law is proved for all of its arguments.
fn use_every_law<K: TableKey>(edit map: Table<K, Int>, key: K) {
  proof figures_are_true(map, :front)  // This is here to have it proved for these keys too.
  handle = map.put(key, 0)
  tiny_ref = TinyRef { byte: 0 }

  _ = links_outlast_changes(edit map, key, [])
  _ = links_outlast_save(map, 0, key, handle, tiny_ref)

  remove_rejects_handle(edit map, key, [])
  clear_rejects_handles(edit map, handle, [])
  _ = load_rejects_removed_handle(edit map, key, [])
  _ = only_own_handles_are_accepted(edit map, handle)

  _ = put_is_found(edit map, key, 0)
  _ = kept_key_reads_the_same(map, map, key, tiny_ref)
  _ = clear_forgets_keys(edit map, key, tiny_ref, [])
  _ = stand_in_finds_key(map, key)

  _ = reference_is_followed(map, key)
  _ = reference_and_key_agree(map, key, tiny_ref)

  write_in_place(edit map, :get(key), 0)
  _ = clear_spares_copy(edit map)
  clear_never_allocates(edit map)
  read_every_way(map, key, handle, tiny_ref)
}
