// Laws about a series of calls. This file is only here for its proofs.
import ./iceberg { Handle, Hashed, Hasher, Table, TinyRef }

// Generic code is proved for the types that it's used with. These are the keys for every law here,
// and so for the table's own claims too.
pub trait TableKey: Hashed + Equal + Owned + Copy {}

pub data Cell { sheet: Text, position: [Int; 2] }

pub Cell is Hashed {
  fn hash(self, hasher: Hasher) -> Hasher { hasher.add(@sheet).add(@position) }
}

pub Int is TableKey
pub Text is TableKey
pub Cell is TableKey

pub fn with_int_keys(edit map: Table<Int, Int>, key: Int) { use_every_law(edit map, key) }
pub fn with_text_keys(edit map: Table<Text, Int>, key: Text) { use_every_law(edit map, key) }
pub fn with_record_keys(edit map: Table<Cell, Int>, key: Cell) { use_every_law(edit map, key) }

// Only the types matter here. Each law is proved for all of its arguments.
fn use_every_law<K: TableKey>(edit map: Table<K, Int>, key: K) {
  tiny_ref = TinyRef { byte: 0 }
  remove_and_carry_on(edit map, key, [])
  _ = reference_is_followed(map, key)
  _ = reference_and_key_agree(map, key, tiny_ref)
  _ = put_is_found(edit map, key, 0)
  _ = reads_the_same(map, map, key, tiny_ref)
}

pub type Change<K: Owned> = put(K, Int) | remove(K) | remove_at(Handle<Int>) | keep_above(Int)

// A removed entry's handle is rejected, whatever happens to the table afterward.
pub fn remove_and_carry_on<K: TableKey>(edit map: Table<K, Int>, key: K, changes: [Change<K>]) {
  claim if (old map).handle_of(key) is some(stale) {
    map.at(stale) is none and map.key_at(stale) is none and map.level_at(stale) is none
  }

  handle = map.handle_of(key) else return
  map.remove(key)
  for change in changes {
    invariant map.has_expired(handle)

    match change {
      :put(other, value) => _ = map.put(other, value) catch _ { continue }
      :remove(other) => _ = map.remove(other)
      :remove_at(other) => _ = map.remove_at(other)
      :keep_above(limit) => map.retain((_, value) => value > limit)
    }
  }
}

// A key's own reference finds its value.
pub fn reference_is_followed<K: TableKey>(map: Table<K, Int>, key: K) -> Bool {
  claim result

  tiny_ref = map.tiny_ref_of(key) else return not map.has(key)
  map.follow(key, tiny_ref) == map.get(key)
}

// Whatever byte it's given, `follow` never finds another key's value.
pub fn reference_and_key_agree<K: TableKey>(map: Table<K, Int>, key: K, tiny_ref: TinyRef) -> Bool {
  claim result

  value = map.follow(key, tiny_ref) else return true
  map.get(key) == value
}

// A key finds what was put under it, and the handle that `put` returned.
pub fn put_is_found<K: TableKey>(edit map: Table<K, Int>, key: K, value: Int) -> Bool {
  claim if succeeds { result }

  handle = map.put(key, value)
  map.handle_of(key) == handle and map.get(key) == value
}

// What `keeps_key` means to a caller. `put` and `remove` claim it for every key but their own.
pub fn reads_the_same<K: TableKey>(
  before: Table<K, Int>,
  after: Table<K, Int>,
  key: K,
  tiny_ref: TinyRef,
) -> Bool {
  claim if after.keeps_key(key, before) { result }

  after.get(key) == before.get(key) and after.follow(key, tiny_ref) == before.follow(key, tiny_ref)
}
