// Laws about a series of calls. This file is only here for its proofs.
import ./iceberg { Handle, Table, TinyRef }

pub type Change = put(Int, Int) | remove(Int) | remove_at(Handle<Int>) | keep_above(Int)

// A removed entry's handle is rejected, whatever happens to the table afterward.
pub fn remove_and_carry_on(edit map: Table<Int, Int>, key: Int, changes: [Change]) {
  claim if (old map).handle_of(key) is some(stale) {
    map.at(stale) is none and map.key_at(stale) is none and map.level_at(stale) is none
  }

  handle = map.handle_of(key) else return
  map.remove(key)
  for change in changes {
    invariant map.has_expired(handle)

    match change {
      :put(other, value) => _ = map.put(other, value) catch _ { continue }
      :remove(other) => _ = map.remove(other)
      :remove_at(other) => _ = map.remove_at(other)
      :keep_above(limit) => map.retain((_, value) => value > limit)
    }
  }
}

// A key's own reference finds its value.
pub fn reference_is_followed(map: Table<Int, Int>, key: Int) -> Bool {
  claim result

  tiny_ref = map.tiny_ref_of(key) else return not map.has(key)
  map.follow(key, tiny_ref) == map.get(key)
}

// Whatever byte it's given, `follow` never finds another key's value.
pub fn reference_and_key_agree(map: Table<Int, Int>, key: Int, tiny_ref: TinyRef) -> Bool {
  claim result

  value = map.follow(key, tiny_ref) else return true
  map.get(key) == value
}

// A key finds what was put under it, and the handle that `put` returned.
pub fn put_is_found(edit map: Table<Int, Int>, key: Int, value: Int) -> Bool {
  claim if succeeds { result }

  handle = map.put(key, value)
  map.handle_of(key) == handle and map.get(key) == value
}

// What `keeps_key` means to a caller. `put` and `remove` claim it for every key but their own.
pub fn reads_the_same(
  before: Table<Int, Int>,
  after: Table<Int, Int>,
  key: Int,
  tiny_ref: TinyRef,
) -> Bool {
  claim if after.keeps_key(key, before) { result }

  after.get(key) == before.get(key) and after.follow(key, tiny_ref) == before.follow(key, tiny_ref)
}
