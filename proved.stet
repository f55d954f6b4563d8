// Laws about a series of calls. This file is only here for its proofs.
import ./iceberg { Handle, Table }

pub type Change = put(Int, Int) | remove(Int) | remove_at(Handle<Int>) | keep_above(Int)

// A removed entry's handle is rejected, whatever happens to the table afterward.
pub fn remove_and_carry_on(edit map: Table<Int, Int>, key: Int, changes: [Change]) {
  claim if (old map).handle_of(key) is some(stale) {
    map.at(stale) is none and map.key_at(stale) is none and map.level_at(stale) is none
  }

  handle = map.handle_of(key) else return
  map.remove(key)
  for change in changes {
    invariant map.has_expired(handle)

    match change {
      :put(other, value) => _ = map.put(other, value) catch _ { continue }
      :remove(other) => _ = map.remove(other)
      :remove_at(other) => _ = map.remove_at(other)
      :keep_above(limit) => map.retain((_, value) => value > limit)
    }
  }
}
