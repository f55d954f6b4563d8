// The types and helpers that several files of tests share. It has no tests of its own.
import bytes { Anywhere, Bytes }
import iceberg { Handle, Hashed, Hasher, Packing, Table }

// ## Making tables

// What a drawn table is made from. The test chooses a ranged type for its capacity.
pub data Shape<Capacity> { capacity: Capacity, seed: u64, packing: Packing }

// A table that's filled with consecutive keys.
pub fn filled(
  capacity: Size,
  seed: u64,
  packing: Packing,
  keys: Size,
  first_key: Int = 0,
) -> Table<Int, Int> {
  var map = Table<Int, Int>.new(capacity, seed, packing)
  for key in first_key..first_key + keys { map.put(key, key) }
  map
}

// All the keys of one family have the same hash, and so the same buckets and the same tag.
pub data Clash is Bytes { family: Int, id: Int }

pub Clash is Hashed {
  fn hash(self, hasher: Hasher) -> Hasher { hasher.add(@family) }
}

pub fn clash(id: Int) -> Clash { Clash { family: 0, id } }

// A table with plenty of capacity, and `count` keys of one family. Each value is its key's id.
pub fn table_of_clashes(count: Int) -> Table<Clash, Int> {
  var map = Table<Clash, Int>.new(1000, seed: 1)
  for id in 0..count { map.put(clash(id), id) }
  map
}

// ## Visiting

// A visit fails with this to stop early.
pub data Enough {}

// Lists what `pick` takes from each entry, in the order of `each`. With a `limit`, it stops the
// visit once it has that many.
pub fn list_visit<K: Hashed + Equal + Owned, V: Owned, T: Owned>(
  map: Table<K, V>,
  pick: fn(Handle<V>, K) -> T,
  limit: Int? = none,
) -> List<T> {
  var picked = List<T>()
  map.each((handle, key, _) => {
    picked.push(pick(handle, key))
    if limit == picked.size { fail Enough {} }
  }) catch Enough(_) {}

  picked
}

pub fn keys_in_order<K: Hashed + Equal + Owned + Copy, V: Owned>(map: Table<K, V>) -> List<K> {
  list_visit(map, (_, key) => key)
}

// ## Values

pub data Person is Bytes { age: Int, boss: Handle<Person>? = none }

// This can be nested to any depth.
pub data Folder is Bytes { inside: List<Folder> }

// This can't be copied, hashed or written, and isn't always equal to itself.
pub unique type Sensor { pub reading: F64 }

// ## Saving

pub fn reloaded<K: Hashed + Equal + Owned + Bytes<Anywhere>, V: Owned + Bytes<Anywhere>>(
  map: Table<K, V>,
) -> Table<K, V> {
  Table<K, V>.load(map.save(), map.capacity)
}

// The save of a table that has Ann, and Bo, whose boss she is.
pub fn saved_staff() -> List<u8> {
  var staff = Table<Text, Person>.new(50, seed: 1)
  ann = staff.put("Ann", Person { age: 51 })
  staff.put("Bo", Person { age: 29, boss: ann })
  staff.save()
}
