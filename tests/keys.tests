import bytes { Bytes }
import iceberg { Hashed, Hasher, Table }

// All the keys of one family have the same hash, and so the same buckets and the same tag.
pub data Clash is Bytes { family: Int, id: Int }

pub Clash is Hashed {
  fn hash(self, hasher: Hasher) -> Hasher { hasher.add(@family) }
}

pub fn clash(id: Int) -> Clash { Clash { family: 0, id } }

// A table with plenty of capacity, and `count` keys of one family. Each value is its key's id.
pub fn table_of_clashes(count: Int) -> Table<Clash, Int> {
  var map = Table<Clash, Int>.new(1000, seed: 1)
  for id in 0..count { map.put(clash(id), id) }
  map
}
