// The order of `each` and `retain` comes from the hash. Choosing entries by that order mustn't
// leave a table with keys that crowd each other.
import iceberg { Hashed, Packing, Table }

test "the first tenth of a table fits in a smaller one with the same seed" {
  var large = Table<Int, ()>.new(10_000, seed: 77), small = Table<Int, ()>.new(1000, seed: 77)
  for key in 0..10_000 { large.put(key, ()) }
  large.each((_, key, _) => {
    if small.size < 1000 { small.put(key, ()) }
  })

  expect small.size == 1000
}

type Capacity = Int where 0 <= it <= 2000
type Ratio = Int where 1 <= it <= 20

data Shape { capacity: Capacity, seed: u64, packing: Packing }

// Fills a table from the first keys of one that's `ratio` times as large, and has the same seed.
fn copy_of_first_keys<K: Hashed + Equal + Owned + Copy>(
  shape: Shape,
  ratio: Ratio,
  key_of: fn(Int) -> K,
) -> Table<K, ()> {
  var large = Table<K, ()>.new(shape.capacity * ratio, shape.seed)
  var small = Table<K, ()>.new(shape.capacity, shape.seed, shape.packing)
  for id in 0..large.capacity { large.put(key_of(id), ()) }
  large.each((_, key, _) => {
    if small.size < small.capacity { small.put(key, ()) }
  })

  small
}

test "any table can be filled from the first keys of another" (shape: Shape, ratio: Ratio) {
  expect copy_of_first_keys(shape, ratio, id => id).size == shape.capacity
  expect copy_of_first_keys<Text>(shape, ratio, id => "{id}").size == shape.capacity
}

test "a full cache has room again after it drops the first quarter of its entries" {
  var cache = Table<Int, ()>.new(10_000, seed: 77), asked = 0
  for key in 0..10_000 { cache.put(key, ()) }
  cache.retain((_, _) => {
    asked += 1
    asked > 2500
  })

  for key in 10_000..12_500 { cache.put(key, ()) }
  expect cache.size == 10_000
}
