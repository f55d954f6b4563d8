// The order of `each` and `retain` comes from the hash. Choosing entries by that order mustn't
// leave a table with keys that crowd each other.
import iceberg { Hashed, Table }
import ./helpers { Shape, list_visit }

test "the first tenth of a table fits in a smaller one with the same seed" {
  var large = Table<Int, ()>.new(10_000, seed: 77), small = Table<Int, ()>.new(1000, seed: 77)
  for key in 0..10_000 { large.put(key, ()) }
  large.each((_, key, _) => {
    if small.size < 1000 { small.put(key, ()) }
  })

  expect small.size == 1000
}

type Capacity = Int where 0 <= it <= 2000
type Ratio = Int where 1 <= it <= 20

// Fills a table from the first keys of one that's `ratio` times as large, and has the same seed.
fn copy_of_first_keys<K: Hashed + Equal + Owned + Copy>(
  shape: Shape<Capacity>,
  ratio: Ratio,
  key_of: fn(Int) -> K,
) -> Table<K, ()> {
  var large = Table<K, ()>.new(shape.capacity * ratio, shape.seed)
  var small = Table<K, ()>.new(shape.capacity, shape.seed, shape.packing)
  for id in 0..large.capacity { large.put(key_of(id), ()) }
  large.each((_, key, _) => {
    if small.size < small.capacity { small.put(key, ()) }
  })

  small
}

test "any table can be filled from the first keys of another" (
  shape: Shape<Capacity>,
  ratio: Ratio,
) {
  expect copy_of_first_keys(shape, ratio, id => id).size == shape.capacity
  expect copy_of_first_keys<Text>(shape, ratio, id => "{id}").size == shape.capacity
}

test "a full cache has room again after it drops the first quarter of its entries" {
  var cache = Table<Int, ()>.new(10_000, seed: 77), asked = 0
  for key in 0..10_000 { cache.put(key, ()) }
  cache.retain((_, _) => {
    asked += 1
    asked > 2500
  })

  for key in 10_000..12_500 { cache.put(key, ()) }
  expect cache.size == 10_000
}

// Gathers the first ten keys of each batch of 500. The batches' table has seed 1.
fn gather_first_keys(edit gathered: Table<Int, ()>) {
  var batch = Table<Int, ()>.new(10_000, seed: 1)
  for start in 0..500_000 by 500 {
    for key in start..start + 500 { batch.put(key, ()) }
    for key in list_visit(batch, (_, key) => key, limit: 10) { gathered.put(key, ()) }
    batch.clear()
  }
}

test "the first keys of a table crowd one that has its seed and capacity, and not another" {
  var alike = Table<Int, ()>.new(10_000, seed: 1), other = Table<Int, ()>.new(10_000, seed: 2)
  expect gather_first_keys(edit alike) fails :crowded
  expect gather_first_keys(edit other) succeeds
  expect alike.size == 3588 and other.size == 10_000
}

// Which call a cache uses to choose the entries that it removes.
type Eviction = by_each | by_retain

// Removes `count` entries, from place `start` in the table's order on.
fn remove_run(edit map: Table<Int, ()>, eviction: Eviction, start: Int, count: Int) {
  match eviction {
    :by_each => {
      handles = list_visit(map, (handle, _) => handle)
      for handle in handles[start..start + count] { map.remove_at(handle) }
    }
    :by_retain => {
      var step = -1
      map.retain((_, _) => {
        step += 1
        not (start <= step < start + count)
      })
    }
  }
}

type Percent = Int where 0 <= it <= 100

test "a full table can go on replacing any run of the entries in its own order" (
  capacity: Capacity,
  seed: u64,
  position: Percent,
  share: Percent,
) {
  eviction = each(Eviction.all)
  count = (capacity * max(share, 1)).ceil_div(100)
  var map = Table<Int, ()>.new(capacity, seed)
  for key in 0..5 * capacity {
    if map.size == capacity {
      remove_run(edit map, eviction, (capacity - count) * position / 100, count)
    }

    expect map.put(key, ()) succeeds
  }
}

// Each round fills the table with the next whole numbers, and removes one part of its entries. The
// next round's part is `step` further on.
fn sweep(capacity: Size, seed: u64, eviction: Eviction, parts: Int, step: Int, rounds: Int) {
  part_size = capacity.ceil_div(parts)
  var map = Table<Int, ()>.new(capacity, seed), key = 0
  for round in 0..rounds {
    while map.size < capacity {
      map.put(key, ())
      key += 1
    }

    start = min(round * step % parts * part_size, capacity)
    remove_run(edit map, eviction, start, min(part_size, capacity - start))
  }
}

test "a full cache can evict each twentieth of its entries in turn" {
  eviction = each(Eviction.all)
  expect sweep(10_000, seed: 1, eviction: eviction, parts: 20, step: 1, rounds: 2000) succeeds
}

test "a full cache can evict every second part of its entries in turn" {
  expect sweep(20_000, seed: 5, eviction: :by_retain, parts: 32, step: 2, rounds: 1000) succeeds
}

// A smaller table could hide an uneven order in its overflow area.
type CacheSize = Int where 3000 <= it <= 6000
type Parts = Int where 2 <= it <= 100

test "a full table can go on replacing a part of its order, however that part moves" (
  capacity: CacheSize,
  seed: u64,
  parts: Parts,
  step: u8,
  eviction: Eviction,
) {
  expect sweep(capacity, seed, eviction, parts, step, rounds: 300) succeeds
}

test "a full table can go on replacing several parts of its order at once" (
  capacity: CacheSize,
  seed: u64,
  parts: Parts,
) {
  (part_size, gap) = (capacity.ceil_div(parts), each(2, 3))
  var map = Table<Int, ()>.new(capacity, seed)
  for key in 0..10 * capacity {
    if map.size == capacity {
      var place = -1
      map.retain((_, _) => {
        place += 1
        place / part_size % gap != 0
      })
    }

    expect map.put(key, ()) succeeds
  }
}

// Slots that are never freed only crowd a table of millions, after thousands of rounds. But a small
// table shows whether there are any.
test "no entry stays for ever in a cache that always evicts the same part of its order" {
  (eviction, quarter) = (each(Eviction.all), each(0..4))
  var map = Table<Int, ()>.new(10_000, seed: 1)
  for key in 0..300_000 {
    if map.size == 10_000 { remove_run(edit map, eviction, quarter * 2500, 2500) }
    map.put(key, ())
  }

  for key in 0..10_000 { expect not map.has(key) }
}

test "the smallest caches can evict by their order too" {
  capacity = each(1, 160, 161, 240, 480, 960)
  (parts, step) = each((20, 1), (32, 2), (48, 3), (100, 99))
  expect sweep(capacity, 1, :by_retain, parts, step, rounds: 1000) succeeds
}

test "a full cache can go on evicting a few entries near the start of a visit that it stops" {
  (start, count) = each((0, 1), (1, 1), (5, 10), (50, 1))
  var map = Table<Int, ()>.new(20_000, seed: 3)
  for key in 0..400_000 {
    if map.size == 20_000 {
      handles = list_visit(map, (handle, _) => handle, limit: start + count)
      for handle in handles[start..] { map.remove_at(handle) }
    }

    expect map.put(key, ()) succeeds
    expect map.occupancy.overflow.used == 0
  }
}
