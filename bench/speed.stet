// Times a full table beside the built-in Map. Its argument is the number of entries.
import iceberg { Table }
import random

// Prints the time for each item. It prints their total too, so that the work can't be dropped.
inline fn time<T>(label: Str, items: [T], rounds: Int, work: fn(T) -> Int) {
  start = Clock.monotonic()
  var total = 0
  for _ in 0..rounds {
    for item in items { total += work(item) }
  }

  nanos = (Clock.monotonic() - start).float_seconds() * 1e9 / F64(rounds * items.size)
  Console.print("{label.pad_end(20)}{nanos.to_fixed(1).pad_start(7)} ns   (total {total})")
}

fn shuffled(count: Size, seed: u64) -> List<Int> {
  var keys = List.filled_by(count, key => key), rng = random.new(seed)
  rng.shuffle(edit keys)
  keys
}

fn time_table(keys: [Int], lookups: [Int], rounds: Int) {
  var map = Table<Int, Int>.new(keys.size, seed: 1)
  time("table put", keys, 1, key => {
    _ = map.put(key, key) catch _ { panic("the table has room for every key") }
    1
  })

  time("table get", lookups, rounds, key => map.get(key) else panic("a key was lost"))
  time("table get, missing", lookups, rounds, key => Int(map.has(key + keys.size)))

  links = lookups.map(key => (key, map.tiny_ref_of(key) else panic("a key was lost")))
  time("table follow", links, rounds, link => map.follow(link.0, link.1) else panic("it moved"))

  handles = lookups.map(key => map.handle_of(key) else panic("a key was lost"))
  time("table at", handles, rounds, handle => map.at(handle) else panic("it moved"))
  time("table remove", lookups, 1, key => map.remove(key) else panic("a key was lost"))
}

fn time_map(keys: [Int], lookups: [Int], rounds: Int) {
  var map = Map<Int, Int>()
  map.reserve(keys.size)
  time("Map put", keys, 1, key => {
    map[key] = key
    1
  })

  time("Map get", lookups, rounds, key => map[key])
  time("Map get, missing", lookups, rounds, key => Int(map.has(key + keys.size)))
  time("Map remove", lookups, 1, key => map.swap_remove(key) else panic("a key was lost"))
}

type Count = Size where it > 0

fn main() -> u8 {
  count = Count.of(Env.args().first()?.to_int() else 0) else {
    Log.line("usage: speed ENTRIES")
    return 2
  }

  keys = shuffled(count, seed: 1)
  lookups = shuffled(count, seed: 2)
  rounds = Int(10_000_000).ceil_div(count)
  time_table(keys, lookups, rounds)
  time_map(keys, lookups, rounds)
  0
}
