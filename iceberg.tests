// These tests reach inside the table. Those in tests/ see only what a user would. Retired slots
// are tested in parts/bookkeeping.tests, and forged saves in parts/saving.tests.
import random

// ## The model

// Keys share a hash when their ids are equal modulo `families`.
data Name is Bytes { id: Int, families: Int }

Name is Hashed {
  fn hash(self, hasher: Hasher) -> Hasher { hasher.add(@id % @families) }
}

data Placed { value: Int, slot: Int, level: Level, handle: Handle<Int>, tiny_ref: TinyRef }

// The plain version of the table. All that it takes from the real one is where a key's buckets are.
type Model {
  entries: Map<Name, Placed> = Map(),
  taken: Set<Int> = Set(),
  ever_taken: Set<Int> = Set(),
  stale: List<Handle<Int>> = [],
  worn: Set<Int> = Set(),  // Each of these slots is retired when its next entry is removed.
  retired: List<Level> = [],
}

fn Model.free_slots(self, start: Int, count: Int) -> List<Int> {
  List.filled_by(count, i => start + i).filter(slot => not @taken.has(slot))
}

// The level that a new key belongs on, and the slots there that it may get.
fn Model.choices(self, route: layout.Route) -> (Level, List<Int>) {
  front = @free_slots(route.front, 64)
  if not front.is_empty() { return (:front, front) }

  first = @free_slots(route.first_back, 16)
  second = @free_slots(route.second_back, 16)
  if first.is_empty() and second.is_empty() { return (:overflow, @free_slots(route.overflow, 64)) }
  if first.size >= second.size { (:back, first) } else { (:back, second) }
}

fn Model.put(edit self, edit map: Table<Name, Int>, key: Name, value: Int) {
  if edit @entries.get(key) is some(placed) {
    placed.value = value
    expect map.put(key, value) == placed.handle
    return
  }

  (level, choices) = @choices(map.layout.route(hashing.hash_of(key, map.hasher)))
  if @entries.size == map.capacity {
    expect map.put(key, value) fails :full
  } else if choices.is_empty() {
    expect map.put(key, value) fails :crowded
  } else {
    handle = map.put(key, value)
    slot = map.slots.locate(handle) else panic("a new handle has no slot")
    tiny_ref = map.tiny_ref_of(key) else panic("a new key has no reference")
    expect choices.has(slot)
    @taken.add(slot)
    @ever_taken.add(slot)
    @entries[key] = Placed { value, slot, level, handle, tiny_ref }
  }
}

fn Model.remove(edit self, edit map: Table<Name, Int>, key: Name, by_handle: Bool) {
  placed = @entries.swap_remove(key) else {
    expect not map.has(key) and map.remove(key) is none
    return
  }

  removed = if by_handle { map.remove_at(placed.handle)?.value } else { map.remove(key) }
  expect removed == placed.value
  expect not map.has(key) and map.follow(key, placed.tiny_ref) is none
  @release(placed)
}

fn Model.release(edit self, placed: Placed) {
  @stale.push(placed.handle)
  if @worn.has(placed.slot) {
    @retired.push(placed.level)
  } else {
    _ = @taken.swap_remove(placed.slot)
  }
}

// Changes a value in place, by one of the three calls that lend it.
fn Model.write(edit self, edit map: Table<Name, Int>, key: Name, value: Int, way: Int) {
  edit placed = @entries.get(key) else return
  placed.value = value
  match way {
    0 => if edit map.get(key) is some(place) { place = value }
    1 => if edit map.at(placed.handle) is some(place) { place = value }
    else => if edit map.follow(key, placed.tiny_ref) is some(place) { place = value }
  }
}

// Removes about one entry in eight, and sees that each entry is asked about once.
fn Model.thin_out(edit self, edit map: Table<Name, Int>) {
  var asked = List<Int>()
  map.retain((key, value) => {
    asked.push(key.id)
    (key.id + value) % 8 != 0
  })

  expect asked.sorted() == @entries.keys().map(key => key.id).sorted()
  for key, placed in copy @entries {
    if (key.id + placed.value) % 8 == 0 {
      _ = @entries.swap_remove(key)
      @release(placed)
    }
  }
}

fn Model.clear(edit self, edit map: Table<Name, Int>) {
  map.clear()
  for key, placed in replace(edit @entries, Map()) {
    expect not map.has(key) and map.follow(key, placed.tiny_ref) is none
    @release(placed)
  }
}

fn Model.compare(self, map: Table<Name, Int>) {
  expect map.size == @entries.size
  expect @stale.all(handle => map.at(handle) is none)

  for key, placed in @entries {
    expect map.slots.locate(placed.handle) == placed.slot
    expect map.level_at(placed.handle) == placed.level and map.key_at(placed.handle) == key
    expect map.handle_of(key) == placed.handle and map.tiny_ref_of(key) == placed.tiny_ref
    expect map.get(key) == placed.value and map.at(placed.handle) == placed.value
    expect map.follow(key, placed.tiny_ref) == placed.value
    expect map.handle_by(key, other => other == key) == placed.handle
  }

  var visited = Set<Name>()
  map.each((handle, key, value) => {
    expect not visited.has(key) and @entries[key].handle == handle and @entries[key].value == value
    visited.add(key)
  })

  expect visited.size == @entries.size

  for level in Level.all {
    expect map.occupancy.of(level).used == @entries.count((_, placed) => placed.level == level)
    expect map.occupancy.of(level).slots
      == map.layout.slots_in(level) - @retired.count(each => each == level)
  }
}

// Saves the table, and carries on with the one that's loaded.
fn Model.reload(self, edit map: Table<Name, Int>) {
  saved = map.save()
  data_sizes =
    @entries.map((key, placed) => bytes.encode(key).size + bytes.encode(placed.value).size)
  expect saved.size <= 1000 + 16 * @ever_taken.size + data_sizes.sum()

  map = Table<Name, Int>.load(saved, map.capacity)
  expect map.save() == saved
}

// ## The table against the model

// Each round mostly puts or mostly removes, so the table fills, drains and fills again. The last
// two start by emptying it.
fn run_against_model(
  capacity: Size,
  families: Int,
  packing: Packing,
  seed: u64,
  reloads: Bool = false,
) -> ignorable Model {
  var map = Table<Name, Int>.new(capacity, seed, packing), model = Model {}, rng = random.new(seed)

  // Half of the tables use up their counter of serials along the way.
  if seed % 2 == 0 { slots.skip_to_counter_end(edit map.slots, u32(capacity)) }

  // In a quarter of them, every fifth slot is about to wear out.
  if seed % 4 == 3 {
    for slot in 0..map.slots.count() by 5 {
      slots.skip_to_last_use(edit map.slots, slot)
      model.worn.add(slot)
    }
  }

  for round, percent_puts in [100, 70, 10, 90, 50, 100, 70] {
    if round >= 5 {
      model.clear(edit map)
      if reloads { model.reload(edit map) }
      model.compare(map)
    }

    for _ in 0..2 * capacity + 2 {
      key = Name { id: rng.below(2 * capacity + 2), families }
      if rng.below(100) < percent_puts {
        model.put(edit map, key, rng.below(1_000_000))
      } else {
        model.remove(edit map, key, by_handle: rng.below(2) == 0)
      }

      written = Name { id: rng.below(2 * capacity + 2), families }
      model.write(edit map, written, rng.below(1_000_000), way: rng.below(3))
    }

    if reloads { model.reload(edit map) }
    model.compare(map)
    model.thin_out(edit map)
    model.compare(map)
  }

  model
}

test "it agrees with the model, whether keys collide always, often or by chance" {
  run_against_model(
    500,
    families: each(1, 3, 20, 1_000_000),
    packing: each(Packing.all),
    seed: each(1, 2, 3),
  )
}

test "it agrees with the model on generated tables" (
  capacity: u8,
  families: u8,
  packing: Packing,
  seed: u64,
) {
  run_against_model(capacity, Int(families) + 1, packing, seed)
}

// The model ends up with every handle that the run was given.
test "a table that's saved and loaded after each round answers as one that never is" {
  (capacity, families) = each((0, 1), (61, 1_000_000), (300, 1), (300, 5), (300, 1_000_000))
  packing = each(Packing.all)
  seed: u64 = each(1, 2, u64.max_value())
  expect run_against_model(capacity, families, packing, seed, reloads: true)
    == run_against_model(capacity, families, packing, seed)
}

// ## What a seed keeps apart

// Picks 100 keys that share a front bucket under one seed, and counts those that spill under
// another.
fn count_spills<K: Hashed + Equal + Owned>(
  known_seed: u64,
  seed: u64,
  key_of: fn(Int) -> K,
) -> Int {
  known = Table<K, ()>.new(1000, known_seed)
  var map = Table<K, ()>.new(1000, seed)
  for id in 0..10_000 {
    is_chosen = known.layout.front_of(hashing.hash_of(key_of(id), known.hasher)) == 0
    if is_chosen and map.size < 100 { map.put(key_of(id), ()) }
  }

  expect map.size == 100
  map.size - map.occupancy.front.used
}

test "keys that were chosen to crowd one seed's table don't crowd another's" {
  seed: u64 = each(1, 0, 3, (1 << 32) + 1, (1 << 63) + 1)
  expected = if seed == 1 { 100 - 64 } else { 0 }
  padding = "-".repeat(each(0, 20, 100))
  expect count_spills(1, seed, id => id) == expected
  expect count_spills<Text>(1, seed, id => "{padding}{id}") == expected
}

type Neighbor = next_seed | seed_bit | next_capacity | other_packing

// The `n`th pair of empty tables that differ in just that way.
fn neighbors(neighbor: Neighbor, n: Size) -> (Table<Int, ()>, Table<Int, ()>) {
  seed = u64(n)
  match neighbor {
    :next_seed => (Table.new(50, seed), Table.new(50, seed + 1))
    :seed_bit => (Table.new(50, seed), Table.new(50, seed ^ (u64(1) << (11 + n % 53))))
    :next_capacity => (Table.new(n, 7), Table.new(n + 1, 7))
    :other_packing => (Table.new(n % 50, seed / 50), Table.new(n % 50, seed / 50, :fill_once))
  }
}

// No test could see odds of one in 2^64, but it can see whether all 64 bits go toward them. Random
// bits would differ in 1,000 of the pairs, give or take 22.
test "neighboring tables' handles for one slot and serial differ as random bytes would" {
  neighbor = each(Neighbor.all)
  differences = List.filled_by(2000, n => {
    (first, second) = neighbors(neighbor, n)
    slots.stamp_of(first.slots.handle(0)) ^ slots.stamp_of(second.slots.handle(0))
  })

  expect Set.of(differences).size == 2000
  for bit in 0..64 {
    expect 900 < differences.count(difference => (difference >> bit) & 1 == 1) < 1100
  }
}
