// A table rejects the handles of any table that was made with another seed, capacity or packing.
import iceberg { Handle, Packing, Table }
import ./helpers { Shape, filled, list_visit }

test "Ann's handle in staff doesn't find Bo in guests" {
  var staff = Table<Text, Int>.new(50, seed: 1), guests = Table<Text, Int>.new(50, seed: 6)
  ann = staff.put("Ann", 51)
  guests.put("Bo", 29)

  expect guests.at(ann) is none and guests.key_at(ann) is none and guests.level_at(ann) is none
  expect guests.remove_at(ann) is none
  expect guests.size == 1 and guests.get("Bo") == 29
  expect staff.at(ann) == 51
}

fn count_accepted(map: Table<Int, Int>, from: Table<Int, Int>) -> Int {
  list_visit(from, (handle, _) => handle).count(handle => map.at(handle) is not none)
}

test "tables whose capacities differ by one reject each other's handles" {
  first = filled(1000, seed: 7, packing: :turnover, keys: 1000)
  second = filled(1001, seed: 7, packing: :turnover, keys: 1000)
  expect count_accepted(second, from: first) == 0 and count_accepted(first, from: second) == 0
}

test "tables that differ only in their packing reject each other's handles" {
  first = filled(50, seed: 7, packing: :turnover, keys: 50)
  second = filled(50, seed: 7, packing: :fill_once, keys: 50)
  expect count_accepted(second, from: first) == 0 and count_accepted(first, from: second) == 0
}

test "no handle is accepted in 1,000 pairs of full tables whose seeds are neighbors" {
  for s in 0..1000 {
    first = filled(1000, seed: u64(2 * s), packing: :turnover, keys: 1000)
    second =
      filled(1000, seed: u64(2 * s + 1), packing: :turnover, keys: 1000, first_key: 1_000_000)
    expect count_accepted(second, from: first) == 0
  }
}

test "a copy accepts the handles that were good when it was copied" {
  var staff = Table<Text, Int>.new(50, seed: 1)
  ann = staff.put("Ann", 51)
  snapshot = copy staff
  staff.remove("Ann")
  expect staff.at(ann) is none and snapshot.at(ann) == 51
}

type Capacity = Int where 0 <= it <= 500

// Puts `puts` keys in a new table, dropping the oldest whenever it's half full. Returns the table
// and every handle that it gave out.
fn used(shape: Shape<Capacity>, puts: Int) -> (Table<Int, Int>, List<Handle<Int>>) {
  var map = Table<Int, Int>.new(shape.capacity, shape.seed, shape.packing)
  var handles = List<Handle<Int>>()
  if shape.capacity == 0 { return (map, handles) }

  for key in 0..puts {
    map.remove(key - shape.capacity.ceil_div(2))
    handles.push(map.put(key, key))
  }

  (map, handles)
}

test "a table rejects every handle of one that differs in any way, and stays as it was" (
  ours: Shape<Capacity>,
  other: Shape<Capacity>,
  puts: u8,
) {
  theirs = Shape<Capacity> {
    capacity: each(ours.capacity, other.capacity),
    seed: each(ours.seed, other.seed),
    packing: each(Packing.all),
  }

  if theirs == ours { return }
  (before, own_handles) = used(ours, 4 * Int(puts) + 1)
  var map = copy before
  for handle in used(theirs, 4 * Int(puts) + 1).1 {
    expect map.at(handle) is none and map.key_at(handle) is none and map.level_at(handle) is none
    expect map.remove_at(handle) is none
  }

  expect map.size == before.size and map.occupancy == before.occupancy
  expect own_handles.all(handle => map.at(handle) == before.at(handle))
}

// One difference mustn't make up for another, as a higher seed might for a lower capacity.
test "no two of a grid of neighboring tables accept each other's handles" {
  first_seed: u64 = each(0, u64.max_value() - 7)
  var tables = List<Table<Int, Int>>()
  for step in 0..8 {
    for capacity in 50..66 {
      for packing in Packing.all {
        tables.push(filled(capacity, first_seed + u64(step), packing, keys: 50))
      }
    }
  }

  for i, owner in tables {
    handles = list_visit(owner, (handle, _) => handle)
    for j, map in tables {
      expect handles.count(handle => map.at(handle) is not none) == if i == j { 50 } else { 0 }
    }
  }
}
