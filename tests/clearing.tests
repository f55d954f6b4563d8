// An emptied table can be used like a new one, but never takes its old handles back.
import iceberg { Handle, Hashed, Hasher, Table }
import ./helpers { clash, keys_in_order, reloaded, table_of_clashes }

fn ann_and_bo() -> Table<Text, Int> {
  var staff = Table<Text, Int>.new(50, seed: 1)
  staff.put("Ann", 51)
  staff.put("Bo", 29)
  staff
}

test "an emptied table has no entries, and takes new ones" {
  var staff = ann_and_bo()
  tiny_ref = try staff.tiny_ref_of("Bo")
  staff.clear()
  expect staff.size == 0 and staff.capacity == 50
  expect "{staff.occupancy}" == "front 0/64, back 0/32, overflow 0/64"
  expect not staff.has("Ann") and not staff.has("Bo") and keys_in_order(staff).is_empty()
  expect staff.tiny_ref_of("Bo") is none and staff.follow("Bo", tiny_ref) is none

  cy = staff.put("Cy", 40)
  expect staff.size == 1 and staff.get("Cy") == 40 and staff.at(cy) == 40
  expect staff.follow("Cy", try staff.tiny_ref_of("Cy")) == 40
}

test "a crowded table fills from the front again once it's emptied" {
  var map = table_of_clashes(160)
  expect map.put(clash(160), 160) fails :crowded
  map.clear()
  expect "{map.occupancy}" == "front 0/1088, back 0/160, overflow 0/64"

  handle = map.put(clash(160), 160)
  expect map.level_at(handle) == :front
  for id in 161..320 { map.put(clash(id), id) }
  expect "{map.occupancy}" == "front 64/1088, back 32/160, overflow 64/64"
  expect map.put(clash(320), 320) fails :crowded
}

test "keys go in the same slots in an emptied table as in a new one" {
  var emptied = Table<Int, Int>.new(1000, seed: 7, packing: :fill_once)
  var fresh = Table<Int, Int>.new(1000, seed: 7, packing: :fill_once)
  for key in 0..1000 { emptied.put(key, key) }
  emptied.clear()

  for key in 1000..2000 {
    (in_emptied, in_fresh) = (emptied.put(key, key), fresh.put(key, key))
    expect (try emptied.level_at(in_emptied)) == fresh.level_at(in_fresh)
    expect (try emptied.tiny_ref_of(key)) == fresh.tiny_ref_of(key)
  }

  expect "{emptied.occupancy}" == "front 931/960, back 69/128, overflow 0/64"
  expect emptied.occupancy == fresh.occupancy and keys_in_order(emptied) == keys_in_order(fresh)
  expect emptied.put(2000, 0) fails :full
  expect fresh.put(2000, 0) fails :full
}

test "a table with no entries can be emptied, and keeps its capacity" {
  capacity = each(0, 1)
  var map = Table<Int, Int>.new(capacity, seed: 1)
  map.clear()
  map.clear()
  for key in 0..capacity { map.put(key, key) }
  expect map.put(-1, 0) fails :full
}

test "a table's copy and its earlier save keep their entries when it's emptied" {
  var staff = ann_and_bo()
  ann = try staff.handle_of("Ann")
  (copied, saved) = (copy staff, staff.save())
  staff.clear()

  expect staff.size == 0 and copied.save() == saved
  for other in [copied, Table<Text, Int>.load(saved, 50)] {
    expect other.size == 2 and other.get("Ann") == 51 and other.get("Bo") == 29
    expect other.at(ann) == 51
  }
}

test "an emptied table's save has none of its old keys, and loads with its whole capacity" {
  var staff = ann_and_bo()
  expect staff.save().contains("Ann")
  staff.clear()
  expect not staff.save().contains("Ann")

  var loaded = Table<Text, Int>.load(staff.save(), 50)
  expect loaded.size == 0 and loaded.capacity == 50
  for id in 0..50 { loaded.put("{id}", id) }
  expect loaded.size == 50
}

test "the handles from before a table was emptied stay rejected, on every level" {
  // Each batch puts the same keys in the same 160 slots.
  var map = table_of_clashes(0), stale = List<Handle<Int>>()
  reloads = each(false, true)
  for _ in 0..3 {
    batch = List.filled_by(160, id => map.put(clash(id), id))
    for handle in stale {
      expect map.at(handle) is none and map.remove_at(handle) is none
    }

    map.clear()
    stale += batch
    if reloads { map = reloaded(map) }
    expect stale.all(handle => map.at(handle) is none)
  }
}

data Reading { value: F64 }

Reading is Hashed {
  fn hash(self, hasher: Hasher) -> Hasher { hasher.add(@value.bits()) }
}

test "a table is emptied even of a key that no lookup finds" {
  var readings = Table<Reading, Int>.new(1, seed: 1)
  handle = readings.put(Reading { value: 0.0 / 0.0 }, 1)
  readings.clear()
  expect readings.size == 0 and readings.at(handle) is none
}
