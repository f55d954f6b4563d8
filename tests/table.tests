import iceberg { Entry, Handle, NoRoom, Table }
import ./helpers { Clash, clash, table_of_clashes }

test "a value is found by its key and by its handle, until it's removed" {
  var depths = Table<Text, Int>.new(10, seed: 1)
  seal = depths.put("seal", 600)
  expect depths.get("seal") == 600 and depths.has("seal") and depths.handle_of("seal") == seal
  expect depths.at(seal) == 600 and depths.key_at(seal) == "seal" and depths.size == 1

  expect depths.remove("seal") == 600
  expect depths.get("seal") is none and not depths.has("seal") and depths.handle_of("seal") is none
  expect depths.remove("seal") is none and depths.size == 0
}

test "an entry keeps its handle when its value changes" {
  var depths = Table<Text, Int>.new(1, seed: 1)
  seal = depths.put("seal", 600)
  expect depths.put("seal", 700) == seal and depths.size == 1
  if edit depths.get("seal") is some(depth) { depth += 10 }
  if edit depths.at(seal) is some(depth) { depth += 1 }
  expect depths.remove_at(seal) == Entry<Text, Int> { key: "seal", value: 711 }
}

test "a removed entry's handle is rejected on every level, whichever key takes its slot" {
  // With all 160 of the family's slots taken, the newcomer can only get the one that's freed.
  var map = table_of_clashes(160)
  id = each(0, 63, 64, 95, 96, 159)
  stale = try map.handle_of(clash(id))
  map.remove(clash(id))
  expect map.at(stale) is none

  fresh = map.put(clash(each(id, 500)), -1)
  expect map.at(stale) is none and map.key_at(stale) is none and map.remove_at(stale) is none
  expect map.at(fresh) == -1 and map.size == 160
}

test "a table takes exactly as many keys as its capacity" {
  capacity = each(0, 1, 60, 61, 68, 69, 1000)
  var map = Table<Int, Int>.new(capacity, seed: 1, packing: each(:turnover, :fill_once))
  for key in 0..capacity { map.put(key, key) }
  expect map.put(-1, 0) fails :full
  expect map.size == capacity and not map.has(-1)
}

test "a key whose slots are all taken is refused, and other keys aren't" {
  var map = table_of_clashes(160)
  expect map.put(clash(160), 0) fails :crowded
  expect map.size == 160 and not map.has(clash(160))
  for id in 0..160 { expect map.get(clash(id)) == id }
  expect map.put(clash(159), 0) succeeds
  expect map.put(Clash { family: 1, id: 0 }, 0) succeeds
}

test "a refusal says why" {
  expect "{NoRoom.full}" == "the table is at its capacity"
  expect "{NoRoom.crowded}" == "the key's buckets and the overflow area are all full"
}

unique type Link { next: Handle<Link>? }

test "a value needn't be copyable, and may hold a handle into its own table" {
  var links = Table<(Int, Text), Link>.new(2, seed: 1)
  last = links.put((1, "last"), Link { next: none })
  links.put((0, "first"), Link { next: last })
  expect (try links.remove((0, "first"))).next == last
}

test "a key can be looked up by borrowed text" {
  var depths = Table<(Int, Text), Int>.new(10, seed: 1)
  seal = depths.put((1, "seal"), 600)
  for word in "seal orca".words() {
    found = depths.handle_by((1, word), key => key.0 == 1 and key.1 == word)
    expect found == if word == "seal" { some(seal) } else { none }
  }

  expect depths.handle_by((1, "seal"), _ => false) is none
}
