// A handle can be a key, or a part of one.
import iceberg { Handle, Hashed, Hasher, Table }
import ./helpers { Sensor, clash, table_of_clashes }

test "a link is keyed by its ends in order, and outlasts the entry at either" {
  var staff = Table<Text, Int>.new(50, seed: 1)
  var links = Table<(Handle<Int>, Handle<Int>), Int>.new(50, seed: 2)
  ann = staff.put("Ann", 51)
  bo = staff.put("Bo", 29)
  links.put((ann, bo), 1)
  links.put((bo, ann), 2)
  expect links.size == 2

  staff.remove("Ann")
  new_ann = staff.put("Ann", 51)
  expect links.get((new_ann, bo)) is none and links.get((ann, bo)) == 1
  expect links.get((bo, ann)) == 2 and links.size == 2
}

test "each entry that a slot has had is another key" {
  // With the family's other slots all taken, every newcomer gets the same one.
  var map = table_of_clashes(159), rounds = Table<Handle<Int>, Int>.new(1000, seed: 1)
  var handles = List<Handle<Int>>()
  for round in 0..1000 {
    handle = map.put(clash(159), round)
    rounds.put(handle, round)
    handles.push(handle)
    map.remove_at(handle)
  }

  for round, handle in handles { expect rounds.get(handle) == round }
}

data Channel { sensor: Handle<Sensor>, name: Text }

Channel is Hashed {
  fn hash(self, hasher: Hasher) -> Hasher { hasher.add(@sensor).add(@name) }
}

fn are_two_keys<K: Hashed + Equal + Owned + Copy>(first: K, second: K) -> Bool {
  var map = Table<K, Int>.new(10, seed: 1)
  map.put(first, 0)
  map.put(second, 2)
  map.put(first, 1)
  map.size == 2 and map.get(first) == 1 and map.get(second) == 2
}

test "any handle is a key, alone or in a pair, an array, a list or a record" {
  var indoors = Table<Int, Sensor>.new(10, seed: 1), outdoors = Table<Int, Sensor>.new(10, seed: 2)
  a = indoors.put(1, Sensor { reading: 20.5 })
  b = each(indoors.put(2, Sensor { reading: 19.0 }), outdoors.put(1, Sensor { reading: 20.5 }))

  expect are_two_keys(a, b) and are_two_keys((a, 7), (b, 7)) and are_two_keys([a, b], [b, a])
  expect are_two_keys<List<Handle<Sensor>>>([a, b], [a, a])
  expect are_two_keys(Channel { sensor: a, name: "heat" }, Channel { sensor: b, name: "heat" })
}

test "all 90,000 pairs of 300 handles fit in the densest table" {
  seed = u64(each(0..10))
  var nodes = Table<Int, Int>.new(300, seed), handles = List<Handle<Int>>()
  for id in 0..300 { handles.push(nodes.put(id, id)) }

  var links = Table<(Handle<Int>, Handle<Int>), Int>.new(90_000, seed, :fill_once)
  for n in 0..90_000 {
    expect links.put((handles[n / 300], handles[n % 300]), n) succeeds
  }

  for n in 0..90_000 { expect links.get((handles[n / 300], handles[n % 300])) == n }
}
