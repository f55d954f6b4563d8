// A slot that has used up its serials is retired for good.

test "a worn-out slot is retired, and the table carries on without it" {
  var map = Table<Int, Int>.new(60, seed: 1)  // This has one front bucket, which starts at slot 0.
  home = layout.home_of(hashing.hash_of(1, map.hasher))
  oldest = map.put(1, 10)
  map.remove(1)
  slots.skip_to_last_use(edit map.slots, home)
  last = map.put(1, 20)
  expect map.slots.locate(last) == home
  map.remove(1)

  expect map.slots.locate(map.put(1, 30)) == home + 1
  expect map.at(oldest) is none and map.at(last) is none and map.get(1) == 30
  expect map.occupancy.front == LevelOccupancy { used: 1, slots: 63 }
}

test "a retired slot stays retired when it's saved and loaded" {
  var map = Table<Int, Int>.new(50, seed: 1)
  home = layout.home_of(hashing.hash_of(1, map.hasher))
  slots.skip_to_last_use(edit map.slots, home)
  last = map.put(1, 10)
  map.remove(1)

  var loaded = Table<Int, Int>.load(map.save(), 50)
  expect "{loaded.occupancy}" == "front 0/63, back 0/32, overflow 0/64"
  for key in 0..1000 {
    loaded.remove(key - 50)
    handle = loaded.put(key, key)
    expect (try loaded.slots.locate(handle)) != home and loaded.at(last) is none
  }
}

test "emptying a table retires a slot that's on its last use, and brings back none that's retired" {
  var map = Table<Int, Int>.new(50, seed: 1)
  home = layout.home_of(hashing.hash_of(1, map.hasher))
  slots.skip_to_last_use(edit map.slots, home)
  last = map.put(1, 10)

  for _ in 0..2 {
    map.clear()
    expect "{map.occupancy}" == "front 0/63, back 0/32, overflow 0/64"
    for key in 0..50 { map.put(key, key) }
    expect map.slots.entry(home) is none and map.at(last) is none
  }
}
