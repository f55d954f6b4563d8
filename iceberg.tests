// These tests reach inside the table. Those in tests/ see only what a user would.

test "a worn-out slot is retired, and the table carries on without it" {
  var map = Table<Int, Int>.new(60, seed: 1)  // This has one front bucket, which starts at slot 0.
  oldest = map.put(1, 10)
  map.remove(1)
  slots.skip_to_last_use(edit map.slots, 0)
  last = map.put(1, 20)
  expect map.slots.locate(last) == 0
  map.remove(1)

  expect map.slots.locate(map.put(1, 30)) == 1
  expect map.at(oldest) is none and map.at(last) is none and map.get(1) == 30
  expect map.occupancy.front == LevelOccupancy { used: 1, slots: 63 }
}
