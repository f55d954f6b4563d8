const mark: u64 = 0xa5c3_96f0_1e78_d24b

fn entry(key: Text) -> Entry<Text, Int> { Entry { key, value: key.size } }

test "a handle is rejected once its entry has gone, even if another takes the slot" {
  count = each(1, 2, 3, 255, 256, 257)
  slot = each(0, count - 1)
  var slots = Slots<Text, Int>.new(count, mark)
  slots.fill(slot, entry("seal"))
  seal = slots.handle(slot)
  expect slots.locate(seal) == slot

  expect slots.vacate(slot) == entry("seal")
  expect slots.locate(seal) is none

  slots.fill(slot, entry("walrus"))
  expect slots.locate(seal) is none and slots.locate(slots.handle(slot)) == slot
}

test "no handle finds anything in empty slots" (stamp: u64) {
  expect Slots<Text, Int>.new(5, mark: each(0, mark)).locate(Handle { stamp }) is none
}

test "a slot wears out before its count can start over" {
  var slots = Slots<Text, Int>.new(3, mark)
  slot = each(0..3)
  skip_to_last_use(edit slots, slot)
  expect not slots.is_worn_out(slot)

  slots.fill(slot, entry("seal"))
  seal = slots.handle(slot)
  expect slots.locate(seal) == slot
  _ = slots.vacate(slot)
  expect slots.is_worn_out(slot) and slots.locate(seal) is none
}

test "handles stay apart as the counter stops, and as a serial outgrows its low piece" {
  var slots = Slots<Text, Int>.new(3, mark), stale = List<Handle<Int>>()
  kept = slots.fill(2, entry("kept"))
  skip_to_counter_end(edit slots, each(0, 1, 2, 5))
  for round in 0..12 {
    slot = round % 2
    handle = slots.fill(slot, entry("seal"))
    expect handle == slots.handle(slot) and slots.locate(handle) == slot
    expect slots.locate(kept) == 2 and stale.all(each => slots.locate(each) is none)
    _ = slots.vacate(slot)
    stale.push(handle)
  }
}

// The counter may have cost a slot all the serials up to its end.
test "each slot of a table for a million entries has nearly 2^43 serials" {
  slots = Slots<Bool, ()>.new(1_200_000, mark)
  expect slots.last_serial - slots.counter_end == (1 << 43) - (1 << 32)
}

test "every bit of a handle counts in its hash" {
  stamps = List.filled_by(64, bit => u64(1) << bit) + [0]
  hashes = stamps.map(stamp => hashing.hash_of(Handle<Int> { stamp }, hashing.seeded(1)))
  expect Set.of(hashes).size == 65
}
