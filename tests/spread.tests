// Keys that follow a pattern have to spread as well as random ones, or they'd be refused.
import iceberg { Handle, Hashed, Table }

// Fills the densest kind of table. Random keys put about 8% of its entries in the back, which has
// room for 11.8%, and none in the overflow area.
fn spreads_well<K: Hashed + Equal + Owned>(seed: u64, key_of: fn(Int) -> K) -> Bool {
  var map = Table<K, ()>.new(4352, seed, :fill_once)
  for id in 0..map.capacity { map.put(key_of(id), ()) }
  map.size == 4352 and map.occupancy.back.used < 460 and map.occupancy.overflow.used == 0
}

test "numbers that are a fixed step apart spread well" {
  step = each(1, -1, 3, 1000, 7919, 1 << 16, (1 << 32) - 1, 1 << 32, (1 << 32) + 1, 1 << 50)
  expect spreads_well(each(0, 1), id => id * step)
}

test "texts that differ only in a number spread well" {
  padding = "-".repeat(each(0, 6, 20, 44, 100))
  expect spreads_well<Text>(0, id => "{padding}{id}")
    and spreads_well<Text>(0, id => "{id}{padding}")
}

test "the cells of a grid spread well" {
  width = each(2, 64, 1000)
  expect spreads_well(0, id => (id / width, id % width))
  expect spreads_well(0, id => ((id / width) << 32) + id % width)
}

// A row of three columns, which are 16 bytes wide and each have one character.
fn row(id: Int) -> Text {
  [id % 16, id / 16 % 16, id / 256].map(n => "{Char(u8(48 + n))}".pad_end(16)).join("")
}

fn two_character_code(id: Int) -> Text { "{Char(u8(48 + id % 66))}{Char(u8(48 + id / 66))}" }

test "texts that are every combination of a few characters spread well" {
  expect spreads_well(47_357, row)
  expect spreads_well(127_097, two_character_code)
}

test "short texts spread well under a seed that draws a secret of zero" {
  expect spreads_well<Text>(2_691_343_689_449_507_777, id => "{id}")
}

// Handles differ in their slots, their serials or their tables.
type Source = one_table | one_slot | many_tables

fn handles_from(source: Source, seed: u64) -> List<Handle<()>> {
  var map = Table<Int, ()>.new(4352, seed), handles = List<Handle<()>>()
  for id in 0..4352 {
    match source {
      :one_table => handles.push(map.put(id, ()))
      :one_slot => {
        handles.push(map.put(0, ()))
        map.remove(0)
      }
      :many_tables => {
        map = Table.new(1, seed +% u64(id))
        handles.push(map.put(0, ()))
      }
    }
  }

  handles
}

test "handles and pairs of them spread well, even under the seed that they came from" {
  handles = handles_from(each(Source.all), seed: 0)
  seed: u64 = each(0, 1)
  expect spreads_well(seed, id => handles[id])
  expect spreads_well(seed, id => (handles[id], handles[id]))
  expect spreads_well(seed, id => (handles[id / 66], handles[id % 66]))
}
