import iceberg { Level, Packing, Table }
import ./helpers { Clash, clash, table_of_clashes }

fn occupancy_after(clashes: Int) -> Text { "{table_of_clashes(clashes).occupancy}" }

test occupancy_after {
  0   => "front 0/1088, back 0/160, overflow 0/64"
  64  => "front 64/1088, back 0/160, overflow 0/64"
  65  => "front 64/1088, back 1/160, overflow 0/64"
  96  => "front 64/1088, back 32/160, overflow 0/64"
  97  => "front 64/1088, back 32/160, overflow 1/64"
  160 => "front 64/1088, back 32/160, overflow 64/64"
}

fn level_of(map: Table<Clash, Int>, id: Int) -> Level? {
  map.level_at(try map.handle_of(clash(id)))
}

test "a freed slot goes to a new key, and not to an entry that spilled" {
  var map = table_of_clashes(100)
  for id in [5, 70, 99] { map.remove(clash(id)) }
  expect "{map.occupancy}" == "front 63/1088, back 31/160, overflow 3/64"

  for id in [64, 96] { map.put(clash(id), -1) }
  expect level_of(map, 64) == :back and level_of(map, 96) == :overflow and map.size == 97

  for id in 200..203 { map.put(clash(id), id) }
  expect level_of(map, 200) == :front and level_of(map, 201) == :back
  expect level_of(map, 202) == :overflow
}

fn figures_of_new(capacity: Size, packing: Packing) -> Text {
  "{Table<Int, Int>.new(capacity, 1, packing).occupancy}"
}

test figures_of_new {
  0, :turnover       => "front 0/64, back 0/32, overflow 0/64"
  16_320, :turnover  => "front 0/17408, back 0/2176, overflow 0/64"
  16_320, :fill_once => "front 0/15360, back 0/1920, overflow 0/64"
}
