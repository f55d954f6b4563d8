// Handles and one-byte references can be written as bytes, apart from their table.
import bytes { Bytes }
import iceberg { Handle, Table, TinyRef }
import ./helpers { Sensor }

data Clerk is Bytes { age: Int, boss: Handle<Clerk>? = none, desks: List<TinyRef> = [] }

test "a handle and a reference that are read back find their entry" {
  var staff = Table<Text, Clerk>.new(50, seed: 1)
  ann = staff.put("Ann", Clerk { age: 51 })
  handle = try bytes.try_decode<Handle<Clerk>>(bytes.encode(ann))
  tiny_ref = try bytes.try_decode<TinyRef>(bytes.encode(try staff.tiny_ref_of("Ann")))
  expect handle == ann and staff.at(handle)?.age == 51
  expect staff.follow("Ann", tiny_ref)?.age == 51
}

test "a record that holds handles and references reads back" (seed: u64, desks: List<TinyRef>) {
  var staff = Table<Text, Clerk>.new(50, seed)
  bo = Clerk { age: 29, boss: staff.put("Ann", Clerk { age: 51 }), desks }
  expect bytes.try_decode<Clerk>(bytes.encode(bo)) == bo
}

test "a handle can be written even if its value can't" {
  var sensors = Table<Int, Sensor>.new(1, seed: 1)
  handle = sensors.put(1, Sensor { reading: 20.5 })
  expect bytes.try_decode<Handle<Sensor>>(bytes.encode(handle)) == handle
}
