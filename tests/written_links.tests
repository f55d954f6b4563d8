// Handles and one-byte references can be written as bytes, apart from their table.
import bytes { Bytes }
import iceberg { Handle, Table, TinyRef }

data Person is Bytes { age: Int, boss: Handle<Person>? = none, desks: List<TinyRef> = [] }

test "a handle and a reference that are read back find their entry" {
  var staff = Table<Text, Person>.new(50, seed: 1)
  ann = staff.put("Ann", Person { age: 51 })
  handle = try bytes.try_decode<Handle<Person>>(bytes.encode(ann))
  tiny_ref = try bytes.try_decode<TinyRef>(bytes.encode(try staff.tiny_ref_of("Ann")))
  expect handle == ann and staff.at(handle)?.age == 51
  expect staff.follow("Ann", tiny_ref)?.age == 51
}

test "a record that holds handles and references reads back" (seed: u64, desks: List<TinyRef>) {
  var staff = Table<Text, Person>.new(50, seed)
  bo = Person { age: 29, boss: staff.put("Ann", Person { age: 51 }), desks }
  expect bytes.try_decode<Person>(bytes.encode(bo)) == bo
}

unique type Sensor { reading: F64 }

test "a handle can be written even if its value can't" {
  var sensors = Table<Int, Sensor>.new(1, seed: 1)
  handle = sensors.put(1, Sensor { reading: 20.5 })
  expect bytes.try_decode<Handle<Sensor>>(bytes.encode(handle)) == handle
}
