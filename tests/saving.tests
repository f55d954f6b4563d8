// A loaded table is a copy of the one that was saved.
import bytes
import iceberg { Handle, Table, TinyRef }
import ./helpers { Person, clash, keys_in_order, reloaded, table_of_clashes }

test "handles and references find their entries in the loaded table" {
  var staff = Table<Text, Person>.new(50, seed: 1)
  ann = staff.put("Ann", Person { age: 51 })
  staff.put("Bo", Person { age: 29, boss: ann })
  links = bytes.encode((ann, try staff.tiny_ref_of("Bo")))

  loaded = Table<Text, Person>.load(staff.save(), 50)
  (handle, tiny_ref) = try bytes.try_decode<(Handle<Person>, TinyRef)>(links)
  expect loaded.size == 2 and loaded.capacity == 50
  expect "{loaded.occupancy}" == "front 2/64, back 0/32, overflow 0/64"
  expect loaded.key_at(handle) == "Ann" and loaded.at(handle)?.age == 51
  expect loaded.follow("Bo", tiny_ref) == Person { age: 29, boss: handle }
  expect Table<Text, Person>.load(staff.save(), 49) fails :too_large
}

test "a removed entry's handle stays rejected, and both tables give the same new one" {
  var staff = Table<Text, Int>.new(50, seed: 1)
  stale = staff.put("Ann", 51)
  staff.remove("Ann")

  var loaded = reloaded(staff)
  expect loaded.put("Ann", 51) == staff.put("Ann", 51)
  expect loaded.at(stale) is none and staff.at(stale) is none
}

test "a save from before a removal has the entry, and its handle finds it there" {
  var staff = Table<Text, Int>.new(50, seed: 1)
  ann = staff.put("Ann", 51)
  saved = staff.save()
  staff.remove("Ann")
  staff.put("Ann", 23)
  expect staff.at(ann) is none and Table<Text, Int>.load(saved, 50).at(ann) == 51
}

test "a table of capacity 0 loads with a limit of 0, and is full" {
  var loaded = reloaded(Table<Text, Int>.new(0, seed: 1))
  expect loaded.put("Ann", 51) fails :full
}

test "entries that spilled stay where they were, though their front bucket has room" {
  var map = table_of_clashes(160)
  for id in 0..10 { map.remove(clash(id)) }

  var loaded = reloaded(map)
  expect "{loaded.occupancy}" == "front 54/1088, back 32/160, overflow 64/64"
  expect keys_in_order(loaded) == keys_in_order(map)
  for id in 10..160 {
    handle = try map.handle_of(clash(id))
    tiny_ref = try map.tiny_ref_of(clash(id))
    expect loaded.handle_of(clash(id)) == handle and loaded.tiny_ref_of(clash(id)) == tiny_ref
    expect loaded.at(handle) == id and loaded.follow(clash(id), tiny_ref) == id
    expect loaded.level_at(handle) == map.level_at(handle)
  }

  for id in 160..170 {
    handle = loaded.put(clash(id), id)
    expect loaded.level_at(handle) == :front
  }

  expect loaded.put(clash(170), 170) fails :crowded
}

test "links between tables hold when all are loaded, and other tables' handles are rejected" {
  var staff = Table<Text, Int>.new(50, seed: 1), guests = Table<Text, Int>.new(50, seed: 6)
  var links = Table<(Handle<Int>, Handle<Int>), Int>.new(50, seed: 2)
  ann = staff.put("Ann", 51)
  bo = staff.put("Bo", 29)
  links.put((ann, bo), 1)
  guests.put("Bo", 29)
  staff.remove("Ann")
  new_ann = staff.put("Ann", 51)

  (staff, links, guests) = (reloaded(staff), reloaded(links), reloaded(guests))
  expect links.get((ann, bo)) == 1 and links.get((new_ann, bo)) is none
  expect staff.at(ann) is none and staff.at(new_ann) == 51
  expect [ann, bo, new_ann].all(handle => guests.at(handle) is none)
}
