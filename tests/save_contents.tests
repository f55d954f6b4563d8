// What a save holds, and what can be saved.
import bytes { Bytes }
import iceberg { Hashed, Hasher, Table, TinyRef }
import ./helpers { Folder, reloaded }

test "a new table saves in at most 1,000 bytes" {
  expect Table<Int, Int>.new(1_000_000, seed: u64.max_value()).save().size <= 1000
}

fn save_after_removing(value: Text) -> List<u8> {
  var notes = Table<Text, Text>.new(50, seed: 1)
  notes.put("kept", value)
  notes.put("kept", "public")
  notes.put("hidden", value)
  notes.remove("hidden")
  notes.save()
}

test "a save holds no key or value that was removed or replaced" {
  saved = save_after_removing("secret")
  expect saved.contains("kept") and saved.contains("public")
  expect not saved.contains("hidden") and not saved.contains("secret")
  expect saved == save_after_removing("another")
}

test "a value may be empty, optional, a Map or a one-byte reference" {
  var set = Table<Int, ()>.new(5, seed: 1), optional = Table<Int, Int?>.new(5, seed: 2)
  var nested = Table<Int, Map<Text, TinyRef>>.new(5, seed: 3)
  set.put(1, ())
  optional.put(1, none)
  optional.put(2, 20)
  nested.put(1, Map.of_pairs([("one", try set.tiny_ref_of(1))]))

  expect reloaded(set).has(1) and reloaded(nested).get(1) == nested.get(1)
  expect reloaded(optional).get(1) is some(none) and reloaded(optional).get(2) is some(some(20))
}

data Guest { age: Int, visits: Int = 0 }
Guest is Bytes { skip visits }

test "a field that's skipped loads as its default" {
  var guests = Table<Text, Guest>.new(50, seed: 1)
  bo = guests.put("Bo", Guest { age: 29, visits: 4 })
  expect reloaded(guests).at(bo) == Guest { age: 29, visits: 0 }
}

data Reading is Bytes { value: F64, source: TinyRef }

Reading is Hashed {
  fn hash(self, hasher: Hasher) -> Hasher { hasher.add(@value.bits()).add(@source.byte) }
}

test "keys that aren't equal to themselves each keep their entry" {
  var readings = Table<Reading, Int>.new(1000, seed: 1)
  key = Reading { value: 0.0 / 0.0, source: TinyRef { byte: 7 } }
  (first, second) = (readings.put(key, 1), readings.put(key, 2))
  loaded = reloaded(readings)
  expect loaded.at(first) == 1 and loaded.at(second) == 2 and not loaded.has(key)
  expect loaded.key_at(first)?.source == key.source
}

fn table_of_folders(depth: Int) -> Table<Int, Folder> {
  var folder = Folder { inside: [] }, folders = Table<Int, Folder>.new(1, seed: 1)
  for _ in 0..depth { folder = Folder { inside: [folder] } }
  folders.put(0, folder)
  folders
}

test "a value may contain its own type, unless it's too deep to be read back" {
  shallow = table_of_folders(50)
  expect reloaded(shallow).get(0) == shallow.get(0)
  expect table_of_folders(300).save() fails TooDeep {}
}

// This can't be copied.
unique type Ticket { number: Int }

Ticket is StandIn {
  fn stand_in(self) -> Int { @number }
  fn from_stand_in(take number: Int) -> Ticket? { Ticket { number } }
}

test "a value needn't be copyable to be saved" {
  var tickets = Table<Int, Ticket>.new(1, seed: 1)
  tickets.put(1, Ticket { number: 7 })
  expect reloaded(tickets).get(1)?.number == 7
}
