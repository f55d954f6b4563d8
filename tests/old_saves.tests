// The files in version_1/ were written by the first version of the format, and have to load for
// ever. Don't write them again: if one fails here, then users' saves fail too.
import bytes { Bytes }
import iceberg { Handle, Hashed, Hasher, Table, TinyRef }
import ./helpers { Clash, Person, clash, saved_staff }

const staff_save: [u8] = embed "version_1/staff.bin"
const staff_links: [u8] = embed "version_1/staff_links.bin"
const every_kind: [u8] = embed "version_1/every_kind.bin"
const every_level: [u8] = embed "version_1/every_level.bin"
const every_level_stale: [u8] = embed "version_1/every_level_stale.bin"

test "an old save loads, and the links that were written beside it hold" {
  staff = Table<Text, Person>.load(staff_save, 50)
  (ann, bo) = try bytes.try_decode<(Handle<Person>, TinyRef)>(staff_links)
  expect staff.size == 2 and staff.capacity == 50
  expect staff.key_at(ann) == "Ann" and staff.at(ann)?.age == 51
  expect staff.follow("Bo", bo) == Person { age: 29, boss: ann }
}

// Only this test may change with the format's version.
test "the same calls give the same bytes as they did in that run" {
  expect saved_staff() == staff_save
}

// Each entry's value is the handle and the reference that it had when it was saved.
type Links = (Handle<Own>, TinyRef)
data Own is Bytes { links: Links? }

data EveryKind is Bytes {
  text: Text,
  unsigned: ((u8, u16), (u32, u64)),
  signed: ((i8, i16), (i32, Int)),
  flags: [Bool; 2],
  letters: List<Char>,
  handle: Handle<Person>,
}

EveryKind is Hashed {
  fn hash(self, hasher: Hasher) -> Hasher {
    hasher.add(@text).add(@unsigned).add(@signed).add(@flags).add(@letters).add(@handle)
  }
}

fn expect_old_links<K: Hashed + Equal + Owned>(map: Table<K, Own>) {
  map.each((handle, key, own) => {
    (old_handle, tiny_ref) = own.links else panic("each saved value has links")
    expect handle == old_handle and map.handle_of(key) == handle
    expect map.follow(key, tiny_ref) == own
  })
}

// Its texts have from 0 to 127 bytes. A key whose hash had changed would miss its front bucket, all
// but once in 148 times.
test "every kind of key still hashes as it did" {
  map = Table<EveryKind, Own>.load(every_kind, 10_000)
  expect "{map.occupancy}" == "front 12/9472, back 0/1184, overflow 0/64"
  expect_old_links(map)
}

test "an old save's spilled entries, removed entries and retired slot are as they were" {
  var map = Table<Clash, Own>.load(every_level, 10_000)
  expect "{map.occupancy}" == "front 63/10688, back 31/1344, overflow 3/63"
  expect_old_links(map)

  stale = try bytes.try_decode<List<Handle<Own>>>(every_level_stale)
  for id in [5, 70, 96] { map.put(clash(id), Own { links: none }) }
  expect stale.size == 3 and stale.all(handle => map.at(handle) is none)
}
