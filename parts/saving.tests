// Forged saves, whose envelopes are in order. The model that judges them is in iceberg.tests.

// Takes a loaded table's entries as they stand, so long as no key is there twice.
fn model_of(map: Table<Name, Int>) -> Model {
  var model = Model {}
  for slot in 0..map.slots.count() {
    (handle, level) = (map.slots.handle(slot), map.layout.level_of(slot))
    if map.slots.entry(slot) is some(Entry { key, value }) {
      expect not model.entries.has(key) and map.has(key)
      tiny_ref = map.tiny_ref_of(key) else panic("a key has no reference")
      model.entries[key] = Placed { value, slot, level, handle, tiny_ref }
      model.taken.add(slot)
    } else {
      model.stale.push(handle)
    }

    if map.slots.is_worn_out(slot) {
      model.retired.push(level)
      model.taken.add(slot)
    }
  }

  model
}

// Returns whether a body loads. If so, the table has to agree with the model as it's filled,
// emptied and filled again.
fn loads_and_keeps_rules(capacity: Size, forged: [u8]) -> ignorable Bool {
  var map = Table<Name, Int>.load(envelope.wrap(capacity, forged), capacity) catch :does_not_fit {
    return false
  }

  var model = model_of(map)
  expect map.size <= capacity
  model.compare(map)
  for id in 0..8 { model.put(edit map, Name { id, families: 1 }, id) }
  for key, placed in copy model.entries {
    if slots.is_on_last_use(map.slots, placed.slot) { model.worn.add(placed.slot) }
    model.remove(edit map, key, by_handle: true)
  }

  for id in 0..8 { model.put(edit map, Name { id, families: 1 }, id) }
  model.compare(map)
  true
}

// A slot's number, its serial, and the id of its key if it has one.
type ForgedSlot = (Int, u64, Int?)

fn forgery_loads(capacity: Size, counter: u32, forged: [ForgedSlot]) -> ignorable Bool {
  var out = bytes.encode(Settings { seed: 1, packing: :turnover, counter })
  for (slot, serial, key_id) in forged {
    bytes.encode_to((slot, serial, key_id is not none), edit out)
    if key_id is some(id) {
      out += bytes.encode(Name { id, families: 1 }) + bytes.encode(id)
    }
  }

  loads_and_keeps_rules(capacity, out)
}

// In a table of 160 slots.
const last_serial: u64 = (1 << 56) - 1
const stopped = u32.max_value()

// Each pair is a forgery that loads, and a near one that would break a rule.
test forgery_loads {
  2, 9, [(0, 1, 1), (1, 2, 2)]                    => true
  2, 9, [(0, 1, 1), (1, 2, 1)]                    => false  // It has a key twice.
  2, 9, [(159, 1, 1), (70, 2, 2)]                 => true
  2, 9, [(159, 1, 1), (70, 2, 1)]                 => false  // So does this, on two levels.
  1, 9, [(0, 1, 1), (1, 2, none)]                 => true
  1, 9, [(0, 1, 1), (1, 2, 2)]                    => false  // It's over its capacity.
  1000, 9, [(1248, 1, 1), (1311, 2, 2)]           => true
  1000, 9, [(0, 1, 1), (64, 2, 2)]                => false  // One hash has two front buckets.
  2, 9, [(0, 9, none)]                            => true
  2, 9, [(0, 10, none)]                           => false  // The counter would revive this serial.
  2, stopped, [(0, last_serial, 1)]               => true
  2, stopped, [(0, last_serial + 1, 1)]           => false  // No handle has room for this one.
  2, stopped, [(0, last_serial, none), (1, 1, 1)] => true
  2, stopped, [(0, last_serial, none), (0, 1, 1)] => false  // It fills a retired slot.
}

test "a forgery can't name a slot that isn't there, or that has an entry already" {
  expect not forgery_loads(5, 9, [(0, 1, 1), (each(-1, 0, 160), 2, each(none, some(2)))])
}

const odd_serials: [u64; 6] = [0, 1, 9, 10, last_serial - 1, last_serial]

test "forged slots are refused, or make a table that keeps the rules" (
  capacity: u8,
  counter: u32,
  drawn: List<(u8, u8, u8?)>,
) {
  var forged = List<ForgedSlot>()
  for (slot, serial, key_id) in drawn {
    forged.push((Int(slot) % 161, odd_serials[serial % 6], key_id.map(id => Int(id))))
  }

  forgery_loads(capacity, each(counter, stopped), forged)
}

// A Name's own hash would panic on some forged values, so these keys are Texts.
test "a body that's cut or changed anywhere is refused, or has entries that are all found" {
  var map = Table<Text, List<Int>>.new(100, seed: 1)
  for key in ["a", "b", "c"] { map.put(key, [1, 300]) }
  map.remove("c")
  saved = map.save()
  whole = envelope.open(saved, 100).body
  at = each(0..whole.size)
  for byte in -1..256 {
    var forged = copy whole
    if byte < 0 { forged.truncate(at) } else { forged[at] = u8(byte) }
    loaded = Table<Text, List<Int>>.load(envelope.wrap(100, forged), 100) catch :does_not_fit {
      continue
    }

    loaded.each((handle, key, value) => {
      expect loaded.handle_of(key) == handle and loaded.at(handle) == value
    })
  }
}
