// The inside of a save, in Stet's binary format. It has the table's settings, and then this for
// each slot that has ever held an entry:
//
//     | (its number, its latest serial, whether it has an entry now) | the key | the value |
//
// A number and a serial fit in 64 bits together, so the first part takes at most 13 bytes. All else
// that a table keeps is worked out again when it's loaded.
import bytes { Anywhere, Bytes }
import ./depth { has_own_reader }
import ./layout { Packing }
import ./slots { Entry, Slots }

// What a save asks of a key or a value.
trait Savable = Bytes<Anywhere>

pub data Settings is Bytes { seed: u64, packing: Packing, counter: u32 }

// A slot as a save describes it. Nothing has checked that a table could have it.
pub data SavedSlot<K, V> { slot: Int, serial: u64, entry: Entry<K, V>? }

type SlotHead = (Int, u64, Bool)

pub fn write<K: Owned + Savable, V: Owned + Savable>(
  settings: Settings,
  slots: Slots<K, V>,
) -> List<u8> fails TooDeep {
  claim if is_readable(slots) { succeeds and spells(result, settings, slots) }

  var out = bytes.encode(settings)
  for slot in 0..slots.count() {
    invariant if is_readable(slots) {
      out + bytes_from(slots, slot) == bytes.written(settings) + bytes_from(slots, 0)
    }

    if slots.was_used(slot) { write_slot(slots, slot, edit out) }
  }

  out
}

fn write_slot<K: Owned + Savable, V: Owned + Savable>(
  slots: Slots<K, V>,
  slot: Int,
  edit out: List<u8>,
) fails TooDeep {
  require 0 <= slot < slots.count()
  claim if is_readable(slots) and slots.was_used(slot) {
    succeeds and out == old out + slot_bytes(slots, slot)
  }

  head: SlotHead = (slot, slots.serial(slot), slots.entry(slot) is not none)
  bytes.encode_to(head, edit out)
  entry = slots.entry(slot) else return
  write_next(entry.key, edit out)
  write_next(entry.value, edit out)
}

// Writes a key or a value. If only its reader can tell whether it's too deep, it's read back.
fn write_next<T: Owned + Savable>(value: T, edit out: List<u8>) fails TooDeep {
  claim if is_exact<T>() and bytes.fits(value) {
    succeeds and out == old out + bytes.written(value)
  }

  var at = Int(out.size)
  bytes.encode_deep_to(value, edit out)
  if has_own_reader<T> and read_next<T>(out, edit at) is none { fail TooDeep {} }
}

// Reads the value that starts at `at`, and moves past it.
pub fn read_next<T: Owned + Savable>(body: [u8], edit at: Int) -> T? {
  claim every value: T {
    if is_exact<T>()
        and bytes.fits(value)
        and 0 <= old at <= body.size
        and body[old at..].starts_with(bytes.written(value)) {
      identical(result, some(value)) and at == old at + bytes.written(value).size
    }
  }

  bytes.try_decode_at<T>(body, edit at)
}

// Returns none if the next bytes aren't a slot with these types.
pub fn read_slot<K: Owned + Savable, V: Owned + Savable>(
  body: [u8],
  edit at: Int,
) -> SavedSlot<K, V>? {
  claim every slots: Slots<K, V> {
    every next in 0..slots.count() {
      if has_left(body, old at, slots, next) and slots.was_used(next) {
        result is some(saved)
          and saved.slot == next
          and slots.is_in_state(next, saved.serial, saved.entry)
          and has_left(body, at, slots, next + 1)
          and at > old at
      }
    }
  }

  (slot, serial, has_entry) = try read_next<SlotHead>(body, edit at)
  if not has_entry { return SavedSlot { slot, serial, entry: none } }
  key = try read_next<K>(body, edit at)
  value = try read_next<V>(body, edit at)
  SavedSlot { slot, serial, entry: Entry { key, value } }
}

// Every value of the type reads back as just what was written. That's false if its line skips a
// field, for instance.
spec fn is_exact<T: Owned + Savable>() -> Bool {
  bytes.is_lossless<T>() and every value: T {
    every got: T {
      if bytes.is_copy(some(got), value) { identical(got, value) }
    }
  }
}

// This is the body that `write` returns, and it reads back exactly.
pub spec fn spells<K: Owned + Savable, V: Owned + Savable>(
  body: [u8],
  settings: Settings,
  slots: Slots<K, V>,
) -> Bool {
  body == bytes.written(settings) + bytes_from(slots, 0) and is_readable(slots)
}

// What's left of the body after `at` is the slots from `start` on.
pub spec fn has_left<K: Owned + Savable, V: Owned + Savable>(
  body: [u8],
  at: Int,
  slots: Slots<K, V>,
  start: Int,
) -> Bool {
  opaque
  0 <= at <= body.size
    and 0 <= start <= slots.count()
    and body[at..] == bytes_from(slots, start)
    and is_readable(slots)
}

// Each key and value in the slots reads back exactly.
pub spec fn is_readable<K: Owned + Savable, V: Owned + Savable>(slots: Slots<K, V>) -> Bool {
  is_exact<K>() and is_exact<V>() and every slot in 0..slots.count() { fits(slots, slot) }
}

// The slot has no key or value that's nested too deeply to be read.
spec fn fits<K: Owned + Savable, V: Owned + Savable>(slots: Slots<K, V>, slot: Int) -> Bool {
  if not (0 <= slot < slots.count()) { return true }
  entry = slots.entry(slot) else return true
  bytes.fits(entry.key) and bytes.fits(entry.value)
}

spec fn bytes_from<K: Owned + Savable, V: Owned + Savable>(
  slots: Slots<K, V>,
  start: Int,
) -> List<u8> {
  if not (0 <= start < slots.count()) { return [] }
  slot_bytes(slots, start) + bytes_from(slots, start + 1)
}

spec fn slot_bytes<K: Owned + Savable, V: Owned + Savable>(
  slots: Slots<K, V>,
  slot: Int,
) -> List<u8> {
  if not (0 <= slot < slots.count() and slots.was_used(slot)) { return [] }
  head: SlotHead = (slot, slots.serial(slot), slots.entry(slot) is not none)
  entry = slots.entry(slot) else return bytes.written(head)
  bytes.written(head) + bytes.written(entry.key) + bytes.written(entry.value)
}

// The first slot from `start` on that has been used, or else the count of slots.
pub spec fn next_used<K: Owned, V: Owned>(slots: Slots<K, V>, start: Int) -> Int {
  claim if 0 <= start <= slots.count() {
    start <= result <= slots.count()
      and (result == slots.count() or slots.was_used(result))
      and every slot in start..result { not slots.was_used(slot) }
  }

  if 0 <= start < slots.count() and not slots.was_used(start) {
    next_used(slots, start + 1)
  } else {
    start
  }
}

// Slots that were never used take no bytes, and the others take some.
pub proof fn skip_unused<K: Owned + Savable, V: Owned + Savable>(
  body: [u8],
  at: Int,
  slots: Slots<K, V>,
  start: Int,
) {
  require has_left(body, at, slots, start)
  decreases slots.count() - start
  claim has_left(body, at, slots, next_used(slots, start))
  claim (at == body.size) == (next_used(slots, start) == slots.count())

  if start < slots.count() and not slots.was_used(start) { skip_unused(body, at, slots, start + 1) }
}
