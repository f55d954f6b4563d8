// The inside of a save, in Stet's binary format. It has the table's settings, and then this for
// each slot that has ever held an entry:
//
//     | (its number, its latest serial, whether it has an entry now) | the key | the value |
//
// A number and a serial fit in 64 bits together, so the first part takes at most 13 bytes. All else
// that a table keeps is worked out again when it's loaded.
import bytes { Anywhere, Bytes }
import ./layout { Packing }
import ./slots { Entry, Slots }

pub data Settings is Bytes { seed: u64, packing: Packing, counter: u32 }

// A slot as a save describes it. Nothing has checked that a table could have it.
pub data SavedSlot<K, V> { slot: Int, serial: u64, entry: Entry<K, V>? }

type SlotHead = (Int, u64, Bool)

pub fn write<K: Owned + Bytes<Anywhere>, V: Owned + Bytes<Anywhere>>(
  settings: Settings,
  row: Slots<K, V>,
) -> List<u8> fails TooDeep {
  var out = bytes.encode(settings)
  for slot in 0..row.count() {
    if row.was_used(slot) { write_slot(row, slot, edit out) }
  }

  out
}

fn write_slot<K: Owned + Bytes<Anywhere>, V: Owned + Bytes<Anywhere>>(
  row: Slots<K, V>,
  slot: Int,
  edit out: List<u8>,
) fails TooDeep {
  require 0 <= slot < row.count()

  head: SlotHead = (slot, row.serial(slot), row.entry(slot) is not none)
  bytes.encode_to(head, edit out)
  entry = row.entry(slot) else return
  bytes.encode_deep_to(entry.key, edit out)
  bytes.encode_deep_to(entry.value, edit out)
}

pub fn read_settings(body: [u8], edit at: Int) -> Settings? {
  bytes.try_decode_at<Settings>(body, edit at)
}

pub fn read_slot<K: Owned + Bytes<Anywhere>, V: Owned + Bytes<Anywhere>>(
  body: [u8],
  edit at: Int,
) -> SavedSlot<K, V>? {
  (slot, serial, has_entry) = try bytes.try_decode_at<SlotHead>(body, edit at)
  if not has_entry { return SavedSlot { slot, serial, entry: none } }
  key = try bytes.try_decode_at<K>(body, edit at)
  value = try bytes.try_decode_at<V>(body, edit at)
  SavedSlot { slot, serial, entry: Entry { key, value } }
}
