// One-byte references. A key can only be in the slots of its own route, so it's enough to number
// those: the front bucket first, then the two back buckets, and then the overflow area.
import bytes { Bytes }
import ./layout { Layout, Route, back_size, front_size, overflow_size }

// Says which of a key's slots holds its entry, so it means nothing without the key. A byte from 160
// up names no slot, and you can use those as marks of your own.
pub data TinyRef is Bytes { byte: u8 }

const first_back_byte = front_size
const second_back_byte = first_back_byte + back_size
const overflow_byte = second_back_byte + back_size
const unused_byte = overflow_byte + overflow_size

// Buckets start at multiples of their size, so a slot has the same byte on every route that has it.
pub inline fn encode(layout: Layout, slot: Int) -> TinyRef {
  require 0 <= slot < layout.slot_count()
  claim result.byte < 160
  claim every hash: u64 {
    if layout.route(hash).has(slot) { decode(layout.route(hash), result) == slot }
  }

  if slot < layout.back_start() { return TinyRef { byte: u8(slot & (front_size - 1)) } }
  encode_spilled(layout, slot)
}

fn encode_spilled(layout: Layout, slot: Int) -> TinyRef {
  require layout.back_start() <= slot < layout.slot_count()

  if slot >= layout.overflow_start() {
    return TinyRef { byte: u8(overflow_byte + (slot - layout.overflow_start())) }
  }

  start = if slot < layout.second_back_start() { first_back_byte } else { second_back_byte }
  TinyRef { byte: u8(start + (slot & (back_size - 1))) }
}

pub inline fn decode(route: Route, tiny_ref: TinyRef) -> Int? {
  claim (result is none) == (tiny_ref.byte >= 160)

  byte = Int(tiny_ref.byte)
  if byte < first_back_byte { return route.front + byte }
  if byte < second_back_byte { return route.first_back + (byte - first_back_byte) }
  if byte < overflow_byte { return route.second_back + (byte - second_back_byte) }
  if byte < unused_byte { route.overflow + (byte - overflow_byte) } else { none }
}
