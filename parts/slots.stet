// A fixed row of slots for entries, and the checked handles that refer to them.
//
// Each slot has a stamp. Its low bits are the slot's number, and the rest count the entries that
// have been removed from it. A handle is a copy of the stamp, so it stops matching at the next
// removal. The count gets every bit that the number doesn't need, since a table can't grow to
// replace a slot whose count runs out, and one busy key would use up 32 bits in a minute.

// Refers to an entry whose value is a V, in eight bytes. Use it only with the table that it came
// from, or a later copy of that table. In any other, it may find an unrelated entry.
pub type Handle<V> { stamp: u64 }

Handle is Equal

pub data Entry<K, V> { key: K, value: V }

pub type Slots<K: Owned, V: Owned> {
  entries: List<Entry<K, V>?>,
  stamps: List<u64>,
  number_mask: u64,
} where stamps.size == entries.size
  tested claim (@number_mask & (@number_mask +% 1)) == 0 and @number_mask < 1 << 57
  tested claim every slot, stamp in @stamps { (stamp & @number_mask) == slot }

pub fn Slots.new(count: Size) -> Slots<K, V> {
  tested claim result.count() == count
  tested claim every slot in 0..count {
    result.entry(slot) is none and not result.is_worn_out(slot)
  }

  Slots {
    entries: List.filled_by(count, _ => none),
    stamps: List.filled_by(count, slot => u64(slot)),
    number_mask: (u64(1) << u64(count).bit_width()) - 1,
  }
}

pub fn Slots.count(self) -> Size { @entries.size }

pub fn Slots.entry(self, slot: Int) -> read Entry<K, V>? { try @entries[slot] }

pub fn Slots.value(self, slot: Int) -> edit V? { (try @entries[slot]).value }

pub inline fn Slots.holds<K: Owned + Equal, V>(self, slot: Int, key: K) -> Bool {
  @entries[slot] is some(entry) and entry.key == key
}

pub fn Slots.handle(self, slot: Int) -> Handle<V> { Handle { stamp: @stamps[slot] } }

// Returns the slot of a handle's entry, or none if the entry has been removed.
pub inline fn Slots.locate(self, handle: Handle<V>) -> Int? {
  tested claim if @has_expired(handle) { result is none }
  tested claim every slot in 0..@count() {
    (result == slot) == (@handle(slot) == handle and @entry(slot) is not none)
  }

  slot = Int(handle.stamp & @number_mask)
  if @stamps.get(slot) == handle.stamp and @entries[slot] is not none { slot } else { none }
}

pub fn Slots.fill(edit self, slot: Int, take entry: Entry<K, V>) {
  require @entries[slot] is none, not @is_worn_out(slot)

  @entries[slot] = entry
}

pub fn Slots.set_value(edit self, slot: Int, take value: V) {
  edit entry = @entries[slot] else panic("only a slot with an entry has its value set")
  entry.value = value
}

pub fn Slots.vacate(edit self, slot: Int) -> Entry<K, V> {
  tested claim @has_expired((old self).handle(slot))
  tested claim @keeps_expired(old self)

  entry = @entries[slot].take() else panic("only a slot with an entry is vacated")
  @stamps[slot] += @number_mask + 1
  entry
}

// Whether a slot's count has run out. It mustn't be filled again, since starting over at 0 would
// revive its old handles.
pub fn Slots.is_worn_out(self, slot: Int) -> Bool { @stamps[slot] >= ~@number_mask }

// Whether a handle's slot has moved on to a later count.
pub spec fn Slots.has_expired(self, handle: Handle<V>) -> Bool {
  slot = handle.stamp & @number_mask
  slot < @stamps.size and handle.stamp < @stamps[slot]
}

pub spec fn Slots.keeps_expired(self, before: Slots<K, V>) -> Bool {
  every handle: Handle<V> {
    if before.has_expired(handle) { @has_expired(handle) }
  }
}

pub spec fn Slots.has_distinct_keys<K: Owned + Equal, V>(self) -> Bool {
  every i in 0..@entries.size {
    every j in 0..@entries.size {
      if @entries[i] is some(a) and @entries[j] is some(b) and a.key == b.key { i == j }
    }
  }
}

pub spec fn Slots.keeps_key<K: Owned + Equal, V>(self, key: K, before: Slots<K, V>) -> Bool {
  @count() == before.count() and every slot in 0..@count() {
    if @holds(slot, key) or before.holds(slot, key) {
      identical(@entries[slot], before.entries[slot])
    }
  }
}
