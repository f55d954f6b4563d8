// A table's slots for entries, and the checked handles that refer to them.
//
// Each entry gets a serial number that's higher than any that its slot has had before. A handle is
// the slot's number and that serial, so it never matches a later entry. The serial gets every bit
// that the number doesn't need, since a table can't grow to replace a slot whose serials run out,
// and one busy key would use up 32 bits in a minute.
//
// At first the serials come from one counter for the whole table, so filling a slot doesn't have to
// wait to read it. That would wear all the slots out together, so the counter stops early on. From
// then on each slot counts for itself.
//
// Every table has the same numbers and serials, so a handle is XORed with a random word, its
// table's mark. A table with another mark reads it as random bytes. That takes no bits from the
// serial.
import bytes { Bytes }
import ./hashing { Hashed, Hasher }

// Refers to an entry whose value is a V, in eight bytes. A table with another seed, capacity or
// packing rejects it, as surely as it would eight random bytes. One that has all three the same may
// take it for one of its own.
pub type Handle<V> { stamp: u64 }

Handle is Equal
pub Handle<V> is Bytes

pub Handle<V> is Hashed {
  fn hash(self, hasher: Hasher) -> Hasher { hasher.add(@stamp) }
}

pub data Entry<K, V> { key: K, value: V }

type Serial = u64 where it < 1 << 56

// The serial of a slot's latest entry is kept beside it, so that a handle costs one cache miss.
// It's in three pieces, which often fit in the padding after the entry.
type Cell<K: Owned, V: Owned> {
  entry: Entry<K, V>? = none,
  low: u32 = 0,
  middle: u16 = 0,
  high: u8 = 0,
}

inline fn Cell.serial(self) -> Serial { u64(@low) + (u64(@middle) << 32) + (u64(@high) << 48) }

inline fn Cell.set_serial(edit self, serial: Serial) {
  (@low, @middle, @high) = (u32.wrap(serial), u16.wrap(serial >> 32), u8(serial >> 48))
}

pub type Slots<K: Owned, V: Owned> {
  cells: List<Cell<K, V>>,
  pub readonly mark: u64,
  number_bits: Int where 8 <= it <= 57,
  number_mask: u64 where it < 1 << 57,
  last_serial: Serial,
  pub readonly counter: u32,
  counter_end: u32,
}
  claim @number_mask == (u64(1) << @number_bits) - 1 and @cells.size <= @number_mask
  claim @last_serial == u64.max_value() >> @number_bits and @counter_end <= @last_serial / 256
  claim @number_bits == max(8, u64(@cells.size).bit_width())
  claim @counter_end == min(@last_serial / 256, u32.max_value())
  claim every cell in @cells {
    cell.serial() <= if @counter < @counter_end { u64(@counter) } else { @last_serial }
  }

pub fn Slots.new(count: Size, mark: u64) -> Slots<K, V> {
  claim result.count() == count
  claim every slot in 0..count { result.entry(slot) is none and not result.is_worn_out(slot) }

  // Each slot starts with all the serials that fit beside its number.
  claim result.number_mask <= max(255, 2 * count)
  claim every cell in result.cells { cell.serial() == 0 }

  number_bits = max(8, u64(count).bit_width())
  last_serial = u64.max_value() >> number_bits

  Slots {
    cells: List.filled_by(count, _ => Cell {}),
    mark,
    number_bits,
    number_mask: (u64(1) << number_bits) - 1,
    last_serial,
    counter: 0,
    // The counter fits in a serial's low piece, and costs a slot at most 1/256 of its serials.
    counter_end: u32(min(last_serial / 256, u32.max_value())),
  }
}

pub fn Slots.count(self) -> Size { @cells.size }

// Starts to fetch a slot that may be read soon.
pub inline fn Slots.prefetch(self, slot: Int) { @cells.prefetch(slot) }

pub fn Slots.entry(self, slot: Int) -> read Entry<K, V>? {
  require 0 <= slot < @count()

  try @cells[slot].entry
}

pub fn Slots.value(self, slot: Int) -> edit V? {
  require 0 <= slot < @count()

  (try @cells[slot].entry).value
}

pub inline fn Slots.holds<K: Owned + Equal, V>(self, slot: Int, key: K) -> Bool {
  require 0 <= slot < @count()

  @cells[slot].entry is some(entry) and entry.key == key
}

pub inline fn Slots.handle(self, slot: Int) -> Handle<V> {
  require 0 <= slot < @count()
  claim never panics

  @handle_for(slot, @serial(slot))
}

// Returns the slot of a handle's entry, or none if it has been removed or is another table's.
pub inline fn Slots.locate(self, handle: Handle<V>) -> Int? {
  claim if @has_expired(handle) { result is none }
  claim every slot in 0..@count() {
    (result == slot) == (@handle(slot) == handle and @entry(slot) is not none)
  }

  proof parts_make_whole(handle.stamp, @mark, @number_bits)
  slot = @slot_in(handle)
  if slot < @count() and @serial(slot) == @serial_in(handle) and @entry(slot) is not none {
    slot
  } else {
    none
  }
}

// Puts an entry in a vacant slot, and returns its handle. It takes the caller's word that the slot
// is vacant, since reading it would mean waiting for memory.
pub inline fn Slots.fill(edit self, slot: Int, take entry: Entry<K, V>) -> ignorable Handle<V> {
  require 0 <= slot < @count(), @has_serials_left(slot)
  claim never panics
  claim result == @handle(slot) and @locate(result) == slot
  claim identical(@cells[slot].entry, some(old entry))

  // Beyond the counter's share, a slot spends one serial on each entry.
  claim if (old self).is_counting() {
    @serial(slot) <= @counter_end
  } else {
    @serial(slot) == (old self).serial(slot) + 1
  }

  claim @keeps_others(slot, old self)
  claim every handle: Handle<V> {
    if (old self).locate(handle) is some(other) and other != slot { @locate(handle) == other }
  }

  claim @keeps_expired(old self)

  @cells[slot].entry = entry
  if @is_counting() {
    @counter += 1
    @cells[slot].low = @counter
    return @handle_for(slot, @counter)
  }

  serial = @cells[slot].serial() + 1
  @cells[slot].set_serial(serial)
  @handle_for(slot, serial)
}

pub fn Slots.set_value(edit self, slot: Int, take value: V) {
  edit entry = @cells[slot].entry else panic("only a slot with an entry has its value set")
  entry.value = value
}

pub inline fn Slots.vacate(edit self, slot: Int) -> Entry<K, V> {
  require 0 <= slot < @count()
  claim @entry(slot) is none and identical(some(result), old @cells[slot].entry)
  claim @keeps_others(slot, old self)
  claim @has_expired((old self).handle(slot)) and @serial(slot) == (old self).serial(slot)
  claim every handle: Handle<V> {
    if (old self).locate(handle) is some(other) and other != slot { @locate(handle) == other }
  }

  claim @keeps_expired(old self)

  @cells[slot].entry.take() else panic("only a slot with an entry is vacated")
}

// Moves the counter on to where a saved table had it.
pub fn Slots.restore_counter(edit self, counter: u32) {
  require counter >= @counter
  claim every slot in 0..@count() { @was_used(slot) == (old self).was_used(slot) }

  @counter = counter
}

// Whether these slots could have given out a serial by now. If a slot had one that's ahead of the
// counter, a later entry could get it again.
pub fn Slots.has_reached(self, serial: u64) -> Bool {
  serial <= if @is_counting() { u64(@counter) } else { @last_serial }
}

// Gives a slot the serial and the entry that it had in a saved table.
pub fn Slots.restore(edit self, slot: Int, serial: u64, take entry: Entry<K, V>?) {
  require 0 <= slot < @count(), @has_reached(serial)
  claim identical(@cells[slot].entry, old entry) and @serial(slot) == serial
  claim @keeps_others(slot, old self)

  @cells[slot].entry = entry
  @cells[slot].set_serial(serial)
}

// Whether a slot has ever held an entry.
pub fn Slots.was_used(self, slot: Int) -> Bool {
  require 0 <= slot < @count()

  @entry(slot) is not none or @serial(slot) > 0
}

// Whether a slot is vacant and its serials have run out. It mustn't be filled again, since starting
// over would revive its old handles.
pub inline fn Slots.is_worn_out(self, slot: Int) -> Bool {
  require 0 <= slot < @count()
  claim never panics

  not @has_serials_left(slot) and @entry(slot) is none
}

pub inline fn Slots.has_serials_left(self, slot: Int) -> Bool {
  require 0 <= slot < @count()

  @is_counting() or @cells[slot].serial() < @last_serial
}

inline fn Slots.is_counting(self) -> Bool { @counter < @counter_end }

// While the counter runs, a serial is all in its low piece.
pub inline fn Slots.serial(self, slot: Int) -> Serial {
  require 0 <= slot < @count()

  if @is_counting() { return u64(@cells[slot].low) }
  @cells[slot].serial()
}

inline fn Slots.handle_for(self, slot: Int, serial: Serial) -> Handle<V> {
  require serial <= u64.max_value() >> @number_bits
  claim if 0 <= slot < @count() { @slot_in(result) == slot and @serial_in(result) == serial }

  proof serial_fits(serial, @number_bits)
  Handle { stamp: ((serial << @number_bits) | u64(slot)) ^ @mark }
}

inline fn Slots.slot_in(self, handle: Handle<V>) -> Int {
  Int((handle.stamp ^ @mark) & @number_mask)
}

inline fn Slots.serial_in(self, handle: Handle<V>) -> u64 { (handle.stamp ^ @mark) >> @number_bits }

proof fn serial_fits(serial: u64, number_bits: Int) {
  require 8 <= number_bits <= 57
  claim if serial <= u64.max_value() >> number_bits { serial << number_bits <= u64.max_value() }
}

// A stamp has no bits to spare, so only one has a given slot and serial.
proof fn parts_make_whole(stamp: u64, mark: u64, number_bits: Int) {
  require 8 <= number_bits <= 57

  spec plain = stamp ^ mark
  spec number_mask = (u64(1) << number_bits) - 1
  claim (((plain >> number_bits) << number_bits) | (plain & number_mask)) ^ mark == stamp
}

// Whether a handle's slot has lost the entry with that serial, or moved on to a later one.
pub spec fn Slots.has_expired(self, handle: Handle<V>) -> Bool {
  slot = @slot_in(handle)
  slot < @count()
    and if @entry(slot) is none {
      @serial_in(handle) <= @serial(slot)
    } else {
      @serial_in(handle) < @serial(slot)
    }
}

pub spec fn Slots.keeps_expired(self, before: Slots<K, V>) -> Bool {
  every handle: Handle<V> {
    if before.has_expired(handle) { @has_expired(handle) }
  }
}

// Every slot but this one is as it was.
pub spec fn Slots.keeps_others(self, slot: Int, before: Slots<K, V>) -> Bool {
  @count() == before.count() and every other in 0..@count() {
    other == slot
      or (identical(@cells[other], before.cells[other])
        and @is_worn_out(other) == before.is_worn_out(other))
  }
}

// Every slot is empty, or has the entry that it had before.
pub spec fn Slots.has_only_lost(self, before: Slots<K, V>) -> Bool {
  @count() == before.count() and every slot in 0..@count() {
    @cells[slot].entry is none or identical(@cells[slot].entry, before.cells[slot].entry)
  }
}

pub spec fn Slots.has_distinct_keys<K: Owned + Equal, V>(self) -> Bool {
  every i in 0..@cells.size {
    every j in 0..@cells.size {
      if @cells[i].entry is some(a) and @cells[j].entry is some(b) and a.key == b.key { i == j }
    }
  }
}

pub spec fn Slots.keeps_key<K: Owned + Equal, V>(self, key: K, before: Slots<K, V>) -> Bool {
  @count() == before.count() and every slot in 0..@count() {
    if @holds(slot, key) or before.holds(slot, key) {
      identical(@cells[slot].entry, before.cells[slot].entry)
    }
  }
}

// The two make their handles alike, and have the same slots before `end`. This one has used no
// others.
pub spec fn Slots.is_restored_before(self, end: Int, original: Slots<K, V>) -> Bool {
  @count() == original.count()
    and @mark == original.mark
    and @counter == original.counter
    and every slot in 0..@count() {
      if slot < end {
        @is_in_state(slot, original.serial(slot), original.cells[slot].entry)
      } else {
        not @was_used(slot)
      }
    }
}

pub spec fn Slots.is_in_state(self, slot: Int, serial: u64, entry: Entry<K, V>?) -> Bool {
  0 <= slot < @count() and @serial(slot) == serial and identical(@cells[slot].entry, entry)
}

// The other fields follow from the count.
pub proof fn Slots.all_restored(self, original: Slots<K, V>) {
  require @is_restored_before(@count(), original)
  claim identical(self, original)
}
