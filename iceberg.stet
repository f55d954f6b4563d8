// A hash table whose entries never move, so that other structures can refer to them by very small
// handles.
//
// It uses iceberg hashing. A new key goes in its one large front bucket if that has room, or else
// in the emptier of its two small back buckets, or else in a little overflow area that all keys
// share.

pub module

import bytes { Anywhere, Bytes }
import ./parts/body { SavedSlot, Settings }
import ./parts/counting { count_by_position, count_of_fewer, differs_by_item }
import ./parts/envelope
import ./parts/hashing
import ./parts/layout { Layout }
import ./parts/occupancy
import ./parts/slots { Slots }
import ./parts/tags { Tag }
import ./parts/tiny_refs
import ./parts/walk { Order, Walk }

part parts/bookkeeping  // Filling, emptying and retiring a slot.
part parts/definitions  // The terms and the lemmas that the claims use.
part parts/saving       // `Table.save` and `Table.load`.

pub trait Hashed = hashing.Hashed
pub type Hasher = hashing.Hasher
pub type Packing = layout.Packing
pub type Level = layout.Level
pub type Occupancy = occupancy.Occupancy
pub type LevelOccupancy = occupancy.LevelOccupancy
pub type Handle<V> = slots.Handle<V>
pub type TinyRef = tiny_refs.TinyRef
pub type Entry<K, V> = slots.Entry<K, V>
pub type LoadRefusal = envelope.LoadRefusal

pub type Table<K: Hashed + Equal + Owned, V: Owned> {
  pub readonly capacity: Size,
  pub readonly size: Size,
  pub readonly occupancy: Occupancy,
  hasher: Hasher,
  layout: Layout,
  tags: List<Tag>,
  slots: Slots<K, V>,
  latest_slot: Int,
  slot_sum: u32,  // The wrapped sum of the used slots' numbers, for `walk.choose_order`.
  seed: u64,
  packing: Packing,
}
  where size <= capacity,
    0 <= latest_slot < tags.size,
    tags.size == layout.slot_count(),
    slots.count() == tags.size
  // All code has to keep this, including any that edits a value in place.
  claim @is_valid()

  // A save leaves out what can be worked out again.
  claim is_derived_from_settings(@capacity, @seed, @packing, @layout, @hasher, @slots.mark)
  claim @slot_sum == walk.slot_sum(@tags)

  // No expired handle is revived, and no route changes. The exceptions only lend a value, and
  // `write_in_place` in proved.stet says the same of them.
  claim every pub method except [get, at, follow] { @slots.keeps_expired(old @slots) }
  claim every pub method except [get, at, follow] {
    @capacity == old @capacity and @keeps_routes(old self)
  }

// Why a new key wasn't stored. `full` means that the table is at its capacity. `crowded` means that
// it isn't, but that every slot which this key may use is taken.
pub type NoRoom = full | crowded

NoRoom is Shown {
  fn text(self) -> Text {
    match self {
      :full => "the table is at its capacity"
      :crowded => "the key's buckets and the overflow area are all full"
    }
  }
}

// Makes an empty table for up to `capacity` entries, and allocates all of its slots. Anyone who
// knows the seed can choose keys that crowd others out, so pass `Random.bytes(8).load_le64(0)`
// unless you need the same slots on every run.
pub fn Table.new(capacity: Size, seed: u64, packing: Packing = :turnover) -> Table<K, V> {
  claim result.size == 0 and result.capacity == capacity
  claim result.layout == Layout(capacity, packing)
  claim every level: Level {
    result.occupancy.of(level).slots == result.layout.slots_in(level)
  }

  claim every key: K { result.get(key) is none }
  claim every slot in 0..result.slots.count() { not result.slots.was_used(slot) }

  buckets = Layout(capacity, packing)
  seeded = hashing.seeded(seed)
  all_vacant = List.filled(buckets.slot_count(), tags.vacant)
  proof walk.sum_of_vacant(all_vacant)

  Table {
    capacity,
    size: 0,
    occupancy: occupancy.empty(buckets),
    // Without the size, keys that are neighbors in a large table would share a small one's buckets.
    hasher: seeded.add(buckets.slot_count()),
    layout: buckets,
    tags: all_vacant,
    // The layout wouldn't do for the mark, since several capacities and packings share each one.
    slots: Slots(buckets.slot_count(), mark: hashing.hash_of((capacity, Int(packing)), seeded)),
    latest_slot: 0,
    slot_sum: 0,
    seed,
    packing,
  }
}

// Stores a value under a key, and returns the entry's handle. If the key is there already, only its
// value is replaced, so it keeps its handle. A failure changes nothing.
pub inline fn Table.put(edit self, take key: K, take value: V) -> ignorable Handle<V> fails NoRoom {
  claim never panics
  claim every handle: Handle<V> { @keeps_in_place(handle, old self) }
  claim if fails { identical(self, old self) }
  claim if succeeds {
    identical(@at(result), some(old value)) and @key_at(result) == old key
  }

  claim every other: K { other == old key or @keeps_key(other, old self) }

  claim if succeeds { @size == old @size + Int(not (old self).has(old key)) }

  // Only a new key is refused, and only if there's no room for it.
  claim (fails :full) == (old @size == @capacity and not (old self).has(old key))
  claim if fails { not @has(old key) }
  claim if fails :crowded {
    every level: Level { @is_full_for(old key, level) }
  }

  // A new key only goes past a level if its buckets there are full.
  claim if succeeds and (old self).at(result) is none {
    (@level_at(result) == :front or (old self).is_full_for(old key, :front))
      and (@level_at(result) != :overflow or (old self).is_full_for(old key, :back))
  }

  // In the back, it goes in the bucket that had more room, or in the first if they had the same.
  spec route = (old self).route_of(old key)
  claim if succeeds and (old self).at(result) is none and @level_at(result) == :back {
    @slots.locate(result) is some(slot)
      and if (old self).room_in(route.second_back) > (old self).room_in(route.first_back) {
        route.has_in_second_back(slot)
      } else {
        route.has_in_first_back(slot)
      }
  }

  hash = hashing.hash_of(key, @hasher)
  if @search(key, hash) is some(slot) {
    @slots.set_value(slot, value)
    return @slots.handle(slot)
  }

  if @size == @capacity { fail :full }
  slot = tags.vacancy(@tags, @layout.route(hash), layout.home_of(hash)) else fail :crowded
  prove @slots.entry(slot) is none and not @slots.is_worn_out(slot) and not @has(key)
  prove 0 <= @occupancy.of(@layout.level_of(slot)).used <= @size
  proof {
    @room_is_in_tags(route.first_back)
    @room_is_in_tags(route.second_back)
  }

  edit figures = @occupancy.of(@layout.level_of(slot))
  occupy(slot, hash, edit @tags[slot], edit @slot_sum, edit @size, edit figures)
  proof walk.sum_after_write(old @tags, @tags, slot)
  @latest_slot = slot
  @slots.fill(slot, Entry { key, value })
}

// Returns the key's value itself, so `if edit table.get(key) is some(value)` can change it in
// place.
pub fn Table.get(self, key: K) -> edit V? { @slots.value(try @slot_of(key)) }

pub inline fn Table.has(self, key: K) -> Bool { @slot_of(key) is not none }

// Removes a key and returns its value. Every handle to the entry is rejected from then on.
pub inline fn Table.remove(edit self, key: K) -> ignorable V? {
  claim never panics
  claim every handle: Handle<V> {
    if (old self).handle_of(key) == handle {
      @has_expired(handle)
    } else {
      @keeps_in_place(handle, old self)
    }
  }

  claim identical(result, (old self).get(key))
  claim not @has(key) and @size == old @size - Int(result is not none)
  claim every other: K { other == key or @keeps_key(other, old self) }

  @vacate(try @slot_of(key)).value
}

pub inline fn Table.handle_of(self, key: K) -> Handle<V>? { @slots.handle(try @slot_of(key)) }

// Looks a key up by a stand-in that adds the same parts to a Hasher, which saves building the key.
// `get` copies a Str into a Text, and `handle_by(word, key => key == word)` doesn't. Any other
// stand-in may miss the key, as an array such as the literal `[1, 2]` misses a List.
pub fn Table.handle_by(self, stand_in: any Hashed, is_key: pure fn(K) -> Bool) -> Handle<V>? {
  claim if result is some(handle) { @key_at(handle) is some(key) and is_key(key) }

  // It doesn't miss a key that `is_key` accepts, and that has the stand-in's hash.
  claim if result is none {
    every handle: Handle<V> {
      if @key_at(handle) is some(key) and is_key(key) {
        hashing.hash_of(key, @hasher) != hashing.hash_of(stand_in, @hasher)
      }
    }
  }

  hash = hashing.hash_of(stand_in, @hasher)
  @prefetch_home(hash)
  found = tags.search(@tags, @layout, hash, @uses_overflow(), slot => {
    @slots.entry(slot) is some(entry) and is_key(entry.key)
  })

  prove every slot in 0..@slots.count() {
    if found is none and @slots.entry(slot) is some(entry) and is_key(entry.key) {
      hashing.hash_of(entry.key, @hasher) != hash
    }
  } by {
    @search_reaches(slot, hash)
  }

  @slots.handle(try found)
}

// Like `get`, but by a handle, with no hashing. Returns none if the entry has been removed, or if
// the handle is from a table with another seed, capacity or packing.
pub fn Table.at(self, handle: Handle<V>) -> edit V? { @slots.value(try @slots.locate(handle)) }

pub fn Table.key_at(self, handle: Handle<V>) -> read K? {
  (try @slots.entry(try @slots.locate(handle))).key
}

pub fn Table.level_at(self, handle: Handle<V>) -> Level? {
  @layout.level_of(try @slots.locate(handle))
}

// Removes a handle's entry and returns it, or returns none if `at` would.
pub inline fn Table.remove_at(edit self, handle: Handle<V>) -> ignorable Entry<K, V>? {
  claim never panics
  claim (result is none) == ((old self).at(handle) is none)
  claim if result is none { identical(self, old self) }
  claim if result is some(entry) {
    identical((old self).key_at(handle), some(entry.key))
      and identical((old self).at(handle), some(entry.value))
  }

  claim if result is some(entry) { @has_expired(handle) and not @has(entry.key) }
  claim @size == old @size - Int(result is not none)
  claim every other: Handle<V> { other == handle or @keeps_in_place(other, old self) }
  claim every other: K {
    (old self).key_at(handle) == other or @keeps_key(other, old self)
  }

  @vacate(try @slots.locate(handle))
}

pub inline fn Table.tiny_ref_of(self, key: K) -> TinyRef? {
  claim never panics
  claim (result is not none) == @has(key)

  // A reference is usually asked for as soon as its key is put, and then it needs no search.
  slot = if @slots.holds(@latest_slot, key) { @latest_slot } else { try @slot_of(key) }
  tiny_refs.encode(@layout, slot)
}

// Like `get`, but it reads just the one slot that the reference names, and returns none if the key
// isn't in it. If a key is removed and put back, its old reference may or may not find the new
// entry.
pub fn Table.follow(self, key: K, tiny_ref: TinyRef) -> edit V? {
  slot = try tiny_refs.decode(@layout.route(hashing.hash_of(key, @hasher)), tiny_ref)
  if @slots.holds(slot, key) { @slots.value(slot) } else { none }
}

// Calls `visit` on every entry, and stops if it fails. The order depends on the seed, and may
// change when a key is added or removed.
pub fn Table.each<K, V, E>(self, visit: fn(Handle<V>, K, V) fails E) fails E {
  // The closure runs once for each slot that has an entry, and for no other.
  claim if succeeds {
    every slot in 0..@slots.count() { walk.visit_slot(slot).calls.size == Int(@has_entry_in(slot)) }
  } except [visit]

  walk.each_used(@tags, @order(), slot => {
    claim Table.visit_entry(_, slot).calls.size == 1 and Table.visit_entry.calls.size == 1 except [
      visit,
    ]

    @visit_entry(slot, visit)
  })
}

// Removes the entries for which `keep` returns false. The others stay where they are.
pub fn Table.retain(edit self, keep: fn(K, V) -> Bool) {
  claim every handle: Handle<V> { @keeps_in_place(handle, old self) or @has_expired(handle) }
  claim every key: K { @keeps_key(key, old self) or not @has(key) }

  // Just the entries that `keep` rejects are removed.
  claim every handle: Handle<V> {
    if (old self).key_at(handle) is some(key) and (old self).at(handle) is some(value) {
      if keep(key, value) {
        @keeps_key(key, old self)
      } else {
        @has_expired(handle) and not @has(key)
      }
    }
  }

  var walk = Walk(@order(), @slots.count())
  loop {
    decreases walk.laps_left
    invariant @is_valid() and @slots.keeps_expired(old @slots)
    invariant every handle: Handle<V> { @keeps_in_place(handle, old self) or @has_expired(handle) }
    invariant @keeps_routes(old self) and @slots.has_only_lost(old @slots)
    invariant every other in 0..@slots.count() {
      if not walk.has(other)
          and (old @slots).entry(other) is some(entry)
          and not keep(entry.key, entry.value) {
        @slots.entry(other) is none
      } else {
        identical(@slots.entry(other), (old @slots).entry(other))
      }
    }

    var lap = walk.next_lap() else break
    while lap.next() is some(slot) {
      invariant @is_valid() and @slots.keeps_expired(old @slots)
      invariant every handle: Handle<V> {
        @keeps_in_place(handle, old self) or @has_expired(handle)
      }

      invariant @keeps_routes(old self) and @slots.has_only_lost(old @slots)
      invariant every other in 0..@slots.count() { not (walk.has(other) and lap.has(other)) }
      invariant every other in 0..@slots.count() {
        if not (walk.has(other) or lap.has(other))
            and (old @slots).entry(other) is some(entry)
            and not keep(entry.key, entry.value) {
          @slots.entry(other) is none
        } else {
          identical(@slots.entry(other), (old @slots).entry(other))
        }
      }

      is_unwanted = @slots.entry(slot) is some(entry) and not keep(entry.key, entry.value)
      if is_unwanted { _ = @vacate(slot) }
    }
  }
}

// Removes every entry, and keeps the slots' memory. All of the table's handles so far are rejected
// from then on.
pub fn Table.clear(edit self) {
  claim @size == 0 and every level: Level { @occupancy.of(level).used == 0 }
  claim every key: K { not @has(key) }
  claim every handle: Handle<V> { (old self).at(handle) is none or @has_expired(handle) }
  claim @seed == old @seed and @packing == old @packing

  // Every slot can take an entry again, unless it has used up its handles.
  claim every slot in 0..@slots.count() {
    not @has_entry_in(slot) and @is_free(slot) == (old @slots).has_serials_left(slot)
  }

  // The slots can't just be made as new, since starting their serials over would revive handles.
  for slot in 0..@tags.size {
    invariant @is_valid() and @slots.keeps_expired(old @slots) and @keeps_routes(old self)
    invariant every handle: Handle<V> { @keeps_in_place(handle, old self) or @has_expired(handle) }
    invariant every other in 0..slot { not @has_entry_in(other) }
    invariant every other in 0..@slots.count() {
      @slots.has_serials_left(other) == (old @slots).has_serials_left(other)
    }

    if tags.has_key(@tags[slot]) { _ = @vacate(slot) }
  }
}

// ## Helpers for the calls above

inline fn Table.slot_of(self, key: K) -> Int? { @search(key, hashing.hash_of(key, @hasher)) }

inline fn Table.search(self, key: K, hash: u64) -> Int? {
  claim never panics
  claim terminates
  claim if result is some(slot) { @slots.holds(slot, key) }
  claim if hash == hashing.hash_of(key, @hasher) {
    every slot in 0..@slots.count() {
      if @slots.holds(slot, key) { result == slot }
    }
  }

  // Without this step, the proof needs a long search.
  prove every slot in 0..@slots.count() {
    if @slots.holds(slot, key) and hash == hashing.hash_of(key, @hasher) {
      @is_searched(slot, hash)
    }
  } by {
    @search_reaches(slot, hash)
  }

  @prefetch_home(hash)
  tags.search(@tags, @layout, hash, @uses_overflow(), slot => @slots.holds(slot, key))
}

inline fn Table.prefetch_home(self, hash: u64) {
  @slots.prefetch(@layout.front_of(hash) + layout.home_of(hash))
}

inline fn Table.uses_overflow(self) -> Bool { @occupancy.overflow.used != 0 }

fn Table.order(self) -> Order {
  walk.choose_order(@tags, @capacity, @size, @slot_sum, @hasher)
}

inline fn Table.visit_entry<K, V, E>(self, slot: Int, visit: fn(Handle<V>, K, V) fails E) fails E {
  // It calls `visit` once, with the handle, the key and the value of this slot's entry.
  claim call_visit.calls.size == 1 except [visit]
  claim before call_visit<K, V>(handle, key, value, _) {
    @slots.locate(handle) == slot
      and identical(@key_at(handle), some(key))
      and identical(@at(handle), some(value))
  } except [visit]

  entry = @slots.entry(slot) else panic("a slot with a key's tag has an entry")
  call_visit(@slots.handle(slot), entry.key, entry.value, visit)
}

// A claim can ask about the calls of this function, as it can't about those of a closure.
inline fn call_visit<K, V, E>(
  handle: Handle<V>,
  key: K,
  value: V,
  visit: fn(Handle<V>, K, V) fails E,
) fails E {
  visit(handle, key, value)
}
