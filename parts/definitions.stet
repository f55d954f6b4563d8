// The terms that the table's claims are written in, and the lemmas behind them. None of this is
// built. It spells out each rule apart from the code, so that one slip can't change both.
part of iceberg

// ## What holds for every table

// Each slot's tag is right, each entry is on its key's route, no key is in two slots, and the
// figures agree with the tags.
pub spec fn Table.is_valid(self) -> Bool {
  (every slot in 0..@tags.size { @is_valid_slot(slot) })
    and @slots.has_distinct_keys()
    and matches_tags(@occupancy.front, @tags[..@layout.back_start()])
    and matches_tags(@occupancy.back, @tags[@layout.back_start()..@layout.overflow_start()])
    and matches_tags(@occupancy.overflow, @tags[@layout.overflow_start()..])
    and @size == @occupancy.front.used + @occupancy.back.used + @occupancy.overflow.used
}

spec fn Table.is_valid_slot(self, slot: Int) -> Bool {
  if @slots.is_worn_out(slot) {
    return @tags[slot] == tags.retired and @slots.entry(slot) is none
  }

  entry = @slots.entry(slot) else return @tags[slot] == tags.vacant
  hash = hashing.hash_of(entry.key, @hasher)
  @tags[slot] == tags.tag_of(hash) and @layout.route(hash).has(slot)
}

spec fn matches_tags(figures: LevelOccupancy, level_tags: [Tag]) -> Bool {
  figures.used == level_tags.count(tags.has_key)
    and figures.slots == level_tags.count(tag => tag != tags.retired)
}

// The buckets, the hasher and the handles' mark are just those that `Table.new` derives from this
// capacity, seed and packing. So a save needs only those settings to get them back.
spec fn is_derived_from_settings(
  capacity: Size,
  seed: u64,
  packing: Packing,
  buckets: Layout,
  hasher: Hasher,
  mark: u64,
) -> Bool {
  opaque
  buckets == Layout(capacity, packing)
    and hasher == hashing.seeded(seed).add(buckets.slot_count())
    and mark == hashing.hash_of((capacity, Int(packing)), hashing.seeded(seed))
}

// ## What a change leaves alone

pub spec fn Table.has_expired(self, handle: Handle<V>) -> Bool { @slots.has_expired(handle) }

// If the handle had an entry before, it still leads to the same slot, and that has the same key.
pub spec fn Table.keeps_in_place(self, handle: Handle<V>, before: Table<K, V>) -> Bool {
  slot = before.slots.locate(handle) else return true
  @slots.locate(handle) == slot and @key_at(handle) == before.key_at(handle)
}

// Every key has the route that it had before, so its one-byte references name the same slots.
pub spec fn Table.keeps_routes(self, before: Table<K, V>) -> Bool {
  @hasher == before.hasher and @layout == before.layout
}

// The key has the route that it had before, and the same entry in the same slot, or still has none.
pub spec fn Table.keeps_key(self, key: K, before: Table<K, V>) -> Bool {
  @keeps_routes(before) and @slots.keeps_key(key, before.slots)
}

// ## Where there's room

spec fn Table.has_entry_in(self, slot: Int) -> Bool {
  0 <= slot < @slots.count() and @slots.entry(slot) is not none
}

spec fn Table.is_in_service(self, slot: Int) -> Bool {
  0 <= slot < @slots.count() and not @slots.is_worn_out(slot)
}

spec fn Table.is_free(self, slot: Int) -> Bool { @is_in_service(slot) and not @has_entry_in(slot) }

spec fn Table.route_of(self, key: K) -> layout.Route {
  @layout.route(hashing.hash_of(key, @hasher))
}

// The key is new, there's capacity for it, and this is one of its slots.
spec fn Table.can_hold(self, slot: Int, key: K) -> Bool {
  @size < @capacity
    and @route_of(key).has(slot)
    and every other in 0..@slots.count() { not @slots.holds(other, key) }
}

// No slot that the key may use on this level could take another entry.
spec fn Table.is_full_for(self, key: K, level: Level) -> Bool {
  every slot in 0..@slots.count() {
    if @route_of(key).has(slot) and @layout.level_of(slot) == level { not @is_free(slot) }
  }
}

// How many more entries the back bucket that starts at this slot could take.
spec fn Table.room_in(self, start: Int) -> Int {
  range_list(0, @slots.count())
    .count(slot => start <= slot < start + layout.back_size and @is_free(slot))
}

// ## Why a search misses no key

// A search for this hash tries this slot, unless it finds a match first.
spec fn Table.is_searched(self, slot: Int, hash: u64) -> Bool {
  @tags.get(slot) == tags.tag_of(hash)
    and @layout.route(hash).has(slot)
    and (@uses_overflow() or not @layout.route(hash).has_in_overflow(slot))
}

proof fn Table.search_reaches(self, slot: Int, hash: u64) {
  require 0 <= slot < @slots.count()
  claim if @slots.entry(slot) is some(entry) and hashing.hash_of(entry.key, @hasher) == hash {
    @is_searched(slot, hash)
  }
}

// ## Why the counts are true
//
// The code goes by the tags. These two lemmas carry its counts over to the slots themselves.

// `size` and the occupancy figures are what you'd get by looking in every slot.
pub proof fn figures_are_true<K: Hashed + Equal + Owned, V: Owned>(map: Table<K, V>, level: Level) {
  spec all = range_list(0, map.slots.count())
  claim map.size == all.count(slot => map.has_entry_in(slot))
  claim map.occupancy.of(level).used
    == all.count(slot => map.layout.level_of(slot) == level and map.has_entry_in(slot))
  claim map.occupancy.of(level).slots
    == all.count(slot => map.layout.level_of(slot) == level and map.is_in_service(slot))

  prove every slot, tag in map.tags {
    map.has_entry_in(slot) == tags.has_key(tag) and map.is_in_service(slot) == (tag != tags.retired)
  }

  (start, end) = match level {
    :front => (0, map.layout.back_start())
    :back => (map.layout.back_start(), map.layout.overflow_start())
    :overflow => (map.layout.overflow_start(), map.tags.size)
  }

  count_by_position(map.tags, 0, map.tags.size, tags.has_key, slot => map.has_entry_in(slot))
  count_by_position(
    map.tags,
    start,
    end,
    tags.has_key,
    slot => map.layout.level_of(slot) == level and map.has_entry_in(slot),
  )
  count_by_position(
    map.tags,
    start,
    end,
    tag => tag != tags.retired,
    slot => map.layout.level_of(slot) == level and map.is_in_service(slot),
  )
}

proof fn Table.room_is_in_tags(self, start: Int) {
  require 0 <= start and start + layout.back_size <= @tags.size
  claim @room_in(start) == tags.room_in(@tags, start)

  count_by_position(
    @tags,
    start,
    start + layout.back_size,
    tag => tag == tags.vacant,
    slot => start <= slot < start + layout.back_size and @is_free(slot),
  )
}
