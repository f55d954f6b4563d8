// The only code that changes whether a slot is vacant, used or retired. Each such change also has
// to update what the table keeps about its slots: the tags, `slot_sum`, the size and the figures.
part of iceberg

// Puts a new entry in a vacant slot, and returns its serial. That's the slot's next one, unless the
// entry comes from a save and brings its own.
inline fn Table.occupy(
  edit self,
  slot: Int,
  hash: u64,
  take entry: Entry<K, V>,
  saved_serial: u64? = none,
) -> ignorable Serial {
  require 0 <= slot < @tags.size, @size < @capacity
  require if saved_serial is some(serial) { @slots.has_reached(serial) }
  proved require @tags[slot] == tags.vacant and @can_hold(slot, entry.key)
  proved require hash == hashing.hash_of(entry.key, @hasher)

  prove @slots.entry(slot) is none and not @slots.is_worn_out(slot)
  prove 0 <= @occupancy.of(@layout.level_of(slot)).used <= @size
  @tags[slot] = tags.tag_of(hash)
  proof walk.sum_after_write(old @tags, @tags, slot)
  @slot_sum = @slot_sum +% u32.wrap(slot)
  @size += 1
  @occupancy.of(@layout.level_of(slot)).used += 1

  serial = saved_serial else return @slots.fill(slot, entry)
  @slots.restore(slot, serial, entry)
  prove @slots.has_distinct_keys()
  serial
}

// Takes a slot's entry out, and retires the slot if that entry had its last serial.
inline fn Table.vacate(edit self, slot: Int) -> Entry<K, V> {
  require 0 <= slot < @slots.count(), @slots.entry(slot) is not none
  claim never panics
  claim @slots.entry(slot) is none and @slots.keeps_others(slot, old @slots)
  claim @slots.keeps_expired(old @slots) and @keeps_routes(old self)
  claim every handle: Handle<V> {
    if (old @slots).locate(handle) == slot {
      @has_expired(handle)
    } else {
      @keeps_in_place(handle, old self)
    }
  }

  claim every key: K { (old @slots).holds(slot, key) or @keeps_key(key, old self) }

  // The entry is counted in its level's figures, so none of them can go below zero.
  prove tags.has_key(@tags[slot])
  prove @occupancy.front.used >= 0 and @occupancy.back.used >= 0 and @occupancy.overflow.used >= 0
  prove @occupancy.of(@layout.level_of(slot)).slots >= 0
  prove @occupancy.of(@layout.level_of(slot)).used > 0
  entry = @slots.vacate(slot)
  edit figures = @occupancy.of(@layout.level_of(slot))
  figures.used -= 1
  @size -= 1
  @slot_sum = @slot_sum -% u32.wrap(slot)

  if @slots.is_worn_out(slot) {
    retire(edit @tags[slot], edit figures)
  } else {
    @tags[slot] = tags.vacant
  }

  proof walk.sum_after_write(old @tags, @tags, slot)
  proof counts_after_write(old @tags, @tags, slot, @layout)

  entry
}

// Gives a vacant slot the serial that it had in a save, and retires it if that was its last.
fn Table.restore_empty(edit self, slot: Int, serial: u64) {
  require 0 <= slot < @tags.size, @tags[slot] == tags.vacant, @slots.has_reached(serial)
  claim @slots.is_in_state(slot, serial, none) and @slots.keeps_others(slot, old @slots)

  @slots.restore(slot, serial, none)
  prove @slots.has_distinct_keys()
  if @slots.is_worn_out(slot) {
    retire(edit @tags[slot], edit @occupancy.of(@layout.level_of(slot)))
  }

  proof walk.sum_after_write(old @tags, @tags, slot)
  proof counts_after_write(old @tags, @tags, slot, @layout)
}

// Takes an empty slot out of service for good. This can't be a method, since the table's claims
// don't hold partway through a change.
inline fn retire(edit tag: Tag, edit figures: LevelOccupancy) {
  tag = tags.retired
  figures.slots -= 1
}

// Writing one tag changes each level's two counts by just that slot's share.
proof fn counts_after_write(before: [Tag], after: [Tag], slot: Int, buckets: Layout) {
  require 0 <= slot < before.size, before.size == buckets.slot_count(), after.size == before.size
  require after == before.with_item_at(slot, after[slot])

  spec back = buckets.back_start()
  spec overflow = buckets.overflow_start()
  claim differs_by_item(before, after, slot, 0, back, tags.has_key)
  claim differs_by_item(before, after, slot, 0, back, tag => tag != tags.retired)
  claim differs_by_item(before, after, slot, back, overflow, tags.has_key)
  claim differs_by_item(before, after, slot, back, overflow, tag => tag != tags.retired)
  claim differs_by_item(before, after, slot, overflow, after.size, tags.has_key)
  claim differs_by_item(before, after, slot, overflow, after.size, tag => tag != tags.retired)
}
