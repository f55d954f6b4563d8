// What a table keeps about its slots: the tags, `slot_sum`, the size and the figures. Only the code
// here changes those, as a slot is occupied, vacated or retired.
part of iceberg

// Records that a vacant slot is getting a key with this hash. The caller then stores the entry.
//
// This and `retire` take fields, since the table's claims don't hold partway through a change. A
// method that stored the entry too would need a `proved require`, and with one of those the proof
// in test/importer.sh fails.
inline fn occupy(
  slot: Int,
  hash: u64,
  edit tag: Tag,
  edit slot_sum: u32,
  edit size: Size,
  edit figures: LevelOccupancy,
) {
  tag = tags.tag_of(hash)
  slot_sum = slot_sum +% u32.wrap(slot)
  size += 1
  figures.used += 1
}

// Takes an empty slot out of service for good.
inline fn retire(edit tag: Tag, edit figures: LevelOccupancy) {
  tag = tags.retired
  figures.slots -= 1
}

// Takes a slot's entry out, and retires the slot if that entry had its last serial.
inline fn Table.vacate(edit self, slot: Int) -> Entry<K, V> {
  require 0 <= slot < @slots.count(), @slots.entry(slot) is not none
  claim never panics
  claim @slots.entry(slot) is none and @slots.keeps_others(slot, old @slots)
  claim @slots.keeps_expired(old @slots) and @keeps_routes(old self)
  claim every handle: Handle<V> {
    if (old @slots).locate(handle) == slot {
      @has_expired(handle)
    } else {
      @keeps_in_place(handle, old self)
    }
  }

  claim every key: K { (old @slots).holds(slot, key) or @keeps_key(key, old self) }

  // The entry is counted in its level's figures, so none of them can go below zero.
  prove tags.has_key(@tags[slot])
  prove @occupancy.front.used >= 0 and @occupancy.back.used >= 0 and @occupancy.overflow.used >= 0
  prove @occupancy.of(@layout.level_of(slot)).slots >= 0
  prove @occupancy.of(@layout.level_of(slot)).used > 0
  entry = @slots.vacate(slot)
  edit figures = @occupancy.of(@layout.level_of(slot))
  figures.used -= 1
  @size -= 1
  @slot_sum = @slot_sum -% u32.wrap(slot)

  if @slots.is_worn_out(slot) {
    retire(edit @tags[slot], edit figures)
  } else {
    @tags[slot] = tags.vacant
  }

  proof walk.sum_after_write(old @tags, @tags, slot)
  proof counts_after_write(old @tags, @tags, slot, @layout)

  entry
}

// Gives a vacant slot the serial that it had in a save, and retires it if that was its last.
fn Table.restore_empty(edit self, slot: Int, serial: u64) {
  require 0 <= slot < @tags.size, @tags[slot] == tags.vacant, @slots.has_reached(serial)
  claim @slots.is_in_state(slot, serial, none) and @slots.keeps_others(slot, old @slots)

  @slots.restore(slot, serial, none)
  prove @slots.has_distinct_keys()
  if @slots.is_worn_out(slot) {
    retire(edit @tags[slot], edit @occupancy.of(@layout.level_of(slot)))
  }

  proof walk.sum_after_write(old @tags, @tags, slot)
  proof counts_after_write(old @tags, @tags, slot, @layout)
}

// Writing one tag changes each level's two counts by just that slot's share.
proof fn counts_after_write(before: [Tag], after: [Tag], slot: Int, buckets: Layout) {
  require 0 <= slot < before.size, before.size == buckets.slot_count(), after.size == before.size
  require after == before.with_item_at(slot, after[slot])

  spec back = buckets.back_start()
  spec overflow = buckets.overflow_start()
  claim differs_by_item(before, after, slot, 0, back, tags.has_key)
  claim differs_by_item(before, after, slot, 0, back, tag => tag != tags.retired)
  claim differs_by_item(before, after, slot, back, overflow, tags.has_key)
  claim differs_by_item(before, after, slot, back, overflow, tag => tag != tags.retired)
  claim differs_by_item(before, after, slot, overflow, after.size, tags.has_key)
  claim differs_by_item(before, after, slot, overflow, after.size, tag => tag != tags.retired)
}
