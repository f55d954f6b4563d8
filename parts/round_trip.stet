// Why loading a save gives a copy of the table. A load takes the slots in order, so at each step it
// has the original's slots up to some point, and no others.
part of iceberg

// The tables were made alike and have the same slots before `end`. This one has used no others.
spec fn Table.is_restored_before(self, end: Int, original: Table<K, V>) -> Bool {
  @capacity == original.capacity
    and @seed == original.seed
    and @packing == original.packing
    and @keeps_routes(original)
    and @slots.is_restored_before(end, original.slots)
}

// So none of the original's later slots can break a rule.
proof fn next_slot_fits<K: Hashed + Equal + Owned, V: Owned>(
  map: Table<K, V>,
  original: Table<K, V>,
  slot: Int,
) {
  require map.is_restored_before(slot, original), 0 <= slot < map.tags.size
  claim map.tags[slot] == tags.vacant and map.slots.has_reached(original.slots.serial(slot))
  claim if original.slots.entry(slot) is some(entry) { map.can_hold(slot, entry.key) }

  if original.slots.entry(slot) is some(entry) {
    figures_are_true(map, :front)
    figures_are_true(original, :front)
    count_of_fewer(
      map.slots.count(),
      slot,
      other => map.has_entry_in(other),
      other => original.has_entry_in(other),
    )
    prove map.size < original.size
    prove original.is_valid_slot(slot)
    prove map.route_of(entry.key).has(slot)
  }
}

// The tags and the figures follow from the slots.
proof fn all_restored<K: Hashed + Equal + Owned, V: Owned>(
  map: Table<K, V>,
  original: Table<K, V>,
) {
  require map.is_restored_before(map.slots.count(), original)
  claim map.is_same_as(original)

  slots.all_restored(map.slots, original.slots)
  prove every slot in 0..map.tags.size { map.tags[slot] == original.tags[slot] }
}
