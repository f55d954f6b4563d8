// Saving a table, rebuilding one from a save, and the proof that this gives a copy. A load has
// three steps, and only the last knows the table's rules:
//
// 1. `envelope.open` checks that the bytes are a whole save, and that its table isn't too large.
// 2. `body` decodes the settings for a new table, and then each slot that has ever held an entry.
// 3. `Table.restore` checks each of those slots, and puts it in the new table.
part of iceberg

// Returns the bytes that `load` reads. They give away the seed. It fails if a key or a value is
// nested too deeply to be read back.
pub fn Table.save<K: Bytes<Anywhere>, V: Bytes<Anywhere>>(self) -> List<u8> fails TooDeep {
  claim never panics
  claim terminates
  claim if body.is_readable(@slots) { succeeds and @is_saved_as(result) }

  settings = Settings { seed: @seed, packing: @packing, counter: @slots.counter }
  envelope.wrap(@capacity, body.write(settings, @slots))
}

// Returns a copy of the table that was saved, with every entry in its old slot. A few bytes can ask
// for all the slots that `max_capacity` allows, so pass no more than you have memory for. An old
// save is sure to load only if its keys still hash as they did, and its records are sure to be
// upgraded only if the key's or value's own type says `is_saved = true`.
pub fn Table.load<K: Bytes<Anywhere>, V: Bytes<Anywhere>>(
  saved: [u8],
  max_capacity: Size,
) -> Table<K, V> fails LoadRefusal {
  // Whatever the bytes, what's returned also keeps the claims on its type.
  claim never panics
  claim terminates
  claim (fails :damaged) == not envelope.is_whole(saved)
  claim (fails :too_large)
    == (envelope.is_whole(saved) and envelope.capacity_in(saved) > max_capacity)
  claim before Table.new(capacity, _, _) { capacity <= max_capacity }
  claim if succeeds { result.capacity <= max_capacity }

  // A real save gives the table that it came from.
  claim every original: Table<K, V> {
    if original.is_saved_as(saved) and original.capacity <= max_capacity {
      succeeds and result.is_same_as(original)
    }
  }

  contents = envelope.open(saved, max_capacity)
  var at = 0
  settings = body.read_next<Settings>(contents.body, edit at) else fail :does_not_fit
  var map = Table<K, V>.new(contents.capacity, settings.seed, settings.packing)
  map.slots.restore_counter(settings.counter)
  spec var end = 0
  while at < contents.body.size {
    invariant every original: Table<K, V> {
      if original.is_saved_as(saved) {
        map.is_restored_before(end, original)
          and body.has_left(contents.body, at, original.slots, end)
      }
    }

    prove every original: Table<K, V> {
      if original.is_saved_as(saved) {
        next = body.next_used(original.slots, end)
        map.is_restored_before(next, original)
          and body.has_left(contents.body, at, original.slots, next)
          and 0 <= next < original.slots.count()
          and original.slots.was_used(next)
      }
    } by {
      body.skip_unused(contents.body, at, original.slots, end)
    }

    // Each pass has to move on, or forged bytes could keep this going for ever.
    start = at
    saved_slot = body.read_slot<K, V>(contents.body, edit at) else fail :does_not_fit
    spec end = saved_slot.slot + 1
    if at <= start or not map.restore(saved_slot) { fail :does_not_fit }
  }

  prove every original: Table<K, V> {
    if original.is_saved_as(saved) { map.is_same_as(original) }
  } by {
    body.skip_unused(contents.body, at, original.slots, end)
    map.all_restored(original)
  }

  map
}

// Makes a slot what a save says that it was, or returns false if that would break a rule.
fn Table.restore(edit self, take saved: SavedSlot<K, V>) -> Bool {
  claim every original: Table<K, V> {
    if (old self).is_restored_before(old saved.slot, original)
        and original.slots.is_in_state(old saved.slot, old saved.serial, old saved.entry) {
      result and @is_restored_before(old saved.slot + 1, original)
    }
  }

  prove every original: Table<K, V> {
    if @is_restored_before(saved.slot, original)
        and original.slots.is_in_state(saved.slot, saved.serial, saved.entry) {
      @tags[saved.slot] == tags.vacant
        and @slots.has_reached(saved.serial)
        and if saved.entry is some(kept) { @can_hold(saved.slot, kept.key) }
    }
  } by {
    @next_slot_fits(original, saved.slot)
  }

  SavedSlot { slot, serial, entry } = take saved
  if @tags.get(slot) != tags.vacant or not @slots.has_reached(serial) { return false }
  match take entry {
    some(kept) => return @restore_entry(slot, serial, kept)
    none => @restore_empty(slot, serial)
  }

  true
}

fn Table.restore_entry(edit self, slot: Int, serial: u64, take entry: Entry<K, V>) -> Bool {
  require 0 <= slot < @tags.size, @tags[slot] == tags.vacant, @slots.has_reached(serial)
  claim if (old self).can_hold(slot, old entry.key) { result }
  claim if result {
    @slots.is_in_state(slot, serial, some(old entry)) and @slots.keeps_others(slot, old @slots)
  }

  hash = hashing.hash_of(entry.key, @hasher)
  if @size == @capacity or not @layout.route(hash).has(slot) { return false }
  if @search(entry.key, hash) is not none { return false }

  edit figures = @occupancy.of(@layout.level_of(slot))
  occupy(slot, hash, edit @tags[slot], edit @slot_sum, edit @size, edit figures)
  proof walk.sum_after_write(old @tags, @tags, slot)
  @slots.restore(slot, serial, entry)
  prove @slots.has_distinct_keys()
  true
}

// ## Why a load gives a copy
//
// It takes the slots in order, so at each step it has the original's slots up to some point, and no
// others.

// These are the bytes that `save` returns, and the keys and values in them read back exactly.
pub spec fn Table.is_saved_as<K: Bytes<Anywhere>, V: Bytes<Anywhere>>(self, saved: [u8]) -> Bool {
  opaque
  settings = Settings { seed: @seed, packing: @packing, counter: @slots.counter }
  inside = envelope.body_in(saved)
  envelope.holds(saved, @capacity, inside) and body.spells(inside, settings, @slots)
}

// The tables differ at most in which slot `tiny_ref_of` tries first.
pub spec fn Table.is_same_as(self, other: Table<K, V>) -> Bool {
  (@capacity, @size, @occupancy) == (other.capacity, other.size, other.occupancy)
    and (@seed, @packing) == (other.seed, other.packing)
    and @keeps_routes(other)
    and @tags == other.tags
    and @slot_sum == other.slot_sum
    and identical(@slots, other.slots)
}

// The tables were made alike and have the same slots before `end`. This one has used no others.
spec fn Table.is_restored_before(self, end: Int, original: Table<K, V>) -> Bool {
  @capacity == original.capacity
    and @seed == original.seed
    and @packing == original.packing
    and @keeps_routes(original)
    and @slots.is_restored_before(end, original.slots)
}

// The original's next slot can't break a rule, so `restore` accepts it.
proof fn Table.next_slot_fits(self, original: Table<K, V>, slot: Int) {
  require @is_restored_before(slot, original), 0 <= slot < @tags.size
  claim @tags[slot] == tags.vacant and @slots.has_reached(original.slots.serial(slot))
  claim if original.slots.entry(slot) is some(entry) { @can_hold(slot, entry.key) }

  if original.slots.entry(slot) is some(entry) {
    figures_are_true(self, :front)
    figures_are_true(original, :front)
    count_of_fewer(
      @slots.count(),
      slot,
      other => @has_entry_in(other),
      other => original.has_entry_in(other),
    )
    prove @size < original.size
    prove original.is_valid_slot(slot)
    prove @route_of(entry.key).has(slot)
  }
}

// The tags and the figures follow from the slots.
proof fn Table.all_restored(self, original: Table<K, V>) {
  require @is_restored_before(@slots.count(), original)
  claim @is_same_as(original)

  @slots.all_restored(original.slots)
  prove every slot in 0..@tags.size { @tags[slot] == original.tags[slot] }
}
