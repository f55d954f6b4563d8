// No test could use up the counter by filling slots, so this leaves it only a few more serials.
pub fn skip_to_counter_end<K: Owned, V: Owned>(edit slots: Slots<K, V>, serials_left: u32) {
  slots.counter = slots.counter_end - serials_left
}

// Nor could one wear a slot out, so this skips to its last entry.
pub fn skip_to_last_use<K: Owned, V: Owned>(edit slots: Slots<K, V>, slot: Int) {
  skip_to_counter_end(edit slots, 0)
  slots.cells[slot].set_serial(slots.last_serial - 1)
}

// The eight bytes of a handle.
pub fn stamp_of<V>(handle: Handle<V>) -> u64 { handle.stamp }

// Whether a slot has had its last serial.
pub fn is_on_last_use<K: Owned, V: Owned>(slots: Slots<K, V>, slot: Int) -> Bool {
  slots.serial(slot) == slots.last_serial
}
