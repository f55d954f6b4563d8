// No test could wear a slot out by using it, so this skips to its last entry.
pub fn skip_to_last_use<K: Owned, V: Owned>(edit slots: Slots<K, V>, slot: Int) {
  slots.stamps[slot] = (~slots.number_mask <<% 1) | u64(slot)
}
