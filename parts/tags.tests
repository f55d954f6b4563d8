// The slots 0..64, 128..144 and 160..176 belong to buckets that aren't on this route.
const route = Route { front: 64, first_back: 144, second_back: 176, overflow: 192 }

fn tags_with(tag: Tag, slots: [Int], elsewhere: Tag) -> List<Tag> {
  List.filled_by(256, slot => if slots.has(slot) { tag } else { elsewhere })
}

fn chosen_among(vacant_slots: [Int]) -> Int? {
  vacancy(tags_with(vacant, vacant_slots, 9), route, 0)
}

test chosen_among {
  [64]                      => 64
  [127, 144, 145, 176, 192] => 127
  [158, 159, 176, 192]      => 158
  [144, 190, 191, 192]      => 190
  [159, 176]                => 159
  [191, 192]                => 191
  [255]                     => 255
  [63, 128, 143, 160, 175]  => none
}

test "the front bucket is tried from the key's home, and round to its start" {
  tags = tags_with(vacant, [66, 100, 144], 9)
  expect vacancy(tags, route, each(0, 2, 38, 62)) == 66
  expect vacancy(tags, route, each(4, 36)) == 100
}

test "a retired slot isn't vacant" {
  expect vacancy(tags_with(vacant, [200], retired), route, 0) == 200
}

test "a search reaches just the slots on its route" {
  for slot in 0..256 {
    is_on_route = slot is 64..=127 | 144..=159 | 176..=255
    found = search_route(tags_with(7, [slot], 9), route, 7, _ => true)
    expect found == if is_on_route { some(slot) } else { none }
  }
}

test "a search goes on past other keys that have the same tag" {
  wanted = each(64, 127, 150, 191, 255)
  expect search_route(List.filled(256, Tag(7)), route, 7, slot => slot == wanted) == wanted
}

// Three of the table's slots get the hash's tag, and the last of them may be the one that's wanted.
test "the quick search agrees with the plain one" (hash: u64, picks: [u8; 3], is_there: Bool) {
  buckets = Layout(480, :turnover)
  own = buckets.route(hash)
  on_route = List.filled_by(buckets.slot_count(), slot => slot).filter(slot => own.has(slot))
  tagged = picks.map(pick => on_route.get(pick) else Int(pick))
  tags = List.filled_by(buckets.slot_count(), slot => if tagged.has(slot) {
    tag_of(hash)
  } else {
    vacant
  })

  uses_overflow = tagged.any(slot => own.has_in_overflow(slot))

  expect search(tags, buckets, hash, uses_overflow, slot => is_there and slot == tagged[2])
    == search_route(tags, own, tag_of(hash), slot => is_there and slot == tagged[2])
}

test "no key's tag means vacant or retired" {
  tag = tag_of(each(0, 1, 2, 0x1_0000, 0x1_0001))
  expect tag != vacant and tag != retired
}

test "a tag has 15 of the hash's low bits" {
  expect Set.of(List.filled_by(1 << 16, hash => tag_of(u64(hash)))).size == 1 << 15
}
