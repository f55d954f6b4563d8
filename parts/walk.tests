import ./tags { retired }

fn slots_in(order: Order, end: Size) -> List<Int> {
  var walk = Walk(order, end), slots = List<Int>()
  loop {
    var lap = walk.next_lap() else return slots
    while lap.next() is some(slot) { slots.push(slot) }
  }
}

type End = Int where 1 <= it <= 2000

test "a walk comes to each slot once, wherever it starts" (order: Order, end: End) {
  expect slots_in(order, end).sorted() == List.filled_by(end, slot => slot)
}

test "each pass has its own stride, unless the walk is straight" {
  in_laps = slots_in(Order { start: 0, gait: :in_laps }, 80)
  straight = slots_in(Order { start: 0, gait: :straight }, 80)
  expect in_laps[..10] == [0, 32, 64, 16, 48, 1, 49, 17, 65, 33]
  expect straight[..10] == [0, 16, 32, 48, 64, 1, 17, 33, 49, 65]
}

test "a walk can start at any slot, and goes round from there" (start: u8, gait: Gait) {
  from_zero = slots_in(Order { start: 0, gait }, 256)
  at = try from_zero.find(start)
  expect slots_in(Order { start, gait }, 256) == from_zero[at..] + from_zero[..at]
}

test "just the slots that have a key's tag are visited" {
  used = [0, 31, 32, 100, 255]
  key_tag: Tag = each(2, 0x8000, 0xffff)
  other_tag = each(vacant, retired)
  all_tags = List.filled_by(256, slot => if used.has(slot) { key_tag } else { other_tag })

  var visited = List<Int>()
  each_used(all_tags, Order { start: 0, gait: :in_laps }, slot => visited.push(slot))
  expect visited == [0, 32, 100, 31, 255]
}
