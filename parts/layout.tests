test "each bucket of a route is a whole one, on its own level" (
  capacity: Size,
  packing: Packing,
  hash: u64,
) {
  layout = Layout(capacity, packing)
  route = layout.route(hash)
  expect layout.slot_count() >= capacity
  expect route.front >= 0 and route.front % 64 == 0
  expect layout.level_of(route.front + 63) == :front

  for start in [route.first_back, route.second_back] {
    expect start % 16 == 0
    expect layout.level_of(start) == :back and layout.level_of(start + 15) == :back
  }

  expect route.first_back != route.second_back
  expect layout.level_of(route.overflow) == :overflow and route.overflow + 64 == layout.slot_count()
}

fn percent_filled(capacity: Size, packing: Packing) -> Int {
  capacity * 100 / Layout(capacity, packing).slot_count()
}

test percent_filled {
  1000, :turnover           => 76
  100_000, :turnover        => 83
  (1 << 20) + 1, :turnover  => 83
  100_000, :fill_once       => 94
  (1 << 20) + 1, :fill_once => 94
}

test "the keys of one front bucket use every pair of back buckets" {
  layout = Layout(960, :turnover)  // This has 16 front buckets, and 4 in each half of the back.
  var pairs = Set<(Int, Int)>()
  for n in 0..5000 {
    route = layout.route(splitmix.mix(u64(n)))
    if route.front == 0 { pairs.add((route.first_back, route.second_back)) }
  }

  expect pairs.size == 16
}

test "the largest capacity has a route, though it has more than 2^56 slots" {
  expect Layout(1 << 56, each(Packing.all)).route(1).overflow > 1 << 56
}

test "a huge table uses all of its buckets, and not just a few million" {
  layout = Layout(1 << 36, :turnover)  // Each half of the back has over 2^28 buckets.
  routes = List.filled_by(50_000, n => layout.route(splitmix.mix(u64(n))))
  expect Set.of(routes.map(route => route.front)).size > 49_970
  expect Set.of(routes.map(route => route.first_back)).size > 49_970
  expect Set.of(routes.map(route => route.second_back)).size > 49_970
}
