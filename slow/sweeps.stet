// Checks that large caches can evict by the order of `retain`, through more rounds than a test has
// time for. It prints how far the entries spilled, and fails if a key is refused.
//
//     stet build slow/sweeps.stet -o tmp/sweeps && tmp/sweeps
import iceberg { Table }

// Each round fills the table with the next whole numbers, and removes one part of its entries. The
// next round's part is `step` further on.
fn sweep(capacity: Size, seed: u64, parts: Int, step: Int, rounds: Int) {
  part_size = capacity.ceil_div(parts)
  var map = Table<Int, ()>.new(capacity, seed), key = 0, peak_back = 0, peak_overflow = 0
  for round in 0..rounds {
    while map.size < capacity {
      map.put(key, ())
      key += 1
    }

    peak_back = max(peak_back, map.occupancy.back.used)
    peak_overflow = max(peak_overflow, map.occupancy.overflow.used)

    start = round * step % parts * part_size
    var place = -1
    map.retain((_, _) => {
      place += 1
      not (start <= place < start + part_size)
    })
  }

  peak = "back {peak_back}/{map.occupancy.back.slots}, overflow {peak_overflow}"
  Console.print("{capacity} in {parts} parts, by {step}: at most {peak}")
}

fn main() {
  sweep(1_000_000, seed: 1, parts: 20, step: 1, rounds: 100)
  for (parts, step) in [(19, 1), (21, 1), (20, 19)] {
    sweep(100_000, seed: 1, parts: parts, step: step, rounds: 1500)
  }

  for parts in 2..=100 {
    for step in [0, 1, 2, 3, parts - 1] {
      sweep(20_000, seed: 5, parts: parts, step: step, rounds: 1000)
    }
  }

  // This skips most of the order for long enough to fill any slots that are never freed.
  sweep(2_000_000, seed: 1, parts: 128, step: 8, rounds: 6000)
}
