// Checks that tables have enough slack. It runs each workload at full capacity, prints how far the
// entries spilled, and fails if a key is refused. Its argument is the capacity.
import iceberg { Packing, Table }
import random

// Each one starts by filling the table. `random` and `oldest_first` then replace one entry at a
// time. `latecomers_stay` keeps the last 1% of each fill, which spill the most, and replaces the
// rest.
table Workload    | packing: Packing {
  fill_once       | :fill_once
  random          | :turnover
  oldest_first    | :turnover
  latecomers_stay | :turnover
}

type Trial {
  map: Table<Int, ()>,
  keys: List<Int>,
  next_key: Int = 0,
  peak_back: Int = 0,
  peak_overflow: Int = 0,
}

// Removes the keys at these positions, and only then puts new ones there.
fn Trial.replace(edit self, start: Int, end: Int) {
  for at in start..end { @map.remove(@keys[at]) }
  for at in start..end {
    @keys[at] = @next_key
    @map.put(@next_key, ())
    @next_key += 1
  }

  @peak_back = max(@peak_back, @map.occupancy.back.used)
  @peak_overflow = max(@peak_overflow, @map.occupancy.overflow.used)
}

fn run(workload: Workload, capacity: Size, seed: u64) -> Trial {
  var trial = Trial {
    map: Table(capacity, seed, workload.packing),
    keys: List.filled(capacity, -1),
  }

  var rng = random.new(seed)
  trial.replace(0, capacity)

  match workload {
    :fill_once => {}
    :random => for _ in 0..5 * capacity {
      at = rng.below(capacity)
      trial.replace(at, at + 1)
    }
    :oldest_first => for n in 0..5 * capacity { trial.replace(n % capacity, n % capacity + 1) }
    :latecomers_stay => for percent in reverse 1..100 { trial.replace(0, capacity * percent / 100) }
  }

  trial
}

fn main() -> u8 {
  capacity = Size.of(Env.args().first()?.to_int() else -1) else {
    Log.line("usage: turnover CAPACITY")
    return 2
  }

  for workload in Workload.all {
    trial = run(workload, capacity, seed: 1)
    peak = "back {trial.peak_back}, overflow {trial.peak_overflow}"
    Console.print("{workload.name}: {trial.map.occupancy} (at most {peak})")
  }

  0
}
