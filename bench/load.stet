// Times a program that keeps small linked records in full tables, which is the load that the
// package is tuned for. Its arguments choose among `large`, `text` and `small`, and by default it
// runs all three. The totals go to standard output and the times to standard error, so that two
// builds' answers can be compared.
import iceberg { Handle, Hashed, Table, TinyRef }
import random
import splitmix

data Record { number: Int, link: Handle<Record>? }

// What the rounds of one load have read, and how long each phase took.
data Tally {
  total: Int = 0,
  fill: Duration = 0s,
  reads: Duration = 0s,
  turnover: Duration = 0s,
  visit: Duration = 0s,
}

// Takes one table through the load. `order` is a shuffle of the ids that fill it. As many ids again
// come after those, and their keys are missing at first and replace the others later.
fn Tally.add_round<K: Hashed + Equal + Owned + Copy>(
  edit self,
  order: [u32],
  seed: u64,
  key_of: fn(Int) -> read K,
) {
  count = order.size
  start = Clock.monotonic()
  var records = Table<K, Record>.new(count, seed), latest: Handle<Record>? = none
  var handles = List<Handle<Record>>(), tiny_refs = List<TinyRef>()
  handles.reserve_exact(count)
  tiny_refs.reserve_exact(count)
  for id in 0..count {
    handle = records.put(key_of(id), Record { number: id, link: latest })
    handles.push(handle)
    tiny_refs.push(records.tiny_ref_of(key_of(id)) else panic("a new key has no reference"))
    latest = handle
  }

  // Each kind of read starts at its own place in the order, so that none warms another's entry.
  filled = Clock.monotonic()
  var total = 0
  for step in 0..count {
    total += records.get(key_of(id_at(order, step, 0)))?.number else panic("a key was lost")
    total += records.get(key_of(id_at(order, step, 1)))?.number else panic("a key was lost")
    total += Int(records.has(key_of(count + id_at(order, step, 2))))
    total += records.at(handles[id_at(order, step, 3)])?.number else panic("an entry moved")
    id = id_at(order, step, 4)
    total += records.follow(key_of(id), tiny_refs[id])?.number else panic("an entry moved")
  }

  all_read = Clock.monotonic()
  for step, id in order {
    removed = if step % 2 == 0 {
      records.remove(key_of(id))?.number
    } else {
      records.remove_at(handles[id])?.value.number
    }

    total += removed else panic("an entry was lost")
    latest = records.put(key_of(count + id), Record { number: count + id, link: latest })
  }

  replaced = Clock.monotonic()
  records.each((_, _, record) => { total += record.number + Int(record.link is not none) })

  @total += total
  @fill += filled - start
  @reads += all_read - filled
  @turnover += replaced - all_read
  @visit += Clock.monotonic() - replaced
}

// The id that's `step` places after a start that's some fifths of the way through the order.
inline fn id_at(order: [u32], step: Int, fifths: Int) -> Int {
  at = step + order.size / 5 * fifths
  order[if at < order.size { at } else { at - order.size }]
}

fn shuffled(count: Size) -> List<u32> {
  var ids = List.filled_by(count, id => u32(id)), rng = random.new(1)
  rng.shuffle(edit ids)
  ids
}

fn with_int_keys(count: Size, rounds: Int) -> Tally {
  order = shuffled(count)
  var tally = Tally {}
  for round in 0..rounds {
    tally.add_round<Int>(order, splitmix.mix(u64(round + 1)), id => id * 7919)
  }

  tally
}

// Each key is its id, padded to between 10 and 40 bytes.
fn with_text_keys(count: Size) -> Tally {
  var rng = random.new(2), tally = Tally {}
  keys = List.filled_by(2 * count, id => "{id}".pad_start(10 + rng.below(31), 'k'))
  tally.add_round<Text>(shuffled(count), splitmix.mix(1), id => keys[id])
  tally
}

type Load = large | text | small

fn run(load: Load) {
  tally = match load {
    :large => with_int_keys(10_000_000, rounds: 1)
    :text => with_text_keys(1_000_000)
    :small => with_int_keys(20_000, rounds: 500)
  }

  Console.print("{load.name}: total {tally.total}")
  all = tally.fill + tally.reads + tally.turnover + tally.visit
  Log.line(
    "{load}: {all.ms()} ms (fill {tally.fill.ms()}, reads {tally.reads.ms()}, turnover {tally.turnover.ms()}, visit {tally.visit.ms()})"
  )
}

fn main() -> u8 {
  if Env.args().is_empty() {
    for load in Load.all { run(load) }
  }

  for name in Env.args() {
    run(Load.from_name("{name}") else {
      Log.line("usage: load [large] [text] [small]")
      return 2
    })
  }

  0
}
