// Checks that small writes and discards are cheap: in random pools, in large chunks whatever the
// order, and in the chunks and volumes whose sizes suit them worst.
import random
import thinpool { Pool, VolumeId }
import ./helpers { any_size, ensure, gib, page }

const usual_chunk_size = 65_536
const repeats = 100

// How many times as long as in chunks of the usual size any requests may take.
const most_slowdown = 8.0

data Request { is_write: Bool, offset: Int, length: Int }
data Trial { chunk_size: Int, chunks: Int, volume_size: Int, requests: List<Request> }

const usual_trial = Trial {
  chunk_size: usual_chunk_size,
  chunks: 1,
  volume_size: usual_chunk_size,
  requests: [
    Request { is_write: true, offset: 1, length: 1 },
    Request { is_write: false, offset: 0, length: page },
  ],
}

fn any_trial(edit rng: random.Rng) -> Trial {
  chunk_size = match rng.below(3) {
    0 => rng.between(page / 2, page)
    1 => any_size(edit rng, 18) * page
    else => 1 << 30
  }

  volume_size = rng.below(3) * chunk_size + min(any_size(edit rng, 32), chunk_size)

  // The requests gather around these offsets, so that they meet.
  spots = [0, chunk_size, rng.below(volume_size), volume_size]
  requests = List.filled_by(rng.between(2, 6), _ => {
    length = min(any_size(edit rng, 12), volume_size)
    offset = spots[rng.below(spots.size)] - rng.below(length + 1)
    Request { is_write: rng.chance(0.5), offset: offset.clamp(0, volume_size - length), length }
  })

  Trial { chunk_size, chunks: rng.below(4), volume_size, requests }
}

// Its image has data wherever the requests go.
fn create_clone(edit pool: Pool, trial: Trial) -> VolumeId {
  image = pool.create_volume(trial.volume_size)
  for request in trial.requests {
    _ = pool.write(image, request.offset, List.filled(request.length, u8(7)))
  }

  pool.add_chunks(pool.usage().used + pool.usage().chunks_wanted)
  pool.seal(image)
  pool.create_clone(image, trial.volume_size)
}

// The best round counts, which leaves out a busy machine, and the taking of new memory.
fn seconds_per_request(trial: Trial, is_clone: Bool) -> F64 {
  var pool = Pool.new(trial.chunk_size, trial.chunks), best = 1h
  disk = if is_clone {
    create_clone(edit pool, trial)
  } else {
    pool.create_volume(trial.volume_size)
  }

  data = [u8(1); page]
  for _ in 0..5 {
    start = Clock.monotonic()
    for _ in 0..repeats {
      for request in trial.requests {
        if request.is_write {
          _ = pool.write(disk, request.offset, data[..request.length])
        } else {
          pool.discard(disk, request.offset, request.length)
        }
      }
    }

    best = min(best, Clock.monotonic() - start)
  }

  best.float_seconds() / F64(repeats * trial.requests.size)
}

// Draws a pool, a volume and a few requests, and times those again and again, as a tenant could
// send them. They cost up to 3 times the usual ones. Going over the largest table costs 30 or more.
fn run_trials(is_clone: Bool) {
  var rng = random.new(1), worst = 0.0
  for _ in 0..2000 {
    trial = any_trial(edit rng)
    times = seconds_per_request(trial, is_clone) / seconds_per_request(usual_trial, is_clone)
    if times > most_slowdown {
      Console.print("{times.to_fixed(0)} times as long as usual: {trial}")
      panic("small requests are too slow")
    }

    worst = max(worst, times)
  }

  Console.print("the slowest took {worst.to_fixed(1)} times as long as usual")
}

// A volume that's discarded a unit at a time.
data Load { size: Int, unit: Int }

const loads: List<Load> = [
  Load { size: 256 << 20, unit: 4096 },
  Load { size: 1 << 18, unit: 1 },
  Load { size: 51_200_000, unit: 500 },
  Load { size: 151_552, unit: 1 },
]

// An alternating order has every other unit, and then the rest.
type Order = up | down | alternating_up | alternating_down | outward | shuffled

fn units_in(order: Order, count: Int) -> List<Int> {
  var units = List.filled_by(count, n => n), rng = random.new(count)
  match order {
    :up => {}
    :down => units.reverse()
    :alternating_up => units.sort_by(n => (n % 2, n))
    :alternating_down => units.sort_by(n => (n % 2, -n))
    :outward => units.sort_by(n => (n - count / 2).abs())
    :shuffled => rng.shuffle(edit units)
  }

  units
}

fn time_discards(chunk_size: Int, load: Load, units: [Int]) -> Duration {
  var pool = Pool.new(chunk_size, load.size.ceil_div(chunk_size))
  disk = pool.create_volume(load.size)
  for offset in 0..load.size by chunk_size { _ = pool.write(disk, offset, "x") }

  start = Clock.monotonic()
  for done, n in units {
    // Now and then, a unit that was discarded is used again, unless its chunk has gone.
    offset = units[done / 2] * load.unit
    if done % 8 == 7 and pool.lookup(disk, offset) is not none {
      _ = pool.write(disk, offset, "x")
      pool.discard(disk, offset, load.unit)
    }

    pool.discard(disk, n * load.unit, load.unit)
  }

  ensure(pool.usage().used == 0, "a chunk wasn't freed")
  Clock.monotonic() - start
}

// How many times as long the calls take if the volume is one chunk. The two pools take turns, and
// the best round of each counts, so that a busy machine makes little difference.
fn slowdown(load: Load, units: [Int]) -> F64 {
  var usual = 1h, large = 1h
  for _ in 0..5 {
    usual = min(usual, time_discards(usual_chunk_size, load, units))
    large = min(large, time_discards(load.size, load, units))
  }

  large.float_seconds() / usual.float_seconds()
}

// The same discards take about as long in a large chunk as in usual ones. Going over the whole
// chunk takes 14 times as long, or more.
fn discard_large_chunks_in_each_order() {
  var worst = 0.0
  for load in loads {
    for order in Order.all {
      times = slowdown(load, units_in(order, load.size / load.unit))
      Console.print("{load.size} bytes by {load.unit}, {order.name}: {times.to_fixed(1)} times")
      worst = max(worst, times)
    }
  }

  ensure(worst <= most_slowdown, "a large chunk is too slow")
}

// These are the largest chunks that aren't a multiple of 4 KiB.
fn discard_odd_chunks_by_bytes() {
  start = Clock.monotonic()
  size = 524_160
  var pool = Pool.new(4095, 128)
  disk = pool.create_volume(size)
  for offset in 0..size by 4095 { _ = pool.write(disk, offset, "x") }

  for offset in 0..size by 2 { pool.discard(disk, offset, 1) }
  ensure(pool.usage().used == 128, "a chunk was freed too soon")
  for offset in 1..size by 2 { pool.discard(disk, offset, 1) }
  ensure(pool.usage().used == 0, "a chunk wasn't freed")

  time = Clock.monotonic() - start
  Console.print("{size} discards of a byte took {time}")
  ensure(time < 5s, "small discards are too slow")
}

// Nearly all of this volume's chunk is past its end.
fn discard_a_short_volume() {
  start = Clock.monotonic()
  var pool = Pool.new(gib, 1)
  disk = pool.create_volume(10)
  for _ in 0..2000 {
    _ = pool.write(disk, 0, "x")
    pool.discard(disk, 9, 1)
    ensure(pool.usage().used == 1, "a short chunk was freed too soon")
    pool.discard(disk, 0, 9)
    ensure(pool.usage().used == 0, "a short chunk wasn't freed")
  }

  time = Clock.monotonic() - start
  Console.print("writing and discarding a short volume 2,000 times took {time}")
  ensure(time < 500ms, "discarding a volume's last byte is too slow")
}

fn main() {
  run_trials(is_clone: false)
  run_trials(is_clone: true)
  discard_large_chunks_in_each_order()
  discard_odd_chunks_by_bytes()
  discard_a_short_volume()
}
