// Checks that a small request costs about as much in a large chunk as in a usual one.
import random
import thinpool { Pool }

const usual_chunk_size = 65_536

// The same calls take about as long in both. Going over the whole chunk takes 14 times or more.
const most_slowdown = 8.0

// A volume that's discarded a unit at a time.
data Load { size: Int, unit: Int }

const loads: List<Load> = [
  Load { size: 256 << 20, unit: 4096 },
  Load { size: 1 << 18, unit: 1 },
  Load { size: 51_200_000, unit: 500 },
  Load { size: 151_552, unit: 1 },
]

// An alternating order has every other unit, and then the rest.
type Order = up | down | alternating_up | alternating_down | outward | shuffled

fn units_in(order: Order, count: Int) -> List<Int> {
  var units = List.filled_by(count, n => n), rng = random.new(count)
  match order {
    :up => {}
    :down => units.reverse()
    :alternating_up => units.sort_by(n => (n % 2, n))
    :alternating_down => units.sort_by(n => (n % 2, -n))
    :outward => units.sort_by(n => (n - count / 2).abs())
    :shuffled => rng.shuffle(edit units)
  }

  units
}

fn time_calls(chunk_size: Int, load: Load, units: [Int]) -> Duration {
  var pool = Pool.new(chunk_size, load.size.ceil_div(chunk_size))
  disk = pool.create_volume(load.size)
  for offset in 0..load.size by chunk_size { _ = pool.write(disk, offset, "x") }

  start = Clock.monotonic()
  for done, n in units {
    // Now and then, a unit that was discarded is used again, unless its chunk has gone.
    offset = units[done / 2] * load.unit
    if done % 8 == 7 and pool.lookup(disk, offset) is not none {
      _ = pool.write(disk, offset, "x")
      pool.discard(disk, offset, load.unit)
    }

    pool.discard(disk, n * load.unit, load.unit)
  }

  if pool.usage().used != 0 { panic("a chunk wasn't freed") }
  Clock.monotonic() - start
}

// How many times as long the calls take if the volume is one chunk. The two pools take turns, and
// the best round of each counts, so that a busy machine makes little difference.
fn slowdown(load: Load, units: [Int]) -> F64 {
  var usual = 1h, large = 1h
  for _ in 0..5 {
    usual = min(usual, time_calls(usual_chunk_size, load, units))
    large = min(large, time_calls(load.size, load, units))
  }

  large.float_seconds() / usual.float_seconds()
}

fn main() {
  var worst = 0.0
  for load in loads {
    for order in Order.all {
      times = slowdown(load, units_in(order, load.size / load.unit))
      Console.print("{load.size} bytes by {load.unit}, {order.name}: {times.to_fixed(1)} times")
      worst = max(worst, times)
    }
  }

  if worst > most_slowdown { panic("a large chunk is too slow") }
}
