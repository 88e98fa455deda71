// Checks that a small request costs about as much in a large chunk as in a usual one.
import thinpool { Pool }

const usual_chunk_size = 65_536

// The same calls take about as long in both. Going over the whole chunk takes 50 times as long.
const most_slowdown = 8.0

// A volume that's discarded a unit at a time.
data Load { size: Int, unit: Int }

// Every other unit, and then the rest, both from the top down.
fn alternating(count: Int) -> List<Int> {
  List.filled_by(count, n => n).sorted_by(n => (n % 2, -n))
}

fn time_calls(chunk_size: Int, load: Load, units: [Int]) -> Duration {
  var pool = Pool.new(chunk_size, load.size.ceil_div(chunk_size))
  disk = pool.create_volume(load.size)
  for offset in 0..load.size by chunk_size { _ = pool.write(disk, offset, "x") }

  start = Clock.monotonic()
  for n in units { pool.discard(disk, n * load.unit, load.unit) }
  if pool.usage().used != 0 { panic("a chunk wasn't freed") }
  Clock.monotonic() - start
}

// How many times as long the calls take if the volume is one chunk. The two pools take turns, and
// the best round of each counts, so that a busy machine makes little difference.
fn slowdown(load: Load, units: [Int]) -> F64 {
  var usual = 1h, large = 1h
  for _ in 0..5 {
    usual = min(usual, time_calls(usual_chunk_size, load, units))
    large = min(large, time_calls(load.size, load, units))
  }

  large.float_seconds() / usual.float_seconds()
}

fn main() {
  var worst = 0.0
  for load in [Load { size: 256 << 20, unit: 4096 }, Load { size: 150_000, unit: 1 }] {
    times = slowdown(load, alternating(load.size / load.unit))
    Console.print("{load.size} bytes by {load.unit}: {times.to_fixed(1)} times as long")
    worst = max(worst, times)
  }

  if worst > most_slowdown { panic("a large chunk is too slow") }
}
