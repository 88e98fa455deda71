// Checks that discarding, shrinking and deleting cost next to nothing where nothing is stored.
import random
import thinpool { Pool }
import ./helpers { ensure, gib, page }

const sevens = [u8(7); page]

// The same calls take up to 6 times as long in the largest chunks. Going over each page of their
// ranges takes over 100 times.
const small_chunk_size = 4 << 20
const most_slowdown = 16.0

// Gives up as soon as the rounds have taken too long.
fn time_rounds<E>(what: Str, rounds: Int, round: fn(Int) fails E) {
  start = Clock.monotonic()
  for n in 0..rounds {
    round(n)
    ensure(Clock.monotonic() - start < 5s, "{what} is too slow")
  }

  Console.print("{what} {rounds} times took {Clock.monotonic() - start}")
}

fn trim_a_log_from_its_start() {
  var pool = Pool.new(gib, 2)
  log = pool.create_volume(1 << 40)
  time_rounds("trimming a log", 262_144, n => {
    _ = pool.write(log, n * page, sevens)
    pool.discard(log, 0, n * page)
  })

  ensure(pool.usage().used == 1, "the log has the wrong chunks")
  ensure(pool.read(log, gib - 4097, 2) == [0, 7], "the log has the wrong bytes")
}

fn delete_and_shrink_nearly_empty_volumes() {
  var pool = Pool.new(gib, 1)
  time_rounds("deleting a nearly empty volume", 100_000, _ => {
    disk = pool.create_volume(gib)
    ensure(pool.write(disk, 0, sevens) == :done, "a write waited")
    pool.delete_volume(disk)
  })

  disk = pool.create_volume(page)
  _ = pool.write(disk, 0, sevens)
  time_rounds("growing and shrinking back", 50_000, _ => {
    for size in [gib, page] { pool.resize(disk, size) }
  })

  ensure(pool.volume_usage(disk).used == 1, "the volume has the wrong chunks")
  ensure(pool.read(disk, page - 1, 1) == [7], "the volume's last byte is wrong")
}

// A place in a volume, as sixteenths of a chunk and then bytes, so that it suits any size of chunk.
data Spot { sixteenths: Int, bytes: Int }

fn Spot.offset(self, chunk_size: Int) -> Int { @sixteenths * (chunk_size / 16) + @bytes }

type Call = write(Spot, Int) | discard(Spot, Spot) | resize(Spot) | start_again

// The volume starts with two chunks' room, so in a small pool its writes wait and are served.
data Trial { chunks: Int, calls: List<Call> }

fn any_spot(edit rng: random.Rng) -> Spot {
  Spot {
    sixteenths: rng.choice([0, 16, 32, rng.below(32)]) else 0,
    bytes: rng.choice([0, 1, page, rng.below(16 * page)]) else 0,
  }
}

fn any_trial(edit rng: random.Rng) -> Trial {
  calls = List.filled_by(rng.between(2, 8), _ => match rng.below(8) {
    0..=2 => Call.write(any_spot(edit rng), rng.choice([1, page]) else 1)
    3..=4 => :discard(any_spot(edit rng), any_spot(edit rng))
    5..=6 => :resize(any_spot(edit rng))
    else => :start_again
  })

  Trial { chunks: rng.below(4), calls }
}

// The best round counts, which leaves out a busy machine, and the taking of new memory.
fn time_calls(trial: Trial, chunk_size: Int) -> Duration {
  var pool = Pool.new(chunk_size, trial.chunks), best = 1h, size = 2 * chunk_size
  var disk = pool.create_volume(size)
  for _ in 0..5 {
    start = Clock.monotonic()
    for call in trial.calls.repeat(20) {
      match call {
        :write(spot, length) => {
          offset = min(spot.offset(chunk_size), size)
          _ = pool.write(disk, offset, sevens[..min(length, size - offset)])
        }
        :discard(one, other) => {
          (a, b) = (min(one.offset(chunk_size), size), min(other.offset(chunk_size), size))
          pool.discard(disk, min(a, b), (a - b).abs())
        }
        :resize(spot) => {
          size = spot.offset(chunk_size)
          pool.resize(disk, size)
        }
        :start_again => {
          pool.delete_volume(disk)
          size = 2 * chunk_size
          disk = pool.create_volume(size)
        }
      }
    }

    best = min(best, Clock.monotonic() - start)
  }

  max(best, 1us)  // The clock can't tell less.
}

fn run_trials() {
  var rng = random.new(1), worst = 0.0
  for _ in 0..1000 {
    trial = any_trial(edit rng)
    chunk_size = rng.choice([gib, gib - rng.below(1000) * 16 * page]) else gib
    times = time_calls(trial, chunk_size).float_seconds()
      / time_calls(trial, small_chunk_size).float_seconds()
    if times > most_slowdown {
      Console.print("{times.to_fixed(0)} times as long with chunks of {chunk_size}: {trial}")
      panic("calls pay for stretches where nothing is stored")
    }

    worst = max(worst, times)
  }

  Console.print("the slowest took {worst.to_fixed(1)} times as long as in small chunks")
}

fn main() {
  run_trials()
  trim_a_log_from_its_start()
  delete_and_shrink_nearly_empty_volumes()
}
