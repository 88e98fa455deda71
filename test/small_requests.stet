// Checks that small writes and discards are cheap in any pool. It draws a pool, a volume and a few
// requests, and times those again and again, as a tenant could send them, to an ordinary volume
// and to a clone.
import random
import thinpool { Pool, VolumeId }
import ./helpers { any_size, page }

const repeats = 100

// They cost up to 3 times the usual ones. Going over the largest table costs 30 times or more.
const most_slowdown = 8.0

data Request { is_write: Bool, offset: Int, length: Int }
data Trial { chunk_size: Int, chunks: Int, volume_size: Int, requests: List<Request> }

const usual = Trial {
  chunk_size: 65_536,
  chunks: 1,
  volume_size: 65_536,
  requests: [
    Request { is_write: true, offset: 1, length: 1 },
    Request { is_write: false, offset: 0, length: page },
  ],
}

fn any_trial(edit rng: random.Rng) -> Trial {
  chunk_size = match rng.below(3) {
    0 => rng.between(page / 2, page)
    1 => any_size(edit rng, 18) * page
    else => 1 << 30
  }

  volume_size = rng.below(3) * chunk_size + min(any_size(edit rng, 32), chunk_size)

  // The requests gather around these offsets, so that they meet.
  spots = [0, chunk_size, rng.below(volume_size), volume_size]
  requests = List.filled_by(rng.between(2, 6), _ => {
    length = min(any_size(edit rng, 12), volume_size)
    offset = spots[rng.below(spots.size)] - rng.below(length + 1)
    Request { is_write: rng.chance(0.5), offset: offset.clamp(0, volume_size - length), length }
  })

  Trial { chunk_size, chunks: rng.below(4), volume_size, requests }
}

// Its image has data wherever the requests go.
fn create_clone(edit pool: Pool, trial: Trial) -> VolumeId {
  image = pool.create_volume(trial.volume_size)
  for request in trial.requests {
    _ = pool.write(image, request.offset, List.filled(request.length, u8(7)))
  }

  pool.add_chunks(pool.usage().used + pool.usage().chunks_wanted)
  pool.seal(image)
  pool.create_clone(image, trial.volume_size)
}

// The best round counts, which leaves out a busy machine, and the taking of new memory.
fn seconds_per_request(trial: Trial, is_clone: Bool) -> F64 {
  var pool = Pool.new(trial.chunk_size, trial.chunks), best = 1h
  disk = if is_clone {
    create_clone(edit pool, trial)
  } else {
    pool.create_volume(trial.volume_size)
  }

  data = [u8(1); page]
  for _ in 0..5 {
    start = Clock.monotonic()
    for _ in 0..repeats {
      for request in trial.requests {
        if request.is_write {
          _ = pool.write(disk, request.offset, data[..request.length])
        } else {
          pool.discard(disk, request.offset, request.length)
        }
      }
    }

    best = min(best, Clock.monotonic() - start)
  }

  best.float_seconds() / F64(repeats * trial.requests.size)
}

fn run_trials(is_clone: Bool) {
  var rng = random.new(1), worst = 0.0
  for _ in 0..2000 {
    trial = any_trial(edit rng)
    times = seconds_per_request(trial, is_clone) / seconds_per_request(usual, is_clone)
    if times > most_slowdown {
      Console.print("{times.to_fixed(0)} times as long as usual: {trial}")
      panic("small requests are too slow")
    }

    worst = max(worst, times)
  }

  Console.print("the slowest took {worst.to_fixed(1)} times as long as usual")
}

fn main() {
  run_trials(is_clone: false)
  run_trials(is_clone: true)
}
