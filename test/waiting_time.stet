// Checks that a resize or a discard doesn't pay for the waiting writes that it leaves whole.
import random
import thinpool { Pool }
import ./helpers { any_size, ensure, page }

const calls = 20_000

// The calls take up to 3 times as long as they do past stored writes.
const most_slowdown = 10

// A log grows its volume before each append, in a pool that has run dry.
fn append_to_a_log(chunk_size: Int, appends: Int, length: Int, chunks: Int) {
  start = Clock.monotonic()
  var pool = Pool.new(chunk_size, 0)
  log = pool.create_volume(0)
  data = List.filled(length, u8(7))
  size = appends * length
  for offset in 0..size by length {
    pool.resize(log, offset + length)
    _ = pool.write(log, offset, data)
    ensure(Clock.monotonic() - start < 5s, "growing is slow while writes wait")
  }

  usage = pool.usage()
  ensure(usage.waiting_writes == appends and usage.waiting_bytes == size, "the wrong writes wait")
  ensure(usage.chunks_wanted == chunks, "the wrong chunks are wanted")

  pool.add_chunks(chunks)
  written = pool.take_finished().count(finished => finished.outcome == :written)
  ensure(written == appends and pool.read(log, size - 1, 1) == [7], "an append was lost")

  time = Clock.monotonic() - start
  Console.print("{appends} appends to chunks of {chunk_size} bytes took {time}")
  ensure(time < 5s, "giving the appends space is too slow")
}

type Change = grow | shrink | swing | discard

// The writes are `stride` bytes apart, and the calls come after them, `step` bytes apart.
data Trial { chunk_size: Int, writes: Int, length: Int, stride: Int, change: Change, step: Int }

fn any_trial(edit rng: random.Rng) -> Trial {
  length = any_size(edit rng, 18)
  stride = rng.choice([0, length, length + 1, length + page]) else 0
  Trial {
    chunk_size: rng.choice([65_536, any_size(edit rng, 18) * page, 1 << 30]) else page,
    writes: min(any_size(edit rng, 17), (64 << 20) / max(length, stride)),
    length,
    stride,
    change: rng.choice(Change.all) else :grow,
    step: 1 + any_size(edit rng, 12),
  }
}

// It gives up once the calls have taken longer than `limit`.
fn time_calls(trial: Trial, chunks: Int, limit: Duration) -> Duration {
  var pool = Pool.new(trial.chunk_size, chunks)
  end = (trial.writes - 1) * trial.stride + trial.length
  room = calls * trial.step
  disk = pool.create_volume(if trial.change is :grow | :swing { end } else { end + room })
  data = List.filled(trial.length, u8(7))
  for n in 0..trial.writes { _ = pool.write(disk, n * trial.stride, data) }

  start = Clock.monotonic()
  for n in 1..=calls {
    match trial.change {
      :grow => pool.resize(disk, end + n * trial.step)
      :shrink => pool.resize(disk, end + room - n * trial.step)
      :swing => pool.resize(disk, end + n % 2 * trial.step)
      :discard => pool.discard(disk, end + n * trial.step - 1, 1)
    }

    if n % 100 == 0 and Clock.monotonic() - start > limit { break }
  }

  Clock.monotonic() - start
}

// Whether the calls are about as quick while the writes wait as they are once those are stored. One
// round that shows it is enough, so that a busy machine makes little difference.
fn is_quick(trial: Trial) -> Bool {
  for _ in 0..5 {
    limit = time_calls(trial, 1 << 32, 1h) * most_slowdown
    if time_calls(trial, 0, limit) <= limit { return true }
  }

  false
}

fn main() {
  var rng = random.new(1)
  for _ in 0..300 {
    trial = any_trial(edit rng)
    if not is_quick(trial) {
      Console.print("{trial}")
      panic("calls pay for the waiting writes that they leave whole")
    }
  }

  append_to_a_log(chunk_size: 1 << 30, appends: 16_384, length: 4096, chunks: 1)
  append_to_a_log(chunk_size: 65_536, appends: 1_000_000, length: 16, chunks: 245)
}
