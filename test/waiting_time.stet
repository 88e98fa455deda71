// Checks that a resize or a discard doesn't pay for the waiting writes that it leaves whole.
import thinpool { Pool }

fn ensure(condition: Bool, what: Str) {
  if not condition { panic("{what}") }
}

// A log grows its volume before each append, in a pool that has run dry.
fn append_to_a_log(chunk_size: Int, appends: Int, length: Int, chunks: Int) {
  start = Clock.monotonic()
  var pool = Pool.new(chunk_size, 0)
  log = pool.create_volume(0)
  data = List.filled(length, u8(7))
  size = appends * length
  for offset in 0..size by length {
    pool.resize(log, offset + length)
    _ = pool.write(log, offset, data)
    ensure(Clock.monotonic() - start < 5s, "growing is slow while writes wait")
  }

  usage = pool.usage()
  ensure(usage.waiting_writes == appends and usage.waiting_bytes == size, "the wrong writes wait")
  ensure(usage.chunks_wanted == chunks, "the wrong chunks are wanted")

  pool.add_chunks(chunks)
  written = pool.take_finished().count(finished => finished.outcome == :written)
  ensure(written == appends and pool.read(log, size - 1, 1) == [7], "an append was lost")

  time = Clock.monotonic() - start
  Console.print("{appends} appends to chunks of {chunk_size} bytes took {time}")
  ensure(time < 5s, "giving the appends space is too slow")
}

fn main() {
  append_to_a_log(chunk_size: 1 << 30, appends: 16_384, length: 4096, chunks: 1)
  append_to_a_log(chunk_size: 65_536, appends: 1_000_000, length: 16, chunks: 245)
}
