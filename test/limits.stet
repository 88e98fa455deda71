// Checks the time and memory that requests take at the pool's limits.
import thinpool { Pool }

fn ensure(condition: Bool, what: Str) {
  if not condition { panic("{what}") }
}

// These are the largest chunks that aren't a multiple of 4 KiB.
fn discard_odd_chunks_by_bytes() {
  start = Clock.monotonic()
  size = 524_160
  var pool = Pool.new(4095, 128)
  disk = pool.create_volume(size)
  for offset in 0..size by 4095 { _ = pool.write(disk, offset, "x") }

  for offset in 0..size by 2 { pool.discard(disk, offset, 1) }
  ensure(pool.usage().used == 128, "a chunk was freed too soon")
  for offset in 1..size by 2 { pool.discard(disk, offset, 1) }
  ensure(pool.usage().used == 0, "a chunk wasn't freed")

  time = Clock.monotonic() - start
  Console.print("{size} discards of a byte took {time}")
  ensure(time < 5s, "small discards are too slow")
}

fn main() { discard_odd_chunks_by_bytes() }
