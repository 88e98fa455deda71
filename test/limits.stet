// Checks the time and memory that requests take at the pool's limits.
import thinpool { Pool }
import ./helpers { ensure, gib, peak_memory }

// These are the largest chunks that aren't a multiple of 4 KiB.
fn discard_odd_chunks_by_bytes() {
  start = Clock.monotonic()
  size = 524_160
  var pool = Pool.new(4095, 128)
  disk = pool.create_volume(size)
  for offset in 0..size by 4095 { _ = pool.write(disk, offset, "x") }

  for offset in 0..size by 2 { pool.discard(disk, offset, 1) }
  ensure(pool.usage().used == 128, "a chunk was freed too soon")
  for offset in 1..size by 2 { pool.discard(disk, offset, 1) }
  ensure(pool.usage().used == 0, "a chunk wasn't freed")

  time = Clock.monotonic() - start
  Console.print("{size} discards of a byte took {time}")
  ensure(time < 5s, "small discards are too slow")
}

// Nearly all of this volume's chunk is past its end.
fn discard_a_short_volume() {
  start = Clock.monotonic()
  var pool = Pool.new(gib, 1)
  disk = pool.create_volume(10)
  for _ in 0..2000 {
    _ = pool.write(disk, 0, "x")
    pool.discard(disk, 9, 1)
    ensure(pool.usage().used == 1, "a short chunk was freed too soon")
    pool.discard(disk, 0, 9)
    ensure(pool.usage().used == 0, "a short chunk wasn't freed")
  }

  time = Clock.monotonic() - start
  Console.print("writing and discarding a short volume 2,000 times took {time}")
  ensure(time < 500ms, "discarding a volume's last byte is too slow")
}

fn is_hello(bytes: [u8]) -> Bool {
  bytes.starts_with("hello") and bytes[5..].all(byte => byte == 0)
}

fn read_the_most() {
  var pool = Pool.new(65_536, 1)
  disk = pool.create_volume(1 << 50)
  _ = pool.write(disk, 0, "hello")

  // The system hands out memory in huge pages.
  allowed = peak_memory() + (8 << 20)
  for length in [gib + 1, 2 * gib, 1 << 50] {
    _ = pool.read(disk, 0, length) catch :read_too_long { continue }
    panic("a long read wasn't refused")
  }

  ensure(peak_memory() <= allowed, "a refused read took memory")

  var bytes = pool.read(disk, 0, gib)
  ensure(bytes.size == gib and is_hello(bytes), "the longest read was wrong")
  ensure(peak_memory() <= allowed + gib, "the longest read took more than its answer")

  bytes.fill(9)
  bytes.push(9)
  pool.read_into(disk, 0, edit bytes)
  ensure(is_hello(bytes), "a longer read_into was wrong")
}

fn main() {
  discard_odd_chunks_by_bytes()
  discard_a_short_volume()
  read_the_most()
}
