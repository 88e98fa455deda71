// Checks the time and memory that clones take, with large images, large chunks and many requests.
import random
import thinpool { Pool, VolumeId }
import ./helpers { ensure, gib, mib, peak_memory }

// Sixteen times the requests cost up to twice as much each. In a flat list, it would be 16 times.
const most_slowdown = 8.0

type Order = up | down | shuffled

// An image whose first `filled` bytes are sevens.
fn sevens(edit pool: Pool, size: Int, filled: Int) -> VolumeId {
  image = pool.create_volume(size)
  data = List.filled(mib, u8(7))
  for offset in 0..filled by mib { _ = pool.write(image, offset, data) }
  pool.seal(image)
  image
}

fn write_nines(edit pool: Pool, clones: [VolumeId]) {
  for clone in clones {
    ensure(pool.write(clone, 5000, [9]) == :done, "a write waited")
    ensure(pool.read(clone, 4999, 3) == [7, 9, 7], "a write didn't read back")
  }
}

fn write_to_the_largest_chunks() {
  var pool = Pool.new(gib, 101)
  image = sevens(edit pool, gib, 256 * mib)
  (start, before) = (Clock.monotonic(), peak_memory())
  clones = List.filled_by(100, _ => pool.create_clone(image, gib))
  write_nines(edit pool, clones)
  (time, memory) = (Clock.monotonic() - start, peak_memory() - before)
  ensure(clones.all(clone => pool.read(clone, (1 << 28) - 1, 2) == [7, 0]), "a read was wrong")

  Console.print("100 clones' first writes took {time} and {memory / mib} MiB")
  ensure(time < 1s and memory < 300 * mib, "a first write costs too much")
}

fn make_many_clones() {
  start = Clock.monotonic()
  var pool = Pool.new(65_536, 14_096)
  image = sevens(edit pool, 256 * mib, 256 * mib)
  clones = List.filled_by(10_000, _ => pool.create_clone(image, 1 << 50))
  ensure(pool.usage().used == 4096, "making a clone took a chunk")
  write_nines(edit pool, clones)
  ensure(pool.usage().used == 14_096, "the pool isn't full")

  pool.discard(clones[0], 1, (1 << 50) - 1)
  ensure(pool.read(clones[0], 0, 3) == [7, 0, 0], "a discard was wrong in a clone's chunk")
  ensure(pool.read(clones[0], 1 << 27, 3) == [0, 0, 0], "a discard left the image showing")
  ensure(pool.usage().used == 14_096, "a discard freed a chunk")

  time = Clock.monotonic() - start
  Console.print("10,000 clones took {time}")
  ensure(time < 5s, "clones are too slow")
}

// Writes every other byte of a clone, discards those, and then discards the bytes between them.
fn seconds_per_request(chunk_size: Int, order: Order, count: Int) -> F64 {
  var offsets = List.filled_by(count, n => 2 * n), rng = random.new(1)
  match order {
    :up => {}
    :down => offsets.reverse()
    :shuffled => rng.shuffle(edit offsets)
  }

  var pool = Pool.new(chunk_size, 2 * mib)
  image = sevens(edit pool, mib, mib)
  clone = pool.create_clone(image, mib)
  start = Clock.monotonic()
  for offset in offsets { _ = pool.write(clone, offset, [9]) }
  ensure(pool.read(clone, 0, 2 * count) == [u8(9), 7].repeat(count), "the writes were wrong")
  for offset in offsets { pool.discard(clone, offset, 1) }
  ensure(pool.read(clone, 0, 2 * count) == [u8(0), 7].repeat(count), "the discards were wrong")
  for offset in offsets { pool.discard(clone, offset + 1, 1) }
  ensure(pool.read(clone, 0, 2 * count).all(byte => byte == 0), "the image still shows")
  (Clock.monotonic() - start).float_seconds() / F64(3 * count)
}

// The best of three rounds counts, so that a busy machine makes little difference.
fn scatter_small_requests(chunk_size: Int, order: Order) {
  var few = 1.0, many = 1.0
  for _ in 0..3 {
    few = min(few, seconds_per_request(chunk_size, order, 1 << 13))
    many = min(many, seconds_per_request(chunk_size, order, 1 << 17))
  }

  times = "{(few * 1e9).to_fixed(0)} ns each for a few, {(many * 1e9).to_fixed(0)} ns for many"
  Console.print("small requests in chunks of {chunk_size}, {order.name}: {times}")
  ensure(many / few <= most_slowdown, "a clone's small requests get slow")
}

fn main() {
  write_to_the_largest_chunks()  // This is first, since it measures the peak.
  make_many_clones()
  for chunk_size in [1, 4095, 65_536, gib] {
    for order in Order.all { scatter_small_requests(chunk_size, order) }
  }
}
