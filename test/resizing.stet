// Checks that the time and memory of a resize go by the chunks that a volume has, and not its size.
import thinpool { Pool }
import ./helpers { ensure, gib, mib, peak_memory }

fn grow_and_shrink_a_full_disk() {
  start = Clock.monotonic()
  var pool = Pool.new(4096, 65_537)
  disk = pool.create_volume(gib)
  data = List.filled(mib, u8(7))
  for offset in 0..256 * mib by mib { _ = pool.write(disk, offset, data) }

  before = peak_memory()
  pool.resize(disk, 1 << 62)
  ensure(peak_memory() - before < 32 * mib, "growing copied the data")
  ensure(pool.write(disk, (1 << 62) - 1, [9]) == :done, "a write waited")
  ensure(pool.usage().available == 0, "the pool isn't full")
  ensure(pool.read(disk, (1 << 28) - 1, 2) == [7, 0], "the old data was wrong")
  ensure(pool.read(disk, (1 << 62) - 2, 2) == [0, 9], "the new data was wrong")

  pool.resize(disk, 1 << 27)
  ensure(pool.volume_usage(disk).used == 32_768, "shrinking kept the wrong chunks")
  ensure(pool.read(disk, (1 << 27) - 1, 1) == [7], "the last byte was wrong")

  time = Clock.monotonic() - start
  Console.print("filling, growing and shrinking 256 MiB took {time}")
  ensure(time < 5s, "resizing is too slow")
}

// Half of the chunks are assigned, and half wait.
fn widen_many_chunks(count: Int) {
  var pool = Pool.new(1, count / 2)
  disk = pool.create_volume(count)
  _ = pool.write(disk, 0, List.filled(count, u8(7)))

  start = Clock.monotonic()
  pool.resize(disk, Int.max_value())
  time = Clock.monotonic() - start
  bytes_each = pool.volume_usage(disk).mapping_bytes / count
  Console.print("widening {count} chunks' keys took {time}, and left {bytes_each} bytes a chunk")
  ensure(time < 5s and bytes_each <= 21, "widening costs too much")

  pool.add_chunks(count / 2)
  ensure(pool.read(disk, 0, count).all(byte => byte == 7), "widening lost a chunk")
}

// Each round goes between one byte and the largest size, by way of the end of the first chunk.
fn swing_between_sizes(chunk_size: Int, chunks: Int) {
  var pool = Pool.new(chunk_size, chunks)
  disk = pool.create_volume(1)
  _ = pool.write(disk, 0, [7])

  start = Clock.monotonic()
  for _ in 0..100 {
    for size in [chunk_size + 1, Int.max_value(), 1] { pool.resize(disk, size) }
  }

  time = Clock.monotonic() - start
  Console.print("100 rounds of resizes with {chunks} chunks of {chunk_size} took {time}")
  ensure(time < 5s, "a resize's time goes by the volume's size")
}

fn main() {
  grow_and_shrink_a_full_disk()  // This is first, since it measures the peak.
  widen_many_chunks(mib)
  for chunk_size in [1, 4095, 65_536, gib] {
    for chunks in [0, 1] { swing_between_sizes(chunk_size, chunks) }
  }
}
