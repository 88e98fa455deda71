// Checks the memory that waiting data takes in large chunks.
import thinpool { Pool }
import ./helpers { ensure, gib, mib, peak_memory }

// Makes 1 GiB of writes of 7s wait for one chunk, adds it, and returns the two bytes at `offset`.
fn wait_and_read(chunk_size: Int, length: Int, stride: Int, offset: Int) -> List<u8> {
  var pool = Pool.new(chunk_size, 0)
  disk = pool.create_volume(chunk_size)
  data = List.filled(length, u8(7))
  writes = gib / length
  for n in 0..writes { _ = pool.write(disk, n * stride, data) }

  usage = pool.usage()
  ensure(usage.waiting_writes == writes and usage.waiting_bytes == gib, "the wrong writes wait")
  ensure(usage.chunks_wanted == 1, "the wrong chunks are wanted")

  pool.add_chunks(1)
  written = pool.take_finished().count(finished => finished.outcome == :written)
  ensure(written == writes, "a write was lost")
  Console.print("{writes} writes to a chunk of {chunk_size} peaked at {peak_memory() / mib} MiB")
  pool.read(disk, offset, 2)
}

// The peak only rises, so the smallest comes first.
fn main() {
  for chunk_size in [16 * mib, gib] {
    bytes = wait_and_read(chunk_size, length: 4096, stride: 0, offset: 4095)
    ensure(bytes == [7, 0], "the rewritten block was wrong")
    ensure(peak_memory() < 100 * mib, "rewriting a block that waits takes memory")
  }

  bytes = wait_and_read(gib, length: 262_144, stride: 262_144, offset: gib - 2)
  ensure(bytes == [7, 7], "the filled chunk was wrong")
  ensure(peak_memory() < 1200 * mib, "giving a chunk space copies its data")
}
