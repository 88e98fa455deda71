// Checks that the longest read takes no memory but its answer, and that a longer one takes none.
import thinpool { Pool }
import ./helpers { ensure, gib, peak_memory }

fn is_hello(bytes: [u8]) -> Bool {
  bytes.starts_with("hello") and bytes[5..].all(byte => byte == 0)
}

fn main() {
  var pool = Pool.new(65_536, 1)
  disk = pool.create_volume(1 << 50)
  _ = pool.write(disk, 0, "hello")

  // The system hands out memory in huge pages.
  allowed = peak_memory() + (8 << 20)
  for length in [gib + 1, 2 * gib, 1 << 50] {
    _ = pool.read(disk, 0, length) catch :read_too_long { continue }
    panic("a long read wasn't refused")
  }

  ensure(peak_memory() <= allowed, "a refused read took memory")

  var bytes = pool.read(disk, 0, gib)
  ensure(bytes.size == gib and is_hello(bytes), "the longest read was wrong")
  ensure(peak_memory() <= allowed + gib, "the longest read took more than its answer")

  bytes.fill(9)
  bytes.push(9)
  pool.read_into(disk, 0, edit bytes)
  ensure(is_hello(bytes), "a longer read_into was wrong")
}
