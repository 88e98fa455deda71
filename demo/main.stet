// Two tenants are each promised a gibibyte, on a device of four 64 KiB chunks.
import thinpool { Pool, VolumeId }

const chunk_size = 64 * 1024

fn write(edit pool: Pool, name: Str, volume: VolumeId, offset: Int, data: [u8]) {
  match pool.write(volume, offset, data) {
    :done => Console.print("{name} wrote {data.size} bytes")
    :waiting(ticket) => Console.print("{name} has to wait, with ticket {Int(ticket)}")
  }
}

fn report(edit pool: Pool) {
  for finished in pool.take_finished() {
    Console.print("  ticket {Int(finished.ticket)}: {finished.outcome.name}")
  }

  usage = pool.usage()
  Console.print("  {usage.used} of {usage.capacity} chunks used, {usage.chunks_wanted} wanted")
}

fn main() {
  var pool = Pool.new(chunk_size, chunks: 4)
  database = pool.create_volume(1 << 30, reserved_chunks: 2)
  scratch = pool.create_volume(1 << 30)

  // Scratch takes the two chunks that nobody reserved, and then has to wait.
  write(edit pool, "scratch", scratch, 0, List.filled(2 * chunk_size, u8('s')))
  write(edit pool, "scratch", scratch, 1 << 20, "first in line")
  write(edit pool, "scratch", scratch, 2 << 20, "second in line")

  // An overwrite and a write within a reservation still go through.
  write(edit pool, "scratch", scratch, 0, "overwritten")
  write(edit pool, "database", database, 500 << 20, "guaranteed")
  report(edit pool)

  Console.print("scratch discards a chunk")
  pool.discard(scratch, chunk_size, chunk_size)
  report(edit pool)

  Console.print("the operator adds a chunk")
  pool.add_chunks(1)
  report(edit pool)

  Console.print("scratch reads \"{pool.read(scratch, 2 << 20, 14).utf8_lossy()}\"")
}
