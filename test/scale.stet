// Times a large pool through a whole life: filling, running dry, growing and emptying. It checks
// the answers as it goes, and panics at a wrong one, at slow lookups or at a large mapping.
import random
import thinpool { Pool, VolumeId }
import ./helpers { ensure }

// A lookup costs one to three binary searches, as it does more besides. One that went through the
// waiting writes would cost thousands.
const most_lookup_cost = 12.0

data Load { chunk_size: Int, volumes: Int, chunks: Int }

// Where one chunk's worth of data goes.
data Target { volume: VolumeId, offset: Int }

fn timed(name: Str, count: Int, work: fn() fails thinpool.Problem) {
  start = Clock.monotonic()
  work()
  nanoseconds = (Clock.monotonic() - start).micros() * 1000 / count
  Console.print("  {name.pad_end(32)}{nanoseconds.with_commas().pad_start(7)} ns")
}

// Scatters the targets over sparse volumes, in random order.
fn scatter(edit pool: Pool, load: Load, count: Int) -> List<Target> {
  volumes = List.filled_by(load.volumes, _ => pool.create_volume(1 << 50))
  var rng = random.new(1)
  var targets = List.filled_by(count, n => Target {
    volume: volumes[n % load.volumes],
    offset: (n * 100 + rng.below(100)) * load.chunk_size,
  })

  rng.shuffle(edit targets)
  targets
}

// Writes each target's own number to it, and returns how many of the writes wait.
fn write_numbers(edit pool: Pool, targets: [Target], first: Int) -> Int {
  var waiting = 0
  for n, target in targets {
    if pool.write(target.volume, target.offset, u64(first + n).le_bytes()) != :done { waiting += 1 }
  }

  waiting
}

fn read_numbers(pool: Pool, targets: [Target]) {
  var buffer = [u8(0); 8]
  for n, target in targets {
    pool.read_into(target.volume, target.offset, edit buffer)
    ensure(buffer.load_le64(0) == n, "a read was wrong")
  }
}

fn look_up(pool: Pool, targets: [Target]) {
  found = targets.count(target => pool.lookup(target.volume, target.offset) is not none)
  ensure(found == targets.size, "a chunk is missing")
}

// How long a lookup takes, in binary searches of a sorted list that has the same offsets. The two
// take turns, and the middle round counts, so that a slow or busy machine makes little difference.
fn lookup_cost(pool: Pool, targets: [Target], offsets: [Int]) -> F64 {
  rounds = 41
  size = 2000
  costs = List.filled_by(rounds, round => {
    batch = List.filled_by(size, n => targets[(round * size + n) % targets.size])
    start = Clock.monotonic()
    found = batch.count(target => pool.lookup(target.volume, target.offset) is not none)
    middle = Clock.monotonic()
    below = batch.sum(target => offsets.partition_point(offset => offset < target.offset))
    end = Clock.monotonic()
    ensure((found == 0 or found == size) and below > 0, "a lookup was wrong")
    (middle - start).float_seconds() / (end - middle).float_seconds()
  })

  costs.sorted_by(cost => cost)[rounds / 2]
}

fn ensure_quick(name: Str, cost: F64) {
  Console.print("  {name} costs {cost.to_fixed(2)} binary searches")
  ensure(cost <= most_lookup_cost, "{name} is too slow")
}

fn run(load: Load) {
  Console.print("{load.chunks} chunks of {load.chunk_size} bytes, volumes: {load.volumes}")
  var pool = Pool.new(load.chunk_size, load.chunks)
  all = scatter(edit pool, load, load.chunks + load.chunks / 4)
  fit = all[..load.chunks]
  late = all[load.chunks..]
  offsets = all.map(target => target.offset).sorted()

  timed("first write", fit.size, () => ensure(write_numbers(edit pool, fit, 0) == 0, "one waited"))
  ensure_quick("a lookup", lookup_cost(pool, fit, offsets))
  timed("lookup", fit.size, () => look_up(pool, fit))
  timed("write that waits", late.size, () => {
    ensure(write_numbers(edit pool, late, fit.size) == late.size, "one didn't wait")
  })

  ensure_quick("a lookup while writes wait", lookup_cost(pool, fit, offsets))
  ensure_quick("a lookup of a chunk that waits", lookup_cost(pool, late, offsets))
  timed("lookup while writes wait", fit.size, () => look_up(pool, fit))
  timed("overwrite while writes wait", fit.size, () => {
    ensure(write_numbers(edit pool, fit, 0) == 0, "an overwrite waited")
  })

  timed("add a chunk for a waiting write", late.size, () => {
    for _ in late { pool.add_chunks(1) }
  })

  ensure(pool.take_finished().size == late.size, "a waiting write was lost")
  timed("read", all.size, () => read_numbers(pool, all))

  volumes = Set.of(all.map(target => target.volume)).keys()
  mapping = volumes.sum(volume => pool.volume_usage(volume).mapping_bytes)
  timed("discard a chunk", all.size, () => {
    for target in all { pool.discard(target.volume, target.offset, load.chunk_size) }
  })

  ensure(pool.usage().used == 0, "a chunk wasn't freed")
  timed("first write, to a reused chunk", fit.size, () => { _ = write_numbers(edit pool, fit, 0) })
  Console.print("  the mapping took {(F64(mapping) / F64(all.size)).to_fixed(1)} bytes a chunk")
  ensure(mapping <= 21 * all.size, "the mapping is too large")
}

// Large requests, and the smallest ones in their worst order.
fn run_extremes() {
  chunk_size = 65_536
  size = 256 << 20
  Console.print("requests of {size >> 20} MiB, timed for each chunk of {chunk_size} bytes")
  chunks = size / chunk_size
  var pool = Pool.new(chunk_size, 0), data = List.filled(size, u8(7))
  disk = pool.create_volume(Int.max_value())
  timed("write that waits", chunks, () => ensure(pool.write(disk, 0, data) != :done, "it fit"))
  timed("add space for it", chunks, () => pool.add_chunks(chunks))
  data.fill(0)
  timed("read", chunks, () => pool.read_into(disk, 0, edit data))
  ensure(data.all(byte => byte == 7), "a read was wrong")
  timed("overwrite", chunks, () => ensure(pool.write(disk, 0, data) == :done, "it waited"))

  timed("one of many 1-byte discards", chunk_size, () => {
    for at in reverse 0..chunk_size / 2 { pool.discard(disk, 2 * at, 1) }
    for at in 0..chunk_size / 2 { pool.discard(disk, 2 * at + 1, 1) }
  })

  ensure(pool.usage().used == chunks - 1, "the chunk wasn't freed")
  timed("discard the whole volume", chunks, () => pool.discard(disk, 0, Int.max_value()))
  ensure(pool.usage().used == 0, "a chunk wasn't freed")
}

fn main() {
  run(Load { chunk_size: 512, volumes: 1, chunks: 1_000_000 })
  run(Load { chunk_size: 512, volumes: 1000, chunks: 1_000_000 })
  run(Load { chunk_size: 65_536, volumes: 10, chunks: 8000 })
  run_extremes()
}
