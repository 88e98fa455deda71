// Checks that discarding, shrinking and deleting cost next to nothing where nothing is stored.
import thinpool { Pool }

const page = 4096
const gib = 1 << 30
const sevens = [u8(7); page]

fn ensure(condition: Bool, what: Str) {
  if not condition { panic("{what}") }
}

// Gives up as soon as the rounds have taken too long.
fn time_rounds<E>(what: Str, rounds: Int, round: fn(Int) fails E) {
  start = Clock.monotonic()
  for n in 0..rounds {
    round(n)
    ensure(Clock.monotonic() - start < 5s, "{what} is too slow")
  }

  Console.print("{what} {rounds} times took {Clock.monotonic() - start}")
}

fn trim_a_log_from_its_start() {
  var pool = Pool.new(gib, 2)
  log = pool.create_volume(1 << 40)
  time_rounds("trimming a log", 262_144, n => {
    _ = pool.write(log, n * page, sevens)
    pool.discard(log, 0, n * page)
  })

  ensure(pool.usage().used == 1, "the log has the wrong chunks")
  ensure(pool.read(log, gib - 4097, 2) == [0, 7], "the log has the wrong bytes")
}

fn delete_and_shrink_nearly_empty_volumes() {
  var pool = Pool.new(gib, 1)
  time_rounds("deleting a nearly empty volume", 100_000, _ => {
    disk = pool.create_volume(gib)
    ensure(pool.write(disk, 0, sevens) == :done, "a write waited")
    pool.delete_volume(disk)
  })

  disk = pool.create_volume(page)
  _ = pool.write(disk, 0, sevens)
  time_rounds("growing and shrinking back", 50_000, _ => {
    for size in [gib, page] { pool.resize(disk, size) }
  })

  ensure(pool.volume_usage(disk).used == 1, "the volume has the wrong chunks")
  ensure(pool.read(disk, page - 1, 1) == [7], "the volume's last byte is wrong")
}

fn main() {
  trim_a_log_from_its_start()
  delete_and_shrink_nearly_empty_volumes()
}
