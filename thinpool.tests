// These look at the memory that a pool takes, which a caller can't see.

import random
import ./core/backlog { Wanted, audit_backlog, scrap_sizes }
import ./core/byte_set { ByteSet }
import ./core/chunk_maps { audit_maps }
import ./core/clones { audit_clones }
import ./core/ledger { volumes_in }
import ./core/numbers { audit_numbers }
import ./core/store { audit_discards, audit_store, bytes_in_use }

// Checks that the pool's parts agree, and that every tree node, chunk, page, table and slot has
// exactly one owner or is free. So nothing is shared, and nothing has leaked.
pub fn audit(pool: Pool) {
  var numbers = List<u32>(), contents = List<u32>(), wanted = List<Wanted>()
  for position, entries in audit_maps(pool.maps, pool.volumes.map((_, volume) => volume.map)) {
    id = pool.volumes.key_at(position)
    assigned =
      entries.filter_map(((_, entry)) => if entry.is_waiting { none } else { entry.number })
    expect pool.ledger.account(id).used == assigned.size
    numbers.append(assigned)
    for (index, entry) in entries {
      contents.push(entry.contents)
      if entry.is_waiting {
        wanted.push(Wanted { volume: id, index, owner: entry.number })
      }
    }

    chunks = Map.of(entries, ((index, entry)) => (index, entry.contents))
    audit_discards(pool.chunks.store, pool.volumes[id].discards, chunks)
  }

  audit_numbers(pool.chunks.numbers, numbers)
  audit_store(pool.chunks.store, contents)
  audit_backlog(pool.chunks.backlog, wanted)
  expect volumes_in(pool.ledger) == Set.of(pool.volumes.keys())
  expect wanted.all(chunk => pool.ledger.room_for(chunk.volume) == 0)

  clones = pool.volumes.keys().filter(id => pool.volumes[id].kind == :clone)
  images = Map.of(clones, id => (id, pool.clones.get(id).image))
  audit_clones(pool.clones, images)
  expect images.all((_, image) => pool.volumes[image].kind == :image)
}

test "volumes that come and go leave nothing behind" {
  chunk_size = each(8, 8192)
  size = each(0, 200 * chunk_size, Int.max_value())
  var pool = Pool.new(chunk_size, 100)
  for _ in 0..3 {
    disk = pool.create_volume(size, reserved_chunks: min(size, 2))
    if size > 0 {
      // Some chunks are assigned and some wait, and both kinds are partly discarded.
      for index in 0..150 { _ = pool.write(disk, index * chunk_size, "a") }
      for index in [0, 120] { pool.discard(disk, index * chunk_size + 1, 2) }
      expect pool.write(disk, 140 * chunk_size, "joins") is :waiting(_)
    }

    audit(pool)
    pool.delete_volume(disk)
    audit(pool)
  }
}

test "a volume that's refused takes nothing" {
  var pool = Pool.new(4, 1)
  expect pool.create_volume(40, reserved_chunks: 2) fails :no_room_to_reserve
  audit(pool)
}

test "tiny writes take no pages while they wait, however large the chunks are" {
  chunk_size = each(4095, 4096, 65_536, (1 << 30) - 4096, 1 << 30)
  var pool = Pool.new(chunk_size, 0)
  disk = pool.create_volume(Int.max_value())
  for n in 0..100 {
    expect pool.write(disk, n / 2 * chunk_size + n, "tiny") is :waiting(_)
  }

  expect pool.chunks.store.pages_in_use() == 0

  pool.discard(disk, 0, 50 * chunk_size)
  expect pool.take_finished().size == 100 and pool.chunks.store.pages_in_use() == 0
}

test "a few small writes take no pages while they wait, however often they're made again" {
  chunk_size = each(4096, 65_536, 1 << 24, 1 << 30)
  var pool = Pool.new(chunk_size, 0)
  disk = pool.create_volume(chunk_size)
  for n in 0..600 {
    _ = pool.write(disk, n % 6 * (chunk_size / 6), List.filled(512, u8(n / 6)))
  }

  expect bytes_in_use(pool.chunks.store) == 0

  pool.add_chunks(1)
  expect pool.read(disk, chunk_size / 6 - 1, 2) == [0, 99]
}

test "no request has to store more than 129 of the tiny writes that wait" {
  var pool = Pool.new(each(1 << 22, 1 << 30), 0)
  disk = pool.create_volume(1 << 22)
  for offset in 0..1 << 22 by 4096 {
    before = pool.chunks.store.pages_in_use()
    expect pool.write(disk, offset, "x") is :waiting(_)
    expect pool.chunks.store.pages_in_use() <= before + 129
  }

  // So giving the chunk space has nothing left to store.
  expect pool.chunks.store.pages_in_use() == 1024
}

test "discarding part of a chunk takes no page for the tiny write that waits for it" {
  chunk_size = each(4095, 4096, 65_536, 1_003_520)
  var pool = Pool.new(chunk_size, 0)
  disk = pool.create_volume(chunk_size)
  expect pool.write(disk, 0, "tiny") is :waiting(_)
  pool.discard(disk, 3, each(1, chunk_size - 3))
  expect pool.chunks.store.pages_in_use() == 0

  pool.add_chunks(1)
  expect pool.read(disk, 0, 4) == concat(["tin", [0]])
}

test "resizing takes no page for the tiny write that waits at a volume's end" {
  chunk_size = each(4096, 65_536, 1 << 30)
  var pool = Pool.new(chunk_size, 0)
  disk = pool.create_volume(chunk_size - 1)
  expect pool.write(disk, each(0, chunk_size - 5), "tiny") is :waiting(_)
  for size in [chunk_size, 3, 100, 2, 2 * chunk_size] { pool.resize(disk, size) }
  expect bytes_in_use(pool.chunks.store) == 0 and pool.usage().chunks_wanted == 1
}

test "a waiting chunk whose writes were all cut off keeps its discards, wherever they're kept" {
  chunk_size = each(4096, 65_536)
  var pool = Pool.new(chunk_size, 0)
  disk = pool.create_volume(chunk_size)
  expect pool.write(disk, chunk_size - 4, "tiny") is :waiting(_)
  for size in [1000, 2000, chunk_size] { pool.resize(disk, size) }
  expect scrap_sizes(pool.chunks.backlog) == [0]

  // The larger number of discards outgrows the allowance.
  count = each(0, 1, 400)
  for n in 0..count { pool.discard(disk, 2 * n, 1) }
  pool.add_chunks(each(0, 1))
  audit(pool)
  expect pool.read(disk, 0, chunk_size).all(byte => byte == 0)

  pool.discard(disk, 2 * count + 1, chunk_size - 2 * count - 1)
  for n in 0..count { pool.discard(disk, 2 * n + 1, 1) }
  expect pool.usage().used + pool.usage().chunks_wanted == 1
  pool.discard(disk, 2 * count, 1)
  expect pool.usage().used + pool.usage().chunks_wanted == 0
  audit(pool)
}

test "a dry pool's memory goes by what it's asked, and not by its chunks' size" (seed: u32) {
  var rng = random.new(seed), allowed = 0
  power = 1 << rng.between(8, 30)
  chunk_size = power - rng.below(2) * if power > 4096 { 4096 } else { 1 }
  var pool = Pool.new(chunk_size, 0)
  size = 4 * chunk_size
  disk = pool.create_volume(size)
  for _ in 0..40 {
    offset = rng.below(size)
    if rng.chance(0.5) {
      length = min(1 << rng.below(13), size - offset)
      expect pool.write(disk, offset, List.filled(length, u8(1))) is :waiting(_)
      allowed += 5 * length + 2 * 4096  // It may reach into a page at each end.
    } else {
      pool.discard(disk, offset, min(1 << rng.below(32), size - offset))
      allowed += 128
    }

    expect bytes_in_use(pool.chunks.store) <= allowed
  }
}

// The memory of all the data, whether it's stored or waits.
fn data_memory(pool: Pool) -> Int {
  bytes_in_use(pool.chunks.store) + scrap_sizes(pool.chunks.backlog).sum()
}

test "a waiting chunk takes what it will once stored, and rewriting it takes nothing" (seed: u32) {
  var rng = random.new(seed), written = ByteSet.new()
  chunk_size = rng.choice([rng.between(1, 4096), 4096 << rng.below(19), 1 << 30]) else 1
  allowance = 4096 + chunk_size / 4096

  // The requests gather in a window, so that they meet. A pool that has room gets them too.
  window = min(1 << rng.below(23), chunk_size)
  longest = min(1 << rng.below(19), window)
  noise = rng.bytes(251).repeat(window / 251 + 2)
  var pool = Pool.new(chunk_size, 0), roomy = Pool.new(chunk_size, 1)
  disk = pool.create_volume(chunk_size)
  twin = roomy.create_volume(chunk_size)
  for _ in 0..rng.below(400) {
    var length = rng.between(1, longest)
    var offset = rng.below(window - length + 1)
    if rng.chance(0.1) {
      pool.discard(disk, offset, length)
      roomy.discard(twin, offset, length)
      written.remove(offset, offset + length)
    } else {
      rewritten = if rng.chance(0.3) { rng.choice(written.runs) } else { none }
      if rewritten is some(run) {
        length = rng.between(1, min(run.end - run.start, 4 * longest))
        offset = rng.between(run.start, run.end - length)
      }

      before = data_memory(pool)
      data = noise[rng.below(251)..][..length]
      expect pool.write(disk, offset, data) is :waiting(_)
      expect roomy.write(twin, offset, data) == :done
      expect rewritten is none or data_memory(pool) == before
      written.add(offset, offset + length)
    }

    // Scraps are all that has to move when the chunk gets space.
    expect scrap_sizes(pool.chunks.backlog).all(size => size <= allowance)
  }

  waiting = data_memory(pool)
  pool.add_chunks(1)
  expect waiting <= data_memory(pool) + allowance
  expect pool.read(disk, 0, window) == roomy.read(twin, 0, window)
}

test "a request of one byte takes at most a page, and a table if it's its chunk's first" (
  seed: u32,
) {
  var rng = random.new(seed)
  chunk_size = rng.choice([rng.between(1, 4096), rng.between(1, 1 << 18) * 4096, 1 << 30]) else 1
  var pool = Pool.new(chunk_size, 4)
  size = rng.between(1, 4 * chunk_size)
  disk = pool.create_volume(size)
  for _ in 0..40 {
    offset = rng.choice([0, rng.below(size), size - 1]) else 0
    table = if pool.lookup(disk, offset) is none { chunk_size / 1024 } else { 0 }
    allowed = bytes_in_use(pool.chunks.store) + 4096 + table
    if rng.chance(0.5) { _ = pool.write(disk, offset, "x") } else { pool.discard(disk, offset, 1) }
    expect bytes_in_use(pool.chunks.store) <= allowed
  }
}

test "a waiting write's pages are kept when it's served, and all go with its volume" {
  var pool = Pool.new(each(4096, 65_536), 0)
  disk = pool.create_volume(1 << 30)
  for _ in 0..3 {
    expect pool.write(disk, 60 << 10, List.filled(8192, u8(1))) is :waiting(_)
  }

  expect pool.chunks.store.pages_in_use() == 2

  pool.add_chunks(1)
  pool.discard(disk, 64 << 10, 1)
  expect pool.chunks.store.pages_in_use() == 2 and pool.usage().chunks_wanted == 1

  pool.delete_volume(disk)
  expect pool.chunks.store.pages_in_use() == 0 and pool.usage().waiting_bytes == 0
}

test "a clone keeps no record of requests where its image has no chunk" {
  var pool = Pool.new(4, 10)
  image = pool.create_volume(102)
  for offset in [0, 100] { _ = pool.write(image, offset, "a") }
  pool.seal(image)
  clone = pool.create_clone(image, 200)
  for offset in [4, 50, 90, 102, 190] {
    _ = pool.write(clone, offset, "b")
    pool.discard(clone, offset, 10)
  }

  record = pool.clones.get(clone)
  expect record.changed.next_run(0) is none and record.discarded.next_run(0) is none
  audit(pool)
}
