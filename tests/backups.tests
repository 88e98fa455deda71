// Backs up volumes in the way that README.md gives.

import random
import thinpool { Pool, VolumeId }

// Saves each stretch of a volume that may have data. The rest is zeros.
fn back_up(pool: Pool, volume: VolumeId, save: fn(Int, [u8])) {
  usage = pool.volume_usage(volume)
  for offset in 0..usage.size by pool.chunk_size {
    in_image = usage.clone_of is some(image)
      and offset < pool.volume_usage(image).size
      and pool.lookup(image, offset) is not none
    if in_image or pool.lookup(volume, offset) is not none {
      save(offset, pool.read(volume, offset, min(pool.chunk_size, usage.size - offset)))
    }
  }
}

fn restored(pool: Pool, volume: VolumeId) -> List<u8> {
  var bytes = List.filled(pool.volume_usage(volume).size, u8(0))
  back_up(pool, volume, (offset, data) => bytes[offset..offset + data.size].copy_from(data))
  bytes
}

test "a backup has the rest of a chunk that starts with a hole, and skips the empty chunks" {
  var pool = Pool.new(4, 1)
  image = pool.create_volume(8)
  expect pool.write(image, 0, "ABCD") == :done
  pool.seal(image)
  clone = pool.create_clone(image, 12)
  pool.discard(clone, 0, 1)
  expect pool.source(clone, 1) == :image(0) and pool.source(clone, each(0, 4, 8)) == :hole

  expect restored(pool, clone) == concat([[0], "BCD", [0; 8]])
  back_up(pool, clone, (offset, data) => { expect offset + data.size <= 4 })
}

test "a backup has all that a volume reads, and no write that still waits" (seed: u32) {
  var rng = random.new(seed)
  var pool = Pool.new(rng.between(1, 6), 40)
  var volume = pool.create_volume(rng.between(1, 40))
  for step in 1..20 {
    size = pool.volume_usage(volume).size
    if step == 6 {
      pool.seal(volume)
      volume = pool.create_clone(volume, size + rng.below(10))

      // This leaves the clone only a few chunks, so that its later writes wait.
      _ = pool.create_volume(1000, max(pool.usage().available - rng.below(3), 0))
    }

    offset = rng.below(size)
    length = min(rng.between(1, 5), size - offset)
    if rng.chance(0.5) {
      _ = pool.write(volume, offset, List.filled(length, u8(step)))
    } else {
      pool.discard(volume, offset, length)
    }

    expect restored(pool, volume) == pool.read(volume, 0, pool.volume_usage(volume).size)
  }
}
