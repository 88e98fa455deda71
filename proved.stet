// What must never happen to a volume's owner, in terms of the pool's real calls. Nothing calls
// these functions. They're proved for every pool.

import ./thinpool { Pool, Problem, VolumeId, absent_is_empty }

// A write that's done reads back, even if it's too long for `read`.
pub fn reads_back(edit pool: Pool, volume: VolumeId, offset: Int, data: [u8]) -> Bool
    fails Problem {
  claim if succeeds { result }

  if pool.write(volume, offset, data) is not :done { return true }
  if data.size <= 1 << 30 { return pool.read(volume, offset, data.size) == data }

  var buffer = List.filled(data.size, u8(0))
  pool.read_into(volume, offset, edit buffer)
  buffer == data
}

// Nothing that one volume writes shows up in another.
pub fn is_private(
  edit pool: Pool,
  mine: VolumeId,
  at: Int,
  theirs: VolumeId,
  offset: Int,
  data: [u8],
) -> Bool fails Problem {
  claim if succeeds and mine != theirs { result }

  before = pool.read(mine, at, 1)
  _ = pool.write(theirs, offset, data)
  pool.read(mine, at, 1) == before
}

// After its first write, a new volume has no byte but that write's, whoever had its chunks before.
pub fn inherits_nothing(edit pool: Pool, size: Int, offset: Int, data: [u8], at: Int) -> Bool
    fails Problem {
  claim if succeeds and not offset <= at < offset + data.size { result }

  volume = pool.create_volume(size)
  _ = pool.write(volume, offset, data)
  pool.read(volume, at, 1)[0] == 0
}

// A discard never takes a byte that's outside its range, as it would by freeing a chunk too soon.
pub fn spares_the_rest(edit pool: Pool, volume: VolumeId, offset: Int, length: Int, at: Int) -> Bool
    fails Problem {
  claim if succeeds and not offset <= at < offset + length { result }

  before = pool.read(volume, at, 1)[0]
  pool.discard(volume, offset, length)
  proof absent_is_empty(pool)
  spec index = at / pool.chunk_size
  prove (old pool).has_byte(volume, index, at - index * pool.chunk_size)
  prove offset <= at < offset + length
    or pool.byte(volume, index, at - index * pool.chunk_size)
      == (old pool).byte(volume, index, at - index * pool.chunk_size)
  before == 0 or pool.read(volume, at, 1)[0] == before
}

// However much another volume writes, a chunk of my reservation is still there for me.
pub fn is_reserved(
  edit pool: Pool,
  mine: VolumeId,
  at: Int,
  theirs: VolumeId,
  offset: Int,
  data: [u8],
) -> Bool fails Problem {
  spec was = old pool

  claim if succeeds
      and was.is_settled()
      and mine != theirs
      and was.used(mine) < was.reserved(mine) {
    result
  }

  _ = pool.write(theirs, offset, data)
  pool.write(mine, at, [1]) is :done
}
