// What must never happen to a volume's owner, in terms of the pool's real calls. Nothing calls
// these functions. They're proved for every pool.

import ./thinpool {
  Pool, Problem, VolumeId, clone_shows, discard_holds, discard_shows, held_is_visible, image_holds,
  new_clone_holds, resize_holds, resize_shows, still_holds, write_holds, write_shows,
}

// A write that's done reads back, even if it's too long for `read`.
pub fn reads_back(edit pool: Pool, volume: VolumeId, offset: Int, data: [u8]) -> Bool
    fails Problem {
  claim if succeeds { result }

  if pool.write(volume, offset, data) is not :done { return true }
  prove every at in 0..data.size { pool.visible_byte(volume, offset + at) == data[at] } by {
    write_shows(old pool, pool, volume, offset, data, :done, volume, offset + at)
  }

  if data.size <= 1 << 30 { return pool.read(volume, offset, data.size) == data }

  var buffer = List.filled(data.size, u8(0))
  pool.read_into(volume, offset, edit buffer)
  buffer == data
}

// Nothing that one volume writes shows up in another, even if they're clones of one image.
pub fn is_private(
  edit pool: Pool,
  mine: VolumeId,
  at: Int,
  theirs: VolumeId,
  offset: Int,
  data: [u8],
) -> Bool fails Problem {
  claim if succeeds and mine != theirs { result }

  before = pool.read(mine, at, 1)
  _status = pool.write(theirs, offset, data)
  proof write_shows(old pool, pool, theirs, offset, data, _status, mine, at)
  pool.read(mine, at, 1) == before
}

// After its first write, a new volume has no byte but that write's, whoever had its chunks before.
pub fn inherits_nothing(edit pool: Pool, size: Int, offset: Int, data: [u8], at: Int) -> Bool
    fails Problem {
  claim if succeeds and not offset <= at < offset + data.size { result }

  volume = pool.create_volume(size)
  _ = pool.write(volume, offset, data)
  pool.read(volume, at, 1)[0] == 0
}

// A discard never takes a byte that's outside its range, as it would by freeing a chunk too soon.
// But the space that it frees may go to a clone's waiting write, which then replaces the image's
// byte.
pub fn spares_the_rest(edit pool: Pool, volume: VolumeId, offset: Int, length: Int, at: Int) -> Bool
    fails Problem {
  claim if succeeds and not offset <= at < offset + length {
    result
      or (pool.image_of(volume) is not none and pool.served(volume, at / pool.chunk_size, old pool))
  }

  before = pool.read(volume, at, 1)[0]
  pool.discard(volume, offset, length)
  proof discard_shows(old pool, pool, volume, offset, length, volume, at)
  before == 0 or pool.read(volume, at, 1)[0] == before
}

// However much another volume writes, a chunk of my reservation is still there for me.
pub fn is_reserved(
  edit pool: Pool,
  mine: VolumeId,
  at: Int,
  theirs: VolumeId,
  offset: Int,
  data: [u8],
) -> Bool fails Problem {
  spec was = old pool

  claim if succeeds
      and was.is_settled()
      and mine != theirs
      and was.used(mine) < was.reserved(mine) {
    result
  }

  _ = pool.write(theirs, offset, data)
  pool.write(mine, at, [1]) is :done
}

// A new clone reads as its image does, and as zeros after that.
pub fn starts_as_a_copy(edit pool: Pool, image: VolumeId, size: Int, at: Int) -> Bool
    fails Problem {
  claim if succeeds { result }

  expected = if at < pool.volume_usage(image).size { pool.read(image, at, 1)[0] } else { 0 }
  clone = pool.create_clone(image, size)
  proof clone_shows(old pool, pool, image, clone, at)
  pool.read(clone, at, 1)[0] == expected
}

// A discarded byte stays zero when its chunk is taken again, even if an image has data there.
pub fn stays_discarded(
  edit pool: Pool,
  volume: VolumeId,
  start: Int,
  length: Int,
  at: Int,
  offset: Int,
  data: [u8],
) -> Bool fails Problem {
  claim if succeeds and start <= at < start + length and not offset <= at < offset + data.size {
    result
  }

  pool.discard(volume, start, length)
  spec discarded = pool
  _status = pool.write(volume, offset, data)
  byte = pool.read(volume, at, 1)[0]
  proof {
    discard_shows(old pool, discarded, volume, start, length, volume, at)
    write_shows(discarded, pool, volume, offset, data, _status, volume, at)
  }

  byte == 0
}

// A backup misses nothing if it skips a chunk where neither the volume nor its image has one.
pub fn skips_only_zeros(pool: Pool, volume: VolumeId, at: Int) -> Bool fails Problem {
  claim if succeeds { result }

  byte = pool.read(volume, at, 1)[0]
  offset = at / pool.chunk_size * pool.chunk_size
  in_image = pool.volume_usage(volume).clone_of is some(image)
    and offset < pool.volume_usage(image).size
    and pool.lookup(image, offset) is not none
  in_image or pool.lookup(volume, offset) is not none or byte == 0
}

// Resizing any volume changes no byte that I keep. But the space that it frees may go to my waiting
// write, which then shows.
pub fn survives_resizing(
  edit pool: Pool,
  mine: VolumeId,
  at: Int,
  volume: VolumeId,
  size: Int,
) -> Bool fails Problem {
  claim if succeeds { result or pool.served(mine, at / pool.chunk_size, old pool) }

  before = pool.read(mine, at, 1)[0]
  pool.resize(volume, size)
  after = pool.read(mine, at, 1)[0]
  proof resize_shows(old pool, pool, volume, size, mine, at)

  // That a clone's zeros stay depends on its history, so is_a_full_copy covers those.
  after == before or (before == 0 and pool.volume_usage(mine).clone_of is not none)
}

// What a shrink gave up doesn't come back when the volume grows, even if it was still waiting.
pub fn grows_by_zeros(
  edit pool: Pool,
  volume: VolumeId,
  small: Int,
  large: Int,
  chunks: Int,
  at: Int,
) -> Bool fails Problem {
  claim if succeeds and at >= small { result }

  pool.resize(volume, small)
  spec shrunk = pool
  prove shrunk.image_of(volume) is not some(image) or shrunk.size_of(image) <= small
  pool.resize(volume, large)
  spec grown = pool
  prove grown.image_of(volume) is not some(image) or grown.size_of(image) <= small
  pool.add_chunks(chunks)
  prove pool.image_of(volume) is not some(image) or pool.size_of(image) <= small
  byte = pool.read(volume, at, 1)[0]
  proof if at >= small {
    resize_shows(shrunk, grown, volume, large, volume, at)
    prove pool.image_chunk(volume, at) is none
    prove pool.keeps_bytes(volume, at / pool.chunk_size, grown)
  }

  byte == 0
}

// Every call that can change a pool.
pub type Call =
  | add_chunks(Int)
  | create_volume(Int, Int)
  | seal(VolumeId)
  | create_clone(VolumeId, Int, Int)
  | set_reservation(VolumeId, Int)
  | resize(VolumeId, Int)
  | delete_volume(VolumeId)
  | write(VolumeId, Int, List<u8>)
  | discard(VolumeId, Int, Int)
  | take_finished

// Whatever anyone does, a clone reads as a full private copy would, except in a chunk that waits.
pub fn is_a_full_copy(
  edit pool: Pool,
  image: VolumeId,
  size: Int,
  calls: [Call],
  at: Int,
) -> (VolumeId, Bool) fails Problem {
  claim if succeeds { result.1 or pool.is_wanted(result.0, at / pool.chunk_size) }

  var expected = if at < pool.volume_usage(image).size { pool.read(image, at, 1)[0] } else { 0 }
  clone = pool.create_clone(image, size)
  if at < 0 { fail :outside_volume }
  proof if at < size {
    clone_shows(old pool, pool, image, clone, at)
    new_clone_holds(pool, clone, at)
  }

  for call in calls {
    // The clone has the copy's byte after every call, even while that can't be read yet.
    invariant tracks(pool, clone, at, expected)

    expected = follow(edit pool, call, clone, at, expected)
  }

  byte = pool.read(clone, at, 1)[0]
  proof held_is_visible(pool, clone, at, expected)
  (clone, byte == expected)
}

// Whatever anyone does, short of deleting it, an image reads as it did.
pub fn never_changes(edit pool: Pool, image: VolumeId, calls: [Call], at: Int) -> Bool
    fails Problem {
  claim if succeeds { result }

  if not pool.volume_usage(image).is_image { fail :not_an_image }
  before = pool.read(image, at, 1)[0]
  proof image_holds(pool, image, at)
  for call in calls {
    invariant pool.is_image(image)
      and pool.has_range(image, at, 1)
      and tracks(pool, image, at, before)

    _ = follow(edit pool, call, image, at, before)
  }

  proof { image_holds(pool, image, at) }

  pool.read(image, at, 1)[0] == before
}

// A volume holds a byte, or else it ends before that byte, which will be a zero if it grows.
spec fn tracks(pool: Pool, volume: VolumeId, at: Int, byte: u8) -> Bool {
  pool.has_range(volume, 0, 0)
    and at >= 0
    and if at < pool.size_of(volume) { pool.holds(volume, at, byte) } else { byte == 0 }
}

// Makes a call, unless it would delete my volume. Returns what a private copy of one of my bytes
// would then hold.
fn follow(edit pool: Pool, call: Call, mine: VolumeId, at: Int, byte: u8) -> u8 fails Problem {
  spec was = old pool
  spec is_inside = at < was.size_of(mine)

  proved require tracks(pool, mine, at, byte)
  claim if succeeds { tracks(pool, mine, at, result) }
  claim if succeeds and was.is_image(mine) {
    pool.is_image(mine) and pool.size_of(mine) == was.size_of(mine) and result == byte
  }

  match call {
    :write(volume, offset, data) => {
      _status = pool.write(volume, offset, data)
      proof if is_inside {
        write_holds(was, pool, volume, offset, data, _status, mine, at, byte)
      }

      return if volume == mine and 0 <= at - offset < data.size { data[at - offset] } else { byte }
    }
    :discard(volume, offset, length) => {
      pool.discard(volume, offset, length)
      proof if is_inside {
        discard_holds(was, pool, volume, offset, length, mine, at, byte)
      }

      return if volume == mine and 0 <= at - offset < length { 0 } else { byte }
    }
    :resize(volume, size) => {
      pool.resize(volume, size)
      proof if at < pool.size_of(mine) { resize_holds(was, pool, volume, size, mine, at, byte) }
      return if volume == mine and at >= size { 0 } else { byte }
    }
    :add_chunks(chunks) => pool.add_chunks(chunks)
    :create_volume(size, reserved) => { _ = pool.create_volume(size, reserved) }
    :seal(volume) => pool.seal(volume)
    :create_clone(image, size, reserved) => { _ = pool.create_clone(image, size, reserved) }
    :set_reservation(volume, chunks) => pool.set_reservation(volume, chunks)
    :delete_volume(volume) => if volume != mine { pool.delete_volume(volume) }
    :take_finished => { _ = pool.take_finished() }
  }

  proof if is_inside { still_holds(was, pool, mine, at, byte) }
  byte
}
