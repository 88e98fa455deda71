// From what the calls claim of chunks and records, to what a volume holds at one offset.

part of thinpool

pub proof fn write_shows(
  was: Pool,
  pool: Pool,
  volume: VolumeId,
  offset: Int,
  data: [u8],
  status: WriteStatus,
  id: VolumeId,
  at: Int,
) {
  spec index = at / was.chunk_size
  spec is_written = id == volume and offset <= at < offset + data.size

  require offset >= 0, was.has_range(id, at, 1), not was.is_image(volume), pool.keeps_volumes(was)
  require pool.wrote(volume, offset, data, was), pool.placed(volume, offset, data.size, status, was)
  require pool.recorded(volume, offset, data.size, false, was)

  claim pool.image_byte(id, at) == was.image_byte(id, at)
  claim pool.content(id, at) == if is_written { data[at - offset] } else { was.content(id, at) }
  claim if id != volume or (not is_written and was.visible_byte(id, at) == 0) {
    pool.visible_byte(id, at) == was.visible_byte(id, at)
  }

  claim if is_written and status is :done { pool.visible_byte(id, at) == data[at - offset] }

  prove 0 <= at - index * was.chunk_size < was.chunk_size
  prove if is_written { was.reaches(offset, data.size, index) }
  prove if is_written and status is :done { pool.number(id, index) is not none }
  absent_is_empty(was)
  if was.image_of(id) is some(image) {
    prove image != volume and pool.keeps_place(image, index, was)
  }

  prove pool.number(id, index) == was.number(id, index)
    or (id == volume and not was.has_chunk(id, index))
}

pub proof fn discard_shows(
  was: Pool,
  pool: Pool,
  volume: VolumeId,
  offset: Int,
  length: Int,
  id: VolumeId,
  at: Int,
) {
  spec index = at / was.chunk_size
  spec is_discarded = id == volume and offset <= at < offset + length

  require was.has_range(id, at, 1), not was.is_image(volume), pool.keeps_volumes(was)
  require pool.discarded(volume, offset, length, was), pool.keeps_or_serves(was)
  require pool.recorded(volume, offset, length, true, was)

  claim pool.image_byte(id, at) == was.image_byte(id, at)
  claim pool.content(id, at) == if is_discarded { 0 } else { was.content(id, at) }
  claim if is_discarded { pool.visible_byte(id, at) == 0 }
  claim is_discarded
    or pool.served(id, index, was)
    or was.visible_byte(id, at) == 0
    or pool.visible_byte(id, at) == was.visible_byte(id, at)

  prove was.has_byte(id, index, at - index * was.chunk_size)
  absent_is_empty(pool)
  if was.image_of(id) is some(image) {
    prove image != volume and not was.is_wanted(image, index)
    prove pool.number(image, index) == was.number(image, index)
    prove was.has_range(image, at, 1) == was.has_byte(image, index, at - index * was.chunk_size)
  }

  // A chunk that's freed had only zeros of its own, and this keeps the last claim's search short.
  if not is_discarded and not pool.served(id, index, was) {
    prove pool.stored_byte(id, at) == was.stored_byte(id, at)
    prove pool.number(id, index) is none or was.number(id, index) is not none
  }
}

// All that a resize which succeeds claims of the pool's bytes.
pub spec fn Pool.follows_resize(self, volume: VolumeId, size: Int, before: Pool) -> Bool {
  identical(self, before)
    or (not before.is_image(volume)
      and @has_size(volume, size, before)
      and @resized(volume, before)
      and @keeps_records(before)
      and @keeps_or_serves(before))
}

pub proof fn resize_shows(
  was: Pool,
  pool: Pool,
  volume: VolumeId,
  size: Int,
  id: VolumeId,
  at: Int,
) {
  spec index = at / was.chunk_size

  require pool.has_range(id, at, 1), pool.follows_resize(volume, size, was)

  claim pool.image_chunk(id, at) == was.image_chunk(id, at)
    and pool.image_byte(id, at) == was.image_byte(id, at)
  claim if was.has_range(id, at, 1) {
    pool.content(id, at) == was.content(id, at)
      and (pool.served(id, index, was)
        or (was.image_of(id) is not none and was.visible_byte(id, at) == 0)
        or pool.visible_byte(id, at) == was.visible_byte(id, at))
  } else {
    pool.image_chunk(id, at) is none and pool.content(id, at) == 0
  }

  prove pool.has_byte(id, index, at - index * was.chunk_size)
  prove was.has_range(id, at, 1) == was.has_byte(id, index, at - index * was.chunk_size)
  absent_is_empty(pool)
  if was.image_of(id) is some(image) and not identical(pool, was) {
    prove image != volume and not was.is_wanted(image, index)
    prove pool.number(image, index) == was.number(image, index)
    prove was.has_range(image, at, 1) == was.has_byte(image, index, at - index * was.chunk_size)
    prove was.has_range(image, at, 1) == pool.has_byte(image, index, at - index * was.chunk_size)
  }
}

pub proof fn clone_shows(was: Pool, pool: Pool, image: VolumeId, clone: VolumeId, at: Int) {
  spec index = at / was.chunk_size
  spec copied = if was.has_range(image, at, 1) { was.visible_byte(image, at) } else { 0 }

  require was.is_image(image), pool.keeps_volume(image, was), pool.keeps_chunks(was)
  require pool.chunk_size == was.chunk_size, pool.image_of(clone) == image
  require not pool.has_chunk(clone, index), not pool.clones.has_changed(clone, at)

  claim if pool.has_range(clone, at, 1) {
    pool.visible_byte(clone, at) == copied and pool.content(clone, at) == copied
  }

  absent_is_empty(pool)
  prove if at >= 0 { 0 <= at - index * was.chunk_size < was.chunk_size }
}

// A volume holds a byte, and a clone's record agrees with its chunks there. So a write that hides
// the image still has its chunk, and the chunk can't be freed without a discard of that byte.
pub spec fn Pool.holds(self, volume: VolumeId, at: Int, byte: u8) -> Bool {
  opaque

  index = at / @chunk_size
  @has_range(volume, at, 1)
    and @content(volume, at) == byte
    and if @image_chunk(volume, at) is not none and not @clones.has_discarded(volume, at) {
      not @is_discarded(volume, index, at - index * @chunk_size)
        and (@has_chunk(volume, index) or not @clones.has_changed(volume, at))
    }
}

pub proof fn held_is_visible(pool: Pool, id: VolumeId, at: Int, byte: u8) {
  require pool.holds(id, at, byte)
  claim pool.is_wanted(id, at / pool.chunk_size) or pool.visible_byte(id, at) == byte

  absent_is_empty(pool)
}

pub proof fn image_holds(pool: Pool, image: VolumeId, at: Int) {
  require pool.is_image(image), pool.has_range(image, at, 1)
  claim pool.holds(image, at, pool.visible_byte(image, at))
  claim not pool.is_wanted(image, at / pool.chunk_size)

  absent_is_empty(pool)
}

pub proof fn new_clone_holds(pool: Pool, clone: VolumeId, at: Int) {
  require pool.has_range(clone, at, 1), not pool.clones.has_changed(clone, at)
  require not pool.has_chunk(clone, at / pool.chunk_size)
  claim pool.holds(clone, at, pool.content(clone, at))

  absent_is_empty(pool)
}

pub proof fn write_holds(
  was: Pool,
  pool: Pool,
  volume: VolumeId,
  offset: Int,
  data: [u8],
  status: WriteStatus,
  id: VolumeId,
  at: Int,
  byte: u8,
) {
  spec index = at / was.chunk_size
  spec is_written = id == volume and offset <= at < offset + data.size

  require offset >= 0, was.holds(id, at, byte), not was.is_image(volume), pool.keeps_volumes(was)
  require pool.wrote(volume, offset, data, was), pool.placed(volume, offset, data.size, status, was)
  require pool.recorded(volume, offset, data.size, false, was)

  claim pool.holds(id, at, if is_written { data[at - offset] } else { byte })

  write_shows(was, pool, volume, offset, data, status, id, at)
  prove if is_written or was.has_chunk(id, index) { pool.has_chunk(id, index) }
}

pub proof fn discard_holds(
  was: Pool,
  pool: Pool,
  volume: VolumeId,
  offset: Int,
  length: Int,
  id: VolumeId,
  at: Int,
  byte: u8,
) {
  spec is_discarded = id == volume and offset <= at < offset + length

  require was.holds(id, at, byte), not was.is_image(volume), pool.keeps_volumes(was)
  require pool.discarded(volume, offset, length, was), pool.keeps_or_serves(was)
  require pool.recorded(volume, offset, length, true, was)

  claim pool.holds(id, at, if is_discarded { 0 } else { byte })

  discard_shows(was, pool, volume, offset, length, id, at)
}

pub proof fn resize_holds(
  was: Pool,
  pool: Pool,
  volume: VolumeId,
  size: Int,
  id: VolumeId,
  at: Int,
  byte: u8,
) {
  spec index = at / was.chunk_size

  require pool.has_range(id, at, 1), pool.follows_resize(volume, size, was)
  require if was.has_range(id, at, 1) { was.holds(id, at, byte) } else { byte == 0 }

  claim pool.holds(id, at, byte)

  resize_shows(was, pool, volume, size, id, at)
  prove was.has_range(id, at, 1) == was.has_byte(id, index, at - index * was.chunk_size)
}

// Any other call keeps a volume's record and bytes, and its image's.
pub proof fn still_holds(was: Pool, pool: Pool, id: VolumeId, at: Int, byte: u8) {
  spec index = at / was.chunk_size

  require was.holds(id, at, byte), pool.chunk_size == was.chunk_size, pool.keeps_or_serves(was)
  require pool.volumes.get(id)?.size == was.volumes.get(id)?.size, pool.clones.keeps(id, was.clones)
  require pool.keeps_bytes(id, index, was), pool.has_chunk(id, index) == was.has_chunk(id, index)
  require if was.image_of(id) is some(image) {
    pool.volumes.get(image)?.size == was.volumes.get(image)?.size
      and pool.keeps_bytes(image, index, was)
      and pool.has_chunk(image, index) == was.has_chunk(image, index)
  }

  claim pool.holds(id, at, byte)

  unfold was.holds(id, at, byte)
  if was.image_of(id) is some(image) {
    prove not was.is_wanted(image, index)
    prove pool.number(image, index) == was.number(image, index)
  }
}
