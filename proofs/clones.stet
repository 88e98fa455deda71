// From what the calls claim of chunks and records, to what a volume holds at one offset.

part of thinpool

pub proof fn write_shows(
  was: Pool,
  pool: Pool,
  volume: VolumeId,
  offset: Int,
  data: [u8],
  status: WriteStatus,
  id: VolumeId,
  at: Int,
) {
  spec index = at / was.chunk_size
  spec is_written = id == volume and offset <= at < offset + data.size

  require offset >= 0, was.has_range(id, at, 1), not was.is_image(volume), pool.keeps_volumes(was)
  require pool.wrote(volume, offset, data, was), pool.placed(volume, offset, data.size, status, was)
  require pool.recorded(volume, offset, data.size, false, was)

  claim pool.image_byte(id, at) == was.image_byte(id, at)
  claim pool.content(id, at) == if is_written { data[at - offset] } else { was.content(id, at) }
  claim if id != volume or (not is_written and was.visible_byte(id, at) == 0) {
    pool.visible_byte(id, at) == was.visible_byte(id, at)
  }

  claim if is_written and status is :done { pool.visible_byte(id, at) == data[at - offset] }

  prove 0 <= at - index * was.chunk_size < was.chunk_size
  prove if is_written { was.reaches(offset, data.size, index) }
  prove if is_written and status is :done { pool.number(id, index) is not none }
  absent_is_empty(was)
  if was.image_of(id) is some(image) {
    prove image != volume and pool.keeps_place(image, index, was)
  }
}

pub proof fn discard_shows(
  was: Pool,
  pool: Pool,
  volume: VolumeId,
  offset: Int,
  length: Int,
  id: VolumeId,
  at: Int,
) {
  spec index = at / was.chunk_size
  spec is_discarded = id == volume and offset <= at < offset + length

  require was.has_range(id, at, 1), not was.is_image(volume), pool.keeps_volumes(was)
  require pool.discarded(volume, offset, length, was), pool.keeps_or_serves(was)
  require pool.recorded(volume, offset, length, true, was)

  claim pool.image_byte(id, at) == was.image_byte(id, at)
  claim pool.content(id, at) == if is_discarded { 0 } else { was.content(id, at) }
  claim if is_discarded { pool.visible_byte(id, at) == 0 }
  claim is_discarded
    or pool.served(id, index, was)
    or was.visible_byte(id, at) == 0
    or pool.visible_byte(id, at) == was.visible_byte(id, at)

  prove was.has_byte(id, index, at - index * was.chunk_size)
  absent_is_empty(pool)
  if was.image_of(id) is some(image) {
    prove image != volume and not was.is_wanted(image, index)
    prove pool.number(image, index) == was.number(image, index)
    prove was.has_range(image, at, 1) == was.has_byte(image, index, at - index * was.chunk_size)
  }
}

pub proof fn clone_shows(was: Pool, pool: Pool, image: VolumeId, clone: VolumeId, at: Int) {
  spec index = at / was.chunk_size
  spec copied = if was.has_range(image, at, 1) { was.visible_byte(image, at) } else { 0 }

  require was.is_image(image), pool.keeps_volume(image, was), pool.keeps_chunks(was)
  require pool.chunk_size == was.chunk_size, pool.image_of(clone) == image
  require not pool.has_chunk(clone, index), not pool.clones.has_changed(clone, at)

  claim if pool.has_range(clone, at, 1) {
    pool.visible_byte(clone, at) == copied and pool.content(clone, at) == copied
  }

  absent_is_empty(pool)
  prove if at >= 0 { 0 <= at - index * was.chunk_size < was.chunk_size }
}
