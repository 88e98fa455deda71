// Finds the bytes that a clone gets from its image.

part of thinpool

// Whether a clone's image has a chunk for any byte of a range. If not, a request there needn't be
// recorded, so a clone's record is limited by its image's chunks.
fn Pool.reaches_image(self, volume: VolumeId, offset: Int, length: Int) -> Bool {
  proved require @image_of(volume) is not none and offset >= 0
  claim result or every at in offset..offset + length { @image_chunk(volume, at) is none }

  image = @volumes[@clones.get(volume).image]
  proof tree_is_sound(@maps, @volumes, @clones.get(volume).image)
  end = min(offset + length, image.size)
  offset < end
    and @maps.has_any(image.map, unit_index(offset, @chunk_size), unit_index(end - 1, @chunk_size))
}

// The image's chunk for a byte, if the volume is a clone that has never discarded that byte.
fn Pool.inherited_chunk(self, volume: VolumeId, offset: Int) -> u32? {
  proved require offset >= 0
  claim result
    == if @clones.has_discarded(volume, offset) { none } else { @image_chunk(volume, offset) }

  image = @volumes[try @clones.image_of(volume)]
  if offset >= image.size or @clones.get(volume).discarded.contains(offset) { return none }
  @maps.number(image.map, unit_index(offset, @chunk_size))
}

// The buffer has a clone's own bytes. This adds the image's, wherever they show through.
fn Pool.read_inherited(self, volume: VolumeId, offset: Int, edit buffer: [u8]) {
  proved require @image_of(volume) is not none and @has_range(volume, offset, buffer.size)
  proved require every at in 0..buffer.size { buffer[at] == @stored_byte(volume, offset + at) }
  claim every at in 0..buffer.size { buffer[at] == @visible_byte(volume, offset + at) }

  clone = @clones.get(volume)
  own = @volumes[volume]
  image = @volumes[clone.image]
  if offset >= image.size { return }

  length = min(buffer.size, image.size - offset)
  for part in split(offset, length, @chunk_size) {
    invariant _rest.is_rest_of(offset, length, @chunk_size)
    invariant every at in 0.._rest.done { buffer[at] == @visible_byte(volume, offset + at) }
    invariant every at in _rest.done..buffer.size {
      buffer[at] == @stored_byte(volume, offset + at)
    }

    proof chunk_is_visible(self, clone.image, part.index)
    prove every at in part.done..part.done + part.size { (offset + at) / @chunk_size == part.index }
    contents = @maps.contents(image.map, part.index) else continue

    // A write hides the image only once it has a chunk.
    hidden = if @maps.number(own.map, part.index) is none { clone.discarded } else { clone.changed }
    edit out = buffer[part.done..part.done + part.size]
    read_around(@chunks.store, contents, part.start, hidden, offset + part.done, edit out)
  }
}

// Reads from `start` bytes into a chunk, which is `offset` in its volume, but leaves `out` as it is
// at the offsets that are hidden.
fn read_around(
  store: Store,
  contents: Contents,
  start: Int,
  hidden: RangeSet,
  offset: Int,
  edit out: [u8],
) {
  claim every at in 0..out.size {
    out[at]
      == if hidden.has(offset + at) { (old out)[at] } else { store.byte(contents, start + at) }
  }

  var done = 0
  while done < out.size {
    invariant done >= 0 and every at in 0..out.size {
      out[at]
        == if at >= done or hidden.has(offset + at) {
          (old out)[at]
        } else {
          store.byte(contents, start + at)
        }
    }

    run = hidden.next_run(offset + done)
      else return store.read(contents, start + done, edit out[done..])
    gap_end = min(run.start - offset, out.size)
    if done < gap_end { store.read(contents, start + done, edit out[done..gap_end]) }
    done = run.end - offset
  }
}
