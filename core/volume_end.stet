// What happens at a volume's end, which may fall anywhere in a chunk.
//
// The store frees a chunk by counting its discarded pages, and knows nothing of volumes. So it's
// told each chunk's extent: the pages that have any byte of the volume. The last of those may run
// past the volume's end, and nobody could ever discard that slack.
//
//   |   page   |   page   |   page   |   page   |   a volume's last chunk
//   |<------- the volume ----->|slack|
//   |<---------- the extent -------->|
//
// Two things are kept true, and State.fits says so for the proof:
// - The slack counts as discarded whenever the volume's last byte does. A discard that reaches the
//   volume's end runs on to the extent's, in `discarded_part`.
// - Nothing has been done to the pages past the extent.
//
// Any resize could break those, so it cuts the last chunk that the volume keeps: it forgets all
// that was done there from `cut_start` on. Even growing has to, or the old slack would turn into
// bytes of the volume that count as discarded.

part of thinpool

// The extent of a chunk, if its volume ends `end` bytes after the chunk's start.
inline fn extent_for(end: Int, chunk_size: Int) -> Int {
  min(min(end, chunk_size).round_up(usual_page_size), chunk_size)
}

// Where a discard starts and ends in one chunk. The slack goes with the volume's last byte.
fn discarded_part(
  index: Int,
  offset: Int,
  length: Int,
  volume_size: Int,
  chunk_size: Int,
  extent: Int,
) -> (Int, Int) {
  spec base = index * chunk_size

  claim if 0 <= offset and base < offset + length and offset < base + chunk_size {
    result.0 == max(offset - base, 0)
      and result.1
        == if offset + length == volume_size {
          extent
        } else {
          min(offset + length - base, chunk_size)
        }
  }

  part = part_at(index, offset, length, chunk_size)
  (part.start, if offset + length == volume_size { extent } else { part.end() })
}

// Where a resize cuts the last chunk that the volume keeps. Both ends count from the chunk's start.
inline fn cut_start(old_end: Int, new_end: Int, chunk_size: Int) -> Int {
  is_growing = new_end > old_end
  if is_growing {
    // The old slack joins the volume, as zeros that don't count as discarded.
    min(old_end, chunk_size)
  } else {
    // The shrink has discarded all that's past the new end. That's right for the new slack, but the
    // pages after it have to be unwritten again.
    extent_for(new_end, chunk_size)
  }
}

// Sets a volume's size. Any bytes that it loses have been discarded.
fn Pool.move_end(edit self, volume: VolumeId, size: Int) {
  spec was = old self

  proved require @volumes.has(volume) and not @is_image(volume) and size != @size_of(volume)
  proved require size >= 0 and @has_given_up(volume, size)
  proved require @image_of(volume) is not some(image) or @size_of(image) <= size
  claim @has_size(volume, size, was) and @moved_end(was)
  claim identical(@ledger, was.ledger) and identical(@clones, was.clones)

  spec start = @opened(volume)
  proof volume_opens(self, volume)
  edit target = @volumes[volume]
  target.cut_last_chunk(edit @maps, edit @chunks, volume, size, proof_only(start))
  spec now = start.with_volume(@chunks, target)
  proof other_maps_are_kept(was.maps, was.volumes[volume].map, @maps, target.map)
  @maps.extend_map(edit target.map, size.ceil_div(@chunk_size))
  target.size = size
  proof {
    same_entries_count_alike(target.map.entries(), now.entries)
    tree_is_put(was.maps, was.volumes, @maps, @volumes, volume)
    end_moves(was, now, State { chunks: @chunks, volumes: @volumes }, volume, size)
  }

  proof move_ends(was, now, self, volume, size)
}

// Gets the last chunk that the volume keeps ready for a new size.
fn Volume.cut_last_chunk(
  edit self,
  edit maps: ChunkMaps,
  edit chunks: Chunks,
  id: VolumeId,
  size: Int,
  start: ProofOnly<State>,
) {
  proved require start.is_at(self, maps, chunks) and start.open == id and size >= 0
  claim @is_edit_of(old self, maps, old maps, start.chunk_size())
  claim start.with_volume(chunks, self).is_cut_for(start, id, size)

  prove start.is_sound()
  proof cut_starts(start, id, size)
  if min(size, @size) == 0 { return }

  chunk_size = chunks.store.chunk_size
  last = unit_index(min(size, @size) - 1, chunk_size)
  base = last * chunk_size
  extent = extent_for(@size - base, chunk_size)
  from = cut_start(@size - base, size - base, chunk_size)
  prove last == start.last_kept(id, size)
  prove extent == start.extent(id, last) and chunks.store.is_extent(extent)
  prove from == start.cut_point(id, size)
  spec var is_done = false
  maps.edit_range(edit @map, last, last, (index, edit entry) => {
    invariant if is_done {
      start.with_volume(chunks, self).is_cut_for(start, id, size) and last < index
    } else {
      identical(start.with_volume(chunks, self), start)
        and (index <= last or not start.entries.has(last))
    }

    prove index == last
      and identical(start.chunk(id, index), Chunk { volume: id, index, entry, discards: @discards })
    proof chunk_is_sound(start, id, index)
    chunks.cut(id, edit entry, edit @discards, index, from, extent)
    proof cut_is_done(start, start.with_volume(chunks, self).with_entry(index, entry), id, size)
    spec is_done = true
    :keep
  })
}
