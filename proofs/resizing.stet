// Why all of a volume's chunks still fit it when its end moves.

part of thinpool

// The last chunk that has any byte which a volume keeps at a new size.
spec fn State.last_kept(self, volume: VolumeId, size: Int) -> Int {
  max(min(size, @size(volume)) - 1, 0) / @chunk_size()
}

// That chunk is cut at the old end if the volume grows, and otherwise where its new last page ends.
spec fn State.cut_point(self, volume: VolumeId, size: Int) -> Int {
  base = @last_kept(volume, size) * @chunk_size()
  end = if size > @size(volume) { @size(volume) - base } else { (size - base + 4095) / 4096 * 4096 }
  min(end, @chunk_size())
}

// One chunk has been cut for a new size, which the volume doesn't have yet. So it may not fit.
spec fn State.is_cut_for(self, start: State, volume: VolumeId, size: Int) -> Bool {
  opaque

  @chunks.is_sound()
    and @chunk_size() == start.chunk_size()
    and identical(@entries, start.entries)
    and identical(@chunks.numbers, start.chunks.numbers)
    and @chunks.backlog.tickets_given == start.chunks.backlog.tickets_given
    and every id: VolumeId, index: Int {
      chunk = @chunk(id, index)
      @chunks.holds(chunk)
        and if id == volume
            and index == start.last_kept(volume, size)
            and size > 0
            and chunk.entry is not none {
              @chunks.is_cut(
                chunk,
                start.cut_point(volume, size),
                start.chunks,
                start.chunk(id, index),
              )
            } else {
              @keeps(id, index, start)
            }
    }
}

proof fn cut_starts(start: State, volume: VolumeId, size: Int) {
  require start.is_sound(), start.open == volume
  claim if size == 0 or not start.entries.has(start.last_kept(volume, size)) {
    start.is_cut_for(start, volume, size)
  }
}

proof fn cut_is_done(before: State, after: State, volume: VolumeId, size: Int) {
  spec index = before.last_kept(volume, size)
  spec (old_chunk, chunk) = (before.chunk(volume, index), after.chunk(volume, index))

  require before.is_sound(),
    before.open == volume,
    after.open == volume,
    identical(after.volumes, before.volumes)
  require size > 0, 0 <= index <= Int.max_value(), chunk.entry is not none
  require identical(after.entries, before.with_entry(index, chunk.entry).entries)
  require after.chunks.changed_only(chunk, before.chunks, old_chunk)
  require after.chunks.is_cut(chunk, before.cut_point(volume, size), before.chunks, old_chunk)

  claim after.is_cut_for(before, volume, size)

  entry_is_kept(before.entries, index)
  prove every id: VolumeId, other: Int {
    if id != volume or other != index {
      after.chunks.holds(after.chunk(id, other)) and after.keeps(id, other, before)
    }
  } by {
    other_is_kept(
      before.chunks,
      old_chunk,
      after.chunks,
      chunk,
      before.chunk(id, other),
      after.chunk(id, other),
    )
  }
}

// A volume has no chunk that's wholly past `size`, and any bytes that it has there are discarded.
spec fn Pool.has_given_up(self, volume: VolumeId, size: Int) -> Bool {
  (every index: Int { not @has_chunk(volume, index) or index * @chunk_size < size })
    and every index: Int, at: Int {
      if @has_chunk(volume, index)
          and @has_byte(volume, index, at)
          and index * @chunk_size + at >= size {
        @is_discarded(volume, index, at)
      }
    }
}

// A discard took all that's past `size`, if there was anything.
spec fn Pool.is_trimmed(self, volume: VolumeId, size: Int, before: Pool) -> Bool {
  length = before.size_of(volume) - size
  if length <= 0 { return identical(self, before) }
  @keeps_volumes(before)
    and @discarded(volume, size, length, before)
    and @recorded(volume, size, length, true, before)
    and @keeps_or_serves(before)
    and @served_in_order(before, volume)
}

proof fn tail_is_gone(was: Pool, pool: Pool, volume: VolumeId, size: Int) {
  require was.volumes.has(volume), size >= 0, pool.is_trimmed(volume, size, was)
  claim pool.has_given_up(volume, size)

  out_of_reach(was, size, was.size_of(volume) - size)
}

proof fn end_moves(was: Pool, now: State, after: State, volume: VolumeId, size: Int) {
  spec start = was.opened(volume)

  require was.volumes.has(volume),
    size >= 0,
    size != was.size_of(volume),
    was.has_given_up(volume, size)
  require now.is_cut_for(start, volume, size), identical(after.chunks, now.chunks)
  require every id: VolumeId, index: Int { identical(after.chunk(id, index), now.chunk(id, index)) }
  require every id: VolumeId {
    after.size(id) == (if id == volume { size } else { start.size(id) })
      and after.index_limit(id) >= start.index_limit(id)
  }

  claim after.is_sound()
  claim identical(now.chunks.numbers, was.chunks.numbers) and now.chunk_size() == was.chunk_size
  claim every id: VolumeId, index: Int {
    after.chunk(id, index).entry == was.state().chunk(id, index).entry
  }

  volume_opens(was, volume)
  unfold now.is_cut_for(start, volume, size)
  prove every id: VolumeId, index: Int {
    after.chunk(id, index).entry == start.chunk(id, index).entry
  }

  unfold start.is_sound()
  prove every id: VolumeId, index: Int { after.fits(id, index) } by {
    chunk_still_fits(was, now, after, volume, size, id, index)
  }
}

proof fn chunk_still_fits(
  was: Pool,
  now: State,
  after: State,
  volume: VolumeId,
  size: Int,
  id: VolumeId,
  index: Int,
) {
  spec start = was.opened(volume)
  spec last = start.last_kept(volume, size)
  spec chunk = now.chunk(id, index)

  require was.volumes.has(volume),
    size >= 0,
    size != was.size_of(volume),
    was.has_given_up(volume, size)
  require now.is_cut_for(start, volume, size), identical(after.chunks, now.chunks)
  require identical(after.chunk(id, index), chunk), after.index_limit(id) >= start.index_limit(id)
  require after.size(id) == if id == volume { size } else { start.size(id) }

  require Int.min_value() <= index <= Int.max_value()

  claim after.fits(id, index)

  volume_opens(was, volume)
  unfold now.is_cut_for(start, volume, size)
  prove start.fits(id, index) by { unfold start.is_sound() }
  prove now.chunks.holds(chunk) and chunk.entry == start.chunk(id, index).entry
  prove now.chunks.backlog.keeps_turn(id, index, start.chunks.backlog)
  prove after.chunks.backlog.reach(id, index) < after.index_limit(id)
  if chunk.entry is none {
    absent_is_untouched(now.chunks, chunk, after.extent(id, index))
  } else if id != volume {
    prove now.keeps(id, index, start)
  } else {
    prove was.has_chunk(id, index)
    prove 0 <= index and index * was.chunk_size < min(size, start.size(id))
    prove index <= last
    if index < last {
      prove (index + 1) * was.chunk_size < min(size, start.size(id))
      prove now.keeps(id, index, start)
    } else {
      spec end = size - index * was.chunk_size
      prove now.chunks.is_cut(
        chunk,
        start.cut_point(id, size),
        start.chunks,
        start.chunk(id, index),
      )
      prove start.cut_point(id, size) <= after.extent(id, index)
      if size < start.size(id) {
        prove every at in end..min(start.size(id) - index * was.chunk_size, was.chunk_size) {
          was.is_discarded(id, index, at)
        }

        // The old end's own page was discarded along with the last byte.
        spec old_end = start.size(id) - index * was.chunk_size
        prove after.extent(id, index) <= start.extent(id, index)
        prove if old_end < was.chunk_size {
          start.chunks.is_discarded(start.chunk(id, index), old_end - 1)
        } by {
          prove was.is_discarded(id, index, old_end - 1)
        }

        prove every at in end..after.extent(id, index) {
          start.chunks.is_discarded(start.chunk(id, index), at)
        }
      }
    }
  }
}

// Every chunk has kept its place. So has every byte that's still in its volume, and any new one is
// a zero that isn't discarded.
spec fn Pool.moved_end(self, before: Pool) -> Bool {
  @last_ticket() == before.last_ticket()
    and (every id: VolumeId, index: Int { @keeps_place(id, index, before) })
    and every id: VolumeId, index: Int, at: Int {
      is_kept = before.has_byte(id, index, at)
      if @has_byte(id, index, at) {
        @byte(id, index, at) == (if is_kept { before.byte(id, index, at) } else { 0 })
          and @is_discarded(id, index, at) == (is_kept and before.is_discarded(id, index, at))
      }
    }
}

proof fn move_ends(was: Pool, now: State, pool: Pool, volume: VolumeId, size: Int) {
  spec start = was.opened(volume)

  require was.volumes.has(volume), size >= 0, pool.has_size(volume, size, was), pool.closes(now)
  require now.is_cut_for(start, volume, size)

  claim pool.moved_end(was)

  volume_opens(was, volume)
  absent_is_empty(was)
  unfold now.is_cut_for(start, volume, size)
  prove every id: VolumeId, index: Int { pool.keeps_place(id, index, was) }
  prove every id: VolumeId, index: Int, at: Int {
    is_kept = was.has_byte(id, index, at)
    if pool.has_byte(id, index, at) {
      pool.byte(id, index, at) == (if is_kept { was.byte(id, index, at) } else { 0 })
        and pool.is_discarded(id, index, at) == (is_kept and was.is_discarded(id, index, at))
    }
  } by {
    if id == volume and index == start.last_kept(volume, size) and was.has_chunk(id, index) {
      prove now.chunks.is_cut(
        now.chunk(id, index),
        start.cut_point(id, size),
        start.chunks,
        start.chunk(id, index),
      )
      prove if pool.has_byte(id, index, at) {
        was.has_byte(id, index, at) == (at < start.cut_point(id, size))
      }
    } else {
      prove now.keeps(id, index, start)
      prove if pool.has_byte(id, index, at) and was.has_chunk(id, index) {
        was.has_byte(id, index, at)
      }
    }
  }
}

proof fn resize_ends(was: Pool, trimmed: Pool, pool: Pool, volume: VolumeId, size: Int) {
  require was.volumes.has(volume), size >= 0, trimmed.is_trimmed(volume, size, was)
  require was.image_of(volume) is not some(image) or was.size_of(image) <= size
  require pool.has_size(volume, size, trimmed), pool.moved_end(trimmed)
  require identical(pool.ledger, trimmed.ledger), identical(pool.clones, trimmed.clones)

  claim pool.has_size(volume, size, was) and pool.resized(volume, was)
  claim pool.keeps_records(was)
  claim pool.keeps_or_serves(was) and pool.served_in_order(was, volume)

  absent_is_empty(was)
}
