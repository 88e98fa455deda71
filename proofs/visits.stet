// What a write, a discard and the serving of a turn have done, partway through their ranges.

part of thinpool

// The request has been written to its chunks below `next`.
spec fn State.has_written(self, start: State, request: Request, data: [u8], next: Int) -> Bool {
  opaque

  first = request.offset / start.chunk_size()
  last = (request.offset + data.size - 1) / start.chunk_size()
  @follows(start)
    and start.open == request.volume
    and @gain(start) == request.assigned
    and first <= next
    and @chunks.numbers.touched <= max(start.chunks.numbers.touched, @chunks.numbers.in_use())
    and (request.waiter is not some(slot)
      or @chunks.backlog.is_adding(slot, request.volume, next, last))
    and @chunks.backlog.tickets_given
      == start.chunks.backlog.tickets_given + Int(request.waiter is not none)
    and (request.waiter is not none)
      == (any index in first..next { @chunk(request.volume, index).owner() is not none })
    and request.assigned + Int(request.waiter is not none) <= next - first
    and every volume: VolumeId, index: Int {
      if volume == request.volume and first <= index < next {
        @is_written(index, start, request, data)
      } else {
        @keeps(volume, index, start)
      }
    }
}

spec fn State.is_written(self, index: Int, start: State, request: Request, data: [u8]) -> Bool {
  volume = request.volume
  chunk = @chunk(volume, index)
  old_chunk = start.chunk(volume, index)
  backlog = @chunks.backlog
  @chunks.wrote(chunk, request.offset - index * start.chunk_size(), data, start.chunks, old_chunk)
    and chunk.entry is not none
    and (old_chunk.entry is none or chunk.number() == old_chunk.number())
    and if chunk.owner() is not none {
      (if old_chunk.entry is none {
        request.assigned == request.room
          and backlog.place(volume, index) == start.chunks.backlog.tickets_given + 1
      } else {
        backlog.place(volume, index) == start.chunks.backlog.place(volume, index)
      })
        and every ticket: Ticket {
          backlog.waits_for(ticket, volume, index)
            == (Int(ticket) == start.chunks.backlog.tickets_given + 1
              or start.chunks.backlog.waits_for(ticket, volume, index))
        }
    }
}

proof fn write_starts(start: State, request: Request, data: [u8]) {
  require start.is_sound(),
    start.open == request.volume,
    request.assigned == 0,
    request.waiter is none
  claim start.has_written(start, request, data, request.offset / start.chunk_size())
}

proof fn write_is_ready(start: State, now: State, request: Request, data: [u8], index: Int) {
  require now.has_written(start, request, data, index), 0 <= index <= Int.max_value()
  claim now.chunks.is_sound()
    and now.chunks.holds(now.chunk(request.volume, index))
    and now.chunk_size() == start.chunk_size()
  claim if request.waiter is some(slot) {
    now.chunks.backlog.is_adding(
      slot,
      request.volume,
      index,
      (request.offset + data.size - 1) / start.chunk_size(),
    )
  }
}

proof fn write_goes_on(
  start: State,
  before: State,
  after: State,
  was: Request,
  request: Request,
  data: [u8],
  index: Int,
) {
  spec volume = was.volume
  spec (old_chunk, chunk) = (before.chunk(volume, index), after.chunk(volume, index))

  require before.has_written(start, was, data, index),
    0 <= index <= Int.max_value(),
    was.offset + data.size <= start.size(volume)
  require (was.offset + data.size - 1) / start.chunk_size() < start.index_limit(volume)
  require after.open == volume,
    identical(after.volumes, before.volumes),
    identical(after.entries, before.with_entry(index, chunk.entry).entries)
  require after.chunks.changed_only(chunk, before.chunks, old_chunk)
  require after.chunks.wrote(
    chunk,
    was.offset - index * start.chunk_size(),
    data,
    before.chunks,
    old_chunk,
  )
  require after.chunks.placed(chunk, request, data.size, before.chunks, old_chunk, was)

  claim after.has_written(start, request, data, index + 1)

  unfold before.has_written(start, was, data, index)
  chunk_is_sound(before, volume, index)
  prove after.fits(volume, index)
  chunk_changed(before, after, volume, index)
  prove before.keeps(volume, index, start)
  prove after.is_written(index, start, request, data)
  prove every id: VolumeId, other: Int {
    if not (id == volume and was.offset / start.chunk_size() <= other <= index) {
      after.keeps(id, other, start)
    }
  } by {
    prove before.keeps(id, other, start)
    prove after.keeps(id, other, before)
  }

  prove every other: Int {
    if was.offset / start.chunk_size() <= other < index {
      after.is_written(other, start, request, data)
    }
  } by {
    prove before.is_written(other, start, was, data)
    prove after.keeps(volume, other, before)
  }
}

// The bytes from `offset` to `end` have been discarded from the open volume's chunks below `next`.
spec fn State.has_discarded(self, start: State, offset: Int, end: Int, next: Int) -> Bool {
  opaque

  @follows(start)
    and @chunks.numbers.touched <= start.chunks.numbers.touched
    and @chunks.backlog.tickets_given == start.chunks.backlog.tickets_given
    and every volume: VolumeId, index: Int {
      if @open == volume
          and offset / start.chunk_size() <= index < next
          and start.entries.has(index) {
        @is_discarded(
          volume,
          index,
          start,
          offset - index * start.chunk_size(),
          end - index * start.chunk_size(),
        )
      } else {
        @keeps(volume, index, start)
      }
    }
}

// The bytes in from..to have been discarded from a chunk. It's gone if its volume has no others
// there.
spec fn State.is_discarded(
  self,
  volume: VolumeId,
  index: Int,
  start: State,
  from: Int,
  to: Int,
) -> Bool {
  chunk = @chunk(volume, index)
  old_chunk = start.chunk(volume, index)
  size = min(start.size(volume) - index * start.chunk_size(), start.chunk_size())
  (chunk.entry is none)
      == (every at in 0..size { from <= at < to or start.chunks.is_discarded(old_chunk, at) })
    and (chunk.entry is none
      or (chunk.number() == old_chunk.number()
        and @chunks.backlog.keeps_turn(volume, index, start.chunks.backlog)))
    and every at in 0..size {
      @chunks.byte(chunk, at)
          == (if from <= at < to { 0 } else { start.chunks.byte(old_chunk, at) })
        and @chunks.is_discarded(chunk, at)
          == (chunk.entry is not none
            and (from <= at < to or start.chunks.is_discarded(old_chunk, at)))
    }
}

proof fn discard_starts(start: State, offset: Int, end: Int) {
  require start.is_sound()
  claim start.has_discarded(start, offset, end, offset / start.chunk_size())
}

proof fn discard_is_ready(
  start: State,
  now: State,
  volume: VolumeId,
  offset: Int,
  end: Int,
  next: Int,
  index: Int,
) {
  require now.has_discarded(start, offset, end, next), 0 <= index <= Int.max_value()
  claim now.chunks.is_sound()
    and now.chunks.holds(now.chunk(volume, index))
    and now.chunks.ends_by(now.chunk(volume, index), start.extent(volume, index))
    and now.chunk_size() == start.chunk_size()
}

proof fn discard_goes_on(
  start: State,
  before: State,
  after: State,
  volume: VolumeId,
  offset: Int,
  end: Int,
  next: Int,
  index: Int,
) {
  spec (old_chunk, chunk) = (before.chunk(volume, index), after.chunk(volume, index))
  spec base = index * start.chunk_size()
  spec extent = start.extent(volume, index)
  spec to = if end == start.size(volume) { extent } else { min(end - base, start.chunk_size()) }

  require before.has_discarded(start, offset, end, next),
    start.open == volume,
    old_chunk.entry is not none
  require 0 <= offset < end <= start.size(volume),
    offset / start.chunk_size() <= next <= index <= Int.max_value(),
    base < end
  require every other in next..index { not before.entries.has(other) }
  require after.open == volume,
    identical(after.volumes, before.volumes),
    identical(after.entries, before.with_entry(index, chunk.entry).entries)
  require after.chunks.changed_only(chunk, before.chunks, old_chunk)
  require after.chunks.discarded(chunk, max(offset - base, 0), to, extent, before.chunks, old_chunk)

  claim after.has_discarded(start, offset, end, index + 1)

  unfold before.has_discarded(start, offset, end, next)
  chunk_is_sound(before, volume, index)
  prove after.fits(volume, index)
  chunk_changed(before, after, volume, index)
  prove before.keeps(volume, index, start)
  prove after.is_discarded(volume, index, start, offset - base, end - base)
  prove every id: VolumeId, other: Int {
    if not (id == volume
        and offset / start.chunk_size() <= other <= index
        and start.entries.has(other)) {
      after.keeps(id, other, start)
    }
  } by {
    prove before.keeps(id, other, start)
    prove after.keeps(id, other, before)
  }

  prove every other: Int {
    if offset / start.chunk_size() <= other < index and start.entries.has(other) {
      after.is_discarded(
        volume,
        other,
        start,
        offset - other * start.chunk_size(),
        end - other * start.chunk_size(),
      )
    }
  } by {
    prove other < next by { prove other < next or before.keeps(volume, other, start) }
    prove before.is_discarded(
      volume,
      other,
      start,
      offset - other * start.chunk_size(),
      end - other * start.chunk_size(),
    )
    prove after.keeps(volume, other, before)
  }
}

// The open volume's chunks below `next` that a write owned have been assigned.
spec fn State.has_served(self, start: State, slot: Slot, next: Int) -> Bool {
  opaque

  @follows(start)
    and @chunks.numbers.touched <= max(start.chunks.numbers.touched, @chunks.numbers.in_use())
    and @chunks.backlog.tickets_given == start.chunks.backlog.tickets_given
    and every volume: VolumeId, index: Int {
      if @open == volume and index < next and start.chunk(volume, index).owner() == slot {
        @chunk(volume, index).number() is not none and @keeps_bytes(volume, index, start)
      } else {
        @keeps(volume, index, start)
      }
    }
}

proof fn serving_is_ready(
  start: State,
  now: State,
  volume: VolumeId,
  slot: Slot,
  next: Int,
  index: Int,
) {
  require now.has_served(start, slot, next), start.open == volume, 0 <= index <= Int.max_value()
  require every other in next..index { now.chunk(volume, other).owner() != slot }
  claim now.chunks.is_sound() and now.chunks.holds(now.chunk(volume, index))
  claim every other: Int {
    if now.chunks.backlog.owner(volume, other) == slot { index <= other }
  }

  line_matches_entries(now)
}

proof fn serving_goes_on(
  start: State,
  before: State,
  after: State,
  volume: VolumeId,
  slot: Slot,
  next: Int,
  index: Int,
) {
  spec (old_chunk, chunk) = (before.chunk(volume, index), after.chunk(volume, index))

  require before.has_served(start, slot, next),
    start.open == volume,
    old_chunk.owner() == slot,
    0 <= next <= index <= Int.max_value()
  require every other in next..index { before.chunk(volume, other).owner() != slot }
  require after.open == volume,
    identical(after.volumes, before.volumes),
    identical(after.entries, before.with_entry(index, chunk.entry).entries)
  require after.chunks.changed_only(chunk, before.chunks, old_chunk), chunk.number() is not none
  require after.chunks.keeps_bytes(chunk, before.chunks, old_chunk)
  require after.chunks.backlog.tickets_given == before.chunks.backlog.tickets_given

  claim after.has_served(start, slot, index + 1)

  unfold before.has_served(start, slot, next)
  chunk_is_sound(before, volume, index)
  prove after.fits(volume, index)
  chunk_changed(before, after, volume, index)
  prove before.keeps(volume, index, start)
  bytes_are_kept(start, before, after, volume, index)
  prove every id: VolumeId, other: Int {
    if id == volume and other < index and start.chunk(id, other).owner() == slot {
      after.chunk(id, other).number() is not none and after.keeps_bytes(id, other, start)
    }
  } by {
    prove other < next
    bytes_are_kept(start, before, after, id, other)
  }

  prove every id: VolumeId, other: Int {
    if not (id == volume and other <= index and start.chunk(id, other).owner() == slot) {
      after.keeps(id, other, start)
    }
  } by {
    prove before.keeps(id, other, start)
    prove after.keeps(id, other, before)
  }
}

proof fn bytes_are_kept(first: State, second: State, third: State, volume: VolumeId, index: Int) {
  require second.keeps_bytes(volume, index, first), third.keeps_bytes(volume, index, second)
  require second.chunk_size() == first.chunk_size()
  claim third.keeps_bytes(volume, index, first)
}

spec fn is_owned(entry: Entry?, slot: Slot) -> Bool {
  entry is some(found) and found.is_waiting and found.number == slot
}

// Some of the chunks that a write owned have been assigned, and nothing else has changed.
spec fn State.has_served_some(self, start: State, slot: Slot) -> Bool {
  opaque

  @follows(start)
    and @chunks.numbers.touched <= max(start.chunks.numbers.touched, @chunks.numbers.in_use())
    and @chunks.backlog.tickets_given == start.chunks.backlog.tickets_given
    and every volume: VolumeId, index: Int {
      @keeps(volume, index, start)
        or (@open == volume
          and start.chunk(volume, index).owner() == slot
          and @chunk(volume, index).number() is not none
          and @keeps_bytes(volume, index, start))
    }
}

proof fn serving_ends(start: State, now: State, slot: Slot, next: Int) {
  require now.has_served(start, slot, next)
  claim now.has_served_some(start, slot)
}

proof fn discard_wants_nothing(start: State, now: State, offset: Int, end: Int, next: Int) {
  require now.has_discarded(start, offset, end, next)
  claim every volume: VolumeId, index: Int {
    if start.chunk(volume, index).owner() is none { now.chunk(volume, index).owner() is none }
  }
}

proof fn discard_skips(start: State, now: State, offset: Int, end: Int, next: Int, later: Int) {
  require now.has_discarded(start, offset, end, next), next <= later, start.open is not none
  require every index in next..later { not now.entries.has(index) }
  claim now.has_discarded(start, offset, end, later)
}

// One of the open volume's chunks, which is assigned, has been written to.
spec fn State.has_overwritten(self, start: State, index: Int, offset: Int, data: [u8]) -> Bool {
  @follows(start)
    and identical(@chunks.backlog, start.chunks.backlog)
    and identical(@chunks.numbers, start.chunks.numbers)
    and every volume: VolumeId, other: Int {
      if @open == volume and other == index {
        chunk = @chunk(volume, index)
        old_chunk = start.chunk(volume, index)
        chunk.number() is not none
          and chunk.number() == old_chunk.number()
          and @chunks.wrote(chunk, offset, data, start.chunks, old_chunk)
      } else {
        @keeps(volume, other, start)
      }
    }
}

proof fn overwritten(before: State, after: State, index: Int, offset: Int, data: [u8]) {
  spec volume = before.open else VolumeId(0)
  spec (old_chunk, chunk) = (before.chunk(volume, index), after.chunk(volume, index))

  require before.is_sound(),
    before.open == volume,
    after.open == volume,
    identical(after.volumes, before.volumes)
  require 0 <= index <= Int.max_value(),
    identical(after.entries, before.with_entry(index, chunk.entry).entries)
  require chunk.number() is not none, chunk.number() == old_chunk.number()
  require after.chunks.overwrote(chunk, offset, data, before.chunks, old_chunk)
  require index * before.chunk_size() + offset + data.size <= before.size(volume)

  claim after.has_overwritten(before, index, offset, data)

  chunk_is_sound(before, volume, index)
  chunk_changed(before, after, volume, index)
}
