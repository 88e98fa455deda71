// From what a visit of a volume's chunks did, to what the pool's calls claim.

part of thinpool

// `now` is this pool, with one volume still open.
spec fn Pool.closes(self, now: State) -> Bool {
  identical(now.chunks, @chunks) and every volume: VolumeId, index: Int {
    identical(@state().chunk(volume, index), now.chunk(volume, index))
  }
}

// A chunk that a volume neither has nor wants is all zeros, and nothing waits for it.
pub proof fn absent_is_empty(pool: Pool) {
  claim every volume: VolumeId, index: Int, at: Int {
    if not pool.has_chunk(volume, index) and 0 <= at < pool.chunk_size {
      pool.byte(volume, index, at) == 0 and not pool.is_discarded(volume, index, at)
    }
  }

  claim every ticket: Ticket, volume: VolumeId, index: Int {
    pool.is_wanted(volume, index) or not pool.chunks.backlog.waits_for(ticket, volume, index)
  }

  line_matches_entries(pool.state())
}

proof fn chunk_is_visible(pool: Pool, volume: VolumeId, index: Int) {
  spec contents = pool.volumes[volume].map.assigned(index)?.contents else blank

  require pool.volumes.has(volume), 0 <= index <= Int.max_value()

  claim every offset: Int {
    at = offset - index * pool.chunk_size
    if 0 <= at < pool.chunk_size {
      offset / pool.chunk_size == index
        and pool.stored_byte(volume, offset) == pool.chunks.store.byte(contents, at)
    }
  } by {
    prove offset / pool.chunk_size == index
  }

  chunk_is_sound(pool.state(), volume, index)
}

// A chunk that a range doesn't reach has none of its bytes.
proof fn out_of_reach(pool: Pool, offset: Int, length: Int) {
  require offset >= 0
  claim every index: Int {
    pool.reaches(offset, length, index)
      == (length > 0
        and index * pool.chunk_size < offset + length
        and offset < index * pool.chunk_size + pool.chunk_size)
  }
}

proof fn overwrite_ends(
  was: Pool,
  pool: Pool,
  now: State,
  volume: VolumeId,
  index: Int,
  start: Int,
  data: [u8],
  is_done: Bool,
) {
  spec offset = index * was.chunk_size + start

  require was.volumes.has(volume), pool.closes(now), pool.chunk_size == was.chunk_size
  require 0 <= index <= Int.max_value(), 0 <= start, 0 < data.size <= was.chunk_size - start
  require if is_done {
    now.has_overwritten(was.opened(volume), index, start, data)
  } else {
    identical(now, was.opened(volume))
  }

  claim if is_done {
    pool.wrote(volume, offset, data, was) and pool.placed(volume, offset, data.size, :done, was)
  } else {
    pool.keeps_chunks(was)
  }

  volume_opens(was, volume)
  prove offset / was.chunk_size == index and (offset + data.size - 1) / was.chunk_size == index
  out_of_reach(was, offset, data.size)
  if is_done {
    prove every id: VolumeId, other: Int { pool.keeps_place(id, other, was) }
    prove every id: VolumeId, other: Int {
      (id == volume and other == index) or pool.keeps_bytes(id, other, was)
    }

    prove pool.placed(volume, offset, data.size, :done, was)
    prove pool.wrote(volume, offset, data, was)
  }
}

proof fn write_ends(was: Pool, pool: Pool, now: State, request: Request, data: [u8]) {
  spec (volume, offset) = (request.volume, request.offset)
  spec start = was.opened(volume)
  spec last = (offset + data.size - 1) / was.chunk_size

  require was.has_range(volume, offset, data.size),
    data.size > 0,
    pool.closes(now),
    pool.chunk_size == was.chunk_size
  require now.has_written(start, request, data, last + 1)

  claim pool.wrote(volume, offset, data, was)
  claim if request.waiter is some(slot) {
    pool.placed(volume, offset, data.size, :waiting(pool.chunks.backlog.ticket(slot)), was)
  } else {
    pool.placed(volume, offset, data.size, :done, was)
  }

  claim every id: VolumeId, index: Int {
    if pool.is_wanted(id, index) and not was.is_wanted(id, index) {
      id == volume and request.assigned == request.room
    }
  }

  volume_opens(was, volume)
  absent_is_empty(was)
  out_of_reach(was, offset, data.size)
  unfold now.has_written(start, request, data, last + 1)
  prove every id: VolumeId, index: Int {
    if id == volume and was.reaches(offset, data.size, index) {
      pool.joined(id, index, was)
    } else {
      pool.keeps_place(id, index, was)
    }
  }
}

proof fn discard_ends(
  was: Pool,
  pool: Pool,
  now: State,
  volume: VolumeId,
  offset: Int,
  length: Int,
) {
  spec start = was.opened(volume)
  spec next = (offset + length - 1) / was.chunk_size + 1

  require was.has_range(volume, offset, length),
    length > 0,
    pool.closes(now),
    pool.chunk_size == was.chunk_size
  require now.has_discarded(start, offset, offset + length, next)

  claim pool.discarded(volume, offset, length, was) and pool.keeps_places(was)

  volume_opens(was, volume)
  absent_is_empty(was)
  absent_is_empty(pool)
  out_of_reach(was, offset, length)
  unfold now.has_discarded(start, offset, offset + length, next)
  prove pool.keeps_places(was)
  prove every id: VolumeId, index: Int {
    pool.has_chunk(id, index)
      == (was.has_chunk(id, index)
        and not (id == volume and was.is_emptied(volume, offset, length, index)))
  }
}

// Every chunk that's left has kept its place.
spec fn Pool.keeps_places(self, before: Pool) -> Bool {
  @last_ticket() == before.last_ticket() and every volume: VolumeId, index: Int {
    if @has_chunk(volume, index) { @keeps_place(volume, index, before) }
  }
}

// Only the chunks that one write owns have been served.
spec fn Pool.served_turn(self, turn: Turn, before: Pool) -> Bool {
  @only_served(before) and every volume: VolumeId, index: Int {
    if @served(volume, index, before) {
      volume == turn.volume
        and before.place(volume, index) == before.chunks.backlog.number(turn.slot)
    }
  }
}

proof fn serve_ends(was: Pool, pool: Pool, now: State, turn: Turn) {
  require was.volumes.has(turn.volume), pool.closes(now), pool.keeps_volumes(was)
  require now.has_served_some(was.opened(turn.volume), turn.slot),
    identical(pool.clones, was.clones)
  claim pool.served_turn(turn, was)

  volume_opens(was, turn.volume)
  line_matches_entries(was.state())
  unfold now.has_served_some(was.opened(turn.volume), turn.slot)
}

proof fn serving_adds_up(first: Pool, second: Pool, third: Pool) {
  require second.only_served(first), third.only_served(second)
  claim third.only_served(first)
}

// Serving the first write of a line keeps the order, if one volume's stays within its reservation.
proof fn turn_is_in_order(was: Pool, before: Pool, pool: Pool, turn: Turn, only: VolumeId?) {
  require before.only_served(was), before.served_in_order(was, only), pool.served_turn(turn, before)
  require only is none
    or (only == turn.volume and pool.used(turn.volume) <= pool.reserved(turn.volume))
  require every volume: VolumeId, index: Int {
    if only is none or only == volume { before.chunks.backlog.is_ahead(turn.slot, volume, index) }
  }

  claim pool.served_in_order(was, only)

  line_matches_entries(before.state())
}

// The volumes that wait have spent their reservations, except perhaps `freer`.
spec fn Pool.waits_for_shared_space(self, freer: VolumeId?) -> Bool {
  every volume: VolumeId, index: Int {
    if @is_wanted(volume, index) and freer != volume { @used(volume) >= @reserved(volume) }
  }
}

spec fn Pool.has_no_shared_space_to_give(self) -> Bool {
  @ledger.shared == 0 or every volume: VolumeId, index: Int { not @is_wanted(volume, index) }
}

// Serving has taken space and given none back.
spec fn Pool.only_charged(self, before: Pool) -> Bool {
  @keeps_reservations(before)
    and @ledger.capacity == before.ledger.capacity
    and @ledger.shared <= before.ledger.shared
    and every volume: VolumeId { @used(volume) >= before.used(volume) }
}

proof fn order_is_kept(was: Pool, middle: Pool, pool: Pool, freer: VolumeId?) {
  require middle.keeps_places(was), pool.only_served(middle), pool.served_in_order(middle, freer)
  claim pool.served_in_order(was, freer) and pool.keeps_or_serves(was)
}
