// The terms that the pool's claims use. A byte's position is its chunk's index in the volume, and
// how far into that chunk it is.

part of thinpool

// Whether a volume exists, and a range is inside it.
pub spec fn Pool.has_range(self, volume: VolumeId, offset: Int, length: Int) -> Bool {
  @volumes.get(volume) is some(found)
    and 0 <= offset
    and 0 <= length
    and offset + length <= found.size
}

pub spec fn Pool.size_of(self, volume: VolumeId) -> Int { size_in(@volumes, volume) }

// Whether an id is one that the pool has gone past, and that no volume has.
pub spec fn Pool.has_deleted(self, volume: VolumeId) -> Bool {
  Int(volume) < @volumes_created and not @has_range(volume, 0, 0)
}

pub spec fn Pool.is_image(self, volume: VolumeId) -> Bool { @volumes.get(volume)?.kind == :image }

// The image that a volume is a clone of.
pub spec fn Pool.image_of(self, volume: VolumeId) -> VolumeId? { @clones.image_of(volume) }

pub spec fn Pool.has_byte(self, volume: VolumeId, index: Int, at: Int) -> Bool {
  0 <= at < @chunk_size and @has_range(volume, index * @chunk_size + at, 1)
}

// Whether a range has any byte of a chunk.
pub spec fn Pool.reaches(self, offset: Int, length: Int, index: Int) -> Bool {
  length > 0 and offset / @chunk_size <= index <= (offset + length - 1) / @chunk_size
}

// The device's chunk that a volume has at an index.
pub spec fn Pool.number(self, volume: VolumeId, index: Int) -> u32? {
  @state().chunk(volume, index).number()
}

// Whether a chunk has been written to, and is waiting for space.
pub spec fn Pool.is_wanted(self, volume: VolumeId, index: Int) -> Bool {
  @state().chunk(volume, index).owner() is not none
}

pub spec fn Pool.has_chunk(self, volume: VolumeId, index: Int) -> Bool {
  @number(volume, index) is not none or @is_wanted(volume, index)
}

// A wanted chunk's place in line, which is the ticket of the first write that wanted it.
pub spec fn Pool.place(self, volume: VolumeId, index: Int) -> Int {
  @chunks.backlog.place(volume, index)
}

pub spec fn Pool.waits_for(self, ticket: Ticket, volume: VolumeId, index: Int) -> Bool {
  @is_wanted(volume, index) and @chunks.backlog.waits_for(ticket, volume, index)
}

pub spec fn Pool.last_ticket(self) -> Int { @chunks.backlog.tickets_given }

// All that take_finished has returned so far.
pub spec fn Pool.reported(self) -> [Finished] { @chunks.backlog.reported }

// What a byte of a volume's own holds, or will hold once its chunk is assigned.
pub spec fn Pool.byte(self, volume: VolumeId, index: Int, at: Int) -> u8 {
  @chunks.byte(@state().chunk(volume, index), at)
}

// What a volume holds at an offset, counting the writes that still wait.
pub spec fn Pool.content(self, volume: VolumeId, offset: Int) -> u8 {
  index = offset / @chunk_size
  if not @clones.has_changed(volume, offset) and @image_byte(volume, offset) is some(byte) {
    byte
  } else {
    @byte(volume, index, offset - index * @chunk_size)
  }
}

// What a read gives for the byte at an offset. In a clone, a discard hides the image at once, and a
// write does once it has a chunk.
pub spec fn Pool.visible_byte(self, volume: VolumeId, offset: Int) -> u8 {
  is_hidden = if @number(volume, offset / @chunk_size) is none {
    @clones.has_discarded(volume, offset)
  } else {
    @clones.has_changed(volume, offset)
  }

  if not is_hidden and @image_byte(volume, offset) is some(byte) {
    byte
  } else {
    @stored_byte(volume, offset)
  }
}

// The device's chunk that a clone's image has for an offset.
pub spec fn Pool.image_chunk(self, volume: VolumeId, offset: Int) -> u32? {
  image = try @image_of(volume)
  if @has_range(image, offset, 1) { @number(image, offset / @chunk_size) } else { none }
}

pub spec fn Pool.image_byte(self, volume: VolumeId, offset: Int) -> u8? {
  image = try @image_of(volume)
  if @image_chunk(volume, offset) is none { none } else { @stored_byte(image, offset) }
}

// What a volume's own assigned chunks have at an offset.
pub spec fn Pool.stored_byte(self, volume: VolumeId, offset: Int) -> u8 {
  index = offset / @chunk_size
  if @number(volume, index) is none {
    0
  } else {
    @byte(volume, index, offset - index * @chunk_size)
  }
}

// Whether a byte of a chunk that the volume has, or wants, has been discarded and not written
// since.
pub spec fn Pool.is_discarded(self, volume: VolumeId, index: Int, at: Int) -> Bool {
  @chunks.is_discarded(@state().chunk(volume, index), at)
}

// How many chunks a volume has, and how many it has reserved.
pub spec fn Pool.used(self, volume: VolumeId) -> Int { @ledger.account(volume).used }

pub spec fn Pool.reserved(self, volume: VolumeId) -> Int { @ledger.account(volume).reserved }

// A reservation can be no more than its volume could use, and what it adds has to be unreserved.
pub spec fn Pool.may_reserve(self, volume: VolumeId, size: Int, chunks: Int) -> Bool {
  0 <= chunks
    and (chunks - 1) * @chunk_size < size
    and chunks <= max(@reserved(volume), @used(volume)) + @ledger.shared
}

// A volume has to be large enough for its image, and to use all of its reservation.
pub spec fn Pool.may_have_size(self, volume: VolumeId, size: Int) -> Bool {
  size >= 0
    and (@image_of(volume) is not some(image) or @size_of(image) <= size)
    and (@reserved(volume) - 1) * @chunk_size < size
}

// One volume has this size. Otherwise the same volumes exist, with the same sizes, kinds and
// images.
pub spec fn Pool.has_size(self, volume: VolumeId, size: Int, before: Pool) -> Bool {
  @chunk_size == before.chunk_size
    and @volumes.get(volume)?.size == size
    and @volumes.get(volume)?.kind == before.volumes.get(volume)?.kind
    and @image_of(volume) == before.image_of(volume)
    and every id: VolumeId { id == volume or @keeps_shape(id, before) }
}

// The same volumes exist, with the same sizes, kinds and images.
pub spec fn Pool.keeps_volumes(self, before: Pool) -> Bool {
  @chunk_size == before.chunk_size and every id: VolumeId { @keeps_shape(id, before) }
}

pub spec fn Pool.keeps_shape(self, id: VolumeId, before: Pool) -> Bool {
  @volumes.get(id)?.size == before.volumes.get(id)?.size
    and @volumes.get(id)?.kind == before.volumes.get(id)?.kind
    and @image_of(id) == before.image_of(id)
}

pub spec fn Pool.keeps_volume(self, id: VolumeId, before: Pool) -> Bool {
  @keeps_shape(id, before)
    and @clones.keeps(id, before.clones)
    and @reserved(id) == before.reserved(id)
}

pub spec fn Pool.keeps_reservations(self, before: Pool) -> Bool {
  every id: VolumeId { @reserved(id) == before.reserved(id) }
}

pub spec fn Pool.keeps_bytes(self, volume: VolumeId, index: Int, before: Pool) -> Bool {
  every at in 0..before.chunk_size {
    @byte(volume, index, at) == before.byte(volume, index, at)
      and @is_discarded(volume, index, at) == before.is_discarded(volume, index, at)
  }
}

// A chunk has the same number, or the same place in line with the same writes waiting for it.
pub spec fn Pool.keeps_place(self, volume: VolumeId, index: Int, before: Pool) -> Bool {
  @number(volume, index) == before.number(volume, index)
    and @is_wanted(volume, index) == before.is_wanted(volume, index)
    and if @is_wanted(volume, index) {
      @place(volume, index) == before.place(volume, index) and every ticket: Ticket {
        @waits_for(ticket, volume, index) == before.waits_for(ticket, volume, index)
      }
    }
}

pub spec fn Pool.keeps_chunks(self, before: Pool) -> Bool {
  @last_ticket() == before.last_ticket() and every volume: VolumeId, index: Int {
    @keeps_bytes(volume, index, before) and @keeps_place(volume, index, before)
  }
}

// Every volume but this one has the same size, reservation, chunks and bytes.
pub spec fn Pool.keeps_others(self, volume: VolumeId, before: Pool) -> Bool {
  @chunk_size == before.chunk_size
    and (every id: VolumeId { id == volume or @keeps_volume(id, before) })
    and every id: VolumeId, index: Int {
      id == volume
        or (@has_chunk(id, index) == before.has_chunk(id, index)
          and @keeps_bytes(id, index, before))
    }
}

// A chunk that was wanted has been assigned.
pub spec fn Pool.served(self, volume: VolumeId, index: Int, before: Pool) -> Bool {
  before.is_wanted(volume, index) and @number(volume, index) is not none
}

// The data is in the volume at the offset, where it's no longer discarded. No other byte of any
// volume has changed.
pub spec fn Pool.wrote(self, volume: VolumeId, offset: Int, data: [u8], before: Pool) -> Bool {
  every id: VolumeId, index: Int, at: Int {
    position = index * before.chunk_size + at - offset
    if 0 <= at < before.chunk_size {
      if id == volume and 0 <= position < data.size {
        @byte(id, index, at) == data[position] and not @is_discarded(id, index, at)
      } else {
        @byte(id, index, at) == before.byte(id, index, at)
          and @is_discarded(id, index, at) == before.is_discarded(id, index, at)
      }
    }
  }
}

// Wherever an image has a chunk, its clones' records have gained this write or discard, and no
// more.
pub spec fn Pool.recorded(
  self,
  volume: VolumeId,
  offset: Int,
  length: Int,
  is_discard: Bool,
  before: Pool,
) -> Bool {
  every id: VolumeId, at: Int {
    is_new = id == volume and offset <= at < offset + length
    if before.image_chunk(id, at) is not none {
      @clones.has_changed(id, at) == (before.clones.has_changed(id, at) or is_new)
        and @clones.has_discarded(id, at)
          == (before.clones.has_discarded(id, at) or (is_new and is_discard))
    }
  }
}

// Wherever an image has a chunk, its clones' records of writes and discards are unchanged.
pub spec fn Pool.keeps_records(self, before: Pool) -> Bool {
  every id: VolumeId, at: Int {
    if before.image_chunk(id, at) is not none {
      @clones.has_changed(id, at) == before.clones.has_changed(id, at)
        and @clones.has_discarded(id, at) == before.clones.has_discarded(id, at)
    }
  }
}

// Each chunk that a write reaches is assigned or wanted. It's done if none is wanted, and otherwise
// it has the next ticket, and waits for those. No chunk has lost its number or its place in line.
pub spec fn Pool.placed(
  self,
  volume: VolumeId,
  offset: Int,
  length: Int,
  status: WriteStatus,
  before: Pool,
) -> Bool {
  (status is :done) == (every index: Int {
    not (before.reaches(offset, length, index) and @is_wanted(volume, index))
  })
    and @last_ticket() == before.last_ticket() + Int(status is not :done)
    and (status is not :waiting(ticket) or Int(ticket) == @last_ticket())
    and every id: VolumeId, index: Int {
      if id == volume and before.reaches(offset, length, index) {
        @joined(id, index, before)
      } else {
        @keeps_place(id, index, before)
      }
    }
}

spec fn Pool.joined(self, volume: VolumeId, index: Int, before: Pool) -> Bool {
  next = before.last_ticket() + 1
  @has_chunk(volume, index)
    and (not before.has_chunk(volume, index)
      or @number(volume, index) == before.number(volume, index))
    and if @is_wanted(volume, index) {
      @place(volume, index)
          == (if before.is_wanted(volume, index) { before.place(volume, index) } else { next })
        and every ticket: Ticket {
          @waits_for(ticket, volume, index)
            == (Int(ticket) == next or before.waits_for(ticket, volume, index))
        }
    }
}

// A range is zeros and discarded, and no other byte of any volume has changed. A volume has lost a
// chunk exactly if that left every byte of it discarded.
pub spec fn Pool.discarded(self, volume: VolumeId, offset: Int, length: Int, before: Pool) -> Bool {
  (every id: VolumeId, index: Int, at: Int {
    is_in_range = id == volume and 0 <= index * before.chunk_size + at - offset < length
    if before.has_byte(id, index, at) {
      @byte(id, index, at) == (if is_in_range { 0 } else { before.byte(id, index, at) })
        and @is_discarded(id, index, at)
          == (@has_chunk(id, index) and (is_in_range or before.is_discarded(id, index, at)))
    }
  })
    and every id: VolumeId, index: Int {
      @has_chunk(id, index)
        == (before.has_chunk(id, index)
          and not (id == volume and before.is_emptied(volume, offset, length, index)))
    }
}

// Each byte that a volume has kept is as it was, and any that it has gained is a zero that isn't
// discarded. It has lost just the chunks that a discard of all that's past its new end would take.
pub spec fn Pool.resized(self, volume: VolumeId, before: Pool) -> Bool {
  size = @size_of(volume)
  (every id: VolumeId, index: Int, at: Int {
    is_kept = before.has_byte(id, index, at)
    if @has_byte(id, index, at) {
      @byte(id, index, at) == (if is_kept { before.byte(id, index, at) } else { 0 })
        and @is_discarded(id, index, at)
          == (is_kept and @has_chunk(id, index) and before.is_discarded(id, index, at))
    }
  })
    and every id: VolumeId, index: Int {
      @has_chunk(id, index)
        == (before.has_chunk(id, index)
          and not (id == volume
            and before.is_emptied(volume, size, before.size_of(volume) - size, index)))
    }
}

// Whether a discard reaches a chunk, and has every byte of it that isn't discarded already.
pub spec fn Pool.is_emptied(self, volume: VolumeId, offset: Int, length: Int, index: Int) -> Bool {
  @reaches(offset, length, index) and every at: Int {
    if @has_byte(volume, index, at) {
      0 <= index * @chunk_size + at - offset < length or @is_discarded(volume, index, at)
    }
  }
}

// Every chunk that's left has kept its place, or was wanted and has been assigned.
pub spec fn Pool.keeps_or_serves(self, before: Pool) -> Bool {
  @last_ticket() == before.last_ticket() and every volume: VolumeId, index: Int {
    if @has_chunk(volume, index) {
      @keeps_place(volume, index, before) or @served(volume, index, before)
    }
  }
}

// Some wanted chunks may have been assigned, and that's all.
pub spec fn Pool.only_served(self, before: Pool) -> Bool {
  @keeps_volumes(before) and identical(@clones, before.clones) and @keeps_or_serves_all(before)
}

// No chunk has come or gone, or changed its bytes.
pub spec fn Pool.keeps_or_serves_all(self, before: Pool) -> Bool {
  @keeps_or_serves(before) and every volume: VolumeId, index: Int {
    @keeps_bytes(volume, index, before)
      and @has_chunk(volume, index) == before.has_chunk(volume, index)
  }
}

// No chunk has been served while one that's ahead of it in line still waits. The exception is the
// volume `freer`, which may pass other volumes as long as it stays within its reservation.
pub spec fn Pool.served_in_order(self, before: Pool, freer: VolumeId?) -> Bool {
  every volume: VolumeId, index: Int, other: VolumeId, at: Int {
    if @served(volume, index, before) and @is_wanted(other, at) {
      before.place(volume, index) <= before.place(other, at)
        or (freer == volume and other != volume and @used(volume) <= @reserved(volume))
    }
  }
}

// No chunk is wanted while there's space that its volume may use.
pub spec fn Pool.is_settled(self) -> Bool {
  every volume: VolumeId, index: Int {
    if @is_wanted(volume, index) { @ledger.room_for(volume) == 0 }
  }
}

// Each of the device's chunks has at most one owner.
pub proof fn no_chunk_is_shared(
  pool: Pool,
  volume: VolumeId,
  index: Int,
  other: VolumeId,
  at: Int,
) {
  claim if pool.number(volume, index) is some(number) {
    number < pool.ledger.capacity
      and (pool.number(other, at) != number or (other == volume and at == index))
  }

  unfold pool.state().is_sound()
}
