// The steps behind the pool's calls. They find a volume, hand it the request, and then bring the
// ledger up to date.

part of thinpool

inline fn Pool.volume(self, volume: VolumeId) -> read Volume fails Problem {
  @volumes.value_at(@position_of(volume))
}

// A volume's position starts out as its id, unless some were deleted before it, so that's tried
// before the id is hashed.
inline fn Pool.position_of(self, volume: VolumeId) -> Int fails Problem {
  claim succeeds == @volumes.has(volume)
  claim if succeeds {
    0 <= result < @volumes.size and @volumes.key_at(result) == volume
  }

  guess = Int(volume)
  if 0 <= guess < @volumes.size and @volumes.key_at(guess) == volume { return guess }
  @volumes.position(volume) else fail :no_such_volume
}

// `most` is how many chunks the volume could ever use.
fn reserve(edit ledger: Ledger, volume: VolumeId, chunks: Int, most: Int) fails Problem {
  if chunks < 0 { fail :negative_size }
  if chunks > most { fail :reservation_exceeds_volume }
  if chunks > ledger.capacity or not ledger.reserve(volume, chunks) { fail :no_room_to_reserve }
}

// Frees a volume's tree, which is empty, and its reservation.
fn Pool.remove_volume(edit self, volume: VolumeId) {
  spec was = old self

  proved require @volumes.has(volume) and every index: Int { not @has_chunk(volume, index) }
  proved require not @clones.is_in_use(volume)
  claim not @volumes.has(volume) and @keeps_places(was) and @keeps_others(volume, was)
  claim @ledger.changed_only(volume, was.ledger)

  prove every index: Int { not @volumes[volume].map.entries().has(index) } by {
    prove not @has_chunk(volume, index)
  }

  proof {
    tree_is_sound(@maps, @volumes, volume)
    none_is_assigned(@volumes[volume].map.entries())
  }

  @maps.remove_map(@volumes[volume].map)
  @volumes.swap_remove(volume)
  @ledger.close(volume)
  @clones.remove(volume)
  proof {
    tree_is_removed(was.maps, was.volumes, @maps, @volumes, volume)
    volume_comes_or_goes(@chunks, was.volumes, @volumes, volume)
  }
}

// Does a write that's inside one chunk, if that's assigned. It's by far the commonest kind.
inline fn Pool.overwrite(edit self, position: Int, index: Int, start: Int, data: [u8]) -> Bool {
  spec volume = (old @volumes).key_at(position)

  proved require 0 <= position < @volumes.size
    and 0 <= index
    and 0 <= start
    and 0 < data.size <= @chunk_size - start
  proved require index * @chunk_size + start + data.size <= @volumes[volume].size
  claim @keeps_volumes(old self) and identical(@ledger, old @ledger)
  claim if result {
    offset = index * @chunk_size + start
    @wrote(volume, offset, data, old self) and @placed(volume, offset, data.size, :done, old self)
  } else {
    @keeps_chunks(old self)
  }

  spec before = @opened(volume)
  proof volume_opens(self, volume)
  edit target = @volumes.value_at(position)
  is_done = target.overwrite(edit @maps, edit @chunks, index, start, data, proof_only(before))
  proof volume_closes(old self, volume, target, @maps, @chunks, @volumes)
  proof overwrite_ends(
    old self,
    self,
    before.with_volume(@chunks, @volumes[volume]),
    volume,
    index,
    start,
    data,
    is_done,
  )
  is_done
}

// Does any write that's inside its volume and isn't empty.
fn Pool.write_chunks(edit self, volume: VolumeId, offset: Int, data: [u8]) -> WriteStatus {
  proved require @volumes.has(volume)
    and 0 <= offset
    and 0 < data.size <= @volumes[volume].size - offset
  proved require not @is_image(volume)
  claim @keeps_volumes(old self) and @keeps_reservations(old self)
  claim @wrote(volume, offset, data, old self)
    and @placed(volume, offset, data.size, result, old self)
  claim @ledger.changed_only(volume, old @ledger)
  claim if (old self).is_settled() { @is_settled() }
  claim if (old self).is_settled()
      and (offset + data.size - 1) / @chunk_size - offset / @chunk_size
        < (old @ledger).room_for(volume) {
    result is :done
  }

  spec start = @opened(volume)
  proof volume_opens(self, volume)
  var request = Request.new(volume, offset, @ledger.room_for(volume))
  edit target = @volumes[volume]
  target.write(edit @maps, edit @chunks, edit request, data, proof_only(start))
  proof {
    volume_closes(old self, volume, target, @maps, @chunks, @volumes)
  }

  if request.assigned > 0 { @ledger.charge(volume, request.assigned) }
  proof write_ends(old self, self, start.with_volume(@chunks, @volumes[volume]), request, data)
  if request.waiter is some(slot) { :waiting(@chunks.backlog.ticket(slot)) } else { :done }
}

// Does any discard that's inside its volume and isn't empty. Returns how many chunks that freed,
// which the caller has to offer to the backlog.
fn Pool.discard_chunks(
  edit self,
  volume: VolumeId,
  offset: Int,
  length: Int,
  outcome: Outcome,
) -> Int {
  proved require @volumes.has(volume)
    and 0 <= offset
    and 0 < length <= @volumes[volume].size - offset
  claim @keeps_volumes(old self)
  claim @discarded(volume, offset, length, old self) and @keeps_places(old self)
  claim if result == 0 {
    identical(@ledger, old @ledger)
  } else {
    @ledger.changed_only(volume, old @ledger)
  }

  claim @keeps_reservations(old self)
  claim @keeps_others(volume, old self)
  claim if length == (old @volumes)[volume].size {
    every index: Int { not @has_chunk(volume, index) }
  }

  spec start = @opened(volume)
  proof volume_opens(self, volume)
  edit target = @volumes[volume]
  freed =
    target.discard(edit @maps, edit @chunks, volume, offset, length, outcome, proof_only(start))
  proof {
    unfold start.with_volume(@chunks, target)
      .has_discarded(start, offset, offset + length, (offset + length - 1) / @chunk_size + 1)
    discard_wants_nothing(
      start,
      start.with_volume(@chunks, target),
      offset,
      offset + length,
      (offset + length - 1) / @chunk_size + 1,
    )
    volume_closes(old self, volume, target, @maps, @chunks, @volumes)
  }

  if freed > 0 { @ledger.refund(volume, freed) }
  proof discard_ends(
    old self,
    self,
    start.with_volume(@chunks, @volumes[volume]),
    volume,
    offset,
    length,
  )
  freed
}
