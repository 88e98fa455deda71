// Takes a request through the chunks of one volume. Each call gets the state that it starts from,
// for its proof alone.

part of thinpool

type Kind = ordinary | image | clone
type Volume { size: Int, map: ChunkMap, discards: Discards, kind: Kind = :ordinary }

// Returns false if the chunk isn't assigned.
inline fn Volume.overwrite(
  edit self,
  edit maps: ChunkMaps,
  edit chunks: Chunks,
  index: Int,
  offset: Int,
  data: [u8],
  start: ProofOnly<State>,
) -> Bool {
  proved require start.is_at(self, maps, chunks) and 0 <= index and 0 <= offset and data.size > 0
  proved require index * start.chunk_size() + offset + data.size <= @size
  claim @is_edit_of(old self, maps, old maps, start.chunk_size())
    and result == ((old @map).assigned(index) is not none)
  claim if result {
    start.with_volume(chunks, self).has_overwritten(start, index, offset, data)
  } else {
    identical(start.with_volume(chunks, self), start)
  }

  is_done = maps.edit_contents(edit @map, index, (edit contents) => {
    chunks.overwrite(edit contents, edit @discards, index, offset, data)
  })

  proof if is_done {
    spec now = start.with_volume(chunks, self)
    spec id = start.open else VolumeId(0)
    spec (old_chunk, chunk) = (start.chunk(id, index), now.chunk(id, index))
    spec entry = Entry {
      is_waiting: false,
      number: chunk.number() else 0,
      contents: chunk.contents(),
    }

    prove identical(chunk, Chunk { volume: id, index, entry, discards: @discards })
    prove identical(old_chunk, Chunk {
      volume: id,
      index,
      entry: Entry { ..entry, contents: old_chunk.contents() },
      discards: old @discards,
    })

    prove chunks.overwrote(chunk, offset, data, start.chunks, old_chunk)
    overwritten(start, now, index, offset, data)
  }

  is_done
}

inline fn Volume.write(
  edit self,
  edit maps: ChunkMaps,
  edit chunks: Chunks,
  edit request: Request,
  data: [u8],
  start: ProofOnly<State>,
) {
  spec was = old request

  proved require start.is_at(self, maps, chunks) and start.open == request.volume
  proved require 0 <= request.offset and 0 < data.size <= @size - request.offset
  proved require request.assigned == 0 and request.waiter is none
  claim @is_edit_of(old self, maps, old maps, start.chunk_size())
  claim request.volume == was.volume and request.offset == was.offset and request.room == was.room
  claim start.with_volume(chunks, self)
    .has_written(start, request, data, (was.offset + data.size - 1) / start.chunk_size() + 1)

  proof write_starts(start, request, data)
  first = unit_index(request.offset, chunks.store.chunk_size)
  last = unit_index(request.offset + data.size - 1, chunks.store.chunk_size)
  maps.fill_range(edit @map, first, last, (index, found) => {
    invariant start.with_volume(chunks, self).has_written(start, request, data, index)
    invariant request.volume == was.volume
      and request.offset == was.offset
      and request.room == was.room

    spec (before, earlier) = (start.with_volume(chunks, self), request)
    prove found == before.entries.get(index)
    proof write_is_ready(start, before, request, data, index)
    entry = chunks.write(edit request, found, edit @discards, index, data)
    spec after = start.with_volume(chunks, self).with_entry(index, entry)
    proof write_goes_on(start, before, after, earlier, request, data, index)
    entry
  })
}

// Returns how many chunks it freed.
inline fn Volume.discard(
  edit self,
  edit maps: ChunkMaps,
  edit chunks: Chunks,
  id: VolumeId,
  offset: Int,
  length: Int,
  outcome: Outcome,
  start: ProofOnly<State>,
) -> Int {
  spec end = offset + length

  proved require start.is_at(self, maps, chunks) and start.open == id and 0 <= offset < end <= @size
  claim @is_edit_of(old self, maps, old maps, start.chunk_size())
  claim start.with_volume(chunks, self)
    .has_discarded(start, offset, end, (end - 1) / start.chunk_size() + 1)
  claim 0 <= result == start.chunks.numbers.in_use() - chunks.numbers.in_use()

  proof discard_starts(start, offset, end)
  chunk_size = chunks.store.chunk_size
  first = unit_index(offset, chunk_size)
  last = unit_index(offset + length - 1, chunk_size)
  var freed = 0
  spec var next = first
  maps.edit_range(edit @map, first, last, (index, edit entry) => {
    invariant start.with_volume(chunks, self).has_discarded(start, offset, end, next)
    invariant first <= next <= min(index, last + 1)
      and every other in next..index { not @map.entries().has(other) }
    invariant 0 <= freed == start.chunks.numbers.in_use() - chunks.numbers.in_use()

    spec before = start.with_volume(chunks, self)
    prove identical(before.chunk(id, index), Chunk {
      volume: id,
      index,
      entry,
      discards: @discards,
    })

    proof discard_is_ready(start, before, id, offset, end, next, index)
    extent = extent_for(@size - index * chunk_size, chunk_size)
    prove extent == start.extent(id, index) and chunks.store.is_extent(extent)
    (from, to) = discarded_part(index, offset, length, @size, chunk_size, extent)

    // These match the lemma's own terms below, which keeps its search short.
    prove from == max(offset - index * start.chunk_size(), 0)
    prove to
      == if end == start.size(id) {
        extent
      } else {
        min(end - index * start.chunk_size(), start.chunk_size())
      }

    is_gone = chunks.discard(id, edit entry, edit @discards, index, from, to, extent, outcome)
    spec after =
      start.with_volume(chunks, self).with_entry(index, if is_gone { none } else { entry })
    prove identical(after.chunk(id, index), Chunk {
      volume: id,
      index,
      entry: if is_gone { none } else { entry },
      discards: @discards,
    })

    prove chunks.changed_only(after.chunk(id, index), before.chunks, before.chunk(id, index))
    prove chunks.discarded(
      after.chunk(id, index),
      from,
      to,
      extent,
      before.chunks,
      before.chunk(id, index),
    )
    proof discard_goes_on(start, before, after, id, offset, end, next, index)
    spec next = index + 1
    if is_gone and not entry.is_waiting { freed += 1 }
    if is_gone { :remove } else { :keep }
  })

  proof discard_skips(start, start.with_volume(chunks, self), offset, end, next, last + 1)
  freed
}

// Assigns up to `room` of the chunks that a write owns, from the lowest up. Returns how many.
inline fn Volume.serve(
  edit self,
  edit maps: ChunkMaps,
  edit chunks: Chunks,
  turn: Turn,
  room: Int,
  start: ProofOnly<State>,
) -> Int {
  proved require start.is_at(self, maps, chunks) and start.open == turn.volume and room > 0
  proved require chunks.backlog.is_turn(turn)
  claim @is_edit_of(old self, maps, old maps, start.chunk_size())
  claim start.with_volume(chunks, self).has_served_some(start, turn.slot)
  claim 0 <= result == chunks.numbers.in_use() - start.chunks.numbers.in_use() and result <= room

  proof { line_matches_entries(start) }

  var assigned = 0
  spec var next = turn.first
  maps.edit_range(edit @map, turn.first, turn.last, (index, edit entry) => {
    invariant start.with_volume(chunks, self).has_served(start, turn.slot, next)
    invariant turn.first <= next <= index
      and every other in next..index { not is_owned(@map.entries().get(other), turn.slot) }
    invariant 0 <= assigned == chunks.numbers.in_use() - start.chunks.numbers.in_use()
      and assigned < room

    spec before = start.with_volume(chunks, self)
    prove entry == before.entries.get(index)
    proof entry_is_kept(before.entries, index)
    if not entry.is_waiting or entry.number != turn.slot { return :keep }

    proof serving_is_ready(start, before, turn.volume, turn.slot, next, index)
    chunks.serve(turn.volume, edit entry, edit @discards, index)
    spec after = start.with_volume(chunks, self).with_entry(index, entry)
    proof serving_goes_on(start, before, after, turn.volume, turn.slot, next, index)
    spec next = index + 1
    assigned += 1
    if assigned == room { :stop } else { :keep }
  })

  proof serving_ends(start, start.with_volume(chunks, self), turn.slot, next)
  assigned
}

fn Volume.check_range(self, offset: Int, length: Int) fails Problem {
  claim succeeds == (0 <= offset and 0 <= length and offset + length <= @size)

  if offset < 0 or length < 0 or offset > @size or length > @size - offset { fail :outside_volume }
}

fn Volume.check_writable(self) fails Problem {
  if @kind == :image { fail :read_only }
}
