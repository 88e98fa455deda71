// What the pool keeps true of all its chunks at once.

part of thinpool

// All the chunks. While a call goes through one volume's tree, that volume is open, and its entries
// and discards are the ones here.
spec data State {
  chunks: Chunks,
  volumes: Map<VolumeId, Volume>,
  open: VolumeId? = none,
  entries: SpecMap<Int, Entry> = SpecMap(),
  discards: Discards = Discards.new(),
}

spec fn Pool.state(self) -> State { State { chunks: @chunks, volumes: @volumes } }

spec fn Pool.opened(self, volume: VolumeId) -> State {
  require @volumes.has(volume)

  State { ..@state(), open: volume }.with_volume(@chunks, @volumes[volume])
}

spec fn assigned_in(volumes: Map<VolumeId, Volume>, id: VolumeId) -> Int {
  if volumes.get(id) is some(volume) { assigned_count(volume.map.entries()) } else { 0 }
}

spec fn size_in(volumes: Map<VolumeId, Volume>, id: VolumeId) -> Int {
  volumes.get(id)?.size else 0
}

spec fn State.with_volume(self, chunks: Chunks, volume: Volume) -> State {
  State { ..self, chunks, entries: volume.map.entries(), discards: volume.discards }
}

// The state once the tree has recorded what a visit did to an entry.
spec fn State.with_entry(self, index: Int, entry: Entry?) -> State {
  require 0 <= index <= Int.max_value()

  State {
    ..self,
    entries: if entry is some(kept) {
      @entries.with_entry(index, kept)
    } else {
      @entries.without(index)
    },
  }
}

spec fn State.chunk(self, volume: VolumeId, index: Int) -> Chunk {
  if @open == volume {
    return Chunk { volume, index, entry: @entries.get(index), discards: @discards }
  }

  found = @volumes.get(volume)
    else return Chunk { volume, index, entry: none, discards: Discards.new() }
  Chunk { volume, index, entry: found.map.entries().get(index), discards: found.discards }
}

spec fn State.size(self, volume: VolumeId) -> Int { size_in(@volumes, volume) }

spec fn State.index_limit(self, volume: VolumeId) -> Int {
  @volumes.get(volume)?.map.index_limit() else 0
}

spec fn State.chunk_size(self) -> Int { @chunks.backlog.chunk_size }

// Every chunk's parts agree, and no two chunks share a number, a page or a table.
spec fn State.is_sound(self) -> Bool {
  opaque

  @chunks.is_sound()
    and (every volume: VolumeId, index: Int {
      @chunks.holds(@chunk(volume, index)) and @fits(volume, index)
    })
    and every volume: VolumeId, index: Int, other: VolumeId, at: Int {
      (volume == other and index == at) or @chunk(volume, index).is_apart(@chunk(other, at))
    }
}

// How much of a chunk is in pages that have any of its volume.
spec fn State.extent(self, volume: VolumeId, index: Int) -> Int {
  min((max(@size(volume) - index * @chunk_size(), 0) + 4095) / 4096 * 4096, @chunk_size())
}

// No waiting write goes past what its volume's tree can hold, though the volume may have shrunk.
// The rest of the volume's last page counts as discarded whenever its last byte does, and nothing
// is done to the pages after that.
spec fn State.fits(self, volume: VolumeId, index: Int) -> Bool {
  chunk = @chunk(volume, index)
  end = @size(volume) - index * @chunk_size()
  @chunks.backlog.reach(volume, index) < @index_limit(volume)
    and @chunks.ends_by(chunk, @extent(volume, index))
    and if 0 < end < @chunk_size() and @chunks.is_discarded(chunk, end - 1) {
      every at in end..@extent(volume, index) { @chunks.is_discarded(chunk, at) }
    }
}

spec fn assigned_count(entries: SpecMap<Int, Entry>) -> Int {
  entries.entry_list().count(each => not each.value.is_waiting)
}

// How many more chunks are assigned than before.
spec fn State.gain(self, before: State) -> Int {
  @chunks.numbers.in_use() - before.chunks.numbers.in_use()
}

// It's a later state of the same call, in which only the open volume's chunks have changed.
spec fn State.follows(self, before: State) -> Bool {
  @is_sound()
    and @open == before.open
    and identical(@volumes, before.volumes)
    and @chunk_size() == before.chunk_size()
    and assigned_count(@entries) == assigned_count(before.entries) + @gain(before)
}

spec fn State.keeps(self, volume: VolumeId, index: Int, before: State) -> Bool {
  @chunk(volume, index).entry == before.chunk(volume, index).entry
    and @chunks.backlog.keeps_turn(volume, index, before.chunks.backlog)
    and @keeps_bytes(volume, index, before)
}

spec fn State.keeps_bytes(self, volume: VolumeId, index: Int, before: State) -> Bool {
  @chunks.keeps_bytes(@chunk(volume, index), before.chunks, before.chunk(volume, index))
}

proof fn chunk_is_sound(state: State, volume: VolumeId, index: Int) {
  require state.is_sound(), 0 <= index <= Int.max_value()
  claim state.chunks.is_sound()
    and state.chunks.holds(state.chunk(volume, index))
    and state.fits(volume, index)
}

proof fn line_matches_entries(state: State) {
  require state.is_sound()
  claim state.chunks.is_sound()
  claim every volume: VolumeId, index: Int {
    state.chunks.backlog.owner(volume, index) == state.chunk(volume, index).owner()
      and state.chunks.backlog.reach(volume, index) < state.index_limit(volume)
  }
}

proof fn count_changes(entries: SpecMap<Int, Entry>, index: Int, entry: Entry?) {
  spec others = assigned_count(entries) - Int(entries.get(index)?.is_waiting == false)

  require 0 <= index <= Int.max_value()

  claim assigned_count(entries.without(index)) == others
  claim if entry is some(new) {
    assigned_count(entries.with_entry(index, new)) == others + Int(not new.is_waiting)
  }
}

proof fn same_entries_count_alike(a: SpecMap<Int, Entry>, b: SpecMap<Int, Entry>) {
  require every index: Int { a.get(index) == b.get(index) }
  claim assigned_count(a) == assigned_count(b)
  decreases a.size()

  if a.keys().first() is some(index) {
    same_entries_count_alike(a.without(index), b.without(index))
  }
}

// A sound change to one chunk leaves the whole sound, and all the others as they were.
proof fn chunk_changed(before: State, after: State, volume: VolumeId, index: Int) {
  spec (old_chunk, chunk) = (before.chunk(volume, index), after.chunk(volume, index))

  require before.is_sound(),
    before.open == volume,
    after.open == volume,
    identical(after.volumes, before.volumes)
  require 0 <= index <= Int.max_value(),
    identical(after.entries, before.with_entry(index, chunk.entry).entries)
  require after.chunks.changed_only(chunk, before.chunks, old_chunk), after.fits(volume, index)

  claim after.follows(before)
  claim every id: VolumeId, other: Int {
    (id == volume and other == index) or after.keeps(id, other, before)
  }

  count_changes(before.entries, index, chunk.entry)
  unfold before.is_sound()
  prove every id: VolumeId, other: Int {
    if id != volume or other != index {
      after.chunks.holds(after.chunk(id, other))
        and after.chunk(id, other).is_apart(chunk)
        and after.keeps(id, other, before)
        and after.fits(id, other)
    }
  } by {
    other_is_kept(
      before.chunks,
      old_chunk,
      after.chunks,
      chunk,
      before.chunk(id, other),
      after.chunk(id, other),
    )
  }
}

// Opening, closing, creating or deleting a volume changes no chunk that has an entry.
proof fn regrouped(before: State, after: State) {
  require before.is_sound(), identical(after.chunks, before.chunks)
  require every volume: VolumeId, index: Int {
    chunk = after.chunk(volume, index)
    old_chunk = before.chunk(volume, index)
    (identical(chunk, old_chunk)
        and after.size(volume) == before.size(volume)
        and after.index_limit(volume) == before.index_limit(volume))
      or (chunk.entry is none
        and old_chunk.entry is none
        and every page: Int, at: Int { not chunk.discards.has(page, at) })
  }

  claim after.is_sound()

  unfold before.is_sound()
  prove every volume: VolumeId, index: Int {
    after.chunks.holds(after.chunk(volume, index)) and after.fits(volume, index)
  } by {
    if every page: Int, at: Int { not after.chunk(volume, index).discards.has(page, at) } {
      new_volume_is_blank(after.chunks.store, after.chunk(volume, index).discards, index)
    }
  }
}

proof fn volume_comes_or_goes(
  chunks: Chunks,
  before: Map<VolumeId, Volume>,
  after: Map<VolumeId, Volume>,
  id: VolumeId,
) {
  require State { chunks, volumes: before }.is_sound()
  require every other: VolumeId {
    other == id or identical(after.get(other), before.get(other))
  }

  require if before.get(id) is some(volume) {
    every index: Int { not volume.map.entries().has(index) }
  }

  require if after.get(id) is some(volume) {
    volume.map.entries().is_empty()
      and every page: Int, at: Int { not volume.discards.has(page, at) }
  }

  claim State { chunks, volumes: after }.is_sound()

  regrouped(State { chunks, volumes: before }, State { chunks, volumes: after })
}

proof fn new_pool_is_sound(state: State) {
  require state.chunks.is_sound(), state.volumes.is_empty(), state.open is none
  require every volume: VolumeId, index: Int { state.chunks.backlog.owner(volume, index) is none }
  claim state.is_sound()

  prove every volume: VolumeId, index: Int {
    state.chunks.holds(state.chunk(volume, index)) and state.fits(volume, index)
  } by {
    new_volume_is_blank(state.chunks.store, state.chunk(volume, index).discards, index)
  }
}

proof fn only_reported(old_chunks: Chunks, chunks: Chunks, volumes: Map<VolumeId, Volume>) {
  spec (before, after) = (State { chunks: old_chunks, volumes }, State { chunks, volumes })

  require before.is_sound(), chunks.is_sound()
  require identical(after.chunks.store, before.chunks.store),
    identical(after.chunks.numbers, before.chunks.numbers)
  require every volume: VolumeId, index: Int {
    after.chunks.backlog.keeps(volume, index, before.chunks.backlog)
  }

  claim after.is_sound()
    and every volume: VolumeId, index: Int { after.keeps(volume, index, before) }

  unfold before.is_sound()
  prove every volume: VolumeId, index: Int {
    after.chunks.holds(after.chunk(volume, index))
      and after.fits(volume, index)
      and after.keeps(volume, index, before)
  } by {
    chunk_is_kept(before.chunks, after.chunks, before.chunk(volume, index))
  }
}

proof fn none_is_assigned(entries: SpecMap<Int, Entry>) {
  require every index: Int { not entries.has(index) }
  claim assigned_count(entries) == 0
}

proof fn entry_is_kept(entries: SpecMap<Int, Entry>, index: Int) {
  require 0 <= index <= Int.max_value(), entries.has(index)
  claim identical(entries.with_entry(index, entries[index]), entries)
}
