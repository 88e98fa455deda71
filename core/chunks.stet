// What a write, a discard, a new end or new space does to one chunk: to its bytes, its number on
// the device and its place in line. The caller has the chunk's entry, and its volume's record of
// discards.
//
// As in the backlog, `is_ready` is what a call needs for its claims to hold.

part proofs/chunks

import ./backlog { Backlog, Finished, Outcome, Slot }
import ./discards { Discards }
import ./forest { Entry }
import ./ledger { VolumeId }
import ./numbers { Numbers }
import ./parts { part_at }
import ./scraps { Scraps, is_scrap }
import ./store {
  ChunkSize, Contents, Store, blank, changes_add_up, nothing_changed, other_contents_are_kept,
  other_record_is_kept,
}

pub type Chunks {
  pub readonly store: Store,
  pub readonly numbers: Numbers,
  pub readonly backlog: Backlog,
}
  claim @backlog.chunk_size == @store.chunk_size

// One of a volume's chunks, which has no entry unless it's assigned or waiting.
pub spec data Chunk { volume: VolumeId, index: Int, entry: Entry?, discards: Discards }

pub spec fn Chunk.contents(self) -> Contents { @entry?.contents else blank }

// Its number on the device, if it's assigned.
pub spec fn Chunk.number(self) -> u32? {
  if @entry is some(entry) and not entry.is_waiting { entry.number } else { none }
}

// The write that wanted it first, if it's waiting.
pub spec fn Chunk.owner(self) -> Slot? {
  if @entry is some(entry) and entry.is_waiting { entry.number } else { none }
}

// What a chunk holds, or will hold once it's assigned.
pub spec fn Chunks.byte(self, chunk: Chunk, at: Int) -> u8 {
  opaque

  if chunk.contents() == blank {
    @scraps(chunk)?.byte(at) else 0
  } else {
    @store.byte(chunk.contents(), at)
  }
}

pub spec fn Chunks.is_discarded(self, chunk: Chunk, at: Int) -> Bool {
  opaque

  if chunk.contents() == blank {
    @scraps(chunk)?.is_discarded(at) else false
  } else {
    @store.is_discarded(chunk.contents(), chunk.discards, chunk.index, at)
  }
}

// Nothing has been done to a chunk from `extent` on.
pub spec fn Chunks.ends_by(self, chunk: Chunk, extent: Int) -> Bool {
  opaque

  if chunk.contents() == blank {
    @scraps(chunk)?.ends_by(extent) else true
  } else {
    @store.ends_by(chunk.contents(), chunk.discards, chunk.index, extent)
  }
}

pub spec fn Chunks.keeps_bytes(self, chunk: Chunk, before: Chunks, old_chunk: Chunk) -> Bool {
  @wrote(chunk, 0, [], before, old_chunk)
}

// The chunk has `data` at `start`, where it's no longer discarded, and is otherwise as it was.
pub spec fn Chunks.wrote(
  self,
  chunk: Chunk,
  start: Int,
  data: [u8],
  before: Chunks,
  old_chunk: Chunk,
) -> Bool {
  end = min(start + data.size, before.store.chunk_size)
  (every extent: Int {
    if before.ends_by(old_chunk, extent) and 0 <= extent and end <= extent {
      @ends_by(chunk, extent)
    }
  })
    and every at in 0..before.store.chunk_size {
      if start <= at < start + data.size {
        @byte(chunk, at) == data[at - start] and not @is_discarded(chunk, at)
      } else {
        @byte(chunk, at) == before.byte(old_chunk, at)
          and @is_discarded(chunk, at) == before.is_discarded(old_chunk, at)
      }
    }
}

// The bytes in start..end are discarded and zero, and the rest are as they were. The chunk is gone
// exactly if that leaves no byte of its extent that isn't discarded.
pub spec fn Chunks.discarded(
  self,
  chunk: Chunk,
  start: Int,
  end: Int,
  extent: Int,
  before: Chunks,
  old_chunk: Chunk,
) -> Bool {
  size = before.store.chunk_size
  is_gone = chunk.entry is none
  is_gone == (every at in 0..extent { start <= at < end or before.is_discarded(old_chunk, at) })
    and @ends_by(chunk, extent)
    and (is_gone
      or (chunk.number() == old_chunk.number()
        and @backlog.keeps_turn(chunk.volume, chunk.index, before.backlog)))
    and @backlog.tickets_given == before.backlog.tickets_given
    and @numbers.touched == before.numbers.touched
    and every at in 0..size {
      @byte(chunk, at) == (if start <= at < end { 0 } else { before.byte(old_chunk, at) })
        and @is_discarded(chunk, at)
          == (not is_gone and (start <= at < end or before.is_discarded(old_chunk, at)))
    }
}

// A chunk has kept its place and its first `size` bytes, and nothing has been done to the rest.
pub spec fn Chunks.is_cut(self, chunk: Chunk, size: Int, before: Chunks, old_chunk: Chunk) -> Bool {
  chunk.entry == old_chunk.entry
    and @backlog.keeps_turn(chunk.volume, chunk.index, before.backlog)
    and @backlog.tickets_given == before.backlog.tickets_given
    and identical(@numbers, before.numbers)
    and (every extent: Int { extent < size or @ends_by(chunk, extent) })
    and every at in 0..before.store.chunk_size {
      @byte(chunk, at) == (if at < size { before.byte(old_chunk, at) } else { 0 })
        and @is_discarded(chunk, at) == (at < size and before.is_discarded(old_chunk, at))
    }
}

// A request gives a chunk a number only if it had no entry and there's room, and then counts it.
// The request waits for any chunk that has no number.
pub spec fn Chunks.placed(
  self,
  chunk: Chunk,
  request: Request,
  length: Int,
  before: Chunks,
  old_chunk: Chunk,
  was: Request,
) -> Bool {
  takes_one = old_chunk.entry is none and was.assigned < was.room
  last = (was.offset + length - 1) / before.backlog.chunk_size
  chunk.entry is not none
    and (if takes_one { chunk.number() is not none } else { chunk.number() == old_chunk.number() })
    and request.assigned == was.assigned + Int(takes_one)
    and request.volume == was.volume
    and request.offset == was.offset
    and request.room == was.room
    and if chunk.owner() is none {
      request.waiter == was.waiter and identical(@backlog, before.backlog)
    } else {
      @backlog.joined(request.waiter, chunk.volume, chunk.index, last, before.backlog, was.waiter)
    }
}

spec fn Chunks.scraps(self, chunk: Chunk) -> Scraps? { @backlog.scraps(chunk.volume, chunk.index) }

// A write on its way through its chunks, of which it may assign itself `room`.
pub type Request {
  pub readonly volume: VolumeId,
  pub readonly offset: Int,
  pub readonly room: Size,
  pub readonly assigned: Size = 0,
  pub readonly waiter: Slot? = none,  // Where it is in the backlog, once some of it has to wait.
}
  claim @assigned <= @room

pub fn Request.new(volume: VolumeId, offset: Int, room: Size) -> Request {
  Request { volume, offset, room }
}

pub fn Chunks.new(chunk_size: ChunkSize) -> Chunks {
  claim result.is_sound()

  Chunks { store: Store.new(chunk_size), numbers: Numbers.new(), backlog: Backlog.new(chunk_size) }
}

pub fn Chunks.take_finished(edit self) -> List<Finished> {
  spec was = old self

  claim @backlog.reported == was.backlog.reported + result
  claim if was.is_sound() { @backlog.has_reported_all() }
  claim identical(@store, was.store) and identical(@numbers, was.numbers)
  claim @backlog.tickets_given == was.backlog.tickets_given and (@is_sound() or not was.is_sound())
  claim every volume: VolumeId, index: Int { @backlog.keeps(volume, index, was.backlog) }

  @backlog.take_finished()
}

// Writes to a chunk that's assigned.
pub inline fn Chunks.overwrite(
  edit self,
  edit contents: Contents,
  edit discards: Discards,
  index: Int,
  start: Int,
  data: [u8],
) {
  claim every volume: VolumeId, number: u32 {
    old_chunk = Chunk {
      volume,
      index,
      entry: Entry { is_waiting: false, number, contents: old contents },
      discards: old discards,
    }

    chunk = Chunk { volume, index, entry: Entry { is_waiting: false, number, contents }, discards }
    @overwrote(chunk, start, data, old self, old_chunk)
  }

  @store.write(edit contents, edit discards, index, start, data)
}

// Does the part of a request that falls in one chunk, and returns the chunk's entry.
pub inline fn Chunks.write(
  edit self,
  edit request: Request,
  found: Entry?,
  edit discards: Discards,
  index: Int,
  data: [u8],
) -> Entry {
  spec was = old self
  spec volume = old request.volume
  spec old_chunk = Chunk { volume, index, entry: found, discards: old discards }
  spec start = old request.offset - index * was.store.chunk_size
  spec last = (old request.offset + data.size - 1) / was.store.chunk_size
  spec is_ready = was.is_sound()
    and was.holds(old_chunk)
    and (old request).offset >= 0
    and data.size > 0
    and (old request).offset / was.store.chunk_size <= index <= last
    and (if (old request).waiter is some(slot) { was.backlog.is_adding(slot, volume, index, last) })

  claim if is_ready {
    @changed_only(Chunk { volume, index, entry: result, discards }, was, old_chunk)
  }

  claim if is_ready {
    @wrote(Chunk { volume, index, entry: result, discards }, start, data, was, old_chunk)
  }

  claim if is_ready {
    @placed(
      Chunk { volume, index, entry: result, discards },
      request,
      data.size,
      was,
      old_chunk,
      old request,
    )
  }

  var entry = found else Entry { is_waiting: true, number: 0, contents: blank }
  if found is none and request.assigned < request.room {
    request.assigned += 1
    entry.is_waiting = false
    entry.number = @numbers.take_next()
  }

  part = part_at(index, request.offset, data.size, @store.chunk_size)
  bytes = data[part.done..part.done + part.size]
  if not entry.is_waiting {
    @store.write(edit entry.contents, edit discards, index, part.start, bytes)
    return entry
  }

  entry.number = @backlog.wait(
    edit request.waiter,
    request.volume,
    request.offset,
    data.size,
    index,
    found?.number,
  )
  @write_waiting(request.volume, edit entry, edit discards, index, part.start, bytes)
  entry
}

// Returns true if all of the chunk's extent has now been discarded, and then its entry has to go.
// Any write that waited just for this chunk finishes with the given outcome.
pub inline fn Chunks.discard(
  edit self,
  volume: VolumeId,
  edit entry: Entry,
  edit discards: Discards,
  index: Int,
  start: Int,
  end: Int,
  extent: Int,
  outcome: Outcome,
) -> Bool {
  spec was = old self
  spec old_chunk = Chunk { volume, index, entry: old entry, discards: old discards }
  spec is_ready = was.is_sound()
    and was.holds(old_chunk)
    and was.store.is_extent(extent)
    and was.ends_by(old_chunk, extent)

  claim if is_ready {
    chunk = Chunk { volume, index, entry: if result { none } else { entry }, discards }
    @changed_only(chunk, was, old_chunk) and @discarded(chunk, start, end, extent, was, old_chunk)
  }

  claim if is_ready { entry.is_waiting == old entry.is_waiting }
  claim if is_ready {
    @numbers.in_use() == was.numbers.in_use() - Int(result and not entry.is_waiting)
  }

  is_gone = if entry.contents == blank {
    proof if is_ready { nothing_changed(@store, blank) }
    var scraps = @take_scraps(entry, index)
    is_all = scraps.discard(start, end, extent)
    if not is_all {
      @put_back_or_store(volume, edit entry, edit discards, index, scraps)
    }

    is_all
  } else {
    @store.discard(edit entry.contents, edit discards, index, start, end, extent)
  }

  proof if is_ready {
    prove is_gone == every at in 0..extent { start <= at < end or was.is_discarded(old_chunk, at) }
  }

  proof if is_ready and not is_gone {
    kept = Chunk { volume, index, entry, discards }
    prove @ends_by(kept, extent)
    prove every at in 0..was.store.chunk_size {
      @byte(kept, at) == (if start <= at < end { 0 } else { was.byte(old_chunk, at) })
        and @is_discarded(kept, at) == (start <= at < end or was.is_discarded(old_chunk, at))
    }
  }

  if not is_gone { return false }

  // A waiting chunk would be freed as soon as it was written, so it needs no space.
  if entry.is_waiting {
    @backlog.remove_chunk(entry.number, index, outcome)
  } else {
    @numbers.release(entry.number)
  }

  proof if is_ready {
    gone = Chunk { volume, index, entry: none, discards }
    prove @scraps(gone) is none
    prove @ends_by(gone, extent)
    prove every at in 0..was.store.chunk_size {
      @byte(gone, at) == 0 and not @is_discarded(gone, at)
    }

    prove every at in 0..was.store.chunk_size { start <= at < end or was.byte(old_chunk, at) == 0 }
  }

  true
}

// Forgets all that was done to a chunk from `start` on.
pub fn Chunks.cut(
  edit self,
  volume: VolumeId,
  edit entry: Entry,
  edit discards: Discards,
  index: Int,
  start: Int,
  extent: Int,
) {
  spec was = old self
  spec old_chunk = Chunk { volume, index, entry: old entry, discards: old discards }
  spec is_ready = was.is_sound()
    and was.holds(old_chunk)
    and was.store.is_extent(extent)
    and was.ends_by(old_chunk, extent)

  claim if is_ready {
    chunk = Chunk { volume, index, entry, discards }
    @changed_only(chunk, was, old_chunk) and @is_cut(chunk, start, was, old_chunk)
  }

  if entry.contents == blank {
    proof if is_ready { nothing_changed(@store, blank) }
    var scraps = @take_scraps(entry, index)
    scraps.cut(start, extent)
    @backlog.put_scraps(entry.number, index, scraps)
  } else {
    @store.cut(edit entry.contents, edit discards, index, start, extent)
  }
}

// Assigns the lowest chunk that a waiting write owns.
pub inline fn Chunks.serve(
  edit self,
  volume: VolumeId,
  edit entry: Entry,
  edit discards: Discards,
  index: Int,
) {
  spec was = old self
  spec old_chunk = Chunk { volume, index, entry: old entry, discards: old discards }
  spec is_ready = was.is_sound()
    and was.holds(old_chunk)
    and (old entry).is_waiting
    and (every other: Int {
      if was.backlog.owner(volume, other) == (old entry).number { index <= other }
    })

  claim if is_ready {
    @changed_only(Chunk { volume, index, entry, discards }, was, old_chunk) and not entry.is_waiting
  }

  claim if is_ready {
    @keeps_bytes(Chunk { volume, index, entry, discards }, was, old_chunk)
  }

  claim if is_ready { @backlog.tickets_given == was.backlog.tickets_given }

  proof if is_ready { nothing_changed(@store, entry.contents) }
  if entry.contents == blank {
    scraps = @take_scraps(entry, index)
    entry.contents = scraps.store_in(edit @store, edit discards, index)
  }

  // Assigning the chunk changes no byte, and this keeps that proof's search short.
  proof if is_ready {
    prove entry.contents != blank
    prove @keeps_bytes(Chunk { volume, index, entry, discards }, was, old_chunk)
  }

  @backlog.serve_chunk(entry.number, index)
  entry.is_waiting = false
  entry.number = @numbers.take_next()
}

// Keeps a write to a waiting chunk, as a scrap if it can.
inline fn Chunks.write_waiting(
  edit self,
  volume: VolumeId,
  edit entry: Entry,
  edit discards: Discards,
  index: Int,
  start: Int,
  data: [u8],
) {
  spec was = old self
  spec old_chunk = Chunk { volume, index, entry: old entry, discards: old discards }
  spec is_ready =
    was.is_sound() and was.holds_waiting(old_chunk) and start + data.size <= was.store.chunk_size

  claim if is_ready {
    @changed_bytes(Chunk { volume, index, entry, discards }, was, old_chunk)
  }

  claim if is_ready {
    @wrote(Chunk { volume, index, entry, discards }, start, data, was, old_chunk)
  }

  claim if is_ready {
    entry.contents != blank or @backlog.scraps(volume, index) is not none
  }

  proof if is_ready { nothing_changed(@store, entry.contents) }
  if entry.contents == blank {
    earlier = @backlog.take_scraps(entry.number, index)
    if is_scrap(data.size, earlier, @store) {
      var scraps = earlier else Scraps.new()
      scraps.write(start, data)
      return @put_back_or_store(volume, edit entry, edit discards, index, scraps)
    }

    if earlier is some(scraps) {
      entry.contents = scraps.store_in(edit @store, edit discards, index)
    }
  }

  spec (stored, contents) = (@store, entry.contents)
  @store.write(edit entry.contents, edit discards, index, start, data)
  proof if is_ready {
    changes_add_up(was.store, stored, @store, old entry.contents, contents, entry.contents)
  }
}

// Gives a blank chunk back the scraps that were taken from it, unless they have to be stored.
inline fn Chunks.put_back_or_store(
  edit self,
  volume: VolumeId,
  edit entry: Entry,
  edit discards: Discards,
  index: Int,
  take scraps: Scraps,
) {
  spec was = old self
  spec old_chunk = Chunk { volume, index, entry: old entry, discards: old discards }
  spec is_ready = was.is_sound()
    and was.holds_waiting(old_chunk)
    and old_chunk.contents() == blank
    and was.scraps(old_chunk) is none

  claim if is_ready {
    @changed_bytes(Chunk { volume, index, entry, discards }, was, old_chunk)
  }

  claim if is_ready {
    chunk = Chunk { volume, index, entry, discards }
    every at in 0..was.store.chunk_size {
      @byte(chunk, at) == (old scraps).byte(at)
        and @is_discarded(chunk, at) == (old scraps).is_discarded(at)
    }
  }

  claim if is_ready {
    every extent: Int {
      if (old scraps).ends_by(extent) { @ends_by(Chunk { volume, index, entry, discards }, extent) }
    }
  }

  claim if is_ready {
    entry.contents != blank or @backlog.scraps(volume, index) is not none
  }

  if scraps.fit_allowance(@store) {
    @backlog.put_scraps(entry.number, index, scraps)
  } else {
    entry.contents = scraps.store_in(edit @store, edit discards, index)
  }
}

inline fn Chunks.take_scraps(edit self, entry: Entry, index: Int) -> Scraps {
  @backlog.take_scraps(entry.number, index) else panic("a blank chunk had no scraps")
}
