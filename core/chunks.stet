// What a write, a discard or new space does to one chunk: to its bytes, its number on the device
// and its place in line. The caller has the chunk's entry, and its volume's record of discards.

import ./backlog { Backlog, Outcome, Scrap, Slot }
import ./discards { Discards }
import ./forest { Entry }
import ./ledger { VolumeId }
import ./numbers { Numbers }
import ./parts { part_at }
import ./store { Contents, Store, blank }

pub type Chunks { pub readonly store: Store, pub readonly numbers: Numbers, pub backlog: Backlog }

// A write on its way through its chunks, of which it may assign itself `room`.
pub type Request {
  pub readonly volume: VolumeId,
  pub readonly offset: Int,
  pub readonly room: Size,
  pub readonly assigned: Size = 0,
  pub readonly waiter: Slot? = none,  // Where it is in the backlog, once some of it has to wait.
}

pub fn Request.new(volume: VolumeId, offset: Int, room: Size) -> Request {
  Request { volume, offset, room }
}

pub fn Chunks.new(chunk_size: Size) -> Chunks {
  proved require chunk_size > 0

  Chunks { store: Store.new(chunk_size), numbers: Numbers.new(), backlog: Backlog.new(chunk_size) }
}

// Writes to a chunk that's assigned.
pub inline fn Chunks.overwrite(
  edit self,
  edit contents: Contents,
  edit discards: Discards,
  index: Int,
  start: Int,
  data: [u8],
) {
  @store.write(edit contents, edit discards, index, start, data)
}

// Does the part of a request that falls in one chunk, and returns the chunk's entry.
pub inline fn Chunks.write(
  edit self,
  edit request: Request,
  found: Entry?,
  edit discards: Discards,
  index: Int,
  data: [u8],
) -> Entry {
  var entry = found else Entry { is_waiting: true, number: 0, contents: blank }
  if found is none and request.assigned < request.room {
    request.assigned += 1
    entry.is_waiting = false
    entry.number = @numbers.take_next()
  }

  part = part_at(index, request.offset, data.size, @store.chunk_size)
  bytes = data[part.done..part.done + part.size]
  if entry.is_waiting {
    slot = request.waiter else @backlog.add_write(request.volume, request.offset, data.size)
    request.waiter = slot
    if found is none {
      entry.number = slot
      @backlog.add_chunk(slot, index)
    } else {
      @backlog.join_chunk(entry.number, index, slot)
    }

    if entry.contents == blank and @store.is_scrap(part.size) {
      @backlog.add_scrap(entry.number, index, Scrap { start: part.start, data: copy bytes })
      return entry
    }

    if found is not none { @store_scraps(edit entry, edit discards, index) }
  }

  @store.write(edit entry.contents, edit discards, index, part.start, bytes)
  entry
}

// Returns true if all of the chunk has now been discarded, and then its entry has to go. Any write
// that waited just for this chunk finishes with the given outcome.
pub inline fn Chunks.discard(
  edit self,
  edit entry: Entry,
  edit discards: Discards,
  index: Int,
  start: Int,
  end: Int,
  outcome: Outcome,
) -> Bool {
  if entry.is_waiting and end - start < @store.chunk_size {
    @store_scraps(edit entry, edit discards, index)
  }

  if not @store.discard(edit entry.contents, edit discards, index, start, end) { return false }

  // A waiting chunk would be freed as soon as it was written, so it needs no space.
  if entry.is_waiting {
    @backlog.remove_chunk(entry.number, index, outcome)
  } else {
    @numbers.release(entry.number)
  }

  true
}

// Assigns the lowest chunk that a waiting write owns.
pub inline fn Chunks.serve(edit self, edit entry: Entry, edit discards: Discards, index: Int) {
  @store_scraps(edit entry, edit discards, index)
  @backlog.serve_chunk(entry.number, index)
  entry.is_waiting = false
  entry.number = @numbers.take_next()
}

// A waiting chunk that's had only small writes is blank, and they're kept as scraps. This has to
// store them before anything else is done to its contents.
inline fn Chunks.store_scraps(edit self, edit entry: Entry, edit discards: Discards, index: Int) {
  if entry.contents != blank { return }
  for scrap in @backlog.take_scraps(entry.number, index) {
    @store.write(edit entry.contents, edit discards, index, scrap.start, scrap.data)
  }
}
