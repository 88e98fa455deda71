// What has been done to a waiting chunk, for as long as that's too little to give it a page: its
// small writes, and its discards.

import ./byte_set { ByteSet }
import ./discards { Discards }
import ./store { Contents, Store, blank, changes_add_up, nothing_changed }

const bytes_per_run = 16

data Scrap { start: Int, data: List<u8> }

// The writes are oldest first. `discarded` has the bytes that haven't been written since.
pub type Scraps { writes: List<Scrap> = [], discarded: ByteSet = ByteSet.new() }
  claim not @writes.is_empty() or @discarded.runs.is_empty()

pub spec fn Scraps.byte(self, at: Int) -> u8 {
  if @is_discarded(at) { 0 } else { written_byte(@writes, at) }
}

pub spec fn Scraps.is_discarded(self, at: Int) -> Bool { @discarded.has(at) }

// Nothing has been written or discarded from `extent` on.
pub spec fn Scraps.ends_by(self, extent: Int) -> Bool {
  (every scrap in @writes { scrap.start + scrap.data.size <= extent })
    and every at: Int { at < extent or not @is_discarded(at) }
}

// A chunk in the store has used no page that's past all of the scraps.
pub spec fn Scraps.spans(self, store: Store, contents: Contents) -> Bool {
  every extent: Int {
    if @ends_by(extent) { store.is_unwritten_from(contents, extent) }
  }
}

// The latest write that has a byte decides it.
spec fn written_byte(writes: [Scrap], at: Int) -> u8 {
  claim result == 0 or any each in writes { at < each.start + each.data.size }

  scrap = writes.last() else return 0
  if scrap.start <= at < scrap.start + scrap.data.size { return scrap.data[at - scrap.start] }
  written_byte(writes[..writes.size - 1], at)
}

pub fn Scraps.new() -> Scraps { Scraps {} }

pub fn Scraps.is_empty(self) -> Bool { @writes.is_empty() }

// The memory that its record of discards takes.
pub fn Scraps.record_size(self) -> Int { @discarded.runs.size * bytes_per_run }

pub fn Scraps.write(edit self, start: Int, data: [u8]) {
  require data.size > 0
  claim not @is_empty()
  claim every extent: Int {
    if (old self).ends_by(extent) and start + data.size <= extent { @ends_by(extent) }
  }

  claim every at: Int {
    if start <= at < start + data.size {
      @byte(at) == data[at - start] and not @is_discarded(at)
    } else {
      @byte(at) == (old self).byte(at) and @is_discarded(at) == (old self).is_discarded(at)
    }
  }

  @writes.push(Scrap { start, data: copy data })
  @discarded.remove(start, start + data.size)
}

// Returns true if all `size` bytes of the chunk have now been discarded.
pub fn Scraps.discard(edit self, start: Int, end: Int, size: Int) -> Bool {
  require 0 <= start < end <= size, not @is_empty()
  claim not @is_empty()
  claim if (old self).ends_by(size) { @ends_by(size) }
  claim result == every at in 0..size { start <= at < end or (old self).is_discarded(at) }
  claim every at: Int {
    @byte(at) == (if start <= at < end { 0 } else { (old self).byte(at) })
      and @is_discarded(at) == (start <= at < end or (old self).is_discarded(at))
  }

  @discarded.add(start, end)
  @discarded.covers(size)
}

// Forgets all that was done from `start` on, in a chunk of `size` bytes.
pub fn Scraps.cut(edit self, start: Int, size: Int) {
  require 0 < start <= size, not @is_empty()
  claim not @is_empty()
  claim if (old self).ends_by(size) { @ends_by(start) }
  claim every at: Int {
    @byte(at) == (if at < start { (old self).byte(at) } else { 0 })
      and @is_discarded(at) == ((old self).is_discarded(at) and not start <= at < size)
  }

  var kept = List<Scrap>()
  for _done, scrap in @writes {
    invariant every at: Int {
      written_byte(kept, at) == if at < start { written_byte(@writes[.._done], at) } else { 0 }
    }

    if scrap.start < start {
      kept.push(Scrap { ..scrap, data: copy scrap.data.first_items(start - scrap.start) })
    }
  }

  // The chunk still waits, so it needs a write, and one of a zero changes nothing.
  if kept.is_empty() { kept.push(Scrap { start: 0, data: [0] }) }
  @writes = kept
  if start < size { @discarded.remove(start, size) }
}

// Does it all to the store's chunk at `index`, which is blank, and returns that chunk's contents.
pub fn Scraps.store_in(self, edit store: Store, edit discards: Discards, index: Int) -> Contents {
  spec was = old store
  spec is_ready = was.is_sound()
    and was.holds(blank, old discards, index)
    and every at in 0..was.chunk_size { not was.is_discarded(blank, old discards, index, at) }

  claim store.chunk_size == was.chunk_size
  claim if is_ready {
    store.is_sound() and store.holds(result, discards, index) and (result == blank) == @is_empty()
  }

  claim if is_ready {
    store.changed_only(blank, result, was) and store.recorded_only(index, discards, old discards)
  }

  claim if is_ready {
    every at in 0..store.chunk_size {
      store.byte(result, at) == @byte(at)
        and store.is_discarded(result, discards, index, at) == @is_discarded(at)
    }
  }

  claim if is_ready { @spans(store, result) }

  var contents = blank
  for _done, scrap in @writes {
    invariant if is_ready { @spans(store, contents) }
    invariant if is_ready {
      store.is_sound()
        and store.holds(contents, discards, index)
        and (contents == blank) == (_done == 0)
    }

    invariant if is_ready {
      store.changed_only(blank, contents, was)
        and store.recorded_only(index, discards, old discards)
    }

    invariant if is_ready {
      every at in 0..store.chunk_size {
        store.byte(contents, at) == written_byte(@writes[.._done], at)
          and not store.is_discarded(contents, discards, index, at)
      }
    }

    store.write(edit contents, edit discards, index, scrap.start, scrap.data)
  }

  for _done, run in @discarded.runs {
    // Like the writes, the discards touch no page that's past the volume's end.
    invariant if is_ready { @spans(store, contents) }
    invariant if is_ready {
      store.is_sound()
        and store.holds(contents, discards, index)
        and (contents == blank) == @is_empty()
    }

    invariant if is_ready {
      every at in 0..store.chunk_size {
        is_discarded = store.is_discarded(contents, discards, index, at)
        is_discarded
            == (any n in 0.._done { @discarded.runs[n].start <= at < @discarded.runs[n].end })
          and store.byte(contents, at) == if is_discarded { 0 } else { written_byte(@writes, at) }
      }
    }

    spec (before, earlier) = (store, contents)
    prove @is_discarded(run.end - 1)
    if store.discard(edit contents, edit discards, index, run.start, run.end, store.chunk_size) {
      panic("a chunk that was all discarded was kept")
    }

    proof if is_ready { changes_add_up(was, before, store, blank, earlier, contents) }
  }

  contents
}
