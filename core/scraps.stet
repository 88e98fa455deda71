// A waiting chunk's small writes and its discards, kept apart from the store for as long as they
// take far less memory than a page and a table would.
//
// A chunk has scraps if the write that first wants it is a scrap, as `is_scrap` decides, and it's
// blank for as long as it has them. They move to the store, for good, when:
// - a later write isn't a scrap,
// - a write or a discard leaves them too many or too large for `fit_allowance`, or
// - the chunk is assigned.
// So no call has more than the allowance to go over or to move.

import ./byte_set { ByteSet }
import ./discards { Discards }
import ./store { Contents, Store, blank, changes_add_up, nothing_changed }

const bytes_per_scrap = 64
const bytes_per_run = 16

// Each scrap may need a page or two of its own, and one small request may have to store them all.
const most_scraps = 128

data Scrap { start: Int, data: List<u8> }

fn Scrap.end(self) -> Int { @start + @data.size }

// No byte is written in two scraps. `discarded` has the bytes that haven't been written since.
pub type Scraps { written: List<Scrap> = [], discarded: ByteSet = ByteSet.new() }
  claim are_in_order(@written)

// The memory that one chunk's scraps may take, which README.md promises.
fn allowance(store: Store) -> Int { store.page_bytes() + store.table_bytes() / 4 }

// Whether a write of `size` bytes to a blank chunk that waits goes to its scraps.
pub fn is_scrap(size: Int, scraps: Scraps?, store: Store) -> Bool {
  // The first has to be less than a quarter of what storing it would take.
  if scraps is none { return size < (store.page_bytes() + store.table_bytes()) / 4 }

  // A later one may only repeat bytes that the scraps have, which mustn't cost pages.
  size < allowance(store)
}

pub fn Scraps.fit_allowance(self, store: Store) -> Bool {
  size = @written.sum(scrap => bytes_per_scrap + scrap.data.size)
  @written.size <= most_scraps and size + @discarded.runs.size * bytes_per_run < allowance(store)
}

pub spec fn Scraps.byte(self, at: Int) -> u8 {
  if @is_discarded(at) { 0 } else { written_byte(@written, at) }
}

pub spec fn Scraps.is_discarded(self, at: Int) -> Bool { @discarded.has(at) }

// Nothing has been written or discarded from `extent` on. Storing them may take the first page.
pub spec fn Scraps.ends_by(self, extent: Int) -> Bool {
  0 < extent and end_by(@written, extent) and every at: Int { at < extent or not @is_discarded(at) }
}

spec fn end_by(scraps: [Scrap], extent: Int) -> Bool {
  every scrap in scraps { scrap.start + scrap.data.size <= extent }
}

// A chunk in the store has used no page that's past all of the scraps.
pub spec fn Scraps.spans(self, store: Store, contents: Contents) -> Bool {
  every extent: Int {
    if @ends_by(extent) { store.is_unwritten_from(contents, extent) }
  }
}

spec fn Scrap.has(self, at: Int) -> Bool { @start <= at < @start + @data.size }

spec fn are_in_order(scraps: [Scrap]) -> Bool {
  every j in 0..scraps.size {
    every i in 0..j { scraps[i].start + scraps[i].data.size <= scraps[j].start }
  }
}

spec fn written_byte(scraps: [Scrap], at: Int) -> u8 {
  claim result == 0 or any each in scraps { each.has(at) }
  claim if are_in_order(scraps) {
    every each in scraps {
      if each.has(at) { result == each.data[at - each.start] }
    }
  }

  scrap = scraps.last() else return 0
  if scrap.has(at) { return scrap.data[at - scrap.start] }
  written_byte(scraps[..scraps.size - 1], at)
}

pub fn Scraps.new() -> Scraps { Scraps {} }

pub fn Scraps.write(edit self, start: Int, data: [u8]) {
  require start >= 0, data.size > 0
  claim every extent: Int {
    if (old self).ends_by(extent) and start + data.size <= extent { @ends_by(extent) }
  }

  claim every at: Int {
    if start <= at < start + data.size {
      @byte(at) == data[at - start] and not @is_discarded(at)
    } else {
      @byte(at) == (old self).byte(at) and @is_discarded(at) == (old self).is_discarded(at)
    }
  }

  var done = 0
  while done < data.size {
    invariant every at: Int {
      written_byte(@written, at)
        == if start <= at < start + done {
          data[at - start]
        } else {
          written_byte(old @written, at)
        }
    }

    done += write_some(edit @written, start + done, data[done..])
  }

  @discarded.remove(start, start + data.size)
}

// Writes to the scrap that has `start`, or else to a new one that ends by the next. Returns how
// much of the data that took.
fn write_some(edit scraps: List<Scrap>, start: Int, data: [u8]) -> Int {
  proved require are_in_order(scraps) and data.size > 0
  claim 0 < result <= data.size and are_in_order(scraps)
  claim every at: Int {
    written_byte(scraps, at)
      == if start <= at < start + result { data[at - start] } else { written_byte(old scraps, at) }
  }

  claim every extent: Int {
    if end_by(old scraps, extent) and start + result <= extent { end_by(scraps, extent) }
  }

  n = scraps.partition_point(scrap => scrap.end() <= start)
  if n == scraps.size or start < scraps[n].start {
    size = if n == scraps.size { data.size } else { min(data.size, scraps[n].start - start) }
    scraps.insert(n, Scrap { start, data: copy data[..size] })
    return size
  }

  edit scrap = scraps[n]
  size = min(data.size, scrap.end() - start)
  from = start - scrap.start
  scrap.data[from..from + size].copy_from(data[..size])
  size
}

// Returns true if all `size` bytes of the chunk have now been discarded.
pub fn Scraps.discard(edit self, start: Int, end: Int, size: Int) -> Bool {
  require 0 <= start < end <= size
  claim if (old self).ends_by(size) { @ends_by(size) }
  claim result == every at in 0..size { start <= at < end or (old self).is_discarded(at) }
  claim every at: Int {
    @byte(at) == (if start <= at < end { 0 } else { (old self).byte(at) })
      and @is_discarded(at) == (start <= at < end or (old self).is_discarded(at))
  }

  @discarded.add(start, end)
  @discarded.covers(size)
}

// Forgets all that was done from `start` on, in a chunk of `size` bytes.
pub fn Scraps.cut(edit self, start: Int, size: Int) {
  require 0 < start <= size
  claim if (old self).ends_by(size) { @ends_by(start) }
  claim every at: Int {
    @byte(at) == (if at < start { (old self).byte(at) } else { 0 })
      and @is_discarded(at) == ((old self).is_discarded(at) and not start <= at < size)
  }

  kept = @written.partition_point(scrap => scrap.start < start)
  @written.truncate(kept)
  if kept > 0 and @written[kept - 1].end() > start {
    // A copy gives back the memory of the rest, which truncating wouldn't.
    edit last = @written[kept - 1]
    last.data = copy last.data[..start - last.start]
  }

  if start < size { @discarded.remove(start, size) }
}

// Does it all to the store's chunk at `index`, which is blank, and returns that chunk's contents.
pub fn Scraps.store_in(self, edit store: Store, edit discards: Discards, index: Int) -> Contents {
  spec was = old store
  spec is_ready = was.is_sound()
    and was.holds(blank, old discards, index)
    and every at in 0..was.chunk_size { not was.is_discarded(blank, old discards, index, at) }

  claim store.chunk_size == was.chunk_size
  claim if is_ready {
    store.is_sound() and store.holds(result, discards, index) and result != blank
  }

  claim if is_ready {
    store.changed_only(blank, result, was) and store.recorded_only(index, discards, old discards)
  }

  claim if is_ready {
    every at in 0..store.chunk_size {
      store.byte(result, at) == @byte(at)
        and store.is_discarded(result, discards, index, at) == @is_discarded(at)
    }
  }

  claim if is_ready { @spans(store, result) }

  // A shrink may have cut off every write, but a chunk that's stored can't be blank.
  var contents = if @written.is_empty() { store.add_zeros() } else { blank }
  for _done, scrap in @written {
    invariant if is_ready { @spans(store, contents) }
    invariant if is_ready {
      store.is_sound()
        and store.holds(contents, discards, index)
        and (contents == blank) == (_done == 0 and not @written.is_empty())
    }

    invariant if is_ready {
      store.changed_only(blank, contents, was)
        and store.recorded_only(index, discards, old discards)
    }

    invariant if is_ready {
      every at in 0..store.chunk_size {
        store.byte(contents, at) == written_byte(@written[.._done], at)
          and not store.is_discarded(contents, discards, index, at)
      }
    }

    store.write(edit contents, edit discards, index, scrap.start, scrap.data)
  }

  for _done, run in @discarded.runs {
    // Like the writes, the discards touch no page that's past the volume's end.
    invariant if is_ready { @spans(store, contents) }
    invariant if is_ready {
      store.is_sound() and store.holds(contents, discards, index) and contents != blank
    }

    invariant if is_ready {
      every at in 0..store.chunk_size {
        is_discarded = store.is_discarded(contents, discards, index, at)
        is_discarded
            == (any n in 0.._done { @discarded.runs[n].start <= at < @discarded.runs[n].end })
          and store.byte(contents, at) == if is_discarded { 0 } else { written_byte(@written, at) }
      }
    }

    spec (before, earlier) = (store, contents)
    prove @is_discarded(run.end - 1)
    if store.discard(edit contents, edit discards, index, run.start, run.end, store.chunk_size) {
      panic("a chunk that was all discarded was kept")
    }

    proof if is_ready { changes_add_up(was, before, store, blank, earlier, contents) }
  }

  contents
}
