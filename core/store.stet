// Holds the bytes of chunks, in the device's pages.
//
// A chunk of up to 4 KiB is one page, and a larger one is cut into pages of that size. Only a page
// that has data takes memory, so a small first write needn't clear a large chunk.
// Whole pages are marked as discarded where their numbers would be, and a volume's Discards only
// has the discards that cut through a page.

part erasing, proofs/erasing, proofs/store

import ./device { Device, page_limit }
import ./discards { Discards }
import ./parts { split }
import ./tables { Mark, Tables, discarded_page, group_size, unwritten_page }

pub const usual_page_size = 4096
const bytes_per_page_number = 4

pub type ChunkSize = Int
  where 1 <= it <= 1 << 30 and (it <= usual_page_size or it % usual_page_size == 0)

// Says where a chunk's bytes are. It's the page of a chunk that has one, and otherwise the number
// of the chunk's table of pages.
pub type Contents = u32

// The contents of a chunk that the store holds nothing of. Either its volume doesn't have it, or it
// waits with its writes and discards kept as scraps.
pub const blank: Contents = unwritten_page

pub type Store {
  pub readonly chunk_size: Size,
  device: Device,
  pages_per_chunk: Size,
  tables: Tables,
}
  claim @tables.size == @pages_per_chunk
  claim @pages_per_chunk > 0 and @chunk_size == @pages_per_chunk * @device.page_size
  claim @pages_per_chunk == 1 or @device.page_size == usual_page_size

  // A small write may take a whole page and a whole table, so neither is large.
  claim @device.page_size <= 4096 and 4 * @pages_per_chunk <= 1 << 20

// What a chunk holds, at a position that counts from its start.
pub spec fn Store.byte(self, contents: Contents, at: Int) -> u8 {
  page_byte(@device, @page(contents, @page_of(at)), @within_page(at))
}

// Whether a byte of a chunk has been discarded, and hasn't been written since.
pub spec fn Store.is_discarded(
  self,
  contents: Contents,
  discards: Discards,
  index: Int,
  at: Int,
) -> Bool {
  n = @page_of(at)
  @page(contents, n) == discarded_page or discards.has(@page_index(index, n), @within_page(at))
}

// From `extent` on, nothing has been done to any page of a chunk, and no byte is discarded.
pub spec fn Store.ends_by(
  self,
  contents: Contents,
  discards: Discards,
  index: Int,
  extent: Int,
) -> Bool {
  @is_unwritten_from(contents, extent) and every at in 0..@chunk_size {
    at < extent or not @is_discarded(contents, discards, index, at)
  }
}

pub spec fn Store.is_unwritten_from(self, contents: Contents, extent: Int) -> Bool {
  every n in 0..@pages_per_chunk {
    n * usual_page_size < extent or @page(contents, n) == unwritten_page
  }
}

// A chunk has the same pages as before, from `end` on.
pub spec fn Store.spares_from(
  self,
  contents: Contents,
  end: Int,
  before: Store,
  old_contents: Contents,
) -> Bool {
  every n in 0..@pages_per_chunk {
    n * usual_page_size < end or @page(contents, n) == before.page(old_contents, n)
  }
}

// An extent is the part of a chunk that its volume uses, in whole pages (see volume_end.stet).
pub spec fn Store.is_extent(self, extent: Int) -> Bool {
  extent == @chunk_size or (extent < @chunk_size and extent % usual_page_size == 0)
}

spec fn Store.page_of(self, at: Int) -> Int {
  if @pages_per_chunk == 1 { 0 } else { at / usual_page_size }
}

spec fn Store.within_page(self, at: Int) -> Int {
  if @pages_per_chunk == 1 { at } else { at % usual_page_size }
}

// The index of a chunk's page n among all of its volume's pages.
spec fn Store.page_index(self, index: Int, n: Int) -> Int { index * @pages_per_chunk + n }

spec fn Store.page(self, contents: Contents, n: Int) -> u32 {
  if @pages_per_chunk == 1 or contents == blank { return contents }
  @tables.page_at(contents, n)
}

spec fn page_byte(device: Device, page: u32, at: Int) -> u8 {
  if page < page_limit { device.byte(page, at) } else { 0 }
}

pub fn Store.new(chunk_size: ChunkSize) -> Store {
  claim result.chunk_size == chunk_size and result.is_sound()

  page_size = min(chunk_size, usual_page_size)
  pages_per_chunk = chunk_size / page_size
  Store {
    chunk_size,
    device: Device.new(page_size),
    pages_per_chunk,
    tables: Tables.new(pages_per_chunk),
  }
}

pub fn Store.pages_in_use(self) -> Int { @device.pages_in_use() }

pub fn Store.page_bytes(self) -> Int { @device.page_size }

// The memory that the numbers of one chunk's pages take.
pub fn Store.table_bytes(self) -> Int { @pages_per_chunk * bytes_per_page_number }

// Returns the contents of a new chunk that's all zeros, and yet isn't blank.
pub fn Store.add_zeros(edit self) -> Contents {
  spec was = old self

  claim @chunk_size == was.chunk_size
  claim if was.is_sound() {
    @is_sound() and result != blank and @changed_only(blank, result, was)
  }

  claim if was.is_sound() {
    @is_unwritten_from(result, 1) and every at in 0..@chunk_size { @byte(result, at) == 0 }
  }

  claim every discards: Discards, index: Int {
    if was.is_sound() and was.holds(blank, discards, index) {
      @holds(result, discards, index) and every at in 0..@chunk_size {
        @is_discarded(result, discards, index, at) == was.is_discarded(blank, discards, index, at)
      }
    }
  }

  if @pages_per_chunk == 1 { @device.allocate(0, []) } else { @tables.add() }
}

// Reads from `start` bytes into a chunk.
pub inline fn Store.read(self, contents: Contents, start: Int, edit out: [u8]) {
  require 0 <= start, out.size <= @chunk_size - start
  claim every at in 0..out.size { out[at] == @byte(contents, start + at) }

  if @pages_per_chunk == 1 or contents == blank { return @read_page(contents, start, edit out) }

  for part in split(start, out.size, usual_page_size) {
    invariant _rest.is_rest_of(start, out.size, usual_page_size)
    invariant every at in 0.._rest.done { out[at] == @byte(contents, start + at) }

    page = @tables.page(contents, part.index)
    @read_page(page, part.start, edit out[part.done..part.done + part.size])
  }
}

// Writes at `start` bytes into the chunk that has the given index in its volume.
pub fn Store.write(
  edit self,
  edit contents: Contents,
  edit discards: Discards,
  index: Int,
  start: Int,
  data: [u8],
) {
  require 0 <= start, 0 < data.size <= @chunk_size - start
  spec was = old self
  spec was_sound = was.is_sound() and was.holds(old contents, old discards, index)

  claim @chunk_size == was.chunk_size
  claim if was_sound {
    @is_sound() and @holds(contents, discards, index) and contents != blank
  }

  claim if was_sound {
    every at in 0..@chunk_size {
      @byte(contents, at)
        == if start <= at < start + data.size {
          data[at - start]
        } else {
          was.byte(old contents, at)
        }
    }
  }

  claim if was_sound {
    every at in 0..@chunk_size {
      @is_discarded(contents, discards, index, at)
        == (was.is_discarded(old contents, old discards, index, at)
          and not start <= at < start + data.size)
    }
  }

  claim if was_sound { @changed_only(old contents, contents, was) }
  claim if was_sound { @spares_from(contents, start + data.size, was, old contents) }
  claim @recorded_only(index, discards, old discards)

  if @pages_per_chunk == 1 {
    return write_page(edit @device, edit contents, edit discards, index, start, data)
  }

  @add_table(edit contents)
  for part in split(start, data.size, usual_page_size) {
    invariant _rest.is_rest_of(start, data.size, usual_page_size)
    invariant if was_sound {
      every at in 0..@chunk_size {
        @byte(contents, at)
          == if start <= at < start + _rest.done {
            data[at - start]
          } else {
            was.byte(old contents, at)
          }
      }
    }

    invariant if was_sound {
      every at in 0..@chunk_size {
        @is_discarded(contents, discards, index, at)
          == (was.is_discarded(old contents, old discards, index, at)
            and not start <= at < start + _rest.done)
      }
    }

    spec before = self
    spec recorded = discards
    proof if was_sound { page_is_sound(self, contents, discards, index, part.index) }
    var page = @tables.page(contents, part.index)
    if not has_data(page) { @tables.list(contents, part.index / group_size) }
    bytes = data[part.done..part.done + part.size]
    page_index = index * @pages_per_chunk + part.index
    write_page(edit @device, edit page, edit discards, page_index, part.start, bytes)
    @tables.set(contents, part.index, page)
    proof if was_sound {
      page_changed(before, self, contents, recorded, discards, index, part.index)
      changes_add_up(was, before, self, old contents, contents, contents)
    }
  }
}

// Returns true if all of the chunk's extent has now been discarded, and then it's blank again.
pub fn Store.discard(
  edit self,
  edit contents: Contents,
  edit discards: Discards,
  index: Int,
  start: Int,
  end: Int,
  extent: Int,
) -> Bool {
  require 0 <= start < end <= extent <= @chunk_size
  spec was = old self
  spec was_sound = was.is_sound()
    and was.holds(old contents, old discards, index)
    and was.is_extent(extent)
    and was.ends_by(old contents, old discards, index, extent)

  // A chunk goes exactly when every byte of its extent has been discarded, and not written since.
  claim if was_sound {
    result == every at in 0..extent {
      start <= at < end or was.is_discarded(old contents, old discards, index, at)
    }
  }

  claim if was_sound {
    every at in 0..@chunk_size {
      @byte(contents, at) == (if start <= at < end { 0 } else { was.byte(old contents, at) })
        and @is_discarded(contents, discards, index, at)
          == (not result
            and (start <= at < end or was.is_discarded(old contents, old discards, index, at)))
    }
  }

  claim if was_sound {
    @is_sound() and @holds(contents, discards, index) and @changed_only(old contents, contents, was)
  }

  claim if was_sound and not result {
    @is_unwritten_from(contents, extent) and @spares_from(contents, end, was, old contents)
  }

  claim if result { contents == blank }
  claim if was_sound and not result and old contents != blank { contents != blank }
  claim @chunk_size == was.chunk_size and @recorded_only(index, discards, old discards)

  if @pages_per_chunk == 1 {
    discard_page(edit @device, edit contents, edit discards, index, start, end)
    if contents != discarded_page { return false }
    contents = blank
    return true
  }

  if contents == blank and end - start == extent { return true }

  @add_table(edit contents)
  prove if was_sound { @holds(contents, discards, index) }
  spec tabled = self
  @erase(edit discards, Erasure { contents, index, start, end, mark: :discarded })
  proof if was_sound {
    changes_add_up(was, tabled, self, old contents, contents, contents)
    prove @tables.is_sound()
    prove @is_unwritten_from(contents, extent)
  }

  pages = extent / usual_page_size
  proof if was_sound { marks_decide(self, contents, discards, index, pages) }
  if not @tables.is_discarded(contents, pages) { return false }

  proof if was_sound {
    marks_leave_no_record(self, contents, discards, index, pages)
  }

  @tables.release(contents)
  contents = blank
  proof if was_sound { blank_is_held(self, discards, index) }
  true
}

// Forgets all that was done to a chunk from `start` on, so those bytes are zeros that don't count
// as discarded. The chunk can't be blank.
pub fn Store.cut(
  edit self,
  edit contents: Contents,
  edit discards: Discards,
  index: Int,
  start: Int,
  extent: Int,
) {
  require 0 < start <= extent <= @chunk_size, contents != blank
  spec was = old self
  spec was_sound = was.is_sound()
    and was.holds(old contents, old discards, index)
    and was.is_extent(extent)
    and was.ends_by(old contents, old discards, index, extent)

  claim if was_sound {
    every at in 0..@chunk_size {
      @byte(contents, at) == (if at < start { was.byte(old contents, at) } else { 0 })
        and @is_discarded(contents, discards, index, at)
          == (at < start and was.is_discarded(old contents, old discards, index, at))
    }
  }

  claim if was_sound {
    @is_unwritten_from(contents, start) and contents == old contents
  }

  claim if was_sound {
    @is_sound() and @holds(contents, discards, index) and @changed_only(contents, contents, was)
  }

  claim @chunk_size == was.chunk_size and @recorded_only(index, discards, old discards)

  if start == extent { return }
  if @pages_per_chunk == 1 {
    return cut_page(edit @device, edit contents, edit discards, index, start)
  }

  @erase(edit discards, Erasure { contents, index, start, end: extent, mark: :unwritten })
}

// Gives a chunk a table, if it's blank.
inline fn Store.add_table(edit self, edit contents: Contents) {
  spec was = old self

  proved require @pages_per_chunk > 1
  claim contents != blank
  claim identical(@device, was.device) and @pages_per_chunk == was.pages_per_chunk
  claim if was.is_sound() and was.has(old contents) {
    @is_sound()
      and @has(contents)
      and @changed_only(old contents, contents, was)
      and every n in 0..@pages_per_chunk {
        @page(contents, n) == was.page(old contents, n)
          and @is_listed(contents, n) == was.is_listed(old contents, n)
      }
  }

  if contents == blank { contents = @tables.add() }
}

inline fn Store.read_page(self, page: u32, start: Int, edit out: [u8]) {
  claim every at in 0..out.size { out[at] == page_byte(@device, page, start + at) }

  if has_data(page) { @device.read(page, start, edit out) } else { out.fill(0) }
}

fn has_data(page: u32) -> Bool { page < page_limit }

inline fn write_page(
  edit device: Device,
  edit page: u32,
  edit discards: Discards,
  index: Int,
  start: Int,
  data: [u8],
) {
  spec was_sound = is_sound_page(old device, old page, old discards, index)

  proved require 0 <= start and 0 < data.size <= device.page_size - start
  claim device.page_size == old device.page_size and discards.changed_only(index, old discards)
  claim if was_sound {
    is_sound_page(device, page, discards, index)
      and page < page_limit
      and moved_only(old device, old page, device, page)
      and (every at in 0..device.page_size {
        page_byte(device, page, at)
          == if start <= at < start + data.size {
            data[at - start]
          } else {
            page_byte(old device, old page, at)
          }
      })
      and every at in 0..device.page_size {
        discards.has(index, at)
          == ((old page == discarded_page or (old discards).has(index, at))
            and not start <= at < start + data.size)
      }
  }

  end = start + data.size
  if page == discarded_page {
    // What the write leaves of the page is still discarded.
    size = device.page_size
    if start > 0 { _ = discards.record_discard(index, 0, start, size) }
    if end < size { _ = discards.record_discard(index, end, size, size) }
  } else if not discards.is_empty() {
    discards.forget(index, start, end)
  }

  if not has_data(page) {
    page = device.allocate(start, data)
  } else if data.size == device.page_size {
    // A free page can be fetched and filled while the old one's number is still on its way from
    // memory, which an overwrite in place would have to wait for.
    device.release(replace(edit page, device.allocate(0, data)))
  } else {
    device.overwrite(page, start, data)
  }
}

inline fn discard_page(
  edit device: Device,
  edit page: u32,
  edit discards: Discards,
  index: Int,
  start: Int,
  end: Int,
) {
  spec was_sound = is_sound_page(old device, old page, old discards, index)

  proved require 0 <= start < end <= device.page_size
  claim end - start < device.page_size or page == discarded_page
  claim device.page_size == old device.page_size and discards.changed_only(index, old discards)
  claim if was_sound {
    is_sound_page(device, page, discards, index)
      and moved_only(old device, old page, device, page)
      and (every at in 0..device.page_size {
        page_byte(device, page, at)
          == if start <= at < end { 0 } else { page_byte(old device, old page, at) }
      })
      and every at in 0..device.page_size {
        (page == discarded_page or discards.has(index, at))
          == (old page == discarded_page or (old discards).has(index, at) or start <= at < end)
      }
  }

  if page == discarded_page { return }

  is_whole = end - start == device.page_size
  if (is_whole and discards.is_empty())
      or discards.record_discard(index, start, end, device.page_size) {
    if has_data(page) { device.release(page) }
    page = discarded_page
  } else if has_data(page) {
    device.clear(page, start, end)
  }
}

fn cut_page(edit device: Device, edit page: u32, edit discards: Discards, index: Int, start: Int) {
  spec was_sound = is_sound_page(old device, old page, old discards, index)

  proved require 0 <= start < device.page_size
  claim device.page_size == old device.page_size and discards.changed_only(index, old discards)
  claim page == if start == 0 or old page == discarded_page { unwritten_page } else { old page }
  claim if was_sound {
    is_sound_page(device, page, discards, index)
      and moved_only(old device, old page, device, page)
      and every at in 0..device.page_size {
        page_byte(device, page, at)
            == (if at < start { page_byte(old device, old page, at) } else { 0 })
          and discards.has(index, at)
            == (at < start and (old page == discarded_page or (old discards).has(index, at)))
      }
  }

  size = device.page_size
  discards.forget(index, start, size)
  if start == 0 {
    if has_data(page) { device.release(page) }
    page = unwritten_page
  } else if page == discarded_page {
    // What's left of the page is still discarded.
    _ = discards.record_discard(index, 0, start, size)
    page = unwritten_page
  } else if has_data(page) {
    device.clear(page, start, size)
  }
}
