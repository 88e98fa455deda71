// Holds the bytes of chunks, in the device's pages.
//
// A chunk whose size is a multiple of 4 KiB is cut into pages of that size, and any other is one
// page. Only a page that has data takes memory, so a small first write needn't clear a large chunk.
// Whole pages are marked as discarded where their numbers would be, and a volume's Discards only
// has the discards that cut through a page.

import ./device { Device, page_limit }
import ./discards { Discards }
import ./numbers { Numbers }
import ./parts { split }

const usual_page_size = 4096

// What stands in place of the number of a page that has no data, and reads as zeros.
const unwritten: u32 = page_limit
const discarded: u32 = page_limit + 1

// Says where a chunk's bytes are. It's the page of a chunk that has one, and otherwise the number
// of the chunk's table of pages.
pub type Contents = u32

// The contents of a chunk that nothing has been done to.
pub const blank: Contents = unwritten

pub type Store {
  pub readonly chunk_size: Size,
  device: Device,
  pages_per_chunk: Size,
  tables: List<u32> = [],  // Each is pages_per_chunk long.
  table_numbers: Numbers = Numbers.new(),
}

pub fn Store.new(chunk_size: Size) -> Store {
  require chunk_size > 0

  page_size = if chunk_size % usual_page_size == 0 { usual_page_size } else { chunk_size }
  Store { chunk_size, device: Device.new(page_size), pages_per_chunk: chunk_size / page_size }
}

pub fn Store.pages_in_use(self) -> Int { @device.pages_in_use() }

// Whether this many bytes would fill so little of a page and a table that, while they wait, they're
// better kept by themselves.
pub fn Store.is_scrap(self, size: Int) -> Bool { size < @device.page_size / 4 + @pages_per_chunk }

// Reads from `start` bytes into a chunk.
pub inline fn Store.read(self, contents: Contents, start: Int, edit out: [u8]) {
  require 0 <= start, out.size <= @chunk_size - start

  if @pages_per_chunk == 1 or contents == blank { return @read_page(contents, start, edit out) }

  for part in split(start, out.size, usual_page_size) {
    page = @tables[Int(contents) * @pages_per_chunk + part.index]
    @read_page(page, part.start, edit out[part.done..part.done + part.size])
  }
}

// Writes at `start` bytes into the chunk that has the given index in its volume.
pub fn Store.write(
  edit self,
  edit contents: Contents,
  edit discards: Discards,
  index: Int,
  start: Int,
  data: [u8],
) {
  require 0 <= start, 0 < data.size <= @chunk_size - start

  if @pages_per_chunk == 1 {
    return write_page(edit @device, edit contents, edit discards, index, start, data)
  }

  table = @table_start(edit contents)
  for part in split(start, data.size, usual_page_size) {
    edit page = @tables[table + part.index]
    bytes = data[part.done..part.done + part.size]
    page_index = index * @pages_per_chunk + part.index
    write_page(edit @device, edit page, edit discards, page_index, part.start, bytes)
  }
}

// Returns true if all of the chunk has now been discarded, and then it has no contents any more.
pub fn Store.discard(
  edit self,
  edit contents: Contents,
  edit discards: Discards,
  index: Int,
  start: Int,
  end: Int,
) -> Bool {
  require 0 <= start < end <= @chunk_size

  if @pages_per_chunk == 1 {
    discard_page(edit @device, edit contents, edit discards, index, start, end)
    return contents == discarded
  }

  if contents == blank and end - start == @chunk_size { return true }

  table = @table_start(edit contents)
  edit pages = @tables[table..table + @pages_per_chunk]
  for part in split(start, end - start, usual_page_size) {
    edit page = pages[part.index]
    page_index = index * @pages_per_chunk + part.index
    discard_page(edit @device, edit page, edit discards, page_index, part.start, part.end())
  }

  if not are_all_discarded(pages, start / usual_page_size) { return false }
  pages.fill(unwritten)
  @table_numbers.release(contents)
  true
}

// Returns where a chunk's table begins, and gives it one first if it's blank.
inline fn Store.table_start(edit self, edit contents: Contents) -> Int {
  if contents == blank {
    contents = @table_numbers.take_next()
    if contents == blank { panic("out of memory: the store has no more tables") }
    @tables.grow_to(@table_numbers.touched * @pages_per_chunk, unwritten)
  }

  Int(contents) * @pages_per_chunk
}

inline fn Store.read_page(self, page: u32, start: Int, edit out: [u8]) {
  if has_data(page) { @device.read(page, start, edit out) } else { out.fill(0) }
}

fn has_data(page: u32) -> Bool { page < page_limit }

inline fn write_page(
  edit device: Device,
  edit page: u32,
  edit discards: Discards,
  index: Int,
  start: Int,
  data: [u8],
) {
  end = start + data.size
  if page == discarded {
    // What the write leaves of the page is still discarded.
    size = device.page_size
    if start > 0 { _ = discards.record_discard(index, 0, start, size) }
    if end < size { _ = discards.record_discard(index, end, size, size) }
  } else if not discards.is_empty() {
    discards.record_write(index, start, end)
  }

  if not has_data(page) {
    page = device.allocate(start, data)
  } else if data.size == device.page_size {
    // A free page can be fetched and filled while the old one's number is still on its way from
    // memory, which an overwrite in place would have to wait for.
    device.release(replace(edit page, device.allocate(0, data)))
  } else {
    device.overwrite(page, start, data)
  }
}

inline fn discard_page(
  edit device: Device,
  edit page: u32,
  edit discards: Discards,
  index: Int,
  start: Int,
  end: Int,
) {
  if page == discarded { return }

  is_whole = end - start == device.page_size
  if (is_whole and discards.is_empty())
      or discards.record_discard(index, start, end, device.page_size) {
    if has_data(page) { device.release(page) }
    page = discarded
  } else if has_data(page) {
    device.clear(page, start, end)
  }
}

// It looks outward from the latest discard. So discarding a huge chunk a page at a time, in either
// direction, doesn't go over the same pages again and again.
fn are_all_discarded(pages: [u32], latest: Size) -> Bool {
  require latest <= pages.size
  claim result == every page in pages { page == discarded }

  if latest > 0 and pages[latest - 1] != discarded { return false }
  if pages[latest..].any(page => page != discarded) { return false }
  pages[..latest].all(page => page == discarded)
}
