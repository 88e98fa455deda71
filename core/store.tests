import random
import ./device { audit_device }
import ./discards { audit_records }
import ./tables { audit_tables }

const page = usual_page_size

// Checks that these are all the chunks that there are, and that no two share a table or a page.
pub fn audit_store(store: Store, chunks: [Contents]) {
  pages = chunks.flat_map(contents => store.checked_pages(contents))
  audit_device(store.device, pages.filter(number => has_data(number)))
  if store.pages_per_chunk == 1 { return }

  audit_tables(store.tables, chunks.filter(contents => contents != blank))
}

// Checks that a volume has a record only for pages of its chunks that are partly discarded.
pub fn audit_discards(store: Store, discards: Discards, chunks: Map<Int, Contents>) {
  for page_index in audit_records(discards, store.device.page_size) {
    contents = chunks[page_index / store.pages_per_chunk]
    n = page_index % store.pages_per_chunk
    expect store.checked_pages(contents)[n] != discarded_page
    expect store.pages_per_chunk == 1 or store.tables.group(contents, n / group_size) is :listed
  }
}

// The memory of the pages and tables that chunks have.
pub fn bytes_in_use(store: Store) -> Int {
  store.pages_in_use() * store.device.page_size
    + store.tables.numbers.in_use() * store.pages_per_chunk * 4
}

fn Store.checked_pages(self, contents: Contents) -> List<u32> {
  if contents == blank { return [unwritten_page] }
  pages: List<u32> = if @pages_per_chunk == 1 {
    [contents]
  } else {
    List.filled_by(@pages_per_chunk, n => @tables.page(contents, n))
  }

  expect pages.any(number => number != discarded_page)
  pages
}

// A store with one chunk in it.
type OneChunk { store: Store, contents: Contents = blank, discards: Discards = Discards.new() }

fn OneChunk.write(edit self, start: Int, data: [u8]) {
  require 0 < data.size <= @store.chunk_size - start

  @store.write(edit @contents, edit @discards, 5, start, data)
}

fn OneChunk.discard(edit self, start: Int, end: Int) -> Bool {
  @store.discard(edit @contents, edit @discards, 5, start, end, @store.chunk_size)
}

fn OneChunk.cut(edit self, start: Int) {
  @store.cut(edit @contents, edit @discards, 5, start, @store.chunk_size)
}

fn OneChunk.read(self, start: Int, length: Int) -> List<u8> {
  var out = List.filled(length, u8(9))
  @store.read(@contents, start, edit out)
  out
}

test "only the pages that have data take memory" {
  var chunk = OneChunk { store: Store.new(16 * page) }
  expect chunk.read(page - 1, 2) == [0, 0]
  chunk.write(3 * page - 1, "ab")
  expect chunk.store.pages_in_use() == 2
  expect chunk.read(2 * page - 1, page + 3) == concat([[0; page], "ab", [0]])

  expect not chunk.discard(0, 3 * page + 1)
  expect chunk.store.pages_in_use() == 1 and chunk.read(3 * page - 1, 2) == [0, 0]
}

test "overwriting a whole page, again and again, keeps one page" {
  var chunk = OneChunk { store: Store.new(each(page, 2 * page)) }
  for byte in 1..5 { chunk.write(0, List.filled(page, u8(byte))) }
  expect chunk.store.pages_in_use() == 1 and chunk.read(page - 2, 2) == [4, 4]
}

test "a write into a discarded page leaves the rest of it discarded" {
  var chunk = OneChunk { store: Store.new(2 * page) }
  expect not chunk.discard(0, page)
  chunk.write(10, "ab")
  expect not chunk.discard(page, 2 * page) and not chunk.discard(10, 11)
  expect chunk.discard(11, 12)
}

test "a chunk that's all discarded leaves nothing behind" {
  size = each(7, page - 1, page, 3 * page)
  var chunk = OneChunk { store: Store.new(size) }
  chunk.write(0, List.filled(size, u8(1)))
  expect not chunk.discard(1, 2) and chunk.discard(0, size)
  expect chunk.store.pages_in_use() == 0 and chunk.store.tables.numbers.in_use() == 0
  expect chunk.contents == blank and chunk.discards.is_empty()
  audit_tables(chunk.store.tables, [])
}

test "what's cut from a chunk is zeros that don't count as discarded" {
  size = each(7, page, 3 * page)
  start = each(2, size / 3, size - 1)
  var chunk = OneChunk { store: Store.new(size) }
  chunk.write(0, List.filled(size, u8(1)))
  if each(true, false) { expect not chunk.discard(start, size) }
  chunk.cut(start)
  expect chunk.read(0, size) == List.filled_by(size, at => u8(Int(at < start)))
  expect chunk.store.pages_in_use() == start.ceil_div(page) and chunk.discards.is_empty()
  audit_store(chunk.store, [chunk.contents])

  expect not chunk.discard(0, size - 1) and chunk.discard(size - 1, size)
}

test "what's left of a discarded page is still discarded after a cut" {
  var chunk = OneChunk { store: Store.new(2 * page) }
  chunk.write(0, "a")
  expect not chunk.discard(1, 2 * page)
  chunk.cut(page + 10)
  expect not chunk.discard(0, 1) and chunk.discard(page + 10, 2 * page)
}

// The model has a cell for each half of a page, and the requests end near the groups' edges.
test "long discards and cuts agree with a model, wherever they end among the groups" (seed: u32) {
  half = page / 2
  var rng = random.new(seed)
  cells = 2 * (3 * group_size + rng.below(3))
  var chunk = OneChunk { store: Store.new(cells * half) }
  var bytes = List.filled(cells, u8(0)), is_discarded = List.filled(cells, false)
  for step in 1..40 {
    edges = List.filled_by(2, _ => {
      (rng.below(7) * group_size + rng.below(2) * rng.between(-3, 3)).clamp(0, cells)
    })

    from = min(min(edges[0], edges[1]), cells - 1)
    if chunk.contents == blank or rng.chance(0.2) {
      to = min(from + rng.between(1, 4), cells)
      chunk.write(from * half, List.filled((to - from) * half, u8(step)))
      bytes[from..to].fill(u8(step))
      is_discarded[from..to].fill(false)
    } else if from > 0 and rng.chance(0.2) {
      chunk.cut(from * half)
      bytes[from..].fill(0)
      is_discarded[from..].fill(false)
    } else {
      to = if rng.chance(0.3) { cells } else { max(max(edges[0], edges[1]), from + 1) }
      bytes[from..to].fill(0)
      is_discarded[from..to].fill(true)
      is_gone = chunk.discard(from * half, to * half)
      expect is_gone == not is_discarded.has(false)
      if is_gone {
        expect chunk.contents == blank
        is_discarded.fill(false)
      }
    }

    expect List.filled_by(cells, n => chunk.read(n * half, 1)[0]) == bytes
    audit_store(chunk.store, [chunk.contents])
    audit_discards(chunk.store, chunk.discards, Map.of_pairs([(5, chunk.contents)]))
  }
}
