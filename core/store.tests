const page = usual_page_size

// A store with one chunk in it.
type OneChunk { store: Store, contents: Contents = blank, discards: Discards = Discards.new() }

fn OneChunk.write(edit self, start: Int, data: [u8]) {
  require 0 < data.size <= @store.chunk_size - start

  @store.write(edit @contents, edit @discards, 5, start, data)
}

fn OneChunk.discard(edit self, start: Int, end: Int) -> Bool {
  @store.discard(edit @contents, edit @discards, 5, start, end)
}

fn OneChunk.read(self, start: Int, length: Int) -> List<u8> {
  var out = List.filled(length, u8(9))
  @store.read(@contents, start, edit out)
  out
}

test "only the pages that have data take memory" {
  var chunk = OneChunk { store: Store.new(16 * page) }
  expect chunk.read(page - 1, 2) == [0, 0]
  chunk.write(3 * page - 1, "ab")
  expect chunk.store.pages_in_use() == 2
  expect chunk.read(2 * page - 1, page + 3) == concat([[0; page], "ab", [0]])

  expect not chunk.discard(0, 3 * page + 1)
  expect chunk.store.pages_in_use() == 1 and chunk.read(3 * page - 1, 2) == [0, 0]
}

test "overwriting a whole page, again and again, keeps one page" {
  var chunk = OneChunk { store: Store.new(each(page, 2 * page)) }
  for byte in 1..5 { chunk.write(0, List.filled(page, u8(byte))) }
  expect chunk.store.pages_in_use() == 1 and chunk.read(page - 2, 2) == [4, 4]
}

test "a write into a discarded page leaves the rest of it discarded" {
  var chunk = OneChunk { store: Store.new(2 * page) }
  expect not chunk.discard(0, page)
  chunk.write(10, "ab")
  expect not chunk.discard(page, 2 * page) and not chunk.discard(10, 11)
  expect chunk.discard(11, 12)
}

test "a chunk that's all discarded leaves nothing behind" {
  size = each(7, page, page + 1, 3 * page)
  var chunk = OneChunk { store: Store.new(size) }
  chunk.write(0, List.filled(size, u8(1)))
  expect not chunk.discard(1, 2) and chunk.discard(0, size)
  expect chunk.store.pages_in_use() == 0 and chunk.store.table_numbers.in_use() == 0
  expect chunk.discards.is_empty() and chunk.store.tables.all(number => number == unwritten)
}
