import ./store { audit_store }

const size = 8

// The memory that scraps take, with the least that a write and a run could cost.
pub fn memory_of(scraps: Scraps) -> Int {
  scraps.written.sum(scrap => 32 + scrap.data.size) + 16 * scraps.discarded.runs.size
}

fn Scraps.bytes(self) -> List<u8> {
  var store = Store.new(size), discards = Discards.new(), out = List.filled(size, u8(9))
  contents = @store_in(edit store, edit discards, 0)
  audit_store(store, [contents])
  store.read(contents, 0, edit out)
  out
}

test "a write goes into the scraps that it meets, and adds only the bytes between them" {
  var scraps = Scraps.new(), expected = concat([[0], "ab", [0, 0], "cd", [0]])
  scraps.write(5, "cd")
  scraps.write(1, "ab")
  start = each(0..size)
  end = each(start + 1..=size)
  data = "STUVWXYZ".bytes[start..end]
  scraps.write(start, data)

  expected[start..end].copy_from(data)
  expect scraps.bytes() == expected
  expect scraps.written.sum(scrap => scrap.data.size) == expected.count(byte => byte != 0)
}

test "a cut keeps the writes and discards that come before it, and no others" {
  var scraps = Scraps.new()
  scraps.write(2, "abcde")
  scraps.write(3, "X")
  scraps.write(7, "Y")
  expect not scraps.discard(0, 1, size) and not scraps.discard(4, 6, size)
  start = each(1..=size)
  scraps.cut(start, size)

  before = concat([[0, 0], "aX", [0, 0], "eY"])
  expect scraps.bytes() == List.filled_by(size, at => if at < start { before[at] } else { 0 })

  // One byte is all that's left to discard, unless it was discarded before the cut.
  at = each(0..size)
  var is_all = at > 0 and scraps.discard(0, at, size)
  if at + 1 < size { is_all = scraps.discard(at + 1, size, size) }
  expect is_all == (at < start and at is 0 | 4 | 5)
}
