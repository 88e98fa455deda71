import ./numbers { audit_numbers }

pub fn audit_device(device: Device, held: [u32]) { audit_numbers(device.numbers, held) }

test "a reused page has nothing left of its old bytes" {
  var device = Device.new(6)
  first = device.allocate(0, "secret")
  device.release(first)
  expect device.allocate(2, "hi") == first
  expect device.bytes(first) == [0, 0, 'h', 'i', 0, 0]
}

test "a reused page is cleared on both sides of its data, whatever its size" {
  page_size = each(3, 65, 1000, 4095, 4096)
  offset = each(0, page_size / 2, page_size - 1)
  var device = Device.new(page_size), expected = List.filled(page_size, u8(0))
  first = device.allocate(0, List.filled(page_size, u8(0xff)))
  device.release(first)
  expect device.allocate(offset, "x") == first

  expected[offset] = 'x'
  expect device.bytes(first) == expected
}

test "pages don't overlap, within a slab or across slabs" {
  slab_size = 2048
  page_size = each(3, slab_size / 4, slab_size / 3, slab_size + 1)
  var device = Device.new(page_size, slab_size)
  pages = List.filled_by(5, n => device.allocate(0, [u8(n)]))
  for n, page in pages { device.bytes(page)[page_size - 1] = u8(100 + n) }
  for n, page in pages {
    bytes = device.bytes(page)
    expect bytes.size == page_size and bytes[0] == n and bytes[page_size - 1] == 100 + n
  }
}
