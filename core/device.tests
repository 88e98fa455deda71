test "a reused chunk has nothing left of its old bytes" {
  var device = Device.new(6)
  first = device.allocate(0, "secret")
  device.release(first)
  expect device.allocate(2, "hi") == first
  expect device.bytes(first) == [0, 0, 'h', 'i', 0, 0]
}

test "chunks don't overlap, within a slab or across slabs" {
  slab_size = 4 << 20
  chunk_size = each(3, slab_size / 4, slab_size / 3, slab_size + 1)
  var device = Device.new(chunk_size, slab_size)
  chunks = List.filled_by(5, n => device.allocate(0, [u8(n)]))
  for n, chunk in chunks { device.bytes(chunk)[chunk_size - 1] = u8(100 + n) }
  for n, chunk in chunks {
    bytes = device.bytes(chunk)
    expect bytes.size == chunk_size and bytes[0] == n and bytes[chunk_size - 1] == 100 + n
  }
}
