import thinpool { Pool }

test "a chunk may be up to a page, or whole pages up to 1 GiB" {
  size = each(1, 7, 4095, 4096, 8192, 12_288, 503_808, 1 << 30)
  pool = Pool.new(size, 1)
  expect pool.chunk_size == size and pool.usage().capacity == 1
}

test "a chunk of more than a page that isn't whole pages is refused" {
  expect Pool.new(each(4097, 5000, 65_535, 500_000, (1 << 30) - 1), 1) fails :bad_chunk_size
}

test "a chunk of no bytes, or of more than 1 GiB, is refused" {
  expect Pool.new(each(0, -4096, (1 << 30) + 4096, 1 << 40, 1 << 56), 1) fails :bad_chunk_size
}

test "a bad chunk size is reported before a bad number of chunks" {
  expect Pool.new(5000, each(-1, 1 << 33)) fails :bad_chunk_size
}

test "the largest chunk can be reserved, written and freed" {
  size = 1 << 30
  var pool = Pool.new(size, 1)
  disk = pool.create_volume(1 << 40, reserved_chunks: 1)
  expect pool.write(disk, size - 1, "A") == :done
  expect pool.read(disk, size - 2, 3) == [0, 'A', 0]
  pool.discard(disk, 0, size)
  expect pool.usage().used == 0
}
