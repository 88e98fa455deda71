// These look at the memory that a pool takes, which a caller can't see.

test "tiny writes take no pages while they wait, however large the chunks are" {
  chunk_size = each(4096, 65_536, 1 << 40, (1 << 40) + 1)
  var pool = Pool.new(chunk_size, 0)
  disk = pool.create_volume(Int.max_value())
  for n in 0..100 {
    expect pool.write(disk, n / 2 * chunk_size + n, "tiny") is :waiting(_)
  }

  expect pool.store.pages_in_use() == 0

  pool.discard(disk, 0, 50 * chunk_size)
  expect pool.take_finished().size == 100 and pool.store.pages_in_use() == 0
}

test "a waiting write's pages are kept when it's served, and all go with its volume" {
  var pool = Pool.new(each(4096, 65_536), 0)
  disk = pool.create_volume(1 << 30)
  for _ in 0..3 {
    expect pool.write(disk, 60 << 10, List.filled(8192, u8(1))) is :waiting(_)
  }

  expect pool.store.pages_in_use() == 2

  pool.add_chunks(1)
  pool.discard(disk, 64 << 10, 1)
  expect pool.store.pages_in_use() == 2 and pool.usage().chunks_wanted == 1

  pool.delete_volume(disk)
  expect pool.store.pages_in_use() == 0 and pool.usage().waiting_bytes == 0
}
