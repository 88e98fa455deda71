import thinpool { Pool, Problem, VolumeId }

test "a chunk may be up to a page, or whole pages up to 1 GiB" {
  size = each(1, 7, 4095, 4096, 8192, 12_288, 503_808, 1 << 30)
  pool = Pool.new(size, 1)
  expect pool.chunk_size == size and pool.usage().capacity == 1
}

test "a chunk of more than a page that isn't whole pages is refused" {
  expect Pool.new(each(4097, 5000, 65_535, 500_000, (1 << 30) - 1), 1) fails :bad_chunk_size
}

test "a chunk of no bytes, or of more than 1 GiB, is refused" {
  expect Pool.new(each(0, -4096, (1 << 30) + 4096, 1 << 40, 1 << 56), 1) fails :bad_chunk_size
}

test "a bad chunk size is reported before a bad number of chunks" {
  expect Pool.new(5000, each(-1, 1 << 33)) fails :bad_chunk_size
}

test "the largest chunk can be reserved, written and freed" {
  size = 1 << 30
  var pool = Pool.new(size, 1)
  disk = pool.create_volume(1 << 40, reserved_chunks: 1)
  expect pool.write(disk, size - 1, "A") == :done
  expect pool.read(disk, size - 2, 3) == [0, 'A', 0]
  pool.discard(disk, 0, size)
  expect pool.usage().used == 0
}

fn huge_volume(edit pool: Pool) -> VolumeId {
  disk = pool.create_volume(1 << 50)
  expect pool.write(disk, 0, "hello") == :done
  disk
}

test "a read of more than 1 GiB is refused, and changes nothing" {
  var pool = Pool.new(65_536, 1)
  disk = huge_volume(edit pool)
  usage = pool.usage()
  expect pool.read(disk, 0, each(1 << 50, (1 << 30) + 1)) fails :read_too_long
  expect pool.read(disk, 0, 5) == "hello".bytes and pool.usage() == usage
}

test "a read's volume and range are checked before its length, and a discard may be any length" {
  var pool = Pool.new(65_536, 1)
  disk = huge_volume(edit pool)
  expect pool.read(disk, 1, 1 << 50) fails :outside_volume
  pool.discard(disk, 0, 1 << 50)
  expect pool.usage().used == 0
  pool.delete_volume(disk)
  expect pool.read(disk, 0, 1 << 50) fails :no_such_volume
}

test "a refusal's text gives its limit" {
  expect "{Problem.bad_chunk_size}"
    == "a chunk needs from 1 to 4,096 bytes, or a multiple of 4,096 up to 2^30"
  expect "{Problem.read_too_long}" == "a read returns at most 2^30 bytes"
}
