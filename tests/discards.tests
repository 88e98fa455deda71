import thinpool { Pool, audit }
import ./helpers { used }

test "a discarded chunk goes to another volume without its bytes" {
  var pool = Pool.new(6, 1)
  ann = pool.create_volume(60)
  bo = pool.create_volume(60)
  expect pool.write(ann, 6, "secret") == :done
  chunk = pool.lookup(ann, 6)
  pool.discard(ann, 6, 6)

  expect pool.write(bo, 2, "hi") == :done
  expect pool.lookup(bo, 0) == chunk
  expect pool.read(bo, 0, 6) == [0, 0, 'h', 'i', 0, 0]
  expect pool.read(ann, 6, 6) == [0; 6]
}

type Leaving = discarding | discarding_in_halves | deleting

test "a chunk's last owner leaves no byte in it, at any chunk size, and however it left" {
  size = each(2, 4094, 4096, 8192, 12_288, 65_536, 102_400, 1 << 20)
  var pool = Pool.new(size, 1), expected = List.filled(size, u8(0))
  ann = pool.create_volume(size)
  bo = pool.create_volume(size)
  expect pool.write(ann, 0, List.filled(size, u8(0xff))) == :done

  // Bo's write either waits for the chunk, or comes once it's free.
  offset = each(0, size / 2, size - 1)
  waits = each(true, false)
  if waits { expect pool.write(bo, offset, "x") is :waiting(_) }
  match each(Leaving.all) {
    :discarding => pool.discard(ann, 0, size)
    :discarding_in_halves => for start in [size / 2, 0] { pool.discard(ann, start, size / 2) }
    :deleting => pool.delete_volume(ann)
  }

  if not waits { expect pool.write(bo, offset, "x") == :done }
  expected[offset] = 'x'
  expect pool.read(bo, 0, size) == expected
}

test "a discard frees the chunks that it covers, and zeros its ends" {
  var pool = Pool.new(4, 3)
  disk = pool.create_volume(12)
  expect pool.write(disk, 0, "abcdefghijkl") == :done
  pool.discard(disk, 1, 10)
  expect pool.read(disk, 0, 12) == concat(["a", [0; 10], "l"])
  expect pool.usage().used == 2 and pool.lookup(disk, 4) is none
}

test "the chunk that was freed last is assigned first, even to a write of zeros" {
  var pool = Pool.new(4, 3)
  a = pool.create_volume(12)
  b = pool.create_volume(12)
  expect pool.write(a, 0, "ABCDEFGHIJKL") == :done
  pool.discard(a, 0, 12)

  expect pool.write(b, 0, [0; 12]) == :done and used(pool, b) == 3
  expect pool.lookup(b, 0) == 2 and pool.lookup(b, 4) == 1 and pool.lookup(b, 8) == 0
}

test "partial discards add up, but a repeated one counts once" {
  var pool = Pool.new(4, 1)
  disk = pool.create_volume(4)
  expect pool.write(disk, 0, "abcd") == :done
  for offset in [0, 0, 1, 1] { pool.discard(disk, offset, 2) }
  expect pool.read(disk, 0, 4) == [0, 0, 0, 'd']
  pool.discard(disk, 3, 1)
  expect pool.usage().used == 0
}

test "a byte that's written again has to be discarded again" {
  var pool = Pool.new(4, 1)
  disk = pool.create_volume(4)
  expect pool.write(disk, 0, "abcd") == :done
  pool.discard(disk, 0, 2)
  expect pool.write(disk, 1, "X") == :done
  pool.discard(disk, 2, 2)
  expect pool.read(disk, 0, 4) == [0, 'X', 0, 0]
  pool.discard(disk, 1, 1)
  expect pool.usage().used == 0
}

test "discarding just what was written keeps the chunk" {
  var pool = Pool.new(4, 1)
  disk = pool.create_volume(4)
  expect pool.write(disk, 0, "ab") == :done
  pool.discard(disk, 0, 2)
  expect pool.usage().used == 1
}

test "freeing a chunk forgets its discards" {
  var pool = Pool.new(4, 1)
  disk = pool.create_volume(4)
  expect pool.write(disk, 0, "ABCD") == :done
  pool.discard(disk, 0, 4)
  expect pool.usage().used == 0

  expect pool.write(disk, 0, "x") == :done
  pool.discard(disk, 0, 1)
  expect pool.usage().used == 1
  pool.discard(disk, 1, 3)
  expect pool.usage().used == 0
}

test "a volume's short last chunk can be freed" {
  var pool = Pool.new(4, 1)
  disk = pool.create_volume(6)
  expect pool.write(disk, 4, "ab") == :done
  pool.discard(disk, 4, 2)
  expect pool.usage().used == 0
}

test "a short last chunk goes with its last byte, and leaves no discard to its next owner" {
  chunk_size = 65_536
  size = each(2, 4095, 4096, 4097, 20_000, chunk_size - 1)
  var pool = Pool.new(chunk_size, each(0, 1))
  ann = pool.create_volume(size)
  _ = pool.write(ann, 0, List.filled(each(1, size), u8(0xff)))
  pool.discard(ann, 1, size - 1)
  _ = pool.write(ann, size - 1, "x")
  pool.discard(ann, 0, 1)
  pool.add_chunks(each(0, 1))
  expect pool.usage().used + pool.usage().chunks_wanted == 1
  pool.discard(ann, size - 1, 1)
  expect pool.usage().used + pool.usage().chunks_wanted == 0
  audit(pool)

  pool.add_chunks(1)
  bo = pool.create_volume(chunk_size)
  expect pool.write(bo, 0, "x") == :done
  pool.discard(bo, 0, chunk_size - 1)
  expect pool.usage().used == 1
}

test "all of the largest volume is discarded at once" {
  size = Int.max_value()
  var pool = Pool.new(each(1, 7, 4096), 2)
  disk = pool.create_volume(size)
  for offset in [0, size - 1] { expect pool.write(disk, offset, "x") == :done }
  expect pool.discard(disk, 1, size) fails :outside_volume
  pool.discard(disk, 0, size)
  expect pool.usage().used == 0
}
