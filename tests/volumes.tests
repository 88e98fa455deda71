import thinpool { Pool, Usage, VolumeId }

test "a volume gets a chunk only where it's written" {
  var pool = Pool.new(4, 3)
  disk = pool.create_volume(1_000_000)
  expect pool.read(disk, 500, 3) == [0, 0, 0] and pool.usage().used == 0

  expect pool.write(disk, 503, "hello") == :done
  expect pool.read(disk, 502, 7) == concat([[0], "hello", [0]])
  expect pool.usage() == Usage { capacity: 3, used: 2, reserved_unused: 0, available: 1 }
  expect pool.lookup(disk, 499) is none and pool.lookup(disk, 508) is none
  expect pool.lookup(disk, 500) == 0 and pool.lookup(disk, 507) == 1
}

test "volumes don't see each other's bytes" {
  var pool = Pool.new(4, 2)
  ann = pool.create_volume(100)
  bo = pool.create_volume(100)
  expect pool.write(ann, 0, "ann") == :done
  expect pool.write(bo, 2, "bo") == :done
  expect pool.read(ann, 0, 4) == concat(["ann", [0]])
  expect pool.read(bo, 0, 4) == concat([[0, 0], "bo"])
}

test "a read clears the caller's buffer where there's no chunk" {
  var pool = Pool.new(2, 1), buffer = [u8(9); 6]
  disk = pool.create_volume(6)
  expect pool.write(disk, 2, "hi") == :done
  pool.read_into(disk, 0, edit buffer)
  expect buffer == [0, 0, 'h', 'i', 0, 0]
}

test "the last byte of the largest volume works" {
  size = Int.max_value()
  var pool = Pool.new(each(1, 7, 4096), 1 << 32)
  disk = pool.create_volume(size, reserved_chunks: 1 << 32)
  expect pool.write(disk, size - 3, "end") == :done
  expect pool.read(disk, size - 4, 4) == concat([[0], "end"])
}

test "a range outside the volume is refused, and an empty one takes no chunk" {
  var pool = Pool.new(4, 9)
  disk = pool.create_volume(10)
  expect pool.write(disk, each(-1, 9, 11, Int.max_value()), "ab") fails :outside_volume
  expect pool.read(disk, 1, each(-1, 10, Int.max_value())) fails :outside_volume
  expect pool.lookup(disk, 10) fails :outside_volume
  expect pool.write(VolumeId(7), 0, "a") fails :no_such_volume
  expect pool.discard(VolumeId(7), 0, 1) fails :no_such_volume
  expect pool.write(disk, 10, "") == :done
  expect pool.usage().used == 0
}

test "impossible sizes are refused" {
  expect Pool.new(each(0, -1, Int.max_value()), 1) fails :bad_chunk_size
  expect Pool.new(4, -1) fails :negative_size

  var pool = Pool.new(4, 2)
  expect pool.add_chunks(each((1 << 32) - 1, Int.max_value())) fails :too_many_chunks
  expect pool.create_volume(-1) fails :negative_size
  expect pool.create_volume(4, -1) fails :negative_size
  expect pool.create_volume(4, 2) fails :reservation_exceeds_volume
  expect pool.create_volume(Int.max_value(), each(3, 1 << 60)) fails :no_room_to_reserve
  expect pool.usage() == Usage { capacity: 2, used: 0, reserved_unused: 0, available: 2 }
}

test "a deleted volume's id never reaches a later volume" (picks: List<u8>) {
  var pool = Pool.new(4, 0), live = List<VolumeId>(), deleted = Set<VolumeId>()
  for pick in picks {
    if pick % 2 == 0 or live.is_empty() {
      disk = pool.create_volume(4)
      expect not deleted.has(disk) and not live.has(disk)
      live.push(disk)
    } else {
      disk = live.remove(Int(pick / 2) % live.size)
      pool.delete_volume(disk)
      deleted.add(disk)
    }
  }

  for disk in deleted { expect pool.read(disk, 0, 1) fails :no_such_volume }
}
