import thinpool { Finished, Pool, Ticket }
import ./helpers { shown, ticket_of }

fn written(edit pool: Pool) -> List<Ticket> {
  finished = pool.take_finished()
  expect finished.all(each => each.outcome == :written and not pool.is_waiting(each.ticket))
  finished.map(each => each.ticket)
}

test "writes get new space in the order they came" {
  var pool = Pool.new(4, 0)
  ann = pool.create_volume(40)
  bo = pool.create_volume(40)
  first = ticket_of(pool.write(bo, 20, "12345"))
  second = ticket_of(pool.write(ann, 0, "a"))
  third = ticket_of(pool.write(bo, 0, "b"))
  usage = pool.usage()
  expect usage.waiting_writes == 3 and usage.waiting_bytes == 7 and usage.chunks_wanted == 4

  pool.add_chunks(1)
  expect written(edit pool).is_empty() and pool.is_waiting(first)
  pool.add_chunks(2)
  expect written(edit pool) == [first, second] and pool.read(bo, 20, 5) == "12345"
  pool.discard(ann, 0, 4)
  expect written(edit pool) == [third] and pool.read(bo, 0, 4) == ['b', 0, 0, 0]
}

test "a write to a chunk that's already wanted shares that chunk's place in line" {
  var pool = Pool.new(4, 0)
  a = pool.create_volume(4)
  b = pool.create_volume(4)
  expect pool.write(a, 0, "a") == :waiting(Ticket(1))
  expect pool.write(b, 0, "b") == :waiting(Ticket(2))
  expect pool.write(a, 2, "c") == :waiting(Ticket(3))
  expect pool.usage().chunks_wanted == 2

  pool.add_chunks(1)
  expect written(edit pool) == [Ticket(1), Ticket(3)] and pool.is_waiting(Ticket(2))
  expect shown(pool, a) == "a.c."
}

test "overwrites and reserved writes go ahead while others wait" {
  var pool = Pool.new(4, 2)
  ann = pool.create_volume(40, reserved_chunks: 1)
  bo = pool.create_volume(40)
  expect pool.write(bo, 0, "old") == :done
  ticket = ticket_of(pool.write(bo, 4, "more"))
  expect pool.write(bo, 0, "new") == :done and pool.read(bo, 0, 3) == "new"
  expect pool.write(ann, 8, "mine") == :done
  expect pool.is_waiting(ticket)
}

test "a chunk freed within a reservation goes to its owner, even from the back of the line" {
  var pool = Pool.new(4, 1)
  ann = pool.create_volume(40, reserved_chunks: 1)
  bo = pool.create_volume(40)
  expect pool.write(ann, 0, "a") == :done
  ahead = ticket_of(pool.write(bo, 0, "b"))
  behind = ticket_of(pool.write(ann, 4, "c"))
  pool.discard(ann, 0, 4)
  expect written(edit pool) == [behind]
  pool.discard(ann, 4, 4)
  expect pool.is_waiting(ahead) and pool.usage().reserved_unused == 1
}

test "a waiting write doesn't undo a later overwrite" {
  var pool = Pool.new(4, 1)
  disk = pool.create_volume(8)
  _ = ticket_of(pool.write(disk, 0, "aaaaaaaa"))
  expect pool.write(disk, 0, "bb") == :done
  _ = ticket_of(pool.write(disk, 6, "cc"))
  pool.add_chunks(1)
  expect written(edit pool).size == 2 and pool.read(disk, 0, 8) == "bbaaaacc"
}

test "a waiting write doesn't undo a later discard" {
  var pool = Pool.new(4, 0)
  disk = pool.create_volume(4)
  _ = ticket_of(pool.write(disk, 0, "aaaa"))
  pool.discard(disk, 1, 3)
  _ = ticket_of(pool.write(disk, 2, "b"))
  pool.add_chunks(1)
  expect pool.read(disk, 0, 4) == ['a', 0, 'b', 0]
}

test "a waiting write whose chunk is all discarded finishes without space" {
  var pool = Pool.new(4, 0)
  disk = pool.create_volume(4)
  ticket = ticket_of(pool.write(disk, 0, "aaaa"))
  for offset in [0, 2] { pool.discard(disk, offset, 2) }
  expect written(edit pool) == [ticket]
  pool.add_chunks(1)
  expect pool.usage().used == 0 and pool.read(disk, 0, 4) == [0; 4]
}

test "a reservation can't be raised past those who wait, and lowering it lets them go" {
  var pool = Pool.new(4, 2)
  ann = pool.create_volume(40, reserved_chunks: 2)
  bo = pool.create_volume(40)
  expect pool.write(ann, 0, "a") == :done
  ticket = ticket_of(pool.write(bo, 0, "b"))
  expect pool.set_reservation(bo, 1) fails :no_room_to_reserve
  expect pool.create_volume(40, reserved_chunks: 1) fails :no_room_to_reserve

  pool.set_reservation(ann, 0)
  expect written(edit pool) == [ticket] and pool.volume_usage(ann).used == 1
}

test "deleting a volume ends its waiting writes, and gives its space to the others" {
  var pool = Pool.new(6, 1)
  ann = pool.create_volume(60, reserved_chunks: 1)
  bo = pool.create_volume(60)
  dropped = ticket_of(pool.write(ann, 0, "secret and more"))
  kept = ticket_of(pool.write(bo, 5, "b"))
  pool.delete_volume(ann)
  expect pool.take_finished() == [
    Finished { ticket: dropped, outcome: :volume_deleted },
    Finished { ticket: kept, outcome: :written },
  ]

  expect pool.read(bo, 0, 6) == [0, 0, 0, 0, 0, 'b']
  expect pool.create_volume(60) != ann
  expect pool.read(ann, 0, 1) fails :no_such_volume
  expect pool.delete_volume(ann) fails :no_such_volume
  expect pool.set_reservation(ann, 0) fails :no_such_volume
}

test "the last chunk of a volume can wait, at each size where the B-tree's keys end" {
  size = each((1 << 31) - 1, 1 << 31, (1 << 31) + 1, Int.max_value())
  var pool = Pool.new(1, 0)
  disk = pool.create_volume(size)
  ticket = ticket_of(pool.write(disk, size - 2, "ab"))
  expect pool.lookup(disk, size - 1) is none

  pool.add_chunks(2)
  expect written(edit pool) == [ticket] and pool.read(disk, size - 3, 3) == [0, 'a', 'b']
  pool.discard(disk, 0, size)
  expect pool.usage().used == 0
}

test "a waiting chunk remembers each of many small discards, before and after it's assigned" {
  size = each(4095, 4096, 3 * 4096)
  var pool = Pool.new(size, 0), expected = List.filled(size, u8(0))
  disk = pool.create_volume(size)
  offsets = List.filled_by(each(1, 20, 200), n => n * (size / 200))
  for offset in offsets { _ = ticket_of(pool.write(disk, offset, "abcd")) }
  for offset in offsets {
    pool.discard(disk, offset + 1, 10)
    _ = ticket_of(pool.write(disk, offset + 2, "X"))
    expected[offset..offset + 3].copy_from(['a', 0, 'X'])
  }

  is_assigned = each(true, false)
  if is_assigned {
    pool.add_chunks(1)
    expect pool.read(disk, 0, size) == expected
  }

  // This discards just the bytes that are left, and the chunk goes with the last one.
  for n, offset in offsets {
    pool.discard(disk, offset + 11, (offsets.get(n + 1) else size) - offset - 11)
    pool.discard(disk, offset, 1)
    expect pool.usage().used == Int(is_assigned)
    expect pool.usage().chunks_wanted == Int(not is_assigned)
    pool.discard(disk, offset + 2, 1)
  }

  expect pool.usage().used == 0 and written(edit pool).size == 2 * offsets.size
}
