import thinpool { Finished, Pool, Ticket, audit }
import ./helpers { shown, ticket_of, used }

test "a volume that grows keeps its chunks, and gains zeros" {
  var pool = Pool.new(4, 4)
  a = pool.create_volume(8)
  expect pool.write(a, 0, "ABCDEFGH") == :done
  expect pool.write(a, 8, "x") fails :outside_volume

  pool.resize(a, 14)
  expect pool.volume_usage(a).size == 14 and used(pool, a) == 2 and pool.lookup(a, 4) == 1
  expect shown(pool, a) == "ABCDEFGH......"
  expect pool.write(a, 12, "xy") == :done and used(pool, a) == 3
  expect pool.write(a, 14, "x") fails :outside_volume

  pool.resize(a, 14)
  expect shown(pool, a) == "ABCDEFGH....xy"
}

test "a volume that shrinks gives its chunks to the writes that wait" {
  var pool = Pool.new(4, 3)
  a = pool.create_volume(12)
  b = pool.create_volume(4)
  expect pool.write(a, 0, "ABCDEFGHIJKL") == :done
  ticket = ticket_of(pool.write(b, 0, "b"))

  pool.resize(a, 6)
  expect shown(pool, a) == "ABCDEF" and used(pool, a) == 2
  expect pool.take_finished() == [Finished { ticket, outcome: :written }]
    and shown(pool, b) == "b..."
  expect pool.read(a, 6, 1) fails :outside_volume

  pool.resize(a, 0)
  expect used(pool, a) == 0 and pool.usage().used == 1
}

test "a volume keeps its reservation, and has to stay large enough for it" {
  var pool = Pool.new(4, 4)
  a = pool.create_volume(16, reserved_chunks: 3)
  expect pool.write(a, 0, "AB") == :done and pool.write(a, 12, "CD") == :done
  expect pool.resize(a, 8) fails :reservation_exceeds_volume
  expect shown(pool, a) == "AB..........CD.."

  pool.resize(a, 9)
  expect used(pool, a) == 1 and pool.volume_usage(a).reserved == 3 and pool.usage().available == 1
  expect pool.set_reservation(a, 4) fails :reservation_exceeds_volume

  pool.resize(a, 13)
  pool.set_reservation(a, 4)
}

test "an image can't be resized, and a clone can't be smaller than it" {
  var pool = Pool.new(4, 4)
  image = pool.create_volume(10)
  expect pool.write(image, 0, "ABCDEFGHIJ") == :done
  pool.seal(image)
  x = pool.create_clone(image, 16)
  expect pool.resize(image, each(20, 10, -1)) fails :read_only
  expect pool.resize(x, -1) fails :negative_size
  expect pool.resize(x, 9) fails :smaller_than_image

  pool.resize(x, 10)
  pool.resize(x, 20)
  expect shown(pool, x) == "ABCDEFGHIJ.........." and used(pool, x) == 0
  expect pool.volume_usage(x).clone_of == image and pool.source(x, 19) == :hole

  pool.delete_volume(x)
  expect pool.resize(x, -1) fails :no_such_volume
}

test "a volume can grow in a full pool" {
  var pool = Pool.new(4, 1)
  a = pool.create_volume(8)
  expect pool.write(a, 0, "ABCD") == :done
  pool.resize(a, 16)
  ticket = ticket_of(pool.write(a, 12, "x"))

  pool.add_chunks(1)
  expect pool.take_finished() == [Finished { ticket, outcome: :written }]
  expect shown(pool, a) == "ABCD........x..."
}

test "what a shrink gave up doesn't come back, whether or not it was still waiting" {
  var pool = Pool.new(4, each(0..=3))
  a = pool.create_volume(12)
  _ = pool.write(a, 0, "ABCDEFGHIJKL")
  pool.resize(a, 6)
  pool.resize(a, 12)
  pool.add_chunks(3)
  expect shown(pool, a) == "ABCDEF......" and used(pool, a) == 2
  audit(pool)
}

test "a shrink wins over the writes that wait past the new end, as a discard would" {
  var pool = Pool.new(4, 0)
  a = pool.create_volume(12)
  across = ticket_of(pool.write(a, 2, "abcd"))
  past = ticket_of(pool.write(a, 8, "x"))

  pool.resize(a, 3)
  expect pool.take_finished() == [Finished { ticket: past, outcome: :written }]
  expect pool.is_waiting(across) and pool.usage().chunks_wanted == 1

  pool.add_chunks(3)
  expect pool.take_finished() == [Finished { ticket: across, outcome: :written }]
  expect shown(pool, a) == "..a" and pool.usage().used == 1
}

test "a write that's wholly past the new end still waits for the chunk that the end falls in" {
  var pool = Pool.new(4, 0)
  a = pool.create_volume(8)
  ticket = ticket_of(pool.write(a, 6, "x"))
  pool.resize(a, 5)
  usage = pool.usage()
  expect usage.waiting_writes == 1 and usage.waiting_bytes == 1 and usage.chunks_wanted == 1

  pool.add_chunks(1)
  expect pool.take_finished() == [Finished { ticket, outcome: :written }]
  pool.resize(a, 8)
  expect shown(pool, a) == "........" and used(pool, a) == 1
}

test "a chunk that a shrink frees within a reservation goes to that volume's waiting write" {
  var pool = Pool.new(4, 1)
  a = pool.create_volume(12, reserved_chunks: 1)
  b = pool.create_volume(4)
  expect pool.write(a, 8, "a") == :done
  expect pool.write(b, 0, "b") == :waiting(Ticket(1))
  expect pool.write(a, 0, "c") == :waiting(Ticket(2))

  pool.resize(a, 8)
  expect pool.take_finished() == [Finished { ticket: Ticket(2), outcome: :written }]
  expect pool.is_waiting(Ticket(1)) and shown(pool, a) == "c......."
}

// Each has a volume's end in one of its pages, and another place where it can end.
const shapes = [(8, 3, 6), (4096, 100, 4000), (65_536, 100, 4000), (65_536, 5000, 60_000)]

test "the bytes that a volume gains have to be discarded before their chunk is freed" {
  (chunk_size, small, large) = each(shapes)
  var pool = Pool.new(chunk_size, each(0, 1))
  a = pool.create_volume(each(small, large))
  _ = pool.write(a, 0, "ab")
  pool.discard(a, 1, pool.volume_usage(a).size - 1)
  pool.resize(a, small)
  pool.resize(a, large)

  pool.discard(a, 0, large - 1)
  expect pool.usage().used + pool.usage().chunks_wanted == 1
  pool.discard(a, large - 1, 1)
  expect pool.usage().used + pool.usage().chunks_wanted == 0
  audit(pool)
}

test "the first byte that a volume gains keeps a large chunk, whether it's assigned or waits" {
  (size, small) = (6 << 20, 2_097_153)
  chunks = each(0, 1)
  var pool = Pool.new(size, chunks)
  a = pool.create_volume(size)
  status = pool.write(a, 0, "x")
  expect (status == :done) == (chunks == 1)
  pool.discard(a, 1, size - 1)
  pool.resize(a, small)
  pool.resize(a, size)
  pool.discard(a, 0, 1)
  pool.discard(a, small + 1, size - small - 1)
  expect used(pool, a) == chunks and pool.usage().waiting_writes == 1 - chunks

  pool.discard(a, small, 1)
  expect used(pool, a) == 0
  if status is :waiting(ticket) {
    expect pool.take_finished() == [Finished { ticket, outcome: :written }]
  }
}

test "a chunk is freed once all that a shrink leaves of it is discarded, before or after" {
  (chunk_size, small, large) = each(shapes)
  var pool = Pool.new(chunk_size, each(0, 1))
  a = pool.create_volume(large)
  _ = pool.write(a, large - 2, "ab")
  pool.discard(a, 1, small - 1)
  if each(true, false) {
    pool.discard(a, 0, 1)
    pool.resize(a, small)
  } else {
    pool.resize(a, small)
    expect pool.usage().used + pool.usage().chunks_wanted == 1
    pool.discard(a, 0, 1)
  }

  expect pool.usage().used + pool.usage().chunks_wanted == 0
  audit(pool)
}

test "a volume can grow to the largest size and back, while its writes keep their turns" {
  var pool = Pool.new(each(1, 4096, 1 << 30), 1)
  a = pool.create_volume(3 * pool.chunk_size)
  expect pool.write(a, 0, "a") == :done
  first = ticket_of(pool.write(a, 2 * pool.chunk_size, "b"))

  pool.resize(a, Int.max_value())
  second = ticket_of(pool.write(a, Int.max_value() - 1, "c"))
  pool.add_chunks(1)
  expect pool.read(a, 2 * pool.chunk_size, 1) == ['b'] and not pool.is_waiting(first)
  expect pool.is_waiting(second)
  audit(pool)

  pool.resize(a, 1)
  expect shown(pool, a) == "a" and pool.usage().used == 1 and not pool.is_waiting(second)
  audit(pool)
}
