import thinpool { Finished, Pool, VolumeId }
import ./helpers { shown, ticket_of, used }

const image = VolumeId(0)
const x = VolumeId(1)
const y = VolumeId(2)
const untouched = "ABCDEFGHIJ......"

fn usual_start() -> Pool {
  var pool = Pool.new(4, 4)
  expect pool.create_volume(10) == image
  expect pool.write(image, 0, "ABCDEFGHIJ") == :done
  pool.seal(image)
  expect pool.create_clone(image, 16) == x
  expect pool.create_clone(image, 16) == y
  pool
}

test "a clone starts with its image's bytes, and pays only for the chunks that it writes" {
  var pool = usual_start()
  expect pool.usage().used == 3 and used(pool, x) == 0 and shown(pool, x) == untouched
  expect pool.volume_usage(image).clones == 2 and pool.volume_usage(image).clone_of is none
  usage = pool.volume_usage(x)
  expect not usage.is_image and usage.clones == 0 and usage.clone_of == image

  expect pool.write(x, 5, "x") == :done
  expect shown(pool, x) == "ABCDExGHIJ......" and used(pool, x) == 1 and pool.usage().used == 4
  expect shown(pool, y) == untouched and shown(pool, image) == "ABCDEFGHIJ"
  expect pool.lookup(x, 0) is none and pool.lookup(x, 4) == 3
}

test "a clone shows its image while a write waits, and a later discard wins" {
  var pool = usual_start()
  expect pool.write(x, 5, "x") == :done
  ticket = ticket_of(pool.write(y, 3, "yy"))
  expect pool.usage().chunks_wanted == 2 and shown(pool, y) == untouched
  expect pool.write(x, 4, "z") == :done
  pool.discard(y, 4, 2)
  expect shown(pool, y) == "ABCD..GHIJ......"

  pool.add_chunks(1)
  expect shown(pool, y) == "ABCy..GHIJ......" and pool.is_waiting(ticket)
  pool.add_chunks(1)
  expect pool.take_finished() == [Finished { ticket, outcome: :written }]
  expect shown(pool, y) == "ABCy..GHIJ......" and used(pool, y) == 2
}

test "the image never comes back after a discard, and only later discards free a chunk" {
  var pool = usual_start()
  pool.discard(x, 1, 2)
  expect_x(pool, "A..DEFGH", chunks: 0)
  expect pool.write(x, 2, "x") == :done
  expect_x(pool, "A.xDEFGH", chunks: 1)
  pool.discard(x, 0, 1)
  pool.discard(x, 2, 2)
  expect_x(pool, "....EFGH", chunks: 1)
  pool.discard(x, 1, 1)
  expect_x(pool, "....EFGH", chunks: 0)
  expect pool.write(x, 3, "q") == :done
  expect_x(pool, "...qEFGH", chunks: 1)
}

fn expect_x(pool: Pool, start: Str, chunks: Int) {
  expect shown(pool, x) == "{start}IJ......" and used(pool, x) == chunks
  expect shown(pool, y) == untouched and used(pool, image) == 3
}

test "a waiting write doesn't bring the image back where it was discarded" {
  var pool = usual_start()
  pool.set_reservation(y, 1)
  pool.discard(x, 1, 1)
  ticket = ticket_of(pool.write(x, 0, "xxx"))
  expect_x(pool, "A.CDEFGH", chunks: 0)
  pool.discard(x, 0, 4)
  expect pool.take_finished() == [Finished { ticket, outcome: :written }]
  expect_x(pool, "....EFGH", chunks: 0)
}

test "a byte's source is the volume's own chunk, its image's, or a hole" {
  var pool = usual_start()
  expect pool.write(x, 5, "x") == :done
  expect pool.source(x, 0) == :image(0) and pool.source(x, 9) == :image(2)
  expect pool.source(x, 4) == :own(3) and pool.source(image, 0) == :own(0)
  expect pool.source(x, 10) == :hole and pool.source(x, 12) == :hole
  expect pool.source(x, each(-1, 16)) fails :outside_volume
  expect pool.source(VolumeId(9), 0) fails :no_such_volume
}

test "a byte that a clone has discarded is a hole" {
  var pool = usual_start()
  pool.discard(x, 1, 2)
  expect pool.source(x, 1) == :hole and pool.source(x, 3) == :image(0)
}

test "a clone takes a chunk to write what its image has, and that's the source until it's freed" {
  var pool = Pool.new(4, 2)
  base = pool.create_volume(4)
  expect pool.write(base, 0, "ABCD") == :done
  pool.seal(base)
  clone = pool.create_clone(base, 4)
  expect pool.write(clone, 0, "A") == :done
  expect used(pool, clone) == 1 and shown(pool, clone) == "ABCD"
  expect pool.source(clone, 3) == :own(1)

  pool.discard(clone, 3, 1)
  expect shown(pool, clone) == "ABC." and pool.source(clone, 3) == :own(1)
  pool.discard(clone, 0, 3)
  expect used(pool, clone) == 0 and pool.source(clone, 3) == :hole
}

test "a clone reserves as any new volume does" {
  var pool = Pool.new(4, 3)
  a = pool.create_volume(12, reserved_chunks: 3)
  b = pool.create_volume(8)
  expect pool.write(a, 0, "AB") == :done
  expect pool.write(b, 0, "b") is :waiting(_)
  pool.seal(a)

  expect pool.create_clone(a, 12, reserved_chunks: -1) fails :negative_size
  expect pool.create_clone(a, 12, reserved_chunks: 4) fails :reservation_exceeds_volume
  expect pool.create_clone(a, 12, reserved_chunks: 2) fails :no_room_to_reserve
  expect pool.volume_usage(a).clones == 0

  clone = pool.create_clone(a, 12, reserved_chunks: 1)
  expect pool.write(b, 4, "b") is :waiting(_)
  expect pool.write(clone, 1, "c") == :done
  expect shown(pool, clone) == "Ac.........."
}

test "only an image can be cloned, at its size or more, and a clone can't be sealed" {
  var pool = usual_start()
  expect pool.write(x, 3, "xx") is :waiting(_)
  expect pool.seal(x) fails :is_a_clone
  expect pool.create_clone(x, 1) fails :not_an_image
  ordinary = pool.create_volume(4)
  expect pool.create_clone(ordinary, 4) fails :not_an_image
  expect pool.create_clone(image, each(9, -1), each(0, -1, 100)) fails :smaller_than_image

  pool.seal(image)
  clone = pool.create_clone(image, 10)
  expect shown(pool, clone) == "ABCDEFGHIJ" and pool.volume_usage(image).clones == 3
}

test "an image can be deleted only after its last clone" {
  var pool = usual_start()
  pool.discard(x, 0, 16)
  pool.delete_volume(y)
  expect pool.delete_volume(image) fails :image_in_use

  z = pool.create_volume(8)
  ticket = ticket_of(pool.write(z, 3, "zz"))
  pool.delete_volume(x)
  pool.delete_volume(image)
  expect pool.take_finished() == [Finished { ticket, outcome: :written }]
  expect shown(pool, z) == "...zz..." and pool.usage().used == 2
  expect pool.create_clone(image, each(16, -1)) fails :no_such_volume
}

test "the largest clone works, whatever the size of its image" {
  most = Int.max_value()
  size = each(0, 5, most - 3, most)
  var pool = Pool.new(each(1, 7, 4096, 1 << 30), 10)
  base = pool.create_volume(size)
  if size > 0 { expect pool.write(base, size - 3, "end") == :done }
  pool.seal(base)
  clone = pool.create_clone(base, most)
  if size > 0 { expect pool.read(clone, size - 4, 4) == concat([[0], "end"]) }

  expect pool.write(clone, most - 1, "!") == :done
  expect pool.read(clone, most - 2, 2) == [if size == most { 'n' } else { 0 }, '!']
  expect pool.read(clone, most, 0).is_empty()
  pool.discard(clone, 0, most)
  expect pool.read(clone, max(size - 4, 0), 4) == [0, 0, 0, 0] and used(pool, clone) == 0
}
