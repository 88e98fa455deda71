import thinpool { Finished, Pool }
import ./helpers { ticket_of }

test "an image keeps its chunks and bytes, and refuses every change" {
  var pool = Pool.new(4, 4)
  image = pool.create_volume(10)
  expect pool.write(image, 0, "ABCDEFGHIJ") == :done
  expect not pool.volume_usage(image).is_image
  pool.seal(image)
  before = (pool.usage(), pool.volume_usage(image))
  expect before.1.is_image and before.1.used == 3

  expect pool.write(image, each(0, -1, 100), each("x", "")) fails :read_only
  expect pool.discard(image, 100, 5) fails :read_only
  expect pool.discard(image, 0, each(0, 10)) fails :read_only
  expect pool.set_reservation(image, each(0, -1, 100)) fails :read_only
  pool.seal(image)
  expect (pool.usage(), pool.volume_usage(image)) == before
  expect pool.read(image, 0, 10) == concat(["ABCDEFGHIJ"]) and pool.lookup(image, 9) == 2
}

test "sealing gives the rest of a reservation to the writes that wait" {
  var pool = Pool.new(4, 3)
  a = pool.create_volume(12, reserved_chunks: 3)
  b = pool.create_volume(8)
  expect pool.write(a, 0, "AB") == :done
  ticket = ticket_of(pool.write(b, 0, "b"))
  expect pool.seal(b) fails :writes_waiting
  expect not pool.volume_usage(b).is_image

  pool.seal(a)
  expect pool.take_finished() == [Finished { ticket, outcome: :written }]
  expect pool.volume_usage(a).reserved == 0 and pool.usage().available == 1
}

test "a volume can be sealed once its last waiting write is stored or discarded" {
  var pool = Pool.new(4, 1)
  disk = pool.create_volume(12, reserved_chunks: 1)
  expect pool.write(disk, 0, "ABCDEFGHI") is :waiting(_)
  pool.add_chunks(1)
  expect pool.seal(disk) fails :writes_waiting
  expect pool.volume_usage(disk).reserved == 1

  if each(true, false) { pool.add_chunks(1) } else { pool.discard(disk, 8, 4) }
  pool.seal(disk)
  expect pool.volume_usage(disk).is_image
}

test "an image is deleted like any volume" {
  var pool = Pool.new(4, 1)
  image = pool.create_volume(4)
  expect pool.write(image, 0, "A") == :done
  pool.seal(image)
  pool.delete_volume(image)
  expect pool.usage().available == 1
  expect pool.seal(image) fails :no_such_volume
}
