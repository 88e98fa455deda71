import tasks
import thinpool { Pool, Problem, Ticket, VolumeId, WriteStatus }

shared port Storage = Host { create, clone, write, is_waiting, read, discard, resize }

type Host { pool: Pool }

fn Host.create(edit self) -> VolumeId fails Problem { @pool.create_volume(40) }

fn Host.clone(edit self, image: VolumeId) -> VolumeId fails Problem {
  @pool.create_clone(image, 40)
}

fn Host.write(edit self, volume: VolumeId, data: [u8]) -> WriteStatus fails Problem {
  @pool.write(volume, 0, data)
}

fn Host.is_waiting(self, ticket: Ticket) -> Bool { @pool.is_waiting(ticket) }

fn Host.read(self, volume: VolumeId) -> List<u8> fails Problem { @pool.read(volume, 0, 4) }

fn Host.discard(edit self, volume: VolumeId) fails Problem { @pool.discard(volume, 0, 40) }

fn Host.resize(edit self, volume: VolumeId, size: Int) fails Problem { @pool.resize(volume, size) }

// Writes, and returns what it reads back before it gives up its chunk.
fn take_turn(volume: VolumeId, data: [u8]) -> List<u8> {
  bytes = write_and_read(volume, data)
  Storage.discard(volume)
  bytes
}

fn write_and_read(volume: VolumeId, data: [u8]) -> List<u8> {
  if Storage.write(volume, data) is :waiting(ticket) {
    while Storage.is_waiting(ticket) { _ = tasks.sleep(1ms) }
  }

  _ = tasks.sleep(5ms)
  Storage.read(volume)
}

test "three tasks take turns with one chunk, and each sees only its own bytes"
    with Storage = Host { pool: Pool.new(4, 1) } {
  seen = simulate(
    only: [],
    () => tasks.map(["aaaa", "bb", "c"], data => take_turn(Storage.create(), data)),
  )

  expect seen == [concat(["aaaa"]), concat(["bb", [0, 0]]), concat(["c", [0, 0, 0]])]
}

fn host_with_image() -> Host {
  var pool = Pool.new(4, 2)
  image = pool.create_volume(4)
  _ = pool.write(image, 0, "WXYZ")
  pool.seal(image)
  Host { pool }
}

test "three tasks clone one image, and each sees only that and its own bytes"
    with Storage = host_with_image() {
  seen = simulate(only: [], () => tasks.map(["aaaa", "bb", "c"], data => {
    take_turn(Storage.clone(VolumeId(0)), data).utf8_lossy()
  }))

  expect seen == ["aaaa", "bbYZ", "cXYZ"]
}

test "three tasks pass one chunk on by shrinking, and each keeps only its own bytes"
    with Storage = Host { pool: Pool.new(4, 1) } {
  seen = simulate(only: [], () => tasks.map(["aaaa", "bbb", "cc"], data => {
    volume = Storage.create()
    _ = write_and_read(volume, data)
    Storage.resize(volume, 1)
    Storage.resize(volume, 1 << 50)
    bytes = Storage.read(volume)
    Storage.resize(volume, 0)
    bytes
  }))

  expect seen == ["a", "b", "c"].map(first => concat([first, [0, 0, 0]]))
}
