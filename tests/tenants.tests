import tasks
import thinpool { Pool, Problem, Ticket, VolumeId, WriteStatus }

shared port Storage = Host { create, write, is_waiting, read, discard }

type Host { pool: Pool }

fn Host.create(edit self) -> VolumeId fails Problem { @pool.create_volume(40) }

fn Host.write(edit self, volume: VolumeId, data: [u8]) -> WriteStatus fails Problem {
  @pool.write(volume, 0, data)
}

fn Host.is_waiting(self, ticket: Ticket) -> Bool { @pool.is_waiting(ticket) }

fn Host.read(self, volume: VolumeId) -> List<u8> fails Problem { @pool.read(volume, 0, 4) }

fn Host.discard(edit self, volume: VolumeId) fails Problem { @pool.discard(volume, 0, 40) }

test "three tasks take turns with one chunk, and each sees only its own bytes"
    with Storage = Host { pool: Pool.new(4, 1) } {
  seen = simulate(only: [], () => tasks.map(["aaaa", "bb", "c"], data => {
    volume = Storage.create()
    if Storage.write(volume, data) is :waiting(ticket) {
      while Storage.is_waiting(ticket) { _ = tasks.sleep(1ms) }
    }

    _ = tasks.sleep(5ms)
    bytes = Storage.read(volume)
    Storage.discard(volume)
    bytes
  }))

  expect seen == [concat(["aaaa"]), concat(["bb", [0, 0]]), concat(["c", [0, 0, 0]])]
}
