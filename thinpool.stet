// A storage pool that promises its volumes more room than it has. A volume gets a chunk of the
// simulated device only when that part of it is first written.
//
// Offsets, lengths and a volume's size are in bytes, and needn't be aligned. Capacity and
// reservations are in chunks. A call that fails changes nothing.

pub module

import ./core/backlog { Backlog, Piece }
import ./core/chunk_maps { ChunkMap, ChunkMaps }
import ./core/discards { Discards }
import ./core/forest { Entry }
import ./core/ledger { Ledger }
import ./core/numbers { Numbers }
import ./core/parts { part_at, split }
import ./core/store { Store, blank }

// A chunk's number is a u32, which keeps the B-tree's entries small.
const max_chunks = 1 << 32

// A pool never gives out the same id twice. Use an id only with the pool that it came from.
pub type VolumeId = ledger.VolumeId

// Stands for a write that had to wait. A later write has a higher ticket.
pub type Ticket = backlog.Ticket

pub type WriteStatus = done | waiting(Ticket)

// A write that has stopped waiting. It has a `ticket`, and an `outcome`, which is :written or
// :volume_deleted.
pub type Finished = backlog.Finished
pub type Outcome = backlog.Outcome

pub type Problem =
  | bad_chunk_size
  | negative_size
  | too_many_chunks
  | no_such_volume
  | outside_volume
  | reservation_exceeds_volume
  | no_room_to_reserve

Problem is Shown {
  fn text(self) -> Text {
    match self {
      :bad_chunk_size => "a chunk needs from 1 to 2^56 bytes"
      :negative_size => "a size or a number of chunks is negative"
      :too_many_chunks => "a pool holds at most 2^32 chunks"
      :no_such_volume => "there is no such volume"
      :outside_volume => "the range isn't inside the volume"
      :reservation_exceeds_volume => "the reservation is more than the volume could use"
      :no_room_to_reserve => "the pool has too few unreserved chunks for the reservation"
    }
  }
}

pub data Usage {
  capacity: Int,
  used: Int,
  reserved_unused: Int,  // Free chunks that are kept for the volumes that reserved them.
  available: Int,        // Free chunks that any volume may have.
  waiting_writes: Int = 0,
  waiting_bytes: Int = 0,  // The data that's held in memory for those writes.
  chunks_wanted: Int = 0,  // Adding this many chunks would finish them all.
}

pub data VolumeUsage {
  size: Int,
  used: Int,
  reserved: Int,
  mapping_bytes: Int,  // The size of the volume's B-tree.
}

type Volume { size: Int, chunks: ChunkMap, discards: Discards, waiting_discards: Discards }

// It's unique, so that a whole device is never copied by accident.
//
// Between calls, a volume that has a chunk in the backlog can't be charged for one. So whatever
// adds or frees space has to serve the backlog before it returns, and then no new write can jump
// the line.
pub unique type Pool {
  pub readonly chunk_size: Size,
  store: Store,
  chunk_numbers: Numbers = Numbers.new(),
  ledger: Ledger,
  maps: ChunkMaps = ChunkMaps.new(),
  backlog: Backlog = Backlog.new(),
  volumes: Map<VolumeId, Volume> = Map(),
  volumes_created: Int = 0,
}

pub fn Pool.new(chunk_size: Int, chunks: Int) -> Pool fails Problem {
  size = Size.of(chunk_size) else fail :bad_chunk_size
  if size == 0 { fail :bad_chunk_size }

  var pool = Pool { chunk_size: size, store: Store.new(size), ledger: Ledger.new() }
  pool.add_chunks(chunks)
  pool
}

// Makes the device larger, and gives the new chunks to the writes that have waited longest.
pub fn Pool.add_chunks(edit self, chunks: Int) fails Problem {
  if chunks < 0 { fail :negative_size }
  if chunks > max_chunks - @ledger.capacity { fail :too_many_chunks }
  @ledger.grow(chunks)
  @serve_backlog()
}

// Creates a volume that reads as zeros. It may be far larger than the pool. The first
// `reserved_chunks` chunks that it writes are guaranteed, wherever in the volume they are.
pub fn Pool.create_volume(edit self, size: Int, reserved_chunks: Int = 0) -> VolumeId
    fails Problem {
  if size < 0 { fail :negative_size }
  volume = VolumeId(@volumes_created)
  @reserve(volume, size, reserved_chunks)
  chunks = @maps.add_map(size.ceil_div(@chunk_size))
  @volumes[volume] = Volume {
    size,
    chunks,
    discards: Discards.new(),
    waiting_discards: Discards.new(),
  }

  @volumes_created += 1
  volume
}

// Changes a volume's guarantee. The chunks that it already has count toward the new one, and
// lowering it takes none of them away.
pub fn Pool.set_reservation(edit self, volume: VolumeId, chunks: Int) fails Problem {
  @reserve(volume, @volume(volume).size, chunks)
  @serve_backlog()
}

// Frees a volume's chunks and its reservation. Its waiting writes finish as :volume_deleted.
pub fn Pool.delete_volume(edit self, volume: VolumeId) fails Problem {
  var deleted = @volumes.swap_remove(volume) else fail :no_such_volume
  while @backlog.oldest_in(volume) is some(index) {
    _ = @backlog.remove(volume, index, :volume_deleted)
  }

  @maps.edit_range(
    edit deleted.chunks,
    0,
    max(deleted.size - 1, 0) / @chunk_size,
    (index, edit entry) => {
      _ = @store.discard(edit entry.contents, edit deleted.discards, index, 0, @chunk_size)
      @chunk_numbers.release(entry.chunk)
      :remove
    },
  )

  @maps.remove_map(deleted.chunks)
  @ledger.close(volume)
  @serve_backlog()
}

// Stores every part of the data that has a chunk or can get one. If any is left, the pool keeps a
// copy of it until there's space, and take_finished reports the ticket when all of it is stored.
pub fn Pool.write(edit self, volume: VolumeId, offset: Int, data: [u8]) -> WriteStatus
    fails Problem {
  edit target = @volumes.get(volume) else fail :no_such_volume
  target.check_range(offset, data.size)

  var waiting: Ticket? = none
  for part in split(offset, data.size, @chunk_size) {
    bytes = data[part.done..part.done + part.size]
    if edit @maps.contents(target.chunks, part.index) is some(contents) {
      @store.write(edit contents, edit target.discards, part.index, part.start, bytes)
    } else if @ledger.charge(volume) {
      var entry = Entry { chunk: @chunk_numbers.take_next(), contents: blank }
      @store.write(edit entry.contents, edit target.discards, part.index, part.start, bytes)
      @maps.insert(edit target.chunks, part.index, entry)
    } else {
      target.waiting_discards.record_write(part.index, part.start, part.end())
      ticket = waiting else @backlog.new_ticket()
      waiting = ticket
      @backlog.add(volume, part.index, Piece { ticket, start: part.start, data: copy bytes })
    }
  }

  if waiting is some(ticket) { :waiting(ticket) } else { :done }
}

pub fn Pool.is_waiting(self, ticket: Ticket) -> Bool { @backlog.has(ticket) }

// Returns the writes that have stopped waiting since the last call, oldest first.
pub fn Pool.take_finished(edit self) -> List<Finished> { @backlog.take_finished() }

// Makes a range read as zeros. A chunk goes back to the pool once all of it has been discarded, in
// one call or in several. The time depends on the chunks that the range has, and not on its length.
pub fn Pool.discard(edit self, volume: VolumeId, offset: Int, length: Int) fails Problem {
  edit target = @volumes.get(volume) else fail :no_such_volume
  target.check_range(offset, length)
  if length == 0 { return }

  first = offset / @chunk_size
  last = (offset + length - 1) / @chunk_size
  @maps.edit_range(edit target.chunks, first, last, (index, edit entry) => {
    (start, end) = discarded_part(index, offset, length, target.size, @chunk_size)
    if not @store.discard(edit entry.contents, edit target.discards, index, start, end) {
      return :keep
    }

    @chunk_numbers.release(entry.chunk)
    @ledger.refund(volume)
    :remove
  })

  if @backlog.chunk_count() == 0 { return }

  // A waiting chunk that's wholly discarded would be freed as soon as it was written, so it needs
  // no space. Any other has its discarded bytes cleared when it's assigned.
  for index in @backlog.indexes_in(volume, first, last) {
    (start, end) = discarded_part(index, offset, length, target.size, @chunk_size)
    if target.waiting_discards.record_discard(index, start, end, @chunk_size) {
      _ = @backlog.remove(volume, index, :written)
    }
  }

  @serve_backlog()

  // Chunks that went back to the volume's reservation are of no use to those ahead of it in line.
  while @backlog.oldest_in(volume) is some(index) and @ledger.charge(volume) {
    @store_waiting(volume, index)
  }
}

pub fn Pool.read(self, volume: VolumeId, offset: Int, length: Int) -> List<u8> fails Problem {
  @volume(volume).check_range(offset, length)
  var buffer = List.filled(length, u8(0))
  @read_into(volume, offset, edit buffer)
  buffer
}

// Reads enough to fill the buffer, without allocating.
pub fn Pool.read_into(self, volume: VolumeId, offset: Int, edit buffer: [u8]) fails Problem {
  source = @volume(volume)
  source.check_range(offset, buffer.size)

  for part in split(offset, buffer.size, @chunk_size) {
    contents = @maps.contents(source.chunks, part.index) else blank
    @store.read(contents, part.start, edit buffer[part.done..part.done + part.size])
  }
}

// Returns the number of the device's chunk that holds a byte, or none if it has no chunk.
pub fn Pool.lookup(self, volume: VolumeId, offset: Int) -> u32? fails Problem {
  source = @volume(volume)
  source.check_range(offset, 1)
  @maps.chunk(source.chunks, offset / @chunk_size)
}

pub fn Pool.usage(self) -> Usage {
  Usage {
    capacity: @ledger.capacity,
    used: @ledger.used,
    reserved_unused: @ledger.capacity - @ledger.used - @ledger.shared,
    available: @ledger.shared,
    waiting_writes: @backlog.write_count(),
    waiting_bytes: @backlog.bytes,
    chunks_wanted: @backlog.chunk_count(),
  }
}

pub fn Pool.volume_usage(self, volume: VolumeId) -> VolumeUsage fails Problem {
  found = @volume(volume)
  account = @ledger.account(volume)
  VolumeUsage {
    size: found.size,
    used: account.used,
    reserved: account.reserved,
    mapping_bytes: @maps.byte_size(found.chunks),
  }
}

fn Pool.volume(self, volume: VolumeId) -> read Volume fails Problem {
  @volumes.get(volume) else fail :no_such_volume
}

fn Pool.reserve(edit self, volume: VolumeId, volume_size: Int, chunks: Int) fails Problem {
  if chunks < 0 { fail :negative_size }
  if chunks > volume_size.ceil_div(@chunk_size) { fail :reservation_exceeds_volume }
  if chunks > @ledger.capacity or not @ledger.reserve(volume, chunks) { fail :no_room_to_reserve }
}

fn Pool.serve_backlog(edit self) {
  while @backlog.oldest() is some((volume, index)) and @ledger.charge(volume) {
    @store_waiting(volume, index)
  }
}

// Assigns a waiting chunk, which the volume has been charged for, and replays what was done to it.
fn Pool.store_waiting(edit self, volume: VolumeId, index: Int) {
  pieces = @backlog.remove(volume, index, :written)
  edit target = @volumes[volume]
  var entry = Entry { chunk: @chunk_numbers.take_next(), contents: blank }
  for piece in pieces {
    @store.write(edit entry.contents, edit target.discards, index, piece.start, piece.data)
  }

  for run in target.waiting_discards.runs(index) {
    _ = @store.discard(edit entry.contents, edit target.discards, index, run.start, run.end)
  }

  target.waiting_discards.record_write(index, 0, @chunk_size)
  @maps.insert(edit target.chunks, index, entry)
}

fn Volume.check_range(self, offset: Int, length: Int) fails Problem {
  claim succeeds == (0 <= offset and 0 <= length and offset + length <= @size)

  if offset < 0 or length < 0 or offset > @size or length > @size - offset { fail :outside_volume }
}

// Where a discard starts and ends in one chunk. A volume may end partway through its last chunk,
// and nobody could discard the rest of that one, so the rest goes with the volume's last byte.
fn discarded_part(
  index: Int,
  offset: Int,
  length: Int,
  volume_size: Int,
  chunk_size: Int,
) -> (Int, Int) {
  part = part_at(index, offset, length, chunk_size)
  (part.start, if offset + length == volume_size { chunk_size } else { part.end() })
}
