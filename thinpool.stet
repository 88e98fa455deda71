// A storage pool that promises its volumes more room than it has. A volume gets a chunk of the
// simulated device only when that part of it is first written.
//
// Offsets, lengths and a volume's size are in bytes, and needn't be aligned. Capacity and
// reservations are in chunks. A call that fails changes nothing.

pub module

part terms
part core/inherited
part core/pool
part core/serving
part core/volume
part core/volume_end
part proofs/calls
part proofs/clones
part proofs/resizing
part proofs/state
part proofs/trees
part proofs/visits

import ./core/backlog { Slot, Turn, waits_while_it_lacks }
import ./core/chunk_maps { ChunkMap, ChunkMaps, other_maps_are_kept }
import ./core/chunks { Chunk, Chunks, Request, absent_is_untouched, chunk_is_kept, other_is_kept }
import ./core/clones { Clones }
import ./core/discards { Discards }
import ./core/forest { Entry }
import ./core/ledger { Ledger }
import ./core/parts { part_at, split, unit_index }
import ./core/range_set { RangeSet }
import ./core/store { ChunkSize, Contents, Store, blank, new_volume_is_blank, usual_page_size }

// A chunk's number is a u32, which keeps the B-tree's entries small.
const max_chunks = 1 << 32

// A read takes memory for its whole length, even where there's no chunk.
const max_read_length = 1 << 30

// A pool never gives out the same id twice. Use an id only with the pool that it came from.
pub type VolumeId = ledger.VolumeId

// Stands for a write that had to wait. A later write has a higher ticket.
pub type Ticket = backlog.Ticket

pub type WriteStatus = done | waiting(Ticket)

// A write that has stopped waiting. It has a `ticket`, and an `outcome`, which is :written or
// :volume_deleted.
pub type Finished = backlog.Finished
pub type Outcome = backlog.Outcome

// Where a byte comes from, with the number of the device's chunk.
pub type Source = own(u32) | image(u32) | hole

pub type Problem =
  | bad_chunk_size
  | negative_size
  | too_many_chunks
  | no_such_volume
  | outside_volume
  | reservation_exceeds_volume
  | no_room_to_reserve
  | read_too_long
  | writes_waiting
  | read_only
  | is_a_clone
  | not_an_image
  | smaller_than_image
  | image_in_use

Problem is Shown {
  fn text(self) -> Text {
    match self {
      :bad_chunk_size => "a chunk needs from 1 to 4,096 bytes, or a multiple of 4,096 up to 2^30"
      :negative_size => "a size or a number of chunks is negative"
      :too_many_chunks => "a pool holds at most 2^32 chunks"
      :no_such_volume => "there is no such volume"
      :outside_volume => "the range isn't inside the volume"
      :reservation_exceeds_volume => "the reservation is more than the volume could use"
      :no_room_to_reserve => "the pool has too few unreserved chunks for the reservation"
      :read_too_long => "a read returns at most 2^30 bytes"
      :writes_waiting => "a write to the volume is still waiting"
      :read_only => "an image can't be changed"
      :is_a_clone => "a clone can't become an image"
      :not_an_image => "only an image can be cloned"
      :smaller_than_image => "a clone can't be smaller than its image"
      :image_in_use => "the image still has a clone"
    }
  }
}

pub data Usage {
  capacity: Int,
  used: Int,
  reserved_unused: Int,  // Free chunks that are kept for the volumes that reserved them.
  available: Int,        // Free chunks that any volume may have.
  waiting_writes: Int = 0,
  waiting_bytes: Int = 0,  // The bytes that those writes have yet to store.
  chunks_wanted: Int = 0,  // Adding this many chunks would finish them all.
}

pub data VolumeUsage {
  size: Int,
  used: Int,
  reserved: Int,
  mapping_bytes: Int,  // The size of the volume's B-tree.
  is_image: Bool = false,
  clones: Int = 0,
  clone_of: VolumeId? = none,
}

// It's unique, so that a whole device is never copied by accident.
//
// Between calls, a volume that has a chunk in the backlog can't be charged for one. So whatever
// adds or frees space has to serve the backlog before it returns, and then no new write can jump
// the line.
pub unique type Pool {
  pub readonly chunk_size: Size,
  chunks: Chunks,
  ledger: Ledger,
  maps: ChunkMaps = ChunkMaps.new(),
  volumes: Map<VolumeId, Volume> = Map(),
  volumes_created: Int = 0,
  clones: Clones = Clones.new(),
}
  claim @chunk_size > 0 and @chunks.store.chunk_size == @chunk_size
  claim every id, volume in @volumes {
    Int(id) < @volumes_created and volume.is_in_range(@chunk_size)
  }
  claim trees_are_sound(@maps, @volumes)
  claim State { chunks: @chunks, volumes: @volumes }.is_sound()

  // The ledger counts exactly the chunks that are assigned, and their numbers are on the device.
  claim every id: VolumeId { @ledger.account(id).used == assigned_in(@volumes, id) }
  claim every id: VolumeId { @volumes.has(id) or @ledger.account(id).reserved == 0 }
  claim @ledger.used == @chunks.numbers.in_use() and @chunks.numbers.touched <= @ledger.capacity

  // A clone's image is there for as long as the clone is.
  claim every id: VolumeId {
    (@volumes.get(id)?.kind == :clone) == (@clones.image_of(id) is not none)
  }
  claim every id: VolumeId {
    if @clones.image_of(id) is some(image) { @volumes.get(image)?.kind == :image }
  }

  // A clone is never smaller than its image, so the image can't show in what it gains by growing.
  claim every id: VolumeId {
    if @clones.image_of(id) is some(image) { size_in(@volumes, image) <= size_in(@volumes, id) }
  }

  // No write waits for an image, so new space can't change one.
  claim every id: VolumeId, index: Int {
    if @volumes.get(id)?.kind == :image {
      State { chunks: @chunks, volumes: @volumes }.chunk(id, index).owner() is none
    }
  }

  // A write waits only while there's no space that it may use. A new pool is settled.
  claim every pub method {
    if (old self).is_settled() { @is_settled() }
  }
  claim every pub method except [take_finished] { @reported() == (old self).reported() }

  // The pool never makes room by growing the device unasked, or loses any of it.
  claim every pub method except [add_chunks] { @ledger.capacity == old @ledger.capacity }
  claim every pub method { @chunk_size == old @chunk_size }

  // A deleted volume's id never comes back, so it can't reach anyone else's volume.
  claim every pub method {
    every id: VolumeId {
      if (old self).has_deleted(id) { @has_deleted(id) }
    }
  }

// A chunk has from 1 to 4,096 bytes, or a multiple of 4,096 up to 2^30.
pub fn Pool.new(chunk_size: Int, chunks: Int) -> Pool fails Problem {
  spec is_whole_pages = 0 < chunk_size <= 1 << 30 and chunk_size % 4096 == 0

  claim succeeds == ((1 <= chunk_size <= 4096 or is_whole_pages) and 0 <= chunks <= 1 << 32)
  claim if succeeds { result.reported().is_empty() }
  claim if succeeds {
    result.is_settled() and result.chunk_size == chunk_size and result.usage().capacity == chunks
  }

  size = ChunkSize.of(chunk_size) else fail :bad_chunk_size
  var pool = Pool { chunk_size: size, chunks: Chunks.new(size), ledger: Ledger.new() }
  proof new_pool_is_sound(pool.state())
  pool.add_chunks(chunks)
  pool
}

// Makes the device larger, and gives the new chunks to the writes that have waited longest.
pub fn Pool.add_chunks(edit self, chunks: Int) fails Problem {
  spec was = old self

  claim succeeds == (0 <= chunks <= (1 << 32) - was.ledger.capacity)
  claim if succeeds {
    @ledger.capacity == was.ledger.capacity + chunks
  } else {
    identical(self, was)
  }

  claim @only_served(was) and @served_in_order(was, none) and @keeps_reservations(was)

  if chunks < 0 { fail :negative_size }
  if chunks > max_chunks - @ledger.capacity { fail :too_many_chunks }
  @ledger.grow(chunks)
  @serve_backlog()
}

// Creates a volume that reads as zeros. It may be far larger than the pool. The first
// `reserved_chunks` chunks that it writes are guaranteed, wherever in the volume they are.
pub fn Pool.create_volume(edit self, size: Int, reserved_chunks: Int = 0) -> VolumeId
    fails Problem {
  spec was = old self

  claim succeeds
    == (size >= 0 and was.may_reserve(VolumeId(was.volumes_created), size, reserved_chunks))
  claim if succeeds {
    not was.has_range(result, 0, 0)
      and @volumes.get(result)?.size == size
      and @volumes.get(result)?.kind == :ordinary
      and @reserved(result) == reserved_chunks
      and (every index: Int { not @has_chunk(result, index) })
      and (every index: Int, at: Int { not 0 <= at < @chunk_size or @byte(result, index, at) == 0 })
      and every other: VolumeId { other == result or @keeps_volume(other, was) }
  } else {
    identical(self, was)
  }

  claim @keeps_chunks(was)

  if size < 0 { fail :negative_size }
  volume = VolumeId(@volumes_created)
  reserve(edit @ledger, volume, reserved_chunks, size.ceil_div(@chunk_size))
  map = @maps.add_map(size.ceil_div(@chunk_size))
  @volumes[volume] = Volume { size, map, discards: Discards.new() }
  @volumes_created += 1
  proof tree_is_put(was.maps, was.volumes, @maps, @volumes, volume)
  proof volume_comes_or_goes(@chunks, old @volumes, @volumes, volume)
  proof absent_is_empty(self)
  volume
}

// Makes a volume an image, which can never be changed again. It keeps its chunks, and the rest of
// its reservation goes to the writes that have waited longest.
pub fn Pool.seal(edit self, volume: VolumeId) fails Problem {
  spec was = old self

  claim succeeds
    == (was.has_range(volume, 0, 0)
      and was.image_of(volume) is none
      and every index: Int { not was.is_wanted(volume, index) })
  claim if succeeds {
    @is_image(volume) and @volumes.get(volume)?.size == was.volumes.get(volume)?.size
  }

  claim if succeeds and not was.is_image(volume) {
    @reserved(volume) == 0
  } else {
    identical(self, was)
  }

  claim every other: VolumeId { other == volume or @keeps_volume(other, was) }
  claim @keeps_or_serves_all(was) and @served_in_order(was, none)

  match @volume(volume).kind {
    :ordinary => {}
    :image => return
    :clone => fail :is_a_clone
  }

  proof line_matches_entries(@state())
  if @chunks.backlog.oldest_in(volume) is not none { fail :writes_waiting }
  @set_reservation(volume, 0)
  spec served = self
  @volumes[volume].kind = :image
  proof kind_changes(served, @volumes, volume, :image)
}

// Creates a volume that starts with an image's bytes, and zeros after them. It takes no chunk until
// it's written, and only its own chunks count toward its reservation.
pub fn Pool.create_clone(
  edit self,
  image: VolumeId,
  size: Int,
  reserved_chunks: Int = 0,
) -> VolumeId fails Problem {
  spec was = old self

  claim succeeds
    == (was.is_image(image)
      and was.volumes[image].size <= size
      and was.may_reserve(VolumeId(was.volumes_created), size, reserved_chunks))
  claim if succeeds {
    not was.has_range(result, 0, 0)
      and @volumes.get(result)?.size == size
      and @image_of(result) == image
      and @reserved(result) == reserved_chunks
      and (every index: Int { not @has_chunk(result, index) })
      and (every at: Int { not @clones.has_changed(result, at) })
      and every other: VolumeId { other == result or @keeps_volume(other, was) }
  } else {
    identical(self, was)
  }

  claim @keeps_chunks(was)

  if @volume(image).kind != :image { fail :not_an_image }
  if size < @volume(image).size { fail :smaller_than_image }
  volume = @create_volume(size, reserved_chunks)
  spec created = self
  @volumes[volume].kind = :clone
  proof kind_changes(created, @volumes, volume, :clone)
  @clones.add(volume, image)
  volume
}

// Changes a volume's guarantee. The chunks that it already has count toward the new one, and
// lowering it takes none of them away.
pub fn Pool.set_reservation(edit self, volume: VolumeId, chunks: Int) fails Problem {
  spec was = old self

  claim succeeds
    == (was.volumes.get(volume) is some(found)
      and not was.is_image(volume)
      and was.may_reserve(volume, found.size, chunks))
  claim if succeeds { @reserved(volume) == chunks } else { identical(self, was) }
  claim every other: VolumeId { other == volume or @keeps_volume(other, was) }
  claim @only_served(was) and @served_in_order(was, none)

  @volume(volume).check_writable()
  most = @volume(volume).size.ceil_div(@chunk_size)
  reserve(edit @ledger, volume, chunks, most)
  @serve_backlog()
}

// Gives a volume a new size. Growing takes no chunk, and adds zeros. Shrinking discards all that's
// past the new end, even if it still waits. The time depends on the chunks that the volume has, and
// not on either size.
pub fn Pool.resize(edit self, volume: VolumeId, size: Int) fails Problem {
  spec was = old self

  claim succeeds
    == (was.has_range(volume, 0, 0)
      and not was.is_image(volume)
      and (size == was.size_of(volume) or was.may_have_size(volume, size)))
  claim if succeeds and size != was.size_of(volume) {
    @has_size(volume, size, was) and @resized(volume, was) and @keeps_records(was)
  } else {
    identical(self, was)
  }

  claim @keeps_or_serves(was) and @served_in_order(was, volume) and @keeps_reservations(was)

  // Growing takes no chunk.
  claim if size >= was.size_of(volume) { identical(@ledger, was.ledger) and @keeps_places(was) }

  old_size = @volume(volume).size
  @volume(volume).check_writable()
  if size == old_size { return }
  if size < 0 { fail :negative_size }
  if @clones.image_of(volume) is some(image) and size < @volumes[image].size {
    fail :smaller_than_image
  }

  if @ledger.account(volume).reserved > size.ceil_div(@chunk_size) {
    fail :reservation_exceeds_volume
  }

  if size < old_size { @discard(volume, size, old_size - size) }
  spec trimmed = self
  proof tail_is_gone(was, self, volume, size)
  @move_end(volume, size)
  proof resize_ends(was, trimmed, self, volume, size)
}

// Frees a volume's chunks and its reservation. Its waiting writes finish as :volume_deleted. An
// image can't be deleted while it has a clone.
pub fn Pool.delete_volume(edit self, volume: VolumeId) fails Problem {
  spec was = old self

  claim succeeds == (was.has_range(volume, 0, 0) and not was.clones.is_in_use(volume))
  claim if succeeds {
    @has_deleted(volume) and @used(volume) == 0 and @reserved(volume) == 0
  } else {
    identical(self, was)
  }

  claim @keeps_others(volume, was) and @keeps_or_serves(was) and @served_in_order(was, none)

  size = @volume(volume).size
  if @clones.count(volume) > 0 { fail :image_in_use }
  if size > 0 { _ = @discard_chunks(volume, 0, size, :volume_deleted) }
  @remove_volume(volume)
  spec removed = self
  prove removed.keeps_places(was)
  prove removed.keeps_others(volume, was)
  @serve_backlog()
  proof order_is_kept(was, removed, self, none)
}

// Stores every part of the data that has a chunk or can get one. If any is left, the pool keeps a
// copy of it until there's space, and take_finished reports the ticket when all of it is stored.
pub fn Pool.write(edit self, volume: VolumeId, offset: Int, data: [u8]) -> WriteStatus
    fails Problem {
  spec was = old self

  claim succeeds == (was.has_range(volume, offset, data.size) and not was.is_image(volume))
  claim if succeeds {
    @wrote(volume, offset, data, was) and @placed(volume, offset, data.size, result, was)
  } else {
    identical(self, was)
  }

  claim @keeps_volumes(was) and @keeps_reservations(was)
  claim if succeeds { @recorded(volume, offset, data.size, false, was) }
  claim every other: VolumeId { other == volume or @used(other) == was.used(other) }

  // Overwriting always works at once.
  claim if succeeds and every index: Int {
    not was.reaches(offset, data.size, index) or was.number(volume, index) is not none
  } {
    result is :done
  }

  // So does a write that a reservation covers, whatever the other volumes have done.
  claim if succeeds
      and was.is_settled()
      and (offset + data.size - 1) / @chunk_size - offset / @chunk_size
        < was.reserved(volume) - was.used(volume) {
    result is :done
  }

  position = @position_of(volume)
  target = @volumes.value_at(position)
  target.check_writable()
  target.check_range(offset, data.size)
  if data.is_empty() { return :done }
  if target.kind == :clone and @reaches_image(volume, offset, data.size) {
    @clones.record_write(volume, offset, offset + data.size)
  }

  first = unit_index(offset, @chunk_size)
  start = offset - first * @chunk_size
  if data.size <= @chunk_size - start and @overwrite(position, first, start, data) { return :done }

  @write_chunks(volume, offset, data)
}

pub fn Pool.is_waiting(self, ticket: Ticket) -> Bool {
  claim result == any volume: VolumeId, index: Int { @waits_for(ticket, volume, index) }

  proof {
    line_matches_entries(@state())
    waits_while_it_lacks(@chunks.backlog, ticket)
  }

  @chunks.backlog.has(ticket)
}

// Returns the writes that have stopped waiting since the last call, oldest first.
pub fn Pool.take_finished(edit self) -> List<Finished> {
  // With the earlier calls, it has returned each write that has stopped waiting exactly once.
  claim @reported() == (old self).reported() + result and @chunks.backlog.has_reported_all()
  claim @keeps_chunks(old self) and @keeps_volumes(old self) and identical(@ledger, old @ledger)
  claim identical(@clones, old @clones)

  finished = @chunks.take_finished()
  proof only_reported(old @chunks, @chunks, @volumes)
  finished
}

// Makes a range read as zeros. A chunk goes back to the pool once all of it has been discarded, in
// one call or in several, and then those discards are forgotten. The time depends on the chunks and
// data that the range has, and next to nothing on its length.
pub fn Pool.discard(edit self, volume: VolumeId, offset: Int, length: Int) fails Problem {
  spec was = old self

  claim succeeds == (was.has_range(volume, offset, length) and not was.is_image(volume))
  claim if succeeds { @discarded(volume, offset, length, was) } else { identical(self, was) }
  claim if succeeds { @recorded(volume, offset, length, true, was) }
  claim @keeps_or_serves(was) and @served_in_order(was, volume)
  claim @keeps_volumes(was) and @keeps_reservations(was)

  target = @volume(volume)
  target.check_writable()
  target.check_range(offset, length)
  proof absent_is_empty(self)
  if length == 0 { return }
  if target.kind == :clone and @reaches_image(volume, offset, length) {
    @clones.record_discard(volume, offset, offset + length)
  }

  if @discard_chunks(volume, offset, length, :written) == 0 { return }

  spec freed = self
  @serve_after_discard(volume)
  proof { order_is_kept(was, freed, self, volume) }
}

// Reads up to 2^30 bytes. read_into has no such limit.
pub fn Pool.read(self, volume: VolumeId, offset: Int, length: Int) -> List<u8> fails Problem {
  claim succeeds == (@has_range(volume, offset, length) and length <= 1 << 30)
  claim if succeeds {
    result.size == length
      and every at in 0..length { result[at] == @visible_byte(volume, offset + at) }
  }

  // No length that a tenant asks for gets an answer of more than 1 GiB.
  claim if succeeds { result.size <= 1 << 30 }

  @volume(volume).check_range(offset, length)
  if length > max_read_length { fail :read_too_long }
  var buffer = List.filled(length, u8(0))
  @read_into(volume, offset, edit buffer)
  buffer
}

// Reads enough to fill the buffer, without allocating.
pub fn Pool.read_into(self, volume: VolumeId, offset: Int, edit buffer: [u8]) fails Problem {
  claim succeeds == @has_range(volume, offset, buffer.size)
  claim if succeeds {
    every at in 0..buffer.size { buffer[at] == @visible_byte(volume, offset + at) }
  } else {
    buffer == old buffer
  }

  found = @volume(volume)
  found.check_range(offset, buffer.size)

  for part in split(offset, buffer.size, @chunk_size) {
    invariant _rest.is_rest_of(offset, buffer.size, @chunk_size)
    invariant every at in 0.._rest.done { buffer[at] == @stored_byte(volume, offset + at) }

    proof chunk_is_visible(self, volume, part.index)
    contents = @maps.contents(found.map, part.index) else blank
    @chunks.store.read(contents, part.start, edit buffer[part.done..part.done + part.size])
  }

  if found.kind == :clone { @read_inherited(volume, offset, edit buffer) }
}

// Returns the number of the device's chunk that holds a byte, or none if the volume has no chunk of
// its own there.
pub fn Pool.lookup(self, volume: VolumeId, offset: Int) -> u32? fails Problem {
  claim succeeds == @has_range(volume, offset, 1)
  claim if succeeds { result == @number(volume, offset / @chunk_size) }

  found = @volume(volume)
  found.check_range(offset, 1)
  @maps.number(found.map, unit_index(offset, @chunk_size))
}

// Like lookup, but it also finds the image's chunk for a byte that a clone has never discarded. A
// hole reads as zero. In a clone, :hole and :image speak for that byte alone, and not its chunk.
pub fn Pool.source(self, volume: VolumeId, offset: Int) -> Source fails Problem {
  claim succeeds == @has_range(volume, offset, 1)
  claim if succeeds {
    if @number(volume, offset / @chunk_size) is some(own) {
      result == :own(own)
    } else if @image_chunk(volume, offset) is some(shared)
        and not @clones.has_discarded(volume, offset) {
      result == :image(shared)
    } else {
      result == :hole
    }
  }

  // A backup that skips this one byte misses nothing.
  claim if succeeds and result == :hole { @visible_byte(volume, offset) == 0 }

  if @lookup(volume, offset) is some(number) { return :own(number) }
  if @inherited_chunk(volume, offset) is some(number) { :image(number) } else { :hole }
}

pub fn Pool.usage(self) -> Usage {
  // Each chunk is counted once, and any volume may have those that are called available.
  claim result.capacity == @ledger.capacity and result.used == @chunks.numbers.in_use()
  claim result.capacity == result.used + result.reserved_unused + result.available
  claim every volume: VolumeId {
    @ledger.room_for(volume) == result.available + max(@reserved(volume) - @used(volume), 0)
  }

  Usage {
    capacity: @ledger.capacity,
    used: @ledger.used,
    reserved_unused: @ledger.capacity - @ledger.used - @ledger.shared,
    available: @ledger.shared,
    waiting_writes: @chunks.backlog.write_count(),
    waiting_bytes: @chunks.backlog.bytes,
    chunks_wanted: @chunks.backlog.chunk_count,
  }
}

pub fn Pool.volume_usage(self, volume: VolumeId) -> VolumeUsage fails Problem {
  claim succeeds == @has_range(volume, 0, 0)
  claim if succeeds {
    @volumes.get(volume)?.size == result.size
      and result.used == assigned_in(@volumes, volume)
      and result.reserved == @reserved(volume)
      and result.is_image == @is_image(volume)
      and result.clones == @clones.count(volume)
      and result.clone_of == @image_of(volume)
  }

  found = @volume(volume)
  account = @ledger.account(volume)
  VolumeUsage {
    size: found.size,
    used: account.used,
    reserved: account.reserved,
    mapping_bytes: @maps.byte_size(found.map),
    is_image: found.kind == :image,
    clones: @clones.count(volume),
    clone_of: @clones.image_of(volume),
  }
}
