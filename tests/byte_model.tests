// Compares the pool with the byte model, which shares no code with it or with the chunk model. It
// keeps every byte of every volume, so its chunks are tiny. After each step it walks the whole line
// and serves whoever may have a chunk. It also knows which calls are refused, and why.

import random
import thinpool { Finished, Outcome, Pool, Problem, Source, Ticket, Usage, VolumeId, audit }

type Chunk = absent | wanted | assigned

// A byte that a clone got from one of its image's chunks, and has never discarded.
data Inherited { byte: u8, chunk: u32 }

// `bytes` is what the volume would hold if no write ever had to wait. A clone's starts as a full
// copy of its image's.
data ModelVolume {
  id: VolumeId,
  reserved: Int,
  bytes: List<u8>,
  is_discarded: List<Bool>,
  chunks: List<Chunk>,
  inherited: List<Inherited?>,
  is_image: Bool = false,
  clone_of: VolumeId? = none,
}

data Place { slot: Int, index: Int }
data WaitingWrite { ticket: Ticket, lacks: List<Place> }  // A place for each byte that waits.

data Model {
  chunk_size: Int,
  capacity: Int,
  volumes: List<ModelVolume?> = [none, none, none],
  line: List<Place> = [],
  waiting: List<WaitingWrite> = [],
  finished: List<Finished> = [],
}

fn ModelVolume.used(self) -> Int { @chunks.count(chunk => chunk == :assigned) }

fn Model.volume(self, slot: Int) -> edit ModelVolume { @volumes[slot] else panic("it's deleted") }

fn Model.total(self, amount: fn(ModelVolume) -> Int) -> Int {
  @volumes.sum(entry => if entry is some(volume) { amount(volume) } else { 0 })
}

fn Model.clones(self, id: VolumeId) -> Int { @total(other => Int(other.clone_of == id)) }

// The free chunks, less those that are promised to any other volume.
fn Model.room_for(self, id: VolumeId?) -> Int {
  promised = @total(other => if other.id == id { 0 } else { max(other.reserved - other.used(), 0) })
  @capacity - @total(volume => volume.used()) - promised
}

fn Model.stop_waiting(edit self, place: Place, outcome: Outcome) {
  @line.retain(other => other != place)
  for edit write in @waiting {
    write.lacks.retain(other => other != place)
    if write.lacks.is_empty() { @finished.push(Finished { ticket: write.ticket, outcome }) }
  }

  @waiting.retain(write => not write.lacks.is_empty())
}

fn Model.serve(edit self) {
  for place in copy @line {
    if @room_for(@volume(place.slot).id) > 0 {
      @volume(place.slot).chunks[place.index] = :assigned
      @stop_waiting(place, :written)
    }
  }
}

// Returns the place of each byte that has to wait.
fn Model.write(edit self, slot: Int, offset: Int, data: [u8]) -> List<Place> {
  var places = List<Place>()
  for i, byte in data {
    place = Place { slot, index: (offset + i) / @chunk_size }
    if @volume(slot).chunks[place.index] == :absent {
      @volume(slot).chunks[place.index] = :wanted
      @volume(slot).is_discarded.chunk_up_to(place.index, @chunk_size).fill(false)
      @line.push(place)
      @serve()
    }

    @volume(slot).bytes[offset + i] = byte
    @volume(slot).is_discarded[offset + i] = false
    if @line.has(place) { places.push(place) }
  }

  places
}

fn Model.discard(edit self, slot: Int, start: Int, end: Int) {
  @volume(slot).bytes[start..end].fill(0)
  @volume(slot).is_discarded[start..end].fill(true)
  @volume(slot).inherited[start..end].fill(none)
  @free_discarded(slot)
}

fn Model.free_discarded(edit self, slot: Int) {
  for index in 0..@volume(slot).chunks.size {
    if @volume(slot).is_discarded.chunk_up_to(index, @chunk_size).all(flag => flag) {
      @volume(slot).chunks[index] = :absent
      @stop_waiting(Place { slot, index }, :written)
    }
  }
}

fn Model.resize(edit self, slot: Int, size: Int) {
  chunks = size.ceil_div(@chunk_size)
  for index in chunks..@volume(slot).chunks.size { @stop_waiting(Place { slot, index }, :written) }

  edit volume = @volume(slot)
  fit(edit volume.bytes, size, 0)
  fit(edit volume.is_discarded, size, false)
  fit(edit volume.inherited, size, none)
  fit(edit volume.chunks, chunks, :absent)
  @free_discarded(slot)
}

fn fit<T: Plain>(edit items: List<T>, size: Int, filler: T) {
  from filler

  items.truncate(size)
  items.grow_to(size, filler)
}

fn Model.reservation_problem(self, id: VolumeId?, size: Int, used: Int, chunks: Int) -> Problem? {
  if (chunks - 1) * @chunk_size >= size { return :reservation_exceeds_volume }
  if chunks - used > @room_for(id) { :no_room_to_reserve } else { none }
}

fn create_volume(edit pool: Pool, edit model: Model, edit rng: random.Rng, slot: Int) {
  size = rng.below(8 * model.chunk_size)
  reserved = rng.below(4)
  if model.reservation_problem(none, size, 0, reserved) is some(problem) {
    expect problem_of(() => { _ = pool.create_volume(size, reserved) }) == problem
    return
  }

  model.add_volume(slot, pool.create_volume(size, reserved), size, reserved)
}

fn create_clone(edit pool: Pool, edit model: Model, edit rng: random.Rng, slot: Int) {
  image = model.volumes[rng.below(2)] else return
  size = image.bytes.size + rng.between(-1, 2 * model.chunk_size)
  reserved = rng.below(3)
  problem: Problem? = if not image.is_image {
    :not_an_image
  } else if size < image.bytes.size {
    :smaller_than_image
  } else {
    model.reservation_problem(none, size, 0, reserved)
  }

  if problem is not none {
    expect problem_of(() => { _ = pool.create_clone(image.id, size, reserved) }) == problem
    return
  }

  model.add_volume(slot, pool.create_clone(image.id, size, reserved), size, reserved)
  edit clone = model.volume(slot)
  clone.clone_of = image.id
  for at, byte in image.bytes {
    clone.bytes[at] = byte
    clone.inherited[at] = pool.lookup(image.id, at).map(chunk => Inherited { byte, chunk })
  }
}

fn seal(edit pool: Pool, edit volume: ModelVolume) {
  if volume.clone_of is not none {
    expect pool.seal(volume.id) fails :is_a_clone
  } else if volume.chunks.has(:wanted) {
    expect pool.seal(volume.id) fails :writes_waiting
  } else {
    pool.seal(volume.id)
    volume.is_image = true
    volume.reserved = 0
  }
}

fn Model.add_volume(edit self, slot: Int, id: VolumeId, size: Int, reserved: Int) {
  @volumes[slot] = ModelVolume {
    id,
    reserved,
    bytes: List.filled(size, u8(0)),
    is_discarded: List.filled(size, false),
    chunks: List.filled(size.ceil_div(@chunk_size), Chunk.absent),
    inherited: List.filled(size, none),
  }
}

fn problem_of(call: fn() fails Problem) -> Problem? {
  call() catch problem { return problem }
  none
}

fn take_step(edit pool: Pool, edit model: Model, edit rng: random.Rng) {
  slot = rng.below(model.volumes.size)
  volume = model.volumes[slot] else return create_volume(edit pool, edit model, edit rng, slot)
  size = volume.bytes.size
  start = rng.below(size + 1)
  longest = if rng.chance(0.3) { 5 * model.chunk_size } else { model.chunk_size }
  end = min(size, start + rng.between(0, longest))
  match rng.below(40) {
    0 if model.clones(volume.id) > 0 => { expect pool.delete_volume(volume.id) fails :image_in_use }
    0 => {
      pool.delete_volume(volume.id)
      model.volumes[slot] = none
      for index in 0..volume.chunks.size {
        model.stop_waiting(Place { slot, index }, :volume_deleted)
      }
    }
    1 => {
      chunks = rng.below(3)
      pool.add_chunks(chunks)
      model.capacity += chunks
    }
    _ if volume.is_image => {
      expect pool.set_reservation(volume.id, rng.below(5)) fails :read_only
      expect pool.discard(volume.id, start, end - start) fails :read_only
      expect pool.write(volume.id, start, rng.bytes(end - start)) fails :read_only
    }
    2..=5 => {
      chunks = rng.below(5)
      problem = model.reservation_problem(volume.id, size, volume.used(), chunks)
      expect problem_of(() => pool.set_reservation(volume.id, chunks)) == problem
      if problem is none { model.volume(slot).reserved = chunks }
    }
    6..=22 => {
      pool.discard(volume.id, start, end - start)
      model.discard(slot, start, end)
    }
    else => {
      data = List.filled_by(end - start, _ => u8(1 + rng.below(255)))
      lacks = model.write(slot, start, data)
      status = pool.write(volume.id, start, data)
      expect (status == :done) == lacks.is_empty()
      if status is :waiting(ticket) { model.waiting.push(WaitingWrite { ticket, lacks }) }
    }
  }

  model.serve()
}

// The first two slots tend to hold images, and the others their clones.
fn take_image_step(edit pool: Pool, edit model: Model, edit rng: random.Rng) {
  slot = rng.below(model.volumes.size)
  if model.volumes[slot] is none {
    create_clone(edit pool, edit model, edit rng, slot)
  } else if slot < 2 or model.volume(slot).clone_of is not none {
    seal(edit pool, edit model.volume(slot))
  }

  model.serve()
}

fn take_resize_step(edit pool: Pool, edit model: Model, edit rng: random.Rng) {
  slot = rng.below(model.volumes.size)
  volume = model.volumes[slot] else return
  reach = if rng.chance(0.3) { 4 * model.chunk_size } else { model.chunk_size }
  size = volume.bytes.size + rng.between(-reach, reach)
  image_size = model.total(other => if other.id == volume.clone_of { other.bytes.size } else { 0 })
  problem: Problem? = if volume.is_image {
    :read_only
  } else if size < 0 {
    :negative_size
  } else if size < image_size {
    :smaller_than_image
  } else if (volume.reserved - 1) * model.chunk_size >= size {
    :reservation_exceeds_volume
  } else {
    none
  }

  expect problem_of(() => pool.resize(volume.id, size)) == problem
  if problem is none { model.resize(slot, size) }
  model.serve()
}

fn expect_same(pool: Pool, model: Model) {
  audit(pool)
  var device_chunks = Set<u32>()
  for entry in model.volumes {
    volume = entry else continue
    usage = pool.volume_usage(volume.id)
    expect usage.size == volume.bytes.size
    expect usage.used == volume.used() and usage.reserved == volume.reserved
    expect usage.is_image == volume.is_image and usage.clone_of == volume.clone_of
    expect usage.clones == model.clones(volume.id)
    for at, byte in pool.read(volume.id, 0, volume.bytes.size) {
      is_assigned = volume.chunks[at / model.chunk_size] == :assigned
      expect byte == if is_assigned { volume.bytes[at] } else { volume.inherited[at]?.byte else 0 }
      own = pool.lookup(volume.id, at).map(chunk => Source.own(chunk))
      shared = volume.inherited[at].map(found => Source.image(found.chunk))
      expect pool.source(volume.id, at) == (own else shared else :hole)
    }

    for index, state in volume.chunks {
      found = pool.lookup(volume.id, index * model.chunk_size)
      expect (found is not none) == (state == :assigned)
      if found is some(chunk) { expect chunk < model.capacity and device_chunks.add(chunk) }
    }
  }

  expect model.waiting.all(write => pool.is_waiting(write.ticket))
  expect pool.usage() == Usage {
    capacity: model.capacity,
    used: device_chunks.size,
    reserved_unused: model.total(volume => max(volume.reserved - volume.used(), 0)),
    available: model.room_for(none),
    waiting_writes: model.waiting.size,
    waiting_bytes: model.waiting.sum(write => write.lacks.size),
    chunks_wanted: model.line.size,
  }
}

test "the pool agrees with the byte model" (seed: u32) {
  var rng = random.new(seed)
  var model = Model { chunk_size: 1 + rng.below(5), capacity: rng.below(7) }
  var pool = Pool.new(model.chunk_size, model.capacity)
  for _ in 0..150 {
    take_step(edit pool, edit model, edit rng)
    expect_same(pool, model)
    if rng.chance(0.7) {
      expect pool.take_finished() == model.finished.take().sorted_by(each => Int(each.ticket))
    }
  }

  expect_nothing_missing(edit pool, edit model)
}

test "clones agree with full copies of their images" (seed: u32) {
  var rng = random.new(seed)
  var model = Model { chunk_size: 1 + rng.below(5), capacity: rng.below(16), volumes: [none, none] }
  var pool = Pool.new(model.chunk_size, model.capacity)
  for _ in 0..30 { take_step(edit pool, edit model, edit rng) }

  model.volumes.grow_by(3, none)
  for step in 0..150 {
    if step < 20 or rng.chance(0.2) {
      take_image_step(edit pool, edit model, edit rng)
    } else {
      take_step(edit pool, edit model, edit rng)
    }

    expect_same(pool, model)
    expect pool.take_finished() == model.finished.take().sorted_by(each => Int(each.ticket))
  }

  expect_nothing_missing(edit pool, edit model)
}

test "volumes and clones agree with the byte model while they're resized" (seed: u32) {
  var rng = random.new(seed)
  var model = Model { chunk_size: 1 + rng.below(5), capacity: rng.below(12) }
  var pool = Pool.new(model.chunk_size, model.capacity)
  for step in 0..200 {
    if step == 80 { model.volumes.grow_by(2, none) }
    if 80 <= step < 100 {
      take_image_step(edit pool, edit model, edit rng)
    } else if rng.chance(0.3) {
      take_resize_step(edit pool, edit model, edit rng)
    } else {
      take_step(edit pool, edit model, edit rng)
    }

    expect_same(pool, model)
    expect pool.take_finished() == model.finished.take().sorted_by(each => Int(each.ticket))
  }

  expect_nothing_missing(edit pool, edit model)
}

// With as much space as it asks for, nothing that was written is missing.
fn expect_nothing_missing(edit pool: Pool, edit model: Model) {
  model.capacity += pool.usage().chunks_wanted
  pool.add_chunks(pool.usage().chunks_wanted)
  model.serve()
  expect_same(pool, model)
  expect model.waiting.is_empty()
}
