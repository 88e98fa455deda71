// Compares the pool with the chunk model, which shares no code with it or with the byte model. It
// keeps only the chunks that were written, so it runs at real sizes. It also knows the numbers of
// the device's chunks and of the tickets.

import random
import thinpool { Finished, Outcome, Pool, Ticket, VolumeId, WriteStatus, audit }

const page = 4096

data Piece { ticket: Ticket, size: Int }

// A chunk that has no number is waiting.
data ModelChunk { bytes: List<u8>, discarded: List<u8>, number: u32? = none, pieces: List<Piece> }

data ModelVolume {
  size: Int,
  window_start: Int,
  reserved: Int,
  used: Int = 0,
  chunks: Map<Int, ModelChunk> = Map(),
  copied: Map<Int, List<u8>> = Map(),  // A clone's copy of its image, less what it has discarded.
}

data Model {
  chunk_size: Int,
  capacity: Int,
  volumes: Map<VolumeId, ModelVolume> = Map(),
  numbers_given: Int = 0,
  released: List<u32> = [],
  line: List<(VolumeId, Int)> = [],
  tickets_given: Int = 0,
  pieces_left: Map<Ticket, Int> = Map(),
  waiting_bytes: Int = 0,
  finished: List<Finished> = [],
}

fn Model.available(self) -> Int {
  @capacity - @volumes.map((_, volume) => max(volume.used, volume.reserved)).sum()
}

fn Model.stop_waiting(edit self, id: VolumeId, index: Int, outcome: Outcome) {
  @line.retain(place => place != (id, index))
  for piece in @volumes[id].chunks[index].pieces.take() {
    @waiting_bytes -= piece.size
    @pieces_left[piece.ticket] -= 1
    if @pieces_left[piece.ticket] == 0 {
      @pieces_left.swap_remove(piece.ticket)
      @finished.push(Finished { ticket: piece.ticket, outcome })
    }
  }
}

// The chunk that was released last is reused first.
fn Model.assign(edit self, id: VolumeId, index: Int) -> Bool {
  if @volumes[id].used >= @volumes[id].reserved and @available() == 0 { return false }
  if @released.is_empty() {
    @released.push(u32(@numbers_given))
    @numbers_given += 1
  }

  @volumes[id].chunks[index].number = @released.pop()
  @volumes[id].used += 1
  true
}

fn Model.serve(edit self) {
  for (id, index) in copy @line {
    if @assign(id, index) { @stop_waiting(id, index, :written) }
  }
}

fn Model.drop_chunk(edit self, id: VolumeId, index: Int, outcome: Outcome) {
  @stop_waiting(id, index, outcome)
  if @volumes[id].chunks.swap_remove(index)?.number is some(number) {
    @released.push(number)
    @volumes[id].used -= 1
  }
}

// The part of a range that's in a chunk, counted from the chunk's start. It may be empty.
fn Model.overlap(self, index: Int, offset: Int, length: Int) -> (Int, Int) {
  start = offset - index * @chunk_size
  (start.clamp(0, @chunk_size), (start + length).clamp(0, @chunk_size))
}

fn Model.write(edit self, id: VolumeId, offset: Int, data: [u8]) -> WriteStatus {
  ticket = Ticket(@tickets_given + 1)
  var done = 0
  while done < data.size {
    index = (offset + done) / @chunk_size
    if not @volumes[id].chunks.has(index) {
      zeros = List.filled(@chunk_size, u8(0))
      bytes = @volumes[id].copied.get(index) else zeros
      @volumes[id].chunks[index] = ModelChunk { bytes, discarded: zeros, pieces: [] }
      if not @assign(id, index) { @line.push((id, index)) }
    }

    (start, end) = @overlap(index, offset, data.size)
    edit chunk = @volumes[id].chunks[index]
    chunk.bytes[start..end].copy_from(data[done..done + (end - start)])
    chunk.discarded[start..end].fill(0)
    if chunk.number is none {
      chunk.pieces.push(Piece { ticket, size: end - start })
      @pieces_left.increment(ticket)
      @waiting_bytes += end - start
    }

    done += end - start
  }

  if not @pieces_left.has(ticket) { return :done }
  @tickets_given += 1
  :waiting(ticket)
}

fn Model.discard(edit self, id: VolumeId, offset: Int, length: Int) {
  for index in @volumes[id].copied.keys() {
    (start, end) = @overlap(index, offset, length)
    @volumes[id].copied[index][start..end].fill(0)
  }

  for index in @volumes[id].chunks.keys().sorted() {
    (start, end) = @overlap(index, offset, length)
    usable = min(@chunk_size, @volumes[id].size - index * @chunk_size)
    edit chunk = @volumes[id].chunks[index]
    chunk.bytes[start..end].fill(0)
    chunk.discarded[start..end].fill(1)
    if chunk.discarded.find_or_end(0) >= usable { @drop_chunk(id, index, :written) }
  }
}

fn Model.resize(edit self, id: VolumeId, size: Int) {
  kept = min(size, @volumes[id].size)
  @volumes[id].size = size
  for index in @volumes[id].chunks.keys().sorted() {
    (_, end) = @overlap(index, 0, kept)
    edit chunk = @volumes[id].chunks[index]
    chunk.bytes[end..].fill(0)
    chunk.discarded[end..].fill(0)
    if chunk.discarded.find_or_end(0) >= end { @drop_chunk(id, index, :written) }
  }
}

fn Model.delete_volume(edit self, id: VolumeId) {
  for index in @volumes[id].chunks.keys().sorted() { @drop_chunk(id, index, :volume_deleted) }
  @volumes.swap_remove(id)
}

fn Model.read(self, id: VolumeId, offset: Int, length: Int) -> List<u8> {
  var bytes = List<u8>()
  while bytes.size < length {
    index = (offset + bytes.size) / @chunk_size
    (start, end) = @overlap(index, offset, length)
    if @volumes[id].chunks.get(index) is some(chunk) and chunk.number is not none {
      bytes.extend(chunk.bytes[start..end])
    } else if @volumes[id].copied.get(index) is some(copied) {
      bytes.extend(copied[start..end])
    } else {
      bytes.grow_by(end - start, 0)
    }
  }

  bytes
}

// Both pools, and the choices that drive them. All requests go to a `window` of bytes that a
// volume ends in, so that they meet, and mostly fall on multiples of `unit`.
type Trial {
  pool: Pool,
  model: Model,
  rng: random.Rng,
  noise: List<u8>,
  unit: Int,
  window: Int,
  images: Set<VolumeId> = Set(),
}

fn Trial.create_volume(edit self) {
  chunks_before = @rng.choice([0, 0, (1 << 31) - 64, 1 << 31, 1 << 40]) else 0
  short_by = @rng.below(@rng.choice([1, @unit, @model.chunk_size]) else 1)
  window_start = chunks_before * @model.chunk_size
  size = window_start + @window - short_by
  reserved = min(@rng.below(3), @model.available())
  @model.volumes[@pool.create_volume(size, reserved)] = ModelVolume { size, window_start, reserved }
}

// Seals a volume, once its writes have the space that they wait for, and makes two clones of it.
fn Trial.seal_and_clone(edit self, id: VolumeId) {
  @add_wanted_chunks()
  @pool.seal(id)
  @model.volumes[id].reserved = 0
  @images.add(id)
  size = @model.volumes[id].size
  copied = Map.of_pairs(@model.volumes[id].chunks.map((index, chunk) => (index, chunk.bytes)))
  for clone_size in [size, size.round_up(@model.chunk_size)] {
    @model.volumes[@pool.create_clone(id, clone_size)] = ModelVolume {
      size: clone_size,
      window_start: @window_start(id),
      reserved: 0,
      copied,
    }
  }
}

fn Trial.add_wanted_chunks(edit self) {
  @pool.add_chunks(@model.line.size)
  @model.capacity += @model.line.size
  @model.serve()
}

fn Trial.window_start(self, id: VolumeId) -> Int { @model.volumes[id].window_start }

fn Trial.nudge(edit self) -> Int {
  if @rng.chance(0.1) { @rng.below(3) } else { 0 }
}

fn Trial.any_range(edit self, id: VolumeId) -> (Int, Int) {
  size = @model.volumes[id].size
  start = min(@window_start(id) + @rng.below(@window / @unit) * @unit + @nudge(), size)
  longest = @rng.choice([@unit, @model.chunk_size, @model.chunk_size, @window / 2]) else 0
  (start, min(@rng.between(0, longest.ceil_div(@unit)) * @unit + @nudge(), size - start))
}

fn Trial.any_writable(edit self) -> VolumeId {
  writable = @model.volumes.keys().filter(id => not @images.has(id))
  @rng.choice(writable) else panic("there's no volume")
}

// Moves a volume's end within its window, and sometimes by way of the largest size.
fn Trial.resize(edit self) {
  id = @any_writable()
  image_size = @pool.volume_usage(id).clone_of.map(image => @model.volumes[image].size) else 0
  least = max(image_size, (@model.volumes[id].reserved - 1) * @model.chunk_size + 1)
  size = max(@window_start(id) + @rng.between(0, @window / @unit) * @unit + @nudge(), least)
  for next in if @rng.chance(0.1) { [Int.max_value(), size] } else { [size, size] } {
    @pool.resize(id, next)
    @model.resize(id, next)
    @model.serve()
  }
}

fn Trial.take_step(edit self) {
  id = @any_writable()
  (offset, length) = @any_range(id)
  match @rng.below(50) {
    0 => {
      @pool.delete_volume(id)
      @model.delete_volume(id)
      @model.serve()
      @create_volume()
    }
    1..=2 => {
      chunks = @rng.below(4)
      @pool.add_chunks(chunks)
      @model.capacity += chunks
    }
    3..=4 => {
      most = @model.volumes[id].size.ceil_div(@model.chunk_size)
      chunks = min(@rng.below(4), min(most, @model.volumes[id].used + @model.available()))
      @pool.set_reservation(id, chunks)
      @model.volumes[id].reserved = chunks
    }
    5..=12 => {
      expect @pool.read(id, offset, length) == @model.read(id, offset, length)
    }
    13..=29 => {
      @pool.discard(id, offset, length)
      @model.discard(id, offset, length)
    }
    else => {
      from = @rng.below(256)
      data = @noise[from..from + length]
      expect @pool.write(id, offset, data) == @model.write(id, offset, data)
    }
  }

  @model.serve()
}

fn Trial.expect_same_usage(edit self) {
  usage = @pool.usage()
  expect usage.available == @model.available() and usage.chunks_wanted == @model.line.size
  expect usage.waiting_writes == @model.pieces_left.size
  expect usage.waiting_bytes == @model.waiting_bytes
  expect @model.pieces_left.all((ticket, _) => @pool.is_waiting(ticket))
  expect @pool.take_finished() == @model.finished.take().sorted_by(each => Int(each.ticket))
}

fn Trial.expect_same_chunks(self) {
  audit(@pool)
  for id, volume in @model.volumes {
    start = @window_start(id)
    expect @pool.volume_usage(id).used == volume.used
    expect @pool.read(id, start, volume.size - start) == @model.read(id, start, volume.size - start)
    for index in start / @model.chunk_size..volume.size.ceil_div(@model.chunk_size) {
      expect @pool.lookup(id, index * @model.chunk_size) == volume.chunks.get(index)?.number
    }
  }
}

data Shape { chunk_size: Int, unit: Int, chunks: Int }

const shapes: List<Shape> = [
  Shape { chunk_size: page, unit: page, chunks: 100 },
  Shape { chunk_size: page, unit: 512, chunks: 6 },
  Shape { chunk_size: 2 * page, unit: 512, chunks: 4 },
  Shape { chunk_size: 3 * page, unit: page / 2, chunks: 4 },
  Shape { chunk_size: 16 * page, unit: page, chunks: 4 },
  Shape { chunk_size: 4095, unit: 1365, chunks: 6 },
  Shape { chunk_size: 4000, unit: 400, chunks: 4 },
  Shape { chunk_size: 8, unit: 4, chunks: 150 },
]

test "the pool gives the chunk model's answers" (seed: u32) { run_trial(seed, has_clones: false) }

test "clones give the chunk model's answers" (seed: u32) { run_trial(seed, has_clones: true) }

test "volumes that are resized give the chunk model's answers" (seed: u32) {
  run_trial(seed, has_clones: seed % 2 == 0, resizes: true)
}

// The chunk model is slow with these, so there are only a few runs.
test "chunks of several groups of pages give the chunk model's answers" {
  set_time_limit(120s)
  seed = each(0..8)
  shape = Shape { chunk_size: (4 << 20) + seed / 4 * page, unit: 1 << 20, chunks: 2 }
  run_trial(u32(seed), has_clones: seed % 2 == 0, resizes: true, choices: [shape])
}

fn run_trial(seed: u32, has_clones: Bool, resizes: Bool = false, choices: [Shape] = shapes) {
  var rng = random.new(seed)
  shape = choices[rng.below(choices.size)]
  capacity = rng.below(2 * shape.chunks)
  window = shape.chunks * shape.chunk_size
  var trial = Trial {
    pool: Pool.new(shape.chunk_size, capacity),
    model: Model { chunk_size: shape.chunk_size, capacity },
    noise: rng.bytes(251).repeat(window / 251 + 2),
    rng,
    unit: shape.unit,
    window,
  }

  for _ in 0..3 { trial.create_volume() }
  for step in 0..120 {
    if has_clones and step == 40 { trial.seal_and_clone(trial.model.volumes.key_at(0)) }
    if resizes and step % 3 == 0 { trial.resize() }
    trial.take_step()
    trial.expect_same_usage()
    if step % 40 == 20 { trial.expect_same_chunks() }
  }

  // This shows what the waiting writes held.
  trial.add_wanted_chunks()
  trial.expect_same_usage()
  trial.expect_same_chunks()
}
