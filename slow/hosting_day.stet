// Times the pool on a busy hosting day, once with 4 KiB chunks and once with 64 KiB chunks.
//
//   stet build slow/hosting_day.stet -o tmp/day && tmp/day [CHUNK_SIZE]
//
// The tenants plan their calls a batch at a time, and only the calls themselves are timed. Their
// answers go into a checksum, and the program panics if that isn't what the first pool gave.
import random
import thinpool { Pool, Ticket, VolumeId }

const calls_in_a_day = 20_000_000
const batch_size = 10_000
const volume_count = 200
const volume_size = 100 << 30
const block_size = 4096
const longest_write = 16 * block_size

// Each file has a zone of its volume to itself, so a trim of the zone harms no other file.
const zone_size = 64 << 20
const zones_in_a_volume = volume_size / zone_size

// The tenants start to clean up when this many writes wait, and stop when there's room again.
const too_many_waiting = 25_000

type Kind = lookup | read | write | discard
data Call { kind: Kind, volume: VolumeId, offset: Int, length: Int }

data File { zone: Int, offset: Int, length: Int = 0, written_at: Int = 0 }

data Tenant {
  volume: VolumeId,
  files: List<File> = [],
  run: Int? = none,  // The file that's being appended to.
  free_zones: List<Int>,
}

data Day {
  tenants: List<Tenant>,
  rng: random.Rng,
  time: Int = 0,                               // The calls that were made before this batch.
  unfinished: Deque<(Int, Ticket)> = Deque(),  // The time and last ticket of batches that wait.
  is_cleaning_up: Bool = false,
  checksum: u64 = 0,
  writes_that_waited: Int = 0,
  most_waiting: Int = 0,
  dry_spells: Int = 0,
}

fn Tenant.new_file(edit self, edit rng: random.Rng) -> Int {
  zone = @free_zones.swap_remove(rng.below(@free_zones.size))
  offset = zone * zone_size + rng.below(zone_size / 2 / block_size) * block_size
  @files.push(File { zone, offset })
  @files.size - 1
}

// Six in ten continue a run, which is 16 writes long on average. The rest are scattered.
fn Tenant.first_write(edit self, edit rng: random.Rng, time: Int) -> Call {
  var number = 0
  if rng.chance(0.6) {
    number = @run else @new_file(edit rng)
    @run = if rng.below(16) == 0 { none } else { number }
  } else {
    number = @new_file(edit rng)
  }

  edit file = @files[number]
  length = rng.between(1, longest_write / block_size) * block_size
  file.length += length
  file.written_at = time
  Call { kind: :write, volume: @volume, offset: file.offset + file.length - length, length }
}

// Trims a file's whole zone, or the megabytes around it, or just the 64 KiB stretches that it's in.
fn Tenant.delete_file(edit self, edit rng: random.Rng) -> Call {
  number = rng.below(@files.size)
  file = @files.swap_remove(number)
  if @run == number { @run = none } else if @run == @files.size { @run = number }
  @free_zones.push(file.zone)

  unit = match rng.below(10) {
    0 => zone_size
    1 => 4 << 20
    else => longest_write
  }

  offset = file.offset - file.offset % unit
  length = (file.offset + file.length).round_up(unit) - offset
  Call { kind: :discard, volume: @volume, offset, length }
}

// Cuts 4 to 64 KiB off the end of a file.
fn Tenant.shorten_file(edit self, edit rng: random.Rng) -> Call {
  edit file = @files[rng.below(@files.size)]
  length = rng.between(1, 1 << rng.below(5)) * block_size
  file.length = max(file.length - length, block_size)
  Call { kind: :discard, volume: @volume, offset: file.offset + file.length, length }
}

// A long file is likelier than a short one.
fn Tenant.any_file(self, edit rng: random.Rng) -> File {
  one = @files[rng.below(@files.size)]
  other = @files[rng.below(@files.size)]
  if one.length > other.length { one } else { other }
}

// Looks for a block that isn't waiting, but settles for one that is. It doesn't ask the pool, since
// that would bring the mapping into the cache.
fn Tenant.stored_block(self, edit rng: random.Rng, stored_before: Int) -> Int {
  var file = @any_file(edit rng)
  for _ in 0..4 {
    if file.written_at >= stored_before { file = @any_file(edit rng) }
  }

  file.offset + rng.below(file.length / block_size) * block_size
}

fn Day.plan_call(edit self) -> Call {
  edit tenant = @tenants[@rng.below(volume_count)]
  roll = @rng.below(100)
  if roll < 3 or tenant.files.is_empty() { return tenant.first_write(edit @rng, @time) }
  if roll < 5 {
    deletes = @rng.chance(if @is_cleaning_up { 0.95 } else { 0.2 })
    return if deletes { tenant.delete_file(edit @rng) } else { tenant.shorten_file(edit @rng) }
  }

  kind: Kind = if roll < 25 { :write } else if roll < 60 { :read } else { :lookup }
  offset = if kind is not :write and @rng.chance(0.1) {
    @rng.below(volume_size / block_size) * block_size
  } else {
    tenant.stored_block(edit @rng, @unfinished.first()?.0 else @time)
  }

  Call { kind, volume: tenant.volume, offset, length: block_size }
}

fn Day.note(edit self, answer: u64) {
  @checksum = (@checksum.rotate_left(5) ^ answer) *% 0x9e37_79b9_7f4a_7c15
}

// Each write is stamped with the time, so no two of them are the same.
fn Day.make_calls(edit self, edit pool: Pool, calls: [Call], edit data: [u8]) {
  var buffer = List.filled(block_size, u8(0)), last_ticket: Ticket? = none
  for n, call in calls {
    match call.kind {
      :lookup => @note(pool.lookup(call.volume, call.offset) else 0xffff_ffff)
      :read => {
        pool.read_into(call.volume, call.offset, edit buffer)
        @note(buffer.load_le64(0) ^ buffer.load_le64(block_size - 8))
      }
      :write => {
        data.store_le64(0, u64(@time + n))
        if pool.write(call.volume, call.offset, data[..call.length]) is :waiting(ticket) {
          @note(u64(Int(ticket)))
          @writes_that_waited += 1
          last_ticket = ticket
        }
      }
      :discard => pool.discard(call.volume, call.offset, call.length)
    }
  }

  if last_ticket is some(ticket) { @unfinished.push_back((@time, ticket)) }
  @time += calls.size
}

// The operator adds half a mebibyte or so, and takes the finished tickets.
fn Day.tend(edit self, edit pool: Pool) {
  capacity = ((1 << 30) + (1 << 30) * @time / calls_in_a_day) / pool.chunk_size
  pool.add_chunks(capacity - pool.usage().capacity)
  for finished in pool.take_finished() { @note(u64(Int(finished.ticket))) }
  while @unfinished.first() is some((_, ticket)) and not pool.is_waiting(ticket) {
    _ = @unfinished.pop_front()
  }

  usage = pool.usage()
  @note(u64(usage.used + usage.waiting_bytes + usage.chunks_wanted))
  @most_waiting = max(@most_waiting, usage.waiting_writes)
  if usage.available * pool.chunk_size > 32 << 20 { @is_cleaning_up = false }
  if usage.waiting_writes >= too_many_waiting and not @is_cleaning_up {
    @is_cleaning_up = true
    @dry_spells += 1
  }
}

fn run(chunk_size: Int) -> u64 {
  var pool = Pool.new(chunk_size, (1 << 30) / chunk_size), rng = random.new(1)
  tenants = List.filled_by(volume_count, n => Tenant {
    volume: pool.create_volume(volume_size, if n % 4 == 0 { (4 << 20) / chunk_size } else { 0 }),
    free_zones: List.filled_by(zones_in_a_volume, zone => zone),
  })

  var data = rng.bytes(longest_write), day = Day { tenants, rng }, spent = 0s
  while day.time < calls_in_a_day {
    calls = List.filled_by(batch_size, _ => day.plan_call())
    start = Clock.monotonic()
    day.make_calls(edit pool, calls, edit data)
    day.tend(edit pool)
    spent += Clock.monotonic() - start
  }

  mapping = day.tenants.sum(tenant => pool.volume_usage(tenant.volume).mapping_bytes)
  used = pool.usage().used * chunk_size
  Console.print("chunks of {chunk_size} bytes: {spent.float_seconds().to_fixed(2)} s in the pool")
  Console.print("  {used >> 20} MiB used, {mapping >> 10} KiB of mapping")
  Console.print("  {day.dry_spells} dry spells, in which {day.writes_that_waited} writes waited")
  Console.print("  at most {day.most_waiting} waited at once, and the checksum is {day.checksum}")
  day.checksum
}

const checksums: List<(Int, u64)> = [(4096, 16091972061800843320), (65_536, 15855053731032826417)]

fn main() {
  for (chunk_size, checksum) in checksums {
    if Env.args() is [only] and only.to_int() != chunk_size { continue }
    if run(chunk_size) != checksum { panic("an answer has changed") }
  }
}
