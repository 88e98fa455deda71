import ./numbers { audit_numbers }
import ./scraps { memory_of }

pub data Wanted { volume: VolumeId, index: Int, owner: Slot }

// Checks that these are all the chunks that wait, and that the writes and lines agree with them.
pub fn audit_backlog(backlog: Backlog, chunks: [Wanted]) {
  var owned = Map<Slot, Int>(), lacked = Map<Slot, Int>(), extras_found = 0
  for chunk in chunks {
    turn = backlog.turn(chunk.owner)
    expect turn.volume == chunk.volume and turn.first <= chunk.index <= turn.last
    owned.increment(chunk.owner)
    lacked.increment(chunk.owner)
    extras = backlog.extras.get((chunk.owner, chunk.index)) else continue
    expect backlog.writes[chunk.owner].has_extras
    extras_found += 1
    for joiner in extras.joiners { lacked.increment(joiner) }
  }

  expect backlog.chunk_count == chunks.size and backlog.extras.size == extras_found
  audit_numbers(backlog.slots, lacked.keys())
  expect backlog.tickets == Set.of(lacked.map((slot, _) => backlog.ticket(slot)))
  for slot, count in lacked {
    expect backlog.writes[slot].chunks_lacked == count
    expect backlog.writes[slot].chunks_owned == (owned.get(slot) else 0)
  }

  owners = owned.keys().sorted_by(slot => Int(backlog.ticket(slot)))
  expect backlog.slots_in(backlog.line, everyone) == owners
  expect Set.of(backlog.volume_lines.keys()) == Set.of(chunks.map(chunk => chunk.volume))
  for volume, line in backlog.volume_lines {
    expect backlog.slots_in(line, own_volume)
      == owners.filter(slot => backlog.writes[slot].volume == volume)
  }
}

// The memory of each waiting chunk's scraps.
pub fn scrap_sizes(backlog: Backlog) -> List<Int> {
  backlog.extras.filter_map((_, extras) => extras.scraps.map(scraps => memory_of(scraps)))
}

fn Backlog.slots_in(self, line: Line, which: Int) -> List<Slot> {
  var slots = List<Slot>(), next = line.first
  while next is some(slot) {
    expect @writes[slot].links[which].ahead == slots.last()
    slots.push(slot)
    next = @writes[slot].links[which].behind
  }

  expect line.last == slots.last()
  slots
}

const ann = VolumeId(1)
const bo = VolumeId(2)

// Adds a write of whole chunks, of two bytes each, that nobody wanted yet.
fn Backlog.add_owner(edit self, volume: VolumeId, first: Int, count: Int = 1) -> Slot {
  slot = @add_write(volume, 2 * first, 2 * count)
  for index in first..first + count { @add_chunk(slot, index) }
  slot
}

test "chunks stand in line by when they were first wanted" {
  var backlog = Backlog.new(2)
  first = backlog.add_owner(bo, 9)
  second = backlog.add_owner(ann, 7)
  third = backlog.add_owner(ann, 3, 2)
  joiner = backlog.add_write(bo, 18, 2)
  backlog.join_chunk(first, 9, joiner)
  expect backlog.oldest() == Turn { slot: first, volume: bo, first: 9, last: 9 }
  expect backlog.oldest_in(ann)?.slot == second and backlog.oldest_in(VolumeId(0)) is none

  backlog.serve_chunk(first, 9)
  expect backlog.take_finished().size == 2
  expect backlog.oldest()?.slot == second and backlog.oldest_in(bo) is none

  backlog.serve_chunk(second, 7)
  backlog.serve_chunk(third, 3)
  expect backlog.oldest() == Turn { slot: third, volume: ann, first: 4, last: 4 }
}

test "a write finishes with its last piece, and is reported once" {
  var backlog = Backlog.new(2)
  slot = backlog.add_owner(ann, 0, 2)
  ticket = backlog.ticket(slot)
  backlog.remove_chunk(slot, 1, :written)
  expect backlog.has(ticket) and backlog.bytes == 2 and backlog.take_finished().is_empty()

  backlog.remove_chunk(slot, 0, :written)
  expect backlog.take_finished() == [Finished { ticket, outcome: :written }]
  expect not backlog.has(ticket) and backlog.bytes == 0 and backlog.take_finished().is_empty()
}

test "writes that come and go behind one that's stuck take no more room" {
  var backlog = Backlog.new(2)
  stuck = backlog.add_owner(ann, 0)
  for _ in 0..100 {
    slot = backlog.add_owner(bo, 5)
    var kept = Scraps.new()
    kept.write(0, [1])
    backlog.put_scraps(slot, 5, kept)
    backlog.remove_chunk(slot, 5, :written)
  }

  expect backlog.writes.size == 2 and backlog.extras.is_empty() and backlog.volume_lines.size == 1
  expect backlog.oldest()?.slot == stuck
}
