// The writes that wait for space.
//
// A chunk that's wanted is in its volume's B-tree already, marked as waiting, and gathers its data
// as any other does. So serving it moves no bytes, and can't undo a later write or discard.
//
// It has the place in line of the first write that wanted it, which is its owner. A later write to
// it is a joiner. A write stays in line while it owns a chunk, and finishes when it lacks none.

part proofs/line

import ./ledger { VolumeId }
import ./numbers { Numbers }
import ./parts { part_at }

pub type Ticket = distinct Int
pub type Outcome = written | volume_deleted
pub data Finished { ticket: Ticket, outcome: Outcome }

// Where a waiting write is kept. It's reused once the write has finished.
pub type Slot = u32

// The bytes of a write that's too small to be given a page while it waits.
pub data Scrap { start: Int, data: List<u8> }

// A write's neighbors in a line, or the ends of a line.
data Links { ahead: Slot? = none, behind: Slot? = none }

data Line {
  first: Slot? = none,
  last: Slot? = none,
  members: ProofOnly<SpecSet<Slot>> = proof_only(SpecSet()),
}

// A write stands in two lines: everyone's, and its volume's.
const everyone = 0
const own_volume = 1

type Write {
  ticket: Ticket,
  volume: VolumeId,
  offset: Int,
  length: Int,
  next_index: Int,  // It owns no chunk before this one.
  chunks_lacked: Int = 0,
  chunks_owned: Int = 0,
  has_extras: Bool = false,  // If not, none of its chunks has, which saves looking.
  links: [Links; 2] = [Links {}; 2],
}

type Extras { joiners: List<Slot> = [], scraps: List<Scrap> = [] }

pub type Backlog {
  chunk_size: Size,
  writes: List<Write> = [],
  slots: Numbers = Numbers.new(),
  line: Line = Line {},
  volume_lines: Map<VolumeId, Line> = Map(),
  extras: Map<(Slot, Int), Extras> = Map(),  // By a chunk's owner and index.
  tickets: Set<Ticket> = Set(),
  finished: List<Finished> = [],
  tickets_given: Int = 0,
  pub readonly chunk_count: Int = 0,
  pub readonly bytes: Int = 0,
}

// A write that's in line, and the range of its volume's chunks that has those that it owns.
pub data Turn { slot: Slot, volume: VolumeId, first: Int, last: Int }

pub fn Backlog.new(chunk_size: Size) -> Backlog { Backlog { chunk_size } }

pub fn Backlog.write_count(self) -> Int { @tickets.size }

pub fn Backlog.has(self, ticket: Ticket) -> Bool { @tickets.has(ticket) }

pub fn Backlog.ticket(self, slot: Slot) -> Ticket { @writes[slot].ticket }

// Gives a write its ticket. The caller then adds or joins each chunk that it lacks, in order.
pub fn Backlog.add_write(edit self, volume: VolumeId, offset: Int, length: Int) -> Slot {
  @tickets_given += 1
  ticket = Ticket(@tickets_given)
  _ = @tickets.add(ticket)

  write = Write { ticket, volume, offset, length, next_index: 0 }
  slot = @slots.take_next()
  if slot == @writes.size { @writes.push(write) } else { @writes[slot] = write }
  slot
}

// Makes the newest write the owner of a chunk that nobody wanted yet.
pub fn Backlog.add_chunk(edit self, owner: Slot, index: Int) {
  if @writes[owner].chunks_owned == 0 {
    @writes[owner].next_index = index
    @line.push(edit @writes, everyone, owner)
    edit volume_line = @volume_lines.get_or_insert(@writes[owner].volume, Line {})
    volume_line.push(edit @writes, own_volume, owner)
  }

  @writes[owner].chunks_owned += 1
  @chunk_count += 1
  @add_piece(owner, index)
}

pub fn Backlog.join_chunk(edit self, owner: Slot, index: Int, joiner: Slot) {
  @extras_of(owner, index).joiners.push(joiner)
  @add_piece(joiner, index)
}

pub fn Backlog.add_scrap(edit self, owner: Slot, index: Int, take scrap: Scrap) {
  @extras_of(owner, index).scraps.push(scrap)
}

// Removes a chunk's scraps, and returns them oldest first.
pub fn Backlog.take_scraps(edit self, owner: Slot, index: Int) -> List<Scrap> {
  if not @writes[owner].has_extras { return [] }
  if edit @extras.get((owner, index)) is some(extras) { extras.scraps.take() } else { [] }
}

// The write that has waited longest for a chunk of its own.
pub fn Backlog.oldest(self) -> Turn? { @turn(try @line.first) }

pub fn Backlog.oldest_in(self, volume: VolumeId) -> Turn? {
  if @chunk_count == 0 { return none }
  @turn(try @volume_lines.get(volume)?.first)
}

// Takes out the lowest chunk that a write owns, as it has been given space.
pub fn Backlog.serve_chunk(edit self, owner: Slot, index: Int) {
  @writes[owner].next_index = index + 1
  @remove_chunk(owner, index, :written)
}

// Takes out a chunk. A write that lacks no other finishes with the given outcome.
pub fn Backlog.remove_chunk(edit self, owner: Slot, index: Int, outcome: Outcome) {
  @chunk_count -= 1
  @writes[owner].chunks_owned -= 1
  if @writes[owner].chunks_owned == 0 { @leave_lines(owner) }

  if @writes[owner].has_extras and @extras.swap_remove((owner, index)) is some(extras) {
    for joiner in extras.joiners { @remove_piece(joiner, index, outcome) }
  }

  @remove_piece(owner, index, outcome)
}

pub fn Backlog.take_finished(edit self) -> List<Finished> {
  @finished.sort_by_int(finished => Int(finished.ticket))
  @finished.take()
}

fn Backlog.turn(self, slot: Slot) -> Turn {
  write = @writes[slot]
  last = (write.offset + write.length - 1) / @chunk_size
  Turn { slot, volume: write.volume, first: write.next_index, last }
}

fn Backlog.extras_of(edit self, owner: Slot, index: Int) -> edit Extras {
  @writes[owner].has_extras = true
  @extras.get_or_insert((owner, index), Extras {})
}

inline fn Backlog.add_piece(edit self, slot: Slot, index: Int) {
  edit write = @writes[slot]
  write.chunks_lacked += 1
  @bytes += part_at(index, write.offset, write.length, @chunk_size).size
}

inline fn Backlog.remove_piece(edit self, slot: Slot, index: Int, outcome: Outcome) {
  edit write = @writes[slot]
  write.chunks_lacked -= 1
  @bytes -= part_at(index, write.offset, write.length, @chunk_size).size
  if write.chunks_lacked == 0 {
    @tickets.swap_remove(write.ticket)
    @finished.push(Finished { ticket: write.ticket, outcome })
    @slots.release(slot)
  }
}

fn Backlog.leave_lines(edit self, slot: Slot) {
  volume = @writes[slot].volume
  @line.remove(edit @writes, everyone, slot)
  edit volume_line = @volume_lines[volume]
  volume_line.remove(edit @writes, own_volume, slot)
  if volume_line.first is none { @volume_lines.swap_remove(volume) }
}

fn Line.push(edit self, edit writes: [Write], which: Int, slot: Slot) {
  spec is_newest = slot < old writes.size and every other: Slot {
    if (old @members).has(other) and other < old writes.size {
      Int((old writes)[other].ticket) < Int((old writes)[slot].ticket)
    }
  }

  claim every other: Slot {
    @members.has(other) == ((old @members).has(other) or other == slot)
  }

  claim if (old self).is_sound(old writes, which) and is_newest {
    @is_sound(writes, which) and (old self).relinked_only(slot, writes, old writes, which)
  }

  @members = proof_only(@members.with_key(slot))
  writes[slot].links[which] = Links { ahead: @last }
  if @last is some(last) { writes[last].links[which].behind = slot } else { @first = slot }
  @last = slot
}

fn Line.remove(edit self, edit writes: [Write], which: Int, slot: Slot) {
  claim every other: Slot {
    @members.has(other) == ((old @members).has(other) and other != slot)
  }

  claim if (old self).is_sound(old writes, which) and (old @members).has(slot) {
    @is_sound(writes, which) and (old self).relinked_only(slot, writes, old writes, which)
  }

  @members = proof_only(@members.without(slot))
  Links { ahead, behind } = writes[slot].links[which]
  if ahead is some(other) { writes[other].links[which].behind = behind } else { @first = behind }
  if behind is some(other) { writes[other].links[which].ahead = ahead } else { @last = ahead }
}
