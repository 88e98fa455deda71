// The writes that wait for space.
//
// A chunk that's wanted is in its volume's B-tree already, marked as waiting, and gathers its data
// as any other does. So serving it moves only its scraps, and can't undo a later write or discard.
//
// It has the place in line of the first write that wanted it, which is its owner. A later write to
// it is a joiner. A write stays in line while it owns a chunk, and finishes when it lacks none.
//
// What a tree's visitor calls can't have a `proved require`, since the tree is proved for any
// visitor. So such a call's claims depend on `is_ready`, which the pool's own proof has to show.

part proofs/backlog, proofs/line

import ./ledger { VolumeId }
import ./numbers { Numbers }
import ./parts { part_at }
import ./scraps { Scraps }

pub type Ticket = distinct Int
pub type Outcome = written | volume_deleted
pub data Finished { ticket: Ticket, outcome: Outcome }

// Where a waiting write is kept. It's reused once the write has finished.
pub type Slot = u32

// A write's neighbors in a line, or the ends of a line.
data Links { ahead: Slot? = none, behind: Slot? = none }

data Line {
  first: Slot? = none,
  last: Slot? = none,
  members: ProofOnly<SpecSet<Slot>> = proof_only(SpecSet()),
}

// A write stands in two lines: everyone's, and its volume's.
const everyone = 0
const own_volume = 1

type Write {
  ticket: Ticket,
  volume: VolumeId,
  offset: Int,
  length: Int,
  next_index: Int,  // It owns no chunk before this one.
  chunks_lacked: Int = 0,
  chunks_owned: Int = 0,
  has_extras: Bool = false,  // If not, none of its chunks has, which saves looking.
  links: [Links; 2] = [Links {}; 2],
  // The indexes that the counts stand for.
  lacked: ProofOnly<SpecSet<Int>> = proof_only(SpecSet()),
  owned: ProofOnly<SpecSet<Int>> = proof_only(SpecSet()),
}

type Extras { joiners: List<Slot> = [], scraps: Scraps? = none }

pub type Backlog {
  pub readonly chunk_size: Size,
  writes: List<Write> = [],
  slots: Numbers = Numbers.new(),
  line: Line = Line {},
  volume_lines: Map<VolumeId, Line> = Map(),
  extras: Map<(Slot, Int), Extras> = Map(),  // By a chunk's owner and index.
  tickets: Set<Ticket> = Set(),
  finished: List<Finished> = [],
  pub readonly tickets_given: Int = 0,
  pub readonly chunk_count: Int = 0,
  pub readonly bytes: Int = 0,
  owners: ProofOnly<SpecMap<(VolumeId, Int), Slot>> = proof_only(SpecMap()),
  holders: ProofOnly<SpecMap<Ticket, Slot>> = proof_only(SpecMap()),
  // All that take_finished has returned.
  pub readonly reported: ProofOnly<List<Finished>> = proof_only([]),
}
  claim @chunk_size > 0

// The write that first wanted a chunk, if the chunk is waiting.
pub spec fn Backlog.owner(self, volume: VolumeId, index: Int) -> Slot? {
  @owners.get((volume, index))
}

// A waiting chunk's place in line, which is its owner's ticket.
pub spec fn Backlog.place(self, volume: VolumeId, index: Int) -> Int {
  if @owner(volume, index) is some(slot) { @number(slot) } else { 0 }
}

pub spec fn Backlog.waits_for(self, ticket: Ticket, volume: VolumeId, index: Int) -> Bool {
  @holders.get(ticket) is some(slot)
    and @writes.get(slot) is some(write)
    and write.volume == volume
    and write.lacked.has(index)
}

// Each write that has stopped waiting has been reported exactly once, and no other has.
pub spec fn Backlog.has_reported_all(self) -> Bool {
  every ticket: Ticket { times_in(@reported, ticket) == Int(@has_ended(ticket)) }
}

spec fn Backlog.has_ended(self, ticket: Ticket) -> Bool {
  0 < Int(ticket) <= @tickets_given and not @tickets.has(ticket)
}

spec fn times_in(reports: [Finished], ticket: Ticket) -> Int {
  reports.count(report => report.ticket == ticket)
}

pub spec fn Backlog.scraps(self, volume: VolumeId, index: Int) -> Scraps? {
  @extras.get((try @owner(volume, index), index))?.scraps
}

// A write that's in line, and the range of its volume's chunks that has those that it owns.
pub data Turn { slot: Slot, volume: VolumeId, first: Int, last: Int }

pub fn Backlog.new(chunk_size: Size) -> Backlog {
  proved require chunk_size > 0
  claim result.is_sound()

  Backlog { chunk_size }
}

pub fn Backlog.write_count(self) -> Int { @tickets.size }

pub fn Backlog.has(self, ticket: Ticket) -> Bool { @tickets.has(ticket) }

pub fn Backlog.ticket(self, slot: Slot) -> Ticket { @writes[slot].ticket }

// Has a write wait for one more chunk, and returns the chunk's owner. It gives the write a slot if
// it has none yet, and makes it the owner unless there is one.
pub inline fn Backlog.wait(
  edit self,
  edit waiter: Slot?,
  volume: VolumeId,
  offset: Int,
  length: Int,
  index: Int,
  owner: Slot?,
) -> Slot {
  spec was = old self
  spec last = (offset + length - 1) / was.chunk_size
  spec is_ready = was.is_sound()
    and was.has_no_idle_write(none)
    and was.owner(volume, index) == owner
    and 0 <= index <= last
    and (if (old waiter) is some(slot) { was.is_adding(slot, volume, index, last) })

  claim if is_ready {
    @is_sound()
      and @has_no_idle_write(none)
      and @joined(waiter, volume, index, last, was, old waiter)
  }

  claim if is_ready {
    @owner(volume, index) == result and identical(@scraps(volume, index), was.scraps(volume, index))
  }

  claim if is_ready {
    every id: VolumeId, other: Int { (id == volume and other == index) or @keeps(id, other, was) }
  }

  slot = waiter else @add_write(volume, offset, length)
  waiter = slot
  if owner is some(first) { @join_chunk(first, index, slot) } else { @add_chunk(slot, index) }
  owner else slot
}

// Gives a write its ticket. The caller then adds or joins each chunk that it lacks, in order.
pub fn Backlog.add_write(edit self, volume: VolumeId, offset: Int, length: Int) -> Slot {
  spec was = old self
  spec is_ready = was.is_sound() and was.has_no_idle_write(none)

  claim if is_ready {
    @is_sound() and @has_no_idle_write(result) and @tickets_given == was.tickets_given + 1
  }

  claim if is_ready {
    @is_adding(result, volume, 0, (offset + length - 1) / @chunk_size)
      and @chunk_size == was.chunk_size
  }

  claim if is_ready {
    every id: VolumeId, index: Int { @keeps(id, index, was) }
  }

  @tickets_given += 1
  ticket = Ticket(@tickets_given)
  _ = @tickets.add(ticket)

  write = Write { ticket, volume, offset, length, next_index: 0 }
  slot = @slots.take_next()
  if slot == @writes.size { @writes.push(write) } else { @writes[slot] = write }
  @holders = proof_only(@holders.with_entry(ticket, slot))
  proof if is_ready {
    unfold was.writes_are_sound()
    unfold was.chunks_are_sound()
    prove slot == was.writes.size or was.writes[slot].lacked.is_empty()
    prove slot == was.writes.size or was.writes[slot].owned.is_empty()
    lines_are_kept(was, self)
    prove not was.holders.has(ticket) and not was.tickets.has(ticket)
    prove every other: Ticket { @has_ended(other) == was.has_ended(other) }
    prove @writes_are_sound()
    prove @chunks_are_sound()
  }

  slot
}

// Makes the newest write the owner of a chunk that nobody wanted yet.
pub fn Backlog.add_chunk(edit self, owner: Slot, index: Int) {
  spec was = old self
  spec volume = was.volume_of(owner)
  spec is_ready = was.is_sound()
    and was.has_no_idle_write(owner)
    and was.owner(volume, index) is none
    and 0 <= index <= was.last_index(owner)
    and was.is_adding(owner, volume, index, was.last_index(owner))

  claim if is_ready { @is_sound() and @added_piece(owner, index, was) }
  claim if is_ready {
    @owner(volume, index) == owner and @scraps(volume, index) is none
  }

  @enter_lines(owner)
  spec lined = self
  if @writes[owner].chunks_owned == 1 { @writes[owner].next_index = index }
  @chunk_count += 1
  @writes[owner].owned = proof_only(@writes[owner].owned.with_key(index))
  @owners = proof_only(@owners.with_entry((volume, index), owner))
  @add_piece(owner, index)
  proof if is_ready {
    lines_are_kept(lined, self)
    prove if was.writes[owner].chunks_owned > 0 { was.writes[owner].next_index <= index } by {
      prove was.owner(volume, was.writes[owner].owned.keys()[0]) == owner
    }

    prove @chunks_are_sound()
  }
}

pub fn Backlog.join_chunk(edit self, owner: Slot, index: Int, joiner: Slot) {
  spec was = old self
  spec volume = was.volume_of(joiner)
  spec is_ready = was.is_sound()
    and was.has_no_idle_write(joiner)
    and was.owner(volume, index) == owner
    and was.is_adding(joiner, volume, index, was.last_index(joiner))

  claim if is_ready { @is_sound() and @added_piece(joiner, index, was) }
  claim if is_ready {
    @keeps_place(volume, index, was)
      and identical(@scraps(volume, index), was.scraps(volume, index))
  }

  proof if is_ready {
    unfold was.writes_are_sound()
    unfold was.chunks_are_sound()
  }

  @extras_of(owner, index).joiners.push(joiner)
  @add_piece(joiner, index)
  proof if is_ready { lines_are_kept(was, self) }
}

pub fn Backlog.put_scraps(edit self, owner: Slot, index: Int, take scraps: Scraps) {
  spec was = old self
  spec volume = was.volume_of(owner)
  spec is_ready = was.is_sound() and was.owner(volume, index) == owner

  claim if is_ready { @is_sound() and @changed_scraps(volume, index, was) }
  claim if is_ready { identical(@scraps(volume, index), scraps) }

  proof if is_ready {
    unfold was.writes_are_sound()
    unfold was.chunks_are_sound()
  }

  @extras_of(owner, index).scraps = scraps
  proof if is_ready { lines_are_kept(was, self) }
}

pub fn Backlog.take_scraps(edit self, owner: Slot, index: Int) -> Scraps? {
  spec was = old self
  spec volume = was.volume_of(owner)
  spec is_ready = was.is_sound() and was.owner(volume, index) == owner

  claim if is_ready { @is_sound() and @changed_scraps(volume, index, was) }
  claim if is_ready {
    identical(result, was.scraps(volume, index)) and @scraps(volume, index) is none
  }

  proof if is_ready {
    unfold was.writes_are_sound()
    unfold was.chunks_are_sound()
    unfold was.lines_are_sound()
  }

  if not @writes[owner].has_extras { return none }
  edit extras = @extras.get((owner, index)) else return none
  extras.scraps.take()
}

// The write that has waited longest for a chunk of its own.
pub fn Backlog.oldest(self) -> Turn? {
  proved require @is_sound()
  claim if result is some(turn) { @is_turn(turn) }
  claim every volume: VolumeId, index: Int {
    if result is some(turn) {
      @is_ahead(turn.slot, volume, index)
    } else {
      @owner(volume, index) is none
    }
  }

  proof { owners_are_in_line(self) }

  @turn(try @line.first)
}

pub fn Backlog.oldest_in(self, volume: VolumeId) -> Turn? {
  proved require @is_sound()
  claim if result is some(turn) { @is_turn(turn) and turn.volume == volume }
  claim every index: Int {
    if result is some(turn) {
      @is_ahead(turn.slot, volume, index)
    } else {
      @owner(volume, index) is none
    }
  }

  proof {
    owners_are_in_line(self)
    if @volume_lines.get(volume) is some(line) { first_is_oldest(line, @writes, own_volume) }
  }

  if @chunk_count == 0 { return none }
  @turn(try @volume_lines.get(volume)?.first)
}

// Takes out the lowest chunk that a write owns, as it has been given space.
pub fn Backlog.serve_chunk(edit self, owner: Slot, index: Int) {
  spec was = old self
  spec volume = was.volume_of(owner)
  spec is_ready = was.is_sound()
    and was.has_no_idle_write(none)
    and was.owner(volume, index) == owner
    and (every other: Int {
      if was.owner(volume, other) == owner { index <= other }
    })

  claim if is_ready { @removed_chunk(volume, index, was) }

  @remove_chunk(owner, index, :written)
  spec removed = self
  @writes[owner].next_index = index + 1
  proof if is_ready {
    unfold was.chunks_are_sound()
    unfold removed.writes_are_sound()
    unfold removed.chunks_are_sound()
    lines_are_kept(removed, self)
  }
}

// Takes out a chunk. A write that lacks no other finishes with the given outcome.
pub fn Backlog.remove_chunk(edit self, owner: Slot, index: Int, outcome: Outcome) {
  spec was = old self
  spec volume = was.volume_of(owner)
  spec is_ready =
    was.is_sound() and was.has_no_idle_write(none) and was.owner(volume, index) == owner

  claim if is_ready {
    @removed_chunk(volume, index, was) and @volume_of(owner) == volume
  }

  proof if is_ready {
    unfold was.writes_are_sound()
    unfold was.chunks_are_sound()
  }

  @leave_lines(owner)
  spec lined = self
  @chunk_count -= 1
  @writes[owner].owned = proof_only(@writes[owner].owned.without(index))
  @owners = proof_only(@owners.without((volume, index)))
  joiners = if @writes[owner].has_extras {
    @extras.swap_remove((owner, index))?.joiners else []
  } else {
    []
  }

  spec start = self
  proof if is_ready { prove joiners == was.joiners(owner, index) }
  for _done, joiner in joiners {
    invariant if is_ready {
      @writes_are_sound()
        and @has_no_idle_write(none)
        and @dropped_pieces(joiners[.._done], index, start)
    }

    @remove_piece(joiner, index, outcome)
  }

  @remove_piece(owner, index, outcome)
  proof if is_ready {
    prove @dropped_pieces(joiners + [owner], index, start)
    chunk_removed(was, self, owner, index)
    lines_are_kept(lined, self)
  }
}

pub fn Backlog.take_finished(edit self) -> List<Finished> {
  spec was = old self

  claim identical(self, Backlog { ..was, finished: @finished, reported: @reported })
  claim @reported == was.reported + result
  claim if was.is_sound() { @is_sound() and @has_reported_all() }

  @finished.sort_by_int(finished => Int(finished.ticket))

  @reported = proof_only(@reported + @finished)
  taken = @finished.take()

  taken
}

fn Backlog.turn(self, slot: Slot) -> Turn {
  proved require @is_sound() and @is_in_line(slot)
  claim @is_turn(result) and result.slot == slot and result.volume == @volume_of(slot)

  write = @writes[slot]
  prove @owner(write.volume, write.owned.keys()[0]) == slot
  last = (write.offset + write.length - 1) / @chunk_size
  Turn { slot, volume: write.volume, first: write.next_index, last }
}

fn Backlog.extras_of(edit self, owner: Slot, index: Int) -> edit Extras {
  @writes[owner].has_extras = true
  @extras.get_or_insert((owner, index), Extras {})
}

inline fn Backlog.add_piece(edit self, slot: Slot, index: Int) {
  edit write = @writes[slot]
  write.chunks_lacked += 1
  write.lacked = proof_only(write.lacked.with_key(index))
  @bytes += part_at(index, write.offset, write.length, @chunk_size).size
}

inline fn Backlog.remove_piece(edit self, slot: Slot, index: Int, outcome: Outcome) {
  spec was = old self
  spec is_ready = was.writes_are_sound()
    and was.has_no_idle_write(none)
    and slot < was.writes.size
    and was.writes[slot].lacked.has(index)

  claim if is_ready {
    @writes_are_sound() and @has_no_idle_write(none) and @dropped_pieces([slot], index, old self)
  }

  edit write = @writes[slot]
  write.chunks_lacked -= 1
  write.lacked = proof_only(write.lacked.without(index))
  @bytes -= part_at(index, write.offset, write.length, @chunk_size).size
  if write.chunks_lacked == 0 {
    @tickets.swap_remove(write.ticket)
    @holders = proof_only(@holders.without(write.ticket))
    @finished.push(Finished { ticket: write.ticket, outcome })
    @slots.release(slot)
  }
}

// Counts one more chunk as the newest write's own. With its first, it goes to the end of its lines.
inline fn Backlog.enter_lines(edit self, slot: Slot) {
  spec was = old self
  spec is_ready = was.is_sound()
    and was.slots.is_in_use(slot)
    and was.number(slot) == was.tickets_given
    and slot < was.writes.size

  claim if is_ready { @lines_are_sound() and @relined_only(slot, was) }
  claim if is_ready {
    @writes[slot].chunks_owned == was.writes[slot].chunks_owned + 1
  }

  proof if is_ready {
    owners_are_in_line(was)
    unfold was.writes_are_sound()
  }

  if @writes[slot].chunks_owned > 0 {
    @writes[slot].chunks_owned += 1
    proof if is_ready { lines_are_kept(was, self) }
    return
  }

  @line.push(edit @writes, everyone, slot)
  spec middle = @writes
  edit volume_line = @volume_lines.get_or_insert(@writes[slot].volume, Line {})
  proof if is_ready { line_is_kept(volume_line, was.writes, @writes, own_volume) }
  volume_line.push(edit @writes, own_volume, slot)
  spec pushed = @writes
  @writes[slot].chunks_owned += 1
  proof if is_ready {
    line_is_kept(@line, middle, @writes, everyone)
    line_is_kept(volume_line, pushed, @writes, own_volume)
    lines_changed(was, self, slot, volume_line)
  }
}

// Counts one less chunk as a write's own. With its last, it leaves its lines.
inline fn Backlog.leave_lines(edit self, slot: Slot) {
  spec was = old self
  spec is_ready = was.is_sound() and was.is_in_line(slot)

  claim if is_ready { @lines_are_sound() and @relined_only(slot, was) }
  claim if is_ready {
    @writes[slot].chunks_owned == was.writes[slot].chunks_owned - 1
  }

  proof if is_ready { owners_are_in_line(was) }
  @writes[slot].chunks_owned -= 1
  if @writes[slot].chunks_owned > 0 {
    proof if is_ready { lines_are_kept(was, self) }
    return
  }

  volume = @writes[slot].volume
  proof if is_ready { line_is_kept(@line, was.writes, @writes, everyone) }
  @line.remove(edit @writes, everyone, slot)
  spec middle = @writes
  edit volume_line = @volume_lines[volume]
  proof if is_ready { line_is_kept(volume_line, was.writes, @writes, own_volume) }
  volume_line.remove(edit @writes, own_volume, slot)
  spec line = volume_line
  if volume_line.first is none { @volume_lines.swap_remove(volume) }
  proof if is_ready {
    line_is_kept(@line, middle, @writes, everyone)
    prove every other in 0..@writes.size {
      middle[other].links[own_volume] == was.writes[other].links[own_volume]
    }

    lines_changed(was, self, slot, line)
  }
}

fn Line.push(edit self, edit writes: [Write], which: Int, slot: Slot) {
  spec is_newest = slot < old writes.size and every other: Slot {
    if (old @members).has(other) and other < old writes.size {
      Int((old writes)[other].ticket) < Int((old writes)[slot].ticket)
    }
  }

  claim every other: Slot {
    @members.has(other) == ((old @members).has(other) or other == slot)
  }

  claim if (old self).is_sound(old writes, which) and is_newest {
    @is_sound(writes, which) and (old self).relinked_only(slot, writes, old writes, which)
  }

  @members = proof_only(@members.with_key(slot))
  writes[slot].links[which] = Links { ahead: @last }
  if @last is some(last) { writes[last].links[which].behind = slot } else { @first = slot }
  @last = slot
}

fn Line.remove(edit self, edit writes: [Write], which: Int, slot: Slot) {
  claim every other: Slot {
    @members.has(other) == ((old @members).has(other) and other != slot)
  }

  claim if (old self).is_sound(old writes, which) and (old @members).has(slot) {
    @is_sound(writes, which) and (old self).relinked_only(slot, writes, old writes, which)
  }

  @members = proof_only(@members.without(slot))
  Links { ahead, behind } = writes[slot].links[which]
  if ahead is some(other) { writes[other].links[which].behind = behind } else { @first = behind }
  if behind is some(other) { writes[other].links[which].ahead = ahead } else { @last = ahead }
}
