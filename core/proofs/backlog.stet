// What the backlog keeps true of its writes, its lines and the chunks that they want.

part of backlog

pub spec fn Backlog.is_sound(self) -> Bool {
  @writes_are_sound() and @lines_are_sound() and @chunks_are_sound()
}

// Every write lacks a chunk, except perhaps the one that's being added.
pub spec fn Backlog.has_no_idle_write(self, adding: Slot?) -> Bool {
  every slot: Slot {
    if @slots.is_in_use(slot) and slot < @writes.size and adding != slot {
      @writes[slot].chunks_lacked > 0
    }
  }
}

// Whether this is the newest write, which ends in the chunk `last` and lacks none from `next` on.
pub spec fn Backlog.is_adding(self, slot: Slot, volume: VolumeId, next: Int, last: Int) -> Bool {
  @slots.is_in_use(slot)
    and slot < @writes.size
    and Int(@writes[slot].ticket) == @tickets_given
    and @writes[slot].volume == volume
    and @last_index(slot) == last
    and every index: Int {
      if @writes[slot].lacked.has(index) { index < next }
    }
}

// Nothing has changed for any chunk but this one.
pub spec fn Backlog.changed_only(self, volume: VolumeId, index: Int, before: Backlog) -> Bool {
  @tickets_given == before.tickets_given
    and @chunk_size == before.chunk_size
    and every id: VolumeId, other: Int {
      (id == volume and other == index) or @keeps(id, other, before)
    }
}

pub spec fn Backlog.keeps(self, volume: VolumeId, index: Int, before: Backlog) -> Bool {
  @keeps_turn(volume, index, before)
    and identical(@scraps(volume, index), before.scraps(volume, index))
}

// The same writes wait for a chunk, and it has the same place in line.
pub spec fn Backlog.keeps_turn(self, volume: VolumeId, index: Int, before: Backlog) -> Bool {
  @keeps_place(volume, index, before) and every ticket: Ticket {
    @waits_for(ticket, volume, index) == before.waits_for(ticket, volume, index)
  }
}

pub spec fn Backlog.keeps_place(self, volume: VolumeId, index: Int, before: Backlog) -> Bool {
  @owner(volume, index) == before.owner(volume, index)
    and @place(volume, index) == before.place(volume, index)
    and @reach(volume, index) == before.reach(volume, index)
}

// Only one chunk's scraps have changed.
pub spec fn Backlog.changed_scraps(self, volume: VolumeId, index: Int, before: Backlog) -> Bool {
  @changed_only(volume, index, before)
    and @keeps_turn(volume, index, before)
    and identical(self, Backlog { ..before, writes: @writes, extras: @extras })
    and @writes.size == before.writes.size
    and every slot in 0..@writes.size {
      identical(@writes[slot], Write {
        ..before.writes[slot],
        has_extras: @writes[slot].has_extras,
      })
    }
}

// The newest write now waits for one more chunk, as do those that did before.
pub spec fn Backlog.added_piece(self, slot: Slot, index: Int, before: Backlog) -> Bool {
  volume = before.volume_of(slot)
  @has_no_idle_write(none)
    and @changed_only(volume, index, before)
    and @is_adding(slot, volume, index + 1, before.last_index(slot))
    and every ticket: Ticket {
      @waits_for(ticket, volume, index)
        == (Int(ticket) == @tickets_given or before.waits_for(ticket, volume, index))
    }
}

// The newest write now waits for the chunk too. That keeps its place in line, or takes the last.
pub spec fn Backlog.joined(
  self,
  waiter: Slot?,
  volume: VolumeId,
  index: Int,
  last: Int,
  before: Backlog,
  old_waiter: Slot?,
) -> Bool {
  waiter is some(slot)
    and @is_adding(slot, volume, index + 1, last)
    and @tickets_given == before.tickets_given + Int(old_waiter is none)
    and (every ticket: Ticket {
      @waits_for(ticket, volume, index)
        == (Int(ticket) == @tickets_given or before.waits_for(ticket, volume, index))
    })
    and if before.owner(volume, index) is none {
      @place(volume, index) == @tickets_given and @reach(volume, index) == last
    } else {
      @keeps_place(volume, index, before)
    }
}

// Nothing waits for this chunk any more.
pub spec fn Backlog.removed_chunk(self, volume: VolumeId, index: Int, before: Backlog) -> Bool {
  @is_sound()
    and @has_no_idle_write(none)
    and @changed_only(volume, index, before)
    and @owner(volume, index) is none
}

// These writes no longer lack the chunk at `index`, and those that lack no other have finished.
spec fn Backlog.dropped_pieces(self, slots: [Slot], index: Int, before: Backlog) -> Bool {
  identical(self, Backlog {
    ..before,
    writes: @writes,
    slots: @slots,
    tickets: @tickets,
    holders: @holders,
    finished: @finished,
    bytes: @bytes,
  })
    and @writes.size == before.writes.size
    and (every slot: Slot {
      if slot < @writes.size {
        identical(@writes[slot], Write {
          ..before.writes[slot],
          chunks_lacked: @writes[slot].chunks_lacked,
          lacked: @writes[slot].lacked,
        })
      }
    })
    and every slot: Slot, other: Int {
      if slot < @writes.size {
        @writes[slot].lacked.has(other)
          == (before.writes[slot].lacked.has(other) and not (other == index and slots.has(slot)))
      }
    }
}

// The last chunk of the write that owns a chunk.
pub spec fn Backlog.reach(self, volume: VolumeId, index: Int) -> Int {
  if @owner(volume, index) is some(slot) { @last_index(slot) } else { -1 }
}

pub spec fn Backlog.volume_of(self, slot: Slot) -> VolumeId {
  @writes.get(slot)?.volume else VolumeId(-1)
}

// A write owns some chunks, and its turn's range has them all.
pub spec fn Backlog.is_turn(self, turn: Turn) -> Bool {
  (any index: Int { @owner(turn.volume, index) == turn.slot })
    and turn.first >= 0
    and every index: Int {
      if @owner(turn.volume, index) == turn.slot {
        turn.first <= index <= turn.last and @reach(turn.volume, index) == turn.last
      }
    }
}

// Whether a write comes before the owner of a chunk, if that's another write.
pub spec fn Backlog.is_ahead(self, slot: Slot, volume: VolumeId, index: Int) -> Bool {
  @owner(volume, index) is not some(owner)
    or (owner == slot and @volume_of(slot) == volume)
    or @number(slot) < @place(volume, index)
}

pub spec fn Backlog.number(self, slot: Slot) -> Int {
  if slot < @writes.size { Int(@writes[slot].ticket) } else { 0 }
}

pub spec fn Backlog.last_index(self, slot: Slot) -> Int {
  write = @writes.get(slot) else return -1
  (write.offset + write.length - 1) / @chunk_size
}

spec fn Backlog.joiners(self, owner: Slot, index: Int) -> [Slot] {
  if @extras.get((owner, index)) is some(extras) { extras.joiners } else { [] }
}

// Each ticket has a slot to itself until it's finished, just once. Each write's counts are right.
spec fn Backlog.writes_are_sound(self) -> Bool {
  opaque

  @slots.is_sound()
    and @slots.touched == @writes.size
    and @tickets_given >= 0
    and (every ticket: Ticket {
      times_in(@reported, ticket) + times_in(@finished, ticket) == Int(@has_ended(ticket))
    })
    and (every slot: Slot {
      if slot < @writes.size {
        write = @writes[slot]
        write.chunks_lacked == write.lacked.size()
          and write.chunks_owned == write.owned.size()
          and if @slots.is_in_use(slot) {
            @holders.get(write.ticket) == slot
          } else {
            write.chunks_lacked == 0
          }
      }
    })
    and every ticket: Ticket {
      @tickets.has(ticket) == @holders.has(ticket)
        and if @holders.get(ticket) is some(slot) {
          @slots.is_in_use(slot)
            and @writes[slot].ticket == ticket
            and 0 < Int(ticket) <= @tickets_given
        }
    }
}

// The writes that own a chunk are in everyone's line, and in their volume's.
spec fn Backlog.lines_are_sound(self) -> Bool {
  opaque

  @line.is_sound(@writes, everyone)
    and (every slot: Slot {
      @line.members.has(slot) == @is_in_line(slot)
        and (not @is_in_line(slot) or @volume_lines.has(@volume_of(slot)))
    })
    and every volume: VolumeId {
      if @volume_lines.get(volume) is some(line) {
        line.is_sound(@writes, own_volume) and every slot: Slot {
          line.members.has(slot) == (@is_in_line(slot) and @volume_of(slot) == volume)
        }
      }
    }
}

spec fn Backlog.is_in_line(self, slot: Slot) -> Bool {
  slot < @writes.size and @writes[slot].chunks_owned > 0
}

// The writes that lack a chunk are its owner and its joiners.
spec fn Backlog.chunks_are_sound(self) -> Bool {
  opaque

  @chunk_count == @owners.size()
    and (every volume: VolumeId, index: Int {
      if @owner(volume, index) is some(slot) {
        slot < @writes.size
          and @writes[slot].volume == volume
          and @writes[slot].owned.has(index)
          and 0 <= @writes[slot].next_index <= index <= @last_index(slot)
      }
    })
    and (every slot: Slot, index: Int {
      if slot < @writes.size and @writes[slot].owned.has(index) {
        @owner(@writes[slot].volume, index) == slot and @writes[slot].lacked.has(index)
      }
    })
    and (every slot: Slot, index: Int {
      if slot < @writes.size and @writes[slot].lacked.has(index) {
        @owner(@writes[slot].volume, index) is some(owner)
          and (owner == slot or @joiners(owner, index).has(slot))
      }
    })
    and every owner: Slot, index: Int {
      if @extras.get((owner, index)) is some(extras) {
        owner < @writes.size
          and @writes[owner].has_extras
          and @writes[owner].owned.has(index)
          and are_distinct(extras.joiners)
          and every slot in extras.joiners {
            slot != owner
              and slot < @writes.size
              and @writes[slot].lacked.has(index)
              and @writes[slot].volume == @writes[owner].volume
          }
      }
    }
}

spec fn are_distinct(slots: [Slot]) -> Bool {
  every j in 0..slots.size {
    every i in 0..j { slots[i] != slots[j] }
  }
}

// The same writes are in line, with the same links.
spec fn Backlog.keeps_lines(self, before: Backlog) -> Bool {
  identical(@line, before.line)
    and identical(@volume_lines, before.volume_lines)
    and every slot: Slot {
      @is_in_line(slot) == before.is_in_line(slot)
        and if @is_in_line(slot) {
          @writes[slot].links == before.writes[slot].links
            and @writes[slot].ticket == before.writes[slot].ticket
            and @writes[slot].volume == before.writes[slot].volume
        }
    }
}

// Only a write's count of the chunks it owns has changed, and some writes' links.
spec fn Backlog.relined_only(self, slot: Slot, before: Backlog) -> Bool {
  identical(self, Backlog { ..before, writes: @writes, line: @line, volume_lines: @volume_lines })
    and @writes.size == before.writes.size
    and every other in 0..@writes.size {
      write = @writes[other]
      identical(write, Write {
        ..before.writes[other],
        links: write.links,
        chunks_owned: write.chunks_owned,
      }) and (other == slot or write.chunks_owned == before.writes[other].chunks_owned)
    }
}

proof fn owners_are_in_line(backlog: Backlog) {
  require backlog.is_sound()
  claim backlog.line.is_sound(backlog.writes, everyone)
  claim every slot: Slot { backlog.line.members.has(slot) == backlog.is_in_line(slot) }
  claim every slot: Slot {
    if backlog.is_in_line(slot) {
      backlog.slots.is_in_use(slot) and backlog.volume_lines.has(backlog.volume_of(slot))
    }
  }

  claim every volume: VolumeId {
    if backlog.volume_lines.get(volume) is some(line) {
      line.is_sound(backlog.writes, own_volume) and every slot: Slot {
        line.members.has(slot) == (backlog.is_in_line(slot) and backlog.volume_of(slot) == volume)
      }
    }
  }

  claim every volume: VolumeId, index: Int {
    if backlog.owner(volume, index) is some(slot) {
      backlog.is_in_line(slot) and backlog.volume_of(slot) == volume and backlog.chunk_count > 0
    }
  }

  unfold backlog.writes_are_sound()
  unfold backlog.lines_are_sound()
  unfold backlog.chunks_are_sound()
  prove every slot: Slot {
    if backlog.is_in_line(slot) { backlog.slots.is_in_use(slot) }
  } by {
    prove backlog.writes[slot].lacked.has(backlog.writes[slot].owned.keys()[0])
  }
}

proof fn lines_are_kept(before: Backlog, after: Backlog) {
  require before.lines_are_sound(), after.keeps_lines(before)
  claim after.lines_are_sound()

  prove every volume: VolumeId {
    if before.volume_lines.has(volume) {
      before.volume_lines[volume].is_sound(after.writes, own_volume)
    }
  } by {
    line_is_kept(before.volume_lines[volume], before.writes, after.writes, own_volume)
  }
}

// The lines once a write has joined or left both of its own, and `line` is its volume's.
proof fn lines_changed(before: Backlog, after: Backlog, slot: Slot, line: Line) {
  spec volume = before.volume_of(slot)

  require before.lines_are_sound(), slot < before.writes.size, after.relined_only(slot, before)
  require after.line.is_sound(after.writes, everyone), line.is_sound(after.writes, own_volume)
  require every other: Slot { after.line.members.has(other) == after.is_in_line(other) }
  require every other: Slot {
    line.members.has(other) == (after.is_in_line(other) and after.volume_of(other) == volume)
  }

  require if after.volume_lines.get(volume) is some(kept) {
    identical(kept, line)
  } else {
    line.first is none
  }

  require every id: VolumeId {
    id == volume or identical(after.volume_lines.get(id), before.volume_lines.get(id))
  }

  require every other in 0..after.writes.size {
    after.writes[other].volume == volume
      or after.writes[other].links[own_volume] == before.writes[other].links[own_volume]
  }

  claim after.lines_are_sound()

  unfold before.lines_are_sound()
  prove every id: VolumeId {
    if id != volume and before.volume_lines.has(id) {
      before.volume_lines[id].is_sound(after.writes, own_volume)
    }
  } by {
    line_is_kept(before.volume_lines[id], before.writes, after.writes, own_volume)
  }
}

// A write waits exactly while it lacks a chunk.
pub proof fn waits_while_it_lacks(backlog: Backlog, ticket: Ticket) {
  require backlog.is_sound(), backlog.has_no_idle_write(none)
  claim backlog.has(ticket)
    == any volume: VolumeId, index: Int { backlog.waits_for(ticket, volume, index) }
  claim every volume: VolumeId, index: Int {
    if backlog.waits_for(ticket, volume, index) {
      backlog.owner(volume, index) is not none and Int(ticket) <= backlog.tickets_given
    }
  }

  unfold backlog.writes_are_sound()
  if backlog.holders.get(ticket) is some(slot) {
    write = backlog.writes[slot]
    prove backlog.waits_for(ticket, write.volume, write.lacked.keys()[0])
  }
}

// A chunk is gone, once its owner and its joiners no longer lack it.
proof fn chunk_removed(before: Backlog, after: Backlog, owner: Slot, index: Int) {
  spec volume = before.volume_of(owner)

  require before.is_sound(), after.writes_are_sound(), before.owner(volume, index) == owner
  require after.chunk_size == before.chunk_size, after.tickets_given == before.tickets_given
  require after.chunk_count == before.chunk_count - 1, after.writes.size == before.writes.size
  require identical(after.owners, before.owners.without((volume, index)))
  require every slot: Slot, other: Int {
    identical(
      after.extras.get((slot, other)),
      if slot == owner and other == index { none } else { before.extras.get((slot, other)) },
    )
  }

  require every slot: Slot {
    if slot < after.writes.size {
      now = after.writes[slot]
      was = before.writes[slot]
      now.ticket == was.ticket
        and now.volume == was.volume
        and now.offset == was.offset
        and now.length == was.length
        and now.next_index == was.next_index
        and now.has_extras == was.has_extras
    }
  }

  require every slot: Slot, other: Int {
    if slot < after.writes.size {
      after.writes[slot].owned.has(other)
        == (before.writes[slot].owned.has(other) and not (slot == owner and other == index))
    }
  }

  require every slot: Slot, other: Int {
    if slot < after.writes.size {
      after.writes[slot].lacked.has(other)
        == (before.writes[slot].lacked.has(other)
          and not (other == index and before.writes[slot].volume == volume))
    }
  }

  claim after.chunks_are_sound() and after.changed_only(volume, index, before)

  prove after.chunks_are_sound() by { unfold before.chunks_are_sound() }
  prove every id: VolumeId, other: Int {
    (id == volume and other == index)
      or (after.keeps_place(id, other, before)
        and identical(after.scraps(id, other), before.scraps(id, other)))
  } by {
    unfold before.chunks_are_sound()
  }

  waits_by_slot(before)
  waits_by_slot(after)
}

proof fn waits_by_slot(backlog: Backlog) {
  require backlog.writes_are_sound()
  claim every slot: Slot, index: Int {
    if slot < backlog.writes.size and backlog.writes[slot].lacked.has(index) {
      backlog.holders.get(backlog.writes[slot].ticket) == slot
    }
  }

  claim every ticket: Ticket {
    if backlog.holders.get(ticket) is some(slot) {
      slot < backlog.writes.size and backlog.writes[slot].ticket == ticket
    }
  }
}

pub proof fn owner_is_of_its_volume(backlog: Backlog, volume: VolumeId, index: Int) {
  about backlog.owner(volume, index)
  claim if backlog.chunks_are_sound() and backlog.owner(volume, index) is some(slot) {
    backlog.volume_of(slot) == volume
  }
}
