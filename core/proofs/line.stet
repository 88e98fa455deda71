// Why a line is always in the order of its writes' tickets.

part of backlog

// Its links go through its members, from the lowest ticket to the highest.
spec fn Line.is_sound(self, writes: [Write], which: Int) -> Bool {
  opaque

  0 <= which < 2
    and (every slot: Slot {
      if @members.has(slot) { slot < writes.size }
    })
    and (every slot: Slot {
      if @members.has(slot) { @is_linked(writes, which, slot) }
    })
    and (if @first is some(first) {
      @members.has(first) and writes[first].links[which].ahead is none
    } else {
      @last is none
    })
    and (if @last is some(last) {
      @members.has(last) and writes[last].links[which].behind is none
    } else {
      @first is none
    })
    and every a: Slot, b: Slot {
      if @members.has(a) and @members.has(b) and a != b {
        turn = Int(writes[a].ticket)
        other = Int(writes[b].ticket)
        turn != other
          and (@first != a or turn < other)
          and (@last != a or other < turn)
          and (writes[a].links[which].behind is not some(next)
            or next >= writes.size
            or not turn < other < Int(writes[next].ticket))
      }
    }
    and (@first is not none or every slot: Slot { not @members.has(slot) })
}

spec fn Line.is_linked(self, writes: [Write], which: Int, slot: Slot) -> Bool {
  require 0 <= which < 2, slot < writes.size

  links = writes[slot].links[which]
  (if links.ahead is some(ahead) {
    @are_neighbors(writes, which, ahead, slot)
  } else {
    @first == slot
  })
    and if links.behind is some(behind) {
      @are_neighbors(writes, which, slot, behind)
    } else {
      @last == slot
    }
}

spec fn Line.are_neighbors(self, writes: [Write], which: Int, ahead: Slot, behind: Slot) -> Bool {
  require 0 <= which < 2

  @members.has(ahead)
    and @members.has(behind)
    and ahead < writes.size
    and behind < writes.size
    and writes[ahead].links[which].behind == behind
    and writes[behind].links[which].ahead == ahead
    and Int(writes[ahead].ticket) < Int(writes[behind].ticket)
}

// Only links have changed: those in one line, of its members and of one more write.
spec fn Line.relinked_only(self, slot: Slot, writes: [Write], before: [Write], which: Int) -> Bool {
  0 <= which < 2 and writes.size == before.size and every other: Slot {
    if other < writes.size {
      identical(writes[other], Write { ..before[other], links: writes[other].links })
        and writes[other].links[1 - which] == before[other].links[1 - which]
        and (other == slot or @members.has(other) or writes[other].links == before[other].links)
    }
  }
}

// A line depends only on its members' tickets and links.
spec fn Line.sees_same(self, writes: [Write], before: [Write], which: Int) -> Bool {
  0 <= which < 2 and every slot: Slot {
    if @members.has(slot) and slot < before.size {
      slot < writes.size
        and writes[slot].ticket == before[slot].ticket
        and writes[slot].links[which] == before[slot].links[which]
    }
  }
}

proof fn line_is_kept(line: Line, before: [Write], writes: [Write], which: Int) {
  require line.is_sound(before, which), line.sees_same(writes, before, which)
  claim line.is_sound(writes, which)
}

proof fn first_is_oldest(line: Line, writes: [Write], which: Int) {
  require line.is_sound(writes, which)
  claim if line.first is some(first) { line.members.has(first) and first < writes.size }
  claim every slot: Slot {
    if line.members.has(slot) {
      line.first is some(first)
        and (first == slot or Int(writes[first].ticket) < Int(writes[slot].ticket))
    }
  }
}
