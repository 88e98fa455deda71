// Gives free chunks to the writes that wait, in their order in line.

part of thinpool

// Serves everyone's line, or `only` one volume's, until it's empty or its first write has no room.
fn Pool.serve_backlog(edit self, only: VolumeId? = none) {
  spec was = old self

  // One volume may pass the others only with space that they couldn't use.
  proved require only is none or @has_no_shared_space_to_give()
  claim @only_served(was) and @only_charged(was) and @served_in_order(was, only)
  claim @has_no_shared_space_to_give()
  claim if only is some(volume) {
    @ledger.room_for(volume) == 0 or every index: Int { not @is_wanted(volume, index) }
  }

  while @next_turn(only) is some(turn) {
    invariant @chunks.is_sound()
      and @only_served(was)
      and @only_charged(was)
      and @served_in_order(was, only)
    invariant only is none or @has_no_shared_space_to_give()

    spec before = self
    proof line_matches_entries(@state())
    if not @serve(turn) { return }
    proof {
      serving_adds_up(was, before, self)
      turn_is_in_order(was, before, self, turn, only)
    }
  }

  proof line_matches_entries(@state())
}

// Chunks that went back to a volume's reservation are of no use to those ahead of it in line.
fn Pool.serve_after_discard(edit self, volume: VolumeId) {
  spec was = old self

  claim @only_served(was) and @only_charged(was) and @served_in_order(was, volume)
  claim if was.waits_for_shared_space(volume) { @is_settled() }

  @serve_backlog()
  spec middle = self
  @serve_backlog(only: volume)
  proof serving_adds_up(was, middle, self)
}

inline fn Pool.next_turn(self, only: VolumeId?) -> Turn? {
  proved require @chunks.is_sound()

  if only is some(volume) { @chunks.backlog.oldest_in(volume) } else { @chunks.backlog.oldest() }
}

// Assigns the chunks that a write owns, from the lowest up, while there's room. Returns false if
// there was none.
fn Pool.serve(edit self, turn: Turn) -> Bool {
  proved require @chunks.backlog.is_turn(turn)
  claim result == ((old @ledger).room_for(turn.volume) > 0)
  claim if result {
    @served_turn(turn, old self) and @only_charged(old self)
  } else {
    identical(self, old self)
  }

  claim @ledger.changed_only(turn.volume, old @ledger)
  claim @used(turn.volume) - (old self).used(turn.volume) <= (old @ledger).room_for(turn.volume)

  room = @ledger.room_for(turn.volume)
  if room == 0 { return false }

  proof line_matches_entries(@state())
  spec start = @opened(turn.volume)
  proof volume_opens(self, turn.volume)
  edit target = @volumes[turn.volume]
  assigned = target.serve(edit @maps, edit @chunks, turn, room, proof_only(start))
  proof {
    unfold start.with_volume(@chunks, target).has_served_some(start, turn.slot)
    volume_closes(old self, turn.volume, target, @maps, @chunks, @volumes)
  }

  @ledger.charge(turn.volume, assigned)
  proof serve_ends(old self, self, start.with_volume(@chunks, @volumes[turn.volume]), turn)
  true
}
