// The writes that wait for space.
//
// A write waits as one piece for each chunk that it lacks. It's the chunks that stand in line, each
// with its pieces in the order they came. So a piece never waits for a chunk that's assigned, and
// can't land on top of a later overwrite.

import sorted { SortedMap }

import ./ledger { VolumeId }

pub type Ticket = distinct Int
pub type Outcome = written | volume_deleted
pub data Finished { ticket: Ticket, outcome: Outcome }

// Bytes to store, `start` bytes into a chunk.
pub data Piece { ticket: Ticket, start: Int, data: List<u8> }

// A lower turn is further ahead in the line.
type WaitingChunk { turn: Int, pieces: List<Piece> }

pub type Backlog {
  chunks: SortedMap<(VolumeId, Int), WaitingChunk> = SortedMap.new(),  // By volume and index.
  line: SortedMap<Int, (VolumeId, Int)> = SortedMap.new(),  // Their keys, by turn.
  volume_lines: SortedMap<(VolumeId, Int), Int> = SortedMap.new(),  // Indexes, by volume and turn.
  pieces_left: Map<Ticket, Int> = Map(),
  finished: List<Finished> = [],
  turns_given: Int = 0,
  tickets_given: Int = 0,
  pub readonly bytes: Int = 0,
}

pub fn Backlog.new() -> Backlog { Backlog {} }

pub fn Backlog.write_count(self) -> Int { @pieces_left.size }

pub fn Backlog.chunk_count(self) -> Int { @line.size }

pub fn Backlog.has(self, ticket: Ticket) -> Bool { @pieces_left.has(ticket) }

pub fn Backlog.new_ticket(edit self) -> Ticket {
  @tickets_given += 1
  Ticket(@tickets_given)
}

pub fn Backlog.add(edit self, volume: VolumeId, index: Int, take piece: Piece) {
  @pieces_left.increment(piece.ticket)
  @bytes += piece.data.size
  if edit @chunks.get((volume, index)) is some(waiting) {
    waiting.pieces.push(piece)
    return
  }

  turn = @turns_given
  @turns_given += 1
  _ = @chunks.put((volume, index), WaitingChunk { turn, pieces: [piece] })
  _ = @line.put(turn, (volume, index))
  _ = @volume_lines.put((volume, turn), index)
}

// The volume and index of the chunk that has waited longest.
pub fn Backlog.oldest(self) -> (VolumeId, Int)? { @line.first()?.value }

// The index of the volume's chunk that has waited longest.
pub fn Backlog.oldest_in(self, volume: VolumeId) -> Int? {
  for entry in @volume_lines.iter().at_least((volume, 0)) {
    return if entry.key.0 == volume { entry.value } else { none }
  }

  none
}

// The indexes of the volume's waiting chunks from `first` to `last`, both included.
pub fn Backlog.indexes_in(self, volume: VolumeId, first: Int, last: Int) -> List<Int> {
  @chunks.iter().at_least((volume, first)).at_most((volume, last)).map((key, _) => key.1)
}

// Takes a chunk out of the line, and returns its pieces, oldest first. A write that has no other
// piece left finishes with the given outcome.
pub fn Backlog.remove(edit self, volume: VolumeId, index: Int, outcome: Outcome) -> List<Piece> {
  waiting = @chunks.remove((volume, index)) else panic("the chunk isn't waiting")
  _ = @line.remove(waiting.turn)
  _ = @volume_lines.remove((volume, waiting.turn))
  for piece in waiting.pieces {
    @bytes -= piece.data.size
    @pieces_left[piece.ticket] -= 1
    if @pieces_left[piece.ticket] == 0 {
      @pieces_left.swap_remove(piece.ticket)
      @finished.push(Finished { ticket: piece.ticket, outcome })
    }
  }

  take waiting.pieces
}

pub fn Backlog.take_finished(edit self) -> List<Finished> {
  @finished.sort_by_int(finished => Int(finished.ticket))
  @finished.take()
}
