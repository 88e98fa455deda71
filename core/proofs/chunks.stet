// What's always true of a chunk, and why a change to one leaves all the others alone.

part of chunks

pub spec fn Chunks.is_sound(self) -> Bool {
  @store.is_sound()
    and @numbers.is_sound()
    and @backlog.is_sound()
    and @backlog.has_no_idle_write(none)
}

// The store, the numbers and the backlog all agree with a chunk's entry.
pub spec fn Chunks.holds(self, chunk: Chunk) -> Bool {
  opaque

  @store.holds(chunk.contents(), chunk.discards, chunk.index)
    and @backlog.owner(chunk.volume, chunk.index) == chunk.owner()
    and (chunk.number() is not some(number) or @numbers.is_in_use(number))
    and (@scraps(chunk) is none) == (chunk.entry is none or chunk.contents() != blank)
    and (chunk.contents() != blank or @has_stored_no_discard(chunk))
}

spec fn Chunks.has_stored_no_discard(self, chunk: Chunk) -> Bool {
  every at in 0..@store.chunk_size {
    not @store.is_discarded(blank, chunk.discards, chunk.index, at)
  }
}

// It's like `holds`, but a write that has just wanted the chunk may not have left its bytes yet.
spec fn Chunks.holds_waiting(self, chunk: Chunk) -> Bool {
  @store.holds(chunk.contents(), chunk.discards, chunk.index)
    and chunk.owner() is some(owner)
    and @backlog.owner(chunk.volume, chunk.index) == owner
    and if chunk.contents() == blank {
      @has_stored_no_discard(chunk)
    } else {
      @scraps(chunk) is none
    }
}

// Only a waiting chunk's bytes have changed, and where they're kept.
spec fn Chunks.changed_bytes(self, chunk: Chunk, before: Chunks, old_chunk: Chunk) -> Bool {
  @is_sound()
    and @holds_waiting(chunk)
    and @stored_only(chunk, before, old_chunk)
    and chunk.owner() == old_chunk.owner()
    and @backlog.changed_scraps(chunk.volume, chunk.index, before.backlog)
    and identical(@numbers, before.numbers)
}

// Two chunks share no number on the device, and no page or table.
pub spec fn Chunk.is_apart(self, other: Chunk) -> Bool {
  (@contents() == blank or @contents() != other.contents())
    and (@number() is none or @number() != other.number())
}

// One chunk has changed, and took only what was free.
pub spec fn Chunks.changed_only(self, chunk: Chunk, before: Chunks, old_chunk: Chunk) -> Bool {
  @is_sound()
    and @holds(chunk)
    and @stored_only(chunk, before, old_chunk)
    and (every volume: VolumeId, index: Int {
      (volume == chunk.volume and index == chunk.index)
        or @backlog.keeps(volume, index, before.backlog)
    })
    and (every number: u32 {
      old_chunk.number() == number
        or not before.numbers.is_in_use(number)
        or @numbers.is_in_use(number)
    })
    and (chunk.number() is not some(number)
      or old_chunk.number() == number
      or not before.numbers.is_in_use(number))
    and @numbers.in_use() - Int(chunk.number() is not none)
      == before.numbers.in_use() - Int(old_chunk.number() is not none)
    and @numbers.touched <= max(before.numbers.touched, @numbers.in_use())
}

spec fn Chunks.stored_only(self, chunk: Chunk, before: Chunks, old_chunk: Chunk) -> Bool {
  @store.chunk_size == before.store.chunk_size
    and @store.changed_only(old_chunk.contents(), chunk.contents(), before.store)
    and @store.recorded_only(chunk.index, chunk.discards, old_chunk.discards)
}

// `other` is some other chunk as it was, and `kept` is that chunk now.
pub proof fn other_is_kept(
  before: Chunks,
  old_chunk: Chunk,
  after: Chunks,
  chunk: Chunk,
  other: Chunk,
  kept: Chunk,
) {
  require after.changed_only(chunk, before, old_chunk),
    before.holds(other),
    other.is_apart(old_chunk)
  require kept.volume == other.volume, kept.index == other.index, kept.entry == other.entry
  require if other.volume == chunk.volume {
    other.index != chunk.index
      and identical(other.discards, old_chunk.discards)
      and identical(kept.discards, chunk.discards)
  } else {
    identical(kept.discards, other.discards)
  }

  claim after.holds(kept) and kept.is_apart(chunk) and after.keeps_bytes(kept, before, other)

  other_contents_are_kept(
    before.store,
    after.store,
    old_chunk.contents(),
    chunk.contents(),
    other.contents(),
    other.discards,
    other.index,
  )
  if other.volume == chunk.volume {
    other_record_is_kept(
      after.store,
      chunk.index,
      other.discards,
      kept.discards,
      other.contents(),
      other.index,
    )
  }
}

pub proof fn chunk_is_kept(before: Chunks, after: Chunks, chunk: Chunk) {
  require identical(after.store, before.store), identical(after.numbers, before.numbers)
  require after.backlog.keeps(chunk.volume, chunk.index, before.backlog), before.holds(chunk)
  claim after.holds(chunk) and after.keeps_bytes(chunk, before, chunk)
}

pub proof fn absent_is_untouched(chunks: Chunks, chunk: Chunk, extent: Int) {
  require chunks.holds(chunk), chunk.entry is none
  claim chunks.ends_by(chunk, extent)
  claim every at in 0..chunks.store.chunk_size { not chunks.is_discarded(chunk, at) }
}

pub spec fn Chunks.overwrote(
  self,
  chunk: Chunk,
  start: Int,
  data: [u8],
  before: Chunks,
  old_chunk: Chunk,
) -> Bool {
  opaque

  identical(@backlog, before.backlog)
    and identical(@numbers, before.numbers)
    and if before.is_sound() and before.holds(old_chunk) {
      @changed_only(chunk, before, old_chunk) and @wrote(chunk, start, data, before, old_chunk)
    }
}
