// What an erasure does, and why its groups and pages add up to that.

part of store

// The store and one volume's record of discards, at one moment.
spec data Snapshot { store: Store, discards: Discards }

spec fn Store.snapshot(self, discards: Discards) -> Snapshot { Snapshot { store: self, discards } }

spec fn Store.has_range(self, erasure: Erasure) -> Bool {
  @pages_per_chunk > 1
    and erasure.contents != blank
    and 0 <= erasure.start < erasure.end <= @chunk_size
}

spec fn Erasure.is_in_group(self, g: Int) -> Bool {
  0 <= g * group_bytes <= @start and @end <= (g + 1) * group_bytes
}

spec fn Store.has_shape_of(self, before: Store) -> Bool {
  @chunk_size == before.chunk_size and @pages_per_chunk == before.pages_per_chunk
}

spec fn Snapshot.holds(self, erasure: Erasure) -> Bool {
  @store.is_sound() and @store.holds(erasure.contents, @discards, erasure.index)
}

spec fn Snapshot.may_erase(self, erasure: Erasure) -> Bool {
  @holds(erasure) and (erasure.mark == :discarded or erasure.end % usual_page_size == 0)
}

// What each of the functions that erase claims.
spec fn Snapshot.is_after(self, erasure: Erasure, before: Snapshot) -> Bool {
  @store.has_shape_of(before.store)
    and @store.recorded_only(erasure.index, @discards, before.discards)
    and if before.may_erase(erasure) { @erased(erasure, before) }
}

// Just the erasure's bytes before `next` have been erased.
spec fn Snapshot.is_partway(self, erasure: Erasure, next: Int, before: Snapshot) -> Bool {
  end = max(erasure.start, min(next, erasure.end))
  if before.may_erase(erasure) { @erased(Erasure { ..erasure, end }, before) }
}

// The bytes in the range are zeros, which are discarded or not as the mark says, and the pages that
// are wholly in it have that mark. All else is as it was.
spec fn Snapshot.erased(self, erasure: Erasure, before: Snapshot) -> Bool {
  @holds(erasure)
    and @store.changed_only(erasure.contents, erasure.contents, before.store)
    and @shows(erasure, before)
}

spec fn Snapshot.shows(self, erasure: Erasure, before: Snapshot) -> Bool {
  opaque

  Erasure { contents, index, start, end, mark } = erasure
  @store.has_shape_of(before.store)
    and (every n in 0..before.store.pages_per_chunk {
      if end <= n * usual_page_size or (n + 1) * usual_page_size <= start {
        @store.page(contents, n) == before.store.page(contents, n)
      } else if start <= n * usual_page_size and (n + 1) * usual_page_size <= end {
        @store.page(contents, n) == mark.page()
      }
    })
    and every at in 0..before.store.chunk_size {
      if start <= at < end {
        @store.byte(contents, at) == 0
          and @store.is_discarded(contents, @discards, index, at) == (mark == :discarded)
      } else {
        @store.byte(contents, at) == before.store.byte(contents, at)
          and @store.is_discarded(contents, @discards, index, at)
            == before.store.is_discarded(contents, before.discards, index, at)
      }
    }
}

// One more group or page has been erased, which has the bytes in start..end.
proof fn erasure_goes_on(
  was: Snapshot,
  before: Snapshot,
  after: Snapshot,
  erasure: Erasure,
  start: Int,
  end: Int,
) {
  require before.is_partway(erasure, start, was), erasure.start <= start <= end <= erasure.end
  require start == erasure.start or start % usual_page_size == 0
  require if was.may_erase(erasure) { after.erased(Erasure { ..erasure, start, end }, before) }
  claim after.is_partway(erasure, end, was)

  if was.may_erase(erasure) {
    spec contents = erasure.contents
    changes_add_up(was.store, before.store, after.store, contents, contents, contents)
  }
}

proof fn group_is_erased(now: Snapshot, erasure: Erasure, g: Int) {
  require now.store.has_range(erasure), erasure.is_in_group(g)
  require now.store.tables.group_at(erasure.contents, g) == erasure.mark.group()
  claim now.is_after(erasure, now)
}

proof fn group_listed(before: Snapshot, after: Snapshot, erasure: Erasure, g: Int) {
  spec (table, tables) = (erasure.contents, before.store.tables)

  require before.store.has_range(erasure), erasure.is_in_group(g)
  require after.store.has_shape_of(before.store), identical(after.store.device, before.store.device)
  require identical(after.discards, before.discards)
  require if tables.is_sound() and tables.numbers.is_in_use(table) {
    after.store.tables.changed_only(table, g, :listed, 0, 0, 0, tables)
  }

  claim after.is_partway(erasure, erasure.start, before)
  claim if before.may_erase(erasure) { after.store.tables.group_at(table, g) == :listed }
}

proof fn page_is_ready(now: Snapshot, erasure: Erasure, n: Int) {
  spec store = now.store

  require now.holds(erasure), store.has_range(erasure), 0 <= n < store.pages_per_chunk

  claim store.tables.is_sound() and store.tables.numbers.is_in_use(erasure.contents)
  claim is_sound_page(
    store.device,
    store.page(erasure.contents, n),
    now.discards,
    store.page_index(erasure.index, n),
  )
}

// The erasure's pages have no data and no record of discards.
spec fn Snapshot.is_empty_in(self, erasure: Erasure) -> Bool {
  every n: Int, at: Int {
    if erasure.start <= n * usual_page_size < erasure.end {
      @store.page(erasure.contents, n) >= page_limit
        and not @discards.has(@store.page_index(erasure.index, n), at)
    }
  }
}

// A whole group is empty if it isn't listed, or if its pages have just been erased.
proof fn group_may_be_marked(was: Snapshot, now: Snapshot, erasure: Erasure, g: Int) {
  spec tables = now.store.tables
  spec is_listed = tables.group_at(erasure.contents, g) == :listed

  require now.holds(erasure), now.store.has_range(erasure)
  require erasure.is_in_group(g), erasure.size() == group_bytes
  require not is_listed or now.erased(erasure, was)

  claim now.is_empty_in(erasure)
  claim not is_listed or every n in g * group_size..(g + 1) * group_size {
    tables.page_at(erasure.contents, n) == erasure.mark.page()
  }

  claim tables.is_sound() and tables.numbers.is_in_use(erasure.contents)

  if is_listed {
    prove every n: Int, at: Int {
      if g * group_size <= n < (g + 1) * group_size {
        not now.discards.has(now.store.page_index(erasure.index, n), at)
      }
    } by {
      prove if 0 <= at < usual_page_size {
        now.store.is_discarded(
          erasure.contents,
          now.discards,
          erasure.index,
          n * usual_page_size + at,
        ) == (erasure.mark == :discarded)
      }
    }
  }
}

proof fn group_marked(before: Snapshot, after: Snapshot, erasure: Erasure, g: Int) {
  spec mark = erasure.mark

  require before.holds(erasure), before.store.has_range(erasure), before.is_empty_in(erasure)
  require erasure.is_in_group(g), erasure.size() == group_bytes
  require after.store.has_shape_of(before.store), identical(after.store.device, before.store.device)
  require identical(after.discards, before.discards)
  require after.store.tables.changed_only(
    erasure.contents,
    g,
    mark.group(),
    g * group_size,
    (g + 1) * group_size,
    mark.page(),
    before.store.tables,
  )

  claim after.erased(erasure, before)
}
