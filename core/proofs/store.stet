// What the store keeps true of its pages and tables, and the lemmas about that.

part of store

// Every page in a table is in use, and is in no other place.
pub spec fn Store.is_sound(self) -> Bool {
  opaque

  @device.numbers.is_sound()
    and @tables.is_sound()
    and (every table: u32, n: Int {
      if 0 <= n < @pages_per_chunk and @tables.page_at(table, n) < page_limit {
        @pages_per_chunk > 1 and @device.numbers.is_in_use(@tables.page_at(table, n))
      }
    })
    and every table: u32, n: Int, other: u32, m: Int {
      if 0 <= n < @pages_per_chunk
          and 0 <= m < @pages_per_chunk
          and @tables.page_at(table, n) == @tables.page_at(other, m) < page_limit {
        table == other and n == m
      }
    }
}

// Whether the store has a chunk with these contents, and its volume's discards agree with it. Only
// a page that's listed in its table has a record.
pub spec fn Store.holds(self, contents: Contents, discards: Discards, index: Int) -> Bool {
  opaque

  @has(contents)
    and (every n in 0..@pages_per_chunk {
      agrees(@device, @page(contents, n), discards, @page_index(index, n))
    })
    and (@pages_per_chunk == 1 or every n: Int, at: Int {
      if 0 <= n < @pages_per_chunk and discards.has(@page_index(index, n), at) {
        @is_listed(contents, n)
      }
    })
}

// No chunk but the one that had `old_contents` has changed, and it shares nothing with them.
pub spec fn Store.changed_only(
  self,
  old_contents: Contents,
  contents: Contents,
  before: Store,
) -> Bool {
  opaque

  @chunk_size == before.chunk_size
    and @pages_per_chunk == before.pages_per_chunk
    and @device.page_size == before.device.page_size
    and (contents == old_contents or contents == blank or not before.has(contents))
    and every other: Contents {
      if other != old_contents and before.has(other) { @keeps(other, before) }
    }
}

// The record of discards is the same for every chunk but the one at `index`.
pub spec fn Store.recorded_only(self, index: Int, discards: Discards, before: Discards) -> Bool {
  every page: Int, at: Int {
    @page_index(index, 0) <= page < @page_index(index, @pages_per_chunk)
      or discards.has(page, at) == before.has(page, at)
  }
}

spec fn Store.keeps(self, contents: Contents, before: Store) -> Bool {
  @has(contents) and every n in 0..@pages_per_chunk {
    page = before.page(contents, n)
    @page(contents, n) == page
      and keeps_page(@device, page, before.device)
      and @is_listed(contents, n) == before.is_listed(contents, n)
  }
}

spec fn keeps_page(device: Device, page: u32, before: Device) -> Bool {
  page >= page_limit
    or every at in 0..before.page_size { device.byte(page, at) == before.byte(page, at) }
}

spec fn Store.has(self, contents: Contents) -> Bool {
  contents == blank
    or contents < blank
      and if @pages_per_chunk == 1 {
        @device.numbers.is_in_use(contents)
      } else {
        @tables.numbers.is_in_use(contents)
      }
}

spec fn Store.is_listed(self, contents: Contents, n: Int) -> Bool {
  @pages_per_chunk > 1
    and contents != blank
    and @tables.group_at(contents, n / group_size) == :listed
}

spec fn Store.has_shape_of(self, before: Store) -> Bool {
  @chunk_size == before.chunk_size and @pages_per_chunk == before.pages_per_chunk
}

spec fn Store.may_erase(
  self,
  contents: Contents,
  discards: Discards,
  index: Int,
  end: Int,
  mark: Mark,
) -> Bool {
  @is_sound()
    and @holds(contents, discards, index)
    and (mark == :discarded or end % usual_page_size == 0)
}

// A chunk's bytes in start..end are zeros, which are discarded or not as `mark` says, and its pages
// that are wholly in there have that mark. All else is as it was.
spec fn Store.erased(
  self,
  contents: Contents,
  discards: Discards,
  index: Int,
  start: Int,
  end: Int,
  mark: Mark,
  before: Store,
  old_discards: Discards,
) -> Bool {
  @is_sound()
    and @holds(contents, discards, index)
    and @changed_only(contents, contents, before)
    and @shows_erasure(contents, discards, index, start, end, mark, before, old_discards)
}

spec fn Store.shows_erasure(
  self,
  contents: Contents,
  discards: Discards,
  index: Int,
  start: Int,
  end: Int,
  mark: Mark,
  before: Store,
  old_discards: Discards,
) -> Bool {
  opaque

  @has_shape_of(before)
    and (every n in 0..before.pages_per_chunk {
      if end <= n * usual_page_size or (n + 1) * usual_page_size <= start {
        @page(contents, n) == before.page(contents, n)
      } else if start <= n * usual_page_size and (n + 1) * usual_page_size <= end {
        @page(contents, n) == mark.page()
      }
    })
    and every at in 0..before.chunk_size {
      if start <= at < end {
        @byte(contents, at) == 0
          and @is_discarded(contents, discards, index, at) == (mark == :discarded)
      } else {
        @byte(contents, at) == before.byte(contents, at)
          and @is_discarded(contents, discards, index, at)
            == before.is_discarded(contents, old_discards, index, at)
      }
    }
}

spec fn Store.has_no_record(self, discards: Discards, index: Int) -> Bool {
  every n: Int, at: Int {
    if 0 <= n < @pages_per_chunk { not discards.has(@page_index(index, n), at) }
  }
}

// A page's record of discards lists only bytes that are zero, and never all of them, since the
// page's mark takes over then.
spec fn agrees(device: Device, page: u32, discards: Discards, index: Int) -> Bool {
  opaque

  (any at in 0..device.page_size { not discards.has(index, at) }) and every at: Int {
    if discards.has(index, at) {
      page != discarded_page and 0 <= at < device.page_size and page_byte(device, page, at) == 0
    }
  }
}

spec fn is_sound_page(device: Device, page: u32, discards: Discards, index: Int) -> Bool {
  device.numbers.is_sound()
    and (page >= page_limit or device.numbers.is_in_use(page))
    and agrees(device, page, discards, index)
}

// One page may have been traded for a free one, or given up, and the others are as they were.
spec fn moved_only(before: Device, old_page: u32, after: Device, page: u32) -> Bool {
  (page == old_page or not before.numbers.is_in_use(page) or page >= page_limit)
    and every other: u32 {
      if other != old_page and other < page_limit and before.numbers.is_in_use(other) {
        after.numbers.is_in_use(other) and keeps_page(after, other, before)
      }
    }
}

proof fn page_indexes_differ(store: Store, a: Int, m: Int, b: Int, n: Int) {
  about store.page_index(a, m), store.page_index(b, n)
  claim if a < b and 0 <= n and m < store.pages_per_chunk {
    store.page_index(a, m) < store.page_index(b, n)
  }
}

proof fn still_agrees(
  before: Device,
  after: Device,
  page: u32,
  was: Discards,
  now: Discards,
  index: Int,
) {
  require agrees(before, page, was, index), after.page_size == before.page_size
  require keeps_page(after, page, before)
  require every at: Int { now.has(index, at) == was.has(index, at) }
  claim agrees(after, page, now, index)
}

proof fn page_is_sound(store: Store, contents: Contents, discards: Discards, index: Int, n: Int) {
  require store.is_sound(), store.holds(contents, discards, index), 0 <= n < store.pages_per_chunk
  claim is_sound_page(store.device, store.page(contents, n), discards, store.page_index(index, n))
}

// What a change to page n of a chunk's table means for the whole store.
proof fn page_changed(
  before: Store,
  after: Store,
  contents: Contents,
  was: Discards,
  now: Discards,
  index: Int,
  n: Int,
) {
  spec page = after.page(contents, n)

  require before.is_sound(), before.holds(contents, was, index)
  require before.pages_per_chunk > 1, contents != blank, 0 <= n < before.pages_per_chunk
  require after.pages_per_chunk == before.pages_per_chunk
  require after.tables.changed_only(
    contents,
    n / group_size,
    :listed,
    n,
    n + 1,
    page,
    before.tables,
  )
  require moved_only(before.device, before.page(contents, n), after.device, page)
  require is_sound_page(after.device, page, now, before.page_index(index, n))
  require now.changed_only(before.page_index(index, n), was)

  claim after.is_sound()
  claim after.holds(contents, now, index)
  claim after.changed_only(contents, contents, before)
  claim every at in 0..before.chunk_size {
    if at / usual_page_size != n {
      after.byte(contents, at) == before.byte(contents, at)
        and after.is_discarded(contents, now, index, at)
          == before.is_discarded(contents, was, index, at)
    }
  }

  prove every m in 0..before.pages_per_chunk {
    if m != n {
      agrees(after.device, after.page(contents, m), now, after.page_index(index, m))
    }
  } by {
    still_agrees(
      before.device,
      after.device,
      before.page(contents, m),
      was,
      now,
      before.page_index(index, m),
    )
  }
}

proof fn erasures_add_up(
  first: Store,
  second: Store,
  third: Store,
  a: Discards,
  b: Discards,
  c: Discards,
  contents: Contents,
  index: Int,
  start: Int,
  middle: Int,
  end: Int,
  mark: Mark,
) {
  require second.erased(contents, b, index, start, middle, mark, first, a)
  require third.erased(contents, c, index, middle, end, mark, second, b)
  require start <= middle <= end, middle == start or middle % usual_page_size == 0
  claim third.erased(contents, c, index, start, end, mark, first, a)

  changes_add_up(first, second, third, contents, contents, contents)
}

proof fn group_is_erased(
  store: Store,
  contents: Contents,
  discards: Discards,
  index: Int,
  g: Int,
  start: Int,
  end: Int,
  mark: Mark,
) {
  require store.is_sound(),
    store.holds(contents, discards, index),
    store.pages_per_chunk > 1,
    contents != blank
  require g * group_bytes <= start, end <= (g + 1) * group_bytes
  require store.tables.group_at(contents, g) == :marked(mark)
  claim store.erased(contents, discards, index, start, end, mark, store, discards)
}

proof fn group_listed(
  before: Store,
  after: Store,
  contents: Contents,
  discards: Discards,
  index: Int,
  g: Int,
  start: Int,
  mark: Mark,
) {
  require before.is_sound(),
    before.holds(contents, discards, index),
    before.pages_per_chunk > 1,
    contents != blank
  require after.has_shape_of(before), identical(after.device, before.device)
  require after.tables.changed_only(contents, g, :listed, 0, 0, 0, before.tables)
  claim after.erased(contents, discards, index, start, start, mark, before, discards)
}

// A group has no record of discards, if it isn't listed or has just been erased.
proof fn group_may_be_marked(
  before: Store,
  after: Store,
  contents: Contents,
  was: Discards,
  now: Discards,
  index: Int,
  g: Int,
  mark: Mark,
) {
  require after.is_sound(),
    after.holds(contents, now, index),
    after.pages_per_chunk > 1,
    contents != blank
  require 0 <= g, (g + 1) * group_size <= after.pages_per_chunk
  require after.tables.group_at(contents, g) != :listed
    or after.erased(contents, now, index, g * group_bytes, (g + 1) * group_bytes, mark, before, was)
  claim after.group_is_empty(contents, now, index, g)
  claim after.tables.group_at(contents, g) != :listed
    or every n in g * group_size..(g + 1) * group_size {
      after.tables.page_at(contents, n) == mark.page()
    }

  claim after.tables.is_sound() and after.tables.numbers.is_in_use(contents)

  if after.tables.group_at(contents, g) == :listed {
    prove every n: Int, at: Int {
      if g * group_size <= n < (g + 1) * group_size { not now.has(after.page_index(index, n), at) }
    } by {
      prove if 0 <= at < usual_page_size {
        after.is_discarded(contents, now, index, n * usual_page_size + at) == (mark == :discarded)
      }
    }
  }
}

spec fn Store.group_is_empty(
  self,
  contents: Contents,
  discards: Discards,
  index: Int,
  g: Int,
) -> Bool {
  every n: Int, at: Int {
    if g * group_size <= n < (g + 1) * group_size {
      @page(contents, n) >= page_limit and not discards.has(@page_index(index, n), at)
    }
  }
}

proof fn group_marked(
  before: Store,
  after: Store,
  contents: Contents,
  discards: Discards,
  index: Int,
  g: Int,
  mark: Mark,
) {
  require before.is_sound(),
    before.holds(contents, discards, index),
    before.pages_per_chunk > 1,
    contents != blank
  require after.has_shape_of(before), identical(after.device, before.device)
  require 0 <= g, (g + 1) * group_size <= before.pages_per_chunk
  require before.group_is_empty(contents, discards, index, g)
  require after.tables.changed_only(
    contents,
    g,
    :marked(mark),
    g * group_size,
    (g + 1) * group_size,
    mark.page(),
    before.tables,
  )
  claim after.erased(
    contents,
    discards,
    index,
    g * group_bytes,
    (g + 1) * group_bytes,
    mark,
    before,
    discards,
  )
}

pub proof fn nothing_changed(store: Store, contents: Contents) {
  claim store.changed_only(contents, contents, store)
}

pub proof fn changes_add_up(
  first: Store,
  second: Store,
  third: Store,
  a: Contents,
  b: Contents,
  c: Contents,
) {
  require second.changed_only(a, b, first), third.changed_only(b, c, second)
  claim third.changed_only(a, c, first)
}

pub proof fn other_contents_are_kept(
  before: Store,
  after: Store,
  a: Contents,
  b: Contents,
  other: Contents,
  discards: Discards,
  index: Int,
) {
  require after.changed_only(a, b, before),
    before.holds(other, discards, index),
    other == blank or other != a
  claim after.holds(other, discards, index) and (other == blank or other != b)
  claim after.spares_from(other, 0, before, other)
  claim every at in 0..before.chunk_size {
    after.byte(other, at) == before.byte(other, at)
      and after.is_discarded(other, discards, index, at)
        == before.is_discarded(other, discards, index, at)
  }
}

pub proof fn other_record_is_kept(
  store: Store,
  changed: Int,
  was: Discards,
  now: Discards,
  contents: Contents,
  index: Int,
) {
  require store.recorded_only(changed, now, was),
    store.holds(contents, was, index),
    index != changed
  claim store.holds(contents, now, index)
  claim every at in 0..store.chunk_size {
    store.is_discarded(contents, now, index, at) == store.is_discarded(contents, was, index, at)
  }
}

pub proof fn new_volume_is_blank(store: Store, discards: Discards, index: Int) {
  require every page: Int, at: Int { not discards.has(page, at) }
  claim store.holds(blank, discards, index)
  claim every at: Int { not store.is_discarded(blank, discards, index, at) }
}

// The marks of a chunk's first pages say whether all of their bytes are discarded.
proof fn marks_decide(
  store: Store,
  contents: Contents,
  discards: Discards,
  index: Int,
  pages: Int,
) {
  spec extent = pages * usual_page_size

  require store.holds(contents, discards, index),
    store.pages_per_chunk > 1,
    pages <= store.pages_per_chunk

  claim (every n in 0..pages { store.page(contents, n) == discarded_page })
    == every at in 0..extent { store.is_discarded(contents, discards, index, at) }

  prove every n in 0..pages {
    if store.page(contents, n) != discarded_page {
      any at in 0..extent { not store.is_discarded(contents, discards, index, at) }
    }
  } by {
    prove every at in 0..store.device.page_size {
      store.is_discarded(contents, discards, index, n * usual_page_size + at)
        == discards.has(store.page_index(index, n), at)
    }
  }
}

proof fn marks_leave_no_record(
  store: Store,
  contents: Contents,
  discards: Discards,
  index: Int,
  pages: Int,
) {
  require store.holds(contents, discards, index), store.pages_per_chunk > 1
  require every n in 0..pages { store.page(contents, n) == discarded_page }
  require store.ends_by(contents, discards, index, pages * usual_page_size)
  claim store.has_no_record(discards, index)

  prove every n: Int, at: Int {
    if 0 <= n < store.pages_per_chunk { not discards.has(store.page_index(index, n), at) }
  } by {
    prove if pages <= n and 0 <= at < usual_page_size {
      not store.is_discarded(contents, discards, index, n * usual_page_size + at)
    }
  }
}

proof fn blank_is_held(store: Store, discards: Discards, index: Int) {
  require store.has_no_record(discards, index)
  claim store.holds(blank, discards, index)
}
