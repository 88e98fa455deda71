// What the store keeps true of its pages and tables, and the lemmas about that.

part of store

// Every page in a table is in use, and is in no other place.
pub spec fn Store.is_sound(self) -> Bool {
  opaque

  @device.numbers.is_sound()
    and @tables.is_sound()
    and (every table: u32, n: Int {
      if 0 <= n < @pages_per_chunk and @tables.page_at(table, n) < page_limit {
        @pages_per_chunk > 1 and @device.numbers.is_in_use(@tables.page_at(table, n))
      }
    })
    and every table: u32, n: Int, other: u32, m: Int {
      if 0 <= n < @pages_per_chunk
          and 0 <= m < @pages_per_chunk
          and @tables.page_at(table, n) == @tables.page_at(other, m) < page_limit {
        table == other and n == m
      }
    }
}

// Whether the store has a chunk with these contents, and its volume's discards agree with it. Only
// a page that's listed in its table has a record.
pub spec fn Store.holds(self, contents: Contents, discards: Discards, index: Int) -> Bool {
  opaque

  @has(contents)
    and (every n in 0..@pages_per_chunk {
      agrees(@device, @page(contents, n), discards, @page_index(index, n))
    })
    and (@pages_per_chunk == 1 or every n: Int, at: Int {
      if 0 <= n < @pages_per_chunk and discards.has(@page_index(index, n), at) {
        @is_listed(contents, n)
      }
    })
}

// No chunk but the one that had `old_contents` has changed, and it shares nothing with them.
pub spec fn Store.changed_only(
  self,
  old_contents: Contents,
  contents: Contents,
  before: Store,
) -> Bool {
  opaque

  @chunk_size == before.chunk_size
    and @pages_per_chunk == before.pages_per_chunk
    and @device.page_size == before.device.page_size
    and (contents == old_contents or contents == blank or not before.has(contents))
    and every other: Contents {
      if other != old_contents and before.has(other) { @keeps(other, before) }
    }
}

// The record of discards is the same for every chunk but the one at `index`.
pub spec fn Store.recorded_only(self, index: Int, discards: Discards, before: Discards) -> Bool {
  every page: Int, at: Int {
    @page_index(index, 0) <= page < @page_index(index, @pages_per_chunk)
      or discards.has(page, at) == before.has(page, at)
  }
}

spec fn Store.keeps(self, contents: Contents, before: Store) -> Bool {
  @has(contents) and every n in 0..@pages_per_chunk {
    page = before.page(contents, n)
    @page(contents, n) == page
      and keeps_page(@device, page, before.device)
      and @is_listed(contents, n) == before.is_listed(contents, n)
  }
}

spec fn keeps_page(device: Device, page: u32, before: Device) -> Bool {
  page >= page_limit
    or every at in 0..before.page_size { device.byte(page, at) == before.byte(page, at) }
}

spec fn Store.has(self, contents: Contents) -> Bool {
  contents == blank
    or contents < blank
      and if @pages_per_chunk == 1 {
        @device.numbers.is_in_use(contents)
      } else {
        @tables.numbers.is_in_use(contents)
      }
}

spec fn Store.is_listed(self, contents: Contents, n: Int) -> Bool {
  @pages_per_chunk > 1
    and contents != blank
    and @tables.group_at(contents, n / group_size) == :listed
}

spec fn Store.has_no_record(self, discards: Discards, index: Int) -> Bool {
  every n: Int, at: Int {
    if 0 <= n < @pages_per_chunk { not discards.has(@page_index(index, n), at) }
  }
}

// A page's record of discards lists only bytes that are zero, and never all of them, since the
// page's mark takes over then.
spec fn agrees(device: Device, page: u32, discards: Discards, index: Int) -> Bool {
  opaque

  (any at in 0..device.page_size { not discards.has(index, at) }) and every at: Int {
    if discards.has(index, at) {
      page != discarded_page and 0 <= at < device.page_size and page_byte(device, page, at) == 0
    }
  }
}

spec fn is_sound_page(device: Device, page: u32, discards: Discards, index: Int) -> Bool {
  device.numbers.is_sound()
    and (page >= page_limit or device.numbers.is_in_use(page))
    and agrees(device, page, discards, index)
}

// One page may have been traded for a free one, or given up, and the others are as they were.
spec fn moved_only(before: Device, old_page: u32, after: Device, page: u32) -> Bool {
  (page == old_page or not before.numbers.is_in_use(page) or page >= page_limit)
    and every other: u32 {
      if other != old_page and other < page_limit and before.numbers.is_in_use(other) {
        after.numbers.is_in_use(other) and keeps_page(after, other, before)
      }
    }
}

proof fn page_indexes_differ(store: Store, a: Int, m: Int, b: Int, n: Int) {
  about store.page_index(a, m), store.page_index(b, n)
  claim if a < b and 0 <= n and m < store.pages_per_chunk {
    store.page_index(a, m) < store.page_index(b, n)
  }
}

proof fn still_agrees(
  before: Device,
  after: Device,
  page: u32,
  was: Discards,
  now: Discards,
  index: Int,
) {
  require agrees(before, page, was, index), after.page_size == before.page_size
  require keeps_page(after, page, before)
  require every at: Int { now.has(index, at) == was.has(index, at) }
  claim agrees(after, page, now, index)
}

proof fn page_is_sound(store: Store, contents: Contents, discards: Discards, index: Int, n: Int) {
  require store.is_sound(), store.holds(contents, discards, index), 0 <= n < store.pages_per_chunk
  claim is_sound_page(store.device, store.page(contents, n), discards, store.page_index(index, n))
}

// What a change to page n of a chunk's table means for the whole store.
proof fn page_changed(
  before: Store,
  after: Store,
  contents: Contents,
  was: Discards,
  now: Discards,
  index: Int,
  n: Int,
) {
  spec page = after.page(contents, n)

  require before.is_sound(), before.holds(contents, was, index)
  require before.pages_per_chunk > 1, contents != blank, 0 <= n < before.pages_per_chunk
  require after.pages_per_chunk == before.pages_per_chunk
  require after.tables.changed_only(
    contents,
    n / group_size,
    :listed,
    n,
    n + 1,
    page,
    before.tables,
  )
  require moved_only(before.device, before.page(contents, n), after.device, page)
  require is_sound_page(after.device, page, now, before.page_index(index, n))
  require now.changed_only(before.page_index(index, n), was)

  claim after.is_sound()
  claim after.holds(contents, now, index)
  claim after.changed_only(contents, contents, before)
  claim every at in 0..before.chunk_size {
    if at / usual_page_size != n {
      after.byte(contents, at) == before.byte(contents, at)
        and after.is_discarded(contents, now, index, at)
          == before.is_discarded(contents, was, index, at)
    }
  }

  prove every m in 0..before.pages_per_chunk {
    if m != n {
      agrees(after.device, after.page(contents, m), now, after.page_index(index, m))
    }
  } by {
    still_agrees(
      before.device,
      after.device,
      before.page(contents, m),
      was,
      now,
      before.page_index(index, m),
    )
  }
}

pub proof fn nothing_changed(store: Store, contents: Contents) {
  claim store.changed_only(contents, contents, store)
}

pub proof fn changes_add_up(
  first: Store,
  second: Store,
  third: Store,
  a: Contents,
  b: Contents,
  c: Contents,
) {
  require second.changed_only(a, b, first), third.changed_only(b, c, second)
  claim third.changed_only(a, c, first)
}

pub proof fn other_contents_are_kept(
  before: Store,
  after: Store,
  a: Contents,
  b: Contents,
  other: Contents,
  discards: Discards,
  index: Int,
) {
  require after.changed_only(a, b, before),
    before.holds(other, discards, index),
    other == blank or other != a
  claim after.holds(other, discards, index) and (other == blank or other != b)
  claim after.spares_from(other, 0, before, other)
  claim every at in 0..before.chunk_size {
    after.byte(other, at) == before.byte(other, at)
      and after.is_discarded(other, discards, index, at)
        == before.is_discarded(other, discards, index, at)
  }
}

pub proof fn other_record_is_kept(
  store: Store,
  changed: Int,
  was: Discards,
  now: Discards,
  contents: Contents,
  index: Int,
) {
  require store.recorded_only(changed, now, was),
    store.holds(contents, was, index),
    index != changed
  claim store.holds(contents, now, index)
  claim every at in 0..store.chunk_size {
    store.is_discarded(contents, now, index, at) == store.is_discarded(contents, was, index, at)
  }
}

pub proof fn new_volume_is_blank(store: Store, discards: Discards, index: Int) {
  require every page: Int, at: Int { not discards.has(page, at) }
  claim store.holds(blank, discards, index)
  claim every at: Int { not store.is_discarded(blank, discards, index, at) }
}

// The marks of a chunk's first pages say whether all of their bytes are discarded.
proof fn marks_decide(
  store: Store,
  contents: Contents,
  discards: Discards,
  index: Int,
  pages: Int,
) {
  spec extent = pages * usual_page_size

  require store.holds(contents, discards, index),
    store.pages_per_chunk > 1,
    pages <= store.pages_per_chunk

  claim (every n in 0..pages { store.page(contents, n) == discarded_page })
    == every at in 0..extent { store.is_discarded(contents, discards, index, at) }

  prove every n in 0..pages {
    if store.page(contents, n) != discarded_page {
      any at in 0..extent { not store.is_discarded(contents, discards, index, at) }
    }
  } by {
    prove every at in 0..store.device.page_size {
      store.is_discarded(contents, discards, index, n * usual_page_size + at)
        == discards.has(store.page_index(index, n), at)
    }
  }
}

proof fn marks_leave_no_record(
  store: Store,
  contents: Contents,
  discards: Discards,
  index: Int,
  pages: Int,
) {
  require store.holds(contents, discards, index), store.pages_per_chunk > 1
  require every n in 0..pages { store.page(contents, n) == discarded_page }
  require store.ends_by(contents, discards, index, pages * usual_page_size)
  claim store.has_no_record(discards, index)

  prove every n: Int, at: Int {
    if 0 <= n < store.pages_per_chunk { not discards.has(store.page_index(index, n), at) }
  } by {
    prove if pages <= n and 0 <= at < usual_page_size {
      not store.is_discarded(contents, discards, index, n * usual_page_size + at)
    }
  }
}

proof fn blank_is_held(store: Store, discards: Discards, index: Int) {
  require store.has_no_record(discards, index)
  claim store.holds(blank, discards, index)
}
