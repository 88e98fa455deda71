// Remembers the discards that covered only part of one of a volume's pages, and says when they add
// up to the whole page. Positions count from the start of the page.

import ./byte_set { ByteSet }

pub type Discards { by_page: Map<Int, ByteSet> }

// Whether a byte has been discarded, and hasn't been written since.
pub spec fn Discards.has(self, index: Int, at: Int) -> Bool {
  @by_page.get(index) is some(set) and set.has(at)
}

pub fn Discards.new() -> Discards {
  claim every index: Int, at: Int { not result.has(index, at) }

  Discards { by_page: Map() }
}

pub fn Discards.is_empty(self) -> Bool {
  claim if result {
    every index: Int, at: Int { not @has(index, at) }
  }

  @by_page.is_empty()
}

// Returns true if all `size` bytes of the page have now been discarded, and then forgets the
// page.
pub fn Discards.record_discard(edit self, index: Int, start: Int, end: Int, size: Int) -> Bool {
  require 0 <= start < end <= size

  claim result == every at in 0..size { start <= at < end or (old self).has(index, at) }
  claim every at: Int {
    @has(index, at) == (not result and (start <= at < end or (old self).has(index, at)))
  }

  claim @changed_only(index, old self)

  if start > 0 or end < size {
    edit set = @by_page.get_or_insert(index, ByteSet.new())
    set.add(start, end)
    if not set.covers(size) { return false }
  }

  @by_page.swap_remove(index)
  true
}

// Has some bytes of a page no longer count as discarded.
pub fn Discards.forget(edit self, index: Int, start: Int, end: Int) {
  require start < end

  claim every at: Int {
    @has(index, at) == ((old self).has(index, at) and not start <= at < end)
  }

  claim @changed_only(index, old self)

  edit set = @by_page.get(index) else return
  set.remove(start, end)
  if set.runs.is_empty() { @by_page.swap_remove(index) }
}

pub spec fn Discards.changed_only(self, index: Int, before: Discards) -> Bool {
  every other: Int, at: Int { other == index or @has(other, at) == before.has(other, at) }
}
