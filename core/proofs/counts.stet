// Why each table's count of discarded pages stays right.

part of store

spec fn Store.counts_are_right(self) -> Bool {
  opaque

  every table: Contents { @kept_count(table) == @marks_below(table, @pages_per_chunk) }
}

spec fn Store.kept_count(self, table: Contents) -> Int { @discarded_counts.get(table) else 0 }

spec fn Store.mark(self, table: Contents, n: Int) -> Int { Int(@page(table, n) == discarded) }

spec fn Store.marks_below(self, table: Contents, end: Int) -> Int {
  if end <= 0 { 0 } else { @marks_below(table, end - 1) + @mark(table, end - 1) }
}

// The counts have followed what happened to page n of one table.
spec fn Store.recounted(self, table: Contents, n: Int, before: Store) -> Bool {
  every other: Contents {
    @kept_count(other) - before.kept_count(other)
      == if other == table { @mark(table, n) - before.mark(table, n) } else { 0 }
  }
}

proof fn marks_end_at(store: Store, table: Contents, pages: Int, end: Int) {
  require 0 <= pages <= end, every n in pages..end { store.page(table, n) != discarded }
  claim store.marks_below(table, end) == store.marks_below(table, pages)

  if end > pages { marks_end_at(store, table, pages, end - 1) }
}

proof fn marks_differ_at(before: Store, after: Store, table: Contents, n: Int, end: Int) {
  require every m in 0..end { m == n or after.page(table, m) == before.page(table, m) }
  claim after.marks_below(table, end) - before.marks_below(table, end)
    == if 0 <= n < end { after.mark(table, n) - before.mark(table, n) } else { 0 }

  if end > 0 { marks_differ_at(before, after, table, n, end - 1) }
}

proof fn mark_changed(before: Store, after: Store, table: Contents, n: Int) {
  spec size = before.pages_per_chunk

  require before.is_sound(), after.pages_per_chunk == size, size > 1, 0 <= n < size
  require after.recounted(table, n, before)
  require every other: Contents, m: Int {
    if 0 <= m < size and (other != table or m != n) {
      after.page(other, m) == before.page(other, m)
    }
  }

  claim after.counts_are_right()

  prove every other: Contents { after.kept_count(other) == after.marks_below(other, size) } by {
    marks_differ_at(before, after, other, n, size)
  }
}

proof fn table_cleared(before: Store, after: Store, table: Contents) {
  spec size = before.pages_per_chunk

  require before.is_sound(), after.pages_per_chunk == size, size > 1
  require every other: Contents {
    after.kept_count(other) == if other == table { 0 } else { before.kept_count(other) }
  }

  require every other: Contents, m: Int {
    if 0 <= m < size {
      after.page(other, m) == if other == table { unwritten } else { before.page(other, m) }
    }
  }

  claim after.counts_are_right()

  unfold before.is_sound()
  unfold before.counts_are_right()
}

proof fn count_decides(store: Store, table: Contents, pages: Int) {
  require store.is_sound(), store.pages_per_chunk > 1, 0 <= pages <= store.pages_per_chunk
  require store.is_unwritten_from(table, pages * usual_page_size)
  claim (store.kept_count(table) >= pages)
    == every n in 0..pages { store.page(table, n) == discarded }

  marks_end_at(store, table, pages, store.pages_per_chunk)
}
