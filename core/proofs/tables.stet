// What the tables keep true, and why each one's count of discarded pages stays right.

part of tables

// A spare table has nothing in it, and only a listed group has data.
pub spec fn Tables.is_sound(self) -> Bool {
  opaque

  @numbers.is_sound()
    and @numbers.touched <= unwritten_page
    and @pages.size == position(@numbers.touched, @size, 0)
    and @groups.size == position(@numbers.touched, @group_count, 0)
    and @discarded_counts.size == @numbers.touched
    and @counts_are_right()
    and (every table: u32, n: Int {
      if 0 <= n < @size and @entry(table, n) < page_limit {
        @group_at(table, n / group_size) == :listed
      }
    })
    and every table: u32, g: Int {
      if 0 <= g < @group_count and not @numbers.is_in_use(table) {
        @group_at(table, g) == :all_unwritten
      }
    }
}

// Where item n of a table is among all the tables', if each has `count` of them.
spec fn position(table: Int, count: Int, n: Int) -> Int { table * count + n }

spec fn Tables.entry(self, table: u32, n: Int) -> u32 {
  @pages.get(position(table, @size, n)) else unwritten_page
}

spec fn Tables.counts_are_right(self) -> Bool {
  opaque

  every table: u32 { @kept_count(table) == @marks_below(table, @size) }
}

spec fn Tables.kept_count(self, table: u32) -> Int { @discarded_counts.get(table) else 0 }

spec fn Tables.marks_below(self, table: u32, end: Int) -> Int {
  if end <= 0 { return 0 }
  @marks_below(table, end - 1) + Int(@page_at(table, end - 1) == discarded_page)
}

proof fn positions_differ(a: Int, b: Int, count: Int, m: Int, n: Int) {
  about position(a, count, m), position(b, count, n)
  claim if a < b and 0 <= n and m < count and 0 <= count {
    position(a, count, m) < position(b, count, n)
  }
}

// The pages from `first` up to `last` all went from one value to another, and no other changed.
spec fn Tables.replaced(
  self,
  table: u32,
  first: Int,
  last: Int,
  old_page: u32,
  page: u32,
  before: Tables,
) -> Bool {
  every n in 0..before.size {
    if first <= n < last {
      before.page_at(table, n) == old_page and @page_at(table, n) == page
    } else {
      @page_at(table, n) == before.page_at(table, n)
    }
  }
}

proof fn marks_move(
  before: Tables,
  after: Tables,
  table: u32,
  first: Int,
  last: Int,
  old_page: u32,
  page: u32,
  end: Int,
) {
  spec count = min(last, end) - min(first, end)

  require 0 <= first <= last, 0 <= end <= before.size
  require after.replaced(table, first, last, old_page, page, before)

  claim after.marks_below(table, end) - before.marks_below(table, end)
    == (if page == discarded_page { count } else { 0 })
      - if old_page == discarded_page { count } else { 0 }

  if end > 0 {
    marks_move(before, after, table, first, last, old_page, page, end - 1)
  }
}

// The counts stay right if one table's has followed what happened to its pages.
proof fn recounted(
  before: Tables,
  after: Tables,
  table: u32,
  first: Int,
  last: Int,
  old_page: u32,
  page: u32,
) {
  spec count = last - first

  require before.counts_are_right(), after.size == before.size, 0 <= first <= last <= before.size
  require after.replaced(table, first, last, old_page, page, before)
  require after.kept_count(table) - before.kept_count(table)
    == (if page == discarded_page { count } else { 0 })
      - if old_page == discarded_page { count } else { 0 }
  require every other: u32 {
    other == table or after.kept_count(other) == before.kept_count(other)
  }

  require every other: u32, n: Int {
    if other != table and 0 <= n < before.size {
      after.page_at(other, n) == before.page_at(other, n)
    }
  }

  claim after.counts_are_right()

  marks_move(before, after, table, first, last, old_page, page, before.size)
}

proof fn table_cleared(before: Tables, after: Tables, table: u32) {
  require before.counts_are_right(), after.size == before.size
  require every other: u32 {
    after.kept_count(other) == if other == table { 0 } else { before.kept_count(other) }
  }

  require every other: u32, n: Int {
    if 0 <= n < before.size {
      after.page_at(other, n)
        == if other == table { unwritten_page } else { before.page_at(other, n) }
    }
  }

  claim after.counts_are_right()
}

proof fn marks_end_at(tables: Tables, table: u32, count: Int, end: Int) {
  require 0 <= count <= end, every n in count..end { tables.page_at(table, n) != discarded_page }
  claim tables.marks_below(table, end) == tables.marks_below(table, count)

  if end > count { marks_end_at(tables, table, count, end - 1) }
}
