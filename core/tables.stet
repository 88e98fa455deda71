// The tables of pages that chunks of several pages have.
//
// A table's pages come in groups. One mark can stand for a whole group that's unwritten or
// discarded, so a long stretch that has nothing stored costs a step for each group, and not for
// each page.

part proofs/tables

import ./device { page_limit }
import ./numbers { Numbers }

// What stands in place of the number of a page that has no data, and reads as zeros.
pub const unwritten_page: u32 = page_limit
pub const discarded_page: u32 = page_limit + 1

// The largest table has as many groups as a group has pages.
pub const group_size = 512

// Why a page, or a whole group, has no data.
pub type Mark = unwritten | discarded

// Only a listed group's pages are in the table. The others have no data, and stale entries.
// A case that held a Mark would take two bytes, which slows long discards.
pub type Group = all_unwritten | all_discarded | listed

pub type Count = Int where 1 <= it <= group_size * group_size

pub type Tables {
  pub readonly size: Count,  // The pages in each.
  group_count: Count,
  pages: List<u32> = [],
  groups: List<Group> = [],
  discarded_counts: List<Int> = [],  // How many of each table's pages are discarded.
  pub readonly numbers: Numbers = Numbers.new(),
}
  claim @group_count == (@size - 1) / group_size + 1

pub spec fn Tables.group_at(self, table: u32, g: Int) -> Group {
  opaque

  @groups.get(position(table, @group_count, g)) else :all_unwritten
}

pub spec fn Tables.page_at(self, table: u32, n: Int) -> u32 {
  opaque

  page = @entry(table, n)
  if page < page_limit { return page }
  if @group_at(table, n / group_size).mark() is some(mark) { mark.page() } else { page }
}

// One group of one table is now `group`, and the pages from `first` up to `end` are now `page`.
pub spec fn Tables.changed_only(
  self,
  table: u32,
  g: Int,
  group: Group,
  first: Int,
  end: Int,
  page: u32,
  before: Tables,
) -> Bool {
  @is_sound()
    and @size == before.size
    and @numbers == before.numbers
    and (every other: u32, h: Int {
      if @has_group(h) {
        @group_at(other, h)
          == if other == table and h == g { group } else { before.group_at(other, h) }
      }
    })
    and every other: u32, n: Int {
      if 0 <= n < @size {
        @page_at(other, n)
          == if other == table and first <= n < end { page } else { before.page_at(other, n) }
      }
    }
}

// Every table but this one is as it was, and this one has nothing in it.
pub spec fn Tables.cleared_only(self, table: u32, before: Tables) -> Bool {
  @is_sound()
    and @size == before.size
    and (every other: u32, g: Int {
      if @has_group(g) {
        @group_at(other, g)
          == if other == table { :all_unwritten } else { before.group_at(other, g) }
      }
    })
    and every other: u32, n: Int {
      if 0 <= n < @size {
        @page_at(other, n) == if other == table { unwritten_page } else { before.page_at(other, n) }
      }
    }
}

pub spec fn Tables.has_group(self, g: Int) -> Bool { 0 <= g * group_size < @size }

spec fn Tables.is_ready(self, table: u32, g: Int) -> Bool {
  @is_sound() and @numbers.is_in_use(table) and @has_group(g)
}

// What stands in a table for a page that has this mark.
pub fn Mark.page(self) -> u32 {
  match self {
    :unwritten => unwritten_page
    :discarded => discarded_page
  }
}

pub fn Mark.group(self) -> Group {
  match self {
    :unwritten => :all_unwritten
    :discarded => :all_discarded
  }
}

// The mark that stands for all of a group's pages, unless it's listed.
fn Group.mark(self) -> Mark? {
  match self {
    :all_unwritten => :unwritten
    :all_discarded => :discarded
    :listed => none
  }
}

pub fn Tables.new(size: Count) -> Tables {
  claim result.size == size and result.is_sound() and result.numbers.touched == 0
  claim every table: u32, n: Int { result.page_at(table, n) == unwritten_page }

  Tables { size, group_count: size.ceil_div(group_size) }
}

pub inline fn Tables.group(self, table: u32, g: Int) -> Group {
  claim result == @group_at(table, g)

  @groups[Int(table) * @group_count + g]
}

pub inline fn Tables.page(self, table: u32, n: Size) -> u32 {
  claim result == @page_at(table, n)

  page = @pages[Int(table) * @size + n]
  if page < page_limit { return page }
  if @group(table, n / group_size).mark() is some(mark) { mark.page() } else { page }
}

// It's quicker than `page`, for a group that's known to be listed.
pub inline fn Tables.listed_page(self, table: u32, n: Size) -> u32 {
  claim if @group_at(table, n / group_size) == :listed { result == @page_at(table, n) }

  @pages[Int(table) * @size + n]
}

// Whether a table's first `count` pages are all discarded. The rest have to be unwritten.
pub fn Tables.is_discarded(self, table: u32, count: Int) -> Bool {
  spec is_ready = @is_sound()
    and 0 <= count <= @size
    and every n in count..@size { @page_at(table, n) == unwritten_page }

  claim if is_ready {
    result == every n in 0..count { @page_at(table, n) == discarded_page }
  }

  proof if is_ready { marks_end_at(self, table, count, @size) }

  @discarded_counts[table] >= count
}

// Returns a table that isn't in use.
pub fn Tables.add(edit self) -> u32 {
  spec was = old self

  claim result != unwritten_page and @size == was.size
  claim if was.is_sound() {
    @cleared_only(result, was) and result < unwritten_page and not was.numbers.is_in_use(result)
  }

  claim if was.is_sound() {
    every other: Int {
      @numbers.is_in_use(other) == (was.numbers.is_in_use(other) or other == result)
    }
  }

  table = @numbers.take_next()
  if table == unwritten_page { panic("out of memory: the store has no more tables") }
  @pages.grow_to(@numbers.touched * @size, unwritten_page)
  @groups.grow_to(@numbers.touched * @group_count, :all_unwritten)
  @discarded_counts.grow_to(@numbers.touched, 0)
  proof if was.is_sound() {
    prove every other: u32, g: Int { @group_at(other, g) == was.group_at(other, g) }
    prove every other: u32, n: Int { @page_at(other, n) == was.page_at(other, n) }
    prove @is_sound()
  }

  table
}

// Takes back a table that has no data, and clears it for its next owner.
pub inline fn Tables.release(edit self, table: u32) {
  spec was = old self
  spec has_no_data = every n in 0..was.size { was.page_at(table, n) >= page_limit }

  claim @size == was.size
  claim if was.is_ready(table, 0) and has_no_data { @cleared_only(table, was) }
  claim every other: Int {
    @numbers.is_in_use(other) == (was.numbers.is_in_use(other) and other != table)
  }

  first = Int(table) * @group_count
  @groups[first..first + @group_count].fill(:all_unwritten)
  prove every other: u32, g: Int {
    if @has_group(g) {
      @group_at(other, g) == if other == table { :all_unwritten } else { was.group_at(other, g) }
    }
  }

  @discarded_counts[table] = 0
  @numbers.release(table)
  proof if was.is_ready(table, 0) and has_no_data { table_cleared(was, self, table) }
}

// Lists a group if it isn't listed yet, so that its pages can be set.
pub inline fn Tables.list(edit self, table: u32, g: Int) {
  claim @size == old @size
  claim if (old self).is_ready(table, g) { @changed_only(table, g, :listed, 0, 0, 0, old self) }

  edit group = @groups[Int(table) * @group_count + g]
  mark = group.mark() else return
  group = :listed
  base = Int(table) * @size
  @pages[base + g * group_size..base + min((g + 1) * group_size, @size)].fill(mark.page())
}

// Sets a page of a listed group.
pub inline fn Tables.set(edit self, table: u32, n: Size, page: u32) {
  spec was = old self
  spec g = n / group_size
  spec is_ready = was.is_ready(table, g) and n < was.size and was.group_at(table, g) == :listed

  claim @size == was.size
  claim if is_ready { @changed_only(table, g, :listed, n, n + 1, page, was) }

  old_page = replace(edit @pages[Int(table) * @size + n], page)
  if page == discarded_page and old_page != discarded_page { @discarded_counts[table] += 1 }
  if page != discarded_page and old_page == discarded_page { @discarded_counts[table] -= 1 }
  proof if is_ready { recounted(was, self, table, n, n + 1, old_page, page) }
}

// Has one mark stand for a whole group. If the group is listed, its pages must all have that mark.
pub inline fn Tables.mark_group(edit self, table: u32, g: Int, mark: Mark) {
  spec was = old self
  spec first = g * group_size
  spec end = first + group_size
  spec may_mark = end <= was.size
    and (was.group_at(table, g) != :listed
      or every n in first..end { was.page_at(table, n) == mark.page() })

  claim @size == was.size
  claim if was.is_ready(table, g) and may_mark {
    @changed_only(table, g, mark.group(), first, end, mark.page(), was)
  }

  group = replace(edit @groups[Int(table) * @group_count + g], mark.group())
  if group is not :listed {
    change = Int(mark is :discarded) - Int(group is :all_discarded)
    @discarded_counts[table] += group_size * change
  }

  proof if was.is_ready(table, g) and may_mark {
    spec old_page = (group.mark() else mark).page()
    recounted(was, self, table, first, end, old_page, mark.page())
  }
}
