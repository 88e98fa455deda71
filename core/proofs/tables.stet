// What the tables keep true, and why each one's count of discarded pages stays right.

part of tables

// A spare table has nothing in it, and only a listed group has data.
pub spec fn Tables.is_sound(self) -> Bool {
  opaque

  @numbers.is_sound()
    and @numbers.touched <= unwritten
    and @pages.size == place(@numbers.touched, @size, 0)
    and @groups.size == place(@numbers.touched, @group_count, 0)
    and @discarded_counts.size == @numbers.touched
    and @counts_are_right()
    and (every table: u32, n: Int {
      if 0 <= n < @size and @entry(table, n) < page_limit {
        @group_at(table, n / group_size) == :listed
      }
    })
    and every table: u32, g: Int {
      if 0 <= g < @group_count and not @numbers.is_in_use(table) {
        @group_at(table, g) == :unwritten
      }
    }
}

// Where item n of a table is among all the tables', if each has `count` of them.
spec fn place(table: Int, count: Int, n: Int) -> Int { table * count + n }

spec fn Tables.entry(self, table: u32, n: Int) -> u32 {
  @pages.get(place(table, @size, n)) else unwritten
}

spec fn Tables.counts_are_right(self) -> Bool {
  opaque

  every table: u32 { @kept_count(table) == @marks_below(table, @size) }
}

spec fn Tables.kept_count(self, table: u32) -> Int { @discarded_counts.get(table) else 0 }

spec fn Tables.marks_below(self, table: u32, end: Int) -> Int {
  if end <= 0 { return 0 }
  @marks_below(table, end - 1) + Int(@page_at(table, end - 1) == discarded)
}
