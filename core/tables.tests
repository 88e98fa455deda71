import ./numbers { audit_numbers }

// Checks that these are all the tables in use, that the counts are right, and that the spare tables
// have nothing in them.
pub fn audit_tables(tables: Tables, in_use: [u32]) {
  audit_numbers(tables.numbers, in_use)
  for table in 0..tables.numbers.touched {
    pages = tables.pages_of(u32(table))
    expect tables.discarded_counts[table] == pages.count(page => page == discarded_page)
    expect in_use.has(u32(table)) or pages.all(page => page == unwritten_page)
  }
}

fn Tables.pages_of(self, table: u32) -> List<u32> { List.filled_by(@size, n => @page(table, n)) }

fn Tables.put(edit self, table: u32, n: Size, page: u32) {
  @list(table, n / group_size)
  @set(table, n, page)
}

test "setting a page leaves the rest of its group as it was marked" {
  size = 2 * group_size + 3
  var tables = Tables.new(size)
  (table, neighbor) = (tables.add(), tables.add())
  tables.mark_group(table, 1, :discarded)
  at = each(0, group_size, 2 * group_size - 1, size - 1)
  tables.put(table, at, 7)

  expect tables.pages_of(table) == List.filled_by(size, n => {
    if n == at { 7 } else if n / group_size == 1 { discarded_page } else { unwritten_page }
  })

  expect tables.pages_of(neighbor).all(page => page == unwritten_page)
  audit_tables(tables, [table, neighbor])
}

test "a table's next owner sees none of the marks that were left in it" {
  var tables = Tables.new(group_size + 2)
  table = tables.add()
  for n in 0..tables.size { tables.put(table, n, discarded_page) }
  tables.release(table)

  expect tables.add() == table
  tables.put(table, each(0, group_size), discarded_page)
  expect tables.pages_of(table).count(page => page == unwritten_page) == tables.size - 1
  audit_tables(tables, [table])
}
