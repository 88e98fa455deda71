// Cuts a range, which is `length` bytes from `offset`, at the boundaries of equal units. The pool
// cuts a request into a volume's chunks, and the store cuts that into pages or groups of pages.

// The share of a range that falls in unit number `index`. It begins `start` bytes into that unit,
// and `done` bytes into the range.
pub data Part { index: Int, start: Int, size: Int, done: Int }

pub fn Part.end(self) -> Int { @start + @size }

// The index of the unit that has a byte. A division would hold up the start of every search.
pub inline fn unit_index(offset: Int, unit_size: Int) -> Int {
  claim if offset >= 0 and unit_size > 0 { result == offset / unit_size }

  size = u64(unit_size)
  if size.is_power_of_two() { offset >> size.trailing_zeros() } else { offset / unit_size }
}

// The part in one of the units that the range reaches.
pub fn part_at(index: Int, offset: Int, length: Int, unit_size: Int) -> Part {
  unit_offset = index * unit_size
  first_byte = max(offset, unit_offset)
  start = first_byte - unit_offset
  done = first_byte - offset
  Part { index, start, size: min(unit_size - start, length - done), done }
}

pub type Parts {
  pub readonly unit_size: Int,
  pub readonly length: Int,
  pub readonly index: Int,
  pub readonly start: Int,
  pub readonly done: Int = 0,
}

// Whether the parts to come are the rest of a range.
pub spec fn Parts.is_rest_of(self, offset: Int, length: Int, unit_size: Int) -> Bool {
  @unit_size == unit_size
    and @length == length
    and 0 <= @done <= length
    and 0 <= @index
    and 0 <= @start < unit_size
    and (@done == 0 or @start == 0)
    and (@done == length or @index * unit_size + @start == offset + @done)
}

// Every part, in order.
pub fn split(offset: Int, length: Int, unit_size: Int) -> Parts {
  index = unit_index(offset, unit_size)
  Parts { unit_size, length, index, start: offset - index * unit_size }
}

pub Parts is Iterator {
  fn next(edit self) -> Part? {
    if @done == @length { return none }
    size = min(@unit_size - @start, @length - @done)
    part = Part { index: @index, start: @start, size, done: @done }
    @index += 1
    @start = 0
    @done += size
    part
  }
}
