// Cuts a request, which is `length` bytes from `offset` in a volume, at the chunks' boundaries.

// The share of a request that falls in the volume's chunk number `index`. It begins `start` bytes
// into that chunk, and `done` bytes into the request.
pub data Part { index: Int, start: Int, size: Int, done: Int }

pub fn Part.end(self) -> Int { @start + @size }

// The index of the chunk that has a byte. A division would hold up the start of every search.
pub inline fn chunk_index(offset: Int, chunk_size: Int) -> Int {
  claim if offset >= 0 and chunk_size > 0 { result == offset / chunk_size }

  size = u64(chunk_size)
  if size.is_power_of_two() { offset >> size.trailing_zeros() } else { offset / chunk_size }
}

// The part in one of the chunks that the request reaches.
pub fn part_at(index: Int, offset: Int, length: Int, chunk_size: Int) -> Part {
  chunk_offset = index * chunk_size
  first_byte = max(offset, chunk_offset)
  start = first_byte - chunk_offset
  done = first_byte - offset
  Part { index, start, size: min(chunk_size - start, length - done), done }
}

pub type Parts {
  pub readonly chunk_size: Int,
  pub readonly length: Int,
  pub readonly index: Int,
  pub readonly start: Int,
  pub readonly done: Int = 0,
}

// Whether the parts to come are the rest of a request.
pub spec fn Parts.is_rest_of(self, offset: Int, length: Int, chunk_size: Int) -> Bool {
  @chunk_size == chunk_size
    and @length == length
    and 0 <= @done <= length
    and 0 <= @index
    and 0 <= @start < chunk_size
    and (@done == 0 or @start == 0)
    and (@done == length or @index * chunk_size + @start == offset + @done)
}

// Every part, in order.
pub fn split(offset: Int, length: Int, chunk_size: Int) -> Parts {
  index = chunk_index(offset, chunk_size)
  Parts { chunk_size, length, index, start: offset - index * chunk_size }
}

pub Parts is Iterator {
  fn next(edit self) -> Part? {
    if @done == @length { return none }
    size = min(@chunk_size - @start, @length - @done)
    part = Part { index: @index, start: @start, size, done: @done }
    @index += 1
    @start = 0
    @done += size
    part
  }
}
