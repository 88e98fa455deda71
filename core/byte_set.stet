// A set of byte positions, kept as runs. It remembers which parts of a chunk have been discarded.

pub data Run { start: Int, end: Int }

pub type ByteSet { pub readonly runs: List<Run> }
  // The runs are in order, and there's a gap between any two.
  claim every run in @runs { 0 <= run.start < run.end }
  claim every i in 0..@runs.size {
    every j in i + 1..@runs.size { @runs[i].end < @runs[j].start }
  }

pub spec fn ByteSet.has(self, at: Int) -> Bool {
  any run in @runs { run.start <= at < run.end }
}

pub fn ByteSet.new() -> ByteSet {
  claim every at: Int { not result.has(at) }

  ByteSet { runs: [] }
}

pub fn ByteSet.add(edit self, start: Int, end: Int) {
  require 0 <= start < end
  claim every at: Int { @has(at) == ((old self).has(at) or start <= at < end) }

  // The runs in first..last overlap or touch the new one.
  first = @runs.partition_point(run => run.end < start)
  last = @runs.partition_point(run => run.start <= end)
  merged = if first == last {
    Run { start, end }
  } else {
    Run { start: min(start, @runs[first].start), end: max(end, @runs[last - 1].end) }
  }

  @runs.replace_range(first, last, [merged])
}

pub fn ByteSet.remove(edit self, start: Int, end: Int) {
  require start < end
  claim every at: Int { @has(at) == ((old self).has(at) and not start <= at < end) }

  // The runs in first..last overlap what's removed.
  first = @runs.partition_point(run => run.end <= start)
  last = @runs.partition_point(run => run.start < end)
  if first == last { return }

  var kept = List<Run>()
  if @runs[first].start < start { kept.push(Run { start: @runs[first].start, end: start }) }
  if @runs[last - 1].end > end { kept.push(Run { start: end, end: @runs[last - 1].end }) }
  @runs.replace_range(first, last, kept)
}

// Whether it has all of the first `size` bytes.
pub fn ByteSet.covers(self, size: Int) -> Bool {
  require size > 0
  claim result == every at in 0..size { @has(at) }

  first = @runs.first() else return false

  // If the first run doesn't have them all, then it's missing byte 0 or the byte just after it.
  prove @has(0) == (first.start == 0) and not @has(first.end)

  first.start == 0 and size <= first.end
}
