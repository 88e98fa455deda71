// A set of a volume's offsets, which only grows. It's kept as runs, as a ByteSet is, but it may
// have millions, and adding one mustn't move all those after it.

import sorted { SortedMap }
import ./byte_set { Run }

pub type RangeSet { starts_by_end: SortedMap<Int, Int> }
  claim @starts_by_end.is_valid()

  // No run is empty, and there's a gap between any two.
  claim every end: Int {
    if @starts_by_end.get(end) is some(start) {
      0 <= start < end and every other in start..end { not @starts_by_end.has(other) }
    }
  }

pub spec fn RangeSet.has(self, at: Int) -> Bool {
  opaque

  any end: Int { @starts_by_end.get(end) is some(start) and start <= at < end }
}

pub fn RangeSet.new() -> RangeSet {
  claim every at: Int { not result.has(at) }

  RangeSet { starts_by_end: SortedMap.new() }
}

pub fn RangeSet.add(edit self, start: Int, end: Int) {
  require 0 <= start < end
  claim every at: Int { @has(at) == ((old self).has(at) or start <= at < end) }

  // It takes in each run that overlaps or touches it.
  var merged = Run { start, end }
  while @next_run(start - 1) is some(run) and run.start <= merged.end {
    if run.start <= merged.start and merged.end <= run.end { return }
    merged = Run { start: min(merged.start, run.start), end: max(merged.end, run.end) }
    _ = @starts_by_end.remove(run.end)
  }

  _ = @starts_by_end.put(merged.end, merged.start)
}

pub fn RangeSet.contains(self, offset: Int) -> Bool {
  claim result == @has(offset)

  @next_run(offset) is some(run) and run.start <= offset
}

// The run that has an offset, or else the first one after it.
pub fn RangeSet.next_run(self, offset: Int) -> Run? {
  run = try @starts_by_end.iter().greater_than(offset).next()
  Run { start: run.value, end: run.key }
}
