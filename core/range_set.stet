// A set of a volume's offsets, which only grows. It's kept as runs, as a ByteSet is, but it may
// have millions, and adding one mustn't move all those after it.

import sorted { SortedMap }
import ./byte_set { Run }

pub type RangeSet { starts_by_end: SortedMap<Int, Int> }
  claim @starts_by_end.is_valid()

  // No run is empty, and there's a gap between any two.
  claim every end: Int {
    if @starts_by_end.get(end) is some(start) { 0 <= start < end }
  }
  claim every end: Int, later: Int {
    if end < later
        and @starts_by_end.get(end) is not none
        and @starts_by_end.get(later) is some(start) {
      end < start
    }
  }

pub spec fn RangeSet.has(self, at: Int) -> Bool {
  opaque

  any end: Int { @starts_by_end.get(end) is some(start) and start <= at < end }
}

pub fn RangeSet.new() -> RangeSet {
  claim every at: Int { not result.has(at) }

  RangeSet { starts_by_end: SortedMap.new() }
}

pub fn RangeSet.add(edit self, start: Int, end: Int) {
  require 0 <= start < end
  claim every at: Int { @has(at) == ((old self).has(at) or start <= at < end) }

  // It takes in each run that overlaps or touches it.
  var merged = Run { start, end }
  while @next_run(start - 1) is some(run) and run.start <= merged.end {
    invariant 0 <= merged.start <= start and end <= merged.end
    invariant every other in merged.start..start { @starts_by_end.get(other) is none }
    invariant every at: Int {
      (@has(at) or merged.start <= at < merged.end) == ((old self).has(at) or start <= at < end)
    }

    if run.start <= merged.start and merged.end <= run.end { return }
    merged = Run { start: min(merged.start, run.start), end: max(merged.end, run.end) }
    spec before = self
    _ = @starts_by_end.remove(run.end)
    prove every other: Int {
      @starts_by_end.get(other)
        == if other == run.end { none } else { before.starts_by_end.get(other) }
    }

    prove every at: Int { before.has(at) == (@has(at) or run.start <= at < run.end) }
  }

  _ = @starts_by_end.put(merged.end, merged.start)
  prove @starts_by_end.get(merged.end) == merged.start
}

pub fn RangeSet.contains(self, offset: Int) -> Bool {
  claim result == @has(offset)

  @next_run(offset) is some(run) and run.start <= offset
}

// The run that has an offset, or else the first one after it.
pub fn RangeSet.next_run(self, offset: Int) -> Run? {
  claim if result is some(run) {
    offset < run.end and @starts_by_end.get(run.end) == run.start
  }

  claim every end: Int {
    if offset < end and @starts_by_end.get(end) is some(start) {
      result is some(run) and run.end <= end and run.start <= start
    }
  }

  claim every at: Int {
    if offset <= at {
      if result is some(run) {
        run.end <= at or @has(at) == (run.start <= at)
      } else {
        not @has(at)
      }
    }
  }

  run = try @starts_by_end.iter().greater_than(offset).next()
  Run { start: run.value, end: run.key }
}
