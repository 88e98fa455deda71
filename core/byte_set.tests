test "runs merge when they touch, and split when their middle is removed" {
  var set = ByteSet.new()
  set.add(0, 2)
  set.add(5, 8)
  expect not set.covers(8)
  set.add(2, 5)
  expect set.covers(8) and set.runs.size == 1
  set.remove(3, 4)
  expect set.runs == [Run { start: 0, end: 3 }, Run { start: 4, end: 8 }]
}

type Position = Int where 0 <= it < 12
data Change { is_add: Bool, a: Position, b: Position }

test "it agrees with a flag for each byte" (changes: List<Change>) {
  var set = ByteSet.new(), flags = [false; 12]
  for change in changes {
    start = min(change.a, change.b)
    end = max(change.a, change.b) + 1
    if change.is_add { set.add(start, end) } else { set.remove(start, end) }
    flags[start..end].fill(change.is_add)
    for at, flag in flags {
      expect set.runs.any(run => run.start <= at < run.end) == flag
      expect set.covers(at + 1) == flags[..at + 1].all(is_set => is_set)
    }
  }
}
