test "runs merge when they overlap or touch" {
  var set = RangeSet.new()
  for start in 0..6000 by 3 { set.add(start, start + 2) }
  expect set.next_run(2) == Run { start: 3, end: 5 } and set.next_run(5999) is none
  set.add(2, 3)
  expect set.next_run(2) == Run { start: 0, end: 5 }
  set.add(7, Int.max_value())
  expect set.next_run(5) == Run { start: 6, end: Int.max_value() } and set.starts_by_end.size == 2
}

type Position = Int where 0 <= it < 30
type Length = Int where 1 <= it <= 6

test "it agrees with a flag for each byte" (ranges: List<(Position, Length)>) {
  var set = RangeSet.new(), flags = [false; 36]
  for (start, length) in ranges {
    set.add(start, start + length)
    flags[start..start + length].fill(true)
    for at in 0..flags.size {
      expect set.contains(at) == flags[at]
      if set.next_run(at) is some(run) {
        expect flags[at..].find(true) == max(run.start - at, 0) and at < run.end
        expect flags[run.start..].find(false) == run.end - run.start
        expect run.start == 0 or not flags[run.start - 1]
      } else {
        expect not flags[at..].has(true)
      }
    }
  }
}
