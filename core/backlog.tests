const ann = VolumeId(1)
const bo = VolumeId(2)

// Adds a write of whole chunks, of two bytes each, that nobody wanted yet.
fn Backlog.add_owner(edit self, volume: VolumeId, first: Int, count: Int = 1) -> Slot {
  slot = @add_write(volume, 2 * first, 2 * count)
  for index in first..first + count { @add_chunk(slot, index) }
  slot
}

test "chunks stand in line by when they were first wanted" {
  var backlog = Backlog.new(2)
  first = backlog.add_owner(bo, 9)
  second = backlog.add_owner(ann, 7)
  third = backlog.add_owner(ann, 3, 2)
  joiner = backlog.add_write(bo, 18, 2)
  backlog.join_chunk(first, 9, joiner)
  expect backlog.oldest() == Turn { slot: first, volume: bo, first: 9, last: 9 }
  expect backlog.oldest_in(ann)?.slot == second and backlog.oldest_in(VolumeId(0)) is none

  backlog.serve_chunk(first, 9)
  expect backlog.take_finished().size == 2
  expect backlog.oldest()?.slot == second and backlog.oldest_in(bo) is none

  backlog.serve_chunk(second, 7)
  backlog.serve_chunk(third, 3)
  expect backlog.oldest() == Turn { slot: third, volume: ann, first: 4, last: 4 }
}

test "a write finishes with its last piece, and is reported once" {
  var backlog = Backlog.new(2)
  slot = backlog.add_owner(ann, 0, 2)
  ticket = backlog.ticket(slot)
  backlog.remove_chunk(slot, 1, :written)
  expect backlog.has(ticket) and backlog.bytes == 2 and backlog.take_finished().is_empty()

  backlog.remove_chunk(slot, 0, :written)
  expect backlog.take_finished() == [Finished { ticket, outcome: :written }]
  expect not backlog.has(ticket) and backlog.bytes == 0 and backlog.take_finished().is_empty()
}

test "writes that come and go behind one that's stuck take no more room" {
  var backlog = Backlog.new(2)
  stuck = backlog.add_owner(ann, 0)
  for _ in 0..100 {
    slot = backlog.add_owner(bo, 5)
    backlog.add_scrap(slot, 5, Scrap { start: 0, data: [1] })
    backlog.remove_chunk(slot, 5, :written)
  }

  expect backlog.writes.size == 2 and backlog.extras.is_empty() and backlog.volume_lines.size == 1
  expect backlog.oldest()?.slot == stuck
}
