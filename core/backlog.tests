const ann = VolumeId(1)
const bo = VolumeId(2)

fn Backlog.add_write(edit self, volume: VolumeId, indexes: [Int]) -> Ticket {
  ticket = @new_ticket()
  for index in indexes {
    @add(volume, index, Piece { ticket, start: 0, data: [1, 2] })
  }

  ticket
}

test "chunks stand in line by when they were first wanted" {
  var backlog = Backlog.new()
  _ = backlog.add_write(bo, [9])
  _ = backlog.add_write(ann, [7])
  _ = backlog.add_write(ann, [3])
  _ = backlog.add_write(bo, [9])
  expect backlog.oldest() == (bo, 9) and backlog.oldest_in(ann) == 7
  expect backlog.oldest_in(VolumeId(0)) is none
  expect backlog.indexes_in(ann, 3, 9) == [3, 7]

  expect backlog.remove(bo, 9, :written).size == 2
  expect backlog.oldest() == (ann, 7) and backlog.oldest_in(bo) is none
}

test "a write finishes with its last piece, and is reported once" {
  var backlog = Backlog.new()
  ticket = backlog.add_write(ann, [0, 1])
  _ = backlog.remove(ann, 1, :written)
  expect backlog.has(ticket) and backlog.bytes == 2 and backlog.take_finished().is_empty()

  _ = backlog.remove(ann, 0, :written)
  expect backlog.take_finished() == [Finished { ticket, outcome: :written }]
  expect not backlog.has(ticket) and backlog.bytes == 0 and backlog.take_finished().is_empty()
}
