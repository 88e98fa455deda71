pub fn volumes_in(ledger: Ledger) -> Set<VolumeId> { Set.of(ledger.accounts.keys()) }

const ann = VolumeId(1)
const bo = VolumeId(2)

fn ledger_of(capacity: Size) -> Ledger {
  var ledger = Ledger.new()
  ledger.grow(capacity)
  ledger
}

test "reserved chunks go only to their owner" {
  var ledger = ledger_of(3)
  expect ledger.reserve(ann, 2) and ledger.room_for(ann) == 3 and ledger.room_for(bo) == 1
  ledger.charge(bo, 1)
  expect ledger.room_for(ann) == 2 and ledger.room_for(bo) == 0
  ledger.charge(ann, 2)
  expect ledger.room_for(ann) == 0
}

test "a refund is shared only if it was beyond the reservation" {
  var ledger = ledger_of(4)
  expect ledger.reserve(ann, 2)
  ledger.charge(ann, 4)
  ledger.refund(ann, 1)
  expect ledger.shared == 1
  ledger.refund(ann, 2)
  expect ledger.shared == 2
  ledger.refund(ann, 1)
  expect ledger.shared == 2 and ledger.used == 0
  ledger.close(ann)
  expect ledger.shared == 4
}

test "a full pool can still reserve the chunks that a volume uses" {
  var ledger = ledger_of(2)
  ledger.charge(ann, 2)
  expect ledger.reserve(ann, 2)
  expect not ledger.reserve(ann, 3) and not ledger.reserve(bo, 1)
}
