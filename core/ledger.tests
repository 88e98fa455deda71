const ann = VolumeId(1)
const bo = VolumeId(2)

fn ledger_of(capacity: Size) -> Ledger {
  var ledger = Ledger.new()
  ledger.grow(capacity)
  ledger
}

test "reserved chunks go only to their owner" {
  var ledger = ledger_of(3)
  expect ledger.reserve(ann, 2)
  expect ledger.charge(bo) and not ledger.charge(bo)
  expect ledger.charge(ann) and ledger.charge(ann) and not ledger.charge(ann)
}

test "a refund is shared only if it was beyond the reservation" {
  var ledger = ledger_of(2)
  expect ledger.reserve(ann, 1) and ledger.charge(ann) and ledger.charge(ann)
  ledger.refund(ann)
  expect ledger.shared == 1
  ledger.refund(ann)
  expect ledger.shared == 1 and ledger.used == 0
  ledger.close(ann)
  expect ledger.shared == 2
}

test "a full pool can still reserve the chunks that a volume uses" {
  var ledger = ledger_of(2)
  expect ledger.charge(ann) and ledger.charge(ann)
  expect ledger.reserve(ann, 2)
  expect not ledger.reserve(ann, 3) and not ledger.reserve(bo, 1)
}
