test "every port begins with the same number of empties" {
  ledger = Ledger()
  expect Port.all.all(port => ledger.empties_at(port) == 80)
}

test "a port fills its orders until it runs out of empties" {
  var ledger = Ledger()
  expect not ledger.fill(:meilun)
  ledger.take_orders(:meilun, List.filled(83, Port.solano))
  expect ledger.shortage_at(:meilun) == 3 and ledger.spare_at(:meilun) == 0
  for _ in 0..80 { expect ledger.fill(:meilun) }
  expect not ledger.fill(:meilun)
  expect ledger.containers.count(box => box.status == :booked(:meilun, :solano)) == 80
}

test "canceling empties the containers for one customer, and leaves the others booked" {
  var ledger = Ledger()
  ledger.take_orders(:meilun, [:solano, :tamoa, :solano])
  while ledger.fill(:meilun) {}
  ledger.cancel(:meilun, :solano)
  expect ledger.booked_at(:meilun) == 1 and ledger.empties_at(:meilun) == 79
}
