test "every port begins with the same number of empties" {
  ledger = Ledger()
  expect Port.all.all(port => ledger.empties_at(port) == 80)
}

test "a port fills its orders until it runs out of empties" {
  var ledger = Ledger()
  expect not ledger.fill(:meilun, 0)
  ledger.take_orders(:meilun, List.filled(83, Port.solano))
  expect ledger.shortage_at(:meilun) == 3 and ledger.spare_at(:meilun) == 0
  for _ in 0..80 { expect ledger.fill(:meilun, 0) }
  expect not ledger.fill(:meilun, 0)
  expect ledger.containers.count(box => box.status == :booked(:meilun, :solano, 0)) == 80
}

test "canceling empties the containers for one customer, and leaves the others booked" {
  var ledger = Ledger()
  ledger.take_orders(:meilun, [:solano, :tamoa, :solano])
  while ledger.fill(:meilun, 0) {}
  ledger.cancel(:meilun, :solano)
  expect ledger.booked_at(:meilun) == 1 and ledger.empties_at(:meilun) == 79
}

fn call_at(port: Port, drop_offs: [(Port, Port)] = []) -> Call {
  Call { ship: 0, port, drop_offs: Map.of(drop_offs, pair => pair) }
}

// Ship 0 has ten slots, and Meilun has filled a container for each of these customers.
fn with_cargo(customers: [Port]) -> Ledger {
  var ledger = Ledger()
  ledger.launch(0, 10)
  ledger.take_orders(:meilun, customers.reversed())
  while ledger.fill(:meilun, 0) {}
  ledger
}

test "cargo is delivered, and is an empty of its exporter's three days later" {
  var ledger = with_cargo([:solano, :norhaven])
  ledger.work(call_at(:meilun, [(:solano, :solano)]), 0, 0, refit_to: 10)
  ledger.work(call_at(:tamoa), 0, 50, refit_to: 10)
  expect ledger.cargo_on(0) == 1 and ledger.booked_at(:meilun) == 1
  ledger.work(call_at(:solano), 0, 100, refit_to: 10)
  ledger.unpack(171)
  expect ledger.cargo_on(0) == 0 and ledger.empties_at(:solano) == 80
  ledger.unpack(172)
  expect ledger.empties_at(:solano) == 81 and ledger.containers.last()?.origin == :meilun
}

test "cargo that changes ships waits on the quay, and is still its exporter's" {
  var ledger = with_cargo([:solano])
  ledger.work(call_at(:meilun, [(:solano, :tamoa)]), 0, 0, refit_to: 10)
  ledger.work(call_at(:tamoa), 0, 50, refit_to: 10)
  expect ledger.containers.last()?.status == :booked(:tamoa, :solano, 50)
  expect ledger.containers.last()?.origin == :meilun
}

test "a ship that's full of empties lands just enough of them to take the cargo" {
  var ledger = with_cargo(List.filled(4, Port.solano))
  ledger.work(call_at(:tamoa), 99, 0, refit_to: 10)
  expect ledger.empties_on(0) == 10
  ledger.work(call_at(:meilun, [(:solano, :solano)]), 99, 50, refit_to: 10)
  expect ledger.cargo_on(0) == 4 and ledger.empties_on(0) == 6
}

test "the newest cargo is what a full ship leaves behind" {
  var ledger = with_cargo(List.filled(10, Port.solano) + [Port.tamoa])
  ledger.work(call_at(:meilun, [(:solano, :solano), (:tamoa, :tamoa)]), 5, 0, refit_to: 10)
  expect ledger.containers.count(box => box.status == :booked(:meilun, :tamoa, 0)) == 1
  expect ledger.cargo_on(0) == 10 and ledger.empties_on(0) == 0
}

test "a greedy plan leaves the port the boxes for its orders" {
  var ledger = with_cargo([])
  ledger.take_orders(:tamoa, List.filled(77, Port.solano))
  ledger.work(call_at(:tamoa), 10, 0, refit_to: 10)
  expect ledger.empties_on(0) == 3 and ledger.empties_at(:tamoa) == 77
}

fn slots_and_load(ledger: Ledger) -> (Int, Int, Int) {
  (ledger.slots[0], ledger.cargo_on(0), ledger.empties_on(0))
}

test "a ship that grows is loaded at its new size in that call" {
  var ledger = with_cargo(List.filled(14, Port.solano))
  ledger.work(call_at(:meilun, [(:solano, :solano)]), 99, 0, refit_to: 20)
  expect slots_and_load(ledger) == (20, 14, 6)
}

test "a ship shrinks once its cargo is landed, and puts ashore just the empties that don't fit" {
  var ledger = with_cargo(List.filled(4, Port.tamoa) + List.filled(2, Port.solano))
  ledger.work(call_at(:meilun, [(:tamoa, :tamoa), (:solano, :solano)]), 99, 0, refit_to: 10)
  expect slots_and_load(ledger) == (10, 6, 4)
  ledger.work(call_at(:tamoa), 99, 50, refit_to: 5)
  expect slots_and_load(ledger) == (5, 2, 3)
  expect meter_at(ledger, :tamoa) == Meter { unpacked: 80, landed: 1 }
}

test "a ship with too much cargo staying aboard has only that cargo's slots, and lands its empties" {
  for (staying, after) in [(5, (5, 5, 0)), (6, (6, 6, 0))] {
    var ledger = with_cargo(List.filled(staying, Port.solano))
    ledger.work(call_at(:meilun, [(:solano, :solano)]), 99, 0, refit_to: 10)
    ledger.take_orders(:tamoa, [:solano, :solano])
    while ledger.fill(:tamoa, 0) {}
    ledger.work(call_at(:tamoa, [(:solano, :solano)]), 99, 50, refit_to: 5)
    expect slots_and_load(ledger) == after and ledger.booked_at(:tamoa) == 2
    expect meter_at(ledger, :tamoa).landed == 10 - staying
  }
}

test "a ship that retires lands everything" {
  var ledger = with_cargo([:solano, :tamoa])
  ledger.work(call_at(:meilun, [(:solano, :solano), (:tamoa, :tamoa)]), 5, 0, refit_to: 10)
  ledger.retire(0, :tamoa, 50)
  expect ledger.booked_at(:tamoa) == 1 and ledger.empties_at(:tamoa) == 85
  expect ledger.containers.count(box => box.status == :unpacking(:tamoa, 122)) == 1
}

fn meter_at(take ledger: Ledger, port: Port) -> Meter { ledger.read_meters()[Int(port)] }

test "an empty that changes ships within an hour is landed and lifted, but not one that stays" {
  var ledger = with_cargo([])
  ledger.launch(1, 10)
  ledger.work(call_at(:solano), 7, 0, refit_to: 10)
  ledger.work(call_at(:tamoa), 4, 50, refit_to: 10)
  ledger.work(Call { ..call_at(:tamoa), ship: 1 }, 3, 50, refit_to: 10)
  expect meter_at(ledger, :solano) == Meter { unpacked: 80, lifted: 7 }
  expect meter_at(ledger, :tamoa) == Meter { unpacked: 80, landed: 3, lifted: 3 }
}

test "an empty is landed when it makes room for cargo, or its ship is withdrawn" {
  var ledger = with_cargo(List.filled(4, Port.solano))
  ledger.work(call_at(:tamoa), 10, 0, refit_to: 10)
  ledger.work(call_at(:meilun, [(:solano, :solano)]), 10, 50, refit_to: 10)
  ledger.retire(0, :kaishan, 100)
  expect meter_at(ledger, :meilun).landed == 4 and meter_at(ledger, :meilun).lifted == 0
  expect meter_at(ledger, :kaishan) == Meter { unpacked: 80, landed: 6 }
}

test "a box's source is where it was unpacked, canceled or began, whatever ships it has taken" {
  var ledger = with_cargo([:solano, :norhaven])
  ledger.work(call_at(:meilun, [(:solano, :solano), (:norhaven, :tamoa)]), 0, 0, refit_to: 10)
  ledger.work(call_at(:tamoa), 0, 50, refit_to: 10)
  ledger.cancel(:tamoa, :norhaven)
  ledger.work(call_at(:tamoa), 1, 50, refit_to: 10)
  ledger.work(call_at(:solano), 1, 100, refit_to: 10)
  ledger.unpack(172)
  ledger.work(call_at(:solano), 2, 172, refit_to: 10)
  ledger.work(call_at(:orissay), 0, 200, refit_to: 10)
  ledger.work(call_at(:orissay), 3, 250, refit_to: 10)
  ledger.work(call_at(:kaishan), 0, 300, refit_to: 10)
  ledger.take_orders(:kaishan, List.filled(4, Port.solano))
  while ledger.fill(:kaishan, 300) {}
  expect meter_at(ledger, :tamoa) == Meter { unpacked: 80, canceled: 1, lifted: 1 }
  expect meter_at(ledger, :kaishan)
    == Meter { unpacked: 80, landed: 3, filled: 4, sources: [0, 0, 1, 0, 1, 1, 0, 0, 1] }
}
