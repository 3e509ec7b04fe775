import ./fleet { Line }
import ./helpers { loop_of }

fn fleet_of(services: [Service]) -> Fleet {
  var fleet = Fleet()
  for service in services { _ = fleet.open(service, 1, 0) }
  fleet
}

fn first_drop_off(fleet: Fleet, line: Line, to: Port, overdue: [Port] = []) -> Port? {
  visit = try fleet.visits(1, 2).first_where(visit => visit.line == line)
  Routes(fleet).call_for(fleet, visit, overdue).drop_offs.get(to)
}

test "cargo changes ships where two services meet" {
  fleet = fleet_of([loop_of([:meilun, :kaishan, :tamoa]), loop_of([:tamoa, :solano])])
  expect Routes(fleet).hours(:meilun, :solano) == 2 * 120 + 3 * 168
  expect first_drop_off(fleet, :albatross, :solano) == :tamoa
  expect first_drop_off(fleet, :petrel, :solano) == :solano
  expect first_drop_off(fleet, :petrel, :meilun) is none
  expect first_drop_off(fleet, :albatross, :norhaven) is none
}

test "a slightly slower service shares the cargo, and a much slower one gets none" {
  ports = [Port.meilun, Port.solano]
  fleet = fleet_of([loop_of(ports, 100), loop_of(ports, 200), loop_of(ports, 400)])
  expect first_drop_off(fleet, :petrel, :solano) == :solano
  expect first_drop_off(fleet, :tern, :solano) is none
}

test "a much slower service gets a customer's cargo once that's overdue, but no other's" {
  fleet =
    fleet_of([loop_of([:meilun, :tamoa, :solano], 900), loop_of([:meilun, :solano, :tamoa], 9)])
  expect first_drop_off(fleet, :albatross, :tamoa, overdue: [:tamoa]) == :tamoa
  expect first_drop_off(fleet, :albatross, :tamoa, overdue: [:solano]) is none
}

test "overdue cargo gets off where its journey is shortest, and stays aboard if that's a tie" {
  // From Tamoa, changing ships takes 120 + 36 + 12 hours, and staying aboard takes 36 + `sailing`.
  for (sailing, off_at) in [(132, Port.solano), (133, Port.tamoa)] {
    slow = loop_of([:meilun, :tamoa, :solano], sailing)
    fleet = fleet_of([slow, loop_of([:tamoa, :solano], 12), loop_of([:meilun, :solano], 20)])
    expect first_drop_off(fleet, :albatross, :solano) is none
    expect first_drop_off(fleet, :albatross, :solano, overdue: [:solano]) == off_at
  }
}

test "a service that's closing links nothing" {
  var fleet = fleet_of([loop_of([:meilun, :solano])])
  expect Routes(fleet).links(:solano, :meilun)
  fleet.close(:albatross)
  expect not Routes(fleet).links(:solano, :meilun)
}
