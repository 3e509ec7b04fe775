import ./service { Progress, Stop }

// With their time in port, the two legs take 100 and 200 hours.
fn shuttle() -> Service {
  Service {
    stops: [Stop { port: :meilun, sailing_hours: 64 }, Stop { port: :solano, sailing_hours: 164 }],
    class: :liner,
  }
}

fn arrivals(fleet: Fleet, from: Int, until: Int) -> List<(Int, Port, Int)> {
  fleet.visits(from, until).map(visit => (visit.hour, visit.port, Int(visit.ship.id)))
}

test "ships are evenly spaced, and keep to their timetable" {
  var fleet = Fleet()
  expect fleet.open(shuttle(), 2, 9) == :albatross
  expect arrivals(fleet, 10, 410) == [
    (10, :meilun, 0), (110, :solano, 0), (160, :meilun, 1), (260, :solano, 1), (310, :meilun, 0),
  ]

  opened = fleet.services[:albatross]
  expect opened.progress(opened.ships[0], 415) == Progress { stop: 1, hours: 5 }
  expect opened.ships_for_weekly_calls() == 2
}

test "a ship that's added goes into the longest wait" {
  var fleet = Fleet()
  line = fleet.open(shuttle(), 1, 9)
  for _ in 0..3 { _ = fleet.add_ship(line, 50) }
  expect fleet.services[line].ships.map(ship => ship.start) == [10, 160, 85, 235]
}

test "the fleet runs out of ships, or of names" {
  var fleet = Fleet()
  line = fleet.open(shuttle(), 99, 0)
  expect fleet.add_ship(line, 0) is none
  expect fleet.services[line].ships.size == 24
  expect fleet.open(shuttle(), 1, 0) fails Refusal.no_ships

  fleet = Fleet()
  for _ in Line.all { _ = fleet.open(shuttle(), 1, 0) }
  expect fleet.open(shuttle(), 1, 0) fails Refusal.no_names
}

test "a service that's closed lasts until its last ship is laid up" {
  var fleet = Fleet()
  line = fleet.open(shuttle(), 2, 0)
  expect fleet.services[line].is_running()
  fleet.close(line)
  expect fleet.services[line].working_ships().is_empty() and not fleet.services[line].is_running()
  fleet.lay_up(line, 0)
  expect fleet.services.has(line) and fleet.idle_ships().size == 23
  fleet.lay_up(line, 1)
  expect not fleet.services.has(line)
}

test "adding a ship undoes a withdrawal" {
  var fleet = Fleet()
  line = fleet.open(shuttle(), 2, 0)
  fleet.withdraw_ship(line)
  expect fleet.services[line].working_ships().size == 1
  expect fleet.add_ship(line, 0) is none
  expect fleet.services[line].working_ships().size == 2 and fleet.idle_ships().size == 22
}

test "switching size changes no timetable and no other service, and switching back undoes it" {
  var fleet = Fleet()
  for _ in 0..2 { _ = fleet.open(shuttle(), 2, 0) }
  before = copy fleet
  fleet.switch_class(:petrel)
  expect fleet.services.values().map(service => service.class.slots) == [24, 12]
  expect fleet.visits(0, 1000) == before.visits(0, 1000)
  fleet.switch_class(:petrel)
  fleet.switch_class(:skua)
  expect fleet == before
}

test "a service that takes an earlier one's name has a serial of its own" {
  var fleet = Fleet()
  line = fleet.open(shuttle(), 1, 0)
  first = copy fleet.services[line].serial
  fleet.lay_up(line, 0)
  expect fleet.open(shuttle(), 1, 0) == line and fleet.services[line].serial != first
}
