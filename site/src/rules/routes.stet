// Which ships cargo takes, and where it changes from one to another.
import ./containers { Call }
import ./fleet { Fleet, Visit }
import ./ports { Port, port_count }
import ./service { Service }

// Cargo counts on waiting this long for each ship, so it prefers to stay on one.
const boarding_hours = 120

// The hours that the quickest journey takes, for each pair of ports that has one.
pub type Routes { quickest: List<Int?> } where quickest.size == port_count * port_count

pub fn Routes.new(fleet: Fleet) -> Routes {
  var routes = Routes { quickest: List.filled(port_count * port_count, none) }
  for port in Port.all { routes.offer(port, port, 0) }
  for _, service in fleet.services {
    if not service.working_ships().is_empty() { routes.offer_rides(service) }
  }

  // This is the Floyd-Warshall algorithm.
  for hub in Port.all {
    for from in Port.all {
      there = routes.hours(from, hub) else continue
      for to in Port.all {
        if routes.hours(hub, to) is some(onward) { routes.offer(from, to, there + onward) }
      }
    }
  }

  routes
}

pub fn Routes.hours(self, from: Port, to: Port) -> Int? {
  @quickest[Int(from) * port_count + Int(to)]
}

pub fn Routes.links(self, from: Port, to: Port) -> Bool { @hours(from, to) is not none }

fn Routes.offer(edit self, from: Port, to: Port, hours: Int) {
  @quickest[Int(from) * port_count + Int(to)] = min(hours, @hours(from, to) else hours)
}

fn Routes.offer_rides(edit self, service: Service) {
  for index, stop in service.stops {
    for (port, hours) in service.onward(index) { @offer(stop.port, port, boarding_hours + hours) }
  }
}

// Works out which cargo is booked on the ship that's making this visit. `overdue` has the customers
// for whom some box has waited a week on this quay.
pub fn Routes.call_for(self, fleet: Fleet, visit: Visit, overdue: [Port]) -> Call {
  onward = fleet.services[visit.line].onward(visit.stop)
  var drop_offs = Map<Port, Port>()
  for to in Port.all {
    if @drop_off(visit.port, to, onward, overdue.has(to)) is some(port) { drop_offs[to] = port }
  }

  Call { ship: visit.ship.id, port: visit.port, drop_offs }
}

// Cargo takes any ship that makes its journey at most half as long again as the quickest, so rival
// services share it, and once it's overdue it takes one however slow. It always gets off nearer to
// its importer, so it can't go round in circles.
fn Routes.drop_off(self, from: Port, to: Port, onward: [(Port, Int)], is_overdue: Bool) -> Port? {
  quickest = try @hours(from, to)
  var best: Port? = none, limit = if is_overdue { Int.max_value() } else { quickest * 3 / 2 }
  for (port, ride) in onward {
    rest = @hours(port, to) else continue
    journey = boarding_hours + ride + rest
    if rest < quickest and journey <= limit { (best, limit) = (port, journey) }
  }

  best
}
