// Which ships cargo takes, and where it changes from one to another.
import ./containers { Call }
import ./fleet { Fleet, Visit }
import ./ports { Port, port_count }
import ./service { Service }

// Cargo counts on waiting this long for each ship, so it prefers to stay on one.
const boarding_hours = 120

// The hours that the quickest journey takes, for each pair of ports that has one.
pub type Routes { quickest: List<Int?> } where quickest.size == port_count * port_count

pub fn Routes.new(fleet: Fleet) -> Routes {
  var routes = Routes { quickest: List.filled(port_count * port_count, none) }
  for port in Port.all { routes.offer(port, port, 0) }
  for _, service in fleet.services {
    if service.is_running() { routes.offer_rides(service) }
  }

  // This is the Floyd-Warshall algorithm.
  for hub in Port.all {
    for from in Port.all {
      there = routes.hours(from, hub) else continue
      for to in Port.all {
        if routes.hours(hub, to) is some(onward) { routes.offer(from, to, there + onward) }
      }
    }
  }

  routes
}

pub fn Routes.hours(self, from: Port, to: Port) -> Int? {
  @quickest[Int(from) * port_count + Int(to)]
}

pub fn Routes.links(self, from: Port, to: Port) -> Bool { @hours(from, to) is not none }

fn Routes.offer(edit self, from: Port, to: Port, hours: Int) {
  @quickest[Int(from) * port_count + Int(to)] = min(hours, @hours(from, to) else hours)
}

fn Routes.offer_rides(edit self, service: Service) {
  for index, stop in service.stops {
    for (port, hours) in service.onward(index) { @offer(stop.port, port, boarding_hours + hours) }
  }
}

// Whether the quickest journey to a customer is shorter from `port` than from `here`.
pub spec fn is_nearer(routes: Routes, port: Port, here: Port, to: Port) -> Bool {
  routes.hours(port, to) is some(rest) and routes.hours(here, to) is some(whole) and rest < whole
}

// Works out which cargo is booked on the ship that's making this visit. `overdue` has the customers
// for whom some box has waited a week on this quay.
pub fn Routes.call_for(self, fleet: Fleet, visit: Visit, overdue: [Port]) -> Call {
  spec ahead = fleet.services[visit.line].onward(visit.stop)
  claim result.ship == visit.ship.id and result.port == visit.port

  // Each ride ends nearer to the customer, so cargo can't go round in circles.
  claim every to, off_at in result.drop_offs {
    is_nearer(self, off_at, visit.port, to) and ahead.any(stop => stop.0 == off_at)
  }

  // Overdue cargo is booked on any ship that would bring it nearer.
  claim every to in overdue {
    result.drop_offs.has(to) == ahead.any(stop => is_nearer(self, stop.0, visit.port, to))
  }

  onward = fleet.services[visit.line].onward(visit.stop)
  var drop_offs = Map<Port, Port>()
  for index, to in Port.all {
    invariant every done in overdue {
      Int(done) >= index
        or drop_offs.has(done)
        or not onward.any(stop => is_nearer(self, stop.0, visit.port, done))
    }

    if @drop_off(visit.port, to, onward, overdue.has(to)) is some(port) { drop_offs[to] = port }
  }

  Call { ship: visit.ship.id, port: visit.port, drop_offs }
}

// Cargo takes any ship that makes its journey at most half as long again as the quickest, so rival
// services share it, and once it's overdue it takes one however slow. It always gets off nearer to
// its importer, so it can't go round in circles.
fn Routes.drop_off(self, from: Port, to: Port, onward: [(Port, Int)], is_overdue: Bool) -> Port? {
  claim if result is some(off_at) {
    is_nearer(self, off_at, from, to) and onward.any(stop => stop.0 == off_at)
  }

  claim if is_overdue and result is none {
    not onward.any(stop => is_nearer(self, stop.0, from, to))
  }

  quickest = try @hours(from, to)
  var best: Port? = none, limit = if is_overdue { Int.max_value() } else { quickest * 3 / 2 }
  for index, (port, ride) in onward {
    invariant if is_overdue and best is none {
      limit == Int.max_value()
        and not onward[..index].any(stop => is_nearer(self, stop.0, from, to))
    }

    rest = @hours(port, to) else continue
    journey = boarding_hours + ride + rest
    if rest < quickest and journey <= limit { (best, limit) = (port, journey) }
  }

  best
}
