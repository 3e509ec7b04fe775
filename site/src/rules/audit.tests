// A second set of books, kept by watching the boxes from one hour to the next. It goes by the rules
// in README.md, and doesn't use the program's routes or tallies to work anything out.
import ./clerk { Clerk }
import ./containers { Container, Status }
import ./fleet { Fleet, Visit }
import ./ports { Port }
import ./service { Service }
import ./shipping { Shipping }
import ./tally { Tally }

// `boxes` is in order of id, and `since` has the hour at which each last moved. `slots` has each
// ship's size, and `hours_amiss` how long it has worked at a size that isn't the
// chosen one. `unfilled` and `tallies` are each port's for this week, and the public fields count
// from the start. The `clerk` checks the logbook.
pub type Audit {
  boxes: List<Container>,
  clerk: Clerk,
  since: List<Int> = List.filled(720, 0),
  slots: List<Int> = List.filled(24, 0),
  hours_amiss: List<Int> = List.filled(24, 0),
  unfilled: List<List<Port>> = List.filled(9, []),
  tallies: List<Tally> = List.filled(9, Tally {}),
  pub readonly delivered: Int = 0,
  pub readonly stranded: Int = 0,
  pub readonly sent_slowly: Int = 0,
  pub readonly resized: Int = 0,
  pub readonly kept_large: Int = 0,
}

pub fn Audit.new(shipping: Shipping) -> Audit {
  require shipping.hour == 0

  boxes = shipping.ledger.containers.sorted_by(box => box.id)
  var audit = Audit { boxes, clerk: Clerk(boxes) }
  audit.size_new_ships(shipping.fleet)
  audit
}

pub fn Audit.cargo_under_way(self) -> Size { @boxes.count(box => customer(box.status) is not none) }

pub fn Audit.play(edit self, edit shipping: Shipping, hours: Int) {
  @size_new_ships(shipping.fleet)
  for hour in shipping.hour..shipping.hour + hours {
    if hour % 168 == 0 { @begin_week(shipping) }
    visits = shipping.fleet.visits(hour, hour + 1)
    @clerk.see_services(shipping.fleet)
    for visit in visits { @size_ship(shipping.fleet, visit) }
    shipping.play_hour()
    expect shipping.ledger.slots.map(slots => Int(slots)) == @slots
    @check_sizes_settle(shipping)
    @clerk.see_ships(shipping, visits, @slots)
    @clerk.see_services(shipping.fleet)
    @check_bookings(shipping, visits, hour)
    @follow_boxes(shipping, visits, hour)
    if hour % 168 == 167 { @end_week(shipping) }
  }
}

// A ship joins at the size that's chosen then. So play, if only for no hours, before it's switched.
fn Audit.size_new_ships(edit self, fleet: Fleet) {
  for _, service in fleet.services {
    for ship in service.ships {
      if @slots[ship.id] == 0 { @slots[ship.id] = service.class.slots }
    }
  }
}

// A ship takes on the chosen size at any call where the cargo that's going further fits in it. At
// any other, it has just that cargo's slots.
fn Audit.size_ship(edit self, fleet: Fleet, visit: Visit) {
  chosen = fleet.services[visit.line].class.slots
  going_further = @boxes.count(
    box => box.status is :laden(on, off_at, _) and on == visit.ship.id and off_at != visit.port
  )

  edit slots = @slots[visit.ship.id]
  if visit.ship.is_retiring {
    slots = 0
  } else if going_further > chosen {
    @kept_large += 1
    slots = going_further
  } else {
    if slots != chosen { @resized += 1 }
    slots = chosen
  }
}

// Within a round trip of a choice that's left standing, every working ship has that size.
fn Audit.check_sizes_settle(edit self, shipping: Shipping) {
  var hours_amiss = List.filled(24, 0)
  for _, service in shipping.fleet.services {
    for ship in service.ships.filter(ship => not ship.is_retiring) {
      if shipping.ledger.slots[ship.id] == service.class.slots { continue }
      hours_amiss[ship.id] = @hours_amiss[ship.id] + 1
      expect hours_amiss[ship.id] < service.round_trip()
    }
  }

  @hours_amiss = hours_amiss
}

fn customer(status: Status) -> Port? {
  match status {
    :booked(_, to, _) | :laden(_, _, to) => to
    else => none
  }
}

// It's none for a box whose ship isn't among the visits.
fn whereabouts(status: Status, visits: [Visit]) -> Port? {
  match status {
    :empty(at) | :booked(at, _, _) | :unpacking(at, _) => at
    :laden(on, _, _) | :returning(on) => visits.first_where(visit => visit.ship.id == on)?.port
  }
}

// Two ports get the same number if working services join them.
fn networks(fleet: Fleet) -> List<Int> {
  var numbers = List.filled_by(9, port => port)
  for _, service in fleet.services {
    if service.ships.all(ship => ship.is_retiring) { continue }
    joined = service.stops.map(stop => numbers[Int(stop.port)])
    numbers = numbers.map(number => if joined.has(number) { joined[0] } else { number })
  }

  numbers
}

fn Audit.begin_week(edit self, shipping: Shipping) {
  network = networks(shipping.fleet)
  for edit box in @boxes {
    if box.status is :booked(at, to, _) and network[Int(at)] != network[Int(to)] {
      box.status = :empty(at)
      @stranded += 1
      @clerk.see_canceled(box.id, at)
    }
  }

  for port in Port.all {
    orders = shipping.trade.customers(port, shipping.week(), shipping.season())
    var accepted = List<Port>(), tally = Tally {}
    for buyer in Port.all {
      weekly = orders.count(to => to == buyer)
      waiting =
        @boxes.count(box => box.origin == port and box.status is :booked(_, to, _) and to == buyer)
      if network[Int(port)] != network[Int(buyer)] {
        tally.no_route += weekly
      } else if waiting >= 3 * weekly + 6 {
        tally.backlog += weekly
      } else {
        accepted.grow_by(weekly, buyer)
      }
    }

    @tallies[Int(port)] = tally
    @unfilled[Int(port)] = accepted
  }
}

// Each port that a ship goes on to from this stop, and the hours to it with 120 for boarding.
fn rides(service: Service, stop: Int) -> List<(Port, Int)> {
  stops = service.stops[stop..] + service.stops[..stop]
  List.filled_by(
    stops.size - 1,
    leg => (stops[leg + 1].port, 120 + stops[..leg + 1].sum(left => 36 + left.sailing_hours)),
  )
}

const no_journey = 1_000_000_000

// The hours of the quickest journey from each port to this customer.
fn hours_to(customer: Port, fleet: Fleet) -> List<Int> {
  var hours = Port.all.map(port => if port == customer { 0 } else { no_journey })
  loop {
    before = copy hours
    for _, service in fleet.services {
      if service.ships.all(ship => ship.is_retiring) { continue }
      for index, stop in service.stops {
        for (port, ride) in rides(service, index) {
          hours[Int(stop.port)] = min(hours[Int(stop.port)], ride + hours[Int(port)])
        }
      }
    }

    if hours == before { return hours }
  }
}

// Where a ship would land a customer's cargo, and whether that's at most half as long again as the
// quickest way.
data Ride { off_at: Port, is_quick: Bool }

// It's none unless the ship would bring the cargo nearer. Of equal journeys, it stays on longest.
fn best_ride(fleet: Fleet, visit: Visit, to: Port) -> Ride? {
  hours = hours_to(to, fleet)
  journeys = rides(fleet.services[visit.line], visit.stop)
    .filter(((port, _)) => hours[Int(port)] < hours[Int(visit.port)])
    .map(((port, ride)) => (port, ride + hours[Int(port)]))
  shortest = try journeys.map(journey => journey.1).min()
  (off_at, _) = try journeys.last_where(journey => journey.1 == shortest)
  Ride { off_at, is_quick: 2 * shortest <= 3 * hours[Int(visit.port)] }
}

fn is_on_quay(status: Status, port: Port, to: Port) -> Bool {
  status is :booked(at, buyer, _) and at == port and buyer == to
}

// This comes before the books are brought up to date, so they show the quays as the ships found
// them.
fn Audit.check_bookings(edit self, shipping: Shipping, visits: [Visit], hour: Int) {
  boxes = shipping.ledger.containers
  for visit in visits.filter(visit => not visit.ship.is_retiring) {
    cargo = boxes.filter(box => box.status is :laden(on, _, _) and on == visit.ship.id)
    is_full = cargo.size == @slots[visit.ship.id]
    is_alone = visits.count(other => other.port == visit.port) == 1
    for to in Port.all {
      waited = @boxes.filter(box => is_on_quay(box.status, visit.port, to))
      overdue = waited.filter(box => hour - @since[box.id] >= 168)
      left = boxes.filter(box => is_on_quay(box.status, visit.port, to) and waited.has(box))
      taken = cargo.filter(box => customer(box.status) == to and box != @boxes[box.id])
      if waited.is_empty() and taken.is_empty() { continue }

      // Each ride ends nearer to the customer, so no cargo goes round in circles.
      ride = best_ride(shipping.fleet, visit, to) else {
        expect taken.is_empty()
        continue
      }

      expect taken.all(box => box.status == :laden(visit.ship.id, ride.off_at, to))
      if not ride.is_quick {
        expect taken.is_empty() or not overdue.is_empty()
        @sent_slowly += taken.size
      }

      // A box that has waited a week is only left by a ship that's full of cargo.
      expect is_full or not left.any(box => overdue.has(box))

      // So are the newer ones, unless another ship has just taken all of the overdue.
      if ride.is_quick or (is_alone and not overdue.is_empty()) {
        expect is_full or left.is_empty()
      }
    }
  }
}

fn Audit.follow_boxes(edit self, shipping: Shipping, visits: [Visit], hour: Int) {
  var lifted_from = Set<Port>()
  for now in shipping.ledger.containers {
    was = @boxes[now.id]
    if now == was { continue }
    here = whereabouts(was.status, visits) else panic("a box has moved at sea")
    expect whereabouts(now.status, visits) == here
    @clerk.see_move(now.id, was.status, now.status, here)
    @boxes[now.id] = now
    @since[now.id] = hour
    if customer(was.status) is some(to) {
      is_delivered = now.status == :unpacking(to, hour + 72)
      expect now.origin == was.origin and (is_delivered or customer(now.status) == to)
      if is_delivered { @delivered += 1 }
    } else if customer(now.status) is some(to) {
      edit orders = @unfilled[Int(now.origin)]
      expect now.status == :booked(now.origin, to, hour) and orders.has(to)
      _ = orders.remove(orders.find(to) else never)
      @tallies[Int(now.origin)].filled += 1
    } else if was.status is :empty(port) | :unpacking(port, _) and now.status is :returning(_) {
      lifted_from.add(port)
    }
  }

  for port in lifted_from { expect @empties_at(port) >= @unfilled[Int(port)].size }
}

fn Audit.empties_at(self, port: Port) -> Size { @boxes.count(box => box.status == :empty(port)) }

fn Audit.end_week(edit self, shipping: Shipping) {
  for port in Port.all {
    lost = @unfilled[Int(port)].size
    expect lost == 0 or @empties_at(port) == 0
    @tallies[Int(port)].no_box = lost
  }

  expect shipping.past_weeks.last()?.tallies == @tallies
  @clerk.end_week(shipping, @tallies)

  // Nothing is forgotten with an importer, or carried right round its loop.
  for box in @boxes {
    age = shipping.hour - @since[box.id]
    if box.status is :unpacking(_, _) { expect age <= 72 }
    if box.status is :laden(on, _, _) {
      expect shipping.fleet.services.any(
        (_, service) => service.ships.any(ship => ship.id == on) and age < service.round_trip()
      )
    }
  }
}
