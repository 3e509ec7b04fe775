// The whole trade, an hour at a time: ports fill containers, ships call, and importers unpack.
import ./calendar { Season, day_hours, week_hours, year_weeks }
import ./census { Census }
import ./containers { ShipId }
import ./fleet { Fleet, Line, Visit }
import ./forecast { Margin }
import ./ledger { Ledger }
import ./planner { Plan }
import ./ports { Port }
import ./routes { Routes, is_nearer }
import ./service { Service }
import ./tally { Tally }
import ./trade { Trade }
import ./week { Itinerary, Sailing, Week }

// `hour` is the next one to be played. `this_week` has what has happened in it so far, and
// `past_weeks` has the same for up to a year of finished weeks, with the latest last. A plan is
// made every week, but ships only follow it while `is_planning`.
pub type Shipping {
  pub trade: Trade = Trade(),
  pub readonly fleet: Fleet = Fleet(),
  pub is_planning: Bool = true,
  pub margin: Margin = 0,
  pub readonly ledger: Ledger,
  pub readonly plan: Plan = Plan {},
  pub readonly hour: Int = 0,
  pub readonly this_week: Week,
  pub readonly past_weeks: List<Week> = [],
  pub readonly censuses: List<Census> = [],
}

pub fn Shipping.new(homes: [Port] = Port.all) -> Shipping {
  claim every port: Port {
    result.this_week.meters[Int(port)].net()
      == result.ledger.containers.count(box => box.status == :empty(port))
  }

  var ledger = Ledger(homes: homes)
  meters = ledger.read_meters()
  Shipping { ledger, this_week: Week { meters } }
}

pub fn Shipping.week(self) -> Int { @hour / week_hours }

pub fn Shipping.season(self) -> Season { calendar.season_of(@week()) }

// ## Changing the services
//
// A service has the size that's been chosen, and the ledger has the size that each ship is. A ship
// is launched at the chosen size as it joins, and after that only changes when it calls.

// The first of its ships arrives just after `hour`.
pub fn Shipping.open(edit self, take service: Service, wanted: Size, hour: Int) -> Line {
  claim resizes_no_ship(old @ledger, @ledger)

  line = @fleet.open(service, wanted, hour)
  opened = @fleet.services[line]
  for ship in opened.ships { @ledger.launch(ship.id, opened.class.slots) }
  line
}

pub fn Shipping.add_ship(edit self, line: Line) {
  claim resizes_no_ship(old @ledger, @ledger)

  ship = @fleet.add_ship(line, @hour) else return
  @ledger.launch(ship, @fleet.services[line].class.slots)
}

// Only a ship that was laid up has been given slots.
spec fn resizes_no_ship(before: Ledger, after: Ledger) -> Bool {
  every ship: ShipId {
    before.slots[ship] == 0 or after.slots[ship] == before.slots[ship]
  }
}

pub fn Shipping.withdraw_ship(edit self, line: Line) { @fleet.withdraw_ship(line) }

pub fn Shipping.switch_class(edit self, line: Line) { @fleet.switch_class(line) }

pub fn Shipping.close(edit self, line: Line) { @fleet.close(line) }

// ## Playing an hour

pub fn Shipping.play_hour(edit self) {
  if @hour % week_hours == 0 { @begin_week() }
  if @hour % day_hours == 0 { @take_census() }
  @ledger.unpack(@hour)
  for visit in @fleet.visits(@hour, @hour + 1) { @receive(visit) }
  for port in Port.all { @fill_due_orders(port) }
  @this_week.hours_aboard += @ledger.containers.count(box => box.status is :returning(_))
  @hour += 1
  if @hour % week_hours == 0 { @end_week() }
}

fn Shipping.begin_week(edit self) {
  routes = Routes(@fleet)

  // Cargo whose service has closed would otherwise hold on to its containers for ever. It goes from
  // every quay before any exporter counts what it has waiting.
  for port in Port.all {
    for to in Port.all {
      if not routes.links(port, to) { @ledger.cancel(port, to) }
    }
  }

  for port in Port.all {
    wanted = @trade.customers(port, @week(), @season())
    accepted = @acceptable(port, wanted, routes)
    no_route = wanted.count(to => not routes.links(port, to))
    @this_week.tallies[Int(port)] = Tally {
      no_route,
      backlog: wanted.size - accepted.size - no_route,
    }

    @ledger.take_orders(port, accepted)
  }

  @plan = planner.plan(forecast.look_ahead(self, routes))
}

fn Shipping.acceptable(self, port: Port, wanted: [Port], routes: Routes) -> List<Port> {
  // A customer's orders are all accepted, unless no service leads there, or three weeks of its
  // boxes and six more are waiting. Then they're all refused.
  claim every customer: Port {
    orders = wanted.count(to => to == customer)
    waiting = @ledger.containers.count(
      box => box.origin == port and box.status is :booked(_, to, _) and to == customer
    )
    is_refused = not routes.links(port, customer) or waiting >= 3 * orders + 6
    result.count(to => to == customer) == if is_refused { 0 } else { orders }
  }

  wanted.filter(
    to => routes.links(port, to)
      and not is_backed_up(@backlog(port, to), wanted.count(other => other == to))
  )
}

// An exporter refuses a customer's orders while too many of its boxes for them wait on quays. A
// week or two of waiting is usual, where ships are few or cargo has to change.
fn is_backed_up(waiting: Size, weekly_orders: Size) -> Bool { waiting >= 3 * weekly_orders + 6 }

fn Shipping.backlog(self, exporter: Port, customer: Port) -> Size {
  @ledger.containers.count(
    box => box.origin == exporter and box.status is :booked(_, to, _) and to == customer
  )
}

spec fn is_full_of_cargo(ledger: Ledger, ship: ShipId) -> Bool {
  ledger.containers.count(box => box.status is :laden(on, _, _) and on == ship)
    == ledger.slots[ship]
}

spec fn cargo_going_further(ledger: Ledger, visit: Visit) -> Int {
  ledger.containers.count(box => box.status is :laden(on, _, _) and on == visit.ship.id)
    - ledger.containers.count(
      box => box.status is :laden(on, off_at, _) and on == visit.ship.id and off_at == visit.port
    )
}

spec fn tells_of(sailing: Sailing, ledger: Ledger, ship: ShipId) -> Bool {
  sailing.full == ledger.containers.count(box => box.status is :laden(on, _, _) and on == ship)
    and sailing.empty == ledger.containers.count(box => box.status == :returning(ship))
    and sailing.full + sailing.empty + sailing.spare == ledger.slots[ship]
}

fn Shipping.receive(edit self, visit: Visit) {
  require @fleet.services.has(visit.line)

  // Once a box has waited a week on a quay, no working ship that would bring it nearer sails
  // without it, unless all of its slots hold cargo.
  spec ahead = (old @fleet).services[visit.line].onward(visit.stop)
  claim visit.ship.is_retiring
    or is_full_of_cargo(@ledger, visit.ship.id)
    or every box in @ledger.containers {
      if box.status is :booked(at, to, since) and at == visit.port and @hour - since >= 168 {
        not ahead.any(stop => is_nearer(Routes(@fleet), stop.0, at, to))
      }
    }

  // The call is written down as one sailing, with what's really aboard, unless it's the ship's
  // last.
  spec earlier = old @this_week.sailings
  claim if visit.ship.is_retiring {
    @this_week.sailings == earlier
  } else {
    @this_week.sailings.last() is some(sailing)
      and @this_week.sailings == earlier + [sailing]
      and sailing.leg == visit.stop
      and sailing.itinerary.serial == (old @fleet).services[visit.line].serial
      and tells_of(sailing, @ledger, visit.ship.id)
  }

  // A working ship sails at the size that's been chosen, unless too much cargo stays aboard. It
  // then has just that cargo's slots. No other ship's size changes, and nor does any timetable.
  spec chosen = (old @fleet).services[visit.line].class.slots
  spec staying = cargo_going_further(old @ledger, visit)
  claim visit.ship.is_retiring or @ledger.slots[visit.ship.id] == max(chosen, staying)
  claim every other: ShipId {
    other == visit.ship.id or @ledger.slots[other] == (old @ledger).slots[other]
  }

  claim visit.ship.is_retiring or identical(@fleet, old @fleet)

  // A ship that's larger than its row says carries only cargo that it came in with. So it gains no
  // trade by its size, and takes on nothing that would keep it large.
  claim @ledger.slots[visit.ship.id] <= chosen or every box in @ledger.containers {
    box.status != :returning(visit.ship.id)
      and if box.status is :laden(on, _, _) and on == visit.ship.id {
        (old @ledger).containers.has(box)
      }
  }

  ship = visit.ship.id
  if visit.ship.is_retiring {
    @ledger.retire(ship, visit.port, @hour)
    @fleet.lay_up(visit.line, ship)
    return
  }

  planned = if @is_planning { @plan.load(ship, @hour) } else { 0 }
  overdue = @ledger.containers.filter_map(box => box.status.overdue_for(visit.port, @hour))
  call = Routes(@fleet).call_for(@fleet, visit, overdue)
  @ledger.work(call, planned, @hour, refit_to: @fleet.services[visit.line].class.slots)
  prove is_full_of_cargo(@ledger, ship) or every box in @ledger.containers {
    if box.status is :booked(at, to, _) and at == visit.port { not call.drop_offs.has(to) }
  }

  @this_week.sailings.push(@sailing_from(visit))
}

// The ship has just been loaded.
fn Shipping.sailing_from(self, visit: Visit) -> Sailing {
  ship = visit.ship.id
  empty = @ledger.empties_on(ship)
  Sailing {
    itinerary: Itinerary(visit.line, @fleet.services[visit.line]),
    leg: visit.stop,
    full: @ledger.cargo_on(ship),
    empty,
    spare: @ledger.spare_slots(ship) - empty,
  }
}

// A port spreads its orders over the week, and catches up when boxes come after a shortage.
fn Shipping.fill_due_orders(edit self, port: Port) {
  edit tally = @this_week.tallies[Int(port)]
  accepted = tally.filled + @ledger.needs(port)
  due = (accepted * (@hour % week_hours + 1)).ceil_div(week_hours)
  while tally.filled < due and @ledger.fill(port, @hour) { tally.filled += 1 }
}

fn Shipping.end_week(edit self) {
  // The reading that ends one week and begins the next has the empties that each port really has.
  claim every port: Port {
    @this_week.meters[Int(port)].net()
      == @ledger.containers.count(box => box.status == :empty(port))
  }

  claim @past_weeks.last()?.meters == old @this_week.meters

  for port in Port.all { @this_week.tallies[Int(port)].no_box = @ledger.needs(port) }
  meters = @ledger.read_meters()
  @past_weeks.push(replace(edit @this_week, Week { meters }))
  if @past_weeks.size > year_weeks { _ = @past_weeks.remove(0) }
}

fn Shipping.take_census(edit self) {
  @censuses.push(Census(@ledger.containers))
  if @censuses.size > 7 * year_weeks { _ = @censuses.remove(0) }
}
