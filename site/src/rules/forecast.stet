// What the planner expects of the coming weeks: where empties will turn up, where they'll be
// wanted, and how many slots the cargo will leave spare. It assumes that this week's trade goes on,
// so a new season, or a hand on a port's trade, takes it by surprise.
import ./calendar { week_hours }
import ./containers { Call, ShipId, Status }
import ./fleet { Fleet }
import ./outlook { Event, Happening, Horizon, Outlook, WeeksAhead, fewest_weeks, most_weeks }
import ./ports { Port }
import ./routes { Routes }
import ./shipping { Shipping }

// To guard against surprises, the planner can provide for this percent more orders than it expects.
pub type Margin = Int where 0 <= it <= 100

// An order that a port is expected to fill in this hour.
data Order { hour: Int, port: Port, to: Port }

// As in the ledger, `cargo` is in the order that it was last handled, so the oldest sails first.
type Forecast {
  weeks: Horizon,
  events: List<Event> = [],
  cargo: List<Status> = [],
  orders: List<Order> = [],
}

// Call this at the start of a week, once the ports have taken their orders.
pub fn look_ahead(shipping: Shipping, routes: Routes) -> Outlook {
  var forecast = Forecast { weeks: horizon(shipping.fleet) }
  forecast.add_stock(shipping)
  forecast.add_orders(shipping, routes)
  forecast.orders.sort_by(order => order.hour)
  forecast.add_calls(shipping, routes)
  events = forecast.events.sorted_by(event => (event.hour, turn_in_hour(event.what)))
  Outlook { weeks: forecast.weeks, events }
}

// A box may have to go right round a loop, so the planner looks two weeks past the longest.
fn horizon(fleet: Fleet) -> Horizon {
  longest = fleet.services
      .filter((_, service) => service.is_running())
      .map((_, service) => service.round_trip())
      .max()
    else 0
  (longest.ceil_div(week_hours) + 2).clamp(fewest_weeks, most_weeks)
}

// A box that's unpacked in some hour can leave in the same one, and one that's landed can be
// filled.
table turn_in_hour(what: Happening) -> Int {
  :supply(_)     => 0
  :demand(_, _)  => 1
  :call(_, _, _) => 2
  :deadline      => 3
}

// The boxes that a port needs this week aren't offered to the planner at all.
fn Forecast.add_stock(edit self, shipping: Shipping) {
  hour = shipping.hour
  for port in Port.all {
    @events.push(Event { hour, port, what: :supply(shipping.ledger.spare_at(port)) })
    @add_demand(port, shipping.ledger.shortage_at(port), 0, hour)
  }

  for box in shipping.ledger.containers { @follow(box.status) }
}

fn Forecast.follow(edit self, status: Status) {
  match status {
    :booked(_, _, _) | :laden(_, _, _) => @cargo.push(status)
    :unpacking(port, until) => @events.push(Event { hour: until, port, what: :supply(1) })
    :empty(_) | :returning(_) => {}
  }
}

fn Forecast.add_orders(edit self, shipping: Shipping, routes: Routes) {
  for port in Port.all {
    @spread_orders(port, shipping.ledger.orders[Int(port)], shipping.hour)
    for week in 1..=@weeks {
      hour = shipping.hour + week * week_hours
      customers = shipping.trade.customers(port, shipping.week() + week, shipping.season())
        .filter(to => routes.links(port, to))
      boxes = (customers.size * (100 + shipping.margin)).ceil_div(100)
      @add_demand(port, boxes, week, hour)
      @spread_orders(port, customers, hour)
    }
  }
}

fn Forecast.add_demand(edit self, port: Port, boxes: Size, week: WeeksAhead, week_start: Int) {
  @events.push(Event { hour: week_start, port, what: :demand(boxes, week) })
  @events.push(Event { hour: week_start + week_hours - 1, port, what: :deadline })
}

// A port fills its orders from the last to the first, evenly through the week.
fn Forecast.spread_orders(edit self, port: Port, customers: [Port], week_start: Int) {
  for place, to in customers.reversed() {
    @orders.push(Order { hour: week_start + place * week_hours / customers.size, port, to })
  }
}

fn Forecast.add_calls(edit self, shipping: Shipping, routes: Routes) {
  fleet = shipping.fleet
  var seen = Set<ShipId>()
  for visit in fleet.visits(shipping.hour, shipping.hour + @weeks * week_hours) {
    ship = visit.ship.id
    aboard = if seen.has(ship) { 0 } else { shipping.ledger.empties_on(ship) }
    seen.add(ship)

    @fill_before(visit.hour)
    overdue = @cargo.filter_map(status => status.overdue_for(visit.port, visit.hour))
    call = routes.call_for(fleet, visit, overdue)
    @discharge(call, visit.hour, visit.ship.is_retiring)

    // As in the ledger, a ship that can't yet shrink has just the slots of the cargo that stays.
    wanted = if visit.ship.is_retiring { 0 } else { fleet.services[visit.line].class.slots }
    spare_slots = @load(call, max(wanted, @cargo_on(ship)))
    @events.push(Event {
      hour: visit.hour,
      port: visit.port,
      what: :call(ship, aboard, spare_slots),
    })
  }
}

// A box is filled after its hour's calls, so it just misses them.
fn Forecast.fill_before(edit self, hour: Int) {
  due = @orders.partition_point(order => order.hour < hour)
  for order in @orders[..due] { @cargo.push(:booked(order.port, order.to, order.hour)) }
  @orders.remove_range(0, due)
}

fn Forecast.discharge(edit self, call: Call, hour: Int, is_last_call: Bool) {
  landed = @cargo.filter(status => gets_off(status, call, is_last_call))
  @cargo.retain(status => not gets_off(status, call, is_last_call))
  for status in landed { @follow(status.landed_at(call.port, hour)) }
}

fn gets_off(status: Status, call: Call, is_last_call: Bool) -> Bool {
  if is_last_call { status.is_cargo_on(call.ship) } else { status.is_due_off(call) }
}

fn Forecast.cargo_on(self, ship: ShipId) -> Size {
  @cargo.count(status => status.is_cargo_on(ship))
}

// Returns how many slots are left.
fn Forecast.load(edit self, call: Call, slots: Size) -> Size {
  spare = slots - @cargo_on(call.ship)
  var loaded = List<Status>(), others = List<Status>()
  for status in @cargo {
    if loaded.size < spare and status.is_booked_for(call) {
      loaded.push(status.loaded_for(call))
    } else {
      others.push(status)
    }
  }

  @cargo = others + loaded
  spare - loaded.size
}
