// What the planner expects of the coming weeks: where empties will turn up, where they'll be
// wanted, and how many slots the cargo will leave spare. It assumes that this week's trade goes on,
// so a new season, or a hand on a port's trade, takes it by surprise.
import ./calendar { week_hours }
import ./containers { Call, ShipId, Status }
import ./planner { Event, Happening, WeeksAhead, horizon_weeks }
import ./ports { Port }
import ./routes { Routes }
import ./shipping { Shipping }

// To guard against surprises, the planner can provide for this percent more orders than it expects.
pub type Margin = Int where 0 <= it <= 100

// A load of cargo, which may not be in a container until the hour `ready`.
data Parcel { ready: Int, status: Status }

type Forecast { events: List<Event> = [], parcels: List<Parcel> = [] }

// Call this at the start of a week, once the ports have taken their orders.
pub fn events(shipping: Shipping, routes: Routes) -> List<Event> {
  var forecast = Forecast {}
  forecast.add_stock(shipping)
  forecast.add_orders(shipping, routes)
  forecast.parcels.sort_by(parcel => parcel.ready)
  forecast.add_calls(shipping, routes)
  forecast.events.sorted_by(event => (event.hour, turn_in_hour(event.what)))
}

// A box that's unpacked in some hour can leave in the same one, and one that's landed can be
// filled.
table turn_in_hour(what: Happening) -> Int {
  :supply(_)     => 0
  :demand(_, _)  => 1
  :call(_, _, _) => 2
  :deadline      => 3
}

// The boxes that a port needs this week aren't offered to the planner at all.
fn Forecast.add_stock(edit self, shipping: Shipping) {
  hour = shipping.hour
  for port in Port.all {
    @events.push(Event { hour, port, what: :supply(shipping.ledger.spare_at(port)) })
    @add_demand(port, shipping.ledger.shortage_at(port), 0, hour)
  }

  for box in shipping.ledger.containers { @follow(Parcel { ready: hour, status: box.status }) }
}

fn Forecast.follow(edit self, parcel: Parcel) {
  match parcel.status {
    :booked(_, _, _) | :laden(_, _, _) => @parcels.push(parcel)
    :unpacking(port, until) => @events.push(Event { hour: until, port, what: :supply(1) })
    :empty(_) | :returning(_) => {}
  }
}

fn Forecast.add_orders(edit self, shipping: Shipping, routes: Routes) {
  for port in Port.all {
    @add_parcels(port, shipping.ledger.orders[Int(port)], shipping.hour)
    for week in 1..=horizon_weeks {
      hour = shipping.hour + week * week_hours
      customers = shipping.trade.customers(port, shipping.week() + week, shipping.season())
        .filter(to => routes.links(port, to))
      boxes = (customers.size * (100 + shipping.margin)).ceil_div(100)
      @add_demand(port, boxes, week, hour)
      @add_parcels(port, customers, hour)
    }
  }
}

fn Forecast.add_demand(edit self, port: Port, boxes: Size, week: WeeksAhead, week_start: Int) {
  @events.push(Event { hour: week_start, port, what: :demand(boxes, week) })
  @events.push(Event { hour: week_start + week_hours - 1, port, what: :deadline })
}

// A port fills its orders from the last to the first, evenly through the week.
fn Forecast.add_parcels(edit self, port: Port, customers: [Port], week_start: Int) {
  for place, to in customers.reversed() {
    filled = week_start + place * week_hours / customers.size
    @parcels.push(Parcel { ready: filled + 1, status: :booked(port, to, filled) })
  }
}

fn Forecast.add_calls(edit self, shipping: Shipping, routes: Routes) {
  fleet = shipping.fleet
  var seen = Set<ShipId>()
  for visit in fleet.visits(shipping.hour, shipping.hour + horizon_weeks * week_hours) {
    ship = visit.ship.id
    aboard = if seen.has(ship) { 0 } else { shipping.ledger.empties_on(ship) }
    seen.add(ship)

    overdue = @parcels.filter_map(parcel => parcel.status.overdue_for(visit.port, visit.hour))
    call = routes.call_for(fleet, visit, overdue)
    slots = if visit.ship.is_retiring { 0 } else { fleet.services[visit.line].class.slots }
    @discharge(call, visit.hour, visit.ship.is_retiring)
    spare_slots = @load(call, visit.hour, slots)
    @events.push(Event {
      hour: visit.hour,
      port: visit.port,
      what: :call(ship, aboard, spare_slots),
    })
  }
}

fn Forecast.discharge(edit self, call: Call, hour: Int, is_last_call: Bool) {
  landed = @parcels.filter(parcel => parcel.gets_off(call, is_last_call))
  @parcels.retain(parcel => not parcel.gets_off(call, is_last_call))
  for parcel in landed {
    @follow(Parcel { ready: hour, status: parcel.status.landed_at(call.port, hour) })
  }
}

fn Parcel.gets_off(self, call: Call, is_last_call: Bool) -> Bool {
  if is_last_call { @status.is_cargo_on(call.ship) } else { @status.is_due_off(call) }
}

// Returns how many slots are left.
fn Forecast.load(edit self, call: Call, hour: Int, slots: Size) -> Size {
  var spare = slots - @parcels.count(parcel => parcel.status.is_cargo_on(call.ship))
  for edit parcel in @parcels {
    if spare > 0 and parcel.ready <= hour and parcel.status.is_booked_for(call) {
      parcel.status = parcel.status.loaded_for(call)
      spare -= 1
    }
  }

  spare
}
