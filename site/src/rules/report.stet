// The figures that the page shows.
import ./calendar { Season, day_hours, week_hours }
import ./census { Census }
import ./fleet { Line }
import ./forecast { Margin }
import ./ports { Exports, Port }
import ./routes { Routes }
import ./service { Class, Service }
import ./shipping { Shipping }
import ./tally { Tally }

pub data PortReport {
  key port: Port,
  exports: Exports,
  empties: Size,
  shortage: Size,
  is_served: Bool,
}

pub data ServiceReport {
  key line: Line,
  ports: List<Port>,
  ships: Size,
  class: Class,
  weekly_slots: Size,
  days: Size,
  can_grow: Bool,
}

// `recent` covers the last four whole weeks. `census` is for this hour, as the ports' figures are,
// and `censuses` has one for the start of each day.
pub data Report {
  hour: Int,
  season: Season,
  ports: List<PortReport>,
  services: List<ServiceReport>,
  idle_ships: Size,
  recent: Tally,
  census: Census,
  censuses: List<Census>,
  is_planning: Bool,
  margin: Margin,
  lifts: List<(Port, Int)>,
  plan_weeks: Int,
  plan_dollars: Int,
}

pub fn Report.new(shipping: Shipping) -> Report {
  routes = Routes(shipping.fleet)
  idle_ships = shipping.fleet.idle_ships().size
  Report {
    hour: shipping.hour,
    season: shipping.season(),
    ports: Port.all.map(port => on_port(port, shipping, routes)),
    services: shipping.fleet.services.map((line, service) => on_service(line, service, idle_ships)),
    idle_ships,
    recent: tally.total(Port.all.map(port => recent_at(port, shipping))),
    census: Census(shipping.ledger.containers),
    censuses: shipping.censuses,
    is_planning: shipping.is_planning,
    margin: shipping.margin,
    lifts: shipping.plan.lifts.map((port, boxes) => (port, boxes)).sorted_by(lift => -lift.1),
    plan_weeks: shipping.plan.weeks,
    plan_dollars: shipping.plan.dollars,
  }
}

fn recent_at(port: Port, shipping: Shipping) -> Tally {
  weeks = shipping.past_weeks
  tally.total(weeks[max(weeks.size - 4, 0)..].map(week => week.tallies[Int(port)]))
}

fn on_port(port: Port, shipping: Shipping, routes: Routes) -> PortReport {
  PortReport {
    port,
    exports: shipping.trade.exports(port),
    empties: shipping.ledger.empties_at(port),
    shortage: shipping.ledger.shortage_at(port),
    is_served: Port.all.any(other => other != port and routes.links(port, other)),
  }
}

fn on_service(line: Line, service: Service, idle_ships: Size) -> ServiceReport {
  ships = service.working_ships().size
  ServiceReport {
    line,
    ports: service.stops.map(stop => stop.port),
    ships,
    class: service.class,
    weekly_slots: ships * service.class.slots * week_hours / service.round_trip(),
    days: service.round_trip().ceil_div(day_hours),
    can_grow: idle_ships > 0 or ships < service.ships.size,
  }
}

pub fn ServiceReport.describe(self) -> Text {
  "{@ports.map(port => port.title).join(" → ")}: {@days} days round, {@weekly_slots} slots a week"
}
