// What happened in the last few finished weeks.
import fields
import ./fleet { Fleet, Line }
import ./journal { Meter }
import ./ports { Port }
import ./prices { hourly_dollars, lift_dollars }
import ./shipping { Shipping }
import ./tally { Tally }
import ./week { Itinerary, Sailing }

// `packed` counts the sailings that had no slot to spare.
pub data LegLog {
  leg: Size,
  from: Port,
  to: Port,
  sailings: Int,
  full: Int,
  empty: Int,
  spare: Int,
  packed: Int,
}

pub LegLog is fields.Fields

pub data ServiceLog { key serial: Int, line: Line, is_closed: Bool, legs: List<LegLog> }

// A port's empties.
pub data Balance {
  start: Int,
  unpacked: Int,
  canceled: Int,
  landed: Int,
  filled: Int,
  lifted: Int,
  end: Int,
}

// `sources` divides the port's filled orders by the port where each box last became empty.
pub data PortLog { port: Port, orders: Tally, balance: Balance, sources: List<Int> }

pub PortLog is fields.Fields

// The world's first week is number 0.
pub data Logbook {
  first_week: Int,
  weeks: Int where it > 0,
  services: List<ServiceLog>,
  ports: List<PortLog>,
  hours_aboard: Int,
}

// It covers the `wanted` weeks, or as many as have finished.
pub fn Logbook.new(shipping: Shipping, wanted: Size) -> Logbook {
  require wanted > 0 and not shipping.past_weeks.is_empty()
  claim result.weeks == min(wanted, shipping.past_weeks.size)

  // Every port's balance comes out exactly, between the readings at the period's two ends.
  spec first = shipping.past_weeks[shipping.past_weeks.size - result.weeks]
  claim every port: Port {
    balance = result.ports[Int(port)].balance
    balance.start == first.meters[Int(port)].net()
      and balance.end == shipping.this_week.meters[Int(port)].net()
      and balance.start
          + balance.unpacked
          + balance.canceled
          + balance.landed
          - balance.filled
          - balance.lifted
        == balance.end
  }

  weeks = shipping.past_weeks[max(shipping.past_weeks.size - wanted, 0)..]
  Logbook {
    first_week: shipping.week() - weeks.size,
    weeks: weeks.size,
    services: on_services(shipping.fleet, weeks.flat_map(week => week.sailings)),
    ports: Port.all.map(
      port => on_port(
        port,
        tally.total(weeks.map(week => week.tallies[Int(port)])),
        weeks[0].meters[Int(port)],
        shipping.this_week.meters[Int(port)],
      )
    ),
    hours_aboard: weeks.sum(week => week.hours_aboard),
  }
}

// The running services, and the closed ones that sailed, in the order that they opened.
fn on_services(fleet: Fleet, sailings: [Sailing]) -> List<ServiceLog> {
  running = fleet.services
    .filter((_, service) => service.is_running())
    .map((line, service) => Itinerary(line, service))
  var listed = copy running
  for sailing in sailings {
    if not listed.has(sailing.itinerary) { listed.push(sailing.itinerary) }
  }

  listed.sort_by(itinerary => itinerary.serial)
  listed.map(itinerary => ServiceLog {
    serial: itinerary.serial,
    line: itinerary.line,
    is_closed: not running.has(itinerary),
    legs: List.filled_by(itinerary.ports.size, leg => on_leg(itinerary, leg, sailings)),
  })
}

fn on_leg(itinerary: Itinerary, leg: Size, sailings: [Sailing]) -> LegLog {
  // Full, empty and spare add up to the slots of the leg's sailings.
  claim result.full + result.empty + result.spare
    == sailings
      .filter(sailing => sailing.itinerary.serial == itinerary.serial and sailing.leg == leg)
      .sum(sailing => sailing.full + sailing.empty + sailing.spare)

  own = sailings.filter(
    sailing => sailing.itinerary.serial == itinerary.serial and sailing.leg == leg
  )

  LegLog {
    leg,
    from: itinerary.ports[leg],
    to: itinerary.ports[(leg + 1) % itinerary.ports.size],
    sailings: own.size,
    full: own.sum(sailing => sailing.full),
    empty: own.sum(sailing => sailing.empty),
    spare: own.sum(sailing => sailing.spare),
    packed: own.count(sailing => sailing.spare == 0),
  }
}

fn on_port(port: Port, orders: Tally, before: Meter, after: Meter) -> PortLog {
  PortLog {
    port,
    orders,
    balance: Balance {
      start: before.empties(),
      unpacked: after.unpacked - before.unpacked,
      canceled: after.canceled - before.canceled,
      landed: after.landed - before.landed,
      filled: after.filled - before.filled,
      lifted: after.lifted - before.lifted,
      end: after.empties(),
    },
    sources: Port.all.map(source => after.sources[Int(source)] - before.sources[Int(source)]),
  }
}

pub fn Logbook.has_sailings(self) -> Bool {
  @services.any(service => service.legs.any(leg => leg.sailings > 0))
}

pub fn Logbook.orders(self) -> Tally { tally.total(@ports.map(log => log.orders)) }

pub fn Logbook.lifts(self) -> Int { @ports.sum(log => log.balance.lifted) }

pub fn Logbook.dollars_for_lifts(self) -> Int { @lifts() * lift_dollars }

pub fn Logbook.dollars_for_hours(self) -> Int { @hours_aboard * hourly_dollars }

pub fn Logbook.dollars(self) -> Int { @dollars_for_lifts() + @dollars_for_hours() }
