import random
import ./fleet { Line }
import ./helpers { loop_of, outlook_of, play_until, play_weeks }
import ./service { Class, Service, Stop }

// These three are in shipping.tests, which uses them too.
import ./shipping { overloaded_loop, switched_with, with_week_begun }

// All of the boxes begin at `home`, and the first week's orders have just been taken.
fn shuttle_from(home: Port) -> Shipping {
  var shipping = Shipping(homes: [home])
  _ = shipping.open(loop_of([:bellmouth, :meilun], 48), 1, 0)
  shipping.play_hour()
  shipping
}

fn supply_at(port: Port, shipping: Shipping, until: Int) -> Int {
  outlook_of(shipping).events
    .filter(event => event.port == port and event.hour <= until)
    .sum(event => if event.what is :supply(boxes) { Int(boxes) } else { 0 })
}

test "the planner isn't offered the boxes that a port needs this week" {
  shipping = shuttle_from(:meilun)
  (empties, needs) = (shipping.ledger.empties_at(:meilun), shipping.ledger.needs(:meilun))
  expect needs > 0 and supply_at(:meilun, shipping, 1) == empties - needs
}

test "imports are expected to come free in the very hour that they do" {
  first_day = shuttle_from(:meilun)
  var later = copy first_day
  later.trade.set_exports(:bellmouth, 0)

  // The ship is back at hour 169, and unpacking takes 72 more.
  play_until(edit later, 242)
  expect supply_at(:bellmouth, first_day, 240) == 0
  expect supply_at(:bellmouth, first_day, 241) == later.ledger.empties_at(:bellmouth) > 0
}

test "boxes are rushed to a port that's short, if they can get there within the week" {
  var shipping = shuttle_from(:bellmouth)
  expect shipping.ledger.shortage_at(:meilun) > 0
  play_until(edit shipping, week_hours + 1)

  // That was on top of the boxes for the second week, which has just begun.
  expect shipping.past_weeks[0].tallies[Int(Port.meilun)].no_box == 0
  expect shipping.ledger.shortage_at(:meilun) == 0
}

// Two ships take turns to bring Meilun its empties, and its exports back.
fn two_ships_at(hour: Int) -> Shipping {
  var shipping = Shipping(homes: [Port.bellmouth])
  shipping.trade.set_exports(:bellmouth, 0)
  _ = shipping.open(loop_of([:bellmouth, :meilun]), 2, 0)
  play_until(edit shipping, hour)
  shipping
}

fn calls_of(ship: ShipId, shipping: Shipping) -> List<Happening> {
  outlook_of(shipping).events
    .map(event => event.what)
    .filter(what => what is :call(caller, _, _) and caller == ship)
}

test "a ship that's being withdrawn brings in its empties, and then has no slots to offer" {
  var shipping = two_ships_at(2 * week_hours)
  aboard = shipping.ledger.empties_on(1)
  expect aboard > 0 and calls_of(1, shipping)[1] == :call(1, 0, 24)

  shipping.withdraw_ship(:albatross)
  expect calls_of(1, shipping)[0] == :call(1, aboard, 0)
  expect calls_of(1, shipping)[1..].all(what => what == :call(1, 0, 0))
  expect calls_of(0, shipping)[0] == :call(0, 0, 24)
}

test "the ship that stays is given the empties that a withdrawn one would have carried" {
  var kept = two_ships_at(6 * week_hours), cut = copy kept
  cut.withdraw_ship(:albatross)
  kept.play_hour()
  cut.play_hour()
  expect kept.plan.loads.any((sailing, _) => sailing.0 == 1)
  expect cut.plan.loads.all((sailing, _) => sailing.0 == 0)
  expect cut.plan.load(0, cut.hour) > kept.plan.load(0, kept.hour)
}

test "a withdrawn ship's cargo is expected to wait at its next port, and take another's slots" {
  var shipping = Shipping(homes: [Port.meilun])
  for port in [Port.kaishan, :bellmouth] { shipping.trade.set_exports(port, 0) }
  _ = shipping.open(loop_of([:meilun, :kaishan, :bellmouth], 76), 2, 0)

  // Ship 1 has just left Meilun with the first week's cargo, and there will be no more.
  shipping.play_hour()
  shipping.trade.set_exports(:meilun, 0)
  play_until(edit shipping, 170)
  cargo = shipping.ledger.cargo_on(1)
  expect cargo > 0 and calls_of(0, shipping).all(what => what == :call(0, 0, 24))

  // Ship 0 calls at Bellmouth, Meilun, Kaishan and Bellmouth again.
  shipping.withdraw_ship(:albatross)
  expect calls_of(0, shipping)[..4]
    == [24, 24, 24 - cargo, 24].map(spare => Happening.call(0, 0, spare))
}

// All of the boxes begin at Bellmouth, which exports nothing. Tamoa's trade has no seasons.
fn supplying_tamoa_by(service: Service, ships: Size) -> Shipping {
  var shipping = Shipping(homes: [Port.bellmouth])
  shipping.trade.set_exports(:bellmouth, 0)
  shipping.trade.set_exports(:tamoa, 40)
  _ = shipping.open(service, ships, 0)
  shipping
}

fn supplying_tamoa(sailing_hours: Size, ships: Size, class: Class = :liner) -> Shipping {
  supplying_tamoa_by(loop_of([:bellmouth, :tamoa], sailing_hours, class), ships)
}

test "a port that has fallen a week behind catches up, where there are boxes and slots to spare" {
  // From the second week on, a ship brings up to 24 empties each Wednesday, for about 12 orders.
  var shipping = supplying_tamoa(216, 3)
  for week in 2..12 {
    play_until(edit shipping, week * week_hours + 1)
    expect shipping.past_weeks[week - 1].tallies[Int(Port.tamoa)].no_box == 0

    // The first ship can't quite bring two weeks' boxes.
    if week > 2 { expect shipping.ledger.shortage_at(:tamoa) == 0 }
  }
}

// No planner could do better for Tamoa than to send it every ship full of empties.
fn check_losses(take shipping: Shipping, weeks: Int = 9) {
  var has_loaded = Set<ShipId>(), stock = 0
  for week in 0..weeks {
    for visit in shipping.fleet.visits(week * 168, (week + 1) * 168) {
      if visit.port == :bellmouth {
        has_loaded.add(visit.ship.id)
      } else if has_loaded.has(visit.ship.id) {
        stock += shipping.fleet.services[visit.line].class.slots
      }
    }

    play_weeks(edit shipping, 1)
    tally = shipping.past_weeks[week].tallies[Int(Port.tamoa)]
    expect tally.filled == min(tally.filled + tally.no_box, stock)
    stock -= tally.filled
  }
}

type Passage = Int where 0 <= it <= 600
type Ships = Int where 1 <= it <= 8

test "in steady trade, no order is lost that a ship could have brought a box for" (
  sailing_hours: Passage,
  ships: Ships,
  class: Class,
) {
  set_time_limit(120s)
  check_losses(supplying_tamoa(sailing_hours, ships, class))
}

test "no order is lost needlessly if a ship arrives in a week's last hour, or the next one's first" {
  // The first ship calls at Bellmouth at hour 1, and stays for 36.
  arrival = each(1..=4) * week_hours - each(0, 1)
  check_losses(supplying_tamoa(arrival - 37, each(1, 2, 6)))
}

type LoopWeeks = Int where 2 <= it <= 14

test "half a year of weekly calls loses no order needlessly, on a lopsided loop of up to 14 weeks" (
  weeks: LoopWeeks,
  hours_back: u8,
  class: Class,
) {
  set_time_limit(120s)
  stops = [
    Stop { port: :bellmouth, sailing_hours: weeks * 168 - 2 * 36 - hours_back },
    Stop { port: :tamoa, sailing_hours: hours_back },
  ]

  check_losses(supplying_tamoa_by(Service { stops, class }, weeks), weeks: 26)
}

// Each service has two ships, of which `withdrawn` are being withdrawn.
data Loop { round_trip: Int where 72 <= it <= 3500, withdrawn: Int where 0 <= it <= 2 }
type Loops = List<Loop> where it.size <= 6

fn check_reach(loops: [Loop]) {
  var shipping = Shipping(), weeks = 9
  for drawn in loops {
    stops = [
      Stop { port: :meilun, sailing_hours: drawn.round_trip - 72 },
      Stop { port: :solano, sailing_hours: 0 },
    ]

    line = shipping.open(Service(stops), 2, 0)
    for _ in 0..drawn.withdrawn { shipping.withdraw_ship(line) }
    while drawn.withdrawn < 2 and weeks < 16 and (weeks - 2) * 168 < drawn.round_trip { weeks += 1 }
  }

  foreseen = outlook_of(shipping)
  expect foreseen.weeks == weeks
  expect foreseen.events.count(event => event.what is :demand(_, _)) == 9 * (weeks + 1)
  expect foreseen.events.filter(event => event.what is :call(_, _, _)).map(call => call.hour)
    == shipping.fleet.visits(0, weeks * 168).map(visit => visit.hour)
}

test "the forecast reaches two weeks past the longest working loop, and from 9 to 16 in all" (
  loops: Loops,
) {
  set_time_limit(120s)
  check_reach(loops)
}

test "the forecast looks a week further for a loop that's an hour over some whole weeks" {
  check_reach([Loop { round_trip: each(6..=15) * 168 + each(0, 1), withdrawn: 0 }])
}

// A few small ships on each of four loops, so that cargo changes ships, queues and falls overdue.
fn crowded_services(seed: u32) -> Shipping {
  var rng = random.new(seed), shipping = Shipping()
  var ports = [Port.bellmouth, :solano, :tamoa, :meilun, :suvarna]
  for port in ports { shipping.trade.set_exports(port, rng.between(4, 14)) }
  for _ in 0..4 {
    rng.shuffle(edit ports)
    service = loop_of(ports[..rng.between(2, 4)], rng.between(20, 300), :feeder)
    _ = shipping.open(service, rng.between(1, 3), rng.below(168))
  }

  shipping
}

// Whether some port has refused orders for a backlog this week, or may fill them late.
fn has_surprise(shipping: Shipping) -> Bool {
  Port.all.any(
    port => shipping.this_week.tallies[Int(port)].backlog > 0
      or shipping.ledger.shortage_at(port) > 0
  )
}

// Plays on from the Monday when the holiday ends, for nine weeks or until there's a surprise. The
// `switched` services change size just before it.
fn check_spare_slots(take shipping: Shipping, switched: [Line] = []) {
  play_weeks(edit shipping, 5)
  for line in switched { shipping.switch_class(line) }
  monday = with_week_begun(shipping)
  for event in outlook_of(monday).events {
    :call(ship, _, spare_slots) = event.what else continue
    while shipping.hour <= event.hour {
      shipping.play_hour()
      if shipping.hour % week_hours == 1 and has_surprise(shipping) { return }
    }

    expect spare_slots == shipping.ledger.spare_slots(ship)
  }
}

test "the forecast has cargo that changes ships go ahead of what's filled after it lands" {
  check_spare_slots(crowded_services(37929))
}

test "until there's a surprise, the forecast knows how many slots cargo will leave at each call" (
  seed: u32,
) {
  set_time_limit(120s)
  check_spare_slots(crowded_services(seed))
}

test "the forecast knows each call's spare slots just after switches to 12 and to 24" (seed: u32) {
  set_time_limit(120s)
  var shipping = crowded_services(seed)
  for line in Line.all[..3] { shipping.switch_class(line) }
  check_spare_slots(shipping, switched: Line.all[1..4])
}

test "a ship that's switched to 12 is forecast to spare what cargo leaves of 12 slots, if anything" {
  for (cargo, spares) in [(7, [1, 12, 12, 12]), (12, [0, 12, 12, 8]), (13, [0, 12, 12, 8])] {
    shipping = switched_with(cargo)
    calls = outlook_of(shipping).events
      .filter_map(event => if event.what is :call(_, _, spare) { some(Int(spare)) } else { none })
    expect calls[..4] == spares
  }
}

test "the forecast knows the slots of ships that are too full to shrink" (seed: u32) {
  set_time_limit(120s)
  var shipping = overloaded_loop(seed)
  play_weeks(edit shipping, 5)
  shipping.switch_class(:albatross)
  monday = with_week_begun(shipping)

  // Such a loop soon has surprises, but none can reach a ship until it takes on cargo again.
  var has_shrunk = Set<ShipId>()
  for event in outlook_of(monday).events {
    :call(ship, _, spare_slots) = event.what else continue
    if has_shrunk.has(ship) { continue }
    play_until(edit shipping, event.hour + 1)
    if shipping.ledger.slots[ship] > 12 { expect spare_slots == 0 } else { has_shrunk.add(ship) }
  }
}
