import random
import ./audit { Audit }
import ./containers { Call }
import ./fleet { Line }
import ./helpers { loop_of, outlook_of, play_until, play_weeks }
import ./logbook { Logbook }
import ./ports { Exports, port_count }
import ./referee { check_plan }
import ./service { Class, Service, Stop }
import ./tally

// Meilun would export 40 a week, of which about 12 are for Bellmouth, and nobody else exports.
fn meilun_exporting() -> Shipping {
  var shipping = Shipping()
  for port in Port.all { shipping.trade.set_exports(port, 0) }
  shipping.trade.set_exports(:meilun, 40)
  shipping
}

// A ship calls at Meilun and at Bellmouth every week.
fn one_way_trade() -> Shipping {
  var shipping = meilun_exporting()
  _ = shipping.open(loop_of([:meilun, :bellmouth]), 2, 0)
  shipping
}

fn all_weeks(shipping: Shipping) -> Tally {
  tally.total(shipping.past_weeks.map(week => tally.total(week.tallies)))
}

test "with no services, every order is refused and no box moves" {
  var shipping = Shipping()
  play_weeks(edit shipping, 1)
  expect all_weeks(shipping) == Tally { no_route: 73 }
  expect shipping.ledger.containers == Ledger().containers
}

test "with no planner, one-way trade piles empties on the importer and starves the exporter" {
  var shipping = one_way_trade()
  shipping.is_planning = false
  play_weeks(edit shipping, 14)
  expect shipping.ledger.empties_at(:bellmouth) == 160 and shipping.ledger.empties_at(:meilun) == 0

  // Three of the weeks are a holiday, with half of the orders.
  total = all_weeks(shipping)
  expect total.filled == 80 and total.no_box > 60 and total.orders() == 11 * 40 + 3 * 20
}

test "a port fills its orders evenly through the week" {
  var shipping = one_way_trade()
  play_until(edit shipping, 84)
  left = shipping.ledger.needs(:meilun)
  expect left == 6 and shipping.this_week.tallies[Int(Port.meilun)].filled is 6 | 7
}

test "a service that's too small makes the exporter refuse orders, and not hoard boxes" {
  var shipping = Shipping()
  _ = shipping.open(loop_of([:meilun, :bellmouth], 2000, :feeder), 1, 0)
  play_weeks(edit shipping, 10)

  // Bellmouth orders six or seven a week, so the limit is 24 or 27, and a week's orders can pass
  // it.
  expect 24 <= shipping.ledger.booked_at(:meilun) < 27 + 7
}

fn book(edit shipping: Shipping, boxes: Size, from: Port, to: Port) {
  shipping.ledger.take_orders(from, List.filled(boxes, to))
  for _ in 0..boxes { expect shipping.ledger.fill(from, shipping.hour) }
}

// The trade as the planner finds it on Monday, with the orders taken but no hour played.
pub fn with_week_begun(take shipping: Shipping) -> Shipping {
  shipping.begin_week()
  shipping
}

fn accepted_for_bellmouth(shipping: Shipping) -> Size {
  with_week_begun(shipping).ledger.orders[Int(Port.meilun)].count(to => to == :bellmouth)
}

test "orders are accepted until three weeks of their boxes and six more are waiting" {
  for (exports, orders, limit) in [(3, 1, 9), (20, 6, 24), (40, 12, 42)] {
    var shipping = one_way_trade()
    shipping.trade.set_exports(:meilun, exports)
    book(edit shipping, limit - 1, :meilun, :bellmouth)
    expect accepted_for_bellmouth(shipping) == orders

    book(edit shipping, 1, :meilun, :bellmouth)
    expect accepted_for_bellmouth(shipping) == 0
    play_weeks(edit shipping, 1)
    expect all_weeks(shipping) == Tally { no_route: exports - orders, backlog: orders }
  }
}

test "an order that has no route and a backlog too is refused for having no route" {
  var shipping = one_way_trade()
  _ = shipping.open(loop_of([:tamoa, :solano]), 1, 0)

  // These wait at Tamoa, from where they can still reach Solano, so they aren't canceled.
  book(edit shipping, 60, :meilun, :solano)
  drop_offs = Map.of([Port.solano], to => (to, to))
  shipping.ledger.launch(9, 60)
  shipping.ledger.work(Call { ship: 9, port: :meilun, drop_offs }, 0, 0, refit_to: 60)
  shipping.ledger.retire(9, :tamoa, 0)
  shipping.begin_week()
  expect shipping.backlog(:meilun, :solano) == 60
  expect shipping.this_week.tallies[Int(Port.meilun)] == Tally { no_route: 28 }
}

test "the boxes of another exporter, or for another customer, don't count toward a backlog" {
  var shipping = one_way_trade()
  book(edit shipping, 41, :meilun, :bellmouth)
  book(edit shipping, 1, :kaishan, :bellmouth)
  book(edit shipping, 1, :meilun, :solano)
  expect accepted_for_bellmouth(shipping) == 12
}

test "a box counts toward a backlog while it waits to change ships, but not while it's aboard" {
  var shipping = one_way_trade()
  _ = shipping.open(loop_of([:tamoa, :bellmouth]), 1, 0)
  book(edit shipping, 42, :meilun, :bellmouth)
  drop_offs = Map.of([Port.bellmouth], to => (to, Port.tamoa))
  shipping.ledger.launch(9, 1)
  shipping.ledger.work(Call { ship: 9, port: :meilun, drop_offs }, 0, 0, refit_to: 1)
  expect accepted_for_bellmouth(shipping) == 12
  shipping.ledger.retire(9, :tamoa, 0)
  expect accepted_for_bellmouth(shipping) == 0
}

test "a box that's stranded, and so emptied on Monday, doesn't count toward a backlog" {
  var shipping = one_way_trade()
  book(edit shipping, 42, :meilun, :bellmouth)
  drop_offs = Map.of([Port.bellmouth], to => (to, to))
  shipping.ledger.launch(9, 1)
  shipping.ledger.work(Call { ship: 9, port: :meilun, drop_offs }, 0, 0, refit_to: 1)

  // One of these is before Meilun in the list of ports, and the other after.
  shipping.ledger.retire(9, each(Port.tamoa, Port.suvarna), 0)
  expect accepted_for_bellmouth(shipping) == 12
}

// Nobody exports. Ship 0 of a long loop calls at Meilun in the hour `call`, on its way to Bellmouth
// by Suvarna and Solano. Ship 1 goes straight there, but doesn't call until hour 600.
fn slow_and_quick(call: Int) -> Shipping {
  var shipping = Shipping()
  for port in Port.all { shipping.trade.set_exports(port, 0) }
  ports = [Port.meilun, :suvarna, :solano, :bellmouth, :norhaven, :kaishan]
  hours: List<Size> = [100, 237, 119, 95, 257, 117]
  stops = List.filled_by(6, leg => Stop { port: ports[leg], sailing_hours: hours[leg] })
  _ = shipping.open(Service(stops), 1, call - 1)
  _ = shipping.open(loop_of([:meilun, :bellmouth], 273), 1, 599)
  shipping
}

test "a slow ship leaves a box that has waited 167 hours, but at 168 takes it and the newer ones" {
  for (wait, taken) in [(167, 0), (168, 4)] {
    var shipping = slow_and_quick(10 + wait)
    play_until(edit shipping, 10)
    shipping.ledger.take_orders(:meilun, [:bellmouth])
    shipping.play_hour()
    expect shipping.ledger.booked_at(:meilun) == 1

    play_until(edit shipping, 10 + wait)
    book(edit shipping, 3, :meilun, :bellmouth)
    shipping.play_hour()
    expect shipping.ledger.containers.count(box => box.status == :laden(0, :bellmouth, :bellmouth))
      == taken
    expect shipping.ledger.booked_at(:meilun) == 4 - taken
  }
}

test "cargo that has waited a week puts a slow ship's empties ashore, but not its other cargo" {
  var shipping = slow_and_quick(200)
  play_until(edit shipping, 32)
  book(edit shipping, 1, :meilun, :bellmouth)
  play_until(edit shipping, 200)
  book(edit shipping, 29, :meilun, :bellmouth)

  book(edit shipping, 10, :kaishan, :solano)
  drop_offs = Map.of([Port.solano], to => (to, to))
  shipping.ledger.work(Call { ship: 0, port: :kaishan, drop_offs }, 14, 200, refit_to: 24)
  shipping.plan.loads[(0, 200)] = 14
  expect (shipping.ledger.cargo_on(0), shipping.ledger.empties_on(0)) == (10, 14)

  shipping.play_hour()
  expect (shipping.ledger.cargo_on(0), shipping.ledger.empties_on(0)) == (24, 0)
  expect shipping.ledger.booked_at(:meilun) == 16
}

test "a ship that wouldn't bring cargo nearer never takes it, however long it has waited" {
  var shipping = slow_and_quick(590)
  _ = shipping.open(loop_of([:meilun, :orissay], 60), 2, 0)
  book(edit shipping, 5, :meilun, :bellmouth)
  while shipping.hour < 590 {
    shipping.play_hour()
    expect shipping.ledger.booked_at(:meilun) == 5
  }

  shipping.play_hour()
  expect shipping.ledger.cargo_on(0) == 5
}

test "a sailing is in the week of the call that loaded it, and a withdrawn ship's last isn't one" {
  for (call, week) in [(167, 0), (168, 1)] {
    var shipping = Shipping()
    for port in Port.all { shipping.trade.set_exports(port, 0) }
    _ = shipping.open(loop_of([:meilun, :suvarna], 200), 1, call - 1)
    play_until(edit shipping, call)
    book(edit shipping, 5, :meilun, :suvarna)
    shipping.play_hour()
    shipping.close(:albatross)
    play_until(edit shipping, 3 * week_hours)
    expect not shipping.fleet.services.has(:albatross)
    [sailing] = shipping.past_weeks.flat_map(past => past.sailings) else never
    expect shipping.past_weeks[week].sailings == [sailing]
    expect (sailing.leg, sailing.full, sailing.empty, sailing.spare) == (0, 5, 0, 19)
  }
}

test "a ship that's added has the chosen size, and one that's kept from retiring has its own" {
  var shipping = one_way_trade()
  shipping.withdraw_ship(:albatross)
  shipping.switch_class(:albatross)
  for _ in 0..2 { shipping.add_ship(:albatross) }
  expect shipping.ledger.slots[..4] == [24, 24, 12, 0]
}

// Nobody exports. One large ship takes some cargo from Meilun to Solano by way of Suvarna, where 4
// more boxes are waiting. It calls every 100 hours, and is switched just after the first.
pub fn switched_with(cargo: Size) -> Shipping {
  var shipping = Shipping()
  for port in Port.all { shipping.trade.set_exports(port, 0) }
  _ = shipping.open(loop_of([:meilun, :suvarna, :solano], 64), 1, 0)
  shipping.play_hour()
  book(edit shipping, cargo, :meilun, :solano)
  book(edit shipping, 4, :suvarna, :solano)
  shipping.play_hour()
  shipping.switch_class(:albatross)
  shipping
}

// The full, empty and spare slots of each sailing so far.
fn loads(shipping: Shipping) -> List<(Int, Int, Int)> {
  (shipping.past_weeks + [shipping.this_week])
    .flat_map(week => week.sailings)
    .map(sailing => (Int(sailing.full), Int(sailing.empty), Int(sailing.spare)))
}

test "a ship shrinks at its next call if 12 full boxes stay aboard, and not at sea" {
  var shipping = switched_with(12)
  play_until(edit shipping, 101)
  expect shipping.ledger.slots[0] == 24
  play_until(edit shipping, 202)
  expect loads(shipping) == [(12, 0, 12), (12, 0, 0), (0, 0, 12)]
  expect shipping.ledger.booked_at(:suvarna) == 4
}

test "a switched ship with 13 full boxes aboard has just their slots, and shrinks where they land" {
  var shipping = switched_with(13)
  play_until(edit shipping, 202)
  expect loads(shipping) == [(13, 0, 11), (13, 0, 0), (0, 0, 12)]
  expect shipping.ledger.booked_at(:suvarna) == 4
}

test "a ship that's switched back before it could shrink has 24 slots again from its next call" {
  var shipping = switched_with(13)
  play_until(edit shipping, 102)
  shipping.switch_class(:albatross)
  play_until(edit shipping, 201)
  expect shipping.ledger.slots[0] == 13
  shipping.play_hour()
  expect loads(shipping) == [(13, 0, 11), (13, 0, 0), (0, 0, 24)]
}

test "this week's plan stands, as far as a ship that has shrunk has room for it" {
  var shipping = switched_with(3)
  shipping.plan.loads[(0, 101)] = 17
  plan = copy shipping.plan
  play_until(edit shipping, 102)
  expect shipping.plan == plan and loads(shipping)[1] == (7, 5, 0)
}

test "closing a service brings every box ashore, and empties it" {
  var shipping = one_way_trade()
  play_weeks(edit shipping, 3)
  shipping.close(:albatross)
  play_weeks(edit shipping, 3)
  expect shipping.fleet.services.is_empty() and shipping.ledger.slots.sum() == 0
  expect shipping.ledger.containers.all(box => box.status is :empty(_))
}

test "with the planner, one-way trade loses no order" {
  var shipping = one_way_trade()
  play_weeks(edit shipping, 20)
  expect all_weeks(shipping).no_box == 0 and all_weeks(shipping).filled > 200
}

test "the rush catches a lean planner out, but not one with a margin" {
  set_time_limit(120s)
  (sailing_hours, ships) = each((400, 6), (600, 8))
  for margin in [0, 50] {
    var shipping = meilun_exporting()
    shipping.margin = margin

    // Over the shorter passage, even a lean planner has time to answer.
    _ = shipping.open(loop_of([:meilun, :bellmouth], sailing_hours), ships, 0)
    play_weeks(edit shipping, 46)
    expect (all_weeks(shipping).no_box > 0) == (margin == 0 and sailing_hours == 600)
  }
}

test "empties change ships to reach a port that's two services away" {
  var shipping = meilun_exporting()
  _ = shipping.open(loop_of([:tamoa, :bellmouth]), 2, 0)
  _ = shipping.open(loop_of([:meilun, :tamoa]), 2, 0)
  play_weeks(edit shipping, 28)
  late = tally.total(shipping.past_weeks[12..].map(week => tally.total(week.tallies)))
  expect late.no_box == 0 and late.filled > 240
}

// Plays on, and expects each ship to sail with just the empties that were planned. Returns how many
// they all carried.
fn play_as_planned(edit shipping: Shipping, weeks: Int) -> Int {
  var carried = 0
  for hour in shipping.hour..shipping.hour + weeks * week_hours {
    shipping.play_hour()
    for visit in shipping.fleet.visits(hour, hour + 1) {
      expect shipping.ledger.empties_on(visit.ship.id) == shipping.plan.load(visit.ship.id, hour)
      carried += shipping.ledger.empties_on(visit.ship.id)
    }
  }

  carried
}

test "while nothing is changed, every ship sails with just the empties that were planned" {
  var shipping = Shipping()
  _ = shipping.open(loop_of([:meilun, :kaishan, :norhaven, :bellmouth]), 5, 0)
  expect play_as_planned(edit shipping, 16) > 200
}

// All 24 ships, on six services that join the nine ports.
fn whole_fleet(homes: [Port] = Port.all) -> Shipping {
  var shipping = Shipping(homes: homes)
  for service in [
    loop_of([:meilun, :kaishan, :norhaven, :bellmouth], 190),
    loop_of([:suvarna, :meilun, :bellmouth, :solano], 170),
    loop_of([:orissay, :lastlight], 110, :feeder),
    loop_of([:tamoa, :solano, :lastlight, :solano], 90, :feeder),
    loop_of([:kaishan, :tamoa], 200, :feeder),
    loop_of([:suvarna, :orissay], 60, :feeder),
  ] {
    _ = shipping.open(service, 4, 0)
  }

  expect shipping.fleet.idle_ships().is_empty()
  shipping
}

test "each Monday's plan for the whole fleet is the best for its nine-week forecast" {
  set_time_limit(120s)

  // With every box at Norhaven, the other ports are short for months.
  var shipping = whole_fleet(homes: Port.all[..each(1, port_count)])
  for week in 0..52 {
    if week == 20 { shipping.withdraw_ship(:albatross) }
    if week == 35 { shipping.margin = 100 }
    monday = with_week_begun(shipping)
    events = outlook_of(monday).events
    last_call = events.last_where(event => event.what is :call(_, _, _)) else never
    expect last_call.hour / week_hours == week + 8

    play_weeks(edit shipping, 1)
    expect check_plan(shipping.plan, events).covered[9] > 0 and shipping.plan.dollars > 0
  }
}

test "with a long loop, each 16-week plan for the whole fleet is the best, and is carried out" {
  set_time_limit(120s)
  var shipping = whole_fleet(homes: Port.all[..each(1, port_count)])
  shipping.close(:skua)
  play_weeks(edit shipping, 1)
  _ = shipping.open(loop_of([:suvarna, :norhaven, :orissay, :tamoa], 600), 4, shipping.hour)
  expect shipping.fleet.idle_ships().is_empty()
  for _ in 0..20 {
    monday = with_week_begun(shipping)
    expect monday.plan.weeks == 16
    expect check_plan(monday.plan, outlook_of(monday).events).covered[16] > 0

    _ = play_as_planned(edit shipping, 1)
    expect shipping.plan == monday.plan
  }
}

test "the whole fleet can carry out its plans, where cargo changes ships and seasons turn" {
  var shipping = whole_fleet()
  expect play_as_planned(edit shipping, 52) > 1000
}

test "after a switch either way, ships sail with just the empties of the next Monday's plan" {
  var shipping = whole_fleet(), carried = 0
  play_weeks(edit shipping, 8)
  for _ in 0..3 {
    for line in Line.all { shipping.switch_class(line) }
    carried += play_as_planned(edit shipping, 4)
  }

  expect carried > 100
}

type Move =
  | open(first: Port, second: Port, third: Port, sailing_hours: u8, class: Class)
  | close(Line)
  | add_ship(Line)
  | withdraw_ship(Line)
  | switch_class(Line)
  | set_exports(Port, Exports)
  | set_planning(Bool)
  | set_margin(Margin)

fn make(edit shipping: Shipping, move: Move) {
  match move {
    :open(first, second, third, hours, class) => {
      _ = shipping.open(loop_of([first, second, third], hours, class), 5, shipping.hour) catch _ {}
    }
    :close(line) => shipping.close(line)
    :add_ship(line) => shipping.add_ship(line)
    :withdraw_ship(line) => shipping.withdraw_ship(line)
    :switch_class(line) => shipping.switch_class(line)
    :set_exports(port, exports) => shipping.trade.set_exports(port, exports)
    :set_planning(is_on) => shipping.is_planning = is_on
    :set_margin(margin) => shipping.margin = margin
  }
}

fn check_ships(shipping: Shipping) {
  (fleet, slots) = (shipping.fleet, shipping.ledger.slots)
  idle = fleet.idle_ships()
  for ship in 0..24 { expect (slots[ship] == 0) == idle.has(ship) }

  // This would be more if a ship were on two services.
  expect idle.size + fleet.services.values().sum(service => service.ships.size) == 24
}

// Each move is followed by some hours. After the last, trade stops and all of the cargo has to
// arrive.
fn play_audited(edit shipping: Shipping, game: [(Move, u8)]) -> Audit {
  var audit = Audit(shipping)
  for (move, hours) in game {
    make(edit shipping, move)
    audit.play(edit shipping, hours)
    check_ships(shipping)
  }

  for port in Port.all { shipping.trade.set_exports(port, 0) }
  audit.play(edit shipping, week_hours - shipping.hour % week_hours)
  while audit.cargo_under_way() > 0 {
    // That's long enough to wait for a ship on every service, and ride it.
    patience =
      week_hours + 2 * shipping.fleet.services.values().sum(service => service.round_trip())
    (cargo, deadline) = (audit.cargo_under_way(), shipping.hour + patience)
    while audit.cargo_under_way() >= cargo {
      expect shipping.hour < deadline
      audit.play(edit shipping, week_hours)
    }
  }

  audit
}

type Game = List<(Move, u8)> where it.size <= 8

test "whatever a person does, every order and ship is accounted for, and cargo arrives" (
  game: Game,
) {
  set_time_limit(120s)
  var shipping = one_way_trade()
  _ = play_audited(edit shipping, game)
}

// Generated games are short, and few of their services meet. This one takes about half a year.
fn long_game(seed: Int) -> List<(Move, u8)> {
  var rng = random.new(seed), game = List<(Move, u8)>()
  for _ in 0..36 {
    ports = List.filled_by(3, _ => Port.all[rng.below(port_count)])
    line = Line.all[rng.below(4)]
    move: Move = match rng.below(12) {
      0..=3 => :open(ports[0], ports[1], ports[2], u8(rng.below(256)), Class.all[rng.below(2)])
      4 | 5 => :close(line)
      6 => :add_ship(line)
      7 | 8 => :withdraw_ship(line)
      9 => :set_exports(ports[0], rng.below(41))
      10 => :set_margin(rng.below(101))
      else => :set_planning(rng.below(3) > 0)
    }

    game.push((move, u8(rng.below(256))))
  }

  game
}

test "the books balance in long games, where services meet and close, and ports run short" {
  set_time_limit(120s)
  var delivered = 0, stranded = 0, lost = 0, sent_slowly = 0
  for seed in 0..12 {
    var shipping = Shipping()
    audit = play_audited(edit shipping, long_game(seed))
    delivered += audit.delivered
    stranded += audit.stranded
    sent_slowly += audit.sent_slowly
    lost += all_weeks(shipping).no_box
  }

  expect delivered > 1000 and stranded > 100 and lost > 100 and sent_slowly > 100
}

test "the books balance in long games of switching sizes, where some ships are too full to shrink" {
  set_time_limit(120s)
  var resized = 0, kept_large = 0
  for seed in 0..8 {
    var shipping = Shipping(), rng = random.new(seed), game = List<(Move, u8)>()
    for port in Port.all { shipping.trade.set_exports(port, 30) }
    _ = shipping.open(loop_of([:meilun, :kaishan, :norhaven, :bellmouth]), 4, 0)
    for turn in long_game(seed) { game += [(:switch_class(Line.all[rng.below(4)]), 0), turn] }
    audit = play_audited(edit shipping, game)
    resized += audit.resized
    kept_large += audit.kept_large
  }

  expect resized > 100 and kept_large > 20
}

// One to three large ships on a loop of five to nine ports, with more cargo than they can carry.
pub fn overloaded_loop(seed: u32) -> Shipping {
  var rng = random.new(seed), shipping = Shipping(), ports = copy Port.all
  for port in ports { shipping.trade.set_exports(port, rng.between(20, 40)) }
  rng.shuffle(edit ports)
  service = loop_of(ports[..rng.between(5, 9)], rng.between(10, 80))
  _ = shipping.open(service, rng.between(1, 3), 0)
  shipping
}

test "however busy a loop is, its ships all have 12 slots within a round trip of the switch" (
  seed: u32,
  hours: u8,
) {
  set_time_limit(120s)
  var shipping = overloaded_loop(seed), audit = Audit(shipping)
  audit.play(edit shipping, 4 * week_hours + hours)
  shipping.switch_class(:albatross)
  audit.play(edit shipping, shipping.fleet.services[:albatross].round_trip())
  for ship in shipping.fleet.services[:albatross].ships {
    expect shipping.ledger.slots[ship.id] == 12
  }
}

test "the logbook forgets the weeks before its period, but not where a box became empty in them" {
  set_time_limit(120s)

  // Norhaven has no service for the first year, so its boxes lie where they began.
  var shipping = one_way_trade(), audit = Audit(shipping)
  audit.play(edit shipping, 54 * week_hours)
  shipping.close(:albatross)
  _ = shipping.open(loop_of([:meilun, :norhaven], 60), 3, shipping.hour)
  audit.play(edit shipping, 6 * week_hours)
  expect Logbook(shipping, 4).ports[Int(Port.meilun)].sources[Int(Port.norhaven)] > 0
}
