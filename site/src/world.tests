import ./map/globe
import ./map/harbors { harbor_of }
import ./map/sketch { Sketch }
import ./picture/heaps { Layout }
import ./picture/hulls { Hull }
import ./rules/census { Census }
import ./rules/helpers { play_until, play_weeks }
import ./rules/logbook { Logbook }
import ./rules/tally { Tally }

test "a ship is at a port's berth whenever the rules have it call there, and never jumps" {
  var world = World(), calls = 0
  for _ in 0..1000 {
    before = copy world.vessels
    world.step(0.025)
    for ship in 0..ship_count {
      expect globe.offset(before[ship].place, world.vessels[ship].place).length() < 0.4
    }

    for visit in world.shipping.fleet.visits(world.shipping.hour - 1, world.shipping.hour) {
      away = globe.offset(world.vessels[visit.ship.id].place, harbor_of(visit.port).berth()).abs()
      expect away.x < 0.01 and away.y < 5.01
      calls += 1
    }
  }

  expect calls > 20
}

test "the piles in the picture hold just what the ledger says, with one box in each spot" {
  var world = World()
  for _ in 0..60 {
    world.step(0.25)
    (ledger, stowage) = (world.shipping.ledger, world.stowage)
    expect Set.of(stowage.boxes.map(stowed => stowed.spot)).size == 720
    expect stowage.boxes.all(stowed => stowed.spot.index < stowage.size_of(stowed.spot.pile))
    for port in Port.all {
      unpacking = ledger.containers.count(box => box.status is :unpacking(at, _) and at == port)
      expect stowage.size_of(:yard(port)) == ledger.empties_at(port) + unpacking
      expect stowage.size_of(:pier(port)) == ledger.booked_at(port)
    }

    for ship in 0..ship_count {
      expect stowage.size_of(:deck(ship)) == ledger.cargo_on(ship) + ledger.empties_on(ship)
    }
  }
}

fn slots_drawn(world: World, ship: Int) -> Int {
  hull = Hull(world.vessels[ship], world.view)
  (hull.rows * hull.abreast).to_int_clamped(0, 99)
}

test "a ship is drawn at its old size until it next arrives, even if it has never called" {
  for hours_before in [0.0, 168.0] {
    var world = World()
    line = world.open([Leg { port: :tamoa }, Leg { port: :solano }])
    world.step(hours_before / hours_a_second)
    world.shipping.switch_class(line)
    world.shipping.add_ship(line)
    switched_at = copy world.shipping.hour
    expect world.vessels[12..14].any(vessel => vessel.is_at_sea)

    // Ships 12 and 13 were there before the switch, and 14 has been added since.
    for _ in 0..400 {
      world.step(0.025)
      calls = world.shipping.fleet.visits(switched_at, world.shipping.hour)
      for ship in 0..15 {
        is_waiting = ship is 12 | 13 and not calls.any(visit => visit.ship.id == ship)
        expect slots_drawn(world, ship) == if is_waiting { 12 } else { 24 }
      }
    }

    expect slots_drawn(world, 12) == 24 and slots_drawn(world, 13) == 24
  }
}

test "the boxes that wait for the crane on a ship that has shrunk are still drawn on its deck" {
  var world = World(), extra = 0
  for line in [Line.albatross, :petrel] { world.shipping.switch_class(line) }
  for _ in 0..400 {
    world.step(0.05)
    layout = Layout(world)
    for stowed in world.stowage.boxes.filter(stowed => stowed.flown(world.hours) == 0) {
      :deck(ship) = stowed.before.pile else continue
      hull = layout.ships[ship]
      away = layout.pose_of(stowed, world.hours).center - hull.center
      expect away.dot(hull.forward).abs() < hull.half_deck().x
      expect away.cross(hull.forward).abs() < hull.half_deck().y
      if stowed.before.index >= slots_drawn(world, ship) { extra += 1 }
    }
  }

  expect extra > 0
}

fn eastward_empties(world: World) -> Int {
  world.wakes.marks.sum(mark => if mark.to.place.x > mark.from.place.x {
    Int(mark.empties)
  } else {
    -Int(mark.empties)
  })
}

test "turning the trade round moves the stacks to the east, and sends the empties west" {
  set_time_limit(120s)
  var world = World()
  before = Census(world.shipping.ledger.containers)
  expect before.west > 2 * before.east and eastward_empties(world) > 0

  for port in Port.all {
    world.shipping.trade.set_exports(port, if port.shore == :west { 18 } else { 2 })
  }

  for _ in 0..200 { world.step(1) }
  after = Census(world.shipping.ledger.containers)
  expect after.east > 2 * after.west and eastward_empties(world) < 0
}

fn last_year(world: World) -> Tally { Logbook(world.shipping, 52).orders() }

// A loop that's dragged from pier to pier hugs the coast, so it's slower than the keyboard's.
type Hand = pointer | keyboard

fn drawn(ports: [Port], hand: Hand) -> List<Leg> {
  var line = Sketch(ports[0], harbor_of(ports[0]).pier())
  for port in ports[1..] {
    match hand {
      :pointer => line.draw_to(harbor_of(port).pier())
      :keyboard => _ = line.jump_to(port)
    }
  }

  expect line.legs.map(leg => leg.port) == ports
  line.legs
}

// The orders that a loop fills in its second year, without and with one ship on a shortcut.
fn second_years(ports: [Port], ships: Size, shortcut: [Port], hand: Hand) -> (Int, Int) {
  var alone = World()
  for line in [Line.albatross, :petrel] { alone.shipping.close(line) }
  play_weeks(edit alone.shipping, 3)
  _ = alone.open(drawn(ports, hand), ships: ships)

  var joined = copy alone
  quick = joined.open(drawn(shortcut, hand))
  while joined.shipping.fleet.services[quick].working_ships().size > 1 {
    joined.shipping.withdraw_ship(quick)
  }

  play_weeks(edit alone.shipping, 2 * 52)
  play_weeks(edit joined.shipping, 2 * 52)
  (last_year(alone).filled, last_year(joined).filled)
}

test "one quick ship beside a long loop loses next to no trade" {
  set_time_limit(120s)
  ports = [Port.solano, :bellmouth, :norhaven, :kaishan, :meilun, :suvarna]
  (alone, joined) = second_years(ports, 14, [:meilun, :bellmouth], each(Hand.all))
  expect alone > 2600 and joined * 100 >= alone * 99
}

test "one quick ship beside a loop round the globe gains trade" {
  set_time_limit(120s)
  ports = [Port.orissay, :lastlight, :solano, :bellmouth, :norhaven, :meilun, :suvarna]
  (alone, joined) = second_years(ports, 11, [:suvarna, :solano], each(Hand.all))
  expect joined > alone > 1700
}

// Both services are closed at once, and this loop is opened some weeks later, as Albatross.
fn only_loop(ports: [Port], weeks_later: Int, days_round: Int) -> World {
  var world = World()
  for line in [Line.albatross, :petrel] { world.shipping.close(line) }
  play_weeks(edit world.shipping, weeks_later)
  expect world.open(drawn(ports, :keyboard)) == :albatross
  expect world.shipping.fleet.services[:albatross].round_trip().ceil_div(24) == days_round
  world
}

test "a loop that's 97 days round loses few orders" {
  set_time_limit(120s)
  var world = only_loop([:orissay, :meilun, :bellmouth, :lastlight, :solano], 2, 97)
  play_weeks(edit world.shipping, 3 * 52)
  expect last_year(world).no_box <= 40 and last_year(world).filled >= 1010
  expect world.shipping.plan.weeks == 16
}

test "a loop that's 75 days round loses few orders" {
  set_time_limit(120s)
  var world = only_loop([:kaishan, :bellmouth, :lastlight, :norhaven], 2, 75)
  play_weeks(edit world.shipping, 3 * 52)
  expect last_year(world).no_box <= 30 and world.shipping.plan.weeks == 13
}

test "a loop that takes over 18 weeks still gets a 16-week plan" {
  var world = World()
  line = world.open(
    drawn(
      [:tamoa, :kaishan, :orissay, :solano, :lastlight, :norhaven, :meilun, :bellmouth],
      :keyboard,
    )
  )
  play_weeks(edit world.shipping, 1)
  expect world.shipping.fleet.services[line].round_trip() > 18 * week_hours
  expect world.shipping.plan.weeks == 16
}

test "left alone for a year, every plan is for nine weeks, and 2,609 orders are filled and 85 lost" {
  set_time_limit(120s)
  var world = World()
  for _ in 0..52 {
    play_weeks(edit world.shipping, 1)
    expect world.shipping.plan.weeks == 9
  }

  expect (last_year(world).filled, last_year(world).no_box) == (2609, 85)
}

test "where boxes are scarce, a margin loses orders" {
  set_time_limit(120s)
  (margin, filled, lost) = each((0, 3771, 842), (100, 3568, 1354))
  var world = World()
  world.shipping.margin = margin
  _ = world.open(drawn([:orissay, :norhaven], :keyboard))
  _ = world.open(drawn([:tamoa, :orissay, :norhaven], :keyboard))
  for port in [Port.norhaven, :meilun] { world.shipping.trade.set_exports(port, 30) }
  world.shipping.trade.set_exports(:bellmouth, 0)
  play_weeks(edit world.shipping, 2 * 52)
  expect (last_year(world).filled, last_year(world).no_box) == (filled, lost)
}

type HourOfWeek = Int where 0 <= it < week_hours

test "the README's example has its figures at whichever hour of week 16 the service is drawn" (
  hour: HourOfWeek,
) {
  set_time_limit(120s)
  var world = World()
  play_until(edit world.shipping, world.shipping.hour + hour)
  _ = world.open(drawn([:tamoa, :solano], :keyboard))
  play_until(edit world.shipping, 20 * week_hours)
  book = Logbook(world.shipping, 4)
  expect (book.orders().filled, book.orders().no_box, book.orders().refused()) == (238, 0, 54)
  expect book.ports[Int(Port.tamoa)].orders == Tally { filled: 16 }
  expect 4 * 20_700 <= book.dollars() <= 4 * 20_900
}

fn albatross_slots(world: World) -> List<Int> {
  world.shipping.fleet.services[:albatross].ships.map(
    ship => Int(world.shipping.ledger.slots[ship.id])
  )
}

test "four busy ships shrink within a round trip, and then fill what small ships can" {
  set_time_limit(120s)
  ports = [
    Port.kaishan,
    :norhaven,
    :bellmouth,
    :solano,
    :tamoa,
    :suvarna,
    :lastlight,
    :orissay,
    :meilun,
  ]

  var world = only_loop(ports, 3, 71)
  for _ in 0..7 { world.shipping.withdraw_ship(:albatross) }
  play_weeks(edit world.shipping, 52)
  world.shipping.switch_class(:albatross)
  switched_at = copy world.shipping.hour
  play_until(edit world.shipping, switched_at + 71 * 24)
  expect albatross_slots(world) == [12, 12, 12, 12]

  play_until(edit world.shipping, switched_at + 2 * 52 * week_hours)
  sailings = world.shipping.past_weeks.flat_map(week => week.sailings)
  expect sailings.size > 150 and sailings.all(left => left.full + left.empty + left.spare == 12)
  expect last_year(world).filled < 520
}

test "a ship that began small is drawn large, once it has grown, until it has 12 slots again" {
  var world = World(), between = 0
  for port in [Port.tamoa, :solano] { world.shipping.trade.set_exports(port, 40) }
  for line in [Line.albatross, :petrel] { world.shipping.close(line) }
  play_weeks(edit world.shipping, 2)
  world.hours = F64(world.shipping.hour)
  line = world.open(drawn([:tamoa, :solano, :bellmouth], :keyboard), ships: 1)
  expect world.shipping.fleet.services[line].class == :feeder
  for _ in 0..12 {
    world.shipping.switch_class(line)
    for _ in 0..25 {
      world.step(1)
      slots = world.shipping.ledger.slots[0]
      expect slots_drawn(world, 0) == if slots == 12 { 12 } else { 24 }
      if 12 < slots < 24 { between += 1 }
    }
  }

  expect between > 0
}

test "13 ships that are full of cargo all shrink, and take on nothing until they do" {
  set_time_limit(120s)
  ports = [Port.lastlight, :solano, :meilun, :norhaven, :bellmouth, :kaishan, :orissay]
  var world = only_loop(ports, 2, 88), still_large = 0
  for port in ports { world.shipping.trade.set_exports(port, 40) }
  play_weeks(edit world.shipping, 13)
  world.shipping.switch_class(:albatross)
  for hour in world.shipping.hour..world.shipping.hour + 13 * week_hours {
    before = copy world.shipping.ledger.containers
    world.shipping.play_hour()
    for visit in world.shipping.fleet.visits(hour, hour + 1) {
      slots = world.shipping.ledger.slots[visit.ship.id]
      if slots == 12 { continue }
      aboard = world.shipping.ledger.containers.filter(box => box.status.ship() == visit.ship.id)
      expect aboard.size == slots and aboard.all(box => box.status.is_full() and before.has(box))
      still_large += 1
    }
  }

  expect still_large > 0 and albatross_slots(world) == List.filled(13, 12)
  world.step(0.0)
  for ship in 0..13 { expect slots_drawn(world, ship) == 12 }
}
