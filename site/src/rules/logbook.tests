import ../map/course { Leg }
import ../world { World }
import ./helpers { loop_of, play_weeks }

fn five(log: LegLog) -> List<Int> { [log.sailings, log.full, log.empty, log.spare, log.packed] }

fn leg_of(book: Logbook, line: Line, from: Port, to: Port) -> List<Int> {
  service = book.services.first_where(log => log.line == line) else never
  five(service.legs.first_where(log => log.from == from and log.to == to) else never)
}

fn balance_of(book: Logbook, port: Port) -> List<Int> {
  Balance { start, unpacked, canceled, landed, filled, lifted, end } = book.ports[Int(port)].balance
  [start, unpacked, canceled, landed, filled, lifted, end]
}

fn listed(book: Logbook) -> List<(Line, Bool, Int)> {
  book.services.map(log => (log.line, log.is_closed, Int(log.legs.size)))
}

test "the logbook covers the weeks before the page opened, or as many as there have been" {
  shipping = World().shipping
  expect (Logbook(shipping, 13).first_week, Logbook(shipping, 13).weeks) == (2, 13)

  all = Logbook(shipping, 52)
  expect (all.first_week, all.weeks, all.orders().filled, all.dollars()) == (0, 15, 689, 46_665)
  expect balance_of(all, :norhaven) == [30, 160, 0, 0, 30, 0, 160]

  month = Logbook(shipping, 4)
  expect leg_of(month, :albatross, :kaishan, :norhaven) == [5, 120, 0, 0, 5]
  expect leg_of(month, :albatross, :bellmouth, :meilun) == [5, 11, 88, 21, 2]
  expect (month.orders().filled, month.dollars()) == (200, 44_345)
}

test "after a year alone, the logbook shows the full ships that starve Kaishan" {
  set_time_limit(120s)
  var shipping = World().shipping
  play_weeks(edit shipping, 52)
  book = Logbook(shipping, 52)
  expect leg_of(book, :albatross, :meilun, :kaishan) == [62, 818, 577, 93, 45]
  expect leg_of(book, :petrel, :solano, :suvarna) == [65, 269, 560, 731, 4]

  kaishan = book.ports[Int(Port.kaishan)]
  expect kaishan.orders == Tally { filled: 730, no_box: 85, no_route: 142, backlog: 0 }
  expect balance_of(book, :kaishan) == [24, 145, 0, 574, 730, 0, 13]
  expect kaishan.sources == [371, 194, 0, 0, 0, 165, 0, 0, 0]
  expect (book.lifts(), book.hours_aboard, book.dollars()) == (1767, 697_878, 962_928)
}

test "with the planner off nothing is lifted, but the empties that were at sea still cost" {
  var shipping = World().shipping
  shipping.is_planning = false
  play_weeks(edit shipping, 4)
  book = Logbook(shipping, 4)
  expect book.services.flat_map(log => log.legs).map(log => log.empty) == List.filled(8, 0)
  expect (book.lifts(), book.dollars(), book.orders().filled) == (0, 10_961, 174)
  expect balance_of(book, :meilun) == [19, 10, 0, 44, 68, 0, 5]
}

test "a closed service stays while the period has a sailing of it, beside a later namesake" {
  var world = World()
  world.shipping.close(:petrel)
  expect listed(Logbook(world.shipping, 4)) == [(:albatross, false, 4), (:petrel, true, 4)]
  play_weeks(edit world.shipping, 4)
  expect listed(Logbook(world.shipping, 4)) == [(:albatross, false, 4)]
  expect balance_of(Logbook(world.shipping, 4), :suvarna) == [11, 3, 20, 13, 11, 0, 36]
  expect listed(Logbook(world.shipping, 13)) == [(:albatross, false, 4), (:petrel, true, 4)]

  _ = world.open([Leg { port: :tamoa }, Leg { port: :solano }])
  play_weeks(edit world.shipping, 1)
  expect listed(Logbook(world.shipping, 13))
    == [(:albatross, false, 4), (:petrel, true, 4), (:petrel, false, 2)]
}

test "a port's refusals are divided between no route and a backlog" {
  var shipping = World().shipping
  for port in Port.all { shipping.trade.set_exports(port, 40) }
  play_weeks(edit shipping, 13)
  expect Logbook(shipping, 13).ports[Int(Port.norhaven)].orders
    == Tally { filled: 283, no_box: 0, no_route: 192, backlog: 8 }
}

test "with every service closed, no legs are listed and nothing is spent" {
  var shipping = World().shipping
  for line in Line.all { shipping.close(line) }
  play_weeks(edit shipping, 8)
  book = Logbook(shipping, 4)
  expect book.services.is_empty() and not book.has_sailings()
  expect (book.dollars(), book.orders().filled) == (0, 0)
}

test "a leg that's in a loop twice has two rows, even before it has sailed" {
  var shipping = Shipping()
  play_weeks(edit shipping, 1)
  _ = shipping.open(loop_of([:meilun, :tamoa, :meilun, :tamoa]), 1, shipping.hour)
  expect not Logbook(shipping, 4).has_sailings()
  expect Logbook(shipping, 4).services[0].legs.map(log => (log.from, log.to))
    == [(:meilun, :tamoa), (:tamoa, :meilun), (:meilun, :tamoa), (:tamoa, :meilun)]

  // Each leg takes a week.
  play_weeks(edit shipping, 5)
  expect Logbook(shipping, 13).services[0].legs.map(log => log.sailings) == [2, 1, 1, 1]
}

// The opening world, with one more service that's drawn by keyboard.
fn with_tern(from: Port, to: Port) -> Shipping {
  var world = World()
  expect world.open([Leg { port: from }, Leg { port: to }]) == :tern
  world.shipping
}

// Tamoa exports 40, and Tern is switched this many times halfway through 26 weeks.
fn switched_halfway(times: Int) -> Shipping {
  var shipping = with_tern(:tamoa, :solano)
  shipping.trade.set_exports(:tamoa, 40)
  play_weeks(edit shipping, 13)
  for _ in 0..times { shipping.switch_class(:tern) }
  play_weeks(edit shipping, 13)
  shipping
}

test "larger ships carry more of Tamoa's trade, and each sailing counts at the size that it had" {
  set_time_limit(120s)
  shipping = switched_halfway(1)
  quarter = Logbook(shipping, 13)
  expect leg_of(quarter, :tern, :tamoa, :solano) == [18, 310, 0, 122, 4]
  expect leg_of(quarter, :tern, :solano, :tamoa) == [18, 21, 294, 117, 4]
  expect quarter.ports[Int(Port.tamoa)].orders.no_box == 169

  // That's 19 sailings of 12 slots, and 18 of 24.
  year = Logbook(shipping, 52)
  expect year.services.map(log => log.line) == [:albatross, :petrel, :tern]
  expect leg_of(year, :tern, :tamoa, :solano) == [37, 514, 0, 146, 21]
}

test "a service that's switched and switched straight back goes on as if it never had been" {
  set_time_limit(120s)
  shipping = switched_halfway(2)
  quarter = Logbook(shipping, 13)
  expect leg_of(quarter, :tern, :tamoa, :solano) == [18, 216, 0, 0, 18]
  expect quarter.ports[Int(Port.tamoa)].orders.no_box == 260
  expect shipping == switched_halfway(0)
}

test "a long loop can be worked by small ships" {
  set_time_limit(120s)
  var shipping = with_tern(:norhaven, :kaishan)
  shipping.switch_class(:tern)
  play_weeks(edit shipping, 52)
  book = Logbook(shipping, 52)
  expect leg_of(book, :tern, :norhaven, :kaishan) == [60, 37, 589, 94, 46]
  expect leg_of(book, :tern, :kaishan, :norhaven) == [60, 398, 0, 322, 11]
  expect book.dollars() == 851_618
}

test "a ship that's added after a switch sails at the chosen size" {
  var shipping = with_tern(:tamoa, :solano)
  shipping.switch_class(:tern)
  shipping.add_ship(:tern)
  play_weeks(edit shipping, 4)
  expect leg_of(Logbook(shipping, 4), :tern, :tamoa, :solano) == [9, 11, 0, 205, 0]
}
