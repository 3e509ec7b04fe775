import ../map/course { Leg }
import ../world { World }
import ./helpers { loop_of }

fn play_weeks(edit shipping: Shipping, weeks: Int) {
  for _ in 0..weeks * 168 { shipping.play_hour() }
}

fn five(log: LegLog) -> List<Int> { [log.sailings, log.full, log.empty, log.spare, log.packed] }

fn leg_of(book: Logbook, line: Line, from: Port, to: Port) -> List<Int> {
  service = book.services.first_where(log => log.line == line) else never
  five(service.legs.first_where(log => log.from == from and log.to == to) else never)
}

fn balance_of(book: Logbook, port: Port) -> List<Int> {
  Balance { start, unpacked, canceled, landed, filled, lifted, end } = book.ports[Int(port)].balance
  [start, unpacked, canceled, landed, filled, lifted, end]
}

fn listed(book: Logbook) -> List<(Line, Bool, Int)> {
  book.services.map(log => (log.line, log.is_closed, Int(log.legs.size)))
}

test "the logbook covers the weeks before the page opened, or as many as there have been" {
  shipping = World().shipping
  expect (Logbook(shipping, 13).first_week, Logbook(shipping, 13).weeks) == (2, 13)

  all = Logbook(shipping, 52)
  expect (all.first_week, all.weeks, all.orders().filled, all.dollars()) == (0, 15, 689, 46_665)
  expect balance_of(all, :norhaven) == [30, 160, 0, 0, 30, 0, 160]

  month = Logbook(shipping, 4)
  expect leg_of(month, :albatross, :kaishan, :norhaven) == [5, 120, 0, 0, 5]
  expect leg_of(month, :albatross, :bellmouth, :meilun) == [5, 11, 88, 21, 2]
  expect (month.orders().filled, month.dollars()) == (200, 44_345)
}

test "after a year alone, the logbook shows the full ships that starve Kaishan" {
  set_time_limit(120s)
  var shipping = World().shipping
  play_weeks(edit shipping, 52)
  book = Logbook(shipping, 52)
  expect leg_of(book, :albatross, :meilun, :kaishan) == [62, 818, 577, 93, 45]
  expect leg_of(book, :petrel, :solano, :suvarna) == [65, 269, 560, 731, 4]

  kaishan = book.ports[Int(Port.kaishan)]
  expect kaishan.orders == Tally { filled: 730, no_box: 85, no_route: 142, backlog: 0 }
  expect balance_of(book, :kaishan) == [24, 145, 0, 574, 730, 0, 13]
  expect kaishan.sources == [371, 194, 0, 0, 0, 165, 0, 0, 0]
  expect (book.lifts(), book.hours_aboard, book.dollars()) == (1767, 697_878, 962_928)
}

test "with the planner off nothing is lifted, but the empties that were at sea still cost" {
  var shipping = World().shipping
  shipping.is_planning = false
  play_weeks(edit shipping, 4)
  book = Logbook(shipping, 4)
  expect book.services.flat_map(log => log.legs).map(log => log.empty) == List.filled(8, 0)
  expect (book.lifts(), book.dollars(), book.orders().filled) == (0, 10_961, 174)
  expect balance_of(book, :meilun) == [19, 10, 0, 44, 68, 0, 5]
}

test "a closed service stays while the period has a sailing of it, beside a later namesake" {
  var world = World()
  world.shipping.fleet.close(:petrel)
  expect listed(Logbook(world.shipping, 4)) == [(:albatross, false, 4), (:petrel, true, 4)]
  play_weeks(edit world.shipping, 4)
  expect listed(Logbook(world.shipping, 4)) == [(:albatross, false, 4)]
  expect balance_of(Logbook(world.shipping, 4), :suvarna) == [11, 3, 20, 13, 11, 0, 36]
  expect listed(Logbook(world.shipping, 13)) == [(:albatross, false, 4), (:petrel, true, 4)]

  _ = world.open([Leg { port: :tamoa }, Leg { port: :solano }])
  play_weeks(edit world.shipping, 1)
  expect listed(Logbook(world.shipping, 13))
    == [(:albatross, false, 4), (:petrel, true, 4), (:petrel, false, 2)]
}

test "a port's refusals are divided between no route and a backlog" {
  var shipping = World().shipping
  for port in Port.all { shipping.trade.set_exports(port, 40) }
  play_weeks(edit shipping, 13)
  expect Logbook(shipping, 13).ports[Int(Port.norhaven)].orders
    == Tally { filled: 283, no_box: 0, no_route: 192, backlog: 8 }
}

test "with every service closed, no legs are listed and nothing is spent" {
  var shipping = World().shipping
  for line in Line.all { shipping.fleet.close(line) }
  play_weeks(edit shipping, 8)
  book = Logbook(shipping, 4)
  expect book.services.is_empty() and not book.has_sailings()
  expect (book.dollars(), book.orders().filled) == (0, 0)
}

test "a leg that's in a loop twice has two rows, even before it has sailed" {
  var shipping = Shipping()
  play_weeks(edit shipping, 1)
  _ = shipping.fleet.open(loop_of([:meilun, :tamoa, :meilun, :tamoa]), 1, shipping.hour)
  expect not Logbook(shipping, 4).has_sailings()
  expect Logbook(shipping, 4).services[0].legs.map(log => (log.from, log.to))
    == [(:meilun, :tamoa), (:tamoa, :meilun), (:meilun, :tamoa), (:tamoa, :meilun)]

  // Each leg takes a week.
  play_weeks(edit shipping, 5)
  expect Logbook(shipping, 13).services[0].legs.map(log => log.sailings) == [2, 1, 1, 1]
}
