import ./helpers { loop_of }
import ./tally

// Meilun would export 40 a week, of which about 12 are for Bellmouth, and nobody else exports. A
// ship calls at each of the two every week.
fn one_way_trade() -> Shipping {
  var shipping = Shipping()
  for port in Port.all { shipping.trade.set_exports(port, 0) }
  shipping.trade.set_exports(:meilun, 40)
  _ = shipping.fleet.open(loop_of([:meilun, :bellmouth]), 2, 0)
  shipping
}

fn play_weeks(edit shipping: Shipping, weeks: Int) {
  for _ in 0..weeks * week_hours { shipping.play_hour() }
}

fn all_weeks(shipping: Shipping) -> Tally {
  tally.total(shipping.past_weeks.map(week => tally.total(week)))
}

test "with no services, every order is refused and no box moves" {
  var shipping = Shipping()
  play_weeks(edit shipping, 1)
  expect all_weeks(shipping) == Tally { no_ship: 73 }
  expect shipping.ledger.containers == Ledger().containers
}

test "one-way trade piles empties on the importer and starves the exporter" {
  var shipping = one_way_trade()
  play_weeks(edit shipping, 14)
  expect shipping.ledger.empties_at(:bellmouth) == 160 and shipping.ledger.empties_at(:meilun) == 0

  // Three of the weeks are a holiday, with half of the orders.
  total = all_weeks(shipping)
  expect total.filled == 80 and total.no_box > 60 and total.orders() == 11 * 40 + 3 * 20
}

test "a port fills its orders evenly through the week" {
  var shipping = one_way_trade()
  for _ in 0..84 { shipping.play_hour() }
  left = shipping.ledger.needs(:meilun)
  expect left == 6 and shipping.tallies[Int(Port.meilun)].filled is 6 | 7
}

test "a service that's too small makes the exporter refuse orders, and not hoard boxes" {
  var shipping = Shipping()
  _ = shipping.fleet.open(loop_of([:meilun, :bellmouth], 2000, :feeder), 1, 0)
  play_weeks(edit shipping, 10)
  expect 20 <= shipping.ledger.booked_at(:meilun) < 28
}

test "closing a service brings every box ashore, and empties it" {
  var shipping = one_way_trade()
  play_weeks(edit shipping, 3)
  shipping.fleet.close(:albatross)
  play_weeks(edit shipping, 3)
  expect shipping.fleet.services.is_empty() and shipping.ledger.slots.sum() == 0
  expect shipping.ledger.containers.all(box => box.status is :empty(_))
}
