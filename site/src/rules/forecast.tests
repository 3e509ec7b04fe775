import ./helpers { loop_of }

// All of the boxes begin at `home`, and the first week's orders have just been taken.
fn shuttle_from(home: Port) -> Shipping {
  var shipping = Shipping(homes: [home])
  _ = shipping.fleet.open(loop_of([:bellmouth, :meilun], 48), 1, 0)
  shipping.play_hour()
  shipping
}

fn supply_at(port: Port, shipping: Shipping, until: Int) -> Int {
  events(shipping, Routes(shipping.fleet))
    .filter(event => event.port == port and event.hour <= until)
    .sum(event => if event.what is :supply(boxes) { Int(boxes) } else { 0 })
}

test "the planner isn't offered the boxes that a port needs this week" {
  shipping = shuttle_from(:meilun)
  (empties, needs) = (shipping.ledger.empties_at(:meilun), shipping.ledger.needs(:meilun))
  expect needs > 0 and supply_at(:meilun, shipping, 1) == empties - needs
}

test "imports are expected to come free in the very hour that they do" {
  first_day = shuttle_from(:meilun)
  var later = copy first_day
  later.trade.set_exports(:bellmouth, 0)

  // The ship is back at hour 169, and unpacking takes 72 more.
  while later.hour <= 241 { later.play_hour() }
  expect supply_at(:bellmouth, first_day, 240) == 0
  expect supply_at(:bellmouth, first_day, 241) == later.ledger.empties_at(:bellmouth) > 0
}

test "boxes are rushed to a port that's short, if they can get there within the week" {
  var shipping = shuttle_from(:bellmouth)
  expect shipping.ledger.shortage_at(:meilun) > 0
  while shipping.hour <= week_hours { shipping.play_hour() }

  // That was on top of the boxes for the second week, which has just begun.
  expect shipping.past_weeks[0][Int(Port.meilun)].no_box == 0
  expect shipping.ledger.shortage_at(:meilun) == 0
}
