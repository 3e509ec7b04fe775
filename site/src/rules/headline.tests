import ../world { World }
import ./fleet { Line }
import ./helpers { play_weeks }
import ./shipping { Shipping }

fn headline_of(shipping: Shipping, weeks: Size) -> Headline { Headline(Logbook(shipping, weeks)) }

fn shown(headline: Headline) -> List<Text> { Figure.all.map(figure => headline.show(figure)) }

fn changes(now: Headline, kept: Headline) -> List<Text> {
  Figure.all.map(figure => now.change_since(kept, figure))
}

test share {
  5, 2   => 3
  7, 2   => 4
  149, 4 => 37
  150, 4 => 38
  0, 13  => 0
  100, 0 => none
}

test "two more ships on Albatross change the next year's headline, by the figures as shown" {
  set_time_limit(120s)
  var shipping = World().shipping
  play_weeks(edit shipping, 52)
  kept = headline_of(shipping, 52)
  for _ in 0..2 { shipping.add_ship(:albatross) }
  play_weeks(edit shipping, 52)
  now = headline_of(shipping, 52)
  expect shown(kept) == ["50.2", "1.6", "24.0", "$18,518", "$369"]
  expect shown(now) == ["51.2", "0.5", "24.1", "$19,144", "$374"]
  expect changes(now, kept) == ["+1.0", "−1.1", "+0.1", "+$626", "+$5"]
  expect changes(kept, now) == ["−1.0", "+1.1", "−0.1", "−$626", "−$5"]
  expect changes(now, now) == ["0.0", "0.0", "0.0", "$0", "$0"]
}

test "the cost of an order is rounded to the nearest dollar" {
  var shipping = World().shipping
  expect headline_of(shipping, 4).show(:order_cost) == "$222"
  shipping.is_planning = false
  play_weeks(edit shipping, 4)
  expect headline_of(shipping, 4).show(:order_cost) == "$63"
}

test "with no order filled, the cost of one is a dash, and so is any difference in it" {
  var shipping = World().shipping
  busy = headline_of(shipping, 4)
  for line in Line.all { shipping.close(line) }
  play_weeks(edit shipping, 8)
  idle = headline_of(shipping, 4)
  expect shown(idle) == ["0.0", "0.0", "73.0", "$0", "–"]
  expect changes(idle, busy) == ["−50.0", "0.0", "+50.0", "−$11,086", "–"]
  expect changes(busy, idle)[4] == "–" and changes(idle, idle)[4] == "–"
}

fn period_of(first_week: Int, weeks: Int) -> Text {
  Headline { first_week, weeks, values: [] }.period()
}

test period_of {
  2, 13 => "Year 1, weeks 3 to 15"
  0, 52 => "Year 1, weeks 1 to 52"
  49, 4 => "Year 1, week 50 to year 2, week 1"
  52, 4 => "Year 2, weeks 1 to 4"
}
