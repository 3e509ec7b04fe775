// The few figures that sum up a logbook, by which two networks are compared.
import ./calendar { year_weeks }
import ./logbook { Logbook }

// Orders are counted in tenths, and money in whole dollars.
pub table Figure | title: Str       | is_money: Bool {
  filled         | "Filled a week"  | false
  lost           | "Lost a week"    | false
  refused        | "Refused a week" | false
  weekly_cost    | "Cost a week"    | true
  order_cost     | "Cost an order"  | true
}

// `values` has each Figure, rounded as it's shown. The cost of an order is none if none was filled.
pub type Headline { first_week: Int, weeks: Int, values: List<Int?> }

pub fn Headline.new(book: Logbook) -> Headline {
  Headline {
    first_week: book.first_week,
    weeks: book.weeks,
    values: Figure.all.map(figure => measure(book, figure)),
  }
}

fn measure(book: Logbook, figure: Figure) -> Int? {
  orders = book.orders()
  match figure {
    :filled => share(10 * orders.filled, book.weeks)
    :lost => share(10 * orders.no_box, book.weeks)
    :refused => share(10 * orders.refused(), book.weeks)
    :weekly_cost => share(book.dollars(), book.weeks)
    :order_cost => share(book.dollars(), orders.filled)
  }
}

// To the nearest whole number, with halves rounded up.
fn share(total: Int, parts: Int) -> Int? {
  claim (result is none) == (parts <= 0)
  claim if result is some(each) { -parts < 2 * (each * parts - total) <= parts }

  if parts <= 0 { return none }
  (2 * total + parts).floor_div(2 * parts)
}

pub fn Headline.period(self) -> Text {
  last_week = @first_week + @weeks - 1
  (first_year, first) = (@first_week / year_weeks + 1, @first_week % year_weeks + 1)
  (last_year, last) = (last_week / year_weeks + 1, last_week % year_weeks + 1)
  if first_year == last_year { return "Year {first_year}, weeks {first} to {last}" }
  "Year {first_year}, week {first} to year {last_year}, week {last}"
}

pub fn Headline.show(self, figure: Figure) -> Text {
  value = @values[Int(figure)] else return "–"
  figure.write(value)
}

pub fn Headline.change_since(self, kept: Headline, figure: Figure) -> Text {
  (some(now), some(before)) = (@values[Int(figure)], kept.values[Int(figure)]) else return "–"
  sign = if now > before { "+" } else if now < before { "−" } else { "" }
  sign + figure.write((now - before).abs())
}

fn Figure.write(self, value: Int) -> Text {
  if @is_money { "${value.with_commas()}" } else { "{value / 10}.{value % 10}" }
}
