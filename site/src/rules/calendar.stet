// Time is counted in whole hours from the start of the first year.
import ./ports { Shore }

pub const day_hours = 24
pub const week_hours = 7 * day_hours
pub const year_weeks = 52

// A season changes what one shore exports, to `percent` of the usual amount.
pub table Season | news: Str                                       | shore: Shore | percent: Int {
  steady         | "Steady trade"                                  | :isles       | 100
  lanterns       | "Lantern holiday: the east exports half"        | :east        | 50
  harvest        | "Harvest: the west exports double"              | :west        | 200
  rush           | "Midwinter rush: the east exports a third more" | :east        | 133
}

table season_in_year(week: Int) -> Season {
  2..=4   => :lanterns
  29..=34 => :harvest
  40..=47 => :rush
  else    => :steady
}

pub fn season_of(week: Int) -> Season { season_in_year(week.floor_mod(year_weeks)) }
