// Ways for a test to set up the trade and play it, with no page.
import ./calendar { week_hours }
import ./forecast
import ./outlook { Outlook }
import ./ports { Port }
import ./routes { Routes }
import ./service { Class, Service, Stop }
import ./shipping { Shipping }

// A loop whose legs all take the same time.
pub fn loop_of(ports: [Port], sailing_hours: Size = 132, class: Class = :liner) -> Service {
  Service { stops: ports.map(port => Stop { port, sailing_hours }), class }
}

// Stops just before this hour is played.
pub fn play_until(edit shipping: Shipping, hour: Int) {
  while shipping.hour < hour { shipping.play_hour() }
}

pub fn play_weeks(edit shipping: Shipping, weeks: Int) {
  play_until(edit shipping, shipping.hour + weeks * week_hours)
}

pub fn outlook_of(shipping: Shipping) -> Outlook {
  forecast.look_ahead(shipping, Routes(shipping.fleet))
}
