// A service is a loop of ports, and the ships that go round it on a fixed timetable.
import ./calendar { week_hours }
import ./containers { ShipId }
import ./ports { Port }

pub const hours_in_port = 36

pub table Class | slots: Size {
  feeder        | 12
  liner         | 24
}

pub fn Class.other(self) -> Class {
  if self is :feeder { :liner } else { :feeder }
}

// `sailing_hours` is how long it takes to reach the next stop.
pub data Stop { port: Port, sailing_hours: Size }

// The ship reaches the first stop at the hour `start`, and again after each round trip. One that's
// retiring goes no further than its next port. The ledger has its size.
pub data Ship { id: ShipId, start: Int, is_retiring: Bool = false }

// A ship arrived at this stop `hours` ago. It's at sea again once those pass `hours_in_port`.
pub data Progress { stop: Size, hours: Size }

// `class` is the size that's been chosen, which its ships take on as they call. The fleet gives
// each service that it opens a new `serial`, since names are used again.
pub data Service { stops: List<Stop>, class: Class, ships: List<Ship> = [], serial: Int = 0 }
  where stops.size >= 2

// A short loop starts with small ships.
pub fn Service.new(stops: [Stop]) -> Service {
  require stops.size >= 2
  claim result.stops == stops and result.ships.is_empty()

  // A loop of up to three weeks, with a day and a half in each port, gets ships of 12 slots.
  spec hours = stops.sum(stop => 36 + stop.sailing_hours)
  claim result.class.slots == if hours <= 21 * 24 { 12 } else { 24 }

  is_short = stops.sum(stop => stop.hours()) <= 3 * week_hours
  Service { stops, class: if is_short { :feeder } else { :liner } }
}

// The time from arriving here to arriving at the next stop.
pub fn Stop.hours(self) -> Size { hours_in_port + @sailing_hours }

pub fn Service.round_trip(self) -> Size { @stops.sum(stop => stop.hours()) }

pub fn Service.ships_for_weekly_calls(self) -> Size { @round_trip().ceil_div(week_hours) }

pub fn Service.working_ships(self) -> List<Ship> { @ships.filter(ship => not ship.is_retiring) }

// A service stops running when its last ship is told to withdraw, and not when that reaches port.
pub fn Service.is_running(self) -> Bool { @ships.any(ship => not ship.is_retiring) }

pub fn Service.progress(self, ship: Ship, hour: Int) -> Progress {
  var hours = (hour - ship.start).floor_mod(@round_trip()), stop = 0
  while hours >= @stops[stop].hours() {
    hours -= @stops[stop].hours()
    stop += 1
  }

  Progress { stop, hours }
}

// Each port that a ship reaches after this stop, in order, with the hours that it takes.
pub fn Service.onward(self, stop: Size) -> List<(Port, Int)> {
  var reached = List<(Port, Int)>(), hours = 0
  for leg in stop..stop + @stops.size - 1 {
    hours += @stops[leg % @stops.size].hours()
    reached.push((@stops[(leg + 1) % @stops.size].port, hours))
  }

  reached
}

// The `start` that would put another ship in the middle of the longest wait between two.
pub fn Service.widest_gap(self, hour: Int) -> Int {
  starts = @working_ships().map(ship => ship.start.floor_mod(@round_trip())).sorted()
  first = starts.first() else return hour + 1
  ends = starts[1..] + [first + @round_trip()]
  var widest = 0
  for gap in 1..starts.size {
    if ends[gap] - starts[gap] > ends[widest] - starts[widest] { widest = gap }
  }

  (starts[widest] + ends[widest]) / 2
}
