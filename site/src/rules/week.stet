// What's written down about each week, as it happens.
import ./fleet { Line }
import ./journal { Meter }
import ./ports { Port, port_count }
import ./service { Service }
import ./tally { Tally }

// A service's name and loop, which are remembered after it has closed.
pub data Itinerary { serial: Int, line: Line, ports: List<Port> }

pub fn Itinerary.new(line: Line, service: Service) -> Itinerary {
  Itinerary { serial: service.serial, line, ports: service.stops.map(stop => stop.port) }
}

// A ship's slots as it left the stop that has the number `leg`.
pub data Sailing { itinerary: Itinerary, leg: Size, full: Size, empty: Size, spare: Size }

// `meters` has each port's reading from before the week's first hour. `hours_aboard` adds up the
// empties that were on ships at the end of each hour.
pub data Week {
  meters: List<Meter>,
  tallies: List<Tally> = List.filled(port_count, Tally {}),
  sailings: List<Sailing> = [],
  hours_aboard: Int = 0,
}
