// The loop that a service follows over the sea.
import shading { Vec2 }
import ../rules/calendar { week_hours }
import ../rules/ports { Port }
import ../rules/service { Service, Stop }
import ./harbors { harbor_of }
import ./lane { Lane }

// A port, and the way that was drawn from it toward the next one.
pub data Leg { port: Port, waypoints: List<Vec2> = [] }

// Each lane leads from the port in the same position to the next, and the last back to the first.
pub type Course { pub readonly ports: List<Port>, pub readonly lanes: List<Lane> }
  where 2 <= ports.size and ports.size == lanes.size

pub fn Leg.lane_to(self, next: Port) -> Lane {
  Lane(harbor_of(@port).berth(), @waypoints, harbor_of(next).berth())
}

pub fn Course.new(legs: [Leg]) -> Course {
  require legs.size >= 2

  lanes = List.filled_by(legs.size, leg => legs[leg].lane_to(legs[(leg + 1) % legs.size].port))
  Course { ports: legs.map(leg => leg.port), lanes }
}

// A short loop is worked by small ships.
pub fn Course.service(self) -> Service {
  stops = List.filled_by(@ports.size, leg => Stop {
    port: @ports[leg],
    sailing_hours: @lanes[leg].sailing_hours(),
  })

  is_short = stops.sum(stop => stop.hours()) <= 3 * week_hours
  Service { stops, class: if is_short { :feeder } else { :liner } }
}
