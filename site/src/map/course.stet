// The loop that a service follows over the sea.
import shading { Vec2, vec2 }
import ../rules/ports { Port }
import ../rules/service { Service, Stop }
import ./harbors { berth_reach, harbor_of }
import ./lane { Lane }

// A port, and the way that was drawn from it toward the next one.
pub data Leg { port: Port, waypoints: List<Vec2> = [] }

// Each lane leads from the port in the same position to the next, and the last back to the first.
pub type Course { pub readonly ports: List<Port>, pub readonly lanes: List<Lane> }
  where 2 <= ports.size and ports.size == lanes.size

pub fn Leg.lane_to(self, next: Port) -> Lane {
  Lane(harbor_of(@port).berth(), @waypoints, harbor_of(next).berth())
}

pub fn Course.new(legs: [Leg]) -> Course {
  require legs.size >= 2

  ports = legs.map(leg => leg.port)
  lanes = List.filled_by(
    legs.size,
    leg => Lane(mooring(ports, leg), legs[leg].waypoints, mooring(ports, leg + 1)),
  )
  Course { ports, lanes }
}

// A service moors toward the side of the berth that its loop is on. So two that meet at a port
// have less far to move aside.
fn mooring(ports: [Port], stop: Int) -> Vec2 {
  berths = [-1, 0, 1].map(step => harbor_of(ports[(stop + step).floor_mod(ports.size)]).berth())
  lean = (berths[0].y + berths[2].y) / 2 - berths[1].y
  berths[1] + vec2(0, (lean / 4).clamp(-berth_reach, berth_reach))
}

pub fn Course.service(self) -> Service {
  stops = List.filled_by(@ports.size, leg => Stop {
    port: @ports[leg],
    sailing_hours: @lanes[leg].sailing_hours(),
  })

  Service(stops)
}
