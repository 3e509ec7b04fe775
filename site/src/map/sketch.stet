// A loop that's being drawn with the pointer.
import shading { Vec2 }
import ../rules/ports { Port }
import ./course { Leg }
import ./globe
import ./harbors
import ./lane { Lane }

const most_legs = 12
const most_waypoints = 200
const waypoint_spacing: F32 = 5

// `lanes` has one for each leg but the last, which is still being drawn, as far as `tip`.
pub type Sketch {
  pub readonly legs: List<Leg>,
  pub readonly lanes: List<Lane> = [],
  pub readonly tip: Vec2,
} where legs.size >= 1

pub fn Sketch.new(port: Port, tip: Vec2) -> Sketch { Sketch { legs: [Leg { port }], tip } }

pub fn Sketch.last_leg(self) -> Leg { @legs[@legs.size - 1] }

// A quick hand can pass right over a port between two events, so this goes in short steps.
pub fn Sketch.draw_to(edit self, place: Vec2) {
  way = globe.offset(@tip, place)
  steps = (way.length() / 2).ceil().to_int_clamped(1, 200)
  for _ in 0..steps {
    @tip += way / F32(steps)
    if harbors.port_at(@tip) is some(port) { @call_at(port) } else { @leave_waypoint() }
  }
}

// Goes to a port without touching any on the way. Returns false if that adds no stop.
pub fn Sketch.jump_to(edit self, port: Port) -> Bool {
  stops = @legs.size
  @tip = harbors.harbor_of(port).beacon()
  @call_at(port)
  @legs.size > stops
}

fn Sketch.call_at(edit self, port: Port) {
  if port == @last_leg().port or @legs.size == most_legs { return }
  @lanes.push(@last_leg().lane_to(port))
  @legs.push(Leg { port })
}

fn Sketch.leave_waypoint(edit self) {
  tip = @tip
  edit waypoints = @legs[@legs.size - 1].waypoints
  is_crowded = waypoints.last() is some(last) and (tip - last).length() < waypoint_spacing
  if not is_crowded and waypoints.size < most_waypoints { waypoints.push(tip) }
}

// The loop is closed whether or not it was drawn back to its start. It needs two ports.
pub fn Sketch.finish(self) -> List<Leg>? {
  count = if @last_leg().port == @legs[0].port { @legs.size - 1 } else { @legs.size }
  if count < 2 { return none }
  copy @legs[..count]
}
