// All that the page shows. Nothing here is on the GPU, so the world goes on if that's lost.
import shading { vec2 }
import ./map/course { Course, Leg }
import ./map/globe { View }
import ./motion/berthing
import ./motion/stowage { Stowage }
import ./motion/vessels { Vessel }
import ./motion/wakes { Wakes }
import ./rules/calendar { week_hours }
import ./rules/containers { ship_count }
import ./rules/diary { Diary }
import ./rules/fleet { Line }
import ./rules/ports { Port }
import ./rules/shipping { Shipping }

const hours_a_second = 20.0

// The trade has been going for a while when the page opens, so that there's something to see.
const weeks_before_opening = 15

// `hours` is the time in the world, and `seconds` the time on the page, for the waves and clouds.
pub type World {
  pub view: View = View {},
  pub shipping: Shipping,
  pub diary: Diary? = none,
  pub readonly stowage: Stowage,
  pub readonly courses: Map<Line, Course> = Map(),
  pub readonly vessels: List<Vessel> = List.filled(ship_count, Vessel {}),
  pub readonly wakes: Wakes = Wakes(),
  pub readonly hours: F64 = 0.0,
  pub readonly seconds: F64 = 0.0,
}

const northern_loop = [
  Leg { port: :meilun },
  Leg { port: :kaishan, waypoints: [vec2(30, -51), vec2(0, -52), vec2(-30, -50)] },
  Leg { port: :norhaven },
  Leg {
    port: :bellmouth,
    waypoints: [vec2(-45, -21), vec2(-18, -28), vec2(18, -27), vec2(45, -17)],
  },
]

const southern_loop = [
  Leg { port: :suvarna },
  Leg { port: :meilun, waypoints: [vec2(38, -1), vec2(10, -5), vec2(-30, -3)] },
  Leg { port: :bellmouth },
  Leg { port: :solano, waypoints: [vec2(-25, 46), vec2(0, 48), vec2(25, 49)] },
]

pub fn World.new() -> World {
  // The containers begin where they're wanted, in proportion to each port's exports.
  shipping = Shipping(homes: Port.all.flat_map(port => List.filled(port.exports, port)))
  var world = World { shipping, stowage: Stowage(shipping.ledger.containers) }
  for legs in [northern_loop, southern_loop] {
    _ = world.open(legs, ships: 6) catch _ { panic("there are ships for the first services") }
  }

  for _ in 0..weeks_before_opening * week_hours / 4 { world.advance(4, 1) }
  world
}

// Unless it's told how many ships, a service takes enough to call at each port once a week.
pub fn World.open(edit self, legs: [Leg], ships: Size? = none) -> Line {
  course = Course(legs)
  service = course.service()
  line = @shipping.open(service, ships else service.ships_for_weekly_calls(), @shipping.hour)
  @courses[line] = course
  line
}

pub fn World.step(edit self, seconds: F64, pace: F64 = 1.0) {
  @seconds += seconds
  @advance(seconds * pace * hours_a_second, F32(seconds))
}

fn World.advance(edit self, hours: F64, seconds: F32) {
  @hours += hours
  if F64(@shipping.hour) <= @hours {
    while F64(@shipping.hour) <= @hours { @shipping.play_hour() }
    @stowage.follow(@shipping.ledger.containers, @hours)
  }

  if edit @diary is some(story) { story.note(hours, @stowage.boxes[story.id].box.status) }
  @stowage.fade(hours)
  vessels.update(edit @vessels, @shipping, @courses, @hours, seconds)
  berthing.make_room(edit @vessels, @view, F32(hours))
  @wakes.trail(@vessels, @shipping.ledger, @hours)
}
