// Where each ship is on the map, worked out from its timetable.
import shading { Vec2, direction, mix, saturate, smoothstep, vec2 }
import ../map/course { Course }
import ../rules/fleet { Line }
import ../rules/service { Class, Service, Ship, hours_in_port }
import ../rules/shipping { Shipping }

// `presence` rises to 1 as a ship joins a service, and falls to 0 once it's laid up. It's drawn
// `aside` from its place, in units of the sheet, while another ship is in the way.
pub data Vessel {
  place: Vec2 = Vec2.zero(),
  heading: Vec2 = vec2(1, 0),
  line: Line = :albatross,
  class: Class = :liner,
  is_at_sea: Bool = false,
  presence: F32 = 0,
  aside: Vec2 = Vec2.zero(),
}

pub fn update(
  edit vessels: [Vessel],
  shipping: Shipping,
  courses: Map<Line, Course>,
  hours: F64,
  seconds: F32,
) {
  for line, service in shipping.fleet.services {
    for ship in service.ships {
      presence = saturate(vessels[ship.id].presence + seconds * 2)
      aside = copy vessels[ship.id].aside
      vessels[ship.id] = Vessel {
        ..locate(service, courses[line], ship, hours),
        line,
        class: hull_for(shipping.ledger.slots[ship.id]),
        presence,
        aside,
      }
    }
  }

  for id in shipping.fleet.idle_ships() {
    vessels[id].presence = saturate(vessels[id].presence - seconds * 0.7)
    vessels[id].is_at_sea = false
  }
}

// A ship that's shrinking is drawn large until it has a small ship's slots.
fn hull_for(slots: Size) -> Class {
  if slots > Class.feeder.slots { :liner } else { :feeder }
}

fn locate(service: Service, course: Course, ship: Ship, hours: F64) -> Vessel {
  progress = service.progress(ship, hours.floor().to_int_clamped())
  since_arrival = F32(progress.hours) + F32(hours - hours.floor())
  lane = course.lanes[progress.stop]
  if progress.hours < hours_in_port {
    inward = course.lanes[(progress.stop - 1).floor_mod(course.lanes.size)].heading(1)
    heading = swing(inward, lane.heading(0), smoothstep(0, hours_in_port, since_arrival))
    return Vessel { place: lane.at(0), heading }
  }

  // A ship gathers way as it leaves, and slows as it comes in.
  sailed = (since_arrival - hours_in_port) / F32(service.stops[progress.stop].sailing_hours)
  along = mix(sailed, smoothstep(0, 1, sailed), 0.4)
  Vessel { place: lane.at(along), heading: lane.heading(along), is_at_sea: true }
}

fn swing(from: Vec2, to: Vec2, fraction: F32) -> Vec2 {
  from.rotate(direction(from.cross(to).atan2(from.dot(to)) * fraction))
}
