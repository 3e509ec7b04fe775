// Ships in one harbor nudge each other aside, and drift back once there's room. This only moves
// their pictures. It's worked out on the sheet, where a hull is the same size everywhere.
import shading { Vec2, vec2 }
import ../map/chart
import ../map/globe { View }
import ../map/harbors { Harbor, harbor_of }
import ../picture/hulls { Hull }
import ../rules/ports { Port }
import ./vessels { Vessel }

// Ships begin to keep clear of each other this many degrees from a berth.
const harbor_reach: F32 = 26

// A ship that would have to go further than this from its place slips through the crowd instead.
const most_aside: F32 = 20

// These are in units of the sheet an hour.
const drift_speed: F32 = 0.6
const nudge_speed: F32 = 3

// A crowd that hasn't settled in this many rounds goes on in the next frame.
const most_rounds = 100

pub fn make_room(edit vessels: [Vessel], view: View, hours: F32) {
  before = vessels.map(vessel => vessel.aside)
  for edit vessel in vessels { vessel.aside -= at_most(vessel.aside, drift_speed * hours) }
  spread(edit vessels, view, _ => true)
  for ship, was in before {
    wanted = at_most(vessels[ship].aside, most_aside)
    vessels[ship].aside = was + at_most(wanted - was, nudge_speed * hours)
  }

  // That was gentle, but moored ships can't wait for room, as when a new one appears among them.
  spread(edit vessels, view, vessel => not vessel.is_at_sea)
}

fn at_most(step: Vec2, length: F32) -> Vec2 {
  if step.length() <= length { step } else { step.normalize_or_zero() * length }
}

// Pushes apart the wanted ships that are in harbors. Two harbors' crowds may meet.
fn spread(edit vessels: [Vessel], view: View, is_wanted: fn(Vessel) -> Bool) {
  var ships = List<(Size, Harbor)>()
  for ship, vessel in vessels {
    if vessel.presence == 0 or not is_wanted(vessel) { continue }
    if harbor_near(vessel.place) is some(harbor) { ships.push((ship, harbor)) }
  }

  var outlines = vessels.map(vessel => Outline(vessel, view))
  for _ in 0..most_rounds {
    var is_settled = true
    for index, one in ships {
      for other in ships[..index] {
        push = outlines[one.0].push(outlines[other.0]) else continue
        total = readiness(vessels[one.0]) + readiness(vessels[other.0])
        for ((ship, harbor), way) in [(one, push * -1), (other, push)] {
          step = way * (readiness(vessels[ship]) / total)
          nudge(edit vessels[ship], step, harbor, view)
          outlines[ship] = Outline(vessels[ship], view)
        }

        is_settled = false
      }
    }

    if is_settled { return }
  }
}

fn harbor_near(place: Vec2) -> Harbor? {
  port = try Port.all.min_by(
    port => globe.offset(harbor_of(port).berth(), place).length().to_int_clamped()
  )
  harbor = harbor_of(port)
  if globe.offset(harbor.berth(), place).length() < harbor_reach { harbor } else { none }
}

// A ship gives way more readily if it's at sea, or is fading in or out.
fn readiness(vessel: Vessel) -> F32 {
  if vessel.is_at_sea or vessel.presence < 1 { 2 } else { 1 }
}

// No ship is pushed toward the pier or aground, so a crowd spreads along the shore and out to sea.
fn nudge(edit vessel: Vessel, step: Vec2, harbor: Harbor, view: View) {
  var aside = vessel.aside + step
  if aside.x * harbor.landward > 0 { aside.x = 0 }
  if not chart.is_navigable(view.to_place(view.to_sheet(vessel.place) + aside)) {
    aside = vessel.aside - vec2(harbor.landward * step.length(), 0)
  }

  vessel.aside = aside
}

// A hull with its fenders: all that's within `radius` of a line that runs `keel` each way.
data Outline { center: Vec2, keel: Vec2, radius: F32 }

fn Outline.new(vessel: Vessel, view: View) -> Outline {
  hull = Hull(vessel, view)
  deck = hull.half_deck()
  Outline {
    center: hull.center + hull.forward * 0.3,
    keel: hull.forward * (deck.x + 0.6),
    radius: deck.y + 0.9,
  }
}

// The shortest move that takes `other` clear of this one, or none if it's clear already. That's
// either square to one of the keels, or along a line between two of their ends.
fn Outline.push(self, other: Outline) -> Vec2? {
  gap = other.center - @center
  if gap.length() > @keel.length() + other.keel.length() + @radius + other.radius { return none }
  (sum, difference) = (@keel + other.keel, @keel - other.keel)
  ways = [
    @keel.perpendicular(),
    other.keel.perpendicular(),
    gap + sum,
    gap - sum,
    gap + difference,
    gap - difference,
  ]

  var least: F32 = 999, direction = Vec2.zero()
  for way in ways {
    if way.length() < 0.001 { continue }
    axis = way.normalize_or_zero() * (if way.dot(gap) < 0 { -1 } else { 1 })
    reach = @radius + other.radius + axis.dot(@keel).abs() + axis.dot(other.keel).abs()
    depth = reach - axis.dot(gap)
    if depth < 0.02 { return none }
    if depth < least { (least, direction) = (depth, axis) }
  }

  direction * least
}
