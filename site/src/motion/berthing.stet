// Ships in one harbor nudge each other aside, and drift back once there's room. This only moves
// their pictures. It's worked out on the sheet, where a hull is the same size everywhere.
import shading { Vec2, vec2 }
import ../map/chart
import ../map/globe { View }
import ../map/harbors { Harbor, harbor_of }
import ../picture/hulls { Hull }
import ../rules/ports { Port }
import ./vessels { Vessel }

// Ships begin to keep clear of each other this many degrees from a berth.
const harbor_reach: F32 = 26

// A ship that would have to go further than this from its place slips through the crowd instead.
const most_aside: F32 = 20

// These are in units of the sheet an hour.
const drift_speed: F32 = 0.6
const nudge_speed: F32 = 3

const berths = Port.all.map(port => harbor_of(port).berth())

pub fn make_room(edit vessels: [Vessel], view: View, hours: F32) {
  before = vessels.map(vessel => vessel.aside)
  for edit vessel in vessels { vessel.aside -= at_most(vessel.aside, drift_speed * hours) }
  callers = callers_among(vessels)
  spread(edit vessels, callers, view, 8)
  for ship, was in before {
    wanted = at_most(vessels[ship].aside, most_aside)
    vessels[ship].aside = was + at_most(wanted - was, nudge_speed * hours)
  }

  // That was gentle, but moored ships can't wait for room, as when a new one appears among them.
  moored = callers.filter(caller => not vessels[caller.ship].is_at_sea)
  spread(edit vessels, moored, view, 100)
}

fn at_most(step: Vec2, length: F32) -> Vec2 {
  if step.length() <= length { step } else { step.normalize_or_zero() * length }
}

// A ship that's in a harbor.
data Caller { ship: Size, harbor: Harbor }

fn callers_among(vessels: [Vessel]) -> List<Caller> {
  var callers = List<Caller>()
  for ship, vessel in vessels {
    if vessel.presence == 0 { continue }
    index = berths.find_where(berth => globe.offset(berth, vessel.place).length() < harbor_reach)
      else continue
    callers.push(Caller { ship, harbor: harbor_of(Port.all[index]) })
  }

  callers
}

// Pushes these ships apart, whichever harbors they're in, since two crowds may meet. One that
// hasn't settled in so many rounds goes on in the next frame.
fn spread(edit vessels: [Vessel], callers: [Caller], view: View, rounds: Size) {
  var outlines = callers.map(caller => Outline(vessels[caller.ship], view))
  for _ in 0..rounds {
    var is_settled = true
    for one in 1..callers.size {
      for other in 0..one {
        push = outlines[one].push(outlines[other]) else continue
        total = readiness(vessels[callers[one].ship]) + readiness(vessels[callers[other].ship])
        for (index, way) in [(one, push * -1), (other, push)] {
          edit vessel = vessels[callers[index].ship]
          step = way * (readiness(vessel) / total)
          nudge(edit vessel, step, callers[index].harbor, view)
          outlines[index] = Outline(vessel, view)
        }

        is_settled = false
      }
    }

    if is_settled { return }
  }
}

// A ship gives way more readily if it's at sea, or is fading in or out.
fn readiness(vessel: Vessel) -> F32 {
  if vessel.is_at_sea or vessel.presence < 1 { 2 } else { 1 }
}

// No ship is pushed toward the pier or aground, so a crowd spreads along the shore and out to sea.
fn nudge(edit vessel: Vessel, step: Vec2, harbor: Harbor, view: View) {
  var aside = vessel.aside + step
  if aside.x * harbor.landward > 0 { aside.x = 0 }
  if not chart.is_navigable(view.to_place(view.to_sheet(vessel.place) + aside)) {
    aside = vessel.aside - vec2(harbor.landward * step.length(), 0)
  }

  vessel.aside = aside
}

// A hull with its fenders: all that's within `radius` of a line that runs `keel` each way.
data Outline { center: Vec2, keel: Vec2, radius: F32 }

fn Outline.new(vessel: Vessel, view: View) -> Outline {
  hull = Hull(vessel, view)
  deck = hull.half_deck()
  Outline {
    center: hull.center + hull.forward * 0.3,
    keel: hull.forward * (deck.x + 0.6),
    radius: deck.y + 0.9,
  }
}

// The shortest move that takes `other` clear of this one, or none if it's clear already. That's
// either square to one of the keels, or along a line between two of their ends.
fn Outline.push(self, other: Outline) -> Vec2? {
  gap = other.center - @center
  if gap.length() > @keel.length() + other.keel.length() + @radius + other.radius { return none }
  (sum, difference) = (@keel + other.keel, @keel - other.keel)
  ways = [
    @keel.perpendicular(),
    other.keel.perpendicular(),
    gap + sum,
    gap - sum,
    gap + difference,
    gap - difference,
  ]

  var least: F32 = 999, direction = Vec2.zero()
  for way in ways {
    if way.length() < 0.001 { continue }
    axis = way.normalize_or_zero() * (if way.dot(gap) < 0 { -1 } else { 1 })
    reach = @radius + other.radius + axis.dot(@keel).abs() + axis.dot(other.keel).abs()
    depth = reach - axis.dot(gap)
    if depth < 0.05 { return none }
    if depth < least { (least, direction) = (depth, axis) }
  }

  direction * least
}
