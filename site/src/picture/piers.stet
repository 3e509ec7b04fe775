// Each port's town, yard, pier, crane and beacon.
import shading { Rgb, Rgba, Vec2, black, direction, fract, random, sin, srgb, vec2 }
import ../map/globe { View }
import ../map/harbors { harbor_of }
import ../map/land
import ../rules/ports { Port }
import ./colors
import ./heaps { Pose }
import ./strokes { Stroke }

const concrete = srgb(0x9aa3ad)
const dark_red = srgb(0x700c1c)
const lamplight = srgb(0xffd9a0)

// A larger port has a larger town, whose lights thin out toward the country.
fn town_lights(port: Port) -> List<Vec2> {
  List
    .filled_by(port.size * 5, light => {
      seed = Int(port) * 1000 + light * 2
      harbor_of(port).shore + direction(random(seed) * 6.3) * (2 + random(seed + 1).powi(2) * 26)
    })
    .filter(place => land.inland(place) > 0.5)
}

const lights = Port.all.flat_map(town_lights)

pub fn towns(view: View, seconds: F32) -> List<Stroke> {
  lights.map(place => {
    twinkle = 0.6 + 0.25 * sin(seconds * 1.5 + place.x * 40)
    strokes.glow(view.to_sheet(place), 0.6, lamplight.with_alpha(twinkle))
  })
}

pub fn pier(port: Port, view: View) -> List<Stroke> {
  (harbor, color) = (harbor_of(port), colors.of_port(port))
  tip = view.to_sheet(harbor.beacon()) + vec2(0, 0.55)
  yard = view.to_sheet(harbor.yard()) + vec2(0, 0.55)
  inland = vec2(harbor.landward * 14, 0)
  crane(tip, harbor.landward, color) + [
    strokes.line(tip, tip + inland, 0.45, (concrete * 0.5).opaque()),
    strokes.line(yard - inland, yard + inland, 0.45, (concrete * 0.5).opaque()),
    strokes.glow(tip, 8, color.with_alpha(0.3)),
  ]
}

// Services are drawn from beacon to beacon, so these go on top of the ships and their boxes.
pub fn beacon(port: Port, view: View) -> List<Stroke> {
  (tip, color) = (view.to_sheet(harbor_of(port).beacon()), colors.of_port(port))
  [
    strokes.dot(tip, 2.2, black.with_alpha(0.9)),
    strokes.ring(tip, 2.2, 0.4, color.opaque()),
    strokes.dot(tip, 1.1, color.opaque()),
  ]
}

// The ends of each girder, as (landward, up) from the tip of the pier.
const girders = [
  (vec2(2.4, 0), vec2(2.4, 10.5)),
  (vec2(-3.5, 7), vec2(6, 7)),
  (vec2(-2.8, 7), vec2(2.4, 10.5)),
  (vec2(6, 7), vec2(2.4, 10.5)),
  (vec2(5, 0), vec2(5, 7)),
  (vec2(2.4, 3.5), vec2(5, 7)),
  (vec2(2.4, 3.5), vec2(5, 3.5)),
]

fn crane(tip: Vec2, landward: F32, color: Rgb) -> List<Stroke> {
  (axes, steel) = (vec2(landward, -1), concrete.mix(color, 0.3).with_alpha(0.8))
  girders.map(((from, to)) => strokes.line(tip + from * axes, tip + to * axes, 0.15, steel))
}

// A starving port throbs red, and has an outline on its heap for each box that it lacks.
pub fn shortage(port: Port, missing: [Pose], view: View, seconds: F32) -> List<Stroke> {
  if missing.is_empty() { return [] }
  middle = view.to_sheet(harbor_of(port).yard()) - vec2(0, 3)
  throb = 0.8 + 0.2 * sin(seconds * 4)
  alarm = strokes.glow(middle, 28 + F32(missing.size) * 0.3, dark_red.with_alpha(throb))
  spread = fract(seconds * 0.64)
  ripple =
    strokes.ring(middle, 6 + spread * 16, 0.4, colors.shortage.with_alpha((1 - spread).powi(2)))
  [alarm, ripple] + missing.flat_map(pose => outline(pose, colors.shortage.with_alpha(throb)))
}

fn outline(pose: Pose, color: Rgba) -> List<Stroke> {
  corners = [vec2(-1, -1), vec2(1, -1), vec2(1, 1), vec2(-1, 1)].map(
    corner => pose.center + corner * (pose.size / 2 - 0.25)
  )
  List.filled_by(4, side => strokes.line(corners[side], corners[(side + 1) % 4], 0.1, color))
}
