// The lines on the chart that show where services go.
import math { pi }
import shading { Rgba, Vec2, fract, sin, vec2, white }
import ../map/course { Course }
import ../map/globe { View }
import ../map/harbors { harbor_of }
import ../map/sketch { Sketch }
import ../rules/fleet { Line }
import ../rules/ports { Port }
import ../rules/trade { Trade }
import ./colors
import ./strokes { Stroke }

// A piece of line that starts at `from`. At the edge of the sheet it runs off, and doesn't jump
// back.
fn piece(from: Vec2, to: Vec2, view: View, radius: F32, color: Rgba) -> Stroke {
  start = view.to_sheet(from)
  strokes.line(start, start + view.stretch(from, globe.offset(from, to)), radius, color)
}

pub fn of_service(line: Line, course: Course, view: View) -> List<Stroke> {
  color = colors.of_line(line).with_alpha(0.45)
  var dashes = List<Stroke>()
  for lane in course.lanes {
    for index in 1..lane.points.size by 2 {
      dashes.push(piece(lane.points[index - 1], lane.points[index], view, 0.13, color))
    }
  }

  dashes
}

// One leg, picked out in white between rings round its ports. Beads run the way that it's sailed.
pub fn of_leg(course: Course, leg: Size, view: View, seconds: F32) -> List<Stroke> {
  lane = course.lanes[leg]
  count = lane.points.size.ceil_div(4)
  beads =
    List.filled_by(count, bead => view.to_sheet(lane.at((F32(bead) + fract(seconds)) / F32(count))))
  lane.points.map(point => strokes.glow(view.to_sheet(point), 6, white.with_alpha(0.1)))
    + chalk(lane.points, view)
    + beads.map(at => strokes.dot(at, 1, white.opaque()))
    + [halo(course.ports[leg], view), halo(course.ports[(leg + 1) % course.ports.size], view)]
}

// The loop that's being drawn, with a ring round each port that it has reached.
pub fn of_sketch(sketch: Sketch, view: View) -> List<Stroke> {
  leg = sketch.last_leg()
  loose_end = [harbor_of(leg.port).berth()][..] + leg.waypoints + [sketch.tip]
  sketch.lanes.flat_map(lane => chalk(lane.points, view))
    + chalk(loose_end, view)
    + sketch.legs.map(reached => halo(reached.port, view))
    + [strokes.glow(view.to_sheet(sketch.tip), 4, white.opaque())]
}

fn chalk(points: [Vec2], view: View) -> List<Stroke> {
  List.filled_by(
    points.size - 1,
    index => piece(points[index], points[index + 1], view, 0.4, white.opaque()),
  )
}

pub fn halo(port: Port, view: View) -> Stroke {
  strokes.ring(view.to_sheet(harbor_of(port).beacon()), 3.8, 0.4, white.opaque())
}

// Dots stream from a port to each of its customers, and are larger for those that buy more.
pub fn of_trade(port: Port, trade: Trade, view: View, seconds: F32) -> List<Stroke> {
  from = view.to_sheet(harbor_of(port).beacon())
  var dots = List<Stroke>()
  for customer in Port.all {
    weekly = F32(trade.usual_sales(port, customer))
    if weekly == 0 { continue }
    way = view.to_sheet(harbor_of(customer).beacon()) - from
    count = (way.length() / 4).to_int_clamped(1, 100)
    for dot in 0..count {
      along = (F32(dot) + fract(seconds * 2)) / F32(count)
      at = from + way * along - vec2(0, sin(along * pi) * way.length() * 0.1)
      dots.push(strokes.dot(at, 0.15 + weekly.sqrt() * 0.27, colors.of_port(port).opaque()))
    }
  }

  dots
}
