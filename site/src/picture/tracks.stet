// The lines on the chart that show where services go.
import shading { Rgba, Vec2, white }
import ../map/course { Course }
import ../map/globe { View }
import ../map/harbors { harbor_of }
import ../map/sketch { Sketch }
import ../rules/fleet { Line }
import ../rules/ports { Port }
import ./colors
import ./strokes { Stroke }

// A piece of line that starts at `from`. At the edge of the sheet it runs off, and doesn't jump
// back.
fn piece(from: Vec2, to: Vec2, view: View, radius: F32, color: Rgba) -> Stroke {
  start = view.to_sheet(from)
  strokes.line(start, start + view.stretch(from, globe.offset(from, to)), radius, color)
}

pub fn of_service(line: Line, course: Course, view: View) -> List<Stroke> {
  color = colors.of_line(line).with_alpha(0.45)
  var dashes = List<Stroke>()
  for lane in course.lanes {
    for index in 1..lane.points.size by 2 {
      dashes.push(piece(lane.points[index - 1], lane.points[index], view, 0.13, color))
    }
  }

  dashes
}

// The loop that's being drawn, with a ring round each port that it has reached.
pub fn of_sketch(sketch: Sketch, view: View) -> List<Stroke> {
  leg = sketch.last_leg()
  loose_end = [harbor_of(leg.port).berth()][..] + leg.waypoints + [sketch.tip]
  sketch.lanes.flat_map(lane => chalk(lane.points, view))
    + chalk(loose_end, view)
    + sketch.legs.map(reached => halo(reached.port, view))
    + [strokes.glow(view.to_sheet(sketch.tip), 4, white.opaque())]
}

fn chalk(points: [Vec2], view: View) -> List<Stroke> {
  List.filled_by(
    points.size - 1,
    index => piece(points[index], points[index + 1], view, 0.4, white.opaque()),
  )
}

pub fn halo(port: Port, view: View) -> Stroke {
  strokes.ring(view.to_sheet(harbor_of(port).beacon()), 3.8, 0.4, white.opaque())
}
