// The lines on the chart that show where services go.
import shading { Rgba, Vec2 }
import ../map/course { Course }
import ../map/globe { View }
import ../rules/fleet { Line }
import ./colors
import ./strokes { Stroke }

// A piece of line that starts at `from`. At the edge of the sheet it runs off, and doesn't jump
// back.
fn piece(from: Vec2, to: Vec2, view: View, radius: F32, color: Rgba) -> Stroke {
  start = view.to_sheet(from)
  strokes.line(start, start + view.stretch(from, globe.offset(from, to)), radius, color)
}

pub fn of_service(line: Line, course: Course, view: View) -> List<Stroke> {
  color = colors.of_line(line).with_alpha(0.45)
  var dashes = List<Stroke>()
  for lane in course.lanes {
    for index in 1..lane.points.size by 2 {
      dashes.push(piece(lane.points[index - 1], lane.points[index], view, 0.13, color))
    }
  }

  dashes
}
