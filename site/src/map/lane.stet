// The smooth track that ships follow from one port to the next.
import math { pi }
import shading { Vec2, saturate, sin }
import ./chart
import ./globe

const spacing: F32 = 2
const degrees_an_hour: F32 = 0.5

// The points are evenly spaced. Their longitudes run on past 180, and never jump.
pub type Lane { pub readonly points: List<Vec2> } where points.size >= 2

// Goes through those of the waypoints that are at sea, and round any land between them.
pub fn Lane.new(from: Vec2, waypoints: [Vec2], to: Vec2) -> Lane {
  marks: List<Vec2> = if waypoints.is_empty() { arc_between(from, to) } else { copy waypoints }
  var points: List<Vec2> = [from], here = from
  afloat = [from][..] + marks.filter(chart.is_navigable) + [to]
  for mark in 1..afloat.size {
    // A passage starts from the mark itself, since rounding may leave `here` in another cell.
    for place in chart.passage(afloat[mark - 1], afloat[mark]) {
      here += globe.offset(here, place)
      points.push(here)
    }
  }

  Lane { points: evenly_spaced(smoothed(evenly_spaced(points))) }
}

// Left to themselves, ships keep to the right, so that those coming back pass clear of them.
fn arc_between(from: Vec2, to: Vec2) -> List<Vec2> {
  way = globe.offset(from, to)
  arc = List.filled_by(5, mark => {
    along = F32(mark + 1) / 6
    from + way * along + way.perpendicular() * (sin(along * pi) * 0.07)
  })

  if arc.all(chart.is_navigable) { arc } else { [] }
}

fn length_of(points: [Vec2]) -> F32 {
  var length: F32 = 0
  for index in 1..points.size { length += (points[index] - points[index - 1]).length() }
  length
}

fn evenly_spaced(points: [Vec2]) -> List<Vec2> {
  steps = (length_of(points) / spacing).ceil().to_int_clamped(1)
  gap = length_of(points) / F32(steps)
  var spaced: List<Vec2> = [points[0]], ahead = gap
  for index in 1..points.size {
    length = (points[index] - points[index - 1]).length()
    while ahead < length and spaced.size < steps {
      spaced.push(points[index - 1].mix(points[index], ahead / length))
      ahead += gap
    }

    ahead -= length
  }

  spaced + [points[points.size - 1]]
}

// Rounds the corners, wherever that doesn't put the lane aground.
fn smoothed(take points: List<Vec2>) -> List<Vec2> {
  for _ in 0..12 {
    for index in 1..points.size - 1 {
      between = points[index - 1].mix(points[index + 1], 0.5)
      if chart.is_navigable(between) { points[index] = between }
    }
  }

  points
}

pub fn Lane.sailing_hours(self) -> Size {
  (length_of(@points) / degrees_an_hour).round().to_int_clamped(0)
}

// The place that's this fraction of the way along.
pub fn Lane.at(self, fraction: F32) -> Vec2 {
  along = saturate(fraction) * F32(@points.size - 1)
  index = along.to_int_clamped(0, @points.size - 2)
  @points[index].mix(@points[index + 1], along - F32(index))
}

pub fn Lane.heading(self, fraction: F32) -> Vec2 {
  reach = 2 / F32(@points.size)
  (@at(fraction + reach) - @at(fraction - reach)).normalize_or_zero()
}
