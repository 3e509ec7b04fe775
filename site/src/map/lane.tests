import shading { vec2 }
import ../rules/ports { Port }
import ./harbors { harbor_of }
import ./land

fn between(from: Port, waypoints: [Vec2], to: Port) -> Lane {
  Lane(harbor_of(from).berth(), waypoints, harbor_of(to).berth())
}

type Scribble = List<(i8, i8)> where it.size <= 4

test "a lane joins its berths and stays afloat, wherever it's drawn" (
  from: Port,
  scribble: Scribble,
  to: Port,
) {
  set_time_limit(120s)
  lane = between(from, scribble.map(((x, y)) => vec2(F32(x) * 7, F32(y))), to)
  expect globe.offset(lane.at(0), harbor_of(from).berth()).length() < 0.01
  expect globe.offset(lane.at(1), harbor_of(to).berth()).length() < 0.01
  expect lane.points.all(place => land.inland(place) < 0)
}

test "a lane goes where it's drawn, and takes longer for it" {
  straight = Lane(vec2(-30, -20), [vec2(0, -20)], vec2(30, -20))
  bent = Lane(vec2(-30, -20), [vec2(0, -50)], vec2(30, -20))
  expect straight.sailing_hours() == 120 and straight.heading(0.5).x > 0.99
  expect (bent.at(0.5) - vec2(0, -50)).length() < 7 and bent.sailing_hours() > 150
}

test "the far shores are near each other, round the back of the globe" {
  lane = between(:orissay, [], :lastlight)
  expect lane.at(1).x > 180 and lane.sailing_hours() < 150
}

test "a lane may be drawn to the very top of the chart" {
  lane = between(:tamoa, [vec2(-50, 56.1), vec2(-30, -72)], :orissay)
  expect globe.offset(lane.at(1), harbor_of(:orissay).berth()).length() < 0.01
}

test "a lane goes on from the edge of any cell, however its steps are rounded" (
  tenths: u8,
  column: i8,
  row: u8,
  to: Port,
) {
  set_time_limit(120s)
  for y in [-72, -72 + Int(row) % 48 * 3] {
    waypoints = [vec2(-50, 46 + F32(tenths) / 10), vec2(F32(column) * 3, F32(y))]
    expect between(:tamoa, waypoints, to).points.all(place => land.inland(place) < 0)
  }
}
