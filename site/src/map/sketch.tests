import shading { vec2 }
import ./harbors { harbor_of }

fn beacon(port: Port) -> Vec2 { harbor_of(port).beacon() }

fn drawn_from_tamoa(places: [Vec2]) -> List<Leg>? {
  var sketch = Sketch(:tamoa, beacon(:tamoa))
  for place in places { sketch.draw_to(place) }
  sketch.finish()
}

fn ports_of(legs: List<Leg>?) -> List<Port> { (legs else []).map(leg => leg.port) }

test "a loop calls at the ports that it touches, whether or not it's drawn back to its start" {
  // The straight line from Solano to Norhaven crosses Bellmouth's berth.
  expect ports_of(drawn_from_tamoa([beacon(:solano), beacon(:norhaven)]))
    == [:tamoa, :solano, :bellmouth, :norhaven]
  expect ports_of(drawn_from_tamoa([beacon(:solano), beacon(:tamoa)])) == [:tamoa, :solano]
}

test "a line that reaches no other port isn't a service" {
  expect drawn_from_tamoa([]) is none
  expect drawn_from_tamoa([vec2(-30, 0), beacon(:tamoa)]) is none
}

test "a leg keeps the way that it was drawn" {
  legs = drawn_from_tamoa([vec2(-40, 10), beacon(:solano)]) else never
  expect legs[0].waypoints.any(place => (place - vec2(-40, 10)).length() < 4)
  expect legs[1].waypoints.is_empty()
}

test "a scribble stops gaining ports" {
  places = List.filled_by(41, turn => beacon(if turn % 2 == 0 { :solano } else { :tamoa }))
  expect ports_of(drawn_from_tamoa(places)).size == 12
}
