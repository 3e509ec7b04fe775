// What the pointer does on the map.
import shading { Vec2, vec2 }
import ../map/harbors
import ../map/sketch { Sketch }
import ../picture/strokes { Stroke }
import ../picture/tracks
import ../rules/ports { Port }
import ./state

var drawing: Sketch? = none
pub var hovered: Port? = none

fn place_of(event: PointerEvent) -> Vec2 {
  view = state.world.view
  view.to_place(view.under(vec2(F32(event.x), F32(event.y))))
}

pub fn press(event: PointerEvent) {
  if event.button != 0 { return }
  @drawing = harbors.port_at(place_of(event)).map(port => Sketch(port, place_of(event)))
}

pub fn move(event: PointerEvent) {
  place = place_of(event)
  @hovered = harbors.port_at(place)
  if edit @drawing is some(line) { line.draw_to(place) }
}

pub fn lift() {
  line = @drawing.take() else return
  if line.finish() is some(legs) { state.open(legs) }
}

pub fn cancel() { @drawing = none }

pub fn overlay() -> List<Stroke> {
  view = state.world.view
  if @drawing is some(line) { return tracks.of_sketch(line, view) }
  port = @hovered else return []
  [tracks.halo(port, view)]
}
