// What the pointer does on the map. A drag from a port draws a service, and any other turns the
// globe. A tap picks a container to follow. Keys can draw and turn in its place.
import shading { Vec2, vec2 }
import extra/gestures
import widgets/toasts
import ../map/globe
import ../map/harbors
import ../map/sketch { Sketch }
import ../picture/heaps
import ../picture/strokes { Stroke }
import ../picture/tracks
import ../rules/ports { Port }
import ./state
import ./tags

var pointers = gestures.Pointers()
var drawing: Sketch? = none
pub var hovered: Port? = none

fn on_sheet(event: PointerEvent) -> Vec2 {
  state.world.view.under(vec2(F32(event.x), F32(event.y)))
}

fn place_of(event: PointerEvent) -> Vec2 { state.world.view.to_place(on_sheet(event)) }

// The table round the map is no place at all, though a line may be drawn out over it.
fn port_under(event: PointerEvent) -> Port? {
  if globe.beyond_edge(on_sheet(event)) > 0 { return none }
  harbors.port_at(place_of(event))
}

pub fn press(event: PointerEvent) {
  if event.button != 0 { return }
  @pointers.press(event)

  // A second finger means a pinch.
  start = if @pointers.count() == 1 { port_under(event) } else { none }
  @drawing = start.map(port => Sketch(port, place_of(event)))
}

pub fn move(event: PointerEvent) {
  @hovered = port_under(event)
  motion = @pointers.move(event) else return
  if edit @drawing is some(line) { line.draw_to(place_of(event)) } else { state.move_view(motion) }
}

pub fn lift(event: PointerEvent) {
  is_tap = @pointers.lift(event)
  if is_tap { state.follow(heaps.box_near(state.world, on_sheet(event))) }
  var line = @drawing.take() else return
  if not is_tap and tags.port_under(event) is some(port) { _ = line.jump_to(port) }
  if line.finish() is some(legs) {
    state.open(legs)
  } else if not is_tap {
    toasts.show("A service needs two ports. Drag on until you reach another.")
  }
}

pub fn cancel(event: PointerEvent) {
  @pointers.cancel(event)
  @drawing = none
}

pub fn leave() { @hovered = none }

pub fn wheel(event: PointerEvent) { state.move_view(gestures.wheel(event, always_zooms: true)) }

pub fn steer(event: KeyEvent) {
  window = state.world.view.window
  motion = gestures.key(event, F64(window.x), F64(window.y)) else return
  event.prevent_default()
  state.move_view(motion)
}

// Draws a service a port at a time. It opens when a port is picked twice, or is one too many.
pub fn pick(port: Port) {
  edit line = @drawing else {
    @drawing = Sketch(port, harbors.harbor_of(port).beacon())
    toasts.show("Press Enter on each port's tag in turn, and twice on the last.")
    return
  }

  if line.jump_to(port) { return }
  if @drawing.take()?.finish() is some(legs) {
    state.open(legs)
  } else {
    toasts.show("A service needs two ports.")
  }
}

pub fn give_up() { @drawing = none }

pub fn overlay() -> List<Stroke> {
  view = state.world.view
  if @drawing is some(line) { return tracks.of_sketch(line, view) }
  if tags.touched is some(seller) {
    return tracks.of_trade(seller, state.world.shipping.trade, view, F32(state.world.seconds))
  }

  port = @hovered else return []
  [tracks.halo(port, view)]
}
