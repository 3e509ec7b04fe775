// What the pointer does on the map. A drag from a port draws a service, one from a tag changes its
// port's trade, and any other turns the globe. Two fingers are a pinch, wherever they are. A tap
// picks a container to follow. Keys can draw and turn in the pointer's place.
import page
import shading { Vec2, vec2 }
import extra/gestures
import widgets/toasts
import ../map/globe
import ../map/harbors
import ../map/sketch { Sketch }
import ../picture/heaps
import ../picture/strokes { Stroke }
import ../picture/tracks
import ../rules/ports { Exports, Port, max_exports }
import ./state
import ./tags

const pixels_an_export = 4.0

// A tag that's held: where the drag began, and what the port was exporting then.
data Grip { pointer_id: Int, port: Port, y: F64, exports: Exports }

// These are on the canvas or on a tag.
var pointers = gestures.Pointers()
var drawing: Sketch? = none
var grip: Grip? = none
pub live held = @grip?.port
pub var hovered: Port? = none

fn on_sheet(event: PointerEvent) -> Vec2 {
  state.world.view.under(vec2(F32(event.x), F32(event.y)))
}

fn place_of(event: PointerEvent) -> Vec2 { state.world.view.to_place(on_sheet(event)) }

// The table round the map is no place at all, though a line may be drawn out over it.
fn port_under(event: PointerEvent) -> Port? {
  if globe.beyond_edge(on_sheet(event)) > 0 { return none }
  harbors.port_at(place_of(event))
}

pub fn press(event: PointerEvent) {
  if event.button != 0 { return }
  @pointers.press(event)
  if @pointers.count() > 1 { return begin_pinch() }
  @drawing = port_under(event).map(port => Sketch(port, place_of(event)))
}

// Whatever the first finger had begun is undone.
fn begin_pinch() {
  @drawing = none
  if @grip.take() is some(start) { state.set_exports(start.port, start.exports) }
}

pub fn move(event: PointerEvent) {
  @hovered = port_under(event)
  motion = @pointers.move(event) else return
  if edit @drawing is some(line) { line.draw_to(place_of(event)) } else { state.move_view(motion) }
}

pub fn lift(event: PointerEvent) {
  is_tap = @pointers.lift(event)
  if is_tap { state.follow(heaps.box_near(state.world, on_sheet(event))) }
  var line = @drawing.take() else return
  if not is_tap and tags.port_under(event) is some(port) { _ = line.jump_to(port) }
  if line.finish() is some(legs) {
    state.open(legs)
  } else if not is_tap {
    toasts.show("A service needs two ports. Drag on until you reach another.")
  }
}

pub fn cancel(event: PointerEvent) {
  @pointers.cancel(event)
  @drawing = none
}

// A tag's events are measured from its own corner.
fn on_map(event: PointerEvent) -> PointerEvent {
  map = page.rect(".map") else panic("the tags are on the map")
  PointerEvent { ..event, x: event.client_x - map.x, y: event.client_y - map.y }
}

pub fn press_tag(event: PointerEvent, port: Port) {
  if event.button != 0 { return }
  @pointers.press(on_map(event))
  if @pointers.count() > 1 { return begin_pinch() }
  exports = state.world.shipping.trade.exports(port)
  @grip = Grip { pointer_id: event.id, port, y: event.client_y, exports }
}

pub fn move_tag(event: PointerEvent) {
  motion = @pointers.move(on_map(event))
  if @grip is some(start) and start.pointer_id == event.id {
    more = ((start.y - event.client_y) / pixels_an_export).round().to_int_clamped(-999, 999)
    state.set_exports(start.port, (start.exports + more).clamp(0, max_exports))
  } else if motion is some(pinch) {
    state.move_view(pinch)
  }
}

pub fn release_tag(event: PointerEvent) {
  @pointers.cancel(event)
  @grip = none
}

// A tag that's taken off the page never hears its finger lift, and the next would make a pinch.
pub fn release_all() { (@pointers, @grip) = (gestures.Pointers(), none) }

pub fn leave() { @hovered = none }

pub fn wheel(event: PointerEvent) { state.move_view(gestures.wheel(event, always_zooms: true)) }

pub fn steer(event: KeyEvent) {
  window = state.world.view.window
  motion = gestures.key(event, F64(window.x), F64(window.y)) else return
  event.prevent_default()
  state.move_view(motion)
}

// Draws a service a port at a time. It opens when a port is picked twice, or is one too many.
pub fn pick(port: Port) {
  edit line = @drawing else {
    @drawing = Sketch(port, harbors.harbor_of(port).beacon())
    toasts.show("Press Enter on each port's tag in turn, and twice on the last.")
    return
  }

  if line.jump_to(port) { return }
  if @drawing.take()?.finish() is some(legs) {
    state.open(legs)
  } else {
    toasts.show("A service needs two ports.")
  }
}

pub fn give_up() { @drawing = none }

pub fn overlay() -> List<Stroke> {
  view = state.world.view
  if @drawing is some(line) { return tracks.of_sketch(line, view) }
  if tags.touched is some(seller) {
    return tracks.of_trade(seller, state.world.shipping.trade, view, F32(state.world.seconds))
  }

  port = @hovered else return []
  [tracks.halo(port, view)]
}
