// What the pointer does on the map. A drag from a port draws a service, one from a tag changes its
// port's trade, and any other turns the globe. Two fingers are a pinch, wherever they are. A tap
// picks a container to follow. The wheel zooms, and keys can turn and zoom in the pointer's place.
import browser
import page
import shading { Vec2, vec2 }
import extra/gestures
import ../map/globe
import ../map/harbors
import ../picture/heaps
import ../rules/ports { Exports, Port }
import ./drawing
import ./state

const pixels_an_export = 4.0

// What heard an event. A pointer that's down is heard by what it came down on, wherever it goes.
pub type Surface = canvas | tag(Port)

// A tag that's held: where the drag began, and what the port was exporting then.
data Grip { pointer_id: Int, port: Port, y: F64, exports: Exports }

// The pointers that are down on any surface, and the tag that's held while there's only one.
data Hand { pointers: gestures.Pointers = gestures.Pointers(), grip: Grip? = none }

var hand = Hand {}
pub live held_tag = @hand.grip?.port
pub var hovered_harbor: Port? = none

// ## Gestures

pub fn press(event: PointerEvent, surface: Surface) {
  if event.button != 0 { return }
  @hand.pointers.press(from_map_corner(event, surface))
  if @hand.pointers.count() > 1 { return begin_pinch() }
  match surface {
    :canvas => {
      if harbor_under(event) is some(port) {
        drawing.begin(port, place_of(event))
      } else {
        drawing.give_up()
      }
    }
    :tag(port) => {
      exports = state.world.shipping.trade.exports(port)
      @hand.grip = Grip { pointer_id: event.id, port, y: event.client_y, exports }
    }
  }
}

// Whatever the first finger had begun is undone.
fn begin_pinch() {
  drawing.give_up()
  if @hand.grip.take() is some(grip) { state.set_exports(grip.port, grip.exports) }
}

pub fn move(event: PointerEvent, surface: Surface) {
  if surface == :canvas { @hovered_harbor = harbor_under(event) }
  motion = @hand.pointers.move(from_map_corner(event, surface))

  // A tag follows even the small moves that might still be a tap, which have no motion.
  if @hand.grip is some(grip) and grip.pointer_id == event.id {
    more = ((grip.y - event.client_y) / pixels_an_export).round().to_int_clamped(-999, 999)
    return state.set_exports(grip.port, grip.exports + more)
  }

  step = motion else return
  if surface == :canvas and drawing.line is not none {
    drawing.draw_to(place_of(event))
  } else {
    state.move_view(step)
  }
}

pub fn lift(event: PointerEvent, surface: Surface) {
  is_tap = @hand.pointers.lift(from_map_corner(event, surface))
  if surface == :canvas and is_tap {
    state.follow(heaps.box_near(state.world, on_sheet(event)))
    drawing.finish(none)
  } else if surface == :canvas and drawing.line is not none {
    if tag_under(event) is some(port) { _ = drawing.jump_to(port) }
    drawing.finish("A service needs two ports. Drag on until you reach another.")
  }

  end_gesture(surface)
}

pub fn cancel(event: PointerEvent, surface: Surface) {
  @hand.pointers.cancel(event)
  end_gesture(surface)
}

// A gesture on a tag leaves alone any line that the keyboard is drawing.
fn end_gesture(surface: Surface) {
  match surface {
    :canvas => drawing.give_up()
    :tag(_) => @hand.grip = none
  }
}

// A tag that's taken off the page never hears its finger lift, and the next would make a pinch.
pub fn release_all() { @hand = Hand {} }

pub fn leave() { @hovered_harbor = none }

pub fn wheel(event: PointerEvent) { state.move_view(gestures.wheel(event, always_zooms: true)) }

pub fn steer(event: KeyEvent) {
  size = state.world.view.window
  motion = gestures.key(event, F64(size.x), F64(size.y)) else return
  event.prevent_default()
  state.move_view(motion)
}

// ## Where an event is

// A tag's events are measured from its own corner, and the canvas's from the map's already.
fn from_map_corner(event: PointerEvent, surface: Surface) -> PointerEvent {
  if surface == :canvas { return event }
  map = page.rect(".map") else panic("the tags are on the map")
  PointerEvent { ..event, x: event.client_x - map.x, y: event.client_y - map.y }
}

fn on_sheet(event: PointerEvent) -> Vec2 {
  state.world.view.under(vec2(F32(event.x), F32(event.y)))
}

fn place_of(event: PointerEvent) -> Vec2 { state.world.view.to_place(on_sheet(event)) }

// The table round the map is no place at all, though a line may be drawn out over it.
fn harbor_under(event: PointerEvent) -> Port? {
  if globe.beyond_edge(on_sheet(event)) > 0 { return none }
  harbors.port_at(place_of(event))
}

// Only the browser knows this, since a tag's size and place come from its styles, and something
// else may cover it.
fn tag_under(event: PointerEvent) -> Port? {
  tag = try document.element_from_point(event.client_x, event.client_y)?.closest(".tag")
  Port.from_name(try tag.get_attribute("data-port"))
}
