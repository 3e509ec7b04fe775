// The line that's being drawn for a new service. The pointer and the keyboard draw the same one, so
// it can outlast a gesture: a tag may be dragged between two presses of Enter.
import shading { Vec2 }
import widgets/toasts
import ../map/harbors
import ../map/sketch { Sketch }
import ../rules/ports { Port }
import ./state

pub var line: Sketch? = none

pub fn begin(port: Port, place: Vec2) { @line = Sketch(port, place) }

pub fn draw_to(place: Vec2) {
  if edit @line is some(drawn) { drawn.draw_to(place) }
}

// Returns false if that adds no stop.
pub fn jump_to(port: Port) -> Bool {
  edit drawn = @line else return false
  drawn.jump_to(port)
}

// Opens the service. If the line has too few ports for one, this shows the complaint instead.
pub fn finish(complaint: Str?) {
  drawn = @line.take() else return
  if drawn.finish() is some(legs) {
    state.open(legs)
  } else if complaint is some(message) {
    toasts.show(message)
  }
}

pub fn give_up() { @line = none }

// Draws a service a port at a time. It opens when a port is picked twice, or is one too many.
pub fn pick(port: Port) {
  if @line is none {
    begin(port, harbors.harbor_of(port).beacon())
    toasts.show("Press Enter on each port's tag in turn, and twice on the last.")
  } else if not jump_to(port) {
    finish("A service needs two ports.")
  }
}
