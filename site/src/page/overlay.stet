// What's drawn over the map, in answer to the pointer and the focus.
import ../picture/strokes { Stroke }
import ../picture/tracks
import ./drawing
import ./pointer
import ./state
import ./tags

pub fn strokes_now() -> List<Stroke> {
  view = state.world.view
  if drawing.line is some(line) { return tracks.of_sketch(line, view) }
  if tags.hovered_or_focused is some(seller) {
    return tracks.of_trade(seller, state.world.shipping.trade, view, F32(state.world.seconds))
  }

  port = pointer.hovered_harbor else return []
  [tracks.halo(port, view)]
}
