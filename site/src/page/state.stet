// The page's one World, and the ways in which the page can change it.
import shading { Vec2, vec2 }
import extra/gestures { Motion }
import widgets/toasts
import ../map/course { Leg }
import ../world { World }

pub var world = World()

pub fn step(seconds: F64, window: Vec2) {
  @world.view.window = window
  @world.step(seconds)
}

pub fn move_view(motion: Motion) {
  to = vec2(F32(motion.x), F32(motion.y))
  @world.view.drag(to - vec2(F32(motion.dx), F32(motion.dy)), to, F32(motion.scale))
}

pub fn open(legs: [Leg]) {
  line = @world.open(legs) catch refusal {
    advice = match refusal {
      :no_ships => "Every ship is busy. Take some off another service first."
      :no_names => "There can only be six services. Close one first."
    }

    toasts.show(advice, kind: :warning)
    return
  }

  ships = @world.shipping.fleet.services[line].ships.size
  toasts.show(
    "The {line.title} line opens with {ships.with_noun("ship", "ships")}.",
    kind: :success,
  )
}
