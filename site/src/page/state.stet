// The page's one World, and the ways in which the page can change it.
import shading { Vec2 }
import ../world { World }

pub var world = World()

pub fn step(seconds: F64, window: Vec2) {
  @world.view.window = window
  @world.step(seconds)
}
