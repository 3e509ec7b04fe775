// Draws the world, from the sea upward.
import browser
import graphics
import ../rules/ports { Port }
import ../world { World }
import ./border
import ./hulls { Hull }
import ./piers
import ./strokes { Stroke }
import ./terrain { Terrain }
import ./tracks

pub fn draw(canvas: HTMLCanvasElement, world: World, terrain: Terrain) {
  (view, seconds) = (world.view, F32(world.seconds))
  pixel_size = 1 / view.scale()
  ashore = piers.towns(view, seconds) + Port.all.flat_map(port => piers.pier(port, view))
  ships = world.vessels.map(vessel => Hull(vessel, view))
  graphics.Frame.new(canvas).render_to_screen(border.table_color, (edit pass) => {
    pass.camera = view.camera()
    terrain.draw(edit pass, view, seconds, 0)
    strokes.draw(edit pass, services(world), pixel_size)
    hulls.draw(edit pass, ships, pixel_size, seconds)
    strokes.draw(edit pass, ashore, pixel_size)
    border.draw(edit pass, view)
  })
}

fn services(world: World) -> List<Stroke> {
  world.shipping.fleet.services.keys()
    .flat_map(line => tracks.of_service(line, world.courses[line], world.view))
}
