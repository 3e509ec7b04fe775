// Draws the world, from the sea upward.
import browser
import graphics
import ../world { World }
import ./border
import ./terrain { Terrain }

pub fn draw(canvas: HTMLCanvasElement, world: World, terrain: Terrain) {
  view = world.view
  graphics.Frame.new(canvas).render_to_screen(border.table_color, (edit pass) => {
    pass.camera = view.camera()
    terrain.draw(edit pass, view, F32(world.seconds), 0)
    border.draw(edit pass, view)
  })
}
