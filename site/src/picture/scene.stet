// Draws the world, from the sea upward.
import browser
import graphics
import math { tau }
import shading { black, white }
import ../motion/stowage { Spot }
import ../rules/calendar { week_hours, year_weeks }
import ../rules/ports { Port }
import ../world { World }
import ./border
import ./boxes { Crate }
import ./colors
import ./flows
import ./heaps { Layout }
import ./hulls
import ./piers
import ./strokes { Stroke }
import ./terrain { Terrain }
import ./tracks

// `highlight` is drawn under the ships. `overlay` is on top, and shows what the pointer is doing.
pub fn draw(
  canvas: HTMLCanvasElement,
  world: World,
  terrain: Terrain,
  highlight: [Stroke],
  overlay: [Stroke],
) {
  (view, seconds) = (world.view, F32(world.seconds))
  pixel_size = 1 / view.scale()
  ashore = piers.towns(view, seconds) + Port.all.flat_map(port => piers.pier(port, view))
  beacons = Port.all.flat_map(port => piers.beacon(port, view))
  layout = Layout(world)
  winter = F32((world.hours / F64(year_weeks * week_hours) * tau).cos())

  var frame = graphics.Frame.new(canvas)
  wakes = flows.paint(edit frame, world.wakes.marks, view, world.hours)
  frame.render_to_screen(border.table_color, (edit pass) => {
    pass.camera = view.camera()
    terrain.draw(edit pass, view, wakes, seconds, winter)
    strokes.draw(edit pass, services(world) + highlight, pixel_size)
    strokes.draw(edit pass, shortages(world, layout), pixel_size)
    hulls.draw(edit pass, layout.ships, pixel_size, seconds)
    strokes.draw(edit pass, ashore, pixel_size)
    boxes.draw(edit pass, crates(world, layout), pixel_size)
    strokes.draw(edit pass, beacons + spotlight(world, layout) + overlay, pixel_size)
    border.draw(edit pass, view)
  })
}

fn services(world: World) -> List<Stroke> {
  world.shipping.fleet.services.keys()
    .flat_map(line => tracks.of_service(line, world.courses[line], world.view))
}

fn crates(world: World, layout: Layout) -> List<Crate> {
  world.stowage.boxes.map(stowed => Crate {
    pose: layout.pose_of(stowed, world.hours),
    color: colors.of_port(stowed.box.origin),
    fullness: stowed.fullness,
  })
}

fn shortages(world: World, layout: Layout) -> List<Stroke> {
  Port.all.flat_map(port => {
    top = world.stowage.size_of(:yard(port))
    missing = List.filled_by(world.shipping.ledger.shortage_at(port), box => layout.pose_at(Spot {
      pile: :yard(port),
      index: top + box,
    }))

    piers.shortage(port, missing, world.view, F32(world.seconds))
  })
}

// A ring round the container that's being followed.
fn spotlight(world: World, layout: Layout) -> List<Stroke> {
  story = world.diary else return []
  at = layout.pose_of(world.stowage.boxes[story.id], world.hours).center
  [strokes.ring(at, 3.5, 1.5, black.with_alpha(0.8)), strokes.ring(at, 3.1, 0.7, white.opaque())]
}
