// The shape of a pile of containers, and where each box is on the sheet.
import math { pi }
import shading { Vec2, mix, random, sin, smoothstep, vec2 }
import ../map/harbors { harbor_of }
import ../motion/stowage { Spot, Stowed }
import ../rules/containers { Container, container_count }
import ../rules/ports { Port, max_exports }
import ../world { World }
import ./hulls { Hull }

// A container, seen from the side.
pub const box_size = vec2(2.8, 1.45)

// A yard also shows the boxes that it lacks, and in a busy season that's twice its usual exports.
const most_in_a_heap = container_count + 2 * max_exports

// Where each box goes, from the middle of the heap's foot. A heap spreads as it rises, with a
// ragged top, and a greater `steepness` keeps it narrower.
fn heap(steepness: F32) -> List<Vec2> {
  var cells = List<(Int, Vec2)>()
  for column in -9..=9 {
    head_start = F32(column.abs().pow(3)) * steepness + random(column + 40) * 2.5
    for row in 0..150 {
      turn = ((F32(row) + head_start) * 100).to_int_clamped()
      cells.push((turn, vec2(F32(column), -0.5 - F32(row)) * box_size))
    }
  }

  cells.sorted_by(cell => cell.0)[..most_in_a_heap].map(cell => cell.1)
}

const yard_heap = heap(0.12)
const pier_heap = heap(1.1)

// `depth` is 1 for a box ashore, whose top and end show, and 0 for one that's seen from above.
pub data Pose { center: Vec2, forward: Vec2 = vec2(1, 0), size: Vec2 = box_size, depth: F32 = 1 }

// The middle of a heap's foot, and the size that its boxes are drawn at.
data Footing { at: Vec2, scale: F32 }

// Past `roomy` boxes, they're drawn smaller. The heap still grows, but doesn't bury its neighbors.
fn Footing.new(at: Vec2, boxes: Size, roomy: Size) -> Footing {
  Footing { at, scale: (F32(roomy) / F32(max(boxes, roomy))).pow(0.3) }
}

fn Footing.pose(self, offset: Vec2) -> Pose {
  Pose { center: @at + offset * @scale, size: box_size * @scale }
}

// Where every pile is in this frame.
pub type Layout { yards: List<Footing>, piers: List<Footing>, pub readonly ships: List<Hull> }

pub fn Layout.new(world: World) -> Layout {
  (view, stowage) = (world.view, world.stowage)
  Layout {
    yards: Port.all.map(
      port => Footing(view.to_sheet(harbor_of(port).yard()), stowage.size_of(:yard(port)), 140)
    ),
    piers: Port.all.map(
      port => Footing(view.to_sheet(harbor_of(port).pier()), stowage.size_of(:pier(port)), 50)
    ),
    ships: world.vessels.map(vessel => Hull(vessel, view)),
  }
}

pub fn Layout.pose_at(self, spot: Spot) -> Pose {
  match spot.pile {
    :yard(port) => @yards[Int(port)].pose(yard_heap[spot.index])
    :pier(port) => @piers[Int(port)].pose(pier_heap[spot.index])
    :deck(ship) => {
      hull = @ships[ship]

      // A box looks the same from both ends, so it needn't turn right round in flight.
      forward = if hull.forward.x < 0 { hull.forward * -1 } else { hull.forward }
      Pose { center: hull.slot(spot.index), forward, size: hulls.slot_size, depth: 0 }
    }
  }
}

pub fn Layout.pose_of(self, stowed: Stowed, hours: F64) -> Pose {
  to = @pose_at(stowed.spot)
  if stowed.flown(hours) >= 1 { return to }
  from = @pose_at(stowed.before)

  // The two spots may be at opposite edges of the sheet.
  distance = (to.center - from.center).length()
  if distance > 100 { return to }
  along = smoothstep(0, 1, stowed.flown(hours))
  Pose {
    center: from.center.mix(to.center, along) - vec2(0, sin(along * pi) * distance * 0.25),
    forward: from.forward.mix(to.forward, along).normalize_or_zero(),
    size: from.size.mix(to.size, along),
    depth: mix(from.depth, to.depth, along),
  }
}

// The container that's drawn nearest to a point of the sheet, if any is near.
pub fn box_near(world: World, on_sheet: Vec2) -> Container? {
  layout = Layout(world)
  var nearest: Container? = none, reach: F32 = 5
  for stowed in world.stowage.boxes {
    distance = (layout.pose_of(stowed, world.hours).center - on_sheet).length()
    if distance < reach { (nearest, reach) = (stowed.box, distance) }
  }

  nearest
}
