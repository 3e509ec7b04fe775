// Gives each container a spot in some pile. The ledger moves containers at once, and this has them
// follow one after another, as if by crane.
import shading { saturate }
import ../rules/containers { Container, ContainerId, ShipId, Status }
import ../rules/ports { Port }

const flight_hours = 12.0
const hours_between_lifts = 0.45

// Cargo that's waiting for a ship stands on the pier, and a port's other boxes in its yard.
pub type Pile = yard(Port) | pier(Port) | deck(ShipId)

pub data Spot { pile: Pile, index: Size }

// A box leaves `before` for `spot` at the hour `lifted_at`. `fullness` eases between 0 and 1.
pub data Stowed { box: Container, spot: Spot, before: Spot, lifted_at: F64 = -99.0, fullness: F32 }

// `boxes` is in the order of their ids.
pub type Stowage {
  pub readonly boxes: List<Stowed> = [],
  piles: Map<Pile, List<ContainerId>> = Map(),
}

fn pile_for(status: Status) -> Pile {
  match status {
    :empty(port) | :unpacking(port, _) => :yard(port)
    :booked(port, _, _) => :pier(port)
    :laden(ship, _, _) | :returning(ship) => :deck(ship)
  }
}

pub fn Stowage.new(containers: [Container]) -> Stowage {
  var stowage = Stowage {}
  for box in containers {
    spot = stowage.stack(box)
    stowage.boxes.push(Stowed {
      box,
      spot,
      before: spot,
      fullness: if box.status.is_full() { 1 } else { 0 },
    })
  }

  stowage.boxes.sort_by(stowed => stowed.box.id)
  stowage
}

pub fn Stowage.size_of(self, pile: Pile) -> Size { @piles.get(pile)?.size else 0 }

// How far through its flight a box is, from 0 to 1.
pub fn Stowed.flown(self, hours: F64) -> F32 { saturate(F32((hours - @lifted_at) / flight_hours)) }

pub fn Stowage.follow(edit self, containers: [Container], hours: F64) {
  var lifts = Map<Pile, F64>()
  for box in containers {
    if @boxes[box.id].box == box { continue }
    @boxes[box.id].box = box
    from = copy @boxes[box.id].spot
    if from.pile == pile_for(box.status) { continue }

    edit next_lift = lifts.get_or_insert(from.pile, hours)
    next_lift += hours_between_lifts
    @unstack(from, next_lift)

    // A ship's deck is cleared before anything is set down on it.
    wait = if box.status.ship() is none { 0.0 } else { flight_hours }
    spot = @stack(box)
    @boxes[box.id].send(spot, next_lift + wait, hours)
  }
}

// A box that's still waiting for its last lift goes straight from where it stands.
fn Stowed.send(edit self, spot: Spot, lifted_at: F64, hours: F64) {
  if @flown(hours) > 0.5 { @before = @spot }
  (@spot, @lifted_at) = (spot, lifted_at)
}

fn Stowage.stack(edit self, box: Container) -> Spot {
  pile = pile_for(box.status)
  @piles.get_or_insert(pile, []).push(box.id)
  Spot { pile, index: @size_of(pile) - 1 }
}

// The top box drops into the gap, so that none is left hanging.
fn Stowage.unstack(edit self, spot: Spot, hours: F64) {
  edit pile = @piles[spot.pile]
  _ = pile.swap_remove(spot.index)
  if pile.get(spot.index) is some(id) { @boxes[id].send(spot, hours, hours - flight_hours / 2) }
}

pub fn Stowage.fade(edit self, hours: F64) {
  for edit stowed in @boxes {
    change = F32(if stowed.box.status.is_full() { hours / 4 } else { -hours / 16 })
    stowed.fullness = saturate(stowed.fullness + change)
  }
}
