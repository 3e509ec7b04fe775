import ./map/globe
import ./map/harbors { harbor_of }

test "a ship is at a port's berth whenever the rules have it call there, and never jumps" {
  var world = World(), calls = 0
  for _ in 0..1000 {
    before = copy world.vessels
    world.step(0.025)
    for ship in 0..ship_count {
      expect globe.offset(before[ship].place, world.vessels[ship].place).length() < 0.4
    }

    for visit in world.shipping.fleet.visits(world.shipping.hour - 1, world.shipping.hour) {
      expect globe.offset(world.vessels[visit.ship.id].place, harbor_of(visit.port).berth())
          .length()
        < 0.01
      calls += 1
    }
  }

  expect calls > 20
}
