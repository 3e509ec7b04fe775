import ./map/globe
import ./map/harbors { harbor_of }
import ./rules/census { Census }

test "a ship is at a port's berth whenever the rules have it call there, and never jumps" {
  var world = World(), calls = 0
  for _ in 0..1000 {
    before = copy world.vessels
    world.step(0.025)
    for ship in 0..ship_count {
      expect globe.offset(before[ship].place, world.vessels[ship].place).length() < 0.4
    }

    for visit in world.shipping.fleet.visits(world.shipping.hour - 1, world.shipping.hour) {
      away = globe.offset(world.vessels[visit.ship.id].place, harbor_of(visit.port).berth()).abs()
      expect away.x < 0.01 and away.y < 5.01
      calls += 1
    }
  }

  expect calls > 20
}

test "the piles in the picture hold just what the ledger says, with one box in each spot" {
  var world = World()
  for _ in 0..60 {
    world.step(0.25)
    (ledger, stowage) = (world.shipping.ledger, world.stowage)
    expect Set.of(stowage.boxes.map(stowed => stowed.spot)).size == 720
    expect stowage.boxes.all(stowed => stowed.spot.index < stowage.size_of(stowed.spot.pile))
    for port in Port.all {
      unpacking = ledger.containers.count(box => box.status is :unpacking(at, _) and at == port)
      expect stowage.size_of(:yard(port)) == ledger.empties_at(port) + unpacking
      expect stowage.size_of(:pier(port)) == ledger.booked_at(port)
    }

    for ship in 0..ship_count {
      expect stowage.size_of(:deck(ship)) == ledger.cargo_on(ship) + ledger.empties_on(ship)
    }
  }
}

fn eastward_empties(world: World) -> Int {
  world.wakes.marks.sum(mark => if mark.to.place.x > mark.from.place.x {
    Int(mark.empties)
  } else {
    -Int(mark.empties)
  })
}

test "turning the trade round moves the stacks to the east, and sends the empties west" {
  set_time_limit(120s)
  var world = World()
  before = Census(world.shipping.ledger.containers)
  expect before.west > 2 * before.east and eastward_empties(world) > 0

  for port in Port.all {
    world.shipping.trade.set_exports(port, if port.shore == :west { 18 } else { 2 })
  }

  for _ in 0..200 { world.step(1) }
  after = Census(world.shipping.ledger.containers)
  expect after.east > 2 * after.west and eastward_empties(world) < 0
}
