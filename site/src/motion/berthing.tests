import ../map/course { Leg }
import ../map/land
import ../rules/fleet { Line }
import ../world { World }

// Whether a point is on a hull as it's painted, from its stern to the tip of its bow.
fn is_on(hull: Hull, point: Vec2) -> Bool {
  (away, deck) = (point - hull.center, hull.half_deck())
  (ahead, abeam) = (away.dot(hull.forward), away.cross(hull.forward).abs())
  bow = max(ahead - deck.x + 0.4, 0) / 4
  ahead > -deck.x - 2.4 and abeam < (deck.y + 0.5) * (1 - bow * bow)
}

// Whether either ship's keel, or any of its slots, is over the other.
fn overlap(a: Hull, b: Hull) -> Bool {
  [(a, b), (b, a)].any(((one, other)) => {
    keel = List.filled_by(
      13,
      step => one.center + one.forward * ((F32(step) / 6 - 1) * (one.half_deck().x + 2)),
    )
    slots = List.filled_by((one.rows * one.abreast).to_int_clamped(0, 24), slot => one.slot(slot))
    (keel + slots).any(point => is_on(other, point))
  })
}

// Expects no moored ship to be under another, and returns how many pairs share a berth.
fn check_berths(world: World) -> Int {
  moored = world.vessels.filter(vessel => vessel.presence > 0 and not vessel.is_at_sea)
  var pairs = 0
  for index, one in moored {
    for other in moored[..index] {
      expect not overlap(Hull(one, world.view), Hull(other, world.view))
      if globe.offset(one.place, other.place).length() < 11 { pairs += 1 }
    }
  }

  pairs
}

test "in the opening world, ships glide round one that's moored, and then go back to their lanes" {
  set_time_limit(120s)
  var world = World(), pairs = 0
  for _ in 0..3000 {
    before = copy world.vessels
    world.step(0.025)
    pairs += check_berths(world)
    ships = world.vessels[..12]
    for ship, vessel in ships {
      expect (vessel.aside - before[ship].aside).length() < 0.6
      if vessel.place.x.abs() < 30 { expect vessel.aside == Vec2.zero() }
      for other in ships.filter(other => other != vessel and not other.is_at_sea) {
        expect not overlap(Hull(vessel, world.view), Hull(other, world.view))
      }
    }
  }

  expect pairs > 300
}

// Four more services begin at this port, and their first ships all arrive in the same hour.
fn crowded(hub: Port) -> World {
  var world = World()
  for step in [1, 3, 5, 7] {
    _ = world.open([Leg { port: hub }, Leg { port: Port.all[(Int(hub) + step) % 9] }], ships: 3)
  }

  world
}

test "a crowd at any port lies side by side, afloat and near its berth, however the globe is turned" {
  set_time_limit(120s)
  hub = each(Port.all)
  var world = crowded(hub), pairs = 0
  for frame in 0..600 {
    world.view.center.x = F32(frame / 100 * 50 - 100)
    world.step(if frame < 300 { 0.02 } else { 0.25 })
    pairs += check_berths(world)
    for vessel in world.vessels.filter(vessel => vessel.presence > 0 and not vessel.is_at_sea) {
      expect vessel.aside.length() < 30
      expect land.inland(world.view.to_place(Hull(vessel, world.view).center)) < 0
    }
  }

  expect pairs > 500
}

test "all 24 ships find room on one short loop" {
  set_time_limit(120s)
  var world = World()
  for line in Line.all { world.shipping.close(line) }
  world.step(30)
  _ = world.open([Leg { port: :norhaven }, Leg { port: :bellmouth }], ships: 24)
  for _ in 0..400 {
    world.step(0.05)
    expect check_berths(world) >= 12
  }
}

test "ships that are added while the world is paused find room too" {
  var world = World(), pairs = 0
  _ = world.open([Leg { port: :norhaven }, Leg { port: :bellmouth }], ships: 1)
  for _ in 0..11 {
    world.shipping.add_ship(:tern)
    world.step(0.1, pace: 0.0)
    pairs = check_berths(world)
  }

  expect pairs >= 3
}

test "ships that grow in a crowded harbor find room too" {
  set_time_limit(120s)
  var world = World(), pairs = 0
  line = world.open([Leg { port: :norhaven }, Leg { port: :bellmouth }], ships: 12)
  world.step(10)
  world.shipping.switch_class(line)
  for _ in 0..200 {
    world.step(0.05)
    pairs += check_berths(world)
  }

  expect pairs > 400 and world.vessels.all(vessel => vessel.class == :liner)
}
