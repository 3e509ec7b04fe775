import random
import ./outlook { Happening }
import ./referee { Outcome, can_be_bettered, check_plan, outcome, play_plan }

fn at(hour: Int, port: Port, what: Happening) -> Event { Event { hour, port, what } }

fn nine_week_plan(events: [Event], budget: Int = most_links) -> Plan {
  plan(Outlook { weeks: 9, events }, budget: budget)
}

test "the nearer port gives all that it has, and the farther one the rest" {
  found = nine_week_plan([
    at(0, :solano, :supply(9)),
    at(0, :tamoa, :supply(3)),
    at(10, :solano, :call(0, 0, 24)),
    at(110, :tamoa, :call(0, 0, 24)),
    at(160, :meilun, :call(0, 0, 24)),
    at(168, :meilun, :demand(5, 1)),
  ])

  expect (found.load(0, 10), found.load(0, 110), found.load(0, 160)) == (2, 5, 0)
  expect (found.lifts[:solano], found.lifts[:tamoa]) == (2, 3)
  expect found.covered == 5 and found.dollars == 5 * 150 + 2 * 100 + 5 * 50
}

test "a box goes to the sooner order, even though it costs more" {
  found = nine_week_plan([
    at(0, :solano, :supply(1)),
    at(10, :solano, :call(0, 0, 24)),
    at(160, :meilun, :call(0, 0, 24)),
    at(168, :meilun, :demand(1, 1)),
    at(336, :solano, :demand(1, 2)),
  ])

  expect found.load(0, 10) == 1
}

test "a box goes to the sooner order, even if that takes eight weeks and eight ships" {
  var events: List<Event> = [at(0, :norhaven, :supply(1))]
  for ship in 0..8 {
    events.push(at(168 * ship, Port.all[ship], :call(ship, 0, 1)))
    events.push(at(168 * ship + 167, Port.all[ship + 1], :call(ship, 0, 1)))
  }

  events += [at(8 * 168, :orissay, :demand(1, 8)), at(9 * 168, :norhaven, :demand(1, 9))]
  expect nine_week_plan(events).dollars == 8 * (150 + 167)
}

test "a box goes to the sooner order in any week of the longest plan, however long it has to sail" {
  week = each(1..16)
  events = [
    at(0, :norhaven, :supply(1)),
    at(0, :norhaven, :call(0, 0, 1)),
    at(week * 168 - 1, :meilun, :call(0, 0, 1)),
    at(week * 168, :meilun, :demand(1, week)),
    at((week + 1) * 168, :norhaven, :demand(1, week + 1)),
  ]

  weeks = max(week + 1, 9)
  found = plan(Outlook { weeks, events })
  expect found.load(0, 0) == 1 and found.weeks == weeks
}

test "of two ships that cost the same, a box waits for the later" {
  found = nine_week_plan([
    at(0, :solano, :supply(1)),
    at(10, :solano, :call(0, 0, 24)),
    at(60, :meilun, :call(0, 0, 24)),
    at(100, :solano, :call(1, 0, 24)),
    at(150, :meilun, :call(1, 0, 24)),
    at(168, :meilun, :demand(1, 1)),
  ])

  expect (found.load(0, 10), found.load(1, 100)) == (0, 1)
}

test "boxes come by Monday where they can, though it costs more, and otherwise by Sunday" {
  found = nine_week_plan([
    at(0, :solano, :supply(9)),
    at(10, :solano, :call(0, 0, 2)),
    at(160, :meilun, :call(0, 0, 2)),
    at(168, :meilun, :demand(5, 1)),
    at(200, :solano, :call(1, 0, 24)),
    at(250, :meilun, :call(1, 0, 24)),
    at(335, :meilun, :deadline),
  ])

  expect (found.load(0, 10), found.load(1, 200)) == (2, 3)
}

test "a port that's short this week isn't asked for its boxes, even if they'd be replaced" {
  events = [
    at(0, :solano, :supply(9)),
    at(0, :tamoa, :demand(2, 0)),
    at(5, :tamoa, :supply(2)),
    at(10, :tamoa, :call(0, 0, 24)),
    at(20, :solano, :call(1, 0, 24)),
    at(30, :solano, :call(2, 0, 24)),
    at(60, :meilun, :call(0, 0, 24)),
    at(70, :tamoa, :call(1, 0, 24)),
    at(167, :tamoa, :deadline),
    at(330, :meilun, :call(2, 0, 24)),
    at(336, :meilun, :demand(2, 2)),
  ]

  found = nine_week_plan(events, budget: each(0, most_links))

  // Tamoa will keep its two, so Meilun only gets any if they go by the slow ship.
  expect (found.load(0, 10), found.load(1, 20), found.load(2, 30)) == (0, 0, 2)
  expect not found.lifts.has(:tamoa)
}

test "a port that began the week short still gives all that it comes to have to spare" {
  events = [
    at(0, :tamoa, :demand(2, 0)),
    at(5, :tamoa, each(Happening.supply(20), Happening.call(1, 20, 0))),
    at(10, :tamoa, :call(0, 0, 24)),
    at(60, :meilun, :call(0, 0, 24)),
    at(100, :tamoa, :supply(2)),
    at(167, :tamoa, :deadline),
    at(168, :meilun, :demand(20, 1)),
  ]

  found = nine_week_plan(events, budget: each(0, most_links))
  expect found.load(0, 10) == 18
}

test "a second ship's ration allows for the boxes that the first was refused" {
  events = [
    at(0, :tamoa, :demand(2, 0)),
    at(5, :tamoa, :supply(10)),
    at(10, :tamoa, :call(0, 0, 10)),
    at(15, :tamoa, :supply(10)),
    at(20, :tamoa, :call(1, 0, 10)),
    at(60, :meilun, :call(0, 0, 10)),
    at(70, :meilun, :call(1, 0, 10)),
    at(100, :tamoa, :supply(2)),
    at(167, :tamoa, :deadline),
    at(168, :meilun, :demand(20, 1)),
  ]

  found = nine_week_plan(events, budget: each(0, most_links))
  expect (found.load(0, 10), found.load(1, 20)) == (8, 10)
}

test "a short port is stocked early, so that it has boxes to pass on" {
  // Ship 1 would be the better way to stock Tamoa, but it comes after ship 2 has left for Meilun.
  found = nine_week_plan([
    at(0, :solano, :supply(9)),
    at(0, :tamoa, :demand(2, 0)),
    at(5, :tamoa, :supply(2)),
    at(10, :solano, :call(0, 0, 24)),
    at(40, :solano, :call(1, 0, 24)),
    at(60, :tamoa, :call(0, 0, 24)),
    at(70, :tamoa, :call(2, 0, 24)),
    at(90, :tamoa, :call(1, 0, 24)),
    at(160, :meilun, :call(2, 0, 24)),
    at(167, :tamoa, :deadline),
    at(168, :meilun, :demand(2, 1)),
  ])

  expect (found.load(0, 10), found.load(1, 40), found.load(2, 70)) == (2, 0, 2)
  expect found.covered == 4 and found.dollars == 880
}

test "nothing is sent that would arrive too late" {
  found = nine_week_plan([
    at(0, :solano, :supply(9)),
    at(10, :solano, :call(0, 0, 24)),
    at(168, :meilun, :demand(5, 1)),
    at(335, :meilun, :deadline),
    at(336, :meilun, :call(0, 0, 24)),
  ])

  expect found == Plan {} and nine_week_plan([]) == Plan {}
}

// Two ships make six calls at three ports, over two weeks.
fn small_world(seed: u32) -> List<Event> {
  var rng = random.new(seed)
  ports = [Port.solano, Port.tamoa, Port.meilun]
  var events: List<Event> = [
    at(0, :solano, :supply(rng.below(6))), at(0, :tamoa, :supply(rng.below(3))),
  ]
  var hour = 0
  for call in 0..6 {
    hour += rng.between(1, 200)
    aboard = if call < 2 { rng.below(2) } else { 0 }
    events.push(at(hour, ports[rng.below(3)], :call(call % 2, aboard, rng.below(3))))
    for port in ports[1..] {
      if call is 3 | 5 { events.push(at(hour, port, :deadline)) }
      if call is 1 | 3 { events.push(at(hour, port, :demand(rng.below(3), call / 3))) }
    }
  }

  events
}

// Tamoa and Suvarna are short, and five ships call at them in the first week. Those bring boxes
// from Solano, pass them between the two, or take them on to Meilun.
fn short_world(seed: u32) -> List<Event> {
  var rng = random.new(seed)
  var events: List<Event> = [at(0, :solano, :supply(rng.between(2, 9)))]
  for port in [Port.tamoa, :suvarna] {
    events.push(at(0, port, :demand(rng.between(1, 3), 0)))
    events.push(at(rng.below(80), port, :supply(rng.between(1, 2))))
    events.push(at(167, port, :deadline))
  }

  for port in [Port.meilun, :tamoa] {
    events += [at(168, port, :demand(rng.between(1, 3), 1)), at(335, port, :deadline)]
  }

  for ship in 0..5 {
    (short, other) = if rng.below(5) > 0 { (Port.tamoa, Port.suvarna) } else { (:suvarna, :tamoa) }

    // Each stop has a port, and the first of 40 hours in which the ship may call there.
    stops: List<(Port, Int)> = match ship {
      0 => [(:solano, 0), (short, 50)]
      1 => [(:solano, 70), (short, 120)]
      2 => [(short, 70), (:meilun, 140)]
      3 => [(:solano, 0), (short, 90), (:meilun, 150)]
      else => [(short, 60), (other, 110)]
    }

    for stop, (port, earliest) in stops {
      aboard = if stop == 0 and rng.below(6) == 0 { 1 } else { 0 }
      spare_slots = if stop == stops.size - 1 { 0 } else { rng.between(1, 2) }
      events.push(at(earliest + rng.below(40), port, :call(ship, aboard, spare_slots)))
    }
  }

  events.sorted_by(event => (event.hour, event.what is :deadline, event.what is :call(_, _, _)))
}

fn legal_loadings(events: [Event]) -> List<(List<Int>, Outcome)> {
  var loadings: List<List<Int>> = [[]]
  for event in events {
    :call(_, _, spare_slots) = event.what else continue
    loadings = loadings.flat_map(loads => List.filled_by(spare_slots + 1, load => loads + [load]))
  }

  loadings.filter_map(loads => outcome(events, loads).map(played => (loads, played)))
}

test "no way of loading the ships is better than the plan" (seed: u32) {
  set_time_limit(120s)
  for events in [small_world(seed), short_world(seed)] {
    best = play_plan(nine_week_plan(events), events)
    for (_, other) in legal_loadings(events) { expect other.score() <= best.score() }
  }
}

test "the search for cycles, which the larger tests rely on, finds just the better like ways" (
  seed: u32,
) {
  set_time_limit(120s)
  for events in [small_world(seed), short_world(seed)] {
    ways = legal_loadings(events).sorted_by(way => way.1.score())
    for place, (loads, played) in ways {
      is_beaten =
        ways[place..].any(way => played.is_like(way.1, events) and way.1.score() > played.score())
      expect can_be_bettered(events, loads) == is_beaten
    }
  }
}

// All 24 ships wander among the nine ports for some weeks. Boxes and slots may be scarce or not.
fn large_world(seed: u32, weeks: Horizon = 9) -> List<Event> {
  var rng = random.new(seed), events = List<Event>()
  (most_boxes, most_slots) = (rng.between(2, 14), rng.between(2, 25))
  for port in Port.all {
    for _ in 0..5 {
      events.push(at(rng.below(weeks * 168), port, :supply(rng.below(most_boxes))))
    }

    most_orders = [1, 3, 10, 41][rng.below(4)]
    for week in 0..=weeks {
      events.push(at(week * 168, port, :demand(rng.below(most_orders), week)))
      events.push(at(week * 168 + 167, port, :deadline))
    }
  }

  for ship in 0..24 {
    var hour = rng.below(200), aboard = rng.below(4)
    while hour < weeks * 168 {
      events.push(at(hour, Port.all[rng.below(9)], :call(ship, aboard, rng.below(most_slots))))
      (hour, aboard) = (hour + rng.between(36, 300), 0)
    }
  }

  events.sorted_by(event => (event.hour, event.what is :call(_, _, _)))
}

test "no change to the loads of 24 ships for nine weeks betters a search that's finished" (
  seed: u32,
) {
  set_time_limit(120s)
  events = large_world(seed)
  _ = check_plan(nine_week_plan(events, budget: Int.max_value()), events)
}

test "no change to the loads of 24 ships for up to 16 weeks betters a search that's finished" (
  seed: u32,
  weeks: Horizon,
) {
  set_time_limit(120s)
  events = large_world(seed, weeks)
  found = plan(Outlook { weeks, events }, budget: Int.max_value())
  expect check_plan(found, events).covered[weeks + 1..].sum() == 0 and found.weeks == weeks
}

test "wherever the search stops, its plan is legal, and no worse than rationing" (seed: u32) {
  set_time_limit(120s)
  for (events, budget) in [
    (short_world(seed), Int(seed % 300)),
    (large_world(seed), Int(seed % 2 + 1) * most_links / 2),
  ] {
    by_rationing = play_plan(nine_week_plan(events, budget: 0), events)
    expect play_plan(nine_week_plan(events, budget: budget), events).score() >= by_rationing.score()
  }
}

test "a forecast that would take too long to search gets the rationed plan" {
  (seed, covered, dollars) = each((u32(109), 215, 32_014), (u32(751), 231, 18_174))
  events = large_world(seed)
  stopped = nine_week_plan(events)
  expect stopped == nine_week_plan(events, budget: 0)
    and (stopped.covered, stopped.dollars) == (covered, dollars)
  finished = nine_week_plan(events, budget: Int.max_value())
  expect check_plan(finished, events).score() > play_plan(stopped, events).score()
}
