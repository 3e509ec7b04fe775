import random

fn at(hour: Int, port: Port, what: Happening) -> Event { Event { hour, port, what } }

test "the nearer port gives all that it has, and the farther one the rest" {
  found = plan([
    at(0, :solano, :supply(9)),
    at(0, :tamoa, :supply(3)),
    at(10, :solano, :call(0, 0, 24)),
    at(110, :tamoa, :call(0, 0, 24)),
    at(160, :meilun, :call(0, 0, 24)),
    at(168, :meilun, :demand(5, 1)),
  ])

  expect (found.load(0, 10), found.load(0, 110), found.load(0, 160)) == (2, 5, 0)
  expect (found.lifts[:solano], found.lifts[:tamoa]) == (2, 3)
  expect found.covered == 5 and found.dollars == 5 * 150 + 2 * 100 + 5 * 50
}

test "a box goes to the sooner order, even though it costs more" {
  found = plan([
    at(0, :solano, :supply(1)),
    at(10, :solano, :call(0, 0, 24)),
    at(160, :meilun, :call(0, 0, 24)),
    at(168, :meilun, :demand(1, 1)),
    at(336, :solano, :demand(1, 2)),
  ])

  expect found.load(0, 10) == 1
}

test "nothing is sent that would arrive too late" {
  found = plan([
    at(0, :solano, :supply(9)),
    at(10, :solano, :call(0, 0, 24)),
    at(168, :meilun, :demand(5, 1)),
    at(169, :meilun, :call(0, 0, 24)),
  ])

  expect found == Plan {} and plan([]) == Plan {}
}

// Plays the events with these loads, one for each call. Returns the orders that are covered in each
// week and the dollars spent, or none if a port hasn't the boxes for some load.
fn outcome(events: [Event], loads: [Int]) -> (List<Int>, Int)? {
  var stock = List.filled(9, 0), decks = [0, 0], left_at = [0, 0]
  var covered: List<Int> = [0, 0], dollars = 0, calls = 0
  for event in events {
    edit here = stock[Int(event.port)]
    match event.what {
      :supply(boxes) => here += boxes
      :demand(boxes, week) => {
        covered[week] += min(boxes, here)
        here -= min(boxes, here)
      }
      :call(ship, aboard, spare_slots) => {
        lifted = loads[calls] - decks[ship] - aboard
        if lifted > here or loads[calls] > spare_slots { return none }
        dollars += decks[ship] * (event.hour - left_at[ship]) + max(lifted, 0) * 150
        here -= lifted
        (decks[ship], left_at[ship]) = (loads[calls], event.hour)
        calls += 1
      }
    }
  }

  (covered, dollars)
}

// Two ships make six calls at three ports, over two weeks.
fn small_world(seed: u32) -> List<Event> {
  var rng = random.new(seed)
  ports = [Port.solano, Port.tamoa, Port.meilun]
  var events: List<Event> = [
    at(0, :solano, :supply(rng.below(6))), at(0, :tamoa, :supply(rng.below(3))),
  ]
  var hour = 0
  for call in 0..6 {
    hour += rng.between(1, 200)
    aboard = if call < 2 { rng.below(2) } else { 0 }
    events.push(at(hour, ports[rng.below(3)], :call(call % 2, aboard, rng.below(3))))
    if call is 3 | 5 {
      for port in ports[1..] { events.push(at(hour, port, :demand(rng.below(3), call / 5))) }
    }
  }

  events
}

test "no way of loading the ships is better than the plan" (seed: u32) {
  events = small_world(seed)
  found = plan(events)
  loads = events.filter_map(event => if event.what is :call(ship, _, _) {
    some(Int(found.load(ship, event.hour)))
  } else {
    none
  })

  (covered, dollars) = outcome(events, loads) else panic("the plan can't be carried out")
  expect found.covered == covered.sum() and found.dollars == dollars

  for choice in 0..3.pow(6) {
    (other_covered, other_dollars) =
      outcome(events, List.filled_by(6, call => choice / 3.pow(call) % 3)) else continue
    expect (other_covered, -other_dollars) <= (covered, -dollars)
  }
}
