// Says whether a plan is the best one for its events, without the planner's network or its solver.
import ./containers { ShipId }
import ./planner { Event, Plan, Rations }
import ./ports { Port }

// `covered` has the orders that get a box in each week, and `kept_waiting` counts those that only
// get one by their deadline. For each event, `ashore` has the empties that its port is left with,
// and `moved` those that are lifted, or used for orders.
pub data Outcome {
  covered: List<Int>,
  kept_waiting: Int = 0,
  dollars: Int = 0,
  ashore: List<Int> = [],
  moved: List<Int> = [],
}

// A better outcome has a greater score.
pub fn Outcome.score(self) -> (List<Int>, Int, Int) { (@covered, -@kept_waiting, -@dollars) }

// Plays the events with these loads, one for each call. It's none if a port hasn't the boxes for
// some load, or a ship the slots, or if a lift is over its ration.
pub fn outcome(events: [Event], loads: [Int], rations: Rations) -> Outcome? {
  var stock = List.filled(9, 0), decks = List.filled(24, 0), left_at = List.filled(24, 0)
  var played = Outcome { covered: List.filled(10, 0) }, calls = 0
  var open_orders = Map<Port, (Int, Int, Int)>()
  for index, event in events {
    edit here = stock[Int(event.port)]
    var moved = 0
    match event.what {
      :supply(boxes) => here += boxes
      :demand(boxes, week) => {
        moved = min(boxes, here)
        played.covered[week] += moved
        open_orders[event.port] = (index, boxes, week)
      }
      :deadline => {
        (demand, boxes, week) = open_orders.swap_remove(event.port) else never
        moved = min(boxes - played.moved[demand], here)
        played.covered[week] += moved
        played.kept_waiting += moved
      }
      :call(ship, aboard, spare_slots) => {
        moved = loads[calls] - decks[ship] - aboard
        if loads[calls] > spare_slots or moved > ration(rations, ship, event) { return none }
        if moved > here {
          // The ship takes boxes that were put by for the week's orders.
          (demand, _, week) = try open_orders.get(event.port)
          taken = moved - here
          if taken > played.moved[demand] { return none }
          played.moved[demand] -= taken
          played.covered[week] -= taken
          here += taken
          for since in demand..index {
            if events[since].port == event.port { played.ashore[since] += taken }
          }
        }

        played.dollars += decks[ship] * (event.hour - left_at[ship]) + max(moved, 0) * 150
        (decks[ship], left_at[ship]) = (loads[calls], event.hour)
        calls += 1
      }
    }

    here -= moved
    played.ashore.push(here)
    played.moved.push(moved)
  }

  played
}

fn ration(rations: Rations, ship: ShipId, call: Event) -> Int {
  rations.get((ship, call.hour)) else Int.max_value()
}

fn loads_of(found: Plan, events: [Event]) -> List<Int> {
  events.filter_map(event => if event.what is :call(ship, _, _) {
    some(Int(found.load(ship, event.hour)))
  } else {
    none
  })
}

// A way to send one more box between two places, or to take back one that went the other way.
data Change { from: Int, to: Int, cost: Int }

// Place 0 is outside, where boxes come from and go to. Each event then has a quay, and a deck or a
// book of orders. Not keeping an order waiting is worth more than any dollars, covering one more
// than that, and covering a sooner one more again.
fn possible_changes(
  events: [Event],
  loads: [Int],
  rations: Rations,
  played: Outcome,
) -> List<Change> {
  var changes = List<Change>(), calls = 0
  var last_at = Map<Port, Int>(), last_call = Map<ShipId, (Int, Int, Int)>()
  var open_orders = Map<Port, (Int, Int, Int)>()
  for index, event in events {
    (quay, deck, moved) = (2 * index + 1, 2 * index + 2, played.moved[index])
    if last_at.get(event.port) is some(earlier) {
      allow(edit changes, 2 * earlier + 1, quay, played.ashore[earlier])
    }

    last_at[event.port] = index
    match event.what {
      :supply(_) => {}
      :demand(boxes, week) => {
        allow(edit changes, quay, 2 * index + 2, moved)
        open_orders[event.port] = (index, boxes, week)
      }
      :deadline => {
        (demand, boxes, week) = open_orders[event.port]
        (book, covered) = (2 * demand + 2, played.moved[demand] + moved)
        allow(edit changes, quay, book, moved, cost: 1_000_000)
        allow(edit changes, book, 0, covered, room: boxes, cost: (week - 10) * 1_000_000_000)
      }
      :call(ship, _, spare_slots) => {
        allow(
          edit changes,
          quay,
          deck,
          max(moved, 0),
          room: ration(rations, ship, event),
          cost: 150,
        )
        allow(edit changes, deck, quay, max(-moved, 0))
        if last_call.get(ship) is some((earlier, load, room)) {
          allow(
            edit changes,
            2 * earlier + 2,
            deck,
            load,
            room: room,
            cost: event.hour - events[earlier].hour,
          )
        }

        last_call[ship] = (index, loads[calls], spare_slots)
        calls += 1
      }
    }
  }

  // At the end, boxes may be left ashore or afloat.
  for _, last in last_at { allow(edit changes, 2 * last + 1, 0, played.ashore[last]) }
  for _, (last, load, room) in last_call { allow(edit changes, 2 * last + 2, 0, load, room: room) }
  changes
}

fn allow(
  edit changes: List<Change>,
  from: Int,
  to: Int,
  boxes: Int,
  room: Int = Int.max_value(),
  cost: Int = 0,
) {
  if boxes < room { changes.push(Change { from, to, cost }) }
  if boxes > 0 { changes.push(Change { from: to, to: from, cost: -cost }) }
}

// Any other way to load the ships differs from this one by some cycles of changes. So there's a
// better way just if some cycle has a negative cost, which the Bellman-Ford algorithm finds.
pub fn can_be_bettered(events: [Event], loads: [Int], rations: Rations) -> Bool {
  played = outcome(events, loads, rations) else panic("the loads can't be carried out")
  changes = possible_changes(events, loads, rations, played)
  var cheapest = List.filled(2 * events.size + 1, 0)
  for _ in 0..=cheapest.size {
    var is_settled = true
    for change in changes {
      if cheapest[change.from] + change.cost < cheapest[change.to] {
        cheapest[change.to] = cheapest[change.from] + change.cost
        is_settled = false
      }
    }

    if is_settled { return false }
  }

  true
}

// In the first week, which is the one that's carried out, a port that gives up a box is left with
// one for each of its orders.
fn check_nothing_needed_is_taken(events: [Event], played: Outcome) {
  var lacking = List.filled(9, 0)
  for index, event in events {
    edit orders = lacking[Int(event.port)]
    match event.what {
      :demand(boxes, 0) => orders = boxes - played.moved[index]
      :deadline => orders = 0
      :call(_, _, _) if played.moved[index] > 0 => expect played.ashore[index] >= orders
      else => {}
    }
  }
}

// Whether a call comes in the first week, at a port that began it short of boxes.
fn is_at_short_port(events: [Event], ship: ShipId, hour: Int) -> Bool {
  call = events.find_where(
    event => event.hour == hour and event.what is :call(caller, _, _) and caller == ship
  ) else never
  latest = events[..call].last_where(
    event => event.port == events[call].port and event.what is :demand(_, _) | :deadline
  )
  latest?.what is some(:demand(boxes, 0)) and boxes > 0
}

pub fn check_plan(found: Plan, events: [Event]) -> Outcome {
  loads = loads_of(found, events)
  played = outcome(events, loads, found.rations) else panic("the plan can't be carried out")
  expect found.covered == played.covered.sum() and found.dollars == played.dollars
  check_nothing_needed_is_taken(events, played)
  expect not can_be_bettered(events, loads, found.rations)
  for (ship, hour), _ in found.rations { expect is_at_short_port(events, ship, hour) }
  played
}
