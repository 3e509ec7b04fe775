// Says whether a plan is the best one for its events, without the planner's network or its solver.
import ./containers { ShipId }
import ./outlook { Event }
import ./planner { Plan }
import ./ports { Port }

// `covered` has the orders that get a box in each week, and `kept_waiting` counts those that only
// get one by their deadline. For each event, `ashore` has the empties that its port is left with,
// `needed` its open orders of the first week that had none on Monday, and `moved` the empties that
// are lifted, or used for orders.
pub data Outcome {
  covered: List<Int>,
  kept_waiting: Int = 0,
  dollars: Int = 0,
  days_early: Int = 0,
  ashore: List<Int> = [],
  needed: List<Int> = [],
  moved: List<Int> = [],
}

// A better outcome has a greater score.
pub fn Outcome.score(self) -> (List<Int>, Int, Int, Int) {
  (@covered, -@kept_waiting, -@dollars, -@days_early)
}

// Whether this event leaves its port without a box for each of the first week's orders.
fn Outcome.is_short(self, index: Int) -> Bool { @ashore[index] < @needed[index] }

// How many days before the forecast's end an event is.
fn days_early(events: [Event], event: Event) -> Int {
  (events[events.size - 1].hour - event.hour) / 24
}

// Plays the events with these loads, one for each call. It's none if a port hasn't the boxes for
// some load, or a ship the slots, or if a lift leaves a port short in the first week, which is
// the one that's carried out.
pub fn outcome(events: [Event], loads: [Int]) -> Outcome? {
  var stock = List.filled(9, 0), decks = List.filled(24, 0), left_at = List.filled(24, 0)
  var played = Outcome { covered: List.filled(17, 0) }, calls = 0
  var open_orders = Map<Port, (Int, Int, Int)>(), needs = List.filled(9, 0)
  for index, event in events {
    edit here = stock[Int(event.port)]
    edit needed = needs[Int(event.port)]
    var moved = 0
    match event.what {
      :supply(boxes) => here += boxes
      :demand(boxes, week) => {
        moved = min(boxes, here)
        played.covered[week] += moved
        if week == 0 { needed = boxes - moved }
        open_orders[event.port] = (index, boxes, week)
      }
      :deadline => {
        (demand, boxes, week) = open_orders.swap_remove(event.port) else never
        moved = min(boxes - played.moved[demand], here)
        played.covered[week] += moved
        played.kept_waiting += moved
        needed = 0
      }
      :call(ship, aboard, spare_slots) => {
        moved = loads[calls] - decks[ship] - aboard
        if loads[calls] > spare_slots or (needed > 0 and moved > max(here - needed, 0)) {
          return none
        }

        if moved > here {
          // The ship takes boxes that were put by for a later week's orders.
          (demand, _, week) = try open_orders.get(event.port)
          taken = moved - here
          if week == 0 or taken > played.moved[demand] { return none }
          played.moved[demand] -= taken
          played.covered[week] -= taken
          here += taken
          for since in demand..index {
            if events[since].port == event.port { played.ashore[since] += taken }
          }
        }

        played.dollars += decks[ship] * (event.hour - left_at[ship]) + max(moved, 0) * 150
        played.days_early += max(moved, 0) * days_early(events, event)
        (decks[ship], left_at[ship]) = (loads[calls], event.hour)
        calls += 1
      }
    }

    here -= moved
    played.ashore.push(here)
    played.needed.push(needed)
    played.moved.push(moved)
  }

  played
}

fn loads_of(found: Plan, events: [Event]) -> List<Int> {
  events.filter_map(event => if event.what is :call(ship, _, _) {
    some(Int(found.load(ship, event.hour)))
  } else {
    none
  })
}

// Whether `other` keeps to the same pattern: it lifts nothing at a call that leaves its port short
// in this outcome, and no other call leaves its port short.
pub fn Outcome.is_like(self, other: Outcome, events: [Event]) -> Bool {
  for index, event in events {
    if event.what is not :call(_, _, _) { continue }
    if (if @is_short(index) { other.moved[index] > 0 } else { other.is_short(index) }) {
      return false
    }
  }

  true
}

// A way to send one more box between two places, or to take back one that went the other way.
data Change { from: Int, to: Int, cost: Int }

// Each aim is worth more than any amount of the next, and the last is a day's delay in lifting.
const week_worth = 10_000_000_000_000
const waiting_worth = 10_000_000_000
const dollar_worth = 10_000

// The changes that lead to a like outcome. Place 0 is outside, where boxes come from and go to.
// Each event then has a quay, and a deck or a book of orders.
fn possible_changes(events: [Event], loads: [Int], played: Outcome) -> List<Change> {
  var changes = List<Change>(), calls = 0
  var last_at = Map<Port, Int>(), last_call = Map<ShipId, (Int, Int, Int)>()
  var open_orders = Map<Port, (Int, Int, Int)>()
  for index, event in events {
    (quay, deck, moved) = (2 * index + 1, 2 * index + 2, played.moved[index])
    if last_at.get(event.port) is some(earlier) {
      put_by = if open_orders.has(event.port) { 0 } else { played.needed[earlier] }
      allow(edit changes, 2 * earlier + 1, quay, played.ashore[earlier] - put_by)
    }

    last_at[event.port] = index
    match event.what {
      :supply(_) => {}
      :demand(boxes, week) => {
        allow(edit changes, quay, 2 * index + 2, moved)
        open_orders[event.port] = (index, boxes, week)
      }
      :deadline => {
        (demand, boxes, week) = open_orders.swap_remove(event.port) else continue
        (book, covered) = (2 * demand + 2, played.moved[demand] + moved)
        allow(edit changes, quay, book, moved, cost: waiting_worth)
        allow(edit changes, book, 0, covered, room: boxes, cost: (week - 17) * week_worth)
      }
      :call(ship, _, spare_slots) => {
        if not played.is_short(index) {
          lifting = 150 * dollar_worth + days_early(events, event)
          allow(edit changes, quay, deck, max(moved, 0), cost: lifting)

          // The first week's orders all have boxes by now, and no change may take one from them.
          if open_orders.get(event.port) is some((demand, _, 0)) {
            allow(edit changes, quay, 2 * demand + 2, played.needed[index], cost: waiting_worth)
            _ = open_orders.swap_remove(event.port)
          }
        }

        allow(edit changes, deck, quay, max(-moved, 0))
        if last_call.get(ship) is some((earlier, load, room)) {
          sailing = (event.hour - events[earlier].hour) * dollar_worth
          allow(edit changes, 2 * earlier + 2, deck, load, room: room, cost: sailing)
        }

        last_call[ship] = (index, loads[calls], spare_slots)
        calls += 1
      }
    }
  }

  // At the end, boxes may be left ashore or afloat.
  for _, last in last_at { allow(edit changes, 2 * last + 1, 0, played.ashore[last]) }
  for _, (last, load, room) in last_call { allow(edit changes, 2 * last + 2, 0, load, room: room) }
  changes
}

fn allow(
  edit changes: List<Change>,
  from: Int,
  to: Int,
  boxes: Int,
  room: Int = Int.max_value(),
  cost: Int = 0,
) {
  if boxes < room { changes.push(Change { from, to, cost }) }
  if boxes > 0 { changes.push(Change { from: to, to: from, cost: -cost }) }
}

// Any like way to load the ships differs from this one by some cycles of changes. So there's a
// better one just if some cycle has a negative cost, which the Bellman-Ford algorithm finds.
pub fn can_be_bettered(events: [Event], loads: [Int]) -> Bool {
  played = outcome(events, loads) else panic("the loads can't be carried out")
  changes = possible_changes(events, loads, played)
  var cheapest = List.filled(2 * events.size + 1, 0)
  for _ in 0..=cheapest.size {
    var is_settled = true
    for change in changes {
      if cheapest[change.from] + change.cost < cheapest[change.to] {
        cheapest[change.to] = cheapest[change.from] + change.cost
        is_settled = false
      }
    }

    if is_settled { return false }
  }

  true
}

// Checks that the plan is legal, and that its figures are right.
pub fn play_plan(found: Plan, events: [Event]) -> Outcome {
  played = outcome(events, loads_of(found, events)) else panic("the plan can't be carried out")
  expect found.covered == played.covered.sum() and found.dollars == played.dollars
  played
}

pub fn check_plan(found: Plan, events: [Event]) -> Outcome {
  expect not can_be_bettered(events, loads_of(found, events))
  play_plan(found, events)
}
