// Searches for the best legal plan for returning empties. Each draft of it is the cheapest flow
// through a network of places and times.
import ./calendar { week_hours }
import ./containers { ShipId, ship_count }
import ./network { Network, Terms }
import ./outlook { Event, Horizon, Outlook, fewest_weeks, most_weeks }
import ./ports { Port, port_count }

// `weeks` is how far it looked ahead. `loads` says how many empties a ship should sail
// with, after its call at some hour. `covered` counts the orders that will get a box, and `lifts`
// the empties that leave each port in the first week.
pub data Plan {
  weeks: Horizon = fewest_weeks,
  loads: Map<(ShipId, Int), Size> = Map(),
  lifts: Map<Port, Int> = Map(),
  covered: Int = 0,
  dollars: Int = 0,
}

pub fn Plan.load(self, ship: ShipId, hour: Int) -> Size { @loads.get((ship, hour)) else 0 }

// The search for the best plan stops once the networks that it has solved add up to this many
// links, so that a Monday can't stall the page.
const most_links = 10_000

// A flow may borrow a box that a port needs this week and replace
// it by Sunday, which no port allows. So this searches by branch and bound: while the best draft
// borrows, it's replaced by two that between them allow all of its legal loadings.
export fn plan(outlook: Outlook, budget: Int = most_links) -> Plan {
  first = cheapest(outlook, Terms {})
  var drafts: List<Draft> = [first], spent = first.link_count
  loop {
    drafts.sort_by(draft => draft.score())
    best = drafts.pop() else panic("lifting nothing is always legal")
    overdraft = best.overdrafts.last() else return best.plan
    if spent >= budget { break }
    for terms in split(best.terms, overdraft) {
      draft = cheapest(outlook, terms)
      spent += draft.link_count
      if draft.meets_terms { drafts.push(draft) }
    }
  }

  drafts.push(rationed(outlook, first))
  drafts.retain(draft => draft.overdrafts.is_empty())
  (drafts.max_by(draft => draft.score()) else never).plan
}

// A quick way to some legal plan. Each call that borrows is rationed to what its port could spare,
// and the plan is made again. That ends, since a ration only ever shrinks.
fn rationed(outlook: Outlook, take draft: Draft) -> Draft {
  while not draft.overdrafts.is_empty() {
    var terms = draft.terms
    for overdraft in draft.overdrafts { terms.rations[overdraft.call] = overdraft.spare }
    draft = cheapest(outlook, terms)
  }

  draft
}

// A call that lifts more than its port could `spare`.
data Overdraft { call: Int, port: Port, spare: Size }

// In a legal plan, a port that has all of its boxes never falls short again. So either it has them
// after this call, or it has been short all along, and has given up none.
fn split(terms: Terms, overdraft: Overdraft) -> List<Terms> {
  var closed = copy terms, stocked = copy terms
  closed.closed_through[overdraft.port] = overdraft.call
  stocked.stocked_by[overdraft.port] = overdraft.call
  [closed, stocked]
}

// The best flow within some terms. It's a legal plan if it has no overdrafts.
data Draft {
  terms: Terms,
  link_count: Int,
  plan: Plan = Plan {},
  meets_terms: Bool = true,
  overdrafts: List<Overdraft> = [],
  covered_by_week: List<Int> = List.filled(most_weeks + 1, 0),
  kept_waiting: Int = 0,
  days_early: Int = 0,
}

// A better draft has a greater score. The aims are the network's, in the same order.
fn Draft.score(self) -> (List<Int>, Int, Int, Int) {
  (@covered_by_week, -@kept_waiting, -@plan.dollars, -@days_early)
}

// The calls that would leave a port short of this week's boxes.
fn Plan.overdrafts(self, events: [Event]) -> List<Overdraft> {
  var spares = List.filled(port_count, 0), decks = List.filled(ship_count, 0)
  var found = List<Overdraft>()
  for index, event in events {
    edit spare = spares[Int(event.port)]
    match event.what {
      :supply(boxes) => spare += boxes
      :demand(boxes, 0) => spare -= boxes
      :demand(_, _) | :deadline => break
      :call(ship, aboard, _) => {
        load = @load(ship, event.hour)
        (asked, ration) = (load - decks[ship] - aboard, max(spare, 0))
        if asked > ration {
          found.push(Overdraft { call: index, port: event.port, spare: ration })
        }

        decks[ship] = load
        spare -= min(asked, ration)
      }
    }
  }

  found
}

// Covers as many orders as it can, the soonest first, and keeps as few as it can waiting, for the
// fewest dollars.
fn cheapest(outlook: Outlook, terms: Terms) -> Draft {
  events = outlook.events
  network = Network(events, terms)
  flow = network.solve()
  var draft = Draft { terms, link_count: network.links.size, plan: Plan { weeks: outlook.weeks } }

  for index, link in network.links {
    boxes = Int(flow.edge_flows[index])
    if link.is_promised and boxes < link.room { draft.meets_terms = false }
    if boxes == 0 { continue }
    if link.week is some(week) { draft.covered_by_week[week] += boxes }
    if link.keeps_order_waiting { draft.kept_waiting += boxes }
    draft.days_early += boxes * link.days_early
    draft.plan.dollars += boxes * link.dollars
    if link.sailing is some(sailing) { draft.plan.loads[sailing] = boxes }
    if link.lift is some((port, hour)) and hour < events[0].hour + week_hours {
      draft.plan.lifts.get_or_insert(port, 0) += boxes
    }
  }

  draft.plan.covered = flow.total
  draft.overdrafts = draft.plan.overdrafts(events)
  draft
}
