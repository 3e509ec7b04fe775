// Finds the cheapest way to return empties, as a flow through a network of places and times. Each
// port is a chain of nodes along which boxes wait, and each ship is a chain whose links have room
// for its spare slots. The two are joined wherever a ship calls.
import graph
import ./calendar { day_hours, week_hours }
import ./containers { ShipId, container_count, ship_count }
import ./outlook { Event, Horizon, Outlook, WeeksAhead, fewest_weeks, most_weeks }
import ./ports { Port, port_count }
import ./prices { hourly_dollars, lift_dollars }

// `weeks` is how far it looked ahead. `loads` says how many empties a ship should sail
// with, after its call at some hour. `covered` counts the orders that will get a box, and `lifts`
// the empties that leave each port in the first week.
pub data Plan {
  weeks: Horizon = fewest_weeks,
  loads: Map<(ShipId, Int), Size> = Map(),
  lifts: Map<Port, Int> = Map(),
  covered: Int = 0,
  dollars: Int = 0,
}

pub fn Plan.load(self, ship: ShipId, hour: Int) -> Size { @loads.get((ship, hour)) else 0 }

// The search for the best plan stops once the networks that it has solved add up to this many
// links, so that a Monday can't stall the page.
const most_links = 10_000

// A flow may borrow a box that a port needs this week and replace
// it by Sunday, which no port allows. So this searches by branch and bound: while the best draft
// borrows, it's replaced by two that between them allow all of its legal loadings.
export fn plan(outlook: Outlook, budget: Int = most_links) -> Plan {
  first = cheapest(outlook, Terms {})
  var drafts: List<Draft> = [first], spent = first.link_count
  loop {
    drafts.sort_by(draft => draft.score())
    best = drafts.pop() else panic("lifting nothing is always legal")
    overdraft = best.overdrafts.last() else return best.plan
    if spent >= budget { break }
    for terms in best.terms.split_at(overdraft) {
      draft = cheapest(outlook, terms)
      spent += draft.link_count
      if draft.meets_terms { drafts.push(draft) }
    }
  }

  drafts.push(rationed(outlook, first))
  drafts.retain(draft => draft.overdrafts.is_empty())
  (drafts.max_by(draft => draft.score()) else never).plan
}

// A quick way to some legal plan. Each call that borrows is rationed to what its port could spare,
// and the plan is made again. That ends, since a ration only ever shrinks.
fn rationed(outlook: Outlook, take draft: Draft) -> Draft {
  while not draft.overdrafts.is_empty() {
    var terms = draft.terms
    for overdraft in draft.overdrafts { terms.rations[overdraft.call] = overdraft.spare }
    draft = cheapest(outlook, terms)
  }

  draft
}

// What a draft has to keep to in the first week. A call is named by its place among the events.
// A port gives up no boxes until after the call that it's `closed_through`, and has a box for each
// of its orders after the call that it's `stocked_by`. `rations` has the most that a call may lift.
data Terms {
  closed_through: Map<Port, Int> = Map(),
  stocked_by: Map<Port, Int> = Map(),
  rations: Map<Int, Size> = Map(),
}

// A call that lifts more than its port could `spare`.
data Overdraft { call: Int, port: Port, spare: Size }

// In a legal plan, a port that has all of its boxes never falls short again. So either it has them
// after this call, or it has been short all along, and has given up none.
fn Terms.split_at(self, overdraft: Overdraft) -> List<Terms> {
  var closed = copy self, stocked = copy self
  closed.closed_through[overdraft.port] = overdraft.call
  stocked.stocked_by[overdraft.port] = overdraft.call
  [closed, stocked]
}

// The best flow within some terms. It's a legal plan if it has no overdrafts.
data Draft {
  terms: Terms,
  link_count: Int,
  plan: Plan = Plan {},
  meets_terms: Bool = true,
  overdrafts: List<Overdraft> = [],
  covered_by_week: List<Int> = List.filled(most_weeks + 1, 0),
  kept_waiting: Int = 0,
  days_early: Int = 0,
}

// A better draft has a greater score. The aims are the solver's, in the same order.
fn Draft.score(self) -> (List<Int>, Int, Int, Int) {
  (@covered_by_week, -@kept_waiting, -@plan.dollars, -@days_early)
}

// The calls that would leave a port short of this week's boxes.
fn Plan.overdrafts(self, events: [Event]) -> List<Overdraft> {
  var spares = List.filled(port_count, 0), decks = List.filled(ship_count, 0)
  var found = List<Overdraft>()
  for index, event in events {
    edit spare = spares[Int(event.port)]
    match event.what {
      :supply(boxes) => spare += boxes
      :demand(boxes, 0) => spare -= boxes
      :demand(_, _) | :deadline => break
      :call(ship, aboard, _) => {
        load = @load(ship, event.hour)
        (asked, ration) = (load - decks[ship] - aboard, max(spare, 0))
        if asked > ration {
          found.push(Overdraft { call: index, port: event.port, spare: ration })
        }

        decks[ship] = load
        spare -= min(asked, ration)
      }
    }
  }

  found
}

// Covers as many orders as it can, the soonest first, and keeps as few as it can waiting, for the
// fewest dollars.
fn cheapest(outlook: Outlook, terms: Terms) -> Draft {
  events = outlook.events
  var network = Network { terms }
  for index, event in events {
    network.add(index, event, (events[events.size - 1].hour - event.hour) / day_hours)
  }

  flow = network.solve()
  var draft = Draft { terms, link_count: network.links.size, plan: Plan { weeks: outlook.weeks } }

  for index, link in network.links {
    boxes = Int(flow.edge_flows[index])
    if link.is_promised and boxes < link.room { draft.meets_terms = false }
    if boxes == 0 { continue }
    if link.week is some(week) { draft.covered_by_week[week] += boxes }
    if link.keeps_order_waiting { draft.kept_waiting += boxes }
    draft.days_early += boxes * link.days_early
    draft.plan.dollars += boxes * link.dollars
    if link.sailing is some(sailing) { draft.plan.loads[sailing] = boxes }
    if link.lift is some((port, hour)) and hour < events[0].hour + week_hours {
      draft.plan.lifts.get_or_insert(port, 0) += boxes
    }
  }

  draft.plan.covered = flow.total
  draft.overdrafts = draft.plan.overdrafts(events)
  draft
}

const source = 0
const sink = 1

// The solver takes one cost for each link, so our four aims are weighted to keep them in order:
// sooner weeks, no order kept waiting, dollars, and then lifting late, so that a box stays put
// until it's wanted. Orders that the terms have promised boxes come a week before the first.
const week_weight = 400_000_000
const waiting_weight = 20_000_000
const dollar_weight = 2000

data Link {
  from: Int,
  to: Int,
  room: Size = container_count,
  week: WeeksAhead? = none,
  is_promised: Bool = false,
  keeps_order_waiting: Bool = false,
  dollars: Int = 0,
  days_early: Int = 0,
  sailing: (ShipId, Int)? = none,
  lift: (Port, Int)? = none,
}

fn Link.cost(self) -> Int {
  waiting = if @keeps_order_waiting { waiting_weight } else { 0 }
  weeks = if @week is some(week) and not @is_promised { week + 1 } else { 0 }
  weeks * week_weight + waiting + @dollars * dollar_weight + @days_early
}

// A ship's latest call, from which the link to its next one will start.
data Departure { node: Int, hour: Int, spare_slots: Size }

type Network {
  terms: Terms,
  node_count: Int = 2,
  links: List<Link> = [],
  quays: Map<Port, Int> = Map(),
  fresh_supply: Map<Port, Size> = Map(),
  open_orders: Map<Port, Int> = Map(),
  departures: Map<ShipId, Departure> = Map(),
}

fn Network.new_node(edit self) -> Int {
  @node_count += 1
  @node_count - 1
}

fn Network.add(edit self, index: Int, event: Event, days_early: Int) {
  match event.what {
    :supply(boxes) => @fresh_supply.get_or_insert(event.port, 0) += boxes
    :demand(0, _) => {}
    :demand(boxes, week) => {
      (quay, orders) = (@extend_quay(event.port), @new_node())
      @links.push(Link { from: quay, to: orders })
      is_promised = week == 0 and @terms.stocked_by.has(event.port)
      @links.push(Link { from: orders, to: sink, room: boxes, week, is_promised })
      @open_orders[event.port] = orders
    }
    :deadline => @close_orders(event.port)
    :call(ship, aboard, spare_slots) => {
      (quay, deck) = (@extend_quay(event.port), @arrive(ship, event.hour, spare_slots))
      lift = (event.port, event.hour)
      room = @most_lifted(index, event.port)
      if aboard > 0 { @links.push(Link { from: source, to: deck, room: aboard }) }
      @links.push(Link { from: quay, to: deck, room, dollars: lift_dollars, days_early, lift })
      @links.push(Link { from: deck, to: quay })
      if @terms.stocked_by.get(event.port) == index { @close_orders(event.port) }
    }
  }
}

// This is the last chance for the port's open orders to get their boxes.
fn Network.close_orders(edit self, port: Port) {
  orders = @open_orders.swap_remove(port) else return
  quay = @extend_quay(port)
  @links.push(Link { from: quay, to: orders, keeps_order_waiting: true })
}

fn Network.most_lifted(self, call: Int, port: Port) -> Size {
  is_closed = @terms.closed_through.get(port) is some(last) and call <= last
  if is_closed and @open_orders.has(port) { return 0 }
  @terms.rations.get(call) else container_count
}

// Supplies are saved up until something could use them. With a node for each box that's unpacked,
// the page would stutter every Monday.
fn Network.extend_quay(edit self, port: Port) -> Int {
  node = @new_node()
  if @quays.get(port) is some(earlier) { @links.push(Link { from: earlier, to: node }) }
  if @fresh_supply.swap_remove(port) is some(boxes) {
    @links.push(Link { from: source, to: node, room: boxes })
  }

  @quays[port] = node
  node
}

fn Network.arrive(edit self, ship: ShipId, hour: Int, spare_slots: Size) -> Int {
  node = @new_node()
  if @departures.get(ship) is some(last) {
    dollars = (hour - last.hour) * hourly_dollars
    @links.push(Link {
      from: last.node,
      to: node,
      room: last.spare_slots,
      dollars,
      sailing: (ship, last.hour),
    })
  }

  @departures[ship] = Departure { node, hour, spare_slots }
  node
}

data Edge { from: Int, to: Int, room: Size, cost: Int }

const dearest_edge = Int(u32.max_value())

// The solver's costs are 32 bits wide, which is too narrow for orders over nine weeks ahead. Such a
// link is laid as two edges in a row, and the first keeps its place among the flows.
fn Network.solve(self) -> graph.Flow {
  var edges =
    @links.map(link => Edge { from: link.from, to: link.to, room: link.room, cost: link.cost() })
  var node_count = @node_count
  for index in 0..@links.size {
    whole = copy edges[index]
    if whole.cost <= dearest_edge { continue }
    edges[index] = Edge { ..whole, to: node_count, cost: dearest_edge }
    edges.push(Edge { ..whole, from: node_count, cost: whole.cost - dearest_edge })
    node_count += 1
  }

  shape = graph.Network.from_edges(node_count, edges.map(edge => (edge.from, edge.to)))
    else panic("every link joins two nodes")
  costs = edges.map(edge => u32(edge.cost))
  shape.min_cost_flow(source, sink, edges.map(edge => u32(edge.room)), costs, Int.max_value())
}
