// Finds the cheapest way to return empties, as a flow through a network of places and times. Each
// port is a chain of nodes along which boxes wait, and each ship is a chain whose links have room
// for its spare slots. The two are joined wherever a ship calls.
import graph
import ./calendar { day_hours, week_hours }
import ./containers { ShipId, container_count, ship_count }
import ./ports { Port, port_count }

pub const horizon_weeks = 9

// Each empty costs this much to lift on and off a ship, and this much for each hour aboard.
pub const lift_dollars = 150
pub const hourly_dollars = 1

pub type WeeksAhead = Int where 0 <= it <= horizon_weeks

// A port would like its boxes at the hour of its `demand`, and can use them until its `deadline`.
// `aboard` counts the empties that a ship is carrying already, so it's 0 after the first call.
pub type Happening =
  | supply(boxes: Size)
  | demand(boxes: Size, week: WeeksAhead)
  | deadline
  | call(ship: ShipId, aboard: Size, spare_slots: Size)

pub data Event { hour: Int, port: Port, what: Happening }

// The most empties that a ship may lift in its call at some hour, where the port needs the rest.
pub type Rations = Map<(ShipId, Int), Size>

// `loads` says how many empties a ship should sail with, after its call at some hour. `covered`
// counts the orders that will get a box, and `lifts` the empties that leave each port in the first
// week.
pub data Plan {
  loads: Map<(ShipId, Int), Size> = Map(),
  lifts: Map<Port, Int> = Map(),
  rations: Rations = Map(),
  covered: Int = 0,
  dollars: Int = 0,
}

pub fn Plan.load(self, ship: ShipId, hour: Int) -> Size { @loads.get((ship, hour)) else 0 }

// The events have to be in order. A flow may borrow a box that a port needs this week and replace
// it by Sunday, which no port allows. Such a call is rationed, and the plan is made again. That
// ends, since a ration only ever shrinks.
pub fn plan(events: [Event]) -> Plan {
  var rations: Rations = Map()
  loop {
    found = cheapest(events, rations)
    tighter = found.rations_needed(events)
    if tighter.is_empty() { return found }
    for call, boxes in tighter { rations[call] = boxes }
  }
}

// What the port could spare, at each call that would leave it short of this week's boxes.
fn Plan.rations_needed(self, events: [Event]) -> Rations {
  var spares = List.filled(port_count, 0), decks = List.filled(ship_count, 0)
  var needed: Rations = Map()
  for event in events {
    edit spare = spares[Int(event.port)]
    match event.what {
      :supply(boxes) => spare += boxes
      :demand(boxes, 0) => spare -= boxes
      :demand(_, _) | :deadline => break
      :call(ship, aboard, _) => {
        load = @load(ship, event.hour)
        (asked, ration) = (load - decks[ship] - aboard, max(spare, 0))
        if asked > ration { needed[(ship, event.hour)] = ration }
        decks[ship] = load
        spare -= min(asked, ration)
      }
    }
  }

  needed
}

// Covers as many orders as it can, the soonest first, and keeps as few as it can waiting, for the
// fewest dollars.
fn cheapest(events: [Event], rations: Rations) -> Plan {
  var network = Network { rations }
  last_hour = events.last()?.hour else return Plan {}
  for event in events { network.add(event, (last_hour - event.hour) / day_hours) }

  flow = network.solve()
  var found = Plan { rations, covered: flow.total }
  for index, link in network.links {
    boxes = Int(flow.edge_flows[index])
    if boxes == 0 { continue }
    found.dollars += boxes * link.dollars
    if link.sailing is some(sailing) { found.loads[sailing] = boxes }
    if link.lift is some((port, hour)) and hour < events[0].hour + week_hours {
      found.lifts.get_or_insert(port, 0) += boxes
    }
  }

  found
}

const source = 0
const sink = 1

// The solver takes one cost for each link, so our four aims are weighted to keep them in order:
// sooner weeks, no order kept waiting, dollars, and then lifting late, so that a box stays put
// until it's wanted.
const week_weight = 400_000_000
const waiting_weight = 20_000_000
const dollar_weight = 2000

data Link {
  from: Int,
  to: Int,
  room: Size = container_count,
  week: WeeksAhead = 0,
  keeps_order_waiting: Bool = false,
  dollars: Int = 0,
  days_early: Int = 0,
  sailing: (ShipId, Int)? = none,
  lift: (Port, Int)? = none,
}

fn Link.cost(self) -> Int {
  waiting = if @keeps_order_waiting { waiting_weight } else { 0 }
  @week * week_weight + waiting + @dollars * dollar_weight + @days_early
}

// A ship's latest call, from which the link to its next one will start.
data Departure { node: Int, hour: Int, spare_slots: Size }

type Network {
  rations: Rations,
  node_count: Int = 2,
  links: List<Link> = [],
  quays: Map<Port, Int> = Map(),
  fresh_supply: Map<Port, Size> = Map(),
  open_orders: Map<Port, Int> = Map(),
  departures: Map<ShipId, Departure> = Map(),
}

fn Network.new_node(edit self) -> Int {
  @node_count += 1
  @node_count - 1
}

fn Network.add(edit self, event: Event, days_early: Int) {
  match event.what {
    :supply(boxes) => @fresh_supply.get_or_insert(event.port, 0) += boxes
    :demand(0, _) => {}
    :demand(boxes, week) => {
      (quay, orders) = (@extend_quay(event.port), @new_node())
      @links.push(Link { from: quay, to: orders })
      @links.push(Link { from: orders, to: sink, room: boxes, week })
      @open_orders[event.port] = orders
    }
    :deadline => {
      orders = @open_orders.swap_remove(event.port) else return
      quay = @extend_quay(event.port)
      @links.push(Link { from: quay, to: orders, keeps_order_waiting: true })
    }
    :call(ship, aboard, spare_slots) => {
      (quay, deck) = (@extend_quay(event.port), @arrive(ship, event.hour, spare_slots))
      lift = (event.port, event.hour)
      room = @rations.get((ship, event.hour)) else container_count
      if aboard > 0 { @links.push(Link { from: source, to: deck, room: aboard }) }
      @links.push(Link { from: quay, to: deck, room, dollars: lift_dollars, days_early, lift })
      @links.push(Link { from: deck, to: quay })
    }
  }
}

// Supplies are saved up until something could use them. With a node for each box that's unpacked,
// the page would stutter every Monday.
fn Network.extend_quay(edit self, port: Port) -> Int {
  node = @new_node()
  if @quays.get(port) is some(earlier) { @links.push(Link { from: earlier, to: node }) }
  if @fresh_supply.swap_remove(port) is some(boxes) {
    @links.push(Link { from: source, to: node, room: boxes })
  }

  @quays[port] = node
  node
}

fn Network.arrive(edit self, ship: ShipId, hour: Int, spare_slots: Size) -> Int {
  node = @new_node()
  if @departures.get(ship) is some(last) {
    dollars = (hour - last.hour) * hourly_dollars
    @links.push(Link {
      from: last.node,
      to: node,
      room: last.spare_slots,
      dollars,
      sailing: (ship, last.hour),
    })
  }

  @departures[ship] = Departure { node, hour, spare_slots }
  node
}

fn Network.solve(self) -> graph.Flow {
  shape = graph.Network.from_edges(@node_count, @links.map(link => (link.from, link.to)))
    else panic("every link joins two nodes")
  costs = @links.map(link => u32(link.cost()))
  shape.min_cost_flow(source, sink, @links.map(link => u32(link.room)), costs, Int.max_value())
}
