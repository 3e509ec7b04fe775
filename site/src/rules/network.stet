// The ways that empties could go, as a network of places and times. Each port is a chain of nodes
// along which boxes wait, and each ship is a chain whose links have room for its spare slots. The
// two are joined wherever a ship calls.
import graph { Flow }
import ./calendar { day_hours }
import ./containers { ShipId, container_count }
import ./outlook { Event, WeeksAhead }
import ./ports { Port }
import ./prices { hourly_dollars, lift_dollars }
import ./solver { Edge }

// What a flow has to keep to in the first week. A call is named by its place among the events.
// A port gives up no boxes until after the call that it's `closed_through`, and has a box for each
// of its orders after the call that it's `stocked_by`. `rations` has the most that a call may lift.
pub data Terms {
  closed_through: Map<Port, Int> = Map(),
  stocked_by: Map<Port, Int> = Map(),
  rations: Map<Int, Size> = Map(),
}

const source = 0
const sink = 1

// The solver takes one cost for each link, so our four aims are weighted to keep them in order:
// sooner weeks, no order kept waiting, dollars, and then lifting late, so that a box stays put
// until it's wanted. Orders that the terms have promised boxes come a week before the first.
const week_weight = 400_000_000
const waiting_weight = 20_000_000
const dollar_weight = 2000

pub data Link {
  from: Int,
  to: Int,
  room: Size = container_count,
  week: WeeksAhead? = none,
  is_promised: Bool = false,
  keeps_order_waiting: Bool = false,
  dollars: Int = 0,
  days_early: Int = 0,
  sailing: (ShipId, Int)? = none,
  lift: (Port, Int)? = none,
}

fn Link.cost(self) -> Int {
  waiting = if @keeps_order_waiting { waiting_weight } else { 0 }
  weeks = if @week is some(week) and not @is_promised { week + 1 } else { 0 }
  weeks * week_weight + waiting + @dollars * dollar_weight + @days_early
}

// A ship's latest call, from which the link to its next one will start.
data Departure { node: Int, hour: Int, spare_slots: Size }

pub type Network {
  terms: Terms,
  node_count: Int = 2,
  pub readonly links: List<Link> = [],
  quays: Map<Port, Int> = Map(),
  fresh_supply: Map<Port, Size> = Map(),
  open_orders: Map<Port, Int> = Map(),
  departures: Map<ShipId, Departure> = Map(),
}

pub fn Network.new(events: [Event], terms: Terms) -> Network {
  var network = Network { terms }
  for index, event in events {
    network.add(index, event, (events[events.size - 1].hour - event.hour) / day_hours)
  }

  network
}

// The cheapest way to cover the most orders. Its `edge_flows` begin with the boxes on each link.
pub fn Network.solve(self) -> Flow {
  edges =
    @links.map(link => Edge { from: link.from, to: link.to, room: link.room, cost: link.cost() })
  solver.cheapest_flow(@node_count, edges, source, sink)
}

fn Network.new_node(edit self) -> Int {
  @node_count += 1
  @node_count - 1
}

fn Network.add(edit self, index: Int, event: Event, days_early: Int) {
  match event.what {
    :supply(boxes) => @fresh_supply.get_or_insert(event.port, 0) += boxes
    :demand(0, _) => {}
    :demand(boxes, week) => {
      (quay, orders) = (@extend_quay(event.port), @new_node())
      @links.push(Link { from: quay, to: orders })
      is_promised = week == 0 and @terms.stocked_by.has(event.port)
      @links.push(Link { from: orders, to: sink, room: boxes, week, is_promised })
      @open_orders[event.port] = orders
    }
    :deadline => @close_orders(event.port)
    :call(ship, aboard, spare_slots) => {
      (quay, deck) = (@extend_quay(event.port), @arrive(ship, event.hour, spare_slots))
      lift = (event.port, event.hour)
      room = @most_lifted(index, event.port)
      if aboard > 0 { @links.push(Link { from: source, to: deck, room: aboard }) }
      @links.push(Link { from: quay, to: deck, room, dollars: lift_dollars, days_early, lift })
      @links.push(Link { from: deck, to: quay })
      if @terms.stocked_by.get(event.port) == index { @close_orders(event.port) }
    }
  }
}

// This is the last chance for the port's open orders to get their boxes.
fn Network.close_orders(edit self, port: Port) {
  orders = @open_orders.swap_remove(port) else return
  quay = @extend_quay(port)
  @links.push(Link { from: quay, to: orders, keeps_order_waiting: true })
}

fn Network.most_lifted(self, call: Int, port: Port) -> Size {
  is_closed = @terms.closed_through.get(port) is some(last) and call <= last
  if is_closed and @open_orders.has(port) { return 0 }
  @terms.rations.get(call) else container_count
}

// Supplies are saved up until something could use them. With a node for each box that's unpacked,
// the page would stutter every Monday.
fn Network.extend_quay(edit self, port: Port) -> Int {
  node = @new_node()
  if @quays.get(port) is some(earlier) { @links.push(Link { from: earlier, to: node }) }
  if @fresh_supply.swap_remove(port) is some(boxes) {
    @links.push(Link { from: source, to: node, room: boxes })
  }

  @quays[port] = node
  node
}

fn Network.arrive(edit self, ship: ShipId, hour: Int, spare_slots: Size) -> Int {
  node = @new_node()
  if @departures.get(ship) is some(last) {
    dollars = (hour - last.hour) * hourly_dollars
    @links.push(Link {
      from: last.node,
      to: node,
      room: last.spare_slots,
      dollars,
      sailing: (ship, last.hour),
    })
  }

  @departures[ship] = Departure { node, hour, spare_slots }
  node
}
