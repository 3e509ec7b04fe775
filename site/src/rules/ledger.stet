// Where every container is. Other modules can only change a Ledger through these methods, so its
// rules hold whatever the planner asks for, and whatever services are drawn.
import ./containers { Container, ShipId, Status, container_count, ship_count }
import ./ports { Port, port_count }

// A container goes to the end of the list whenever it's handled. So among those in one place, the
// first has waited longest, and the last is on top of the stack. A ship that's laid up has no
// slots. `orders` has, for each port, the customers of this week's exports that are still to fill.
pub type Ledger {
  pub readonly containers: List<Container>,
  pub readonly slots: List<Size>,
  pub readonly orders: List<List<Port>>,
} where slots.size == ship_count and orders.size == port_count
  // The number of containers never changes, and none is ever swapped for a copy of another.
  claim @containers.size == container_count
  claim every id in 0..container_count { @containers.count(box => box.id == id) == 1 }
  // No ship carries more than its slots.
  claim every ship: ShipId {
    @containers.count(box => box.is_cargo_on(ship))
        + @containers.count(box => box.status == :returning(ship))
      <= @slots[ship]
  }

// The containers begin empty, and shared evenly among the ports.
pub fn Ledger.new() -> Ledger {
  var containers = List<Container>()
  for id in 0..container_count {
    port = Port.all[id % port_count]
    containers.push(Container { id, origin: port, status: :empty(port) })
  }

  Ledger { containers, slots: List.filled(ship_count, 0), orders: List.filled(port_count, []) }
}

pub fn Ledger.empties_at(self, port: Port) -> Size {
  @containers.count(box => box.status == :empty(port))
}

pub fn Ledger.empties_on(self, ship: ShipId) -> Size {
  @containers.count(box => box.status == :returning(ship))
}

pub fn Ledger.cargo_on(self, ship: ShipId) -> Size {
  @containers.count(box => box.is_cargo_on(ship))
}

pub fn Ledger.booked_at(self, port: Port) -> Size {
  @containers.count(box => box.status is :booked(at, _) and at == port)
}

// How many empties the port still needs for this week's exports.
pub fn Ledger.needs(self, port: Port) -> Size { @orders[Int(port)].size }

pub fn Ledger.spare_at(self, port: Port) -> Size { max(@empties_at(port) - @needs(port), 0) }

pub fn Ledger.shortage_at(self, port: Port) -> Size { max(@needs(port) - @empties_at(port), 0) }

fn handle(edit containers: List<Container>, index: Size, status: Status) {
  box = containers.remove(index)
  origin = if box.status is :empty(port) and status is :booked(_, _) { port } else { box.origin }
  containers.push(Container { id: box.id, origin, status })
}

// ## Ashore

// Replaces whatever was left of the port's orders.
pub fn Ledger.take_orders(edit self, port: Port, take customers: List<Port>) {
  claim @orders[Int(port)] == old customers and @containers == old @containers

  @orders[Int(port)] = customers
}

// Fills the top empty for the port's next order. Returns false if there's no empty or no order.
pub fn Ledger.fill(edit self, port: Port) -> Bool {
  claim result == (old @needs(port) > 0 and old @empties_at(port) > 0)
  spec filled = if result { 1 } else { 0 }
  claim @needs(port) == old @needs(port) - filled
  claim @empties_at(port) == old @empties_at(port) - filled
  claim @booked_at(port) == old @booked_at(port) + filled

  top = @containers.find_last_where(box => box.status == :empty(port)) else return false
  customer = @orders[Int(port)].pop() else return false
  handle(edit @containers, top, :booked(port, customer))
  true
}

// Importers hand back the containers that they've finished with by this hour.
pub fn Ledger.unpack(edit self, hour: Int) {
  for index in reverse 0..container_count {
    if @containers[index].status is :unpacking(port, until) and until <= hour {
      handle(edit @containers, index, :empty(port))
    }
  }
}

// Takes the goods back out of the containers that are waiting to go between two ports.
pub fn Ledger.cancel(edit self, from: Port, to: Port) {
  for index in reverse 0..container_count {
    if @containers[index].status == :booked(from, to) {
      handle(edit @containers, index, :empty(from))
    }
  }
}
