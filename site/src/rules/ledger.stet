// Where every container is. Other modules can only change a Ledger through these methods, so its
// rules hold whatever the planner asks for, and whatever services are drawn.
import ./containers {
  Call, Container, ContainerId, ShipId, Status, container_count, ship_count, unpacked_by,
}
import ./journal { Journal, Meter }
import ./moves {
  after_canceling, after_unpacking, follows_call, follows_discharge, follows_withdrawal,
  keeps_its_customer,
}
import ./ports { Port, port_count }

// A container goes to the end of the list whenever it's handled. So among those in one place, the
// first has waited longest, and the last is on top of the stack. `slots` has each ship's size,
// which is 0 only while it's laid up. `orders` has, for each port, the customers of this week's
// exports that are still to fill. The `journal` is told of each move, and has no say in any.
pub type Ledger {
  pub readonly containers: List<Container>,
  pub readonly slots: List<Size>,
  pub readonly orders: List<List<Port>>,
  journal: Journal,
} where slots.size == ship_count and orders.size == port_count
  // The number of containers never changes, and none is ever swapped for a copy of another.
  claim @containers.size == container_count
  claim every id in 0..container_count { @containers.count(box => box.id == id) == 1 }
  // No ship carries more than its slots.
  claim every ship: ShipId {
    @containers.count(box => box.status is :laden(on, _, _) and on == ship)
        + @containers.count(box => box.status == :returning(ship))
      <= @slots[ship]
  }
  // The journal accounts for every empty that a port has.
  claim every port: Port {
    @journal.empties_at(port) == @containers.count(box => box.status == :empty(port))
  }

// The containers begin empty, and are dealt out to `homes` in turn.
pub fn Ledger.new(homes: [Port] = Port.all) -> Ledger {
  require not homes.is_empty()

  var containers = List<Container>(), journal = Journal()
  for id in 0..container_count {
    port = homes[id % homes.size]
    containers.push(Container { id, origin: port, status: :empty(port) })
    journal.note_unpacked(id, port)
  }

  Ledger {
    containers,
    slots: List.filled(ship_count, 0),
    orders: List.filled(port_count, []),
    journal,
  }
}

pub fn Ledger.empties_at(self, port: Port) -> Size {
  @containers.count(box => box.status == :empty(port))
}

pub fn Ledger.empties_on(self, ship: ShipId) -> Size {
  @containers.count(box => box.status == :returning(ship))
}

pub fn Ledger.cargo_on(self, ship: ShipId) -> Size {
  @containers.count(box => box.status.is_cargo_on(ship))
}

// The slots that cargo doesn't take, whether or not there are empties in them.
pub fn Ledger.spare_slots(self, ship: ShipId) -> Size { @slots[ship] - @cargo_on(ship) }

pub fn Ledger.waiting_for(self, call: Call) -> Size {
  @containers.count(box => box.status.is_booked_for(call))
}

fn Ledger.due_off(self, call: Call) -> Size {
  @containers.count(box => box.status.is_due_off(call))
}

pub fn Ledger.booked_at(self, port: Port) -> Size {
  @containers.count(box => box.status is :booked(at, _, _) and at == port)
}

// How many empties the port still needs for this week's exports.
pub fn Ledger.needs(self, port: Port) -> Size { @orders[Int(port)].size }

pub fn Ledger.spare_at(self, port: Port) -> Size {
  claim result == max(surplus(self, port), 0)

  max(@empties_at(port) - @needs(port), 0)
}

pub fn Ledger.shortage_at(self, port: Port) -> Size {
  claim result == max(-surplus(self, port), 0)

  max(@needs(port) - @empties_at(port), 0)
}

// Each port's meter has just the empties that are there, and reading them moves nothing.
pub fn Ledger.read_meters(edit self) -> List<Meter> {
  claim every port: Port {
    result[Int(port)].net() == @containers.count(box => box.status == :empty(port))
  }

  claim @containers == old @containers and @orders == old @orders and @slots == old @slots

  @journal.read()
}

// ## What the rules count
//
// These read the ledger's fields, and call nothing that the code does. So a slip in one of the
// code's helpers can't change what a claim means. Don't merge them with those above.

spec fn cargo_aboard(ledger: Ledger, ship: ShipId) -> Int {
  ledger.containers.count(box => box.status is :laden(on, _, _) and on == ship)
}

spec fn empties_aboard(ledger: Ledger, ship: ShipId) -> Int {
  ledger.containers.count(box => box.status == :returning(ship))
}

// The cargo that the ship has for this port, whether to deliver or to pass on.
spec fn cargo_to_land(ledger: Ledger, call: Call) -> Int {
  ledger.containers.count(
    box => box.status is :laden(on, off_at, _) and on == call.ship and off_at == call.port
  )
}

// The cargo on the quay that's booked on this ship.
spec fn cargo_to_load(ledger: Ledger, call: Call) -> Int {
  ledger.containers.count(
    box => box.status is :booked(at, to, _) and at == call.port and call.drop_offs.has(to)
  )
}

// The empties that a port would have left after this week's orders. It's negative if it's short.
spec fn surplus(ledger: Ledger, port: Port) -> Int {
  ledger.containers.count(box => box.status == :empty(port)) - ledger.orders[Int(port)].size
}

proof fn counts_agree(ledger: Ledger, call: Call) {
  claim ledger.cargo_on(call.ship) == cargo_aboard(ledger, call.ship)
  claim ledger.due_off(call) == cargo_to_land(ledger, call)
  claim ledger.waiting_for(call) == cargo_to_load(ledger, call)
}

// The container with this id, wherever it is in the list.
spec fn Ledger.box(self, id: ContainerId) -> Container {
  opaque

  claim result.id == id and @containers.has(result)
  claim every box in @containers { box.id != id or box == result }

  only_one_with(id, @containers)
}

spec fn only_one_with(id: Int, boxes: [Container]) -> Container {
  require boxes.count(box => box.id == id) == 1
  claim result.id == id and boxes.has(result)
  claim every box in boxes { box.id != id or box == result }

  if boxes[0].id == id { boxes[0] } else { only_one_with(id, boxes[1..]) }
}

// ## Moving one container

// How a count changes when a container that `was` counted or not, `is_now` counted or not.
spec fn change(was: Bool, is_now: Bool) -> Int {
  (if is_now { 1 } else { 0 }) - (if was { 1 } else { 0 })
}

fn Ledger.handle(edit self, index: ContainerId, status: Status) {
  proved require if status.ship() is some(ship) { @empties_on(ship) < @spare_slots(ship) }
  spec was = (old @containers)[index].status
  claim @orders == old @orders and @slots == old @slots
  claim every port: Port {
    @empties_at(port)
      == (old self).empties_at(port) + change(was == :empty(port), status == :empty(port))
  }

  claim every ship: ShipId {
    @empties_on(ship)
      == (old self).empties_on(ship) + change(was == :returning(ship), status == :returning(ship))
  }

  claim every ship: ShipId {
    @cargo_on(ship)
      == (old self).cargo_on(ship) + change(was.is_cargo_on(ship), status.is_cargo_on(ship))
  }

  claim every call: Call {
    @waiting_for(call)
      == (old self).waiting_for(call) + change(was.is_booked_for(call), status.is_booked_for(call))
  }

  claim every call: Call {
    @due_off(call)
      == (old self).due_off(call) + change(was.is_due_off(call), status.is_due_off(call))
  }

  spec handled = (old @containers)[index]
  claim (old self).box(handled.id) == handled and @box(handled.id).status == status
  claim @box(handled.id).origin
    == if was is :empty(port) and status is :booked(_, _, _) { port } else { handled.origin }
  claim every id: ContainerId { id == handled.id or @box(id) == (old self).box(id) }

  box = @containers.remove(index)
  origin = if box.status is :empty(port) and status is :booked(_, _, _) { port } else { box.origin }
  @containers.push(Container { id: box.id, origin, status })
  @journal.note_move(box.id, box.status, status)
}

fn Ledger.top(self, status: Status) -> ContainerId {
  proved require @containers.count(box => box.status == status) > 0
  claim @containers[result].status == status

  @containers.find_last_where(box => box.status == status) else never
}

// ## Ashore

// Replaces whatever was left of the port's orders.
pub fn Ledger.take_orders(edit self, port: Port, take customers: List<Port>) {
  claim @orders[Int(port)] == old customers and @containers == old @containers
  claim keeps_other_orders(old self, self, port) and @slots == old @slots

  @orders[Int(port)] = customers
}

spec fn keeps_other_orders(before: Ledger, after: Ledger, port: Port) -> Bool {
  every other: Port {
    other == port or after.orders[Int(other)] == before.orders[Int(other)]
  }
}

// Fills the top empty for the port's next order. Returns false if there's no empty or no order.
pub fn Ledger.fill(edit self, port: Port, hour: Int) -> Bool {
  claim result == (old @needs(port) > 0 and old @empties_at(port) > 0)
  spec filled = if result { 1 } else { 0 }
  claim @needs(port) == old @needs(port) - filled
  claim @empties_at(port) == old @empties_at(port) - filled
  claim @booked_at(port) == old @booked_at(port) + filled

  // One of this port's empties is booked for the customer whose order is struck off.
  claim if result {
    newest = @containers[container_count - 1]
    (old self).box(newest.id).status == :empty(port)
      and newest.origin == port
      and newest.status is :booked(at, to, since)
      and at == port
      and since == hour
      and (old @orders)[Int(port)] == @orders[Int(port)] + [to]
  }

  claim every id: ContainerId {
    (result and id == @containers[container_count - 1].id) or @box(id) == (old self).box(id)
  }

  claim keeps_other_orders(old self, self, port) and @slots == old @slots
  claim result or @orders == old @orders

  top = @containers.find_last_where(box => box.status == :empty(port)) else return false
  customer = @orders[Int(port)].pop() else return false
  @handle(top, :booked(port, customer, hour))
  true
}

// Importers hand back the containers that they've finished with by this hour.
pub fn Ledger.unpack(edit self, hour: Int) {
  claim every id: ContainerId { @box(id) == after_unpacking((old self).box(id), hour) }
  claim @orders == old @orders and @slots == old @slots

  for index in reverse 0..container_count {
    invariant every id: ContainerId {
      after_unpacking(@box(id), hour) == after_unpacking((old self).box(id), hour)
    }

    invariant every done in index..container_count {
      after_unpacking(@containers[done], hour) == @containers[done]
    }

    if @containers[index].status is :unpacking(port, until) and until <= hour {
      @handle(index, :empty(port))
    }
  }
}

// Takes the goods back out of the containers that are waiting to go between two ports.
pub fn Ledger.cancel(edit self, from: Port, to: Port) {
  claim every id: ContainerId { @box(id) == after_canceling((old self).box(id), from, to) }
  claim @orders == old @orders and @slots == old @slots

  for index in reverse 0..container_count {
    invariant every id: ContainerId {
      after_canceling(@box(id), from, to) == after_canceling((old self).box(id), from, to)
    }

    invariant every done in index..container_count {
      after_canceling(@containers[done], from, to) == @containers[done]
    }

    if @containers[index].status is :booked(at, customer, _) and at == from and customer == to {
      @handle(index, :empty(from))
    }
  }
}

// ## Ships

pub fn Ledger.launch(edit self, ship: ShipId, slots: Size) {
  require @slots[ship] == 0
  claim @slots == (old @slots).with_item_at(ship, slots) and @containers == old @containers
  claim @orders == old @orders

  @slots[ship] = slots
}

// Lands everything that's aboard, and lays the ship up.
pub fn Ledger.retire(edit self, ship: ShipId, port: Port, hour: Int) {
  claim @slots == (old @slots).with_item_at(ship, 0) and @orders == old @orders
  claim every id: ContainerId {
    follows_withdrawal((old self).box(id).status, @box(id).status, ship, port, hour)
  }

  claim cargo_is_kept(old self, self)
  claim never panics except [unpacked_by]
  claim terminates

  while @containers.find_where(box => box.status.is_cargo_on(ship)) is some(index) {
    invariant is_partly_withdrawn(old self, self, ship, port, hour)
    decreases @cargo_on(ship)

    @handle(index, @containers[index].status.landed_at(port, hour))
  }

  while @empties_on(ship) > 0 {
    invariant @cargo_on(ship) == 0
    invariant is_partly_withdrawn(old self, self, ship, port, hour)
    decreases @empties_on(ship)

    @handle(@top(:returning(ship)), :empty(port))
  }

  @slots[ship] = 0
}

// Each box is where it was, or has been landed as this ship's withdrawal calls for.
spec fn is_partly_withdrawn(
  before: Ledger,
  after: Ledger,
  ship: ShipId,
  port: Port,
  hour: Int,
) -> Bool {
  every id: ContainerId {
    (was, now) = (before.box(id), after.box(id))
    now.origin == was.origin
      and (now.status == was.status or follows_withdrawal(was.status, now.status, ship, port, hour))
  }
}

// Each box keeps its exporter and its customer.
spec fn cargo_is_kept(before: Ledger, after: Ledger) -> Bool {
  every id: ContainerId {
    (was, now) = (before.box(id), after.box(id))
    now.origin == was.origin and keeps_its_customer(was.status, now.status)
  }
}

// Works a ship in port. The planner would like it to sail with `planned` empties, and its service
// would like it to have `refit_to` slots.
pub fn Ledger.work(edit self, call: Call, planned: Size, hour: Int, refit_to: Size) {
  // The ship gets those slots, or just enough for the cargo that stays aboard if that's more. No
  // other ship's change. The claims that follow are about the slots that it sails with.
  spec staying = cargo_aboard(old self, call.ship) - cargo_to_land(old self, call)
  spec slots = max(refit_to, staying)
  claim @slots == (old @slots).with_item_at(call.ship, slots)

  // Empties never displace booked cargo: if any is left behind, every slot holds cargo.
  claim cargo_to_load(self, call) == 0 or cargo_aboard(self, call.ship) == slots

  // Nor is room made by landing cargo early, or by unbooking it.
  claim cargo_aboard(self, call.ship) >= min(staying + cargo_to_load(old self, call), slots)

  // A ship whose slots are all taken by the cargo that stays is given no other.
  claim staying < slots or every box in @containers {
    if box.status is :laden(_, _, _) { (old @containers).has(box) }
  }

  // No port loses a box that it needs for this week's exports.
  claim @orders == old @orders
  claim every port: Port { surplus(self, port) >= min(surplus(old self, port), 0) }

  // Within those two rules, the planner gets all that it asks for.
  spec available = empties_aboard(old self, call.ship) + max(surplus(old self, call.port), 0)
  claim empties_aboard(self, call.ship)
    == min(min(planned, available), slots - cargo_aboard(self, call.ship))

  // Each box goes only where it should.
  claim every id: ContainerId {
    follows_call((old self).box(id).status, @box(id).status, call, hour)
  }

  claim cargo_is_kept(old self, self)

  // Only a box that has just been landed begins a new wait.
  claim every box in @containers {
    if box.status is :booked(_, _, since) and since != hour { (old @containers).has(box) }
  }

  // None of this is kept by giving up. Landing could only panic if the hour overflowed.
  claim never panics except [unpacked_by]
  claim terminates

  proof counts_agree(self, call)
  @discharge(call, hour)
  @refit(call, max(refit_to, @cargo_on(call.ship)))
  @load_cargo(call)
  @trim_empties(call, min(planned, @spare_slots(call.ship)))
  proof counts_agree(self, call)

  // Without this step, the claim about waits needs the longest search.
  prove every box in @containers {
    if box.status is :booked(_, _, since) and since != hour {
      @box(box.id) == box and (old self).box(box.id) == box
    }
  }

  // The steps follow each box by its id, and the claim that a full ship is given no other cargo
  // looks for it in the list. This joins the two.
  prove staying < slots or every box in @containers {
    if box.status is :laden(_, _, _) { @box(box.id) == box and (old self).box(box.id) == box }
  }
}

// ## The steps of a call
//
// Each step claims which boxes it may move, and what that does to the counts. `work` is proved from
// those claims.

// The ship and its port have as many empties between them as they had, and so has each other port.
spec fn empties_are_conserved(before: Ledger, after: Ledger, call: Call) -> Bool {
  after.empties_on(call.ship) + after.empties_at(call.port)
      == before.empties_on(call.ship) + before.empties_at(call.port)
    and every port: Port {
      port == call.port or after.empties_at(port) == before.empties_at(port)
    }
}

// Each box is where it was, or is cargo that the ship had for this port and has landed.
spec fn is_partly_discharged(before: Ledger, after: Ledger, call: Call, hour: Int) -> Bool {
  every id: ContainerId {
    (was, now) = (before.box(id), after.box(id))
    now.origin == was.origin
      and (now.status == was.status or follows_discharge(was.status, now.status, call, hour))
  }
}

// A box that has moved is an empty that has crossed between the ship and its port, either way.
spec fn only_empties_cross(before: Ledger, after: Ledger, call: Call) -> Bool {
  every id: ContainerId {
    (was, now) = (before.box(id).status, after.box(id).status)
    after.box(id).origin == before.box(id).origin
      and (now == was
        or (was == :empty(call.port) and now == :returning(call.ship))
        or (was == :returning(call.ship) and now == :empty(call.port)))
  }
}

// A box that has moved is booked cargo that's now aboard, or one of the ship's empties that's now
// ashore.
spec fn only_cargo_boards_and_empties_land(before: Ledger, after: Ledger, call: Call) -> Bool {
  every id: ContainerId {
    (was, now) = (before.box(id).status, after.box(id).status)
    after.box(id).origin == before.box(id).origin
      and (now == was
        or (was.is_booked_for(call) and now == was.loaded_for(call))
        or (was == :returning(call.ship) and now == :empty(call.port)))
  }
}

fn Ledger.discharge(edit self, call: Call, hour: Int) {
  claim every id: ContainerId {
    follows_discharge((old self).box(id).status, @box(id).status, call, hour)
  }

  claim cargo_is_kept(old self, self)
  claim empties_are_conserved(old self, self, call)
  claim @orders == old @orders and @slots == old @slots
  claim @empties_on(call.ship) == old @empties_on(call.ship)
  claim @cargo_on(call.ship) == old @cargo_on(call.ship) - old @due_off(call)
  claim @waiting_for(call) >= old @waiting_for(call)

  while @containers.find_where(box => box.status.is_due_off(call)) is some(index) {
    invariant empties_are_conserved(old self, self, call)
    invariant @empties_on(call.ship) == old @empties_on(call.ship)
    invariant @cargo_on(call.ship) - @due_off(call) == old @cargo_on(call.ship) - old @due_off(call)
    invariant @waiting_for(call) >= old @waiting_for(call)
    invariant is_partly_discharged(old self, self, call, hour)
    decreases @due_off(call)

    @handle(index, @containers[index].status.landed_at(call.port, hour))
  }
}

// The empties that don't fit go ashore.
fn Ledger.refit(edit self, call: Call, slots: Size) {
  proved require @cargo_on(call.ship) <= slots
  claim @slots == (old @slots).with_item_at(call.ship, slots)
  claim only_empties_cross(old self, self, call)
  claim empties_are_conserved(old self, self, call)
  claim @orders == old @orders
  claim @waiting_for(call) == old @waiting_for(call)
  claim @cargo_on(call.ship) == old @cargo_on(call.ship)
  claim @empties_on(call.ship) == min(old @empties_on(call.ship), @spare_slots(call.ship))

  @trim_empties(call, min(@empties_on(call.ship), slots - @cargo_on(call.ship)))
  @slots[call.ship] = slots
}

// The cargo that has waited longest goes first, and an empty goes ashore if it's in the way.
fn Ledger.load_cargo(edit self, call: Call) {
  claim only_cargo_boards_and_empties_land(old self, self, call)
  claim empties_are_conserved(old self, self, call)
  claim @orders == old @orders and @slots == old @slots
  claim @waiting_for(call) == 0 or @spare_slots(call.ship) == 0
  claim old @spare_slots(call.ship) > 0 or identical(self, old self)
  claim @cargo_on(call.ship) + @waiting_for(call)
    == old @cargo_on(call.ship) + old @waiting_for(call)
  claim @empties_on(call.ship) == min(old @empties_on(call.ship), @spare_slots(call.ship))

  while @waiting_for(call) > 0 and @spare_slots(call.ship) > 0 {
    invariant empties_are_conserved(old self, self, call)
    invariant @empties_on(call.ship) == min(old @empties_on(call.ship), @spare_slots(call.ship))
    invariant @cargo_on(call.ship) + @waiting_for(call)
      == old @cargo_on(call.ship) + old @waiting_for(call)
    decreases @waiting_for(call)

    if @empties_on(call.ship) == @spare_slots(call.ship) {
      @handle(@top(:returning(call.ship)), :empty(call.port))
    }

    proof count_range(@containers, box => box.status.is_booked_for(call))
    oldest = @containers.find_where(box => box.status.is_booked_for(call)) else never
    @handle(oldest, @containers[oldest].status.loaded_for(call))
  }
}

fn Ledger.trim_empties(edit self, call: Call, wanted: Size) {
  proved require wanted <= @spare_slots(call.ship)
  claim only_empties_cross(old self, self, call)
  claim empties_are_conserved(old self, self, call)
  claim @orders == old @orders and @slots == old @slots
  claim @waiting_for(call) == old @waiting_for(call)
  claim @cargo_on(call.ship) == old @cargo_on(call.ship)
  claim @empties_on(call.ship) == min(wanted, old @empties_on(call.ship) + old @spare_at(call.port))

  goal = min(wanted, @empties_on(call.ship) + @spare_at(call.port))
  while @empties_on(call.ship) != goal {
    invariant empties_are_conserved(old self, self, call)
    invariant @waiting_for(call) == old @waiting_for(call)
    invariant @cargo_on(call.ship) == old @cargo_on(call.ship)
    decreases (goal - @empties_on(call.ship)).abs()

    if @empties_on(call.ship) < goal {
      @handle(@top(:empty(call.port)), :returning(call.ship))
    } else {
      @handle(@top(:returning(call.ship)), :empty(call.port))
    }
  }
}
