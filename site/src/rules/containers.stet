// A container, and the five things that it can be doing.
import ./calendar { week_hours }
import ./ports { Port }

pub const container_count = 720
pub const ship_count = 24
pub const unpacking_hours = 72

pub type ContainerId = Int where 0 <= it < container_count
pub type ShipId = Int where 0 <= it < ship_count

// Cargo is on its way `to` an importer. It leaves its ship at `off_at`, which is some other port if
// it has to change ships. It has been on its quay `since` the hour when it was filled or landed.
pub type Status =
  | empty(at: Port)
  | booked(at: Port, to: Port, since: Int)
  | laden(on: ShipId, off_at: Port, to: Port)
  | unpacking(at: Port, until: Int)
  | returning(on: ShipId)

// `origin` is the port that last filled it.
pub data Container { id: ContainerId, origin: Port, status: Status }

pub fn Status.is_full(self) -> Bool { self is not :empty(_) | :returning(_) }

pub fn Status.ship(self) -> ShipId? {
  match self {
    :laden(on, _, _) | :returning(on) => on
    :empty(_) | :booked(_, _, _) | :unpacking(_, _) => none
  }
}

pub fn Status.is_cargo_on(self, ship: ShipId) -> Bool { self is :laden(on, _, _) and on == ship }

// The customer of a box that has waited a week on this port's quay.
pub fn Status.overdue_for(self, port: Port, hour: Int) -> Port? {
  if self is :booked(at, to, since) and at == port and hour - since >= week_hours {
    to
  } else {
    none
  }
}

// A ship's visit to a port. `drop_offs` has, for each importer, the port where this ship would land
// its cargo. It leaves out the importers whose cargo isn't booked on this ship.
pub data Call { ship: ShipId, port: Port, drop_offs: Map<Port, Port> }

pub fn Status.is_booked_for(self, call: Call) -> Bool {
  self is :booked(at, to, _) and at == call.port and call.drop_offs.has(to)
}

pub fn Status.is_due_off(self, call: Call) -> Bool {
  self is :laden(on, off_at, _) and on == call.ship and off_at == call.port
}

// What becomes of cargo that's landed: it's unpacked if it has arrived, or waits for another ship.
pub fn Status.landed_at(self, port: Port, hour: Int) -> Status {
  if self is :laden(_, _, to) and to != port { return :booked(port, to, hour) }
  :unpacking(port, unpacked_by(hour))
}

// This is the one place where the ledger's claims let a call panic.
pub fn unpacked_by(landed: Int) -> Int { landed + unpacking_hours }

pub fn Status.loaded_for(self, call: Call) -> Status {
  require @is_booked_for(call)

  :booked(_, to, _) = self else never
  :laden(call.ship, call.drop_offs[to], to)
}
