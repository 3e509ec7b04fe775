// A container, and the five things that it can be doing.
import ./ports { Port }

pub const container_count = 720
pub const ship_count = 24

pub type ContainerId = Int where 0 <= it < container_count
pub type ShipId = Int where 0 <= it < ship_count

// Cargo is on its way `to` an importer. It leaves its ship at `off_at`, which is some other port if
// it has to change ships.
pub type Status =
  | empty(at: Port)
  | booked(at: Port, to: Port)
  | laden(on: ShipId, off_at: Port, to: Port)
  | unpacking(at: Port, until: Int)
  | returning(on: ShipId)

// `origin` is the port that last filled it.
pub data Container { id: ContainerId, origin: Port, status: Status }

pub fn Container.is_cargo_on(self, ship: ShipId) -> Bool {
  @status is :laden(on, _, _) and on == ship
}
