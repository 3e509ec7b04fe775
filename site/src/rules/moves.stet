// Where one container may go. The ledger is proved against these, so they call none of the helpers
// that it does.
import ./containers { Call, Container, ShipId, Status }
import ./ports { Port }

// Only the boxes on this ship and this quay move, and only between the two.
pub spec fn follows_call(was: Status, now: Status, call: Call, hour: Int) -> Bool {
  match was {
    :empty(at) if at == call.port => now == was or now == :returning(call.ship)
    :returning(on) if on == call.ship => now == was or now == :empty(call.port)
    :booked(at, to, since) if at == call.port => waits_or_sails(now, to, since, call)
    :laden(on, off_at, to) if on == call.ship and off_at == call.port => {
      if to == call.port {
        is_delivered(now, to, hour)
      } else {
        waits_or_sails(now, to, hour, call)
      }
    }
    else => now == was
  }
}

// Cargo that doesn't sail, as when the ship is full, stays booked on this quay for its customer,
// and its wait goes on.
spec fn waits_or_sails(now: Status, to: Port, since: Int, call: Call) -> Bool {
  now == :booked(call.port, to, since)
    or (call.drop_offs.get(to) is some(off_at) and now == :laden(call.ship, off_at, to))
}

// All of a withdrawn ship's boxes land at the port where it is, and no others move.
pub spec fn follows_withdrawal(
  was: Status,
  now: Status,
  ship: ShipId,
  port: Port,
  hour: Int,
) -> Bool {
  match was {
    :returning(on) if on == ship => now == :empty(port)
    :laden(on, _, to) if on == ship => is_landed(now, to, port, hour)
    else => now == was
  }
}

// The cargo that the ship has for this port is landed, and no other box moves.
pub spec fn follows_discharge(was: Status, now: Status, call: Call, hour: Int) -> Bool {
  match was {
    :laden(on, off_at, to) if on == call.ship and off_at == call.port => {
      is_landed(now, to, call.port, hour)
    }
    else => now == was
  }
}

// Cargo is delivered if this is its customer's port, and otherwise begins to wait there.
spec fn is_landed(now: Status, to: Port, port: Port, hour: Int) -> Bool {
  if to == port { is_delivered(now, to, hour) } else { now == :booked(port, to, hour) }
}

// Unpacking takes three days.
spec fn is_delivered(now: Status, to: Port, hour: Int) -> Bool {
  now is :unpacking(at, until) and at == to and until == hour + 3 * 24
}

pub spec fn after_unpacking(box: Container, hour: Int) -> Container {
  if box.status is :unpacking(at, until) and until <= hour {
    Container { ..box, status: :empty(at) }
  } else {
    box
  }
}

pub spec fn after_canceling(box: Container, from: Port, to: Port) -> Container {
  if box.status is :booked(at, customer, _) and at == from and customer == to {
    Container { ..box, status: :empty(from) }
  } else {
    box
  }
}

// What a shipper relies on when a ship is in port: goods stay on their way to the same
// customer until they're unpacked there, and none appear from nowhere.
pub spec fn keeps_its_customer(was: Status, now: Status) -> Bool {
  customer(now) == customer(was) or (now is :unpacking(at, _) and customer(was) == at)
}

spec fn customer(status: Status) -> Port? {
  match status {
    :booked(_, to, _) | :laden(_, _, to) => to
    else => none
  }
}
