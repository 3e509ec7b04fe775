// A count of every empty that has come to each port or left it. Like a meter, it's never set back,
// so what happened in any period is the difference between two readings.
import ./containers { ContainerId, Status, container_count }
import ./ports { Port, port_count }

// One port's counts since the world began. The boxes that began there count as `unpacked`.
// `sources` divides those that it `filled` by the port where each last became empty.
pub data Meter {
  unpacked: Int = 0,
  canceled: Int = 0,
  landed: Int = 0,
  filled: Int = 0,
  lifted: Int = 0,
  sources: List<Int> = List.filled(port_count, 0),
} where sources.size == port_count

pub fn Meter.empties(self) -> Int { @unpacked + @canceled + @landed - @filled - @lifted }

// `emptied_at` has the port where each box last became empty, in the order of their ids.
pub type Journal {
  pub readonly meters: List<Meter> = List.filled(port_count, Meter {}),
  emptied_at: List<Port> = List.filled(container_count, Port.norhaven),
} where meters.size == port_count and emptied_at.size == container_count

pub fn Journal.new() -> Journal { Journal {} }

pub fn Journal.note_unpacked(edit self, id: ContainerId, port: Port) {
  @meters[Int(port)].unpacked += 1
  @emptied_at[id] = port
}

pub fn Journal.note_move(edit self, id: ContainerId, was: Status, now: Status) {
  if was is :empty(port) {
    edit meter = @meters[Int(port)]
    if now is :returning(_) {
      meter.lifted += 1
    } else {
      meter.filled += 1
      meter.sources[Int(@emptied_at[id])] += 1
    }
  }

  :empty(port) = now else return
  match was {
    :unpacking(_, _) => @note_unpacked(id, port)
    :booked(_, _, _) => {
      @meters[Int(port)].canceled += 1
      @emptied_at[id] = port
    }
    else => @meters[Int(port)].landed += 1
  }
}
