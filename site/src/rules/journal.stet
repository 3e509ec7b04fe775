// A count of every empty that has come to each port or left it. Like a meter, it's never set back,
// so what happened in any period is the difference between two readings.
import ./containers { ContainerId, Status, container_count }
import ./ports { Port, port_count }

// One port's counts since the world began. The boxes that began there count as `unpacked`.
// `sources` divides those that it `filled` by the port where each last became empty.
pub data Meter {
  unpacked: Int = 0,
  canceled: Int = 0,
  landed: Int = 0,
  filled: Int = 0,
  lifted: Int = 0,
  sources: List<Int> = List.filled(port_count, 0),
} where sources.size == port_count

// The claims use this, so don't merge it with `empties`, which they check.
pub spec fn Meter.net(self) -> Int { (@unpacked + @canceled + @landed) - (@filled + @lifted) }

pub fn Meter.empties(self) -> Int { @unpacked + @canceled + @landed - @filled - @lifted }

data Move { id: ContainerId, was: Status, now: Status }

// `moves` haven't yet been posted to the meters. They wait, so that no sum of the logbook's is done
// in the middle of a ship's call. `emptied_at` has the port where each box last became empty.
pub type Journal {
  meters: List<Meter> = List.filled(port_count, Meter {}),
  emptied_at: List<Port> = List.filled(container_count, Port.norhaven),
  moves: List<Move> = [],
} where meters.size == port_count and emptied_at.size == container_count
  // Each box that's filled has just one source.
  claim every meter in @meters { meter.sources.sum() == meter.filled }

pub fn Journal.new() -> Journal { Journal {} }

spec fn Move.gain_at(self, port: Port) -> Int {
  (if @now == :empty(port) { 1 } else { 0 }) - (if @was == :empty(port) { 1 } else { 0 })
}

pub spec fn Journal.empties_at(self, port: Port) -> Int {
  @meters[Int(port)].net() + @moves.sum(move => move.gain_at(port))
}

pub fn Journal.note_move(edit self, id: ContainerId, was: Status, now: Status) {
  @moves.push(Move { id, was, now })
}

pub fn Journal.read(edit self) -> List<Meter> {
  claim result.size == port_count and every meter in result { meter.sources.sum() == meter.filled }
  claim every port: Port {
    result[Int(port)].net() == old @empties_at(port) and @empties_at(port) == old @empties_at(port)
  }

  moves = replace(edit @moves, [])
  for move in moves {
    invariant @moves.is_empty()

    @post(move)
  }

  @meters
}

pub fn Journal.note_unpacked(edit self, id: ContainerId, port: Port) {
  @meters[Int(port)].unpacked += 1
  @emptied_at[id] = port
}

fn Journal.post(edit self, move: Move) {
  claim @moves == old @moves
  claim every port: Port {
    @meters[Int(port)].net() == (old @meters)[Int(port)].net() + move.gain_at(port)
  }

  Move { id, was, now } = move
  if was is :empty(port) {
    edit meter = @meters[Int(port)]
    if now is :returning(_) {
      meter.lifted += 1
    } else {
      meter.filled += 1
      meter.sources[Int(@emptied_at[id])] += 1
    }
  }

  :empty(port) = now else return
  match was {
    :unpacking(_, _) => @note_unpacked(id, port)
    :booked(_, _, _) => {
      @meters[Int(port)].canceled += 1
      @emptied_at[id] = port
    }
    else => @meters[Int(port)].landed += 1
  }
}
