// A count of where the containers are.
import ./containers { Container }

// The first three count empties. The isles are counted with the east.
pub data Census { west: Int = 0, at_sea: Int = 0, east: Int = 0, full: Int = 0 }

pub fn Census.new(containers: [Container]) -> Census {
  claim result.west + result.at_sea + result.east + result.full == containers.size

  var census = Census {}
  for box in containers {
    match box.status {
      :empty(port) if port.shore == :west => census.west += 1
      :empty(_) => census.east += 1
      :returning(_) => census.at_sea += 1
      :booked(_, _, _) | :laden(_, _, _) | :unpacking(_, _) => census.full += 1
    }
  }

  census
}
