// What became of the export orders.

// An order is `filled`, or lost because its port had `no_box`, or refused because there was
// `no_ship` with room for it.
pub data Tally { filled: Int = 0, no_box: Int = 0, no_ship: Int = 0 }

pub fn Tally.orders(self) -> Int { @filled + @no_box + @no_ship }

pub fn total(tallies: [Tally]) -> Tally {
  Tally {
    filled: tallies.sum(tally => tally.filled),
    no_box: tallies.sum(tally => tally.no_box),
    no_ship: tallies.sum(tally => tally.no_ship),
  }
}
