// What became of the export orders.

// An order is `filled`, or lost because its port had `no_box`, or refused because there was
// `no_route` to its customer or else a `backlog` of their cargo.
pub data Tally { filled: Int = 0, no_box: Int = 0, no_route: Int = 0, backlog: Int = 0 }

pub fn Tally.refused(self) -> Int { @no_route + @backlog }

pub fn Tally.orders(self) -> Int { @filled + @no_box + @refused() }

pub fn total(tallies: [Tally]) -> Tally {
  Tally {
    filled: tallies.sum(tally => tally.filled),
    no_box: tallies.sum(tally => tally.no_box),
    no_route: tallies.sum(tally => tally.no_route),
    backlog: tallies.sum(tally => tally.backlog),
  }
}
