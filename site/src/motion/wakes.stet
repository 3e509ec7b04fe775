// The marks that ships leave on the sea, which record what they were carrying.
import shading { Vec2 }
import ../rules/ledger { Ledger }
import ./vessels { Vessel }

pub const lifetime_hours = 480.0

// A mark is left each time that a ship has come this many degrees.
const mark_length: F32 = 2.8

pub data Point { place: Vec2, heading: Vec2, hour: F64 }

pub data Mark { from: Point, to: Point, cargo: Size, empties: Size }

// `ends` has the end of each ship's latest mark, while it's at sea.
pub type Wakes { pub readonly marks: List<Mark> = [], ends: Map<Int, Point> = Map() }

pub fn Wakes.new() -> Wakes { Wakes {} }

pub fn Wakes.trail(edit self, vessels: [Vessel], ledger: Ledger, hours: F64) {
  @marks.retain(mark => hours - mark.to.hour < lifetime_hours)
  @ends.retain((ship, _) => vessels[ship].is_at_sea)
  for ship, vessel in vessels {
    if not vessel.is_at_sea { continue }
    here = Point { place: vessel.place, heading: vessel.heading, hour: hours }
    edit end = @ends.get_or_insert(ship, here)
    while (here.place - end.place).length() >= mark_length {
      next = end.step_toward(here)
      @marks.push(Mark {
        from: end,
        to: next,
        cargo: ledger.cargo_on(ship),
        empties: ledger.empties_on(ship),
      })

      end = next
    }
  }
}

// Marks are all the same length, whatever the frame rate.
fn Point.step_toward(self, other: Point) -> Point {
  fraction = mark_length / (other.place - @place).length()
  Point {
    place: @place.mix(other.place, fraction),
    heading: @heading.mix(other.heading, fraction),
    hour: @hour + (other.hour - @hour) * fraction,
  }
}
