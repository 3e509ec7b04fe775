// All that the planner is told: what's expected to happen at each port in the coming weeks.
import ./containers { ShipId }
import ./ports { Port }

// How far ahead a plan looks.
pub const fewest_weeks = 9
pub const most_weeks = 16
pub type Horizon = Int where fewest_weeks <= it <= most_weeks

pub type WeeksAhead = Int where 0 <= it <= most_weeks

// A port would like its boxes at the hour of its `demand`, and can use them until its `deadline`.
// `aboard` counts the empties that a ship is carrying already, so it's 0 after the first call.
pub type Happening =
  | supply(boxes: Size)
  | demand(boxes: Size, week: WeeksAhead)
  | deadline
  | call(ship: ShipId, aboard: Size, spare_slots: Size)

pub data Event { hour: Int, port: Port, what: Happening }

// The events have to be in order.
pub data Outlook { weeks: Horizon, events: List<Event> }
