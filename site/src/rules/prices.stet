// What it costs to move an empty. The planner plans by these prices, and the logbook adds up by
// them.

// This is for lifting it on and off a ship.
pub const lift_dollars = 150

// This is for each hour that it's aboard.
pub const hourly_dollars = 1
