// What it costs to move an empty, both in a plan and in the logbook.

// This is for lifting it on and off a ship.
pub const lift_dollars = 150

// This is for each hour that it's aboard.
pub const hourly_dollars = 1
