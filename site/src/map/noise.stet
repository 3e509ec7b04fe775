// Noise that meets itself round the globe, which shading's doesn't.
import math { tau }
import shading { Vec2, direction, floor, mix, modulo, vec2 }

// Shuffles the whole numbers below 289. They're small enough to be exact in an F32, so the CPU and
// the GPU agree on where the land is.
fn shuffle(number: F32) -> F32 {
  small = modulo(number, 289)
  modulo((small * 34 + 10) * small, 289)
}

fn slope_from(cell: Vec2, at: Vec2, bumps: F32) -> F32 {
  column = floor(modulo(cell.x + 0.5, bumps))
  direction(shuffle(shuffle(column) + cell.y + bumps) * (tau * 110 / 289)).dot(at - cell)
}

// Smooth noise from about -0.6 to 0.6, with this whole number of bumps round the equator.
pub fn smooth(place: Vec2, bumps: F32) -> F32 {
  at = place * (bumps / 360)
  cell = at.map(floor)
  ease = (at - cell).map(t => t * t * (3 - 2 * t))
  above = mix(slope_from(cell, at, bumps), slope_from(cell + vec2(1, 0), at, bumps), ease.x)
  below = mix(slope_from(cell + vec2(0, 1), at, bumps), slope_from(cell + 1, at, bumps), ease.x)
  mix(above, below, ease.y)
}

// The same with four finer layers on top.
pub fn rough(place: Vec2, bumps: F32) -> F32 {
  var sum: F32 = 0, weight: F32 = 1, count = bumps
  for _ in 0..5 {
    sum += smooth(place, count) * weight
    (weight, count) = (weight * 0.52, count * 2 + 1)
  }

  sum
}
