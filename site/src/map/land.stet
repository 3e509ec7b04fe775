// The shape of the continents. The picture and the ships both go by this one function.
import shading { Vec2, exp, ln, saturate, vec2 }
import ./globe
import ./noise

// Land is heaped along lines, each from one place to another and with a half width.
data Spine { from: Vec2, to: Vec2, radius: F32 }

const spines: [Spine; _] = [
  // The western continent.
  Spine { from: vec2(-146, -58), to: vec2(-100, -50), radius: 16 },
  Spine { from: vec2(-92, -64), to: vec2(-62, -69), radius: 6 },
  Spine { from: vec2(-122, -40), to: vec2(-120, -18), radius: 16 },
  Spine { from: vec2(-108, -4), to: vec2(-134, 14), radius: 18 },
  Spine { from: vec2(-116, 28), to: vec2(-98, 40), radius: 15 },
  Spine { from: vec2(-104, 50), to: vec2(-116, 63), radius: 6 },
  // The eastern one.
  Spine { from: vec2(98, -50), to: vec2(138, -56), radius: 17 },
  Spine { from: vec2(118, -34), to: vec2(136, -22), radius: 16 },
  Spine { from: vec2(106, -3), to: vec2(124, -8), radius: 17 },
  Spine { from: vec2(130, 4), to: vec2(146, 14), radius: 5 },
  // The great southern island, and the lesser ones.
  Spine { from: vec2(96, 41), to: vec2(126, 48), radius: 14 },
  Spine { from: vec2(6, 22), to: vec2(24, 20), radius: 9 },
  Spine { from: vec2(-34, 60), to: vec2(-8, 65), radius: 2 },
  Spine { from: vec2(14, -68), to: vec2(48, -66), radius: 2 },
  Spine { from: vec2(152, 56), to: vec2(164, 42), radius: 3 },
]

fn Spine.depth_inside(self, place: Vec2) -> F32 {
  (toward, along) = (globe.offset(@from, place), @to - @from)
  @radius - (toward - along * saturate(toward.dot(along) / along.length_squared())).length()
}

// About how many degrees inland a place is. It's negative at sea.
pub fn inland(place: Vec2) -> F32 {
  bent = place + vec2(noise.smooth(place, 17), noise.smooth(place, 19)) * 9

  // Adding up exponentials gives a maximum whose corners are rounded.
  var sum: F32 = 0
  for spine in spines { sum += exp(spine.depth_inside(bent) / 2.5) }
  ln(max(sum, 1e-20)) * 2.5 + noise.rough(place, 26) * 6.5
}
