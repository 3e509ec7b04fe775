// The ships, seen from above. Their containers are drawn by boxes.stet.
import gpu
import graphics { RenderPass }
import shading { Quad, Rgb, Rgba, Vec2, black, exp, modulo, saturate, sin, smoothstep, srgb, vec2 }
import ../map/globe { View }
import ../motion/vessels { Vessel }
import ./colors

const plating = srgb(0x1b222c)
const bridge = srgb(0xf2f0e8)
const foam = srgb(0xcfeaf2)

// The length and width of a slot on deck.
pub const slot_size = vec2(1.9, 1.05)

// A ship on the sheet. `center` is the middle of its slots, which are `abreast` to a row.
pub data Hull {
  center: Vec2,
  forward: Vec2,
  rows: F32,
  abreast: F32,
  color: Rgb,
  presence: F32,
  spray: F32,
}

pub fn Hull.new(vessel: Vessel, view: View) -> Hull {
  abreast: F32 = if vessel.class is :feeder { 3 } else { 4 }
  Hull {
    center: view.to_sheet(vessel.place) + vessel.aside,
    forward: view.stretch(vessel.place, vessel.heading).normalize_or_zero(),
    rows: F32(vessel.class.slots) / abreast,
    abreast,
    color: colors.of_line(vessel.line),
    presence: vessel.presence,
    spray: if vessel.is_at_sea { 1 } else { 0 },
  }
}

// Slots are numbered from the bow. A ship that has just shrunk may have more boxes than slots until
// the crane has lifted them, and those stand on top of the others.
pub fn Hull.slot(self, index: Int) -> Vec2 {
  number = modulo(F32(index), @rows * @abreast)
  row = ((number + 0.5) / @abreast).floor()
  from_middle = vec2(@rows - 1, @abreast - 1) / 2 - vec2(row, number - row * @abreast)
  @center + (from_middle * slot_size).rotate(@forward)
}

pub fn Hull.half_deck(self) -> Vec2 { vec2(@rows, @abreast) * slot_size / 2 }

pub fn draw(edit pass: RenderPass, hulls: [Hull], pixel_size: F32, seconds: F32) {
  pass.draw_quads(
    gpu.Buffer.of(hulls.filter(hull => hull.presence > 0)),
    :alpha,
    hull => Quad {
      center: hull.center,
      across: hull.forward * 13,
      down: hull.forward.perpendicular() * 7,
    },
    (pixel, hull) => {
      away = pixel.position_2d() - hull.center
      hull.color_at(
        vec2(away.dot(hull.forward), away.cross(hull.forward).abs()),
        pixel_size,
        seconds,
      )
    },
  )
}

// `at` is measured forward from the middle of the deck, and outward from the keel.
fn Hull.color_at(self, at: Vec2, pixel_size: F32, seconds: F32) -> Rgba {
  deck = @half_deck()
  bow = max(at.x - deck.x + 0.4, 0) / 4
  stern = vec2(max(-at.x - deck.x - 1.2, 0), max(at.y - deck.y + 0.7, 0)).length() - 1.2
  outside = max(at.y - (deck.y + 0.5) * (1 - bow * bow), stern)
  is_hull = smoothstep(pixel_size, 0, outside)

  house = max((at.x + deck.x + 0.85).abs() - 0.5, at.y - deck.y)
  paint = plating
    .mix(@color * 0.3, smoothstep(0.1, 0.15, bow))
    .mix(@color, smoothstep(-0.32 - pixel_size, -0.32, outside))
    .mix(bridge, smoothstep(pixel_size, 0, house))

  astern = deck.x + 4 - at.x
  crest = exp(-((at.y - max(astern, 0).sqrt() * 1.25) * 3.5).powi(2))
    * (0.8 + 0.2 * sin(astern * 2 - seconds * 7))
  wave = crest * @spray * saturate(astern * 2) * smoothstep(15, 0, astern) * 0.5
  shadow = smoothstep(1.4, 0, outside) * 0.55
  water = black.mix(foam, wave / (wave + shadow + 0.001))
  water.mix(paint, is_hull).with_alpha(max(is_hull, saturate(wave + shadow)) * @presence)
}
