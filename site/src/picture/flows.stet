// Wakes paint the two flows apart: cargo as a solid ribbon to starboard, and empties as a chain of
// rings to port. Each is as wide as its load, and drifts outward as it fades.
import gpu
import graphics { Frame, Texture }
import shading { Quad, Rgba, Vec2, exp, mix, rgba, saturate, smoothstep, transparent }
import ../map/globe { View }
import ../motion/wakes { Mark, lifetime_hours }

const glow_reach: F32 = 2.5

// The ages of its two ends run from 0 to 1.
pub data Daub { from: Vec2, to: Vec2, ages: (F32, F32), radius: F32, is_hollow: Bool }

pub fn Daub.new(mark: Mark, is_hollow: Bool, view: View, hours: F64) -> Daub {
  side: F32 = if is_hollow { -1 } else { 1 }
  radius = if is_hollow { 0.35 + F32(mark.empties) * 0.04 } else { 0.05 + F32(mark.cargo) * 0.045 }
  ages =
    (F32((hours - mark.from.hour) / lifetime_hours), F32((hours - mark.to.hour) / lifetime_hours))
  from = mark.from.place + mark.from.heading.perpendicular() * (side * drift(ages.0))
  to = mark.to.place + mark.to.heading.perpendicular() * (side * drift(ages.1))
  start = view.to_sheet(from)
  end = if is_hollow { start } else { start + view.stretch(from, to - from) }
  Daub { from: start, to: end, ages, radius, is_hollow }
}

fn drift(age: F32) -> F32 { 0.8 + age * 8.5 }

// Returns a picture whose red is the amount of cargo's paint, and whose green is that of empties.
pub fn paint(edit frame: Frame, marks: [Mark], view: View, hours: F64) -> Texture {
  var daubs = List<Daub>()
  for mark in marks {
    if mark.cargo > 0 { daubs.push(Daub(mark, false, view, hours)) }
    if mark.empties > 0 { daubs.push(Daub(mark, true, view, hours)) }
  }

  pixel_size = 1 / view.scale()
  frame.render_to_texture(
    frame.width,
    frame.height,
    transparent,
    format: :rg16_float,
    (edit pass) => {
      pass.camera = view.camera()

      // With :max, there's no bead where two daubs overlap.
      pass.draw_quads(
        gpu.Buffer.of(daubs),
        :max,
        daub => Quad.stroke(daub.from, daub.to, daub.radius + glow_reach),
        (pixel, daub) => daub.paint_at(pixel.position_2d(), pixel_size),
      )
    },
  )
}

fn Daub.paint_at(self, at: Vec2, pixel_size: F32) -> Rgba {
  along = (at - @from).dot(@to - @from) / max((@to - @from).length_squared(), 1e-6)
  outside = (at - @from.mix(@to, saturate(along))).length() - @radius
  distance = if @is_hollow { (outside + 0.14).abs() - 0.14 } else { outside }
  halo = exp(-max(outside, 0)) * smoothstep(glow_reach, 0, outside) * saturate(outside * 9)
    * @radius * 0.14
  freshness = saturate(1 - mix(@ages.0, @ages.1, along)).powi(3)
  amount = max(smoothstep(pixel_size * 0.7, -pixel_size * 0.7, distance), halo) * freshness
  if @is_hollow { rgba(0, amount, 0, 0) } else { rgba(amount, 0, 0, 0) }
}
