// The checkered border of the map, and the dark table that it lies on.
import graphics { RenderPass }
import shading { Rgba, Vec2, exp, sin, smoothstep, srgb }
import ../map/globe { View }

pub const table_color = srgb(0x070b12)
const brass = srgb(0x8a8068)

// This is drawn over the ships, so that they sail out under one edge and in under the other.
pub fn draw(edit pass: RenderPass, view: View) {
  pixel_size = 1 / view.scale()
  pass.fill_with_alpha(:alpha, pixel => color_at(pixel.position_2d(), view, pixel_size))
}

fn color_at(on_sheet: Vec2, view: View, pixel_size: F32) -> Rgba {
  beyond = globe.beyond_edge(on_sheet)
  degrees = if on_sheet.y.abs() > 90 { view.to_place(on_sheet).x / 3 } else { on_sheet.y }
  checker = smoothstep(-0.05, 0.05, sin(degrees * 0.31416))
  from_middle = (beyond - 0.6).abs()
  band = smoothstep(0.6 + pixel_size, 0.6, from_middle)
  ink = band * max(checker * 0.5, smoothstep(0.55 - pixel_size, 0.55, from_middle))
  shade = if beyond < 0 { exp(beyond / 7) * 0.6 } else { 1 }
  table_color.mix(brass, ink * 0.7).with_alpha(max(shade, ink))
}
