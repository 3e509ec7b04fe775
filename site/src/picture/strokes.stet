// Lines with round ends, which also serve as dots, rings and glows.
import gpu
import graphics { RenderPass }
import shading { Quad, Rgba, Vec2, saturate, smoothstep }

// If `rim` is less than `radius`, only a rim that thick is drawn. `blur` softens the edge.
pub data Stroke { from: Vec2, to: Vec2, radius: F32, color: Rgba, rim: F32 = 999, blur: F32 = 0 }

pub fn line(from: Vec2, to: Vec2, radius: F32, color: Rgba) -> Stroke {
  Stroke { from, to, radius, color }
}

pub fn dot(at: Vec2, radius: F32, color: Rgba) -> Stroke { line(at, at, radius, color) }

pub fn ring(at: Vec2, radius: F32, rim: F32, color: Rgba) -> Stroke {
  Stroke { ..dot(at, radius, color), rim }
}

pub fn glow(at: Vec2, radius: F32, color: Rgba) -> Stroke {
  Stroke { ..dot(at, radius, color), blur: radius }
}

pub fn distance_to_segment(at: Vec2, from: Vec2, to: Vec2) -> F32 {
  along = saturate((at - from).dot(to - from) / max((to - from).length_squared(), 1e-6))
  (at - from.mix(to, along)).length()
}

pub fn draw(edit pass: RenderPass, strokes: [Stroke], pixel_size: F32) {
  pass.draw_quads(
    gpu.Buffer.of(strokes),
    :alpha,
    stroke => Quad.stroke(stroke.from, stroke.to, stroke.radius + pixel_size),
    (pixel, stroke) => {
      inside = stroke.radius - distance_to_segment(pixel.position_2d(), stroke.from, stroke.to)
      edge = pixel_size * 0.7
      outer = smoothstep(-edge, edge + stroke.blur, inside)
      cover = if stroke.blur > 0 {
        outer.powi(3)
      } else {
        outer * smoothstep(edge, -edge, inside - stroke.rim)
      }

      stroke.color.rgb().with_alpha(stroke.color.a * cover)
    },
  )
}
