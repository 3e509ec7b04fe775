// The containers. Each has the color of the port that last filled it, and an empty one is hollow.
import gpu
import graphics { RenderPass }
import shading { Quad, Rgb, Rgba, Vec2, clamp, mix, sin, smoothstep, vec2 }
import ./heaps { Pose }

pub data Crate { pose: Pose, color: Rgb, fullness: F32 }

// The way from a box's front to its back.
const recession = vec2(0.8, -0.7)

pub fn draw(edit pass: RenderPass, crates: [Crate], pixel_size: F32) {
  items = gpu.Buffer.of(crates)

  // Every front is drawn over every top and end, so a heap needs no sorting.
  pass.draw_quads(
    items,
    :alpha,
    crate => crate.quad(),
    (pixel, crate) => crate.flank_at(pixel.position_2d(), pixel_size),
  )
  pass.draw_quads(
    items,
    :alpha,
    crate => crate.quad(),
    (pixel, crate) => crate.front_at(pixel.position_2d(), pixel_size),
  )
}

fn Crate.quad(self) -> Quad { Quad.square(@pose.center, 1.4 + @pose.depth * 1.2) }

// The top and the right end.
fn Crate.flank_at(self, on_sheet: Vec2, pixel_size: F32) -> Rgba {
  (half, back) = (@pose.size / 2, recession * @pose.depth)
  at = on_sheet - @pose.center - back / 2
  across = recession.perpendicular().normalize_or_zero()
  beyond = at.abs() - half - back.abs() / 2
  outside = max(max(beyond.x, beyond.y), at.dot(across).abs() - half.dot(across))
  is_top = (at - half * vec2(1, -1)).dot(across) < 0
  light: F32 = if is_top { 1.1 } else { 0.25 }
  cover = smoothstep(pixel_size / 2, -pixel_size / 2, outside) * smoothstep(0.6, 1, @pose.depth)
  (@color * (light * mix(0.6, 1, @fullness))).with_alpha(cover)
}

fn Crate.front_at(self, on_sheet: Vec2, pixel_size: F32) -> Rgba {
  away = on_sheet - @pose.center
  at = vec2(away.dot(@pose.forward), away.cross(@pose.forward))
  margins = @pose.size / 2 - at.abs()
  (inside, blur) = (min(margins.x, margins.y), pixel_size / 2)

  // The ribs only show when they're large enough not to shimmer.
  ribs = 1 - 0.25 * smoothstep(0, 1, sin(at.x * 22)) * smoothstep(0.14, 0.07, pixel_size)
  panel = (@color * 0.02).mix(@color * ribs, @fullness)

  // A frame is about a pixel wide or more, as long as that leaves a hole.
  height = @pose.size.y
  frame = clamp(pixel_size * mix(0.7, 1, @pose.depth), height * 0.18, height * 0.25)
  steel = @color * mix(mix(0.5, 0.9, @pose.depth), 1, @fullness)
  paint = steel.mix(panel, smoothstep(-blur, blur, inside - frame))
  seam = mix(mix(0.6, 0.1, @fullness), 1, smoothstep(-blur, blur, inside - height * 0.04))
  (paint * seam).with_alpha(smoothstep(-pixel_size, 0, inside))
}
