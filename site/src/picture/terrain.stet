// The land and the sea. What never changes is painted once, on textures that cover the globe.
import graphics { Fragment, RenderPass, Sampler, Texture }
import shading {
  Camera2d, Rgb, Rgba, Vec2, exp, fract, mix, rgba, saturate, sin, smoothstep, srgb, transparent,
  vec2,
}
import ../map/globe { View }
import ../map/land
import ../map/noise
import ./colors

const abyss = srgb(0x081a2e)
const open_sea = srgb(0x0d2c47)
const shallows = srgb(0x1a5a6c)
const surf = srgb(0x8fc7c4)
const ember = srgb(0xff7a28)
const forest = srgb(0x294639)
const steppe = srgb(0x52593f)
const desert = srgb(0x756549)
const rock = srgb(0x625d5c)
const snow = srgb(0x9fb2c2)

// The channels of `relief` are degrees inland, mountains, dryness and clouds.
pub type Terrain { relief: Texture, ground: Texture }

pub fn Terrain.new() -> Terrain {
  whole_globe = Camera2d { top_left: vec2(-180, -90), size: vec2(360, 180) }
  sampler = Sampler { mipmaps: false }
  relief = graphics.create_texture_by_drawing(1536, 768, transparent, (edit pass) => {
    pass.camera = whole_globe
    pass.fill_with_alpha(:replace, pixel => relief_at(pixel.position_2d()))
  }, sampler: sampler)

  ground = graphics.create_texture_by_drawing(1536, 768, transparent, (edit pass) => {
    pass.camera = whole_globe
    pass.fill(pixel => ground_color(relief, pixel.position_2d()))
  }, sampler: sampler)

  Terrain { relief, ground }
}

fn relief_at(place: Vec2) -> Rgba {
  inland = land.inland(place)
  ridges = saturate(1 - noise.rough(place, 22).abs() * 2).powi(2)
  mountains = ridges * mix(0.15, 1, smoothstep(4, 20, inland))
  rgba(inland, mountains, noise.rough(place, 9), noise.rough(place * vec2(1, 1.8), 11))
}

fn ground_color(relief: Texture, place: Vec2) -> Rgb {
  here = relief.sample(globe.uv_of(place))
  dryness = here.b + 0.5 * exp(-((place.y.abs() - 25) / 14).powi(2))
  lowland =
    forest.mix(steppe, smoothstep(-0.1, 0.3, dryness)).mix(desert, smoothstep(0.3, 0.6, dryness))
  color = lowland.mix(rock, smoothstep(0.4, 0.8, here.g)).mix(snow, smoothstep(0.82, 1.1, here.g))

  // The light comes from the northwest, as it does in an atlas.
  rise = here.g - relief.sample(globe.uv_of(place - 0.3)).g
  color * (0.9 + (rise * 8).tanh() * 0.55)
}

pub fn Terrain.draw(
  self,
  edit pass: RenderPass,
  view: View,
  wakes: Texture,
  seconds: F32,
  winter: F32,
) {
  pixel_size = 1 / view.scale()
  pass.fill(pixel => {
    place = view.to_place(pixel.position_2d())
    relief = @relief.sample(globe.uv_of(place))
    sea = @sea_color(place, -relief.r, seconds) + surf * (graticule(place, pixel_size) * 0.018)
    water = painted(sea, wakes.sample(pixel.uv))
    ground = @ground.sample(globe.uv_of(place)).rgb()
    shore = exp(-(relief.r / pixel_size * 0.8).powi(2))
    color = water.mix(ground, smoothstep(-pixel_size, pixel_size, relief.r)).mix(surf, shore * 0.25)
    color
      .mix(snow * (0.42 + ground.g * 2.5), frost(place, relief, winter))
      .mix(snow, @cloud(place, seconds))
  })
}

fn Terrain.sea_color(self, place: Vec2, offshore: F32, seconds: F32) -> Rgb {
  depth = max(offshore, 0)
  water = abyss.mix(open_sea, exp(-depth / 22)).mix(shallows, exp(-depth / 2.6) * 0.8)
  breakers = smoothstep(0.6, 1, sin(depth * 3.5 + seconds * 0.9)) * exp(-depth / 1.8)
  wind = @relief.sample(globe.uv_of(place + vec2(seconds * 0.5, 0)))
  swell = sin(place.y * 2.2 + wind.b * 14 + seconds) * wind.a
  water * (1 + swell * 0.3) + surf * (breakers * 0.05)
}

// Cargo's paint reddens as it thins, since pale orange over blue would be gray.
fn painted(sea: Rgb, wake: Rgba) -> Rgb {
  sea * saturate(1 - wake.r * 4)
    + ember.mix(colors.cargo, wake.r.sqrt()) * wake.r
    + colors.empties * wake.g
}

fn Terrain.cloud(self, place: Vec2, seconds: F32) -> F32 {
  puffs = @relief.sample(globe.uv_of(place - vec2(seconds * 0.9, 0))).a
  fronts = @relief.sample(globe.uv_of(place - vec2(seconds * 0.4, 0))).b
  smoothstep(0.15, 0.9, puffs + fronts * 0.7) * 0.1
}

// `winter` is 1 in the depth of the northern winter, and -1 in the southern one.
fn frost(place: Vec2, relief: Rgba, winter: F32) -> F32 {
  cold = place.y.abs() - place.y.sign() * winter * 4 + relief.b * 9 + relief.a * 3
  if relief.r > 0 {
    smoothstep(60, 72, cold + relief.g * 8)
  } else {
    smoothstep(79, 79.6, cold) * 0.6
  }
}

// There's a line for every thirty degrees.
fn graticule(place: Vec2, pixel_size: F32) -> F32 {
  gaps = (place / 30 + 0.5).map(t => (fract(t) - 0.5).abs() * 30)
  smoothstep(pixel_size * 1.2, 0, min(gaps.x * globe.squeeze(place.y), gaps.y))
}
