// A place on the globe is a Vec2 in degrees: x runs east and comes round after 360, and y runs
// south from the equator. The globe is laid flat on a *sheet* by Kavrayskiy's seventh projection.
import shading { Camera2d, Vec2, modulo, sqrt, vec2 }

// The same longitude, from -180 to 180.
pub fn wrap(longitude: F32) -> F32 { modulo(longitude + 180, 360) - 180 }

// The way from one place to another, round the nearer side of the globe.
pub fn offset(from: Vec2, to: Vec2) -> Vec2 { vec2(wrap(to.x - from.x), to.y - from.y) }

// How wide a degree of longitude is on the sheet.
pub fn squeeze(y: F32) -> F32 { 0.866 * sqrt(max(1 - y * y / 10800, 0.2)) }

// Where a place is in a texture that covers the globe.
pub fn uv_of(place: Vec2) -> Vec2 { place / vec2(360, 180) + 0.5 }

// The whole sheet, with a margin.
const sheet_size = vec2(324, 188)
const most_zoom = 4

// What the window shows. `center` is the place in its middle, whose meridian is also the middle of
// the sheet, and `window` is its size in CSS pixels.
pub data View { center: Vec2 = Vec2.zero(), zoom: F32 = 1, window: Vec2 = vec2(960, 600) }

// Pixels for each unit of the sheet. A tall window leaves out its edges, but no port.
pub fn View.scale(self) -> F32 {
  width = if @window.x < @window.y { sheet_size.x * 0.88 } else { sheet_size.x }
  min(@window.x / width, @window.y / sheet_size.y) * @zoom
}

pub fn View.camera(self) -> Camera2d {
  size = @window / @scale()
  Camera2d { top_left: vec2(0, @center.y) - size / 2, size }
}

pub fn View.to_sheet(self, place: Vec2) -> Vec2 {
  vec2(wrap(place.x - @center.x) * squeeze(place.y), place.y)
}

// What a short step from a place becomes on the sheet.
pub fn View.stretch(self, place: Vec2, step: Vec2) -> Vec2 {
  longitude = wrap(place.x - @center.x)
  vec2((longitude + step.x) * squeeze(place.y + step.y) - longitude * squeeze(place.y), step.y)
}

pub fn View.to_place(self, on_sheet: Vec2) -> Vec2 {
  vec2(on_sheet.x / squeeze(on_sheet.y) + @center.x, on_sheet.y)
}

pub fn View.to_pixel(self, on_sheet: Vec2) -> Vec2 { (on_sheet - @camera().top_left) * @scale() }

pub fn View.under(self, pixel: Vec2) -> Vec2 { @camera().top_left + pixel / @scale() }

// Zooms by `factor`, and turns the globe so that what was under one pixel is under another.
pub fn View.drag(edit self, from: Vec2, to: Vec2, factor: F32) {
  held = @to_place(@under(from))
  @zoom = (@zoom * factor).clamp(1, most_zoom)
  slack = max(sheet_size.y - @camera().size.y, 0) / 2
  @center.y = (@center.y + held.y - @under(to).y).clamp(-slack, slack)
  @center.x = wrap(held.x - @under(to).x / squeeze(held.y))
}

// About how far a point of the sheet is outside the globe's outline. It's negative inside.
pub fn beyond_edge(on_sheet: Vec2) -> F32 {
  slope = (squeeze(on_sheet.y + 0.5) - squeeze(on_sheet.y - 0.5)) * 180
  sideways = (on_sheet.x.abs() - 180 * squeeze(on_sheet.y)) / sqrt(1 + slope * slope)
  max(sideways, on_sheet.y.abs() - 90)
}
