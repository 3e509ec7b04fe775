// Ways for a test to open the page, play it, look at its picture and use its controls.
import shading { Vec2, vec2 }
import test_tabs { BrowserTab, TestColor, css, open_blank_tab, wait }
import ./map/globe { View }
import ./map/harbors { harbor_of }
import ./motion/stowage { Stowed }
import ./picture/heaps { Layout }
import ./rules/calendar { week_hours }
import ./rules/ports { Port }
import ./world { World }

pub data Device {
  width: Int = 1100,
  height: Int = 720,
  has_touch: Bool = false,
  has_gpu: Bool = true,
}

pub const desktop = Device { width: 1440, height: 900 }
pub const touch_screen = Device { has_touch: true }
pub const phone = Device { width: 390, height: 800, has_touch: true }

// Opens the page with its map and tags. A test that needs neither is quicker with `open_tab`.
//
// Drawing in software takes every core from the other tests, whose pages have just 30 s to load. So
// leave it off if the test never looks at the picture. The terrain is only painted at the start.
//
// The page is given three frames, in which it fits the map to the window and plays four hours. With
// `at_once`, the test takes over before the next hour. Such tests go on to play for weeks, and
// frames are slow, so they get half as many.
pub fn open_world(
  device: Device = Device {},
  is_drawn: Bool = true,
  at_once: Bool = false,
) -> BrowserTab {
  tab = open_blank_tab()
  if device.has_touch { tab.add_touch_screen() }
  if device.has_gpu {
    tab.add_gpu()
    tab.set_gpu_drawing(is_drawn)
  }

  tab.resize(device.width, device.height)
  tab.set_frame_rate(if at_once { 5 } else { 10 })
  tab.visit("/")
  if not at_once { wait(250ms) }
  tab
}

// Plays just this long, and leaves the speed at Play. Every 200 ms, with a GPU or without, Fast
// forward plays 20 hours and Play four.
pub fn fast_forward(tab: BrowserTab, weeks: Int = 0, hours: Int = 0) {
  require hours % 4 == 0

  total = weeks * week_hours + hours
  tab.click("Fast forward")
  wait(200ms * (total / 20))
  tab.click("Play")
  wait(200ms * (total % 20 / 4))
}

pub fn press_enter_on(tab: BrowserTab, ports: [Port]) {
  for port in ports { tab.press_in("{port.title}'s exports", "enter") }
}

// Draws a service by keyboard.
pub fn draw(tab: BrowserTab, ports: [Port]) {
  press_enter_on(tab, ports)
  tab.press("enter")
}

pub fn view_of(tab: BrowserTab) -> View {
  box = tab.bounding_box(css("canvas"))
  View { window: vec2(F32(box.width), F32(box.height)) }
}

pub fn pixel_of(tab: BrowserTab, place: Vec2) -> Vec2 {
  view = view_of(tab)
  view.to_pixel(view.to_sheet(place))
}

pub fn pixels_of(tab: BrowserTab, places: [Vec2]) -> List<Vec2> {
  places.map(place => pixel_of(tab, place))
}

pub fn color_of(tab: BrowserTab, place: Vec2) -> TestColor {
  pixel = pixel_of(tab, place)
  tab.color_at(css("canvas"), pixel.x, pixel.y)
}

pub fn is_near(color: TestColor, hex: u32) -> Bool {
  (r, g, b) = (Int(hex >> 16), Int((hex >> 8) & 255), Int(hex & 255))
  (color.r - r).abs() + (color.g - g).abs() + (color.b - b).abs() < 30
}

// The colors of a row of pixels, between two points of the sheet.
pub fn colors_along(tab: BrowserTab, from: Vec2, to: Vec2) -> List<TestColor> {
  (start, end) = (view_of(tab).to_pixel(from), view_of(tab).to_pixel(to))
  count = (end - start).length().to_int_clamped(1, 200)
  List.filled_by(count, step => {
    pixel = start.mix(end, F32(step) / F32(count))
    tab.color_at(css("canvas"), pixel.x, pixel.y)
  })
}

// The world as this tab shows it when it has just been opened, which is at its third frame.
pub fn twin_of(tab: BrowserTab) -> World {
  var world = World()
  world.view = view_of(tab)
  for _ in 0..2 { world.step(0.1) }
  world
}

pub fn brightness(color: TestColor) -> Int { max(max(color.r, color.g), color.b) }

// Each finger has a number, from 1. The helpers that move a pointer take pixels of the map.
pub type Pointer = mouse | finger(Int)

// On the map, or on any tag that's there.
pub fn put_down(tab: BrowserTab, pointer: Pointer, at: Vec2) {
  put_down_in(css(".map"), tab, pointer, at)
}

// The test fails if something outside the target is at that pixel.
fn put_down_in(target: Str, tab: BrowserTab, pointer: Pointer, at: Vec2) {
  match pointer {
    :mouse => {
      tab.point_at(target, at.x, at.y)
      tab.pointer_down()
    }
    :finger(number) => tab.finger_down(target, at.x, at.y, finger: number)
  }
}

pub fn slide(tab: BrowserTab, pointer: Pointer, to: Vec2) {
  match pointer {
    :mouse => tab.point_at(css(".map"), to.x, to.y)
    :finger(number) => tab.finger_move(css(".map"), to.x, to.y, finger: number)
  }
}

pub fn let_go(tab: BrowserTab, pointer: Pointer) {
  match pointer {
    :mouse => tab.pointer_up()
    :finger(number) => tab.finger_up(finger: number)
  }
}

// Comes down at the first pixel, which no tag may cover, and slides through the others.
pub fn begin_drag(tab: BrowserTab, pointer: Pointer, pixels: [Vec2]) {
  put_down_in(css("canvas"), tab, pointer, pixels[0])
  for pixel in pixels[1..] { slide(tab, pointer, pixel) }
}

// With only one pixel, this is a tap.
pub fn drag(tab: BrowserTab, pointer: Pointer, pixels: [Vec2]) {
  begin_drag(tab, pointer, pixels)
  let_go(tab, pointer)
}

// The pixel of a port's yard, going by the tag that hangs just below it.
pub fn yard_pixel(tab: BrowserTab, port: Port) -> Vec2 {
  tag = tab.bounding_box("{port.title}'s exports")
  vec2(F32(tag.x + tag.width / 2), F32(tag.y - 6))
}

// Turning the globe doesn't change how far one port is south of another, so that gives the zoom.
pub fn zoom_of(tab: BrowserTab) -> F32 {
  at_first = pixel_of(tab, harbor_of(:solano).yard()) - pixel_of(tab, harbor_of(:norhaven).yard())
  (yard_pixel(tab, :solano) - yard_pixel(tab, :norhaven)).y / at_first.y
}

pub fn drag_tag(tab: BrowserTab, port: Port, more_exports: Int) {
  tab.point_at("{port.title}'s exports", 10.0, 10.0)
  tab.pointer_down()
  tab.point_at("{port.title}'s exports", 10.0, F64(10 - 4 * more_exports))
  tab.pointer_up()
}

pub fn pass_time(tab: BrowserTab, time: Duration) {
  tab.set_gpu_drawing(false)
  wait(time)
  tab.set_gpu_drawing(true)
  wait(200ms)
}

pub fn tag_note(tab: BrowserTab, port: Port) -> Text { tab.texts(css(".tag small"))[Int(port)] }

pub fn colors_down(tab: BrowserTab, world: World, stowed: Stowed) -> List<TestColor> {
  pose = Layout(world).pose_of(stowed, world.hours)
  colors_along(tab, pose.center - vec2(0, pose.size.y / 2), pose.center + vec2(0, pose.size.y / 2))
}

pub fn numbers(tab: BrowserTab, target: Str) -> List<Int> {
  tab.texts(target).map(text => text.to_int() else never)
}

// Expects this many messages, and that none overlaps the followed box's card.
pub fn check_card_is_clear(tab: BrowserTab, messages: Int) {
  expect tab.count(css(".toast")) == messages
  (card, list) = (tab.bounding_box(css(".following")), tab.bounding_box(css(".toasts")))
  expect list.x + list.width <= card.x
    or card.x + card.width <= list.x
    or list.y + list.height <= card.y
    or card.y + card.height <= list.y
}

// Expects each port's tag to be wholly on the map, and clear of the others.
pub fn check_tags_are_clear(tab: BrowserTab) {
  map = tab.bounding_box(css(".map"))
  tags = Port.all.map(port => tab.bounding_box("{port.title}'s exports"))
  for index, tag in tags {
    expect map.x <= tag.x and tag.x + tag.width <= map.x + map.width
    expect map.y <= tag.y and tag.y + tag.height <= map.y + map.height
    for other in tags[..index] {
      expect tag.x + tag.width <= other.x
        or other.x + other.width <= tag.x
        or tag.y + tag.height <= other.y
        or other.y + other.height <= tag.y
    }
  }
}

// How many of the boxes in a port's yard are under some tag, even in part.
pub fn boxes_under_tags(tab: BrowserTab, world: World, port: Port) -> Int {
  tags = Port.all.map(other => tab.bounding_box("{other.title}'s exports"))
  layout = Layout(world)
  world.stowage.boxes.filter(stowed => stowed.spot.pile == :yard(port)).count(stowed => {
    pose = layout.pose_at(stowed.spot)
    (from, to) = (
      world.view.to_pixel(pose.center - pose.size / 2),
      world.view.to_pixel(pose.center + pose.size / 2),
    )
    tags.any(
      tag => tag.x < to.x
        and from.x < tag.x + tag.width
        and tag.y < to.y
        and from.y < tag.y + tag.height
    )
  })
}
