import shading { Vec2, vec2 }
import test_tabs { BoundingBox, BrowserTab, css, wait }
import ../helpers {
  Device, Pointer, begin_drag, color_of, colors_along, desktop, drag, drag_tag, draw, fast_forward,
  is_near, let_go, numbers, open_world, pass_time, phone, pixel_of, pixels_of, press_enter_on,
  put_down, slide, tag_note, touch_screen, view_of, yard_pixel, zoom_of,
}
import ../map/globe { View }
import ../map/harbors { harbor_of }
import ../picture/colors
import ../rules/ports { Port }
import ../world { World }

with test_tabs

fn exports(tab: BrowserTab) -> List<Int> { numbers(tab, css(".lever")) }

const first_exports = Port.all.map(port => Int(port.exports))

// The ports of the third service, which is the first to be drawn.
fn terns_stops(tab: BrowserTab) -> List<Text> {
  tern = css(".services li:nth-child(3) .stops")
  if tab.count(tern) == 0 { return [] }
  tip = tab.attribute(tern, "data-tip") else never
  tip.cut(':').0.split_text(" → ").map(name => "{name}")
}

// A pixel of the map.
fn on_tag(tab: BrowserTab, port: Port, across: F64 = 0.5, down: F64 = 0.5) -> Vec2 {
  tag = tab.bounding_box("{port.title}'s exports")
  map = tab.bounding_box(css(".map"))
  vec2(F32(tag.x - map.x + tag.width * across), F32(tag.y - map.y + tag.height * down))
}

fn start_again(tab: BrowserTab, wheel_notches: Int = 0) {
  tab.reload()
  wait(100ms)
  for _ in 0..wheel_notches { tab.scroll_by(css("canvas"), 0.0, -200.0) }
}

// ## Drawing a service

test "a line that's drawn between two ports shows under the pointer, and opens a service" {
  set_time_limit(20m)
  tab = open_world()
  line = pixels_of(tab, [harbor_of(:tamoa).beacon(), vec2(-50, 24), harbor_of(:solano).beacon()])
  begin_drag(tab, :mouse, line)
  wait(200ms)
  expect is_near(color_of(tab, vec2(-34, 24)), 0xffffff)
  let_go(tab, :mouse)
  expect tab.is_visible("The Tern line opens with 2 ships.")
  expect tab.texts(css(".services b")) == ["Albatross", "Petrel", "Tern"]

  // The first ship begins at the first port.
  pass_time(tab, 500ms)
  berth = view_of(tab).to_sheet(harbor_of(:tamoa).berth() + vec2(0, 5))
  expect colors_along(tab, berth - vec2(10, 0), berth)
    .any(color => is_near(color, colors.line_hex(:tern)))

  drag(tab, :mouse, pixels_of(tab, [harbor_of(:tamoa).beacon(), vec2(-40, 15)]))
  expect tab.is_visible("A service needs two ports. Drag on until you reach another.")
}

test "a finger draws a service, unless it's interrupted or joined by another" {
  set_time_limit(20m)
  tab = open_world(touch_screen, is_drawn: false)
  line = pixels_of(tab, [harbor_of(:tamoa).beacon(), vec2(-50, 24), harbor_of(:solano).beacon()])
  begin_drag(tab, :finger(1), line)
  tab.cancel_touch()
  begin_drag(tab, :finger(1), line)
  begin_drag(tab, :finger(2), pixels_of(tab, [vec2(0, -20)]))
  for finger in [2, 1] { let_go(tab, :finger(finger)) }
  expect tab.texts(css(".services b")) == ["Albatross", "Petrel"]

  drag(tab, :finger(1), line)
  expect tab.texts(css(".services b")) == ["Albatross", "Petrel", "Tern"]
  expect (yard_pixel(tab, :tamoa) - pixel_of(tab, harbor_of(:tamoa).yard())).length() < 1
}

test "on a phone, a drag from Tamoa that ends on a port's tag opens a service to that port" {
  set_time_limit(20m)
  (tag, name) = each((vec2(77, 217), "Norhaven"), (vec2(91, 270), "Bellmouth"))
  tab = open_world(phone, is_drawn: false)
  drag(tab, :finger(1), [vec2(178, 289), tag])
  expect terns_stops(tab).last() == name and exports(tab) == first_exports
}

fn check_only_opened(tab: BrowserTab, first: Port, last: Port) {
  stops = terns_stops(tab)
  expect (stops.first() else "none", stops.last() else "none") == (first.title, last.title)
  expect exports(tab) == first_exports
}

test "on a phone, a drag from any port to any other's tag ends there, and changes no trade" {
  set_time_limit(60m)
  tab = open_world(phone, is_drawn: false)
  view = view_of(tab)
  for first in Port.all {
    beacon = view.to_pixel(view.to_sheet(harbor_of(first).beacon()))
    for last in Port.all.filter(port => port != first) {
      drag(tab, :finger(1), [beacon, on_tag(tab, last)])
      check_only_opened(tab, first, last)
      start_again(tab)
    }
  }
}

fn covers(box: BoundingBox, pixel: Vec2) -> Bool {
  box.x <= pixel.x <= box.x + box.width and box.y <= pixel.y <= box.y + box.height
}

test "a drag to a tag's corner ends at its port, at three sizes and zooms, by finger or by mouse" {
  set_time_limit(20m)
  (width, height, notches, has_touch) =
    each((320, 568, 0, true), (800, 390, 2, true), (600, 800, 1, false))
  tab = open_world(Device { width, height, has_touch }, is_drawn: false)
  pointer: Pointer = if has_touch { :finger(1) } else { :mouse }
  start_again(tab, notches)
  view = View { ..view_of(tab), zoom: zoom_of(tab) }
  var tried = 0
  for last in Port.all {
    first: Port = if last == :tamoa { :meilun } else { :tamoa }
    for across in [0.1, 0.9] {
      corner = on_tag(tab, last, across, 0.85)
      is_in_view = covers(tab.bounding_box(css(".map")), corner)
        and tab.bounding_boxes(css(".tag, .corner button")).count(box => covers(box, corner)) == 1
      if not is_in_view { continue }
      drag(tab, pointer, [view.to_pixel(view.to_sheet(harbor_of(first).beacon())), corner])
      check_only_opened(tab, first, last)
      start_again(tab, notches)
      tried += 1
    }
  }

  expect tried >= 6
}

// Draws through some ports' beacons with one finger, and lets go on a tag.
fn stops_ending_on_tag(ports: [Port], tagged: Port) -> List<Text> {
  tab = open_world(phone, is_drawn: false)
  beacons = ports.map(port => pixel_of(tab, harbor_of(port).beacon()))
  drag(tab, :finger(1), beacons + [on_tag(tab, tagged)])
  terns_stops(tab)
}

test "a line that's let go on a tag keeps the ports that it passed, and has none twice running" {
  set_time_limit(20m)
  expect stops_ending_on_tag([:tamoa, :solano, :bellmouth], :bellmouth)
    == ["Tamoa", "Solano", "Bellmouth"]
  expect stops_ending_on_tag([:bellmouth, :tamoa], :bellmouth) == ["Bellmouth", "Tamoa"]
}

test "a tag can be a line's twelfth stop, but not its thirteenth" {
  set_time_limit(20m)
  (passed, last) = each((11, "Suvarna"), (12, "Solano"))
  scribble = List.filled_by(passed, turn => if turn % 2 == 0 { Port.tamoa } else { Port.solano })
  stops = stops_ending_on_tag(scribble, :suvarna)
  expect stops.size == 12 and stops.last() == last
}

test "the keyboard opens a service, or gives one up" {
  set_time_limit(20m)
  tab = open_world(is_drawn: false)
  press_enter_on(tab, [:norhaven])
  tab.press("escape")
  draw(tab, [:kaishan])
  expect tab.is_visible("A service needs two ports.")

  // A straight line from Solano to Norhaven would cross Bellmouth's berth.
  press_enter_on(tab, [:tamoa, :solano, :norhaven])
  expect tab.texts(css(".services b")) == ["Albatross", "Petrel"]
  tab.press("enter")
  expect tab.texts(css(".services b")) == ["Albatross", "Petrel", "Tern"]
  expect tab.screen().contains("Tern (Tamoa → Solano → Norhaven: ")
}

test "the keyboard's thirteenth port opens a service of the twelve before it" {
  set_time_limit(20m)
  tab = open_world(is_drawn: false, at_once: true)
  for _ in 0..6 { press_enter_on(tab, [:tamoa, :solano]) }
  expect terns_stops(tab).is_empty()
  press_enter_on(tab, [:suvarna])
  expect tab.is_visible("The Tern line opens with 9 ships.")
  expect terns_stops(tab).join(", ") == List.filled(6, "Tamoa, Solano").join(", ")
  expect tab.screen().contains("Solano: 61 days round")
}

test "a click on a tag doesn't end a line that the keyboard is drawing" {
  set_time_limit(20m)
  tab = open_world(is_drawn: false)
  for port in [Port.tamoa, :solano, :solano] {
    tab.click("{port.title}'s exports")
    tab.press("enter")
  }

  expect terns_stops(tab) == ["Tamoa", "Solano"] and tab.count(css(".following")) == 0
}

// ## Tags and boxes

test "dragging a port's trade up uses up its stack, and it starves in red" {
  set_time_limit(20m)
  tab = open_world()
  expect tag_note(tab, :norhaven) == "{World().shipping.ledger.empties_at(:norhaven)} empty"
  expect tab.texts(css(".tag .words"))[Int(Port.tamoa)] == "Tamoa 40 empty no service"
  expect tab.count(css(".tag em")) == 3
  below_yard = harbor_of(:suvarna).yard() + vec2(0, 4)
  before = color_of(tab, below_yard)

  drag_tag(tab, :suvarna, 27)
  expect tab.attribute("Suvarna's exports", "aria-valuenow") == "39"
  for _ in 0..2 { tab.press_in("Suvarna's exports", "up") }
  expect tab.texts(css(".lever")) == ["3", "4", "4", "2", "4", "18", "20", "40", "6"]

  pass_time(tab, 13s)
  after = color_of(tab, below_yard)
  expect tag_note(tab, :suvarna).ends_with(" short")
  expect before.r < before.g + 10 and after.r > after.g + 30
}

test "a tag shows its port's trade as a stream of dots while the pointer or the focus is on it" {
  set_time_limit(20m)
  tab = open_world()
  from = view_of(tab).to_sheet(harbor_of(:suvarna).beacon())
  to = view_of(tab).to_sheet(harbor_of(:solano).beacon())
  crest = from.mix(to, 0.5) - vec2(0, (to - from).length() * 0.1)
  (left, right, pink) = (crest - vec2(3, 0), crest + vec2(3, 0), colors.port_hex(:suvarna))
  expect not colors_along(tab, left, right).any(color => is_near(color, pink))
  tab.hover("Suvarna's exports")
  wait(200ms)
  expect colors_along(tab, left, right).any(color => is_near(color, pink))
  expect tab.is_visible("exports 12 a week")

  tab.hover("Help")
  for target in ["Suvarna's exports", "Help"] {
    tab.focus(target)
    wait(200ms)
    expect colors_along(tab, left, right).any(color => is_near(color, pink)) == (target != "Help")
  }
}

test "a box that's tapped is ringed, and its days are counted" {
  set_time_limit(20m)
  tab = open_world()
  foot = harbor_of(:tamoa).yard()
  drag(tab, :mouse, pixels_of(tab, [foot - vec2(0, 0.7)]))
  pass_time(tab, 2200ms)
  expect tab.texts(css(".following span")) == ["Empty at Tamoa"]
  expect tab.is_visible("Empty for 2 of 2 days")
  expect is_near(color_of(tab, foot + vec2(0, 2.03)), 0xffffff)
  tab.click("Stop following")
  expect tab.count(css(".following")) == 0
}

test "a finger taps a box, drags a port's trade, and turns the globe" {
  set_time_limit(20m)
  tab = open_world(touch_screen, is_drawn: false)

  // This is in the bottom row, just above the port's tag.
  yard = harbor_of(:tamoa).yard()
  drag(tab, :finger(1), pixels_of(tab, [yard - vec2(0, 0.7)]))
  expect tab.texts(css(".following span")) == ["Empty at Tamoa"]

  tab.finger_down("Suvarna's exports", 10.0, 10.0)
  tab.finger_move("Suvarna's exports", 10.0, -30.0)
  tab.finger_up()
  expect tab.attribute("Suvarna's exports", "aria-valuenow") == "22"

  drag(tab, :finger(1), pixels_of(tab, [vec2(-30, -20), vec2(10, -20)]))
  expect (yard_pixel(tab, :tamoa) - pixel_of(tab, yard + vec2(40, 0))).length() < 2
  expect zoom_of(tab).is_near(1, 0.01)
}

test "a finger that's on the map is heard by the map, however near it is to a tag" {
  set_time_limit(20m)
  tab = open_world(touch_screen, is_drawn: false)
  for port in Port.all {
    tag = tab.bounding_box("{port.title}'s exports")
    for x in [tag.x + 3, tag.x + tag.width / 2] {
      // On the tag, this drag would change the port's trade.
      above = vec2(F32(x), F32(tag.y - 3))
      drag(tab, :finger(1), [above, above - vec2(0, 20)])
      expect tab.attribute("{port.title}'s exports", "aria-valuenow") == "{port.exports}"
      if tab.is_visible("Dismiss") { tab.click("Dismiss") }
    }

    drag(tab, :finger(1), pixels_of(tab, [harbor_of(port).yard() - vec2(0, 0.7)]))
    expect tab.has_text(css(".following"), port.title)
  }
}

test "the keyboard follows a box" {
  set_time_limit(20m)
  tab = open_world(is_drawn: false)
  for port in Port.all {
    tab.press_in("{port.title}'s exports", "b")
    expect tab.has_text(css(".following"), "at {port.title}")
  }
}

// ## Turning and zooming

test "dragging the sea turns the globe, which stays turned if the GPU is lost" {
  set_time_limit(20m)
  tab = open_world()
  beacon = harbor_of(:tamoa).beacon()
  drag(tab, :mouse, pixels_of(tab, [beacon - vec2(30, 0), beacon + vec2(30, 0)]))
  wait(200ms)
  expect is_near(color_of(tab, beacon + vec2(60, 0)), colors.port_hex(:tamoa))
  tab.lose_gpu(missing_for: 1s)
  wait(2300ms)
  expect is_near(color_of(tab, beacon + vec2(60, 0)), colors.port_hex(:tamoa))
}

test "the wheel zooms about the pointer, even over a tag, up to four times and back" {
  set_time_limit(20m)
  tab = open_world()
  (middle, yard) = (pixel_of(tab, vec2(0, 0)), yard_pixel(tab, :tamoa))
  beacon = pixel_of(tab, harbor_of(:tamoa).beacon())

  // The pointer goes to the middle of whatever is scrolled.
  tab.scroll_by(css("canvas"), 0.0, -200.0)
  wait(200ms)
  moved = middle + (beacon - middle) * 1.35
  expect zoom_of(tab).is_near(1.35, 0.01)
  expect is_near(tab.color_at(css("canvas"), moved.x, moved.y), colors.port_hex(:tamoa))

  tab.set_gpu_drawing(false)
  for _ in 0..8 { tab.scroll_by(css("canvas"), 0.0, -200.0) }
  expect zoom_of(tab).is_near(4, 0.01)
  for _ in 0..8 { tab.scroll_by(css("canvas"), 0.0, 200.0) }
  expect zoom_of(tab).is_near(1, 0.01) and (yard_pixel(tab, :tamoa) - yard).length() < 1

  on_tag = yard + vec2(0, F32(6 + tab.bounding_box("Tamoa's exports").height / 2))
  tab.scroll_by("Tamoa's exports", 0.0, -200.0)
  expect zoom_of(tab).is_near(1.35, 0.01)
  expect (yard_pixel(tab, :tamoa) - (on_tag + (yard - on_tag) * 1.35)).length() < 2
}

test "the keyboard turns and zooms the globe, but not from a tag" {
  set_time_limit(20m)
  tab = open_world(is_drawn: false)
  yard = yard_pixel(tab, :tamoa)
  tab.press_in("Tamoa's exports", "right")
  expect yard_pixel(tab, :tamoa) == yard
  tab.press_in(css("canvas"), "right")
  expect (yard_pixel(tab, :tamoa) - (yard - vec2(110, 0))).length() < 5
  tab.press("+")
  expect zoom_of(tab) > 1.1
  tab.press("0")
  expect zoom_of(tab).is_near(1, 0.01)
}

// ## Pinching

test "a pinch zooms about the middle of the fingers, and draws no service" {
  set_time_limit(20m)
  tab = open_world(touch_screen)

  // The first finger comes down on the port, and the gap between the two is then doubled.
  (beacon, yard) = (harbor_of(:tamoa).beacon(), yard_pixel(tab, :tamoa))
  begin_drag(tab, :finger(1), pixels_of(tab, [beacon - vec2(0, 6)]))
  begin_drag(tab, :finger(2), pixels_of(tab, [beacon + vec2(0, 6), beacon + vec2(0, 12)]))
  slide(tab, :finger(1), pixel_of(tab, beacon - vec2(0, 12)))
  for finger in [1, 2] { let_go(tab, :finger(finger)) }
  wait(200ms)
  middle = pixel_of(tab, beacon)
  expect zoom_of(tab).is_near(2, 0.02)
  expect (yard_pixel(tab, :tamoa) - (middle + (yard - middle) * 2)).length() < 2
  expect is_near(color_of(tab, beacon), colors.port_hex(:tamoa))
  expect tab.count(css(".following")) == 0
  expect not tab.is_visible("A service needs two ports. Drag on until you reach another.")

  begin_drag(tab, :finger(1), pixels_of(tab, [vec2(-30, -20)]))
  begin_drag(tab, :finger(2), pixels_of(tab, [vec2(10, -20), vec2(0, -20)]))
  expect zoom_of(tab).is_near(1.5, 0.02)
}

test "two fingers that spread from two tags zoom the map, and change no trade" {
  set_time_limit(20m)
  tab = open_world(phone, is_drawn: false)
  (kaishan, meilun) = (on_tag(tab, :kaishan), on_tag(tab, :meilun))
  put_down(tab, :finger(1), kaishan)
  put_down(tab, :finger(2), meilun)
  slide(tab, :finger(1), kaishan - vec2(0, 40))
  slide(tab, :finger(2), meilun + vec2(0, 40))
  for finger in [1, 2] { let_go(tab, :finger(finger)) }
  expect exports(tab) == first_exports
  expect zoom_of(tab) > 2 and terns_stops(tab).is_empty()
}

const open_sea = vec2(200, 330)

test "a second finger puts back the trade that the first had dragged, and there it stays" {
  set_time_limit(20m)
  tab = open_world(phone, is_drawn: false)
  suvarna = on_tag(tab, :suvarna)
  put_down(tab, :finger(1), suvarna)
  slide(tab, :finger(1), suvarna - vec2(0, 40))
  expect exports(tab)[Int(Port.suvarna)] == 22
  put_down(tab, :finger(2), open_sea)
  expect exports(tab) == first_exports
  let_go(tab, :finger(2))
  slide(tab, :finger(1), suvarna - vec2(0, 80))
  let_go(tab, :finger(1))
  expect exports(tab) == first_exports
}

test "the orders that a Monday took from a held tag stand, though a pinch then puts it back" {
  set_time_limit(20m)
  tab = open_world(phone, is_drawn: false)
  suvarna = on_tag(tab, :suvarna)
  put_down(tab, :finger(1), suvarna)
  slide(tab, :finger(1), suvarna - vec2(0, 40))
  fast_forward(tab, weeks: 1)
  expect tab.texts(css("time")) == ["Year 1, week 17 Mon"] and exports(tab)[Int(Port.suvarna)] == 22
  put_down(tab, :finger(2), open_sea)
  expect exports(tab) == first_exports
  for finger in [1, 2] { let_go(tab, :finger(finger)) }

  // That's ten more than the usual 292.
  fast_forward(tab, weeks: 3)
  expect tab.texts(css("time")) == ["Year 1, week 20 Mon"]
  expect numbers(tab, css(".orders b")) == [208, 0, 94]
}

// Each finger in turn widens the gap, which ends up doubled. The one that's left then moves on.
fn check_pinch(tab: BrowserTab, first: Vec2, second: Vec2, lifted: Int) {
  put_down(tab, :finger(2), second)
  expect exports(tab) == first_exports
  ends = [first - (second - first) / 2, second + (second - first) / 2]
  for finger in [1, 2] { slide(tab, :finger(finger), ends[finger - 1]) }
  let_go(tab, :finger(lifted))
  slide(tab, :finger(3 - lifted), ends[2 - lifted] - vec2(0, 30))
  let_go(tab, :finger(3 - lifted))
  expect exports(tab) == first_exports and zoom_of(tab).is_near(2, 0.05)
  expect terns_stops(tab).is_empty() and tab.count(css(".following, .toast")) == 0
}

test "any two fingers are only a pinch, wherever they land and whatever the first had begun" {
  set_time_limit(20m)
  tab = open_world(phone, is_drawn: false)
  for start in [on_tag(tab, :suvarna), pixel_of(tab, harbor_of(:tamoa).beacon()), open_sea] {
    for is_second_on_tag in [true, false] {
      for (head_start, lifted) in [(0, 1), (0, 2), (20, 1), (20, 2)] {
        first = start - vec2(0, F32(head_start))
        put_down(tab, :finger(1), start)
        slide(tab, :finger(1), first)
        second = if is_second_on_tag { on_tag(tab, :kaishan) } else { vec2(200, 200) }
        check_pinch(tab, first, second, lifted)
        start_again(tab)
      }
    }
  }
}

test "a pinch from a tag zooms beside the logbook, and one finger can drag the tag afterward" {
  set_time_limit(20m)
  tab = open_world(Device { ..desktop, has_touch: true }, is_drawn: false)
  tab.press("l")
  wait(200ms)
  put_down(tab, :finger(1), on_tag(tab, :tamoa))
  check_pinch(tab, on_tag(tab, :tamoa), pixel_of(tab, vec2(0, -20)), 2)

  tamoa = on_tag(tab, :tamoa)
  put_down(tab, :finger(1), tamoa)
  slide(tab, :finger(1), tamoa - vec2(0, 4))
  let_go(tab, :finger(1))
  expect exports(tab)[Int(Port.tamoa)] == 5
}

test "two fingers that rest and lift aren't a tap, though one was on a tag" {
  set_time_limit(20m)
  tab = open_world(phone, is_drawn: false)
  on_box = pixel_of(tab, harbor_of(:tamoa).yard() - vec2(0, 0.7))
  put_down(tab, :finger(1), on_box)
  put_down(tab, :finger(2), on_tag(tab, :suvarna))
  for finger in [2, 1] { let_go(tab, :finger(finger)) }
  expect tab.count(css(".following")) == 0

  drag(tab, :finger(1), [on_box, on_box])
  expect tab.count(css(".following")) == 1
}

test "a finger whose tag is canceled or lost with the GPU doesn't make the next one a pinch" {
  set_time_limit(20m)
  tab = open_world(phone, is_drawn: false)
  suvarna = on_tag(tab, :suvarna)
  put_down(tab, :finger(1), suvarna)
  tab.cancel_touch()
  put_down(tab, :finger(2), suvarna)
  slide(tab, :finger(2), suvarna - vec2(0, 8))
  tab.lose_gpu(missing_for: 1s)
  wait(2300ms)
  slide(tab, :finger(2), vec2(200, 700))
  let_go(tab, :finger(2))

  put_down(tab, :finger(3), suvarna)
  slide(tab, :finger(3), suvarna - vec2(0, 8))
  expect exports(tab)[Int(Port.suvarna)] == 16
}
