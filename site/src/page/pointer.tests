import shading { Vec2, vec2 }
import test_tabs { BoundingBox, BrowserTab, css, wait }
import ../helpers {
  Device, Pointer, desktop, drag, let_go, numbers, open_world, phone, pixel_of, put_down, slide,
  view_of, zoom_of,
}
import ../map/globe { View }
import ../map/harbors { harbor_of }
import ../rules/ports { Port }

with test_tabs

fn exports(tab: BrowserTab) -> List<Int> { numbers(tab, css(".lever")) }

const first_exports = Port.all.map(port => Int(port.exports))

// The ports of the third service, which is the first to be drawn.
fn terns_stops(tab: BrowserTab) -> List<Text> {
  tern = css(".services li:nth-child(3) .stops")
  if tab.count(tern) == 0 { return [] }
  tip = tab.attribute(tern, "data-tip") else never
  tip.cut(':').0.split_text(" → ").map(name => "{name}")
}

test "on a phone, a drag from Tamoa that ends on a port's tag opens a service to that port" {
  set_time_limit(20m)
  (tag, name) = each((vec2(77, 217), "Norhaven"), (vec2(91, 270), "Bellmouth"))
  tab = open_world(phone, is_drawn: false)
  drag(tab, :finger(1), [vec2(178, 289), tag])
  expect terns_stops(tab).last() == name and exports(tab) == first_exports
}

// A pixel of the map.
fn on_tag(tab: BrowserTab, port: Port, across: F64 = 0.5, down: F64 = 0.5) -> Vec2 {
  tag = tab.bounding_box("{port.title}'s exports")
  map = tab.bounding_box(css(".map"))
  vec2(F32(tag.x - map.x + tag.width * across), F32(tag.y - map.y + tag.height * down))
}

fn covers(box: BoundingBox, pixel: Vec2) -> Bool {
  box.x <= pixel.x <= box.x + box.width and box.y <= pixel.y <= box.y + box.height
}

fn start_again(tab: BrowserTab, wheel_notches: Int = 0) {
  tab.reload()
  wait(100ms)
  for _ in 0..wheel_notches { tab.scroll_by(css("canvas"), 0.0, -200.0) }
}

fn check_only_opened(tab: BrowserTab, first: Port, last: Port) {
  stops = terns_stops(tab)
  expect (stops.first() else "none", stops.last() else "none") == (first.title, last.title)
  expect exports(tab) == first_exports
}

test "on a phone, a drag from any port to any other's tag ends there, and changes no trade" {
  set_time_limit(60m)
  tab = open_world(phone, is_drawn: false)
  view = view_of(tab)
  for first in Port.all {
    beacon = view.to_pixel(view.to_sheet(harbor_of(first).beacon()))
    for last in Port.all.filter(port => port != first) {
      drag(tab, :finger(1), [beacon, on_tag(tab, last)])
      check_only_opened(tab, first, last)
      start_again(tab)
    }
  }
}

test "so does one to a tag's far corners, at other sizes and zooms, by finger or by mouse" {
  set_time_limit(20m)
  (width, height, notches, has_touch) =
    each((320, 568, 0, true), (800, 390, 2, true), (600, 800, 1, false))
  tab = open_world(Device { width, height, has_touch }, is_drawn: false)
  pointer: Pointer = if has_touch { :finger(1) } else { :mouse }
  start_again(tab, notches)
  view = View { ..view_of(tab), zoom: zoom_of(tab) }
  var tried = 0
  for last in Port.all {
    first: Port = if last == :tamoa { :meilun } else { :tamoa }
    for across in [0.1, 0.9] {
      corner = on_tag(tab, last, across, 0.85)
      is_in_view = covers(tab.bounding_box(css(".map")), corner)
        and tab.bounding_boxes(css(".tag, .corner button")).count(box => covers(box, corner)) == 1
      if not is_in_view { continue }
      drag(tab, pointer, [view.to_pixel(view.to_sheet(harbor_of(first).beacon())), corner])
      check_only_opened(tab, first, last)
      start_again(tab, notches)
      tried += 1
    }
  }

  expect tried >= 6
}

// Draws through some ports' beacons with one finger, and lets go on a tag.
fn stops_ending_on_tag(ports: [Port], tagged: Port) -> List<Text> {
  tab = open_world(phone, is_drawn: false)
  beacons = ports.map(port => pixel_of(tab, harbor_of(port).beacon()))
  drag(tab, :finger(1), beacons + [on_tag(tab, tagged)])
  terns_stops(tab)
}

test "a line that's let go on a tag keeps the ports that it passed, and has none twice running" {
  set_time_limit(20m)
  expect stops_ending_on_tag([:tamoa, :solano, :bellmouth], :bellmouth)
    == ["Tamoa", "Solano", "Bellmouth"]
  expect stops_ending_on_tag([:bellmouth, :tamoa], :bellmouth) == ["Bellmouth", "Tamoa"]
}

test "a tag can be a line's twelfth stop, but not its thirteenth" {
  set_time_limit(20m)
  (passed, last) = each((11, "Suvarna"), (12, "Solano"))
  scribble = List.filled_by(passed, turn => if turn % 2 == 0 { Port.tamoa } else { Port.solano })
  stops = stops_ending_on_tag(scribble, :suvarna)
  expect stops.size == 12 and stops.last() == last
}

test "two fingers that spread from two tags zoom the map, and change no trade" {
  set_time_limit(20m)
  tab = open_world(phone, is_drawn: false)
  (kaishan, meilun) = (on_tag(tab, :kaishan), on_tag(tab, :meilun))
  put_down(tab, :finger(1), kaishan)
  put_down(tab, :finger(2), meilun)
  slide(tab, :finger(1), kaishan - vec2(0, 40))
  slide(tab, :finger(2), meilun + vec2(0, 40))
  for finger in [1, 2] { let_go(tab, :finger(finger)) }
  expect exports(tab) == first_exports
  expect zoom_of(tab) > 2 and terns_stops(tab).is_empty()
}

const open_sea = vec2(200, 330)

test "a second finger puts back the trade that the first had dragged, and there it stays" {
  set_time_limit(20m)
  tab = open_world(phone, is_drawn: false)
  suvarna = on_tag(tab, :suvarna)
  put_down(tab, :finger(1), suvarna)
  slide(tab, :finger(1), suvarna - vec2(0, 40))
  expect exports(tab)[Int(Port.suvarna)] == 22
  put_down(tab, :finger(2), open_sea)
  expect exports(tab) == first_exports
  let_go(tab, :finger(2))
  slide(tab, :finger(1), suvarna - vec2(0, 80))
  let_go(tab, :finger(1))
  expect exports(tab) == first_exports
}

// Each finger in turn widens the gap, which ends up doubled. The one that's left then moves on.
fn check_pinch(tab: BrowserTab, first: Vec2, second: Vec2, lifted: Int) {
  put_down(tab, :finger(2), second)
  expect exports(tab) == first_exports
  ends = [first - (second - first) / 2, second + (second - first) / 2]
  for finger in [1, 2] { slide(tab, :finger(finger), ends[finger - 1]) }
  let_go(tab, :finger(lifted))
  slide(tab, :finger(3 - lifted), ends[2 - lifted] - vec2(0, 30))
  let_go(tab, :finger(3 - lifted))
  expect exports(tab) == first_exports and zoom_of(tab).is_near(2, 0.05)
  expect terns_stops(tab).is_empty() and tab.count(css(".following, .toast")) == 0
}

test "any two fingers are only a pinch, wherever they land and whatever the first had begun" {
  set_time_limit(20m)
  tab = open_world(phone, is_drawn: false)
  for start in [on_tag(tab, :suvarna), pixel_of(tab, harbor_of(:tamoa).beacon()), open_sea] {
    for is_second_on_tag in [true, false] {
      for (head_start, lifted) in [(0, 1), (0, 2), (20, 1), (20, 2)] {
        first = start - vec2(0, F32(head_start))
        put_down(tab, :finger(1), start)
        slide(tab, :finger(1), first)
        second = if is_second_on_tag { on_tag(tab, :kaishan) } else { vec2(200, 200) }
        check_pinch(tab, first, second, lifted)
        start_again(tab)
      }
    }
  }
}

test "that's so beside the logbook too, and one finger can drag a tag again afterward" {
  set_time_limit(20m)
  tab = open_world(Device { ..desktop, has_touch: true }, is_drawn: false)
  tab.press("l")
  wait(200ms)
  put_down(tab, :finger(1), on_tag(tab, :tamoa))
  check_pinch(tab, on_tag(tab, :tamoa), pixel_of(tab, vec2(0, -20)), 2)

  tamoa = on_tag(tab, :tamoa)
  put_down(tab, :finger(1), tamoa)
  slide(tab, :finger(1), tamoa - vec2(0, 4))
  let_go(tab, :finger(1))
  expect exports(tab)[Int(Port.tamoa)] == 5
}

test "two fingers that rest and lift aren't a tap, though one was on a tag" {
  set_time_limit(20m)
  tab = open_world(phone, is_drawn: false)
  on_box = pixel_of(tab, harbor_of(:tamoa).yard() - vec2(0, 0.7))
  put_down(tab, :finger(1), on_box)
  put_down(tab, :finger(2), on_tag(tab, :suvarna))
  for finger in [2, 1] { let_go(tab, :finger(finger)) }
  expect tab.count(css(".following")) == 0

  drag(tab, :finger(1), [on_box, on_box])
  expect tab.count(css(".following")) == 1
}

test "a finger whose tag is canceled or lost with the GPU doesn't make the next one a pinch" {
  set_time_limit(20m)
  tab = open_world(phone, is_drawn: false)
  suvarna = on_tag(tab, :suvarna)
  put_down(tab, :finger(1), suvarna)
  tab.cancel_touch()
  put_down(tab, :finger(2), suvarna)
  slide(tab, :finger(2), suvarna - vec2(0, 8))
  tab.lose_gpu(missing_for: 1s)
  wait(2300ms)
  slide(tab, :finger(2), vec2(200, 700))
  let_go(tab, :finger(2))

  put_down(tab, :finger(3), suvarna)
  slide(tab, :finger(3), suvarna - vec2(0, 8))
  expect exports(tab)[Int(Port.suvarna)] == 16
}

test "a click on a tag doesn't end a line that the keyboard is drawing" {
  set_time_limit(20m)
  tab = open_world(is_drawn: false)
  for port in [Port.tamoa, :solano, :solano] {
    tab.click("{port.title}'s exports")
    tab.press("enter")
  }

  expect terns_stops(tab) == ["Tamoa", "Solano"] and tab.count(css(".following")) == 0
}
