import shading { Vec2, vec2 }
import test_tabs { BoundingBox, BrowserTab, css, wait }
import ../helpers { numbers, open_world, view_of, zoom_of }
import ../map/globe { View }
import ../map/harbors { harbor_of }
import ../rules/ports { Port }

with test_tabs

fn open_sized(width: Int, height: Int, has_touch: Bool) -> BrowserTab {
  tab = open_world(has_touch: has_touch)
  tab.set_gpu_drawing(false)
  tab.resize(width, height)
  wait(200ms)
  tab
}

fn open_phone() -> BrowserTab { open_sized(390, 800, true) }

fn exports(tab: BrowserTab) -> List<Int> { numbers(tab, css(".lever")) }

const first_exports = Port.all.map(port => Int(port.exports))

// The ports of the third service, which is the first to be drawn.
fn terns_stops(tab: BrowserTab) -> List<Text> {
  tern = css(".services li:nth-child(3) .stops")
  if tab.count(tern) == 0 { return [] }
  tip = tab.attribute(tern, "data-tip") else never
  tip.cut(':').0.split_text(" → ").map(name => "{name}")
}

test "on a phone, a drag from Tamoa that ends on a port's tag opens a service to that port" {
  set_time_limit(20m)
  (x, y, name) = each((77.0, 217.0, "Norhaven"), (91.0, 270.0, "Bellmouth"))
  tab = open_phone()
  tab.finger_down(css("canvas"), 178.0, 289.0)
  tab.finger_move(css("canvas"), x, y)
  tab.finger_up()
  expect terns_stops(tab).last() == name and exports(tab) == first_exports
}

// The map is at the window's top left corner, so these are its pixels too.
fn on_tag(tab: BrowserTab, port: Port, across: F64 = 0.5, down: F64 = 0.5) -> Vec2 {
  tag = tab.bounding_box("{port.title}'s exports")
  vec2(F32(tag.x + tag.width * across), F32(tag.y + tag.height * down))
}

fn covers(box: BoundingBox, pixel: Vec2) -> Bool {
  box.x <= pixel.x <= box.x + box.width and box.y <= pixel.y <= box.y + box.height
}

fn drag(tab: BrowserTab, from: Vec2, to: Vec2, has_touch: Bool) {
  if has_touch {
    tab.finger_down(css("canvas"), from.x, from.y)
    tab.finger_move(css("canvas"), to.x, to.y)
    tab.finger_up()
  } else {
    tab.point_at(css("canvas"), from.x, from.y)
    tab.pointer_down()
    tab.point_at(css("canvas"), to.x, to.y)
    tab.pointer_up()
  }
}

// Expects a new service between these two ends, and then frees its name and its ships.
fn check_tern_and_close(tab: BrowserTab, first: Port, last: Port) {
  stops = terns_stops(tab)
  expect (stops.first() else "none", stops.last() else "none") == (first.title, last.title)
  tab.click("Dismiss")
  tab.press_in("Close Tern", "enter")
  tab.press_in("Fast forward", "enter")
  while not terns_stops(tab).is_empty() { wait(1s) }
  tab.press_in("Pause", "enter")
}

test "on a phone, a drag from any port to any other's tag ends there, and changes no trade" {
  set_time_limit(20m)
  tab = open_phone()
  tab.set_frame_rate(4)
  view = view_of(tab)
  for first in Port.all {
    beacon = view.to_pixel(view.to_sheet(harbor_of(first).beacon()))
    for last in Port.all.filter(port => port != first) {
      drag(tab, beacon, on_tag(tab, last), true)
      check_tern_and_close(tab, first, last)
    }
  }

  expect exports(tab) == first_exports
}

test "so does one to a tag's far corners, at other sizes and zooms, by finger or by mouse" {
  set_time_limit(20m)
  (width, height, notches, has_touch) =
    each((320, 568, 0, true), (800, 390, 2, true), (600, 800, 1, false))
  tab = open_sized(width, height, has_touch)
  tab.set_frame_rate(4)
  for _ in 0..notches { tab.scroll_by(css("canvas"), 0.0, -200.0) }
  view = View { ..view_of(tab), zoom: zoom_of(tab) }
  var tried = 0
  for last in Port.all {
    first: Port = if last == :tamoa { :meilun } else { :tamoa }
    for across in [0.1, 0.9] {
      corner = on_tag(tab, last, across, 0.85)
      is_in_view = covers(tab.bounding_box(css(".map")), corner)
        and tab.bounding_boxes(css(".tag, .corner button")).count(box => covers(box, corner)) == 1
      if not is_in_view { continue }
      drag(tab, view.to_pixel(view.to_sheet(harbor_of(first).beacon())), corner, has_touch)
      check_tern_and_close(tab, first, last)
      tried += 1
    }
  }

  expect tried >= 6 and exports(tab) == first_exports
}
