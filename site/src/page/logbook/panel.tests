import test_tabs { BrowserTab, css, open_tab, wait }
import ../../helpers {
  Device, check_tags_are_clear, color_of, desktop, drag, drag_tag, draw, fast_forward, is_near,
  numbers, open_world, pass_time, phone, pixels_of,
}
import ../../map/harbors { harbor_of }
import ../../rules/fleet { Line }
import ../../rules/ports { Port }
import ../../world { World }

with test_tabs

test "the button or L opens and closes the logbook, and the focus follows" {
  set_time_limit(20m)
  tab = open_tab("/")
  expect tab.count(css(".logbook")) == 0
  tab.click("Logbook")
  expect tab.is_focused(css(".logbook")) and tab.attribute("Logbook", "aria-expanded") == "true"
  tab.click("Logbook")
  expect tab.count(css(".logbook")) == 0
  for key in ["l", "escape"] {
    tab.press("l")
    expect tab.count(css(".logbook")) == 1
    tab.press(key)
    expect tab.count(css(".logbook")) == 0 and tab.is_focused("Logbook")
  }
}

test "the headline covers 13 weeks at first, or as many as there have been, and says which" {
  set_time_limit(20m)
  tab = open_tab("/")
  tab.press("l")
  expect tab.texts(css(".period")) == ["Year 1, weeks 3 to 15"]
  expect tab.attribute("13 weeks", "aria-pressed") == "true"
  tab.click("52 weeks")
  expect tab.texts(css(".period > *")) == ["Year 1, weeks 1 to 15", "Only 15 weeks have finished."]
  tab.click("4 weeks")
  expect tab.texts(css(".period")) == ["Year 1, weeks 12 to 15"]
  expect tab.texts(css(".headline dd")) == ["50.0", "0.0", "23.0", "$11,086", "$222"]
}

test "the world goes on while the logbook is open, and it moves on as each week ends" {
  set_time_limit(20m)
  tab = open_tab("/")
  tab.press("l")
  wait(8300ms)
  expect tab.texts(css("time")) == ["Year 1, week 16 Sun"]
    and tab.is_visible("Year 1, weeks 3 to 15")
  wait(200ms)
  expect tab.texts(css("time")) == ["Year 1, week 17 Mon"]
    and tab.is_visible("Year 1, weeks 4 to 16")
  fast_forward(tab, weeks: 2)
  expect tab.is_visible("Year 1, weeks 6 to 18")
}

fn compared(tab: BrowserTab) -> List<Text> { tab.texts(css(".comparison tbody tr")) }

test "a kept headline stays beside the current one, while two more ships sail for a year" {
  set_time_limit(20m)
  tab = open_tab("/")
  fast_forward(tab, weeks: 52)
  tab.press("l")
  tab.click("52 weeks")
  expect tab.texts(css(".headline dd")) == ["50.2", "1.6", "24.0", "$18,518", "$369"]
  tab.click("Keep for comparison")
  for _ in 0..2 { tab.click("Add a ship to Albatross") }
  fast_forward(tab, weeks: 52)
  expect tab.is_visible("Kept: Year 1, week 16 to year 2, week 15")
  expect tab.is_visible("Year 2, week 16 to year 3, week 15")
  expect compared(tab) == [
    "Filled a week 50.2 51.2 +1.0",
    "Lost a week 1.6 0.5 −1.1",
    "Refused a week 24.0 24.1 +0.1",
    "Cost a week $18,518 $19,144 +$626",
    "Cost an order $369 $374 +$5",
  ]
}

test "a kept headline outlasts a new period and closing, until it's replaced, cleared or reloaded" {
  set_time_limit(20m)
  tab = open_tab("/")
  tab.press("l")
  tab.click("Keep for comparison")
  tab.click("4 weeks")
  for _ in 0..2 { tab.press("l") }
  expect compared(tab)[4] == "Cost an order $79 $222 +$143"
  tab.click("Keep for comparison")
  expect compared(tab)[4] == "Cost an order $222 $222 $0"
  tab.click("Clear")
  expect compared(tab).is_empty() and tab.is_focused("Keep for comparison")

  tab.click("Keep for comparison")
  tab.reload()
  tab.press("l")
  expect compared(tab).is_empty() and tab.count(css(".headline dd")) == 5
}

fn row_of(ends: Str) -> Text { css(".loop tbody tr", showing: ends) }

fn bar_of(tab: BrowserTab, row: Int) -> List<Text> {
  [1, 2, 3].map(part => {
    bar = ".note + .loop tbody tr:nth-child({row}) .slots i:nth-child({part})"
    tab.attribute(css(bar), "style") else never
  })
}

test "each leg has a row, in the order of its loop, with its five figures and a bar" {
  set_time_limit(20m)
  tab = open_tab("/")
  tab.press("l")
  tab.click("4 weeks")
  expect tab.texts(css(".loop h3")) == ["Albatross", "Petrel"]
  expect tab.texts(css(".ends")) == [
    "Meilun → Kaishan", "Kaishan → Norhaven", "Norhaven → Bellmouth", "Bellmouth → Meilun",
    "Suvarna → Meilun", "Meilun → Bellmouth", "Bellmouth → Solano", "Solano → Suvarna",
  ]

  expect tab.texts(row_of("Kaishan → Norhaven")) == ["Kaishan → Norhaven 5 120 0 0 5"]
  expect tab.texts(row_of("Bellmouth → Meilun")) == ["Bellmouth → Meilun 5 11 88 21 2"]
  expect bar_of(tab, 4) == ["flex-grow: 11;", "flex-grow: 88;", "flex-grow: 21;"]
  expect not tab.is_visible("Nothing sailed in these weeks.")
}

test "once every service has been closed for long enough, nothing has sailed or been spent" {
  set_time_limit(20m)
  tab = open_tab("/")
  tab.press("l")
  for line in ["Albatross", "Petrel"] { tab.click("Close {line}") }
  expect tab.texts(css(".loop h3")) == ["Albatross closed", "Petrel closed"]
  fast_forward(tab, weeks: 8)
  tab.click("4 weeks")
  expect tab.count(css(".loop")) == 0 and tab.is_visible("Nothing sailed in these weeks.")
  tab.click("Keep for comparison")
  expect compared(tab)[3..] == ["Cost a week $0 $0 $0", "Cost an order – – –"]
}

// The legs that are white for most of their length. The rest may be under ships.
fn lit_legs(tab: BrowserTab, world: World) -> List<(Line, Int)> {
  pass_time(tab, 0ms)
  tab.set_gpu_drawing(false)
  var lit = List<(Line, Int)>()
  for line, course in world.courses {
    for leg, lane in course.lanes {
      if lane.points.count(point => is_near(color_of(tab, point), 0xffffff))
          > lane.points.size / 2 {
        lit.push((line, leg))
      }
    }
  }

  lit
}

test "focusing a running service's row, or pointing at it, lights that leg and no other" {
  set_time_limit(20m)
  (tab, world) = (open_world(desktop), World())
  tab.set_gpu_drawing(false)
  tab.press("l")
  tab.focus(row_of("Kaishan → Norhaven"))
  expect lit_legs(tab, world) == [(:albatross, 1)]
  tab.hover(row_of("Solano → Suvarna"))
  expect lit_legs(tab, world) == [(:petrel, 3)]
  tab.press("tab")
  expect lit_legs(tab, world) == [(:albatross, 2)]

  for _ in 0..2 { tab.press("l") }
  tab.click("Close Petrel")
  tab.hover(row_of("Solano → Suvarna"))
  expect lit_legs(tab, world).is_empty()
}

test "a closed service is listed while the period has a sailing of it, apart from its namesake" {
  set_time_limit(20m)
  tab = open_world(is_drawn: false, at_once: true)
  tab.click("Close Petrel")
  fast_forward(tab, weeks: 4)
  tab.press("l")
  tab.click("4 weeks")
  expect tab.texts(css(".loop h3")) == ["Albatross"]
  tab.click("13 weeks")
  draw(tab, [:tamoa, :solano])
  fast_forward(tab, weeks: 1)
  expect tab.texts(css(".loop h3")) == ["Albatross", "Petrel closed", "Petrel"]
  expect tab.count(css(".loop:not(.running) .ends")) == 4
  expect tab.texts(css(".loop:last-child .ends")) == ["Tamoa → Solano", "Solano → Tamoa"]
}

fn port_row(tab: BrowserTab, table: Str, port: Port) -> Text {
  tab.texts(css("{table} tbody tr"))[Int(port)]
}

test "a year alone shows Kaishan's orders, its balance, where its boxes came from and the cost" {
  set_time_limit(20m)
  tab = open_tab("/")
  fast_forward(tab, weeks: 52)
  tab.press("l")
  tab.click("52 weeks")
  tab.click("Ports")
  expect tab.texts(css(".port-orders th"))
    == ["Port", "Filled", "Lost with no box", "Refused with no route", "Refused for a backlog"]
  expect port_row(tab, ".port-orders", :kaishan) == "Kaishan 730 85 142 0"
  expect port_row(tab, ".balances", :kaishan) == "Kaishan 24 145 0 574 730 0 13"

  tab.press("right")
  expect tab.texts(css(".sources th"))[1..] == Port.all.map(port => "{port.title}")
  expect port_row(tab, ".sources", :kaishan) == "Kaishan 371 194 0 0 0 165 0 0 0"

  tab.press("right")
  expect tab.texts(css(".money dl div")) == [
    "1,767 lifts at $150 $265,050",
    "697,878 hours aboard at $1 $697,878",
    "Total $962,928",
    "Orders filled 2,609",
    "For each filled order $369",
  ]
}

test "canceled cargo is in a port's balance, and with no order filled the cost of one is a dash" {
  set_time_limit(20m)
  tab = open_tab("/")
  tab.click("Close Petrel")
  fast_forward(tab, weeks: 4)
  tab.press("l")
  tab.click("4 weeks")
  tab.click("Ports")
  expect tab.texts(css(".balances th"))[1..]
    == ["Start", "+ Unpacked", "+ Canceled", "+ Landed", "− Filled", "− Lifted", "= End"]
  expect port_row(tab, ".balances", :suvarna) == "Suvarna 11 3 20 13 11 0 36"

  tab.click("Close Albatross")
  fast_forward(tab, weeks: 8)
  tab.click("Money")
  expect tab.texts(css(".money dd")) == ["$0", "$0", "$0", "0", "–"]
}

test "the more boxes that a cell counts, the brighter it's shaded" {
  set_time_limit(20m)
  tab = open_tab("/")
  tab.press("l")
  tab.click("Where the empties went")
  var counts = List<F64>(), depths = List<F64>()
  for (row, column) in [(4, 1), (1, 1), (8, 8), (7, 7)] {
    cell = css(".sources tbody tr:nth-child({row}) td:nth-child({column + 1}) .shaded")
    counts.push(F64(numbers(tab, cell)[0]))
    color = tab.attribute(cell, "style") else never
    depths.push(color.cut_last(' ').1?.strip_suffix(");")?.to_float() else never)
  }

  expect depths[0] == 0
  for cell in 1..4 {
    expect counts[cell - 1] < counts[cell] and depths[cell - 1] < depths[cell]
  }
}

test "the two kinds of refusal add up to the orders that had no ship" {
  set_time_limit(20m)
  tab = open_world(is_drawn: false, at_once: true)
  for port in Port.all { drag_tag(tab, port, 40 - port.exports) }

  fast_forward(tab, weeks: 13)
  tab.press("l")
  tab.click("Ports")
  expect port_row(tab, ".port-orders", :norhaven) == "Norhaven 283 0 192 8"
  tab.click("4 weeks")
  [no_route, backlog] =
    [4, 5].map(column => numbers(tab, css(".port-orders td:nth-child({column})")).sum()) else never
  expect backlog > 0 and no_route + backlog == numbers(tab, css(".orders b"))[2]
}

test "at 1440 by 900, all nine tags can be seen and dragged beside the logbook" {
  set_time_limit(20m)
  tab = open_world(desktop, is_drawn: false)
  tab.press("l")
  wait(200ms)
  (book, map) = (tab.bounding_box(css(".logbook")), tab.bounding_box(css(".map")))
  expect book.x + book.width <= map.x and map.x + map.width <= 1440
  check_tags_are_clear(tab)
  for port in Port.all { drag_tag(tab, port, 2) }
  expect numbers(tab, css(".lever")) == Port.all.map(port => port.exports + 2)

  // The map has moved over, and still knows what's under the pointer.
  drag(tab, :mouse, pixels_of(tab, [harbor_of(:tamoa).beacon(), harbor_of(:solano).beacon()]))
  expect tab.texts(css(".loop:last-child .ends")) == ["Tamoa → Solano", "Solano → Tamoa"]
}

test "on a phone, a finger reaches the last figure of each part, and nothing scrolls sideways" {
  set_time_limit(20m)
  tab = open_world(Device { ..phone, has_gpu: false }, at_once: true)
  tab.tap("Logbook")
  for button in ["Pause", "52 weeks", "Keep for comparison"] { tab.tap(button) }
  last_cell = "tbody tr:last-child td:last-child"
  for (part, last) in [
    ("Legs", ".loop:last-child {last_cell}"),
    ("Ports", ".balances {last_cell}"),
    ("Where the empties went", ".sources {last_cell}"),
    ("Money", ".money .total:last-child dd"),
  ] {
    tab.tap(part)
    tab.finger_down(css(".pages"), 200.0, 560.0)
    for y in [500.0, 300.0, 1.0] { tab.finger_move(css(".pages"), 200.0, y) }
    tab.finger_up()
    figure = tab.bounding_box(css(last))
    expect figure.x + figure.width <= 390 and figure.y + figure.height <= 800
    for box in ["html", ".logbook", ".pages"] { expect not tab.overflows_horizontally(css(box)) }
  }

  tab.tap("Close the logbook")
  expect tab.is_visible("Export orders") and tab.count(css(".logbook")) == 0
}

test "using the logbook changes nothing in the trade" {
  set_time_limit(20m)
  (read, unread) = (open_tab("/"), open_tab("/"))
  for tab in [read, unread] { tab.click("Fast forward") }
  read.press("l")
  for button in ["4 weeks", "Keep for comparison", "Ports", "52 weeks", "Money", "Clear"] {
    read.click(button)
    wait(2s)
  }

  read.press("l")
  expect read.texts(css("time")) == ["Year 1, week 23 Tue"] and read.screen() == unread.screen()
}
