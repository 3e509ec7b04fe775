import test_tabs { BrowserTab, css, open_tab, wait }
import ./helpers {
  Device, boxes_under_tags, brightness, check_card_is_clear, check_tags_are_clear, color_of,
  colors_along, colors_down, desktop, draw, fast_forward, is_near, numbers, open_world, phone,
  pixel_of, tag_note, touch_screen, twin_of, view_of,
}
import ./map/harbors { harbor_of }
import ./picture/colors
import ./picture/flows { Daub }
import ./picture/hulls { Hull }
import ./rules/ports { Port }
import ./world { World }

with test_tabs

test "a browser with no GPU is told so" {
  tab = open_tab("/")
  expect tab.is_visible("This page needs WebGPU.")
}

test "the globe has blue sea, warm land and polar ice, on a dark table" {
  set_time_limit(20m)
  tab = open_world()
  (sea, land) = (color_of(tab, vec2(-42, 26)), color_of(tab, vec2(-122, -25)))
  expect sea.b > sea.r + 25 and land.r > land.b
  expect color_of(tab, vec2(0, 85)).r > 60 and color_of(tab, vec2(0, 93)).b < 25
}

test "each port has a beacon of its own color" {
  set_time_limit(20m)
  tab = open_world()
  for port in Port.all {
    expect is_near(color_of(tab, harbor_of(port).beacon()), colors.port_hex(port))
  }
}

test "each ship at sea is drawn where it is, in its service's color" {
  set_time_limit(20m)
  tab = open_world()
  at_sea = twin_of(tab).vessels.filter(vessel => vessel.is_at_sea and vessel.place.x.abs() < 45)
  expect at_sea.size >= 3
  for vessel in at_sea {
    hull = Hull(vessel, view_of(tab))
    beam = hull.forward.perpendicular() * 3
    expect colors_along(tab, hull.center - beam, hull.center + beam)
      .any(color => is_near(color, colors.line_hex(vessel.line)))
  }
}

test "a full box is solid in its exporter's color, ashore or afloat, and an empty is hollow" {
  set_time_limit(20m)
  tab = open_world()
  world = twin_of(tab)
  settled = world.stowage.boxes.filter(stowed => stowed.flown(world.hours - 20) == 1)
  on_pier = settled.first_where(stowed => stowed.spot.pile is :pier(_)) else never
  on_deck = settled.first_where(stowed => stowed.box.status is :laden(_, _, _)) else never
  for full in [on_pier, on_deck] {
    expect colors_down(tab, world, full)
      .any(color => is_near(color, colors.port_hex(full.box.origin)))
  }

  empty = settled.first_where(stowed => stowed.box.status == :empty(:orissay)) else never
  shades = colors_down(tab, world, empty).map(brightness)
  expect shades[shades.size / 2] < 70 and shades.any(shade => shade > 170)
}

test "cargo leaves a solid amber wake going west, and empties a hollow blue one going east" {
  set_time_limit(20m)
  tab = open_world()
  world = twin_of(tab)
  fresh = world.wakes.marks.filter(
    mark => 30 < world.hours - mark.to.hour < 60 and mark.to.place.x.abs() < 45
  )

  laden = fresh.max_by(mark => mark.cargo) else never
  middle = color_of(tab, world.view.to_place(Daub(laden, false, world.view, world.hours).to))
  expect laden.to.heading.x < 0 and middle.r > 190 and middle.b < 110

  hollow = fresh.max_by(mark => mark.empties) else never
  ring = Daub(hollow, true, world.view, world.hours)
  outward = colors_along(tab, ring.to, ring.to - vec2(0, ring.radius + 0.5))
  expect hollow.to.heading.x > 0 and outward[0].g < 100
  expect outward.any(color => color.g > 150 and color.b > color.r + 50)
}

test "a week takes 8.4 seconds, or a fifth of that, or for ever" {
  set_time_limit(20m)
  tab = open_tab("/")
  expect tab.texts(css("time")) == ["Year 1, week 16 Mon"] and tab.is_visible("Steady trade")
  wait(11s)
  expect tab.texts(css("time")) == ["Year 1, week 17 Wed"]
  tab.click("Pause")
  wait(11s)
  expect tab.texts(css("time")) == ["Year 1, week 17 Wed"]
  tab.click("Fast forward")
  wait(22s)
  expect tab.texts(css("time")) == ["Year 1, week 30 Wed"]
  expect tab.is_visible("Harvest: the west exports double")
}

test "when the world is paused, a tag counts the boxes that are there" {
  set_time_limit(20m)
  tab = open_world(is_drawn: false)

  // Bellmouth has 64, and eight more are unpacked just before the pause.
  for _ in 0..6 { wait(100ms) }
  tab.click("Pause")
  expect tag_note(tab, :bellmouth) == "72 empty"
}

test "no figure is out of date, at whichever frame the world is paused" {
  set_time_limit(20m)
  tab = open_world(is_drawn: false)
  for _ in 0..16 {
    wait(100ms)
    tab.press("p")
    paused = tab.screen()

    // Turning the planner off and on changes nothing, but has the figures worked out afresh.
    for _ in 0..2 { tab.press("e") }
    expect tab.screen() == paused
    tab.press("p")
  }
}

test "the planner says what it lifts, and without it orders are lost for want of boxes" {
  set_time_limit(20m)
  tab = open_tab("/")
  plan = World().shipping.plan
  expect tab.has_text(css(".lifts"), "{plan.lifts[:bellmouth]} at Bellmouth")
  expect tab.is_visible("Its 9-week plan costs ${plan.dollars.with_commas()}.")

  // The ports have 73 orders in a week.
  [filled, no_box, no_ship] = numbers(tab, css(".orders b")) else never
  expect no_box == 0 and filled + no_ship == 4 * 73 and filled > no_ship
  expect tab.texts(css(".orders strong")) == ["{filled * 100 / 292}%"]

  tab.type("Safety margin", "50")
  expect tab.texts(css(".margin span")) == ["50%"]
  tab.click("Return empties")
  expect tab.has_text(css(".planner"), "The planner is off")
  tab.click("Fast forward")
  wait(15s)
  starved = numbers(tab, css(".orders b"))
  expect starved[1] > 100 and starved.sum() == 4 * 73
}

test "the planner's line tells Monday's plan all week, though every service has been closed" {
  set_time_limit(20m)
  tab = open_tab("/")
  for line in ["Albatross", "Petrel"] { tab.click("Close {line}") }
  fast_forward(tab, hours: 164)
  expect tab.texts(css("time")) == ["Year 1, week 16 Sun"]
  expect tab.is_visible("This week it lifts 21 at Solano, 14 at Bellmouth.")
  expect tab.is_visible("Its 9-week plan costs $123,088.")
  fast_forward(tab, hours: 4)
  expect tab.is_visible("It lifts no empties this week.")
  expect tab.is_visible("Its 9-week plan costs $0.")
}

test "once no port has exported for four weeks, the share of orders filled is a dash" {
  set_time_limit(20m)
  tab = open_world(is_drawn: false, at_once: true)
  for port in Port.all {
    tab.focus("{port.title}'s exports")
    for _ in 0..21 { tab.press("down") }
  }

  expect numbers(tab, css(".lever")) == List.filled(9, 0)
  fast_forward(tab, weeks: 4)
  expect tab.texts(css("time")) == ["Year 1, week 20 Mon"]
  expect tab.texts(css(".orders strong, .orders b")) == ["68%", "50", "0", "23"]
  fast_forward(tab, weeks: 1)
  expect tab.texts(css(".orders strong, .orders b")) == ["–", "0", "0", "0"]
}

test "with a margin of 50%, a year fills 2,657 orders and loses 36, for $1,057,708" {
  set_time_limit(20m)
  tab = open_tab("/")
  tab.type("Safety margin", "50")
  fast_forward(tab, weeks: 52)
  tab.press("l")
  for button in ["52 weeks", "Ports"] { tab.click(button) }
  expect [2, 3].map(column => numbers(tab, css(".port-orders td:nth-child({column})")).sum())
    == [2657, 36]
  tab.click("Money")
  expect tab.texts(css(".money dd"))[2] == "$1,057,708"
}

test "left alone, the news follows the seasons into a second year, and the chart keeps 52 weeks" {
  set_time_limit(20m)
  tab = open_tab("/")
  for (weeks, date, news) in [
    (25, "Year 1, week 41 Mon", "Midwinter rush: the east exports a third more"),
    (8, "Year 1, week 49 Mon", "Steady trade"),
    (6, "Year 2, week 3 Mon", "Lantern holiday: the east exports half"),
  ] {
    fast_forward(tab, weeks: weeks)
    expect tab.texts(css("time")) == [date] and tab.is_visible(news)
  }

  expect tab.is_visible("Its 9-week plan costs $19,776.") and tab.is_visible("last 52 weeks")
}

test "the chart accounts for every box, as they drain to the west" {
  set_time_limit(20m)
  tab = open_tab("/")
  shipping = World().shipping
  [full, east, at_sea, west] = numbers(tab, css(".history b")) else never
  expect full + east + at_sea + west == 720
  expect at_sea == shipping.ledger.containers.count(box => box.status is :returning(_)) > 0
  today = shipping.censuses.last() else never
  expect tab.attribute(css("polygon.at-sea"), "points")
      ?.ends_with(" 1000,{today.full + today.east}")
    == true

  tab.click("Return empties")
  tab.click("Fast forward")
  wait(15s)
  later = numbers(tab, css(".history b"))
  expect later.sum() == 720 and later[2] == 0 and later[3] > west + 150
}

// The empties on the west's tags, and on the others. It's none if a tag shows a shortage instead.
fn empties_on_tags(tab: BrowserTab) -> (Int, Int)? {
  empties = tab.texts(css(".tag small")).filter_map(note => note.strip_suffix(" empty")?.to_int())
  if empties.size < 9 { return none }
  (empties[..4].sum(), empties[4..].sum())
}

test "paused on Thursday of week 16, the figures beside the chart agree with the tags" {
  set_time_limit(20m)
  tab = open_world(is_drawn: false)
  wait(4200ms)
  tab.click("Pause")
  expect tab.texts(css("time")) == ["Year 1, week 16 Thu"]
  [full, east, at_sea, west] = numbers(tab, css(".history b")) else never
  expect empties_on_tags(tab) == (west, east) and full + east + at_sea + west == 720
}

test "the figures beside the chart agree with the tags at every frame, speed and pause" {
  set_time_limit(20m)
  tab = open_world(is_drawn: false)
  var compared = 0
  for frame in 0..60 {
    if frame % 5 == 0 {
      tab.click(["Play", "Pause", "Fast forward", "Pause"][frame / 5 % 4])
    }

    wait(100ms)
    on_tags = empties_on_tags(tab) else continue
    [full, east, at_sea, west] = numbers(tab, css(".history b")) else never
    expect on_tags == (west, east) and full + east + at_sea + west == 720
    compared += 1
  }

  expect compared > 40
}

test "the keys work the clock and the planner, and open the help" {
  set_time_limit(20m)
  tab = open_tab("/")
  tab.press("p")
  expect tab.attribute("Pause", "aria-pressed") == "true"
  tab.press("f")
  expect tab.attribute("Fast forward", "aria-pressed") == "true"
  tab.press("f")
  expect tab.attribute("Play", "aria-pressed") == "true"
  tab.press("e")
  expect not tab.is_checked("Return empties")
  tab.press("?")
  expect tab.has_text(css("dialog"), "Each costs $150 to lift and $24 a day aboard.")
  expect tab.has_text(css("dialog"), "that far ahead, but at least 9 weeks and at most 16.")
  expect tab.has_text(css("dialog"), "The logbook tells what happened")
  expect tab.has_text(css("dialog"), "A service's row shows its size of ship, 12 or 24 slots.")
  expect tab.has_text(css(".shortcuts"), "Open or close the logbook")
  tab.click("Back to sea")
  expect tab.count(css("dialog")) == 0
}

test "a service's track is dashed in its color, and a port has a pier, with its tag beneath" {
  set_time_limit(20m)
  tab = open_world()
  world = twin_of(tab)
  (view, track) = (world.view, world.courses[:petrel].lanes[1])
  dashes = colors_along(tab, view.to_sheet(track.at(0.5)), view.to_sheet(track.at(0.56)))
  expect dashes.any(color => color.r > 110 and color.r > color.g + 30 and color.b > 70)
  expect dashes.any(color => color.r < 80)

  yard = harbor_of(:tamoa).yard()
  expect is_near(color_of(tab, yard + vec2(0, 0.55)), 0x70777e)
  (tag, foot) = (tab.bounding_box("Tamoa's exports"), pixel_of(tab, yard))
  expect (tag.x + tag.width / 2).is_near(foot.x, 1) and 0 < tag.y - foot.y < 10
}

test "two messages leave the followed box's card clear, on a wide screen and on a phone" {
  set_time_limit(20m)
  tab = open_world(each(Device { ..desktop, has_touch: true }, phone), is_drawn: false)
  tab.press_in("Tamoa's exports", "b")
  draw(tab, [:kaishan])
  check_card_is_clear(tab, 2)
  tab.tap("Stop following")
  expect tab.count(css(".following")) == 0 and tab.count(css(".toast")) == 2
}

test "any number of messages keep clear of the card, and inside a window of any shape" {
  set_time_limit(20m)
  tab = open_world(touch_screen, is_drawn: false)
  tab.press_in("Meilun's exports", "b")
  for _ in 0..12 { tab.click("Add a ship to Petrel") }

  // With every ship busy, each try at a service leaves a hint and a warning. Only three hints stay.
  for tries in 1..=12 {
    draw(tab, [:tamoa, :solano])
    if tries is not 1 | 3 | 12 { continue }
    for width in [320, 390, 568, 700, 701, 800, 1440] {
      for height in [320, 390, 800, 1200] {
        tab.resize(width, height)
        check_card_is_clear(tab, tries + min(tries, 3))
        list = tab.bounding_box(css(".toasts"))
        expect list.x >= 0 and list.x + list.width <= F64(width) and list.width >= 140
        expect list.y >= 0 and list.y + list.height <= F64(height) and list.height >= 80
      }
    }
  }
}

test "Tab reaches everything that has a tooltip, and the map" {
  set_time_limit(20m)
  tab = open_tab("/")
  var tips = Set<Text>(), has_reached_map = false
  for _ in 0..20 {
    tab.press("tab")
    if tab.is_focused(css("canvas")) { has_reached_map = true }
    if tab.count(css("[data-tip]:focus-within")) == 1 {
      tips.add(tab.attribute(css("[data-tip]:focus-within"), "data-tip") else never)
    }
  }

  expect tips.size == tab.count(css("[data-tip]")) and has_reached_map
}

test "on a phone, every tag is wholly on the screen and clear of the others, served or not" {
  set_time_limit(20m)
  tab = open_world(phone, is_drawn: false)
  check_tags_are_clear(tab)
  for line in ["Albatross", "Petrel"] {
    tab.tap("Close {line}")
    wait(1s)
  }

  expect tab.count(css(".tag em")) == 9
  check_tags_are_clear(tab)
}

test "on a phone, no tag hides a box of any heap as the page opens" {
  set_time_limit(20m)
  tab = open_world(phone, is_drawn: false)
  world = twin_of(tab)
  expect Port.all.map(port => boxes_under_tags(tab, world, port)) == List.filled(9, 0)

  // The tags that have moved to the window's edges still have room for their captions.
  for port in [Port.lastlight, :orissay] {
    tab.hover("{port.title}'s exports")
    caption = tab.bounding_box(css(".tag:hover .caption"))
    expect caption.x >= 0 and caption.x + caption.width <= 390
  }
}

test "the README's example runs as shown" {
  set_time_limit(20m)
  tab = open_world(is_drawn: false, at_once: true)
  wait(2s)
  tab.press("p")
  expect tab.texts(css("time")) == ["Year 1, week 16 Tue"]
  for button in ["Logbook", "4 weeks"] { tab.click(button) }
  expect tab.texts(css(".headline dd"))[..3] == ["50.0", "0.0", "23.0"]
  tab.press("l")

  tab.click("Tamoa's exports")
  tab.press("enter")
  tab.click("Solano's exports")
  for _ in 0..2 { tab.press("enter") }
  expect tab.is_visible("The Tern line opens with 2 ships.")

  fast_forward(tab, weeks: 5)
  for key in ["p", "l"] { tab.press(key) }
  expect tab.texts(css("time")) == ["Year 1, week 21 Tue"]
  expect tab.is_visible("Year 1, weeks 17 to 20")
  expect tab.texts(css(".headline dd"))[..3] == ["59.5", "0.0", "13.5"]
  tab.click("Ports")
  expect tab.texts(css(".port-orders tbody tr"))[Int(Port.tamoa)] == "Tamoa 16 0 0 0"
}
