import test_tabs { BrowserTab, css, open_tab, wait }
import ../helpers { Device, desktop, draw, fast_forward, open_world, phone, touch_screen }
import ../rules/fleet { Line }
import ../rules/ports { Port }

with test_tabs

// This is what a screen reader is told.
fn control(line: Line, slots: Int) -> Text {
  "{line.title}'s ships: {slots} slots. Switch to {36 - slots}"
}

fn sizes(tab: BrowserTab) -> List<Text> { tab.texts(css(".services .size")) }

fn weekly_slots(tab: BrowserTab) -> List<Text> {
  List.filled_by(tab.count(css(".stops")), row => {
    tip = tab.attribute(css(".services li:nth-child({row + 1}) .stops"), "data-tip") else never
    "{(tip.cut_last(',').1 else never).trim()}"
  })
}

test "a row shows its size of ship, and a switch changes that row at once, and no other" {
  set_time_limit(20m)
  tab = open_world(is_drawn: false, at_once: true)
  expect sizes(tab) == ["24 slots", "24 slots"]
  draw(tab, [:tamoa, :solano])
  expect sizes(tab) == ["24 slots", "24 slots", "12 slots"]
  expect weekly_slots(tab) == ["28 slots a week", "29 slots a week", "16 slots a week"]

  tab.click(control(:tern, 12))
  expect sizes(tab) == ["24 slots", "24 slots", "24 slots"]
  expect weekly_slots(tab) == ["28 slots a week", "29 slots a week", "33 slots a week"]
  expect tab.texts(css(".ships")) == ["6 ships", "6 ships", "2 ships"]
}

test "two quick presses switch a size and switch it back" {
  set_time_limit(20m)
  tab = open_world(touch_screen, is_drawn: false)
  for slots in [24, 12] { tab.tap(control(:petrel, slots)) }
  tab.double_click(control(:albatross, 24))
  expect sizes(tab) == ["24 slots", "24 slots"]
}

test "Enter and the space bar switch a size, and the focus stays on the control" {
  set_time_limit(20m)
  tab = open_world(is_drawn: false, at_once: true)
  draw(tab, [:norhaven, :kaishan])
  expect tab.texts(css(".ships"))[2] == "4 ships" and weekly_slots(tab)[2] == "27 slots a week"
  tab.focus(css(".services li:last-child .stops"))
  tab.press("tab")
  tab.press("enter")
  expect tab.is_focused(control(:tern, 12)) and weekly_slots(tab)[2] == "13 slots a week"
  tab.press("space")
  expect tab.is_focused(control(:tern, 24)) and weekly_slots(tab)[2] == "27 slots a week"
}

fn plan_length(tab: BrowserTab) -> Text { tab.texts(css(".planner small"))[0].cut_text(" costs").0 }

test "the planner's line gives the weeks of Monday's plan, as a long loop opens and closes" {
  set_time_limit(20m)
  tab = open_world(is_drawn: false, at_once: true)
  draw(tab, [:orissay, :norhaven])
  expect tab.screen().contains("Orissay → Norhaven: 52 days round")
  fast_forward(tab, hours: 160)
  expect tab.texts(css("time")) == ["Year 1, week 16 Sun"] and plan_length(tab) == "Its 9-week plan"
  fast_forward(tab, hours: 12)
  expect plan_length(tab) == "Its 10-week plan"

  tab.click("Close Tern")
  fast_forward(tab, hours: 160)
  expect tab.texts(css("time")) == ["Year 1, week 17 Sun"]
    and plan_length(tab) == "Its 10-week plan"
  fast_forward(tab, hours: 12)
  expect plan_length(tab) == "Its 9-week plan"
}

fn terns_legs(tab: BrowserTab) -> List<Text> { tab.texts(css(".loop:last-child tbody tr")) }

test "an added ship has the chosen size, a closing service can't switch, and a new one starts afresh" {
  set_time_limit(20m)
  tab = open_world(is_drawn: false, at_once: true)
  draw(tab, [:tamoa, :solano])
  tab.click(control(:tern, 12))
  tab.click("Add a ship to Tern")
  fast_forward(tab, weeks: 4)
  tab.press("l")
  tab.click("4 weeks")
  expect terns_legs(tab)[0] == "Tamoa → Solano 9 11 0 205 0"

  tab.click("Close Tern")
  expect tab.is_disabled(control(:tern, 24)) and not tab.is_disabled(control(:petrel, 24))
  fast_forward(tab, weeks: 1)
  expect tab.texts(css(".services b")) == ["Albatross", "Petrel"]
  draw(tab, [:tamoa, :solano])
  expect tab.is_visible(control(:tern, 12)) and weekly_slots(tab)[2] == "16 slots a week"
}

// One of them has 12 stops.
fn open_six(device: Device) -> BrowserTab {
  tab = open_world(device, is_drawn: false)
  tab.click("Pause")
  draw(tab, [:tamoa, :solano])
  draw(tab, [:orissay, :lastlight])
  draw(tab, [:meilun, :suvarna])
  draw(tab, Port.all + Port.all[1..3])
  tab
}

// Scrolls down a little at a time, by finger or by wheel, until all of the target is in view.
fn reach(tab: BrowserTab, target: Str, has_touch: Bool) {
  list = css(if has_touch { ".dock" } else { ".services ul" })
  for _ in 0..40 {
    (box, frame) = (tab.bounding_box(target), tab.bounding_box(list))
    expect frame.x <= box.x and box.x + box.width <= frame.x + frame.width
    if frame.y <= box.y and box.y + box.height <= frame.y + frame.height { return }
    if has_touch {
      tab.finger_down(list, 8.0, 200.0)
      for y in [170.0, 120.0] { tab.finger_move(list, 8.0, y) }
      tab.finger_up()
    } else {
      tab.scroll_by(list, 0.0, 20.0)
    }

    wait(600ms)
  }

  panic("it can't be scrolled into view")
}

test "with six services, each control can be reached and used, and nothing scrolls sideways" {
  set_time_limit(20m)
  device = each(desktop, Device {}, phone)
  tab = open_six(device)
  before = [24, 24, 12, 12, 12, 24]
  for row, line in Line.all {
    target = control(line, before[row])
    reach(tab, target, device.has_touch)
    if device.has_touch { tab.tap(target) } else { tab.click(target) }
  }

  expect sizes(tab) == before.map(slots => "{36 - slots} slots")
  for box in ["html", ".dock", ".services ul"] { expect not tab.overflows_horizontally(css(box)) }
}

test "ships are added and withdrawn, and a closed service gives its own back once they reach port" {
  set_time_limit(20m)
  tab = open_tab("/")
  expect tab.texts(css(".ships")) == ["6 ships", "6 ships"] and tab.is_visible("12 ships idle")
  for _ in 0..12 { tab.click("Add a ship to Petrel") }
  expect tab.is_disabled("Add a ship to Albatross")
  tab.click("Take a ship off Petrel")
  tab.click("Close Albatross")
  expect tab.texts(css(".ships")) == ["closing", "17 ships"] and tab.is_visible("0 ships idle")

  wait(20s)
  expect tab.texts(css(".services b")) == ["Petrel"] and tab.is_visible("7 ships idle")
  tab.click("Close Petrel")
  wait(20s)
  expect tab.has_text(css(".services"), "Nothing sails.") and tab.is_visible("24 ships idle")
}

test "a seventh service is refused until a closed one's ships have reached port" {
  set_time_limit(20m)
  tab = open_world(is_drawn: false, at_once: true)
  tab.click("Pause")
  draw(tab, [:tamoa, :solano])
  draw(tab, [:orissay, :lastlight])
  draw(tab, [:meilun, :suvarna])
  draw(tab, [:norhaven, :bellmouth])
  expect tab.is_visible("4 ships idle")

  refusal = css(".toast", showing: "There can only be six services. Close one first.")
  draw(tab, [:kaishan, :meilun])
  expect tab.count(refusal) == 1
  tab.click("Close Albatross")
  draw(tab, [:kaishan, :meilun])
  expect tab.count(refusal) == 2

  fast_forward(tab, weeks: 2)
  draw(tab, [:kaishan, :meilun])
  expect tab.is_visible("The Albatross line opens with 2 ships.") and tab.is_visible("8 ships idle")
  expect tab.texts(css(".services b")).last() == "Albatross"
}

test "a service opens with the last idle ship, and one that's withdrawn isn't idle yet" {
  set_time_limit(20m)
  tab = open_world(is_drawn: false, at_once: true)
  tab.click("Pause")
  for _ in 0..11 { tab.click("Add a ship to Petrel") }
  draw(tab, [:norhaven, :kaishan])
  expect tab.is_visible("The Tern line opens with 1 ship.")
  expect tab.is_disabled("Take a ship off Tern")
  draw(tab, [:tamoa, :solano])
  expect tab.is_visible("Every ship is busy. Take some off another service first.")

  tab.click("Take a ship off Petrel")
  expect tab.is_visible("0 ships idle")
  expect tab.is_enabled("Add a ship to Petrel") and tab.is_disabled("Add a ship to Tern")
}
