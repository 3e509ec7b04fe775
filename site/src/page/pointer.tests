import test_tabs { BrowserTab, css, wait }
import ../helpers { numbers, open_world }
import ../rules/ports { Port }

with test_tabs

fn open_phone() -> BrowserTab {
  tab = open_world(has_touch: true)
  tab.set_gpu_drawing(false)
  tab.resize(390, 800)
  wait(200ms)
  tab
}

fn exports(tab: BrowserTab) -> List<Int> { numbers(tab, css(".lever")) }

const first_exports = Port.all.map(port => Int(port.exports))

// The ports of the third service, which is the first to be drawn.
fn terns_stops(tab: BrowserTab) -> List<Text> {
  tern = css(".services li:nth-child(3) .stops")
  if tab.count(tern) == 0 { return [] }
  tip = tab.attribute(tern, "data-tip") else never
  tip.cut(':').0.split_text(" → ").map(name => "{name}")
}

test "on a phone, a drag from Tamoa that ends on a port's tag opens a service to that port" {
  set_time_limit(20m)
  (x, y, name) = each((77.0, 217.0, "Norhaven"), (91.0, 270.0, "Bellmouth"))
  tab = open_phone()
  tab.finger_down(css("canvas"), 178.0, 289.0)
  tab.finger_move(css("canvas"), x, y)
  tab.finger_up()
  expect terns_stops(tab).last() == name and exports(tab) == first_exports
}
