import test_tabs { BrowserTab, css, open_tab, wait }

with test_tabs

// With no GPU, fast forward plays 20 hours every 200 ms.
fn play_weeks(tab: BrowserTab, weeks: Int) {
  tab.click("Fast forward")
  wait(200ms * (weeks * 168 / 20))
  tab.click("Play")
  wait(200ms * (weeks * 168 % 20 / 4))
}

test "the button or L opens and closes the logbook, and the focus follows" {
  set_time_limit(20m)
  tab = open_tab("/")
  expect tab.count(css(".logbook")) == 0
  tab.click("Logbook")
  expect tab.is_focused(css(".logbook")) and tab.attribute("Logbook", "aria-expanded") == "true"
  tab.click("Logbook")
  expect tab.count(css(".logbook")) == 0
  for key in ["l", "escape"] {
    tab.press("l")
    expect tab.count(css(".logbook")) == 1
    tab.press(key)
    expect tab.count(css(".logbook")) == 0 and tab.is_focused("Logbook")
  }
}

test "the headline covers 13 weeks at first, or as many as there have been, and says which" {
  set_time_limit(20m)
  tab = open_tab("/")
  tab.press("l")
  expect tab.texts(css(".period")) == ["Year 1, weeks 3 to 15"]
  expect tab.attribute("13 weeks", "aria-pressed") == "true"
  tab.click("52 weeks")
  expect tab.texts(css(".period > *")) == ["Year 1, weeks 1 to 15", "Only 15 weeks have finished."]
  tab.click("4 weeks")
  expect tab.texts(css(".period")) == ["Year 1, weeks 12 to 15"]
  expect tab.texts(css(".headline dd")) == ["50.0", "0.0", "23.0", "$11,086", "$222"]
}

test "the world goes on while the logbook is open, and it moves on as each week ends" {
  set_time_limit(20m)
  tab = open_tab("/")
  tab.press("l")
  wait(8300ms)
  expect tab.texts(css("time")) == ["Year 1, week 16 Sun"]
    and tab.is_visible("Year 1, weeks 3 to 15")
  wait(200ms)
  expect tab.texts(css("time")) == ["Year 1, week 17 Mon"]
    and tab.is_visible("Year 1, weeks 4 to 16")
  play_weeks(tab, 2)
  expect tab.is_visible("Year 1, weeks 6 to 18")
}
