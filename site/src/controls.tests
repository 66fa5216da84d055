import test_tabs { BrowserTab, css, open_tab, wait }

with test_tabs

fn now(tab: BrowserTab) -> Text { tab.texts(css(".now"))[0] }

test "the clock waits for Play, runs at the chosen speed, and stops at Pause" {
  tab = open_tab("/")
  wait(2s)
  expect now(tab) == "Day 1, 06:00"
  tab.click("Play")
  wait(2200ms)
  expect now(tab) == "Day 1, 10:00"
  tab.click("3×")
  wait(2s)
  tab.click("Pause")
  wait(2s)
  expect now(tab) == "Day 2, 10:00"
}

test "the clock stops at the month's end, and Replay starts it over" {
  tab = open_tab("/")
  tab.type("Time", "358")
  tab.click("Play")
  wait(3s)
  expect now(tab) == "Month’s end" and tab.is_disabled("Skip to the end")
  tab.click("Replay")
  wait(700ms)
  expect now(tab) == "Day 1, 07:00"
}

test "moving the slider or skipping ahead stops a month that's playing" {
  tab = open_tab("/")
  tab.click("Play")
  tab.type("Time", "30")
  wait(2s)
  expect now(tab) == "Day 3, 12:00"
  tab.click("Play")
  tab.click("Skip to the end")
  wait(1s)
  expect now(tab) == "Month’s end" and tab.is_visible("Replay")
}
