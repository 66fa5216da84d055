import test_tabs { css, open_tab }
import ./helpers { enter }
import ./rules/goals { calm_winner }

with test_tabs

test "a friend who opens the link gets the plan and its season, and is asked only once" {
  mine = open_tab("/")
  mine.click("Hyacinth")
  enter(mine, "Buying price of fish", "5")
  mine.click("Share")
  (_, fragment) = (mine.copied() else "").cut('#')

  theirs = open_tab("/#{fragment else ""}", browser: "friend")
  theirs.click("Open it")
  theirs.reload()
  expect theirs.count(css("dialog")) == 0
  expect theirs.value("Buying price of fish") == "5" and theirs.count(css(".hyacinth")) == 5
}

test "a shared plan can be turned down, or opened and undone" {
  address = "/#{link.write(calm_winner())}"
  tab = open_tab(address)
  tab.click("Cancel")
  expect tab.count(css(".canoe")) == 3
  tab.visit(address)
  tab.click("Open it")
  tab.click("Skip to the end")
  expect tab.count(css(".goal.met")) == 5 and tab.has_text(css(".caption"), "Every goal is met.")
  expect tab.count(css(".victory")) == 1
  tab.click("Undo")
  expect tab.count(css(".canoe")) == 3 and tab.count(css(".victory")) == 0
}

test "a link that was cut short is refused" {
  tab = open_tab("/#{link.write(calm_winner())[..200]}")
  expect tab.has_text(css("dialog"), "couldn’t be read")
  tab.click("Close")
  expect tab.count(css("dialog")) == 0 and tab.count(css(".canoe")) == 3
}
