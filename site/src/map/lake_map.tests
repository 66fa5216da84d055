import test_tabs { BoundingBox, BrowserTab, css, open_tab, wait }
import ../helpers { open_plan }
import ../rules/goals { calm_winner, low_water_winner }
import ../rules/plan { Paddler, Plan, Stop }

with test_tabs

test "a house's sign follows its shelves and its purse" {
  tab = open_tab("/")
  expect tab.texts(css(".house-reed_end .stock")) == ["9", "2", "2"]
  expect tab.texts(css(".house-reed_end .coins")) == ["120"]

  // In the first hour, Afi sells two flour at 9, and buys eight fish at 4.
  tab.type("Time", "1")
  expect tab.texts(css(".house-reed_end .stock")) == ["1", "2", "4"]
  expect tab.texts(css(".house-reed_end .coins")) == ["134"]
}

test "a house shows what it lacked, on the morning after" {
  tab = open_tab("/")
  tab.type("Time", "35")
  expect tab.count(css(".house-gari .bubble")) == 0
  tab.type("Time", "36")
  expect tab.count(css(".house-gari .bubble .fish")) == 1
  expect tab.count(css(".house-gari .bubble .firewood")) == 1
  expect tab.count(css(".house-gari .bubble .flour")) == 0
}

test "a canoe is drawn where its timetable has it, with what it's carrying" {
  tab = open_tab("/")
  expect tab.count(css(".canoe")) == 3
  expect tab.attribute(css(".canoe.paddler-afi"), "transform") == "translate(255.0 550.0)"
  expect tab.count(css(".canoe.paddler-afi .fish")) == 0
  tab.type("Time", "4")
  expect tab.attribute(css(".canoe.paddler-afi"), "transform") == "translate(500.0 492.0)"
  expect tab.count(css(".canoe.paddler-afi .fish")) == 3
}

test "goods and coins are shown changing hands, and then they're gone" {
  tab = open_tab("/")
  expect tab.count(css(".flight")) == 0
  tab.type("Time", "1")

  // Afi sells flour and buys fish, and Bayi buys firewood.
  expect tab.texts(css(".parcel")) == ["2", "8", "5"]
  tab.type("Time", "2")
  expect tab.count(css(".flight")) == 0
}

test "five canoes at the market are drawn apart, whether empty or laden" {
  tab = open_plan(low_water_winner())
  tab.type("Time", each("0", "12", "360"))
  boxes = tab.bounding_boxes(css(".canoe"))
  expect boxes.size == 5
  for i, one in boxes { expect boxes[..i].all(other => are_apart(one, other)) }
}

fn are_apart(one: BoundingBox, other: BoundingBox) -> Bool {
  one.x + one.width <= other.x
    or other.x + other.width <= one.x
    or one.y + one.height <= other.y
    or other.y + other.height <= one.y
}

fn can_all_signs_be_read(tab: BrowserTab) -> Bool {
  writing = tab.bounding_boxes(css(".house :is(.name, .stock, .purse)"))
  expect writing.size == 9 * 5
  tab.bounding_boxes(css(".canoe")).all(canoe => writing.all(it => are_apart(canoe, it)))
}

test "Yabo, alone at the Woodyard or the Old Quarter, covers none of its figures" {
  (home, figures) = each((Home.woodyard, "4 6 2 120"), (Home.old_quarter, "4 2 2 850"))

  var alone = Plan {}
  alone.canoes[Int(Paddler.yabo)].toggle_stop(:home(home))
  tab = open_plan(alone)
  expect tab.texts(css(".house-{home.name} :is(.stock, .coins)")).join(" ") == figures
  expect can_all_signs_be_read(tab)
}

// Over the nine turns, each trader starts at each house. An hour on, she's casting off, with a
// wake.
test "no trader covers a sign at any house, while she calls or as she leaves" {
  set_time_limit(2m)
  turn = each(0..9)
  var fleet = Plan {}
  for seat in 0..5 {
    for stop in [Stop.home(Home.all[(turn + seat) % 9]), :market] {
      fleet.canoes[seat].toggle_stop(stop)
    }
  }

  tab = open_plan(fleet)
  for hour in 0..3 {
    tab.type("Time", "{hour}")
    expect can_all_signs_be_read(tab)
  }
}

test "the banner for a won season is on the map, and above every canoe" {
  tab = open_plan(each(low_water_winner(), calm_winner()))
  tab.click("Skip to the end")
  wait(1s)
  (banner, canoes) = (tab.bounding_box(css(".victory")), tab.bounding_boxes(css(".canoe")))
  expect banner.y >= tab.bounding_box(css(".lake")).y
  expect canoes.size >= 4 and canoes.all(canoe => canoe.y >= banner.y + banner.height)
}
