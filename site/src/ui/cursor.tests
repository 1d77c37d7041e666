import json
import test_tabs { BrowserTab, css, open_tab, wait }
import ../days/monday
import ../looking {
  brightness, look, open_page, press_keys, rail_left, redraw, show_time, spot, summary,
}
import ../rules/grid { Place, column_of, row_of }
import ../rules/network { Track }
import ../rules/plan { Sketch }

with test_tabs

test "Monday is solved with the keyboard alone" {
  tab = open_tab("/")
  press_keys(tab, "up*2 right*6 enter right*5 enter")
  press_keys(tab, "down*8 enter left*3 enter enter left*2 down*2 enter")
  for _ in 0..4 { tab.press_in("Bygone Tunnel", "right") }
  expect summary(tab) == ["16 of 72 to spare", "−8 h", "64 of 64 on time", "Mon"]
}

fn walk(tab: BrowserTab, from: Place, to: Place) {
  (east, south) = (column_of(to) - column_of(from), row_of(to) - row_of(from))
  press_keys(tab, "right*{east} left*{-east} down*{south} up*{-south}")
}

fn saved_tracks(tab: BrowserTab) -> List<Track> {
  saved = json.parse(tab.stored(:local, "progress") else panic("nothing is saved"))
  saved.at("work").at("monday").at("sketch").decode<Sketch>().tracks
}

// Odd rows and even ones lean opposite ways, so this tries a place in each.
test "each of a place's six pieces can be laid by itself, and lifted from among the others" {
  set_time_limit(120s)
  hub: Place = each(70, 168)
  tab = open_tab("/")
  walk(tab, 82, hub)
  var expected = copy monday.new().start.tracks
  for key in ["enter", "shift+enter"] {
    for next in grid.neighbors(hub) {
      press_keys(tab, key)
      walk(tab, hub, next)
      press_keys(tab, "enter")
      walk(tab, next, hub)

      piece = Track.between(hub, next)
      if key == "enter" { expected.push(piece) } else { expected.retain(other => other != piece) }
      expect saved_tracks(tab) == expected.sorted()
    }
  }
}

test "lifting follows the line around its bends, and so does Enter with the Lift tool" {
  tab = open_tab("/")
  tab.click("Lift")

  // It's seventeen pieces from Ashby to the tunnel's mouth, whose yard also has Elmstead's line.
  press_keys(tab, "enter right*15 enter")
  expect summary(tab) == ["44 of 72 to spare", "−4 h", "18 of 64 on time"]
  tab.click("Undo")
  expect summary(tab) == ["27 of 72 to spare", "−4 h", "50 of 64 on time"]
}

test "a line that's given up, left, or overtaken by an undo builds nothing" {
  tab = open_tab("/")
  tab.type("Bygone Tunnel", "5")
  press_keys(tab, "up*2 right*6 enter right*5")
  expect rail_left(tab) == "22 of 72 to spare"
  press_keys(tab, each("escape", "tab", "ctrl+z"))
  expect rail_left(tab) == "27 of 72 to spare"
  press_keys(tab, "enter")
  expect rail_left(tab) == "27 of 72 to spare"
}

test "a line outlasts a change in the map's size, though a drag doesn't" {
  set_time_limit(480s)
  tab = open_page()
  press_keys(tab, "up*2 right*6 enter right*5")
  tab.resize(1000, 700)
  wait(100ms)
  press_keys(tab, "enter")
  expect rail_left(tab) == "22 of 72 to spare" and tab.is_enabled("Undo")
}

test "the keys zoom the map, which keeps the cursor's ring in view" {
  set_time_limit(480s)
  tab = open_page()
  show_time(tab, 1)
  (ashby, fernhill) = (css(".sign", text: "Ashby"), css(".sign", text: "Fernhill"))
  (ring, map) = (spot(3, 4, south: 0.36), tab.bounding_box(css("#map")))
  unlit = brightness(look(tab, ring))
  tab.press_in("Help", "tab")
  expect tab.has_text(css(".prompt"), "The arrows move the ring")
  press_keys(tab, "right")
  redraw(tab)
  expect brightness(look(tab, ring)) > unlit + 60

  press_keys(tab, "+*6")
  expect tab.bounding_box(ashby).overlaps(map) and not tab.bounding_box(fernhill).overlaps(map)
  press_keys(tab, "right*10 down*9")
  expect tab.bounding_box(fernhill).overlaps(map) and not tab.bounding_box(ashby).overlaps(map)
  press_keys(tab, "-*6")
  expect [ashby, fernhill].all(sign => tab.bounding_box(sign).overlaps(map))
}

test "Escape on the map stops following an acorn, and doesn't bring up the cursor" {
  tab = open_tab("/")
  tab.click("Ledger")
  tab.click("Follow the 03:00 Ashby → Birchley")
  expect tab.is_visible("Stop following")
  press_keys(tab, "escape")
  expect not tab.is_visible("Stop following") and tab.count(css(".prompt")) == 0
  press_keys(tab, "up")
  expect tab.count(css(".prompt")) == 1
}
