import json
import test_tabs { BrowserTab, css, open_tab }
import ../days/monday
import ../rules/grid { Place, column_of, row_of }
import ../rules/network { Track }
import ../rules/plan { Sketch }

with test_tabs

// Presses keys on the map, such as "right*6 enter". The cursor begins at Ashby, which is at column
// 2 and row 4 on Monday.
fn press_keys(tab: BrowserTab, keys: Str) {
  for word in keys.words() {
    (key, times) = word.cut('*')
    for _ in 0..(times?.to_int() else 1) { tab.press_in(css("#map"), key) }
  }
}

fn summary(tab: BrowserTab) -> List<Text> { tab.texts(css("#rail-left, #on-time")) }

test "Monday is solved with the keyboard alone" {
  tab = open_tab("/")
  press_keys(tab, "up*2 right*6 enter right*5 enter")
  press_keys(tab, "down*8 enter left*3 enter enter left*2 down*2 enter")
  for _ in 0..4 { tab.press_in("Bygone Tunnel", "right") }
  expect summary(tab) == ["16 of 72 to spare", "64 of 64 on time"]
}

fn walk(tab: BrowserTab, from: Place, to: Place) {
  (east, south) = (column_of(to) - column_of(from), row_of(to) - row_of(from))
  press_keys(tab, "right*{east} left*{-east} down*{south} up*{-south}")
}

fn saved_tracks(tab: BrowserTab) -> List<Track> {
  saved = json.parse(tab.stored(:local, "progress") else panic("nothing is saved"))
  saved.at("work").at("monday").at("sketch").decode<Sketch>().tracks
}

// Odd rows and even ones lean opposite ways, so this tries a place in each.
test "each of a place's six pieces can be laid by itself, and lifted from among the others" {
  set_time_limit(120s)
  hub: Place = each(70, 168)
  tab = open_tab("/")
  walk(tab, 82, hub)
  var expected = copy monday.new().start.tracks
  for key in ["enter", "shift+enter"] {
    for next in grid.neighbors(hub) {
      press_keys(tab, key)
      walk(tab, hub, next)
      press_keys(tab, "enter")
      walk(tab, next, hub)

      piece = Track.between(hub, next)
      if key == "enter" { expected.push(piece) } else { expected.retain(other => other != piece) }
      expect saved_tracks(tab) == expected.sorted()
    }
  }
}
