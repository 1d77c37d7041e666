import test_tabs { BrowserTab, css, open_tab, wait }
import ../looking { open_page, point, spot }

with test_tabs

// The rail, the dials, the tally and the days that are ticked.
fn summary(tab: BrowserTab) -> List<Text> {
  tab.texts(css("#rail-left, output, #on-time")) + tab.texts(css(".solved"))
}

// ## Two tabs

test "two tabs on one day show one board, and neither can undo the other's work" {
  (one, other) = (open_tab("/"), open_tab("/"))
  other.type("Bygone Tunnel", "2")
  one.click("Show an answer")
  expect summary(other) == ["16 of 72 to spare", "−8 h", "64 of 64 on time", "Mon"]
  expect other.is_disabled("Undo") and not one.is_disabled("Undo")

  // Turning the dial here mustn't lift what was laid there.
  other.type("Bygone Tunnel", "0")
  one.reload()
  expect summary(one) == ["16 of 72 to spare", "shut", "0 of 64 on time"]
}

test "two tabs on different days each keep their own board, and both days' work is saved" {
  (one, other) = (open_tab("/"), open_tab("/"))
  other.click("Tue")
  one.click("Show an answer")
  other.click("Show an answer")
  expect summary(one) == ["16 of 72 to spare", "−8 h", "64 of 64 on time", "Mon", "Tue"]
  one.click("Undo")
  expect other.texts(css("h2, #on-time")) == ["Round and Round", "45 of 45 on time"]
  expect other.texts(css(".solved")) == ["Tue"] and not other.is_disabled("Undo")
}

test "another Sunday in one tab is another Sunday in both" {
  (one, other) = (open_tab("/"), open_tab("/"))
  for tab in [one, other] { tab.click("Sun") }
  one.click("Another country")
  one.click("Show an answer")
  expect other.texts(css("h2")) == ["Sunday Special No. 2"] and summary(other) == summary(one)
}

// ## The keyboard, in the middle of a drag

// Winds Monday's tunnel to 8 h, and then draws five pieces from Cobnut without letting go.
fn begin_drag() -> BrowserTab {
  tab = open_page()
  tab.type("Bygone Tunnel", "8")
  point(tab, spot(8, 2))
  tab.pointer_down()
  point(tab, spot(13, 2))
  expect summary(tab)[..2] == ["22 of 72 to spare", "−8 h"]
  tab
}

test "undo in the middle of a drag ends the drag, and what's saved is what's shown" {
  set_time_limit(480s)
  tab = begin_drag()
  tab.press_in("Bygone Tunnel", "ctrl+z")
  tab.pointer_up()
  expect summary(tab)[..2] == ["27 of 72 to spare", "−4 h"]
  tab.reload()
  expect summary(tab)[..2] == ["27 of 72 to spare", "−4 h"]
}

test "a dial that's turned in the middle of a drag stays turned, and lays no track" {
  set_time_limit(480s)
  tab = begin_drag()
  tab.type("Bygone Tunnel", "6")
  tab.pointer_up()
  expect summary(tab)[..2] == ["27 of 72 to spare", "−6 h"]
}
