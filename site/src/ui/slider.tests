// Fingers on the dials and the chart, which are also in the way of a swipe that scrolls.
import test_tabs { BrowserTab, css, open_blank_tab, wait }

with test_tabs

const bygone = "Bygone Tunnel"

fn open_phone() -> BrowserTab {
  tab = open_blank_tab()
  tab.add_touch_screen()
  tab.resize(390, 800)
  tab.visit("/")
  tab.set_frame_rate(10)
  tab.click("Pause")
  tab
}

// All that a swipe has to leave alone.
fn state(tab: BrowserTab) -> List<Text> {
  tab.texts(css("output, #on-time, #clock, article h3"))
    + [tab.value(bygone), "{tab.is_disabled("Undo")}", tab.stored(:local, "progress") else ""]
}

// Puts a finger down this share of the way along a slider, and moves it through points that are
// measured from there. Returns how far the page scrolled.
fn swipe(tab: BrowserTab, slider: Str, share: F64, points: [(F64, F64)]) -> F64 {
  box = tab.bounding_box(slider)
  (x, y) = (box.width * share, box.height / 2.0)
  tab.finger_down(slider, x, y)
  for (across, down) in points { tab.finger_move(slider, x + across, y + down) }
  tab.finger_up()
  wait(100ms)
  box.y - tab.bounding_box(slider).y
}

test "a swipe up from a dial scrolls the page, and turns nothing" {
  set_time_limit(480s)
  tab = open_phone()
  before = state(tab)
  expect before == ["09:00", "−4 h", "50 of 64 on time", "4", "true", ""]
  expect swipe(tab, bygone, each(0.1, 0.9), [(0.0, -200.0)]) > 50.0
  expect state(tab) == before
}

test "no swipe that scrolls changes anything, from anywhere on any slider, however it sets off" {
  set_time_limit(480s)
  tab = open_phone()
  tab.click("Fri")
  tab.click("Why? Ashby → Cobnut")
  slider = each("Time of day", bygone, "Erstwhile Tunnel", "Yore Tunnel")
  expect tab.count(css("input")) == 4
  paths: List<List<(F64, F64)>> = [
    [(0.0, -100.0)],
    [(0.0, 100.0)],
    [(60.0, -100.0)],
    [(100.0, -100.0)],
    [(12.0, 0.0), (0.0, -100.0)],
    [(0.0, -40.0), (150.0, -100.0)],
  ]

  // This far down the screen, the page has room to scroll either way.
  height = if slider == "Time of day" { 250.0 } else { 650.0 }
  before = state(tab)
  for share in [0.02, 0.3, 0.6, 0.98] {
    for path in paths {
      inward = path.map(((across, down)) => (if share < 0.5 { across } else { -across }, down))
      tab.scroll_by(slider, 0.0, tab.bounding_box(slider).y - height)
      expect swipe(tab, slider, share, inward).abs() > 10.0 and state(tab) == before
    }
  }
}

test "a mouse drags a dial at once, and so do the keys and a finger after a swipe" {
  set_time_limit(480s)
  tab = open_phone()
  _ = swipe(tab, bygone, 0.1, [(0.0, -200.0)])
  tab.type(bygone, "6")
  tab.press_in(bygone, "right")
  expect tab.texts(css("output")) == ["−7 h"]

  box = tab.bounding_box(bygone)
  tab.point_at(bygone, box.width * 0.12, box.height / 2.0)
  tab.pointer_down()
  expect tab.texts(css("output")) == ["−1 h"]
  tab.point_at(bygone, box.width + 20.0, -40.0)
  expect tab.texts(css("output")) == ["−10 h"]
  tab.pointer_up()

  _ = swipe(tab, "Time of day", 0.1, [(tab.bounding_box("Time of day").width * 0.408, 5.0)])
  expect tab.texts(css("#clock")) == ["12:00"]
}

test "a finger still turns a dial by a drag or a tap, and each hour is a step of Undo" {
  set_time_limit(480s)
  tab = open_phone()
  box = tab.bounding_box(bygone)
  tab.finger_down(bygone, box.width * 0.41, box.height / 2.0)
  tab.finger_move(bygone, box.width, box.height / 2.0)
  expect tab.texts(css("output")) == ["−10 h"]
  tab.finger_up()
  tab.click("Undo")
  expect tab.texts(css("output")) == ["−9 h"]
  _ = swipe(tab, bygone, 0.12, [])
  expect tab.texts(css("output")) == ["−1 h"] and tab.value(bygone) == "1"
}
