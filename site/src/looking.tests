// The helpers that the page's tests share. A file of page tests imports from no other.
import json { Json }
import shading { Vec2, vec2 }
import test_tabs {
  BoundingBox, BrowserTab, TestColor, becomes_true, css, open_blank_tab, open_tab, wait,
}
import ./days/week { Weekday }
import ./draw/layout { Viewport }

// ## Opening the page

// A test's GPU is slow, so nothing is drawn until `redraw` asks for it.
pub fn open_page(browser: Str = "tab") -> BrowserTab {
  tab = open_blank_tab(browser: browser)
  tab.add_gpu()
  tab.resize(1100, 700)
  tab.visit("/")
  tab.set_gpu_drawing(false)
  wait(50ms)
  tab
}

// Opens the day's answer, with Bygone's dial turned to these hours.
pub fn turn_answer(tab: BrowserTab, day: Str, hours: Int) {
  tab.click(day)
  tab.click("Show an answer")
  tab.type("Bygone Tunnel", "{hours}")
}

pub fn open_answer(day: Str, hours: Int) -> BrowserTab {
  tab = open_tab("/")
  tab.set_frame_rate(10)
  turn_answer(tab, day, hours)
  tab
}

// A save from before each of Sunday's countries was kept. A day's work can be any JSON.
data OldSave { today: Weekday, work: Map<Text, json.Tree> }
OldSave is Json

// The text of a save that's open at `today`, and has this JSON for the work of each of these days.
pub fn save_of(today: Weekday, days: [(Weekday, Text)]) -> Text {
  work = Map.of(days, ((day, text)) => (Text(day.name), json.parse(text).tree()))
  json.encode(OldSave { today, work })
}

pub fn open_saved(save: Str) -> BrowserTab {
  tab = open_blank_tab()
  tab.store(:local, "progress", save)
  tab.visit("/")
  tab
}

// ## Playing

// A point of the country, which is `east` and `south` of the center of a place.
pub fn spot(column: Int, row: Int, east: F32 = 0, south: F32 = 0) -> Vec2 {
  vec2(F32(column) + F32(row % 2) / 2 + east, F32(row) * 0.866 + south)
}

// Where Cobnut's acorns lie on Monday, until it has track.
pub const cobnut_shelf: Vec2 = spot(8, 2, east: -1.2, south: -0.5)

pub fn pixel_at(tab: BrowserTab, at: Vec2) -> Vec2 {
  box = tab.bounding_box(css("#map"))
  Viewport { size: vec2(F32(box.width), F32(box.height)) }.pixel_of(at)
}

pub fn point(tab: BrowserTab, at: Vec2) {
  pixel = pixel_at(tab, at)
  tab.point_at(css("#map"), pixel.x, pixel.y)
}

pub fn drag(tab: BrowserTab, points: [Vec2]) {
  point(tab, points[0])
  tab.pointer_down()
  for at in points[1..] { point(tab, at) }
  tab.pointer_up()
}

// Presses keys on the map, such as "right*6 enter". The cursor begins at Ashby, which is at column
// 2 and row 4 on Monday.
pub fn press_keys(tab: BrowserTab, keys: Str) {
  for word in keys.words() {
    (key, times) = word.cut('*')
    for _ in 0..(times?.to_int() else 1) { tab.press_in(css("#map"), key) }
  }
}

// Follows one of Ashby's acorns or its ghost at 4×, on Tuesday's answer with Bygone at these hours.
pub fn follow_on_tuesday(
  tab: BrowserTab,
  window: BoundingBox,
  hours: Int,
  sent: Str,
  button: Str = "Follow the",
) {
  tab.resize(window.width.to_int_clamped(), window.height.to_int_clamped())
  tab.set_frame_rate(10)
  turn_answer(tab, "Tue", hours)
  tab.click("4×")
  tab.click("Ledger")
  tab.click("{button} {sent} Ashby → Birchley")
}

pub fn ride_to_the_end(tab: BrowserTab) {
  tab.click("4×")
  expect becomes_true(20s, () => tab.attribute("Pause", "aria-pressed") == "true")
}

// ## Reading the text

// The rail, the dials, the tally and the days that are ticked.
pub fn summary(tab: BrowserTab) -> List<Text> {
  tab.texts(css("#rail-left, output, #on-time")) + tab.texts(css(".solved"))
}

pub fn rail_left(tab: BrowserTab) -> Text { tab.texts(css("#rail-left"))[0] }

pub fn ticket(tab: BrowserTab) -> List<Text> { tab.texts(css("article h3, #wrong p, article li")) }

pub fn is_all_inked(tab: BrowserTab) -> Bool { tab.count(css("li.ahead")) == 0 }

pub fn is_paused_at(tab: BrowserTab, time: Str) -> Bool {
  tab.texts(css("#clock")) == [time] and tab.attribute("Pause", "aria-pressed") == "true"
}

// ## Measuring the window

// How far east of one sign's middle another's is, which tells how far the map has zoomed in.
pub fn pixels_between(tab: BrowserTab, western: Str, eastern: Str) -> F64 {
  (west, east) =
    (tab.bounding_box(css(".sign", text: western)), tab.bounding_box(css(".sign", text: eastern)))
  east.x + east.width / 2.0 - west.x - west.width / 2.0
}

pub fn window_of(width: Int, height: Int) -> BoundingBox {
  BoundingBox { x: 0.0, y: 0.0, width: F64(width), height: F64(height) }
}

// This allows half a pixel, since a box scrolls by whole ones.
pub fn is_within(inner: BoundingBox, outer: BoundingBox) -> Bool {
  inner.x >= outer.x - 0.5
    and inner.y >= outer.y - 0.5
    and inner.x + inner.width <= outer.x + outer.width + 0.5
    and inner.y + inner.height <= outer.y + outer.height + 0.5
}

// Says whether each line is in view. "Stop following" always has to be.
pub fn lines_in_view(tab: BrowserTab, window: BoundingBox) -> List<Bool> {
  boxes = tab.bounding_boxes(css("article, article ol, article li, article > button"))
  (ticket, list, button) = (boxes[0], boxes[1], boxes[boxes.size - 1])
  expect is_within(button, ticket) and is_within(button, window)
  boxes[2..boxes.size - 1].map(line => [list, ticket, window].all(outer => is_within(line, outer)))
}

pub fn expect_wrong_in_view(tab: BrowserTab, window: BoundingBox) {
  wrong = tab.bounding_box(css("#wrong"))
  expect is_within(wrong, tab.bounding_box(css("article"))) and is_within(wrong, window)
}

// ## Looking at the picture

pub fn redraw(tab: BrowserTab) {
  tab.set_gpu_drawing(true)
  wait(35ms)
  tab.set_gpu_drawing(false)
}

// Stops the clock at a time of day, and draws that moment.
pub fn show_time(tab: BrowserTab, hour: Int, minute: Int = 0) {
  tab.type("Time of day", "{hour * 60 + minute}")
  redraw(tab)
}

// Lets the map draw back, and then draws it.
pub fn settle(tab: BrowserTab) {
  wait(1s)
  tab.set_frame_rate(60)
  wait(100ms)
  redraw(tab)
}

pub fn look(tab: BrowserTab, at: Vec2) -> TestColor {
  pixel = pixel_at(tab, at)
  tab.color_at(css("#map"), pixel.x, pixel.y)
}

// The reddest pixel of the chart that's within `reach` of this hour and this distance from the
// west.
pub fn look_at_chart(tab: BrowserTab, hour: F64, east: F64, reach: F64 = 1.0) -> TestColor {
  box = tab.bounding_box(css("#chart"))
  (x, y) = (box.width * hour / 24.0, box.height * (east + 0.5) / 20.5)
  near = [-reach, 0.0, reach].map(aside => tab.color_at(css("#chart"), x + aside, y))
  near.max_by(color => color.r) else panic("there are three")
}

// The places that are lit, of these.
pub fn lit(tab: BrowserTab, places: [(Int, Int)]) -> List<(Int, Int)> {
  places.filter(((column, row)) => brightness(look(tab, spot(column, row))) > 250)
}

pub fn is_ringed(tab: BrowserTab, column: Int, row: Int) -> Bool {
  is_clash_red(look(tab, spot(column, row, south: 0.7)))
}

pub fn is_clash_red(color: TestColor) -> Bool { color.r > 200 and color.g < 40 and color.b < 80 }

pub fn is_pale_blue(color: TestColor) -> Bool { brightness(color) > 180 and color.b > color.r }

pub fn brightness(color: TestColor) -> Int { (Int(color.r) + color.g + color.b) / 3 }

pub type Hue = gray | red | yellow | green | blue | violet

pub fn hue(color: TestColor) -> Hue {
  (r, g, b) = (Int(color.r), Int(color.g), Int(color.b))
  if max(r, max(g, b)) - min(r, min(g, b)) < 35 { return :gray }
  if b >= r and b >= g {
    return if r > g { :violet } else { :blue }
  }

  if g > r { :green } else if g - b > r - g { :yellow } else { :red }
}
