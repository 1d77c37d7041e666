// Helpers for the tests that look at the page.
import shading { Vec2, vec2 }
import test_tabs { BrowserTab, TestColor, css, open_blank_tab, wait }
import ./draw/layout { Viewport }

// A test's GPU is slow, so nothing is drawn until `redraw` asks for it.
pub fn open_page(browser: Str = "tab") -> BrowserTab {
  tab = open_blank_tab(browser: browser)
  tab.add_gpu()
  tab.resize(1100, 700)
  tab.visit("/")
  tab.set_gpu_drawing(false)
  wait(50ms)
  tab
}

pub fn redraw(tab: BrowserTab) {
  tab.set_gpu_drawing(true)
  wait(35ms)
  tab.set_gpu_drawing(false)
}

// Stops the clock at a time of day, and draws that moment.
pub fn show_time(tab: BrowserTab, hour: Int, minute: Int = 0) {
  tab.type("Time of day", "{hour * 60 + minute}")
  redraw(tab)
}

// A point of the country, which is `east` and `south` of the center of a place.
pub fn spot(column: Int, row: Int, east: F32 = 0, south: F32 = 0) -> Vec2 {
  vec2(F32(column) + F32(row % 2) / 2 + east, F32(row) * 0.866 + south)
}

pub fn pixel_at(tab: BrowserTab, at: Vec2) -> Vec2 {
  box = tab.bounding_box(css("#map"))
  Viewport { size: vec2(F32(box.width), F32(box.height)) }.pixel_of(at)
}

pub fn look(tab: BrowserTab, at: Vec2) -> TestColor {
  pixel = pixel_at(tab, at)
  tab.color_at(css("#map"), pixel.x, pixel.y)
}

// The reddest pixel of the chart that's within `reach` of this hour and this distance from the
// west.
pub fn look_at_chart(tab: BrowserTab, hour: F64, east: F64, reach: F64 = 1.0) -> TestColor {
  box = tab.bounding_box(css("#chart"))
  (x, y) = (box.width * hour / 24.0, box.height * (east + 0.5) / 20.5)
  near = [-reach, 0.0, reach].map(aside => tab.color_at(css("#chart"), x + aside, y))
  near.max_by(color => color.r) else panic("there are three")
}

pub fn point(tab: BrowserTab, at: Vec2) {
  pixel = pixel_at(tab, at)
  tab.point_at(css("#map"), pixel.x, pixel.y)
}

pub fn drag(tab: BrowserTab, points: [Vec2]) {
  point(tab, points[0])
  tab.pointer_down()
  for at in points[1..] { point(tab, at) }
  tab.pointer_up()
}

pub fn brightness(color: TestColor) -> Int { (Int(color.r) + color.g + color.b) / 3 }

pub type Hue = gray | red | yellow | green | blue | violet

pub fn hue(color: TestColor) -> Hue {
  (r, g, b) = (Int(color.r), Int(color.g), Int(color.b))
  if max(r, max(g, b)) - min(r, min(g, b)) < 35 { return :gray }
  if b >= r and b >= g {
    return if r > g { :violet } else { :blue }
  }

  if g > r { :green } else if g - b > r - g { :yellow } else { :red }
}
