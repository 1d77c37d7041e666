import test_tabs { BrowserTab, css, wait }
import ../looking { open_page, pixel_at, point, spot }

with test_tabs

const untouched = "27 of 72 to spare"

fn rail_left(tab: BrowserTab) -> Text { tab.texts(css("#rail-left"))[0] }

// Follows an acorn until the map has closed in on it.
fn close_in(tab: BrowserTab) {
  tab.click("Ledger")
  tab.click("Follow the 03:00 Ashby → Birchley")
  wait(1500ms)
}

test "a double click that stops following an acorn lays no track" {
  set_time_limit(480s)
  tab = open_page()
  tab.set_frame_rate(20)
  close_in(tab)
  tab.point_at(css("#map"), 600.0, 250.0)
  for _ in 0..2 {
    tab.pointer_down()
    wait(100ms)
    tab.pointer_up()
    wait(100ms)
  }

  expect rail_left(tab) == untouched
}

test "a mouse that passes over the map doesn't draw with a finger that's resting on it" {
  set_time_limit(480s)
  tab = open_page()
  cobnut = pixel_at(tab, spot(8, 2))
  tab.finger_down(css("#map"), cobnut.x, cobnut.y)
  point(tab, spot(13, 2))
  tab.finger_up()
  expect rail_left(tab) == untouched
}

test "a tap asks about a refused acorn, and the tap that puts its ticket away lays no track" {
  set_time_limit(480s)
  tab = open_page()
  tab.resize(720, 800)
  wait(50ms)
  (map, shelf) = (css("#map"), pixel_at(tab, spot(8, 2, east: -1.2, south: -0.5)))
  height = tab.bounding_box(map).height
  tab.finger_down(map, shelf.x, shelf.y)
  tab.finger_up()
  wait(50ms)
  expect tab.is_visible("Stop following") and tab.bounding_box(map).height < height - 100.0

  // The map grows back under the finger.
  tab.finger_down(map, 400.0, 300.0)
  wait(100ms)
  tab.finger_up()
  expect not tab.is_visible("Stop following") and rail_left(tab) == untouched
}

// Slides a finger between these pixels just as the map begins to draw back, and returns what's then
// saved. It's undone afterward.
fn built_by(tab: BrowserTab, pixels: [(F64, F64)], is_disturbed: Bool) -> Text? {
  tab.type("Time of day", "180")
  close_in(tab)
  tab.click("Stop following")
  tab.finger_down(css("#map"), pixels[0].0, pixels[0].1)
  for (x, y) in pixels {
    if is_disturbed {
      wait(200ms)
      tab.point_at(css("#map"), 700.0, 400.0)
    }

    tab.finger_move(css("#map"), x, y)
  }

  tab.finger_up()
  saved = tab.stored(:local, "progress")
  expect rail_left(tab) != untouched
  tab.click("Undo")
  wait(1s)
  saved
}

test "a drag builds the same, however long it takes and whatever another pointer does" {
  set_time_limit(480s)
  tab = open_page()
  tab.set_frame_rate(10)
  tab.click(each("Lay", "Lift"))
  pixels = [(300.0, 200.0), (360.0, 330.0), (520.0, 330.0)]
  expect built_by(tab, pixels, true) == built_by(tab, pixels, false)
}
