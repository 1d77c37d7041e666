import json
import test_tabs { BrowserTab, css, wait }
import ../looking {
  cobnut_shelf, drag, open_page, pixel_at, pixels_between, point, rail_left, spot, summary, ticket,
}
import ../rules/network { Track, tracks_through }

with test_tabs

const untouched = "27 of 72 to spare"

// A finger is on a phone, and a mouse is in a large window.
fn open_for(is_finger: Bool) -> BrowserTab {
  tab = open_page()
  tab.resize(if is_finger { 390 } else { 1280 }, 800)
  tab.set_frame_rate(10)
  tab.click("Pause")
  wait(200ms)
  tab
}

// Follows an acorn until the map has closed in on it.
fn close_in(tab: BrowserTab) {
  tab.click("Ledger")
  tab.click("Follow the 03:00 Ashby → Birchley")
  wait(1500ms)
}

test "a double click that stops following an acorn lays no track" {
  set_time_limit(480s)
  tab = open_page()
  tab.set_frame_rate(20)
  close_in(tab)
  tab.point_at(css("#map"), 600.0, 250.0)
  for _ in 0..2 {
    tab.pointer_down()
    wait(100ms)
    tab.pointer_up()
    wait(100ms)
  }

  expect rail_left(tab) == untouched
}

test "a mouse that passes over the map doesn't draw with a finger that's resting on it" {
  set_time_limit(480s)
  tab = open_page()
  cobnut = pixel_at(tab, spot(8, 2))
  tab.finger_down(css("#map"), cobnut.x, cobnut.y)
  point(tab, spot(13, 2))
  tab.finger_up()
  expect rail_left(tab) == untouched
}

test "a tap asks about a refused acorn, and the tap that puts its ticket away lays no track" {
  set_time_limit(480s)
  tab = open_page()
  tab.resize(720, 800)
  wait(50ms)
  (map, shelf) = (css("#map"), pixel_at(tab, cobnut_shelf))
  height = tab.bounding_box(map).height
  tab.finger_down(map, shelf.x, shelf.y)
  tab.finger_up()
  wait(50ms)
  expect tab.is_visible("Stop following") and tab.bounding_box(map).height < height - 100.0

  // The map grows back when the ticket goes.
  tab.finger_down(map, 400.0, 300.0)
  wait(100ms)
  tab.finger_up()
  expect not tab.is_visible("Stop following") and rail_left(tab) == untouched
}

// Slides a finger between these pixels just as the map begins to draw back, and returns what's then
// saved. It's undone afterward.
fn built_by(tab: BrowserTab, pixels: [(F64, F64)], is_disturbed: Bool) -> Text? {
  tab.type("Time of day", "180")
  close_in(tab)
  tab.click("Stop following")
  tab.finger_down(css("#map"), pixels[0].0, pixels[0].1)
  for (x, y) in pixels {
    if is_disturbed {
      wait(200ms)
      tab.point_at(css("#map"), 700.0, 400.0)
    }

    tab.finger_move(css("#map"), x, y)
  }

  tab.finger_up()
  saved = tab.stored(:local, "progress")
  expect rail_left(tab) != untouched
  tab.click("Undo")
  wait(1s)
  saved
}

test "a drag builds the same, however long it takes and whatever another pointer does" {
  set_time_limit(480s)
  tab = open_page()
  tab.set_frame_rate(10)
  tab.click(each("Lay", "Lift"))
  pixels = [(300.0, 200.0), (360.0, 330.0), (520.0, 330.0)]
  expect built_by(tab, pixels, true) == built_by(tab, pixels, false)
}

test "the map stays still under a drag that shortens or lengthens the page, even scrolled to its end" {
  set_time_limit(480s)
  tab = open_page()
  tab.set_frame_rate(10)
  tab.resize(each(500, 720), 1150)
  tab.type("Bygone Tunnel", "8")
  wait(200ms)
  drag(tab, [spot(8, 12), spot(9, 12), spot(10, 10), spot(13, 10)])
  for (button, tally) in [("Lay", "64 of 64 on time"), ("Lift", "50 of 64 on time")] {
    tab.click(button)
    tab.scroll_by(css(".hint"), 0.0, 2000.0)
    point(tab, spot(8, 2))
    before = tab.bounding_boxes(css("main, #map"))
    tab.pointer_down()
    point(tab, spot(13, 2))
    wait(500ms)
    expect tab.bounding_boxes(css("main, #map")) == before
    tab.pointer_up()
    expect tab.texts(css("#on-time")) == [tally]
  }
}

// ## The rail, Shift, Escape and the wheel

test "a drag says that it's out of rail just when it wanted more than there was" {
  set_time_limit(480s)
  tab = open_for(false)
  tab.click("Wed")
  tab.click("Show an answer")
  warning = "You're out of rail. Lift some to lay more."
  var boards = List<Text?>()
  for (column, is_short) in [(7, false), (8, true)] {
    expect rail_left(tab) == "3 of 32 to spare"
    drag(tab, [spot(4, 2), spot(column, 2)])
    expect rail_left(tab) == "0 of 32 to spare" and tab.is_visible(warning) == is_short
    boards.push(tab.stored(:local, "progress"))
    tab.click("Undo")
  }

  expect boards[0] == boards[1] and rail_left(tab) == "3 of 32 to spare"
}

// A page test can't drag with the right button, so test/right_button.py does.
test "Shift lifts while Lay stays chosen, and a click with it or the right button asks nothing" {
  set_time_limit(480s)
  tab = open_for(false)
  tab.key_down("shift")
  drag(tab, [spot(6, 5, east: 0.3), spot(9, 5, east: -0.3)])
  tab.key_up("shift")
  expect summary(tab) == ["30 of 72 to spare", "−4 h", "18 of 64 on time"]
  expect tab.attribute("Lay", "aria-pressed") == "true"
  tab.click("Undo")

  tab.key_down("shift")
  drag(tab, [cobnut_shelf])
  tab.key_up("shift")
  expect ticket(tab) == [] and rail_left(tab) == untouched
  tab.right_click(css("#map"))
  expect ticket(tab) == [] and rail_left(tab) == untouched

  // A plain click there does ask.
  drag(tab, [cobnut_shelf])
  expect ticket(tab) != []
}

test "Escape doesn't give up a drag, which is still one step of Undo" {
  set_time_limit(480s)
  tab = open_for(false)
  point(tab, spot(8, 2))
  tab.pointer_down()
  point(tab, spot(13, 2))
  tab.press("escape")
  tab.pointer_up()
  expect rail_left(tab) == "22 of 72 to spare"
  tab.click("Undo")
  expect rail_left(tab) == untouched and tab.is_disabled("Undo")
}

test "the wheel zooms in as far as four times, and back out to just where it began" {
  set_time_limit(480s)
  tab = open_for(false)
  signs = tab.bounding_boxes(css(".sign"))
  from_afar = pixels_between(tab, "Cobnut", "Elmstead")
  for _ in 0..12 { tab.scroll_by(css("#map"), 0.0, -400.0) }
  expect (pixels_between(tab, "Cobnut", "Elmstead") / from_afar - 4.0).abs() < 0.001
  for _ in 0..12 { tab.scroll_by(css("#map"), 0.0, 400.0) }
  expect tab.bounding_boxes(css(".sign")) == signs
  expect rail_left(tab) == untouched and tab.is_disabled("Undo")
}

// ## A press that slips

// Presses on a pixel of the map, moves by `slip`, and lets go.
fn press_and_slip(tab: BrowserTab, is_finger: Bool, pixel: Vec2, slip: Vec2) {
  (map, end) = (css("#map"), pixel + slip)
  if is_finger {
    tab.finger_down(map, pixel.x, pixel.y)
    tab.finger_move(map, end.x, end.y)
    tab.finger_up()
  } else {
    tab.point_at(map, pixel.x, pixel.y)
    tab.pointer_down()
    tab.point_at(map, end.x, end.y)
    tab.pointer_up()
  }

  wait(200ms)
}

test "a tap that slips from one place's side to the next's closes a question, and lays nothing" {
  set_time_limit(480s)
  is_finger = each(true, false)
  tab = open_for(is_finger)
  tab.click("Why? Cobnut → Dimmock")
  wait(200ms)
  expect ticket(tab) != []
  press_and_slip(tab, is_finger, pixel_at(tab, spot(7, 9, east: 0.5)) - vec2(1, 0), vec2(2, 0))
  expect ticket(tab) == [] and rail_left(tab) == untouched and tab.is_disabled("Undo")

  (west, east) = (pixel_at(tab, spot(7, 9)), pixel_at(tab, spot(8, 9)))
  press_and_slip(tab, is_finger, west, east - west)
  expect rail_left(tab) == "26 of 72 to spare"
}

// What's saved after a press, or none if the board didn't change. It's undone afterward.
fn saved_by(tab: BrowserTab, is_finger: Bool, pixel: Vec2, slip: Vec2) -> Text? {
  press_and_slip(tab, is_finger, pixel, slip)
  if tab.is_disabled("Undo") { return none }
  saved = tab.stored(:local, "progress")
  tab.press("ctrl+z")
  saved
}

test "a press is a tap up to 4 pixels, or a finger's up to 10, and does just what a still one does" {
  set_time_limit(480s)
  (is_finger, button) = (each(true, false), each("Lay", "Lift"))
  tab = open_for(is_finger)
  tab.type("Time of day", "0")
  tab.click(button)
  tab.scroll_by(css("html"), 0.0, -2000.0)
  reach: F32 = if is_finger { 10 } else { 4 }

  // Each slip crosses from one place to the next in a field, or from piece to piece on a line.
  for (middle, way) in [
    (spot(7, 9, east: 0.5), vec2(1, 0)),
    (spot(9, 9, east: 0.25, south: -0.433), vec2(-0.5, 0.866)),
    (spot(9, 9, east: 0.25, south: 0.433), vec2(-0.5, -0.866)),
    (spot(8, 5), vec2(-1, 0)),
  ] {
    pixel = pixel_at(tab, middle) - way * (reach / 2)
    still = saved_by(tab, is_finger, pixel, vec2(0, 0))
    expect (still is none) == (button == "Lay" or middle != spot(8, 5))
    expect saved_by(tab, is_finger, pixel, way * (reach - 0.1)) == still
    if button == "Lay" and middle != spot(8, 5) {
      expect saved_by(tab, is_finger, pixel, way * (reach + 0.1)) is not none
    }
  }
}

// ## A quick drag and a slow one

// Drags straight from each corner to the next, in this many evenly spaced moves.
fn drag_in(tab: BrowserTab, moves: Int, corners: [Vec2]) {
  pixels = corners.map(corner => pixel_at(tab, corner))
  point(tab, corners[0])
  tab.pointer_down()
  for i in 1..pixels.size {
    for move in 1..=moves {
      pixel = pixels[i - 1].mix(pixels[i], F32(move) / F32(moves))
      tab.point_at(css("#map"), pixel.x, pixel.y)
    }
  }

  tab.pointer_up()
}

test "a drag that goes straight back lays nothing, in however few moves" {
  set_time_limit(480s)
  tab = open_for(false)
  for moves in [40, 8, 3, 2, 1] {
    drag_in(tab, moves, [spot(8, 2), spot(13, 2), spot(8, 2)])
    expect rail_left(tab) == untouched and tab.is_disabled("Undo")
  }
}

test "a straight drag from Dimmock lays the same six pieces, in however few moves" {
  set_time_limit(480s)
  tab = open_for(false)
  for moves in [40, 8, 5, 3, 2, 1] {
    drag_in(tab, moves, [spot(8, 12), spot(13, 10)])
    saved = tab.stored(:local, "progress") else panic("a drag is saved")
    tracks =
      json.parse(saved).at("work").at("monday").at("sketch").at("tracks").decode<List<Track>>()
    expect rail_left(tab) == "21 of 72 to spare"
    expect tracks_through([248, 249, 229, 230, 211, 212, 213]).all(track => tracks.has(track))
    tab.click("Undo")
  }
}
