import shading { vec2 }
import test_tabs { BoundingBox, BrowserTab, css, open_tab, wait }
import ../days/tuesday
import ../draw/layout { center_of }
import ../draw/lights
import ../draw/traffic { Traffic }
import ../looking { cobnut_shelf, drag, open_page, point, rail_left, spot }

with test_tabs

// A frame at this rate is less than a step of the ride, even at 4×.
const frame = 100ms

// Follows one of Ashby's acorns or its ghost at 4×, on Tuesday's answer with Bygone at these hours.
fn follow(tab: BrowserTab, window: BoundingBox, hours: Int, sent: Str, button: Str = "Follow the") {
  tab.resize(window.width.to_int_clamped(), window.height.to_int_clamped())
  tab.set_frame_rate(10)
  tab.click("Tue")
  tab.click("Show an answer")
  tab.type("Bygone Tunnel", "{hours}")
  tab.click("4×")
  tab.click("Ledger")
  tab.click("{button} {sent} Ashby → Birchley")
}

fn window_of(width: Int, height: Int) -> BoundingBox {
  BoundingBox { x: 0.0, y: 0.0, width: F64(width), height: F64(height) }
}

// This allows half a pixel, since a box scrolls by whole ones.
fn is_within(inner: BoundingBox, outer: BoundingBox) -> Bool {
  inner.x >= outer.x - 0.5
    and inner.y >= outer.y - 0.5
    and inner.x + inner.width <= outer.x + outer.width + 0.5
    and inner.y + inner.height <= outer.y + outer.height + 0.5
}

// Says whether each line is in view. "Stop following" always has to be.
fn lines_in_view(tab: BrowserTab, window: BoundingBox) -> List<Bool> {
  boxes = tab.bounding_boxes(css("article, article ol, article li, article > button"))
  (ticket, list, button) = (boxes[0], boxes[1], boxes[boxes.size - 1])
  expect is_within(button, ticket) and is_within(button, window)
  boxes[2..boxes.size - 1].map(line => [list, ticket, window].all(outer => is_within(line, outer)))
}

fn lines_inked(tab: BrowserTab) -> Int { tab.count(css("article li:not(.ahead)")) }

fn expect_in_view(tab: BrowserTab, window: BoundingBox) {
  expect lines_in_view(tab, window)[max(lines_inked(tab) - 1, 0)]
}

// Where the rings of a trip's selves are in the window. Two signs tell where the camera is.
fn rings_of(tab: BrowserTab, traffic: Traffic, trip: Size) -> List<BoundingBox> {
  (ashby, birchley) =
    (center_of(traffic.network.stations[0]), center_of(traffic.network.stations[1]))
  signs = tab.bounding_boxes(css(".sign"))
    .map(sign => vec2(F32(sign.x + sign.width / 2.0), F32(sign.y + sign.height / 2.0)))
  scale = (signs[0].x - signs[1].x) / (ashby.x - birchley.x)
  minutes = tab.value("Time of day").to_int() else panic("the slider has a number")
  selves = traffic.acorns(F32(minutes) / 15).filter(acorn => acorn.booking == u32(trip))
  lights.halos(selves).map(ring => {
    radius = ring.radius + 0.06
    corner = signs[0] + (ring.at - ashby + vec2(-radius, 1.4 - radius)) * scale
    side = F64(radius * 2 * scale)
    BoundingBox { x: F64(corner.x), y: F64(corner.y), width: side, height: side }
  })
}

test "on a phone, the ticket never lies over the acorn that's followed, or its ring" {
  set_time_limit(480s)
  puzzle = tuesday.new()
  plan = puzzle.start.rebuilt(puzzle.answer)
  traffic = Traffic(plan, puzzle.book(plan))
  trip = traffic.trips.find_where(
    one => one.booking.parcel.order == 0 and one.booking.parcel.sent == 48
  ) else panic("it's booked")

  tab = open_page()
  follow(tab, window_of(390, 800), 3, "12:00")
  lines = tab.texts(css("article li"))
  expect lines.size == 10 and lines.last() == "08:30 Reaches Birchley, 9 h 30 min older"
  while lines_inked(tab) < 10 {
    wait(frame)
    (map, ticket) = (tab.bounding_box(css("#map")), tab.bounding_box(css("article")))
    rings = rings_of(tab, traffic, trip).filter(ring => ring.overlaps(map))
    is_in_tunnel = lines[max(lines_inked(tab) - 1, 0)].contains("Goes into")
    expect is_in_tunnel or rings.any(ring => is_within(ring, map))

    // What's beyond the map's edge isn't drawn.
    expect rings.all(ring => not (ring.overlaps(ticket) and ticket.overlaps(map)))
  }
}

test "a long ticket keeps its last inked line and its button in view, there and back" {
  set_time_limit(480s)
  window = window_of(each(1280, 390), 800)
  tab = open_tab("/")
  follow(tab, window, 2, "08:00")
  lines = tab.texts(css("article li"))
  expect lines.size == 38 and lines[0] == "08:00 Sent from Ashby"
  expect lines[37] == "05:00 Reaches Birchley, 37 h 30 min older"
  while lines_inked(tab) < 38 {
    wait(frame)
    expect_in_view(tab, window)
  }

  tab.click("Play backward")
  while lines_inked(tab) > 0 {
    wait(frame)
    expect_in_view(tab, window)
  }
}

// The widths are on both sides of each one at which the page's layout changes.
test "in any window, all of the ticket is in view, and none of it is over the map or a control" {
  set_time_limit(480s)
  tab = open_tab("/")
  (sent, button) = each(("08:00", "Follow the"), ("12:00", "Why? The"))
  follow(tab, window_of(390, 800), 2, sent, button: button)
  for width in [390, 480, 560, 561, 720, 721, 800, 860, 861, 1024, 1280, 2560] {
    for height in [800, 860, 1024, 1180, 1600] {
      window = window_of(width, height)
      tab.resize(width, height)
      wait(frame * 4)
      (map, ticket) = (tab.bounding_box(css("#map")), tab.bounding_box(css("article")))
      expect tab.bounding_boxes(css("#map, header, footer, .panel"))
        .all(part => not part.overlaps(ticket))
      expect is_within(ticket, window) and is_within(map, window) and map.height > 290.0
      expect_in_view(tab, window)
    }
  }
}

test "any line can be scrolled to while the ride is paused, and playing on comes back" {
  set_time_limit(480s)
  window = window_of(each(1280, 390), 800)
  tab = open_tab("/")
  follow(tab, window, 2, "08:00")
  wait(3s)
  tab.click("Pause")
  expect_in_view(tab, window)

  tab.scroll_by(css("article ol"), 0.0, -2000.0)
  var seen = Set<Int>()
  for _ in 0..8 {
    wait(frame * 3)
    for line, is_in_view in lines_in_view(tab, window) {
      if is_in_view { seen.add(line) }
    }

    if seen.size < 38 { tab.scroll_by(css("article ol"), 0.0, 100.0) }
  }

  expect seen.size == 38 and not lines_in_view(tab, window)[lines_inked(tab) - 1]
  tab.click("Play")
  wait(frame)
  expect_in_view(tab, window)
}

test "the inked line stays in view when the window changes during a pause" {
  set_time_limit(480s)
  tab = open_tab("/")
  follow(tab, window_of(1280, 1600), 2, "08:00")
  wait(15s)
  tab.click("Pause")
  tab.resize(390, 800)
  wait(frame)
  expect_in_view(tab, window_of(390, 800))
}

test "the ticket scrolls itself, and never the page" {
  set_time_limit(480s)
  tab = open_tab("/")
  follow(tab, window_of(390, 800), 2, "08:00")
  tab.resize(390, 400)
  before = tab.bounding_box(css("header"))
  wait(3s)
  expect tab.bounding_box(css("header")) == before
}

fn expect_wrong_in_view(tab: BrowserTab, window: BoundingBox) {
  wrong = tab.bounding_box(css("#wrong"))
  expect is_within(wrong, tab.bounding_box(css("article"))) and is_within(wrong, window)
}

test "a ghost's ticket gives its hold-up before it has moved, and keeps that in view to the end" {
  set_time_limit(480s)
  window = window_of(each(1280, 390), 800)
  tab = open_tab("/")
  follow(tab, window, 2, "12:00", button: "Why? The")
  hold_up = "09:45 Held up for 9 steps, through Bygone Tunnel, by the 08:00 Ashby → Birchley Follow"
  expect lines_inked(tab) == 0
  expect tab.texts(css("#wrong p")) == ["Fully booked: 9 clashes, in 1 hold-up.", hold_up]
  lines = tab.texts(css("article li"))
  expect lines.count(line => line.contains("Goes into Bygone")) == 18 and lines.has(hold_up)
  expect lines.last() == "09:00 Would reach Birchley, 37 h 30 min older"
  while lines_inked(tab) < lines.size {
    expect_wrong_in_view(tab, window)
    wait(frame * 5)
    expect_in_view(tab, window)
  }

  expect_wrong_in_view(tab, window)
}

test "on a phone, a card's Why? comes back up to the map and the ticket" {
  set_time_limit(480s)
  window = window_of(390, 800)
  tab = open_tab("/")
  tab.resize(390, 800)
  tab.scroll_by(css("html"), 0.0, 2000.0)
  expect not is_within(tab.bounding_box(css("#map")), window)
  tab.click("Why? Cobnut → Dimmock")
  wait(frame)
  expect tab.bounding_boxes(css("#map, article")).all(part => is_within(part, window))
  expect_wrong_in_view(tab, window)
}

test "on a phone, the ticket stays in view through a drag and Undo, and a click on grass closes it" {
  set_time_limit(480s)
  window = window_of(390, 800)
  tab = open_page()
  tab.resize(390, 800)
  wait(50ms)
  drag(tab, [cobnut_shelf])
  wait(50ms)
  asked = tab.texts(css("article"))
  expect asked[0].contains("Cobnut → Dimmock")

  point(tab, spot(11, 1))
  tab.pointer_down()
  for column in [12, 13] {
    point(tab, spot(column, 1))
    wait(50ms)
    expect is_within(tab.bounding_box(css("article")), window)
  }

  tab.pointer_up()
  expect rail_left(tab) == "25 of 72 to spare" and tab.texts(css("article")) == asked
  expect is_within(tab.bounding_box(css("article")), window)
  tab.press("ctrl+z")
  expect rail_left(tab) == "27 of 72 to spare" and tab.texts(css("article")) == asked
  drag(tab, [spot(10, 3)])
  wait(50ms)
  expect rail_left(tab) == "27 of 72 to spare" and tab.count(css("article")) == 0
}

test "as an answer changes, its last line is in view, and the map and the dial stay still" {
  set_time_limit(480s)
  window = window_of(each(1280, 720, 390), 800)
  tab = open_tab("/")
  follow(tab, window, 2, "12:00", button: "Why? The")
  tab.scroll_by(css("html"), 0.0, -2000.0)
  still = css("#map, .dial input")
  before = tab.bounding_boxes(still)
  for (hours, title) in [(3, "On time"), (1, "Left"), (0, "Left"), (2, "Left")] {
    tab.type("Bygone Tunnel", "{hours}")
    tab.scroll_by(css("html"), 0.0, -2000.0)
    wait(frame)
    expect tab.has_text(css("article h3"), title) and tab.bounding_boxes(still) == before
    expect_wrong_in_view(tab, window)
    if hours > 0 { expect lines_in_view(tab, window).last() == true }
  }
}
