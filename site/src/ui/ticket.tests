import shading { vec2 }
import test_tabs { BoundingBox, BrowserTab, css, open_tab, wait }
import ../days/tuesday
import ../draw/layout { center_of }
import ../draw/lights
import ../draw/traffic { Traffic }
import ../looking {
  expect_wrong_in_view, follow_on_tuesday, is_within, lines_in_view, open_page, window_of,
}

with test_tabs

// A frame at this rate is less than a step of the ride, even at 4×.
const frame = 100ms

fn lines_inked(tab: BrowserTab) -> Int { tab.count(css("article li:not(.ahead)")) }

fn expect_in_view(tab: BrowserTab, window: BoundingBox) {
  expect lines_in_view(tab, window)[max(lines_inked(tab) - 1, 0)]
}

// Where the rings of a trip's selves are in the window. Two signs tell where the camera is.
fn rings_of(tab: BrowserTab, traffic: Traffic, trip: Size) -> List<BoundingBox> {
  (ashby, birchley) =
    (center_of(traffic.network.stations[0]), center_of(traffic.network.stations[1]))
  signs = tab.bounding_boxes(css(".sign"))
    .map(sign => vec2(F32(sign.x + sign.width / 2.0), F32(sign.y + sign.height / 2.0)))
  scale = (signs[0].x - signs[1].x) / (ashby.x - birchley.x)
  minutes = tab.value("Time of day").to_int() else panic("the slider has a number")
  selves = traffic.acorns(F32(minutes) / 15).filter(acorn => acorn.booking_index == u32(trip))
  lights.halos(selves).map(ring => {
    radius = ring.radius + 0.06
    corner = signs[0] + (ring.at - ashby + vec2(-radius, 1.4 - radius)) * scale
    side = F64(radius * 2 * scale)
    BoundingBox { x: F64(corner.x), y: F64(corner.y), width: side, height: side }
  })
}

test "on a phone, the ticket never lies over the acorn that's followed, or its ring" {
  set_time_limit(480s)
  puzzle = tuesday.new()
  plan = puzzle.start.rebuilt(puzzle.answer)
  traffic = Traffic(plan, puzzle.book(plan))
  trip = traffic.trips.find_where(
    one => one.booking.parcel.order == 0 and one.booking.parcel.sent == 48
  ) else panic("it's booked")

  tab = open_page()
  follow_on_tuesday(tab, window_of(390, 800), 3, "12:00")
  lines = tab.texts(css("article li"))
  expect lines.size == 10 and lines.last() == "08:30 Reaches Birchley, 9 h 30 min older"
  while lines_inked(tab) < 10 {
    wait(frame)
    (map, ticket) = (tab.bounding_box(css("#map")), tab.bounding_box(css("article")))
    rings = rings_of(tab, traffic, trip).filter(ring => ring.overlaps(map))
    is_in_tunnel = lines[max(lines_inked(tab) - 1, 0)].contains("Goes into")
    expect is_in_tunnel or rings.any(ring => is_within(ring, map))

    // What's beyond the map's edge isn't drawn.
    expect rings.all(ring => not (ring.overlaps(ticket) and ticket.overlaps(map)))
  }
}

test "a long ticket keeps its last inked line and its button in view, there and back" {
  set_time_limit(480s)
  window = window_of(each(1280, 390), 800)
  tab = open_tab("/")
  follow_on_tuesday(tab, window, 2, "08:00")
  lines = tab.texts(css("article li"))
  expect lines.size == 38 and lines[0] == "08:00 Sent from Ashby"
  expect lines[37] == "05:00 Reaches Birchley, 37 h 30 min older"
  while lines_inked(tab) < 38 {
    wait(frame)
    expect_in_view(tab, window)
  }

  tab.click("Play backward")
  while lines_inked(tab) > 0 {
    wait(frame)
    expect_in_view(tab, window)
  }
}

// The widths are on both sides of each one at which the page's layout changes.
test "in any window, all of the ticket is in view, and none of it is over the map or a control" {
  set_time_limit(480s)
  tab = open_tab("/")
  (sent, button) = each(("08:00", "Follow the"), ("12:00", "Why? The"))
  follow_on_tuesday(tab, window_of(390, 800), 2, sent, button: button)
  for width in [390, 480, 560, 561, 720, 721, 800, 860, 861, 1024, 1280, 2560] {
    for height in [800, 860, 1024, 1180, 1600] {
      window = window_of(width, height)
      tab.resize(width, height)
      wait(frame * 4)
      (map, ticket) = (tab.bounding_box(css("#map")), tab.bounding_box(css("article")))
      expect tab.bounding_boxes(css("#map, header, footer, .panel"))
        .all(part => not part.overlaps(ticket))
      expect is_within(ticket, window) and is_within(map, window) and map.height > 290.0
      expect_in_view(tab, window)
    }
  }
}

test "any line can be scrolled to while the ride is paused, and playing on comes back" {
  set_time_limit(480s)
  window = window_of(each(1280, 390), 800)
  tab = open_tab("/")
  follow_on_tuesday(tab, window, 2, "08:00")
  wait(3s)
  tab.click("Pause")
  expect_in_view(tab, window)

  tab.scroll_by(css("article ol"), 0.0, -2000.0)
  var seen = Set<Int>()
  for _ in 0..8 {
    wait(frame * 3)
    for line, is_in_view in lines_in_view(tab, window) {
      if is_in_view { seen.add(line) }
    }

    if seen.size < 38 { tab.scroll_by(css("article ol"), 0.0, 100.0) }
  }

  expect seen.size == 38 and not lines_in_view(tab, window)[lines_inked(tab) - 1]
  tab.click("Play")
  wait(frame)
  expect_in_view(tab, window)
}

test "the inked line stays in view when the window changes during a pause" {
  set_time_limit(480s)
  tab = open_tab("/")
  follow_on_tuesday(tab, window_of(1280, 1600), 2, "08:00")
  wait(15s)
  tab.click("Pause")
  tab.resize(390, 800)
  wait(frame)
  expect_in_view(tab, window_of(390, 800))
}

test "the ticket scrolls itself, and never the page" {
  set_time_limit(480s)
  tab = open_tab("/")
  follow_on_tuesday(tab, window_of(390, 800), 2, "08:00")
  tab.resize(390, 400)
  before = tab.bounding_box(css("header"))
  wait(3s)
  expect tab.bounding_box(css("header")) == before
}

test "a ghost's ticket gives its hold-up before it has moved, and keeps that in view to the end" {
  set_time_limit(480s)
  window = window_of(each(1280, 390), 800)
  tab = open_tab("/")
  follow_on_tuesday(tab, window, 2, "12:00", button: "Why? The")
  hold_up = "09:45 Held up for 9 steps, through Bygone Tunnel, by the 08:00 Ashby → Birchley Follow"
  expect lines_inked(tab) == 0
  expect tab.texts(css("#wrong p")) == ["Fully booked: 9 clashes, in 1 hold-up.", hold_up]
  lines = tab.texts(css("article li"))
  expect lines.count(line => line.contains("Goes into Bygone")) == 18 and lines.has(hold_up)
  expect lines.last() == "09:00 Would reach Birchley, 37 h 30 min older"
  while lines_inked(tab) < lines.size {
    expect_wrong_in_view(tab, window)
    wait(frame * 5)
    expect_in_view(tab, window)
  }

  expect_wrong_in_view(tab, window)
}

test "on a phone, a card's Why? comes back up to the map and the ticket" {
  set_time_limit(480s)
  window = window_of(390, 800)
  tab = open_tab("/")
  tab.resize(390, 800)
  tab.scroll_by(css("html"), 0.0, 2000.0)
  expect not is_within(tab.bounding_box(css("#map")), window)
  tab.click("Why? Cobnut → Dimmock")
  wait(frame)
  expect tab.bounding_boxes(css("#map, article")).all(part => is_within(part, window))
  expect_wrong_in_view(tab, window)
}
