import json
import shading
import test_tabs { becomes_true, css, open_tab, wait }
import ./days/week { Weekday }
import ./draw/colors
import ./draw/traffic { Traffic }
import ./looking {
  brightness, drag, hue, look, look_at_chart, open_page, open_saved, pixels_between, point,
  rail_left, redraw, save_of, show_time, spot, summary,
}
import ./rules/network { Track }
import ./rules/plan { Sketch }
import ./ui/progress { Work }

with test_tabs

test "the country is drawn where its map says" {
  set_time_limit(480s)
  tab = open_page()
  tab.click("Pause")
  show_time(tab, 9, 3)
  expect hue(look(tab, spot(1, 7))) == :blue  // The river.
  expect hue(look(tab, spot(10, 9))) == :green  // A field.
  expect hue(look(tab, spot(8, 5))) == :gray  // The middle of a track.
  expect hue(look(tab, spot(8, 2, east: 0.25))) == :gray  // Cobnut's yard.
  expect hue(look(tab, spot(8, 2, east: -0.05, south: 0.26))) == :blue  // A dash of its wish.
  expect hue(look(tab, spot(18, 1))) == :gray  // A mountain.
  expect hue(look(tab, spot(5, 11, east: 0.2, south: -0.1))) == :red  // The crown of an oak.
  expect hue(look(tab, spot(2, 4, south: -1))) == :red  // The roof of Ashby's station.
  expect hue(look(tab, spot(17, 4, east: 0.2, south: -0.5))) == :violet  // The tunnel's mouth.
  expect hue(look(tab, spot(17, 10, east: 0.2, south: -0.5))) == :violet  // Its exit.
}

test "the day plays in both directions, and can be scrubbed into the night" {
  set_time_limit(480s)
  tab = open_page()
  show_time(tab, 12)
  noon = brightness(look(tab, spot(10, 9)))
  tab.click("Play")
  wait(1200ms)
  expect tab.texts(css("#clock")) == ["12:30"]
  tab.click("Play backward")
  tab.click("4×")
  wait(1200ms)
  expect tab.texts(css("#clock")) == ["10:15"]

  show_time(tab, 1)
  wait(1s)
  expect tab.texts(css("#clock")) == ["01:00"]
  expect 30 < brightness(look(tab, spot(10, 9))) < noon - 50
  expect hue(look(tab, spot(2, 4, east: 0.27, south: -0.7))) == :yellow       // A lit window.
  expect look(tab, spot(2, 4, south: 0.6)).r > look(tab, spot(10, 9)).r + 40  // Its lamplight.
}

test "an acorn and its older self are on opposite banks, and the piles tell what's been sent" {
  set_time_limit(480s)
  tab = open_page()

  // Ashby's second acorn leaves at 03:30, and has gone five places east by 04:45. It enters the
  // tunnel at 07:45 and leaves it at 03:45, so by then it has also gone four places west.
  show_time(tab, 4, 45)
  expect hue(look(tab, spot(6, 5, south: -0.22))) == :yellow
  expect hue(look(tab, spot(5, 5, south: -0.22))) != :yellow
  expect hue(look(tab, spot(13, 10, east: 0.08, south: -0.17))) == :yellow

  // The middle of the thread between those two is over the river.
  expect [0, 1, 2, 3, 4, 5, 6, 7].any(
    i => look(tab, spot(9, 6, east: 0.32, south: 0.02 * F32(i) - 0.21)).r > 150
  )

  // Elmstead's first is delivered before it's sent, so it's in Fernhill's pile already.
  expect hue(look(tab, spot(13, 12, east: 0.75, south: -0.45))) == :red
  expect hue(look(tab, spot(13, 12, east: 1.3, south: -0.45))) != :red

  // Cobnut's have no track, and wither where they lie.
  on_shelf = spot(8, 2, east: -1.2, south: -0.45)
  expect hue(look(tab, on_shelf)) == :blue
  show_time(tab, 15)
  expect hue(look(tab, on_shelf)) == :gray
}

test "every acorn that's on the track is in the picture, doubles included" {
  set_time_limit(480s)
  tab = open_page()
  tab.click("Tue")
  tab.click("Show an answer")
  show_time(tab, 9, 7)

  puzzle = week.puzzle_for(:tuesday)
  plan = puzzle.start.rebuilt(puzzle.answer)
  riders = Traffic(plan, puzzle.book(plan)).acorns(36.0 + 7.0 / 15.0).filter(one => one.wagon == 1)
  expect riders.size == 16
  expect riders.any(one => riders.count(other => other.booking_index == one.booking_index) == 2)
  for rider in riders {
    nut = look(tab, rider.center() + shading.vec2(0, 0.07))
    expect nut.r > 200
      and hue(nut) == if rider.color == colors.of_order(0) { :yellow } else { :red }
  }
}

test "a held acorn stands aside, and a ring spreads from a portal that one has left" {
  set_time_limit(480s)
  tab = open_page()
  (queue, ring) = (spot(2, 4, east: 0.29, south: 0.06), spot(17, 10, east: 0.53, south: -0.42))
  show_time(tab, 3, 7)
  (waiting, unlit) = (look(tab, queue), look(tab, ring))
  show_time(tab, 3, 52)
  expect hue(waiting) == :yellow and waiting.r > look(tab, queue).r + 40
  expect look(tab, ring).b > unlit.b + 40
}

test "the pointer picks out all of an acorn's selves, and pegs the places around it" {
  set_time_limit(480s)
  tab = open_page()
  halo = spot(13, 10, east: 0.51, south: -0.3)
  show_time(tab, 4, 45)
  expect brightness(look(tab, halo)) < 160 and brightness(look(tab, spot(7, 4))) < 160
  point(tab, spot(6, 5, south: -0.25))
  redraw(tab)
  expect brightness(look(tab, halo)) > 200 and brightness(look(tab, spot(7, 4))) > 200
}

test "the panel lists the orders, and books them again when a tunnel is wound" {
  set_time_limit(480s)
  tab = open_page()
  expect tab.texts(css("li strong"))
    == ["Ashby → Birchley", "Elmstead → Fernhill", "Cobnut → Dimmock"]
  expect tab.texts(css(".terms")) == [
    "Sent 03:00–18:30, due 5 h later",
    "Sent 05:00–22:00, due 1 h before sending",
    "Sent 08:00–21:00, due 2 h before sending",
  ]
  expect tab.texts(css(".tally")) == ["32/32", "18/18", "0/14"]
  expect tab.texts(css("#on-time")) == ["50 of 64 on time"]

  // Elmstead's ride takes 2 h 30 min, so a tunnel of 2 hours gets it there 30 minutes after
  // sending.
  tab.type("Bygone Tunnel", "2")
  expect tab.texts(css("#hours-left")) == ["8 h to spare"]
  expect tab.texts(css(".trouble"))[1..]
    == ["1 h 30 min late, even on clear lines.", "There's no way there within the day."]
  expect tab.texts(css(".sign"))[5..] == ["Fernhill", "Bygone In, −2 h", "Bygone Out"]
}

test "both of a tunnel's signs name it, and no sign hides another on a phone" {
  set_time_limit(480s)
  tab = open_page()
  tab.click("Fri")
  expect tab.texts(css(".sign"))[3..] == [
    "Bygone In, −4 h", "Bygone Out", "Erstwhile In, shut", "Erstwhile Out", "Yore In, shut",
    "Yore Out",
  ]

  tab.resize(390, 800)
  for day in Weekday.all {
    tab.click(day.label)
    wait(50ms)
    signs = tab.bounding_boxes(css(".sign"))
    for i, sign in signs { expect signs[..i].all(other => not other.overlaps(sign)) }
  }
}

test "each card has its own tally and its own reason" {
  tab = open_tab("/")
  tab.click("Wed")
  tab.click("Show an answer")
  expect tab.texts(css(".tally, .trouble")) == ["20/20", "18/18", "14/14", "18/18"]

  // Birchley's acorns spend 4 h 15 min on the track, and are due 6 h before they're sent.
  tab.type("Bygone Tunnel", "10")
  expect tab.texts(css(".tally, .trouble"))
    == ["20/20", "0/18", "15 min late, even on clear lines.", "14/14", "18/18"]

  // The last three now reach the bridge once Ashby's, whose turns come first, have filled it.
  tab.type("Bygone Tunnel", "11")
  expect tab.texts(css(".tally, .trouble"))
    == ["20/20", "15/18", "The way is fully booked when it's needed.", "14/14", "18/18"]
}

test "README.md's example solves Monday, and each step shows what it says" {
  set_time_limit(480s)
  tab = open_page()
  expect summary(tab) == ["27 of 72 to spare", "−4 h", "50 of 64 on time"]
  drag(tab, [spot(8, 2), spot(13, 2)])
  expect rail_left(tab) == "22 of 72 to spare"
  expect tab.texts(css(".trouble")) == ["There's no way there within the day."]
  drag(tab, [spot(8, 12), spot(13, 10)])
  expect rail_left(tab) == "16 of 72 to spare"
  expect tab.texts(css(".trouble")) == ["3 h late, even on clear lines."]
  tab.type("Bygone Tunnel", "8")
  expect summary(tab) == ["16 of 72 to spare", "−8 h", "64 of 64 on time", "Mon"]
  expect tab.texts(css("#praise")) == ["All on time! 32 acorns arrived before being sent."]
}

test "Monday is solved by two drags and the tunnel's dial" {
  set_time_limit(480s)
  tab = open_page()
  drag(tab, [spot(8, 2), spot(13, 2)])
  drag(tab, [spot(8, 12), spot(10, 10), spot(13, 10)])
  expect tab.texts(css("#rail-left")) == ["16 of 72 to spare"]
  tab.type("Bygone Tunnel", "8")
  expect tab.texts(css("#on-time")) == ["64 of 64 on time"]
  show_time(tab, 7)
  expect hue(look(tab, spot(10, 2))) == :gray

  tab.click("Lift")
  drag(tab, [spot(9, 2, east: 0.4), spot(10, 2, east: 0.6)])
  expect tab.texts(css("#on-time")) == ["50 of 64 on time"]
  redraw(tab)
  expect hue(look(tab, spot(10, 2, south: 0.15))) == :green
  tab.click("Undo")
  expect tab.texts(css("#on-time")) == ["64 of 64 on time"]
  tab.click("Start over")
  expect tab.texts(css("#rail-left")) == ["27 of 72 to spare"]
}

test "a pinch zooms the map about the fingers, and lays no track" {
  set_time_limit(480s)
  tab = open_page()
  (map, cobnut) = (css("#map"), css(".sign", text: "Cobnut"))
  before = tab.bounding_box(cobnut)
  tab.finger_down(map, 350.0, 200.0)
  tab.finger_down(map, 450.0, 200.0, finger: 2)
  tab.finger_move(map, 250.0, 200.0)
  tab.finger_up()
  tab.finger_up(finger: 2)

  // The second finger stayed still, so everything is now twice as far from it.
  after = tab.bounding_box(cobnut)
  expect (after.x + after.width / 2.0 - 450.0 - (before.x + before.width / 2.0 - 450.0) * 2.0).abs()
    < 2.0
  expect tab.texts(css("#rail-left")) == ["27 of 72 to spare"]
}

test "each day has its own puzzle, which its answer solves" {
  set_time_limit(480s)
  tab = open_page()
  tab.click("Wed")
  expect tab.texts(css("h2")) == ["The Morning Rush"]
  expect tab.is_disabled("Undo")
  tab.click("Show an answer")
  expect tab.texts(css("#on-time")) == ["70 of 70 on time"]

  // The bridge's eastbound line is booked solid in the morning, and its westbound line isn't.
  (eastbound, westbound) =
    (spot(10, 6, east: 0.5, south: -0.15), spot(10, 6, east: 0.5, south: 0.15))
  show_time(tab, 10)
  expect hue(look(tab, eastbound)) == :red and look(tab, eastbound).r > 190
  expect look(tab, westbound).r < 150
  expect hue(look(tab, spot(10, 3))) == :blue  // This was a field on Monday.
  show_time(tab, 20)
  expect look(tab, eastbound).r < 150
}

test "the chart has a line for each ride, and a needle at the present" {
  set_time_limit(480s)
  tab = open_page()
  show_time(tab, 1)
  expect brightness(look_at_chart(tab, 1.0, 10.0)) > 200
  expect hue(look_at_chart(tab, 5.0, 7.5)) == :yellow   // Ashby's second acorn is here then.
  expect brightness(look_at_chart(tab, 3.5, 7.5)) < 70  // Nothing has come so far yet.
}

test "clicking an acorn follows it, and the clock runs back while it's in the tunnel" {
  set_time_limit(480s)
  tab = open_page()
  tab.type("Time of day", "{9 * 60 + 15}")
  from_afar = pixels_between(tab, "Fernhill", "Bygone Out")
  drag(tab, [spot(14, 2, south: -0.1)])
  expect tab.texts(css("article li")) == [
    "09:00 Sent from Elmstead",
    "10:15 Goes into Bygone Tunnel",
    "06:15 Comes out",
    "07:30 Reaches Fernhill, 2 h 45 min older",
  ]
  expect tab.texts(css("#rail-left")) == ["27 of 72 to spare"]

  tab.set_frame_rate(10)
  tab.click("4×")
  expect becomes_true(4s, () => tab.count(css("li.ahead")) == 1)
  expect tab.texts(css("#clock")) == ["06:15"] and tab.is_visible("Stop following")

  // The map has closed in, and the chart picks out this one ride.
  expect (pixels_between(tab, "Fernhill", "Bygone Out") / from_afar - 1.6).abs() < 0.05
  tab.click("Pause")
  tab.set_frame_rate(60)
  wait(100ms)
  redraw(tab)
  expect brightness(look_at_chart(tab, 9.125, 13.5)) > 200
  expect look_at_chart(tab, 5.0, 7.5).r < 130
  tab.click("Tue")
  expect not tab.is_visible("Stop following")
}

test "a solved day is stamped, and each day's work outlasts a reload" {
  tab = open_tab("/")
  expect not tab.is_visible("Next day") and tab.count(css(".solved")) == 0
  tab.click("Show an answer")

  // Those are Elmstead's 18 and Cobnut's 14.
  expect tab.texts(css("#praise")) == ["All on time! 32 acorns arrived before being sent."]
  tab.click("Next day")
  tab.type("Bygone Tunnel", "2")
  tab.reload()
  expect tab.texts(css("h2")) == ["Round and Round"] and tab.value("Bygone Tunnel") == "2"
  expect tab.texts(css(".solved")) == ["Mon"]
  tab.click(css(".solved"))
  expect tab.texts(css("#on-time")) == ["64 of 64 on time"]
}

// The tally, the reasons, the days that are ticked and every row of the ledger, which draws only
// those that have been scrolled to.
fn outcome(tab: test_tabs.BrowserTab) -> List<Text> {
  panel = tab.texts(css("#on-time, .tally, .trouble, .solved"))
  tab.click("Ledger")
  var rows = List<Text>()
  for _ in 0..12 {
    rows += tab.texts(css("tbody tr")).filter(row => row.contains("→") and not rows.has(row))
    tab.scroll_by(css("dialog table"), 0.0, 350.0)
    wait(50ms)
  }

  tab.click("Close")
  expect rows.size == 86
  panel + rows
}

test "a piece that's lifted and drawn back, from either end, leaves the day as it was" {
  set_time_limit(480s)
  tab = open_page()
  tab.click("Sat")
  tab.click("Show an answer")
  tab.type("Yore Tunnel", "4")
  tab.type("Bygone Tunnel", "6")
  before = outcome(tab)
  for (from, to) in [(15, 16), (16, 15)] {
    tab.click("Lift")
    drag(tab, [spot(15, 4, east: 0.45), spot(15, 4, east: 0.6)])
    expect tab.texts(css("#rail-left")) == ["5 of 52 to spare"]
    tab.click("Lay")
    drag(tab, [spot(from, 4), spot(to, 4)])
    expect tab.texts(css("#rail-left")) == ["4 of 52 to spare"]
    expect outcome(tab) == before
  }

  tab.click("Undo")
  tab.click("Redo")
  expect outcome(tab) == before
  tab.reload()
  expect outcome(tab) == before
}

test "a Saturday that was saved unsolved, for the order of its pieces, gets its tick back" {
  relaid = Track.between(95, 96)
  tracks = week.puzzle_for(:saturday).answer.tracks.filter(track => track != relaid) + [relaid]
  work = Work { sketch: Sketch { tracks, hours: [6, 5, 4] }, is_solved: false }
  tab = open_saved(save_of(:saturday, [(:saturday, json.encode(work))]))
  expect tab.texts(css("#rail-left, #on-time")) == ["4 of 52 to spare", "86 of 86 on time"]
  expect tab.texts(css(".solved")) == ["Sat"]
}

test "a saved day is ticked just when its board solves it, whatever tick it was saved with" (
  day: Weekday,
  seed: u32,
  is_a_piece_short: Bool,
  was_ticked: Bool,
  is_in_order: Bool,
) {
  set_time_limit(120s)
  puzzle = week.puzzle_for(day, seed)
  laid = puzzle.answer.tracks.reversed()[Int(is_a_piece_short)..]
  tracks: List<Track> = if is_in_order { laid.sorted() } else { laid }
  work = Work { sketch: Sketch { ..puzzle.answer, tracks }, is_solved: was_ticked, seed }
  other_day: Weekday = if day == :monday { :tuesday } else { :monday }
  tab = open_saved(save_of(other_day, [(day, json.encode(work))]))
  is_ticked = tab.texts(css(".solved")) == [day.label]

  tab.click(css("[role=tab]", text: day.label))
  rail = puzzle.start.budget.rail
  expect tab.texts(css("#rail-left")) == ["{rail - tracks.size} of {rail} to spare"]
  expect is_ticked == (tab.count(css("#praise")) == 1)
}

test "a dial stops at the hours that the other tunnels leave it" {
  tab = open_tab("/")
  expect tab.is_visible("This page needs WebGPU.")
  tab.click("Thu")
  tab.type("Erstwhile Tunnel", "7")
  tab.type("Erstwhile Tunnel", "8")
  expect tab.texts(css("output")) == ["−5 h", "−3 h"] and tab.value("Erstwhile Tunnel") == "3"
}

test "Sunday has one country after another, and remembers which is open" {
  set_time_limit(480s)
  tab = open_tab("/")
  tab.click("Sun")
  tab.click("Show an answer")
  expect tab.texts(css(".solved")) == ["Sun"]
  tab.click("Another country")
  tab.reload()
  expect tab.texts(css("h2")) == ["Sunday Special No. 2"] and tab.count(css(".solved")) == 0
}

test "a bridge shows before it has track, a shut tunnel is dark, and a lost GPU is replaced" {
  set_time_limit(480s)
  tab = open_page()
  tab.click("Sat")
  tab.lose_gpu(missing_for: 1s)
  wait(2100ms)
  show_time(tab, 12)
  expect hue(look(tab, spot(10, 10, east: 0.5))) is :yellow | :red
  expect hue(look(tab, spot(10, 11))) == :blue
  expect brightness(look(tab, spot(7, 11, east: 0.2, south: -0.5))) < 30
}

test "the ledger lists each parcel, and can follow one" {
  set_time_limit(480s)
  tab = open_tab("/")
  tab.click("Ledger")
  expect tab.texts(css("td"))[..7]
    == ["Elmstead → Fernhill", "05:00", "04:00", "03:30", "2 h 45 min", "1", "Follow"]
  expect tab.texts(css("td"))[21..25] == ["Cobnut → Dimmock", "08:00", "06:00", "refused"]

  // One of Elmstead's has the tunnel at 07:15, so Ashby's first is held back for a tick.
  tab.click("Follow the 03:00 Ashby → Birchley")
  expect tab.texts(css("article li"))[..3]
    == ["03:00 Sent from Ashby", "03:00 Waits at Ashby", "07:30 Goes into Bygone Tunnel"]
}

test "the keys step the clock and undo a change" {
  tab = open_tab("/")
  tab.type("Time of day", "605")
  tab.click("Show an answer")
  tab.press(".")
  expect tab.texts(css("#clock")) == ["10:15"]
  tab.press(",")
  tab.press(",")
  expect tab.texts(css("#clock")) == ["09:45"]
  tab.press("ctrl+z")
  expect tab.texts(css("#on-time")) == ["50 of 64 on time"]
}

test "the page fits a phone" {
  set_time_limit(480s)
  tab = open_tab("/")
  tab.resize(390, 800)
  expect not tab.overflows_horizontally(css("html"))
  expect tab.bounding_box(css("#map")).width == 390.0
}

test "no run of random clicks makes the page panic" {
  set_time_limit(480s)
  open_tab("/").run_random_steps(60)
}
