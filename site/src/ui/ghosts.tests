// Asking why an acorn was left behind, as the map and the chart show it.
import test_tabs { BrowserTab, TestColor, becomes_true, css, wait }
import ../looking {
  brightness, cobnut_shelf, drag, is_all_inked, is_paused_at, lit, look, look_at_chart, open_page,
  point, rail_left, redraw, ride_to_the_end, spot, ticket, turn_answer,
}

with test_tabs

fn is_clash_red(color: TestColor) -> Bool { color.r > 200 and color.g < 40 and color.b < 80 }

fn is_pale_blue(color: TestColor) -> Bool { brightness(color) > 180 and color.b > color.r }

// Lets the map draw back, and then draws it.
fn settle(tab: BrowserTab) {
  wait(1s)
  tab.set_frame_rate(60)
  wait(100ms)
  redraw(tab)
}

test "a ghost, its route and its clashes stay after its ride, and go once it's booked" {
  set_time_limit(480s)
  tab = open_page()
  turn_answer(tab, "Wed", 11)
  tab.set_frame_rate(10)
  tab.click("Why? Birchley → Dimmock")
  ride_to_the_end(tab)
  settle(tab)

  // These are the pieces of the eastbound line, from one before the bridge's western junction.
  pieces = List.filled_by(6, i => spot(8 + i, 6, east: 0.5, south: -0.15))
  (route, ghost) = (spot(3, 11, east: 0.5, south: -0.15), spot(17, 10, south: -0.42))
  expect pieces.map(at => is_clash_red(look(tab, at))) == [false, true, true, true, true, true]
  expect is_pale_blue(look(tab, route)) and is_pale_blue(look(tab, ghost))
  expect is_clash_red(look_at_chart(tab, 13.375, 11.5, reach: 0.0))
  expect is_pale_blue(look_at_chart(tab, 22.5, 3.5))

  tab.type("Bygone Tunnel", "12")
  redraw(tab)
  expect not pieces.any(at => is_clash_red(look(tab, at)))
  expect not is_pale_blue(look(tab, route)) and not is_pale_blue(look(tab, ghost))
  expect not is_clash_red(look_at_chart(tab, 13.375, 11.5, reach: 0.0))
  expect not is_pale_blue(look_at_chart(tab, 22.5, 3.5))
}

test "once a ghost has arrived, the first drag builds, and the ghost stays through Undo and Redo" {
  set_time_limit(480s)
  tab = open_page()
  turn_answer(tab, "Wed", 11)
  tab.set_frame_rate(10)
  tab.click("Why? Birchley → Dimmock")
  asked = ticket(tab)
  expect asked[0] == "Left behind: the 21:45 Birchley → Dimmock, due by 15:45"
  ride_to_the_end(tab)
  settle(tab)

  point(tab, spot(6, 2))
  tab.pointer_down()
  point(tab, spot(7, 2))
  for is_dragging in [true, false] {
    if not is_dragging { tab.pointer_up() }
    redraw(tab)
    expect rail_left(tab) == "2 of 32 to spare"
    expect ticket(tab) == asked and is_paused_at(tab, "15:15")
    expect is_pale_blue(look(tab, spot(17, 10, south: -0.42)))
    for column in 9..14 {
      expect is_clash_red(look(tab, spot(column, 6, east: 0.5, south: -0.15)))
    }

    expect is_clash_red(look_at_chart(tab, 13.375, 11.5, reach: 0.0))
  }

  tab.set_frame_rate(10)
  for (button, spare) in [("Undo", 3), ("Redo", 2)] {
    tab.click(button)
    expect rail_left(tab) == "{spare} of 32 to spare" and ticket(tab) == asked
  }

  tab.click("Play")
  expect becomes_true(5s, () => tab.texts(css("#clock"))[0].starts_with("22:"))
  expect ticket(tab) == asked

  tab.click("Start over")
  settle(tab)
  expect ticket(tab) == [] and not is_clash_red(look(tab, spot(11, 6, east: 0.5, south: -0.15)))
  expect not is_clash_red(look_at_chart(tab, 13.375, 11.5, reach: 0.0))
}

fn pixels_between_villages(tab: BrowserTab) -> F64 {
  tab.bounding_box(css(".sign", text: "Dimmock")).x
    - tab.bounding_box(css(".sign", text: "Birchley")).x
}

test "the map closes in on a ghost, and the clock runs back while it's in the tunnel" {
  set_time_limit(480s)
  tab = open_page()
  turn_answer(tab, "Wed", 10)
  tab.set_frame_rate(10)
  from_afar = pixels_between_villages(tab)
  tab.click("Why? Birchley → Dimmock")
  expect becomes_true(10s, () => tab.texts(css("#clock")) == ["18:45"])
  expect (pixels_between_villages(tab) / from_afar - 1.6).abs() < 0.05
  expect becomes_true(5s, () => tab.count(css("li.ahead")) == 1)
  expect tab.texts(css("#clock")) == ["09:00"]
}

fn is_ringed(tab: BrowserTab, column: Int, row: Int) -> Bool {
  is_clash_red(look(tab, spot(column, row, south: 0.7)))
}

test "with no way, the places in reach are lit, and the destination is ringed" {
  set_time_limit(480s)
  tab = open_page()
  tab.click("Fri")
  tab.type("Time of day", "720")
  (first, second) = (List.filled_by(6, i => (2 + i, 3)), List.filled_by(6, i => (12 + i, 3)))
  places = first + second + [(1, 3), (8, 3), (11, 3), (10, 9), (16, 6)]

  tab.click("Why? Ashby → Cobnut")
  redraw(tab)
  expect lit(tab, places) == first + second and is_ringed(tab, 10, 9) and not is_ringed(tab, 2, 3)
  tab.click("Why? Birchley → Ashby")
  redraw(tab)
  expect lit(tab, places) == second and is_ringed(tab, 2, 3) and not is_ringed(tab, 10, 9)
  tab.click("Stop following")
  redraw(tab)
  expect lit(tab, places) == [] and not is_ringed(tab, 2, 3)
}

test "with no way, the lights stay through building, and spread along track as it's drawn" {
  set_time_limit(480s)
  tab = open_page()
  tab.click("Fri")
  tab.type("Time of day", "720")
  tab.click("Why? Ashby → Cobnut")
  asked = ticket(tab)
  expect asked[0] == "Left behind: the 11:00 Ashby → Cobnut, due by 06:00"
  in_reach = List.filled_by(6, i => (2 + i, 3)) + List.filled_by(6, i => (12 + i, 3))
  places = in_reach + [(17, 4), (10, 9), (12, 9)]

  tab.type("Erstwhile Tunnel", "3")
  for (tool, spare) in [("Lay", 18), ("Lift", 20)] {
    tab.click(tool)
    drag(tab, [spot(10, 9), spot(12, 9)])
    redraw(tab)
    expect tab.texts(css("#rail-left, #hours-left")) == ["{spare} of 30 to spare", "5 h to spare"]
    expect ticket(tab) == asked and is_paused_at(tab, "12:00")
    expect lit(tab, places) == in_reach and is_ringed(tab, 10, 9)
  }

  tab.click("Lay")
  point(tab, spot(17, 3))
  tab.pointer_down()
  point(tab, spot(17, 4))
  redraw(tab)
  expect lit(tab, [(17, 4), (16, 6)]) == [(17, 4)]
}

test "a click on a refused acorn asks about it, and a drag from it lays track" {
  set_time_limit(480s)
  tab = open_page()
  drag(tab, [cobnut_shelf])
  redraw(tab)
  expect ticket(tab)[0] == "Left behind: the 10:00 Cobnut → Dimmock, due by 08:00"
  expect lit(tab, [(7, 2), (8, 2), (9, 2), (13, 2), (8, 12)]) == [(8, 2)] and is_ringed(tab, 8, 12)
  expect tab.texts(css("#rail-left")) == ["27 of 72 to spare"]

  // The gap can also be filled while it's on show. The shelf is nearest to column 6 of row 1.
  if each(true, false) { tab.click("Stop following") }
  before = ticket(tab)
  drag(tab, [cobnut_shelf, spot(10, 2)])
  expect ticket(tab) == before and tab.texts(css("#rail-left")) == ["23 of 72 to spare"]
}

test "Undo skips to the end of a ghost's ride, and a drag during one only closes the question" {
  set_time_limit(480s)
  tab = open_page()
  turn_answer(tab, "Mon", 9)
  tab.set_frame_rate(10)
  from_afar = pixels_between_villages(tab)
  drag(tab, [spot(11, 1), spot(12, 1)])
  expect rail_left(tab) == "15 of 72 to spare"
  tab.click("Why? Ashby → Birchley")
  expect becomes_true(10s, () => tab.texts(css("#clock")) == ["17:45"])
  expect pixels_between_villages(tab) > from_afar * 1.5 and not is_all_inked(tab)

  tab.click("Undo")
  wait(1s)
  expect ticket(tab)[0] == "Left behind: the 17:30 Ashby → Birchley, due by 22:30"
  expect rail_left(tab) == "16 of 72 to spare" and is_paused_at(tab, "17:45") and is_all_inked(tab)
  expect pixels_between_villages(tab) == from_afar

  tab.click("Play")
  wait(3s)
  if each(true, false) { tab.click("Pause") }
  drag(tab, [spot(11, 1), spot(12, 1)])
  expect ticket(tab) == [] and rail_left(tab) == "16 of 72 to spare"
}
