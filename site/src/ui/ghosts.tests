// Asking why an acorn was left behind, as the map and the chart show it.
import test_tabs { becomes_true, css, wait }
import ../looking {
  cobnut_shelf, drag, is_clash_red, is_pale_blue, is_ringed, lit, look, look_at_chart, open_page,
  pixels_between, redraw, ride_to_the_end, settle, spot, ticket, turn_answer,
}

with test_tabs

test "a ghost, its route and its clashes stay after its ride, and go once it's booked" {
  set_time_limit(480s)
  tab = open_page()
  turn_answer(tab, "Wed", 11)
  tab.set_frame_rate(10)
  tab.click("Why? Birchley → Dimmock")
  ride_to_the_end(tab)
  settle(tab)

  // These are the pieces of the eastbound line, from one before the bridge's western junction.
  pieces = List.filled_by(6, i => spot(8 + i, 6, east: 0.5, south: -0.15))
  (route, ghost) = (spot(3, 11, east: 0.5, south: -0.15), spot(17, 10, south: -0.42))
  expect pieces.map(at => is_clash_red(look(tab, at))) == [false, true, true, true, true, true]
  expect is_pale_blue(look(tab, route)) and is_pale_blue(look(tab, ghost))
  expect is_clash_red(look_at_chart(tab, 13.375, 11.5, reach: 0.0))
  expect is_pale_blue(look_at_chart(tab, 22.5, 3.5))

  tab.type("Bygone Tunnel", "12")
  redraw(tab)
  expect not pieces.any(at => is_clash_red(look(tab, at)))
  expect not is_pale_blue(look(tab, route)) and not is_pale_blue(look(tab, ghost))
  expect not is_clash_red(look_at_chart(tab, 13.375, 11.5, reach: 0.0))
  expect not is_pale_blue(look_at_chart(tab, 22.5, 3.5))
}

test "the map closes in on a ghost, and the clock runs back while it's in the tunnel" {
  set_time_limit(480s)
  tab = open_page()
  turn_answer(tab, "Wed", 10)
  tab.set_frame_rate(10)
  from_afar = pixels_between(tab, "Birchley", "Dimmock")
  tab.click("Why? Birchley → Dimmock")
  expect becomes_true(10s, () => tab.texts(css("#clock")) == ["18:45"])
  expect (pixels_between(tab, "Birchley", "Dimmock") / from_afar - 1.6).abs() < 0.05
  expect becomes_true(5s, () => tab.count(css("li.ahead")) == 1)
  expect tab.texts(css("#clock")) == ["09:00"]
}

test "with no way, the places in reach are lit, and the destination is ringed" {
  set_time_limit(480s)
  tab = open_page()
  tab.click("Fri")
  tab.type("Time of day", "720")
  (first, second) = (List.filled_by(6, i => (2 + i, 3)), List.filled_by(6, i => (12 + i, 3)))
  places = first + second + [(1, 3), (8, 3), (11, 3), (10, 9), (16, 6)]

  tab.click("Why? Ashby → Cobnut")
  redraw(tab)
  expect lit(tab, places) == first + second and is_ringed(tab, 10, 9) and not is_ringed(tab, 2, 3)
  tab.click("Why? Birchley → Ashby")
  redraw(tab)
  expect lit(tab, places) == second and is_ringed(tab, 2, 3) and not is_ringed(tab, 10, 9)
  tab.click("Stop following")
  redraw(tab)
  expect lit(tab, places) == [] and not is_ringed(tab, 2, 3)
}

test "a click on a refused acorn asks about it, and a drag from it lays track" {
  set_time_limit(480s)
  tab = open_page()
  drag(tab, [cobnut_shelf])
  redraw(tab)
  expect ticket(tab)[0] == "Left behind: the 10:00 Cobnut → Dimmock, due by 08:00"
  expect lit(tab, [(7, 2), (8, 2), (9, 2), (13, 2), (8, 12)]) == [(8, 2)] and is_ringed(tab, 8, 12)
  expect tab.texts(css("#rail-left")) == ["27 of 72 to spare"]

  // The gap can also be filled while it's on show. The shelf is nearest to column 6 of row 1.
  if each(true, false) { tab.click("Stop following") }
  before = ticket(tab)
  drag(tab, [cobnut_shelf, spot(10, 2)])
  expect ticket(tab) == before and tab.texts(css("#rail-left")) == ["23 of 72 to spare"]
}
