// A question that stays open while the board changes, and what closes it.
import test_tabs { BrowserTab, becomes_true, css, open_tab, wait }
import ../looking {
  cobnut_shelf, drag, expect_wrong_in_view, follow_on_tuesday, is_all_inked, is_clash_red,
  is_pale_blue, is_paused_at, is_ringed, is_within, lines_in_view, lit, look, look_at_chart,
  open_answer, open_page, pixels_between, point, press_keys, rail_left, redraw, ride_to_the_end,
  settle, spot, ticket, turn_answer, window_of,
}

with test_tabs

// Asks about Wednesday's 21:45, and waits until its ghost has arrived and the map has drawn back.
fn open_question() -> BrowserTab {
  tab = open_page()
  turn_answer(tab, "Wed", 11)
  tab.set_frame_rate(10)
  tab.click("Why? Birchley → Dimmock")
  ride_to_the_end(tab)
  wait(1s)
  tab
}

// ## The answer follows the board

test "the answer follows the dial, Undo and Redo, and is always about the same acorn" {
  set_time_limit(480s)
  tab = open_answer("Wed", 11)
  tab.click("Why? Birchley → Dimmock")
  at_first = ticket(tab)
  if each(true, false) { ride_to_the_end(tab) } else { wait(2s) }

  // The card's first refused acorn is now the 18:00.
  tab.type("Bygone Tunnel", "10")
  wait(1s)
  expect ticket(tab) == [
    "Left behind: the 21:45 Birchley → Dimmock, due by 15:45",
    "15 min late, even on clear lines.",
    "21:45 Sent from Birchley",
    "22:45 Goes into Bygone Tunnel",
    "12:45 Comes out",
    "16:00 Would reach Dimmock, 4 h 30 min older",
  ]
  expect is_paused_at(tab, "16:00") and is_all_inked(tab)

  tab.type("Bygone Tunnel", "0")
  wait(1s)
  expect ticket(tab) == [
    "Left behind: the 21:45 Birchley → Dimmock, due by 15:45",
    "There's no way there within the day. It could reach no other village.",
  ]
  expect is_paused_at(tab, "16:00")

  for _ in 0..3 { tab.click("Undo") }
  expect ticket(tab)[0] == "On time: the 21:45 Birchley → Dimmock, due by 15:45"
  tab.click("Redo")
  wait(1s)
  expect ticket(tab) == at_first and is_paused_at(tab, "15:15") and is_all_inked(tab)
}

test "an acorn that has got a ride can be ridden with, and its question is still open after that" {
  set_time_limit(480s)
  tab = open_answer("Mon", 9)
  tab.click("Why? Ashby → Birchley")
  tab.click("Undo")
  on_time = ticket(tab)
  expect on_time == [
    "On time: the 17:30 Ashby → Birchley, due by 22:30",
    "It has a ride now, and arrives at 19:15.",
    "17:30 Sent from Ashby",
    "17:30 Waits at Ashby",
    "22:45 Goes into Bygone Tunnel",
    "14:45 Comes out",
    "19:15 Reaches Birchley, 10 h older",
  ]
  expect is_paused_at(tab, "19:15") and is_all_inked(tab)

  tab.click("Play")
  wait(1s)
  expect not is_all_inked(tab)
  ride_to_the_end(tab)
  expect ticket(tab) == on_time and is_paused_at(tab, "19:15")
  tab.click("Redo")
  expect ticket(tab)[1] == "Fully booked: 1 clash, in 1 hold-up."
}

test "a way that opens while the day is playing pauses it at the ghost's arrival" {
  set_time_limit(480s)
  tab = open_answer("Wed", 0)
  tab.click("Why? Birchley → Dimmock")
  expect tab.attribute("Play", "aria-pressed") == "true"
  tab.type("Bygone Tunnel", "10")
  wait(1s)
  expect ticket(tab).last() == "12:15 Would reach Dimmock, 4 h 30 min older"
  expect is_paused_at(tab, "12:15") and is_all_inked(tab)
}

test "the answer is true of the board in the middle of a drag, and after one that's cut short" {
  set_time_limit(480s)
  tab = open_question()
  asked = ticket(tab)

  // Lifting Ashby's line frees the bridge, and lifting the bridge leaves no way.
  tab.click("Lift")
  point(tab, spot(7, 6))
  tab.pointer_down()
  point(tab, spot(7, 6, east: 0.6))
  expect ticket(tab)[0] == "On time: the 21:45 Birchley → Dimmock, due by 15:45"
  point(tab, spot(11, 6))
  expect ticket(tab)
    == [asked[0], "There's no way there within the day. It could reach no other village."]

  tab.resize(1000, 700)
  wait(300ms)
  tab.pointer_up()
  expect ticket(tab) == asked and rail_left(tab) == "3 of 32 to spare"
}

test "Undo skips to the end of a ghost's ride, and a drag during one only closes the question" {
  set_time_limit(480s)
  tab = open_page()
  turn_answer(tab, "Mon", 9)
  tab.set_frame_rate(10)
  from_afar = pixels_between(tab, "Birchley", "Dimmock")
  drag(tab, [spot(11, 1), spot(12, 1)])
  expect rail_left(tab) == "15 of 72 to spare"
  tab.click("Why? Ashby → Birchley")
  expect becomes_true(10s, () => tab.texts(css("#clock")) == ["17:45"])
  expect pixels_between(tab, "Birchley", "Dimmock") > from_afar * 1.5 and not is_all_inked(tab)

  tab.click("Undo")
  wait(1s)
  expect ticket(tab)[0] == "Left behind: the 17:30 Ashby → Birchley, due by 22:30"
  expect rail_left(tab) == "16 of 72 to spare" and is_paused_at(tab, "17:45") and is_all_inked(tab)
  expect pixels_between(tab, "Birchley", "Dimmock") == from_afar

  tab.click("Play")
  wait(3s)
  if each(true, false) { tab.click("Pause") }
  drag(tab, [spot(11, 1), spot(12, 1)])
  expect ticket(tab) == [] and rail_left(tab) == "16 of 72 to spare"
}

// ## Building leaves it open

test "once a ghost has arrived, the first drag builds, and the ghost stays through Undo and Redo" {
  set_time_limit(480s)
  tab = open_page()
  turn_answer(tab, "Wed", 11)
  tab.set_frame_rate(10)
  tab.click("Why? Birchley → Dimmock")
  asked = ticket(tab)
  expect asked[0] == "Left behind: the 21:45 Birchley → Dimmock, due by 15:45"
  ride_to_the_end(tab)
  settle(tab)

  point(tab, spot(6, 2))
  tab.pointer_down()
  point(tab, spot(7, 2))
  for is_dragging in [true, false] {
    if not is_dragging { tab.pointer_up() }
    redraw(tab)
    expect rail_left(tab) == "2 of 32 to spare"
    expect ticket(tab) == asked and is_paused_at(tab, "15:15")
    expect is_pale_blue(look(tab, spot(17, 10, south: -0.42)))
    for column in 9..14 {
      expect is_clash_red(look(tab, spot(column, 6, east: 0.5, south: -0.15)))
    }

    expect is_clash_red(look_at_chart(tab, 13.375, 11.5, reach: 0.0))
  }

  tab.set_frame_rate(10)
  for (button, spare) in [("Undo", 3), ("Redo", 2)] {
    tab.click(button)
    expect rail_left(tab) == "{spare} of 32 to spare" and ticket(tab) == asked
  }

  tab.click("Play")
  expect becomes_true(5s, () => tab.texts(css("#clock"))[0].starts_with("22:"))
  expect ticket(tab) == asked

  tab.click("Start over")
  settle(tab)
  expect ticket(tab) == [] and not is_clash_red(look(tab, spot(11, 6, east: 0.5, south: -0.15)))
  expect not is_clash_red(look_at_chart(tab, 13.375, 11.5, reach: 0.0))
}

test "with no way, the lights stay through building, and spread along track as it's drawn" {
  set_time_limit(480s)
  tab = open_page()
  tab.click("Fri")
  tab.type("Time of day", "720")
  tab.click("Why? Ashby → Cobnut")
  asked = ticket(tab)
  expect asked[0] == "Left behind: the 11:00 Ashby → Cobnut, due by 06:00"
  in_reach = List.filled_by(6, i => (2 + i, 3)) + List.filled_by(6, i => (12 + i, 3))
  places = in_reach + [(17, 4), (10, 9), (12, 9)]

  tab.type("Erstwhile Tunnel", "3")
  for (tool, spare) in [("Lay", 18), ("Lift", 20)] {
    tab.click(tool)
    drag(tab, [spot(10, 9), spot(12, 9)])
    redraw(tab)
    expect tab.texts(css("#rail-left, #hours-left")) == ["{spare} of 30 to spare", "5 h to spare"]
    expect ticket(tab) == asked and is_paused_at(tab, "12:00")
    expect lit(tab, places) == in_reach and is_ringed(tab, 10, 9)
  }

  tab.click("Lay")
  point(tab, spot(17, 3))
  tab.pointer_down()
  point(tab, spot(17, 4))
  redraw(tab)
  expect lit(tab, [(17, 4), (16, 6)]) == [(17, 4)]
}

test "with no way, the keys build and leave the question open, until Escape" {
  set_time_limit(480s)
  tab = open_page()
  tab.click("Fri")
  tab.type("Time of day", "720")
  tab.click("Why? Birchley → Ashby")
  asked = ticket(tab)
  expect asked[0] == "Left behind: the 10:00 Birchley → Ashby, due by 05:00"
  tab.press_in("Help", "tab")
  press_keys(tab, "enter left enter + -")
  redraw(tab)
  in_reach = List.filled_by(6, i => (12 + i, 3))
  expect rail_left(tab) == "19 of 30 to spare" and ticket(tab) == asked
  expect lit(tab, in_reach + [(7, 3)]) == in_reach
  press_keys(tab, "escape")
  expect ticket(tab) == []
}

// Solves Monday by every means of building, and then undoes it all. Returns the board and the save
// after each move, and how Cobnut's first acorn fared, if that's asked about.
fn solve_monday(width: Int, is_asking: Bool) -> (List<Text>, Set<Text>) {
  tab = open_page(browser: if is_asking { "asking" } else { "plain" })
  tab.resize(width, 800)
  tab.set_frame_rate(10)
  tab.click("Pause")
  if is_asking { tab.click("Why? Cobnut → Dimmock") }

  var boards = List<Text>(), answers = Set<Text>()
  for move in 0..14 {
    tab.scroll_by(css("html"), 0.0, -2000.0)
    wait(200ms)
    match move {
      0 => drag(tab, [spot(8, 2), spot(10, 2), spot(13, 2)])
      1 => drag(tab, [spot(8, 12), spot(9, 12), spot(10, 10), spot(13, 10), spot(12, 9)])
      2 => press_keys(tab, "enter left enter")
      3 => press_keys(tab, "shift+enter right enter")
      4 => tab.type("Bygone Tunnel", "8")
      5 => tab.click("Lift")
      6 => drag(tab, [spot(9, 2, east: 0.5)])
      8 => tab.click("Redo")
      else => tab.press("ctrl+z")
    }

    boards += tab.texts(css("#rail-left, output, #on-time"))
    boards.push("{tab.is_disabled("Undo")} {tab.is_disabled("Redo")}")
    boards.push(tab.stored(:local, "progress") else panic("the first move is saved"))
    if not is_asking { continue }
    lines = ticket(tab)
    expect lines[0].ends_with("the 08:00 Cobnut → Dimmock, due by 06:00")
    answers.add(lines[1])
  }

  (boards, answers)
}

test "building gives the same boards, saves and steps of Undo with a question open as without" {
  set_time_limit(480s)
  width = each(1100, 720, 390)
  (boards, answers) = solve_monday(width, true)
  expect boards == solve_monday(width, false).0 and boards.has("64 of 64 on time")
  for kind in ["no way", "late", "has a ride"] {
    expect any answer in answers { answer.contains(kind) }
  }
}

// ## Its ticket stays in view

test "on a phone, the ticket stays in view through a drag and Undo, and a click on grass closes it" {
  set_time_limit(480s)
  window = window_of(390, 800)
  tab = open_page()
  tab.resize(390, 800)
  wait(50ms)
  drag(tab, [cobnut_shelf])
  wait(50ms)
  asked = tab.texts(css("article"))
  expect asked[0].contains("Cobnut → Dimmock")

  point(tab, spot(11, 1))
  tab.pointer_down()
  for column in [12, 13] {
    point(tab, spot(column, 1))
    wait(50ms)
    expect is_within(tab.bounding_box(css("article")), window)
  }

  tab.pointer_up()
  expect rail_left(tab) == "25 of 72 to spare" and tab.texts(css("article")) == asked
  expect is_within(tab.bounding_box(css("article")), window)
  tab.press("ctrl+z")
  expect rail_left(tab) == "27 of 72 to spare" and tab.texts(css("article")) == asked
  drag(tab, [spot(10, 3)])
  wait(50ms)
  expect rail_left(tab) == "27 of 72 to spare" and tab.count(css("article")) == 0
}

test "as an answer changes, its last line is in view, and the map and the dial stay still" {
  set_time_limit(480s)
  window = window_of(each(1280, 720, 390), 800)
  tab = open_tab("/")
  follow_on_tuesday(tab, window, 2, "12:00", button: "Why? The")
  tab.scroll_by(css("html"), 0.0, -2000.0)
  still = css("#map, .dial input")
  before = tab.bounding_boxes(still)
  for (hours, title) in [(3, "On time"), (1, "Left"), (0, "Left"), (2, "Left")] {
    tab.type("Bygone Tunnel", "{hours}")
    tab.scroll_by(css("html"), 0.0, -2000.0)
    wait(100ms)
    expect tab.has_text(css("article h3"), title) and tab.bounding_boxes(still) == before
    expect_wrong_in_view(tab, window)
    if hours > 0 { expect lines_in_view(tab, window).last() == true }
  }
}

// ## What closes it

type Ending =
  | button
  | escape
  | scrub
  | step
  | map_escape
  | start_over
  | answer
  | other_day
  | other_tab
  | reload

test "all but building closes a question, with a ghost or without" {
  set_time_limit(480s)
  tab = open_answer("Wed", each(11, 0))
  tab.click("Why? Birchley → Dimmock")
  wait(1s)
  expect ticket(tab) != []
  match Ending.all[each(0..Ending.all.size)] {
    :button => tab.click("Stop following")
    :escape => tab.press("escape")
    :scrub => tab.type("Time of day", "300")
    :step => tab.press(".")
    :map_escape => tab.press_in(css("#map"), "escape")
    :start_over => tab.click("Start over")
    :answer => tab.click("Show an answer")
    :reload => tab.reload()
    :other_day => tab.click("Tue")
    :other_tab => {
      other = open_tab("/")
      other.click("Wed")
      other.click("Start over")
      other.click("Sun")
    }
  }

  wait(200ms)
  expect ticket(tab) == []
}

test "Start over closes a question on the starting board, and so does another country" {
  tab = open_tab("/")
  tab.click("Sun")
  tab.click("Why? {tab.texts(css("li:has(.trouble) strong"))[0]}")
  tab.click(css("[role=tab]", text: "Sun"))
  expect ticket(tab) != []
  tab.click(each("Start over", "Another country"))
  expect ticket(tab) == []
}

test "an answer goes when another tab moves on to a country that lacks its villages" {
  set_time_limit(480s)
  tab = open_tab("/")
  tab.click("Sun")
  tab.click("Show an answer")
  tab.type("Bygone Tunnel", "1")
  tab.type("Erstwhile Tunnel", each("0", "1"))
  tab.click("Why? {tab.texts(css("li:has(.trouble) strong"))[0]}")
  wait(1s)
  expect ticket(tab) != []
  open_tab("/").click("Another country")
  wait(200ms)
  expect ticket(tab) == [] and tab.texts(css("h2")) == ["Sunday Special No. 2"]
}

test "following a holder ends the question, and then any change of board ends that" {
  set_time_limit(480s)
  tab = open_answer("Wed", 11)
  tab.click("Why? Birchley → Dimmock")
  tab.click(css("#wrong button"))
  expect ticket(tab)[..2] == ["One acorn, due by 15:30", "10:30 Sent from Ashby"]
  if each(true, false) { tab.click("Undo") } else { tab.type("Bygone Tunnel", "10") }
  expect ticket(tab) == []
}

test "a click closes a question unless it lifts a piece, and a pinch or an idle drag doesn't" {
  set_time_limit(480s)
  tab = open_question()
  (map, asked) = (css("#map"), ticket(tab))
  drag(tab, [spot(6, 2), spot(7, 2), spot(6, 2)])
  for finger in [1, 2] {
    tab.finger_down(map, 300.0, 100.0 * F64(finger), finger: finger)
  }

  for finger in [1, 2] { tab.finger_up(finger: finger) }
  expect ticket(tab) == asked and rail_left(tab) == "3 of 32 to spare"

  tab.click("Lift")
  drag(tab, [spot(3, 3, east: 0.5)])
  expect ticket(tab)[0].contains("the 21:45") and rail_left(tab) == "4 of 32 to spare"
  tab.click(each("Lay", "Lift"))
  drag(tab, [spot(7, 2)])
  expect ticket(tab) == [] and rail_left(tab) == "4 of 32 to spare"
}

test "a key on the map closes a question and builds nothing, just while its ghost is riding" {
  set_time_limit(480s)
  tab = open_answer("Wed", 11)
  tab.click("Why? Birchley → Dimmock")
  asked = ticket(tab)
  ride_to_the_end(tab)
  press_keys(tab, "down enter down enter enter right")
  expect ticket(tab) == asked and rail_left(tab) == "1 of 32 to spare"

  // This plays the ride again, with the second piece still to be built.
  press_keys(tab, "l")
  wait(1s)
  expect ticket(tab) == asked
  press_keys(tab, each("enter", "left", "shift+enter", "+"))
  expect ticket(tab) == [] and rail_left(tab) == "2 of 32 to spare"
}
