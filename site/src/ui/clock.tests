// A question that stays open while the board changes.
import test_tabs { BrowserTab, css, open_tab, wait }
import ../looking {
  drag, is_all_inked, is_paused_at, open_answer, open_page, press_keys, ride_to_the_end, spot,
  ticket,
}

with test_tabs

test "the answer follows the dial, Undo and Redo, and is always about the same acorn" {
  set_time_limit(480s)
  tab = open_answer("Wed", 11)
  tab.click("Why? Birchley → Dimmock")
  at_first = ticket(tab)
  if each(true, false) { ride_to_the_end(tab) } else { wait(2s) }

  // The card's first refused acorn is now the 18:00.
  tab.type("Bygone Tunnel", "10")
  wait(1s)
  expect ticket(tab) == [
    "Left behind: the 21:45 Birchley → Dimmock, due by 15:45",
    "15 min late, even on clear lines.",
    "21:45 Sent from Birchley",
    "22:45 Goes into Bygone Tunnel",
    "12:45 Comes out",
    "16:00 Would reach Dimmock, 4 h 30 min older",
  ]
  expect is_paused_at(tab, "16:00") and is_all_inked(tab)

  tab.type("Bygone Tunnel", "0")
  wait(1s)
  expect ticket(tab) == [
    "Left behind: the 21:45 Birchley → Dimmock, due by 15:45",
    "There's no way there within the day. It could reach no other village.",
  ]
  expect is_paused_at(tab, "16:00")

  for _ in 0..3 { tab.click("Undo") }
  expect ticket(tab)[0] == "On time: the 21:45 Birchley → Dimmock, due by 15:45"
  tab.click("Redo")
  wait(1s)
  expect ticket(tab) == at_first and is_paused_at(tab, "15:15") and is_all_inked(tab)
}

test "an acorn that has got a ride can be ridden with, and its question is still open after that" {
  set_time_limit(480s)
  tab = open_answer("Mon", 9)
  tab.click("Why? Ashby → Birchley")
  tab.click("Undo")
  on_time = ticket(tab)
  expect on_time == [
    "On time: the 17:30 Ashby → Birchley, due by 22:30",
    "It has a ride now, and arrives at 19:15.",
    "17:30 Sent from Ashby",
    "17:30 Waits at Ashby",
    "22:45 Goes into Bygone Tunnel",
    "14:45 Comes out",
    "19:15 Reaches Birchley, 10 h older",
  ]
  expect is_paused_at(tab, "19:15") and is_all_inked(tab)

  tab.click("Play")
  wait(1s)
  expect not is_all_inked(tab)
  ride_to_the_end(tab)
  expect ticket(tab) == on_time and is_paused_at(tab, "19:15")
  tab.click("Redo")
  expect ticket(tab)[1] == "Fully booked: 1 clash, in 1 hold-up."
}

test "a way that opens while the day is playing pauses it at the ghost's arrival" {
  set_time_limit(480s)
  tab = open_answer("Wed", 0)
  tab.click("Why? Birchley → Dimmock")
  expect tab.attribute("Play", "aria-pressed") == "true"
  tab.type("Bygone Tunnel", "10")
  wait(1s)
  expect ticket(tab).last() == "12:15 Would reach Dimmock, 4 h 30 min older"
  expect is_paused_at(tab, "12:15") and is_all_inked(tab)
}

test "Start over closes a question on the starting board, and so does another country" {
  tab = open_tab("/")
  tab.click("Sun")
  tab.click("Why? {tab.texts(css("li:has(.trouble) strong"))[0]}")
  tab.click(css("[role=tab]", text: "Sun"))
  expect ticket(tab) != []
  tab.click(each("Start over", "Another country"))
  expect ticket(tab) == []
}

test "following a holder ends the question, and then any change of board ends that" {
  set_time_limit(480s)
  tab = open_answer("Wed", 11)
  tab.click("Why? Birchley → Dimmock")
  tab.click(css("#wrong button"))
  expect ticket(tab)[..2] == ["One acorn, due by 15:30", "10:30 Sent from Ashby"]
  if each(true, false) { tab.click("Undo") } else { tab.type("Bygone Tunnel", "10") }
  expect ticket(tab) == []
}

// ## Against the same building with no question open

// Solves Monday by every means of building, and then undoes it all. Returns the board and the save
// after each move, and how Cobnut's first acorn fared, if that's asked about.
fn solve_monday(width: Int, is_asking: Bool) -> (List<Text>, Set<Text>) {
  tab = open_page(browser: if is_asking { "asking" } else { "plain" })
  tab.resize(width, 800)
  tab.set_frame_rate(10)
  tab.click("Pause")
  if is_asking { tab.click("Why? Cobnut → Dimmock") }

  var boards = List<Text>(), answers = Set<Text>()
  for move in 0..14 {
    tab.scroll_by(css("html"), 0.0, -2000.0)
    wait(200ms)
    match move {
      0 => drag(tab, [spot(8, 2), spot(10, 2), spot(13, 2)])
      1 => drag(tab, [spot(8, 12), spot(9, 12), spot(10, 10), spot(13, 10), spot(12, 9)])
      2 => press_keys(tab, "enter left enter")
      3 => press_keys(tab, "shift+enter right enter")
      4 => tab.type("Bygone Tunnel", "8")
      5 => tab.click("Lift")
      6 => drag(tab, [spot(9, 2, east: 0.5)])
      8 => tab.click("Redo")
      else => tab.press("ctrl+z")
    }

    boards += tab.texts(css("#rail-left, output, #on-time"))
    boards.push("{tab.is_disabled("Undo")} {tab.is_disabled("Redo")}")
    boards.push(tab.stored(:local, "progress") else panic("the first move is saved"))
    if not is_asking { continue }
    lines = ticket(tab)
    expect lines[0].ends_with("the 08:00 Cobnut → Dimmock, due by 06:00")
    answers.add(lines[1])
  }

  (boards, answers)
}

test "building gives the same boards, saves and steps of Undo with a question open as without" {
  set_time_limit(480s)
  width = each(1100, 720, 390)
  (boards, answers) = solve_monday(width, true)
  expect boards == solve_monday(width, false).0 and boards.has("64 of 64 on time")
  for kind in ["no way", "late", "has a ride"] {
    expect any answer in answers { answer.contains(kind) }
  }
}
