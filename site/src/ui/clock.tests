// A question that stays open while the board changes.
import test_tabs { BrowserTab, css, open_tab, wait }
import ./asking { open_answer, ride_to_the_end, ticket }

with test_tabs

pub fn is_paused_at(tab: BrowserTab, time: Str) -> Bool {
  tab.texts(css("#clock")) == [time] and tab.attribute("Pause", "aria-pressed") == "true"
}

pub fn is_all_inked(tab: BrowserTab) -> Bool { tab.count(css("li.ahead")) == 0 }

test "the answer follows the dial, Undo and Redo, and is always about the same acorn" {
  set_time_limit(480s)
  tab = open_answer("Wed", 11)
  tab.click("Why? Birchley → Dimmock")
  at_first = ticket(tab)
  if each(true, false) { ride_to_the_end(tab) } else { wait(2s) }

  // The card's first refused acorn is now the 18:00.
  tab.type("Bygone Tunnel", "10")
  wait(1s)
  expect ticket(tab) == [
    "Left behind: the 21:45 Birchley → Dimmock, due by 15:45",
    "15 min late, even on clear lines.",
    "21:45 Sent from Birchley",
    "22:45 Goes into Bygone Tunnel",
    "12:45 Comes out",
    "16:00 Would reach Dimmock, 4 h 30 min older",
  ]
  expect is_paused_at(tab, "16:00") and is_all_inked(tab)

  tab.type("Bygone Tunnel", "0")
  wait(1s)
  expect ticket(tab) == [
    "Left behind: the 21:45 Birchley → Dimmock, due by 15:45",
    "There's no way there within the day. It could reach no other village.",
  ]
  expect is_paused_at(tab, "16:00")

  for _ in 0..3 { tab.click("Undo") }
  expect ticket(tab)[0] == "On time: the 21:45 Birchley → Dimmock, due by 15:45"
  tab.click("Redo")
  wait(1s)
  expect ticket(tab) == at_first and is_paused_at(tab, "15:15") and is_all_inked(tab)
}

test "an acorn that has got a ride can be ridden with, and its question is still open after that" {
  set_time_limit(480s)
  tab = open_answer("Mon", 9)
  tab.click("Why? Ashby → Birchley")
  tab.click("Undo")
  on_time = ticket(tab)
  expect on_time == [
    "On time: the 17:30 Ashby → Birchley, due by 22:30",
    "It has a ride now, and arrives at 19:15.",
    "17:30 Sent from Ashby",
    "17:30 Waits at Ashby",
    "22:45 Goes into Bygone Tunnel",
    "14:45 Comes out",
    "19:15 Reaches Birchley, 10 h older",
  ]
  expect is_paused_at(tab, "19:15") and is_all_inked(tab)

  tab.click("Play")
  wait(1s)
  expect not is_all_inked(tab)
  ride_to_the_end(tab)
  expect ticket(tab) == on_time and is_paused_at(tab, "19:15")
  tab.click("Redo")
  expect ticket(tab)[1] == "Fully booked: 1 clash, in 1 hold-up."
}

test "a way that opens while the day is playing pauses it at the ghost's arrival" {
  set_time_limit(480s)
  tab = open_answer("Wed", 0)
  tab.click("Why? Birchley → Dimmock")
  expect tab.attribute("Play", "aria-pressed") == "true"
  tab.type("Bygone Tunnel", "10")
  wait(1s)
  expect ticket(tab).last() == "12:15 Would reach Dimmock, 4 h 30 min older"
  expect is_paused_at(tab, "12:15") and is_all_inked(tab)
}

test "Start over closes a question on the starting board, and so does another country" {
  tab = open_tab("/")
  tab.click("Sun")
  tab.click("Why? {tab.texts(css("li:has(.trouble) strong"))[0]}")
  tab.click(css("[role=tab]", text: "Sun"))
  expect ticket(tab) != []
  tab.click(each("Start over", "Another country"))
  expect ticket(tab) == []
}

test "following a holder ends the question, and then any change of board ends that" {
  set_time_limit(480s)
  tab = open_answer("Wed", 11)
  tab.click("Why? Birchley → Dimmock")
  tab.click(css("#wrong button"))
  expect ticket(tab)[..2] == ["One acorn, due by 15:30", "10:30 Sent from Ashby"]
  if each(true, false) { tab.click("Undo") } else { tab.type("Bygone Tunnel", "10") }
  expect ticket(tab) == []
}
