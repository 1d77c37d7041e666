// Asking why an acorn was left behind, as the page's text tells it.
import test_tabs { css, open_tab, wait }
import ../looking {
  cobnut_shelf, drag, open_answer, open_page, point, rail_left, ride_to_the_end, ticket,
}

with test_tabs

test "Monday's 17:30 is held up in the tunnel, and its holder can be followed" {
  set_time_limit(480s)
  tab = open_answer("Mon", 9)
  (saved, before) = (tab.stored(:local, "progress"), tab.texts(css("#on-time, .tally, .trouble")))
  expect before[0] == "61 of 64 on time"
  tab.click("Why? Ashby → Birchley")
  hold_up =
    "22:15 Held up for 1 step, through Bygone Tunnel, by the 21:00 Elmstead → Fernhill Follow"
  expect ticket(tab) == [
    "Left behind: the 17:30 Ashby → Birchley, due by 22:30",
    "Fully booked: 1 clash, in 1 hold-up.",
    hold_up,
    "17:30 Sent from Ashby",
    "17:30 Waits at Ashby",
    "22:15 Goes into Bygone Tunnel",
    hold_up,
    "13:15 Comes out",
    "17:45 Would reach Birchley, 9 h 30 min older",
  ]

  ride_to_the_end(tab)
  expect tab.texts(css("#on-time, .tally, .trouble")) == before
  tab.click(each(css("#wrong button"), css("article li button")))
  expect ticket(tab) == [
    "One acorn, due by 20:00",
    "21:00 Sent from Elmstead",
    "22:15 Goes into Bygone Tunnel",
    "13:15 Comes out",
    "14:30 Reaches Fernhill, 2 h 45 min older",
  ]
  expect tab.texts(css("#on-time, .tally, .trouble")) == before
  expect tab.stored(:local, "progress") == saved

  // Asking left no step to undo, so this takes back the dial.
  tab.click("Undo")
  expect tab.value("Bygone Tunnel") == "8"
}

test "Wednesday at 11 hours is stuck at the bridge, and 12 gets the same acorn through" {
  set_time_limit(480s)
  tab = open_answer("Wed", 11)
  expect tab.texts(css("#on-time")) == ["67 of 70 on time"]
  tab.click("Why? Birchley → Dimmock")
  ride_to_the_end(tab)
  wait(5s)
  hold_up = "12:45 Held up for 5 steps by the 10:30 Ashby → Cobnut Follow"
  expect tab.texts(css("#clock")) == ["15:15"] and tab.count(css("li.ahead")) == 0
  expect ticket(tab) == [
    "Left behind: the 21:45 Birchley → Dimmock, due by 15:45",
    "Fully booked: 5 clashes, in 1 hold-up.",
    hold_up,
    "21:45 Sent from Birchley",
    "21:45 Waits at Birchley",
    "23:00 Goes into Bygone Tunnel",
    "12:00 Comes out",
    hold_up,
    "15:15 Would reach Dimmock, 4 h 45 min older",
  ]

  expect tab.count(css("button", text: "Why?")) == 1
  tab.type("Bygone Tunnel", "12")
  expect tab.texts(css("#on-time")) == ["70 of 70 on time"]
  expect ticket(tab)[..2] == [
    "On time: the 21:45 Birchley → Dimmock, due by 15:45",
    "It has a ride now, and arrives at 14:00.",
  ]
  tab.click("Ledger")
  expect tab.count(css("button", text: "Why?")) == 0
}

test "Wednesday at 14 hours never gets out of Birchley" {
  set_time_limit(480s)
  tab = open_answer("Wed", 14)
  expect tab.texts(css("#on-time")) == ["66 of 70 on time"]
  tab.click("Why? Birchley → Dimmock")
  expect ticket(tab)[..3] == [
    "Left behind: the 21:30 Birchley → Dimmock, due by 15:30",
    "Fully booked: 6 clashes, in 1 hold-up.",
    "22:45 Held up for 6 steps, through Bygone Tunnel, by the 21:00 Birchley → Dimmock Follow",
  ]
  expect ticket(tab).last() == "13:30 Would reach Dimmock, 6 h 15 min older"
}

test "Wednesday at 10 hours is late, with no hold-ups" {
  set_time_limit(480s)
  tab = open_answer("Wed", 10)
  expect tab.texts(css("#on-time")) == ["52 of 70 on time"]
  tab.click("Why? Birchley → Dimmock")
  expect ticket(tab) == [
    "Left behind: the 18:00 Birchley → Dimmock, due by 12:00",
    "15 min late, even on clear lines.",
    "18:00 Sent from Birchley",
    "19:00 Goes into Bygone Tunnel",
    "09:00 Comes out",
    "12:15 Would reach Dimmock, 4 h 30 min older",
  ]
}

test "with no way, the ticket names the villages in reach, and the clock is left alone" {
  set_time_limit(480s)
  tab = open_tab("/")
  tab.click("Fri")
  tab.type("Time of day", "300")
  tab.click("Why? Ashby → Cobnut")
  wait(1s)
  expect ticket(tab) == [
    "Left behind: the 11:00 Ashby → Cobnut, due by 06:00",
    "There's no way there within the day. The one other village that it could reach is Birchley.",
  ]

  tab.click("Why? Birchley → Ashby")
  expect ticket(tab) == [
    "Left behind: the 10:00 Birchley → Ashby, due by 05:00",
    "There's no way there within the day. It could reach no other village.",
  ]
  expect tab.texts(css("#clock")) == ["05:00"]
}

test "with Lift, a click on an acorn picks it during a ride, and not otherwise" {
  set_time_limit(480s)
  tab = open_page()
  tab.set_frame_rate(10)
  tab.click("Lift")
  drag(tab, [cobnut_shelf])
  expect ticket(tab) == []

  // The map has yet to close in, so the shelf is where it was.
  tab.click("Ledger")
  tab.click("Follow the 03:00 Ashby → Birchley")
  drag(tab, [cobnut_shelf])
  expect ticket(tab)[0].ends_with("Cobnut → Dimmock, due by 08:00")
  expect rail_left(tab) == "27 of 72 to spare"
}

test "a click asks about the acorn that was pressed, even if the board changes before it's let go" {
  set_time_limit(480s)
  tab = open_page()
  point(tab, cobnut_shelf)
  tab.pointer_down()

  // This leaves Ashby's acorns behind too, and some of them have earlier turns.
  tab.type("Bygone Tunnel", "0")
  tab.pointer_up()
  expect ticket(tab)[0] == "Left behind: the 10:00 Cobnut → Dimmock, due by 08:00"
}

test "the buttons work by keyboard" {
  set_time_limit(480s)
  tab = open_answer("Tue", 2)
  tab.resize(1280, 800)
  expect tab.texts(css("#on-time")) == ["33 of 45 on time"]
  key = each("enter", "space")
  tab.press_in("Why? Ashby → Birchley", key)
  expect ticket(tab)[0] == "Left behind: the 09:00 Ashby → Birchley, due by 06:00"
  tab.press_in("Ledger", key)
  expect tab.is_visible("Follow the 08:00 Ashby → Birchley")
  for _ in 0..40 {
    if not tab.is_focused("Why? The 12:00 Ashby → Birchley") { tab.press("tab") }
  }

  tab.press(key)
  expect ticket(tab)[0] == "Left behind: the 12:00 Ashby → Birchley, due by 09:00"
  tab.press_in(css("#wrong button"), key)
  expect ticket(tab)[..2] == ["One acorn, due by 05:00", "08:00 Sent from Ashby"]
  tab.press("escape")
  expect ticket(tab) == []
}

test "the help explains Why?" {
  tab = open_tab("/")
  tab.click("Help")
  expect tab.texts(css(".advice li")).any(line => line.contains("Why?") and line.contains("ghost"))
  expect tab.has_text(css(".advice"), "The question stays open while you lay or lift track")
}
