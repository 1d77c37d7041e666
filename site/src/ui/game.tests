import json
import test_tabs { BrowserTab, css, open_tab, wait }
import ../looking { drag, open_page, open_saved, point, save_of, spot, summary }

with test_tabs

// ## Any run of the controls, against a plain model

type Setting = Int where 0 <= it <= 8

type Control =
  | wind(is_second: Bool, hours: Setting)
  | answer
  | start_over
  | undo
  | redo
  | reload
  | switch_day

// Every board that undo and redo can reach, with whether it's the player's own, and which of them
// is on show. `opened` is the one that the day was opened with, while that's among them. `kept` has
// the player's own that a button, or an undo to an earlier visit, has done away with.
data Boards {
  all: List<(Sketch, Bool)>,
  shown: Int = 0,
  opened: Int? = none,
  kept: List<Sketch> = [],
}

fn Boards.now(self) -> Sketch { @all[@shown].0 }

fn Boards.change(edit self, board: Sketch, is_own: Bool) {
  if board == @now() { return }
  @all = @all[..@shown + 1] + [(board, is_own)]
  if @opened is some(opened) and opened > @shown { @opened = none }
  @shown += 1
}

fn Boards.keep(edit self) {
  (board, is_own) = copy @all[@shown]
  if is_own { @kept = @kept.filter(other => other != board) + [board] }
}

fn Boards.replace(edit self, board: Sketch) {
  if board == @now() { return }
  @keep()
  @change(board, false)
}

fn Boards.undo(edit self) {
  if @shown == 0 { return }
  if @opened == @shown { @keep() }
  @shown -= 1
}

fn Boards.reopen(edit self) {
  present = copy @all[@shown]
  @all = @kept.filter(other => other != present.0).map(other => (other, true)) + [present]
  @shown = @all.size - 1
  @opened = @shown
}

test "dials, undo, redo, reloads and changes of day agree with a plain model" (
  moves: [Control; 8],
) {
  set_time_limit(480s)
  (days, dials) = ([Weekday.thursday, :friday], ["Bygone Tunnel", "Erstwhile Tunnel"])
  puzzles = days.map(day => week.puzzle_for(day))
  var boards = puzzles.map(one => Boards { all: [(one.start.sketch(), false)] }), open = 0
  tab = open_tab("/")
  tab.click("Thu")
  for move in moves {
    (current, before) = (puzzles[open], copy boards[open].now())
    answer = Sketch { ..current.answer, tracks: current.answer.tracks.sorted() }
    match move {
      :wind(is_second, hours) => {
        var board = copy before
        board.hours[Int(is_second)] = 0
        board.hours[Int(is_second)] = min(hours, current.start.budget.hours - board.hours.sum())
        boards[open].change(board, board != current.start.sketch())
        tab.type(dials[Int(is_second)], "{hours}")
      }
      :answer => {
        boards[open].replace(answer)
        tab.click("Show an answer")
      }
      :start_over => {
        boards[open].replace(current.start.sketch())
        tab.click("Start over")
      }
      :undo => {
        boards[open].undo()
        tab.press_in(dials[0], "ctrl+z")
      }
      :redo => {
        boards[open].shown = min(boards[open].shown + 1, boards[open].all.size - 1)
        tab.press_in(dials[0], "ctrl+shift+z")
      }
      :reload => {
        boards[open].reopen()
        tab.reload()
      }
      :switch_day => {
        boards[open].reopen()
        open = 1 - open
        tab.click(css("[role=tab]", text: days[open].label))
      }
    }

    (board, rail) = (boards[open].now(), puzzles[open].start.budget.rail)
    timetables = [0, 1].map(i => puzzles[i].book(puzzles[i].start.rebuilt(boards[i].now())))
    ordered = puzzles[open].orders.sum(order => order.count)
    var expected: List<Text> = ["{rail - board.tracks.size} of {rail} to spare"]
    expected += board.hours.map(hours => if hours == 0 { "shut" } else { "−{hours} h" })
    expected.push("{timetables[open].bookings.size} of {ordered} on time")
    for i, day in days {
      if timetables[i].refused.is_empty() { expected.push(day.label) }
    }

    expect summary(tab) == expected
    expect tab.is_disabled("Undo") == (boards[open].shown == 0)
    expect tab.is_disabled("Redo") == (boards[open].shown == boards[open].all.size - 1)
  }
}

test "a board that an answer or a fresh start replaced can be had back, after leaving the day" {
  tab = open_tab("/")
  tab.type("Bygone Tunnel", "6")
  own = summary(tab)
  tab.click(each("Show an answer", "Start over"))
  if each(true, false) {
    tab.reload()
  } else {
    for day in ["Tue", "Mon"] { tab.click(css("[role=tab]", text: day)) }
  }

  tab.click("Undo")
  expect summary(tab) == own
}

test "each Sunday's country keeps its own work, and can be gone back to" {
  set_time_limit(120s)
  tab = open_tab("/")
  tab.click("Sun")
  tab.type("Bygone Tunnel", "1")
  first = summary(tab)
  tab.click("Show an answer")
  solved = summary(tab)
  tab.click("Another country")
  tab.type("Erstwhile Tunnel", "2")
  second = summary(tab)
  tab.reload()

  tab.click("Previous country")
  expect tab.texts(css("h2")) == ["Sunday Special No. 1"] and tab.is_disabled("Previous country")
  expect summary(tab) == solved
  tab.click("Undo")
  expect summary(tab) == first
  tab.click("Another country")
  expect summary(tab) == second and tab.is_disabled("Undo")
}

// ## Undo to an earlier visit

const one_piece: List<Text> = ["26 of 72 to spare", "−4 h", "50 of 64 on time"]
const solved_monday: List<Text> = ["16 of 72 to spare", "−8 h", "64 of 64 on time", "Mon"]

// This builds the very board that Show an answer gives.
fn solve_by_hand(tab: BrowserTab) {
  tab.type("Bygone Tunnel", "8")
  drag(tab, [spot(8, 12), spot(9, 12), spot(10, 10), spot(13, 10)])
  drag(tab, [spot(8, 2), spot(13, 2)])
  expect summary(tab) == solved_monday
}

fn leave_and_return(tab: BrowserTab, by_reload: Bool) {
  if by_reload {
    tab.reload()
    tab.set_gpu_drawing(false)
  } else {
    for day in ["Tue", "Mon"] { tab.click(css("[role=tab]", text: day)) }
  }

  wait(50ms)
}

fn undo_past_solved_monday() -> BrowserTab {
  tab = open_page()
  drag(tab, [spot(7, 9), spot(8, 9)])
  tab.click("Start over")
  solve_by_hand(tab)
  leave_and_return(tab, true)
  tab.click("Undo")
  expect summary(tab) == one_piece
  tab
}

test "a solved railway that Undo leaves for an earlier visit's board can be had back" {
  set_time_limit(480s)
  tab = undo_past_solved_monday()
  leave_and_return(tab, each(true, false))
  expect summary(tab) == one_piece
  tab.click("Undo")
  expect summary(tab) == solved_monday
}

test "it can still be had back after building on the earlier board" {
  set_time_limit(480s)
  tab = undo_past_solved_monday()
  drag(tab, [spot(8, 9), spot(9, 9)])
  leave_and_return(tab, false)
  expect summary(tab)[0] == "25 of 72 to spare"
  tab.click("Undo")
  expect summary(tab) == solved_monday
  tab.click("Undo")
  expect summary(tab) == one_piece and tab.is_disabled("Undo")
}

// Opens Monday with its answer's track at 7 h, and with this many bare boards from earlier visits.
fn open_after_visits(count: Int) -> BrowserTab {
  work = Work {
    sketch: Sketch { ..week.puzzle_for(:monday).answer, hours: [7] },
    is_solved: false,
    earlier_boards: List.filled_by(count, hours => Sketch { hours: [Hours(hours)] }),
  }

  open_saved(save_of(:monday, [(:monday, json.encode(work))]))
}

// Whether a new visit opens with this board, or Undo then goes back to it.
fn can_be_had_back(tab: BrowserTab, board: [Text]) -> Bool {
  tab.reload()
  while summary(tab) != board and not tab.is_disabled("Undo") { tab.click("Undo") }
  summary(tab) == board
}

test "however a railway of the player's own is left, and whatever comes next, it isn't lost" {
  set_time_limit(480s)
  tab = open_after_visits(each(1, 10))

  // At 8 h, it's the same as the answer.
  tab.type("Bygone Tunnel", each("8", "9"))
  own = summary(tab)
  tab.reload()
  match each("restart", "answer", "undo", "undo all") {
    "restart" => tab.click("Start over")
    "answer" => tab.click("Show an answer")
    "undo" => tab.click("Undo")
    else => while not tab.is_disabled("Undo") { tab.click("Undo") }
  }

  match each("nothing", "restart", "experiment") {
    "restart" => tab.click("Start over")
    "experiment" => for hours in 0..=10 {
      if tab.value("Bygone Tunnel") == "{hours}" { continue }
      tab.type("Bygone Tunnel", "{hours}")
      tab.click("Undo")
    }
    else => {}
  }

  expect can_be_had_back(tab, own)
}

test "a board that's been pushed out of the ten is kept again if Undo passes it" {
  set_time_limit(480s)
  tab = open_after_visits(10)
  tab.click("Start over")
  tab.type("Bygone Tunnel", "2")
  tab.click("Start over")
  while not tab.is_disabled("Undo") { tab.click("Undo") }
  expect can_be_had_back(tab, ["72 of 72 to spare", "−1 h", "0 of 64 on time"])
}

test "an answer that was only shown takes none of the ten places, however it's left" {
  set_time_limit(480s)
  tab = open_after_visits(1)
  tab.click("Show an answer")
  tab.reload()
  tab.click(each("Start over", "Undo"))
  expect not can_be_had_back(tab, solved_monday)
}

test "Saturday leads on to Sunday, whose shown answer isn't kept after a look at another country" {
  set_time_limit(480s)
  tab = open_tab("/")
  tab.click("Sat")
  tab.click("Show an answer")
  tab.click("Next day")
  unsolved: List<Text> = ["Sunday Special No. 1", "12 of 60 on time"]
  expect tab.texts(css("h2, #on-time")) == unsolved
  tab.click("Show an answer")
  expect tab.texts(css("#on-time")) == ["60 of 60 on time"] and not tab.is_visible("Next day")

  for button in ["Another country", "Previous country", "Start over"] { tab.click(button) }
  tab.reload()
  expect tab.texts(css("h2, #on-time")) == unsolved and tab.is_disabled("Undo")
}

test "an answer in a save that doesn't say it was only shown is kept as the player's own" {
  set_time_limit(480s)
  tab = open_tab("/")
  tab.click("Show an answer")
  var older = json.parse(tab.stored(:local, "progress") else panic("an answer is saved")).tree()
  expect older.remove_at(["work", "monday", "is_shown_answer"]) is not none
  tab.close()

  reopened = open_saved(older.json())
  reopened.click("Start over")
  reopened.reload()
  reopened.click("Undo")
  expect summary(reopened) == solved_monday
}

// ## Two tabs

test "two tabs on one day show one board, and neither can undo the other's work" {
  (one, other) = (open_tab("/"), open_tab("/"))
  other.type("Bygone Tunnel", "2")
  one.click("Show an answer")
  expect summary(other) == ["16 of 72 to spare", "−8 h", "64 of 64 on time", "Mon"]
  expect other.is_disabled("Undo") and not one.is_disabled("Undo")

  // Turning the dial here mustn't lift what was laid there.
  other.type("Bygone Tunnel", "0")
  one.reload()
  expect summary(one) == ["16 of 72 to spare", "shut", "0 of 64 on time"]
}

test "two tabs on different days each keep their own board, and both days' work is saved" {
  (one, other) = (open_tab("/"), open_tab("/"))
  other.click("Tue")
  one.click("Show an answer")
  other.click("Show an answer")
  expect summary(one) == ["16 of 72 to spare", "−8 h", "64 of 64 on time", "Mon", "Tue"]
  one.click("Undo")
  expect other.texts(css("h2, #on-time")) == ["Round and Round", "45 of 45 on time"]
  expect other.texts(css(".solved")) == ["Tue"] and not other.is_disabled("Undo")
}

test "another Sunday in one tab is another Sunday in both" {
  (one, other) = (open_tab("/"), open_tab("/"))
  for tab in [one, other] { tab.click("Sun") }
  one.click("Another country")
  one.click("Show an answer")
  expect other.texts(css("h2")) == ["Sunday Special No. 2"] and summary(other) == summary(one)
}

// ## The keyboard, in the middle of a drag

// Winds Monday's tunnel to 8 h, and then draws five pieces from Cobnut without letting go.
fn begin_drag() -> BrowserTab {
  tab = open_page()
  tab.type("Bygone Tunnel", "8")
  point(tab, spot(8, 2))
  tab.pointer_down()
  point(tab, spot(13, 2))
  expect summary(tab)[..2] == ["22 of 72 to spare", "−8 h"]
  tab
}

test "undo in the middle of a drag ends the drag, and what's saved is what's shown" {
  set_time_limit(480s)
  tab = begin_drag()
  tab.press_in("Bygone Tunnel", "ctrl+z")
  tab.pointer_up()
  expect summary(tab)[..2] == ["27 of 72 to spare", "−4 h"]
  tab.reload()
  expect summary(tab)[..2] == ["27 of 72 to spare", "−4 h"]
}

test "a dial that's turned in the middle of a drag stays turned, and lays no track" {
  set_time_limit(480s)
  tab = begin_drag()
  tab.type("Bygone Tunnel", "6")
  tab.pointer_up()
  expect summary(tab)[..2] == ["27 of 72 to spare", "−6 h"]
}
