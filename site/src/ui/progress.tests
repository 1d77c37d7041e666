import test_tabs { BrowserTab, css }
import ../looking { open_saved, save_of, summary }

fn answer_to(day: Weekday) -> Work {
  Work { sketch: week.puzzle_for(day).answer, is_solved: true }
}

// What's saved when Monday is open and has this text for its work, and Tuesday has been solved.
fn saved_with_monday(monday: Str) -> Text {
  save_of(:monday, [(:monday, monday), (:tuesday, json.encode(answer_to(:tuesday)))])
}

test "a piece that's off the map is lost, and nothing else is" with test_tabs {
  monday =
    json.encode(answer_to(:monday)).replace(`"tracks":[`, `"tracks":[{"low":259,"high":260},`)
  tab = open_saved(saved_with_monday(monday))
  expect summary(tab) == ["16 of 72 to spare", "−8 h", "64 of 64 on time", "Mon", "Tue"]

  // The next save keeps all that was rescued, and sets the damaged text aside.
  tab.click("Wed")
  expect tab.stored(:local, "progress.replaced") == saved_with_monday(monday)
  tab.reload()
  expect tab.texts(css(".solved")) == ["Mon", "Tue"]
}

test "a day whose work can't be read starts over, and the others are kept" with test_tabs {
  tab = open_saved(saved_with_monday(each("null", "7", "[]", "\{}", `{"sketch":{"tracks":7}}`)))
  expect summary(tab) == ["27 of 72 to spare", "−4 h", "50 of 64 on time", "Tue"]
}

test "a day that has lost its list of pieces starts over, and isn't left bare" with test_tabs {
  tab = open_saved(saved_with_monday(`{"sketch":{"hours":[3]},"is_solved":false}`))
  expect summary(tab) == ["27 of 72 to spare", "−4 h", "50 of 64 on time", "Tue"]
}

test "a save with no days to read opens a fresh week, and its text is set aside" with test_tabs {
  ruined: Text = each(saved_with_monday("\{}").first_bytes(90), "[]", `{"today":"friday","work":7}`)
  tab = open_saved(ruined)
  expect summary(tab) == ["27 of 72 to spare", "−4 h", "50 of 64 on time"]
  tab.click("Show an answer")
  tab.reload()
  expect tab.texts(css(".solved")) == ["Mon"] and tab.stored(:local, "progress.unread") == ruined
}

test "a tick that's saved with an empty board isn't believed" with test_tabs {
  tab = open_saved(saved_with_monday(json.encode(Work { sketch: Sketch {}, is_solved: true })))
  expect summary(tab) == ["72 of 72 to spare", "shut", "0 of 64 on time", "Tue"]
}

test "a day that loses a piece to damage loses its tick, and keeps the rest" with test_tabs {
  // This is the piece that leaves Cobnut.
  monday = json.encode(answer_to(:monday)).replace(`{"low":48,"high":49}`, `{"low":48,"high":260}`)
  tab = open_saved(saved_with_monday(monday))
  expect summary(tab) == ["17 of 72 to spare", "−8 h", "50 of 64 on time", "Tue"]
}

test "a tick that turns up while the page is open is judged too" with test_tabs {
  tab = open_saved(saved_with_monday(json.encode(answer_to(:monday))))
  tab.click("Wed")
  expect tab.texts(css(".solved")) == ["Mon", "Tue"]
  unwound = Work { sketch: Sketch { ..answer_to(:monday).sketch, hours: [0] }, is_solved: true }
  tab.store(:local, "progress", saved_with_monday(json.encode(unwound)))
  expect tab.texts(css(".solved")) == ["Tue"]
}

test "with no room to save, the board still works, and its tick is true" with test_tabs {
  tab = open_saved(saved_with_monday(json.encode(answer_to(:monday))))
  tab.set_storage_full(true)
  tab.type("Bygone Tunnel", "0")
  expect summary(tab) == ["16 of 72 to spare", "shut", "0 of 64 on time", "Tue"]
  tab.click("Undo")
  expect summary(tab) == ["16 of 72 to spare", "−8 h", "64 of 64 on time", "Mon", "Tue"]
}

test "the latest ten earlier boards are kept, once each" {
  var work = answer_to(:monday)
  for hours in [0, 1, 2, 3, 4, 5, 6, 7, 8, 9, 10, 11, 5] {
    work.remember(Sketch { hours: [Hours(hours)] })
  }

  expect work.earlier_boards.map(board => board.hours[0]) == [2, 3, 4, 6, 7, 8, 9, 10, 11, 5]
}

// ## A tab that hasn't yet heard of another's save

// This tab is on `day`, and doesn't know that another has solved Monday.
fn open_behind(day: Weekday) -> BrowserTab {
  tab = open_saved(json.encode(Progress { today: day }))
  tab.store(:local, "progress", saved_with_monday(json.encode(answer_to(:monday))), is_heard: false)
  tab
}

test "opening a day, or an undo with nothing to undo, leaves the other tab's board" with test_tabs {
  day = each(Weekday.monday, :wednesday)
  tab = open_behind(day)
  if day == :monday { tab.press("ctrl+z") } else { tab.click(css("[role=tab]", text: "Mon")) }
  tab.reload()
  expect summary(tab) == ["16 of 72 to spare", "−8 h", "64 of 64 on time", "Mon", "Tue"]
}

test "whatever is done in such a tab, the other's board is on show or can be undone to"
    with test_tabs {
  set_time_limit(120s)
  tab = open_behind(:monday)
  for _ in 0..2 {
    // Once the other's board is on show, the tab has caught up, and may change it.
    if tab.count(css("#praise")) == 1 { break }
    match each("dial", "undo", "redo", "restart", "away") {
      "dial" => tab.type("Bygone Tunnel", "2")
      "undo" => tab.press("ctrl+z")
      "redo" => tab.press("ctrl+shift+z")
      "restart" => tab.click("Start over")
      else => for day in ["Wed", "Mon"] { tab.click(css("[role=tab]", text: day)) }
    }
  }

  tab.reload()
  while not tab.is_disabled("Undo") and tab.count(css("#praise")) == 0 { tab.click("Undo") }
  expect tab.count(css("#praise")) == 1
}

// ## Any damage, anywhere

// Thursday is open, Sunday's country is No. 6, and there's work on Nos. 2 and 3 too.
fn full_week() -> Progress {
  work = Map.of(
    Weekday.all,
    day => (
      Text(day.name),
      Work {
        sketch: Sketch { tracks: network.tracks_through([Int(day), 20, 21, 22]), hours: [1, 2, 3] },
        is_solved: Int(day) % 2 == 0,
        seed: if day == :sunday { 5 } else { 0 },
        earlier_boards: [Sketch { hours: [4] }, Sketch { hours: [5] }],
        is_shown_answer: Int(day) % 3 == 0,
      },
    ),
  )

  other_sundays = [u32(1), 2].map(seed => Work { ..work["sunday"], seed })
  Progress { today: :thursday, work, other_sundays }
}

// Reads back the full week, with something else in place of one part of it.
fn read_damaged(path: Str, damage: json.Tree) -> Progress {
  var tree = json.parse(json.encode(full_week())).tree()
  expect tree.put_at(path.split('/').list(), damage)
  read_progress(tree.json()) else panic("it's still JSON")
}

test "whatever is wrong with one day's work, the other days' is untouched" (
  day: Weekday,
  damage: json.Sample,
) {
  parts = [
    "", "/sketch", "/sketch/tracks", "/sketch/tracks/1", "/sketch/tracks/1/high", "/sketch/hours",
    "/sketch/hours/0", "/is_solved", "/seed", "/earlier_boards", "/earlier_boards/0",
    "/is_shown_answer",
  ]
  for part in parts {
    var found = read_damaged("work/{day.name}{part}", damage.tree()), whole = full_week()
    found.work.retain((name, _) => name != day.name)
    whole.work.retain((name, _) => name != day.name)
    expect found == whole
  }
}

test "whichever name is lost from a day's work, it reads the same if another day is damaged too" {
  name = each("sketch", "tracks", "low", "hours", "is_solved", "seed")
  text = json.encode(full_week()).replace("\"{name}\"", "\"lost\"")
  var tree = json.parse(text).tree()
  expect tree.put_at(["work", "monday"], json.parse("7").tree())
  expect read_progress(tree.json())?.work.get("sunday") == read_progress(text)?.work.get("sunday")
}

test "damage to a piece, a dial or a seed stays where it is" {
  damage = json.parse(each("-1", "4294967296", "2.5", `"far"`, "null", "[]")).tree()
  whole = full_week().work["sunday"]
  (tracks, hours) = (whole.sketch.tracks, whole.sketch.hours)

  expect read_damaged("work/sunday/sketch/tracks/1/low", damage).work["sunday"]
    == Work { ..whole, sketch: Sketch { tracks: [tracks[0], tracks[2]], hours } }
  expect read_damaged("work/sunday/sketch/hours/1", damage).work["sunday"]
    == Work { ..whole, sketch: Sketch { tracks, hours: [1, 0, 3] } }
  expect read_damaged("work/sunday/earlier_boards/0", damage).work["sunday"]
    == Work { ..whole, earlier_boards: [Sketch { hours: [5] }] }
  expect read_damaged("work/sunday/is_solved", damage).work["sunday"].sketch == whole.sketch
  expect not read_damaged("work/sunday/seed", damage).work.has("sunday")
  expect read_damaged("today", damage) == Progress { ..full_week(), today: :monday }
}

test "damage to one of the other Sundays costs no more than that one" (damage: json.Sample) {
  for part in ["", "/sketch", "/sketch/tracks/1", "/seed"] {
    var found = read_damaged("other_sundays/1{part}", damage.tree()), whole = full_week()
    found.other_sundays.truncate(1)
    whole.other_sundays.truncate(1)
    expect found == whole
  }
}

test "work from before there were Sundays has no seed, and is rescued too" {
  text =
    `{"today":"someday","work":{"friday":{"sketch":{"tracks":[],"hours":[4]},"is_solved":true}}}`
  expect read_progress(text)?.work.get("friday")
    == Work { sketch: Sketch { hours: [4] }, is_solved: true }
}
