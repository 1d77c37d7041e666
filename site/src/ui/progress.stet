// What the browser keeps between visits.
import json { Json }
import storage
import ../days/week { Weekday }
import ../rules/network { Hours, Track }
import ../rules/plan { Sketch }

const max_earlier_boards = 10

// What's saved of one day, or of one of Sunday's countries. `is_solved` is written only because
// earlier versions of the page need it, and this one goes by its own `judgments`. `earlier_boards`
// are those that were kept for Undo on a later visit, oldest first. `is_shown_answer` says that the
// board came from Show an answer, and not from the player.
pub data Work {
  sketch: Sketch,
  is_solved: Bool,
  seed: u32 = 0,
  earlier_boards: List<Sketch> = [],
  is_shown_answer: Bool = false,
}

pub Work is Json

fn Work.remember(edit self, board: Sketch) {
  claim @earlier_boards.last() == board

  // Only the oldest of the others can go, and only if ten are left.
  spec oldest = old @earlier_boards.filter(other => other != board).first()
  claim every other in old @earlier_boards {
    @earlier_boards.has(other) or (oldest == other and @earlier_boards.size >= 10)
  }

  @earlier_boards.retain(other => other != board)
  @earlier_boards.push(board)
  if @earlier_boards.size > max_earlier_boards { _ = @earlier_boards.remove(0) }
}

// `work` is kept under each day's name. Sunday's is that of the country that's open, and the rest
// are in `other_sundays`.
data Progress {
  today: Weekday = :monday,
  work: Map<Text, Work> = Map(),
  other_sundays: List<Work> = [],
}

Progress is Json

// What has been done in the Sunday's country that has this seed.
fn Progress.sunday(self, seed: u32) -> Work? {
  if @work.get(Weekday.sunday.name) is some(open) and open.seed == seed { return open }
  @other_sundays.first_where(other => other.seed == seed)
}

fn Progress.work_on(self, day: Weekday, seed: u32) -> Work? {
  if day == :sunday { @sunday(seed) } else { @work.get(day.name) }
}

// Opens the day, with this as its work. No other day or country loses any.
fn Progress.put(edit self, day: Weekday, work: Work) {
  claim @today == day and @work.get(day.name) == work
  claim every other: Weekday {
    other == day or @work.get(other.name) == (old self).work.get(other.name)
  }

  claim every seed: u32 {
    (day == :sunday and seed == work.seed) or @sunday(seed) == (old self).sunday(seed)
  }

  if day == :sunday {
    if @work.get(day.name) is some(open) { @other_sundays.insert(0, open) }
    @other_sundays.retain(other => other.seed != work.seed)
  }

  @today = day
  @work[day.name] = work
}

live saved = storage.slot("progress", Progress {}, from_text: read_progress)

// Damage costs only the piece, the dial or the day that it's in. This is none if no days can be
// found in the text.
fn read_progress(text: Str) -> Progress? {
  // Decoding fills in what's missing, so it's only trusted with text that it gives back whole.
  if json.try_decode<Progress>(text) is some(whole) and json.encode(whole) == text { return whole }

  document = json.parse(text) catch _ { return none }
  if document.at("work").as_object() is none { return none }

  var progress = Progress { today: readable<Weekday>(document.at("today")) else :monday }
  for day in Weekday.all {
    if rescue_work(document.at("work").at(day.name)) is some(work) {
      progress.work[day.name] = work
    }
  }

  progress.other_sundays =
    items_of(document.at("other_sundays")).filter_map(one => rescue_work(one))
  progress
}

// Without its board or its seed, a day starts over.
fn rescue_work(work: json.Node) -> Work? {
  Work {
    sketch: try rescue_sketch(work.at("sketch")),
    is_solved: work.at("is_solved").as_bool() else false,
    seed: if work.get("seed") is some(seed) { try readable<u32>(seed) } else { 0 },
    earlier_boards: items_of(work.at("earlier_boards")).filter_map(board => rescue_sketch(board)),
    is_shown_answer: work.at("is_shown_answer").as_bool() else false,
  }
}

// A dial that can't be read is shut. This is none if there's no list of pieces.
fn rescue_sketch(sketch: json.Node) -> Sketch? {
  pieces = try sketch.at("tracks").as_list()
  Sketch {
    tracks: pieces.filter_map(piece => readable<Track>(piece)),
    hours: items_of(sketch.at("hours")).map(dial => readable<Hours>(dial) else 0),
  }
}

fn items_of(list: json.Node) -> json.Items { list.as_list() else json.no_items }

fn readable<T: Json + Owned>(part: json.Node) -> T? {
  part.decode<T>() catch _ { return none }
}

pub fn last_day() -> Weekday { @saved.value.today }

pub fn work_for(day: Weekday) -> Work? { @saved.value.work.get(day.name) }

pub fn sunday_work(seed: u32) -> Work? { @saved.value.sunday(seed) }

pub fn open_day(day: Weekday) { @saved.change(it => it.today = day) }

// `board_to_keep` joins the day's earlier boards. So does any that another tab has saved without
// this one hearing of it, which would otherwise be written over.
pub fn save(day: Weekday, judged: Judgment, is_shown_answer: Bool, board_to_keep: Sketch?) {
  @judgments[day.name] = copy judged
  (sketch, seed) = (judged.sketch, judged.seed)
  last_heard_of = copy @saved.value.work_on(day, seed)?.sketch
  @saved.change(it => {
    var work = Work { sketch, is_solved: judged.is_solved, seed, is_shown_answer }
    if it.work_on(day, seed) is some(before) {
      work.earlier_boards = copy before.earlier_boards
      if before.sketch != last_heard_of { work.remember(before.sketch) }
    }

    if board_to_keep is some(board) { work.remember(board) }
    it.put(day, work)
  })
}

// ## The days' ticks

// A board that this page has booked, and whether that solved the puzzle with this seed.
pub data Judgment { sketch: Sketch, seed: u32, is_solved: Bool }

fn Judgment.is_about(self, work: Work) -> Bool { @sketch == work.sketch and @seed == work.seed }

// Each day's latest, under its name.
var judgments = Map<Text, Judgment>()

pub fn is_solved(day: Weekday) -> Bool { @judgments.get(day.name)?.is_solved == true }

// The work may be damaged, or from a page with other rules, so a tick has to be earned again.
task judge_saved_work {
  restart on @saved.value

  @judgments.retain(
    (name, judged) => judged.is_about(@saved.value.work.get(name) else return false)
  )
  for day in Weekday.all {
    // Booking a day takes a moment, so the page gets a turn before each.
    await sleep(0ms)
    if @judgments.has(day.name) { continue }
    work = work_for(day) else continue
    puzzle = week.puzzle_for(day, work.seed)
    is_solved = puzzle.book(puzzle.start.rebuilt(work.sketch)).refused.is_empty()
    @judgments[day.name] = Judgment { sketch: work.sketch, seed: work.seed, is_solved }
  }
}
