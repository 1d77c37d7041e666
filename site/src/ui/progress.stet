// What the browser keeps between visits.
import json { Json }
import storage
import ../days/week { Weekday }
import ../rules/plan { Sketch }

data Work { sketch: Sketch, is_solved: Bool }
Work is Json

// `work` is kept under each day's name.
data Progress { today: Weekday = :monday, work: Map<Text, Work> = Map() }
Progress is Json

live saved = storage.slot("progress", Progress {})

pub fn last_day() -> Weekday { @saved.value.today }

pub fn sketch_for(day: Weekday) -> Sketch? { @saved.value.work.get(day.name)?.sketch }

pub fn is_solved(day: Weekday) -> Bool { @saved.value.work.get(day.name)?.is_solved == true }

pub fn save(day: Weekday, sketch: Sketch, solved: Bool) {
  @saved.change(it => {
    it.today = day
    it.work[day.name] = Work { sketch, is_solved: solved }
  })
}
