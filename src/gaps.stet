// Compares each gap in the dates with the gap in the numbering.
import ./days { Span }
import ./eras { Era }
import ./schedule { Mark, Schedule, numbers_between }

// What lies between one issue and the next that has been scanned.
pub data Gap {
  before: Mark,
  after: Mark,
  schedule: Schedule,
  lost: Int?,            // how many issues, or none if the numbering breaks and so can't say
  suspects: List<Span>,  // where to look for them
  holidays: List<Span>,  // where the paper was due, and the numbering shows that it didn't appear
}

// The marks have to be sorted by day.
pub fn find(marks: [Mark], history: [Era]) -> List<Gap> {
  var found = List<Gap>()
  for at in 1..marks.size {
    found.push(examine(marks, at - 1, at, eras.schedule_on(history, marks[at].day)))
  }

  found
}

// Works out the gap between the marks at two positions.
fn examine(marks: [Mark], from: Size, to: Size, schedule: Schedule) -> Gap {
  (before, after) = (marks[from], marks[to])
  var suspects = List<Span>(), holidays = List<Span>()
  for at in from..to {
    skipped = schedule.due_between(marks[at].day, marks[at + 1].day) else continue
    if is_bridged(marks, at) { holidays.push(skipped) } else { suspects.push(skipped) }
  }

  lost: Int? = if schedule.can_lead(before, after) { numbers_between(before, after) } else { none }
  Gap { before, after, schedule, lost, suspects, holidays }
}

// Whether the numbering runs straight on from this mark's day to the next mark's. Any edition of
// either day may show that it does.
fn is_bridged(marks: [Mark], at: Size) -> Bool {
  later = marks_on(marks, marks[at + 1].day)
  marks_on(marks, marks[at].day).any(a => later.any(b => b.number == a.number + 1))
}

fn marks_on(marks: [Mark], day: Int) -> [Mark] {
  marks[
    marks.partition_point(mark => mark.day < day)..marks.partition_point(mark => mark.day <= day)
  ]
}

pub fn Gap.suspect_days(self) -> Int {
  @suspects.sum(span => @schedule.count_due(span.first, span.last))
}
