// Works out which number an edition would bear, on a scanned day that lacks it.
import ./days { Day, Span }
import ./editions
import ./eras { Era }
import ./issues { Issue }
import ./peers { PeerNumbers, Peers }
import ./scan { Edition, Number }
import ./schedule { Mark, Schedule, numbers_between }
import ./volumes

// A regular edition that's absent from a due day. It's only lost if a gap has lost its number, or
// if that falls in a jump or after its volume's last.
pub data Absence {
  day: Day,
  edition: Edition,
  number: Int,
  is_usual: Bool,  // whether most peers have it, on each side that has any
}

// What the peers show of a scanned due day.
pub data Clue { day: Day, has_only_extras: Bool, absent: List<Absence> }

// The clues have to be sorted by day.
pub fn clue_on(clues: [Clue], day: Day) -> read Clue? {
  Span.of_day(day).select(clues, it => it.day).first()
}

// Returns a clue for each due day that has a misfit, or where the numbering doesn't run on. The
// believed marks have to be sorted, and the result is sorted by day.
pub fn find(
  issues: [Issue],
  believed: [Mark],
  misfits: [Mark],
  history: [Era],
  starts: [Day],
) -> List<Clue> {
  var doubtful_days = Set.of(misfits.map(it => it.day))
  for at in 1..believed.size {
    (before, after) = (believed[at - 1], believed[at])
    is_restart = volumes.are_apart(starts, before.day, after.day)
    if is_restart or numbers_between(before, after) != 0 {
      doubtful_days.extend([before.day, after.day])
    }
  }

  is_believed = Set.of(believed)
  peers.flat_map_days(issues, (today, others) => {
    day = today[0].day
    schedule = eras.schedule_on(history, day)
    if not (doubtful_days.has(day) and schedule.is_due(day)) { return [] }
    has_only_extras = not today.any(it => editions.is_regular(it.edition, others))
    [Clue { day, has_only_extras, absent: absent_on(today, others, is_believed, schedule) }]
  })
}

fn absent_on(
  today: [Issue],
  others: Peers,
  believed: Set<Mark>,
  schedule: Schedule,
) -> List<Absence> {
  var absent = editions.absent_from(today, others.earlier + others.later)
  if absent.is_empty() { return [] }
  guides = today.filter(issue => believed.has(issue.mark()))

  // An edition that has ended, or only comes now and then, mustn't be given the number of the next
  // day's lost issue. So the day has to have room for it, or the peers to have it as a rule.
  marks = issues.marks_of(guides)
  has_room = marks.size < schedule.per_day
  absent.retain(it => editions.is_regular(it, others) and (has_room or is_usual(it, others)))
  if absent.is_empty() { return [] }

  present = guides.map(issue => (issue.number, others.numbers_of(issue.edition)))
  has_jump = jumps_within(marks, schedule)
  absent.filter_map(edition => {
    number = try shown_number(others.numbers_of(edition), present, has_jump)
    Absence { day: today[0].day, edition, number, is_usual: is_usual(edition, others) }
  })
}

fn jumps_within(marks: [Mark], schedule: Schedule) -> Bool {
  for at in 1..marks.size {
    if not schedule.can_lead(marks[at - 1], marks[at]) { return true }
  }

  false
}

// Returns the number that a day's believed editions show for another. They have to agree, except
// that if the numbering jumps between them, only the nearest count.
fn shown_number(own: PeerNumbers, guides: [(Number, PeerNumbers)], has_jump: Bool) -> Int? {
  var shown = guides.filter_map(((number, other)) => {
    lead = try own.lead_over(other)
    (lead.abs(), number + lead)
  })

  (nearest, number) = try shown.min()
  if has_jump { shown.retain(((distance, _)) => distance == nearest) }
  if shown.all(it => it.1 == number) { number } else { none }
}

// Whether most of the peers have this edition, on each side that has any.
fn is_usual(edition: Edition, others: Peers) -> Bool {
  [others.earlier, others.later].all(side => {
    side.is_empty() or 2 * peers.count_having(side, edition) > side.size
  })
}
