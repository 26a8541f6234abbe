// Compares each gap in the dates with the gap in the numbering.
import ./days { Span }
import ./eras { Era }
import ./schedule { Mark, Schedule, numbers_between }

// What lies between one issue whose number is believed and the next.
pub data Gap {
  before: Mark,
  after: Mark,
  schedule: Schedule,
  misprinted: List<Mark>,  // the misfits that stand for some of the numbers between, by day
  lost: Int?,              // how many issues, or none if the numbering breaks and so can't say
  suspects: List<Span>,    // where to look for them
  holidays: List<Span>,    // where the paper was due, and the numbering shows that it didn't appear
}

// The marks and misfits have to be sorted by day. `believed` has positions in the marks.
pub fn find(marks: [Mark], believed: [Size], misfits: [Mark], history: [Era]) -> List<Gap> {
  var found = List<Gap>(), waiting = List<Mark>(), next_misfit = 0
  for at in 1..believed.size {
    (from, to) = (believed[at - 1], believed[at])
    last_day = marks[to].day
    while misfits.get(next_misfit) is some(mark) and mark.day <= last_day {
      waiting.push(mark)
      next_misfit += 1
    }

    var gap = examine(marks, from, to, waiting, eras.schedule_on(history, last_day))

    // Between two eras, a day that only the new one has is no holiday.
    earlier = eras.schedule_on(history, gap.before.day)
    gap.holidays.retain(span => earlier.count_due(span.first, span.last) > 0)

    // Nothing shows the order of a day's editions, so a misfit may belong on either side of one.
    waiting.retain(mark => mark.day == last_day and not gap.misprinted.has(mark))
    found.push(gap)
  }

  found
}

// Works out the gap between the marks at two positions.
fn examine(marks: [Mark], from: Size, to: Size, misfits: [Mark], schedule: Schedule) -> Gap {
  var gap = Gap {
    before: marks[from],
    after: marks[to],
    schedule,
    misprinted: [],
    lost: none,
    suspects: [],
    holidays: [],
  }

  for at in from..to {
    skipped = schedule.due_between(marks[at].day, marks[at + 1].day) else continue
    if is_bridged(marks, at) { gap.holidays.push(skipped) } else { gap.suspects.push(skipped) }
  }

  if not schedule.can_lead(gap.before, gap.after) { return gap }
  gap.misprinted = gap.misfits_with_numbers(misfits)
  gap.lost = numbers_between(gap.before, gap.after) - gap.misprinted.size
  if gap.lost == 0 { gap.holidays.append(replace(edit gap.suspects, [])) }
  gap
}

// Returns the misfits that take up one of this gap's numbers. One with a day of its own has first
// call. Any other may be an extra that has no number of its own, and would hide a lost issue if it
// took one, so it gets only what the suspect days leave over.
fn Gap.misfits_with_numbers(self, misfits: [Mark]) -> List<Mark> {
  numbers = numbers_between(@before, @after)
  var chosen = List<Mark>(), others = List<Mark>()
  for mark in misfits {
    has_first_call = @has_own_day(mark) and chosen.last()?.day != mark.day
    if has_first_call and chosen.size < numbers { chosen.push(mark) } else { others.push(mark) }
  }

  left_over = numbers - chosen.size - @suspect_days() * @schedule.per_day
  if left_over > 0 { chosen.extend(others.first_items(left_over)) }
  chosen.sorted_by(mark => mark.day)
}

// An extra on a day off often repeats a neighbor's number, and that day doesn't count.
fn Gap.has_own_day(self, mark: Mark) -> Bool {
  is_repeat = mark.number == @before.number or mark.number == @after.number
  @before.day < mark.day < @after.day and (@schedule.is_due(mark.day) or not is_repeat)
}

// Whether the numbering runs straight on from this mark's day to the next mark's. Any edition of
// either day may show that it does.
fn is_bridged(marks: [Mark], at: Size) -> Bool {
  later = marks_on(marks, marks[at + 1].day)
  marks_on(marks, marks[at].day).any(a => later.any(b => b.number == a.number + 1))
}

fn marks_on(marks: [Mark], day: Int) -> [Mark] {
  marks[
    marks.partition_point(mark => mark.day < day)..marks.partition_point(mark => mark.day <= day)
  ]
}

pub fn Gap.suspect_days(self) -> Int {
  @suspects.sum(span => @schedule.count_due(span.first, span.last))
}
