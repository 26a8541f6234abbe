// Compares each gap in the dates with the gap in the numbering.
part gap_numbers, gap_rules

import ./absences { Absence, Clue, clue_on }
import ./days { Day, Span }
import ./eras { Era, may_be_due, schedule_between, schedule_on, schedule_since }
import ./numbering
import ./runs { Run }
import ./schedule { Mark, Schedule, numbers_between }

// What lies between one issue whose number is believed and the next.
pub data Gap {
  before: Mark,
  after: Mark,
  schedule: Schedule,  // that of its suspects and holidays
  by_eras: Schedule,  // that of the eras at both ends, by which its misfits are judged
  misprints: List<Misprint>,  // the misfits that stand for some of the numbers between, by day
  lost: Int?,  // how many issues, or none if the numbering breaks and so can't say
  named: List<Absence>,  // those of them that are editions of a scanned day, by number
  suspects: List<Span>,  // where to look for the rest
  holidays: List<Span>,  // where the paper was due, and the numbering shows that it didn't appear
}

// A misfit that has taken a skipped number, and which that may be.
pub data Misprint { mark: Mark, probably: Run }

spec fn is_by_day(marks: [Mark]) -> Bool {
  every i in 1..marks.size { marks[i - 1].day <= marks[i].day }
}

// `believed` has positions in the marks. The clues have to be sorted by day.
pub fn find(
  marks: [Mark],
  believed: [Size],
  misfits: [Mark],
  clues: [Clue],
  eras: [Era],
) -> List<Gap> {
  require every i in 1..marks.size { marks[i - 1].day <= marks[i].day }
  require every i in 1..misfits.size { misfits[i - 1].is_before(misfits[i]) }
  proved require numbering.is_path(believed, marks)
  proved require every mark in misfits { marks.has(mark) }
  claim cover(result, marks)
  claim result.size == max(believed.size - 1, 0)
  claim every i, gap in result {
    gap.before == marks[believed[i]] and gap.after == marks[believed[i + 1]]
  }

  claim every gap in result { gap.is_sound(marks, misfits) }
  claim every gap in result { gap.allows_for_eras(eras) }

  // A skipped date between consecutively numbered issues is never hunted, whichever are believed.
  claim every gap in result {
    every span in gap.suspects { spares_skipped_dates(marks, span) }
  }

  var found = List<Gap>(), waiting = List<Mark>(), next_misfit = 0
  proof schedule.sorted_throughout(misfits)
  for at in 1..believed.size {
    invariant every mark in waiting {
      mark.day == marks[believed[at - 1]].day
        and misfits[..next_misfit].has(mark)
        and waiting.count_of(mark) == 1
    }

    invariant every mark in misfits[next_misfit..] { marks[believed[at - 1]].day <= mark.day }

    (from, to) = (believed[at - 1], believed[at])
    last_day = marks[to].day
    while misfits.get(next_misfit) is some(mark) and mark.day <= last_day {
      invariant next_misfit <= misfits.size and every it in misfits[..next_misfit] {
        it.day <= last_day and (it.day <= marks[from].day or waiting.has(it))
      }

      invariant every it in waiting {
        marks[from].day <= it.day <= last_day
          and misfits[..next_misfit].has(it)
          and waiting.count_of(it) == 1
      }

      invariant every it in misfits[next_misfit..] { marks[from].day <= it.day }

      waiting.push(mark)
      next_misfit += 1
    }

    near = Span { first: marks[from].day, last: last_day }.select(clues, it => it.day)
    earlier = schedule_since(eras, marks[from].day)
    later = schedule_on(eras, last_day)

    // What's lost between two eras may be of either.
    either = earlier.joined_with(later)
    is_plain =
      earlier == later or examine(marks, from, to, waiting, near, later, either).unnamed() == 0
    var gap = examine(marks, from, to, waiting, near, if is_plain { later } else { either }, either)

    // Or it may be of an era that could have reached this far. That adds only dates, since an extra
    // on one of them mustn't be given a lost issue's number.
    widest = schedule_between(eras, marks[from].day, last_day)
    if gap.unnamed() != 0 and widest != gap.schedule {
      gap.schedule = widest
      gap.sort_due_days(marks, from, to)
    }

    // Between two eras, a day that only the new one has is no holiday.
    gap.holidays.retain(span => earlier.count_due(span.first, span.last) > 0)

    // Nothing shows the order of a day's editions, so a misfit may belong on either side of one.
    waiting.retain(mark => mark.day == last_day and gap.misprints.all(it => it.mark != mark))
    prove gap.has_true_holidays(marks)
    found.push(gap)
  }

  found
}

// Works out the gap between the marks at two positions, from the misfits and clues of its days.
fn examine(
  marks: [Mark],
  from: Size,
  to: Size,
  misfits: [Mark],
  clues: [Clue],
  schedule: Schedule,
  by_eras: Schedule,
) -> Gap {
  proved require is_by_day(marks)
  proved require from < to < marks.size
  proved require every mark in misfits {
    marks[from].day <= mark.day <= marks[to].day and misfits.count_of(mark) == 1
  }

  claim result.before == marks[from] and result.after == marks[to]
  claim result.schedule == schedule and result.by_eras == by_eras
  claim every span in result.suspects { spares_skipped_dates(marks, span) }
  claim result.counts_numbers(misfits)
  claim result.names_lost_numbers()
  claim result.places_misfits(misfits)
  claim result.ignores_repeating_extras()
  claim result.suspects_due_days(marks)
  claim result.has_true_holidays(marks)
  claim result.has_suspects_in_order()

  // Each skipped number is either lost or taken by a misprint, and a misfit's own number plays no
  // part. So a wild misprint can't add to the count.
  spec skipped_numbers = marks[to].number - marks[from].number - 1
  claim if result.lost is some(lost) {
    0 <= lost <= skipped_numbers and lost + result.misprints.size == skipped_numbers
  }

  claim result.misprints.size <= misfits.size

  // The numbering is only given up on if it goes back, or runs ahead of an issue a day.
  claim if 0 <= skipped_numbers < marks[to].day - marks[from].day { result.lost is not none }

  // A misprint on a due day between neighbors that are two apart leaves nothing to hunt for,
  // unless the day has only extras.
  claim if skipped_numbers == 1 and any mark in misfits {
    marks[from].day < mark.day < marks[to].day
      and by_eras.is_due(mark.day)
      and not absences.has_only_extras(clues, mark.day)
  } {
    result.lost == 0 and result.suspects.is_empty()
  }

  var gap = Gap {
    before: marks[from],
    after: marks[to],
    schedule,
    by_eras,
    misprints: [],
    lost: none,
    named: [],
    suspects: [],
    holidays: [],
  }

  gap.sort_due_days(marks, from, to)
  if not schedule.can_lead(gap.before, gap.after) { return gap }
  gap.share_out_numbers(marks, misfits, clues)
  if gap.unnamed() == 0 { gap.holidays.append(replace(edit gap.suspects, [])) }
  gap
}

// Makes each unscanned due day a suspect, or a holiday if it's between consecutive numbers.
fn Gap.sort_due_days(edit self, marks: [Mark], from: Size, to: Size) {
  proved require is_by_day(marks)
  proved require from < to < marks.size and @before == marks[from] and @after == marks[to]
  claim identical(self, Gap { ..old self, suspects: @suspects, holidays: @holidays })
  claim every span in @suspects { spares_skipped_dates(marks, span) }
  claim @has_due_days(marks) and @has_suspects_in_order()
  claim every span in @suspects + @holidays { @is_unscanned(span, marks) }
  claim every span in @holidays { is_skipped(marks, span.first, span.last) }

  @suspects.clear()
  @holidays.clear()
  proof days_rise(marks)
  for at in from..to {
    invariant every span in @suspects { @is_unscanned(span, marks) and span.last < marks[at].day }
    invariant every day: Day {
      if marks[from].day < day < marks[at].day and @schedule.is_due(day) {
        (any mark in marks { mark.day == day })
          or is_skipped(marks, day, day)
          or any span in @suspects { span.first <= day <= span.last }
      }
    }

    skipped = @schedule.due_between(marks[at].day, marks[at + 1].day) else continue
    if is_bridged(marks, at) { @holidays.push(skipped) } else { @suspects.push(skipped) }
  }
}

// Whether a lost issue would come between its ends, and the numbering breaks there, so that it
// can't show the loss.
pub fn Gap.hides(self, day: Day, number: Int) -> Bool {
  place = (day, number)
  @lost is none and (@before.day, Int(@before.number)) < place < (@after.day, Int(@after.number))
}

// Returns how many issues are lost besides the named editions.
pub fn Gap.unnamed(self) -> Int? { (try @lost) - @named.size }

// Whether its line counts more issues than its suspect days have room for.
pub fn Gap.has_numbers_over(self) -> Bool {
  @unnamed() is some(lost) and lost > @suspect_days() * @schedule.per_day
}

// Returns the numbers that are skipped, other than the named editions'.
pub fn Gap.unnamed_numbers(self) -> List<Run> {
  proved require @could_name(@named)
  claim @leaves_just(result)

  var runs = List<Run>(), next: Int = @before.number + 1
  for at, it in @named {
    invariant next == 1 + if at == 0 { @before.number } else { @named[at - 1].number }
    invariant every run in runs { run.first <= run.last and run.last + 1 < next }
    invariant every number: Int {
      (any run in runs { run.first <= number <= run.last })
        == (@before.number < number < next and every i in 0..at { @named[i].number != number })
    }

    if next < it.number { runs.push(Run { first: next, last: it.number - 1 }) }
    next = it.number + 1
  }

  if next < @after.number { runs.push(Run { first: next, last: @after.number - 1 }) }
  runs
}

// Whether the numbering runs straight on from this mark's day to the next mark's. Any edition of
// either day may show that it does.
fn is_bridged(marks: [Mark], at: Size) -> Bool {
  proved require is_by_day(marks)
  claim every a in marks {
    every b in marks {
      if a.day == marks[at].day and b.day == marks[at + 1].day and b.number == a.number + 1 {
        result
      }
    }
  }

  claim if result {
    any a in marks {
      any b in marks {
        a.day == marks[at].day and b.day == marks[at + 1].day and b.number == a.number + 1
      }
    }
  }

  later = marks_on(marks, marks[at + 1].day)
  marks_on(marks, marks[at].day).any(a => later.any(b => b.number == a.number + 1))
}

fn marks_on(marks: [Mark], day: Day) -> [Mark] {
  proved require is_by_day(marks)
  claim every mark in marks {
    if mark.day == day { result.has(mark) }
  }

  claim every mark in result { marks.has(mark) and mark.day == day }

  Span.of_day(day).select(marks, mark => mark.day)
}

pub fn Gap.suspect_days(self) -> Int {
  @suspects.sum(span => @schedule.count_due(span.first, span.last))
}

proof fn days_rise(marks: [Mark]) {
  require is_by_day(marks)
  claim every j in 0..marks.size {
    every i in 0..j { marks[i].day <= marks[j].day }
  }
}
