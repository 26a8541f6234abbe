// Compares each gap in the dates with the gap in the numbering.
part gap_clues, gap_numbers, gap_rules, proofs/gaps

import ./absences { Absence, Clue, clue_on }
import ./days { Day, Span }
import ./eras { Era, may_be_due, schedule_between, schedule_on, schedule_since }
import ./numbering
import ./runs { Run }
import ./schedule { Mark, Schedule, numbers_between }

// What lies between one issue whose number is believed and the next.
pub data Gap {
  before: Mark,
  after: Mark,
  schedule: Schedule,  // by which its suspects and holidays are due
  misprints: List<Misprint>,  // the misfits that stand for some of the numbers between, by day
  lost: Int?,  // how many issues, or none if the numbering breaks and so can't say
  named: List<Absence>,  // those of them that are editions of a scanned day, by number
  suspects: List<Span>,  // where to look for the rest
  holidays: List<Span>,  // where the paper was due, and the numbering shows that it didn't appear
}

// A misfit that has taken a skipped number, and which that may be.
pub data Misprint { mark: Mark, probably: Run }

// Whether a lost issue would come between its ends, and the numbering breaks there, so that it
// can't show the loss.
pub fn Gap.hides(self, day: Day, number: Int) -> Bool {
  place = (day, number)
  @lost is none and (@before.day, Int(@before.number)) < place < (@after.day, Int(@after.number))
}

// Returns how many issues are lost besides the named editions.
pub fn Gap.unnamed(self) -> Int? { (try @lost) - @named.size }

// Whether its line counts more issues than its suspect days have room for.
pub fn Gap.has_numbers_over(self) -> Bool {
  @unnamed() is some(lost) and lost > @suspect_days() * @schedule.per_day
}

// Returns the numbers that are skipped, other than the named editions'.
pub fn Gap.unnamed_numbers(self) -> List<Run> {
  proved require could_name(@named, @before, @after)
  claim @leaves_just(result)

  var runs = List<Run>(), next: Int = @before.number + 1
  for at, it in @named {
    invariant next == 1 + if at == 0 { @before.number } else { @named[at - 1].number }
    invariant every run in runs { run.first <= run.last and run.last + 1 < next }
    invariant every number: Int {
      (any run in runs { run.first <= number <= run.last })
        == (@before.number < number < next and every i in 0..at { @named[i].number != number })
    }

    if next < it.number { runs.push(Run { first: next, last: it.number - 1 }) }
    next = it.number + 1
  }

  if next < @after.number { runs.push(Run { first: next, last: @after.number - 1 }) }
  runs
}

pub fn Gap.suspect_days(self) -> Int { @schedule.count_due_in(@suspects) }

spec fn is_by_day(marks: [Mark]) -> Bool {
  every i in 1..marks.size { marks[i - 1].day <= marks[i].day }
}

// `believed` has positions in the marks. The clues have to be sorted by day.
pub fn find(
  marks: [Mark],
  believed: [Size],
  misfits: [Mark],
  clues: [Clue],
  eras: [Era],
) -> List<Gap> {
  require every i in 1..marks.size { marks[i - 1].day <= marks[i].day }
  require every i in 1..misfits.size { misfits[i - 1].is_before(misfits[i]) }
  proved require numbering.is_path(believed, marks)
  proved require every mark in misfits { marks.has(mark) }
  claim cover(result, marks)
  claim result.size == max(believed.size - 1, 0)
  claim every i, gap in result {
    gap.before == marks[believed[i]] and gap.after == marks[believed[i + 1]]
  }

  claim every gap in result { gap.is_sound(marks, misfits, eras) }

  // A skipped date between consecutively numbered issues is never hunted, whichever are believed.
  claim every gap in result {
    every span in gap.suspects { spares_skipped_dates(marks, span) }
  }

  var found = List<Gap>(), taken = Set<Mark>()
  proof schedule.sorted_throughout(misfits)
  proof days_rise(marks)
  for at in 1..believed.size {
    invariant every mark in taken { mark.day <= marks[believed[at - 1]].day }
    invariant every gap in found { gap.is_sound(marks, misfits, eras) }

    (from, to) = (believed[at - 1], believed[at])
    (before, after) = (marks[from], marks[to])
    dates = Span { first: before.day, last: after.day }

    // Nothing shows the order of a day's editions, so a misfit may belong on either side of one.
    // Each gap of its day is offered it, until one gives it a number.
    stretch = Stretch {
      marks,
      from,
      to,
      before,
      after,
      misfits: dates.select(misfits, it => it.day).filter(mark => not taken.has(mark)),
      clues: dates.select(clues, it => it.day),
      earlier: schedule_since(eras, before.day),
      later: schedule_on(eras, after.day),
      widest: schedule_between(eras, before.day, after.day),
    }

    gap = stretch.gap()
    proof holds_for_all_misfits(gap, stretch.misfits, misfits, stretch.earlier, stretch.later)
    prove gap.is_sound(marks, misfits, eras)
    taken.extend(gap.misprints.map(it => it.mark))
    found.push(gap)
  }

  found
}

// What a gap is worked out from.
type Stretch {
  marks: [Mark],  // all of its volume's
  from: Size,     // the position of `before`
  to: Size,       // the position of `after`
  before: Mark,
  after: Mark,
  misfits: List<Mark>,  // those of its days that no earlier gap has given a number
  clues: [Clue],        // those of its days
  earlier: Schedule,    // that of the era at `before`
  later: Schedule,      // that of the era at `after`
  widest: Schedule,     // those two, and the weekdays of any era that could have reached this far
}
  claim is_by_day(@marks)
    and @from < @to < @marks.size
    and @before == @marks[@from]
    and @after == @marks[@to]
  claim @widest.per_day == max(@earlier.per_day, @later.per_day)
  claim every mark in @misfits {
    @before.day <= mark.day <= @after.day and @misfits.count_of(mark) == 1
  }

// The numbers come first, since they decide whether the unscanned days are suspects or holidays.
fn Stretch.gap(self) -> Gap {
  claim result.before == @before and result.after == @after
  claim every span in result.suspects { spares_skipped_dates(@marks, span) }
  claim result.shares_soundly(@misfits, @earlier, @later) and result.dates_soundly(@marks)
  claim result.schedule == @widest or result.is_settled_by(@earlier, @later)
  claim result.misprints.size <= @misfits.size

  // A misprint on a due day between neighbors that are two apart leaves nothing to hunt for,
  // unless the day has only extras.
  claim if @after.number - @before.number == 2 and any mark in @misfits {
    @before.day < mark.day < @after.day
      and (@earlier.is_due(mark.day) or @later.is_due(mark.day))
      and not absences.has_only_extras(@clues, mark.day)
  } {
    result.lost == 0 and result.suspects.is_empty()
  }

  share = @best_share()
  if share.leaves_no_day_to_hunt() {
    Unscanned { open, bridged } = @unscanned(share.schedule)
    return @gap_from(share, share.schedule, suspects: [], without_paper: bridged + open)
  }

  // The widest schedule adds only dates. The numbers aren't shared by it, since an extra on one of
  // those dates mustn't be given a lost issue's.
  Unscanned { open, bridged } = @unscanned(@widest)
  @gap_from(share, @widest, suspects: open, without_paper: bridged)
}

fn Stretch.gap_from(
  self,
  take share: Share,
  schedule: Schedule,
  take suspects: List<Span>,
  without_paper: [Span],
) -> Gap {
  // Between two eras, a day that only the new one has is no holiday.
  holidays = without_paper.filter(span => @earlier.count_due(span.first, span.last) > 0)
  Share { misprints, lost, named, .. } = take share
  Gap { before: @before, after: @after, schedule, misprints, lost, named, suspects, holidays }
}

// What's lost between two eras may be of either, unless the later one explains all the numbers.
fn Stretch.best_share(self) -> Share {
  if @earlier != @later {
    share = @share_out(@later)
    if share.leaves_no_day_to_hunt() { return share }
  }

  @share_out(@earlier.joined_with(@later))
}

// The due days that have no scanned issue. Those between consecutive numbers are bridged.
data Unscanned { open: List<Span>, bridged: List<Span> }

fn Stretch.unscanned(self, schedule: Schedule) -> Unscanned {
  claim every span in result.open { spares_skipped_dates(@marks, span) }
  claim has_due_days(result.open, @before, @after, schedule, @marks)
  claim are_in_order(result.open, @before, @after)
  claim every span in result.open + result.bridged { is_unscanned(span, @before, @after, @marks) }
  claim every span in result.bridged { is_skipped(@marks, span.first, span.last) }

  var open = List<Span>(), bridged = List<Span>()
  proof days_rise(@marks)
  for at in @from..@to {
    invariant every span in open {
      is_unscanned(span, @before, @after, @marks) and span.last < @marks[at].day
    }

    invariant has_due_days(open, @before, @marks[at], schedule, @marks)

    skipped = schedule.due_between(@marks[at].day, @marks[at + 1].day) else continue
    if is_bridged(@marks, at) { bridged.push(skipped) } else { open.push(skipped) }
  }

  Unscanned { open, bridged }
}

// Whether the numbering runs straight on from this mark's day to the next mark's. Any edition of
// either day may show that it does.
fn is_bridged(marks: [Mark], at: Size) -> Bool {
  proved require is_by_day(marks)
  claim every a in marks {
    every b in marks {
      if a.day == marks[at].day and b.day == marks[at + 1].day and b.number == a.number + 1 {
        result
      }
    }
  }

  claim if result {
    any a in marks {
      any b in marks {
        a.day == marks[at].day and b.day == marks[at + 1].day and b.number == a.number + 1
      }
    }
  }

  later = marks_on(marks, marks[at + 1].day)
  marks_on(marks, marks[at].day).any(a => later.any(b => b.number == a.number + 1))
}

fn marks_on(marks: [Mark], day: Day) -> [Mark] {
  proved require is_by_day(marks)
  claim every mark in marks {
    if mark.day == day { result.has(mark) }
  }

  claim every mark in result { marks.has(mark) and mark.day == day }

  Span.of_day(day).select(marks, mark => mark.day)
}
