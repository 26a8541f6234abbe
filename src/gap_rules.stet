// Says what has to be true of a gap, whichever numbers are believed.
part of gaps

// Whether `b` bears the number after `a`'s, and nothing is dated between them.
spec fn is_consecutive(marks: [Mark], a: Mark, b: Mark) -> Bool {
  b.number == a.number + 1
    and a.day < b.day
    and every mark in marks { not a.day < mark.day < b.day }
}

// Whether a span keeps clear of every date that's skipped between consecutive issues.
pub spec fn spares_skipped_dates(marks: [Mark], span: Span) -> Bool {
  every a in marks {
    every b in marks {
      if is_consecutive(marks, a, b) { span.last <= a.day or b.day <= span.first }
    }
  }
}

spec fn is_skipped(marks: [Mark], first: Int, last: Int) -> Bool {
  any a in marks {
    any b in marks {
      is_consecutive(marks, a, b) and a.day < first and last < b.day
    }
  }
}

// Whether the gaps run from the first mark to the last, with nothing left out between them.
pub spec fn cover(gaps: [Gap], marks: [Mark]) -> Bool {
  if marks.size < 2 { return gaps.size == 0 }
  gaps.size > 0
    and gaps[0].before == marks[0]
    and gaps[gaps.size - 1].after == marks[marks.size - 1]
    and (every i in 1..gaps.size { gaps[i - 1].after == gaps[i].before })
    and every gap in gaps { marks.has(gap.after) and gap.before.day <= gap.after.day }
}

pub spec fn Gap.misprinted(self) -> [Mark] { @misprints.map(it => it.mark) }

// Each skipped number is lost, unless a misfit from the gap's own dates takes it, and none takes
// two. The numbering is only given up on if it stalls, goes back or outruns the dates.
pub spec fn Gap.counts_numbers(self, misfits: [Mark]) -> Bool {
  skipped = @after.number - @before.number - 1
  lost = @lost else return not 0 <= skipped <= @schedule.per_day * (@after.day - @before.day + 1)
  lost >= 0 and lost + @misprinted().size == skipped and every mark in @misprinted() {
    misfits.has(mark)
      and @before.day <= mark.day <= @after.day
      and @misprinted().count_of(mark) == 1
  }
}

// Whether each of these lies between two marks, by day and by number, and has its number to itself.
spec fn could_name(editions: [Absence], before: Mark, after: Mark) -> Bool {
  (every it in editions {
    before.day <= it.day <= after.day and before.number < it.number < after.number
  })
    and every j in 0..editions.size {
      every i in 0..j { editions[i].number < editions[j].number }
    }
}

// The named editions are among the issues that are lost.
pub spec fn Gap.names_lost_numbers(self) -> Bool {
  could_name(@named, @before, @after) and @named.size <= (@lost else 0)
}

// Whether every issue that's lost is a named edition, as it is if none is lost.
pub spec fn Gap.is_all_named(self) -> Bool { @lost is some(lost) and lost == @named.size }

// Whether these runs have each skipped number once, except those of the named editions.
pub spec fn Gap.leaves_just(self, runs: [Run]) -> Bool {
  (every run in runs { run.first <= run.last })
    and (every i in 1..runs.size { runs[i - 1].last + 1 < runs[i].first })
    and every number: Int {
      (any run in runs { run.first <= number <= run.last })
        == (@before.number < number < @after.number and every it in @named { it.number != number })
    }
}

// Each due day with no issue is a suspect, unless the numbering leaves no issue for it.
pub spec fn Gap.suspects_due_days(self, marks: [Mark]) -> Bool {
  @is_all_named() or has_due_days(@suspects, @before, @after, @schedule, marks)
}

spec fn has_due_days(
  spans: [Span],
  before: Mark,
  after: Mark,
  schedule: Schedule,
  marks: [Mark],
) -> Bool {
  every day: Day {
    if before.day < day < after.day and schedule.is_due(day) {
      (any mark in marks { mark.day == day })
        or is_skipped(marks, day, day)
        or any span in spans { span.first <= day <= span.last }
    }
  }
}

// A holiday has no scanned issue, and the numbering leaves none for it.
pub spec fn Gap.has_true_holidays(self, marks: [Mark]) -> Bool {
  every span in @holidays {
    is_unscanned(span, @before, @after, marks)
      and (@is_all_named() or is_skipped(marks, span.first, span.last))
  }
}

spec fn is_unscanned(span: Span, before: Mark, after: Mark, marks: [Mark]) -> Bool {
  before.day < span.first
    and span.last < after.day
    and every mark in marks { not span.first <= mark.day <= span.last }
}

// While any number is lost, each day takes one if it has a misfit that bears one of the gap's.
pub spec fn Gap.places_fitting_misfits(self, misfits: [Mark]) -> Bool {
  (@lost else 0) == 0 or every mark in misfits {
    if @before.day < mark.day < @after.day and @before.number < mark.number < @after.number {
      any taker in @misprinted() { taker.day == mark.day }
    }
  }
}

// So does a day that's due by the era at either end, whatever its misfit bears. Only a named
// edition can come before it.
spec fn Gap.places_due_misfits(self, misfits: [Mark], earlier: Schedule, later: Schedule) -> Bool {
  (@lost else 0) == 0 or @is_all_named() or every mark in misfits {
    if @before.day < mark.day < @after.day
        and (earlier.is_due(mark.day) or later.is_due(mark.day)) {
      any taker in @misprinted() { taker.day == mark.day }
    }
  }
}

// Nothing is struck off the hunt for an extra that repeats a neighbor's number on a day off.
spec fn Gap.ignores_repeating_extras(self, earlier: Schedule, later: Schedule) -> Bool {
  every mark in @misprinted() {
    if mark.number == @before.number or mark.number == @after.number {
      mark.day == @before.day
        or mark.day == @after.day
        or earlier.is_due(mark.day)
        or later.is_due(mark.day)
    }
  }
}

pub spec fn Gap.has_suspects_in_order(self) -> Bool { are_in_order(@suspects, @before, @after) }

// Whether the spans lie between two marks, from the first of them to the last.
spec fn are_in_order(spans: [Span], before: Mark, after: Mark) -> Bool {
  every span in spans {
    before.day < span.first
      and span.last < after.day
      and spans[0].first <= span.first
      and span.last <= spans[spans.size - 1].last
  }
}

// If anything but named editions may be lost, a gap is due whenever the era at either of its ends
// is, or one that may have reached it, since nothing shows when one gave way to another.
spec fn Gap.allows_for_eras(self, eras: [Era]) -> Bool {
  (earlier, later) = (schedule_since(eras, @before.day), schedule_on(eras, @after.day))
  is_widest = @schedule.per_day == max(earlier.per_day, later.per_day) and every day: Day {
    @schedule.is_due(day) == may_be_due(eras, @before.day, @after.day, day)
  }

  is_widest or @is_settled_by(earlier, later)
}

// Whether only named editions are lost, and it's dated by the later era or by both.
spec fn Gap.is_settled_by(self, earlier: Schedule, later: Schedule) -> Bool {
  @is_all_named() and (@schedule == later or is_either(@schedule, earlier, later))
}

spec fn is_either(schedule: Schedule, a: Schedule, b: Schedule) -> Bool {
  schedule.per_day == max(a.per_day, b.per_day)
    and every day: Day { schedule.is_due(day) == (a.is_due(day) or b.is_due(day)) }
}

// These are the rules for its numbers. The schedules are those of the eras at its ends.
spec fn Gap.shares_soundly(self, misfits: [Mark], earlier: Schedule, later: Schedule) -> Bool {
  @counts_numbers(misfits)
    and @names_lost_numbers()
    and @places_fitting_misfits(misfits)
    and @places_due_misfits(misfits, earlier, later)
    and @ignores_repeating_extras(earlier, later)
}

// These are the rules for its unscanned days.
spec fn Gap.dates_soundly(self, marks: [Mark]) -> Bool {
  @suspects_due_days(marks) and @has_true_holidays(marks) and @has_suspects_in_order()
}

pub spec fn Gap.is_sound(self, marks: [Mark], misfits: [Mark], eras: [Era]) -> Bool {
  @shares_soundly(misfits, schedule_since(eras, @before.day), schedule_on(eras, @after.day))
    and @dates_soundly(marks)
    and @allows_for_eras(eras)
}
