// Says what has to be true of a gap, whichever numbers are believed.
part of gaps

// Whether `b` bears the number after `a`'s, and nothing is dated between them.
spec fn is_consecutive(marks: [Mark], a: Mark, b: Mark) -> Bool {
  b.number == a.number + 1
    and a.day < b.day
    and every mark in marks { not a.day < mark.day < b.day }
}

// Whether a span keeps clear of every date that's skipped between consecutive issues.
pub spec fn spares_skipped_dates(marks: [Mark], span: Span) -> Bool {
  every a in marks {
    every b in marks {
      if is_consecutive(marks, a, b) { span.last <= a.day or b.day <= span.first }
    }
  }
}

spec fn is_skipped(marks: [Mark], first: Int, last: Int) -> Bool {
  any a in marks {
    any b in marks {
      is_consecutive(marks, a, b) and a.day < first and last < b.day
    }
  }
}

// Whether the gaps run from the first mark to the last, with nothing left out between them.
pub spec fn cover(gaps: [Gap], marks: [Mark]) -> Bool {
  if marks.size < 2 { return gaps.size == 0 }
  gaps.size > 0
    and gaps[0].before == marks[0]
    and gaps[gaps.size - 1].after == marks[marks.size - 1]
    and (every i in 1..gaps.size { gaps[i - 1].after == gaps[i].before })
    and every gap in gaps { marks.has(gap.after) and gap.before.day <= gap.after.day }
}

pub spec fn Gap.misprinted(self) -> [Mark] { @misprints.map(it => it.mark) }

// Each skipped number is lost, unless a misfit from the gap's own dates takes it, and none takes
// two. The numbering is only given up on if it stalls, goes back or outruns the dates.
pub spec fn Gap.counts_numbers(self, misfits: [Mark]) -> Bool {
  skipped = @after.number - @before.number - 1
  lost = @lost else return not 0 <= skipped <= @schedule.per_day * (@after.day - @before.day + 1)
  lost >= 0 and lost + @misprinted().size == skipped and every mark in @misprinted() {
    misfits.has(mark)
      and @before.day <= mark.day <= @after.day
      and @misprinted().count_of(mark) == 1
  }
}

// Whether each of these is on one of the gap's days, and has a skipped number to itself.
pub spec fn Gap.could_name(self, editions: [Absence]) -> Bool {
  (every it in editions {
    @before.day <= it.day <= @after.day and @before.number < it.number < @after.number
  })
    and every j in 0..editions.size {
      every i in 0..j { editions[i].number < editions[j].number }
    }
}

// The named editions are among the issues that are lost.
pub spec fn Gap.names_lost_numbers(self) -> Bool {
  @could_name(@named) and @named.size <= (@lost else 0)
}

// Whether every issue that's lost is a named edition, as it is if none is lost.
pub spec fn Gap.is_all_named(self) -> Bool { @lost is some(lost) and lost == @named.size }

// Whether these runs have each skipped number once, except those of the named editions.
pub spec fn Gap.leaves_just(self, runs: [Run]) -> Bool {
  (every run in runs { run.first <= run.last })
    and (every i in 1..runs.size { runs[i - 1].last + 1 < runs[i].first })
    and every number: Int {
      (any run in runs { run.first <= number <= run.last })
        == (@before.number < number < @after.number and every it in @named { it.number != number })
    }
}

// Each due day with no issue is a suspect, unless the numbering leaves no issue for it.
pub spec fn Gap.suspects_due_days(self, marks: [Mark]) -> Bool {
  @is_all_named() or @has_due_days(marks)
}

spec fn Gap.has_due_days(self, marks: [Mark]) -> Bool {
  every day: Day {
    if @before.day < day < @after.day and @schedule.is_due(day) {
      (any mark in marks { mark.day == day })
        or is_skipped(marks, day, day)
        or any span in @suspects { span.first <= day <= span.last }
    }
  }
}

// A holiday has no scanned issue, and the numbering leaves none for it.
pub spec fn Gap.has_true_holidays(self, marks: [Mark]) -> Bool {
  every span in @holidays {
    @is_unscanned(span, marks) and (@is_all_named() or is_skipped(marks, span.first, span.last))
  }
}

spec fn Gap.is_unscanned(self, span: Span, marks: [Mark]) -> Bool {
  @before.day < span.first
    and span.last < @after.day
    and every mark in marks { not span.first <= mark.day <= span.last }
}

// While any number is lost, each due day that has a misfit takes one, whatever it bears. So does a
// day off, if its misfit bears one of the gap's numbers. Only a named edition can come before one
// that doesn't.
pub spec fn Gap.places_misfits(self, misfits: [Mark]) -> Bool {
  (@lost else 0) == 0 or every mark in misfits {
    fits = @before.number < mark.number < @after.number
    is_ahead = @by_eras.is_due(mark.day) and not @is_all_named()
    if @before.day < mark.day < @after.day and (fits or is_ahead) {
      any taker in @misprinted() { taker.day == mark.day }
    }
  }
}

// Nothing is struck off the hunt for an extra that repeats a neighbor's number on a day off.
pub spec fn Gap.ignores_repeating_extras(self) -> Bool {
  every mark in @misprinted() {
    if mark.number == @before.number or mark.number == @after.number {
      mark.day == @before.day or mark.day == @after.day or @by_eras.is_due(mark.day)
    }
  }
}

// The suspects lie inside the gap, from the first of them to the last.
pub spec fn Gap.has_suspects_in_order(self) -> Bool {
  every span in @suspects {
    @before.day < span.first
      and span.last < @after.day
      and @suspects[0].first <= span.first
      and span.last <= @suspects[@suspects.size - 1].last
  }
}

// If anything but named editions may be lost, a gap is due whenever the era at either of its ends
// is, or one that may have reached it, since nothing shows when one gave way to another.
pub spec fn Gap.allows_for_eras(self, eras: [Era]) -> Bool {
  earlier = schedule_since(eras, @before.day)
  later = schedule_on(eras, @after.day)
  is_widest = @schedule.per_day == @by_eras.per_day and every day: Day {
    @schedule.is_due(day) == may_be_due(eras, @before.day, @after.day, day)
  }

  is_either(@by_eras, earlier, later)
    and (is_widest or (@is_all_named() and (@schedule == later or @schedule == @by_eras)))
}

spec fn is_either(schedule: Schedule, a: Schedule, b: Schedule) -> Bool {
  schedule.per_day == max(a.per_day, b.per_day)
    and every day: Day { schedule.is_due(day) == (a.is_due(day) or b.is_due(day)) }
}

pub spec fn Gap.is_sound(self, marks: [Mark], misfits: [Mark]) -> Bool {
  @counts_numbers(misfits)
    and @names_lost_numbers()
    and @places_misfits(misfits)
    and @ignores_repeating_extras()
    and @suspects_due_days(marks)
    and @has_true_holidays(marks)
    and @has_suspects_in_order()
}
