// Shows that each volume gets its own misfits, and that one misprint in a complete run loses one
// issue at most.
part of history

spec fn Reading.believes(self, mark: Mark) -> Bool {
  any at in @path { @volume.marks.get(at) == mark }
}

spec fn Reading.is_sound(self) -> Bool {
  marks = @volume.marks
  numbering.is_path(@path, marks)
    and (every at in @path { at < marks.size })
    and numbering.doubts_misprints(@path, marks)
    and every i in 2..@path.size {
      numbering.is_in_order(marks[@path[i - 2]], marks[@path[i - 1]], marks[@path[i]])
    }
}

// Whether the misfits of its days are among its marks, and include all that it doesn't believe.
spec fn Reading.suits(self, misfits: [Mark]) -> Bool {
  marks = @volume.marks
  (every i in 1..marks.size { marks[i - 1].is_before(marks[i]) })
    and (every mark in misfits {
      if @volume.days.has(mark.day) { marks.has(mark) }
    })
    and every mark in marks {
      @believes(mark) or (misfits.has(mark) and @volume.days.has(mark.day))
    }
}

spec fn Tally.is_of(self, reading: Reading, misfits: [Mark], eras: [Era]) -> Bool {
  @volume == reading.volume
    and @is_sound(eras)
    and endings.is_ending_of(@ending, @volume, eras)
    and (every mark in @misfits { misfits.has(mark) and @volume.days.has(mark.day) })
    and every mark: Mark { @believed.has(mark) == reading.believes(mark) }
}

proof fn misfits_suit_readings(
  readings: [Reading],
  marks: [Mark],
  believed: [Mark],
  misfits: [Mark],
) {
  require every it in readings { it.is_sound() and it.volume.has_its_marks(marks) }
  require every j in 0..readings.size {
    every i in 0..j { readings[i].volume.days.last < readings[j].volume.days.first }
  }

  require every mark in believed {
    any it in readings { it.believes(mark) and it.volume.days.has(mark.day) }
  }

  require every mark in misfits { marks.has(mark) }
  require every mark in marks { believed.has(mark) or misfits.has(mark) }
  claim every it in readings { it.suits(misfits) }
}

proof fn misfits_stay_doubtful(
  tallies: [Tally],
  readings: [Reading],
  kept: [Issue],
  believed: [Mark],
  misfits: [Mark],
  eras: [Era],
) {
  require tallies.size == readings.size
  require every i, tally in tallies { tally.is_of(readings[i], misfits, eras) }
  require every mark in misfits { numbering.is_doubtful(mark, kept, believed) }
  require every it in readings {
    every mark in misfits {
      if it.believes(mark) and it.volume.days.has(mark.day) { believed.has(mark) }
    }
  }

  claim every tally in tallies {
    every mark in tally.misfits { numbering.is_doubtful(mark, kept, tally.believed.keys()) }
  }
}

spec fn Tally.follows(self, marks: [Mark], path: [Size]) -> Bool {
  numbering.is_path(path, marks)
    and (every at in path { at < marks.size })
    and numbering.doubts_misprints(path, marks)
    and (every j in 0..marks.size {
      every i in 0..j { marks[i].is_before(marks[j]) }
    })
    and (every i in 0..marks.size {
      @believed.has(marks[i]) == any at in path { at == i }
    })
    and (every mark in marks { @believed.has(mark) or @misfits.has(mark) })
    and @gaps.size == max(path.size - 1, 0)
    and every i, gap in @gaps {
      gap.before == marks[path[i]]
        and gap.after == marks[path[i + 1]]
        and gap.counts_numbers(@misfits)
        and gap.places_fitting_misfits(@misfits)
    }
}

proof fn days_outrun_positions(marks: [Mark], from: Int, to: Int) {
  require 0 <= from <= to < marks.size, every i in from..to { marks[i].day < marks[i + 1].day }
  claim every j in from..=to {
    every i in from..=j { marks[j].day - marks[i].day >= j - i }
  }

  if from < to { days_outrun_positions(marks, from, to - 1) }
}

// Each mark inside a gap takes a number, unless it's one of the exceptions.
proof fn inner_marks_take_numbers(gap: Gap, inner: [Mark], exceptions: [Mark]) {
  require every j in 0..inner.size {
    every i in 0..j { inner[i].day < inner[j].day }
  }

  require every mark in inner {
    exceptions.has(mark) or any taker in gap.misprinted() { taker.day == mark.day }
  }

  claim inner.size <= gap.misprinted().size + exceptions.size

  pigeonhole(
    inner,
    mark => Int(mark.day),
    (gap.misprinted() + exceptions).map(mark => Int(mark.day)),
  )
}

proof fn gap_loses_little(
  gap: Gap,
  marks: [Mark],
  misfits: [Mark],
  first: Int,
  wrong: Int,
  last: Int,
  from: Int,
  to: Int,
) {
  require numbering.is_complete_but_for(marks, first, wrong, last), first <= from < to <= last
  require gap.before == marks[from], gap.after == marks[to]
  require gap.counts_numbers(misfits), gap.places_fitting_misfits(misfits)
  require every i in from + 1..to { misfits.has(marks[i]) }
  require (from != wrong and to != wrong) or -1 <= numbering.error_at(marks, first, wrong) <= 1
  claim loses_little(gap, marks[wrong])

  days_outrun_positions(marks, first, last)

  if (gap.lost else 0) == 0 { return }

  // This is the only mark whose number may not lie between those of the ends.
  error = numbering.error_at(marks, first, wrong)
  outsider = if from == wrong or to == wrong { wrong + error } else { wrong }

  inner_marks_take_numbers(
    gap,
    marks[from + 1..to],
    if from < outsider < to { [marks[outsider]] } else { [] },
  )
}

proof fn misprint_is_survived(
  tally: Tally,
  marks: [Mark],
  path: [Size],
  first: Int,
  wrong: Int,
  last: Int,
) {
  require tally.follows(marks, path)
  claim tally.survives_a_misprint(marks, first, wrong, last)

  if not numbering.is_complete_but_for(marks, first, wrong, last) { return }
  if not (tally.believed.has(marks[first]) and tally.believed.has(marks[last])) { return }
  prove every at in path {
    at != wrong or -1 <= numbering.error_at(marks, first, wrong) <= 1
  }

  prove every i, gap in tally.gaps {
    if marks[first..=last].has(gap.before) and marks[first..=last].has(gap.after) {
      loses_little(gap, marks[wrong])
    }
  } by {
    gap_loses_little(gap, marks, tally.misfits, first, wrong, last, path[i], path[i + 1])
  }
}

proof fn misprints_are_survived(tally: Tally, marks: [Mark], path: [Size]) {
  require tally.follows(marks, path)
  claim every first in 0..marks.size {
    every wrong in 0..marks.size {
      every last in 0..marks.size { tally.survives_a_misprint(marks, first, wrong, last) }
    }
  } by {
    misprint_is_survived(tally, marks, path, first, wrong, last)
  }
}
