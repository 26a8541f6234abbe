// Shows that one misprint in a complete run loses one issue at most.
part of history

spec fn Tally.follows(self, marks: [Mark], path: [Size]) -> Bool {
  numbering.is_path(path, marks)
    and (every at in path { at < marks.size })
    and numbering.doubts_misprints(path, marks)
    and (every j in 0..marks.size {
      every i in 0..j { marks[i].is_before(marks[j]) }
    })
    and (every i in 0..marks.size {
      @believed.has(marks[i]) == any at in path { at == i }
    })
    and (every mark in marks { @believed.has(mark) or @misfits.has(mark) })
    and @gaps.size == max(path.size - 1, 0)
    and every i, gap in @gaps {
      gap.before == marks[path[i]]
        and gap.after == marks[path[i + 1]]
        and gap.counts_numbers(@misfits)
        and gap.places_misfits(@misfits)
    }
}

proof fn days_outrun_positions(marks: [Mark], from: Int, to: Int) {
  require 0 <= from <= to < marks.size, every i in from..to { marks[i].day < marks[i + 1].day }
  claim every j in from..=to {
    every i in from..=j { marks[j].day - marks[i].day >= j - i }
  }

  if from < to { days_outrun_positions(marks, from, to - 1) }
}

// Each mark inside a gap takes a number, unless it's one of the exceptions.
proof fn inner_marks_take_numbers(gap: Gap, inner: [Mark], exceptions: [Mark]) {
  require every j in 0..inner.size {
    every i in 0..j { inner[i].day < inner[j].day }
  }

  require every mark in inner {
    exceptions.has(mark) or any taker in gap.misprinted { taker.day == mark.day }
  }

  claim inner.size <= gap.misprinted.size + exceptions.size

  pigeonhole(inner, mark => Int(mark.day), (gap.misprinted + exceptions).map(mark => Int(mark.day)))
}

proof fn gap_loses_little(
  gap: Gap,
  marks: [Mark],
  misfits: [Mark],
  first: Int,
  wrong: Int,
  last: Int,
  from: Int,
  to: Int,
) {
  require numbering.is_complete_but_for(marks, first, wrong, last), first <= from < to <= last
  require gap.before == marks[from], gap.after == marks[to]
  require gap.counts_numbers(misfits), gap.places_misfits(misfits)
  require every i in from + 1..to { misfits.has(marks[i]) }
  require (from != wrong and to != wrong) or -1 <= numbering.error_at(marks, first, wrong) <= 1
  claim loses_little(gap, marks[wrong])

  days_outrun_positions(marks, first, last)

  if (gap.lost else 0) == 0 { return }

  // This is the only mark whose number may not lie between those of the ends.
  error = numbering.error_at(marks, first, wrong)
  outsider = if from == wrong or to == wrong { wrong + error } else { wrong }

  inner_marks_take_numbers(
    gap,
    marks[from + 1..to],
    if from < outsider < to { [marks[outsider]] } else { [] },
  )
}

proof fn misprint_is_survived(
  tally: Tally,
  marks: [Mark],
  path: [Size],
  first: Int,
  wrong: Int,
  last: Int,
) {
  require tally.follows(marks, path)
  claim tally.survives_a_misprint(marks, first, wrong, last)

  if not numbering.is_complete_but_for(marks, first, wrong, last) { return }
  if not (tally.believed.has(marks[first]) and tally.believed.has(marks[last])) { return }
  prove every at in path {
    at != wrong or -1 <= numbering.error_at(marks, first, wrong) <= 1
  }

  prove every i, gap in tally.gaps {
    if marks[first..=last].has(gap.before) and marks[first..=last].has(gap.after) {
      loses_little(gap, marks[wrong])
    }
  } by {
    gap_loses_little(gap, marks, tally.misfits, first, wrong, last, path[i], path[i + 1])
  }
}

proof fn misprints_are_survived(tally: Tally, marks: [Mark], path: [Size]) {
  require tally.follows(marks, path)
  claim every first in 0..marks.size {
    every wrong in 0..marks.size {
      every last in 0..marks.size { tally.survives_a_misprint(marks, first, wrong, last) }
    }
  } by {
    misprint_is_survived(tally, marks, path, first, wrong, last)
  }
}
