part of gaps

proof fn days_rise(marks: [Mark]) {
  require is_by_day(marks)
  claim every j in 0..marks.size {
    every i in 0..j { marks[i].day <= marks[j].day }
  }
}

// A gap's rules only ask about the misfits between its ends' days, and it's offered all of those.
proof fn holds_for_all_misfits(
  gap: Gap,
  offered: [Mark],
  all: [Mark],
  earlier: Schedule,
  later: Schedule,
) {
  require gap.shares_soundly(offered, earlier, later)
  require every mark in offered { all.has(mark) }
  require every mark in all {
    if gap.before.day < mark.day < gap.after.day { offered.has(mark) }
  }

  claim gap.shares_soundly(all, earlier, later)
}
