// Shares out the numbers that a gap skips among its misfits and its absent editions.
//
// Each depends on the other. An absent edition can't have a number that a misprint stands for, and
// a misfit that may be a mere extra mustn't take an absent edition's. So it goes in two rounds. The
// first reserves numbers for the editions, going by the misfits that need one whatever is reserved.
// The second chooses among all of the misfits, and what they don't take is lost.
part of gaps

// What becomes of the skipped numbers, if the paper kept to a schedule.
data Share {
  schedule: Schedule,
  misprints: List<Misprint> = [],
  lost: Int?,  // It's none if the numbering breaks.
  named: List<Absence> = [],
}

fn Share.leaves_no_day_to_hunt(self) -> Bool { @lost == @named.size }

fn Stretch.share_out(self, schedule: Schedule) -> Share {
  spec gap = Gap {
    before: @before,
    after: @after,
    schedule,
    misprints: result.misprints,
    lost: result.lost,
    named: result.named,
    suspects: [],
    holidays: [],
  }

  claim result.schedule == schedule and result.misprints.size <= @misfits.size
  claim gap.shares_soundly(@misfits, @earlier, @later)
  claim (result.lost else 0) == 0 or every mark in @misfits {
    if @has_own_day(mark) and not @is_odd_extra(mark) {
      any it in result.misprints { it.mark.day == mark.day }
    }
  }

  if not schedule.can_lead(@before, @after) { return Share { schedule, lost: none } }
  reserved = @reserve_for_editions(schedule)
  takers = @takers(reserved, schedule)
  lost = @skipped() - takers.size
  named = reserved.named.first_items(lost)
  Share { schedule, misprints: @as_misprints(takers, named, schedule), lost, named }
}

// The skipped numbers that absent editions would bear.
data Reserved {
  named: List<Absence> = [],  // by number
  contested: Size = 0,  // how many more there are, which can't be put down to one edition each
}

fn Stretch.reserve_for_editions(self, schedule: Schedule) -> Reserved {
  proved require @skipped() >= 0

  var absent = @absent_editions(schedule)
  if absent.is_empty() { return Reserved {} }

  // An odd extra is left out, since what it may take depends on what's reserved here.
  sure = @rank(schedule, open_to_odd_extras: 0).first_call
  spoken_for = Set.of(@as_misprints(sure, [], schedule).map(it => it.probably))
  absent.retain(it => not spoken_for.has(Run.of(it.number)))

  named = @nameable(absent, room: @skipped() - sure.size)
  Reserved { named, contested: Set.of(absent.map(it => it.number)).size - named.size }
}

// Returns the absent editions that would each have a number to itself, by number.
fn Stretch.nameable(self, absent: [Absence], room: Size) -> List<Absence> {
  claim result.size <= room and could_name(result, @before, @after)

  claimants = absent
    .filter(it => @before.day <= it.day <= @after.day and @skips(it.number))
    .sorted_by(it => it.number)

  var named = List<Absence>()
  for at, it in claimants {
    is_shared =
      claimants.get(at - 1)?.number == it.number or claimants.get(at + 1)?.number == it.number
    if not is_shared { named.push(it) }
  }

  // If there are too many, a misprint has one of their numbers, and nothing says which.
  if named.size <= room { named } else { [] }
}

// Returns the misfits that take a number, by day.
fn Stretch.takers(self, reserved: Reserved, schedule: Schedule) -> List<Mark> {
  proved require @skipped() >= 0
  claim result.size <= @skipped() and result.size <= @misfits.size
  claim every mark in result { result.count_of(mark) <= @misfits.count_of(mark) }
  claim every mark in result { not @is_repeating_extra(mark) }
  claim @serves_own_days(result, @misfits, @skipped() - reserved.named.size)

  Ranks { first_call, others } = @rank(schedule, @skipped() - reserved.named.size)
  if others.is_empty() { return first_call }
  left_over = @left_over(@skipped() - first_call.size, reserved, schedule)
  (first_call + others.first_items(left_over)).sorted_by(mark => mark.day)
}

// A misfit has first call on a number if it has a day of its own, or the peers show its number. Any
// other may be an extra that has none, and would hide a lost issue if it took one, so it gets only
// what's left over.
data Ranks { first_call: List<Mark>, others: List<Mark> }

// An odd extra may be on a holiday, so it has first call only until so many numbers are taken.
fn Stretch.rank(self, schedule: Schedule, open_to_odd_extras: Int) -> Ranks {
  proved require 0 <= @skipped() and open_to_odd_extras <= @skipped()
  spec all = result.first_call + result.others
  claim result.first_call.size <= @skipped() and all.size <= @misfits.size
  claim every mark: Mark {
    result.first_call.count_of(mark) + result.others.count_of(mark) <= @misfits.count_of(mark)
  }

  claim every mark in all { not @is_repeating_extra(mark) }
  claim @serves_own_days(result.first_call, @misfits, open_to_odd_extras)

  var first_call = List<Mark>(), others = List<Mark>()
  for at, mark in @misfits {
    invariant first_call.size + others.size <= at and first_call.size <= @skipped()

    // The prover can find this step, but it's the reason for the last claim.
    invariant @serves_own_days(first_call, @misfits[..at], open_to_odd_extras)
    invariant every it: Mark {
      first_call.count_of(it) + others.count_of(it) <= @misfits[..at].count_of(it)
    }

    if @is_repeating_extra(mark) { continue }
    shown = @shown_number(mark, schedule)
    has_call = (@has_own_day(mark) and first_call.last()?.day != mark.day)
      or (shown is some(number) and @skips(number))
    if has_call and first_call.size < @open_to(mark, open_to_odd_extras) {
      first_call.push(mark)
    } else if shown is none {
      others.push(mark)
    }
  }

  Ranks { first_call, others }
}

// Whether each misfit with a day of its own has a taker on that day, while numbers are open to it.
spec fn Stretch.serves_own_days(
  self,
  takers: [Mark],
  misfits: [Mark],
  open_to_odd_extras: Int,
) -> Bool {
  every mark in misfits {
    open = if @is_odd_extra(mark) { open_to_odd_extras } else { @after.number - @before.number - 1 }
    if @has_own_day(mark) and takers.size < open {
      any taker in takers { taker.day == mark.day }
    }
  }
}

fn Stretch.open_to(self, mark: Mark, open_to_odd_extras: Int) -> Int {
  if @is_odd_extra(mark) { open_to_odd_extras } else { @skipped() }
}

// A day off counts only if the number fits. Any other may be an extra that has no number, or a
// misdated page.
fn Stretch.has_own_day(self, mark: Mark) -> Bool {
  @before.day < mark.day < @after.day and (@is_due(mark.day) or @skips(mark.number))
}

fn Stretch.is_odd_extra(self, mark: Mark) -> Bool {
  not @skips(mark.number) and absences.has_only_extras(@clues, mark.day)
}

// An extra on a day off often bears a neighbor's number, and needs none of its own.
fn Stretch.is_repeating_extra(self, mark: Mark) -> Bool {
  is_repeat = mark.number == @before.number or mark.number == @after.number
  is_repeat and @before.day < mark.day < @after.day and not @is_due(mark.day)
}

// A misfit is judged by the eras at both ends, whichever schedule the numbers are counted by.
fn Stretch.is_due(self, day: Day) -> Bool { @earlier.is_due(day) or @later.is_due(day) }

fn Stretch.skipped(self) -> Int { numbers_between(@before, @after) }

fn Stretch.skips(self, number: Int) -> Bool { @before.number < number < @after.number }

// Returns how many of these numbers neither the absent editions nor the unscanned days need.
fn Stretch.left_over(self, numbers: Size, reserved: Reserved, schedule: Schedule) -> Size {
  open = @unscanned(schedule).open
  spare = numbers - reserved.named.size - reserved.contested
  needed = schedule.count_due_in(open) * schedule.per_day
  if spare >= needed { return spare - needed }

  // A day needs all of its numbers, or else it's likelier to be a holiday. But it may have one that
  // an absent edition never bore, or its weekday may have fewer than the others.
  if spare < numbers { return 0 }
  for span in open {
    for day in span.first..=min(span.last, span.first + 6) {
      if schedule.is_due(day) and usually_has_fewer(@marks, day, schedule.per_day) { return 0 }
    }
  }

  spare % schedule.per_day
}

// Whether this weekday is scanned in most of the six weeks each way, and never has so many numbers.
fn usually_has_fewer(marks: [Mark], day: Day, per_day: Int) -> Bool {
  proved require is_by_day(marks)

  // The calendar may end within six weeks.
  weeks = List.filled_by(13, week => day + 7 * (week - 6))
  counts = weeks.filter_map(it => marks_on(marks, try Day.of(it)).size)
  counts.count(it => it > 0) > 6 and counts.all(it => it < per_day)
}
