// Infers which weekdays the paper appeared on, and when that changed.
//
// Each step from one mark to the next is evidence: of the weekday that it ends on, and by its
// numbers, of the days that it passes over. So a daily shows as one even where only its Sundays
// have been scanned. The Viterbi algorithm finds the sequence of schedules that costs least.
import ./days { Day, Span }
import ./schedule { Mark, Place, Schedule, Weekdays, extra_cost, holiday_cost, max_surprise }
import ./volumes

pub data Era {
  span: Span,  // from its first scanned issue to its last
  schedule: Schedule,
  reach: Span,  // It may have lasted this long, since the scanned days fit its weekdays as well.
}

// This is high enough that a holiday week, a strike or a month of Sunday extras isn't an era.
const change_cost = 20

// Simpler schedules come first, and win ties. Among equals, those without Sunday do.
const candidates: List<Schedule> = all_schedules()

fn all_schedules() -> List<Schedule> {
  var all = List<Schedule>()
  for per_day in 1..=3 {
    for weekdays in 1..=127 { all.push(Schedule { weekdays, per_day }) }
  }

  all.sorted_by(it => (it.per_day, it.days_per_week()))
}

// A step begins at the previous mark, or at the zero of a volume that has begun since. A zero is no
// issue, so only the step from it is evidence.
data Step { before: Mark, after: Mark, is_restart: Bool }

fn Step.to(marks: [Mark], starts: [Day], at: Size) -> Step {
  zero = volumes.zero_between(starts, marks[at - 1].day, marks[at].day)
  Step { before: zero else marks[at - 1], after: marks[at], is_restart: zero is not none }
}

// Returns its cost, and the place of `after`, given that of `before`.
inline fn Step.judged(self, schedule: Schedule, place: Place) -> (Int, Place) {
  // A misprint costs every schedule the same, and so favors none.
  if not schedule.can_lead(@before, @after) { return (max_surprise, Place {}) }
  (schedule.surprise(@before, @after, place), schedule.next_place(@before, @after, place))
}

fn Step.cost(self, schedule: Schedule) -> Int { @judged(schedule, Place {}).0 }

// The cheapest account of the marks so far that ends in this schedule, which began at mark `start`.
data Account {
  schedule: Schedule,
  start: Size,
  cost: Int,
  place: Place = Place {},  // that of the latest mark
}

// The marks have to be sorted. Each one is in exactly one era.
pub fn infer(marks: [Mark], starts: [Day]) -> List<Era> {
  var accounts = candidates.map(it => Account { schedule: it, start: 0, cost: opening_cost(it) })
  var best_through = List<Account>(), earlier_today = 0
  for at, mark in marks {
    earlier_today = if at > 0 and marks[at - 1].day == mark.day { earlier_today + 1 } else { 0 }
    if earlier_today == 0 and best_through.last() is some(best) {
      for edit account in accounts { account.consider_change(at, best) }
    }

    if at > 0 { follow(edit accounts, Step.to(marks, starts, at)) }
    for edit account in accounts {
      account.cost += mark_cost(account.schedule, mark, earlier_today)
    }

    best_through.push(accounts.min_by(it => it.cost) else panic("there are candidates"))
  }

  var found = trace_back(marks, best_through)
  for at in 1..found.size {
    (earlier, later) = (found[at - 1], found[at])
    change = marks.partition_point(mark => mark.day < later.span.first)
    latest = furthest_change(marks, starts, change, 1, later, earlier.schedule.weekdays)
    earliest = furthest_change(marks, starts, change, -1, earlier, later.schedule.weekdays)
    found[at - 1].reach.last = marks[latest].day - 1
    found[at].reach.first = marks[earliest - 1].day + 1
  }

  found
}

// Starts this schedule afresh at a mark, after the best account of the earlier ones, if that's
// cheaper.
fn Account.consider_change(edit self, at: Size, best: Account) {
  cost = best.cost + change_cost + opening_cost(@schedule)
  if cost < @cost { self = Account { schedule: @schedule, start: at, cost } }
}

// Several numbers a day would excuse any extra, so they have a cost here and at each mark.
fn opening_cost(schedule: Schedule) -> Int { (schedule.per_day - 1) * max_surprise }

fn mark_cost(schedule: Schedule, mark: Mark, earlier_today: Int) -> Int {
  is_extra = not schedule.is_due(mark.day) or earlier_today >= schedule.per_day
  min(schedule.per_day - 1, 1) + if is_extra { extra_cost } else { 0 }
}

// The place is carried on, or each step could count on the same spare numbers of a day, and two a
// day would explain a numbering that rises by three.
fn follow(edit accounts: [Account], step: Step) {
  if step.is_restart {
    for edit account in accounts { account.place = Place {} }
  }

  for edit account in accounts {
    (cost, place) = step.judged(account.schedule, account.place)
    account.cost += cost
    account.place = place
  }
}

fn trace_back(marks: [Mark], best_through: [Account]) -> List<Era> {
  var eras = List<Era>(), end = marks.size
  while end > 0 {
    account = best_through[end - 1]
    span = Span { first: marks[account.start].day, last: marks[end - 1].day }
    eras.push(Era { span, schedule: account.schedule, reach: span })
    end = account.start
  }

  eras.reversed()
}

// The weekdays change in the step to the mark at `change`. Returns how far into an era, forward (1)
// or back (-1), that could be moved, over marks that fit the other era's weekdays as well.
fn furthest_change(
  marks: [Mark],
  starts: [Day],
  change: Size,
  direction: Int,
  era: Era,
  weekdays: Weekdays,
) -> Size {
  (own, other) = (era.schedule, Schedule { ..era.schedule, weekdays })

  var at = change, furthest = change, needs_holiday = false
  while 1 <= at + direction < marks.size {
    passed = marks[min(at, at + direction)].day
    if not era.span.has(passed) or (own.is_due(passed) and not other.is_due(passed)) { break }

    // One holiday may be all that put the change where it is. That's allowed for, but only to
    // reach a step that the era doesn't explain.
    step = Step.to(marks, starts, at)
    excess = step.cost(other) - step.cost(own)
    if excess > (if at == change { holiday_cost } else { 0 }) { break }
    if excess > 0 { needs_holiday = true }

    at += direction
    next = Step.to(marks, starts, at)
    if not needs_holiday or next.is_restart or next.cost(own) > 0 { furthest = at }
  }

  furthest
}

// The day mustn't be after the last era. One that's between two eras belongs to the later.
pub fn schedule_on(eras: [Era], day: Day) -> Schedule {
  eras[eras.partition_point(era => era.span.last < day)].schedule
}

// The day mustn't be before the first era. One that's between two eras belongs to the earlier.
pub fn schedule_since(eras: [Era], day: Day) -> Schedule {
  eras[eras.partition_point(era => era.span.first <= day) - 1].schedule
}

pub fn is_day_off(eras: [Era], day: Day) -> Bool { not schedule_on(eras, day).is_due(day) }

// Whether something that's lost between two scanned days may be of this day. Nothing shows just
// when one era gave way to another, so it may if either end's era is due, or a rival is.
pub spec fn may_be_due(eras: [Era], before: Day, after: Day, day: Day) -> Bool {
  schedule_since(eras, before).is_due(day)
    or schedule_on(eras, after).is_due(day)
    or (earlier_rival(eras, before) is some(rival) and rival.is_due(day))
    or (later_rival(eras, after) is some(rival) and rival.is_due(day))
}

// Returns the schedule by which to hunt for what's lost between two days.
pub fn schedule_between(eras: [Era], before: Day, after: Day) -> Schedule {
  claim result.per_day
    == max(schedule_since(eras, before).per_day, schedule_on(eras, after).per_day)
  claim every day: Day { result.is_due(day) == may_be_due(eras, before, after, day) }

  var joined = schedule_since(eras, before).joined_with(schedule_on(eras, after))
  if earlier_rival(eras, before) is some(rival) { joined = joined.joined_with(rival) }
  if later_rival(eras, after) is some(rival) { joined = joined.joined_with(rival) }
  joined
}

// Returns the weekdays of the era before this day's, if they may have lasted past it.
fn earlier_rival(eras: [Era], day: Day) -> Schedule? {
  rival = try eras.get(eras.partition_point(era => era.span.first <= day) - 2)
  if rival.reach.has(day) { Schedule { weekdays: rival.schedule.weekdays } } else { none }
}

// Returns the weekdays of the era after this day's, if they may have begun before it.
fn later_rival(eras: [Era], day: Day) -> Schedule? {
  rival = try eras.get(eras.partition_point(era => era.span.last < day) + 1)
  if rival.reach.has(day) { Schedule { weekdays: rival.schedule.weekdays } } else { none }
}
