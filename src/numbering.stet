// Decides which printed numbers to believe.
//
// It finds the cheapest path through the marks from first to last. A path pays for each mark that
// it leaves out as a misfit, and for each step that the schedule can't explain.
part proofs/numbering

import ./eras { Era, schedule_on }
import ./issues { Issue }
import ./peers { Peers }
import ./schedule { Mark, Schedule, max_holiday_cost, numbers_between }

// This is more than a step can cost without a break, so a number is never doubted for one surprise.
const misfit_cost = 12

// A misfit costs more if no number is left for it to have been, so a swapped pair is seen as one.
const unplaced_cost = 6

// A break costs more than one misfit and any step that leaves it a number, so a lone misprint isn't
// taken for a change of numbering. It costs less than two, so two issues that agree can start one.
const break_cost = 2 * misfit_cost - 1

// A longer run of misfits comes out as breaks, which lose no issues either.
const max_misfits_in_a_row = 8

// The cheapest path to a mark, and where it came from.
data Route { cost: Int, previous: Size? }

// Whether these positions rise from the first mark's to the last's.
pub spec fn is_path(path: [Size], marks: [Mark]) -> Bool {
  if marks.size == 0 { return path.size == 0 }
  path.size > 0
    and path[0] == 0
    and path[path.size - 1] == marks.size - 1
    and every j in 0..path.size {
      every i in 0..j { path[i] < path[j] }
    }
}

// Whether each issue from `first` to `last` has been scanned, has a day to itself and bears the
// next number, except that the one at `wrong` may bear any.
pub spec fn is_complete_but_for(marks: [Mark], first: Int, wrong: Int, last: Int) -> Bool {
  0 <= first < wrong < last < marks.size
    and (every i in first..last { marks[i].day < marks[i + 1].day })
    and every i in first..=last { i == wrong or error_at(marks, first, i) == 0 }
}

pub spec fn error_at(marks: [Mark], first: Int, at: Int) -> Int {
  if 0 <= first <= at < marks.size {
    marks[at].number - marks[first].number - (at - first)
  } else {
    0
  }
}

// In a complete run, a number that's off by two or more is never on the path.
pub spec fn doubts_misprints(path: [Size], marks: [Mark]) -> Bool {
  every first in path {
    every wrong in path {
      every last in path {
        if is_complete_but_for(marks, first, wrong, last) {
          -1 <= error_at(marks, first, wrong) <= 1
        }
      }
    }
  }
}

// Whether a mark is in order, if its neighbors agree with each other and with their dates.
pub spec fn is_in_order(before: Mark, mark: Mark, after: Mark) -> Bool {
  not 0 < after.number - before.number <= after.day - before.day
    or before.number < mark.number <= after.number
}

// Returns the positions of the marks to believe, in order. The marks have to be sorted. The first
// and last have only one neighbor to judge them by, and are always believed.
pub fn believed(marks: [Mark], eras: [Era]) -> List<Size> {
  claim is_path(result, marks)
  claim doubts_misprints(result, marks)
  claim every i in 2..result.size {
    is_in_order(marks[result[i - 2]], marks[result[i - 1]], marks[result[i]])
  }

  var kept = List<Size>()

  // With other misfits beside it, a lone misprint may be cheaper to take for a break.
  path = cheapest_path(marks, eras)
  for step, at in path {
    invariant every it in kept { path.has(it) }
    invariant step == 0 or (kept[0] == 0 and kept[kept.size - 1] == path[step - 1])

    schedule = schedule_on(eras, marks[at].day)
    while kept is [.., before, last] and is_lone(schedule, marks[before], marks[last], marks[at]) {
      // Dropping the last mark leaves the others in order.
      invariant every i in 2..kept.size {
        is_in_order(marks[kept[i - 2]], marks[kept[i - 1]], marks[kept[i]])
      }

      _ = kept.pop()
    }

    kept.push(at)
  }

  kept
}

// Whether the numbering runs on from `before` to `after`, and `mark` has no place in it. If two
// issues bear one number, the first keeps it.
fn is_lone(schedule: Schedule, before: Mark, mark: Mark, after: Mark) -> Bool {
  claim result or is_in_order(before, mark, after)

  // A numbering that only goes back by one is a jump, and loses no issues.
  if before.number == after.number { return (mark.number - before.number).abs() != 1 }
  schedule.can_lead(before, after) and not before.number < mark.number <= after.number
}

fn cheapest_path(marks: [Mark], eras: [Era]) -> List<Size> {
  claim is_path(result, marks)
  claim doubts_misprints(result, marks)

  var routes = List<Route>()
  for to, mark in marks {
    invariant every i, route in routes {
      if route.previous is some(from) { from < i } else { i == 0 }
    }

    schedule = schedule_on(eras, mark.day)
    var best = Route { cost: 0, previous: none }
    for from in max(to - 1 - max_misfits_in_a_row, 0)..to {
      invariant (best.previous is none) == (from == max(to - 1 - max_misfits_in_a_row, 0))
      invariant if best.previous is some(it) {
        it < from and is_enough(best.cost - routes[it].cost, marks, it, to)
      }

      invariant every it in max(to - 2, 0)..from {
        is_cheap(best.cost - routes[it].cost, marks, it, to)
      }

      cost = routes[from].cost + step_cost(schedule, marks, from, to)

      // The earliest wins a tie, so if two issues bear one number, the second is the misfit.
      if best.previous is none or cost < best.cost { best = Route { cost, previous: from } }
    }

    routes.push(best)
  }

  var path = List<Size>(), next = Size.of(marks.size - 1)
  while next is some(at) {
    // The path follows the cheapest routes backward.
    invariant every i in 1..path.size { routes[path[i - 1]].previous == path[i] }
    invariant every j in 0..path.size {
      every i in 0..j { path[i] > path[j] }
    }

    invariant if path.size == 0 {
      next == Size.of(marks.size - 1)
    } else {
      path[0] == marks.size - 1
        and path[path.size - 1] < marks.size
        and next == routes[path[path.size - 1]].previous
    }

    path.push(at)
    next = routes[at].previous
  }

  proof cheapest_doubts_misprints(path.reversed(), routes, marks)
  path.reversed()
}

fn step_cost(schedule: Schedule, marks: [Mark], from: Size, to: Size) -> Int {
  proved require from < to
  claim is_enough(result, marks, from, to) and is_cheap(result, marks, from, to)

  (before, after) = (marks[from], marks[to])
  misfits = to - from - 1
  if not schedule.can_lead(before, after) { return misfits * misfit_cost + break_cost }

  // All else being equal, prefer the account in which nothing is lost.
  lost = numbers_between(before, after) - misfits
  cost = misfits * misfit_cost + schedule.surprise(before, after)
  if lost > 0 { return cost + 1 }
  if lost == 0 or has_number_beside(marks, from, to) { return cost }
  sharing = marks[from + 1..to].count(mark => may_share_number(schedule, before, mark, after))
  cost + max(-lost - sharing, 0) * unplaced_cost
}

// An extra that bears a neighbor's number needs none of its own. If it were charged for lacking
// one, it would be cheaper to give it a lost issue's.
fn may_share_number(schedule: Schedule, before: Mark, mark: Mark, after: Mark) -> Bool {
  is_second = schedule.per_day == 1 and (mark.day == before.day or mark.day == after.day)
  (mark.number == before.number or mark.number == after.number)
    and (is_second or not schedule.is_due(mark.day))
}

// Whether a misfit of this step shares its day with one end, and a number is skipped just beyond.
fn has_number_beside(marks: [Mark], from: Size, to: Size) -> Bool {
  (marks[from + 1].day == marks[from].day and is_number_skipped_after(marks, from - 1))
    or (marks[to - 1].day == marks[to].day and is_number_skipped_after(marks, to))
}

fn is_number_skipped_after(marks: [Mark], at: Int) -> Bool {
  marks.get(at) is some(a) and marks.get(at + 1) is some(b) and numbers_between(a, b) > 0
}

// Returns a mark for each issue whose true number may not be the printed one, sorted by day.
pub fn misfits(issues: [Issue], believed: [Mark], eras: [Era]) -> List<Mark> {
  claim every mark in result { is_doubtful(mark, issues, believed) }
  claim every issue in issues { believed.has(issue.mark()) or result.has(issue.mark()) }

  is_believed = Set.of(believed)
  peers.flat_map_days(issues, (today, others) => misfits_on(today, others, is_believed, eras))
}

// Whether an issue bears this mark, and either it isn't believed or another edition bears it too.
pub spec fn is_doubtful(mark: Mark, issues: [Issue], believed: [Mark]) -> Bool {
  any issue in issues {
    issue.mark() == mark
      and (not believed.has(mark)
        or any other in issues { other.mark() == mark and other.edition != issue.edition })
  }
}

fn misfits_on(today: [Issue], others: Peers, believed: Set<Mark>, eras: [Era]) -> List<Mark> {
  claim every mark in result {
    any issue in today {
      issue.mark() == mark
        and (not believed.has(mark)
          or any other in today { other.mark() == mark and other.edition != issue.edition })
    }
  }

  claim every issue in today { believed.has(issue.mark()) or result.has(issue.mark()) }

  marks = issues.marks_of(today)

  is_short = marks.size < schedule_on(eras, today[0].day).per_day
  marks.filter(mark => not believed.has(mark) or (is_short and is_clash(mark, today, others)))
}

// Whether two editions bear this mark, though each usually has a number of its own. Editions that
// may rightly share one mustn't be doubted, or they'd be given the number of another that's lost.
fn is_clash(mark: Mark, today: [Issue], others: Peers) -> Bool {
  sharing =
    today.filter(it => it.mark() == mark).map(it => (it.edition, others.numbers_of(it.edition)))
  sharing.any(a => sharing.any(b => a.0 != b.0 and a.1.is_apart_from(b.1)))
}
