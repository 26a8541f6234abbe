// Shows that in a complete run, believing a misprint always costs more than stepping over it.
part of numbering

spec fn repeats_an_end(mark: Mark, before: Mark, after: Mark) -> Bool {
  mark.number == before.number or mark.number == after.number
}

// Whether a step costs as much as it has to.
spec fn is_enough(cost: Int, marks: [Mark], from: Int, to: Int) -> Bool {
  if not 0 <= from < to < marks.size { return false }
  (misfits, numbers) = (to - from - 1, marks[to].number - marks[from].number - 1)
  is_plain = marks[from].day != marks[from + 1].day
    and marks[to - 1].day != marks[to].day
    and marks[from + 1..to].count(mark => repeats_an_end(mark, marks[from], marks[to])) <= 1
  extra = cost - misfits * misfit_cost
  extra >= 0
    and (numbers >= 0 or extra >= break_cost)
    and (numbers <= misfits or extra >= 1)
    and (not is_plain or numbers > misfits - 2 or extra >= unplaced_cost)
}

// Whether a step that the numbering explains costs no more than its misfit and some holidays.
spec fn is_cheap(cost: Int, marks: [Mark], from: Int, to: Int) -> Bool {
  not (0 <= from < to < marks.size
      and to - from <= 2
      and marks[to].number - marks[from].number == to - from)
    or cost <= (to - from - 1) * misfit_cost + max_holiday_cost
}

spec fn is_cheapest(routes: [Route], marks: [Mark], to: Int) -> Bool {
  0 <= to < routes.size
    and (if routes[to].previous is some(from) {
      from < to and is_enough(routes[to].cost - routes[from].cost, marks, from, to)
    } else {
      true
    })
    and (to < 1 or is_cheap(routes[to].cost - routes[to - 1].cost, marks, to - 1, to))
    and (to < 2 or is_cheap(routes[to].cost - routes[to - 2].cost, marks, to - 2, to))
}

// The route through every mark but the misprint is this cheap, and so the cheapest is too.
proof fn true_route_is_cheap(routes: [Route], marks: [Mark], from: Int, wrong: Int, to: Int) {
  require routes.size == marks.size, every i in 0..routes.size { is_cheapest(routes, marks, i) }
  require is_complete_but_for(marks, from, wrong, to)
  decreases to - from
  claim routes[to].cost - routes[from].cost <= (to - from - 1) * max_holiday_cost + misfit_cost

  if from + 1 < wrong {
    true_route_is_cheap(routes, marks, from + 1, wrong, to)
  } else if wrong < to - 1 {
    true_route_is_cheap(routes, marks, from, wrong, to - 1)
  }
}

proof fn run_narrows(marks: [Mark], first: Int, from: Int, wrong: Int, to: Int, last: Int) {
  require is_complete_but_for(marks, first, wrong, last), first <= from < wrong < to <= last
  claim is_complete_but_for(marks, from, wrong, to)
  claim error_at(marks, from, wrong) == error_at(marks, first, wrong)
}

proof fn false_route_is_dear(routes: [Route], marks: [Mark], from: Int, wrong: Int, to: Int) {
  require routes.size == marks.size, every i in 0..routes.size { is_cheapest(routes, marks, i) }
  require is_complete_but_for(marks, from, wrong, to)
  require routes[wrong].previous == from, routes[to].previous == wrong
  claim -1 <= error_at(marks, from, wrong) <= 1

  true_route_is_cheap(routes, marks, from, wrong, to)
}

proof fn cheapest_doubts_misprints(path: [Size], routes: [Route], marks: [Mark]) {
  require routes.size == marks.size, every i in 0..routes.size { is_cheapest(routes, marks, i) }
  require is_path(path, marks)
  require every i in 1..path.size {
    path[i] < routes.size and routes[path[i]].previous == path[i - 1]
  }

  claim doubts_misprints(path, marks)

  prove every a in 0..path.size {
    every b in 0..path.size {
      every c in 0..path.size {
        if is_complete_but_for(marks, path[a], path[b], path[c]) {
          -1 <= error_at(marks, path[a], path[b]) <= 1
        }
      }
    }
  } by {
    run_narrows(marks, path[a], path[b - 1], path[b], path[b + 1], path[c])
    false_route_is_dear(routes, marks, path[b - 1], path[b], path[b + 1])
  }
}
