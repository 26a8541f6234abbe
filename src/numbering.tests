import random
import ./lines { count_lost, field }
import ./papers { Paper, daily, established, mon_to_sat, scanned }
import ./random_papers {
  any_habits, made_up, papers_per_seed, restart, volume_on, with_editions, with_holidays,
}
import ./samples { collection }

test "three issues are enough to see through a misprint" {
  expect collection(["1901-03-04 100", "1901-03-05 {each(0..220)}", "1901-03-06 102"]).list(:hunt)
    == []
}

// These are near misses, which are the hardest to tell from lost issues, and wild ones.
const errors: List<Int> = [-90, -10, -4, -3, -2, -1, 1, 2, 3, 4, 10, 9_000]

test "no single misprint loses an issue, wherever it falls around a holiday week" {
  weekdays = each("4", "135", mon_to_sat, daily, "112233445566")
  var paper = Paper()
  paper.publish(weekdays, 4)
  paper.publish(weekdays[1..], 1)
  paper.publish(weekdays, 4)

  at = paper.issues.size / 2 + each(-3..3)
  paper.issues[at].number += errors[each(0..errors.size)]
  expect paper.scanned().list(:hunt) == []
}

test "misprints side by side lose no issue" {
  (a, b, c) = each((500, 501, 502), (900, 16, 162), (161, 160, 162), (159, 159, 159))
  issues = [
    "1901-05-13 {a}",
    "1901-05-14 {b}",
    "1901-05-15 {c}",
    "1901-05-16 163",
    "1901-05-17 164",
  ]
  expect established(issues.map(it => it[..])).list(:hunt) == []
}

test "a date between consecutive numbers isn't hunted for the extras that repeat one of them" {
  extras = ["1901-05-12 159 extra", "1901-05-15 {each(159, 160)} extra"]
  paper = established([extras[0], extras[1], "1901-05-16 160", "1901-05-17 161"])
  expect paper.list(:hunt) == []
  expect paper.list(:holidays) == ["holiday 1901-05-13..1901-05-14 days=2"]
}

test "a strike isn't hunted for a number that's repeated after it" {
  paper = established(["1901-05-27 159", "1901-05-28 160", "1901-05-29 161"])
  expect paper.list(:hunt) == []
  expect paper.list(:mistakes) == ["repeat 1901-05-27 159 main"]
}

test "a misprint loses no issues for being beside an extra that repeats a number" {
  paper = established(["1901-05-11 162 extra", "1901-05-12 159 extra", "1901-05-13 160"])
  expect paper.list(:hunt) == []
  expect paper.list(:mistakes) == ["stray 1901-05-11 162 extra"]
}

fn expect_just_lost(paper: Paper, lost: Int) {
  collected = paper.scanned()
  expect collected.list(:hunt).all(line => field(line, "count") is not none)
  expect count_lost(collected) == lost
}

test "in a patchy collection, a misprint leaves the count of lost issues exact" {
  var paper = Paper(), rng = random.new(each(0..10))
  paper.publish(mon_to_sat, 16)
  paper.issues.retain(_ => rng.below(3) == 0)
  lost = paper.issues[paper.issues.size - 1].number - paper.issues[0].number + 1 - paper.issues.size
  expect_just_lost(paper, lost)

  error = errors[each(0..errors.size)]
  paper.issues[1 + rng.below(paper.issues.size - 2)].number += error
  expect_just_lost(paper, lost)
}

test "amid holidays, one misprint leaves a complete run complete" {
  var rng = random.new(each(0..40))
  var paper = with_holidays(each("25", mon_to_sat, daily), edit rng)
  paper.issues[1 + rng.below(paper.issues.size - 2)].number += rng.below(9) - 4
  expect paper.scanned().list(:hunt) == []
}

// A drawn paper's numbers are higher, and so can be further off.
const drawn_errors: List<Int> = [-900, -10, -4, -3, -2, -1, 1, 2, 3, 4, 10, 900]

// One may be hunted, where the same reports could as well come from a lost issue and an extra.
test "whatever a paper's habits, one misprint never makes a run of lost issues" (seed: u32) {
  var rng = random.new(seed)
  for _ in 0..papers_per_seed {
    var run = made_up(any_habits(edit rng), edit rng)

    // The first and last days have no neighbor on one side.
    from = run.count(it => it.day == run[0].day)
    to = run.size - run.count(it => it.day == run[run.size - 1].day)
    run[from + rng.below(to - from)].number += drawn_errors[rng.below(drawn_errors.size)]
    expect count_lost(scanned(run)) <= 1
  }
}

test "one misprint loses no issue, wherever it falls around a change of weekdays" {
  weekdays = ["4", "25", mon_to_sat, daily]
  var paper = Paper()
  paper.publish(weekdays[each(0..weekdays.size)], 12)
  change = paper.issues.size
  paper.publish(weekdays[each(0..weekdays.size)], 12)
  paper.issues[change + each(-2..2)].number += each(-90, -2, -1, 1, 2, 900)
  expect paper.scanned().list(:hunt) == []
}

// The very first or last second edition could as well be an extra, beside one lost issue.
test "one misprint loses no issue where a second edition begins or ends, unless it's in that" {
  (other, twice) = (each("4", mon_to_sat, daily), "112233445566")
  (first, then, second_edition) = each((other, twice, 1), (twice, other, -1))
  var paper = Paper()
  paper.publish(first, 12)
  change = paper.issues.size
  paper.publish(then, 12)
  offset = each(-2..2)
  paper.issues[change + offset].number += each(-90, -2, -1, 1, 2, 900)
  if offset == second_edition {
    expect count_lost(paper.scanned()) <= 1
  } else {
    expect paper.scanned().list(:hunt) == []
  }
}

test "one misprint makes no run of lost issues, even as a volume's first" (seed: u32) {
  var rng = random.new(seed)
  for _ in 0..papers_per_seed {
    var run = with_editions(1 + rng.below(2), edit rng)
    starts = restart(edit run, edit rng)
    at = run.count(it => it.day < starts[0]) + rng.below(2)

    // A volume's last day has no neighbor on one side.
    wrong = run.get(at) else continue
    next = run.first_where(it => it.day > wrong.day) else continue
    if volume_on(next.day, starts) != volume_on(wrong.day, starts) { continue }
    run[at].number = (wrong.number + drawn_errors[rng.below(drawn_errors.size)]).abs()
    expect count_lost(scanned(run, starts)) <= 1
  }
}
