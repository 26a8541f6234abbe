import random
import ./papers { Paper, daily, established, mon_to_sat }
import ./samples { collection }

test "three issues are enough to see through a misprint" {
  expect collection(["1901-03-04 100", "1901-03-05 {each(0..220)}", "1901-03-06 102"]).list(:hunt)
    == []
}

// These are near misses, which are the hardest to tell from lost issues, and wild ones.
const errors: List<Int> = [-90, -10, -4, -3, -2, -1, 1, 2, 3, 4, 10, 9_000]

test "no single misprint loses an issue, wherever it falls around a holiday week" {
  weekdays = each("4", "135", mon_to_sat, daily, "112233445566")
  var paper = Paper()
  paper.publish(weekdays, 4)
  paper.publish(weekdays[1..], 1)
  paper.publish(weekdays, 4)

  at = paper.issues.size / 2 + each(-3..3)
  paper.issues[at].number += errors[each(0..errors.size)]
  expect paper.scanned().list(:hunt) == []
}

test "misprints side by side lose no issue" {
  (a, b, c) = each((500, 501, 502), (900, 16, 162), (161, 160, 162), (159, 159, 159))
  issues = [
    "1901-05-13 {a}",
    "1901-05-14 {b}",
    "1901-05-15 {c}",
    "1901-05-16 163",
    "1901-05-17 164",
  ]
  expect established(issues.map(it => it[..])).list(:hunt) == []
}

test "a date between consecutive numbers isn't hunted for the extras that repeat one of them" {
  extras = ["1901-05-12 159 extra", "1901-05-15 {each(159, 160)} extra"]
  paper = established([extras[0], extras[1], "1901-05-16 160", "1901-05-17 161"])
  expect paper.list(:hunt) == []
  expect paper.list(:holidays) == ["holiday 1901-05-13..1901-05-14 days=2"]
}

test "a strike isn't hunted for a number that's repeated after it" {
  paper = established(["1901-05-27 159", "1901-05-28 160", "1901-05-29 161"])
  expect paper.list(:hunt) == []
  expect paper.list(:mistakes) == ["repeat 1901-05-27 159 main"]
}

test "a misprint loses no issues for being beside an extra that repeats a number" {
  paper = established(["1901-05-11 162 extra", "1901-05-12 159 extra", "1901-05-13 160"])
  expect paper.list(:hunt) == []
  expect paper.list(:mistakes) == ["stray 1901-05-11 162 extra"]
}

fn count_lost(paper: Paper) -> Int {
  paper.scanned().list(:hunt).sum(line => {
    count = line.words().list().filter_map(word => word.strip_prefix("count=")).first()
    count?.to_int() else panic("the line has no count: {line}")
  })
}

test "in a patchy collection, a misprint leaves the count of lost issues exact" {
  var paper = Paper(), rng = random.new(each(0..10))
  paper.publish(mon_to_sat, 16)
  paper.issues.retain(_ => rng.below(3) == 0)
  lost = paper.issues[paper.issues.size - 1].number - paper.issues[0].number + 1 - paper.issues.size
  expect count_lost(paper) == lost

  error = errors[each(0..errors.size)]
  paper.issues[1 + rng.below(paper.issues.size - 2)].number += error
  expect count_lost(paper) == lost
}
