import ./papers { Paper, established, mon_to_sat, twenty_weeks }
import ./samples

test "a complete run has nothing to hunt for, and its Sundays aren't holidays" {
  expect established([]).list(:hunt) == []
  expect established([]).list(:holidays) == []
}

test "skipped dates between consecutive numbers are holidays" {
  paper = established(["1901-05-14 160", "1901-05-15 161", "1901-06-04 162"])
  expect paper.list(:hunt) == []
  expect paper.list(:holidays)
    == ["holiday 1901-05-13 days=1", "holiday 1901-05-16..1901-06-03 days=16"]
}

test "skipped numbers are lost issues, on the days that the paper was due" {
  paper = established(["1901-05-14 161", "1901-05-21 167"])
  expect paper.list(:hunt) == [
    "issues 1901-05-13 numbers=160 count=1",
    "issues 1901-05-15..1901-05-20 numbers=162..166 count=5",
  ]
  expect paper.list(:holidays) == []
}

test "a gap may hide a holiday or an extra edition as well" {
  expect established(["1901-05-16 162"]).list(:hunt)
    == ["issues 1901-05-13..1901-05-15 numbers=160..161 count=2 holidays=1"]
  expect established(["1901-05-14 162"]).list(:hunt)
    == ["issues 1901-05-13 numbers=160..161 count=2 extras=1"]
}

test "a skipped number with no skipped date is a lost extra" {
  expect established(["1901-05-13 161"]).list(:hunt)
    == ["extras after=1901-05-11 numbers=160 count=1"]
}

test "a numbering that jumps or restarts loses no issues, but leaves its dates unsure" {
  n = each(1, 660)
  expect established(["1901-05-13 {n}", "1901-05-14 {n + 1}"]).list(:hunt) == []
  expect established(["1901-05-15 {n}", "1901-05-16 {n + 1}"]).list(:hunt)
    == ["unsure 1901-05-13..1901-05-14 days=2"]
}

test "an unscanned decade is one line" {
  expect established(["1911-05-01 3280"]).list(:hunt)
    == ["issues 1901-05-13..1911-04-29 numbers=160..3279 count=3120"]
}

test "a misprint doesn't hide an issue that's lost beside it" {
  expect established(["1901-05-14 {each(61, 159, 163, 961)}", "1901-05-16 163"]).list(:hunt)
    == ["issues 1901-05-13,1901-05-15 numbers=160..162 count=2"]
}

test "an extra without a number of its own doesn't stand in for a lost issue" {
  extra = each("1901-05-12 159 extra", "1901-05-11 900 extra", "1901-05-14 16 extra")
  expect established([extra, "1901-05-14 161"]).list(:hunt)
    == ["issues 1901-05-13 numbers=160 count=1"]
}

test "an extra that repeats a number doesn't hide the issue that's lost before it" {
  (lost, issues) = each(
    ("1901-05-17 numbers=164", ["1901-05-16 163", "1901-05-18 165", "1901-05-19 165 extra"]),
    ("1901-05-16 numbers=163", ["1901-05-17 164", "1901-05-18 164 extra", "1901-05-18 165"]),
  )
  paper =
    established(["1901-05-13 160", "1901-05-14 161", "1901-05-15 162", "1901-05-20 166"] + issues)
  expect paper.list(:hunt) == ["issues {lost} count=1"]
  expect paper.list(:holidays) == []
  expect paper.list(:mistakes) == []
}

test "a misprinted extra takes the number that no other day needs" {
  extra = "1901-05-{each(11, 12, 13)} {each(16, 900)} extra"
  expect established([extra, "1901-05-13 161", "1901-05-14 162"]).list(:hunt) == []
}

test "a misprinted extra takes a number on only one side of its day" {
  paper = established(["1901-05-13 161", "1901-05-13 900 extra", "1901-05-14 163"])
  expect paper.list(:hunt) == ["extras after=1901-05-13 numbers=162 count=1"]
}

test "with two numbers a day, a misprint beside a holiday doesn't make it a lost issue" {
  var paper = Paper()
  paper.publish("112233445566", 6)
  paper.publish("2233445566", 1)
  paper.publish("112233445566", 6)

  // These are Saturday's second edition and Tuesday's first.
  paper.issues[each(71, 72)].number += each(-90, -2, -1, 1, 2, 900)
  expect paper.scanned().list(:hunt) == []
  expect paper.scanned().list(:holidays) == ["holiday 1901-04-15 days=1"]
}

test "a date skipped between consecutive numbers isn't hunted, even if both are misprints" {
  paper = established(["1901-05-13 500", "1901-05-15 501", "1901-05-17 163"])
  expect paper.list(:hunt) == ["issues 1901-05-16 numbers=160..162 count=1"]
  expect paper.list(:holidays) == ["holiday 1901-05-14 days=1"]
}

test "a change of weekdays isn't a holiday" {
  var paper = Paper()
  for weekdays in ["4", "25"] { paper.publish(weekdays, 26) }
  expect paper.scanned().list(:holidays) == []
}

test "an edition that shares another's number doesn't stand in for a lost one" {
  // It's either a regular edition, or an extra on that day alone.
  is_regular = each(true, false)
  var paper = twenty_weeks(["main", "second", "late"]).without_numbers([220])
  paper.issues.retain(it => it.edition != "late" or is_regular or it.number == 221)
  scanned = paper.scanned()
  expect scanned.list(:hunt) == ["edition 1901-05-13 main number=220"]
  expect scanned.list(:mistakes) == []
}

test "an odd number on a day off doesn't make a holiday of the lost issue beside it" {
  odd = each("1901-05-12 0 extra", "1901-05-12 10 sunday", "1901-05-12 130 main 1,2")
  paper = established([odd, "1901-05-14 161"])
  expect paper.list(:hunt).has("issues 1901-05-13 numbers=160 count=1")
  expect paper.list(:holidays) == []
}

test "the last issues of an era are hunted on that era's weekdays" {
  var paper = Paper()
  for weekdays in [mon_to_sat, "7"] { paper.publish(weekdays, 20) }
  paper.issues.retain(it => not 215 <= it.number <= 219)

  // They're of 07-16 to 07-20, and the first Sunday's issue is of 07-28.
  expect paper.scanned().list(:hunt)
    == ["issues 1901-07-16..1901-07-27 numbers=215..219 count=5 holidays=7"]
}

test "an unscanned year is no jump, for ending in an era that uses fewer numbers" {
  var paper = Paper()
  paper.publish("112233445566", 100)
  paper.publish("7", 40)
  paper.issues.retain(it => not 620 <= it.number < 1_308)
  expect paper.scanned().list(:mistakes) == []
  expect paper.scanned().list(:hunt).map(line => samples.field(line, "count")) == ["688"]
}

test "with two numbers a day, a Sunday extra that repeats a number hides no lost edition" {
  // Monday's one issue is called `main`, so the peers can't name the edition that's lost.
  scanned = twenty_weeks(["main", "second"])
    .without(["05-13"])
    .scanned(["1901-05-12 219 extra", "1901-05-13 221 main"])
  expect scanned.list(:hunt).has("extras after=1901-05-11 numbers=220 count=1")
  expect scanned.list(:mistakes) == []
}
