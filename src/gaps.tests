import random
import ./lines { count_lost, field, gap_lines, hunted_days, hunted_numbers }
import ./papers { Paper, Printed, daily, established, mon_to_sat, scanned, twenty_weeks }
import ./random_papers { Habit, any_habits, made_up, papers_per_seed, with_editions, with_holidays }

test "a complete run has nothing to hunt for, and its Sundays aren't holidays" {
  expect established([]).list(:hunt) == []
  expect established([]).list(:holidays) == []
}

test "skipped dates between consecutive numbers are holidays" {
  paper = established(["1901-05-14 160", "1901-05-15 161", "1901-06-04 162"])
  expect paper.list(:hunt) == []
  expect paper.list(:holidays)
    == ["holiday 1901-05-13 days=1", "holiday 1901-05-16..1901-06-03 days=16"]
}

test "skipped numbers are lost issues, on the days that the paper was due" {
  paper = established(["1901-05-14 161", "1901-05-21 167"])
  expect paper.list(:hunt) == [
    "issues 1901-05-13 numbers=160 count=1",
    "issues 1901-05-15..1901-05-20 numbers=162..166 count=5",
  ]
  expect paper.list(:holidays) == []
}

test "a gap may hide a holiday or an extra edition as well" {
  expect established(["1901-05-16 162"]).list(:hunt)
    == ["issues 1901-05-13..1901-05-15 numbers=160..161 count=2 holidays=1"]
  expect established(["1901-05-14 162"]).list(:hunt)
    == ["issues 1901-05-13 numbers=160..161 count=2 extras=1"]
}

test "a skipped number with no skipped date is a lost extra" {
  expect established(["1901-05-13 161"]).list(:hunt)
    == ["extras after=1901-05-11 numbers=160 count=1"]
}

test "a numbering that jumps or restarts loses no issues, but leaves its dates unsure" {
  n = each(1, 660)
  expect established(["1901-05-13 {n}", "1901-05-14 {n + 1}"]).list(:hunt) == []
  expect established(["1901-05-15 {n}", "1901-05-16 {n + 1}"]).list(:hunt)
    == ["unsure 1901-05-13..1901-05-14 days=2"]
}

test "an unscanned decade is one line" {
  expect established(["1911-05-01 3280"]).list(:hunt)
    == ["issues 1901-05-13..1911-04-29 numbers=160..3279 count=3120"]
}

test "a misprint doesn't hide an issue that's lost beside it" {
  expect established(["1901-05-14 {each(61, 159, 163, 961)}", "1901-05-16 163"]).list(:hunt)
    == ["issues 1901-05-13,1901-05-15 numbers=160..162 count=2"]
}

test "an extra without a number of its own doesn't stand in for a lost issue" {
  extra = each("1901-05-12 159 extra", "1901-05-11 900 extra", "1901-05-14 16 extra")
  expect established([extra, "1901-05-14 161"]).list(:hunt)
    == ["issues 1901-05-13 numbers=160 count=1"]
}

test "an extra that repeats a number doesn't hide the issue that's lost before it" {
  (lost, issues) = each(
    ("1901-05-17 numbers=164", ["1901-05-16 163", "1901-05-18 165", "1901-05-19 165 extra"]),
    ("1901-05-16 numbers=163", ["1901-05-17 164", "1901-05-18 164 extra", "1901-05-18 165"]),
  )
  paper =
    established(["1901-05-13 160", "1901-05-14 161", "1901-05-15 162", "1901-05-20 166"] + issues)
  expect paper.list(:hunt) == ["issues {lost} count=1"]
  expect paper.list(:holidays) == []
  expect paper.list(:mistakes) == []
}

test "a misprinted extra takes the number that no other day needs" {
  extra = "1901-05-{each(11, 12, 13)} {each(16, 900)} extra"
  expect established([extra, "1901-05-13 161", "1901-05-14 162"]).list(:hunt) == []
}

test "a misprinted extra takes a number on only one side of its day" {
  paper = established(["1901-05-13 161", "1901-05-13 900 extra", "1901-05-14 163"])
  expect paper.list(:hunt) == ["extras after=1901-05-13 numbers=162 count=1"]
}

test "with two numbers a day, a misprint beside a holiday doesn't make it a lost issue" {
  var paper = Paper()
  paper.publish("112233445566", 6)
  paper.publish("2233445566", 1)
  paper.publish("112233445566", 6)

  // These are Saturday's second edition and Tuesday's first.
  paper.issues[each(71, 72)].number += each(-90, -2, -1, 1, 2, 900)
  expect paper.scanned().list(:hunt) == []
  expect paper.scanned().list(:holidays) == ["holiday 1901-04-15 days=1"]
}

test "a date skipped between consecutive numbers isn't hunted, even if both are misprints" {
  paper = established(["1901-05-13 500", "1901-05-15 501", "1901-05-17 163"])
  expect paper.list(:hunt) == ["issues 1901-05-16 numbers=160..162 count=1"]
  expect paper.list(:holidays) == ["holiday 1901-05-14 days=1"]
}

test "a change of weekdays isn't a holiday" {
  var paper = Paper()
  for weekdays in ["4", "25"] { paper.publish(weekdays, 26) }
  expect paper.scanned().list(:holidays) == []
}

test "an edition that shares another's number doesn't stand in for a lost one" {
  // It's either a regular edition, or an extra on that day alone.
  is_regular = each(true, false)
  var paper = twenty_weeks(["main", "second", "late"]).without_numbers([220])
  paper.issues.retain(it => it.edition != "late" or is_regular or it.number == 221)
  collection = paper.scanned()
  expect collection.list(:hunt) == ["edition 1901-05-13 main number=220"]
  expect collection.list(:mistakes) == []
}

test "an odd number on a day off doesn't make a holiday of the lost issue beside it" {
  odd = each("1901-05-12 0 extra", "1901-05-12 10 sunday", "1901-05-12 130 main 1,2")
  paper = established([odd, "1901-05-14 161"])
  expect paper.list(:hunt).has("issues 1901-05-13 numbers=160 count=1")
  expect paper.list(:holidays) == []
}

test "the last issues of an era are hunted on that era's weekdays" {
  var paper = Paper()
  for weekdays in [mon_to_sat, "7"] { paper.publish(weekdays, 20) }
  paper.issues.retain(it => not 215 <= it.number <= 219)

  // They're of 07-16 to 07-20, and the first Sunday's issue is of 07-28.
  expect paper.scanned().list(:hunt)
    == ["issues 1901-07-16..1901-07-27 numbers=215..219 count=5 holidays=7"]
}

test "an unscanned year is no jump, for ending in an era that uses fewer numbers" {
  var paper = Paper()
  paper.publish("112233445566", 100)
  paper.publish("7", 40)
  paper.issues.retain(it => not 620 <= it.number < 1_308)
  expect paper.scanned().list(:mistakes) == []
  expect paper.scanned().list(:hunt).map(line => field(line, "count")) == ["688"]
}

test "with two numbers a day, a Sunday extra that repeats a number hides no lost edition" {
  // Monday's one issue is called `main`, so the peers can't name the edition that's lost.
  collection = twenty_weeks(["main", "second"])
    .without(["05-13"])
    .scanned(["1901-05-12 219 extra", "1901-05-13 221 main"])
  expect collection.list(:hunt).has("extras after=1901-05-11 numbers=220 count=1")
  expect collection.list(:mistakes) == []
}

test "amid holidays and a misprint, the date of every lost issue is hunted" {
  var rng = random.new(each(0..40))
  var paper = with_holidays(each("25", mon_to_sat, daily), edit rng)

  // The ends stay, since nothing can show what lies beyond them.
  lost = paper.issues[1..paper.issues.size - 1].filter(_ => rng.below(5) == 0)
  paper.issues.retain(it => not lost.has(it))
  paper.issues[1 + rng.below(paper.issues.size - 2)].number += 1_000

  hunted = hunted_days(paper.scanned())
  for it in lost { expect hunted.has(it.day) }
}

test "whatever a paper's habits, no date or number of a complete run is hunted" (seed: u32) {
  var rng = random.new(seed)
  for _ in 0..papers_per_seed {
    expect gap_lines(scanned(made_up(any_habits(edit rng), edit rng))) == []
  }
}

// Loses one number in five, and checks that just those are hunted.
fn expect_losses_are_hunted(run: [Printed], edit rng: random.Rng) {
  (first, last) = (run[0].number, run[run.size - 1].number)
  lost = List.filled_by(last - first - 1, at => first + 1 + at).filter(_ => rng.below(5) == 0)

  collection = scanned(run.filter(it => not lost.has(it.number)))
  hunted = hunted_numbers(collection)
  expect lost.all(number => hunted.has(number))
  expect count_lost(collection) == lost.size
}

test "whatever is lost of a paper, its number is hunted, and the count is exact" (seed: u32) {
  var rng = random.new(seed)
  for habit in [Habit.one_edition, :shared_number, :two_numbers, :numbered_extras] {
    expect_losses_are_hunted(made_up([habit, habit], edit rng), edit rng)
  }
}

test "whichever editions share a number, every lost number is hunted" {
  var rng = random.new(each(0..40))
  expect_losses_are_hunted(with_editions(each(1..4), edit rng), edit rng)
}

test "whatever number turns up on a day off, every lost issue's date is still hunted" {
  var rng = random.new(each(0..20)), paper = Paper()
  weekdays = each("4", "25", mon_to_sat)
  paper.publish(weekdays, 30)
  (first, last) = (paper.issues[0], paper.issues[paper.issues.size - 1])
  lost = paper.issues[1..paper.issues.size - 1].filter(_ => rng.below(5) == 0)
  paper.issues.retain(it => not lost.has(it))

  var collection = paper.scanned()
  for on in first.day..last.day {
    if weekdays.contains("{days.date(on).weekday()}") or rng.below(20) != 0 { continue }
    collection.add_pages(on, [0, rng.below(90), 1_000 + rng.below(9_000)][rng.below(3)], "odd", [1])
  }

  hunted = hunted_days(collection)
  for it in lost { expect hunted.has(it.day) }
}
