import random
import ./lines { days_in, hunted_days }
import ./papers { Paper, daily, mon_to_sat }
import ./random_papers { papers_per_seed }
import ./report { Topic }
import ./samples { Collection, collection, day }

test "with nothing scanned there's no era, and one issue makes one" {
  expect collection([]).list(:eras) == []
  expect collection(["1901-03-04 100"]).list(:eras) == ["era 1901-03-04 Mon"]
}

test "a weekly grows into a daily, and then drops its Monday" {
  var paper = Paper()
  for weekdays in ["4", "26", mon_to_sat, daily, "234567"] { paper.publish(weekdays, 26) }

  // An era begins at the first issue that its schedule leads to without a surprise. So the
  // seven-day one begins on the Tuesday after the last Sunday without a paper.
  expect paper.scanned().list(:eras) == [
    "era 1901-03-07..1901-08-29 Thu",
    "era 1901-09-03..1902-03-01 Tue,Sat",
    "era 1902-03-03..1902-09-01 Mon,Tue,Wed,Thu,Fri,Sat",
    "era 1902-09-02..1903-02-23 Mon,Tue,Wed,Thu,Fri,Sat,Sun",
    "era 1903-02-24..1903-08-30 Tue,Wed,Thu,Fri,Sat,Sun",
  ]
}

fn weekdays_by_era(paper: Paper) -> List<Text> {
  paper.scanned().list(:eras).map(line => line.words().list()[2..].join(" "))
}

test "a holiday week, a strike or a month of extras isn't an era" {
  (weekdays, weeks) = each(("15", 1), ("", 12), (daily, 4), ("11223456", 2))
  var paper = Paper()
  paper.publish(mon_to_sat, 10)
  paper.publish(weekdays, weeks)
  paper.publish(mon_to_sat, 10)
  expect weekdays_by_era(paper) == ["Mon,Tue,Wed,Thu,Fri,Sat"]
}

test "the numbers reveal weekdays that nobody has scanned yet" {
  var paper = Paper()
  paper.publish(mon_to_sat, 20)
  paper.issues.retain(it => days.weekday(it.day) == 2)
  expect weekdays_by_era(paper) == ["Mon,Tue,Wed,Thu,Fri,Sat"]
}

test "eras show when only a quarter of the issues are scanned" {
  var paper = Paper(), rng = random.new(each(1..6))
  for weekdays in ["135", mon_to_sat, "112233445566"] { paper.publish(weekdays, 52) }

  paper.issues.retain(_ => rng.below(4) == 0)
  expect weekdays_by_era(paper)
    == ["Mon,Wed,Fri", "Mon,Tue,Wed,Thu,Fri,Sat", "Mon,Tue,Wed,Thu,Fri,Sat numbers-per-day=2"]
}

test "three numbers a day show when only the mornings are scanned, so a lost month is no jump" {
  var paper = Paper()
  paper.publish("111222333444555666", 20)
  paper.issues.retain(it => it.number % 3 == 1 and not 250 <= it.number < 331)
  expect paper.scanned().list(:mistakes) == []
  expect weekdays_by_era(paper) == ["Mon,Tue,Wed,Thu,Fri,Sat numbers-per-day=3"]
}

test "whatever the weekdays and numbers a day, they show when much is unscanned" {
  var paper = Paper(), rng = random.new(each(0..4))
  (weekdays, names) = each(
    ("4", "Thu"),
    ("25", "Tue,Fri"),
    (mon_to_sat, "Mon,Tue,Wed,Thu,Fri,Sat"),
    (daily, "Mon,Tue,Wed,Thu,Fri,Sat,Sun"),
  )
  (per_day, percent_scanned) = (each(1..4), each(30, 50, 70))
  paper.publish(weekdays.repeat(per_day), 52)
  paper.issues.retain(_ => rng.below(100) < percent_scanned)

  // Where a weekly's two editions are seldom both scanned, it may as well appear on two days.
  found = weekdays_by_era(paper)
  if (weekdays, per_day, percent_scanned) == ("4", 2, 30) and found == ["Mon,Thu"] { return }
  expect found == [if per_day == 1 { names } else { "{names} numbers-per-day={per_day}" }]
}

// Scans all but the issues of these dates, of a Monday-to-Saturday paper that has other weekdays
// from 07-22.
fn changing_to(weekdays: Str, first: Str, last: Str, has_volume: Bool) -> Collection {
  var paper = Paper()
  paper.publish(mon_to_sat, 20)
  if has_volume { paper.restart() }
  paper.publish(weekdays, 20)
  paper.without(["{first}..{last}"]).scanned()
}

test "a volume's last days are hunted, though its last scanned ones fit the next one's weekdays" {
  expect changing_to("6", "06-03", "07-20", has_volume: true).list(:hunt)
    == ["unsure 1901-06-03..1901-07-20 days=42 from=178"]
  expect changing_to("12345", "07-20", "07-20", has_volume: true).list(:hunt)
    == ["unsure 1901-07-20 days=1 from=219"]
}

test "a paper's last Saturday is among the dates of a loss, and is only hunted if there's one" {
  expect changing_to("12345", "07-20", "08-02", has_volume: false).list(:hunt)
    == ["issues 1901-07-20..1901-08-03 numbers=219..229 count=11 holidays=2"]
  for topic in [Topic.hunt, :holidays] {
    expect changing_to("12345", "07-21", "07-21", has_volume: each(true, false)).list(topic) == []
  }
}

test "the old weekdays aren't due once a day that's skipped shows the change" {
  expect changing_to("12345", "08-02", "08-02", has_volume: false).list(:hunt)
    == ["issues 1901-08-02 numbers=229 count=1"]
  expect changing_to("25", "07-26", "07-26", has_volume: false).list(:hunt)
    == ["issues 1901-07-26 numbers=221 count=1"]
}

test "an extra on one of the old weekdays takes no lost issue's number" {
  var paper = changing_to("12345", "07-29", "07-29", has_volume: false)
  paper.add("1901-07-27 0 extra")
  expect paper.list(:hunt) == ["issues 1901-07-29 numbers=225 count=1"]
}

test "a holiday before a daily's last scanned Saturday doesn't pass for the change to a weekly" {
  var paper = Paper()
  for (weekdays, weeks) in [(mon_to_sat, 12), ("12346", 1), ("", 7)] {
    paper.publish(weekdays, weeks)
  }

  paper.restart()
  paper.publish("6", 20)
  expect paper.scanned().list(:hunt) == ["unsure 1901-06-03..1901-07-20 days=42 from=177"]
}

test "whatever run is lost around a change of weekdays, each of its days is hunted" (seed: u32) {
  var rng = random.new(seed)
  weekdays = ["6", "4", "25", "135", "12345", "23456", "123457", mon_to_sat, daily]
  change = day("1901-08-19")
  for _ in 0..papers_per_seed {
    var paper = Paper()
    has_volume = rng.below(2) == 0
    paper.publish(weekdays[rng.below(weekdays.size)], 24)
    if has_volume { paper.restart() }
    paper.publish(weekdays[rng.below(weekdays.size)], 24)

    reach = [7, 21, 49][rng.below(3)]
    (a, b) = (change - reach + rng.below(2 * reach), change - reach + rng.below(2 * reach))
    lost = paper.issues.filter(it => min(a, b) <= it.day <= max(a, b))
    paper.issues.retain(it => not lost.has(it))

    collected = paper.scanned()
    hunted = hunted_days(collected)
    expect lost.filter(it => not hunted.has(it.day)) == []
    expect collected.list(:hunt).sum(line => days_in(line)) >= lost.size
  }
}
