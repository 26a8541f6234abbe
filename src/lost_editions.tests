import random
import ./days { Span }
import ./papers { Paper, Printed, mon_to_sat, twenty_weeks, twice_daily, two_volumes }
import ./samples { Collection, day }

// Twelve weeks of mornings, and the chosen evenings, which share their morning's number.
fn with_evenings(is_scanned: fn(Int) -> Bool) -> Collection {
  var paper = Paper()
  paper.publish(mon_to_sat, 12)

  var result = paper.scanned()
  for it in paper.issues {
    if is_scanned(it.number) { result.add_pages(it.day, it.number, "evening", [1, 2]) }
  }

  result
}

test "a regular evening edition isn't an extra, and is missed when it's absent" {
  paper = with_evenings(number => number != 130)
  expect paper.list(:extras) == []
  expect paper.list(:hunt) == ["edition 1901-04-08 evening"]
}

test "the regular editions aren't missed on a day off that had an extra" {
  var paper = with_evenings(_ => true)
  paper.add("1901-04-14 135 extra 1,2")
  expect paper.list(:hunt) == []
}

test "an edition isn't missed before it began or after it ended" {
  paper = with_evenings(number => 118 <= number < 154)
  expect paper.list(:extras) == []
  expect paper.list(:hunt) == []
}

test "an edition with its own number is hunted once, by that number" {
  var paper = Paper()
  paper.publish("112233445566", 12)
  paper.issues.retain(it => it.number != 161)
  expect paper.scanned().list(:extras) == []
  expect paper.scanned().list(:hunt) == ["edition 1901-04-08 second number=161"]
}

test "the main edition is missed when only an extra bears its day's number" {
  // The extra shares the lost edition's number, or repeats Saturday's.
  paper = twenty_weeks().without_numbers([160]).scanned(["1901-05-13 {each(160, 159)} extra"])
  expect paper.list(:hunt) == ["edition 1901-05-13 main"]
}

test "the regular editions aren't missed on a holiday that has an extra or a misdated page" {
  var paper = Paper()
  for (weekdays, weeks) in [(mon_to_sat, 10), ("23456", 1), (mon_to_sat, 10)] {
    paper.publish(weekdays, weeks)
  }

  var scanned = paper.scanned()
  for it in paper.issues { scanned.add_pages(it.day, it.number, "evening", [1, 2]) }
  scanned.add("1901-05-13 {each("159 extra", "160 extra", "135 main")}")
  expect scanned.list(:hunt) == []
}

const lost_evening = "edition 1901-05-13 evening number=221"

test "an evening that's lost before a holiday is hunted on its own date" {
  paper = twenty_weeks(twice_daily, [day("1901-05-14")]).without_numbers([221]).scanned()
  expect paper.list(:hunt) == [lost_evening]
  expect paper.list_on(:hunt, day("1901-05-13")) == [lost_evening]
  expect paper.list_on(:hunt, day("1901-05-14")) == []
  expect paper.list(:holidays) == ["holiday 1901-05-14 days=1"]
}

test "editions that are lost on both sides of a holiday leave it a holiday" {
  paper = twenty_weeks(twice_daily, [day("1901-05-14")]).without_numbers([221, 222]).scanned()
  expect paper.list(:hunt) == [lost_evening, "edition 1901-05-15 morning number=222"]
  expect paper.list(:holidays) == ["holiday 1901-05-14 days=1"]
}

test "a gap's line counts only the numbers that no edition's line has" {
  paper = twenty_weeks(twice_daily).without_numbers([221, 222, 223]).scanned()
  expect paper.list(:hunt) == [lost_evening, "issues 1901-05-14 numbers=222..223 count=2"]
  expect paper.list(:holidays) == []
}

test "an edition is hunted by name though its number is in another gap than the lost day's" {
  paper = twenty_weeks(twice_daily).without_numbers([220, 222, 223, 225]).scanned()
  expect paper.list(:hunt) == [
    "edition 1901-05-13 morning number=220",
    "issues 1901-05-14 numbers=222..223 count=2",
    "edition 1901-05-15 evening number=225",
  ]
  expect paper.list(:holidays) == []
}

test "an edition is named in the first and last weeks, whose peers are all on one side" {
  expect twenty_weeks(twice_daily).without_numbers([101, 338]).scanned().list(:hunt)
    == ["edition 1901-03-04 evening number=101", "edition 1901-07-20 morning number=338"]
}

test "an edition is named beside a misprint, or though one of its peers is one" {
  (number, misprint) = each((222, "1901-05-14 900 morning"), (209, "1901-05-06 900 evening"))
  paper = twenty_weeks(twice_daily).without_numbers([221, number]).scanned([misprint])
  expect paper.list(:hunt) == [lost_evening]
}

test "an edition keeps its number from an odd extra of its own day" {
  paper =
    twenty_weeks(twice_daily).without_numbers([221, 222, 223]).scanned(["1901-05-13 900 extra"])
  expect paper.list(:mistakes) == ["stray 1901-05-13 900 extra"]
  expect paper.list(:hunt) == [lost_evening, "issues 1901-05-14 numbers=222..223 count=2"]
}

test "editions that share a lost number are left to the gap's line" {
  paper = twenty_weeks(["morning", "evening", "late"]).without_numbers([221]).scanned()
  expect paper.list(:hunt) == ["extras after=1901-05-13 numbers=221 count=1"]
}

test "editions that take turns to come first are left to the gap's line, unless it's a jump" {
  var paper = Paper()
  for _ in 0..10 {
    paper.publish(mon_to_sat, 1, ["morning", "evening"])
    paper.publish(mon_to_sat, 1, ["evening", "morning"])
  }

  lacking = paper.without(["05-13 evening"])
  expect lacking.scanned().list(:hunt) == ["extras after=1901-05-13 numbers=221 count=1"]
  expect lacking.shifted(from: 222, by: 1_000).scanned().list(:hunt)
    == ["edition 1901-05-13 evening"]
}

test "a gap's numbers may lie on both sides of a named edition's" {
  // Only one noon edition in five is scanned, so nothing shows that 281 is that of 05-13.
  var patchy = twenty_weeks(["morning", "noon", "evening"])
  patchy.issues.retain(it => it.edition != "noon" or it.number % 5 == 0)
  paper = patchy.without_numbers([282, 283, 285]).scanned()
  expect paper.list_on(:hunt, day("1901-05-13")) == ["edition 1901-05-13 evening number=282"]
  expect paper.list_on(:hunt, day("1901-05-14"))
    == ["issues 1901-05-14 numbers=281,283..285 count=4 extras=1"]
}

test "an edition that has ended, or hasn't begun, doesn't make a holiday of a lost issue" {
  // The lost issue is the second after the change, or the last but one before it.
  twice = "112233445566"
  (first, then, offset) = each((twice, mon_to_sat, 1), (mon_to_sat, twice, -2))
  var paper = Paper()
  paper.publish(first, 12)
  change = paper.issues.size
  paper.publish(then, 12)

  lost = paper.issues.remove(change + offset)
  expect paper.scanned().list(:hunt)
    == ["issues {days.date(lost.day)} numbers={lost.number} count=1"]
  expect paper.scanned().list(:holidays) == []
}

test "a weekly second edition is named, but a fortnightly one takes no lost issue's number" {
  (other_weeks, lost, line) = each(
    ("1123456", 171, "edition 1901-05-13 second number=171"),
    (mon_to_sat, 173, "issues 1901-05-21 numbers=173 count=1"),
  )
  var paper = Paper()
  for week in 0..20 {
    paper.publish(if week % 2 == 0 { "1123456" } else { other_weeks }, 1)
  }

  paper.issues.retain(it => it.number != lost)
  expect paper.scanned().list(:hunt) == [line]
}

fn main_and_late(weeks: Int) -> List<Printed> {
  var paper = Paper()
  paper.publish(mon_to_sat, weeks, ["main", "late"])
  paper.issues
}

// Scans all but the late editions of these dates.
fn without_late(run: [Printed], first: Str, last: Str) -> Collection {
  papers.scanned(run.filter(it => it.edition != "late" or not day(first) <= it.day <= day(last)))
}

fn late_lines(run: [Printed], first: Str, last: Str) -> List<Text> {
  run
    .filter(it => it.edition == "late" and day(first) <= it.day <= day(last))
    .map(it => "edition {days.date(it.day)} late")
}

test "a lost reel of an edition that shares a number is hunted, for up to 52 weeks" {
  (weeks, last, count) = each((20, "1901-06-01", 36), (80, "1902-04-12", 306))
  run = main_and_late(weeks)
  hunt = without_late(run, "1901-04-22", last).list(:hunt)
  expect hunt.size == count
  expect hunt == late_lines(run, "1901-04-22", last)
}

test "an edition isn't a lost reel if it never comes back, or only after 53 weeks" {
  (weeks, last) = each((20, "1901-07-20"), (80, "1902-04-19"))
  expect without_late(main_and_late(weeks), "1901-04-22", last).list(:hunt) == []
}

test "a lost reel isn't hunted on a holiday or a day off, even for a stray or a repeating extra" {
  run = twenty_weeks(["main", "late"], holidays: [day("1901-05-13")]).issues
  var paper = without_late(run, "1901-04-22", "1901-06-01")
  expect paper.list(:hunt).size == 35

  paper.add(each("1901-05-13 159 extra", "1901-05-13 900 main", "1901-05-12 159 extra"))
  expect paper.list(:hunt) == late_lines(run, "1901-04-22", "1901-06-01")
}

test "a reel is hunted by name beside lost numbers, unless a gap's line has its own number" {
  (partner, by_name) = each(("morning", 72), ("evening", 0))
  lacking = twenty_weeks(["morning", "evening", "late"])
    .without(["04-01..06-22 {partner}", "04-01..06-22 late"])
  hunt = lacking.scanned().list(:hunt)
  expect hunt.count(line => line.contains(" number")) == 72
  expect hunt.count(line => line.ends_with(" late")) == by_name
  expect hunt.size == 72 + by_name
}

// What was scanned of a paper with two editions, on one day.
type Scanned = sharing | apart | one_edition

// Whether the other edition is missed on this one of a weekday's scanned days.
fn is_missed(weeks: [Scanned], at: Size) -> Bool {
  if weeks[at] is not :one_edition { return false }
  is_usual = [weeks[..at].last_items(6), weeks[at + 1..].first_items(6)].all(side => {
    both = side.count(it => it is not :one_edition)
    both >= 2 and 2 * both > side.size
  })

  var before = Int(at), after = Int(at)
  while weeks.get(before) == Scanned.one_edition { before -= 1 }
  while weeks.get(after) == Scanned.one_edition { after += 1 }
  is_usual
    or [0, 1, 2].all(n => [before - n, after + n].all(it => weeks.get(it) == Scanned.sharing))
}

test "whichever runs of a weekday lack an edition, just the short ones and the reels are hunted" {
  var rng = random.new(each(0..40)), by_weekday = List<List<Scanned>>()
  (kept, lost) = each(("main", "late"), ("late", "main"))
  for _ in 0..3 {
    var weeks = List<Scanned>()
    while weeks.size < 50 {
      for _ in 0..1 + rng.below(7) {
        weeks.push(if rng.below(12) == 0 { :apart } else { :sharing })
      }

      weeks.grow_by(1 + rng.below(12), :one_edition)
    }

    by_weekday.push(copy weeks[..50])
  }

  // The three weekdays are Monday, Wednesday and Friday.
  var run = List<Printed>(), number = 100, missed = List<Text>()
  for week in 0..50 {
    for weekday, weeks in by_weekday {
      on = day("1901-03-04") + 7 * week + 2 * weekday
      run.push(Printed { day: on, number, edition: kept })
      if weeks[week] is :apart { number += 1 }
      if weeks[week] is not :one_edition { run.push(Printed { day: on, number, edition: lost }) }
      if is_missed(weeks, week) { missed.push("edition {days.date(on)} {lost}") }
      number += 1
    }
  }

  expect papers.scanned(run).list(:hunt) == missed
}

test "an edition that's lost beside a jump or an undeclared restart is hunted without a number" {
  shift = each(1_000, -221)  // The second makes 222, the morning of 05-14, number 1.
  (lost, hunt, from, to) = each(
    (221, "edition 1901-05-13 evening", 220, 222),
    (222, "edition 1901-05-14 morning", 221, 223),
    (0, "", 221, 222),
  )
  paper = twenty_weeks(twice_daily).without_numbers([lost]).shifted(from: 222, by: shift).scanned()
  expect paper.list(:hunt).join("\n") == hunt
  expect paper.list(:mistakes) == ["jump 1901-05-13..1901-05-14 from={from} to={to + shift}"]
}

test "an extra with an odd number is a stray, and no misprint of the lost edition beside it" {
  (on, lost, line) = each(
    ("1901-05-12", 220, "edition 1901-05-13 morning number=220"),
    ("1901-05-12", 219, "edition 1901-05-11 evening number=219"),
    ("1901-05-11", 220, "edition 1901-05-13 morning number=220"),
  )
  paper = twenty_weeks(twice_daily).without_numbers([lost]).scanned(["{on} 0 extra"])
  expect paper.list(:hunt) == [line]
  expect paper.list(:mistakes) == ["stray {on} 0 extra"]
}

test "an odd extra hides no weekday's only edition, and is still a misprint beside a holiday" {
  (saturday, number, hunt) =
    each(("6", 209, "issues 1901-05-11 numbers=209 count=1"), ("66", 218, ""))
  var paper = Paper()
  for (last_day, weeks) in [(saturday, 9), ("6", 1), (saturday, 10)] {
    paper.publish("1122334455{last_day}", weeks)
  }

  scanned = paper.without_numbers([number]).scanned(["1901-05-12 0 extra"])
  expect scanned.list(:hunt).join("\n") == hunt
}

test "a wild misprint stands for the number that its day and its peers show" {
  paper = twenty_weeks(twice_daily).without_numbers([221, 223]).scanned(["1901-05-14 723 evening"])
  expect paper.list(:hunt) == [lost_evening]
  expect paper.list(:mistakes) == ["misprint 1901-05-14 723 evening probably=223"]
}

test "a wild misprint doesn't get its own number hunted in place of a lost extra's" {
  // The lost extra is 222, so the evening of 05-14 should be 224.
  paper = twenty_weeks(twice_daily)
    .shifted(from: 222, by: 1)
    .without(["05-14 evening"])
    .scanned(["1901-05-14 724 evening"])
  expect paper.list(:hunt) == ["extras after=1901-05-13 numbers=222 count=1"]
  expect paper.list(:mistakes) == ["misprint 1901-05-14 724 evening probably=224"]
}

test "a lost edition is named though no number of its day is believed" {
  lacking = twenty_weeks(twice_daily).without_numbers([220, 221])
  var paper = lacking.scanned(["1901-05-13 720 morning"])
  expect paper.list(:hunt) == [lost_evening]
  expect paper.list(:mistakes) == ["misprint 1901-05-13 720 morning probably=220"]

  paper = lacking.scanned(["1901-05-13 0 extra"])
  expect paper.list(:hunt) == ["edition 1901-05-13 morning number=220", lost_evening]
  expect paper.list(:mistakes) == ["stray 1901-05-13 0 extra"]
}

test "a lost reel is hunted within its series, and by number if it has a series to itself" {
  var paper = twenty_weeks(["main", "late"]).without(["04-22..06-01 late"]).scanned()
  paper.move_edition("late", "night")
  expect paper.list(:hunt)
    == ["issues 1901-04-22..1901-06-01 numbers=142..177 count=36 series=night"]
  expect paper.list(:mistakes) == []

  for edition in ["main", "late"] { paper.move_edition(edition, "city") }

  expect paper.list(:hunt, Span { first: day("1901-05-12"), last: day("1901-05-14") })
    == ["edition 1901-05-13 late series=city", "edition 1901-05-14 late series=city"]
  expect paper.list(:mistakes) == []
}

test "a lost reel runs on into the next volume" {
  paper = two_volumes(["main", "late"], first_number: 100)
  scanned = paper.without(["04-22..06-01 late"]).scanned()
  expect scanned.list(:hunt).size == 36
  expect scanned.list(:hunt) == late_lines(paper.issues, "1901-04-22", "1901-06-01")
  expect scanned.list(:mistakes) == []
}

test "an edition that's lost in a jump is hunted beside the jump's unsure day" {
  paper = twenty_weeks(twice_daily)
    .without(["05-13 evening", "05-14"])
    .shifted(from: 222, by: 1_000)
    .scanned()
  expect paper.list(:hunt) == ["edition 1901-05-13 evening", "unsure 1901-05-14 days=1"]
  expect paper.list(:mistakes) == ["jump 1901-05-13..1901-05-15 from=220 to=1224"]
}

test "the last edition before a restart is hunted, whether or not the volume is declared" {
  var paper = two_volumes(twice_daily, first_number: 100).without(["05-11 evening"]).scanned()
  expect paper.list(:hunt) == ["edition 1901-05-11 evening"]
  expect paper.list(:mistakes) == []

  paper.remove_volume(day("1901-05-13"))
  expect paper.list(:hunt) == ["edition 1901-05-11 evening"]
  expect paper.list(:mistakes) == ["jump 1901-05-11..1901-05-13 from=218 to=1"]
}

test "a length adds nothing to a lost edition, and applies to a misprinted one" {
  var paper =
    twenty_weeks(twice_daily).without(["05-13..05-14 evening"]).scanned(["1901-05-14 723 evening"])
  for on in ["1901-05-13", "1901-05-14"] { paper.set_length(day(on), "evening", 6) }

  expect paper.list(:hunt) == [lost_evening, "pages 1901-05-14 723 evening lost=5..6"]
  expect paper.list(:mistakes) == ["misprint 1901-05-14 723 evening probably=223"]
}

test "an evening that never appeared isn't hunted, since the numbers run on" {
  paper = twenty_weeks(twice_daily).without(["05-13 evening"]).shifted(from: 222, by: -1).scanned()
  expect paper.list(:hunt) == []
  expect paper.list(:mistakes) == []
}
