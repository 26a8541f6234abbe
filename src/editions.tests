import random
import ./papers { Printed }
import ./samples { Collection, Paper, collection, day, established, mon_to_sat, twenty_weeks }

test "an extra is found whether or not it has a number or a day of its own" {
  (extra, next) = each(
    ("1901-05-11 159 extra", 160),
    ("1901-05-11 160 extra", 161),
    ("1901-05-12 159 extra", 160),
    ("1901-05-12 160 main", 161),
  )
  paper = established([extra, "1901-05-13 {next}"])
  expect paper.list(:extras) == ["extra {extra}"]
  expect paper.list(:hunt) == []
  expect paper.list(:holidays) == []
}

test "on a day with no peers, the thickest edition is the ordinary one" {
  expect collection(["1901-03-04 100", "1901-03-04 100 extra 1,2"]).list(:extras)
    == ["extra 1901-03-04 100 extra"]
}

// Twelve weeks of mornings, and the chosen evenings, which share their morning's number.
fn with_evenings(is_scanned: fn(Int) -> Bool) -> Collection {
  var paper = Paper()
  paper.publish(mon_to_sat, 12)

  var result = paper.scanned()
  for mark in paper.marks {
    if is_scanned(mark.number) { result.add_pages(mark.day, mark.number, "evening", [1, 2]) }
  }

  result
}

test "a regular evening edition isn't an extra, and is missed when it's absent" {
  paper = with_evenings(number => number != 130)
  expect paper.list(:extras) == []
  expect paper.list(:hunt) == ["edition 1901-04-08 evening"]
}

test "the regular editions aren't missed on a day off that had an extra" {
  var paper = with_evenings(_ => true)
  paper.add("1901-04-14 135 extra 1,2")
  expect paper.list(:hunt) == []
}

test "an edition isn't missed before it began or after it ended" {
  paper = with_evenings(number => 118 <= number < 154)
  expect paper.list(:extras) == []
  expect paper.list(:hunt) == []
}

test "an edition with its own number is hunted once, by that number" {
  var paper = Paper()
  paper.publish("112233445566", 12)
  paper.marks.retain(mark => mark.number != 161)
  expect paper.scanned().list(:extras) == []
  expect paper.scanned().list(:hunt) == ["edition 1901-04-08 second number=161"]
}

test "the main edition is missed when only an extra bears its day's number" {
  var paper = Paper()
  paper.publish(mon_to_sat, 20)
  paper.marks.retain(mark => mark.number != 160)

  // The extra shares the lost edition's number, or repeats Saturday's.
  var scanned = paper.scanned()
  scanned.add("1901-05-13 {each(160, 159)} extra")
  expect scanned.list(:hunt) == ["edition 1901-05-13 main"]
}

test "the regular editions aren't missed on a holiday that has an extra or a misdated page" {
  var paper = Paper()
  for (weekdays, weeks) in [(mon_to_sat, 10), ("23456", 1), (mon_to_sat, 10)] {
    paper.publish(weekdays, weeks)
  }

  var scanned = paper.scanned()
  for mark in paper.marks { scanned.add_pages(mark.day, mark.number, "evening", [1, 2]) }
  scanned.add("1901-05-13 {each("159 extra", "160 extra", "135 main")}")
  expect scanned.list(:hunt) == []
}

// Mornings and evenings have their own numbers, which are 220 and 221 on Monday 05-13.
fn twice_daily(lost: [Int], holidays: [Str] = []) -> Collection {
  twenty_weeks(["morning", "evening"], lost, holidays)
}

const lost_evening = "edition 1901-05-13 evening number=221"

test "an evening that's lost before a holiday is hunted on its own date" {
  paper = twice_daily([221], holidays: ["1901-05-14"])
  expect paper.list(:hunt) == [lost_evening]
  expect paper.list_on(:hunt, day("1901-05-13")) == [lost_evening]
  expect paper.list_on(:hunt, day("1901-05-14")) == []
  expect paper.list(:holidays) == ["holiday 1901-05-14 days=1"]
}

test "editions that are lost on both sides of a holiday leave it a holiday" {
  paper = twice_daily([221, 222], holidays: ["1901-05-14"])
  expect paper.list(:hunt) == [lost_evening, "edition 1901-05-15 morning number=222"]
  expect paper.list(:holidays) == ["holiday 1901-05-14 days=1"]
}

test "a gap's line counts only the numbers that no edition's line has" {
  paper = twice_daily([221, 222, 223])
  expect paper.list(:hunt) == [lost_evening, "issues 1901-05-14 numbers=222..223 count=2"]
  expect paper.list(:holidays) == []
}

test "an edition is hunted by name though its number is in another gap than the lost day's" {
  paper = twice_daily([220, 222, 223, 225])
  expect paper.list(:hunt) == [
    "edition 1901-05-13 morning number=220",
    "issues 1901-05-14 numbers=222..223 count=2",
    "edition 1901-05-15 evening number=225",
  ]
  expect paper.list(:holidays) == []
}

test "an edition is named in the first and last weeks, whose peers are all on one side" {
  expect twice_daily([101, 338]).list(:hunt)
    == ["edition 1901-03-04 evening number=101", "edition 1901-07-20 morning number=338"]
}

test "an edition is named beside a misprint, or though one of its peers is one" {
  (number, misprint) = each((222, "1901-05-14 900 morning"), (209, "1901-05-06 900 evening"))
  var paper = twice_daily([221, number])
  paper.add(misprint)
  expect paper.list(:hunt) == [lost_evening]
}

test "an edition keeps its number from an odd extra of its own day" {
  var paper = twice_daily([221, 222, 223])
  paper.add("1901-05-13 900 extra")
  expect paper.list(:mistakes) == ["stray 1901-05-13 900 extra"]
  expect paper.list(:hunt) == [lost_evening, "issues 1901-05-14 numbers=222..223 count=2"]
}

test "editions that share a lost number are left to the gap's line" {
  var paper = twice_daily([221])
  for n in 0..120 {
    if n != 60 {
      paper.add_pages(day("1901-03-04") + n + n / 6, 101 + 2 * n, "late", [1, 2])
    }
  }

  expect paper.list(:hunt) == ["extras after=1901-05-13 numbers=221 count=1"]
}

// The evening of 05-13 is lost, and the numbers after it are shifted.
fn taking_turns(shift: Int) -> Collection {
  var paper = Collection()
  for n in 0..240 {
    edition = if (n + n / 12) % 2 == 0 { "morning" } else { "evening" }
    if n != 121 {
      paper.add_pages(
        day("1901-03-04") + n / 2 + n / 12,
        100 + n + if n > 121 { shift } else { 0 },
        edition,
        [1, 2],
      )
    }
  }

  paper
}

test "editions that take turns to come first are left to the gap's line, unless it's a jump" {
  expect taking_turns(0).list(:hunt) == ["extras after=1901-05-13 numbers=221 count=1"]
  expect taking_turns(1_000).list(:hunt) == ["edition 1901-05-13 evening"]
}

test "a gap's numbers may lie on both sides of a named edition's" {
  // The noon edition is seldom scanned, so nothing shows that 281 is its number.
  noons = List.filled_by(120, n => 101 + 3 * n).filter(number => number % 5 != 0)
  paper = twenty_weeks(["morning", "noon", "evening"], noons + [282, 283, 285])
  expect paper.list_on(:hunt, day("1901-05-13")) == ["edition 1901-05-13 evening number=282"]
  expect paper.list_on(:hunt, day("1901-05-14"))
    == ["issues 1901-05-14 numbers=281,283..285 count=4 extras=1"]
}

test "an edition that has ended, or hasn't begun, doesn't make a holiday of a lost issue" {
  twice = "112233445566"
  (first, then, lost) = each((twice, mon_to_sat, 1), (mon_to_sat, twice, -2))
  var paper = Paper()
  paper.publish(first, 12)
  change = paper.marks.size
  paper.publish(then, 12)

  mark = paper.marks.remove(change + lost)
  expect paper.scanned().list(:hunt)
    == ["issues {days.date(mark.day)} numbers={mark.number} count=1"]
  expect paper.scanned().list(:holidays) == []
}

test "a weekly second edition is named, but a fortnightly one takes no lost issue's number" {
  (other_weeks, lost, line) = each(
    ("1123456", 171, "edition 1901-05-13 second number=171"),
    (mon_to_sat, 173, "issues 1901-05-21 numbers=173 count=1"),
  )
  var paper = Paper()
  for week in 0..20 {
    paper.publish(if week % 2 == 0 { "1123456" } else { other_weeks }, 1)
  }

  paper.marks.retain(mark => mark.number != lost)
  expect paper.scanned().list(:hunt) == [line]
}

// Scans all but the late editions of these dates.
fn without_late(run: [Printed], first: Str, last: Str) -> Collection {
  papers.scanned(run.filter(it => it.edition != "late" or not day(first) <= it.day <= day(last)))
}

fn late_lines(run: [Printed], first: Str, last: Str) -> List<Text> {
  run
    .filter(it => it.edition == "late" and day(first) <= it.day <= day(last))
    .map(it => "edition {days.date(it.day)} late")
}

test "a lost reel of an edition that shares a number is hunted, for up to 52 weeks" {
  (weeks, last, count) = each((20, "1901-06-01", 36), (80, "1902-04-12", 306))
  run = papers.steady(["main", "late"], weeks)
  hunt = without_late(run, "1901-04-22", last).list(:hunt)
  expect hunt.size == count
  expect hunt == late_lines(run, "1901-04-22", last)
}

test "an edition isn't a lost reel if it never comes back, or only after 53 weeks" {
  (weeks, last) = each((20, "1901-07-20"), (80, "1902-04-19"))
  expect without_late(papers.steady(["main", "late"], weeks), "1901-04-22", last).list(:hunt) == []
}

test "a lost reel isn't hunted on a holiday or a day off, even for a stray or a repeating extra" {
  run = papers.steady(["main", "late"], holidays: [day("1901-05-13")])
  var paper = without_late(run, "1901-04-22", "1901-06-01")
  expect paper.list(:hunt).size == 35

  paper.add(each("1901-05-13 159 extra", "1901-05-13 900 main", "1901-05-12 159 extra"))
  expect paper.list(:hunt) == late_lines(run, "1901-04-22", "1901-06-01")
}

test "a reel is hunted by name beside lost numbers, unless a gap's line has its own number" {
  (partner, by_name) = each(("morning", 72), ("evening", 0))
  hunt = papers.scanned(papers.steady(["morning", "evening", "late"]).filter(it => {
    not (day("1901-04-01") <= it.day <= day("1901-06-22") and [partner, "late"].has(it.edition))
  })).list(:hunt)

  expect hunt.count(line => line.contains(" number")) == 72
  expect hunt.count(line => line.ends_with(" late")) == by_name
  expect hunt.size == 72 + by_name
}

// What was scanned of a paper with two editions, on one day.
type Scanned = sharing | apart | one_edition

// Whether the other edition is missed on this one of a weekday's scanned days.
fn is_missed(weeks: [Scanned], at: Size) -> Bool {
  if weeks[at] is not :one_edition { return false }
  is_usual = [weeks[..at].last_items(6), weeks[at + 1..].first_items(6)].all(side => {
    both = side.count(it => it is not :one_edition)
    both >= 2 and 2 * both > side.size
  })

  var before = Int(at), after = Int(at)
  while weeks.get(before) == Scanned.one_edition { before -= 1 }
  while weeks.get(after) == Scanned.one_edition { after += 1 }
  is_usual
    or [0, 1, 2].all(n => [before - n, after + n].all(it => weeks.get(it) == Scanned.sharing))
}

test "whichever runs of a weekday lack an edition, just the short ones and the reels are hunted" {
  var rng = random.new(each(0..40)), by_weekday = List<List<Scanned>>()
  (kept, lost) = each(("main", "late"), ("late", "main"))
  for _ in 0..3 {
    var weeks = List<Scanned>()
    while weeks.size < 50 {
      for _ in 0..1 + rng.below(7) {
        weeks.push(if rng.below(12) == 0 { :apart } else { :sharing })
      }

      weeks.grow_by(1 + rng.below(12), :one_edition)
    }

    by_weekday.push(copy weeks[..50])
  }

  var run = List<Printed>(), number = 100, missed = List<Text>()
  for week in 0..50 {
    for weekday, weeks in by_weekday {
      on = day("1901-03-04") + 7 * week + 2 * weekday
      run.push(Printed { day: on, number, edition: kept })
      if weeks[week] is :apart { number += 1 }
      if weeks[week] is not :one_edition { run.push(Printed { day: on, number, edition: lost }) }
      if is_missed(weeks, week) { missed.push("edition {days.date(on)} {lost}") }
      number += 1
    }
  }

  expect papers.scanned(run).list(:hunt) == missed
}

test "an edition that's lost beside a jump or an undeclared restart is hunted without a number" {
  shift = each(1_000, -221)
  (lost, hunt, from, to) = each(
    (221, "edition 1901-05-13 evening", 220, 222),
    (222, "edition 1901-05-14 morning", 221, 223),
    (0, "", 221, 222),
  )
  var run = papers.steady(["morning", "evening"]).filter(it => it.number != lost)
  for edit it in run {
    if it.day >= day("1901-05-14") { it.number += shift }
  }

  expect papers.scanned(run).list(:hunt).join("\n") == hunt
  expect papers.scanned(run).list(:mistakes)
    == ["jump 1901-05-13..1901-05-14 from={from} to={to + shift}"]
}

test "an extra with an odd number is a stray, and no misprint of the lost edition beside it" {
  (on, lost, line) = each(
    ("1901-05-12", 220, "edition 1901-05-13 morning number=220"),
    ("1901-05-12", 219, "edition 1901-05-11 evening number=219"),
    ("1901-05-11", 220, "edition 1901-05-13 morning number=220"),
  )
  var paper = twice_daily([lost])
  paper.add("{on} 0 extra")
  expect paper.list(:hunt) == [line]
  expect paper.list(:mistakes) == ["stray {on} 0 extra"]
}

test "an odd extra hides no weekday's only edition, and is still a misprint beside a holiday" {
  (saturday, number, hunt) =
    each(("6", 209, "issues 1901-05-11 numbers=209 count=1"), ("66", 218, ""))
  var paper = Paper()
  for (last_day, weeks) in [(saturday, 9), ("6", 1), (saturday, 10)] {
    paper.publish("1122334455{last_day}", weeks)
  }

  paper.marks.retain(mark => mark.number != number)

  var scanned = paper.scanned()
  scanned.add("1901-05-12 0 extra")
  expect scanned.list(:hunt).join("\n") == hunt
}

test "a wild misprint stands for the number that its day and its peers show" {
  var paper = twice_daily([221, 223])
  paper.add("1901-05-14 723 evening")
  expect paper.list(:hunt) == [lost_evening]
  expect paper.list(:mistakes) == ["misprint 1901-05-14 723 evening probably=223"]
}

test "a wild misprint doesn't get its own number hunted in place of a lost extra's" {
  var run = papers.steady(["morning", "evening"])
  for edit it in run {
    if it.number >= 222 {
      it.number += if it.number == 223 { 501 } else { 1 }
    }
  }

  expect papers.scanned(run).list(:hunt) == ["extras after=1901-05-13 numbers=222 count=1"]
  expect papers.scanned(run).list(:mistakes) == ["misprint 1901-05-14 724 evening probably=224"]
}

test "a lost edition is named though no number of its day is believed" {
  var paper = twice_daily([220, 221])
  paper.add("1901-05-13 720 morning")
  expect paper.list(:hunt) == [lost_evening]
  expect paper.list(:mistakes) == ["misprint 1901-05-13 720 morning probably=220"]

  paper = twice_daily([220, 221])
  paper.add("1901-05-13 0 extra")
  expect paper.list(:hunt) == ["edition 1901-05-13 morning number=220", lost_evening]
  expect paper.list(:mistakes) == ["stray 1901-05-13 0 extra"]
}
