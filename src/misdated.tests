import random
import ./days { Day, date }
import ./lines { Listed, listed_issues }
import ./papers { twenty_weeks, two_volumes }
import ./report { Topic }
import ./samples { collect, day }
import ./scan { Scan }

// In `twenty_weeks`, 04-02 is 125, 05-01 is 150, 05-13 is 160 and 06-13 is 187.
const true_era = "era 1901-03-04..1901-07-20 Mon,Tue,Wed,Thu,Fri,Sat"

test "a page with the wrong year makes no jump, and stretches no era" {
  paper = twenty_weeks()
    .without_numbers([150])
    .scanned(["1901-05-01 150 main 1,3,4", "1991-05-01 150 main 2"])
  expect paper.list(:hunt) == ["pages 1901-05-01 150 main lost=2"]
  expect paper.list(:mistakes) == ["misdated 1991-05-01 150 main page=2 probably=1901-05-01"]
  expect paper.list(:eras) == [true_era]
  expect paper.list(:issues).last() == "issue 1991-05-01 150 main pages=1"
}

test "two pages with the wrong year get no issues hunted between them" {
  paper = twenty_weeks().without_numbers([125, 187]).scanned([
    "1901-04-02 125 main 2,3,4",
    "1801-04-02 125 main 1",
    "1901-06-13 187 main 1,2,4",
    "1801-06-13 187 main 3",
  ])
  expect paper.list(:hunt)
    == ["pages 1901-04-02 125 main lost=1", "pages 1901-06-13 187 main lost=3"]
  expect paper.list(:mistakes) == [
    "misdated 1801-04-02 125 main page=1 probably=1901-04-02",
    "misdated 1801-06-13 187 main page=3 probably=1901-06-13",
  ]
  expect paper.list(:eras) == [true_era]
}

test "a misdated page doesn't hide the lost issue on whose day it lands" {
  paper = twenty_weeks()
    .without_numbers([160, 187])
    .scanned(["1901-06-13 187 main 1,2,4", "1901-05-13 187 main 3"])
  expect paper.list(:hunt)
    == ["issues 1901-05-13 numbers=160 count=1", "pages 1901-06-13 187 main lost=3"]
  expect paper.list(:mistakes) == ["misdated 1901-05-13 187 main page=3 probably=1901-06-13"]
}

test "a lone page that fits its date stays there, though a misprint bears its number" {
  paper =
    twenty_weeks().without_numbers([160, 187]).scanned(["1901-05-13 160 main 3", "1901-06-13 160"])
  expect paper.list(:hunt) == ["pages 1901-05-13 160 main lost=1..2 likely=4"]
  expect paper.list(:mistakes) == ["misprint 1901-06-13 160 main probably=187"]
}

test "a misdated page's date may be a holiday" {
  paper = twenty_weeks(holidays: [day("1901-05-14")]).scanned(["1901-05-14 125 main 3"])
  expect paper.list(:holidays) == ["holiday 1901-05-14 days=1"]
  expect paper.list(:hunt) == []
}

test "of two fuller issues that are equally near, a misdated page is given the earlier" {
  paper = samples.collection(["1901-03-04 7", "1901-03-06 7 main 2", "1901-03-08 7"])
  expect paper.list(:mistakes).has("misdated 1901-03-06 7 main page=2 probably=1901-03-04")
}

test "a lone page fits beside any report of the next number, even an outvoted one" {
  var paper = samples.collection(["1901-03-04 7 main 2", "1901-03-05 20", "1901-03-08 7"])
  expect paper.list(:mistakes).any(it => it.starts_with("misdated "))
  paper.add("1901-03-05 8 main 3")
  expect not paper.list(:mistakes).any(it => it.starts_with("misdated "))
}

test "a lone page fits before a new volume, and a misdated one goes to the volume that lacks it" {
  paper = two_volumes()
    .without(["04-01", "05-09..05-11"])
    .scanned(["1901-05-10 59 main 3", "1901-04-01 25 main 1,3,4", "1991-04-01 25 main 2"])
  expect paper.list(:hunt) == [
    "pages 1901-04-01 25 main lost=2",
    "issues 1901-05-09 numbers=58 count=1",
    "pages 1901-05-10 59 main lost=1..2 likely=4",
    "unsure 1901-05-11 days=1 from=60",
  ]
  expect paper.list(:mistakes) == ["misdated 1991-04-01 25 main page=2 probably=1901-04-01"]
}

test "a misdated page doesn't fit a volume's zero, or get the volumes before it hunted" {
  var paper = two_volumes().scanned()
  paper.add_volume(day("1991-03-04"))
  paper.add("1991-03-04 1 main 2")
  expect paper.list(:hunt) == []
  expect paper.list(:mistakes) == ["misdated 1991-03-04 1 main page=2 probably=1901-05-13"]
}

test "a lone page doesn't run on from the volume before" {
  var paper =
    samples.collection(["1901-03-04 7", "1901-03-05 8 main 2", "1901-03-06 1", "1901-03-14 8"])
  expect not paper.list(:mistakes).any(it => it.starts_with("misdated "))
  paper.add_volume(day("1901-03-05"))
  expect paper.list(:mistakes).has("misdated 1901-03-05 8 main page=2 probably=1901-03-14")
}

// The rest of this file is a slow model of the rule, which works from the reports and from ISSUES.

// The volumes are put end to end, with a wide gap between them.
fn overall(on: Day, number: Int, starts: [Day]) -> Int {
  1_000_000 * starts.count(start => start <= on) + number
}

fn model_fits(lone: Listed, fuller: [Listed], scans: [Scan], starts: [Day]) -> Bool {
  scanned_days = scans.map(it => it.date.day_number())
  previous = scanned_days.filter(it => it < lone.day).max()
  next = scanned_days.filter(it => it > lone.day).min()
  before = fuller.map(it => it.day).filter(it => it < lone.day).max()
  after = fuller.map(it => it.day).filter(it => it > lone.day).min()

  own = overall(lone.day, lone.number, starts)
  reports =
    scans.map(it => (it.date.day_number(), overall(it.date.day_number(), it.number, starts)))
  reports.any(((on, number)) => previous == on and own == number + 1)
    or reports.any(((on, number)) => next == on and own == number - 1)
    or (fuller.any(it => before == it.day and own > overall(it.day, it.number, starts))
      and fuller.any(it => after == it.day and own < overall(it.day, it.number, starts)))
}

// Returns the lines that MISTAKES has for misdated pages, and the reports of every other page.
fn model(scans: [Scan], starts: [Day]) -> (List<Text>, List<Scan>) {
  issues = listed_issues(collect(scans, starts))
  fuller = issues.filter(it => not it.is_lone)

  var lines = List<Text>(), rest = copy scans
  for lone in issues {
    if not lone.is_lone or model_fits(lone, fuller, scans, starts) { continue }
    alike = fuller.filter(it => it.number == lone.number and it.edition == lone.edition)
    Listed { number, edition, .. } = lone
    on = date(lone.day)
    page = scans.first_where(it => it.date == on and it.edition == edition)?.page
      else panic("an issue has a report")
    is_spread = Set.of(alike.map(it => overall(it.day, 0, starts))).size > 1
    home = alike.min_by(it => {
      has_page = scans.any(scan => {
        scan.date == date(it.day) and scan.edition == edition and scan.page == page
      })

      (is_spread and has_page, (it.day - lone.day).abs(), it.day)
    }) else continue

    lines.push("misdated {on} {number} {edition} page={page} probably={date(home.day)}")
    rest.retain(it => it.date != on or it.edition != edition)
  }

  (lines, rest)
}

// Up to three weeks with many lone pages. Half of the numbers follow the dates, and some reports
// are rescans under another number, or have the wrong year.
fn muddled_scans(edit rng: random.Rng) -> List<Scan> {
  length = 3 + rng.below(19)

  var scans = List<Scan>()
  for _ in 0..rng.below(2 * length) {
    offset = rng.below(length)
    on = date(
      day("1901-03-04") + offset + if rng.below(10) == 0 { 365 * rng.below(3) - 365 } else { 0 }
    )
    number = if rng.below(2) == 0 { offset } else { rng.below(length) }
    edition = if rng.below(4) == 0 { "extra" } else { "main" }
    for page in 1 + rng.below(2)..=2 { scans.push(Scan { date: on, number, edition, page }) }
  }

  scans
}

// Each day has one issue, of a few numbers and any of three pages, so that several fuller issues
// often bear a lone page's number, and some lack the page.
fn thin_scans(edit rng: random.Rng) -> List<Scan> {
  var scans = List<Scan>()
  for offset in 0..21 {
    (on, number) = (date(day("1901-03-04") + offset), [1, 2, 9][rng.below(3)])
    for page in 1..=3 {
      if rng.below(5) < 3 { scans.push(Scan { date: on, number, edition: "main", page }) }
    }
  }

  scans
}

test "just the misdated pages are listed as such, and no other line shows them" {
  var rng = random.new(each(0..400))
  expect_as_modeled(muddled_scans(edit rng), [])
}

test "just the misdated pages are listed as such, wherever volumes begin" {
  var rng = random.new(each(0..200))
  scans = if each(true, false) { muddled_scans(edit rng) } else { thin_scans(edit rng) }
  expect_as_modeled(scans, List.filled_by(1 + rng.below(4), _ => day("1901-03-02") + rng.below(25)))
}

fn expect_as_modeled(scans: [Scan], starts: [Day]) {
  (lines, rest) = model(scans, starts)
  (whole, without) = (collect(scans, starts), collect(rest, starts))
  expect whole.list(:mistakes).filter(it => it.starts_with("misdated ")) == lines

  // Every report counts towards a fit, so taking some away may leave another page misdated.
  if not model(rest, starts).0.is_empty() { return }
  expect whole.list(:mistakes).filter(it => not lines.has(it)) == without.list(:mistakes)
  for topic in [Topic.hunt, :eras, :holidays, :extras] {
    expect whole.list(topic) == without.list(topic)
  }
}
