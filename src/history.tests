// What holds whatever is reported and declared, however little sense it makes.
import time
import ./days { Day }
import ./lines { hunted_days, is_due, listed_issues }
import ./report { Topic }
import ./samples { Collection, collect, day }
import ./scan { Scan }

// The ranges are small, so that reports often collide.
type Offset = Int where 0 <= it <= 20
type Few = Int where 1 <= it <= 3
data Report { day: Offset, number: Offset, is_extra: Bool, page: Few }

fn day_at(offset: Offset) -> Day { day("1901-03-04") + offset }

fn reported(reports: [Report], starts: [Offset] = []) -> Collection {
  scans = reports.map(it => {
    edition = if it.is_extra { "extra" } else { "main" }
    Scan { date: days.date(day_at(it.day)), number: it.number, edition, page: it.page }
  })

  collect(scans, starts.map(it => day_at(it)))
}

test "no list depends on the order of reports, or on rescans" (reports: List<Report>) {
  (once, twice) = (reported(reports), reported(reports.reversed() + reports))
  for topic in Topic.all { expect once.list(topic) == twice.list(topic) }
}

// The issues are assembled in the store's order, which has to be the one that `assemble` requires.
test "any dates, editions and numbers are listed alike, in any order" (scans: List<Scan>) {
  (forward, backward) = (collect(scans), collect(scans.reversed()))
  for topic in Topic.all { expect forward.list(topic) == backward.list(topic) }
}

test "whatever is reported, no date between consecutive issues is hunted" (reports: List<Report>) {
  collection = reported(reports)
  hunted = hunted_days(collection)
  runs = listed_issues(collection).chunks_by(it => it.day)
  for at in 1..runs.size {
    if not runs[at - 1].any(a => runs[at].any(b => b.number == a.number + 1)) { continue }
    for skipped in runs[at - 1][0].day + 1..runs[at][0].day { expect not hunted.has(skipped) }
  }
}

test "no list depends on the order of declarations, or on those withdrawn" (
  reports: List<Report>,
  starts: List<Offset>,
  mistaken: Offset,
) {
  plain = reported(reports, starts)
  var mended = reported(reports.reversed(), [mistaken] + starts.reversed())
  if not starts.has(mistaken) { mended.remove_volume(day_at(mistaken)) }
  for name in ["other", "main"] { mended.move_edition("extra", name) }
  for topic in Topic.all { expect plain.list(topic) == mended.list(topic) }
}

test "any dates may begin volumes" (scans: List<Scan>, dates: List<time.Date>) {
  var paper = collect(scans)
  issues = paper.list(:issues)
  for it in dates + scans.map(it => it.date) { paper.add_volume(it.day_number()) }

  // Each scanned day is its volume's first, so no issue is skipped and no day is a holiday.
  expect paper.list(:issues) == issues
  expect not paper.list(:hunt).any(line => line.starts_with("issues "))
  expect paper.list(:holidays) == []
}

test "whatever is reported, a volume's last due days are hunted, and its holidays aren't" (
  reports: List<Report>,
  starts: List<Offset>,
) {
  collection = reported(reports, starts)
  (hunted, era_lines, mistakes) =
    (hunted_days(collection), collection.list(:eras), collection.list(:mistakes))
  runs = listed_issues(collection)
    .filter(it => {
      issue = "{days.date(it.day)} {it.number} {it.edition}"
      not mistakes.any(line => line.starts_with("misdated {issue} "))
    })
    .group_by(it => it.day)
    .values()

  for at in 1..runs.size {
    (before, after) = (runs[at - 1][0].day, runs[at][0].day)
    restart = starts.map(it => day_at(it)).filter(it => before < it <= after).max()
    if restart is some(start) {
      for on in before + 1..start { expect hunted.has(on) or not is_due(on, era_lines) }
    } else if runs[at - 1].any(a => runs[at].any(b => b.number == a.number + 1)) {
      for on in before + 1..after { expect not hunted.has(on) }
    }
  }
}
