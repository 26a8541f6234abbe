// These tests read the lists as text, so they cover the whole way from a scan to an archivist.
import random
import time
import ./papers { Paper, Printed, daily, mon_to_sat, scanned }
import ./random_papers { Habit, any_habits, made_up, with_editions }
import ./report { Topic }
import ./scan
import ./samples { Collection, day }
import ./days { Day }

// The ranges are small, so that reports often collide.
type Offset = Int where 0 <= it <= 20
type Few = Int where 1 <= it <= 3
data Report { day: Offset, number: Offset, is_extra: Bool, page: Few }

fn collect(reports: [Report]) -> Collection {
  var result = Collection()
  for it in reports {
    result.add_pages(
      day("1901-03-04") + it.day,
      it.number,
      if it.is_extra { "extra" } else { "main" },
      [it.page],
    )
  }

  result
}

test "no list depends on the order of reports, or on rescans" (reports: List<Report>) {
  (once, twice) = (collect(reports), collect(reports.reversed() + reports))
  for topic in Topic.all { expect once.list(topic) == twice.list(topic) }
}

// The issues are assembled in the store's order, which has to be the one that `assemble` requires.
test "any dates, editions and numbers are listed alike, in any order" (scans: List<scan.Scan>) {
  var forward = Collection(), backward = Collection()
  for it in scans {
    forward.add_pages(it.date.day_number(), it.number, it.edition, [it.page])
  }

  for it in reverse scans {
    backward.add_pages(it.date.day_number(), it.number, it.edition, [it.page])
  }

  for topic in Topic.all { expect forward.list(topic) == backward.list(topic) }
}

fn hunted_days(collection: Collection) -> Set<Int> {
  var hunted = Set<Int>()
  for line in collection.list(:hunt) {
    ["issues" | "unsure" | "edition", dates, ..] = line.words().list() else continue
    for span in dates.split(',') {
      (first, last) = span.cut_text("..")
      for it in day(first)..=day(last else first) { hunted.add(it) }
    }
  }

  hunted
}

test "whatever is reported, no date between consecutive issues is hunted" (reports: List<Report>) {
  collection = collect(reports)
  hunted = hunted_days(collection)
  by_day = collection.list(:issues).map(line => {
    words = line.words().list()
    (Int(day(words[1])), words[2].to_int() else panic("not a number"))
  })

  runs = by_day.chunks_by(it => it.0)
  for at in 1..runs.size {
    if not runs[at - 1].any(a => runs[at].any(b => b.1 == a.1 + 1)) { continue }
    for skipped in runs[at - 1][0].0 + 1..runs[at][0].0 { expect not hunted.has(skipped) }
  }
}

// Twenty weeks in which one issue in twenty falls to a holiday, and the numbering runs on.
fn with_holidays(weekdays: Str, edit rng: random.Rng) -> Paper {
  var paper = Paper()
  paper.publish(weekdays, 20)
  paper.issues.retain(_ => rng.below(20) != 0)
  for at in 0..paper.issues.size { paper.issues[at].number = 100 + at }
  paper
}

test "amid holidays and a misprint, the date of every lost issue is hunted" {
  var rng = random.new(each(0..40))
  var paper = with_holidays(each("25", mon_to_sat, daily), edit rng)

  // The ends stay, since nothing can show what lies beyond them.
  lost = paper.issues[1..paper.issues.size - 1].filter(_ => rng.below(5) == 0)
  paper.issues.retain(it => not lost.has(it))
  paper.issues[1 + rng.below(paper.issues.size - 2)].number += 1_000

  hunted = hunted_days(paper.scanned())
  for it in lost { expect hunted.has(it.day) }
}

test "amid holidays, one misprint leaves a complete run complete" {
  var rng = random.new(each(0..40))
  var paper = with_holidays(each("25", mon_to_sat, daily), edit rng)
  paper.issues[1 + rng.below(paper.issues.size - 2)].number += rng.below(9) - 4
  expect paper.scanned().list(:hunt) == []
}

// Returns the lines of HUNT that come from the numbering.
fn gap_lines(collection: Collection) -> List<Text> {
  collection.list(:hunt).filter(line => {
    line.cut(' ').0 is "issues" | "extras" | "unsure" or is_numbered_edition(line)
  })
}

fn is_numbered_edition(line: Str) -> Bool { samples.field(line, "number") is not none }

fn count_lost(collection: Collection) -> Int {
  gap_lines(collection).sum(line => {
    if is_numbered_edition(line) { return 1 }
    samples.field(line, "count").map(samples.number_in) else 0
  })
}

const papers_per_seed = 8

test "whatever a paper's habits, no date or number of a complete run is hunted" (seed: u32) {
  var rng = random.new(seed)
  for _ in 0..papers_per_seed {
    expect gap_lines(scanned(made_up(any_habits(edit rng), edit rng))) == []
  }
}

const errors: List<Int> = [-900, -10, -4, -3, -2, -1, 1, 2, 3, 4, 10, 900]

// One may be hunted, where the same reports could as well come from a lost issue and an extra.
test "whatever a paper's habits, one misprint never makes a run of lost issues" (seed: u32) {
  var rng = random.new(seed)
  for _ in 0..papers_per_seed {
    var run = made_up(any_habits(edit rng), edit rng)

    // The first and last days have no neighbor on one side.
    from = run.count(it => it.day == run[0].day)
    to = run.size - run.count(it => it.day == run[run.size - 1].day)
    run[from + rng.below(to - from)].number += errors[rng.below(errors.size)]
    expect count_lost(scanned(run)) <= 1
  }
}

test "one misprint loses no issue, wherever it falls around a change of weekdays" {
  weekdays = ["4", "25", mon_to_sat, daily]
  var paper = Paper()
  paper.publish(weekdays[each(0..weekdays.size)], 12)
  change = paper.issues.size
  paper.publish(weekdays[each(0..weekdays.size)], 12)
  paper.issues[change + each(-2..2)].number += each(-90, -2, -1, 1, 2, 900)
  expect paper.scanned().list(:hunt) == []
}

// The very first or last second edition could as well be an extra, beside one lost issue.
test "one misprint loses no issue where a second edition begins or ends, unless it's in that" {
  (other, twice) = (each("4", mon_to_sat, daily), "112233445566")
  (first, then, second_edition) = each((other, twice, 1), (twice, other, -1))
  var paper = Paper()
  paper.publish(first, 12)
  change = paper.issues.size
  paper.publish(then, 12)
  offset = each(-2..2)
  paper.issues[change + offset].number += each(-90, -2, -1, 1, 2, 900)
  if offset == second_edition {
    expect count_lost(paper.scanned()) <= 1
  } else {
    expect paper.scanned().list(:hunt) == []
  }
}

// Returns the numbers that HUNT names.
fn hunted_numbers(collection: Collection) -> List<Int> { numbers_in(gap_lines(collection)) }

fn numbers_in(lines: [Text]) -> List<Int> {
  lines.flat_map(line => {
    name = if is_numbered_edition(line) { "number" } else { "numbers" }
    numbers = samples.field(line, name) else panic("the line has no numbers: {line}")
    numbers.split(',').list().flat_map(run => {
      (first, last) = run.cut_text("..")
      (from, to) = (samples.number_in(first), samples.number_in(last else first))
      List.filled_by(to - from + 1, at => from + at)
    })
  })
}

// Loses one number in five, and checks that just those are hunted.
fn expect_losses_are_hunted(run: [Printed], edit rng: random.Rng) {
  (first, last) = (run[0].number, run[run.size - 1].number)
  lost = List.filled_by(last - first - 1, at => first + 1 + at).filter(_ => rng.below(5) == 0)

  collection = scanned(run.filter(it => not lost.has(it.number)))
  hunted = hunted_numbers(collection)
  expect lost.all(number => hunted.has(number))
  expect count_lost(collection) == lost.size
}

test "whatever is lost of a paper, its number is hunted, and the count is exact" (seed: u32) {
  var rng = random.new(seed)
  for habit in [Habit.one_edition, :shared_number, :two_numbers, :numbered_extras] {
    expect_losses_are_hunted(made_up([habit, habit], edit rng), edit rng)
  }
}

test "whichever editions share a number, every lost number is hunted" {
  var rng = random.new(each(0..40))
  expect_losses_are_hunted(with_editions(each(1..4), edit rng), edit rng)
}

// Whether a third of its day's peers have both this edition and one that its day has.
fn is_shown_by_peers(lost: Printed, rest: [Printed]) -> Bool {
  alike = rest.filter(it => (it.day - lost.day) % 7 == 0).group_by(it => it.day).values()
  peers = alike.filter(it => it[0].day < lost.day).last_items(6)
    + alike.filter(it => it[0].day > lost.day).first_items(6)
  rest.filter(it => it.day == lost.day).any(guide => {
    both = peers.count(peer => [guide, lost].all(one => peer.any(it => it.edition == one.edition)))
    3 * both >= peers.size
  })
}

test "whatever is lost of several editions, each number is hunted once, and on its own date" {
  var rng = random.new(each(0..60))
  run = with_editions(each(2, 3), edit rng)
    .filter(it => random_papers.numbered_editions.has(it.edition))
  lost = run[1..run.size - 1].filter(_ => rng.below(6) == 0)
  rest = run.filter(it => not lost.has(it))
  collection = scanned(rest)
  expect hunted_numbers(collection).sorted() == lost.map(it => Int(it.number))
  expect count_lost(collection) == lost.size

  named = lost
    .filter(it => is_shown_by_peers(it, rest))
    .map(it => "edition {days.date(it.day)} {it.edition} number={it.number}")
  expect collection.list(:hunt).filter(it => it.starts_with("edition ")).sorted() == named.sorted()

  hunted = hunted_days(collection)
  for it in lost {
    expect hunted.has(it.day) or rest.any(other => other.day == it.day)
  }
}

test "whatever number turns up on a day off, every lost issue's date is still hunted" {
  var rng = random.new(each(0..20)), paper = Paper()
  weekdays = each("4", "25", mon_to_sat)
  paper.publish(weekdays, 30)
  (first, last) = (paper.issues[0], paper.issues[paper.issues.size - 1])
  lost = paper.issues[1..paper.issues.size - 1].filter(_ => rng.below(5) == 0)
  paper.issues.retain(it => not lost.has(it))

  var collection = paper.scanned()
  for on in first.day..last.day {
    if weekdays.contains("{days.date(on).weekday()}") or rng.below(20) != 0 { continue }
    collection.add_pages(on, [0, rng.below(90), 1_000 + rng.below(9_000)][rng.below(3)], "odd", [1])
  }

  hunted = hunted_days(collection)
  for it in lost { expect hunted.has(it.day) }
}

test "a lost regular edition is hunted by number or by name, whatever is left of its day" {
  var rng = random.new(each(0..60))
  run = with_editions(each(1..4), edit rng)

  // It's on a day with company, and far enough from the ends to have peers on each side.
  (first, last) = (run[0].day + 42, run[run.size - 1].day - 42)
  choices = run.filter(it => {
    first <= it.day <= last
      and random_papers.numbered_editions.has(it.edition)
      and run.count(other => other.day == it.day) > 1
  })

  lost = rng.choice(choices) else return
  rest = run.filter(it => it != lost)
  if rest.any(it => it.number == lost.number) {
    expect scanned(rest).list(:hunt).has("edition {days.date(lost.day)} {lost.edition}")
  } else {
    expect hunted_numbers(scanned(rest)) == [lost.number]
  }
}

test "no holiday is hunted for an extra or a misdated page that bears its date" {
  var rng = random.new(each(0..40))
  var run = with_editions(each(1..4), edit rng)
  holidays = List
    .filled_by(run[run.size - 1].day - run[0].day, at => run[0].day + at)
    .filter(on => {
      run.any(it => it.day == on - 7) and not run.any(it => it.day == on)
    })

  holiday = rng.choice(holidays) else return
  previous = run[run.count(it => it.day < holiday) - 1].number
  (number, edition) = each((previous, "extra"), (previous + 1, "extra"), (previous - 30, "main"))
  run.push(Printed { day: holiday, number, edition })

  hunted = hunted_days(scanned(run))
  for on in holidays { expect not hunted.has(on) }
}

// The rest of this file is about papers with volumes.
fn collect_in_volumes(reports: [Report], starts: [Offset]) -> Collection {
  var result = collect(reports)
  for offset in starts { result.add_volume(day("1901-03-04") + offset) }
  result
}

test "no list depends on the order of declarations, or on those withdrawn" (
  reports: List<Report>,
  starts: List<Offset>,
  mistaken: Offset,
) {
  plain = collect_in_volumes(reports, starts)
  var mended = collect_in_volumes(reports.reversed(), [mistaken] + starts.reversed())
  if not starts.has(mistaken) { mended.remove_volume(day("1901-03-04") + mistaken) }
  for name in ["other", "main"] { mended.move_edition("extra", name) }
  for topic in Topic.all { expect plain.list(topic) == mended.list(topic) }
}

test "any dates may begin volumes" (scans: List<scan.Scan>, dates: List<time.Date>) {
  var paper = Collection()
  for it in scans {
    paper.add_pages(it.date.day_number(), it.number, it.edition, [it.page])
  }

  issues = paper.list(:issues)
  for it in dates + scans.map(it => it.date) { paper.add_volume(it.day_number()) }

  // Each scanned day is its volume's first, so no issue is skipped and no day is a holiday.
  expect paper.list(:issues) == issues
  expect not paper.list(:hunt).any(line => line.starts_with("issues "))
  expect paper.list(:holidays) == []
}

// Whether a day is due by ERAS. Between two eras, it is if either has its weekday.
fn is_due(on: Day, era_lines: [Text]) -> Bool {
  listed = era_lines.map(line => {
    words = line.words().list()
    (first, last) = words[1].cut_text("..")
    (day(first), day(last else first), words[2])
  })

  weekday = ["Mon", "Tue", "Wed", "Thu", "Fri", "Sat", "Sun"][days.weekday(on)]
  (listed.last_where(it => it.0 <= on) is some(it) and it.2.contains(weekday))
    or (listed.first_where(it => on <= it.1) is some(it) and it.2.contains(weekday))
}

test "whatever is reported, a volume's last due days are hunted, and its holidays aren't" (
  reports: List<Report>,
  starts: List<Offset>,
) {
  collection = collect_in_volumes(reports, starts)
  (hunted, era_lines, mistakes) =
    (hunted_days(collection), collection.list(:eras), collection.list(:mistakes))
  runs = collection.list(:issues)
    .map(line => line.words().list()[1..4].join(" "))
    .filter(issue => not mistakes.any(line => line.starts_with("misdated {issue} ")))
    .map(issue => (day(issue.cut(' ').0), samples.number_in(issue.words().list()[1])))
    .group_by(it => it.0)
    .values()

  for at in 1..runs.size {
    (before, after) = (runs[at - 1][0].0, runs[at][0].0)
    restart = starts.map(it => day("1901-03-04") + it).filter(it => before < it <= after).max()
    if restart is some(start) {
      for on in before + 1..start { expect hunted.has(on) or not is_due(on, era_lines) }
    } else if runs[at - 1].any(a => runs[at].any(b => b.1 == a.1 + 1)) {
      for on in before + 1..after { expect not hunted.has(on) }
    }
  }
}

test "whatever a paper's habits, a complete run in volumes has no number hunted, and no jump" (
  seed: u32,
) {
  var rng = random.new(seed)
  for habit in [Habit.one_edition, :shared_number, :two_numbers, :numbered_extras] {
    var run = made_up([habit, habit], edit rng)
    starts = random_papers.restart(edit run, edit rng)
    collection = scanned(run, starts)
    expect gap_lines(collection).all(line => samples.field(line, "from") is not none)
    expect collection.list(:mistakes) == []
  }
}

fn volume_on(on: Day, starts: [Day]) -> Int { starts.count(start => start <= on) }

test "whatever is lost of a volume, each number before its last scanned one is hunted once" (
  seed: u32,
) {
  var rng = random.new(seed)
  for habit in [Habit.one_edition, :two_numbers] {
    var run = made_up([habit, habit], edit rng)
    starts = random_papers.restart(edit run, edit rng)
    lost = run[1..run.size - 1].filter(_ => rng.below(5) == 0)
    rest = run.filter(it => not lost.has(it))
    shown = lost.filter(it => {
      rest.any(later => {
        later.number > it.number and volume_on(later.day, starts) == volume_on(it.day, starts)
      })
    })

    lines = gap_lines(scanned(rest, starts)).filter(line => samples.field(line, "from") is none)
    expect numbers_in(lines).sorted() == shown.map(it => Int(it.number)).sorted()
  }
}

test "whatever is lost of a paper with volumes, every lost issue's date is hunted" {
  var rng = random.new(each(0..80))
  var run = with_editions(each(1, 2), edit rng).filter(it => it.edition is "main" | "second")
  starts = random_papers.restart(edit run, edit rng)

  // Losses are heavy around each restart.
  lost = run[1..run.size - 1].filter(it => {
    rng.below(if starts.any(start => (it.day - start).abs() <= 3) { 2 } else { 12 }) == 0
  })

  rest = run.filter(it => not lost.has(it))
  hunted = hunted_days(scanned(rest, starts))
  for it in lost {
    is_unshown_edition = rest.any(other => other.day == it.day) and not is_shown_by_peers(it, rest)
    expect hunted.has(it.day) or is_unshown_edition
  }
}

// Returns how many days a line of HUNT sends an archivist to, in a paper with one number a day.
fn days_in(line: Str) -> Int {
  [("days", 1), ("count", 1), ("holidays", 1), ("extras", -1)].sum(
    ((name, sign)) => sign * (samples.field(line, name).map(samples.number_in) else 0)
  )
}

test "whatever run is lost around a change of weekdays, each of its days is hunted" (seed: u32) {
  var rng = random.new(seed)
  weekdays = ["6", "4", "25", "135", "12345", "23456", "123457", mon_to_sat, daily]
  change = day("1901-08-19")
  for _ in 0..papers_per_seed {
    var paper = Paper()
    has_volume = rng.below(2) == 0
    paper.publish(weekdays[rng.below(weekdays.size)], 24)
    if has_volume { paper.restart() }
    paper.publish(weekdays[rng.below(weekdays.size)], 24)

    reach = [7, 21, 49][rng.below(3)]
    (a, b) = (change - reach + rng.below(2 * reach), change - reach + rng.below(2 * reach))
    lost = paper.issues.filter(it => min(a, b) <= it.day <= max(a, b))
    paper.issues.retain(it => not lost.has(it))

    collection = paper.scanned()
    hunted = hunted_days(collection)
    expect lost.filter(it => not hunted.has(it.day)) == []
    expect collection.list(:hunt).sum(line => days_in(line)) >= lost.size
  }
}

test "one misprint makes no run of lost issues, even as a volume's first" (seed: u32) {
  var rng = random.new(seed)
  for _ in 0..papers_per_seed {
    var run = with_editions(1 + rng.below(2), edit rng)
    starts = random_papers.restart(edit run, edit rng)
    at = run.count(it => it.day < starts[0]) + rng.below(2)

    // A volume's last day has no neighbor on one side.
    wrong = run.get(at) else continue
    next = run.first_where(it => it.day > wrong.day) else continue
    if volume_on(next.day, starts) != volume_on(wrong.day, starts) { continue }
    run[at].number = (wrong.number + errors[rng.below(errors.size)]).abs()
    expect count_lost(scanned(run, starts)) <= 1
  }
}

test "a volume's lines are those of a paper that begins with a number 0 on the day before" {
  var rng = random.new(each(0..100)), earlier = Paper(), run = List<Printed>()
  earlier.publish(daily, 4)
  start = day("1901-04-01")
  for on in start..start + 42 {
    is_early = on < start + 5
    if not (is_early and rng.below(5) == 0) {
      run.push(Printed { day: on, number: run.size + 1, edition: "main" })
    }
  }

  run.retain(it => it.day > start + 5 or rng.below(3) != 0)
  for edit it in run[..3] {
    if rng.below(3) == 0 { it.number = rng.below(40) }
  }

  with_zero = scanned([Printed { day: start - 1, number: 0, edition: "main" }] + run)
  declared = scanned(earlier.issues + run, [start])
  for topic in [Topic.hunt, :holidays, :mistakes, :extras] {
    expect declared.list(topic) == with_zero.list(topic)
  }
}
