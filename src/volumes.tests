import random
import ./lines { field, gap_lines, hunted_days, numbers_in }
import ./papers {
  Paper, Printed, daily, mon_to_sat, scanned, twenty_weeks, twice_daily, two_volumes,
}
import ./random_papers { Habit, is_shown_by_peers, made_up, restart, volume_on, with_editions }
import ./report { Topic }
import ./samples { collection, day }

test "a declared restart is no mistake, and its zero is no issue" {
  paper = two_volumes().scanned()
  for topic in [Topic.hunt, :mistakes, :holidays, :extras] { expect paper.list(topic) == [] }
  expect paper.list(:eras) == ["era 1901-03-04..1901-07-20 Mon,Tue,Wed,Thu,Fri,Sat"]
  expect paper.list(:issues).size == 120
}

test "a volume that's declared by mistake is a jump from 0, until it's withdrawn" {
  var paper = twenty_weeks().scanned()
  paper.add_volume(day("1901-05-13"))
  expect paper.list(:mistakes) == ["jump 1901-05-12..1901-05-13 from=0 to=160"]
  expect paper.list(:hunt) == []

  paper.remove_volume(day("1901-05-13"))
  expect paper.list(:mistakes) == []
}

test "a volume's first issues are hunted by number" {
  expect two_volumes().without(["05-13..05-14"]).scanned().list(:hunt)
    == ["issues 1901-05-13..1901-05-14 numbers=1..2 count=2"]
  expect two_volumes(twice_daily).without(["05-13 morning"]).scanned().list(:hunt)
    == ["edition 1901-05-13 morning number=1"]
}

test "a volume may begin with a holiday and a misprint, whose number is lost only in another" {
  paper = two_volumes(holidays: [day("1901-05-13")])
    .without(["04-01", "05-14"])
    .scanned(["1901-05-14 25"])
  expect paper.list(:hunt) == ["issues 1901-04-01 numbers=25 count=1"]
  expect paper.list(:mistakes) == ["misprint 1901-05-14 25 main probably=1"]
  expect paper.list(:holidays) == ["holiday 1901-05-13 days=1"]
}

test "a misprint points to its own volume's lost issue, though another has lost that number too" {
  paper = two_volumes().without(["04-01", "05-14", "06-10"]).scanned(["1901-05-14 25"])
  expect paper.list(:mistakes) == ["misprint 1901-05-14 25 main probably=2 lost-on=1901-06-10"]
}

test "an issue repeats its own volume's zero, but not the last number of the volume before" {
  (number, line) = each((0, "repeat 1901-05-13 0 main"), (60, "stray 1901-05-13 60 main"))
  paper = two_volumes(holidays: [day("1901-05-13")]).scanned(["1901-05-13 {number}"])
  expect paper.list(:mistakes) == [line]
}

test "a misfit on the zero's day takes none of the new volume's numbers" {
  var paper = collection([
    "1901-03-04 7", "1901-03-05 0 extra", "1901-03-05 8", "1901-03-06 2", "1901-03-07 3",
  ])
  paper.add_volume(day("1901-03-06"))
  expect paper.list(:hunt) == ["extras after=1901-03-05 numbers=1 count=1"]
  expect paper.list(:mistakes) == ["stray 1901-03-05 0 extra"]
}

test "a volume changes nothing if it begins by the first scanned date, or after the last" {
  plain = twenty_weeks().without_numbers([160]).scanned()
  var declared = twenty_weeks().without_numbers([160]).scanned()
  declared.add_volume(day(each("0000-01-01", "1901-03-04", "1901-07-21", "9999-12-31")))
  for topic in Topic.all { expect declared.list(topic) == plain.list(topic) }
}

test "a volume's first issues are hunted on the weekdays of the era before too" {
  var paper = Paper()
  paper.publish(mon_to_sat, 10)
  paper.restart()
  paper.publish(mon_to_sat, 1)
  paper.publish("7", 20)

  // The six issues from 05-13 are lost, and the first Sunday's is of 05-26.
  paper.issues.retain(it => it.number > 6)
  expect paper.scanned().list_on(:hunt, day("1901-05-13"))
    == ["issues 1901-05-13..1901-05-25 numbers=1..6 count=6 holidays=7"]
}

test "whatever a paper's habits, a complete run in volumes has no number hunted, and no jump" (
  seed: u32,
) {
  var rng = random.new(seed)
  for habit in [Habit.one_edition, :shared_number, :two_numbers, :numbered_extras] {
    var run = made_up([habit, habit], edit rng)
    starts = restart(edit run, edit rng)
    paper = scanned(run, starts)
    expect gap_lines(paper).all(line => field(line, "from") is not none)
    expect paper.list(:mistakes) == []
  }
}

test "whatever is lost of a volume, each number before its last scanned one is hunted once" (
  seed: u32,
) {
  var rng = random.new(seed)
  for habit in [Habit.one_edition, :two_numbers] {
    var run = made_up([habit, habit], edit rng)
    starts = restart(edit run, edit rng)
    lost = run[1..run.size - 1].filter(_ => rng.below(5) == 0)
    rest = run.filter(it => not lost.has(it))
    shown = lost.filter(it => {
      rest.any(later => {
        later.number > it.number and volume_on(later.day, starts) == volume_on(it.day, starts)
      })
    })

    counted = gap_lines(scanned(rest, starts)).filter(line => field(line, "from") is none)
    expect numbers_in(counted).sorted() == shown.map(it => Int(it.number)).sorted()
  }
}

test "whatever is lost of a paper with volumes, every lost issue's date is hunted" {
  var rng = random.new(each(0..80))
  var run = with_editions(each(1, 2), edit rng).filter(it => it.edition is "main" | "second")
  starts = restart(edit run, edit rng)

  // Losses are heavy around each restart.
  lost = run[1..run.size - 1].filter(it => {
    rng.below(if starts.any(start => (it.day - start).abs() <= 3) { 2 } else { 12 }) == 0
  })

  rest = run.filter(it => not lost.has(it))
  hunted = hunted_days(scanned(rest, starts))
  for it in lost {
    is_unshown_edition = rest.any(other => other.day == it.day) and not is_shown_by_peers(it, rest)
    expect hunted.has(it.day) or is_unshown_edition
  }
}

test "a volume's lines are those of a paper that begins with a number 0 on the day before" {
  var rng = random.new(each(0..100)), earlier = Paper(), run = List<Printed>()
  earlier.publish(daily, 4)
  start = day("1901-04-01")
  for on in start..start + 42 {
    is_early = on < start + 5
    if not (is_early and rng.below(5) == 0) {
      run.push(Printed { day: on, number: run.size + 1, edition: "main" })
    }
  }

  run.retain(it => it.day > start + 5 or rng.below(3) != 0)
  for edit it in run[..3] {
    if rng.below(3) == 0 { it.number = rng.below(40) }
  }

  with_zero = scanned([Printed { day: start - 1, number: 0, edition: "main" }] + run)
  declared = scanned(earlier.issues + run, [start])
  for topic in [Topic.hunt, :holidays, :mistakes, :extras] {
    expect declared.list(topic) == with_zero.list(topic)
  }
}
