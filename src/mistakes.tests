import random
import ./days { date }
import ./lines { field }
import ./papers { Printed, established, twenty_weeks, twice_daily }
import ./random_papers
import ./samples

test "holidays, lost issues and extras aren't mistakes" {
  issues = each(
    ["1901-05-14 160", "1901-05-15 161"],
    ["1901-05-15 162", "1901-05-17 164"],
    ["1901-05-13 160", "1901-05-13 161 extra 1,2"],
    ["1901-05-12 159 extra", "1901-05-13 160"],
    ["1901-05-12 159 extra", "1901-05-12 159 extra"],
  )
  expect established(issues).list(:mistakes) == []
}

test "a misprint is given its probable number" {
  number = each(16, 159, 161, 162, 660)
  expect established(["1901-05-13 {number}", "1901-05-14 161", "1901-05-15 162"]).list(:mistakes)
    == ["misprint 1901-05-13 {number} main probably=160"]
}

test "among lost issues, a misprint's date gives its number, unless a holiday may lie either side" {
  expect established(["1901-05-14 16", "1901-05-16 163"]).list(:mistakes)
    == ["misprint 1901-05-14 16 main probably=161"]
  expect established(["1901-05-14 16", "1901-05-16 162"]).list(:mistakes)
    == ["misprint 1901-05-14 16 main probably=160..161"]
}

test "a swapped pair is two misprints" {
  expect established(["1901-05-13 161", "1901-05-14 160", "1901-05-15 162"]).list(:mistakes)
    == ["misprint 1901-05-13 161 main probably=160", "misprint 1901-05-14 160 main probably=161"]
}

test "a number that's used twice and never made up for is a repeat" {
  paper = established(["1901-05-13 160", "1901-05-14 160", "1901-05-15 161", "1901-05-16 162"])
  expect paper.list(:mistakes) == ["repeat 1901-05-14 160 main"]
  expect paper.list(:hunt) == []
}

test "a number that's repeated for weeks is no jump, if the count then runs on" {
  var paper = established(["1901-05-27 160", "1901-05-28 161"])
  for day in 13..=24 {
    if day != 19 { paper.add("1901-05-{day} 159") }
  }

  expect paper.list(:mistakes).map(line => line.cut(' ').0) == List.filled(11, "repeat")
  expect paper.list(:hunt) == []
}

test "two misprints that agree with each other and with a strike's dates look like a jump" {
  paper = established(["1901-05-27 172", "1901-05-28 173", "1901-05-29 162", "1901-05-30 163"])
  expect paper.list(:mistakes) == ["jump 1901-05-28..1901-05-29 from=173 to=162"]
  expect paper.list(:hunt) == ["issues 1901-05-13..1901-05-25 numbers=160..171 count=12"]
}

test "a change of numbering is one jump" {
  n = each(1, 150, 158, 660)
  expect established(["1901-05-13 {n}", "1901-05-14 {n + 1}", "1901-05-15 {n + 2}"]).list(:mistakes)
    == ["jump 1901-05-11..1901-05-13 from=159 to={n}"]
}

test "an issue dated a month early points to where it belongs, which is still hunted" {
  paper = established(["1901-04-13 160", "1901-05-14 161"])
  expect paper.list(:mistakes) == ["stray 1901-04-13 160 main lost-on=1901-05-13"]
  expect paper.list(:hunt) == ["issues 1901-05-13 numbers=160 count=1"]
  expect established(["1901-04-13 900"]).list(:mistakes) == ["stray 1901-04-13 900 main"]
}

test "an issue that bears yesterday's date is a twin" {
  paper = established(["1901-05-13 160", "1901-05-13 161", "1901-05-15 162"])
  expect paper.list(:mistakes) == ["twin 1901-05-13 161 main of=160"]
  expect paper.list(:hunt) == []
}

test "pages that disagree with their issue are named" {
  paper = established(["1901-05-13 160 main 1,4,5,6", "1901-05-13 159 main 2,3"])
  expect paper.list(:mistakes) == ["page 1901-05-13 160 main pages=2,3 printed=159"]
  expect paper.list(:hunt) == []
}

test "an issue that's misdated onto a lost issue's day points to where it belongs" {
  paper = twenty_weeks().without_numbers([160, 187]).scanned(["1901-05-13 187"])
  expect paper.list(:hunt) == ["issues 1901-06-13 numbers=187 count=1"]
  expect paper.list(:mistakes) == ["misprint 1901-05-13 187 main probably=160 lost-on=1901-06-13"]
}

test "a misprint or a stray points to the date of the edition that has lost its number" {
  // The evening of 06-13 is 275. The next day is scanned, a holiday, or the first of a lost week.
  (holiday, lost_after) = each(("1901-07-04", 0), ("1901-06-14", 0), ("1901-07-04", 12))
  lost = [221] + List.filled_by(1 + lost_after, at => 275 + at)
  (on, line) = each(
    ("1901-05-13", "misprint 1901-05-13 275 evening probably=221"),
    ("1901-04-14", "stray 1901-04-14 275 evening"),
  )
  paper = twenty_weeks(twice_daily, [samples.day(holiday)])
    .without_numbers(lost)
    .scanned(["{on} 275 evening"])
  expect paper.list(:mistakes) == ["{line} lost-on=1901-06-13"]
}

test "wherever a whole issue is misdated to, its mistake gives the date on which it's hunted" {
  var rng = random.new(each(0..40))
  run = random_papers.with_editions(each(1..4), edit rng)
    .filter(it => random_papers.numbered_editions.has(it.edition))

  // It lands weeks away and inside the run, where its edition is either lost or scanned.
  inner = run.filter(it => run[0].day + 14 < it.day < run[run.size - 1].day - 14)
  moved = inner[rng.below(inner.size)]
  far = inner.filter(it => it.edition == moved.edition and (it.day - moved.day).abs() > 21)
  host = far[rng.below(far.size)]
  is_host_lost = each(true, false)
  rest = run.filter(it => it != moved and not (is_host_lost and it == host))
  paper = papers.scanned(rest + [Printed { ..moved, day: host.day }])

  [line] = paper.list(:mistakes) else panic("there isn't just one mistake")
  expect line.words().list()[1..4].join(" ") == "{date(host.day)} {moved.number} {moved.edition}"

  // A holiday beside its own day may be hunted with it.
  (first, last) = (field(line, "lost-on") else panic("no date: {line}")).cut_text("..")
  expect samples.day(first) <= moved.day <= samples.day(last else first)
  expect paper.list_on(:hunt, moved.day).any(it => it.words().get(1) == field(line, "lost-on"))
}
