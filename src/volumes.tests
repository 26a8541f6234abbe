import ./report { Topic }
import ./samples { Collection, collection, day, twenty_weeks, two_volumes }

// In `two_volumes`, 04-01 and 06-10 are both 25, and 05-11 and 07-20 are both 60.
fn paper_with(lost: [Str], issues: [Str], holidays: [Str] = []) -> Collection {
  var paper = two_volumes(["main"], lost, holidays)
  for issue in issues { paper.add(issue) }
  paper
}

test "a declared restart is no mistake, and its zero is no issue" {
  paper = paper_with([], [])
  for topic in [Topic.hunt, :mistakes, :holidays, :extras] { expect paper.list(topic) == [] }
  expect paper.list(:eras) == ["era 1901-03-04..1901-07-20 Mon,Tue,Wed,Thu,Fri,Sat"]
  expect paper.list(:issues).size == 120
}

test "a volume that's declared by mistake is a jump from 0, until it's withdrawn" {
  var paper = twenty_weeks(["main"], [])
  paper.add_volume(day("1901-05-13"))
  expect paper.list(:mistakes) == ["jump 1901-05-12..1901-05-13 from=0 to=160"]
  expect paper.list(:hunt) == []

  paper.remove_volume(day("1901-05-13"))
  expect paper.list(:mistakes) == []
}

test "a volume's first issues are hunted by number" {
  expect paper_with(["05-13..05-14"], []).list(:hunt)
    == ["issues 1901-05-13..1901-05-14 numbers=1..2 count=2"]
  expect two_volumes(["morning", "evening"], ["05-13 morning"]).list(:hunt)
    == ["edition 1901-05-13 morning number=1"]
}

test "a volume may begin with a holiday and a misprint, whose number is lost only in another" {
  paper = paper_with(["04-01", "05-14"], ["1901-05-14 25"], holidays: ["05-13"])
  expect paper.list(:hunt) == ["issues 1901-04-01 numbers=25 count=1"]
  expect paper.list(:mistakes) == ["misprint 1901-05-14 25 main probably=1"]
  expect paper.list(:holidays) == ["holiday 1901-05-13 days=1"]
}

test "a misprint points to its own volume's lost issue, though another has lost that number too" {
  paper = paper_with(["04-01", "05-14", "06-10"], ["1901-05-14 25"])
  expect paper.list(:mistakes) == ["misprint 1901-05-14 25 main probably=2 lost-on=1901-06-10"]
}

test "an issue repeats its own volume's zero, but not the last number of the volume before" {
  (number, line) = each((0, "repeat 1901-05-13 0 main"), (60, "stray 1901-05-13 60 main"))
  paper = paper_with(["05-13"], ["1901-05-13 {number}"], holidays: ["05-13"])
  expect paper.list(:mistakes) == [line]
}

test "a misfit on the zero's day takes none of the new volume's numbers" {
  var paper = collection([
    "1901-03-04 7", "1901-03-05 0 extra", "1901-03-05 8", "1901-03-06 2", "1901-03-07 3",
  ])
  paper.add_volume(day("1901-03-06"))
  expect paper.list(:hunt) == ["extras after=1901-03-05 numbers=1 count=1"]
  expect paper.list(:mistakes) == ["stray 1901-03-05 0 extra"]
}

test "a volume changes nothing if it begins by the first scanned date, or after the last" {
  plain = twenty_weeks(["main"], [160])
  var declared = twenty_weeks(["main"], [160])
  declared.add_volume(day(each("0000-01-01", "1901-03-04", "1901-07-21", "9999-12-31")))
  for topic in Topic.all { expect declared.list(topic) == plain.list(topic) }
}

test "a volume's first issues are hunted on the weekdays of the era before too" {
  var paper = samples.Paper()
  paper.publish(samples.mon_to_sat, 10)
  paper.restart()
  paper.publish(samples.mon_to_sat, 1)
  paper.publish("7", 20)

  // The six issues from 05-13 are lost, and the first Sunday's is of 05-26.
  paper.marks.retain(mark => mark.number > 6)

  var scanned = paper.scanned()
  scanned.add_volume(day("1901-05-13"))
  expect scanned.list_on(:hunt, day("1901-05-13"))
    == ["issues 1901-05-13..1901-05-25 numbers=1..6 count=6 holidays=7"]
}
