import ./papers { Paper, mon_to_sat, twenty_weeks, twice_daily, two_volumes }
import ./report { Topic }
import ./samples { collection, day }

test "a declared restart is no mistake, and its zero is no issue" {
  paper = two_volumes().scanned()
  for topic in [Topic.hunt, :mistakes, :holidays, :extras] { expect paper.list(topic) == [] }
  expect paper.list(:eras) == ["era 1901-03-04..1901-07-20 Mon,Tue,Wed,Thu,Fri,Sat"]
  expect paper.list(:issues).size == 120
}

test "a volume that's declared by mistake is a jump from 0, until it's withdrawn" {
  var paper = twenty_weeks().scanned()
  paper.add_volume(day("1901-05-13"))
  expect paper.list(:mistakes) == ["jump 1901-05-12..1901-05-13 from=0 to=160"]
  expect paper.list(:hunt) == []

  paper.remove_volume(day("1901-05-13"))
  expect paper.list(:mistakes) == []
}

test "a volume's first issues are hunted by number" {
  expect two_volumes().without(["05-13..05-14"]).scanned().list(:hunt)
    == ["issues 1901-05-13..1901-05-14 numbers=1..2 count=2"]
  expect two_volumes(twice_daily).without(["05-13 morning"]).scanned().list(:hunt)
    == ["edition 1901-05-13 morning number=1"]
}

test "a volume may begin with a holiday and a misprint, whose number is lost only in another" {
  paper = two_volumes(holidays: [day("1901-05-13")])
    .without(["04-01", "05-14"])
    .scanned(["1901-05-14 25"])
  expect paper.list(:hunt) == ["issues 1901-04-01 numbers=25 count=1"]
  expect paper.list(:mistakes) == ["misprint 1901-05-14 25 main probably=1"]
  expect paper.list(:holidays) == ["holiday 1901-05-13 days=1"]
}

test "a misprint points to its own volume's lost issue, though another has lost that number too" {
  paper = two_volumes().without(["04-01", "05-14", "06-10"]).scanned(["1901-05-14 25"])
  expect paper.list(:mistakes) == ["misprint 1901-05-14 25 main probably=2 lost-on=1901-06-10"]
}

test "an issue repeats its own volume's zero, but not the last number of the volume before" {
  (number, line) = each((0, "repeat 1901-05-13 0 main"), (60, "stray 1901-05-13 60 main"))
  paper = two_volumes(holidays: [day("1901-05-13")]).scanned(["1901-05-13 {number}"])
  expect paper.list(:mistakes) == [line]
}

test "a misfit on the zero's day takes none of the new volume's numbers" {
  var paper = collection([
    "1901-03-04 7", "1901-03-05 0 extra", "1901-03-05 8", "1901-03-06 2", "1901-03-07 3",
  ])
  paper.add_volume(day("1901-03-06"))
  expect paper.list(:hunt) == ["extras after=1901-03-05 numbers=1 count=1"]
  expect paper.list(:mistakes) == ["stray 1901-03-05 0 extra"]
}

test "a volume changes nothing if it begins by the first scanned date, or after the last" {
  plain = twenty_weeks().without_numbers([160]).scanned()
  var declared = twenty_weeks().without_numbers([160]).scanned()
  declared.add_volume(day(each("0000-01-01", "1901-03-04", "1901-07-21", "9999-12-31")))
  for topic in Topic.all { expect declared.list(topic) == plain.list(topic) }
}

test "a volume's first issues are hunted on the weekdays of the era before too" {
  var paper = Paper()
  paper.publish(mon_to_sat, 10)
  paper.restart()
  paper.publish(mon_to_sat, 1)
  paper.publish("7", 20)

  // The six issues from 05-13 are lost, and the first Sunday's is of 05-26.
  paper.issues.retain(it => it.number > 6)
  expect paper.scanned().list_on(:hunt, day("1901-05-13"))
    == ["issues 1901-05-13..1901-05-25 numbers=1..6 count=6 holidays=7"]
}
