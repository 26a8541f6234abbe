import ./samples { Collection, Paper, day, two_volumes }

test "the days before a new volume are unsure, and those after it are counted" {
  paper = two_volumes(["main"], ["05-10..05-14"])
  expect paper.list(:hunt) == [
    "unsure 1901-05-10..1901-05-11 days=2 from=59",
    "issues 1901-05-13..1901-05-14 numbers=1..2 count=2",
  ]
  expect paper.list(:eras) == ["era 1901-03-04..1901-07-20 Mon,Tue,Wed,Thu,Fri,Sat"]
  expect paper.list(:mistakes) == []
  expect paper.list(:holidays) == []
}

test "numbers that run on into another volume make no holiday, and a volume may be unscanned" {
  var paper = two_volumes(["main"], ["04-08..06-15"])
  counted = "issues 1901-05-13..1901-06-15 numbers=1..30 count=30"
  expect paper.list(:hunt) == ["unsure 1901-04-08..1901-05-11 days=30 from=31", counted]
  expect paper.list(:holidays) == []

  paper.add_volume(day("1901-04-22"))
  expect paper.list(:hunt) == [
    "unsure 1901-04-08..1901-04-20 days=12 from=31",
    "unsure 1901-04-22..1901-05-11 days=18 from=1",
    counted,
  ]

  for start in ["1901-04-22", "1901-05-13"] { paper.remove_volume(day(start)) }
  expect paper.list(:hunt) == []
  expect paper.list(:holidays) == ["holiday 1901-04-08..1901-06-15 days=60"]
}

test "a volume with no due day has no line" {
  var paper = two_volumes(["main"], [])
  paper.add_volume(day("1901-05-12"))
  expect paper.list(:hunt) == []
}

test "a volume's end isn't hunted until the series is scanned later" {
  expect two_volumes(["main"], ["05-10..07-20"]).list(:hunt) == []
  expect two_volumes(["main"], ["03-04..05-14"]).list(:hunt) == []
}

test "a misprint on a volume's last scanned day is believed" {
  var paper = two_volumes(["main"], ["05-10..05-11"])
  paper.add("1901-05-10 590")
  expect paper.list(:mistakes) == ["jump 1901-05-09..1901-05-10 from=58 to=590"]
  expect paper.list(:hunt) == ["unsure 1901-05-11 days=1 from=591"]
}

test "a volume's last days are hunted on the weekdays of both eras around them" {
  var paper = Paper()
  paper.publish(samples.mon_to_sat, 20)
  paper.restart()
  paper.publish("7", 20)
  paper.marks.retain(mark => mark.number < 215)

  var scanned = paper.scanned()
  scanned.add_volume(day("1901-07-22"))
  expect scanned.list(:hunt) == ["unsure 1901-07-16..1901-07-21 days=6 from=215"]
}

fn twice_daily(lost: [Str]) -> Collection { two_volumes(["morning", "evening"], lost) }

test "an edition that would end its volume is hunted without a number" {
  paper = twice_daily(["05-11 evening", "05-13 morning"])
  expect paper.list(:hunt) == ["edition 1901-05-11 evening", "edition 1901-05-13 morning number=1"]
  expect paper.list(:mistakes) == []
}

test "an edition of a volume's last scanned date is hunted by number if a later one shows it" {
  expect twice_daily(["05-11 morning"]).list(:hunt) == ["edition 1901-05-11 morning number=119"]
}

test "a volume's last scanned date may lack an edition, and have unsure days after it" {
  expect twice_daily(["05-10 evening", "05-11"]).list(:hunt)
    == ["edition 1901-05-10 evening", "unsure 1901-05-11 days=1 from=118"]
}

test "an edition isn't hunted after the last volume's last number" {
  expect twice_daily(["07-20 evening"]).list(:hunt) == []
}

test "an edition that would end its volume is hunted once, though an extra may bear its number" {
  var paper = twice_daily(["05-11 evening"])
  paper.add("1901-05-11 5 extra")
  expect paper.list(:hunt) == ["edition 1901-05-11 evening"]
}

test "an edition that ended a week earlier isn't hunted at the end of its volume" {
  var paper = Paper()
  paper.publish("112233445566", 9)
  paper.publish(samples.mon_to_sat, 1)
  paper.restart()
  paper.publish(samples.mon_to_sat, 10)

  var scanned = paper.scanned()
  scanned.add_volume(day("1901-05-13"))
  expect scanned.list(:hunt) == []
}
