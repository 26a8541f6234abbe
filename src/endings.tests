import ./papers { Paper, mon_to_sat, twice_daily, two_volumes }
import ./samples { day }

test "the days before a new volume are unsure, and those after it are counted" {
  paper = two_volumes().without(["05-10..05-14"]).scanned()
  expect paper.list(:hunt) == [
    "unsure 1901-05-10..1901-05-11 days=2 from=59",
    "issues 1901-05-13..1901-05-14 numbers=1..2 count=2",
  ]
  expect paper.list(:eras) == ["era 1901-03-04..1901-07-20 Mon,Tue,Wed,Thu,Fri,Sat"]
  expect paper.list(:mistakes) == []
  expect paper.list(:holidays) == []
}

test "numbers that run on into another volume make no holiday, and a volume may be unscanned" {
  var paper = two_volumes().without(["04-08..06-15"]).scanned()
  counted = "issues 1901-05-13..1901-06-15 numbers=1..30 count=30"
  expect paper.list(:hunt) == ["unsure 1901-04-08..1901-05-11 days=30 from=31", counted]
  expect paper.list(:holidays) == []

  paper.add_volume(day("1901-04-22"))
  expect paper.list(:hunt) == [
    "unsure 1901-04-08..1901-04-20 days=12 from=31",
    "unsure 1901-04-22..1901-05-11 days=18 from=1",
    counted,
  ]

  for start in ["1901-04-22", "1901-05-13"] { paper.remove_volume(day(start)) }
  expect paper.list(:hunt) == []
  expect paper.list(:holidays) == ["holiday 1901-04-08..1901-06-15 days=60"]
}

test "a volume with no due day has no line" {
  var paper = two_volumes().scanned()
  paper.add_volume(day("1901-05-12"))
  expect paper.list(:hunt) == []
}

test "a volume's end isn't hunted until the series is scanned later" {
  expect two_volumes().without(["05-10..07-20"]).scanned().list(:hunt) == []
  expect two_volumes().without(["03-04..05-14"]).scanned().list(:hunt) == []
}

test "a misprint on a volume's last scanned day is believed" {
  paper = two_volumes().without(["05-10..05-11"]).scanned(["1901-05-10 590"])
  expect paper.list(:mistakes) == ["jump 1901-05-09..1901-05-10 from=58 to=590"]
  expect paper.list(:hunt) == ["unsure 1901-05-11 days=1 from=591"]
}

test "a volume's last days are hunted on the weekdays of both eras around them" {
  var paper = Paper()
  paper.publish(mon_to_sat, 20)
  paper.restart()
  paper.publish("7", 20)
  paper.issues.retain(it => it.number < 215)
  expect paper.scanned().list(:hunt) == ["unsure 1901-07-16..1901-07-21 days=6 from=215"]
}

test "an edition that would end its volume is hunted without a number" {
  paper = two_volumes(twice_daily).without(["05-11 evening", "05-13 morning"]).scanned()
  expect paper.list(:hunt) == ["edition 1901-05-11 evening", "edition 1901-05-13 morning number=1"]
  expect paper.list(:mistakes) == []
}

test "an edition of a volume's last scanned date is hunted by number if a later one shows it" {
  expect two_volumes(twice_daily).without(["05-11 morning"]).scanned().list(:hunt)
    == ["edition 1901-05-11 morning number=119"]
}

test "a volume's last scanned date may lack an edition, and have unsure days after it" {
  expect two_volumes(twice_daily).without(["05-10 evening", "05-11"]).scanned().list(:hunt)
    == ["edition 1901-05-10 evening", "unsure 1901-05-11 days=1 from=118"]
}

test "an edition isn't hunted after the last volume's last number" {
  expect two_volumes(twice_daily).without(["07-20 evening"]).scanned().list(:hunt) == []
}

test "an edition that would end its volume is hunted once, though an extra may bear its number" {
  paper = two_volumes(twice_daily).without(["05-11 evening"]).scanned(["1901-05-11 5 extra"])
  expect paper.list(:hunt) == ["edition 1901-05-11 evening"]
}

test "an edition that ended a week earlier isn't hunted at the end of its volume" {
  var paper = Paper()
  paper.publish("112233445566", 9)
  paper.publish(mon_to_sat, 1)
  paper.restart()
  paper.publish(mon_to_sat, 10)
  expect paper.scanned().list(:hunt) == []
}
