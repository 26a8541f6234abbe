import ./samples { Paper, day, two_volumes }

test "the days before a new volume are unsure, and those after it are counted" {
  paper = two_volumes(["main"], ["05-10..05-14"])
  expect paper.list(:hunt) == [
    "unsure 1901-05-10..1901-05-11 days=2 from=59",
    "issues 1901-05-13..1901-05-14 numbers=1..2 count=2",
  ]
  expect paper.list(:eras) == ["era 1901-03-04..1901-07-20 Mon,Tue,Wed,Thu,Fri,Sat"]
  expect paper.list(:mistakes) == []
  expect paper.list(:holidays) == []
}

test "numbers that run on into another volume make no holiday, and a volume may be unscanned" {
  var paper = two_volumes(["main"], ["04-08..06-15"])
  counted = "issues 1901-05-13..1901-06-15 numbers=1..30 count=30"
  expect paper.list(:hunt) == ["unsure 1901-04-08..1901-05-11 days=30 from=31", counted]
  expect paper.list(:holidays) == []

  paper.add_volume(day("1901-04-22"))
  expect paper.list(:hunt) == [
    "unsure 1901-04-08..1901-04-20 days=12 from=31",
    "unsure 1901-04-22..1901-05-11 days=18 from=1",
    counted,
  ]

  for start in ["1901-04-22", "1901-05-13"] { paper.remove_volume(day(start)) }
  expect paper.list(:hunt) == []
  expect paper.list(:holidays) == ["holiday 1901-04-08..1901-06-15 days=60"]
}

test "a volume with no due day has no line" {
  var paper = two_volumes(["main"], [])
  paper.add_volume(day("1901-05-12"))
  expect paper.list(:hunt) == []
}

test "a volume's end isn't hunted until the series is scanned later" {
  expect two_volumes(["main"], ["05-10..07-20"]).list(:hunt) == []
  expect two_volumes(["main"], ["03-04..05-14"]).list(:hunt) == []
}

test "a misprint on a volume's last scanned day is believed" {
  var paper = two_volumes(["main"], ["05-10..05-11"])
  paper.add("1901-05-10 590")
  expect paper.list(:mistakes) == ["jump 1901-05-09..1901-05-10 from=58 to=590"]
  expect paper.list(:hunt) == ["unsure 1901-05-11 days=1 from=591"]
}

test "a volume's last days are hunted on the weekdays of both eras around them" {
  var paper = Paper()
  for weekdays in [samples.mon_to_sat, "7"] { paper.publish(weekdays, 20) }
  paper.marks.retain(mark => not 215 <= mark.number <= 219)
  for edit mark in paper.marks {
    if mark.number >= 220 { mark.number -= 219 }
  }

  var scanned = paper.scanned()
  scanned.add_volume(day("1901-07-22"))
  expect scanned.list(:hunt) == ["unsure 1901-07-16..1901-07-21 days=6 from=215"]
}
