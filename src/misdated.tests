import ./samples { Collection, twenty_weeks }

// Twenty weeks of one edition, in which these issues stand in for the lost numbers. 04-02 is 125,
// 05-01 is 150, 05-13 is 160 and 06-13 is 187.
fn paper_with(lost: [Int], issues: [Str]) -> Collection {
  var paper = twenty_weeks(["main"], lost)
  for issue in issues { paper.add(issue) }
  paper
}

const true_era = "era 1901-03-04..1901-07-20 Mon,Tue,Wed,Thu,Fri,Sat"

test "a page with the wrong year makes no jump, and stretches no era" {
  paper = paper_with([150], ["1901-05-01 150 main 1,3,4", "1991-05-01 150 main 2"])
  expect paper.list(:hunt) == ["pages 1901-05-01 150 main lost=2"]
  expect paper.list(:mistakes) == ["misdated 1991-05-01 150 main page=2 probably=1901-05-01"]
  expect paper.list(:eras) == [true_era]
  expect paper.list(:issues).last() == "issue 1991-05-01 150 main pages=1"
}

test "two pages with the wrong year get no issues hunted between them" {
  paper = paper_with(
    [125, 187],
    [
      "1901-04-02 125 main 2,3,4",
      "1801-04-02 125 main 1",
      "1901-06-13 187 main 1,2,4",
      "1801-06-13 187 main 3",
    ],
  )
  expect paper.list(:hunt)
    == ["pages 1901-04-02 125 main lost=1", "pages 1901-06-13 187 main lost=3"]
  expect paper.list(:mistakes) == [
    "misdated 1801-04-02 125 main page=1 probably=1901-04-02",
    "misdated 1801-06-13 187 main page=3 probably=1901-06-13",
  ]
  expect paper.list(:eras) == [true_era]
}

test "a misdated page doesn't hide the lost issue on whose day it lands" {
  paper = paper_with([160, 187], ["1901-06-13 187 main 1,2,4", "1901-05-13 187 main 3"])
  expect paper.list(:hunt)
    == ["issues 1901-05-13 numbers=160 count=1", "pages 1901-06-13 187 main lost=3"]
  expect paper.list(:mistakes) == ["misdated 1901-05-13 187 main page=3 probably=1901-06-13"]
}

test "a lone page that fits its date stays there, though a misprint bears its number" {
  paper = paper_with([160, 187], ["1901-05-13 160 main 3", "1901-06-13 160"])
  expect paper.list(:hunt) == ["pages 1901-05-13 160 main lost=1..2 likely=4"]
  expect paper.list(:mistakes) == ["misprint 1901-06-13 160 main probably=187"]
}
