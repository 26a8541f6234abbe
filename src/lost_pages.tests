import random
import ./days
import ./papers { established, twenty_weeks }
import ./random_papers { any_habits, made_up, restart }
import ./report { Topic }
import ./samples { Collection, collection, day }

test "holes before the last page are lost until someone scans them" {
  var paper = collection(["1901-03-04 100 main 2,5,6,8"])
  expect paper.list(:hunt) == ["pages 1901-03-04 100 main lost=1,3..4,7"]
  paper.add("1901-03-04 100 main 7,4,3,1")
  expect paper.list(:hunt) == []
}

test "an issue that's thinner than its peers has probably lost its end" {
  expect established(["1901-05-13 160 main 2"]).list(:hunt)
    == ["pages 1901-05-13 160 main lost=1 likely=3..4"]
  expect collection(["1901-03-04 100", "1901-03-05 101 main 1,2", "1901-03-06 102"]).list(:hunt)
    == ["pages 1901-03-05 101 main likely=3..4"]
}

test "an odd last page has a back, unless the paper usually ends there" {
  expect established(["1901-05-13 160 main 1,2,3,4,5"]).list(:hunt)
    == ["pages 1901-05-13 160 main likely=6"]
  expect collection(["1901-03-04 100 main 1", "1901-03-05 101 main 1", "1901-03-06 102 main 1"])
      .list(:hunt)
    == []
}

test "a thin extra isn't measured against the main edition" {
  expect established(["1901-05-08 156 extra 1,2"]).list(:hunt) == []
}

// A daily whose nth issue has `size(n)` pages.
fn daily_of(size: fn(Int) -> Int) -> Collection {
  var paper = Collection.new()
  for n in 0..140 {
    paper.add_pages(
      day("1901-03-04") + n,
      n,
      "main",
      List.filled_by(size(n), i => pages.Page(i + 1)),
    )
  }

  paper
}

test "thick Sundays, a paper that grows and one whose size varies lose no pages" {
  expect daily_of(n => if n % 7 == 6 { 16 } else { 4 }).list(:hunt) == []
  expect daily_of(n => if n < 70 { 4 } else { 8 }).list(:hunt) == []
  expect daily_of(n => 4 + 2 * (n % 3)).list(:hunt) == []
}

// Twenty weeks that are all scanned, except that 04-01 has only these pages.
fn with_april_first(scanned: Str) -> Collection {
  twenty_weeks().without(["04-01"]).scanned(["1901-04-01 124 main {scanned}"])
}

test "a length settles that a thin issue is whole, until it's withdrawn" {
  var paper = with_april_first("1,2")
  paper.set_length(day("1901-04-01"), "main", 2)
  expect paper.list(:hunt) == []
  paper.remove_length(day("1901-04-01"), "main")
  expect paper.list(:hunt) == ["pages 1901-04-01 124 main likely=3..4"]
}

test "pages up to the length are lost until someone scans them" {
  var paper = with_april_first("1,3,4")
  paper.set_length(day("1901-04-01"), "main", 6)
  expect paper.list(:hunt) == ["pages 1901-04-01 124 main lost=2,5..6"]
  expect paper.list_on(:issues, day("1901-04-01")) == ["issue 1901-04-01 124 main pages=3"]
  paper.add("1901-04-01 124 main 2,5,6")
  expect paper.list(:hunt) == []
}

test "an odd length has no back, and a later length replaces it" {
  var paper = with_april_first("1,2,3")
  paper.set_length(day("1901-04-01"), "main", 3)
  expect paper.list(:hunt) == []
  paper.set_length(day("1901-04-01"), "main", 4)
  expect paper.list(:hunt) == ["pages 1901-04-01 124 main lost=4"]
}

test "a lost issue's length does nothing until a page is scanned" {
  var paper = twenty_weeks().without_numbers([160]).scanned()
  paper.set_length(day("1901-05-13"), "main", 8)
  expect paper.list(:hunt) == ["issues 1901-05-13 numbers=160 count=1"]
  paper.add("1901-05-13 160 main 3")
  expect paper.list(:hunt) == ["pages 1901-05-13 160 main lost=1..2,4..8"]
}

test "a length does nothing for a misdated page" {
  var paper = with_april_first("1,3,4")
  paper.add("1991-04-01 124 main 2")
  paper.set_length(day("1991-04-01"), "main", 4)
  expect paper.list(:hunt) == ["pages 1901-04-01 124 main lost=2"]
}

test "a length is for its own edition, in whatever series" {
  var paper = twenty_weeks().scanned()
  for number in 1..=20 {
    paper.add_pages(day("1901-03-03") + 7 * number, number, "sunday", [1, 2, 3, 4])
  }

  paper.move_edition("sunday", "sun")
  paper.set_length(day("1901-05-12"), "sunday", 6)
  paper.set_length(day("1901-05-13"), "sunday", 6)
  expect paper.list(:hunt) == ["pages 1901-05-12 10 sunday lost=5..6 series=sun"]
}

test "a length applies to each issue of its date and edition" {
  var paper = collection(["1901-03-04 100", "1901-03-04 101 main 1,2"])
  paper.set_length(day("1901-03-04"), "main", 9_999)
  expect paper.list(:hunt)
    == ["pages 1901-03-04 100 main lost=5..9999", "pages 1901-03-04 101 main lost=3..9999"]
}

test "a length that's too short hides no hole before a scanned page" {
  var paper = with_april_first("1,4,7")
  paper.set_length(day("1901-04-01"), "main", each(1, 2, 4, 7))
  expect paper.list(:hunt) == ["pages 1901-04-01 124 main lost=2..3,5..6"]
  paper.add("1901-04-01 124 main 2,3,5,6")
  expect paper.list(:hunt) == []
}

// Works out an issue's line a page at a time. A scanned page shows that all before it were printed.
fn model_line(issue: Str, scanned: [Page], length: Page, label: Str) -> Text? {
  var lost = List<List<Int>>()
  for page in 1..=max(length, scanned.max() else length) {
    if scanned.has(page) { continue }
    if lost.last()?.last() == page - 1 { lost[lost.size - 1].push(page) } else { lost.push([page]) }
  }

  ranges = lost.map(it => if it.size == 1 { "{it[0]}" } else { "{it[0]}..{it[it.size - 1]}" })
  if lost.is_empty() { none } else { "pages {issue} lost={ranges.join(",")}{label}" }
}

test "lengths give their issues just the pages that they lack, and change no other line" {
  var rng = random.new(each(0..150)), paper = Collection()
  var run = made_up(any_habits(edit rng), edit rng)
  for start in restart(edit run, edit rng) { paper.add_volume(start) }
  is_apart = rng.below(2) == 0
  if is_apart { paper.move_edition("second", "late") }

  // Some issues are lost, and some have a page that's dated a lifetime later.
  var sent = List<(papers.Printed, List<Page>)>()
  for it in run {
    size = [0, 1, 6, 4, 4, 4, 4, 4][rng.below(8)]
    sent.push((it, List.filled_by(size, i => Page(i + 1)).filter(_ => rng.below(8) != 0)))
    if rng.below(15) == 0 {
      sent.push((papers.Printed { ..it, day: it.day + 30_000 }, [2]))
    }
  }

  for (it, scanned) in sent { paper.add_pages(it.day, it.number, it.edition, scanned) }

  mistakes = paper.list(:mistakes)
  var measured = copy paper, untouched = paper.list(:hunt), expected = List<Text>()
  for (it, scanned) in sent.filter(_ => rng.below(2) == 0) {
    (issue, length) = ("{days.date(it.day)} {it.number} {it.edition}", Page(1 + rng.below(8)))
    measured.set_length(it.day, it.edition, length)
    if scanned.is_empty() or mistakes.any(line => line.starts_with("misdated {issue} ")) {
      continue
    }

    untouched.retain(line => not line.starts_with("pages {issue} "))
    label = if is_apart and it.edition == "second" { " series=late" } else { "" }
    if model_line(issue, scanned, length, label) is some(line) { expected.push(line) }
  }

  hunt = measured.list(:hunt)
  expect hunt.filter(line => expected.has(line)).sorted() == expected.sorted()
  expect hunt.filter(line => not expected.has(line)) == untouched
  for topic in Topic.all.filter(it => it is not :hunt) {
    expect measured.list(topic) == paper.list(topic)
  }
}

test "the last page that can be reported has no back" {
  expect collection(["1901-03-04 100 main 9999"]).list(:hunt)
    == ["pages 1901-03-04 100 main lost=1..9998"]
}
