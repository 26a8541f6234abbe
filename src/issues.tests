import random
import ./samples { Collection, collection, day }

test "editions of one day are separate issues" {
  expect collection(["1901-03-04 100", "1901-03-04 100 extra 1,2"]).list(:issues)
    == ["issue 1901-03-04 100 extra pages=2", "issue 1901-03-04 100 main pages=4"]
}

test "editions are in order, even where one's name begins another's" {
  names = ["-", "0", "a", "a-", "a0", "aa", "b"]
  paper = collection(names.reversed().map(name => "1901-03-04 100 {name}").map(it => it[..]))
  expect paper.list(:issues) == names.map(name => "issue 1901-03-04 100 {name} pages=4")
}

test "a page with the wrong number still belongs to its issue" {
  (right, wrong) = each(("1,2,4", "3"), ("2,3,4", "1"), ("1,2", "3,4"))
  number = each(99, 190)
  expect collection(["1901-03-04 100 main {right}", "1901-03-04 {number} main {wrong}"])
      .list(:issues)
    == ["issue 1901-03-04 100 main pages=4"]
}

test "a rescan whose number was misread adds neither a page nor an issue" {
  expect collection(["1901-03-04 100", "1901-03-04 190 main {each(1..5)}"]).list(:issues)
    == ["issue 1901-03-04 100 main pages=4"]
}

test "two issues that bear the same date don't fill each other's holes" {
  expect collection(["1901-03-04 100 main 1,2,4", "1901-03-04 101 main 1,2,3"]).list(:issues)
    == ["issue 1901-03-04 100 main pages=3", "issue 1901-03-04 101 main pages=3"]
}

test "a misread rescan of one issue's page doesn't fill a hole in another of that date" {
  paper =
    collection(["1901-03-04 100 main 1,2,4", "1901-03-04 101 main 1,2,3", "1901-03-04 191 main 3"])
  expect paper.list(:issues)
    == ["issue 1901-03-04 100 main pages=3", "issue 1901-03-04 101 main pages=3"]
  expect paper.list(:hunt).has("pages 1901-03-04 100 main lost=3")
}

test "misread rescans that outnumber an issue's pages don't join it to another" {
  paper = collection([
    "1901-03-04 100 main 1,2,4",
    "1901-03-04 101 main 1,3,5",
    "1901-03-04 191 main 2,3,4,5",
  ])
  expect paper.list(:issues)
    == ["issue 1901-03-04 100 main pages=3", "issue 1901-03-04 101 main pages=3"]
}

test "a page that's new to both issues of a date counts for the thicker" {
  paper =
    collection(["1901-03-04 100 main 1,2", "1901-03-04 101 main 1,2,4", "1901-03-04 191 main 3"])
  expect paper.list(:issues)
    == ["issue 1901-03-04 100 main pages=2", "issue 1901-03-04 101 main pages=4"]
}

type Few = Int where 1 <= it <= 3
data Report { day: Few, number: Few, page: Few }

fn issues_from(reports: [Report]) -> List<Text> {
  collection(reports.map(it => "1901-03-0{it.day} {it.number} main {it.page}").map(it => it[..]))
    .list(:issues)
}

test "neither the order of reports nor rescans change the issues" (reports: List<Report>) {
  expect issues_from(reports.reversed() + reports) == issues_from(reports)
}

data Reading { number: Number, page: pages.Page }

// Returns the count that ISSUES prints for each number.
fn page_counts(paper: Collection) -> Map<Int, Int> {
  Map.of(paper.list(:issues), line => {
    ["issue", _, number, _, count] = line.words().list() else panic("not an issue: {line}")
    (samples.number_in(number), samples.number_in(count.trim_prefix("pages=")))
  })
}

test "however rescans are misread, ISSUES prints no higher count" {
  var rng = random.new(each(0..60)), paper = Collection()
  readings = List.filled_by(20, _ => Reading { number: rng.below(4), page: 1 + rng.below(5) })
  for at, it in readings {
    before = page_counts(paper)
    paper.add_pages(day("1901-03-04"), it.number, "main", [it.page])

    // Under the number of one of several issues, a page that only another has is a new one.
    is_repeat = readings[..at].has(it)
    is_misread = readings[..at].any(earlier => earlier.page == it.page)
      and (before.size == 1 or not before.has(it.number))
    if not (is_repeat or is_misread) { continue }

    // A date's only issue may change its number, or split, and no part of it may grow.
    for number, count in page_counts(paper) {
      limit = if before.size == 1 { before.values()[0] } else { before.get(number) else continue }
      expect count <= limit
    }
  }
}
