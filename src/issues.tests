import ./samples { collection }

test "editions of one day are separate issues" {
  expect collection(["1901-03-04 100", "1901-03-04 100 extra 1,2"]).list(:issues)
    == ["issue 1901-03-04 100 extra pages=2", "issue 1901-03-04 100 main pages=4"]
}

test "a page with the wrong number still belongs to its issue" {
  (right, wrong) = each(("1,2,4", "3"), ("2,3,4", "1"), ("1,2", "3,4"))
  number = each(99, 190)
  expect collection(["1901-03-04 100 main {right}", "1901-03-04 {number} main {wrong}"])
      .list(:issues)
    == ["issue 1901-03-04 100 main pages=4"]
}

test "a rescan whose number was misread adds neither a page nor an issue" {
  expect collection(["1901-03-04 100", "1901-03-04 190 main {each(1..5)}"]).list(:issues)
    == ["issue 1901-03-04 100 main pages=4"]
}

test "two issues that bear the same date don't fill each other's holes" {
  expect collection(["1901-03-04 100 main 1,2,4", "1901-03-04 101 main 1,2,3"]).list(:issues)
    == ["issue 1901-03-04 100 main pages=3", "issue 1901-03-04 101 main pages=3"]
}

type Few = Int where 1 <= it <= 3
data Report { day: Few, number: Few, page: Few }

fn issues_from(reports: [Report]) -> List<Text> {
  collection(reports.map(it => "1901-03-0{it.day} {it.number} main {it.page}").map(it => it[..]))
    .list(:issues)
}

test "neither the order of reports nor rescans change the issues" (reports: List<Report>) {
  expect issues_from(reports.reversed() + reports) == issues_from(reports)
}
