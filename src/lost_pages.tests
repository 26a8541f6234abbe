import ./samples { Collection, Paper, collection, day, established }

test "holes before the last page are lost until someone scans them" {
  var paper = collection(["1901-03-04 100 main 2,5,6,8"])
  expect paper.list(:hunt) == ["pages 1901-03-04 100 main lost=1,3..4,7"]
  paper.add("1901-03-04 100 main 7,4,3,1")
  expect paper.list(:hunt) == []
}

test "an issue that's thinner than its peers has probably lost its end" {
  expect established(["1901-05-13 160 main 2"]).list(:hunt)
    == ["pages 1901-05-13 160 main lost=1 likely=3..4"]
  expect collection(["1901-03-04 100", "1901-03-05 101 main 1,2", "1901-03-06 102"]).list(:hunt)
    == ["pages 1901-03-05 101 main likely=3..4"]
}

test "an odd last page has a back, unless the paper usually ends there" {
  expect established(["1901-05-13 160 main 1,2,3,4,5"]).list(:hunt)
    == ["pages 1901-05-13 160 main likely=6"]
  expect collection(["1901-03-04 100 main 1", "1901-03-05 101 main 1", "1901-03-06 102 main 1"])
      .list(:hunt)
    == []
}

test "a thin extra isn't measured against the main edition" {
  expect established(["1901-05-08 156 extra 1,2"]).list(:hunt) == []
}

// A daily whose nth issue has `size(n)` pages.
fn daily_of(size: fn(Int) -> Int) -> Collection {
  var paper = Collection.new()
  for n in 0..140 {
    paper.add_pages(
      day("1901-03-04") + n,
      n,
      "main",
      List.filled_by(size(n), i => pages.Page(i + 1)),
    )
  }

  paper
}

test "thick Sundays, a paper that grows and one whose size varies lose no pages" {
  expect daily_of(n => if n % 7 == 6 { 16 } else { 4 }).list(:hunt) == []
  expect daily_of(n => if n < 70 { 4 } else { 8 }).list(:hunt) == []
  expect daily_of(n => 4 + 2 * (n % 3)).list(:hunt) == []
}
