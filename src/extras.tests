import ./papers { established }
import ./samples { collection }

test "an extra is found whether or not it has a number or a day of its own" {
  (extra, next) = each(
    ("1901-05-11 159 extra", 160),
    ("1901-05-11 160 extra", 161),
    ("1901-05-12 159 extra", 160),
    ("1901-05-12 160 main", 161),
  )
  paper = established([extra, "1901-05-13 {next}"])
  expect paper.list(:extras) == ["extra {extra}"]
  expect paper.list(:hunt) == []
  expect paper.list(:holidays) == []
}

test "on a day with no peers, the thickest edition is the ordinary one" {
  expect collection(["1901-03-04 100", "1901-03-04 100 extra 1,2"]).list(:extras)
    == ["extra 1901-03-04 100 extra"]
}
