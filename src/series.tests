import random
import ./days
import ./papers { Printed, scanned, twenty_weeks }
import ./random_papers { any_habits, made_up }
import ./report { Topic }
import ./samples { Collection, collection, day }

test "a Sunday edition with its own series has its own lost issues and era" {
  var paper = twenty_weeks().without_numbers([160]).scanned()
  for number in 1..=20 {
    on = day("1901-03-03") + 7 * number
    if number != 10 { paper.add_pages(on, number, "sunday", [1, 2, 3, 4]) }
  }

  paper.move_edition("sunday", "sun")
  monday = "issues 1901-05-13 numbers=160 count=1"
  expect paper.list(:hunt) == ["issues 1901-05-12 numbers=10 count=1 series=sun", monday]
  expect paper.list(:eras) == [
    "era 1901-03-04..1901-07-20 Mon,Tue,Wed,Thu,Fri,Sat",
    "era 1901-03-10..1901-07-21 Sun series=sun",
  ]
  expect paper.list_on(:issues, day("1901-03-10"))
    == ["issue 1901-03-10 1 sunday pages=4 series=sun"]
  expect paper.list(:mistakes) == []
  expect paper.list(:extras) == []

  paper.move_edition("sunday", "main")
  expect paper.list(:hunt) == [monday]

  // The last Sunday ends the collection, and so is believed.
  strays = List.filled_by(19, at => at + 1).filter(number => number != 10).map(number => {
    "stray {days.date(day("1901-03-03") + 7 * number)} {number} sunday"
  })

  expect paper.list(:mistakes) == strays + ["jump 1901-07-20..1901-07-21 from=219 to=20"]
}

test "lines of one date go to the main series first, and then by name" {
  var paper = collection(["1901-03-04 1 a", "1901-03-04 2 b", "1901-03-04 3 c", "1901-03-03 0 a"])
  paper.move_edition("a", "weekly")
  paper.move_edition("b", "daily")
  expect paper.list(:issues) == [
    "issue 1901-03-03 0 a pages=4 series=weekly",
    "issue 1901-03-04 3 c pages=4",
    "issue 1901-03-04 2 b pages=4 series=daily",
    "issue 1901-03-04 1 a pages=4 series=weekly",
  ]
}

// A paper with losses and misprints, whose editions' names all begin with the prefix.
fn flawed(prefix: Str, edit rng: random.Rng) -> List<Printed> {
  made_up(any_habits(edit rng), edit rng).filter(_ => rng.below(6) != 0).map(it => {
    number = it.number + if rng.below(15) == 0 { rng.below(40) - 20 } else { 0 }
    Printed { day: it.day, number, edition: "{prefix}-{it.edition}" }
  })
}

fn first_date(line: Str) -> Text {
  dates = line.words().get(1) else panic("the line has no date: {line}")
  dates.trim_prefix("after=").first_bytes(10)
}

test "a list has just the lines that each series gives alone, merged by first date" {
  var rng = random.new(each(0..80)), whole = Collection(), parts = List<(Text, Collection)>()
  for name in ["main", "early", "weekly"] {
    run = flawed(name, edit rng)
    for it in run {
      whole.add_pages(it.day, it.number, it.edition, [1, 2])
      whole.move_edition(it.edition, name)
    }

    starts: List<days.Day> = List.filled_by(rng.below(3), _ => day("1901-03-04") + rng.below(60))
    for start in starts { whole.add_volume(start, name) }
    parts.push((if name == "main" { "" } else { " series={name}" }, scanned(run, starts)))
  }

  for topic in Topic.all {
    lines = parts.flat_map(((label, alone)) => alone.list(topic).map(line => line + label))
    expect whole.list(topic) == lines.sorted_by(line => first_date(line))
  }
}
