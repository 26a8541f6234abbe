// Reads the lines of the lists back, for the tests that compare them with what really happened.
import ./days { Day }
import ./samples { Collection, day, number_in }

// Returns what follows `name=` in a line of a list.
pub fn field(line: Str, name: Str) -> Text? {
  line.words().filter_map(word => word.strip_prefix("{name}=")).first().map(it => copy it)
}

// A line of ISSUES.
pub data Listed { day: Day, number: Int, edition: Text, is_lone: Bool }

pub fn listed_issues(collection: Collection) -> List<Listed> {
  collection.list(:issues).map(line => {
    ["issue", on, number, edition, pages] = line.words().list() else panic("not an issue: {line}")
    Listed { day: day(on), number: number_in(number), edition, is_lone: pages == "pages=1" }
  })
}

// Whether a day is due by ERAS. Between two eras, it is if either has its weekday.
pub fn is_due(on: Day, era_lines: [Text]) -> Bool {
  listed = era_lines.map(line => {
    words = line.words().list()
    (first, last) = words[1].cut_text("..")
    (day(first), day(last else first), words[2])
  })

  weekday = ["Mon", "Tue", "Wed", "Thu", "Fri", "Sat", "Sun"][days.weekday(on)]
  (listed.last_where(it => it.0 <= on) is some(it) and it.2.contains(weekday))
    or (listed.first_where(it => on <= it.1) is some(it) and it.2.contains(weekday))
}

// Returns the dates of the lines of HUNT that are for whole issues.
pub fn hunted_days(collection: Collection) -> Set<Int> {
  var hunted = Set<Int>()
  for line in collection.list(:hunt) {
    ["issues" | "unsure" | "edition", dates, ..] = line.words().list() else continue
    for span in dates.split(',') {
      (first, last) = span.cut_text("..")
      for it in day(first)..=day(last else first) { hunted.add(it) }
    }
  }

  hunted
}

// Returns the lines of HUNT that come from the numbering.
pub fn gap_lines(collection: Collection) -> List<Text> {
  collection.list(:hunt).filter(line => {
    line.cut(' ').0 is "issues" | "extras" | "unsure" or is_numbered_edition(line)
  })
}

fn is_numbered_edition(line: Str) -> Bool { field(line, "number") is not none }

// Returns how many issues the numbering shows to be lost.
pub fn count_lost(collection: Collection) -> Int {
  gap_lines(collection).sum(line => {
    if is_numbered_edition(line) { return 1 }
    field(line, "count").map(number_in) else 0
  })
}

// Returns the numbers that HUNT names.
pub fn hunted_numbers(collection: Collection) -> List<Int> { numbers_in(gap_lines(collection)) }

pub fn numbers_in(lines: [Text]) -> List<Int> {
  lines.flat_map(line => {
    name = if is_numbered_edition(line) { "number" } else { "numbers" }
    numbers = field(line, name) else panic("the line has no numbers: {line}")
    numbers.split(',').list().flat_map(run => {
      (first, last) = run.cut_text("..")
      (from, to) = (number_in(first), number_in(last else first))
      List.filled_by(to - from + 1, at => from + at)
    })
  })
}

// Returns how many days a line of HUNT sends an archivist to, in a paper with one number a day.
pub fn days_in(line: Str) -> Int {
  [("days", 1), ("count", 1), ("holidays", 1), ("extras", -1)].sum(
    ((name, sign)) => sign * (field(line, name).map(number_in) else 0)
  )
}
