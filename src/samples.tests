// Helpers that build a collection, and read its lists as an archivist would.
import time
import ./days { Day }
import ./pages { Page }
import ./report { Topic }
import ./scan { Edition, Number, Scan }
import ./schedule { Mark }
import ./series { SeriesName }
import ./state { State }

pub type Collection { state: State = State.new() }

pub fn Collection.new() -> Collection { Collection {} }

pub fn day(text: Str) -> Day { (time.Date.read(text) else panic("not a date")).day_number() }

// Each issue is written as "1901-03-04 100", which is four pages of the main edition, or in full
// as "1901-03-04 100 extra 1,2".
pub fn collection(issues: [Str]) -> Collection {
  var result = Collection {}
  for issue in issues { result.add(issue) }
  result
}

pub fn Collection.add(edit self, issue: Str) {
  words = issue.words().list()
  pages = (words.get(3) else "1,2,3,4").split(',').map(page => Page(number_in(page)))
  @add_pages(day(words[0]), number_in(words[1]), words.get(2) else "main", pages)
}

pub fn number_in(word: Str) -> Int { word.to_int() else panic("not a number") }

// Returns what follows `name=` in a line of a list.
pub fn field(line: Str, name: Str) -> Text? {
  line.words().filter_map(word => word.strip_prefix("{name}=")).first().map(it => copy it)
}

pub fn Collection.add_pages(edit self, on: Day, number: Number, edition: Edition, pages: [Page]) {
  for page in pages {
    expect @state.record(Scan { date: days.date(on), number, edition, page }) != :full
  }
}

pub fn Collection.move_edition(edit self, edition: Edition, name: SeriesName) {
  expect @state.declare(:series(edition, name)) != :full
}

pub fn Collection.add_volume(edit self, on: Day, name: SeriesName = "main") {
  expect @state.declare(:volume(name, days.date(on))) != :full
}

pub fn Collection.remove_volume(edit self, on: Day) {
  expect @state.declare(:no_volume("main", days.date(on))) == :changed
}

pub fn Collection.set_length(edit self, on: Day, edition: Edition, length: Page) {
  expect @state.declare(:length(days.date(on), edition, length)) == :changed
}

pub fn Collection.remove_length(edit self, on: Day, edition: Edition) {
  expect @state.declare(:no_length(days.date(on), edition)) == :changed
}

pub fn Collection.list(self, topic: Topic) -> List<Text> {
  report.list(@state.all_sheaves(), @state.numberings(), topic, days.all_time)
}

pub fn Collection.list_on(self, topic: Topic, on: Day) -> List<Text> {
  report.list(@state.all_sheaves(), @state.numberings(), topic, days.Span.of_day(on))
}

pub const mon_to_sat = "123456"
pub const daily = "1234567"

// A paper's true run, with a mark for each issue. It starts on Monday 1901-03-04, at number 100.
pub type Paper { pub marks: List<Mark> = [], today: Day = day("1901-03-04"), number: Number = 100 }

pub fn Paper.new() -> Paper { Paper {} }

// Prints an issue for each time that a weekday is in `weekdays`, where "1" is Monday.
pub fn Paper.publish(edit self, weekdays: Str, weeks: Int) {
  for _ in 0..7 * weeks {
    for _ in 0..weekdays.count("{days.date(@today).weekday()}") {
      @marks.push(Mark { day: @today, number: @number })
      @number += 1
    }

    @today += 1
  }
}

pub fn Paper.restart(edit self) { @number = 1 }

// Scans four pages of each issue. A day's later issues are editions of their own.
pub fn Paper.scanned(self) -> Collection {
  var result = Collection {}
  for issues in @marks.chunks_by(mark => mark.day) {
    for at, mark in issues {
      result.add_pages(mark.day, mark.number, ["main", "second", "third"][at], [1, 2, 3, 4])
    }
  }

  result
}

// Ten weeks of a Monday-to-Saturday paper, ending with number 159 on Saturday 1901-05-11, and then
// these issues.
pub fn established(issues: [Str]) -> Collection {
  var paper = Paper()
  paper.publish(mon_to_sat, 10)

  var result = paper.scanned()
  for issue in issues { result.add(issue) }
  result
}

// Twenty weeks of a Monday-to-Saturday paper, in which each edition has its own number and four
// pages. All is scanned but the lost numbers.
pub fn twenty_weeks(editions: [Str], lost: [Int], holidays: [Str] = []) -> Collection {
  var result = Collection {}, number = 100
  for on in day("1901-03-04")..=day("1901-07-20") {
    if days.weekday(on) == 6 or holidays.any(it => day(it) == on) { continue }
    for edition in editions {
      if not lost.has(number) { result.add_pages(on, number, edition, [1, 2, 3, 4]) }
      number += 1
    }
  }

  result
}

// The same weeks, numbered from 1, with a declared volume from Monday 05-13. Each of the lost is a
// month and day, or a range of them, and may have an edition, as in "05-11 evening".
pub fn two_volumes(editions: [Str], lost: [Str], holidays: [Str] = []) -> Collection {
  var result = Collection {}, number = 1
  for on in day("1901-03-04")..=day("1901-07-20") {
    if on == day("1901-05-13") {
      result.add_volume(on)
      number = 1
    }

    if days.weekday(on) == 6 or holidays.any(it => day("1901-{it}") == on) { continue }
    for edition in editions {
      if not lost.any(it => covers(it, on, edition)) {
        result.add_pages(on, number, edition, [1, 2, 3, 4])
      }

      number += 1
    }
  }

  result
}

fn covers(lost: Str, on: Day, edition: Str) -> Bool {
  (dates, only) = lost.cut(' ')
  (first, last) = dates.cut_text("..")
  day("1901-{first}") <= on <= day("1901-{last else first}") and (only else edition) == edition
}
