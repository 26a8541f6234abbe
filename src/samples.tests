// Helpers that build a collection, and read its lists as an archivist would.
import time
import ./days { Day, Span }
import ./pages { Page }
import ./report { Topic }
import ./scan { Edition, Number, Scan }
import ./series { SeriesName }
import ./state { State }

pub type Collection { state: State = State.new() }

pub fn Collection.new() -> Collection { Collection {} }

pub fn day(text: Str) -> Day { (time.Date.read(text) else panic("not a date")).day_number() }

// Each issue is written as "1901-03-04 100", which is four pages of the main edition, or in full
// as "1901-03-04 100 extra 1,2".
pub fn collection(issues: [Str]) -> Collection {
  var result = Collection {}
  for issue in issues { result.add(issue) }
  result
}

pub fn collect(scans: [Scan], starts: [Day] = []) -> Collection {
  var result = Collection {}
  for start in starts { result.add_volume(start) }
  for it in scans {
    result.add_pages(it.date.day_number(), it.number, it.edition, [it.page])
  }

  result
}

pub fn Collection.add(edit self, issue: Str) {
  words = issue.words().list()
  pages = (words.get(3) else "1,2,3,4").split(',').map(page => Page(number_in(page)))
  @add_pages(day(words[0]), number_in(words[1]), words.get(2) else "main", pages)
}

pub fn number_in(word: Str) -> Int { word.to_int() else panic("not a number") }

pub fn Collection.add_pages(edit self, on: Day, number: Number, edition: Edition, pages: [Page]) {
  for page in pages {
    expect @state.record(Scan { date: days.date(on), number, edition, page }) != :full
  }
}

pub fn Collection.move_edition(edit self, edition: Edition, name: SeriesName) {
  expect @state.declare(:series(edition, name)) != :full
}

pub fn Collection.add_volume(edit self, on: Day, name: SeriesName = "main") {
  expect @state.declare(:volume(name, days.date(on))) != :full
}

pub fn Collection.remove_volume(edit self, on: Day) {
  expect @state.declare(:no_volume("main", days.date(on))) == :changed
}

pub fn Collection.set_length(edit self, on: Day, edition: Edition, length: Page) {
  expect @state.declare(:length(days.date(on), edition, length)) == :changed
}

pub fn Collection.remove_length(edit self, on: Day, edition: Edition) {
  expect @state.declare(:no_length(days.date(on), edition)) == :changed
}

pub fn Collection.list(self, topic: Topic, period: Span = days.all_time) -> List<Text> {
  report.list(@state.all_sheaves(), @state.numberings(), topic, period)
}

pub fn Collection.list_on(self, topic: Topic, on: Day) -> List<Text> {
  @list(topic, Span.of_day(on))
}
