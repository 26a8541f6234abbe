// A set of page numbers.
import server/store
import ./runs { Run }

// The thickest newspaper on record had 1,612 pages.
pub type Page = Int where 1 <= it <= 9_999

// Keeping the numbers strictly rising is what stops a page from being counted twice.
pub type Pages { pub readonly numbers: List<Page> = [] }
  claim every i in 1..@numbers.size { @numbers[i - 1] < @numbers[i] }

pub Pages is store.Row

pub fn Pages.new() -> Pages { Pages {} }

pub fn Pages.count(self) -> Size { @numbers.size }

pub fn Pages.has(self, page: Page) -> Bool {
  claim result == @numbers.has(page)

  @numbers.get(@numbers.partition_point(number => number < page)) == page
}

pub fn Pages.has_all(self, other: Pages) -> Bool {
  claim result == every page in other.numbers { @numbers.has(page) }

  other.numbers.all(page => @has(page))
}

pub fn Pages.add(edit self, page: Page) {
  // A rescan leaves the count alone, and a new page raises it by one.
  claim @count() == old @count() + if (old self).has(page) { 0 } else { 1 }
  claim every other: Page { @has(other) == (other == page or (old self).has(other)) }

  at = @numbers.partition_point(number => number < page)
  if @numbers.get(at) != page { @numbers.insert(at, page) }
}

pub fn Pages.add_all(edit self, other: Pages) {
  claim every page: Page {
    @numbers.has(page) == ((old @numbers).has(page) or other.numbers.has(page))
  }

  for page in other.numbers { @add(page) }
}

pub proof fn part_is_no_larger(some_of: Pages, all: Pages) {
  require every page in some_of.numbers { all.numbers.has(page) }
  claim some_of.numbers.size <= all.numbers.size

  pigeonhole(some_of.numbers, page => page, all.numbers)
}

// Returns 0 if there are no pages.
pub fn Pages.last(self) -> Int { @numbers.last() else 0 }

// Whether this page is absent, though it's within the length, or a later one is there.
pub spec fn Pages.lacks(self, page: Page, length: Page?) -> Bool {
  not @numbers.has(page)
    and ((length is some(end) and page <= end) or any later in @numbers { page < later })
}

pub spec fn Pages.lacks_just(self, runs: [Run], length: Page?) -> Bool {
  (every run in runs { 1 <= run.first <= run.last <= 9_999 }) and every page: Page {
    (any run in runs { run.first <= page <= run.last }) == @lacks(page, length)
  }
}

// Returns the pages that are absent, up to the last or the length, whichever is later.
pub fn Pages.holes(self, length: Page?) -> List<Run> {
  claim @lacks_just(result, length)

  var holes = List<Run>(), previous = 0
  for at, page in @numbers {
    invariant previous == (@numbers[..at].last() else 0)

    if page > previous + 1 { holes.push(Run { first: previous + 1, last: page - 1 }) }
    previous = page
  }

  prove @lacks_just(holes, none)
  if length is some(end) and end > previous { holes.push(Run { first: previous + 1, last: end }) }
  holes
}
