// Sets aside the lone pages that bear the wrong date, before anything is concluded from dates.
import ./days { Day, nearest_after, nearest_before }
import ./issues { Issue, Sheaf }
import ./pages { Page }
import ./runs { Run }
import ./schedule { Mark }
import ./volumes

// A lone page, and the date of the issue that it probably belongs to.
pub data Misdated { issue: Issue, probably: Day }

// Whether this is one page, and a fuller issue on the other date has its number and edition.
spec fn Misdated.has_home(self, all: [Issue]) -> Bool {
  @issue.pages.numbers.size == 1 and any home in all {
    home.pages.numbers.size > 1
      and home.day == @probably
      and home.number == @issue.number
      and home.edition == @issue.edition
  }
}

// Whether each issue is either kept or misdated, and nothing else is.
pub spec fn divides(all: [Issue], kept: [Issue], misdated: [Misdated]) -> Bool {
  (every issue in all {
    kept.has(issue) != any it in misdated { it.issue == issue }
  })
    and (every issue in kept { all.has(issue) })
    and every it in misdated { all.has(it.issue) and it.has_home(all) }
}

// What a lone page is judged by.
type Evidence {
  starts: [Day],
  reported: List<Mark>,           // every report's, by day
  fuller_marks: List<Mark>,       // by day
  fuller: List<Issue>,            // by `by_number`
  holders: Map<Page, List<Run>>,  // the positions in `fuller` of those that have each page
}

// Returns the issues that keep their dates, and the misdated pages. The issues have to be those
// that are assembled from the sheaves.
pub fn set_aside(all: [Issue], sheaves: [Sheaf], starts: [Day]) -> (List<Issue>, List<Misdated>) {
  claim divides(all, result.0, result.1)

  evidence = Evidence.of(all, sheaves, starts)
  (
    all.filter(issue => not evidence.is_misdated(issue)),
    all.filter(issue => evidence.is_misdated(issue)).map(issue => evidence.place(issue)),
  )
}

fn Evidence.of(all: [Issue], sheaves: [Sheaf], starts: [Day]) -> Evidence {
  claim every it in result.fuller { all.has(it) and it.pages.numbers.size > 1 }

  reported = sheaves.map(sheaf => Mark { day: sheaf.day, number: sheaf.number })
  var fuller = all.filter(issue => issue.pages.count() > 1)
  fuller_marks = fuller.map(issue => issue.mark())
  fuller.sort_by(issue => by_number(issue))
  holders = if starts.is_empty() { Map<Page, List<Run>>() } else { holders_in(fuller) }
  Evidence { starts, reported, fuller_marks, fuller, holders }
}

fn by_number(issue: Issue) -> (Int, Str, Day) { (issue.number, issue.edition[..], issue.day) }

// Thousands of issues may bear one number, so a search has to pass over them a run at a time.
fn holders_in(fuller: [Issue]) -> Map<Page, List<Run>> {
  var holders = Map<Page, List<Run>>()
  for at, issue in fuller {
    for page in issue.pages.numbers {
      edit runs = holders.get_or_insert(page, [])
      if runs.last()?.last == at - 1 {
        runs[runs.size - 1].last = at
      } else {
        runs.push(Run.of(at))
      }
    }
  }

  holders
}

fn Evidence.is_misdated(self, issue: Issue) -> Bool {
  if issue.pages.count() != 1 { return false }
  at = @position_of(issue)
  nearer_alike(issue, @fuller, at - 1, at) is not none and not @fits(issue.mark())
}

// Returns where an issue would be among the fuller ones.
fn Evidence.position_of(self, issue: Issue) -> Size {
  @fuller.partition_point(it => by_number(it) < by_number(issue))
}

fn Evidence.place(self, issue: Issue) -> Misdated {
  claim result.issue == issue
  claim any it in @fuller {
    it.day == result.probably and it.number == issue.number and it.edition == issue.edition
  }

  at = @position_of(issue)
  nearest = nearer_alike(issue, @fuller, at - 1, at) else panic("a misdated page has a home")
  lacking = if @is_in_several_volumes(issue) { @nearest_lacking(issue, at) } else { none }
  Misdated { issue, probably: lacking else nearest }
}

// Of the others at two positions, returns the day of the nearer that has this issue's number and
// edition, and the first in a tie.
fn nearer_alike(issue: Issue, others: [Issue], first: Int, second: Int) -> Day? {
  claim if result is some(day) {
    any it in others {
      it.day == day and it.number == issue.number and it.edition == issue.edition
    }
  }

  [first, second]
    .filter_map(at => {
      it = try others.get(at)
      if it.number == issue.number and it.edition == issue.edition { it.day } else { none }
    })
    .min_by(day => (day - issue.day).abs())
}

// Whether several volumes have a fuller issue with this one's number and edition. One has to.
fn Evidence.is_in_several_volumes(self, issue: Issue) -> Bool {
  key = (issue.number, issue.edition[..])
  from = @fuller.partition_point(it => (it.number, it.edition[..]) < key)
  to = @fuller.partition_point(it => (it.number, it.edition[..]) <= key)
  volumes.are_apart(@starts, @fuller[from].day, @fuller[to - 1].day)
}

// Returns the nearest day whose fuller issue has a lone page's number and edition, but not the
// page. `at` is the lone page's position.
fn Evidence.nearest_lacking(self, lone: Issue, at: Int) -> Day? {
  runs = @holders.get(lone.pages.last()) else return nearer_alike(lone, @fuller, at - 1, at)
  earlier = if run_around(runs, at - 1) is some(run) { run.first - 1 } else { at - 1 }
  later = if run_around(runs, at) is some(run) { run.last + 1 } else { at }
  nearer_alike(lone, @fuller, earlier, later)
}

fn run_around(runs: [Run], at: Int) -> Run? {
  run = try runs.get(runs.partition_point(it => it.last < at))
  if run.first <= at { run } else { none }
}

// Whether a number runs on from a neighboring date's, or lies between those of fuller issues.
fn Evidence.fits(self, mark: Mark) -> Bool {
  nearest_before(mark.day, @reported, day_of).any(it => is_one_above(mark, it, @starts))
    or nearest_after(mark.day, @reported, day_of).any(it => is_one_above(it, mark, @starts))
    or (nearest_before(mark.day, @fuller_marks, day_of).any(it => is_above(mark, it, @starts))
      and nearest_after(mark.day, @fuller_marks, day_of).any(it => is_above(it, mark, @starts)))
}

fn day_of(mark: Mark) -> Day { mark.day }

// Any number of a later volume is above any of an earlier one, but never one above.
fn is_above(later: Mark, earlier: Mark, starts: [Day]) -> Bool {
  later.number > earlier.number or volumes.are_apart(starts, earlier.day, later.day)
}

fn is_one_above(later: Mark, earlier: Mark, starts: [Day]) -> Bool {
  later.number == earlier.number + 1 and not volumes.are_apart(starts, earlier.day, later.day)
}
