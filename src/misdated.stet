// Sets aside the lone pages that bear the wrong date, before anything is concluded from dates.
import ./days { Day }
import ./issues { Issue, Sheaf }
import ./schedule { Mark }

// A lone page, and the date of the issue that it probably belongs to.
pub data Misdated { issue: Issue, probably: Day }

// Whether this is one page, and a fuller issue on the other date has its number and edition.
spec fn Misdated.has_home(self, all: [Issue]) -> Bool {
  @issue.pages.numbers.size == 1 and any home in all {
    home.pages.numbers.size > 1
      and home.day == @probably
      and home.number == @issue.number
      and home.edition == @issue.edition
  }
}

// Whether each issue is either kept or misdated, and nothing else is.
pub spec fn divides(all: [Issue], kept: [Issue], misdated: [Misdated]) -> Bool {
  (every issue in all {
    kept.has(issue) != any it in misdated { it.issue == issue }
  })
    and (every issue in kept { all.has(issue) })
    and every it in misdated { all.has(it.issue) and it.has_home(all) }
}

// Returns the issues that keep their dates, and the misdated pages. The issues have to be those
// that are assembled from the sheaves.
pub fn set_aside(all: [Issue], sheaves: [Sheaf]) -> (List<Issue>, List<Misdated>) {
  claim divides(all, result.0, result.1)

  reported = sheaves.map(sheaf => Mark { day: sheaf.day, number: sheaf.number })
  var fuller = all.filter(issue => issue.pages.count() > 1)
  fuller_marks = fuller.map(issue => issue.mark())
  fuller.sort_by(issue => by_number(issue))

  (
    all.filter(issue => as_misdated(issue, fuller, fuller_marks, reported) is none),
    all.filter_map(issue => as_misdated(issue, fuller, fuller_marks, reported)),
  )
}

fn as_misdated(issue: Issue, fuller: [Issue], fuller_marks: [Mark], reported: [Mark]) -> Misdated? {
  if issue.pages.count() != 1 { return none }
  probably = try nearest_alike(issue, fuller)
  if fits(issue.mark(), reported, fuller_marks) { none } else { Misdated { issue, probably } }
}

fn by_number(issue: Issue) -> (Int, Str, Day) { (issue.number, issue.edition[..], issue.day) }

// Returns the nearest day on which one of the others has this issue's number and edition, and the
// earlier in a tie. They have to be sorted by `by_number`.
fn nearest_alike(issue: Issue, others: [Issue]) -> Day? {
  claim if result is some(day) {
    any it in others {
      it.day == day and it.number == issue.number and it.edition == issue.edition
    }
  }

  at = others.partition_point(it => by_number(it) < by_number(issue))
  others[max(at - 1, 0)..min(at + 1, others.size)]
    .filter(it => it.number == issue.number and it.edition == issue.edition)
    .map(it => it.day)
    .min_by(day => (day - issue.day).abs())
}

// Whether a number runs on from a neighboring date's, or lies between those of fuller issues.
fn fits(mark: Mark, reported: [Mark], fuller: [Mark]) -> Bool {
  day_before(reported, mark.day).any(it => it.number + 1 == mark.number)
    or day_after(reported, mark.day).any(it => it.number - 1 == mark.number)
    or (day_before(fuller, mark.day).any(it => it.number < mark.number)
      and day_after(fuller, mark.day).any(it => it.number > mark.number))
}

// These return the marks of the nearest other day that has any. The marks have to be sorted by day.
fn day_before(marks: [Mark], day: Day) -> [Mark] {
  earlier = marks[..marks.partition_point(it => it.day < day)]
  nearest = earlier.last() else return earlier
  earlier[earlier.partition_point(it => it.day < nearest.day)..]
}

fn day_after(marks: [Mark], day: Day) -> [Mark] {
  later = marks[marks.partition_point(it => it.day <= day)..]
  nearest = later.first() else return later
  later[..later.partition_point(it => it.day <= nearest.day)]
}
