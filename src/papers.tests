// Builds the papers that the tests use. A test prints a paper's true run, takes away or alters some
// of its issues, and scans the rest.
import ./days { Day }
import ./pages { Page }
import ./samples { Collection, day }
import ./scan { Edition, Number }

pub const mon_to_sat = "123456"
pub const daily = "1234567"
pub const twice_daily: List<Text> = ["morning", "evening"]

pub data Printed { day: Day, number: Number, edition: Edition }

// It starts on Monday 1901-03-04.
pub type Paper {
  pub issues: List<Printed> = [],
  starts: List<Day> = [],
  holidays: List<Day>,
  today: Day = day("1901-03-04"),
  next_number: Number,
}

pub fn Paper.new(holidays: [Day] = [], first_number: Number = 100) -> Paper {
  Paper { holidays, next_number: first_number }
}

// Prints these editions on each of the weekdays, where "1" is Monday. A weekday that's given again
// also has a `second`, and then a `third`. Each edition has its own number, except that `late`
// bears that of the one before it.
pub fn Paper.publish(edit self, weekdays: Str, weeks: Int, editions: [Text] = ["main"]) {
  all: List<Text> = editions + ["second", "third"]
  for _ in 0..7 * weeks {
    times = weekdays.count("{days.date(@today).weekday()}")
    if times > 0 and not @holidays.has(@today) {
      for edition in all[..editions.size + times - 1] {
        if edition != "late" { @next_number += 1 }
        @issues.push(Printed { day: @today, number: @next_number - 1, edition })
      }
    }

    @today += 1
  }
}

// Begins a volume, which is declared when the paper is scanned.
pub fn Paper.restart(edit self) {
  @starts.push(@today)
  @next_number = 1
}

// Each of the lost is a month and day of 1901, or a range of them, and may have an edition, as in
// "05-11 evening".
pub fn Paper.without(self, lost: [Str]) -> Paper {
  Paper { ..self, issues: @issues.filter(issue => not lost.any(it => covers(it, issue))) }
}

fn covers(lost: Str, issue: Printed) -> Bool {
  (dates, only) = lost.cut(' ')
  (first, last) = dates.cut_text("..")
  day("1901-{first}") <= issue.day <= day("1901-{last else first}")
    and (only is none or only == issue.edition)
}

pub fn Paper.without_numbers(self, lost: [Int]) -> Paper {
  Paper { ..self, issues: @issues.filter(issue => not lost.has(issue.number)) }
}

// Adds to every number from this one up.
pub fn Paper.shifted(self, from: Number, by: Int) -> Paper {
  issues =
    @issues.map(it => if it.number < from { it } else { Printed { ..it, number: it.number + by } })
  Paper { ..self, issues }
}

// Scans four pages of each issue, and then the others, which are as for `samples.collection`.
pub fn Paper.scanned(self, others: [Str] = []) -> Collection {
  var result = scanned(@issues, @starts, pages: [1, 2, 3, 4])
  for issue in others { result.add(issue) }
  result
}

// Declares a volume on each of the starts. Two pages are enough for a drawn paper, and quicker.
pub fn scanned(run: [Printed], starts: [Day] = [], pages: [Page] = [1, 2]) -> Collection {
  var result = Collection()
  for start in starts { result.add_volume(start) }
  for it in run { result.add_pages(it.day, it.number, it.edition, pages) }

  result
}

// It runs from Monday to Saturday, until 07-20. Monday 05-13 is 160 with one edition, and 220 and
// 221 with two.
pub fn twenty_weeks(editions: [Text] = ["main"], holidays: [Day] = []) -> Paper {
  var paper = Paper(holidays)
  paper.publish(mon_to_sat, 20, editions)
  paper
}

// The same weeks, numbered from 1, and again from Monday 05-13. With one edition, 04-01 and 06-10
// are both 25, and 05-11 and 07-20 are both 60.
pub fn two_volumes(
  editions: [Text] = ["main"],
  holidays: [Day] = [],
  first_number: Number = 1,
) -> Paper {
  var paper = Paper(holidays, first_number)
  paper.publish(mon_to_sat, 10, editions)
  paper.restart()
  paper.publish(mon_to_sat, 10, editions)
  paper
}

// Scans ten weeks of a Monday-to-Saturday paper, which end with number 159 on Saturday 05-11, and
// then these issues.
pub fn established(issues: [Str]) -> Collection {
  var paper = Paper()
  paper.publish(mon_to_sat, 10)
  paper.scanned(issues)
}
