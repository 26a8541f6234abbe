// Draws papers that are awkward to reconstruct: short or long, with changes of weekdays, several
// editions, holidays, strikes and extras. Each is complete, and has no misprint.
import random
import ./days { Day }
import ./papers { Paper, Printed }
import ./samples

pub type Habit =
  | one_edition
  | shared_number    // A second edition bears the first's number.
  | two_numbers      // A second edition has its own.
  | numbered_extras  // Extras appear on any day, with their own numbers.
  | any_extras       // Half of them bear the last issue's number.

// A test that takes a seed draws this many.
pub const papers_per_seed = 8

const usual_weekdays: List<Text> = ["4", "25", "135", "12345", "123456", "1234567"]

// The paper has an era for each habit.
pub fn made_up(habits: [Habit], edit rng: random.Rng) -> List<Printed> {
  var run = List<Printed>(), day = samples.day("1901-03-04") + rng.below(7), number = 1_000
  holiday_percent = [0, 5, 20][rng.below(3)]
  for habit in habits {
    weekdays = usual_weekdays[rng.below(usual_weekdays.size)]
    var days_left = 3 + rng.below([3, 10, 40][rng.below(3)])
    while days_left > 0 {
      is_strike = holiday_percent > 0 and rng.below(150) == 0
      day += if is_strike { 1 + rng.below(60) } else { 1 }
      if habit is :numbered_extras | :any_extras and not run.is_empty() and rng.below(10) == 0 {
        if habit is :numbered_extras or rng.below(2) == 0 { number += 1 }
        run.push(Printed { day, number, edition: "extra" })
      }

      is_due = weekdays.contains("{days.date(day).weekday()}")
      if not is_due or rng.below(100) < holiday_percent { continue }
      days_left -= 1
      number += 1
      run.push(Printed { day, number, edition: "main" })
      if habit is :two_numbers { number += 1 }
      if habit is :shared_number | :two_numbers {
        run.push(Printed { day, number, edition: "second" })
      }
    }
  }

  run
}

// Returns one or two, which may differ.
pub fn any_habits(edit rng: random.Rng) -> List<Habit> {
  List.filled_by(1 + rng.below(2), _ => Habit.all[rng.below(Habit.all.size)])
}

pub const numbered_editions: List<Text> = ["main", "second", "third"]

// Half a year of a paper that has this many numbers a day, and a holiday now and then. A late
// edition shares one of the numbers always, often or seldom, and a rare extra shares any of them.
pub fn with_editions(numbers_per_day: Int, edit rng: random.Rng) -> List<Printed> {
  weekdays = usual_weekdays[rng.below(usual_weekdays.size)]
  (late_shares, late_percent) = (rng.below(numbers_per_day), [100, 50, 5][rng.below(3)])
  first_day = samples.day("1901-03-04")

  var run = List<Printed>(), number = 1_000
  for day in first_day..first_day + 182 {
    if not weekdays.contains("{days.date(day).weekday()}") or rng.below(30) == 0 { continue }
    extra_shares = rng.below(20 * numbers_per_day)
    for at, edition in numbered_editions[..numbers_per_day] {
      number += 1
      run.push(Printed { day, number, edition })
      if at == late_shares and rng.below(100) < late_percent {
        run.push(Printed { day, number, edition: "late" })
      }

      if at == extra_shares { run.push(Printed { day, number, edition: "extra" }) }
    }
  }

  run
}

// Twenty weeks in which one issue in twenty falls to a holiday, and the numbering runs on.
pub fn with_holidays(weekdays: Str, edit rng: random.Rng) -> Paper {
  var paper = Paper()
  paper.publish(weekdays, 20)
  paper.issues.retain(_ => rng.below(20) != 0)
  for at in 0..paper.issues.size { paper.issues[at].number = 100 + at }
  paper
}

// Cuts a run into up to five volumes, which may be empty, and numbers each but the first from 1.
// Returns their first days.
pub fn restart(edit run: List<Printed>, edit rng: random.Rng) -> List<Day> {
  (first, last) = (run[0].day, run[run.size - 1].day)
  var starts = List<Day>()
  for _ in 0..1 + rng.below(4) { starts.push_unique(first + 1 + rng.below(last - first)) }
  starts.sort()
  for start in starts {
    used = run.first_where(it => it.day >= start)?.number else panic("the last day has an issue")
    for edit it in run {
      if it.day >= start { it.number -= used - 1 }
    }
  }

  starts
}

pub fn volume_on(on: Day, starts: [Day]) -> Int { starts.count(start => start <= on) }

// Whether a third of its day's peers have both this edition and one that its day has.
pub fn is_shown_by_peers(lost: Printed, rest: [Printed]) -> Bool {
  alike = rest.filter(it => (it.day - lost.day) % 7 == 0).group_by(it => it.day).values()
  peers = alike.filter(it => it[0].day < lost.day).last_items(6)
    + alike.filter(it => it[0].day > lost.day).first_items(6)
  rest.filter(it => it.day == lost.day).any(guide => {
    both = peers.count(peer => [guide, lost].all(one => peer.any(it => it.edition == one.edition)))
    3 * both >= peers.size
  })
}
