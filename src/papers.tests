// Makes up papers that are awkward to reconstruct: short or long, with changes of weekdays, several
// editions, holidays, strikes and extras. Each is complete, and has no misprint.
import random
import ./days { Day }
import ./samples { Collection }
import ./scan { Edition, Number }

pub data Printed { day: Day, number: Number, edition: Edition }

pub type Habit =
  | one_edition
  | shared_number    // A second edition bears the first's number.
  | two_numbers      // A second edition has its own.
  | numbered_extras  // Extras appear on any day, with their own numbers.
  | any_extras       // Half of them bear the last issue's number.

const usual_weekdays: List<Text> = ["4", "25", "135", "12345", "123456", "1234567"]

// The paper has an era for each habit.
pub fn made_up(habits: [Habit], edit rng: random.Rng) -> List<Printed> {
  var run = List<Printed>(), day = samples.day("1901-03-04") + rng.below(7), number = 1_000
  holiday_percent = [0, 5, 20][rng.below(3)]
  for habit in habits {
    weekdays = usual_weekdays[rng.below(usual_weekdays.size)]
    var days_left = 3 + rng.below([3, 10, 40][rng.below(3)])
    while days_left > 0 {
      is_strike = holiday_percent > 0 and rng.below(150) == 0
      day += if is_strike { 1 + rng.below(60) } else { 1 }
      if habit is :numbered_extras | :any_extras and not run.is_empty() and rng.below(10) == 0 {
        if habit is :numbered_extras or rng.below(2) == 0 { number += 1 }
        run.push(Printed { day, number, edition: "extra" })
      }

      is_due = weekdays.contains("{days.date(day).weekday()}")
      if not is_due or rng.below(100) < holiday_percent { continue }
      days_left -= 1
      number += 1
      run.push(Printed { day, number, edition: "main" })
      if habit is :two_numbers { number += 1 }
      if habit is :shared_number | :two_numbers {
        run.push(Printed { day, number, edition: "second" })
      }
    }
  }

  run
}

// Returns one or two, which may differ.
pub fn any_habits(edit rng: random.Rng) -> List<Habit> {
  List.filled_by(1 + rng.below(2), _ => Habit.all[rng.below(Habit.all.size)])
}

pub fn scanned(run: [Printed]) -> Collection {
  var result = Collection()
  for it in run { result.add_pages(it.day, it.number, it.edition, [1, 2]) }
  result
}
