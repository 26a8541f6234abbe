// These tests lose editions from drawn papers.
import random
import ./days { Day }
import ./lines { count_lost, hunted_days, hunted_numbers }
import ./papers { Paper, Printed, daily, mon_to_sat, scanned }
import ./random_papers { is_shown_by_peers, numbered_editions, with_editions }
import ./samples { day }

// A lost edition that all its peers have, with a number of its own, is hunted on its own date,
// whatever one thing is wrong with the numbers around it.
//
// A trial has a complete run, the position of an issue to lose, and that of another within two
// days' issues.
data Trial { run: List<Printed>, holidays: List<Day>, lost: Size, near: Size }

const three_editions: List<Text> = ["morning", "noon", "evening"]

// It has two or three numbers a day, and often a holiday close to the loss.
fn Trial.draw(edit rng: random.Rng) -> Trial {
  editions = three_editions[rng.below(2)..]
  weekdays = ["25", "12345", mon_to_sat, daily][rng.below(4)]
  middle = day("1901-04-22") + rng.below(7)
  holidays = List.filled(rng.below(2), Day(middle - 1 + rng.below(3)))

  var paper = Paper(holidays)
  paper.publish(weekdays, 15, editions)
  run = paper.issues
  lost = run.count(it => it.day < middle) + rng.below(editions.size)
  Trial {
    run,
    holidays,
    lost,
    near: lost + [-1, 1][rng.below(2)] * (1 + rng.below(2 * editions.size)),
  }
}

fn edition_line(lost: Printed) -> Text { "edition {days.date(lost.day)} {lost.edition}" }

const trials_per_seed = 8

test "wherever the numbering jumps, a lost edition has one line, on its own date" (seed: u32) {
  var rng = random.new(seed)
  for _ in 0..trials_per_seed {
    trial = Trial.draw(edit rng)
    var run = trial.run

    // The lost edition may be the first with the new numbers.
    from = trial.near + rng.below(2)
    shift = [1_000, 50, -50, 1 - run[from].number][rng.below(4)]
    for edit it in run[from..] { it.number += shift }
    lost = run.remove(trial.lost)

    // A jump can't say whether the paper appeared on a holiday in it.
    unsure = trial.holidays.map(on => "unsure {days.date(on)} days=1")
    hunt = scanned(run).list(:hunt).filter(line => not unsure.has(line))
    expect hunt.map(line => copy line.trim_suffix(" number={lost.number}")) == [edition_line(lost)]
  }
}

const wild_errors: List<Int> = [-100, -30, 30, 500]

test "wherever an extra with an odd number falls, a lost edition is hunted by number" (seed: u32) {
  var rng = random.new(seed)
  for _ in 0..trials_per_seed {
    trial = Trial.draw(edit rng)
    var run = trial.run
    lost = run.remove(trial.lost)
    (on, number) = (lost.day - 3 + rng.below(7), lost.number + wild_errors[rng.below(4)])
    paper = scanned(run + [Printed { day: on, number, edition: "extra" }])
    expect paper.list(:hunt) == ["{edition_line(lost)} number={lost.number}"]
    expect paper.list(:mistakes) == ["stray {days.date(on)} {number} extra"]
  }
}

test "whichever issue is wildly misprinted, it and a lost edition get their own numbers" (
  seed: u32,
) {
  var rng = random.new(seed)
  for _ in 0..trials_per_seed {
    trial = Trial.draw(edit rng)
    var run = trial.run
    wrong = run[trial.near]
    printed = wrong.number + wild_errors[rng.below(4)]
    run[trial.near].number = printed
    lost = run.remove(trial.lost)
    paper = scanned(run)
    expect paper.list(:hunt) == ["{edition_line(lost)} number={lost.number}"]
    expect paper.list(:mistakes)
      == ["misprint {days.date(wrong.day)} {printed} {wrong.edition} probably={wrong.number}"]
  }
}

test "an edition that never appeared isn't given a misprint's number" (seed: u32) {
  var rng = random.new(seed)
  for _ in 0..trials_per_seed {
    trial = Trial.draw(edit rng)
    var run = trial.run
    for edit it in run[trial.lost..] { it.number -= 1 }
    run[trial.near].number += wild_errors[rng.below(4)]
    _ = run.remove(trial.lost)
    expect scanned(run).list(:hunt) == []
  }
}

test "whatever is lost of several editions, each number is hunted once, and on its own date" {
  var rng = random.new(each(0..60))
  run = with_editions(each(2, 3), edit rng).filter(it => numbered_editions.has(it.edition))
  lost = run[1..run.size - 1].filter(_ => rng.below(6) == 0)
  rest = run.filter(it => not lost.has(it))
  collection = scanned(rest)
  expect hunted_numbers(collection).sorted() == lost.map(it => Int(it.number))
  expect count_lost(collection) == lost.size

  named = lost
    .filter(it => is_shown_by_peers(it, rest))
    .map(it => "edition {days.date(it.day)} {it.edition} number={it.number}")
  expect collection.list(:hunt).filter(it => it.starts_with("edition ")).sorted() == named.sorted()

  hunted = hunted_days(collection)
  for it in lost {
    expect hunted.has(it.day) or rest.any(other => other.day == it.day)
  }
}

test "a lost regular edition is hunted by number or by name, whatever is left of its day" {
  var rng = random.new(each(0..60))
  run = with_editions(each(1..4), edit rng)

  // It's on a day with company, and far enough from the ends to have peers on each side.
  (first, last) = (run[0].day + 42, run[run.size - 1].day - 42)
  choices = run.filter(it => {
    first <= it.day <= last
      and numbered_editions.has(it.edition)
      and run.count(other => other.day == it.day) > 1
  })

  lost = rng.choice(choices) else return
  rest = run.filter(it => it != lost)
  if rest.any(it => it.number == lost.number) {
    expect scanned(rest).list(:hunt).has("edition {days.date(lost.day)} {lost.edition}")
  } else {
    expect hunted_numbers(scanned(rest)) == [lost.number]
  }
}

test "no holiday is hunted for an extra or a misdated page that bears its date" {
  var rng = random.new(each(0..40))
  var run = with_editions(each(1..4), edit rng)
  holidays = List
    .filled_by(run[run.size - 1].day - run[0].day, at => run[0].day + at)
    .filter(on => {
      run.any(it => it.day == on - 7) and not run.any(it => it.day == on)
    })

  holiday = rng.choice(holidays) else return
  previous = run[run.count(it => it.day < holiday) - 1].number
  (number, edition) = each((previous, "extra"), (previous + 1, "extra"), (previous - 30, "main"))
  run.push(Printed { day: holiday, number, edition })

  hunted = hunted_days(scanned(run))
  for on in holidays { expect not hunted.has(on) }
}
