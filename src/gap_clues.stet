// Works out which of a gap's numbers belongs to a misprint or to an absent edition, from the peers'
// clues and by counting the due days.
part of gaps

// Says which numbers each taker may stand for. If the peers don't show it, it's counted from each
// end of the gap. Those agree, unless the gap hides a holiday or an extra.
fn Stretch.as_misprints(
  self,
  takers: [Mark],
  named: [Absence],
  schedule: Schedule,
) -> List<Misprint> {
  claim result.map(it => it.mark) == takers

  var lowest = @before.number + 1, highest = @after.number - 1
  for it in named {
    if it.number == lowest { lowest += 1 }
  }

  for it in reverse named {
    if it.number == highest { highest -= 1 }
  }

  var misprints = List<Misprint>()
  for at, mark in takers {
    if @shown_number(mark, schedule) is some(number) {
      misprints.push(Misprint { mark, probably: Run.of(number) })
      continue
    }

    // The gap's other misprints need numbers too.
    (least, most) = (lowest + at, highest + 1 - takers.size + at)
    counting_up = @before.number + 1 + @numbers_due_before(mark.day, schedule)
    counting_down = @after.number - 1 - @numbers_due_after(mark.day, schedule)
    (a, b) = (counting_up.clamp(least, most), counting_down.clamp(least, most))
    misprints.push(Misprint { mark, probably: Run { first: min(a, b), last: max(a, b) } })
  }

  misprints
}

// Returns the absent editions that would bear one of its numbers.
fn Stretch.absent_editions(self, schedule: Schedule) -> List<Absence> {
  var found = List<Absence>()
  for clue in @clues {
    base = (@base(clue, schedule) else @printed_base(clue)) else continue
    found.append(clue.absences(base, number => @skips(number)))
  }

  found
}

// Returns the number that a misfit stands for, if the peers show it. It may be another gap's.
fn Stretch.shown_number(self, mark: Mark, schedule: Schedule) -> Int? {
  clue = try clue_on(@clues, mark.day)
  correction = try clue.corrections.first_where(it => it.printed == mark.number)
  correction.offset + try @base(clue, schedule)
}

// Returns what to add to a clue's offsets. A day with no believed number is placed by counting from
// both ends of the gap, which have to agree.
fn Stretch.base(self, clue: Clue, schedule: Schedule) -> Int? {
  if clue.base is some(known) { return known }

  // The ends' own days may account for some of the numbers.
  var above = Int(@before.number), below = Int(@after.number)
  for end in [@clues[0], @clues[@clues.size - 1]] {
    base = end.base else continue
    for number in end.offsets().map(it => base + it).filter(it => @skips(it)) {
      if end.day == @before.day { above = max(above, number) }
      if end.day == @after.day { below = min(below, number) }
    }
  }

  (least, most) = (above + 1 - try clue.offsets().min(), below - 1 - try clue.offsets().max())
  if least > most { return none }
  (up, down) =
    (least + @numbers_due_before(clue.day, schedule), most - @numbers_due_after(clue.day, schedule))

  // Holidays may explain a difference, but then a day with only extras could be one of them.
  if clue.has_only_extras and up != down { return none }
  if min(up, most) == max(down, least) { min(up, most) } else { none }
}

// Beside a small jump, a day may be doubted though its numbers suit each other and the gap.
fn Stretch.printed_base(self, clue: Clue) -> Int? {
  first = try clue.corrections.first()
  base = first.printed - first.offset
  if clue.corrections.all(it => @skips(it.printed) and it.printed - it.offset == base) {
    base
  } else {
    none
  }
}

// Counts the numbers of the due days between the gap's start and this day.
fn Stretch.numbers_due_before(self, day: Day, schedule: Schedule) -> Int {
  schedule.per_day * schedule.count_due(@before.day + 1, day - 1)
}

fn Stretch.numbers_due_after(self, day: Day, schedule: Schedule) -> Int {
  schedule.per_day * schedule.count_due(day + 1, @after.day - 1)
}
