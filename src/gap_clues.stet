// Reads the clues of a gap's days as numbers of that gap.
part of gaps

// Returns the absent editions that would bear one of its numbers.
fn Gap.absent_editions(self, clues: [Clue]) -> List<Absence> {
  var found = List<Absence>()
  for clue in clues {
    base = (@base(clue, clues) else @printed_base(clue)) else continue
    for it in clue.absent {
      if @skips(base + it.number) { found.push(Absence { ..it, number: base + it.number }) }
    }
  }

  found
}

// Returns the number that a misfit stands for, if the peers show it. It may be another gap's.
fn Gap.shown_number(self, mark: Mark, clues: [Clue]) -> Int? {
  clue = try clue_on(clues, mark.day)
  misprint = try clue.misprints.first_where(it => it.printed == mark.number)
  misprint.number + try @base(clue, clues)
}

// Returns what to add to a clue's numbers. A day with no believed number is placed by counting from
// both ends of the gap, which have to agree.
fn Gap.base(self, clue: Clue, clues: [Clue]) -> Int? {
  if not clue.is_relative { return 0 }

  // The ends' own days may account for some of the numbers.
  var above = Int(@before.number), below = Int(@after.number)
  for end in [clues[0], clues[clues.size - 1]] {
    for number in end.numbers().filter(it => @skips(it)) {
      if end.day == @before.day { above = max(above, number) }
      if end.day == @after.day { below = min(below, number) }
    }
  }

  (least, most) = (above + 1 - try clue.numbers().min(), below - 1 - try clue.numbers().max())
  if least > most { return none }
  (up, down) = (least + @numbers_due_before(clue.day), most - @numbers_due_after(clue.day))

  // Holidays may explain a difference, but then a day with only extras could be one of them.
  if clue.has_only_extras and up != down { return none }
  if min(up, most) == max(down, least) { min(up, most) } else { none }
}

// Beside a small jump, a day may be doubted though its numbers suit each other and the gap.
fn Gap.printed_base(self, clue: Clue) -> Int? {
  first = try clue.misprints.first()
  base = first.printed - first.number
  if clue.misprints.all(it => @skips(it.printed) and it.printed - it.number == base) {
    base
  } else {
    none
  }
}

// Counts the numbers of the due days between the gap's start and this day.
fn Gap.numbers_due_before(self, day: Day) -> Int {
  @schedule.per_day * @schedule.count_due(@before.day + 1, day - 1)
}

fn Gap.numbers_due_after(self, day: Day) -> Int {
  @schedule.per_day * @schedule.count_due(day + 1, @after.day - 1)
}
