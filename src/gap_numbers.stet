// Shares out the numbers that a gap skips among its misfits and its absent editions.
part of gaps

// Gives the skipped numbers to the misfits that surely need one, then to the absent editions, and
// then to the other misfits. All that no misfit takes are lost.
fn Gap.share_out_numbers(edit self, marks: [Mark], misfits: [Mark], clues: [Clue]) {
  proved require is_by_day(marks) and numbers_between(@before, @after) >= 0
  proved require every mark in misfits {
    @before.day <= mark.day <= @after.day and misfits.count_of(mark) == 1
  }

  claim identical(self, Gap {
    ..old self,
    misprinted: @misprinted,
    readings: @readings,
    lost: @lost,
    named: @named,
  })

  claim @lost is not none and @counts_numbers(misfits) and @misprinted.size <= misfits.size
  claim @names_lost_numbers() and @ignores_repeating_extras()
  claim @places_misfits(misfits)
  claim @lost == 0 or every mark in misfits {
    if @has_own_day(mark) and not @is_odd_extra(mark, clues) {
      any taker in @misprinted { taker.day == mark.day }
    }
  }

  numbers = numbers_between(@before, @after)
  @misprinted = @misfits_with_numbers(marks, misfits, clues, Reserved { named: numbers })
  taken = Set.of(@true_numbers(clues))
  absent = @absent_editions(clues).filter(it => not taken.has(Run.of(it.number)))
  named = @lost_editions(absent, numbers - @misprinted.size)

  unnamed = Set.of(absent.map(it => it.number)).size - named.size
  @misprinted =
    @misfits_with_numbers(marks, misfits, clues, Reserved { named: named.size, unnamed })
  lost = numbers - @misprinted.size
  @lost = lost
  @named = named.first_items(lost)
  @readings = @true_numbers(clues)
}

// Returns the absent editions whose numbers this gap has lost, by number.
fn Gap.lost_editions(self, absent: [Absence], lost: Size) -> List<Absence> {
  claim result.size <= lost and @could_name(result)

  claimants = absent
    .filter(it => @before.day <= it.day <= @after.day and @skips(it.number))
    .sorted_by(it => it.number)

  var named = List<Absence>()
  for at, it in claimants {
    is_shared =
      claimants.get(at - 1)?.number == it.number or claimants.get(at + 1)?.number == it.number
    if not is_shared { named.push(it) }
  }

  // If there are too many, a misprint has one of their numbers, and nothing says which.
  if named.size <= lost { named } else { [] }
}

// Returns the range of numbers that each misprinted mark may stand for. If the peers don't show it,
// it's counted from each end of the gap. Those agree, unless the gap hides a holiday or an extra.
fn Gap.true_numbers(self, clues: [Clue]) -> List<Run> {
  Gap { before, after, .. } = self

  var lowest = before.number + 1, highest = after.number - 1
  for it in @named {
    if it.number == lowest { lowest += 1 }
  }

  for it in reverse @named {
    if it.number == highest { highest -= 1 }
  }

  var readings = List<Run>()
  for at, mark in @misprinted {
    if @shown_number(mark, clues) is some(number) {
      readings.push(Run.of(number))
      continue
    }

    // The gap's other misprints need numbers too.
    (least, most) = (lowest + at, highest + 1 - @misprinted.size + at)
    counting_up = before.number + 1 + @numbers_due_before(mark.day)
    counting_down = after.number - 1 - @numbers_due_after(mark.day)
    (a, b) = (counting_up.clamp(least, most), counting_down.clamp(least, most))
    readings.push(Run { first: min(a, b), last: max(a, b) })
  }

  readings
}

// How many of a gap's numbers absent editions would bear. One that several share names none of
// them.
data Reserved { named: Size, unnamed: Size = 0 }

// Returns the misfits that take up one of this gap's numbers. One has first call if it has a day of
// its own, or the peers show its number. Any other may be an extra that has no number, and would
// hide a lost issue if it took one, so it gets only what the suspect days leave over. The reserved
// numbers are kept from it too, and from an odd extra on what may be a holiday.
fn Gap.misfits_with_numbers(
  self,
  marks: [Mark],
  misfits: [Mark],
  clues: [Clue],
  reserved: Reserved,
) -> List<Mark> {
  proved require is_by_day(marks) and numbers_between(@before, @after) >= 0
  claim result.size <= numbers_between(@before, @after) and result.size <= misfits.size
  claim every mark in result { result.count_of(mark) <= misfits.count_of(mark) }
  claim every mark in result { not @is_repeating_extra(mark) }
  claim every mark in misfits {
    if @has_own_day(mark) and result.size < @numbers_open_to(mark, clues, reserved) {
      any taker in result { taker.day == mark.day }
    }
  }

  numbers = numbers_between(@before, @after)
  var chosen = List<Mark>(), others = List<Mark>()
  for at, mark in misfits {
    // This step isn't needed, but makes the proof quick.
    invariant chosen.size + others.size <= at and chosen.size <= numbers
    invariant every it in misfits[..at] {
      if @has_own_day(it) and chosen.size < @numbers_open_to(it, clues, reserved) {
        any taker in chosen { taker.day == it.day }
      }
    }

    invariant every it: Mark {
      chosen.count_of(it) + others.count_of(it) <= misfits[..at].count_of(it)
    }

    if @is_repeating_extra(mark) { continue }
    shown = @shown_number(mark, clues)
    has_first_call = (@has_own_day(mark) and chosen.last()?.day != mark.day)
      or (shown is some(number) and @skips(number))
    if has_first_call and chosen.size < @numbers_open_to(mark, clues, reserved) {
      chosen.push(mark)
    } else if shown is none {
      others.push(mark)
    }
  }

  if not others.is_empty() {
    chosen.extend(others.first_items(@left_over(numbers - chosen.size, reserved, marks)))
  }

  chosen.sorted_by(mark => mark.day)
}

fn Gap.numbers_open_to(self, mark: Mark, clues: [Clue], reserved: Reserved) -> Int {
  numbers_between(@before, @after) - if @is_odd_extra(mark, clues) { reserved.named } else { 0 }
}

fn Gap.is_odd_extra(self, mark: Mark, clues: [Clue]) -> Bool {
  not @skips(mark.number) and absences.has_only_extras(clues, mark.day)
}

fn Gap.skips(self, number: Int) -> Bool { @before.number < number < @after.number }

// Returns how many of these numbers neither the absent editions nor the suspect days need.
fn Gap.left_over(self, numbers: Size, reserved: Reserved, marks: [Mark]) -> Size {
  proved require is_by_day(marks)

  (spare, per_day) = (numbers - reserved.named - reserved.unnamed, @schedule.per_day)
  if spare >= @suspect_days() * per_day { return spare - @suspect_days() * per_day }

  // A day needs all of its numbers, or else it's likelier to be a holiday. But it may have one that
  // an absent edition never bore, or its weekday may have fewer than the others.
  if spare < numbers { return 0 }
  for span in @suspects {
    for day in span.first..=min(span.last, span.first + 6) {
      if @schedule.is_due(day) and usually_has_fewer(marks, day, per_day) { return 0 }
    }
  }

  spare % per_day
}

// Whether this weekday is scanned in most of the six weeks each way, and never has so many numbers.
fn usually_has_fewer(marks: [Mark], day: Day, per_day: Int) -> Bool {
  proved require is_by_day(marks)

  // The calendar may end within six weeks.
  weeks = List.filled_by(13, week => day + 7 * (week - 6))
  counts = weeks.filter_map(it => marks_on(marks, try Day.of(it)).size)
  counts.count(it => it > 0) > 6 and counts.all(it => it < per_day)
}

// An extra on a day off often bears a neighbor's number, and needs none of its own.
fn Gap.is_repeating_extra(self, mark: Mark) -> Bool {
  is_repeat = mark.number == @before.number or mark.number == @after.number
  is_repeat and @before.day < mark.day < @after.day and not @by_eras.is_due(mark.day)
}

// A day off counts only if the number fits. Any other may be an extra that has no number, or a
// misdated page.
fn Gap.has_own_day(self, mark: Mark) -> Bool {
  @before.day < mark.day < @after.day and (@by_eras.is_due(mark.day) or @skips(mark.number))
}

// Returns the absent editions that would bear one of its numbers.
fn Gap.absent_editions(self, clues: [Clue]) -> List<Absence> {
  var found = List<Absence>()
  for clue in clues {
    base = (@base(clue, clues) else @printed_base(clue)) else continue
    found.append(clue.absences(base, number => @skips(number)))
  }

  found
}

// Returns the number that a misfit stands for, if the peers show it. It may be another gap's.
fn Gap.shown_number(self, mark: Mark, clues: [Clue]) -> Int? {
  clue = try clue_on(clues, mark.day)
  correction = try clue.corrections.first_where(it => it.printed == mark.number)
  correction.offset + try @base(clue, clues)
}

// Returns what to add to a clue's offsets. A day with no believed number is placed by counting from
// both ends of the gap, which have to agree.
fn Gap.base(self, clue: Clue, clues: [Clue]) -> Int? {
  if clue.base is some(base) { return base }

  // The ends' own days may account for some of the numbers.
  var above = Int(@before.number), below = Int(@after.number)
  for end in [clues[0], clues[clues.size - 1]] {
    base = end.base else continue
    for number in end.offsets().map(it => base + it).filter(it => @skips(it)) {
      if end.day == @before.day { above = max(above, number) }
      if end.day == @after.day { below = min(below, number) }
    }
  }

  (least, most) = (above + 1 - try clue.offsets().min(), below - 1 - try clue.offsets().max())
  if least > most { return none }
  (up, down) = (least + @numbers_due_before(clue.day), most - @numbers_due_after(clue.day))

  // Holidays may explain a difference, but then a day with only extras could be one of them.
  if clue.has_only_extras and up != down { return none }
  if min(up, most) == max(down, least) { min(up, most) } else { none }
}

// Beside a small jump, a day may be doubted though its numbers suit each other and the gap.
fn Gap.printed_base(self, clue: Clue) -> Int? {
  first = try clue.corrections.first()
  base = first.printed - first.offset
  if clue.corrections.all(it => @skips(it.printed) and it.printed - it.offset == base) {
    base
  } else {
    none
  }
}

// Counts the numbers of the due days between the gap's start and this day.
fn Gap.numbers_due_before(self, day: Day) -> Int {
  @schedule.per_day * @schedule.count_due(@before.day + 1, day - 1)
}

fn Gap.numbers_due_after(self, day: Day) -> Int {
  @schedule.per_day * @schedule.count_due(day + 1, @after.day - 1)
}
