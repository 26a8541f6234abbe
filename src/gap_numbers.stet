// Shares out the numbers that a gap skips among its misfits and its absent editions.
//
// Each depends on the other. An absent edition can't have a number that a misprint stands for, and
// a misfit that may be a mere extra mustn't take an absent edition's. So it goes in two rounds. The
// first reserves numbers for the editions, going by the misfits that need one whatever is reserved.
// The second chooses among all of the misfits, and what they don't take is lost.
part of gaps

fn Gap.share_out_numbers(edit self, marks: [Mark], misfits: [Mark], clues: [Clue]) {
  proved require is_by_day(marks) and numbers_between(@before, @after) >= 0
  proved require every mark in misfits {
    @before.day <= mark.day <= @after.day and misfits.count_of(mark) == 1
  }

  claim identical(self, Gap { ..old self, misprints: @misprints, lost: @lost, named: @named })

  claim @lost is not none and @counts_numbers(misfits) and @misprints.size <= misfits.size
  claim @names_lost_numbers() and @ignores_repeating_extras()
  claim @places_misfits(misfits)
  claim @lost == 0 or every mark in misfits {
    if @has_own_day(mark) and not @is_odd_extra(mark, clues) {
      any taker in @misprinted() { taker.day == mark.day }
    }
  }

  reserved = @reserve_for_editions(misfits, clues)
  takers = @takers(marks, misfits, clues, reserved)
  lost = numbers_between(@before, @after) - takers.size
  @lost = lost
  @named = reserved.named.first_items(lost)
  @misprints = @as_misprints(takers, @named, clues)
}

// The numbers of a gap that absent editions would bear.
data Reserved {
  named: List<Absence> = [],  // by number
  contested: Size = 0,  // how many more there are, which can't be put down to one edition each
}

fn Gap.reserve_for_editions(self, misfits: [Mark], clues: [Clue]) -> Reserved {
  var absent = @absent_editions(clues)
  if absent.is_empty() { return Reserved {} }

  // An odd extra is left out, since what it may take depends on what's reserved here.
  sure = @rank(misfits, clues, open_to_odd_extras: 0).first_call
  spoken_for = Set.of(@as_misprints(sure, [], clues).map(it => it.probably))
  absent.retain(it => not spoken_for.has(Run.of(it.number)))

  named = @nameable(absent, numbers_between(@before, @after) - sure.size)
  Reserved { named, contested: Set.of(absent.map(it => it.number)).size - named.size }
}

// Returns the absent editions that would each have a number to itself, by number.
fn Gap.nameable(self, absent: [Absence], lost: Size) -> List<Absence> {
  claim result.size <= lost and @could_name(result)

  claimants = absent
    .filter(it => @before.day <= it.day <= @after.day and @skips(it.number))
    .sorted_by(it => it.number)

  var named = List<Absence>()
  for at, it in claimants {
    is_shared =
      claimants.get(at - 1)?.number == it.number or claimants.get(at + 1)?.number == it.number
    if not is_shared { named.push(it) }
  }

  // If there are too many, a misprint has one of their numbers, and nothing says which.
  if named.size <= lost { named } else { [] }
}

// Returns the misfits that take a number, by day.
fn Gap.takers(
  self,
  marks: [Mark],
  misfits: [Mark],
  clues: [Clue],
  reserved: Reserved,
) -> List<Mark> {
  proved require is_by_day(marks) and numbers_between(@before, @after) >= 0
  claim result.size <= numbers_between(@before, @after) and result.size <= misfits.size
  claim every mark in result { result.count_of(mark) <= misfits.count_of(mark) }
  claim every mark in result { not @is_repeating_extra(mark) }
  claim @serves_own_days(
    result,
    misfits,
    clues,
    numbers_between(@before, @after) - reserved.named.size,
  )

  numbers = numbers_between(@before, @after)
  Ranks { first_call, others } =
    @rank(misfits, clues, open_to_odd_extras: numbers - reserved.named.size)
  if others.is_empty() { return first_call }
  left_over = @left_over(numbers - first_call.size, reserved, marks)
  (first_call + others.first_items(left_over)).sorted_by(mark => mark.day)
}

// A misfit has first call on a number if it has a day of its own, or the peers show its number. Any
// other may be an extra that has none, and would hide a lost issue if it took one, so it gets only
// what's left over.
data Ranks { first_call: List<Mark> = [], others: List<Mark> = [] }

// An odd extra may be on a holiday, so it has first call only until so many numbers are taken.
fn Gap.rank(self, misfits: [Mark], clues: [Clue], open_to_odd_extras: Int) -> Ranks {
  var ranks = Ranks {}
  for mark in misfits {
    if @is_repeating_extra(mark) { continue }
    shown = @shown_number(mark, clues)
    has_first_call = (@has_own_day(mark) and ranks.first_call.last()?.day != mark.day)
      or (shown is some(number) and @skips(number))
    if has_first_call
        and ranks.first_call.size < @numbers_open_to(mark, clues, open_to_odd_extras) {
      ranks.first_call.push(mark)
    } else if shown is none {
      ranks.others.push(mark)
    }
  }

  ranks
}

// Whether each misfit with a day of its own has a taker on that day, while numbers are open to it.
spec fn Gap.serves_own_days(
  self,
  takers: [Mark],
  misfits: [Mark],
  clues: [Clue],
  open_to_odd_extras: Int,
) -> Bool {
  every mark in misfits {
    open = if @is_odd_extra(mark, clues) {
      open_to_odd_extras
    } else {
      @after.number - @before.number - 1
    }

    if @has_own_day(mark) and takers.size < open {
      any taker in takers { taker.day == mark.day }
    }
  }
}

fn Gap.numbers_open_to(self, mark: Mark, clues: [Clue], open_to_odd_extras: Int) -> Int {
  if @is_odd_extra(mark, clues) { open_to_odd_extras } else { numbers_between(@before, @after) }
}

fn Gap.is_odd_extra(self, mark: Mark, clues: [Clue]) -> Bool {
  not @skips(mark.number) and absences.has_only_extras(clues, mark.day)
}

fn Gap.skips(self, number: Int) -> Bool { @before.number < number < @after.number }

// Returns how many of these numbers neither the absent editions nor the suspect days need.
fn Gap.left_over(self, numbers: Size, reserved: Reserved, marks: [Mark]) -> Size {
  proved require is_by_day(marks)

  (spare, per_day) = (numbers - reserved.named.size - reserved.contested, @schedule.per_day)
  if spare >= @suspect_days() * per_day { return spare - @suspect_days() * per_day }

  // A day needs all of its numbers, or else it's likelier to be a holiday. But it may have one that
  // an absent edition never bore, or its weekday may have fewer than the others.
  if spare < numbers { return 0 }
  for span in @suspects {
    for day in span.first..=min(span.last, span.first + 6) {
      if @schedule.is_due(day) and usually_has_fewer(marks, day, per_day) { return 0 }
    }
  }

  spare % per_day
}

// Whether this weekday is scanned in most of the six weeks each way, and never has so many numbers.
fn usually_has_fewer(marks: [Mark], day: Day, per_day: Int) -> Bool {
  proved require is_by_day(marks)

  // The calendar may end within six weeks.
  weeks = List.filled_by(13, week => day + 7 * (week - 6))
  counts = weeks.filter_map(it => marks_on(marks, try Day.of(it)).size)
  counts.count(it => it > 0) > 6 and counts.all(it => it < per_day)
}

// An extra on a day off often bears a neighbor's number, and needs none of its own.
fn Gap.is_repeating_extra(self, mark: Mark) -> Bool {
  is_repeat = mark.number == @before.number or mark.number == @after.number
  is_repeat and @before.day < mark.day < @after.day and not @by_eras.is_due(mark.day)
}

// A day off counts only if the number fits. Any other may be an extra that has no number, or a
// misdated page.
fn Gap.has_own_day(self, mark: Mark) -> Bool {
  @before.day < mark.day < @after.day and (@by_eras.is_due(mark.day) or @skips(mark.number))
}

// Says which numbers each taker may stand for. If the peers don't show it, it's counted from each
// end of the gap. Those agree, unless the gap hides a holiday or an extra.
fn Gap.as_misprints(self, takers: [Mark], named: [Absence], clues: [Clue]) -> List<Misprint> {
  Gap { before, after, .. } = self

  var lowest = before.number + 1, highest = after.number - 1
  for it in named {
    if it.number == lowest { lowest += 1 }
  }

  for it in reverse named {
    if it.number == highest { highest -= 1 }
  }

  var misprints = List<Misprint>()
  for at, mark in takers {
    if @shown_number(mark, clues) is some(number) {
      misprints.push(Misprint { mark, probably: Run.of(number) })
      continue
    }

    // The gap's other misprints need numbers too.
    (least, most) = (lowest + at, highest + 1 - takers.size + at)
    counting_up = before.number + 1 + @numbers_due_before(mark.day)
    counting_down = after.number - 1 - @numbers_due_after(mark.day)
    (a, b) = (counting_up.clamp(least, most), counting_down.clamp(least, most))
    misprints.push(Misprint { mark, probably: Run { first: min(a, b), last: max(a, b) } })
  }

  misprints
}

// Returns the absent editions that would bear one of its numbers.
fn Gap.absent_editions(self, clues: [Clue]) -> List<Absence> {
  var found = List<Absence>()
  for clue in clues {
    base = (@base(clue, clues) else @printed_base(clue)) else continue
    found.append(clue.absences(base, number => @skips(number)))
  }

  found
}

// Returns the number that a misfit stands for, if the peers show it. It may be another gap's.
fn Gap.shown_number(self, mark: Mark, clues: [Clue]) -> Int? {
  clue = try clue_on(clues, mark.day)
  correction = try clue.corrections.first_where(it => it.printed == mark.number)
  correction.offset + try @base(clue, clues)
}

// Returns what to add to a clue's offsets. A day with no believed number is placed by counting from
// both ends of the gap, which have to agree.
fn Gap.base(self, clue: Clue, clues: [Clue]) -> Int? {
  if clue.base is some(base) { return base }

  // The ends' own days may account for some of the numbers.
  var above = Int(@before.number), below = Int(@after.number)
  for end in [clues[0], clues[clues.size - 1]] {
    base = end.base else continue
    for number in end.offsets().map(it => base + it).filter(it => @skips(it)) {
      if end.day == @before.day { above = max(above, number) }
      if end.day == @after.day { below = min(below, number) }
    }
  }

  (least, most) = (above + 1 - try clue.offsets().min(), below - 1 - try clue.offsets().max())
  if least > most { return none }
  (up, down) = (least + @numbers_due_before(clue.day), most - @numbers_due_after(clue.day))

  // Holidays may explain a difference, but then a day with only extras could be one of them.
  if clue.has_only_extras and up != down { return none }
  if min(up, most) == max(down, least) { min(up, most) } else { none }
}

// Beside a small jump, a day may be doubted though its numbers suit each other and the gap.
fn Gap.printed_base(self, clue: Clue) -> Int? {
  first = try clue.corrections.first()
  base = first.printed - first.offset
  if clue.corrections.all(it => @skips(it.printed) and it.printed - it.offset == base) {
    base
  } else {
    none
  }
}

// Counts the numbers of the due days between the gap's start and this day.
fn Gap.numbers_due_before(self, day: Day) -> Int {
  @schedule.per_day * @schedule.count_due(@before.day + 1, day - 1)
}

fn Gap.numbers_due_after(self, day: Day) -> Int {
  @schedule.per_day * @schedule.count_due(day + 1, @after.day - 1)
}
