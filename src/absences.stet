// Works out which number an edition would bear, on a scanned day that lacks it or has it
// misprinted.
import ./days { Day, Span }
import ./eras { Era, schedule_on }
import ./issues { Issue }
import ./peers { PeerNumbers, Peers }
import ./scan { Edition, Number }
import ./schedule { Mark, Schedule, numbers_between }
import ./volumes

// A regular edition that's absent from a due day, and the issue number that it would bear. It's
// only lost if a gap has lost that number, or if it falls in a jump or after its volume's last.
pub data Absence { day: Day, edition: Edition, number: Int }

// What the peers show of a scanned due day. They only show how far apart its numbers are, so each
// is given as an offset from the day's base.
pub data Clue {
  day: Day,
  has_only_extras: Bool,
  base: Int?,  // If no number of the day is believed, it's left to the gap around it to find one.
  vacancies: List<Vacancy> = [],
  corrections: List<Correction> = [],
}

// Where an absent edition belongs in its day.
pub data Vacancy { edition: Edition, offset: Int }

// Where a misfit belongs in its day.
pub data Correction { printed: Number, offset: Int }

// Returns the offsets of the numbers that the day needs, besides those that are believed.
pub fn Clue.offsets(self) -> List<Int> {
  @vacancies.map(it => it.offset) + @corrections.map(it => it.offset)
}

// Returns the absent editions whose numbers, counted from this base, are wanted.
pub inline fn Clue.absences(self, base: Int, is_wanted: fn(Int) -> Bool) -> List<Absence> {
  @vacancies.filter_map(it => {
    number = base + it.offset
    if is_wanted(number) { Absence { day: @day, edition: it.edition, number } } else { none }
  })
}

// The clues have to be sorted by day.
pub fn clue_on(clues: [Clue], day: Day) -> read Clue? {
  clue = try clues.get(clues.partition_point(it => it.day < day))
  if clue.day == day { clue } else { none }
}

pub fn has_only_extras(clues: [Clue], day: Day) -> Bool {
  clue_on(clues, day)?.has_only_extras == true
}

// Returns a clue for each due day that has a misfit, or where the numbering doesn't run on. The
// believed marks have to be sorted, and the result is sorted by day.
pub fn find(
  issues: [Issue],
  believed: [Mark],
  misfits: [Mark],
  eras: [Era],
  starts: [Day],
) -> List<Clue> {
  var doubtful_days = Set.of(misfits.map(it => it.day))
  for at in 1..believed.size {
    (before, after) = (believed[at - 1], believed[at])
    is_restart = volumes.are_apart(starts, before.day, after.day)
    if is_restart or numbers_between(before, after) != 0 {
      doubtful_days.extend([before.day, after.day])
    }
  }

  peers.flat_map_days(issues, (today, others) => {
    day = today[0].day
    schedule = schedule_on(eras, day)
    if not (doubtful_days.has(day) and schedule.is_due(day)) { return [] }
    doubted = Span.of_day(day).select(misfits, it => it.day)
    [Clue.of(today, others, Believed.around(day, believed, starts), doubted, schedule)]
  })
}

// A day's believed marks, and the nearest of its volume on each side.
data Believed { before: Mark?, own: [Mark], after: Mark? }

fn Believed.around(day: Day, all: [Mark], starts: [Day]) -> Believed {
  before = days.nearest_before(day, all, it => it.day).last()
  after = days.nearest_after(day, all, it => it.day).first()
  is_last = after is some(next) and volumes.are_apart(starts, day, next.day)
  Believed {
    before: before.map(it => volumes.zero_between(starts, it.day, day) else it),
    own: Span.of_day(day).select(all, it => it.day),
    after: if is_last { none } else { after },
  }
}

fn Believed.base(self) -> Int? { @own.first().map(it => Int(it.number)) }

fn Believed.skips(self, number: Int) -> Bool {
  at = @own.partition_point(it => it.number < number)
  (@own.get(at - 1) else @before) is some(below)
    and (@own.get(at) else @after) is some(above)
    and below.number < number < above.number
}

fn Believed.borders_on(self, number: Int) -> Bool {
  @before?.number == number or @after?.number == number
}

fn Believed.has_jump(self, schedule: Schedule) -> Bool {
  for at in 1..@own.size {
    if not schedule.can_lead(@own[at - 1], @own[at]) { return true }
  }

  false
}

fn Clue.of(
  today: [Issue],
  others: Peers,
  believed: Believed,
  misfits: [Mark],
  schedule: Schedule,
) -> Clue {
  day = today[0].day
  blank = Clue {
    day,
    has_only_extras: not today.any(it => others.is_regular(it.edition)),
    base: believed.base(),
  }

  // An edition that has ended, or only comes now and then, mustn't be given the number of the next
  // day's lost issue. So the day has to have room for it, or the peers to have it as a rule.
  has_room = 0 < believed.own.size < schedule.per_day
  var lacking = peers.absent_from(today, others.earlier + others.later)
  lacking.retain(it => others.is_regular(it) and (has_room or others.is_usual(it)))
  if lacking.is_empty() and misfits.is_empty() { return blank }

  known = guides_on(today, lacking, believed, others)
  guides = Guides { known, others, has_jump: believed.has_jump(schedule) }
  corrections = corrections_on(today, misfits, guides, believed) else return blank
  vacancies =
    lacking.filter_map(edition => Vacancy { edition, offset: try guides.offset_of(edition) })
  clue = Clue { ..blank, vacancies, corrections }

  // Where a day has just one number, its misfit takes that, whichever edition it is.
  if clue.base is none and clue.offsets().min() == clue.offsets().max() { blank } else { clue }
}

// Returns none if a misfit would stand for a neighboring day's number, which shows that its own day
// had fewer editions than the peers.
fn corrections_on(
  today: [Issue],
  misfits: [Mark],
  guides: Guides,
  believed: Believed,
) -> List<Correction>? {
  var found = List<Correction>()
  for issue in today {
    if not misfits.has(issue.mark()) { continue }
    offset = guides.offset_of(issue.edition, is_doubted: true) else continue
    if believed.base() is some(base) and not believed.skips(base + offset) {
      if base + offset != issue.number and believed.borders_on(base + offset) { return none }
    } else if found.all(it => it.offset != offset) {
      found.push(Correction { printed: issue.number, offset })
    }
  }

  // If two editions bear one number, and either could be the misprint, nothing shows which is.
  found.filter(one => found.count(it => it.printed == one.printed) == 1)
}

// The editions of a day from whose numbers the others are counted.
data Guides { known: List<Guide>, others: Peers, has_jump: Bool }
data Guide { edition: Str, offset: Int, on_peers: PeerNumbers }

fn Guide.of(edition: Str, offset: Int, others: Peers) -> Guide {
  Guide { edition, offset, on_peers: others.numbers_of(edition) }
}

// The guides are the believed editions. If there are none, an absent one marks the base.
fn guides_on(today: [Issue], lacking: [Edition], believed: Believed, others: Peers) -> List<Guide> {
  base = believed.base() else return lacking.first_items(1).map(it => Guide.of(it, 0, others))
  today.filter_map(it => {
    if believed.own.has(it.mark()) { Guide.of(it.edition, it.number - base, others) } else { none }
  })
}

// They have to agree, except that if the numbering jumps between them, only the nearest count. An
// edition that's doubted is no guide to its own number.
fn Guides.offset_of(self, edition: Str, is_doubted: Bool = false) -> Int? {
  own = @others.numbers_of(edition)
  var shown = @known.filter_map(guide => {
    if is_doubted and guide.edition == edition { return none }
    lead = try own.lead_over(guide.on_peers)
    (lead.abs(), guide.offset + lead)
  })

  (nearest, offset) = try shown.min()
  if @has_jump { shown.retain(((distance, _)) => distance == nearest) }
  if shown.all(it => it.1 == offset) { offset } else { none }
}
