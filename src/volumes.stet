// Divides a series into volumes, each of which has numbers of its own. Here and elsewhere, `starts`
// is the first day of each volume that's declared, in order.
import ./days { Day, Span }
import ./issues { Issue }
import ./schedule { Mark }

pub data Volume {
  days: Span,         // These stop at the series' first and last scanned dates.
  zero: Mark?,        // what it counts from, unless it has the series' first scanned date
  marks: List<Mark>,  // the zero, and then those of its issues
  is_closed: Bool,    // whether the series is scanned after it
}

// Whether its marks are just its zero, if it has one, and then the series' marks of its days.
pub spec fn Volume.has_its_marks(self, all: [Mark]) -> Bool {
  (every i in 1..@marks.size { @marks[i - 1].is_before(@marks[i]) })
    and (every mark in all {
      if @days.has(mark.day) { @marks.has(mark) }
    })
    and (every mark in @marks { @zero == mark or (all.has(mark) and @days.has(mark.day)) })
    and if @zero is some(zero) {
      zero.number == 0 and zero.day == @days.first - 1 and @marks.first() == zero
    } else {
      true
    }
}

// Whether the volumes run from the first mark's day to the last's, and a new one begins on each
// start between those, and on no other day.
pub spec fn divides(marks: [Mark], starts: [Day], all: [Volume]) -> Bool {
  if marks.size == 0 { return all.size == 0 }
  all.size > 0
    and all[0].days.first == marks[0].day
    and all[all.size - 1].days.last == marks[marks.size - 1].day
    and (every i in 1..all.size {
      all[i].days.first == all[i - 1].days.last + 1 and starts.has(all[i].days.first)
    })
    and (every j in 0..all.size {
      every i in 0..j { all[i].days.last < all[j].days.first }
    })
    and every i, volume in all {
      volume.has_its_marks(marks)
        and (volume.zero is none) == (i == 0)
        and volume.is_closed == (i < all.size - 1)
        and every start in starts { not volume.days.first < start <= volume.days.last }
    }
}

pub fn divide(marks: [Mark], starts: [Day]) -> List<Volume> {
  proved require every i in 1..marks.size { marks[i - 1].is_before(marks[i]) }
  require every i in 1..starts.size { starts[i - 1] < starts[i] }
  claim divides(marks, starts, result)

  if marks.is_empty() { return [] }
  (first, last) = (marks[0].day, marks[marks.size - 1].day)
  restarts = starts.filter(day => first < day <= last)
  List.filled_by(restarts.size + 1, at => {
    days = Span {
      first: if at == 0 { first } else { restarts[at - 1] },
      last: if at == restarts.size { last } else { restarts[at] - 1 },
    }

    Volume.of(days, marks, has_zero: at > 0, is_closed: at < restarts.size)
  })
}

fn Volume.of(days: Span, all: [Mark], has_zero: Bool, is_closed: Bool) -> Volume {
  proved require every i in 1..all.size { all[i - 1].is_before(all[i]) }
  claim result.has_its_marks(all)
  claim result.days == days and (result.zero is not none) == has_zero
  claim result.is_closed == is_closed

  zero: Mark? = if has_zero { zero_before(days.first) } else { none }
  var marks = List<Mark>()
  if zero is some(mark) { marks.push(mark) }
  marks.extend(days.select(all, mark => mark.day))
  Volume { days, zero, marks, is_closed }
}

// This is always believed, since nothing follows to judge it by.
pub fn Volume.last_mark(self) -> Mark {
  @marks.last() else panic("a volume has a zero or an issue")
}

fn zero_before(start: Day) -> Mark { Mark { day: start - 1, number: 0 } }

fn begun_by(starts: [Day], day: Day) -> Size { starts.partition_point(start => start <= day) }

// Whether two days are of different volumes.
pub fn are_apart(starts: [Day], a: Day, b: Day) -> Bool {
  begun_by(starts, a) != begun_by(starts, b)
}

// Returns the zero that a day counts from, if an earlier day is of another volume.
pub fn zero_between(starts: [Day], before: Day, after: Day) -> Mark? {
  start = try starts[..begun_by(starts, after)].last()
  if before < start { zero_before(start) } else { none }
}

// Finds an issue's number on the volume's scanned day before or after its own, or in its zero. The
// issues have to be sorted by day.
pub fn Volume.same_number_nearby(self, issue: Issue, all: [Issue]) -> Mark? {
  own = @days.select(all, it => it.day)
  if @zero is some(zero) and zero.number == issue.number and own[0].day == issue.day { return zero }
  issues.same_number_nearby(issue, own)
}
