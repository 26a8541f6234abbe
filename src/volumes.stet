// Divides a series into volumes, each of which has numbers of its own. Here and elsewhere, `starts`
// is the first day of each volume that's declared, in order.
import ./days { Day, Span }
import ./issues { Issue }
import ./schedule { Mark }

pub data Volume {
  days: Span,         // These stop at the series' first and last scanned dates.
  zero: Mark?,        // what it counts from, unless it has the series' first scanned date
  marks: List<Mark>,  // the zero, and then those of its issues
  is_closed: Bool,    // whether the series is scanned after it
}

// The marks have to be sorted.
pub fn divide(marks: [Mark], starts: [Day]) -> List<Volume> {
  if marks.is_empty() { return [] }
  (first, last) = (marks[0].day, marks[marks.size - 1].day)
  restarts = starts.filter(day => first < day <= last)
  List.filled_by(restarts.size + 1, at => {
    days = Span {
      first: if at == 0 { first } else { restarts[at - 1] },
      last: if at == restarts.size { last } else { restarts[at] - 1 },
    }

    zero: Mark? = if at == 0 { none } else { zero_before(days.first) }
    Volume { days, zero, marks: marks_in(days, zero, marks), is_closed: at < restarts.size }
  })
}

fn marks_in(days: Span, zero: Mark?, all: [Mark]) -> List<Mark> {
  var marks = List<Mark>()
  if zero is some(mark) { marks.push(mark) }
  marks.extend(days.select(all, mark => mark.day))
  marks
}

// This is always believed, since nothing follows to judge it by.
pub fn Volume.last_mark(self) -> Mark {
  @marks.last() else panic("a volume has a zero or an issue")
}

fn zero_before(start: Day) -> Mark { Mark { day: start - 1, number: 0 } }

fn begun_by(starts: [Day], day: Day) -> Size { starts.partition_point(start => start <= day) }

// Whether two days are of different volumes.
pub fn are_apart(starts: [Day], a: Day, b: Day) -> Bool {
  begun_by(starts, a) != begun_by(starts, b)
}

// Returns the zero that a mark counts from, if an earlier mark is of another volume.
pub fn zero_between(starts: [Day], before: Mark, after: Mark) -> Mark? {
  start = try starts[..begun_by(starts, after.day)].last()
  if before.day < start { zero_before(start) } else { none }
}

// Finds an issue's number on the volume's scanned day before or after its own, or in its zero. The
// issues have to be sorted by day.
pub fn Volume.same_number_nearby(self, issue: Issue, all: [Issue]) -> Mark? {
  own = @days.select(all, it => it.day)
  if @zero is some(zero) and zero.number == issue.number and own[0].day == issue.day { return zero }
  issues.same_number_nearby(issue, own)
}
