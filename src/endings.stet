// Nobody knows a volume's last number, so what follows its last scanned issue can't be counted.
import ./days { Day, Span }
import ./eras { Era, may_be_due, schedule_between }
import ./volumes { Volume }

// The due days that a volume has left after its last scanned date.
pub data Ending {
  suspects: Span,  // from the first of them to the last
  due_days: Int,
  next_number: Int,
}

// Whether a volume may still have appeared on this day, after its last mark and before the next
// volume.
pub spec fn is_left_over(day: Day, volume: Volume, eras: [Era]) -> Bool {
  last = volume.marks.last() else return false
  volume.is_closed
    and last.day < day <= volume.days.last
    and may_be_due(eras, last.day, volume.days.last, day)
}

// Whether it has each day that's left over, and no day that's scanned or of another volume.
pub spec fn is_ending_of(ending: Ending?, volume: Volume, eras: [Era]) -> Bool {
  (every day: Day {
    if is_left_over(day, volume, eras) { ending is some(it) and it.suspects.has(day) }
  })
    and if ending is some(it) {
      volume.is_closed
        and volume.marks.last() is some(last)
        and last.day < it.suspects.first
        and it.suspects.last <= volume.days.last
        and it.next_number == last.number + 1
    } else {
      true
    }
}

pub fn find(volume: Volume, eras: [Era]) -> Ending? {
  claim is_ending_of(result, volume, eras)

  if not volume.is_closed { return none }
  last = volume.last_mark()
  schedule = schedule_between(eras, last.day, volume.days.last)
  suspects = try schedule.due_between(last.day, volume.days.last + 1)
  Ending {
    suspects,
    due_days: schedule.count_due(suspects.first, suspects.last),
    next_number: last.number + 1,
  }
}

// Whether a lost issue would be of a volume's last scanned date, and bear a number after its last.
// No gap can show that loss.
pub fn hides(volume: Volume, day: Day, number: Int) -> Bool {
  last = volume.last_mark()
  volume.is_closed and day == last.day and number > last.number
}
