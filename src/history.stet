// Reconstructs a paper's publishing history from its scanned pages.
part proofs/history

import ./absences { Absence }
import ./days { Day }
import ./endings { Ending }
import ./eras { Era }
import ./gaps { Gap }
import ./issues { Issue }
import ./misdated { Misdated }
import ./numbering
import ./scan { Edition }
import ./schedule { Mark }
import ./series { Series }
import ./volumes { Volume }

pub data History {
  misdated: List<Misdated>,
  issues: List<Issue>,  // all the others, from which the rest is worked out
  eras: List<Era>,
  tallies: List<Tally>,
}

// What one volume's numbers show.
pub data Tally {
  volume: Volume,
  believed: Set<Mark>,
  misfits: List<Mark>,
  gaps: List<Gap>,
  ending: Ending?,
  late_editions: List<Edition>,  // those absent from its last scanned date, past its last number
}

spec fn Tally.is_sound(self, history: [Era]) -> Bool {
  marks = @volume.marks

  // A skipped date between consecutively numbered issues is never a suspect.
  spares_holidays = every gap in @gaps {
    every span in gap.suspects { gaps.spares_skipped_dates(marks, span) }
  }

  // From the first mark to the last, every skipped number and every due day is accounted for.
  is_complete = gaps.cover(@gaps, marks)
    and (every gap in @gaps { @believed.has(gap.before) and @believed.has(gap.after) })
    and (every gap in @gaps {
      gap.is_sound(marks, @misfits) and gap.allows_for_eras(history)
    })
    and every mark in marks { @believed.has(mark) or @misfits.has(mark) }

  // However much is lost around it, a number isn't believed if it's out of order between neighbors
  // that agree.
  is_in_order = every i in 1..@gaps.size {
    numbering.is_in_order(@gaps[i - 1].before, @gaps[i].before, @gaps[i].after)
  }

  // The first and last marks are always believed, so this covers any complete volume.
  survives_misprints = (marks.size == 0
      or (@believed.has(marks[0]) and @believed.has(marks[marks.size - 1])))
    and every first in 0..marks.size {
      every wrong in 0..marks.size {
        every last in 0..marks.size { @survives_a_misprint(marks, first, wrong, last) }
      }
    }

  spares_holidays and is_complete and is_in_order and survives_misprints
}

// In a run that's complete but for one misprint, from one believed issue to another, nothing is
// lost away from the misprint, and no more than one issue beside it.
spec fn Tally.survives_a_misprint(self, marks: [Mark], first: Int, wrong: Int, last: Int) -> Bool {
  not numbering.is_complete_but_for(marks, first, wrong, last)
    or not (@believed.has(marks[first]) and @believed.has(marks[last]))
    or every gap in @gaps {
      if marks[first..=last].has(gap.before) and marks[first..=last].has(gap.after) {
        loses_little(gap, marks[wrong])
      }
    }
}

spec fn loses_little(gap: Gap, misprint: Mark) -> Bool {
  if gap.before.day <= misprint.day <= gap.after.day {
    (gap.lost else 0) <= 1
  } else {
    gap.lost == 0
  }
}

pub fn History.of(paper: Series) -> History {
  claim misdated.divides(issues.assemble(paper.sheaves), result.issues, result.misdated)
  claim result.tallies.map(it => it.volume)
    == volumes.divide(issues.marks_of(result.issues), paper.starts)
  claim every tally in result.tallies { tally.is_sound(result.eras) }
  claim every tally in result.tallies {
    endings.is_ending_of(tally.ending, tally.volume, result.eras)
  }

  claim every tally in result.tallies {
    every mark in tally.misfits {
      numbering.is_doubtful(mark, result.issues, tally.believed.keys())
    }
  }

  (kept, set_aside) =
    misdated.set_aside(issues.assemble(paper.sheaves), paper.sheaves, paper.starts)
  marks = issues.marks_of(kept)
  divided = volumes.divide(marks, paper.starts)

  // It takes the eras to spot a misprint, and they're inferred better once the misprints are out.
  rough = eras.infer(marks, paper.starts)
  paths = divided.map(volume => numbering.believed(volume.marks, rough))
  believed = believed_issues(divided, paths)
  inferred = eras.infer(believed, paper.starts)
  misfits = numbering.misfits(kept, believed, inferred)
  absent = absences.find(kept, believed, inferred, paper.starts)
  tallies =
    List.filled_by(divided.size, at => Tally.of(divided[at], paths[at], misfits, absent, inferred))

  History { misdated: set_aside, issues: kept, eras: inferred, tallies }
}

// Returns the marks on each volume's path, other than its zero.
fn believed_issues(divided: [Volume], paths: [List<Size>]) -> List<Mark> {
  var believed = List<Mark>()
  for at, volume in divided {
    believed.append(paths[at].map(it => volume.marks[it]).filter(it => volume.days.has(it.day)))
  }

  believed
}

// The path has the positions of the marks to believe. The rest is the whole series', by day.
fn Tally.of(
  volume: Volume,
  path: [Size],
  all_misfits: [Mark],
  all_absent: [Absence],
  history: [Era],
) -> Tally {
  claim result.is_sound(history)
  claim endings.is_ending_of(result.ending, volume, history)

  misfits = volume.days.select(all_misfits, it => it.day)
  absent = volume.days.select(all_absent, it => it.day)
  tally = Tally {
    volume,
    believed: Set.of(path.map(at => volume.marks[at])),
    misfits,
    gaps: gaps.find(volume.marks, path, misfits, absent, history),
    ending: endings.find(volume, history),
    late_editions: endings.late_editions(volume, absent),
  }

  proof schedule.sorted_throughout(volume.marks)
  proof misprints_are_survived(tally, volume.marks, path)
  tally
}

// The day has to be from the first scanned date to the last.
pub fn History.tally_on(self, day: Day) -> read Tally {
  @tallies[@tallies.partition_point(it => it.volume.days.last < day)]
}

pub fn History.gaps(self) -> List<Gap> { @tallies.flat_map(tally => tally.gaps) }

pub fn History.endings(self) -> List<Ending> { @tallies.filter_map(tally => tally.ending) }
