// Reconstructs a paper's publishing history from its scanned pages.
part proofs/history

import ./absences { Clue }
import ./days { Day }
import ./endings { Ending }
import ./eras { Era }
import ./gaps { Gap }
import ./issues { Issue }
import ./misdated { Misdated }
import ./numbering
import ./schedule { Mark }
import ./series { Series }
import ./volumes { Volume }

pub data History {
  misdated: List<Misdated>,
  issues: List<Issue>,  // all the others, from which the rest is worked out
  eras: List<Era>,
  clues: List<Clue>,  // by day
  tallies: List<Tally>,
}

// What one volume's numbers show.
pub data Tally {
  volume: Volume,
  believed: Set<Mark>,
  misfits: List<Mark>,
  gaps: List<Gap>,
  ending: Ending?,
}

spec fn Tally.is_sound(self, eras: [Era]) -> Bool {
  marks = @volume.marks

  // A skipped date between consecutively numbered issues is never a suspect.
  spares_holidays = every gap in @gaps {
    every span in gap.suspects { gaps.spares_skipped_dates(marks, span) }
  }

  // From the first mark to the last, every skipped number and every due day is accounted for.
  is_complete = gaps.cover(@gaps, marks)
    and (every gap in @gaps { @believed.has(gap.before) and @believed.has(gap.after) })
    and (every gap in @gaps { gap.is_sound(marks, @misfits, eras) })
    and every mark in marks { @believed.has(mark) or @misfits.has(mark) }

  // However much is lost around it, a number isn't believed if it's out of order between neighbors
  // that agree.
  is_in_order = every i in 1..@gaps.size {
    numbering.is_in_order(@gaps[i - 1].before, @gaps[i].before, @gaps[i].after)
  }

  // The first and last marks are always believed, so this covers any complete volume.
  survives_misprints = (marks.size == 0
      or (@believed.has(marks[0]) and @believed.has(marks[marks.size - 1])))
    and every first in 0..marks.size {
      every wrong in 0..marks.size {
        every last in 0..marks.size { @survives_a_misprint(marks, first, wrong, last) }
      }
    }

  spares_holidays and is_complete and is_in_order and survives_misprints
}

// In a run that's complete but for one misprint, from one believed issue to another, nothing is
// lost away from the misprint, and no more than one issue beside it.
spec fn Tally.survives_a_misprint(self, marks: [Mark], first: Int, wrong: Int, last: Int) -> Bool {
  not numbering.is_complete_but_for(marks, first, wrong, last)
    or not (@believed.has(marks[first]) and @believed.has(marks[last]))
    or every gap in @gaps {
      if marks[first..=last].has(gap.before) and marks[first..=last].has(gap.after) {
        loses_little(gap, marks[wrong])
      }
    }
}

spec fn loses_little(gap: Gap, misprint: Mark) -> Bool {
  if gap.before.day <= misprint.day <= gap.after.day {
    (gap.lost else 0) <= 1
  } else {
    gap.lost == 0
  }
}

pub fn History.of(paper: Series) -> History {
  claim misdated.divides(issues.assemble(paper.sheaves), result.issues, result.misdated)
  claim volumes.divides(
    issues.marks_of(result.issues),
    paper.starts,
    result.tallies.map(tally => tally.volume),
  )
  claim every tally in result.tallies { tally.is_sound(result.eras) }
  claim every tally in result.tallies {
    endings.is_ending_of(tally.ending, tally.volume, result.eras)
  }

  claim every tally in result.tallies {
    every mark in tally.misfits {
      numbering.is_doubtful(mark, result.issues, tally.believed.keys())
    }
  }

  (kept, set_aside) =
    misdated.set_aside(issues.assemble(paper.sheaves), paper.sheaves, paper.starts)
  marks = issues.marks_of(kept)
  divided = volumes.divide(marks, paper.starts)

  // It takes the eras to spot a misprint, and they're inferred better once the misprints are out.
  rough = eras.infer(marks, paper.starts)
  readings = divided.map(volume => Reading.of(volume, rough))
  believed = believed_issues(readings)
  inferred = eras.infer(believed, paper.starts)
  misfits = numbering.misfits(kept, believed, inferred)
  clues = absences.find(kept, believed, misfits, inferred, paper.starts)
  proof misfits_suit_readings(readings, marks, believed, misfits)
  tallies = tallies_of(readings, misfits, clues, inferred)
  proof misfits_stay_doubtful(tallies, readings, kept, believed, misfits, inferred)
  History { misdated: set_aside, issues: kept, eras: inferred, clues, tallies }
}

// A volume, and the positions of the marks to believe in it.
data Reading { volume: Volume, path: List<Size> }

fn Reading.of(volume: Volume, eras: [Era]) -> Reading {
  claim result.volume == volume and result.is_sound()

  Reading { volume, path: numbering.believed(volume.marks, eras) }
}

fn believed_issues(readings: [Reading]) -> List<Mark> {
  claim every mark: Mark {
    result.has(mark) == any it in readings { it.believes(mark) and it.volume.days.has(mark.day) }
  }

  readings.flat_map(reading => reading.believed_issues())
}

// This leaves out the zero.
fn Reading.believed_issues(self) -> List<Mark> {
  claim every mark: Mark {
    result.has(mark) == (@believes(mark) and @volume.days.has(mark.day))
  }

  @path.map(at => @volume.marks[at]).filter(mark => @volume.days.has(mark.day))
}

// The clues have to be sorted by day.
fn tallies_of(readings: [Reading], misfits: [Mark], clues: [Clue], eras: [Era]) -> List<Tally> {
  require every i in 1..misfits.size { misfits[i - 1].is_before(misfits[i]) }
  proved require every reading in readings { reading.is_sound() and reading.suits(misfits) }
  claim result.size == readings.size
  claim every i, tally in result { tally.is_of(readings[i], misfits, eras) }

  // This is much quicker to prove as a loop than as a `map`.
  var tallies = List<Tally>()
  for reading in readings {
    invariant every i, tally in tallies { tally.is_of(readings[i], misfits, eras) }

    tallies.push(Tally.of(reading, misfits, clues, eras))
  }

  tallies
}

fn Tally.of(reading: Reading, all_misfits: [Mark], all_clues: [Clue], eras: [Era]) -> Tally {
  proved require every i in 1..all_misfits.size { all_misfits[i - 1].is_before(all_misfits[i]) }
  proved require reading.is_sound() and reading.suits(all_misfits)
  claim result.is_of(reading, all_misfits, eras)

  Reading { volume, path } = reading
  proof schedule.sorted_throughout(all_misfits)
  misfits = volume.days.select(all_misfits, it => it.day)
  clues = volume.days.select(all_clues, it => it.day)
  tally = Tally {
    volume,
    believed: Set.of(path.map(at => volume.marks[at])),
    misfits,
    gaps: gaps.find(volume.marks, path, misfits, clues, eras),
    ending: endings.find(volume, eras),
  }

  proof schedule.sorted_throughout(volume.marks)
  proof misprints_are_survived(tally, volume.marks, path)
  tally
}

// The day has to be from the first scanned date to the last.
pub fn History.tally_on(self, day: Day) -> read Tally {
  @tallies[@tallies.partition_point(it => it.volume.days.last < day)]
}

// Returns the gaps that begin on a day, end on it or run over it.
pub fn Tally.gaps_beside(self, day: Day) -> [Gap] {
  from = @gaps.partition_point(gap => gap.after.day < day)
  @gaps[from..@gaps.partition_point(gap => gap.before.day <= day)]
}

pub fn History.gaps(self) -> List<Gap> {
  claim every gap in result {
    any tally in @tallies { tally.gaps.has(gap) }
  }

  claim every tally in @tallies {
    every gap in tally.gaps { result.has(gap) }
  }

  @tallies.flat_map(tally => tally.gaps)
}
