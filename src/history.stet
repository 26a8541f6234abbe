// Reconstructs a paper's publishing history from its scanned pages.
part proofs/history

import ./absences
import ./eras { Era }
import ./gaps { Gap }
import ./issues { Issue }
import ./misdated { Misdated }
import ./numbering
import ./schedule { Mark }
import ./series { Series }

pub data History {
  misdated: List<Misdated>,
  issues: List<Issue>,  // all the others, from which the rest is worked out
  believed: Set<Mark>,
  misfits: List<Mark>,
  eras: List<Era>,
  gaps: List<Gap>,
}

// In a run that's complete but for one misprint, from one believed issue to another, nothing is
// lost away from the misprint, and no more than one issue beside it.
spec fn History.survives_a_misprint(
  self,
  marks: [Mark],
  first: Int,
  wrong: Int,
  last: Int,
) -> Bool {
  not numbering.is_complete_but_for(marks, first, wrong, last)
    or not (@believed.has(marks[first]) and @believed.has(marks[last]))
    or every gap in @gaps {
      if marks[first..=last].has(gap.before) and marks[first..=last].has(gap.after) {
        loses_little(gap, marks[wrong])
      }
    }
}

spec fn loses_little(gap: Gap, misprint: Mark) -> Bool {
  if gap.before.day <= misprint.day <= gap.after.day {
    (gap.lost else 0) <= 1
  } else {
    gap.lost == 0
  }
}

pub fn History.of(paper: Series) -> History {
  claim misdated.divides(issues.assemble(paper.sheaves), result.issues, result.misdated)

  // A skipped date between consecutively numbered issues is never a suspect.
  claim every gap in result.gaps {
    every span in gap.suspects {
      gaps.spares_skipped_dates(issues.marks_of(result.issues), span)
    }
  }

  // From the first issue to the last, every skipped number and every due day is accounted for.
  spec all_marks = issues.marks_of(result.issues)
  claim gaps.cover(result.gaps, all_marks)
  claim every gap in result.gaps {
    result.believed.has(gap.before) and result.believed.has(gap.after)
  }

  claim every gap in result.gaps { gap.is_sound(all_marks, result.misfits) }
  claim every gap in result.gaps { gap.allows_for_eras(result.eras) }
  claim every mark in result.misfits {
    numbering.is_doubtful(mark, result.issues, result.believed.keys())
  }

  claim every mark in all_marks { result.believed.has(mark) or result.misfits.has(mark) }

  // However much is lost around it, a number isn't believed if it's out of order between neighbors
  // that agree.
  claim every i in 1..result.gaps.size {
    numbering.is_in_order(result.gaps[i - 1].before, result.gaps[i].before, result.gaps[i].after)
  }

  // The first and last issues are always believed, so this covers any complete collection.
  claim all_marks.size == 0
    or (result.believed.has(all_marks[0]) and result.believed.has(all_marks[all_marks.size - 1]))
  claim every first in 0..all_marks.size {
    every wrong in 0..all_marks.size {
      every last in 0..all_marks.size { result.survives_a_misprint(all_marks, first, wrong, last) }
    }
  }

  (kept, set_aside) = misdated.set_aside(issues.assemble(paper.sheaves), paper.sheaves)
  marks = issues.marks_of(kept)

  // It takes the eras to spot a misprint, and they're inferred better once the misprints are out.
  believed = numbering.believed(marks, eras.infer(marks))
  believed_marks = believed.map(at => marks[at])
  inferred = eras.infer(believed_marks)
  misfits = numbering.misfits(kept, believed_marks, inferred)
  absent = absences.find(kept, believed_marks, inferred)
  history = History {
    misdated: set_aside,
    issues: kept,
    believed: Set.of(believed_marks),
    misfits,
    eras: inferred,
    gaps: gaps.find(marks, believed, misfits, absent, inferred),
  }

  proof schedule.sorted_throughout(marks)
  proof misprints_are_survived(history, marks, believed)
  history
}
