// Reconstructs a paper's publishing history from its scanned pages.
import ./eras { Era }
import ./gaps { Gap }
import ./issues { Issue, Sheaf }
import ./numbering
import ./schedule { Mark }

pub data History {
  issues: List<Issue>,
  believed: Set<Mark>,
  misfits: List<Mark>,
  eras: List<Era>,
  gaps: List<Gap>,
}

pub fn History.of(sheaves: [Sheaf]) -> History {
  claim result.issues == issues.assemble(sheaves)

  // A skipped date between consecutively numbered issues is never a suspect.
  claim every gap in result.gaps {
    every span in gap.suspects {
      gaps.spares_skipped_dates(issues.marks_of(result.issues), span)
    }
  }

  // From the first issue to the last, every skipped number and every due day is accounted for.
  spec all_marks = issues.marks_of(result.issues)
  claim gaps.cover(result.gaps, all_marks)
  claim every gap in result.gaps { gap.is_sound(all_marks, result.misfits) }
  claim every gap in result.gaps { gap.schedule == eras.schedule_on(result.eras, gap.after.day) }
  claim every mark in result.misfits {
    numbering.is_doubtful(mark, result.issues, result.believed.keys())
  }

  assembled = issues.assemble(sheaves)
  marks = issues.marks_of(assembled)

  // It takes the eras to spot a misprint, and they're inferred better once the misprints are out.
  believed = numbering.believed(marks, eras.infer(marks))
  believed_marks = believed.map(at => marks[at])
  inferred = eras.infer(believed_marks)
  misfits = numbering.misfits(assembled, believed_marks, inferred)
  History {
    issues: assembled,
    believed: Set.of(believed_marks),
    misfits,
    eras: inferred,
    gaps: gaps.find(marks, believed, misfits, inferred),
  }
}
