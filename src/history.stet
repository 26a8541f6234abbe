// Reconstructs a paper's publishing history from its scanned pages.
import ./eras { Era }
import ./gaps { Gap }
import ./issues { Issue, Sheaf }
import ./numbering
import ./schedule { Mark }

pub data History { issues: List<Issue>, believed: Set<Mark>, eras: List<Era>, gaps: List<Gap> }

pub fn History.of(sheaves: [Sheaf]) -> History {
  claim result.issues == issues.assemble(sheaves)

  // A skipped date between consecutively numbered issues is never a suspect.
  claim every gap in result.gaps {
    every span in gap.suspects {
      gaps.spares_skipped_dates(issues.marks_of(result.issues), span)
    }
  }

  assembled = issues.assemble(sheaves)
  marks = issues.marks_of(assembled)

  // It takes the eras to spot a misprint, and they're inferred better once the misprints are out.
  believed = numbering.believed(marks, eras.infer(marks))
  believed_marks = believed.map(at => marks[at])
  inferred = eras.infer(believed_marks)
  misfits = numbering.misfits(assembled, believed_marks, inferred)
  History {
    issues: assembled,
    believed: Set.of(believed_marks),
    eras: inferred,
    gaps: gaps.find(marks, believed, misfits, inferred),
  }
}
