// Reconstructs a paper's publishing history from its scanned pages.
import ./eras { Era }
import ./gaps { Gap }
import ./issues { Issue, Sheaf }

pub data History { issues: List<Issue>, eras: List<Era>, gaps: List<Gap> }

pub fn History.of(sheaves: [Sheaf]) -> History {
  assembled = issues.assemble(sheaves)
  marks = issues.marks_of(assembled)
  inferred = eras.infer(marks)
  History { issues: assembled, eras: inferred, gaps: gaps.find(marks, inferred) }
}
