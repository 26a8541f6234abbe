// The lists that archivists read. README.md explains each kind of line.
import ./days { Span, date }
import ./eras { Era }
import ./issues { Issue, Sheaf }

pub type Topic = issues | eras

// A line of a list, and the days that it's about.
data Line { span: Span, text: Text }

// Returns the lines that touch a period, in order of date. The period only selects lines, so the
// issues outside it still count as evidence.
pub fn list(sheaves: [Sheaf], topic: Topic, period: Span) -> List<Text> {
  found = issues.assemble(sheaves)
  var lines = match topic {
    :issues => found.map(issue => issue_line(issue))
    :eras => eras.infer(issues.marks_of(found)).map(era => era_line(era))
  }

  lines.retain(line => line.span.overlaps(period))
  lines.sort_by(line => line.span.first)
  lines.map(line => line.text)
}

fn issue_line(issue: Issue) -> Line { about("issue", issue, " pages={issue.pages.count()}") }

fn era_line(era: Era) -> Line {
  var text = "era {era.span.text()} {era.schedule.weekday_names()}"
  if era.schedule.per_day > 1 { text.add(" numbers-per-day={era.schedule.per_day}") }
  Line { span: era.span, text }
}

fn about(kind: Str, issue: Issue, details: Str = "") -> Line {
  Line {
    span: Span.of_day(issue.day),
    text: "{kind} {date(issue.day)} {issue.number} {issue.edition}{details}",
  }
}
