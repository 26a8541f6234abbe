// The lists that archivists read. README.md explains each kind of line.
import ./days { Span, date }
import ./editions { LostEdition }
import ./eras { Era }
import ./gaps { Gap }
import ./history { History }
import ./issues { Issue, Sheaf }
import ./lost_pages { LostPages }
import ./mistakes { Mistake }

pub type Topic = issues | eras | holidays | extras | hunt | mistakes

// A line of a list, and the days that it's about.
data Line { span: Span, text: Text }

// Returns the lines that touch a period, in order of date. The period only selects lines, so the
// issues outside it still count as evidence.
pub fn list(sheaves: [Sheaf], topic: Topic, period: Span) -> List<Text> {
  // ISSUES has a line for each issue of the period and no other, and it gives that issue's count.
  spec history = History.of(sheaves)
  claim if topic is :issues {
    every issue in history.issues {
      if period.first <= issue.day <= period.last { result.has(count_text(issue)) }
    }
  }

  claim if topic is :issues {
    every text in result {
      any issue in history.issues { text == count_text(issue) }
    }
  }

  lines_in(period, all_lines(History.of(sheaves), topic))
}

fn all_lines(history: History, topic: Topic) -> List<Line> {
  claim if topic is :issues {
    result.size == history.issues.size and every at, issue in history.issues {
      result[at].text == count_text(issue) and result[at].span == Span.of_day(issue.day)
    }
  }

  match topic {
    :issues => history.issues.map(issue => issue_line(issue))
    :eras => history.eras.map(era => era_line(era))
    :holidays => history.gaps.flat_map(gap => holiday_lines(gap))
    :extras => editions.extras(history.issues, history.eras).map(issue => about("extra", issue))
    :hunt => history.gaps.filter_map(gap => lost_issues_line(gap))
      + editions.lost(history.issues).map(lost => lost_edition_line(lost))
      + lost_pages.find(history.issues).map(lost => lost_pages_line(lost))
    :mistakes => mistakes.find(history).map(mistake => mistake_line(mistake))
  }
}

fn lines_in(period: Span, take lines: List<Line>) -> List<Text> {
  claim every line in old lines {
    if touches(line.span, period) { result.has(line.text) }
  }

  claim every text in result {
    any line in old lines { line.text == text and touches(line.span, period) }
  }

  lines.retain(line => line.span.overlaps(period))
  lines.sort_by(line => line.span.first)
  lines.map(line => line.text)
}

spec fn touches(span: Span, period: Span) -> Bool {
  max(span.first, period.first) <= min(span.last, period.last)
}

spec fn count_text(issue: Issue) -> [u8] {
  "issue {date(issue.day)} {issue.number} {issue.edition} pages={issue.pages.numbers.size}"
}

fn issue_line(issue: Issue) -> Line {
  claim result.text == count_text(issue) and result.span == Span.of_day(issue.day)

  about("issue", issue, " pages={issue.pages.count()}")
}

fn era_line(era: Era) -> Line {
  var text = "era {era.span.text()} {era.schedule.weekday_names()}"
  if era.schedule.per_day > 1 { text.add(" numbers-per-day={era.schedule.per_day}") }
  Line { span: era.span, text }
}

fn holiday_lines(gap: Gap) -> List<Line> {
  gap.holidays.map(span => {
    Line {
      span,
      text: "holiday {span.text()} days={gap.schedule.count_due(span.first, span.last)}",
    }
  })
}

fn lost_issues_line(gap: Gap) -> Line? {
  if gap.lost == 0 { return none }
  numbers = "numbers={range_text(gap.before.number + 1, gap.after.number - 1)}"
  if gap.suspects.is_empty() {
    return Line {
      span: Span { first: gap.before.day, last: gap.after.day },
      text: "extras after={date(gap.before.day)} {numbers} count={try gap.lost}",
    }
  }

  span = Span { first: gap.suspects[0].first, last: gap.suspects[gap.suspects.size - 1].last }
  dates = dates_text(gap.suspects)
  lost = gap.lost else return Line { span, text: "unsure {dates} days={gap.suspect_days()}" }

  var text = "issues {dates} {numbers} count={lost}"
  extras = lost - gap.suspect_days() * gap.schedule.per_day
  holidays = gap.suspect_days() - lost.ceil_div(gap.schedule.per_day)
  if extras > 0 { text.add(" extras={extras}") }
  if holidays > 0 { text.add(" holidays={holidays}") }
  Line { span, text }
}

fn lost_edition_line(lost: LostEdition) -> Line {
  Line { span: Span.of_day(lost.day), text: "edition {date(lost.day)} {lost.edition}" }
}

fn lost_pages_line(lost: LostPages) -> Line {
  var details = ""
  if not lost.holes.is_empty() {
    details.add(" lost={lost.holes.map(run => range_text(run.first, run.last)).join(",")}")
  }

  if lost.tail is some(run) { details.add(" likely={range_text(run.first, run.last)}") }
  about("pages", lost.issue, details)
}

fn mistake_line(mistake: Mistake) -> Line {
  match mistake {
    :misprint(issue, low, high) => about("misprint", issue, " probably={range_text(low, high)}")
    :repeat(issue) => about("repeat", issue)
    :stray(issue, none) => about("stray", issue)
    :stray(issue, some(home)) => about("stray", issue, " lost-on={dates_text(home.suspects)}")
    :twin(issue, other) => about("twin", issue, " of={other}")
    :page(issue, sheaf) => about(
      "page",
      issue,
      " pages={sheaf.pages.numbers.map(page => "{page}").join(",")} printed={sheaf.number}",
    )
    :jump(before, after) => {
      span = Span { first: before.day, last: after.day }
      Line { span, text: "jump {span.text()} from={before.number} to={after.number}" }
    }
  }
}

fn dates_text(spans: [Span]) -> Text { spans.map(span => span.text()).join(",") }

fn range_text(first: Int, last: Int) -> Text {
  if first == last { "{first}" } else { "{first}..{last}" }
}

fn about(kind: Str, issue: Issue, details: Str = "") -> Line {
  Line {
    span: Span.of_day(issue.day),
    text: "{kind} {date(issue.day)} {issue.number} {issue.edition}{details}",
  }
}
