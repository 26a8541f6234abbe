// The lists that archivists read. README.md explains each kind of line.
part line_rules, proofs/report

import ./absences { Absence }
import ./days { Day, Span, date }
import ./endings { Ending }
import ./eras { Era }
import ./extras
import ./gaps { Gap }
import ./history { History, Tally }
import ./issues { Issue, Sheaf }
import ./lost_editions { LostEdition }
import ./lost_pages { LostPages }
import ./misdated { Misdated }
import ./mistakes { Mistake }
import ./pages { Page }
import ./runs { Run }
import ./series { Lengths, Numberings, Series, SeriesName, main_series }

pub type Topic = issues | eras | holidays | extras | hunt | mistakes

// A line of a list, and the days that it's about.
data Line { span: Span, text: Text }

// Returns the lines that touch a period, in order of date. The period only selects lines, so the
// issues outside it still count as evidence.
pub fn list(sheaves: [Sheaf], numberings: Numberings, topic: Topic, period: Span) -> List<Text> {
  // It has just the lines that each series gives alone.
  spec all = series.split(sheaves, numberings)
  claim every it in all {
    every line in lines_of(it, numberings.lengths, topic, period) {
      any text in result { is_labeled(text, line, it.name) }
    }
  }

  claim every text in result {
    any it in all {
      any line in lines_of(it, numberings.lengths, topic, period) {
        is_labeled(text, line, it.name)
      }
    }
  }

  var lines = series.split(sheaves, numberings).flat_map(it => {
    lines_of(it, numberings.lengths, topic, period).map(line => labeled(line, it.name))
  })

  lines.sort_by(line => line.span.first)
  lines.map(line => line.text)
}

fn labeled(line: Line, name: SeriesName) -> Line {
  claim is_labeled(result.text, line, name)

  if name == main_series { line } else { Line { ..line, text: "{line.text} series={name}" } }
}

fn lines_of(paper: Series, lengths: Lengths, topic: Topic, period: Span) -> List<Line> {
  spec history = History.of(paper)
  claim if topic is :issues {
    counts_each_issue(result, issues.assemble(paper.sheaves), period)
  }

  claim if topic is :mistakes { names_each_misdated(result, history.misdated, period) }
  claim if topic is :holidays { has_only_holidays(result, history.gaps()) }
  claim if topic is :hunt { hunts_all_that_is_lost(result, history, lengths, period) }
  claim if topic is :hunt { hunts_nothing_else(result, history, lengths) }

  // So a hunted date is either scanned or a suspect, and no suspect is skipped between
  // consecutively numbered issues of its volume.
  claim if topic is :hunt {
    every tally in history.tallies {
      every gap in tally.gaps {
        every span in gap.suspects { gaps.spares_skipped_dates(tally.volume.marks, span) }
      }
    }
  }

  match topic {
    :issues => issue_counts(issues.assemble(paper.sheaves), period)
    :eras => lines_in(period, History.of(paper).eras.map(era => era_line(era)))
    :holidays => holidays(History.of(paper).gaps(), period)
    :extras => extras_in(History.of(paper), period)
    :hunt => hunt(History.of(paper), lengths, period)
    :mistakes => mistakes_in(History.of(paper), period)
  }
}

// Returns the lines of NUMBERINGS.
pub fn declared(numberings: Numberings) -> List<Text> {
  numberings.series.map((edition, name) => "series {edition} {name}")
    + numberings.volumes.map(((name, day)) => "volume {name} {date(day)}")
    + numberings.lengths.map(((day, edition), length) => "length {date(day)} {edition} {length}")
}

fn issue_counts(found: [Issue], period: Span) -> List<Line> {
  claim counts_each_issue(result, found, period)

  lines_in(period, found.map(issue => issue_line(issue)))
}

fn holidays(found: [Gap], period: Span) -> List<Line> {
  claim has_only_holidays(result, found)

  lines_in(period, found.flat_map(gap => holiday_lines(gap)))
}

fn extras_in(history: History, period: Span) -> List<Line> {
  lines_in(period, extras.find(history.issues, history.eras).map(it => about("extra", it)))
}

fn hunt(history: History, lengths: Lengths, period: Span) -> List<Line> {
  proved require every tally in history.tallies {
    every gap in tally.gaps { gap.has_suspects_in_order() and gap.names_lost_numbers() }
  }

  claim hunts_all_that_is_lost(result, history, lengths, period)
  claim hunts_nothing_else(result, history, lengths)

  all_gaps = history.gaps()
  for_endings = history.tallies.filter_map(tally => ending_line(try tally.ending))
  for_gaps = all_gaps.filter_map(gap => lost_issues_line(gap))
  for_named = named_edition_lines(all_gaps)
  for_editions = lost_editions.find(history).map(lost => lost_edition_line(lost))
  for_pages = lost_pages.find(history.issues, lengths).map(lost => lost_pages_line(lost))
  proof lines_make_a_hunt(
    for_endings, for_gaps, for_named, for_editions, for_pages, history, lengths, period,
  )
  lines_in(period, for_endings + for_gaps + for_named + for_editions + for_pages)
}

fn mistakes_in(history: History, period: Span) -> List<Line> {
  claim names_each_misdated(result, history.misdated, period)

  lines_in(period, mistakes.find(history).map(mistake => mistake_line(mistake)))
}

fn lines_in(period: Span, take lines: List<Line>) -> List<Line> {
  claim selects(result, old lines, period)

  lines.retain(line => line.span.overlaps(period))
  lines
}

fn issue_line(issue: Issue) -> Line {
  claim gives_count(result.text, issue) and result.span == Span.of_day(issue.day)

  about("issue", issue, " pages={issue.pages.count()}")
}

fn era_line(era: Era) -> Line {
  var text = "era {era.span.text()} {era.schedule.weekday_names()}"
  if era.schedule.per_day > 1 { text.add(" numbers-per-day={era.schedule.per_day}") }
  Line { span: era.span, text }
}

fn holiday_lines(gap: Gap) -> List<Line> {
  claim every line in result {
    any span in gap.holidays { gives_holiday(line.text, span) }
  }

  gap.holidays.map(span => {
    Line {
      span,
      text: "holiday {span.text()} days={gap.schedule.count_due(span.first, span.last)}",
    }
  })
}

fn lost_issues_line(gap: Gap) -> Line? {
  proved require gap.has_suspects_in_order() and gap.names_lost_numbers()
  claim (result is not none) == has_quarry(gap)
  claim if result is some(line) { hunts_gap(line.text, gap) }
  claim if result is some(line) {
    every period: Span {
      if is_asked_for(gap, period) { touches(line.span, period) }
    }
  }

  if gap.unnamed() == 0 { return none }
  numbers = "numbers={runs_text(gap.unnamed_numbers())}"
  if gap.suspects.is_empty() {
    return Line {
      span: Span { first: gap.before.day, last: gap.after.day },
      text: "extras after={date(gap.before.day)} {numbers} count={try gap.unnamed()}",
    }
  }

  span = Span { first: gap.suspects[0].first, last: gap.suspects[gap.suspects.size - 1].last }
  dates = dates_text(gap.suspects)
  lost = gap.unnamed() else return Line { span, text: "unsure {dates} days={gap.suspect_days()}" }

  var text = "issues {dates} {numbers} count={lost}"
  extras = lost - gap.suspect_days() * gap.schedule.per_day
  holidays = gap.suspect_days() - lost.ceil_div(gap.schedule.per_day)
  if extras > 0 { text.add(" extras={extras}") }
  if holidays > 0 { text.add(" holidays={holidays}") }
  Line { span, text }
}

fn ending_line(ending: Ending) -> Line {
  claim hunts_ending(result.text, ending) and result.span == ending.suspects

  Line {
    span: ending.suspects,
    text: "unsure {ending.suspects.text()} days={ending.due_days} from={ending.next_number}",
  }
}

fn named_edition_lines(found: [Gap]) -> List<Line> {
  claim every line in result {
    any gap in found {
      any lost in gap.named { hunts_named(line.text, lost) }
    }
  }

  claim every gap in found {
    every lost in gap.named {
      any line in result {
        hunts_named(line.text, lost) and line.span == Span.of_day(lost.day)
      }
    }
  }

  found.flat_map(gap => gap.named.map(it => named_edition_line(it)))
}

fn named_edition_line(lost: Absence) -> Line {
  claim hunts_named(result.text, lost) and result.span == Span.of_day(lost.day)

  Line {
    span: Span.of_day(lost.day),
    text: "edition {date(lost.day)} {lost.edition} number={lost.number}",
  }
}

fn lost_edition_line(lost: LostEdition) -> Line {
  claim hunts_edition(result.text, lost.day)

  Line { span: Span.of_day(lost.day), text: "edition {date(lost.day)} {lost.edition}" }
}

fn lost_pages_line(lost: LostPages) -> Line {
  claim names_holes(result.text, lost.issue, lost.holes, may_guess: lost.tail is not none)
  claim result.span == Span.of_day(lost.issue.day)

  var details = ""
  if not lost.holes.is_empty() { details.add(" lost={runs_text(lost.holes)}") }
  if lost.tail is some(run) { details.add(" likely={run.text()}") }
  about("pages", lost.issue, details)
}

fn mistake_line(mistake: Mistake) -> Line {
  claim if mistake is :misdated(it) {
    names_misdated(result.text, it) and result.span == Span.of_day(it.issue.day)
  }

  match mistake {
    :misprint(issue, probably, lost_on) =>
      about("misprint", issue, " probably={probably.text()}{lost_on_text(lost_on)}")
    :repeat(issue) => about("repeat", issue)
    :stray(issue, lost_on) => about("stray", issue, lost_on_text(lost_on))
    :twin(issue, other) => about("twin", issue, " of={other}")
    :page(issue, sheaf) => about(
      "page",
      issue,
      " pages={sheaf.pages.numbers.map(page => "{page}").join(",")} printed={sheaf.number}",
    )
    :misdated(it) =>
      about("misdated", it.issue, " page={it.issue.pages.last()} probably={date(it.probably)}")
    :jump(before, after) => {
      span = Span { first: before.day, last: after.day }
      Line { span, text: "jump {span.text()} from={before.number} to={after.number}" }
    }
  }
}

fn lost_on_text(spans: [Span]) -> Text {
  if spans.is_empty() { "" } else { " lost-on={dates_text(spans)}" }
}

fn dates_text(spans: [Span]) -> Text {
  claim result == spelled_spans(spans)

  spans.map(span => span.text()).join(",")
}

fn runs_text(runs: [Run]) -> Text {
  claim result == spelled_runs(runs)

  runs.map(run => run.text()).join(",")
}

fn about(kind: Str, issue: Issue, details: Str = "") -> Line {
  Line {
    span: Span.of_day(issue.day),
    text: "{kind} {date(issue.day)} {issue.number} {issue.edition}{details}",
  }
}
