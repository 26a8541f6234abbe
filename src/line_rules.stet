// Says what the lists' lines have to say. The wording is spelled out again here, on purpose, so
// that a slip in the code that writes a date or a number isn't also in the claims.
part of report

spec fn is_labeled(text: [u8], line: Line, name: SeriesName) -> Bool {
  if name == "main" { text == line.text } else { text == "{line.text} series={name}" }
}

// There's a line for each issue of the period, with its count, and no line is for anything else.
spec fn counts_each_issue(lines: [Line], found: [Issue], period: Span) -> Bool {
  (every line in lines {
    any issue in found { gives_count(line.text, issue) }
  })
    and every issue in found {
      if period.first <= issue.day <= period.last {
        any line in lines { gives_count(line.text, issue) }
      }
    }
}

spec fn names_each_misdated(lines: [Line], found: [Misdated], period: Span) -> Bool {
  every it in found {
    if period.first <= it.issue.day <= period.last {
      any line in lines { names_misdated(line.text, it) }
    }
  }
}

spec fn has_only_holidays(lines: [Line], found: [Gap]) -> Bool {
  every line in lines {
    any gap in found {
      any span in gap.holidays { gives_holiday(line.text, span) }
    }
  }
}

// Every lost issue of the period is hunted, and so is every volume's ending, and every page that an
// issue lacks.
spec fn hunts_all_that_is_lost(
  lines: [Line],
  history: History,
  lengths: Lengths,
  period: Span,
) -> Bool {
  (every tally in history.tallies {
    every gap in tally.gaps {
      if has_quarry(gap) and is_asked_for(gap, period) {
        any line in lines { hunts_gap(line.text, gap) }
      }
    }
  })
    and (every tally in history.tallies {
      every gap in tally.gaps {
        every lost in gap.named {
          if period.first <= lost.day <= period.last {
            any line in lines { hunts_named(line.text, lost) }
          }
        }
      }
    })
    and (every tally in history.tallies {
      if tally.ending is some(ending) and touches(ending.suspects, period) {
        any line in lines { hunts_ending(line.text, ending) }
      }
    })
    and every issue in history.issues {
      if has_hole(issue, lengths) and period.first <= issue.day <= period.last {
        any line in lines { hunts_pages(line.text, issue, lengths) }
      }
    }
}

spec fn hunts_nothing_else(lines: [Line], history: History, lengths: Lengths) -> Bool {
  every line in lines {
    (any tally in history.tallies { hunts_in_volume(line.text, tally) })
      or any issue in history.issues {
        hunts_edition(line.text, issue.day) or hunts_pages(line.text, issue, lengths)
      }
  }
}

spec fn hunts_in_volume(text: [u8], tally: Tally) -> Bool {
  (tally.ending is some(ending) and hunts_ending(text, ending)) or any gap in tally.gaps {
    hunts_gap(text, gap) or any lost in gap.named { hunts_named(text, lost) }
  }
}

spec fn spelled_range(first: Int, last: Int) -> [u8] {
  if first == last { "{first}" } else { "{first}..{last}" }
}

spec fn spelled_span(span: Span) -> [u8] {
  if span.first == span.last {
    "{date(span.first)}"
  } else {
    "{date(span.first)}..{date(span.last)}"
  }
}

spec fn spelled_spans(spans: [Span]) -> [u8] { spans.map(spelled_span).join(",") }

spec fn spelled_runs(runs: [Run]) -> [u8] {
  runs.map(run => spelled_range(run.first, run.last)).join(",")
}

spec fn spelled_issue(issue: Issue) -> [u8] { "{date(issue.day)} {issue.number} {issue.edition}" }

// Whether the text is these words, with or without more after them.
spec fn begins(text: [u8], words: [u8]) -> Bool {
  text == words or (words + " ").is_prefix_of(text)
}

spec fn gives_count(text: [u8], issue: Issue) -> Bool {
  text == "issue " + spelled_issue(issue) + " pages={issue.pages.numbers.size}"
}

spec fn names_misdated(text: [u8], it: Misdated) -> Bool {
  page = it.issue.pages.numbers.last() else 0
  text == "misdated " + spelled_issue(it.issue) + " page={page} probably={date(it.probably)}"
}

spec fn gives_holiday(text: [u8], span: Span) -> Bool {
  begins(text, "holiday " + spelled_span(span))
}

// Whether the line names just this gap's suspects, its numbers and how many of them are lost. It
// leaves out the named editions.
spec fn hunts_gap(text: [u8], gap: Gap) -> Bool {
  lost = gap.lost
    else return gap.suspects.size > 0 and begins(text, "unsure " + spelled_spans(gap.suspects))
  count = lost - gap.named.size
  count > 0 and any runs: List<Run> {
    gap.leaves_just(runs) and names_numbers(text, gap, runs, count)
  }
}

spec fn names_numbers(text: [u8], gap: Gap, runs: [Run], count: Int) -> Bool {
  numbers = " numbers=" + spelled_runs(runs) + " count={count}"
  if gap.suspects.size == 0 {
    return text == "extras after={date(gap.before.day)}" + numbers
  }

  begins(text, "issues " + spelled_spans(gap.suspects) + numbers)
}

spec fn hunts_ending(text: [u8], ending: Ending) -> Bool {
  details = " days={ending.due_days} from={ending.next_number}"
  text == "unsure " + spelled_span(ending.suspects) + details
}

spec fn hunts_named(text: [u8], lost: Absence) -> Bool {
  text == "edition {date(lost.day)} {lost.edition} number={lost.number}"
}

// Whether the line names just this issue's holes as its lost pages. If it has a length, there have
// to be some, and the line guesses at no others.
spec fn hunts_pages(text: [u8], issue: Issue, lengths: Lengths) -> Bool {
  length = lost_pages.length_of(issue, lengths)
  any holes: List<Run> {
    issue.pages.lacks_just(holes, length)
      and (length is none or holes.size > 0)
      and names_holes(text, issue, holes, may_guess: length is none)
  }
}

spec fn names_holes(text: [u8], issue: Issue, holes: [Run], may_guess: Bool) -> Bool {
  lost: [u8] = if holes.size == 0 { "" } else { " lost=" + spelled_runs(holes) }
  words = "pages " + spelled_issue(issue) + lost
  text == words or (may_guess and (words + " likely=").is_prefix_of(text))
}

spec fn hunts_edition(text: [u8], day: Day) -> Bool { begins(text, "edition {date(day)}") }

spec fn has_hole(issue: Issue, lengths: Lengths) -> Bool {
  any page: Page {
    issue.pages.lacks(page, lost_pages.length_of(issue, lengths))
  }
}

spec fn has_quarry(gap: Gap) -> Bool {
  if gap.lost is some(lost) { lost > gap.named.size } else { gap.suspects.size > 0 }
}

// Whether a period has any of the days on which to look for a gap's issues.
spec fn is_asked_for(gap: Gap, period: Span) -> Bool {
  if gap.suspects.size == 0 {
    return gap.before.day <= period.last and period.first <= gap.after.day
  }

  any span in gap.suspects { touches(span, period) }
}

spec fn selects(chosen: [Line], lines: [Line], period: Span) -> Bool {
  (every line in lines {
    if touches(line.span, period) { chosen.has(line) }
  }) and every line in chosen { lines.has(line) and touches(line.span, period) }
}

spec fn touches(span: Span, period: Span) -> Bool {
  max(span.first, period.first) <= min(span.last, period.last)
}

pub proof fn lengths_change_only_the_hunt(
  paper: Series,
  a: Lengths,
  b: Lengths,
  topic: Topic,
  period: Span,
) {
  require topic is not :hunt
  claim lines_of(paper, a, topic, period) == lines_of(paper, b, topic, period)
}
