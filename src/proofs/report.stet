part of report

proof fn lines_make_a_hunt(
  for_endings: [Line],
  for_gaps: [Line],
  for_named: [Line],
  for_editions: [Line],
  for_pages: [Line],
  history: History,
  lengths: Lengths,
  period: Span,
) {
  require every line in for_endings + for_gaps + for_named {
    any tally in history.tallies { hunts_in_volume(line.text, tally) }
  }

  require every line in for_editions {
    any issue in history.issues { hunts_edition(line.text, issue.day) }
  }

  require every line in for_pages {
    any issue in history.issues { hunts_pages(line.text, issue, lengths) }
  }

  require every tally in history.tallies {
    if tally.ending is some(ending) {
      any line in for_endings {
        hunts_ending(line.text, ending) and line.span == ending.suspects
      }
    }
  }

  require every tally in history.tallies {
    every gap in tally.gaps {
      if has_quarry(gap) and is_asked_for(gap, period) {
        any line in for_gaps { hunts_gap(line.text, gap) and touches(line.span, period) }
      }
    }
  }

  require every tally in history.tallies {
    every gap in tally.gaps {
      every lost in gap.named {
        any line in for_named {
          hunts_named(line.text, lost) and line.span == Span.of_day(lost.day)
        }
      }
    }
  }

  require every issue in history.issues {
    not has_hole(issue, lengths) or any line in for_pages {
      hunts_pages(line.text, issue, lengths) and line.span == Span.of_day(issue.day)
    }
  }

  spec lines = for_endings + for_gaps + for_named + for_editions + for_pages
  claim every chosen: List<Line> {
    if selects(chosen, lines, period) {
      hunts_all_that_is_lost(chosen, history, lengths, period)
        and hunts_nothing_else(chosen, history, lengths)
    }
  }
}
