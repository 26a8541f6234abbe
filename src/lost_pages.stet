// Finds the pages that an issue lacks.
import ./issues { Issue }
import ./pages { Page }
import ./peers { Peers }
import ./runs { Run }
import ./series { Lengths }

pub data LostPages {
  issue: Issue,
  holes: List<Run>,  // These are certain, from a later page or the issue's length.
  tail: Run?,        // This is a guess, for want of a length.
}

pub spec fn length_of(issue: Issue, lengths: Lengths) -> Page? {
  lengths.get((issue.day, issue.edition))
}

pub spec fn LostPages.follows(self, lengths: Lengths) -> Bool {
  length = length_of(@issue, lengths)
  @issue.pages.lacks_just(@holes, length)
    and (length is none or (@holes.size > 0 and @tail is none))
    and if @tail is some(run) { @issue.pages.last() < run.first <= run.last <= 9_999 } else { true }
}

pub fn find(issues: [Issue], lengths: Lengths) -> List<LostPages> {
  claim every lost in result { issues.has(lost.issue) and lost.follows(lengths) }
  claim every issue in issues {
    issue.pages.lacks_just([], length_of(issue, lengths))
      or any lost in result { identical(lost.issue, issue) }
  }

  peers.flat_map_days(issues, (today, others) => lost_on(today, others, lengths))
}

fn lost_on(today: [Issue], others: Peers, lengths: Lengths) -> List<LostPages> {
  claim every lost in result { today.has(lost.issue) and lost.follows(lengths) }
  claim every issue in today {
    issue.pages.lacks_just([], length_of(issue, lengths))
      or any lost in result { identical(lost.issue, issue) }
  }

  today.filter_map(issue => lost_from(issue, others, lengths))
}

fn lost_from(issue: Issue, others: Peers, lengths: Lengths) -> LostPages? {
  claim match result {
    some(lost) => identical(lost.issue, issue) and lost.follows(lengths)
    none => issue.pages.lacks_just([], length_of(issue, lengths))
  }

  length: Page? = lengths.get((issue.day, issue.edition))
  holes = issue.pages.holes(length)
  tail = if length is none { likely_tail(issue, others) } else { none }
  if holes.is_empty() and tail is none { none } else { LostPages { issue, holes, tail } }
}

fn likely_tail(issue: Issue, others: Peers) -> Run? {
  last = issue.pages.last()
  likely = likely_last_page(last, usual_last_page(others.last_pages(issue.edition)))
  if likely > last { Run { first: last + 1, last: likely } } else { none }
}

// A leaf has two sides, so an issue ends on an even page unless its peers don't, or that page
// can't be reported.
fn likely_last_page(last: Int, usual: Page?) -> Int {
  if usual is some(page) and page >= last { page } else { Page.of(last + last % 2) else last }
}

// A paper whose size varies has no usual one, or every thin issue would be hunted.
fn usual_last_page(last_pages: [Page]) -> Page? {
  if last_pages.size < 2 { return none }
  last_pages.first_where(page => 3 * last_pages.count(it => it == page) > 2 * last_pages.size)
}
