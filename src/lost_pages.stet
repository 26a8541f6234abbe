// Finds the pages that an issue lacks.
import ./issues { Issue }
import ./pages { Run }
import ./peers { Peers }

pub data LostPages {
  issue: Issue,
  holes: List<Run>,  // These are certain, since a later page has been scanned.
  tail: Run?,        // This is a guess, since no page says how many there are.
}

pub fn find(issues: [Issue]) -> List<LostPages> {
  claim every lost in result {
    issues.has(lost.issue) and lost.issue.pages.lacks_just(lost.holes)
  }

  claim every issue in issues {
    issue.pages.lacks_just([]) or any lost in result { identical(lost.issue, issue) }
  }

  peers.flat_map_days(issues, lost_on)
}

fn lost_on(today: [Issue], others: Peers) -> List<LostPages> {
  claim every lost in result {
    today.has(lost.issue) and lost.issue.pages.lacks_just(lost.holes)
  }

  claim every issue in today {
    issue.pages.lacks_just([]) or any lost in result { identical(lost.issue, issue) }
  }

  today.filter_map(issue => lost_from(issue, others))
}

fn lost_from(issue: Issue, others: Peers) -> LostPages? {
  claim match result {
    some(lost) => identical(lost.issue, issue) and issue.pages.lacks_just(lost.holes)
    none => issue.pages.lacks_just([])
  }

  last = issue.pages.last()
  likely = likely_last_page(last, usual_last_page(others.last_pages(issue.edition)))
  tail: Run? = if likely > last { Run { first: last + 1, last: likely } } else { none }
  holes = issue.pages.holes()
  if holes.is_empty() and tail is none { none } else { LostPages { issue, holes, tail } }
}

// A leaf has two sides, so an issue ends on an even page unless its peers don't.
fn likely_last_page(last: Int, usual: Int?) -> Int {
  if usual is some(page) and page >= last { page } else { last + last % 2 }
}

// A paper whose size varies has no usual one, or every thin issue would be hunted.
fn usual_last_page(last_pages: [Int]) -> Int? {
  if last_pages.size < 2 { return none }
  last_pages.first_where(page => 3 * last_pages.count(it => it == page) > 2 * last_pages.size)
}
