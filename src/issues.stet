// Assembles scanned pages into issues.
part page_counts, proofs/issues

import ./days { Day }
import ./pages { Page, Pages }
import ./scan { Edition, Number }
import ./schedule { Mark }

// The pages that bear the same date, edition and number.
pub data Sheaf { day: Day, edition: Edition, number: Number, pages: Pages }

pub data Issue {
  day: Day,
  edition: Edition,
  number: Number,  // what most of its pages say, which may still be a misprint
  pages: Pages,
  outvoted: List<Sheaf> = [],  // those of its pages that say another number
}

fn Sheaf.is_before(self, other: Sheaf) -> Bool {
  (@day, @edition[..], @number) < (other.day, other.edition[..], other.number)
}

// The result is sorted as the sheaves are.
pub fn assemble(sheaves: [Sheaf]) -> List<Issue> {
  require every i in 1..sheaves.size { sheaves[i - 1].is_before(sheaves[i]) }
  claim every issue in result { has_right_pages(issue, sheaves) }
  claim counts_every_page(result, sheaves)

  editions = sheaves.chunks_by(day_and_edition)
  proof chunks_are_editions(sheaves)
  issues = editions.flat_map(same => assemble_edition(same))

  prove every same in editions {
    every issue in assemble_edition(same) { has_right_pages(issue, sheaves) }
  } by {
    other_editions_are_ignored(issue, same, sheaves)
  }

  // Each edition's issues count all of its pages, and they're all in the result.
  prove every same in editions {
    counts_every_page(assemble_edition(same), same)
      and every issue in assemble_edition(same) { issues.has(issue) }
  }

  prove every same in editions { counts_every_page(issues, same) }
  issues
}

fn day_and_edition(sheaf: Sheaf) -> (Day, Str) { (sheaf.day, sheaf.edition[..]) }

// One edition of one day is nearly always one issue, whatever numbers its pages bear.
fn assemble_edition(sheaves: [Sheaf]) -> List<Issue> {
  proved require is_one_edition(sheaves)
  claim every issue in result {
    is_for(sheaves[0], issue) and has_right_pages(issue, sheaves)
  }

  claim counts_every_page(result, sheaves)

  rivals = sheaves.filter(sheaf => sheaf.could_be_issue())
  if rivals.size > 1 { several_issues(sheaves, rivals) } else { [only_issue(sheaves)] }
}

fn only_issue(sheaves: [Sheaf]) -> Issue {
  proved require is_one_edition(sheaves)
  claim is_for(sheaves[0], result)
  claim every page: Page {
    result.pages.numbers.has(page) == is_reported(page, result, sheaves)
  }

  leader = sheaves.max_by(sheaf => (sheaf.pages.count(), sheaf.pages.has(1), -sheaf.number))
    else panic("an edition has a sheaf")

  var issue = Issue.of(leader)
  for at, sheaf in sheaves {
    invariant every page: Page {
      issue.pages.numbers.has(page)
        == (leader.pages.numbers.has(page) or any i in 0..at { sheaves[i].pages.numbers.has(page) })
    }

    if sheaf.number != leader.number { issue.take_in(sheaf, Pages()) }
  }

  issue
}

// Each rival is an issue, and the thickest takes in the other sheaves.
fn several_issues(sheaves: [Sheaf], rivals: [Sheaf]) -> List<Issue> {
  proved require is_one_edition(sheaves)
  proved require every rival in rivals { sheaves.has(rival) and rival.could_be_issue() }
  proved require every sheaf in sheaves {
    if sheaf.could_be_issue() { rivals.has(sheaf) }
  }

  claim every issue in result {
    any own in sheaves { is_one_of_several(issue, own, sheaves) }
  }

  claim counts_every_page(result, sheaves)

  var in_rivals = Pages()
  for at, rival in rivals {
    invariant every page: Page {
      in_rivals.numbers.has(page) == any i in 0..at { rivals[i].pages.numbers.has(page) }
    }

    in_rivals.add_all(rival.pages)
  }

  thickest = rivals.max_by(it => (it.pages.count(), -it.number)) else panic("there are rivals")
  var main = Issue.of(thickest)
  for at, sheaf in sheaves {
    invariant every page: Page {
      main.pages.numbers.has(page)
        == (thickest.pages.numbers.has(page)
          or (not in_rivals.numbers.has(page)
            and any i in 0..at { sheaves[i].pages.numbers.has(page) }))
    }

    if not sheaf.could_be_issue() { main.take_in(sheaf, in_rivals) }
  }

  issues = rivals.map(rival => if rival.number == main.number { main } else { Issue.of(rival) })
  prove every i in 0..rivals.size { is_one_of_several(issues[i], rivals[i], sheaves) }
  issues
}

// An issue with a misprinted date lands on another's, and shows by having its own front page. A
// front page alone isn't enough, since it may be a rescan whose number was misread.
fn Sheaf.could_be_issue(self) -> Bool { @pages.has(1) and @pages.count() >= 2 }

fn Issue.of(sheaf: Sheaf) -> Issue {
  Issue { day: sheaf.day, edition: sheaf.edition, number: sheaf.number, pages: sheaf.pages }
}

// A page that another issue of the date has may be a rescan of that one's, and so isn't counted.
fn Issue.take_in(edit self, sheaf: Sheaf, in_others: Pages) {
  // A page that the issue has already isn't counted again for bearing another number.
  claim if every page in sheaf.pages.numbers { (old @pages).has(page) } {
    @pages.count() == old @pages.count()
  }

  claim every page: Page {
    @pages.numbers.has(page)
      == ((old @pages).numbers.has(page)
        or (sheaf.pages.numbers.has(page) and not in_others.numbers.has(page)))
  }

  claim @day == old @day and @edition == old @edition and @number == old @number

  for page in sheaf.pages.numbers {
    if not in_others.has(page) { @pages.add(page) }
  }

  @outvoted.push(sheaf)
}

// Returns each day's issues. They have to be sorted by day.
pub fn by_day(issues: [Issue]) -> List<[Issue]> {
  claim every issue in issues {
    any today in result { today.has(issue) }
  }

  claim every today in result {
    today.size > 0 and every issue in today { issues.has(issue) }
  }

  proof days_leave_none_out(issues)
  issues.chunks_by(day_of)
}

fn day_of(issue: Issue) -> Day { issue.day }

// Finds an issue's number on the scanned day before or after its own. They have to be sorted by
// day.
pub fn same_number_nearby(issue: Issue, issues: [Issue]) -> Mark? {
  before = days.nearest_before(issue.day, issues, day_of)
  after = days.nearest_after(issue.day, issues, day_of)
  for neighbors in [before, after] {
    if neighbors.first_where(it => it.number == issue.number) is some(it) { return it.mark() }
  }

  none
}

pub fn Issue.mark(self) -> Mark { Mark { day: @day, number: @number } }

// Returns each mark once, sorted by day and then number.
pub fn marks_of(issues: [Issue]) -> List<Mark> {
  claim every issue in issues { result.has(Mark { day: issue.day, number: issue.number }) }
  claim every mark in result {
    any issue in issues { issue.day == mark.day and issue.number == mark.number }
  }

  claim every i in 1..result.size { result[i - 1].is_before(result[i]) }

  var marks = issues.map(issue => issue.mark())
  marks.sort_by(mark => (mark.day, mark.number))
  marks.dedup()
  marks
}
