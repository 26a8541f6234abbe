// Assembles scanned pages into issues.
import ./days { Day }
import ./pages { Pages }
import ./scan { Edition, Number }
import ./schedule { Mark }

// The pages that bear the same date, edition and number.
pub data Sheaf { day: Day, edition: Edition, number: Number, pages: Pages }

pub data Issue {
  day: Day,
  edition: Edition,
  number: Number,  // what most of its pages say, which may still be a misprint
  pages: Pages,
  outvoted: List<Sheaf> = [],  // those of its pages that say another number
}

// The sheaves have to be sorted by day and then edition, and so is the result.
pub fn assemble(sheaves: [Sheaf]) -> List<Issue> {
  sheaves
    .chunks_by(sheaf => (sheaf.day, sheaf.edition[..]))
    .flat_map(same => assemble_edition(same))
}

// One edition of one day is nearly always one issue, whatever numbers its pages bear.
fn assemble_edition(sheaves: [Sheaf]) -> List<Issue> {
  has_several = sheaves.count(sheaf => sheaf.could_be_issue()) > 1
  leader = sheaves.max_by(sheaf => {
    (has_several and sheaf.could_be_issue(), sheaf.pages.count(), sheaf.pages.has(1), -sheaf.number)
  }) else return []

  var others = List<Issue>(), in_others = Pages()
  for sheaf in sheaves {
    if sheaf.number == leader.number or not (has_several and sheaf.could_be_issue()) { continue }
    others.push(Issue.of(sheaf))
    in_others.add_all(sheaf.pages)
  }

  var main = Issue.of(leader)
  for sheaf in sheaves {
    if sheaf.number == leader.number or (has_several and sheaf.could_be_issue()) { continue }
    main.take_in(sheaf, in_others)
  }

  others.push(main)
  others.sorted_by(issue => issue.number)
}

// An issue with a misprinted date lands on another's, and shows by having its own front page. A
// front page alone isn't enough, since it may be a rescan whose number was misread.
fn Sheaf.could_be_issue(self) -> Bool { @pages.has(1) and @pages.count() >= 2 }

fn Issue.of(sheaf: Sheaf) -> Issue {
  Issue { day: sheaf.day, edition: sheaf.edition, number: sheaf.number, pages: sheaf.pages }
}

// A page that another issue of the date has may be a rescan of that one's, and so isn't counted.
fn Issue.take_in(edit self, sheaf: Sheaf, in_others: Pages) {
  // A page that the issue has already isn't counted again for bearing another number.
  claim if every page in sheaf.pages.numbers { (old @pages).has(page) } {
    @pages.count() == old @pages.count()
  }

  for page in sheaf.pages.numbers {
    if not in_others.has(page) { @pages.add(page) }
  }

  @outvoted.push(sheaf)
}

pub fn Issue.mark(self) -> Mark { Mark { day: @day, number: @number } }

// Returns each mark once, sorted by day and then number.
pub fn marks_of(issues: [Issue]) -> List<Mark> {
  claim every issue in issues { result.has(Mark { day: issue.day, number: issue.number }) }
  claim every mark in result {
    any issue in issues { issue.day == mark.day and issue.number == mark.number }
  }

  var marks = issues.map(issue => issue.mark())
  marks.sort_by(mark => (mark.day, mark.number))
  marks.dedup()
  marks
}
