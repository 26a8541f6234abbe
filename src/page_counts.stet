// Says which pages an issue has, and proves from that that a rescan never raises its count.
part of issues

spec fn is_for(sheaf: Sheaf, issue: Issue) -> Bool {
  sheaf.day == issue.day and sheaf.edition == issue.edition
}

// Whether this page was reported for an issue's date and edition, under any number.
spec fn is_reported(page: Page, issue: Issue, sheaves: [Sheaf]) -> Bool {
  any sheaf in sheaves { is_for(sheaf, issue) and sheaf.pages.numbers.has(page) }
}

// Whether a sheaf of this issue's date and edition has a front page and another.
spec fn is_rival(sheaf: Sheaf, issue: Issue) -> Bool {
  is_for(sheaf, issue) and sheaf.pages.numbers.has(1) and sheaf.pages.numbers.size >= 2
}

spec fn is_alone(issue: Issue, sheaves: [Sheaf]) -> Bool {
  every a in sheaves {
    every b in sheaves {
      if is_rival(a, issue) and is_rival(b, issue) { a.number == b.number }
    }
  }
}

spec fn is_thickest(own: Sheaf, issue: Issue, sheaves: [Sheaf]) -> Bool {
  every sheaf in sheaves {
    if is_rival(sheaf, issue) {
      sheaf.pages.numbers.size < own.pages.numbers.size
        or (sheaf.pages.numbers.size == own.pages.numbers.size and own.number <= sheaf.number)
    }
  }
}

spec fn is_loose(page: Page, issue: Issue, sheaves: [Sheaf]) -> Bool {
  is_reported(page, issue, sheaves) and every sheaf in sheaves {
    not (is_rival(sheaf, issue) and sheaf.pages.numbers.has(page))
  }
}

// The only issue of a date and edition has all of their pages. One of several has those that bear
// its number, and the thickest also has those that none of them has.
pub spec fn has_right_pages(issue: Issue, sheaves: [Sheaf]) -> Bool {
  if is_alone(issue, sheaves) {
    return every page: Page {
      issue.pages.numbers.has(page) == is_reported(page, issue, sheaves)
    }
  }

  any own in sheaves { is_one_of_several(issue, own, sheaves) }
}

spec fn is_one_of_several(issue: Issue, own: Sheaf, sheaves: [Sheaf]) -> Bool {
  is_rival(own, issue) and own.number == issue.number and every page: Page {
    issue.pages.numbers.has(page)
      == (own.pages.numbers.has(page)
        or (is_thickest(own, issue, sheaves) and is_loose(page, issue, sheaves)))
  }
}

pub spec fn counts_every_page(issues: [Issue], sheaves: [Sheaf]) -> Bool {
  every sheaf in sheaves {
    every page in sheaf.pages.numbers {
      any issue in issues { is_for(sheaf, issue) and issue.pages.numbers.has(page) }
    }
  }
}

spec fn has_grown(sheaf: Sheaf, later: Sheaf) -> Bool {
  later.day == sheaf.day
    and later.edition == sheaf.edition
    and later.number == sheaf.number
    and every page in sheaf.pages.numbers { later.pages.numbers.has(page) }
}

// Whether all that `after` adds to this issue's date and edition is pages that were reported
// before, under any numbers. Under the issue's own number, they have to be its own pages.
pub spec fn adds_only_rescans(before: [Sheaf], after: [Sheaf], issue: Issue) -> Bool {
  (every sheaf in before {
    any later in after { has_grown(sheaf, later) }
  })
    and every sheaf in after {
      every page in sheaf.pages.numbers {
        if is_for(sheaf, issue) {
          is_reported(page, issue, before)
            and (sheaf.number != issue.number or issue.pages.numbers.has(page))
        }
      }
    }
}

// Rescans never raise an issue's page count, however their numbers are read. If they change the
// number of a date's only issue, or split it, no part has more pages than it had.
pub proof fn rescans_raise_no_count(before: [Sheaf], after: [Sheaf], was: Issue, now: Issue) {
  require assemble(before).has(was), assemble(after).has(now)
  require adds_only_rescans(before, after, was)
  require now.day == was.day, now.edition == was.edition
  require now.number == was.number or is_alone(was, before)
  claim now.pages.count() <= was.pages.count()

  rescans_add_no_page(before, after, was, now)
  pages.part_is_no_larger(now.pages, was.pages)
}
