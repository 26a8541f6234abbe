part of issues

spec fn is_one_edition(sheaves: [Sheaf]) -> Bool {
  sheaves.size > 0 and every i, a in sheaves {
    every j, b in sheaves {
      a.day == b.day and a.edition == b.edition and (i == j or a.number != b.number)
    }
  }
}

spec fn is_whole_edition(same: [Sheaf], sheaves: [Sheaf]) -> Bool {
  same.size > 0 and (every sheaf in same { sheaves.has(sheaf) }) and every sheaf in sheaves {
    if sheaf.day == same[0].day and sheaf.edition == same[0].edition { same.has(sheaf) }
  }
}

spec fn is_sorted_throughout(sheaves: [Sheaf]) -> Bool {
  every j in 0..sheaves.size {
    every i in 0..j { sheaves[i].is_before(sheaves[j]) }
  }
}

proof fn chunks_are_editions(sheaves: [Sheaf]) {
  require is_sorted_throughout(sheaves)

  spec editions = sheaves.chunks_by(day_and_edition)
  claim every same in editions { is_one_edition(same) and is_whole_edition(same, sheaves) }
  claim every sheaf in sheaves {
    any same in editions { same.has(sheaf) }
  }

  if sheaves.size == 0 { return }
  end = editions[0].size
  rest = sheaves[end..]
  prove identical(editions, [sheaves[..end]] + rest.chunks_by(day_and_edition))
  prove every i in 0..end {
    sheaves[i].day == sheaves[0].day and sheaves[i].edition == sheaves[0].edition
  }

  prove every i in end..sheaves.size {
    sheaves[i].day != sheaves[0].day or sheaves[i].edition != sheaves[0].edition
  }

  chunks_are_editions(rest)
}

proof fn other_editions_are_ignored(issue: Issue, same: [Sheaf], sheaves: [Sheaf]) {
  require is_whole_edition(same, sheaves), is_for(same[0], issue), has_right_pages(issue, same)
  claim has_right_pages(issue, sheaves)

  prove every page: Page {
    is_reported(page, issue, same) == is_reported(page, issue, sheaves)
  }

  prove every own in same {
    if is_one_of_several(issue, own, same) { is_one_of_several(issue, own, sheaves) }
  }
}

proof fn rescans_add_no_page(before: [Sheaf], after: [Sheaf], was: Issue, now: Issue) {
  require has_right_pages(was, before), has_right_pages(now, after)
  require adds_only_rescans(before, after, was)
  require now.day == was.day, now.edition == was.edition
  require now.number == was.number or is_alone(was, before)
  claim every page in now.pages.numbers { was.pages.numbers.has(page) }

  if is_alone(was, before) { return }
  prove every sheaf in before {
    if is_rival(sheaf, was) {
      any later in after {
        has_grown(sheaf, later)
          and is_rival(later, now)
          and sheaf.pages.numbers.size <= later.pages.numbers.size
      }
    }
  } by {
    prove every later in after {
      if has_grown(sheaf, later) { sheaf.pages.numbers.size <= later.pages.numbers.size }
    } by {
      pages.part_is_no_larger(sheaf.pages, later.pages)
    }
  }

  own = before.first_where(it => is_one_of_several(was, it, before)) else return
  later = after.first_where(it => is_one_of_several(now, it, after)) else return
  prove every page in later.pages.numbers { was.pages.numbers.has(page) }
  if is_thickest(own, was, before) {
    prove every page: Page {
      if is_loose(page, now, after) { is_loose(page, was, before) }
    }
  } else {
    pages.part_is_no_larger(later.pages, own.pages)
    prove not is_thickest(later, now, after)
  }
}

proof fn days_leave_none_out(issues: [Issue]) {
  spec runs = issues.chunks_by(day_of)
  claim every issue in issues {
    any today in runs { today.has(issue) }
  }

  if issues.size == 0 { return }
  end = runs[0].size
  days_leave_none_out(issues[end..])
}
