// Tells extra editions from regular ones, and finds regular ones that are absent.
import ./days { Day }
import ./eras { Era }
import ./issues { Issue }
import ./peers { Peers, find_edition }
import ./scan { Edition }

// An extra appears on a day off, or beside another edition without being a regular one itself.
pub fn extras(issues: [Issue], history: [Era]) -> List<Issue> {
  peers.flat_map_days(issues, (today, others) => {
    if is_day_off(history, today[0].day) { return copy today }
    main = today.max_by(it => (others.count_with(it.edition), it.pages.count(), -it.number))
      else panic("a scanned day has an issue")
    today.filter(issue => issue.edition != main.edition and not is_regular(issue.edition, others))
  })
}

fn is_day_off(history: [Era], day: Day) -> Bool { not eras.schedule_on(history, day).is_due(day) }

// A third is enough, since the scanning of the peers may be patchy.
fn is_regular(edition: Edition, others: Peers) -> Bool {
  count = others.count_with(edition)
  count > 0 and 3 * count >= others.earlier.size + others.later.size
}

pub data LostEdition { day: Day, edition: Edition }

// An edition that shares its number with another leaves no gap in the numbering when it's lost, so
// it's missed only because most days before and most days after have it.
pub fn lost(issues: [Issue], history: [Era]) -> List<LostEdition> {
  // It's only missed on a day that has been scanned, and so never on a skipped date.
  claim every lost in result {
    any issue in issues { issue.day == lost.day }
  }

  peers.flat_map_days(issues, (today, others) => {
    if is_day_off(history, today[0].day) { return [] }

    var absent = List<Edition>()
    for day in others.earlier {
      for issue in day {
        if find_edition(today, issue.edition) is none { absent.push(issue.edition) }
      }
    }

    absent.sort()
    absent.dedup()
    absent.retain(it => mostly_shares(others.earlier, it) and mostly_shares(others.later, it))
    absent.map(edition => LostEdition { day: today[0].day, edition })
  })
}

// Whether several of these days, and most, have this edition under another edition's number.
fn mostly_shares(side: [[Issue]], edition: Edition) -> Bool {
  count = side.count(day => {
    issue = find_edition(day, edition) else return false
    day.any(other => other.number == issue.number and other.edition != edition)
  })

  count >= 2 and 2 * count > side.size
}
