// Finds long runs of an edition that are lost without a trace in the numbering, because another
// edition bears its number. They're too long for the peers to show. Nothing in the reports tells
// such a lost reel from an edition that was suspended.
import ./days { Day }
import ./issues { Issue, by_day }
import ./peers { find_edition }

// On each side of a reel, this many scanned days of a weekday have to have the edition.
const witnesses = 3

// The nearest of those on each side may be this far apart.
const max_days_apart = 52 * 7

// An edition that a day lacks as part of a reel.
pub data Missed {
  edition: Str,
  has_partner: Bool,  // whether the day has one of the editions that shared its number
}

// The issues have to be sorted by day and then edition.
pub fn find(issues: [Issue]) -> Map<Day, List<Missed>> {
  var found = Map<Day, List<Missed>>()
  for alike in peers.by_weekday(by_day(issues)) {
    for at, today in alike {
      by_number = today.map(issue => (issue.number, issue.edition[..])).sorted()
      for sharing in by_number.chunks_by(it => it.0) {
        if sharing.size == 1 { continue }
        lengths = sharing.map(((_, edition)) => (edition, length_after(alike, at, edition)))
        for offset, day in alike[at + 1..] {
          if lengths.all(((_, length)) => length <= offset) { break }
          has_partner = lengths.any(((edition, _)) => find_edition(day, edition) is not none)
          edit missed = found.get_or_insert(day[0].day, [])
          for (edition, length) in lengths {
            if offset < length { missed.push(Missed { edition, has_partner }) }
          }
        }
      }
    }
  }

  found
}

// Returns how many of a weekday's scanned days are a reel of an edition, straight after this one.
fn length_after(alike: [[Issue]], at: Size, edition: Str) -> Size {
  (earlier, later) = (alike[..=at], alike[at + 1..])
  near = later[..later.partition_point(day => day[0].day - alike[at][0].day <= max_days_apart)]
  length = near.find_where(day => find_edition(day, edition) is not none) else return 0
  if length == 0 { return 0 }
  is_reel = [earlier.last_items(witnesses), later[length..].first_items(witnesses)].all(
    side => side.count(day => shares_a_number(day, edition)) == witnesses
  )
  if is_reel { length } else { 0 }
}

fn shares_a_number(day: [Issue], edition: Str) -> Bool {
  day.any(own => {
    own.edition == edition and day.any(it => it.number == own.number and it.edition != edition)
  })
}
