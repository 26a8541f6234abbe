// What's usual for a day is judged by its peers, which are the nearest scanned days that fall on
// the same weekday. That allows for a thick Sunday paper, and for habits that change within an era.
import ./days
import ./issues { Issue, by_day }
import ./pages { Page }
import ./scan { Edition }

const peers_each_way = 6

// Each item is one day's issues.
pub data Peers { earlier: [[Issue]], later: [[Issue]] }

// Calls `f` with each day's issues and its peers, and joins the results. The issues have to be
// sorted by day and then edition.
pub inline fn flat_map_days<T: Copy + Owned>(
  issues: [Issue],
  f: fn([Issue], Peers) -> List<T>,
) -> List<T> {
  all_days = by_day(issues)
  weekdays = by_weekday(all_days)
  all_days.flat_map(today => f(today, peers_of(today[0].day, all_days, weekdays)))
}

pub fn by_weekday(all_days: [[Issue]]) -> List<List<[Issue]>> {
  List.filled_by(7, weekday => all_days.filter(it => days.weekday(it[0].day) == weekday))
}

fn peers_of(day: Int, all_days: [[Issue]], weekdays: [List<[Issue]>]) -> Peers {
  // In a collection this small, any neighbor is better than none.
  alike = weekdays[days.weekday(day)]
  around(if alike.size > 1 { alike[..] } else { all_days[..] }, day)
}

fn around(pool: [[Issue]], day: Int) -> Peers {
  at = pool.partition_point(it => it[0].day < day)
  Peers {
    earlier: pool[..at].last_items(peers_each_way),
    later: pool[at + 1..].first_items(peers_each_way),
  }
}

pub fn find_edition(day: [Issue], edition: Str) -> read Issue? {
  issue = try day.get(day.partition_point(it => it.edition < edition))
  if issue.edition == edition { issue } else { none }
}

// Returns the editions that these other days have and today lacks, in order.
pub fn absent_from(today: [Issue], others: [[Issue]]) -> List<Edition> {
  var absent = List<Edition>()
  for day in others {
    for issue in day {
      if find_edition(today, issue.edition) is none { absent.push(issue.edition) }
    }
  }

  absent.sort()
  absent.dedup()
  absent
}

fn count_having(side: [[Issue]], edition: Str) -> Int {
  side.count(day => find_edition(day, edition) is not none)
}

pub fn Peers.count_with(self, edition: Str) -> Int {
  count_having(@earlier, edition) + count_having(@later, edition)
}

// Whether an edition is no extra. A third of the peers are enough, since the scanning may be
// patchy.
pub fn Peers.is_regular(self, edition: Str) -> Bool {
  count = @count_with(edition)
  count > 0 and 3 * count >= @earlier.size + @later.size
}

// Whether most of the peers have an edition, on each side that has any. That's enough to hunt for
// it if the numbering bears them out.
pub fn Peers.is_usual(self, edition: Str) -> Bool {
  [@earlier, @later].all(side => side.is_empty() or 2 * count_having(side, edition) > side.size)
}

// Whether the peers are enough by themselves. That takes several on each side, or an edition would
// be hunted before it began or after it ended.
pub fn Peers.is_expected(self, edition: Str) -> Bool {
  @earlier.size >= 2 and @later.size >= 2 and @is_usual(edition)
}

// Returns the last page of this edition, for each peer that has it.
pub fn Peers.last_pages(self, edition: Str) -> List<Page> {
  var found = List<Page>()
  for side in [@earlier, @later] {
    for day in side {
      if find_edition(day, edition) is some(issue) { found.push(issue.pages.last()) }
    }
  }

  found
}

// An edition's number on each of a day's peers, or none where it's absent.
pub type PeerNumbers { numbers: List<Int?> }

pub fn Peers.numbers_of(self, edition: Str) -> PeerNumbers {
  var numbers = List<Int?>()
  for side in [@earlier, @later] {
    for day in side {
      numbers.push(find_edition(day, edition).map(issue => Int(issue.number)))
    }
  }

  PeerNumbers { numbers }
}

// Whether two editions each have a number of their own: a third of the peers have both, and on
// none do they share one. Both have to be from the same peers.
pub fn PeerNumbers.is_apart_from(self, other: PeerNumbers) -> Bool {
  var both = 0
  for at, number in @numbers {
    if number is none or other.numbers[at] is none { continue }
    if number == other.numbers[at] { return false }
    both += 1
  }

  both > 0 and 3 * both >= @numbers.size
}

// Returns how far this edition's number is above another's, if a third of the peers have both, and
// over two thirds of those agree. Both have to be from the same peers.
pub fn PeerNumbers.lead_over(self, other: PeerNumbers) -> Int? {
  var leads = List<Int>()
  for at, number in @numbers {
    if number is some(own) and other.numbers[at] is some(theirs) { leads.push(own - theirs) }
  }

  if 3 * leads.size < @numbers.size { return none }
  leads.first_where(lead => 3 * leads.count(it => it == lead) > 2 * leads.size)
}
