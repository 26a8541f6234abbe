// The saved data. It's only what the stations reported, so the order of their reports leaves no
// trace, and every conclusion is worked out afresh when an archivist asks.
import time
import server/saved_state
import server/store
import ./issues { Sheaf }
import ./pages { Pages }
import ./scan { Edition, Number, Scan }

// These quotas allow for a century with over ten editions a day.
const max_sheaves = 500_000
const max_sheaves_per_date = 200

type SheafKey = (time.Date, Edition, Number)

pub type State { sheaves: store.Table<SheafKey, Pages> = store.Table(max_rows: max_sheaves) }

pub State is store.Tables

pub const database = saved_state.Database<State>.new()

pub fn State.new() -> State { State {} }

pub State is saved_state.Stored {
  fn rules(before: State, after: State, edit tx: saved_state.Tx) {
    pages_are_kept = after.sheaves.all_changes(before.sheaves, (_, earlier, later) => {
      kept = later else return false
      earlier is none or (earlier is some(pages) and kept.has_all(pages))
    })

    is_kept = tx.keeps_rule("a page is never forgotten", pages_are_kept)
    proved require is_kept
  }
}

pub type Receipt = new | rescan | full

spec fn State.has(self, scan: Scan) -> Bool {
  @sheaves.get((scan.date, scan.edition, scan.number)) is some(pages) and pages.has(scan.page)
}

pub fn State.record(edit self, scan: Scan) -> Receipt {
  // A page that's reported again is recognized, and changes nothing at all.
  claim (result is :rescan) == (old self).has(scan)
  claim if result is not :new { identical(self, old self) }
  claim if result is not :full { @has(scan) }

  // No other page comes or goes.
  claim every other: Scan { other == scan or @has(other) == (old self).has(other) }

  // A page is only refused at a quota.
  claim if result is :full {
    @sheaves.size() >= 500_000 or @sheaves.count_under(scan.date) >= 200
  }

  key: SheafKey = (scan.date, scan.edition, scan.number)
  var pages = @sheaves.get(key) else Pages()
  if pages.has(scan.page) { return :rescan }
  if not @sheaves.has(key) and not @has_room_on(scan.date) { return :full }
  pages.add(scan.page)
  @sheaves.put(key, pages)
  :new
}

fn State.has_room_on(self, date: time.Date) -> Bool {
  @sheaves.size() < max_sheaves and @sheaves.count_under(date) < max_sheaves_per_date
}

// Returns them sorted by day, edition and number.
pub fn State.all_sheaves(self) -> List<Sheaf> {
  // Each saved row is a sheaf, as it was saved.
  claim result == @sheaves.entries().map(((key, pages)) => sheaf_of(key, pages))

  var sheaves = List<Sheaf>()
  for (key, pages) in take @sheaves.all().to_list() { sheaves.push(sheaf_of(key, pages)) }
  sheaves
}

fn sheaf_of(take key: SheafKey, take pages: Pages) -> Sheaf {
  (date, edition, number) = take key
  Sheaf { day: date.day_number(), edition, number, pages }
}
