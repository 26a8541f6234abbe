// The saved data. It's only what the stations reported and the declarations that stand, so their
// order leaves no trace, and every conclusion is worked out afresh when an archivist asks.
import time
import server/saved_state
import server/store
import ./issues { Sheaf }
import ./pages { Page, Pages }
import ./scan { Edition, Number, Scan }
import ./series { Declaration, Numberings, SeriesName, main_series }

// These quotas allow for a century with over ten editions a day.
const max_sheaves = 500_000
const max_sheaves_per_date = 200

const max_moved_editions = 100
const max_volumes = 2_000
const max_lengths = 50_000

type SheafKey = (time.Date, Edition, Number)
type VolumeKey = (SeriesName, time.Date)
type LengthKey = (time.Date, Edition)

pub type State {
  sheaves: store.Table<SheafKey, Pages> = store.Table(max_rows: max_sheaves),
  series: store.Table<Edition, SeriesName> = store.Table(max_rows: max_moved_editions),
  volumes: store.Table<VolumeKey, ()> = store.Table(max_rows: max_volumes),
  lengths: store.Table<LengthKey, Page> = store.Table(max_rows: max_lengths),
}

pub State is store.Tables

pub const database = saved_state.Database<State>.new()

pub fn State.new() -> State { State {} }

pub State is saved_state.Stored {
  fn rules(before: State, after: State, edit tx: saved_state.Tx) {
    pages_are_kept = after.sheaves.all_changes(before.sheaves, (_, earlier, later) => {
      kept = later else return false
      earlier is none or (earlier is some(pages) and kept.has_all(pages))
    })

    is_kept = tx.keeps_rule("a page is never forgotten", pages_are_kept)
    proved require is_kept
  }
}

pub type Receipt = new | rescan | full

spec fn State.has(self, scan: Scan) -> Bool {
  @sheaves.get((scan.date, scan.edition, scan.number)) is some(pages) and pages.has(scan.page)
}

pub fn State.record(edit self, scan: Scan) -> Receipt {
  // A page that's reported again is recognized, and changes nothing at all.
  claim (result is :rescan) == (old self).has(scan)
  claim if result is not :new { identical(self, old self) }
  claim if result is not :full { @has(scan) }

  // No other page comes or goes.
  claim every other: Scan { other == scan or @has(other) == (old self).has(other) }
  claim identical(self, State { ..old self, sheaves: @sheaves })

  // A page is only refused at a quota.
  claim if result is :full {
    @sheaves.size() >= 500_000 or @sheaves.count_under(scan.date) >= 200
  }

  key: SheafKey = (scan.date, scan.edition, scan.number)
  var pages = @sheaves.get(key) else Pages()
  if pages.has(scan.page) { return :rescan }
  if not @sheaves.has(key) and not @has_room_on(scan.date) { return :full }
  pages.add(scan.page)
  @sheaves.put(key, pages)
  :new
}

fn State.has_room_on(self, date: time.Date) -> Bool {
  @sheaves.size() < max_sheaves and @sheaves.count_under(date) < max_sheaves_per_date
}

// Returns them sorted by day, edition and number.
pub fn State.all_sheaves(self) -> List<Sheaf> {
  // Each saved row is a sheaf, as it was saved.
  claim result == @sheaves.entries().map(((key, pages)) => sheaf_of(key, pages))

  var sheaves = List<Sheaf>()
  for (key, pages) in take @sheaves.all().to_list() { sheaves.push(sheaf_of(key, pages)) }
  sheaves
}

fn sheaf_of(take key: SheafKey, take pages: Pages) -> Sheaf {
  (date, edition, number) = take key
  Sheaf { day: date.day_number(), edition, number, pages }
}

pub type Outcome = changed | same | full

spec fn State.stands(self, declaration: Declaration) -> Bool {
  match declaration {
    :series(edition, name) => (@series.get(edition) else main_series) == name
    :volume(name, date) => @volumes.has((name, date))
    :no_volume(name, date) => not @volumes.has((name, date))
    :length(date, edition, length) => @lengths.get((date, edition)) == length
    :no_length(date, edition) => not @lengths.has((date, edition))
  }
}

// Whether only one of the two can stand.
spec fn clashes(a: Declaration, b: Declaration) -> Bool {
  match a {
    :series(edition, name) => b is :series(same, other) and same == edition and other != name
    :volume(name, date) => b == :no_volume(name, date)
    :no_volume(name, date) => b == :volume(name, date)
    :length(date, edition, _) =>
      b == :no_length(date, edition) or (is_length_of(b, (date, edition)) and b != a)
    :no_length(date, edition) => is_length_of(b, (date, edition))
  }
}

spec fn is_length_of(declaration: Declaration, key: LengthKey) -> Bool {
  declaration is :length(date, edition, _) and (date, edition) == key
}

pub fn State.declare(edit self, declaration: Declaration) -> Outcome {
  claim (result is :same) == (old self).stands(declaration)
  claim if result is not :changed { identical(self, old self) }
  claim if result is not :full { @stands(declaration) }

  // It undoes only what it contradicts, and touches no page.
  claim every other: Declaration {
    if (old self).stands(other) and not clashes(declaration, other) { @stands(other) }
  }

  claim identical(@sheaves, old @sheaves)

  // It's only refused at a quota, and only if it needs more room.
  claim if result is :full {
    match declaration {
      :series(edition, _) => @series.size() >= 100 and not @series.has(edition)
      :volume(_, _) => @volumes.size() >= 2_000
      :length(date, edition, _) => @lengths.size() >= 50_000 and not @lengths.has((date, edition))
      :no_volume(_, _) | :no_length(_, _) => false
    }
  }

  match declaration {
    :series(edition, name) => @move_edition(edition, name)
    :volume(name, date) => @add_volume((name, date))
    :no_volume(name, date) => @remove_volume((name, date))
    :length(date, edition, length) => @set_length((date, edition), length)
    :no_length(date, edition) => @remove_length((date, edition))
  }
}

fn State.move_edition(edit self, edition: Edition, name: SeriesName) -> Outcome {
  if (@series.get(edition) else main_series) == name { return :same }
  if not @series.has(edition) and @series.size() >= max_moved_editions { return :full }
  if name == main_series { @series.remove(edition) } else { @series.put(edition, name) }
  :changed
}

fn State.add_volume(edit self, key: VolumeKey) -> Outcome {
  if @volumes.has(key) { return :same }
  if @volumes.size() >= max_volumes { return :full }
  @volumes.insert(key, ())
  :changed
}

fn State.remove_volume(edit self, key: VolumeKey) -> Outcome {
  if not @volumes.has(key) { return :same }
  @volumes.remove(key)
  :changed
}

fn State.set_length(edit self, key: LengthKey, length: Page) -> Outcome {
  if @lengths.get(key) == length { return :same }
  if not @lengths.has(key) and @lengths.size() >= max_lengths { return :full }
  @lengths.put(key, length)
  :changed
}

fn State.remove_length(edit self, key: LengthKey) -> Outcome {
  if not @lengths.has(key) { return :same }
  @lengths.remove(key)
  :changed
}

pub fn State.numberings(self) -> Numberings {
  claim every key: LengthKey {
    result.lengths.get((key.0.day_number(), key.1)) == @lengths.get(key)
  }

  Numberings {
    series: @series.all().to_map(),
    volumes: @volumes.all().keys().map(((name, date)) => (name, date.day_number())),
    lengths: Map.of(@lengths.all().to_list(), (((date, edition), length)) => {
      ((date.day_number(), edition), length)
    }),
  }
}
