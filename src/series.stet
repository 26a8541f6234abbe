// What archivists declare about the numbering: which editions are numbered apart from the rest,
// when each such series restarts, and how many pages an issue has.
import time
import ./days { Day }
import ./issues { Sheaf }
import ./pages { Page }
import ./scan { Edition }

pub type SeriesName = Text where scan.is_edition(it)

// Every edition is in this series until it's moved.
pub const main_series: SeriesName = "main"

pub type Declaration =
  | series(edition: Edition, name: SeriesName)
  | volume(name: SeriesName, date: time.Date)
  | no_volume(name: SeriesName, date: time.Date)
  | length(date: time.Date, edition: Edition, length: Page)
  | no_length(date: time.Date, edition: Edition)

// How many pages each issue of a day and edition is said to have.
pub type Lengths = Map<(Day, Edition), Page>

// The declarations that stand.
pub data Numberings {
  series: Map<Edition, SeriesName>,  // for each edition outside the main series, by edition
  volumes: List<(SeriesName, Day)>,  // by name and then first day
  lengths: Lengths,                  // by day and then edition
}

pub fn Numberings.series_of(self, edition: Edition) -> SeriesName {
  @series.get(edition) else main_series
}

pub fn Numberings.starts_of(self, name: SeriesName) -> List<Day> {
  @volumes.filter(it => it.0 == name).map(it => it.1)
}

// A paper of its own. Its lines are worked out from this and nothing else.
pub data Series {
  name: SeriesName,
  sheaves: List<Sheaf>,
  starts: List<Day>,  // the first day of each volume that's declared, in order
}

// Returns each series that has any pages: the main one, and then the others by name.
pub fn split(sheaves: [Sheaf], numberings: Numberings) -> List<Series> {
  claim every sheaf in sheaves {
    any it in result { it.name == numberings.series_of(sheaf.edition) }
  }

  claim every it in result {
    it.sheaves == sheaves.filter(sheaf => numberings.series_of(sheaf.edition) == it.name)
      and it.starts == numberings.starts_of(it.name)
  }

  var all = List<Series>()
  for (name, own) in take sheaves.group_by(it => numberings.series_of(it.edition)).into_list() {
    all.push(Series { name, sheaves: own, starts: numberings.starts_of(name) })
  }

  all.sort_by(it => (it.name != main_series, it.name[..]))
  all
}
