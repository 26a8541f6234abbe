// What archivists declare about the numbering: which editions are numbered apart from the rest, and
// when each such series restarts.
import time
import ./days { Day }
import ./scan { Edition }

pub type SeriesName = Text where scan.is_edition(it)

// Every edition is in this series until it's moved.
pub const main_series: SeriesName = "main"

pub type Declaration =
  | series(edition: Edition, name: SeriesName)
  | volume(name: SeriesName, date: time.Date)
  | no_volume(name: SeriesName, date: time.Date)

// The declarations that stand.
pub data Numberings {
  series: Map<Edition, SeriesName>,  // for each edition outside the main series, by edition
  volumes: List<(SeriesName, Day)>,  // by name and then first day
}
