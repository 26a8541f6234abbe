// Dates, as counts of days, so that the gap between two is a subtraction.
import time

pub type Day = time.DayNumber

pub fn date(day: Day) -> time.Date { time.Date.from_day_number(day) }

// A run of days, including both ends.
pub data Span { first: Day, last: Day } where first <= last

pub const all_time = Span { first: -719_528, last: 2_932_896 }

pub fn Span.of_day(day: Day) -> Span { Span { first: day, last: day } }

pub fn Span.overlaps(self, other: Span) -> Bool { @first <= other.last and other.first <= @last }
