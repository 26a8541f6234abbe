// Dates, as counts of days, so that the gap between two is a subtraction.
import time

pub type Day = time.DayNumber

pub fn date(day: Day) -> time.Date { time.Date.from_day_number(day) }

// From 0 for Monday to 6 for Sunday. Day 0 was a Thursday.
pub fn weekday(day: Int) -> Int { (day + 3).floor_mod(7) }

// A run of days, including both ends.
pub data Span { first: Day, last: Day } where first <= last

pub const all_time = Span { first: -719_528, last: 2_932_896 }

pub fn Span.of_day(day: Day) -> Span { Span { first: day, last: day } }

pub fn Span.overlaps(self, other: Span) -> Bool { @first <= other.last and other.first <= @last }

pub fn Span.has(self, day: Day) -> Bool { @first <= day <= @last }

// Returns the items of these days. They have to be sorted by day.
pub inline fn Span.select<T>(self, items: [T], day_of: fn(T) -> Day) -> [T] {
  from = items.partition_point(it => day_of(it) < @first)
  items[from..items.partition_point(it => day_of(it) <= @last)]
}

// These return the items of the nearest other day that has any. They have to be sorted by day.
pub inline fn nearest_before<T>(day: Day, items: [T], day_of: fn(T) -> Day) -> [T] {
  earlier = items[..items.partition_point(it => day_of(it) < day)]
  nearest = earlier.last() else return earlier
  earlier[earlier.partition_point(it => day_of(it) < day_of(nearest))..]
}

pub inline fn nearest_after<T>(day: Day, items: [T], day_of: fn(T) -> Day) -> [T] {
  later = items[items.partition_point(it => day_of(it) <= day)..]
  nearest = later.first() else return later
  later[..later.partition_point(it => day_of(it) <= day_of(nearest))]
}

pub fn Span.text(self) -> Text {
  if @first == @last { "{date(@first)}" } else { "{date(@first)}..{date(@last)}" }
}
