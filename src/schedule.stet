// When a paper is due, and how well two issues' dates and numbers agree with that.
import ./days { Day, Span }
import ./scan { Number }

// A day and an issue number that was printed on it. Editions that share both make one mark.
pub data Mark { day: Day, number: Number }

pub fn Mark.is_before(self, other: Mark) -> Bool {
  @day < other.day or (@day == other.day and @number < other.number)
}

pub proof fn sorted_throughout(marks: [Mark]) {
  require every i in 1..marks.size { marks[i - 1].is_before(marks[i]) }
  claim every j in 0..marks.size {
    every i in 0..j { marks[i].is_before(marks[j]) }
  }
}

// A bit for each weekday, from Monday in the lowest.
pub type Weekdays = Int where 1 <= it <= 127

// A paper uses several numbers a day if, say, its morning and evening editions each have one.
pub type NumbersPerDay = Int where 1 <= it <= 3

pub data Schedule { weekdays: Weekdays, per_day: NumbersPerDay = 1 }

pub fn Schedule.is_due(self, day: Day) -> Bool { ((@weekdays >> days.weekday(day)) & 1) == 1 }

// Returns the smallest schedule that has room for the issues of both.
pub fn Schedule.joined_with(self, other: Schedule) -> Schedule {
  claim result.per_day == max(@per_day, other.per_day)
  claim every day: Day { result.is_due(day) == (@is_due(day) or other.is_due(day)) }

  Schedule { weekdays: @weekdays | other.weekdays, per_day: max(@per_day, other.per_day) }
}

pub fn Schedule.days_per_week(self) -> Int { Int(u8(@weekdays).count_ones()) }

// Counts the days from `first` through `last` on which the paper is due.
pub fn Schedule.count_due(self, first: Int, last: Int) -> Int {
  if last < first { return 0 }
  length = last - first + 1
  fortnight = @weekdays | (@weekdays << 7)
  part_week = (fortnight >> days.weekday(first)) & ((1 << (length % 7)) - 1)
  length / 7 * @days_per_week() + Int(u8(part_week).count_ones())
}

pub fn Schedule.count_due_in(self, spans: [Span]) -> Int {
  spans.sum(span => @count_due(span.first, span.last))
}

// Returns the span from the first to the last day that's due, strictly between two others.
pub fn Schedule.due_between(self, before: Day, after: Day) -> Span? {
  claim if result is some(span) { before < span.first and span.last < after }
  claim every day: Day {
    if before < day < after and @is_due(day) {
      result is some(span) and span.first <= day <= span.last
    }
  }

  var first = before + 1, last = after - 1
  while first <= last and not @is_due(first) { first += 1 }
  while first <= last and not @is_due(last) { last -= 1 }
  if first <= last { Span { first, last } } else { none }
}

pub fn Schedule.weekday_names(self) -> Text {
  var names = List<Str>()
  for bit, name in ["Mon", "Tue", "Wed", "Thu", "Fri", "Sat", "Sun"] {
    if ((@weekdays >> bit) & 1) == 1 { names.push(name) }
  }

  names.join(",")
}

pub fn days_between(before: Mark, after: Mark) -> Int { max(after.day - before.day - 1, 0) }

pub fn numbers_between(before: Mark, after: Mark) -> Int { after.number - before.number - 1 }

// Returns false if the numbering stalls, goes back, or jumps further than the paper could have
// printed by appearing every day, with a few extras.
pub fn Schedule.can_lead(self, before: Mark, after: Mark) -> Bool {
  length = days_between(before, after)
  0 <= numbers_between(before, after) <= @per_day * (length + 2) + length / 10
}

// The costs here and in other modules rank explanations: the cheapest is the one that takes the
// fewest coincidences. They share one scale.
pub const holiday_cost = 2
pub const extra_cost = 4

// A strike is one event however long it lasts, and so is a run of extras.
pub const max_holiday_cost = 3 * holiday_cost
pub const max_surprise = 2 * extra_cost

// How many of its own day's numbers are known to come before a mark, and how many after it.
pub data Place { earlier: Int = 0, later: Int = 0 }

// Returns what the place of `before` shows of the place of `after`. After a holiday or an extra,
// that's nothing.
pub fn Schedule.next_place(self, before: Mark, after: Mark, place: Place) -> Place {
  if @per_day == 1 { return Place {} }
  days_on = @count_due(before.day + 1, after.day - 1) + if before.day < after.day { 1 } else { 0 }
  shift = after.number - before.number - @per_day * days_on
  next = Place { earlier: max(place.earlier + shift, 0), later: max(place.later - shift, 0) }
  if next.earlier + next.later < @per_day { next } else { Place {} }
}

// The cost of the holidays or extras that it takes for `before` to lead to `after`. One a month is
// no surprise. The place is that of `before`.
pub fn Schedule.surprise(self, before: Mark, after: Mark, place: Place = Place {}) -> Int {
  claim 0 <= result <= max_surprise
  claim if numbers_between(before, after) + place.earlier <= 1 { result <= max_holiday_cost }

  due = @count_due(before.day + 1, after.day - 1)
  numbers = numbers_between(before, after)
  usual = days_between(before, after) / 30

  // With several numbers a day, the marks' own days may have some left over.
  extras = numbers + place.earlier - @per_day * due - 2 * (@per_day - 1)
  if extras > usual { return min((extras - usual) * extra_cost, max_surprise) }
  shortfall = @per_day * (due - usual) - (numbers - place.later)
  if shortfall <= 0 or before.day == after.day { return 0 }
  min(shortfall.ceil_div(@per_day) * holiday_cost, max_holiday_cost)
}
