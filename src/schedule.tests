type Length = Int where 0 <= it <= 30
type NearDay = Int where -30_000 <= it <= 30_000

test "due days are counted as the calendar has them" (
  weekdays: Weekdays,
  first: NearDay,
  length: Length,
) {
  var count = 0
  for day in first..first + length {
    is_due = ((weekdays >> (days.date(day).weekday() - 1)) & 1) == 1
    expect Schedule { weekdays }.is_due(day) == is_due
    if is_due { count += 1 }
  }

  expect Schedule { weekdays }.count_due(first, first + length - 1) == count
}
