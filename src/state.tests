import ./pages { Page }

const monday = time.Date { year: 1901, month: 3, day: 4 }

fn scan_of(number: Number, page: Page) -> Scan {
  Scan { date: monday, number, edition: "main", page }
}

test "a date that's full takes no new number, but still takes pages and other dates" {
  var state = State {}
  for number in 0..200 { expect state.record(scan_of(number, 1)) == :new }

  expect state.record(scan_of(200, 1)) == :full
  expect state.record(scan_of(199, 2)) == :new
  expect state.record(Scan { ..scan_of(200, 1), date: monday.with_day(5) }) == :new
}

// Returns whether the rules allow this edit, starting from a State with one page.
fn is_allowed(make_edit: fn(edit State)) -> Bool {
  var before = State {}
  _ = before.record(scan_of(100, 1))

  var after = copy before, tx = saved_state.fake_tx("", Moment.epoch())
  make_edit(edit after)
  saved_state.run_rules(before, after, edit tx)
  tx.broken_rule is none
}

test "a change that forgets a page is refused" {
  expect is_allowed(state => { _ = state.record(scan_of(100, 2)) })
  expect not is_allowed(state => state.sheaves.remove((monday, "main", 100)))
  expect not is_allowed(state => state.sheaves.put((monday, "main", 100), Pages()))
}
