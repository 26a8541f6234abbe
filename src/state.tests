import ./pages { Page }
import ./report

const monday = time.Date { year: 1901, month: 3, day: 4 }

fn scan_of(number: Number, page: Page) -> Scan {
  Scan { date: monday, number, edition: "main", page }
}

test "a date that's full takes no new number, but still takes pages and other dates" {
  var state = State {}
  for number in 0..200 { expect state.record(scan_of(number, 1)) == :new }

  expect state.record(scan_of(200, 1)) == :full
  expect state.record(scan_of(199, 2)) == :new
  expect state.record(Scan { ..scan_of(200, 1), date: monday.with_day(5) }) == :new
}

// Returns whether the rules allow this edit, starting from a State with one page.
fn is_allowed(make_edit: fn(edit State)) -> Bool {
  var before = State {}
  _ = before.record(scan_of(100, 1))

  var after = copy before, tx = saved_state.fake_tx("", Moment.epoch())
  make_edit(edit after)
  saved_state.run_rules(before, after, edit tx)
  tx.broken_rule is none
}

test "a change that forgets a page is refused" {
  expect is_allowed(state => { _ = state.record(scan_of(100, 2)) })
  expect not is_allowed(state => state.sheaves.remove((monday, "main", 100)))
  expect not is_allowed(state => state.sheaves.put((monday, "main", 100), Pages()))
}

test "when 100 editions are outside main, they can still move, and one that returns makes room" {
  var state = State {}
  for n in 0..100 { expect state.declare(:series("e{n}", "other")) == :changed }

  expect state.declare(:series("late", "other")) == :full
  expect state.declare(:series("late", "main")) == :same
  expect state.declare(:series("e0", "other")) == :same
  expect state.declare(:series("e0", "third")) == :changed
  expect state.declare(:series("e0", "main")) == :changed
  expect state.declare(:series("late", "other")) == :changed
}

test "all the series share the room for 2,000 volumes, and one that's withdrawn makes room" {
  var state = State {}
  for n in 0..2_000 { expect state.declare(:volume("s{n}", monday)) == :changed }

  expect state.declare(:volume("main", monday)) == :full
  expect state.declare(:volume("s0", monday)) == :same
  expect state.declare(:no_volume("s0", monday)) == :changed
  expect state.declare(:volume("main", monday)) == :changed
}

test "when there are 50,000 lengths, one can still be replaced, and one that's withdrawn makes room" {
  var state = State {}
  for n in 0..50_000 { expect state.declare(:length(monday, "e{n}", 4)) == :changed }

  expect state.declare(:length(monday, "main", 4)) == :full
  expect state.declare(:no_length(monday, "main")) == :same
  expect state.declare(:length(monday, "e0", 4)) == :same
  expect state.declare(:length(monday, "e0", 6)) == :changed
  expect state.declare(:no_length(monday, "e0")) == :changed
  expect state.declare(:length(monday, "main", 4)) == :changed
}

// Some are the start of another, and some dates are before 1970, since either could upset a sort.
const names: List<Text> = ["a", "a-b", "a0", "main"]
const years: List<Int> = [0, 1901, 1999, 9999]

type Pick = Int where 0 <= it <= 3

type Command =
  | move(Pick, Pick)
  | add(Pick, Pick)
  | withdraw(Pick, Pick)
  | measure(Pick, Pick, Pick)
  | unmeasure(Pick, Pick)

test "NUMBERINGS has just what stands, in order" (commands: List<Command>) {
  var state = State {}, moves = List<Text>(), volumes = List<Text>(), lengths = List<Text>()
  for command in commands {
    before = (moves + volumes).sorted() + lengths.sorted()
    outcome = match command {
      :move(edition, name) => {
        moves.retain(it => not it.starts_with("series {names[edition]} "))
        if names[name] != "main" { moves.push("series {names[edition]} {names[name]}") }
        state.declare(:series(names[edition], names[name]))
      }
      :add(name, year) => {
        volumes.push_unique("volume {names[name]} {years[year].zero_pad(4)}-03-04")
        state.declare(:volume(names[name], time.Date { ..monday, year: years[year] }))
      }
      :withdraw(name, year) => {
        volumes.retain(it => it != "volume {names[name]} {years[year].zero_pad(4)}-03-04")
        state.declare(:no_volume(names[name], time.Date { ..monday, year: years[year] }))
      }
      :measure(year, edition, size) => {
        words = "length {years[year].zero_pad(4)}-03-04 {names[edition]} "
        lengths.retain(it => not it.starts_with(words))
        lengths.push("{words}{size + 1}")
        state.declare(:length(time.Date { ..monday, year: years[year] }, names[edition], size + 1))
      }
      :unmeasure(year, edition) => {
        words = "length {years[year].zero_pad(4)}-03-04 {names[edition]} "
        lengths.retain(it => not it.starts_with(words))
        state.declare(:no_length(time.Date { ..monday, year: years[year] }, names[edition]))
      }
    }

    after = (moves + volumes).sorted() + lengths.sorted()
    expect report.declared(state.numberings()) == after
    expect outcome == if after == before { Outcome.same } else { :changed }
  }
}
