// Parses a line into a request. README.md lists the commands.
import time
import ./days { Span }
import ./pages { Page }
import ./report { Topic }
import ./scan { Edition, Number, Scan }
import ./series { Declaration, SeriesName }

pub type Request = page(Scan) | list(topic: Topic, period: Span) | declare(Declaration) | numberings

// Why a line was refused. The client gets "ERR" and the case's name.
pub type BadLine = command | arguments | date | order | number | edition | page | series

pub fn parse(line: [u8]) -> Request {
  text = line.utf8_lossy()
  words = text.words().list()
  match words {
    ["PAGE", date, number, edition, page] => :page(Scan {
      date: parse_date(date),
      number: parse_number(number) else fail BadLine.number,
      edition: parse_edition(edition),
      page: parse_page(page) else fail BadLine.page,
    })
    ["SERIES", edition, name] => :declare(:series(parse_edition(edition), parse_series(name)))
    ["VOLUME", name, date] => :declare(:volume(parse_series(name), parse_date(date)))
    ["NOVOLUME", name, date] => :declare(:no_volume(parse_series(name), parse_date(date)))
    ["LENGTH", date, edition, length] => :declare(
      :length(parse_date(date), parse_edition(edition), parse_page(length) else fail BadLine.page)
    )
    ["NOLENGTH", date, edition] => :declare(:no_length(parse_date(date), parse_edition(edition)))
    ["NUMBERINGS"] => :numberings
    ["PAGE" | "SERIES" | "VOLUME" | "NOVOLUME" | "LENGTH" | "NOLENGTH" | "NUMBERINGS", ..] =>
      fail BadLine.arguments
    [word, ..] if parse_topic(word) is some(topic) => :list(topic, parse_period(words[1..]))
    else => fail BadLine.command
  }
}

fn parse_topic(word: Str) -> Topic? {
  Topic.all.first_where(topic => topic.name.upper_ascii() == word)
}

fn parse_period(words: [Str]) -> Span {
  if words.is_empty() { return days.all_time }
  [from, to] = words else fail BadLine.arguments
  (first, last) = (parse_date(from).day_number(), parse_date(to).day_number())
  if first > last { fail BadLine.order }
  Span { first, last }
}

fn parse_edition(word: Str) -> Edition { Edition.of(word.lower_ascii()) else fail BadLine.edition }

fn parse_series(word: Str) -> SeriesName {
  SeriesName.of(word.lower_ascii()) else fail BadLine.series
}

fn parse_date(word: Str) -> time.Date { time.Date.read(word) else fail BadLine.date }
fn parse_number(word: Str) -> Number? { Number.of(try word.parse_digits(10)) }
fn parse_page(word: Str) -> Page? { Page.of(try word.parse_digits(10)) }
