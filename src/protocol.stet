// Parses a line into a request. README.md lists the commands.
import time
import ./pages { Page }
import ./scan { Edition, Number, Scan }

pub type Request = page(Scan)

// Why a line was refused. The client gets "ERR" and the case's name.
pub type BadLine = command | arguments | date | number | edition | page

pub fn parse(line: [u8]) -> Request {
  text = line.utf8_lossy()
  match text.words().list() {
    ["PAGE", date, number, edition, page] => :page(Scan {
      date: parse_date(date),
      number: parse_number(number) else fail BadLine.number,
      edition: Edition.of(edition.lower_ascii()) else fail BadLine.edition,
      page: parse_page(page) else fail BadLine.page,
    })
    ["PAGE", ..] => fail BadLine.arguments
    else => fail BadLine.command
  }
}

fn parse_date(word: Str) -> time.Date { time.Date.read(word) else fail BadLine.date }
fn parse_number(word: Str) -> Number? { Number.of(try word.parse_digits(10)) }
fn parse_page(word: Str) -> Page? { Page.of(try word.parse_digits(10)) }
