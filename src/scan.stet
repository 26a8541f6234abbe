// What a station reads from one page. Each range is checked once, where the line is parsed.
import time
import ./pages { Page }

pub type Number = Int where 0 <= it <= 999_999_999
pub type Edition = Text where is_edition(it)

pub data Scan { date: time.Date, number: Number, edition: Edition, page: Page }

pub fn is_edition(text: Str) -> Bool {
  1 <= text.size <= 32 and text.bytes.all(c => c is 'a'..='z' | '0'..='9' | '-')
}
