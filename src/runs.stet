// Consecutive whole numbers, such as pages, issue numbers or positions in a list.

// It includes both ends.
pub data Run { first: Int, last: Int }

pub fn Run.of(only: Int) -> Run { Run { first: only, last: only } }

pub fn Run.text(self) -> Text {
  if @first == @last { "{@first}" } else { "{@first}..{@last}" }
}
