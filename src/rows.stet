// The rows that the server saves. What's Private can only be read through access.stet.
import server/private_rows { Private }

// A form shows the message that follows each `where`.
pub type UserName = Text
  where not it.is_blank() and it.char_count() <= 100, "Enter a name of up to 100 characters."

// ## Puzzles

pub type Title = Text
  where not it.is_blank() and it.char_count() <= 100, "Enter a title of up to 100 characters."

pub type Statement = Text
  where not it.is_blank() and it.char_count() <= 5_000,
    "State the puzzle in up to 5,000 characters."

pub type AnswerKey = Text where it.char_count() <= 5_000, "Keep this to 5,000 characters."

// How hard a puzzle is, in paprikas.
pub type Heat = mild | medium | hot

pub data Puzzle {
  number: Int,
  title: Title,
  statement: Statement,
  heat: Heat,
  answer_key: Private<AnswerKey>,
  posted_by: Text,
  posted_at: Moment,
}
