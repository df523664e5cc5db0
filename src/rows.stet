// The rows that the server saves. What's Private can only be read through access.stet.
import server/private_rows { Private }

// A form shows the message that follows each `where`.
pub type UserName = Text
  where not it.is_blank() and it.char_count() <= 100, "Enter a name of up to 100 characters."

// ## Puzzles

pub type Title = Text
  where not it.is_blank() and it.char_count() <= 100, "Enter a title of up to 100 characters."

pub type Statement = Text
  where not it.is_blank() and it.char_count() <= 5_000,
    "State the puzzle in up to 5,000 characters."

pub type AnswerKey = Text where it.char_count() <= 5_000, "Keep this to 5,000 characters."

// How hard a puzzle is, in paprikas.
pub type Heat = mild | medium | hot

pub data Puzzle {
  number: Int,
  title: Title,
  statement: Statement,
  heat: Heat,
  answer_key: Private<AnswerKey>,
  posted_by: Text,
  posted_at: Moment,
}

// ## Solutions

pub type Answer = Text
  where not it.is_blank() and it.char_count() <= 200, "Enter an answer of up to 200 characters."

pub type Reasoning = Text
  where not it.is_blank() and it.char_count() <= 10_000,
    "Explain your answer in up to 10,000 characters."

pub type Comment = Text where it.char_count() <= 2_000, "Keep the comment to 2,000 characters."

pub data Work { answer: Answer, reasoning: Reasoning }
pub type Verdict = correct | not_yet

// The member who sent a solution owns both its work and the comment on it.
pub data Mark { verdict: Verdict, comment: Private<Comment>, marked_by: Text, marked_at: Moment }
pub data Solution { work: Private<Work>, sent_at: Moment, mark: Mark? = none }

// How a member's latest solution to a puzzle has fared.
pub type Standing = untried | waiting | not_yet | solved

// ## Hints

pub type HintText = Text
  where not it.is_blank() and it.char_count() <= 1_000, "Write a hint of up to 1,000 characters."

pub data Hint {
  puzzle_id: Text,
  author_id: Text,
  text: Private<HintText>,
  is_withdrawn: Bool = false,
}

// One solver's say on a pair of hints, by their ids.
pub data Judgment { gave_more: Text, gave_less: Text }

// A member has opened a hint. `turn` is 1 for the first that they opened of that puzzle.
pub data Opening { turn: Int }

// ## Raised hands

pub type Note = Text where it.char_count() <= 500, "Keep the note to 500 characters."

// `turn` orders the hands that were raised on one puzzle at the same instant. Going by their keys
// would say something of whose they are.
pub data Hand { note: Private<Note>, raised_at: Moment, turn: Int }

// ## Questions

pub type MessageText = Text
  where not it.is_blank() and it.char_count() <= 2_000, "Write a message of up to 2,000 characters."

// A conversation between a member and a hint's author, and how many messages each has read.
pub data Thread { author_id: Text, asker_has_read: Int = 0, author_has_read: Int = 0 }

pub data Message { sender_id: Text, text: Private<MessageText>, sent_at: Moment }
