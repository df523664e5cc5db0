// How much one person may write, so that nobody fills the server. These hold for leaders too.

// For one puzzle, counting those that have been withdrawn.
pub const most_hints = 20

// In any 24 hours, over all of a person's conversations.
pub const most_daily_messages = 200

// From both sides together.
pub const longest_conversation = 1_000

// Up at once, over all puzzles.
pub const most_hands = 3
