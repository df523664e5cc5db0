// How much one person may write, so that nobody fills the server. These hold for leaders too.

// For one puzzle, counting those that have been withdrawn.
pub const most_hints = 20
