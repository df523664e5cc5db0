// Formulas are slow to draw, and anyone can send many. This bounds how much of them a screen draws.
import ../../src/questions { ShownMessage }
import ./directions
import ./formula_nodes { bulk }
import ./pieces { Piece, formula_length, pieces, pieces_as_typed }

// These count the characters of formulas, with their dollar signs.
const most_in_message = 1_000
const most_in_list = 3_000

// A message with too much formula is shown whole as typed.
pub fn message_pieces(text: Str) -> List<Piece> {
  trimmed = text.trim()
  if formula_length(text) > most_in_message { pieces_as_typed(trimmed) } else { pieces(trimmed) }
}

// Which lines of the list of conversations are typeset. The room is shared out from the top.
pub fn typeset_lines(texts: [Text]) -> List<Bool> {
  var room = most_in_list, are_typeset = List<Bool>()
  for text in texts {
    length = formula_length(text)
    fits = length <= min(room, most_in_message)
    if fits { room -= length }
    are_typeset.push(fits)
  }

  are_typeset
}

// What's shown of any other line, which is about as much as the list has room for.
pub fn line_start(text: Str) -> Text {
  start = text.first_chars(80)
  if start.size < text.size { "{start}…" } else { text }
}

// ## The part of a conversation that's drawn

// In the units of `cost`. Every element on the screen adds to the time that a key takes.
const batch = 3_200
const most_drawn = 15_000

// How much work it is to draw a message, of which 2 is for its bubble. A unit is at most about
// three elements, or 50 bytes of words.
fn cost(message: ShownMessage) -> Int {
  2 + message.text.size / 50 + message_pieces(message.text).sum(piece => match piece {
    :words(_) => 0
    :inline(nodes) | :displayed(nodes) => 1 + bulk(nodes)
    :as_typed(typed) => 1 + directions.count_set_apart(typed)
  })
}

// How many messages fit in `room`, of `count` that are taken in turn. The first always does.
fn count_fitting(count: Int, room: Int, cost_of: fn(Int) -> Int) -> Int {
  var total = 0
  for i in 0..count {
    total += cost_of(i)
    if i > 0 and total > room { return i }
  }

  count
}

fn reach_back(messages: [ShownMessage], room: Int) -> Int {
  messages.size - count_fitting(messages.size, room, i => cost(messages[messages.size - 1 - i]))
}

fn reach_forward(messages: [ShownMessage], start: Int, room: Int) -> Int {
  start + count_fitting(messages.size - start, room, i => cost(messages[start + i]))
}

// What the reader has asked for, by position. With no `end`, it follows the newest message.
pub data Reach { start: Int, end: Int? = none }

pub fn Reach.newest(messages: [ShownMessage]) -> Reach {
  Reach { start: reach_back(messages, batch) }
}

// The positions of the messages that are on the screen, from `start` up to `end`.
pub data Drawn { start: Int, end: Int }

// If there's too much, the earliest messages are left out.
pub fn Reach.drawn(self, messages: [ShownMessage]) -> Drawn {
  end = @end else messages.size
  Drawn { start: @start + reach_back(messages[@start..end], most_drawn), end }
}

// Adds a batch at the start, and leaves out the latest messages if that's too much.
pub fn Reach.earlier(self, messages: [ShownMessage]) -> Reach {
  drawn = @drawn(messages)
  start = reach_back(messages[..drawn.start], batch)
  ending_at(messages, start, reach_forward(messages[..drawn.end], start, most_drawn))
}

pub fn Reach.later(self, messages: [ShownMessage]) -> Reach {
  ending_at(messages, @start, reach_forward(messages, @end else messages.size, batch))
}

fn ending_at(messages: [ShownMessage], start: Int, end: Int) -> Reach {
  Reach { start, end: if end < messages.size { end } else { none } }
}
