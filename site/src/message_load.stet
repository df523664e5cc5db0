// Formulas are slow to draw, and anyone can send many. This bounds how much of them a screen draws.
import ./prose { formula_length }

// These count the characters of formulas, with their dollar signs.
const most_in_message = 1_000
const most_in_list = 3_000

// Such a message is shown as typed.
pub fn has_too_much_formula(text: Str) -> Bool { formula_length(text) > most_in_message }

// Which lines of the list of conversations are shown as typed. The first have first call on the room.
pub fn lines_as_typed(texts: [Text]) -> List<Bool> {
  var room = most_in_list, are_as_typed = List<Bool>()
  for text in texts {
    length = formula_length(text)
    fits = length <= min(room, most_in_message)
    if fits { room -= length }
    are_as_typed.push(not fits)
  }

  are_as_typed
}
