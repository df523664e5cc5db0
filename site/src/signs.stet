// What part a character plays in a formula, whether it was typed, pasted or named by a command.
import unicode

// A `prefix` applies to the term after it, as a named function or a sum's sign does.
pub type Kind = term | prefix | opening | closing | bar | sign | punctuation | space

// These are the characters whose category in Unicode would mislead.
pub fn kind_of(char: Char) -> Kind {
  match char {
    '∞' | '∅' | '∂' | '∇' | '…' | '⋮'..='⋱' | '%' | '&' | '#' | '_' | '†' | '‡' => :term
    '\u{2032}'..='\u{2034}' => :term  // Primes
    '∑' | '∏' | '∐' | '∫' | '√'..='∜' | '⋀'..='⋃' | '¬' => :prefix
    '|' | '‖' | '∣' | '∥' | '｜' | '¦' | '│' => :bar
    '·' | '–' | '←'..='⇿' | '✕' | '✖' | '➕'..='➗' => :sign
    else => kind_by_category(char)
  }
}

fn kind_by_category(char: Char) -> Kind {
  match unicode.category(char) {
    :open_punctuation | :initial_punctuation => :opening
    :close_punctuation | :final_punctuation => :closing
    :math_symbol | :modifier_symbol => :sign
    :connector_punctuation | :dash_punctuation | :other_punctuation => :punctuation
    :space_separator | :line_separator | :paragraph_separator | :control | :format => :space
    else => :term
  }
}
