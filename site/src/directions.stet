// Keeps a formula in its order, from left to right, when it has Hebrew, Arabic or the like in it.
// A browser turns round the digits and signs beside those, unless each is set apart.
import unicode

// A `word` reads from the right. A `lone` digit or sign of such a script is set apart by itself.
type Role = plain | word | lone | control

data Stretch { role: Role, text: Text }

// The unseen characters that set a direction, or end one.
pub fn is_control(char: Char) -> Bool {
  char is '\u{61c}' | '\u{200e}' | '\u{200f}' | '\u{202a}'..='\u{202e}' or escapes_isolation(char)
}

// These can reach out of the element that they're in, unless it's a box of its own.
pub fn escapes_isolation(char: Char) -> Bool {
  char is '\u{1c}'..='\u{1e}' | '\u{85}' | '\u{2029}' | '\u{2066}'..='\u{2069}'
}

// The blocks that Unicode keeps for scripts that are written from the right.
fn is_right_to_left(char: Char) -> Bool {
  char is '\u{590}'..='\u{8ff}' | '\u{fb1d}'..='\u{fdff}' | '\u{fe70}'..='\u{fefc}'
    | '\u{10800}'..='\u{10fff}' | '\u{1e800}'..='\u{1efff}'
}

fn role_of(char: Char) -> Role {
  if is_control(char) { return :control }
  if not is_right_to_left(char) { return :plain }

  // Hebrew writes its own hyphen and quotation marks inside a word.
  is_in_word = unicode.is_letter(char)
    or unicode.mark_category(char) is not none
    or char is '\u{5be}' | '\u{5f3}' | '\u{5f4}'
  if is_in_word { :word } else { :lone }
}

fn stretches(text: Str) -> List<Stretch> {
  chars = text.chars.list()
  var found = List<Stretch>()
  for i, char in chars {
    // A space or a joiner between two such words keeps them one phrase.
    is_link = char is ' ' | '\u{200c}' | '\u{200d}'
      and found.last()?.role == :word
      and chars.get(i + 1).map(next => role_of(next)) == :word
    role = if is_link { Role.word } else { role_of(char) }
    if role is :lone or found.last()?.role != role { found.push(Stretch { role, text: "" }) }
    found[found.size - 1].text.push_char(char)
  }

  found
}

// At most this many elements are needed to keep the text in order.
pub fn count_set_apart(text: Str) -> Int {
  text.chars.list().count(char => role_of(char) is not :plain)
}

// This goes inside an element that has dir="ltr".
pub view LeftToRight(text: Str) {
  for i, stretch in stretches(text) key i {
    match stretch.role {
      :plain => "{stretch.text}"
      :word | :lone => <bdi>{stretch.text}</bdi>
      :control => <span style.display="inline-block">{stretch.text}</span>
    }
  }
}
