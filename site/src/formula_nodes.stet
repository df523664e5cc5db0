// What a formula is made of, once it has been read.
import unicode

pub type Node =
  | letter(Text)
  | symbol(Text)
  | comma  // A list's, with a space after it. The comma of 3{,}5 is a symbol.
  | space  // One that's drawn, as by \,
  | operator(Text)
  | function(Text)
  | text(Text)
  | scripts(below: List<Node>, above: List<Node>)
  | fraction(top: List<Node>, bottom: List<Node>)
  | binomial(top: List<Node>, bottom: List<Node>)
  | root(List<Node>)

// What a node adds to its line. An operator has spaces of its own, so it counts as adding nothing.
pub fn Node.written(self) -> Str {
  match self {
    :letter(text) | :symbol(text) | :function(text) | :text(text) => text
    :comma => ", "
    :space => " "
    else => ""
  }
}

pub fn Node.first_char(self) -> Char? {
  var rest = @written()
  rest.next_char()
}

pub fn Node.last_char(self) -> Char? {
  var rest = @written()
  rest.next_back()
}

// About how much there is to draw: a unit for each byte, and one for each part that holds others.
pub fn bulk(nodes: [Node]) -> Int {
  nodes.sum(node => match node {
    :letter(text) | :symbol(text) | :operator(text) | :function(text) => Int(text.size)
    :comma | :space => Int(node.written().size)
    :text(words) => 1 + words.size
    :scripts(a, b) | :fraction(a, b) | :binomial(a, b) => 1 + bulk(a) + bulk(b)
    :root(inside) => 1 + bulk(inside)
  })
}

pub fn is_digit(char: Char?) -> Bool { char is some(it) and unicode.is_digit(it) }

pub fn Node.starts_with_digit(self) -> Bool { is_digit(@first_char()) }

pub fn Node.ends_in_digit(self) -> Bool { is_digit(@last_char()) }
