// What part each node plays in a formula, and where its terms begin and end.
//
// `kind_of` knows every sign, typed or pasted. `listed_kind_of` knows only a short list, and takes
// the rest for terms. Each question at the end of this file says which it goes by, and signs.tests
// has an example of each difference. Making them agree would change how saved formulas are shown.
import unicode
import ./formula_nodes { Node }

// A `prefix` applies to the term after it, as a named function or a sum's sign does.
pub type Kind = term | prefix | opening | closing | bar | sign | punctuation | space

// A script is no term by itself, and has no kind. A \text is a term, whatever is in it.
pub fn kind_of(node: Node) -> Kind? {
  match node {
    :symbol(_) => node.first_char().map(char => kind_of_char(char))
    :comma => :punctuation
    :space => :space
    :operator(_) => :sign
    :function(_) => :prefix
    :scripts(_, _) => none
    else => :term
  }
}

// These are the characters whose category in Unicode would mislead.
pub fn kind_of_char(char: Char) -> Kind {
  match char {
    '∞' | '∅' | '∂' | '∇' | '…' | '⋮'..='⋱' | '%' | '&' | '#' | '_' | '†' | '‡' => :term
    '\u{2032}'..='\u{2034}' => :term  // Primes
    '∑' | '∏' | '∐' | '∫' | '√'..='∜' | '⋀'..='⋃' | '¬' => :prefix
    '|' | '‖' | '∣' | '∥' | '｜' | '¦' | '│' => :bar
    '·' | '–' | '←'..='⇿' | '✕' | '✖' | '➕'..='➗' => :sign
    else => kind_by_category(char)
  }
}

fn kind_by_category(char: Char) -> Kind {
  match unicode.category(char) {
    :open_punctuation | :initial_punctuation => :opening
    :close_punctuation | :final_punctuation => :closing
    :math_symbol | :modifier_symbol => :sign
    :connector_punctuation | :dash_punctuation | :other_punctuation => :punctuation
    :space_separator | :line_separator | :paragraph_separator | :control | :format => :space
    else => :term
  }
}

// This differs from `kind_of` in two ways. A symbol that isn't listed is a term, such as a pasted
// ∪ or ⟨, a point or a "!". And a \text of just one listed sign is that sign.
fn listed_kind_of(node: Node) -> Kind? {
  if node is :symbol(text) | :text(text) { listed_kind(text) } else { kind_of(node) }
}

table listed_kind(text: Str) -> Kind {
  "(" or "[" or "\{" or "⌊" or "⌈" => :opening
  ")" or "]" or "}" or "⌋" or "⌉"  => :closing
  "|"                              => :bar
  "," or ", " or ";" or ":" or "/" => :punctuation
  " "                              => :space
  else                             => :term
}

// ## Questions that go by the list

// What \left and \right may come before. A dot would mean no bracket at all, and < an angle
// bracket.
pub fn is_delimiter(text: Str) -> Bool {
  text == "/" or listed_kind(text) is :opening | :closing | :bar
}

// Whether a star between these is a product. A bar may open or close a term, so this looks past it:
// |A|*|B| is a product, and |*|*| isn't.
pub fn is_between_terms(before: [Node], after: [Node]) -> Bool {
  last =
    before.last_where(node => listed_kind_of(node) is not some(:bar | :space)) else return false
  first =
    after.first_where(node => listed_kind_of(node) is not some(:bar | :space)) else return false
  ends_term(last) and begins_term(first)
}

// A function's name counts, so the star of \log*n is a product.
pub fn ends_term(node: Node) -> Bool {
  listed_kind_of(node) is not some(:sign | :opening | :punctuation)
}

// A minus may be a term's own, as in 2*-3, but a plus isn't taken to be.
fn begins_term(node: Node) -> Bool {
  node is :operator("−" | "±") or listed_kind_of(node) is some(:term | :prefix | :opening)
}

// ## Questions that go by every sign

// Whether this can be an argument without braces. The list only adds that \text{(} can't.
pub fn is_whole_argument(node: Node) -> Bool {
  kind_of(node) == :term and listed_kind_of(node) != :opening
}

// Whether these begin with what could be the rest of a term, as the n is in 2^-n. Unlike
// `begins_term`, this doesn't count a minus, since Z^+ - n is a difference.
pub fn has_term_first(nodes: [Node]) -> Bool {
  at = nodes.find_where(node => kind_of(node) != :space) else return false
  match nodes[at..] {
    [:symbol("."), next, ..] => next.starts_with_digit()
    [:text(words), ..] => not words.starts_with(" ")
    [first, ..] if kind_of(first) == :bar => opens_size(nodes[at..])
    else => kind_of(nodes[at]) is some(:term | :prefix | :opening)
  }
}

// The bar that these begin with needs a partner to open a size. It has none in |Z^+| or in a set's
// "such that", and in |Z^+|-|Z| the others pair up without it.
fn opens_size(nodes: [Node]) -> Bool {
  bars = nodes.count(node => kind_of(node) == :bar)
  inside = nodes.first_where(node => kind_of(node) is not some(:bar | :space)) else return false
  bars % 2 == 0 or (bars > 1 and kind_of(inside) is some(:term | :prefix | :opening))
}

// ## A question that goes by neither

// Whether an operator at `at` is the sign of what follows, as in "= −1", and so is set without
// spaces. Unlike `ends_term`, this knows only the round bracket, so [-1, -2] has spaces.
pub fn is_unary_at(nodes: [Node], at: Int) -> Bool {
  at == 0 or nodes[at - 1] is :operator(_) | :symbol("(")
}
