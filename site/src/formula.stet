// Reads the small part of TeX that counting puzzles need. It refuses any other formula as a whole,
// since one that's only partly understood can say something else.
import ./directions
import ./formula_nodes { Node, is_digit }
import ./signs

pub type CannotTypeset {}

// No real formula is nested this deeply, and a page couldn't draw one that had no limit.
const deepest = 12

pub fn parse(source: Str) -> List<Node> {
  var reader = Reader { chars: source.chars.list() }, nodes = reader.sequence(0)
  if nodes.is_empty() or reader.skip('}') { fail CannotTypeset {} }
  nodes
}

type Reader { chars: List<Char>, at: Int = 0 }

fn Reader.peek(self) -> Char? { @chars.get(@at) }

fn Reader.next(edit self) -> Char {
  char = @peek() else fail CannotTypeset {}
  @at += 1
  char
}

fn Reader.skip(edit self, expected: Char) -> Bool {
  if @peek() != expected { return false }
  @at += 1
  true
}

fn Reader.read_while(edit self, fits: fn(Char) -> Bool) -> Text {
  var text = ""
  while @peek() is some(char) and fits(char) {
    text.push_char(char)
    @at += 1
  }

  text
}

// A formula has just one direction, so a character that sets another is ignored like a space.
fn is_ignored(char: Char) -> Bool { char.is_space() or directions.is_control(char) }

fn Reader.skip_spaces(edit self) { _ = @read_while(char => is_ignored(char)) }

// Where an item of a sequence lies, in the source and among the nodes that were read.
data Place { first_char: Int, end_char: Int, first_node: Int, end_node: Int }

// Reads up to a closing brace or the end.
fn Reader.sequence(edit self, depth: Int) -> List<Node> {
  var nodes = List<Node>(), places = List<Place>()
  loop {
    @skip_spaces()
    if @peek() is none | some('}') { break }
    (first_char, first_node) = (@at, nodes.size)
    nodes += if @typed_operator(nodes) is some(sign) { [sign] } else { @item(depth) }
    places.push(Place { first_char, end_char: @at, first_node, end_node: nodes.size })
  }

  if places.any(place => @misleads(nodes, place)) { fail CannotTypeset {} }
  nodes
}

// Whether an item would be drawn with another meaning, because of what's beside it.
fn Reader.misleads(self, nodes: [Node], place: Place) -> Bool {
  Place { first_char, end_char, first_node, end_node } = place
  (before, item, after) = (nodes[..first_node], nodes[first_node..end_node], nodes[end_node..])
  if @chars[first_char] == '*' { return not signs.is_between_terms(before, after) }

  is_raised_sign = item is [:scripts(_, _)] and is_plus_or_minus(@chars[end_char - 1])
  scripts_collide(before.last(), item.first())
    or (continues_number(before, item) and @has_space_around(first_char))
    or (is_raised_sign and signs.has_term_first(after))
}

// Whether a digit would be drawn right after another, or after a digit and a decimal point.
fn continues_number(earlier: [Node], more: [Node]) -> Bool {
  before_point = if earlier is [.., :symbol(".")] { earlier[..earlier.size - 1] } else { earlier }
  before_point.last()?.ends_in_digit() == true and more.first()?.starts_with_digit() == true
}

// Whether the writer left a space among the braces and points at `at`, as in 3 1/2 or {3 }1.
fn Reader.has_space_around(self, at: Int) -> Bool {
  before = @chars[..at].last_where(char => char is not '{' | '}' | '.')
  after = @chars[at..].first_where(char => char is not '{' | '}')
  [before, after].any(char => char is some(it) and is_ignored(it))
}

fn is_plus_or_minus(char: Char) -> Bool { char is '+' | '-' | '−' }

// Reads a star as a dot, and <= or >= as one sign. That would change what p<=>q or <a,b>=0 says, so
// those are refused.
fn Reader.typed_operator(edit self, earlier: [Node]) -> Node? {
  if @skip('*') { return :operator("·") }
  sign = match @chars[@at..] {
    ['<', '=', ..] => "≤"
    ['>', '=', ..] => "≥"
    else => return none
  }

  neighbors = [@chars.get(@at - 1), @chars.get(@at + 2)]
  if neighbors.any(char => char is some('<' | '=' | '>')) { fail CannotTypeset {} }
  if sign == "≥" and has_angle_bracket(earlier) { fail CannotTypeset {} }
  @at += 2
  :operator(sign)
}

fn has_angle_bracket(nodes: [Node]) -> Bool {
  for i, node in nodes {
    if node is :operator("<") and not (i > 0 and signs.ends_term(nodes[i - 1])) { return true }
  }

  false
}

// Two scripts in a row at the same height would read as one, so that {2^2}^3 became 2^{23}.
fn scripts_collide(first: read Node?, second: read Node?) -> Bool {
  match (first, second) {
    (some(:scripts([_, ..], _)), some(:scripts([_, ..], _))) => true
    (some(:scripts(_, [_, ..])), some(:scripts(_, [_, ..]))) => true
    else => false
  }
}

// Reads one character, command or group in braces.
fn Reader.item(edit self, depth: Int) -> List<Node> {
  if depth > deepest or @is_at_misleading_character() { fail CannotTypeset {} }
  if @peek() is some('_' | '^') { return [@scripts(depth + 1)] }

  match @next() {
    '{' => {
      group = @sequence(depth + 1)
      if not @skip('}') { fail CannotTypeset {} }
      if group == [:comma] { [:symbol(",")] } else { group }  // 3{,}5 is one number.
    }
    '}' => fail CannotTypeset {}
    '\\' => {
      node = @command(depth + 1)
      if @is_inside_number() { fail CannotTypeset {} }
      [node]
    }
    char => [character(char)]
  }
}

// A tilde is TeX's space, "n != 6" has no factorial, and a bare dollar sign was meant as a fence.
// A star that gets here is an argument, as in A^*, and so is no product.
fn Reader.is_at_misleading_character(self) -> Bool {
  match @chars[@at..] {
    ['~' | '$' | '*', ..] => true
    ['!', '=', ..] => @chars[..@at].last() == ' '
    else => false
  }
}

// Whether an argument without braces has ended too soon, as in \sqrt16 or 2^1.5.
fn Reader.is_inside_number(self) -> Bool {
  is_digit(@chars[@at - 1]) and starts_number(@chars[@at..])
}

fn starts_number(chars: [Char]) -> Bool {
  is_digit(if chars.first() == '.' { chars.get(1) } else { chars.first() })
}

// Looks past spaces of any kind, and into a group.
fn Reader.is_before_number(self) -> Bool {
  var rest = @chars[@at..]
  loop {
    match rest {
      ['\\', ',' | ';' | ' ', ..] => rest = rest[2..]
      [char, ..] if char == '{' or signs.kind_of_char(char) is :space => rest = rest[1..]
      else => return starts_number(rest)
    }
  }
}

// Reads what a command or a script applies to. Without braces that's just one item, which has to
// be a term. Anything else begins a longer argument, as in 2^|A|, or follows a missing one.
fn Reader.argument(edit self, depth: Int) -> List<Node> {
  @skip_spaces()
  if @peek() == '{' { return @item(depth) }
  match @item(depth) {
    [node] if signs.is_whole_argument(node) => [node]
    else => fail CannotTypeset {}
  }
}

// Two digits that touch are one number, as in \binom 10 3, apart from TeX's short form \frac12.
fn Reader.two_arguments(edit self, depth: Int) -> (List<Node>, List<Node>) {
  command_end = @at
  top = @argument(depth)
  is_number_cut = @is_inside_number()
  is_short_form = @at == command_end + 1
  bottom = @argument(depth)
  if is_number_cut and (not is_short_form or @is_before_number()) { fail CannotTypeset {} }
  (top, bottom)
}

fn Reader.scripts(edit self, depth: Int) -> Node {
  var below = List<Node>(), above = List<Node>()
  if @skip('_') { below = @script(depth) }
  if @skip('^') { above = @script(depth) }
  if below.is_empty() and @skip('_') { below = @script(depth) }
  if @is_inside_number() { fail CannotTypeset {} }

  // 2^2^n is a tower.
  if below.is_empty() and @peek() == '^' and is_letter_or_number(above) { above += @item(depth) }
  :scripts(below, above)
}

fn is_letter_or_number(nodes: [Node]) -> Bool {
  nodes is [:letter(_)]
    or nodes.all(node => node is :symbol(_) and node.written().chars.all(char => is_digit(char)))
}

// TeX would read 2^10 as 2 to the first and then a 0, which nobody means. A plus or a minus
// may be a whole script, as in Z^+, and `misleads` checks that no term follows it.
fn Reader.script(edit self, depth: Int) -> List<Node> {
  digits = @read_while(char => is_digit(char))
  if not digits.is_empty() { return [:symbol(digits)] }
  @skip_spaces()
  if @peek() is some(char) and is_plus_or_minus(char) { @item(depth) } else { @argument(depth) }
}

// Reads what follows a backslash.
fn Reader.command(edit self, depth: Int) -> Node {
  name = @read_while(char => char is 'a'..='z' | 'A'..='Z')
  match name {
    "" => escaped(@next())
    "binom" | "dbinom" | "tbinom" => {
      (top, bottom) = @two_arguments(depth)
      :binomial(top, bottom)
    }
    "frac" | "dfrac" | "tfrac" => {
      (top, bottom) = @two_arguments(depth)
      :fraction(top, bottom)
    }
    "sqrt" => :root(@argument(depth))
    "left" | "right" => @delimiter(depth)
    "text" if @skip('{') => :text(@words())
    else => named(name) else fail CannotTypeset {}
  }
}

// Reads what follows \left or \right.
fn Reader.delimiter(edit self, depth: Int) -> Node {
  @skip_spaces()
  match @item(depth) {
    [:symbol(text) | :operator(text)] if signs.is_delimiter(text) => :symbol(text)
    else => fail CannotTypeset {}
  }
}

// Reads the rest of a \text, with its closing brace.
fn Reader.words(edit self) -> Text {
  var words = ""
  loop {
    match @next() {
      '}' => break
      '{' | '$' | '~' => fail CannotTypeset {}
      char if directions.escapes_isolation(char) => fail CannotTypeset {}
      '\\' => words.add(escaped(@next()).written())
      char => words.push_char(char)
    }
  }

  if says_end_text(words) { fail CannotTypeset {} }
  words
}

// That's how a screen reader is told where a \text ends, so what followed would sound like formula.
fn says_end_text(words: Str) -> Bool {
  letters =
    words.lower_ascii().chars.list().map(char => if char is 'a'..='z' { "{char}" } else { " " })
  " {letters.join("").words().list().join(" ")} ".contains(" end text ")
}

fn escaped(char: Char) -> Node {
  if char is ',' | ';' or char.is_space() { return :space }
  if char is not '{' | '}' | '%' | '$' | '&' | '#' | '_' { fail CannotTypeset {} }
  :symbol("{char}")
}

table character(char: Char) -> Node {
  'a'..='z' or 'A'..='Z'   => :letter("{char}")
  '+' or '=' or '<' or '>' => :operator("{char}")
  '-'                      => :operator("−")
  ','                      => :comma
  else                     => :symbol("{char}")
}

table named(name: Str) -> Node? {
  "cdot"            => :operator("·")
  "times"           => :operator("×")
  "pm"              => :operator("±")
  "le" or "leq"     => :operator("≤")
  "ge" or "geq"     => :operator("≥")
  "ne" or "neq"     => :operator("≠")
  "approx"          => :operator("≈")
  "equiv"           => :operator("≡")
  "mid"             => :operator("|")
  "mod" or "bmod"   => :operator("mod")
  "to"              => :operator("→")
  "in"              => :operator("∈")
  "notin"           => :operator("∉")
  "subset"          => :operator("⊂")
  "subseteq"        => :operator("⊆")
  "cup"             => :operator("∪")
  "cap"             => :operator("∩")
  "setminus"        => :operator("\u{2216}")
  "cdots"           => :symbol("⋯")
  "dots" or "ldots" => :symbol("…")
  "sum"             => :symbol("∑")
  "prod"            => :symbol("∏")
  "infty"           => :symbol("∞")
  "emptyset"        => :symbol("∅")
  "lfloor"          => :symbol("⌊")
  "rfloor"          => :symbol("⌋")
  "lceil"           => :symbol("⌈")
  "rceil"           => :symbol("⌉")
  "gcd" or "log"    => :function(name)
  "min" or "max"    => :function(name)
  "alpha"           => :letter("α")
  "beta"            => :letter("β")
  "lambda"          => :letter("λ")
  "pi"              => :letter("π")
  "sigma"           => :letter("σ")
  "phi" or "varphi" => :letter("φ")
  else              => none
}
