// Reads the small part of TeX that counting puzzles need. It refuses any other formula as a whole,
// since one that's only partly understood can say something else.

pub type Node =
  | letter(Text)
  | symbol(Text)
  | operator(Text)
  | function(Text)
  | text(Text)
  | scripts(below: List<Node>, above: List<Node>)
  | fraction(top: List<Node>, bottom: List<Node>)
  | binomial(top: List<Node>, bottom: List<Node>)
  | root(List<Node>)

pub type CannotTypeset {}

// No real formula is nested this deeply, and a page couldn't draw one that had no limit.
const deepest = 12

const opening_brackets: List<Text> = ["(", "[", "\{", "⌊", "⌈"]
const closing_brackets: List<Text> = [")", "]", "}", "⌋", "⌉"]
const delimiters: List<Text> = opening_brackets + closing_brackets + ["|", "/"]
const separators: List<Text> = [", ", ",", ";", ":", "/"]

pub fn parse(source: Str) -> List<Node> {
  var reader = Reader { chars: source.chars.list() }, nodes = reader.sequence(0)
  if nodes.is_empty() or reader.skip('}') { fail CannotTypeset {} }
  nodes
}

type Reader { chars: List<Char>, at: Int = 0 }

fn Reader.peek(self) -> Char? { @chars.get(@at) }

fn Reader.next(edit self) -> Char {
  char = @peek() else fail CannotTypeset {}
  @at += 1
  char
}

fn Reader.skip(edit self, expected: Char) -> Bool {
  if @peek() != expected { return false }
  @at += 1
  true
}

fn Reader.read_while(edit self, fits: fn(Char) -> Bool) -> Text {
  var text = ""
  while @peek() is some(char) and fits(char) {
    text.push_char(char)
    @at += 1
  }

  text
}

fn Reader.skip_spaces(edit self) { _ = @read_while(char => char.is_space()) }

// Reads up to a closing brace or the end.
fn Reader.sequence(edit self, depth: Int) -> List<Node> {
  var nodes = List<Node>(), stars = List<Int>()
  loop {
    @skip_spaces()
    if @peek() is none | some('}') { break }
    if @skip('*') {
      stars.push(nodes.size)
      nodes.push(:operator("·"))
      continue
    }

    more = if @comparison(nodes) is some(sign) { [sign] } else { @item(depth) }
    if scripts_collide(nodes.last(), more.first()) { fail CannotTypeset {} }
    nodes += more
  }

  if not stars.all(at => is_between_terms(nodes, at)) { fail CannotTypeset {} }
  nodes
}

// Reads <= or >= as one sign. That would change what p<=>q or <a,b>=0 says, so those are refused.
fn Reader.comparison(edit self, earlier: [Node]) -> Node? {
  sign = match @chars[@at..] {
    ['<', '=', ..] => "≤"
    ['>', '=', ..] => "≥"
    else => return none
  }

  neighbors = [@chars.get(@at - 1), @chars.get(@at + 2)]
  if neighbors.any(char => char is some('<' | '=' | '>')) { fail CannotTypeset {} }
  if sign == "≥" and has_angle_bracket(earlier) { fail CannotTypeset {} }
  @at += 2
  :operator(sign)
}

fn has_angle_bracket(nodes: [Node]) -> Bool {
  for i, node in nodes {
    if node is :operator("<") and not (i > 0 and ends_term(nodes[i - 1])) { return true }
  }

  false
}

// A bar may open or close a term, so this looks past it: |A|*|B| is a product, and |*|*| isn't.
fn is_between_terms(nodes: [Node], at: Int) -> Bool {
  before = nodes[..at].last_where(node => node is not :symbol("|" | " ") | :text("|" | " "))
    else return false
  after = nodes[at + 1..].first_where(node => node is not :symbol("|" | " ") | :text("|" | " "))
    else return false
  ends_term(before) and begins_term(after)
}

fn ends_term(node: Node) -> Bool {
  match node {
    :symbol(text) | :text(text) => not (opening_brackets.has(text) or separators.has(text))
    else => node is not :operator(_)
  }
}

fn begins_term(node: Node) -> Bool {
  match node {
    :symbol(text) | :text(text) => not (closing_brackets.has(text) or separators.has(text))
    :operator(sign) => sign is "−" | "±"
    else => node is not :scripts(_, _)
  }
}

// Two scripts in a row at the same height would read as one, so that {2^2}^3 became 2^{23}.
fn scripts_collide(first: read Node?, second: read Node?) -> Bool {
  match (first, second) {
    (some(:scripts([_, ..], _)), some(:scripts([_, ..], _))) => true
    (some(:scripts(_, [_, ..])), some(:scripts(_, [_, ..]))) => true
    else => false
  }
}

// Reads one character, command or group in braces.
fn Reader.item(edit self, depth: Int) -> List<Node> {
  if depth > deepest or @is_at_misleading_character() { fail CannotTypeset {} }
  if @peek() is some('_' | '^') { return [@scripts(depth + 1)] }

  match @next() {
    '{' => {
      group = @sequence(depth + 1)
      if not @skip('}') { fail CannotTypeset {} }
      if group == [character(',')] { [:symbol(",")] } else { group }  // 3{,}5 is one number.
    }
    '}' => fail CannotTypeset {}
    '\\' => {
      node = @command(depth + 1)
      if @is_inside_number() { fail CannotTypeset {} }
      [node]
    }
    char => [character(char)]
  }
}

// A tilde is TeX's space, "n != 6" has no factorial, and a bare dollar sign was meant as a fence.
// A star that `sequence` hasn't taken is an argument, as in A^*, and so is no product.
fn Reader.is_at_misleading_character(self) -> Bool {
  match @chars[@at..] {
    ['~' | '$' | '*', ..] => true
    ['!', '=', ..] => @chars[..@at].last() == ' '
    else => false
  }
}

// Whether an argument without braces has ended too soon, as in \sqrt16 or 2^1.5.
fn Reader.is_inside_number(self) -> Bool {
  @chars[@at - 1..] is ['0'..='9', '0'..='9', ..] | ['0'..='9', '.', '0'..='9', ..]
}

// Whether what's next could be the rest of a term, as the n is in 2^-n.
fn Reader.is_before_term(self) -> Bool {
  following = @chars[@at..].first_where(char => not char.is_space()) else return false
  following is not '}' | ')' | ']' | ',' | '+' | '-' | '=' | '<' | '>' | '_' | '^'
}

// Reads what a command or a script applies to. Without braces that's just one item, so a bracket
// would be parted from what it encloses, as in \sqrt[3]{27} or 2^(n+1).
fn Reader.argument(edit self, depth: Int) -> List<Node> {
  @skip_spaces()
  if @peek() == '{' { return @item(depth) }
  match @item(depth) {
    [:scripts(_, _)] => fail CannotTypeset {}
    [:symbol(text) | :text(text)] if opening_brackets.has(text) => fail CannotTypeset {}
    [:operator("−")] if @is_before_term() => fail CannotTypeset {}
    nodes => nodes
  }
}

fn Reader.scripts(edit self, depth: Int) -> Node {
  var below = List<Node>(), above = List<Node>()
  if @skip('_') { below = @script(depth) }
  if @skip('^') { above = @script(depth) }
  if below.is_empty() and @skip('_') { below = @script(depth) }
  if @is_inside_number() { fail CannotTypeset {} }

  // 2^2^n is a tower.
  if below.is_empty() and @peek() == '^' and is_letter_or_number(above) { above += @item(depth) }
  :scripts(below, above)
}

fn is_letter_or_number(nodes: [Node]) -> Bool {
  nodes is [:letter(_)]
    or nodes.all(node => node is :symbol(text) and text.bytes.all(byte => byte.is_digit()))
}

// TeX would read 2^10 as 2 to the first and then a 0, which nobody means.
fn Reader.script(edit self, depth: Int) -> List<Node> {
  digits = @read_while(char => char.is_digit())
  if digits.is_empty() { @argument(depth) } else { [:symbol(digits)] }
}

// Reads what follows a backslash.
fn Reader.command(edit self, depth: Int) -> Node {
  name = @read_while(char => char is 'a'..='z' | 'A'..='Z')
  match name {
    "" => :symbol(escaped(@next()))
    "binom" | "dbinom" | "tbinom" => :binomial(@argument(depth), @argument(depth))
    "frac" | "dfrac" | "tfrac" => :fraction(@argument(depth), @argument(depth))
    "sqrt" => :root(@argument(depth))
    "left" | "right" => @delimiter(depth)
    "text" if @skip('{') => :text(@words())
    else => named(name) else fail CannotTypeset {}
  }
}

// After \left or \right, a dot would mean no bracket at all, and < an angle bracket.
fn Reader.delimiter(edit self, depth: Int) -> Node {
  @skip_spaces()
  match @item(depth) {
    [:symbol(text) | :operator(text)] if delimiters.has(text) => :symbol(text)
    else => fail CannotTypeset {}
  }
}

// Reads the rest of a \text, with its closing brace.
fn Reader.words(edit self) -> Text {
  var words = ""
  loop {
    match @next() {
      '}' => break
      '{' | '$' | '~' => fail CannotTypeset {}
      '\\' => words.add(escaped(@next()))
      char => words.push_char(char)
    }
  }

  if says_end_text(words) { fail CannotTypeset {} }
  words
}

// That's how a screen reader is told where a \text ends, so what followed would sound like formula.
fn says_end_text(words: Str) -> Bool {
  letters =
    words.lower_ascii().chars.list().map(char => if char is 'a'..='z' { "{char}" } else { " " })
  " {letters.join("").words().list().join(" ")} ".contains(" end text ")
}

fn escaped(char: Char) -> Text {
  if char is ',' | ';' or char.is_space() { return " " }
  if char is not '{' | '}' | '%' | '$' | '&' | '#' | '_' { fail CannotTypeset {} }
  "{char}"
}

table character(char: Char) -> Node {
  'a'..='z' or 'A'..='Z'   => :letter("{char}")
  '+' or '=' or '<' or '>' => :operator("{char}")
  '-'                      => :operator("−")
  ','                      => :symbol(", ")
  else                     => :symbol("{char}")
}

table named(name: Str) -> Node? {
  "cdot"            => :operator("·")
  "times"           => :operator("×")
  "pm"              => :operator("±")
  "le" or "leq"     => :operator("≤")
  "ge" or "geq"     => :operator("≥")
  "ne" or "neq"     => :operator("≠")
  "approx"          => :operator("≈")
  "equiv"           => :operator("≡")
  "mid"             => :operator("|")
  "mod" or "bmod"   => :operator("mod")
  "to"              => :operator("→")
  "in"              => :operator("∈")
  "notin"           => :operator("∉")
  "subset"          => :operator("⊂")
  "subseteq"        => :operator("⊆")
  "cup"             => :operator("∪")
  "cap"             => :operator("∩")
  "setminus"        => :operator("\u{2216}")
  "cdots"           => :symbol("⋯")
  "dots" or "ldots" => :symbol("…")
  "sum"             => :symbol("∑")
  "prod"            => :symbol("∏")
  "infty"           => :symbol("∞")
  "emptyset"        => :symbol("∅")
  "lfloor"          => :symbol("⌊")
  "rfloor"          => :symbol("⌋")
  "lceil"           => :symbol("⌈")
  "rceil"           => :symbol("⌉")
  "gcd" or "log"    => :function(name)
  "min" or "max"    => :function(name)
  "alpha"           => :letter("α")
  "beta"            => :letter("β")
  "lambda"          => :letter("λ")
  "pi"              => :letter("π")
  "sigma"           => :letter("σ")
  "phi" or "varphi" => :letter("φ")
  else              => none
}
