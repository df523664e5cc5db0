// Reads the small part of TeX that counting puzzles need. Anything else is shown as it was typed,
// so a slip never hides what someone wrote.

pub type Node =
  | letter(Text)
  | symbol(Text)
  | operator(Text)
  | scripts(below: List<Node>, above: List<Node>)
  | fraction(top: List<Node>, bottom: List<Node>)
  | binomial(top: List<Node>, bottom: List<Node>)
  | root(List<Node>)

// No real formula is nested this deeply, and a page couldn't draw one that had no limit.
const deepest = 12

pub fn parse(source: Str) -> List<Node> {
  var reader = Reader { chars: source.chars.list() }, nodes = reader.sequence(0)
  while reader.skip('}') { nodes += [Node.symbol("}")] + reader.sequence(0) }
  nodes
}

type Reader { chars: List<Char>, at: Int = 0 }

fn Reader.peek(self) -> Char? { @chars.get(@at) }

fn Reader.skip(edit self, expected: Char) -> Bool {
  if @peek() != expected { return false }
  @at += 1
  true
}

fn Reader.read_while(edit self, fits: fn(Char) -> Bool) -> Text {
  var text = ""
  while @peek() is some(char) and fits(char) {
    text.push_char(char)
    @at += 1
  }

  text
}

// Reads up to a closing brace or the end.
fn Reader.sequence(edit self, depth: Int) -> List<Node> {
  var nodes = List<Node>()
  while @peek() is some(char) and char != '}' { nodes += @item(depth) }
  nodes
}

// Reads one character, command or group in braces.
fn Reader.item(edit self, depth: Int) -> List<Node> {
  _ = @read_while(char => char.is_space())
  char = @peek() else return []
  if char == '}' { return [] }
  if depth < deepest and char is '_' | '^' { return [@scripts(depth + 1)] }

  @at += 1
  if depth >= deepest { return [:symbol("{char}")] }
  match char {
    '{' => {
      group = @sequence(depth + 1)
      _ = @skip('}')
      group
    }
    '\\' => [@command(depth + 1)]
    else => [character(char)]
  }
}

fn Reader.scripts(edit self, depth: Int) -> Node {
  var below = List<Node>(), above = List<Node>()
  if @skip('_') { below = @script(depth) }
  if @skip('^') { above = @script(depth) }
  if below.is_empty() and @skip('_') { below = @script(depth) }

  // 2^2^n is a tower.
  if below.is_empty() and @peek() == '^' { above += @item(depth) }
  :scripts(below, above)
}

// TeX would read 2^10 as 2 to the first and then a 0, which nobody means.
fn Reader.script(edit self, depth: Int) -> List<Node> {
  digits = @read_while(char => char.is_digit())
  if digits.is_empty() { @item(depth) } else { [:symbol(digits)] }
}

// Reads what follows a backslash.
fn Reader.command(edit self, depth: Int) -> Node {
  name = @read_while(char => char is 'a'..='z' | 'A'..='Z')
  match name {
    "" => @escaped()
    "binom" | "dbinom" | "tbinom" => :binomial(@item(depth), @item(depth))
    "frac" | "dfrac" | "tfrac" => :fraction(@item(depth), @item(depth))
    "sqrt" => :root(@item(depth))
    "text" if @skip('{') => {
      words = @read_while(char => char != '}')
      _ = @skip('}')
      :symbol(words)
    }
    else => named(name)
  }
}

fn Reader.escaped(edit self) -> Node {
  char = @peek() else return :symbol("\\")
  @at += 1
  :symbol(if char is ',' | ';' { " " } else { "{char}" })
}

table character(char: Char) -> Node {
  'a'..='z' or 'A'..='Z'   => :letter("{char}")
  '+' or '=' or '<' or '>' => :operator("{char}")
  '-'                      => :operator("−")
  '*'                      => :operator("·")
  ','                      => :symbol(", ")
  else                     => :symbol("{char}")
}

table named(name: Str) -> Node {
  "cdot"            => :operator("·")
  "times"           => :operator("×")
  "pm"              => :operator("±")
  "le" or "leq"     => :operator("≤")
  "ge" or "geq"     => :operator("≥")
  "ne" or "neq"     => :operator("≠")
  "approx"          => :operator("≈")
  "equiv"           => :operator("≡")
  "mid"             => :operator("|")
  "mod" or "bmod"   => :operator("mod")
  "to"              => :operator("→")
  "in"              => :operator("∈")
  "notin"           => :operator("∉")
  "subset"          => :operator("⊂")
  "subseteq"        => :operator("⊆")
  "cup"             => :operator("∪")
  "cap"             => :operator("∩")
  "setminus"        => :operator("\u{2216}")
  "cdots"           => :symbol("⋯")
  "dots" or "ldots" => :symbol("…")
  "sum"             => :symbol("∑")
  "prod"            => :symbol("∏")
  "infty"           => :symbol("∞")
  "emptyset"        => :symbol("∅")
  "lfloor"          => :symbol("⌊")
  "rfloor"          => :symbol("⌋")
  "lceil"           => :symbol("⌈")
  "rceil"           => :symbol("⌉")
  "left" or "right" => :symbol("")
  "gcd" or "log"    => :symbol(name)
  "min" or "max"    => :symbol(name)
  "alpha"           => :letter("α")
  "beta"            => :letter("β")
  "lambda"          => :letter("λ")
  "pi"              => :letter("π")
  "sigma"           => :letter("σ")
  "phi" or "varphi" => :letter("φ")
  else              => :symbol("\\{name}")
}
