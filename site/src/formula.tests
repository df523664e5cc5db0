const n: List<Node> = [:letter("n")]
const two: List<Node> = [:symbol("2")]

// None if the formula is refused, and so would be shown as typed.
fn meaning_of(source: Str) -> List<Node>? {
  some(parse(source) catch _ { return none })
}

pub fn is_typeset(source: Str) -> Bool { meaning_of(source) is not none }

expect parse("n - 2") == n + [Node.operator("−")] + two
expect parse(`\binom{2n}{n}`) == [:binomial(two + n, n)]
expect parse(`\frac n2`) == [:fraction(n, two)]
expect parse(`\sqrt{\frac{2}{n}}`) == [:root([:fraction(two, n)])]
expect parse(`\sum^n_2`) == [:symbol("∑"), :scripts(two, n)]
expect parse(`2^{2n}n`) == two + [Node.scripts([], two + n)] + n
expect parse("2^10n") == two + [Node.scripts([], [:symbol("10")])] + n
expect parse("2^2^n") == two + [Node.scripts([], two + [Node.scripts([], n)])]
expect parse(`2^{22}^n`) == two + [Node.scripts([], two + two + [Node.scripts([], n)])]
expect parse(`\{n\}`) == [:symbol("\{"), :letter("n"), :symbol("}")]
expect parse(`\text{ if so}`) == [:text(" if so")]

expect parse(`\{1, 2, \ldots, n\}`) == [
  :symbol("\{"),
  :symbol("1"),
  :comma,
  :symbol("2"),
  :comma,
  :symbol("…"),
  :comma,
  :letter("n"),
  :symbol("}"),
]

expect parse(`1\,000`) == [:symbol("1"), :space, :symbol("0"), :symbol("0"), :symbol("0")]
expect parse(`\sqrt{n}`) == [:root(n)]
expect parse(`50\%`) == [:symbol("5"), :symbol("0"), :symbol("%")]

test "<= and >= are each one sign" {
  expect parse("a<=b") == parse(`a\le b`) and parse("a>=b") == parse(`a\ge b`)
}

test "a formula with a slip in it is refused" {
  slip = each(`\binmo n`, "n}2", `\frac{n`, `\frac{n}`, `\text{n`, "2^", "2^^n", "n\\")
  expect parse(slip) fails CannotTypeset {}
}

// How many times a character is drawn, at any depth.
pub fn count_of(char: Str, nodes: [Node]) -> Int {
  nodes.sum(node => match node {
    :scripts(a, b) | :fraction(a, b) | :binomial(a, b) => count_of(char, a) + count_of(char, b)
    :root(inside) => count_of(char, inside)
    else => Int(node.written().count(char))
  })
}

test "very deep nesting is refused, and doesn't exhaust the stack" {
  expect parse(each("\{", "^", "^7", `\sqrt`, `\left`).repeat(5_000) + "7") fails CannotTypeset {}
}

expect count_of("7", parse(`\sqrt{`.repeat(6) + "7" + "}".repeat(6))) == 1

test "a formula that would say something else is refused" {
  misread = each("|*|*|", `\{0, 1, *\}`, "2^-(n+1)", `2^-\pi`, "x$ is the count of ")
  expect parse(misread) fails CannotTypeset {}
}

// ## Formulas whose meaning is known

// A formula is built together with its meaning, which is none if the app has no way to draw it.
pub data Written { typed: Text, meaning: List<Node>? = none }

fn means(typed: Str, meaning: List<Node>) -> Written { Written { typed, meaning } }

fn symbols(text: Str) -> List<Node> {
  text.chars.list().map(char => if char == ' ' { Node.space } else { Node.symbol("{char}") })
}

const drawable: List<Written> = [
  means("n", n),
  means(`n \le n`, n + [Node.operator("≤")] + n),
  means(`\pi\ldots`, [:letter("π"), :symbol("…")]),
  means(`1\,0\;0\ 0`, symbols("1 0 0 0")),
  means(`\{\%\&\#\_\}`, ["\{", "%", "&", "#", "_", "}"].map(text => Node.symbol(text))),
  means(`\text{ if so}`, [:text(" if so")]),
  means(`\text{50\%}`, [:text("50%")]),
  means(`\text{legend text}`, [:text("legend text")]),
  means(`\left( n \right\}`, [:symbol("("), :letter("n"), :symbol("}")]),
  means(`\frac nn`, [:fraction(n, n)]),
  means(`\frac12`, [:fraction([:symbol("1")], [:symbol("2")])]),
  means(`3{,}5`, [:symbol("3"), :symbol(","), :symbol("5")]),
  means("n * n", n + [Node.operator("·")] + n),
  means("n!=n", n + [Node.symbol("!"), Node.operator("=")] + n),
  means("n^-", n + [Node.scripts([], [:operator("−")])]),
  means(`{n_n}^n`, n + [Node.scripts(n, []), Node.scripts([], n)]),
  means(`\frac12 n`, [Node.fraction(symbols("1"), symbols("2"))] + n),
  means(`\binom n2`, [:binomial(n, symbols("2"))]),
  means(`\binom 5 2`, [:binomial(symbols("5"), symbols("2"))]),
  means("2^10", [:symbol("2"), :scripts([], [:symbol("10")])]),
  means("2^n-1", [:symbol("2"), :scripts([], n), :operator("−"), :symbol("1")]),
  means(`\log_2 8`, [:function("log"), :scripts(symbols("2"), []), :symbol("8")]),
  means("Z^+", [:letter("Z"), :scripts([], [:operator("+")])]),
  means(`2^{|A|}`, [:symbol("2"), :scripts([], [:symbol("|"), :letter("A"), :symbol("|")])]),
  means(`1\,000`, symbols("1 000")),
  means(`\sum_{k=0}^\infty x^k`, [
    :symbol("∑"),
    :scripts([:letter("k"), :operator("="), :symbol("0")], symbols("∞")),
    :letter("x"),
    :scripts([], [:letter("k")]),
  ]),
]

const undrawable: List<Text> = [
  `n \choose k`,
  `\pmod{n+1}`,
  `\overline{ab}c`,
  `\lefteqn{n}`,
  `\sum\limits_n`,
  `\begin{matrix} a & b \end{matrix}`,
  `\sqrt[3]{27}`,
  `\sqrt [n] 2`,
  `\sqrt(n+1)`,
  `2^(n+1)`,
  `2^\left(n\right)`,
  `\left{ n \right}`,
  `\left. n \right|`,
  `\left< n \right>`,
  `\left\| n \right\|`,
  `\text{Erd\H{o}s}`,
  `\text{a {b} c}`,
  `\text n`,
  `{\frac{n}}`,
  `{\sqrt}`,

  // Two scripts would be run together, or one would apply to just part of what it's meant for.
  `{2^2}^3`,
  `{n_1}_2`,
  `n_1_2`,
  `2^2 ^n`,
  `n_1^2^3`,
  `2^{n+1}^2`,

  // A number would be cut in two, or parted from its sign.
  `\sqrt16`,
  `\frac 1 10`,
  `2^ 10`,
  `2^1.5`,
  `2^-1`,
  `2^-n`,
  `2^−1`,
  `2^.5`,
  `\binom 10 3`,
  `\binom10 3`,
  `\binom 10 k`,
  `\frac 10 2`,

  // Two numbers would be run together.
  `3 1/2`,
  `(1 10)(2 3)`,

  // An argument would be just the sign that begins it, or that follows a missing one.
  `2^|A|`,
  `\sqrt|x|`,
  `2^\log n`,
  `\binom{n,k}=10`,
  `\frac{1/2}+x`,
  `\binom n+k k`,

  // A character would be drawn as something else.
  `\{0,1\}^*`,
  `n^{*}`,
  `n^{2*}`,
  `2**n`,
  `n != 6`,
  `n~n`,
  `\text{so~on}`,

  // A screen reader would seem to leave the words too soon.
  `\text{so End,\ text}`,
]

// A backslash makes a command of any character. Just these stand for themselves or for a space.
const plain_escapes = `{}%$&#_,; `

fn samples() -> List<Written> {
  characters = List.filled_by(95, i => "{Char(u8(32 + i))}")
  commands = characters.filter(it => not plain_escapes.contains(it)).map(it => "2\\{it} 3")
  drawable + (undrawable + commands).map(typed => Written { typed })
}

pub type Setting =
  | first
  | last
  | grouped
  | bracketed
  | raised
  | lowered
  | over
  | under
  | chosen
  | rooted

fn Written.put_in(self, setting: Setting) -> Written {
  (before, after) = match setting {
    :first => ("", "  + n")
    :last => ("n = ", "")
    :grouped => ("\{", "}")
    :bracketed => ("[", "]")
    :raised => ("n^\{", "}")
    :lowered => ("n_\{", "}")
    :over => (`\frac{`, "}\{n}")
    :under => (`\dfrac{n} {`, "}")
    :chosen => (`\binom n{`, "}")
    :rooted => (`\sqrt{`, "}")
  }

  typed = before + @typed + after
  inside = @meaning else return Written { typed }
  means(typed, match setting {
    :first => inside + [Node.operator("+")] + n
    :last => n + [Node.operator("=")] + inside
    :grouped => inside
    :bracketed => [Node.symbol("[")] + inside + [Node.symbol("]")]
    :raised => n + [Node.scripts([], inside)]
    :lowered => n + [Node.scripts(inside, [])]
    :over => [:fraction(inside, n)]
    :under => [:fraction(n, inside)]
    :chosen => [:binomial(n, inside)]
    :rooted => [:root(inside)]
  })
}

// More than these could be nested too deeply to draw.
pub type Settings = List<Setting> where it.size <= 5

pub fn samples_in(settings: [Setting]) -> List<Written> {
  var all = samples()
  for setting in settings { all = all.map(written => written.put_in(setting)) }
  all
}

test "a formula is read with its meaning, or else refused, wherever it's put" (settings: Settings) {
  for Written { typed, meaning } in samples_in(settings) {
    expect (typed, meaning_of(typed)) == (typed, meaning)
  }
}

// ## Characters whose meaning depends on their neighbors

// Whether each piece of a formula can be a term's beginning, and whether it can be its end.
pub table Neighbor | typed: Str    | begins: Bool | ends: Bool {
  nothing          | ""            | false        | false
  letter           | "n"           | true         | true
  digit            | "2"           | true         | true
  greek            | `\pi`         | true         | true
  dots             | `\dots`       | true         | true
  fraction         | `\frac{1}{2}` | true         | true
  group            | `{n+1}`       | true         | true
  bracketed        | "(n+1)"       | true         | true
  size             | "|A|"         | true         | true
  factorial        | "n!"          | true         | true
  power            | `n^{2}`       | true         | true
  opening          | "("           | true         | false
  set_opening      | `\{`          | true         | false
  floor            | `\lfloor`     | true         | false
  closing          | ")"           | false        | true
  set_closing      | `\}`          | false        | true
  bar              | "|"           | false        | false
  comma            | ","           | false        | false
  colon            | ":"           | false        | false
  slash            | "/"           | false        | false
  equals           | "="           | false        | false
  relation         | `\le`         | false        | false
  thin_space       | `\,`          | false        | false
  star             | "*"           | false        | false
}

test "a star is typeset just when it's between two terms" {
  for before in Neighbor.all {
    for after in Neighbor.all {
      typed = "{before.typed} * {after.typed}"
      expect (typed, is_typeset(typed)) == (typed, before.ends and after.begins)
    }
  }
}

test "a minus sign is never raised without the term that it begins" {
  gap = each("", " ")
  for after in Neighbor.all.filter(it => it.begins) {
    expect not is_typeset("2^-{gap}{after.typed}")
  }
}

test "<= and >= are typeset just as \\le and \\ge are, whatever is beside them" {
  (sign, command) = each(("<=", `\le `), (">=", `\ge `))
  for before in Neighbor.all.filter(it => it is not :equals) {
    for after in Neighbor.all.filter(it => it is not :equals) {
      (typed, meant) = (before.typed + sign + after.typed, before.typed + command + after.typed)
      expect meaning_of(typed) == meaning_of(meant)
    }
  }
}

test "<= and >= don't become one sign where they're part of something else" {
  typed = each("p<=>q", "p<==q", "p<==>q", "n>>=1", "n<<=1", "a>==b", "<a,b>=0", "H=<g>=G")
  expect not is_typeset(typed) and is_typeset("0<a, b>=0")
}

// ## Arguments without braces

// Every place that takes an argument, at the question mark.
const slots: List<Text> = [
  "n^?",
  "n_?",
  "n_k^?",
  "n^k_?",
  "2^2^?",
  `\sqrt ?`,
  `\frac ? k`,
  `\frac{k}?`,
  `\dbinom ? k`,
  `\binom k ?`,
]

// Each of these is one character or command, and spaces part them.
table Lone    | is_whole: Bool | typed: Str {
  letter      | true           | `n ő α ש ℕ \pi`
  digit       | true           | "7 ٧ ½"
  constant    | true           | `\infty ∞ \emptyset ∅ \dots \cdots \% \$ \# ′ † ° ♠`
  built       | true           | `\frac{1}{2} \sqrt{2} \text{max}`
  operation   | false          | `+ - * / \cdot \times \pm \bmod \cup \setminus \sum \prod`
  pasted_sign | false          | "− – × ÷ · ⋅ ± ∪ ∑ √ ¬ ＋ ➖ ✖"
  relation    | false          | `= < > \le \ne \in \to \equiv ≤ ≠ ∈ → ⇐ ≡`
  bar         | false          | `| \mid \left| ‖ ∣ ｜ ¦ │`
  bracket     | false          | `( ) [ ] \{ \} \lfloor \rceil \left( \right) ⌊ ⟨ ⟩ （`
  punctuation | false          | `. , ; : ! ? ' " ’ “ « ، ¿ ，`
  function    | false          | `\log \gcd \min \max`
  space       | false          | `\, \;`
}

test "an argument without braces means what it would with them, or else is shown as typed" {
  for kind in Lone.all {
    for lone in kind.typed.words() {
      for slot in slots {
        (bare, braced) = (slot.replace("?", lone), slot.replace("?", "\{{lone}}"))
        meant: List<Node>? = if kind.is_whole { parse("{braced} x") } else { none }
        expect (bare, meaning_of("{bare} x")) == (bare, meant)
      }
    }
  }
}

test "a script of just a plus or a minus is typeset just when no term follows it" {
  (script, sign, gap) = (each("^", "_"), each("+", "-", "−"), each("", " ", `\,`))
  terms = Neighbor.all.filter(it => it.begins).map(it => Text(it.typed))
    + [".5", `\log n`, `\sum k`, "√2", "|-1|", "||A|-1|", "|A||", `\left(n\right)`, `\text{rank}`]
  others: List<Text> = [
    "", ".", ", n", ")", `\}`, `\right)`, "|", "| n", "|-|Z|", "/2", ": n", "= n", "- n", "→ n",
    `\to n`, `\cup n`, `\mid n`, `\text{ and } n`,
  ]

  for after in terms + others {
    typed = "Z{script}{sign}{gap}{after}"
    expect (typed, is_typeset(typed)) == (typed, others.has(after))
  }
}

// ## Numbers

// How many digits each number has, in the order that they're drawn. Every digit here is a 7.
fn drawn_numbers(nodes: [Node]) -> List<Int> {
  var sizes = List<Int>(), size = 0
  for node in nodes {
    if node is :symbol(digits) and digits.starts_with("7") {
      size += digits.size
      continue
    }

    sizes.push(replace(edit size, 0))
    if node is :scripts(a, b) | :fraction(a, b) { sizes += drawn_numbers(a) + drawn_numbers(b) }
    if node is :root(inside) { sizes += drawn_numbers(inside) }
  }

  (sizes + [size]).filter(it => it > 0)
}

// The same, as they're typed. \frac77 has two numbers, unless another comes next.
fn typed_numbers(source: Str) -> List<Int> {
  var sizes = List<Int>(), before = ""
  for i, part in source.split_text(`\frac`) {
    next = part.strip_prefix("77")?.replace(" ", "").replace("\{", "").replace(`\,`, "")
    is_short_form = i > 0 and next is some(rest) and not rest.starts_with("7")
    before.add(if is_short_form { " 7 {part[1..]}" } else { " {part}" })
  }

  for word in before.chars.list()
      .map(char => if char == '7' { "7" } else { " " })
      .join("")
      .words() {
    sizes.push(word.size)
  }

  sizes
}

fn check_numbers(source: Str, tokens_left: Int) {
  if meaning_of(source) is some(nodes) {
    expect (source, drawn_numbers(nodes)) == (source, typed_numbers(source))
  }

  if tokens_left == 0 { return }
  tokens: List<Text> = ["7", " ", `\,`, "+", "^", `\frac`, `\sqrt`, "\{ 7 }"]
  for token in tokens { check_numbers(source + token, tokens_left - 1) }
}

test "no number is cut in two or run into another, in any short formula" {
  set_time_limit(2m)
  check_numbers("", 6)
}

test "numbers stay whole and apart in any script's digits, and around a decimal point" {
  typed =
    each("٣ ١/٢", `\binom ١٠ ٣`, `\sqrt١٦`, "3\n1", "2 .5", "2 . 5", `\binom10 .5`, `1 \text{2}`)
  expect not is_typeset(typed) and is_typeset("n = 2.5 .")
  expect parse("2^١٠") == [:symbol("2"), :scripts([], [:symbol("١٠")])]
}
