import ./formula { Neighbor, Settings, count_of, samples_in }

const n: List<Node> = [:letter("n")]

expect pieces("Take $n$ beads") == [:words("Take "), :inline(n), :words(" beads")]
expect pieces("So\n$$n$$\nit is") == [:words("So"), :displayed(n), :words("it is")]
expect pieces("Erdős offered $500") == [:words("Erdős offered $500")]
expect pieces("$n$ or $$n") == [:words(""), :inline(n), :words(" or $$n")]

expect pieces("So $$\\foo  n\n$$ it is")
  == [:words("So "), :as_typed("$$\\foo  n\n$$"), :words(" it is")]

// ## Typeset with its meaning, or shown as typed

// What a member reads, with a box for each formula that's typeset, and then those formulas.
fn reading(text: Str) -> (Text, List<List<Node>>) {
  var shown = "", typeset = List<List<Node>>()
  for piece in pieces(text) {
    match piece {
      :words(words) | :as_typed(words) => shown.add(words)
      :inline(nodes) | :displayed(nodes) => {
        shown.add("□")
        typeset.push(nodes)
      }
    }
  }

  (shown, typeset)
}

test "a formula is typeset with its meaning, or else all of it is shown as typed" (
  settings: Settings,
  is_displayed: Bool,
) {
  fence = if is_displayed { "$$" } else { "$" }
  for written in samples_in(settings) {
    typed = fence + written.typed + fence
    expect reading("$n$,{typed}, $n$") == match written.meaning {
      some(nodes) => ("□,□, □", [n, nodes, n])
      none => ("□,{typed}, □", [n, n])
    }
  }
}

test "no digit is lost, however a formula is mistyped" (picks: List<u8>) {
  tokens = ["7", "3", "\{", "}", "^", "_", " ", "\\", `\frac`, `\sqrt`, `\text`, "n"]
  source = picks.map(pick => tokens[Int(pick) % tokens.size]).join("")
  (shown, typeset) = reading("${source}$")
  for digit in ["7", "3"] {
    expect shown.count(digit) + typeset.sum(nodes => count_of(digit, nodes)) == source.count(digit)
  }
}

test "a bare dollar sign is never typeset" {
  for before in Neighbor.all {
    typed: Text = "$$n {before.typed} $ n$$"
    expect reading(typed) == (typed, [])
  }
}

test "a star and \\left take some signs and not others, and a sign in a \\text can count" {
  expect reading(each("$2*-3$", "$n!*k!$", `$\left⌊n\right⌋$`, "$A* ∪ B$")).0 == "□"
  typed = each("$2*+3$", `$A* \cup B$`, `$\left⟨n\right⟩$`, `$2^\text{(}$`)
  expect reading(typed) == (typed, [])
}

// ## Where formulas begin and end

// The parts that a text is built from, each with how it should read.
table Part      | typed: Str     | shown: Str    | typeset: List<List<Node>> {
  word          | "Erdős"        | "Erdős"       | []
  space         | " "            | " "           | []
  line_break    | "\n"           | "\n"          | []
  price         | `\$5`          | "$5"          | []
  dollar        | `\$`           | "$"           | []
  backslashes   | `\\`           | `\\`          | []
  stray_command | `\ő`           | `\ő`          | []
  inline        | "$n$"          | "□"           | [n]
  priced        | `$\$n\$$`      | "□"           | [[:symbol("$"), :letter("n"), :symbol("$")]]
  priced_text   | `$\text{\$5}$` | "□"           | [[:text("$5")]]
  displayed     | `($$n\$$$)`    | "(□)"         | [[:letter("n"), :symbol("$")]]
  unknown       | `$\foo  \$5$`  | `$\foo  \$5$` | []
  broken_line   | `$n \\$`       | `$n \\$`      | []
}

test "formulas are found just where they were put, and all else reads as it should" (
  parts: List<Part>,
) {
  (ending, shown_ending) = each(("", ""), ("$500", "$500"), (`$$5 or \$6`, "$$5 or $6"))
  (shown, typeset) = reading(parts.map(part => Text(part.typed)).join("") + ending)
  expect shown == parts.map(part => Text(part.shown)).join("") + shown_ending
  expect typeset == parts.flat_map(part => part.typeset)
}
