const n: List<Node> = [:letter("n")]
const two: List<Node> = [:symbol("2")]

expect parse("n - 2") == n + [Node.operator("−")] + two
expect parse(`\binom{2n}{n}`) == [:binomial(two + n, n)]
expect parse(`\frac n2`) == [:fraction(n, two)]
expect parse(`\sqrt{\frac{2}{n}}`) == [:root([:fraction(two, n)])]
expect parse(`\sum^n_2`) == [:symbol("∑"), :scripts(two, n)]
expect parse(`2^{2n}n`) == two + [Node.scripts([], two + n)] + n
expect parse("2^10n") == two + [Node.scripts([], [:symbol("10")])] + n
expect parse("2^2^n") == two + [Node.scripts([], two + [Node.scripts([], n)])]
expect parse(`2^{22}^n`) == two + [Node.scripts([], two + two + [Node.scripts([], n)])]
expect parse(`\{n\}`) == [:symbol("\{"), :letter("n"), :symbol("}")]
expect parse(`\text{ if so}`) == [:text(" if so")]

expect parse(`\{1, 2, \ldots, n\}`) == [
  :symbol("\{"),
  :symbol("1"),
  :comma,
  :symbol("2"),
  :comma,
  :symbol("…"),
  :comma,
  :letter("n"),
  :symbol("}"),
]

expect parse(`1\,000`) == [:symbol("1"), :space, :symbol("0"), :symbol("0"), :symbol("0")]
expect parse(`\sqrt{n}`) == [:root(n)]
expect parse(`50\%`) == [:symbol("5"), :symbol("0"), :symbol("%")]

test "<= and >= are each one sign" {
  expect parse("a<=b") == parse(`a\le b`) and parse("a>=b") == parse(`a\ge b`)
}

test "a formula with a slip in it is refused" {
  slip = each(`\binmo n`, "n}2", `\frac{n`, `\frac{n}`, `\text{n`, "2^", "2^^n", "n\\")
  expect parse(slip) fails CannotTypeset {}
}

pub fn digits_in(nodes: [Node]) -> Int {
  nodes.sum(node => match node {
    :letter(text) | :symbol(text) | :operator(text) | :function(text) | :text(text) =>
      Int(text.bytes.count(byte => byte == '7'))
    :scripts(a, b) | :fraction(a, b) | :binomial(a, b) => digits_in(a) + digits_in(b)
    :root(inside) => digits_in(inside)
    :comma | :space => 0
  })
}

test "very deep nesting is refused, and doesn't exhaust the stack" {
  expect parse(each("\{", "^", "^7", `\sqrt`, `\left`).repeat(5_000) + "7") fails CannotTypeset {}
}

expect digits_in(parse(`\sqrt{`.repeat(6) + "7" + "}".repeat(6))) == 1

test "a formula that would say something else is refused" {
  misread = each("|*|*|", `\{0, 1, *\}`, "2^-(n+1)", `2^-\pi`, "x$ is the count of ")
  expect parse(misread) fails CannotTypeset {}
}
