const n: List<Node> = [:letter("n")]
const two: List<Node> = [:symbol("2")]

expect parse("n - 2") == n + [Node.operator("−")] + two
expect parse(`\binom{2n}{n}`) == [:binomial(two + n, n)]
expect parse(`\frac n2`) == [:fraction(n, two)]
expect parse(`\sqrt{\frac{2}{n}}`) == [:root([:fraction(two, n)])]
expect parse(`\sum^n_2`) == [:symbol("∑"), :scripts(two, n)]
expect parse(`2^{2n}n`) == two + [Node.scripts([], two + n)] + n
expect parse("2^10n") == two + [Node.scripts([], [:symbol("10")])] + n
expect parse("2^2^n") == two + [Node.scripts([], two + [Node.scripts([], n)])]
expect parse(`\{n\}`) == [:symbol("\{"), :letter("n"), :symbol("}")]
expect parse(`\text{ if so}`) == [:symbol(" if so")]

test "a slip is shown, and doesn't swallow the rest" {
  expect parse(`\binmo n`) == [Node.symbol(`\binmo`)] + n
  expect parse("n}2") == n + [Node.symbol("}")] + two
  expect parse(`\frac{n`) == [:fraction(n, [])]
}

fn digits_in(nodes: [Node]) -> Int {
  nodes.sum(node => match node {
    :letter(text) | :symbol(text) | :operator(text) => Int(text.bytes.count(byte => byte == '7'))
    :scripts(a, b) | :fraction(a, b) | :binomial(a, b) => digits_in(a) + digits_in(b)
    :root(inside) => digits_in(inside)
  })
}

test "no digit is lost, however a formula is mistyped" (picks: List<u8>) {
  tokens = ["7", "7", "\{", "}", "^", "_", " ", "\\", `\frac`, `\sqrt`, `\text`, "n"]
  source = picks.map(pick => tokens[Int(pick) % tokens.size]).join("")
  expect digits_in(parse(source)) == source.bytes.count(byte => byte == '7')
}

test "very deep nesting doesn't exhaust the stack" {
  expect digits_in(parse(each("\{", "^", `\sqrt`).repeat(5_000) + "7")) == 1
}
