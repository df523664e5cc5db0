// These hold each difference between the ways of telling a sign, so that none goes unnoticed.
import ./formula { is_typeset, parse }

test "a pasted sign is a sign as an argument or after a raised plus, but a term beside a star" {
  (pasted, command) = each(("∪", `\cup`), ("×", `\times`), ("≤", `\le`))
  for sign in [pasted, command] {
    expect not is_typeset("2^{sign} n") and is_typeset("Z^+ {sign} n")
  }

  expect is_typeset("A* {pasted} B") and not is_typeset("A* {command} B")
}

test "a bracket that isn't listed is a term beside a star, and can't follow \\left" {
  expect is_typeset("⟨*⟩") and not is_typeset("⌊*⌋") and not is_typeset("2^⟨n⟩")
  expect is_typeset(`\left⌊n\right⌋`) and not is_typeset(`\left⟨n\right⟩`)
}

test "a star takes unlisted punctuation, bars and spaces for terms too" {
  (unlisted, listed) = each(("!", ";"), (".", ":"), ("‖", "|"), ("\u{200b}", `\,`))
  expect is_typeset("2*{unlisted}") and not is_typeset("2*{listed}")
}

test "a \\text of one listed sign is that sign to a star, but only an opening one as an argument" {
  expect not is_typeset(each(`2*\text{)}`, `\text{, }*2`, `2*\text{|}`, `2^\text{(}`))
  expect is_typeset(each(`2*\text{))}`, `2^\text{)}`, `2^\text{|}`, `2^\text{⟨}`))
}

test "a function's name ends a term before a star, though it's no argument" {
  expect is_typeset(`\log*n`) and not is_typeset(`2^\log`)
}

test "a minus begins a term after a star, but not after a raised plus" {
  expect is_typeset("2*-3") and not is_typeset("2*+3") and is_typeset("Z^+-3")
}

test "a minus is set without spaces only at the start, or after an operator or a round bracket" {
  expect is_unary_at(parse("-1"), 0) and is_unary_at(parse(each("=-1", "(-1")), 1)
  expect not is_unary_at(parse(each("n-1", "[-1", ",-1", "≤-1")), 1)
}
