// A screen reader is given the page's text, with the words that are hidden from the eye.
import test_tabs { BrowserTab, css }
import server/scenarios
import ./main { play }
import ./typesetting { editor, preview }

with scenarios

fn heard(tab: BrowserTab, formulas: [Text]) -> List<Text> {
  preview(tab, formulas)
  tab.texts(css(".prose > span"))
}

test "formulas that differ only in how they're drawn are read out differently" with test_tabs {
  pair: List<Text> = each(
    [`2^{n+1}`, "2^n+1"],
    [`2^{10}`, "210"],
    ["a_n", "a^n"],
    [`\sqrt{n+1}`, `\sqrt{n}+1`],
    [`\frac{a+b}{c}`, `a+\frac{b}{c}`],
    [`\binom{n}{k+1}`, `\binom{n}{k}+1`],
  )
  play(() => {
    [first, second] = heard(editor(), pair) else panic("there are two formulas")
    expect first != second
  })
}
