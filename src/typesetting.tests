// A formula's meaning is also in where its parts are drawn, so these measure them in Chromium.
import test_tabs { BoundingBox, BrowserTab, css }
import server/scenarios
import ./account { signed_in }
import ./main { play }

with scenarios

fn editor() -> BrowserTab { signed_in("admin").open_tab("/new-puzzle") }

fn middle(box: BoundingBox) -> F64 { box.y + box.height / 2.0 }

test "a root inside another has a bar of its own, which shows where it ends" with test_tabs {
  play(() => {
    tab = editor()
    tab.type("Puzzle", `$\sqrt{1 + \sqrt{2} + 3}$`)
    [outer, inner] = tab.bounding_boxes(css(".radicand")) else panic("there are two roots")
    expect inner.y >= outer.y + 2.0
  })
}

test "a binomial's exponent is at its top, and doesn't read as a factor" with test_tabs {
  play(() => {
    tab = editor()
    tab.type("Puzzle", `$\binom{n}{k}^m$`)
    [top, _, exponent] = tab.bounding_boxes(css(".formula i")) else panic("there are three letters")
    expect middle(exponent) <= middle(top)
  })
}

// Gives the width of each formula, in the preview.
fn widths(tab: BrowserTab, formulas: [Text]) -> List<F64> {
  tab.type("Puzzle", formulas.map(formula => "${formula}$").join("\n"))
  boxes = tab.bounding_boxes(css(".formula"))
  expect boxes.size == formulas.size
  boxes.map(box => box.width)
}

// A sixth of the preview's font size, in pixels.
const thin_space = 2.8

// How many thin spaces wider two formulas are when they're joined than when they're apart.
fn spaces_between(tab: BrowserTab, left: Str, right: Str) -> F64 {
  [a, b, joined] = widths(tab, [left, right, "{left} {right}"]) else never
  ((joined - a - b) / thin_space).round()
}

test "a named function is set apart from a letter, but not from its bracket or script"
    with test_tabs {
  play(() => {
    tab = editor()
    expect spaces_between(tab, `\max`, "a") == 1.0
    expect spaces_between(tab, "n", `\log n`) == 1.0 and spaces_between(tab, `n\log`, "n") == 1.0
    expect spaces_between(tab, `\log_2`, "n") == 1.0 and spaces_between(tab, `\log`, "_2") == 0.0
    expect spaces_between(tab, `\gcd`, "(a,b)") == 0.0
  })
}

// ## Any part inside any other

// A way to put a part together with another letter.
table Setting | before: Str  | after: Str {
  rooted      | `\sqrt{`     | "+?}"
  over        | `\frac{`     | "}\{?}"
  under       | `\frac{?}{`  | "}"
  chosen_from | `\binom{`    | "}\{?}"
  chosen      | `\binom{?}{` | "}"
  exponent    | "?^\{"       | "}"
  subscript   | "?_\{"       | "}"
  powered     | "\{"         | "}^?"
  indexed     | "\{"         | "}_?"
}

fn Setting.around(self, part: Str, letter: Str) -> Text {
  (@before + part + @after).replace("?", letter)
}

// A letter's box is a little taller than its line, so boxes may overlap by this many pixels.
const slack = 1.5

// The part is x in up to two settings, and the setting that's tested adds a y.
test "each part of a formula is drawn where its meaning puts it" with test_tabs {
  set_time_limit(15m)
  simple = [Text("x")] + Setting.all.map(setting => setting.around("x", "x"))
  core = simple[each(0..simple.size)]
  play(() => {
    tab = editor()
    for part in [copy core] + Setting.all.map(setting => setting.around(core, "x")) {
      for setting in Setting.all {
        tab.type("Puzzle", "${setting.around(part, "y")}$")
        if tab.count(css(".as-typed")) == 0 { check_drawn(tab, setting) }
      }
    }
  })
}

fn check_drawn(tab: BrowserTab, setting: Setting) {
  xs = tab.bounding_boxes(css(".formula i", text: "x"))
  y = tab.bounding_box(css(".formula i", text: "y"))
  top = xs.map(x => x.y).min() else panic("every part has an x")
  bottom = xs.map(x => x.y + x.height).max() else panic("every part has an x")
  match setting {
    :rooted => {
      bars = tab.bounding_boxes(css(".radicand")).map(box => box.y)
      expect top >= bars[0] and bars[1..].all(bar => bar >= bars[0] + 2.0)
    }
    :over | :chosen_from => expect bottom <= y.y + slack
    :under | :chosen => expect top >= y.y + y.height - slack
    :exponent => expect (top + bottom) / 2.0 < middle(y) - slack
    :subscript => expect (top + bottom) / 2.0 > middle(y) + slack
    :powered => expect y.y <= top + slack
    :indexed => expect y.y + y.height >= bottom - slack
  }
}
