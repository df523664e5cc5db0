// A formula's meaning is also in where its parts are drawn, so these measure them in Chromium.
import test_tabs { BoundingBox, BrowserTab, css }
import server/scenarios
import ./account { signed_in }
import ./main { play }

with scenarios

pub fn editor() -> BrowserTab { signed_in("admin").open_tab("/new-puzzle") }

fn middle(box: BoundingBox) -> F64 { box.y + box.height / 2.0 }

test "a root inside another has a bar of its own, which shows where it ends" with test_tabs {
  play(() => {
    tab = editor()
    tab.type("Puzzle", `$\sqrt{1 + \sqrt{2} + 3}$`)
    [outer, inner] = tab.bounding_boxes(css(".radicand")) else panic("there are two roots")
    expect inner.y >= outer.y + 2.0
  })
}

test "a binomial's exponent is at its top, and doesn't read as a factor" with test_tabs {
  play(() => {
    tab = editor()
    tab.type("Puzzle", `$\binom{n}{k}^m$`)
    [top, _, exponent] = tab.bounding_boxes(css(".formula i")) else panic("there are three letters")
    expect middle(exponent) <= middle(top)
  })
}

pub fn preview(tab: BrowserTab, formulas: [Text]) {
  tab.type("Puzzle", "")
  tab.paste("Puzzle", formulas.map(formula => "${formula}$").join("\n"))  // Typing is far slower.
}

fn widths(tab: BrowserTab, formulas: [Text]) -> List<F64> {
  preview(tab, formulas)
  boxes = tab.bounding_boxes(css(".formula"))
  expect boxes.size == formulas.size
  boxes.map(box => box.width)
}

// A sixth of the preview's font size, in pixels.
const thin_space = 2.8

// How many thin spaces wider each pair of formulas is when they're joined than when they're apart.
fn spaces_between(tab: BrowserTab, pairs: [(Text, Text)]) -> List<F64> {
  formulas = pairs.flat_map(((left, right)) => [left, right, "{left} {right}"])
  widths(tab, formulas).chunks(3).map(it => ((it[2] - it[0] - it[1]) / thin_space).round())
}

test "a named function is set apart from a letter, but not from its bracket or script"
    with test_tabs {
  play(() => {
    tab = editor()
    spaced: [(Text, Text)] = [(`\max`, "a"), ("n", `\log n`), (`n\log`, "n"), (`\log_2`, "n")]
    expect spaces_between(tab, spaced) == [1.0, 1.0, 1.0, 1.0]
    expect spaces_between(tab, [(`\log`, "_2"), (`\gcd`, "(a,b)")]) == [0.0, 0.0]
  })
}

// ## Any part inside any other

// A way to put a part together with another letter.
table Setting | before: Str  | after: Str {
  rooted      | `\sqrt{`     | "+?}"
  over        | `\frac{`     | "}\{?}"
  under       | `\frac{?}{`  | "}"
  chosen_from | `\binom{`    | "}\{?}"
  chosen      | `\binom{?}{` | "}"
  exponent    | "?^\{"       | "}"
  subscript   | "?_\{"       | "}"
  powered     | "\{"         | "}^?"
  indexed     | "\{"         | "}_?"
}

fn Setting.around(self, part: Str, letter: Str) -> Text {
  (@before + part + @after).replace("?", letter)
}

// A letter's box is a little taller than its line, so boxes may overlap by this many pixels.
const slack = 1.5

// The part is x in up to two settings, and the setting that's tested adds a y.
test "each part of a formula is drawn where its meaning puts it" with test_tabs {
  set_time_limit(15m)
  simple = [Text("x")] + Setting.all.map(setting => setting.around("x", "x"))
  core = simple[each(0..simple.size)]
  play(() => {
    tab = editor()
    for part in [copy core] + Setting.all.map(setting => setting.around(core, "x")) {
      for setting in Setting.all {
        tab.type("Puzzle", "${setting.around(part, "y")}$")
        if tab.count(css(".as-typed")) == 0 { check_drawn(tab, setting) }
      }
    }
  })
}

fn check_drawn(tab: BrowserTab, setting: Setting) {
  xs = tab.bounding_boxes(css(".formula i", text: "x"))
  y = tab.bounding_box(css(".formula i", text: "y"))
  top = xs.map(x => x.y).min() else panic("every part has an x")
  bottom = xs.map(x => x.y + x.height).max() else panic("every part has an x")
  match setting {
    :rooted => {
      bars = tab.bounding_boxes(css(".radicand")).map(box => box.y)
      expect top >= bars[0] and bars[1..].all(bar => bar >= bars[0] + 2.0)
    }
    :over | :chosen_from => expect bottom <= y.y + slack
    :under | :chosen => expect top >= y.y + y.height - slack
    :exponent => expect (top + bottom) / 2.0 < middle(y) - slack
    :subscript => expect (top + bottom) / 2.0 > middle(y) + slack
    :powered => expect y.y <= top + slack
    :indexed => expect y.y + y.height >= bottom - slack
  }
}

// ## A name beside anything else

// Whether a thin space belongs between each of these and a function's name after it, or before it.
table Neighbor | typed: Str    | is_spaced_from_next: Bool | is_spaced_from_last: Bool {
  letter       | "n"           | true                      | true
  digit        | "2"           | true                      | true
  greek        | `\pi`         | true                      | true
  accented     | "ő"           | true                      | true
  function     | `\min`        | true                      | true
  word         | `\text{if}`   | true                      | true
  power        | "n^2"         | true                      | true
  bracketed    | "(n)"         | false                     | false
  set          | `\{n\}`       | false                     | false
  size         | "|n|"         | false                     | false
  listed       | "n,"          | false                     | true
  sum          | "n+"          | false                     | true
  spaced       | `\,n\,`       | false                     | false
  spaced_word  | `\text{ if }` | false                     | false
}

test "a function's name is a thin space from just the letters and digits beside it" with test_tabs {
  set_time_limit(5m)
  name = each(`\gcd`, `\log`, `\min`, `\max`)
  play(() => {
    tab = editor()
    for scripts in ["", "_2", "^2", "_k^2"] {
      function = "{name}{scripts}"
      if scripts != "" { expect spaces_between(tab, [(name, scripts)]) == [0.0] }
      expect spaces_between(tab, Neighbor.all.map(it => (Text(it.typed), function)))
        == Neighbor.all.map(it => F64(Int(it.is_spaced_from_next)))
      expect spaces_between(tab, Neighbor.all.map(it => (function, Text(it.typed))))
        == Neighbor.all.map(it => F64(Int(it.is_spaced_from_last)))
    }
  })
}

test "no name runs into a letter, in any part of a formula" with test_tabs {
  set_time_limit(5m)
  play(() => {
    tab = editor()
    for (spaced, run_together, gaps) in [
      (`a\log b`, `a\text{log}b`, 2.0),
      (`a\bmod b`, `a\text{mod}b`, 2.0),
      (`(\mod b)`, `(\text{mod}b)`, 1.0),
    ] {
      wide = widths(tab, Setting.all.map(setting => setting.around(spaced, "y")))
      narrow = widths(tab, Setting.all.map(setting => setting.around(run_together, "y")))

      // A script's spaces are smaller, like its letters.
      for i, width in wide { expect width - narrow[i] >= gaps * thin_space * 0.6 }
    }
  })
}
