// A screen reader is given the page's text, with the words that are hidden from the eye.
import test_tabs { BrowserTab, css }
import server/scenarios
import ./main { play }
import ./rows { MessageText }
import ./setups { Pupils }
import ./typesetting { editor, preview }

with scenarios

fn heard(tab: BrowserTab, formulas: [Text]) -> List<Text> {
  preview(tab, formulas)
  tab.texts(css(".prose > span"))
}

test "formulas that differ only in how they're drawn are read out differently" with test_tabs {
  pair: List<Text> = each(
    [`2^{n+1}`, "2^n+1"],
    [`2^{10}`, "210"],
    ["a_n", "a^n"],
    [`\sqrt{n+1}`, `\sqrt{n}+1`],
    [`\frac{a+b}{c}`, `a+\frac{b}{c}`],
    [`\binom{n}{k+1}`, `\binom{n}{k}+1`],
  )
  play(() => {
    [first, second] = heard(editor(), pair) else panic("there are two formulas")
    expect first != second
  })
}

// ## Every small formula

// Every formula with this many parts. No two of them are drawn alike.
fn formulas_of(size: Int) -> List<Text> {
  if size == 0 { return [""] }
  var found = List<Text>()
  for first_size in 1..=size {
    for rest in formulas_of(size - first_size) {
      found += terms_of(first_size).map(first => first + rest)
    }
  }

  found
}

fn terms_of(size: Int) -> List<Text> {
  if size == 1 { return ["x", "2"] }
  var found = List<Text>()
  for inside in formulas_of(size - 1) {
    found += [`\sqrt{A}`, `{}^{A}`, `{}_{A}`].map(form => form.replace("A", inside))
  }

  for top_size in 1..size - 1 {
    for top in formulas_of(top_size) {
      for bottom in formulas_of(size - 1 - top_size) {
        forms = [`\frac{A}{B}`, `\binom{A}{B}`, `{}^{A}_{B}`]
        found += forms.map(form => form.replace("A", top).replace("B", bottom))
      }
    }
  }

  found
}

fn check_all_differ(tab: BrowserTab, formulas: [Text]) {
  var typed_for = Map<Text, Text>()
  for batch in formulas.chunks(100) {
    readings = heard(tab, batch)
    expect readings.size == batch.size
    for i, words in readings { expect typed_for.get_or_insert(words, batch[i]) == batch[i] }
  }
}

test "no two formulas of up to five parts are read out alike" with test_tabs {
  set_time_limit(5m)
  play(() => check_all_differ(editor(), [1, 2, 3, 4, 5].flat_map(size => formulas_of(size))))
}

test "no formula passes for another by spelling out how that one is read" with test_tabs {
  originals: List<Text> = formulas_of(3)
    + [`\log x`, `x\bmod 2`, `2\mid x\mid 4`, `\sum_x^2`, `\text{if}`, `\text{if}x^2\text{so}`]
  play(() => {
    tab = editor()
    var formulas = copy originals
    for words in heard(tab, originals) {
      // The middle of a reading may be enough, since a \text can supply its ends.
      parts = words.words().list()
      for cut in 0..=min(2, (parts.size - 1) / 2) {
        formulas.push(`\text{?}`.replace("?", parts[cut..parts.size - cut].join(" ")))
      }

      if words.bytes.count(byte => byte is 'a'..='w') > 0 {
        formulas.push(words.replace(" ", `\ `))
      }
    }

    check_all_differ(tab, formulas + ["2|x|4"])
  })
}

// ## The words

// A way to put a part in a larger one, with how it's typed and read around the question mark.
table Setting | typed: Str       | said: Str {
  raised      | `x^{?}`          | "x start exponent ? end exponent"
  lowered     | `x_{?}`          | "x start subscript ? end subscript"
  both        | `x_{?}^2`        | "x start exponent 2 end exponent and start subscript ? end subscript"
  summed      | `\sum_{?}^2`     | "∑ start upper limit 2 end upper limit and start lower limit ? end lower limit"
  rooted      | `\sqrt{?}`       | "start square root ? end square root"
  over        | `\frac{?}{2}`    | "start fraction ? over 2 end fraction"
  under       | `\frac{2}{?}`    | "start fraction 2 over ? end fraction"
  chosen      | `\binom{x}{?}`   | "start binomial x choose ? end binomial"
  cornered    | `\sqrt{x}_2^{?}` | "start square root x end square root start exponent ? end exponent and start subscript 2 end subscript"
  logged      | `x\log_2{?}`     | "x log start subscript 2 end subscript ?"
  worded      | `\text{if so}?`  | "start text if so end text ?"
}

// More than these could be nested too deeply to draw.
type Settings = List<Setting> where it.size <= 5

test "each part is named where it begins and ends, however it's nested" (settings: Settings)
    with test_tabs {
  var typed = "ab+10", said = "a b+10"
  for setting in settings {
    typed = setting.typed.replace("?", typed)
    said = setting.said.replace("?", said)
  }

  // Where a line may break, a box to scroll in can add a space before the sign.
  play(() => {
    expect heard(editor(), [typed]).map(words => words.replace(" +", "+")) == [said]
  })
}

test "the words take no room, even past the end of a message's line in the list" with test_tabs {
  play(() => {
    pupils = Pupils()
    pupils.say(pupils.bo, MessageText(`$\sqrt{ab}^2 + \frac{1}{2^n}$ `.repeat(30)))
    tab = pupils.ann.open_tab("/questions")
    tab.resize(390, 800)
    expect tab.texts(css(".inbox ul p"))[0]
      .starts_with("Stairs: start square root a b end square root")
    expect tab.bounding_boxes(css(".inbox ul p .sr-only"))
      .all(box => max(box.width, box.height) <= 1.0)
    expect not tab.overflows_horizontally(css("html"))
  })
}
