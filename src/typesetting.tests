// A formula's meaning is also in where its parts are drawn, so these measure them in Chromium.
import test_tabs { BoundingBox, BrowserTab, css }
import server/scenarios
import ./account { signed_in }
import ./main { play }

with scenarios

fn editor() -> BrowserTab { signed_in("admin").open_tab("/new-puzzle") }

fn middle(box: BoundingBox) -> F64 { box.y + box.height / 2.0 }

test "a root inside another has a bar of its own, which shows where it ends" with test_tabs {
  play(() => {
    tab = editor()
    tab.type("Puzzle", `$\sqrt{1 + \sqrt{2} + 3}$`)
    [outer, inner] = tab.bounding_boxes(css(".radicand")) else panic("there are two roots")
    expect inner.y >= outer.y + 2.0
  })
}

test "a binomial's exponent is at its top, and doesn't read as a factor" with test_tabs {
  play(() => {
    tab = editor()
    tab.type("Puzzle", `$\binom{n}{k}^m$`)
    [top, _, exponent] = tab.bounding_boxes(css(".formula i")) else panic("there are three letters")
    expect middle(exponent) <= middle(top)
  })
}
