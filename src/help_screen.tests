// The Help out screen, and its count in the navigation.
import test_tabs { BrowserTab, css }
import server/scenarios { wait }
import ./account { joined, signed_in }
import ./comparing { judged }
import ./hand_screens { nav_count }
import ./hands { raise_hand, states }
import ./hints { written }
import ./main { play }
import ./marking { solve }
import ./posting { posted }
import ./helping
import ./setups { Circle }

with scenarios

// Each entry's title, figures and buttons, once the screen has caught up.
fn entries(tab: BrowserTab) -> List<Text> {
  wait(1s)
  tab.texts(css(".needs :is(h2, .figure, .button)"))
}

test "a raised hand brings solvers, who write and compare until it's Ready" with test_tabs {
  set_time_limit(2m)
  play(() => {
    (leader, ann, bo, di) = (signed_in("admin"), joined("ann"), joined("bo"), joined("di"))
    id = posted(leader)
    for solver in [copy ann, copy bo] { solve(solver, leader, id) }
    (anns, dis) = (ann.open_tab("/"), di.open_tab("/puzzles/{id}"))
    anns.click("Help out")
    expect anns.is_visible("No puzzle that you've solved needs your help for now.")

    dis.type("Where are you stuck? (optional)", "I get $a_3=3$, but see no pattern.")
    dis.click("Raise a hand")
    expect entries(anns) == ["1. Stairs", "1 waiting hand", "0 pairs to compare", "Write a hint"]
    expect nav_count(anns, "/help-out") == "1" and nav_count(dis, "/help-out") == ""
    expect leader.open_tab("/puzzles/{id}").texts(css(".raiser")) == ["di"]

    anns.click("Write a hint for puzzle 1")
    expect anns.is_focused("What would have nudged you along?")
    expect anns.count(css(".hands .formula")) == 1 and anns.is_visible("No hints opened")
    expect anns.count(css(".raiser")) == 0
    anns.type("What would have nudged you along?", "A")
    anns.click("Add hint")
    expect anns.has_text(css(".needs-second"), "needs a second")
      and states(di) == [:needs_comparing]
    anns.visit("/help-out")
    expect entries(anns) == ["1. Stairs", "1 waiting hand", "0 pairs to compare", "Write a hint"]
    expect anns.has_text(css(".needs"), "needs a second")

    _ = written(bo, id, "B")
    expect entries(anns) == ["1. Stairs", "1 waiting hand", "1 pair to compare", "Compare hints"]
    anns.click("Compare hints for puzzle 1")
    side = if anns.texts(css(".duel .prose"))[0] == "B" { "first" } else { "second" }
    anns.click("This gives away more: the {side} hint")
    anns.click("Help out")
    expect entries(anns) == [] and nav_count(anns, "/help-out") == ""
    expect dis.is_visible("Ready") and nav_count(dis, "/") == "1"

    bos = bo.open_tab("/help-out")
    expect entries(bos) == ["1. Stairs", "0 waiting hands", "1 pair to compare", "Compare hints"]
    expect nav_count(bos, "/help-out") == ""

    dis.click("Open the gentlest hint")
    expect dis.texts(css(".opened .prose")) == ["A"] and states(di) == []
    expect not dis.is_visible("Raise a hand") and nav_count(dis, "/") == ""
    expect raise_hand(di, id) fails _
    wait(1s)
    dis.click("Open the next gentlest hint")
    wait(1s)
    dis.click("Raise a hand")
    expect dis.is_visible("No note.") and states(di) == [:needs_hint]
    expect entries(bos)
      == ["1. Stairs", "1 waiting hand", "1 pair to compare", "Write a hint", "Compare hints"]
  })
}

test "a pair stops being needy once both of its hints have five comparisons" with test_tabs {
  play(() => {
    circle = Circle()
    Circle { puzzle_id, a, b, c, .. } = circle
    earlier = [circle.solver("ann"), circle.solver("bo")]
    for solver in earlier {
      for (more, less) in [(b, a), (c, a), (c, b)] { judged(solver, puzzle_id, more, less) }
    }

    expect earlier.all(solver => solver.send(Server.helping.list()) == [])
    cy = circle.solver("cy")
    tab = cy.open_tab("/help-out")
    expect entries(tab) == ["1. Stairs", "0 waiting hands", "3 pairs to compare", "Compare hints"]
    judged(cy, puzzle_id, b, a)
    expect entries(tab).has("2 pairs to compare")
    judged(cy, puzzle_id, c, a)
    expect entries(tab) == []
    tab.visit("/puzzles/{puzzle_id}")
    expect tab.is_visible("You have 1 pair left to judge.")
    expect not tab.screen().contains("Raised hands")
  })
}
