import test_tabs { css }
import server/scenarios { TestClient, wait }
import ./account { joined, signed_in }
import ./main { play }
import ./marking { solve }
import ./posting { posted }
import ./rows { Title }
import ./solutions { hand_in }

with scenarios

test "a member narrows the list to what they've solved or haven't, or by a word" with test_tabs {
  play(() => {
    (leader, ann) = (signed_in("admin"), joined("ann"))
    [stairs, beads, _] = ["Stairs", "Beads", "Lángos"].map(it => posted(leader, it)) else never
    solve(ann, leader, stairs)
    solve(joined("bo"), leader, beads)
    hand_in(ann, beads)

    tab = ann.open_tab("/")
    expect tab.is_visible("You've solved 1 of 3.")
    expect tab.texts(css(".solvers")) == ["No solvers yet", "1 solver", "1 solver"]
    tab.click("Solved")
    expect tab.texts(css("h2")) == ["1. Stairs"]
    tab.click("To solve")
    expect tab.texts(css("h2")) == ["3. Lángos", "2. Beads"]
    tab.type("Search the puzzles", "langos")
    wait(1s)
    expect tab.texts(css("h2")) == ["3. Lángos"] and tab.is_visible("You've solved 1 of 3.")
    tab.type("Search the puzzles", "stairs")
    wait(1s)
    expect tab.is_visible("No puzzles match.")
  })
}

test "the second page starts where the first one ends" with test_tabs {
  play(() => {
    leader = signed_in("admin")
    for _ in 0..26 { _ = posted(leader) }
    tab = leader.open_tab("/")
    expect tab.count(css("h2")) == 24 and tab.texts(css("h2"))[23] == "3. Stairs"
    tab.click("Next page")
    expect tab.texts(css("h2")) == ["2. Stairs", "1. Stairs"] and tab.is_disabled("Next page")
    expect leader.send(Server.puzzles.list("", :everything, each(-1, Int.max_value()))).puzzles.size
      > 0
  })
}

test "spaces at either end of a search are ignored, and those inside it aren't" {
  play(() => {
    leader = signed_in("admin")
    for title in ["Bástyák", "Két bástya"] { _ = posted(leader, Title(title)) }
    expect numbers_found(leader, each("bástyák ", "  BASTYAK", "\tbástyák\u{a0}\n")) == [1]
    expect numbers_found(leader, " ket bastya ") == [2]
    expect numbers_found(leader, "ketbastya") == [] and numbers_found(leader, "ket  bastya") == []
    expect numbers_found(leader, "   ") == [2, 1]
  })
}

fn numbers_found(member: TestClient, search: Str) -> List<Int> {
  member.send(Server.puzzles.list(search, :everything, 1)).puzzles.map(it => it.number)
}
