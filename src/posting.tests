import test_tabs { css }
import server/scenarios { TestClient, anonymous }
import ./account { joined, signed_in }
import ./hints { written }
import ./main { play }
import ./people { invited }
import ./puzzles
import ./solutions { hand_in }

with scenarios

// Returns the new puzzle's id.
pub fn posted(
  leader: TestClient,
  title: Title = "Stairs",
  statement: Statement = "How many ways?",
) -> Text {
  leader.send(Server.posting.post(Wording { title, statement, answer_key: "89" }))
}

test "a leader posts a puzzle and corrects it, and members see the newest first" with test_tabs {
  play(() => {
    (leader, ann) = (signed_in("admin"), joined("ann"))
    expect ann.open_tab("/").is_visible("No puzzles have been posted yet.")
    _ = posted(leader, "Stairs")

    tab = leader.open_tab("/")
    tab.click("Post a puzzle")
    tab.type("Title", " ")
    tab.type("Puzzle", "How many necklaces?")
    tab.type("Difficulty", "Hot")
    tab.click("Post")
    expect tab.is_visible("Enter a title of up to 100 characters.")
    tab.type("Title", "Beeds")
    tab.click("Post")
    expect tab.texts(css(".facts > *")) == ["Hot", "Posted by Admin on Mar 1, 2027"]
    tab.click("Edit")
    tab.type("Title", "Beads")
    tab.click("Save")

    anns = ann.open_tab("/")
    expect anns.texts(css("h2")) == ["2. Beads", "1. Stairs"]
    expect anns.texts(css(".heat")) == ["Hot", "Medium"] and anns.count(css(".lit")) == 3 + 2
    expect not anns.is_visible("Post a puzzle")
    anns.click("Beads")
    expect anns.is_visible("How many necklaces?") and not anns.is_visible("Edit")
  })
}

test "a member can't change a puzzle or read its answer, and a visitor sees none" {
  play(() => {
    (id, ann) = (posted(signed_in("admin")), joined("ann"))
    mine = Wording { title: "Mine", statement: "Count." }
    expect ann.send(Server.posting.post(mine)) fails e and e.kind is :forbidden
    expect ann.send(Server.posting.update(id, Edit.of(mine, mine))) fails e and e.kind is :forbidden
    expect ann.send(Server.posting.delete(id, Seen.of(mine))) fails e and e.kind is :forbidden
    expect ann.send(Server.posting.wording(id)) fails e and e.kind is :forbidden
    expect anonymous().send(Server.puzzles.one(id)) fails e and e.kind is :signed_out
  })
}

test "one leader's edit doesn't overwrite another's" {
  play(() => {
    (admin, (lea, _)) = (signed_in("admin"), invited("lea", :leader))
    id = posted(admin)
    seen = lea.send(Server.posting.wording(id))
    _ = admin.send(Server.posting.update(id, Edit.of(seen, Wording { ..seen, answer_key: "55" })))
    late = Server.posting.update(id, Edit.of(seen, Wording { ..seen, answer_key: "144" }))
    expect lea.send(late) fails e and e.code == "changed_elsewhere"
    expect lea.send(Server.posting.wording(id)).answer_key == "55"
  })
}

test "a formula is previewed as it's typed, and typeset for members" with test_tabs {
  play(() => {
    tab = signed_in("admin").open_tab("/new-puzzle")
    tab.type("Title", "Paths")
    tab.type("Puzzle", `Why is $\binom{2n}{n} \le 4^n$? <b>`)
    expect tab.texts(css(".preview .binomial > *")) == ["2n", "choose", "n"]
    tab.click("Post")
    expect tab.texts(css(".statement .operator")) == ["≤"] and tab.texts(css("sup")) == ["n"]
    expect tab.has_text(css(".statement"), "? <b>")
  })
}

test "a leader deletes a puzzle, unless someone has worked on it meanwhile" with test_tabs {
  play(() => {
    (leader, ann) = (signed_in("admin"), joined("ann"))
    id = posted(leader)
    tab = leader.open_tab("/puzzles/{id}/edit")
    meanwhile = each("nothing", "a solution", "a hint")
    if meanwhile == "a solution" { hand_in(ann, id) }
    if meanwhile == "a hint" { _ = written(leader, id, "Start small.") }
    tab.click("Delete puzzle")
    tab.click("Delete")
    is_deleted = meanwhile == "nothing"
    expect tab.is_visible("No puzzles have been posted yet.") == is_deleted
    expect tab.has_text(css("body"), "already has solutions or hints") != is_deleted
    expect ann.open_tab("/puzzles/{id}").has_text(css("h1"), "may have been deleted") == is_deleted
  })
}

test "a formula that can't be typeset reads as typed, beside one that can" with test_tabs {
  play(() => {
    tab = signed_in("admin").open_tab("/new-puzzle")
    shown = `Show that ${n+1 \choose k}$ is at most 2 start exponent n+1 end exponent .`
    tab.type("Title", "Bounds")
    tab.type("Puzzle", `Show that ${n+1 \choose k}$ is at most $2^{n+1}$.`)
    expect tab.texts(css(".prose")) == [shown]
    tab.click("Post")
    expect tab.texts(css(".statement")) == [shown] and tab.texts(css("sup")) == ["n+1"]

    anns = joined("ann").open_tab("/")
    expect anns.texts(css(".prose")) == [shown] and anns.texts(css("sup")) == ["n+1"]
  })
}

test "no part of a formula is typeset if some of it can't be" with test_tabs {
  play(() => {
    tab = signed_in("admin").open_tab("/new-puzzle")
    tab.type("Puzzle", `$\frac{\foo{a+b}}{2}$`)
    expect tab.texts(css(".prose")) == [`$\frac{\foo{a+b}}{2}$`]
    expect tab.count(css(".fraction")) == 0
  })
}

test "a dollar sign after a backslash is plain, in words or in a formula" with test_tabs {
  play(() => {
    tab = signed_in("admin").open_tab("/new-puzzle")
    tab.type("Puzzle", `Tickets cost \$5 and half the queue has \$10 bills.`)
    expect tab.texts(css(".prose")) == ["Tickets cost $5 and half the queue has $10 bills."]
    tab.type("Puzzle", `$x = \$5$`)
    expect tab.texts(css(".prose")) == ["x=$5"] and tab.texts(css(".formula")) == ["x=$5"]

    tab.type("Title", "Tickets")
    tab.type("Puzzle", `Tickets cost \$5 and $n$ people have \$10 bills.`)
    tab.click("Post")
    expect tab.texts(css(".statement")) == ["Tickets cost $5 and n people have $10 bills."]
    expect tab.texts(css(".formula")) == ["n"]
  })
}
