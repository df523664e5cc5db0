import test_tabs { css }
import server/scenarios { TestClient, kill, move_clock, power_loss, start, wait }
import ./account { joined, signed_in }
import ./main { play }
import ./marking { mark_newest, solve }
import ./people { invited }
import ./posting { posted }
import ./solutions { hand_in }

with scenarios

pub fn written(solver: TestClient, puzzle_id: Str, text: HintText) -> Quote {
  Quote { id: solver.send(Server.hints.write(puzzle_id, text)), text }
}

pub fn ladder_texts(solver: TestClient, puzzle_id: Str) -> List<Text> {
  ladder = solver.send(Server.hints.all(puzzle_id)) else panic("they haven't solved it")
  ladder.map(hint => Text(hint.quote.text))
}

test "a solver writes hints, rewords one and withdraws another" with test_tabs {
  play(() => {
    (leader, ann) = (signed_in("admin"), joined("ann"))
    id = posted(leader)
    solve(ann, leader, id)
    tab = ann.open_tab("/puzzles/{id}")
    expect tab.is_visible("There are no hints yet. Write the first one.")
    _ = written(leader, id, "Try three stairs.")
    for text in ["Look at the lsat step.", "It's 89."] {
      tab.type("What would have nudged you along?", text)
      tab.click("Add hint")
    }

    expect not tab.is_visible("Reword hint 1") and not tab.is_visible("Withdraw hint 1")
    tab.click("Reword hint 2")
    tab.type("New wording", "Look at the last step.")
    tab.click("Save")
    tab.click("Withdraw hint 3")
    tab.click("Withdraw")
    expect tab.texts(css(".ladder .prose")) == ["Try three stairs.", "Look at the last step."]
    expect tab.texts(css(".ladder .author")) == ["Admin", "ann"]
    tab.click("Puzzles")
    expect tab.is_visible("2 hints")
  })
}

test "nobody writes or lists hints until their solution to that puzzle is marked correct" {
  play(() => {
    (leader, ann) = (signed_in("admin"), joined("ann"))
    (id, other_id) = (posted(leader), posted(leader, "Beads"))
    _ = written(leader, id, "Try three stairs.")
    solve(ann, leader, other_id)
    hand_in(ann, id)
    if each(true, false) { mark_newest(leader, :not_yet) }
    expect written(ann, id, "Guess.") fails e and e.message.contains("once you've solved")
    expect ann.send(Server.hints.all(id)) is none
  })
}

test "only its author rewords a hint, and only they or a leader withdraw it" {
  play(() => {
    (leader, ann, bo) = (signed_in("admin"), joined("ann"), joined("bo"))
    id = posted(leader)
    solve(ann, leader, id)
    solve(bo, leader, id)
    hint = written(ann, id, "Try three stairs.")
    rewording = Server.hints.reword(hint.id, Edit.of(hint.text, "Give up."))
    expect bo.send(rewording) fails e and e.kind is :forbidden
    expect leader.send(rewording) fails e and e.kind is :forbidden
    expect bo.send(Server.hints.withdraw(Seen.of(hint))) fails e and e.kind is :forbidden

    leader.send(Server.hints.withdraw(Seen.of(hint)))
    expect ladder_texts(ann, id).is_empty()
    expect ann.send(rewording) fails e and e.message == "This hint has been withdrawn."
  })
}

test "someone who has written 20 hints for a puzzle is refused more, and nothing else"
    with test_tabs {
  play(() => {
    (leader, ann, bo) = (signed_in("admin"), joined("ann"), joined("bo"))
    (id, other_id) = (posted(leader), posted(leader, "Beads"))
    solve(ann, leader, id)
    for puzzle_id in [id, other_id] { solve(bo, leader, puzzle_id) }
    writer = each(bo, leader)
    hints = List.filled_by(20, i => written(writer, id, "Hint {i}"))
    for hint in hints[..5] { writer.send(Server.hints.withdraw(Seen.of(hint))) }
    kill()
    start([])

    tab = writer.open_tab("/puzzles/{id}")
    tab.type("What would have nudged you along?", "One more")
    tab.click("Add hint")
    expect tab.has_text(css("main"), "at most 20 hints for one puzzle, counting withdrawn ones")
    expect tab.value("What would have nudged you along?") == "One more"

    _ = writer.send(Server.hints.reword(hints[5].id, Edit.of("Hint 5", "Reworded")))
    _ = written(writer, other_id, "Turn it.")
    _ = written(ann, id, "Ann's")
    ladder = ladder_texts(ann, id)
    expect (ladder.size, ladder[0], ladder[15]) == (16, "Reworded", "Ann's")
  })
}

test id_after {
  [], "5"         => "5"
  ["3", "4"], "5" => "5"
  ["7", "4"], "5" => "70"
  ["5"], "5"      => "50"
}

test "a hint that's written after a restart counts as the newer one, whatever the clock says" {
  play(() => {
    leader = signed_in("admin")
    id = posted(leader)
    _ = written(leader, id, "Before")
    if each(true, false) { kill() } else { power_loss() }
    move_clock(each(0s, -5s, -48h))
    start([])
    _ = written(leader, id, "After")
    move_clock(-1h)
    _ = written(leader, id, "Last")
    expect ladder_texts(leader, id) == ["Before", "After", "Last"]
  })
}

test "a leader who is made a member again loses the ladder, and their hint stays on it" {
  play(() => {
    (admin, (lea, lea_id)) = (signed_in("admin"), invited("lea", :leader))
    id = posted(lea)
    _ = written(lea, id, "Start small.")
    admin.send(Server.people.set_role(lea_id, :member))
    expect lea.send(Server.hints.all(id)) is none
    expect written(lea, id, "More.") fails e and e.kind is :forbidden
    expect ladder_texts(admin, id) == ["Start small."]
  })
}

test "a member who is made a leader as they watch is shown the ladder" with test_tabs {
  play(() => {
    (admin, (lea, lea_id)) = (signed_in("admin"), invited("lea"))
    tab = lea.open_tab("/puzzles/{posted(admin)}")
    admin.send(Server.people.set_role(lea_id, :leader))
    wait(20s)
    expect tab.texts(css("[aria-selected=true]")) == ["Hint ladder"] and tab.is_visible("Add hint")
  })
}

test "one tab is selected whenever there are any, however a member's role changes" with test_tabs {
  play(() => {
    (admin, (lea, lea_id)) = (signed_in("admin"), invited("lea"))
    id = posted(admin)
    if each(false, true) { hand_in(lea, id) }
    if each(false, true) and admin.send(Server.marking.waiting_count()) > 0 {
      mark_newest(admin, :correct)
    }

    tab = lea.open_tab("/puzzles/{id}")
    for role in [Role.leader, Role.member, Role.leader] {
      admin.send(Server.people.set_role(lea_id, role))
      wait(20s)
      tabs = tab.texts(css("[role=tab]"))
      expect tab.count(css("[aria-selected=true]")) == min(tabs.size, 1)
      if tabs.last() is some(last) { tab.click(last) }
    }
  })
}

test "a hint's formulas read as typed on every screen, if they can't be typeset" with test_tabs {
  play(() => {
    (leader, bo) = (signed_in("admin"), joined("bo"))
    (id, hint) = (posted(leader), `Compare $\overline{ab}c$ with $\overline{abc}$.`)
    _ = written(leader, id, hint)
    _ = written(leader, id, "Start small.")
    desk = leader.open_tab("/puzzles/{id}")
    expect desk.texts(css(".ladder .prose")) == [hint, "Start small."]
    desk.visit("/puzzles/{id}/compare")
    expect desk.texts(css(".duel .prose")).sorted() == [hint, "Start small."]

    bos = bo.open_tab("/puzzles/{id}")
    bos.click("Open the gentlest hint")
    expect bos.texts(css(".opened .prose")) == [hint]
    bos.click("Ask Admin in private")
    expect bos.texts(css(".statement .prose")) == [hint]
  })
}

test "a half-written hint is still there after a look at one's own solution" with test_tabs {
  play(() => {
    (leader, ann) = (signed_in("admin"), joined("ann"))
    id = posted(leader)
    solve(ann, leader, id)
    tab = ann.open_tab("/puzzles/{id}")
    tab.type("What would have nudged you along?", "Look at the")
    tab.click("Your work")
    expect tab.is_visible("Split by the last step.") and not tab.is_visible("Add hint")
    tab.click("Hint ladder")
    expect tab.value("What would have nudged you along?") == "Look at the"
    expect tab.is_visible("Add hint") and not tab.is_visible("Split by the last step.")
  })
}
