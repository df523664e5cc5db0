import calls { Edit }
import tasks
import test_tabs { BrowserTab, css }
import server/scenarios { TestClient, wait }
import ./account { joined }
import ./hints { ladder_texts, written }
import ./main { play }
import ./opening { open_one, opened_texts }
import ./people { invited }
import ./posting { posted }
import ./setups { Circle, Solvers }

with scenarios

pub fn judged(solver: TestClient, puzzle_id: Str, gave_more: Quote, gave_less: Quote) {
  solver.send(Server.comparing.judge(puzzle_id, Seen.of(gave_more), Seen.of(gave_less)))
}

fn tallies(circle: Circle) -> List<(Int, Int)> {
  ladder = circle.leader.send(Server.hints.all(circle.puzzle_id)) else never
  ladder.map(hint => (hint.gave_more, hint.comparisons))
}

test "the ladder follows the solvers' judgments, and shows each hint's share" with test_tabs {
  play(() => {
    circle = Circle()
    Circle { leader, puzzle_id, a, c, .. } = circle
    d = written(leader, puzzle_id, "D")
    (ann, bo) = (circle.solver("ann"), circle.solver("bo"))
    judged(ann, puzzle_id, a, c)
    judged(bo, puzzle_id, a, c)
    judged(leader, puzzle_id, c, a)
    judged(ann, puzzle_id, a, d)
    judged(ann, puzzle_id, d, c)

    tab = ann.open_tab("/puzzles/{puzzle_id}")
    expect tab.texts(css(".ladder .prose")) == ["C", "D", "A", "B"]
    expect tab.texts(css(".step")) == ["1", "2", "3", "4"]
    expect tab.texts(css(".share")) == [
      "Gave away more in 1 of 4",
      "Gave away more in 1 of 2",
      "Gave away more in 3 of 4",
      "Not compared yet",
    ]
    expect tab.attribute(css("li:first-child .meter span"), "style") == "width: 25%;"
  })
}

test "a solver has one say on a pair, which they can change or take back" {
  play(() => {
    circle = Circle()
    Circle { leader, puzzle_id, a, b, .. } = circle
    for _ in 0..2 { judged(leader, puzzle_id, b, a) }
    judged(leader, puzzle_id, a, b)
    expect ladder_texts(leader, puzzle_id) == ["B", "A", "C"]
    expect tallies(circle) == [(0, 1), (1, 1), (0, 0)]

    taking_back = Server.comparing.take_back(puzzle_id, Choice { gave_more: a.id, gave_less: b.id })
    circle.solver("ann").send(taking_back)
    expect tallies(circle) == [(0, 1), (1, 1), (0, 0)]
    leader.send(taking_back)
    expect ladder_texts(leader, puzzle_id) == ["A", "B", "C"]
  })
}

test "solvers who judge at the same time are each counted once" {
  play(() => {
    circle = Circle()
    solvers = ["ann", "bo", "cy"].map(name => circle.solver(name))
    simulate(only: [], () => {
      _ = tasks.map_index(6, i => judged(solvers[i % 3], circle.puzzle_id, circle.a, circle.b))
      expect tallies(circle) == [(0, 3), (3, 3), (0, 0)]
    })
  })
}

test "only a solver compares, and only two different hints from that puzzle's ladder" {
  play(() => {
    Circle { leader, puzzle_id, a, b, c } = Circle()
    other = written(leader, posted(leader, "Beads"), "Turn it.")
    leader.send(Server.hints.withdraw(Seen.of(c)))
    expect judged(joined("ann"), puzzle_id, a, b) fails e and e.kind is :forbidden
    expect judged(leader, puzzle_id, a, a) fails e and e.message.contains("two different hints")
    expect judged(leader, puzzle_id, a, other) fails e and e.message.contains("another puzzle")
    expect judged(leader, puzzle_id, c, a) fails e and e.message.contains("withdrawn")
  })
}

test "a judgment only ever counts for the words that were judged" {
  play(() => {
    Circle { leader, puzzle_id, a, b, c } = Circle()
    _ = leader.send(Server.hints.reword(a.id, Edit.of("A", "It's 89.")))
    expect judged(leader, puzzle_id, b, a) fails e and e.message.contains("reworded")
    judged(leader, puzzle_id, b, c)
    hint = each(b, c)
    expect leader.send(Server.hints.reword(hint.id, Edit.of(hint.text, "It's 89."))) fails e
      and e.message.contains("can't be reworded")
  })
}

test "other people's judgments of a withdrawn hint still count for the other hint" {
  play(() => {
    circle = Circle()
    Circle { leader, puzzle_id, a, c, .. } = circle
    judged(circle.solver("ann"), puzzle_id, a, c)
    leader.send(Server.hints.withdraw(Seen.of(a)))
    expect ladder_texts(leader, puzzle_id) == ["C", "B"]
  })
}

// ## Decoys

fn shares(solver: TestClient, puzzle_id: Str) -> List<Text> {
  ladder = solver.send(Server.hints.all(puzzle_id)) else panic("they haven't solved it")
  ladder.map(hint => "{hint.quote.text} {hint.gave_more}/{hint.comparisons}")
}

// Bo puts his spoiler first, against two other judges. Returns it, and then his two decoys.
fn plant_decoys(solvers: Solvers) -> (Quote, Quote, Quote) {
  Solvers { puzzle_id, ann, bo, cy, .. } = solvers
  (a, s) = (written(ann, puzzle_id, "A"), written(bo, puzzle_id, "S"))
  judged(ann, puzzle_id, s, a)
  judged(cy, puzzle_id, s, a)
  judged(bo, puzzle_id, a, s)
  (d1, d2) = (written(bo, puzzle_id, "D1"), written(bo, puzzle_id, "D2"))
  for decoy in [copy d1, copy d2] {
    judged(bo, puzzle_id, decoy, s)
    judged(bo, puzzle_id, a, decoy)
  }

  expect shares(ann, puzzle_id) == ["S 2/5", "D1 1/2", "D2 1/2", "A 3/5"]
  (s, d1, d2)
}

test "decoys stop counting when their author or a leader withdraws them" with test_tabs {
  play(() => {
    solvers = Solvers()
    (Solvers { leader, puzzle_id, ann, bo, .. }, (_, _, d2)) = (solvers, plant_decoys(solvers))
    tab = bo.open_tab("/puzzles/{puzzle_id}")
    tab.click("Withdraw hint 2")
    expect tab.has_text(css("dialog"), "Its author's own judgments of it stop counting")
    tab.click("Withdraw")
    leader.send(Server.hints.withdraw(Seen.of(d2)))
    expect shares(ann, puzzle_id) == ["A 1/3", "S 2/3"]

    di = joined("di")
    open_one(di, puzzle_id)
    expect opened_texts(di, puzzle_id) == ["A"]
    tab.visit("/puzzles/{puzzle_id}/compare")
    expect tab.count(css(".choices li")) == 1 and tab.texts(css(".choices .prose")) == ["A", "S"]
  })
}

test "another solver's judgment of a decoy counts until they take it back" {
  play(() => {
    solvers = Solvers()
    (Solvers { leader, puzzle_id, bo, cy, .. }, (s, d1, d2)) = (solvers, plant_decoys(solvers))
    judged(cy, puzzle_id, d1, s)
    bo.send(Server.hints.withdraw(Seen.of(d1)))
    leader.send(Server.hints.withdraw(Seen.of(d2)))
    expect shares(cy, puzzle_id) == ["A 1/3", "S 2/4"]
    cy.send(Server.comparing.take_back(puzzle_id, Choice { gave_more: d1.id, gave_less: s.id }))
    expect shares(cy, puzzle_id) == ["A 1/3", "S 2/3"]
  })
}

test "a withdrawal can leave a hint uncompared, and whoever opened it keeps its words"
    with test_tabs {
  play(() => {
    (Solvers { puzzle_id, ann, bo, .. }, di) = (Solvers(), joined("di"))
    (a, b) = (written(ann, puzzle_id, "A"), written(bo, puzzle_id, "B"))
    judged(bo, puzzle_id, b, a)
    open_one(di, puzzle_id)
    bo.send(Server.hints.withdraw(Seen.of(b)))
    expect ann.open_tab("/puzzles/{puzzle_id}").texts(css(".share")) == ["Not compared yet"]
    eds = joined("ed").open_tab("/puzzles/{puzzle_id}")
    expect eds.has_text(css(".opener"), "may give away a lot")
    expect opened_texts(di, puzzle_id) == ["A"]
    expect ann.send(Server.hints.reword(a.id, Edit.of("A", "Z"))) fails e
      and e.message.contains("can't be reworded")
  })
}

test "an author's judgments go with their hint even if they no longer count as a solver" {
  play(() => {
    (Circle { leader, puzzle_id, a, .. }, (lea, lea_id)) = (Circle(), invited("lea", :leader))
    decoy = written(lea, puzzle_id, "D")
    judged(lea, puzzle_id, decoy, a)
    leader.send(Server.people.set_role(lea_id, :member))
    each(lea, leader).send(Server.hints.withdraw(Seen.of(decoy)))
    expect shares(leader, puzzle_id) == ["A 0/0", "B 0/0", "C 0/0"]
  })
}

// ## The screen for comparing

fn pair_on(tab: BrowserTab) -> List<Text> { tab.texts(css(".duel .prose")).sorted() }

fn choose(tab: BrowserTab, text: Str) {
  side = if tab.texts(css(".duel .prose"))[0] == text { "first" } else { "second" }
  tab.click("This gives away more: the {side} hint")
}

test "a solver judges every pair, skipping one at first, and the ladder follows" with test_tabs {
  play(() => {
    circle = Circle()
    tab = circle.solver("ann").open_tab("/puzzles/{circle.puzzle_id}")
    expect tab.is_visible("You have 3 pairs left to judge.")
    tab.click("Compare hints")
    expect pair_on(tab) == ["A", "B"]
    choose(tab, "A")
    expect pair_on(tab) == ["B", "C"] and tab.is_visible("1 of 3 pairs judged")
    tab.click("Too close to call")
    expect pair_on(tab) == ["A", "C"]
    choose(tab, "A")
    tab.click("Go back to the pairs you skipped")
    choose(tab, "B")
    expect tab.is_visible("You've judged every pair. Thank you!")
    tab.click("See the ladder")
    expect tab.texts(css(".ladder .prose")) == ["C", "B", "A"]
  })
}

test "a solver swaps a judgment, and then takes it back" with test_tabs {
  play(() => {
    Circle { leader, puzzle_id, a, b, .. } = Circle()
    judged(leader, puzzle_id, b, a)
    tab = leader.open_tab("/puzzles/{puzzle_id}/compare")
    expect tab.texts(css(".choices .prose")) == ["B", "A"]
    tab.click("Swap")
    expect tab.texts(css(".choices .prose")) == ["A", "B"]
    expect ladder_texts(leader, puzzle_id) == ["B", "A", "C"]
    tab.click("Take back")
    expect tab.is_visible("0 of 3 pairs judged")
  })
}

test "a judgment can be taken back after one of its hints is withdrawn" with test_tabs {
  play(() => {
    circle = Circle()
    (Circle { leader, puzzle_id, b, c, .. }, ann) = (circle, circle.solver("ann"))
    judged(ann, puzzle_id, b, c)
    leader.send(Server.hints.withdraw(Seen.of(b)))
    expect ladder_texts(leader, puzzle_id) == ["C", "A"]
    tab = ann.open_tab("/puzzles/{puzzle_id}/compare")
    expect tab.is_visible("Take back") and not tab.is_visible("Swap")
    expect tab.texts(css(".choices .prose")) == ["C"] and tab.is_visible("A withdrawn hint")
    tab.click("Take back")
    expect ladder_texts(leader, puzzle_id) == ["A", "C"]
  })
}

test "whatever has been withdrawn, a judge can find and take back every say that still counts"
    with test_tabs {
  play(() => {
    circle = Circle()
    (Circle { leader, puzzle_id, a, b, c }, ann) = (circle, circle.solver("ann"))
    for (more, less) in [(a, b), (b, c), (c, a)] { judged(ann, puzzle_id, more, less) }
    for hint in [a, b, c] {
      if each(false, true) { leader.send(Server.hints.withdraw(Seen.of(hint))) }
    }

    tab = ann.open_tab("/puzzles/{puzzle_id}")
    if tallies(circle).is_empty() { return }
    tab.click(css(".invitation a"))
    while tallies(circle).any(((_, comparisons)) => comparisons > 0) {
      tab.click(css(".choices li:first-child button", text: "Take back"))
      wait(1s)
    }

    expect not tab.is_visible("Your judgments")
  })
}

test "the pair on the screen stays while others judge, until a hint of it is withdrawn"
    with test_tabs {
  play(() => {
    circle = Circle()
    Circle { leader, puzzle_id, a, b, .. } = circle
    tab = circle.solver("ann").open_tab("/puzzles/{puzzle_id}/compare")
    judged(leader, puzzle_id, a, b)
    wait(20s)
    expect pair_on(tab) == ["A", "B"]
    leader.send(Server.hints.withdraw(Seen.of(a)))
    wait(20s)
    expect pair_on(tab) == ["B", "C"] and tab.is_visible("0 of 1 pair judged")
  })
}

test "a member who hasn't solved the puzzle finds no hints on that screen" with test_tabs {
  play(() => {
    tab = joined("ann").open_tab("/puzzles/{Circle().puzzle_id}/compare")
    expect tab.is_visible("You can compare hints once you've solved the puzzle.")
  })
}
