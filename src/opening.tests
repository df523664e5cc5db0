import calls { Edit, Seen }
import tasks
import test_tabs { BrowserTab, css }
import server/scenarios { TestClient, becomes_true, kill, start, wait }
import ./account { joined }
import ./comparing { judged }
import ./hints { ladder_texts, written }
import ./main { play }
import ./marking { solve }
import ./posting { posted }
import ./setups { Circle }

with scenarios

pub fn opened_texts(member: TestClient, puzzle_id: Str) -> List<Text> {
  member.send(Server.opening.climb(puzzle_id)).opened.map(hint => hint.text)
}

pub fn open_one(member: TestClient, puzzle_id: Str) {
  member.send(Server.opening.open_next(puzzle_id, opened_texts(member, puzzle_id).size, true))
}

fn steps_on(tab: BrowserTab) -> List<Text> {
  List.filled_by(tab.count(css(".steps span")), i => {
    step = Step.all.first_where(it => tab.count(css(".step-{it.name}:nth-child({i + 1})")) == 1)
    Text(step?.name else "")
  })
}

test "a stuck member climbs the ladder, and keeps their hints when it changes" with test_tabs {
  play(() => {
    Circle { leader, puzzle_id, b, c, .. } = Circle()
    judged(leader, puzzle_id, b, c)
    tab = joined("ann").open_tab("/puzzles/{puzzle_id}")
    expect tab.count(css(".opened li")) == 0 and tab.is_visible("3 hints left to open.")
    tab.click("Open the gentlest hint")
    expect tab.texts(css(".opened .prose")) == ["C"]
    expect steps_on(tab) == ["opened", "next", "closed"]

    // The ladder was C, B, A. It becomes B, D, C, A.
    judged(leader, puzzle_id, c, written(leader, puzzle_id, "D"))
    judged(leader, puzzle_id, c, b)
    expect ladder_texts(leader, puzzle_id) == ["B", "D", "C", "A"]
    expect becomes_true(15s, () => steps_on(tab) == ["next", "closed", "opened", "closed"])
    expect tab.attribute(css(".steps"), "aria-label") == "You've opened 1 of the ladder's 4"
    expect tab.texts(css(".opened .prose")) == ["C"] and tab.is_visible("3 hints left to open.")

    for _ in 0..3 {
      wait(3s)
      expect tab.has_text(css(".opener"), "may give away a lot")
        == (tab.count(css(".opened li")) == 3)
      tab.click("Open the next gentlest hint")
    }

    expect tab.texts(css(".opened .prose")) == ["C", "B", "D", "A"]
    expect tab.is_visible("You've opened every hint for now.")
  })
}

test "an opened hint outlasts its withdrawal, a restart and solving the puzzle" with test_tabs {
  play(() => {
    Circle { leader, puzzle_id, a, .. } = Circle()
    (ann, bo) = (joined("ann"), joined("bo"))
    open_one(ann, puzzle_id)
    expect leader.open_tab("/puzzles/{puzzle_id}").texts(css(".openings")) == ["Opened by 1"]
    expect leader.send(Server.hints.reword(a.id, Edit.of("A", "Z"))) fails e
      and e.message.contains("can't be reworded")
    leader.send(Server.hints.withdraw(Seen.of(a)))
    open_one(bo, puzzle_id)
    kill()
    start([])
    expect opened_texts(ann, puzzle_id) == ["A"] and opened_texts(bo, puzzle_id) == ["B"]

    solve(ann, leader, puzzle_id)
    tab = ann.open_tab("/puzzles/{puzzle_id}")
    tab.click("Your work")
    expect tab.texts(css(".opened .prose")) == ["A"] and tab.is_visible("Withdrawn since")
    expect tab.count(css(".opener")) == 0
  })
}

test "an uncompared hint isn't opened until its warning has been shown" with test_tabs {
  play(() => {
    Circle { leader, puzzle_id, a, b, c } = Circle()
    judged(leader, puzzle_id, c, b)
    ann = joined("ann")
    tab = ann.open_tab("/puzzles/{puzzle_id}")
    tab.set_network(:offline)
    for hint in [b, c] { leader.send(Server.hints.withdraw(Seen.of(hint))) }
    expect not tab.has_text(css(".opener"), "may give away a lot")
    tab.click("Open the gentlest hint")
    tab.set_network(:ok)
    wait(20s)
    expect opened_texts(ann, puzzle_id).is_empty()

    expect tab.has_text(css(".opener"), "may give away a lot")
    tab.click("Open the gentlest hint")
    expect opened_texts(ann, puzzle_id) == [a.text]
  })
}

test "a double click opens one hint, whatever the network does" with test_tabs {
  play(() => {
    (puzzle_id, ann) = (Circle().puzzle_id, joined("ann"))
    tab = ann.open_tab("/puzzles/{puzzle_id}")
    tab.set_network(each(:ok, :lost_request(1), :lost_reply(1), :repeat(5s)))
    tab.double_click(css(".opener button"))
    wait(45s)
    expect opened_texts(ann, puzzle_id) == ["A"] and tab.texts(css(".opened .prose")) == ["A"]
  })
}

test "pressing on several screens at once opens one hint" {
  play(() => {
    (puzzle_id, ann) = (Circle().puzzle_id, joined("ann"))
    simulate(only: [], () => {
      replies = tasks.map_index(3, _ => ann.post_call(Server.opening.open_next(puzzle_id, 0, true)))
      expect replies.count(reply => reply.contains("on another screen")) == 2
      expect opened_texts(ann, puzzle_id) == ["A"]
    })
  })
}

test "a press opens one hint, even if the server crashes or its disk fails" {
  play(() => {
    (puzzle_id, ann) = (Circle().puzzle_id, joined("ann"))
    same_call = ann.with_header("idempotency-key", "first-press")
    _ = simulate(() => same_call.post_call(Server.opening.open_next(puzzle_id, 0, true)))
    same_call.send(Server.opening.open_next(puzzle_id, 0, true))
    expect opened_texts(ann, puzzle_id) == ["A"]
  })
}

test "there's nothing to open on an empty ladder, or for someone who has solved it" with test_tabs {
  play(() => {
    circle = Circle()
    (bare_id, ann) = (posted(circle.leader, "Beads"), circle.solver("ann"))
    expect ann.open_tab("/puzzles/{bare_id}").has_text(css("main"), "no hints to open yet")
    expect open_one(ann, bare_id) fails e and e.message.contains("no more hints")
    expect open_one(ann, circle.puzzle_id) fails e and e.message.contains("already solved")
  })
}
