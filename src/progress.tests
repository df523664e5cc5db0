import calls { Seen }
import test_tabs { css }
import server/scenarios { becomes_true }
import ./account { joined }
import ./comparing { judged }
import ./hints { written }
import ./main { play }
import ./marking { mark_newest, solve }
import ./opening { open_one }
import ./people { invited }
import ./posting { posted }
import ./setups { Circle }
import ./solutions { hand_in }

with scenarios

test "a leader sees each member's progress on that puzzle alone" with test_tabs {
  play(() => {
    circle = Circle()
    Circle { leader, puzzle_id, a, b, c } = circle
    (cy, bo, ann, (_, gone_id)) = (joined("cy"), joined("bo"), circle.solver("ann"), invited("di"))
    leader.send(Server.people.set_disabled(gone_id, true))
    for hint in [b, c, written(ann, puzzle_id, "D")] { judged(ann, puzzle_id, a, hint) }
    _ = written(ann, puzzle_id, "E")
    ann.send(Server.hints.withdraw(Seen.of(written(ann, puzzle_id, "F"))))
    hand_in(bo, puzzle_id)
    mark_newest(leader, :not_yet)
    hand_in(bo, puzzle_id)
    open_one(bo, puzzle_id)
    solve(cy, leader, posted(leader, "Beads"))

    tab = leader.open_tab("/puzzles/{puzzle_id}")
    tab.click("Members")
    expect tab.texts(css("tbody :is(th, td)")).chunks(6).map(row => row.join(" | ")) == [
      "ann | Solved | 1 | 0 | 2 | 3",
      "bo | Waiting to be marked | 2 | 1 | 0 | 0",
      "cy | None sent | 0 | 0 | 0 | 0",
    ]

    mark_newest(leader, :correct)
    expect becomes_true(15s, () => tab.texts(css("tbody .badge")) == ["Solved", "Solved"])
    tab.click("bo")
    expect tab.texts(css(".solution .badge")) == ["Not yet", "Correct"]

    expect not ann.open_tab("/puzzles/{puzzle_id}").is_visible("Members")
    expect ann.send(Server.progress.members(puzzle_id)) fails e and e.kind is :forbidden
  })
}
