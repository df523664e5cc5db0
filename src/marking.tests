import calls { Edit }
import test_tabs { css }
import server/scenarios { TestClient, becomes_true, wait }
import ./account { joined, signed_in }
import ./main { play }
import ./people { invited }
import ./posting { posted }
import ./rows { Title }
import ./solutions { hand_in, work }

with scenarios

// Reads the solution that was sent last.
pub fn read_newest(leader: TestClient) -> Seen<Reading> {
  waiting = leader.send(Server.marking.queue()).waiting
  Entry { puzzle_id, member_id, attempt, .. } = waiting[waiting.size - 1]
  script = leader.send(Server.marking.script(puzzle_id, member_id))
  Seen.of(Reading { puzzle_id, member_id, attempt, work: script.attempts[attempt - 1].work })
}

pub fn mark_newest(leader: TestClient, verdict: Verdict, comment: Comment = "") {
  leader.send(Server.marking.mark(read_newest(leader), verdict, comment))
}

pub fn solve(member: TestClient, leader: TestClient, puzzle_id: Str) {
  hand_in(member, puzzle_id)
  mark_newest(leader, :correct)
}

test "a leader sends a solution back with a comment, and marks the next one correct"
    with test_tabs {
  play(() => {
    (leader, ann) = (signed_in("admin"), joined("ann"))
    id = posted(leader)
    hand_in(ann, id, "55")
    (desk, anns) = (leader.open_tab("/marking"), ann.open_tab("/puzzles/{id}"))
    desk.click("ann, Stairs, attempt 1")
    expect desk.texts(css("article .prose"))
      == ["How many ways?", "89", "55", "Split by the last step."]
    desk.type("Comment (optional)", "You're one stair short.")
    desk.click("Not yet")
    expect desk.is_visible("Everything has been marked.")

    expect becomes_true(15s, () => anns.is_visible("You're one stair short."))
    anns.type("Answer", "89")
    anns.type("How you counted", "One more.")
    anns.click("Send to the leader")
    expect becomes_true(15s, () => desk.is_visible("ann, Stairs, attempt 2"))
    desk.click("ann, Stairs, attempt 2")
    desk.click("Mark correct")
    desk.click("Yes, it's correct")
    expect becomes_true(15s, () => anns.texts(css(".solution .badge")) == ["Not yet", "Correct"])
    expect anns.is_visible("Solved by ann") and not anns.is_visible("Send to the leader")
    expect hand_in(ann, id) fails e and e.message == "You've already solved this puzzle."
  })
}

test "the queue has the longest wait first, and counts only what's unmarked" with test_tabs {
  play(() => {
    (leader, ann, bo, cy) = (signed_in("admin"), joined("ann"), joined("bo"), joined("cy"))
    id = posted(leader)
    for member in [cy, ann, bo] {
      hand_in(member, id)
      wait(1m)
    }

    mark_newest(leader, :not_yet)
    tab = leader.open_tab("/marking")
    expect tab.texts(css("[aria-label=Waiting] b")) == ["cy", "ann"]
    expect tab.texts(css(`[aria-label="Lately marked"] b`)) == ["bo"]
    expect tab.texts(css("nav .count")) == ["2"]
    wait(1m)
    mark_newest(leader, :not_yet)
    expect becomes_true(
      15s,
      () => tab.texts(css(`[aria-label="Lately marked"] b`)) == ["ann", "bo"],
    )
    tab.click("Puzzles")
    expect tab.is_visible("No solvers yet")
  })
}

test "\"Lately marked\" has the last ten, with the latest first" with test_tabs {
  play(() => {
    (leader, ann) = (signed_in("admin"), joined("ann"))
    for number in 1..=11 { hand_in(ann, posted(leader, Title("Puzzle {number}"))) }

    // They're marked from the last that was sent, so that the order of sending is no help.
    for _ in 1..=11 {
      wait(1m)
      mark_newest(leader, :not_yet)
    }

    expect leader.open_tab("/marking").texts(css(`[aria-label="Lately marked"] p`))
      == List.filled_by(10, i => Text("Puzzle {i + 1}"))
  })
}

test "a solution that was revised after the leader read it isn't marked" {
  play(() => {
    (leader, ann) = (signed_in("admin"), joined("ann"))
    id = posted(leader)
    hand_in(ann, id)
    reading = read_newest(leader)
    _ = ann.send(Server.solutions.revise(id, 1, Edit.of(work("89"), work("90"))))
    expect leader.send(Server.marking.mark(reading, :correct, "")) fails e
      and e.message.contains("revised while you were reading")

    mark_newest(leader, :not_yet)
    expect ann.send(Server.solutions.revise(id, 1, Edit.of(work("90"), work("89")))) fails e
      and e.message.contains("has been marked")
  })
}

test "of two leaders who mark a solution, the second is told about the first" {
  play(() => {
    (admin, (lea, _)) = (signed_in("admin"), invited("lea", :leader))
    hand_in(joined("ann"), posted(admin))
    reading = read_newest(admin)
    mark_newest(lea, :not_yet)
    expect admin.send(Server.marking.mark(reading, :correct, "")) fails e
      and e.message == "lea has already marked this solution."
  })
}

test "nobody marks their own solution, even once they're made a leader" {
  play(() => {
    (admin, (ann, ann_id)) = (signed_in("admin"), invited("ann"))
    hand_in(ann, posted(admin))
    marking = Server.marking.mark(read_newest(admin), :correct, "")
    expect ann.send(marking) fails e and e.kind is :forbidden
    admin.send(Server.people.set_role(ann_id, :leader))
    expect ann.send(marking) fails e and e.message.contains("your own solution")
  })
}

test "a displayed formula that can't be typeset keeps its four dollar signs" with test_tabs {
  play(() => {
    (leader, reasoning) = (signed_in("admin"), `$$a \equiv b \pmod{n+1}$$`)
    anns = joined("ann").open_tab("/puzzles/{posted(leader)}")
    anns.type("Answer", "89")
    anns.type("How you counted", reasoning)
    expect anns.texts(css(".preview")) == [reasoning]
    anns.click("Send to the leader")

    desk = leader.open_tab("/marking")
    desk.click("ann, Stairs, attempt 1")
    expect desk.texts(css(".solution .prose")) == ["89", reasoning]
  })
}
