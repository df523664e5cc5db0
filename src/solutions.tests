import test_tabs { css }
import server/scenarios { TestClient, kill, start }
import ./account { joined, signed_in }
import ./main { play }
import ./posting { posted }

with scenarios

pub fn work(answer: Str) -> Work { Work { answer, reasoning: "Split by the last step." } }

pub fn hand_in(member: TestClient, puzzle_id: Str, answer: Str = "89") {
  member.send(Server.solutions.send(puzzle_id, work(answer)))
}

test "a member sends a solution and revises it" with test_tabs {
  play(() => {
    tab = joined("ann").open_tab("/puzzles/{posted(signed_in("admin"))}")
    tab.type("Answer", "55")
    tab.type("How you counted", " ")
    tab.click("Send to the leader")
    expect tab.is_visible("Explain your answer in up to 10,000 characters.")
    tab.type("How you counted", "Fibonacci.")
    tab.click("Send to the leader")
    expect tab.is_visible("Waiting to be marked") and not tab.is_visible("Send to the leader")

    tab.click("Revise")
    tab.type("Answer", "89")
    tab.click("Save")
    expect tab.texts(css(".solution .prose")) == ["89", "Fibonacci."]
    tab.click("Puzzles")
    expect tab.texts(css(".card .badge")) == ["Waiting to be marked"]
  })
}

test "a second solution is refused while one is waiting, and so is a leader's" {
  play(() => {
    (leader, ann) = (signed_in("admin"), joined("ann"))
    id = posted(leader)
    hand_in(ann, id)
    expect hand_in(ann, id) fails e and e.message.contains("still waiting to be marked")
    expect hand_in(leader, id) fails e and e.message.contains("Leaders count as having solved")
    expect hand_in(ann, "nothing") fails e and e.kind is :not_found
  })
}

test "a solution is saved once, even if it's sent again after the server is killed" {
  play(() => {
    (id, ann) = (posted(signed_in("admin")), joined("ann"))
    same_call = ann.with_header("idempotency-key", "k1")
    hand_in(same_call, id)
    kill()
    start([])
    hand_in(same_call, id)
    expect ann.send(Server.solutions.mine(id)).map(it => it.work) == [work("89")]
  })
}
