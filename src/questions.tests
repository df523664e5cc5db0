import calls { Seen }
import tasks
import test_tabs { css }
import server/scenarios { TestClient, becomes_true, kill, move_clock, start, wait }
import ./hints { written }
import ./main { play }
import ./marking { solve }
import ./opening { open_one }
import ./people { invited }
import ./setups { Pupils }

with scenarios

fn conversation(pupils: Pupils, reader: TestClient) -> Conversation {
  reader.send(Server.questions.one(pupils.hint.id, pupils.bo_id))
}

test "a conversation goes on after its hint is withdrawn and its puzzle is solved" {
  play(() => {
    pupils = Pupils()
    Pupils { leader, ann, bo, puzzle_id, hint, .. } = pupils
    pupils.say(bo, "How small?")
    ann.send(Server.hints.withdraw(Seen.of(hint)))
    pupils.say(ann, "Two stairs.")
    solve(bo, leader, puzzle_id)
    pupils.say(bo, "Thanks!")
    expect conversation(pupils, ann).has_asker_solved
    expect conversation(pupils, ann).messages.map(it => (it.text, it.is_mine))
      == [("How small?", false), ("Two stairs.", true), ("Thanks!", false)]
  })
}

test "nobody else reads or joins a conversation, not even a leader or another asker" {
  play(() => {
    (pupils, (cy, _)) = (Pupils(), invited("cy"))
    open_one(cy, pupils.puzzle_id)
    pupils.say(pupils.bo, "How small?")
    for outsider in [cy, copy pupils.leader] {
      expect conversation(pupils, outsider) fails e and e.kind is :not_found
      expect pupils.say(outsider, "Psst.") fails e and e.kind is :not_found
      expect outsider.send(Server.questions.list()).is_empty()
    }
  })
}

test "only someone who has opened a hint starts a conversation about it" {
  play(() => {
    (pupils, (cy, cy_id)) = (Pupils(), invited("cy"))
    expect pupils.say(pupils.ann, "It's 89.") fails e and e.kind is :not_found
    expect cy.send(Server.questions.one(pupils.hint.id, cy_id)) fails e and e.kind is :forbidden
    expect cy.send(Server.questions.send(pupils.hint.id, cy_id, "What does it say?")) fails e
      and e.message == "You can ask about a hint once you've opened it."
  })
}

test "nobody is left waiting for an author who has left the circle" {
  play(() => {
    pupils = Pupils()
    pupils.leader.send(Server.people.set_disabled(pupils.ann_id, true))
    expect pupils.say(pupils.bo, "How small?") fails e and e.message.contains("ann has left")
  })
}

test "a message is unread until it has been shown, even if its reader has replied since" {
  play(() => {
    pupils = Pupils()
    Pupils { ann, bo, bo_id, hint, .. } = pupils
    pupils.say(bo, "How small?")
    pupils.say(bo, "One stair?")
    for shown in [1, 0] { ann.send(Server.questions.mark_read(hint.id, bo_id, shown)) }
    pupils.say(ann, "Two.")
    expect [copy ann, copy bo].map(it => it.send(Server.questions.unread_count())) == [1, 1]

    ann.send(Server.questions.mark_read(hint.id, bo_id, 1_000))
    pupils.say(bo, "Got it.")
    expect ann.send(Server.questions.unread_count()) == 1
  })
}

test "messages that cross are all kept" {
  play(() => {
    pupils = Pupils()
    pupils.say(pupils.bo, "0")
    simulate(only: [], () => {
      _ = tasks.map_index(4, i => pupils.say(if i < 2 { pupils.ann } else { pupils.bo }, "{i + 1}"))
      texts = conversation(pupils, pupils.bo).messages.map(it => it.text)
      expect texts.sorted() == ["0", "1", "2", "3", "4"]
    })
  })
}

// ## Limits

test "a message of 2,000 characters is kept whole through a restart, and a longer one is refused" {
  // Each part has a number of its own, so none can stand in for another.
  longest = List.filled_by(400, i => "{i.zero_pad(3)}ő😀").join("")
  expect longest.char_count() == 2_000
  play(() => {
    pupils = Pupils()
    Pupils { ann, bo, bo_id, hint, .. } = pupils
    pupils.say(bo, MessageText(longest))
    too_long = bo.post(
      "/_calls/questions/send",
      "\{\"hint_id\":\"{hint.id}\",\"asker_id\":\"{bo_id}\",\"text\":\"{longest}!\"}",
    )
    expect too_long.status() == 400 and too_long.contains("up to 2,000 characters")
    kill()
    start([])
    for reader in [ann, bo] {
      expect conversation(pupils, reader).messages.map(it => it.text) == [longest]
    }
  })
}

const daily_refusal = "at most 200 messages in any 24 hours"

test "someone who has sent 200 messages waits 24 hours, and nobody else does" with test_tabs {
  set_time_limit(2m)
  play(() => {
    (pupils, (cy, cy_id)) = (Pupils(), invited("cy"))
    Pupils { leader, ann, bo, bo_id, puzzle_id, hint, .. } = pupils
    other_hint = written(leader, puzzle_id, "Draw it.")
    for member in [copy bo, copy cy] { open_one(member, puzzle_id) }
    to_leader = Server.questions.send(other_hint.id, bo_id, "Draw what?")
    for _ in 0..150 { pupils.say(bo, "How small?") }
    for _ in 0..50 { bo.send(to_leader) }
    for pause in [0s, 24h - 1m] {
      expect bo.send(to_leader) fails e and e.message.contains(daily_refusal)
      kill()
      move_clock(pause)
      start([])
      expect pupils.say(bo, "Hello?") fails e and e.message.contains(daily_refusal)
    }

    tab = bo.open_tab("/questions/{hint.id}/{bo_id}")
    tab.type("Your message", "One stair?")
    tab.click("Send")
    expect tab.has_text(css("form"), daily_refusal) and tab.value("Your message") == "One stair?"
    pupils.say(ann, "Two stairs.")
    cy.send(Server.questions.send(hint.id, cy_id, "Why?"))

    wait(1m)
    tab.click("Send")
    expect tab.value("Your message") == "" and conversation(pupils, ann).messages.size == 152
  })
}

test "of two messages at once, one fills the conversation, which can still be read" with test_tabs {
  set_time_limit(5m)
  play(() => {
    pupils = Pupils()
    Pupils { ann, bo, bo_id, puzzle_id, hint, .. } = pupils
    for i in 0..999 {
      if i % 300 == 299 { move_clock(24h) }
      pupils.say(if i % 2 == 0 { bo } else { ann }, "{i}")
    }

    tab = bo.open_tab("/questions/{hint.id}/{bo_id}")
    tab.type("Your message", "Half a thought")
    expect not tab.has_text(css("form"), "is full") and tab.is_enabled("Send")
    (both, last_word) = ([copy ann, copy bo], Server.questions.send(hint.id, bo_id, "Bye."))
    replies = tasks.map_index(2, i => both[i].post_call(last_word))
    expect replies.count(reply => reply.status() == 200) == 1
    expect replies.count(reply => reply.contains("holds at most 1,000 messages")) == 1

    wait(20s)
    for screen in [copy tab, ann.open_tab("/questions/{hint.id}/{bo_id}")] {
      expect screen.count(css(".messages li")) == 1_000 and screen.is_disabled("Send")
      expect screen.has_text(css(".alert"), "This conversation is full.")
    }

    expect tab.value("Your message") == "Half a thought"
    other_hint = written(ann, puzzle_id, "Draw it.")
    open_one(bo, puzzle_id)
    bo.send(Server.questions.send(other_hint.id, bo_id, "Draw what?"))
  })
}

// ## Through the page

test "a stuck member asks about a hint, and its author is told and answers" with test_tabs {
  play(() => {
    Pupils { ann, bo, puzzle_id, .. } = Pupils()
    (anns, bos) = (ann.open_tab("/questions"), bo.open_tab("/puzzles/{puzzle_id}"))
    expect anns.has_text(css("main"), "it shows up here")
    bos.click("Ask ann in private")
    bos.type("Your question", "How small?")
    bos.set_network(each(:ok, :lost_reply(1)))
    bos.click("Send")

    wait(45s)
    expect anns.texts(css("nav .count")) == ["1"] and bos.count(css("nav .count")) == 0
    anns.click("Member bo, Stairs, unread")
    expect anns.is_visible("Start small.") and anns.has_text(css(".alert"), "answer gently")
    expect becomes_true(5s, () => anns.count(css(".count")) == 0)
    anns.type("Your message", "Two stairs.")
    anns.click("Send")

    expect becomes_true(
      15s,
      () => bos.texts(css(".messages .prose")) == ["How small?", "Two stairs."],
    )
    expect bos.texts(css(".messages b")) == ["You", "ann"] and bos.value("Your message") == ""
    bos.click("Stairs")
    expect bos.is_visible("Your conversation with ann")
  })
}

test "each asker has a conversation of their own, and the latest is listed first" with test_tabs {
  play(() => {
    (pupils, (cy, cy_id)) = (Pupils(), invited("cy"))
    open_one(cy, pupils.puzzle_id)
    pupils.say(pupils.bo, "How small?")
    wait(1m)
    cy.send(Server.questions.send(pupils.hint.id, cy_id, "Why?"))
    tab = pupils.ann.open_tab("/questions")
    expect tab.texts(css(".inbox ul p")) == ["Stairs: Why?", "Stairs: How small?"]

    wait(1m)
    pupils.say(pupils.bo, "One stair?")
    expect becomes_true(15s, () => tab.texts(css(".inbox ul b")) == ["bo", "cy"])
    expect tab.texts(css(".count")) == ["3", "2", "1"]
  })
}

test "a message's formulas read as typed in the list too, if they can't be typeset" with test_tabs {
  play(() => {
    (pupils, message) = (Pupils(), `Is it $2\!\cdot\!3$ or $\sqrt[3]{27}$?`)
    pupils.say(pupils.bo, message)
    tab = pupils.ann.open_tab("/questions/{pupils.hint.id}/{pupils.bo_id}")
    expect tab.texts(css(".messages .prose")) == [message]
    expect tab.texts(css(".inbox ul p")) == ["Stairs: {message}"]
  })
}

test "words stay apart around a displayed or an empty formula" with test_tabs {
  play(() => {
    pupils = Pupils()
    pupils.say(pupils.bo, "Is it $$n$$ or one$ $more?")
    tab = pupils.ann.open_tab("/questions")
    expect tab.texts(css(".inbox ul p")) == ["Stairs: Is it n or one$ $more?"]
  })
}

// The parts that a message is built from. A displayed formula stands apart from what's beside it.
table Part          | typed: Str   | shown: Str {
  word              | "word"       | "word"
  space             | " "          | " "
  line_break        | "\n"         | " "
  price             | `\$5`        | "$5"
  inline            | "$n$"        | "n"
  displayed         | "$$n$$"      | " n "
  unknown           | `$\foo n$`   | `$\foo n$`
  unknown_displayed | `$$\foo n$$` | `$$\foo n$$`
  blank             | "$ $"        | "$ $"
  blank_displayed   | "$$$$"       | "$$$$"
  empty_group       | `${ }$`      | `${ }$`
}

type Parts = List<Part> where it.size <= 40

test "no word is lost or run into another, in a message or its line in the list" (parts: Parts)
    with test_tabs {
  play(() => {
    pupils = Pupils()
    pupils.say(pupils.bo, "first{parts.map(part => Text(part.typed)).join("")}last")
    spaced = "first{parts.map(part => Text(part.shown)).join("")}last"
    shown = spaced.words().list().join(" ")
    tab = pupils.ann.open_tab("/questions/{pupils.hint.id}/{pupils.bo_id}")
    expect tab.texts(css(".messages .prose")) == [shown]
    expect tab.texts(css(".inbox ul p")) == ["Stairs: {shown}"]
  })
}

test "a phone shows the list of conversations, or else the one that's open" with test_tabs {
  play(() => {
    pupils = Pupils()
    pupils.say(pupils.bo, "How small?")
    tab = pupils.ann.open_tab("/questions")
    tab.resize(390, 800)
    expect not tab.is_visible("Choose a conversation to read it.")
    tab.click("Member bo, Stairs, unread")
    expect tab.is_visible("Send") and not tab.is_visible("Member bo, Stairs")
    tab.click("All conversations")
    expect tab.is_visible("Member bo, Stairs") and not tab.is_visible("Send")
    tab.resize(1280, 800)
    expect tab.is_visible("Choose a conversation to read it.")
  })
}

test "a first question that's half written is still there after a look at the puzzles"
    with test_tabs {
  play(() => {
    Pupils { bo, bo_id, hint, .. } = Pupils()
    tab = bo.open_tab("/questions/{hint.id}/{bo_id}")
    tab.type("Your question", "How sm")
    tab.click("Puzzles")
    tab.back()
    expect tab.value("Your question") == "How sm"
  })
}
