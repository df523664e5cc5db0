import calls { Edit, Seen }
import server/access_test { Customer }
import server/scenarios { TestClient, anonymous }
import server/two_worlds
import ./account { joined, signed_in }
import ./comparing { Choice, judged }
import ./hands { ShownHand, Sighting, lower_hand, raise_hand }
import ./hints { Quote, written }
import ./main { play }
import ./marking { mark_newest, read_newest, solve }
import ./opening { open_one }
import ./people { invited }
import ./posting { Wording, posted }
import ./questions
import ./setups { Circle, Pupils }
import ./solutions { hand_in, work }
import ./puzzles

// This fails if a user can see or change what's another's, or use what's only for leaders. It
// finds each export by itself. What the whole circle is meant to share is listed here.
test "each route keeps users apart" with scenarios {
  set_time_limit(5m)
  access_test.run(play, set_up_users, [
    :shared("/_calls/account/join"),
    :shared("/_calls/reset/*"),
    :shared("/_calls/puzzles/list"),
    :shared("/_calls/puzzles/one"),
    :shared_input("/_calls/hands/* /_calls/opening/* /_calls/solutions/*", "puzzle_id"),

    // This only shows something on an unsolved puzzle, and one of those keeps the test from
    // finishing with solutions/send. It's proved, and the two worlds below try it too.
    :untested("/_calls/hands/mine"),
  ])
}

// The test above lets a `:shared` route send anything. This one plays a scene twice, changing only
// a secret, and fails if any route then sends an outsider something different.
test "only leaders can tell what a member's email address is" with scenarios {
  set_time_limit(5m)
  two_worlds.run(play, worlds => {
    (admin, (bo, _)) = (signed_in("admin"), invited("bo"))
    puzzle_id = posted(admin)
    _ = written(admin, puzzle_id, "Start small.")
    _ = worlds.secretly_either(
      owner: admin,
      outsiders: [bo, anonymous()],
      () => admin.post_call(Server.people.invite("Ann", "ann@example.com", :member)),
      () => admin.post_call(Server.people.invite("Ann", "amy@example.com", :member)),
    )

    open_one(bo, puzzle_id)
  })
}

test "a stuck member learns nothing of a hint that they haven't opened" with scenarios {
  set_time_limit(5m)
  two_worlds.run(play, worlds => {
    circle = Circle()
    (ann, bo) = (circle.solver("ann"), joined("bo"))
    _ = worlds.secretly_either(
      owner: ann,
      outsiders: [bo, anonymous()],
      () => ann.post_call(Server.hints.write(circle.puzzle_id, "It's 89.")),
      () => ann.post_call(Server.hints.write(circle.puzzle_id, "Think of rabbits.")),
    )

    search(bo, "rabbits")
    hand_in(bo, circle.puzzle_id)
    open_one(bo, circle.puzzle_id)

    // The first finds the puzzle by its title. The second quotes the opened hint, and counts
    // others.
    for words in ["r", "a"] { search(bo, words) }
  })
}

test "no other member can tell that Ann has sent a solution, even one who has solved it"
    with scenarios {
  set_time_limit(5m)
  two_worlds.run(play, worlds => {
    circle = Circle()
    (ann, bo, cy) = (joined("ann"), joined("bo"), circle.solver("cy"))
    sending = Server.solutions.send(circle.puzzle_id, work("55"))
    _ = worlds.secretly(owner: ann, outsiders: [bo, cy], () => ann.post_call(sending))
    for outsider in [bo, cy] { search(outsider, "55") }
    hand_in(bo, circle.puzzle_id)
    open_one(bo, circle.puzzle_id)
  })
}

test "no other member learns anything of the comment on a mark" with scenarios {
  set_time_limit(5m)
  two_worlds.run(play, worlds => {
    circle = Circle()
    (leader, ann, bo, cy) = (circle.leader, joined("ann"), joined("bo"), circle.solver("cy"))
    hand_in(ann, circle.puzzle_id)
    reading = read_newest(leader)
    _ = worlds.secretly_either(
      owner: ann,
      outsiders: [bo, cy],
      () => leader.post_call(Server.marking.mark(reading, :correct, "Neat rabbits.")),
      () => leader.post_call(Server.marking.mark(reading, :correct, "")),
    )

    for outsider in [bo, cy] { search(outsider, "rabbits") }
    hand_in(bo, circle.puzzle_id)
    open_one(bo, circle.puzzle_id)
  })
}

test "no other member can tell that Ann has been told \"Not yet\"" with scenarios {
  set_time_limit(5m)
  two_worlds.run(play, worlds => {
    circle = Circle()
    (leader, ann, bo, cy) = (circle.leader, joined("ann"), joined("bo"), circle.solver("cy"))
    hand_in(ann, circle.puzzle_id)
    marking = Server.marking.mark(read_newest(leader), :not_yet, "Count the rabbits.")
    _ = worlds.secretly(owner: ann, outsiders: [bo, cy], () => leader.post_call(marking))
    for outsider in [bo, cy] { search(outsider, "rabbits") }
    hand_in(bo, circle.puzzle_id)
    open_one(bo, circle.puzzle_id)
  })
}

// A solver is told how many have opened a hint, so somebody opens it in both worlds.
test "not even its author can tell which member has opened a hint" with scenarios {
  set_time_limit(5m)
  two_worlds.run(play, worlds => {
    Pupils { ann, bo, puzzle_id, hint, .. } = Pupils()
    ((cy, cy_id), (di, di_id)) = (invited("cy"), invited("di"))
    press = Server.opening.open_next(puzzle_id, 0, true)
    _ = worlds.secretly_either(
      owner: cy,
      outsiders: [ann, bo],
      () => cy.post_call(press),
      () => di.post_call(press),
    )

    // These take the hint and its opener together, so they wouldn't be hit on by chance.
    for outsider in [copy ann, copy bo] {
      for id in [cy_id, di_id] {
        _ = outsider.post_call(Server.questions.one(hint.id, id))
        _ = outsider.post_call(Server.questions.send(hint.id, id, "Was it you?"))
        _ = outsider.post_call(Server.questions.mark_read(hint.id, id, 1))
      }
    }
  })
}

test "a leader who is a member again learns nothing of another's hint" with scenarios {
  set_time_limit(5m)
  two_worlds.run(play, worlds => {
    (Circle { leader, puzzle_id, a, b, .. }, (lea, lea_id)) = (Circle(), invited("lea", :leader))
    own = written(lea, puzzle_id, "D")
    judged(lea, puzzle_id, own, a)
    leader.send(Server.people.set_role(lea_id, :member))
    _ = worlds.secretly_either(
      owner: leader,
      outsiders: [lea],
      () => leader.post_call(Server.hints.reword(b.id, Edit.of("B", "It's 89."))),
      () => leader.post_call(Server.hints.reword(b.id, Edit.of("B", "Think of rabbits."))),
    )

    // A right guess at the words has to be refused just as a wrong one is.
    guess = Quote { id: b.id, text: "It's 89." }
    _ = lea.post_call(Server.hints.withdraw(Seen.of(guess)))
    _ = lea.post_call(Server.hints.reword(b.id, Edit.of(guess.text, "Z")))
    _ = lea.post_call(Server.comparing.judge(puzzle_id, Seen.of(guess), Seen.of(own)))
    search(lea, "rabbits")
    open_one(lea, puzzle_id)
  })
}

test "not even a leader can tell that Bo has asked about a hint" with scenarios {
  set_time_limit(5m)
  two_worlds.run(play, worlds => {
    (Pupils { leader, bo, bo_id, puzzle_id, hint, .. }, cy) = (Pupils(), joined("cy"))
    asking = Server.questions.send(hint.id, bo_id, "How small?")
    _ = worlds.secretly(owner: bo, outsiders: [leader, cy], () => bo.post_call(asking))
    open_one(cy, puzzle_id)
  })
}

test "not even a solver learns anything of the answer key" with scenarios {
  set_time_limit(5m)
  two_worlds.run(play, worlds => {
    circle = Circle()
    (leader, id, ann, bo) = (circle.leader, circle.puzzle_id, circle.solver("ann"), joined("bo"))
    saved = leader.send(Server.posting.wording(id))
    editing = Server.posting.update(id, Edit.of(saved, Wording { ..saved, answer_key: "F(11)" }))
    _ = worlds.secretly(owner: leader, outsiders: [ann, bo], () => leader.post_call(editing))
    for outsider in [ann, bo] { search(outsider, "F(11)") }
    open_one(bo, id)
  })
}

// Bo has solved another puzzle, and Ed has a hand of his own up on this one.
test "nobody who is stuck on a puzzle can tell that Di has a hand up on it" with scenarios {
  set_time_limit(5m)
  two_worlds.run(play, worlds => {
    (Circle { leader, puzzle_id, .. }, bo, ed) = (Circle(), joined("bo"), joined("ed"))
    (di, di_id) = invited("di")
    solve(bo, leader, posted(leader, "Beads"))
    raising = Server.hands.raise(puzzle_id, "Is it rabbits?")
    _ = worlds.secretly(owner: di, outsiders: [bo, ed, anonymous()], () => di.post_call(raising))
    raise_hand(ed, puzzle_id)
    for outsider in [copy bo, copy ed] {
      guess_hand(outsider, puzzle_id, di_id)
      search(outsider, "rabbits")
    }

    // A new id mustn't count the hands before it.
    _ = written(leader, puzzle_id, "D")
    hand_in(bo, puzzle_id)
    open_one(bo, puzzle_id)
  })
}

test "a solver can't tell whose a hand is, even among others" with scenarios {
  set_time_limit(5m)
  two_worlds.run(play, worlds => {
    circle = Circle()
    (id, ann, bo) = (circle.puzzle_id, circle.solver("ann"), joined("bo"))
    [(di, di_id), (cy, _), (ed, ed_id)] = ["di", "cy", "ed"].map(name => invited(name)) else never
    raise_hand(cy, id)
    raising = Server.hands.raise(id, "Is it rabbits?")
    _ = worlds.secretly_either(
      owner: di,
      outsiders: [ann, bo],
      () => di.post_call(raising),
      () => ed.post_call(raising),
    )

    // Ann is shown a hand's note and time, so she can get all of a guess right but the member.
    for ShownHand { note, raised_at, .. } in ann.send(Server.hands.on_puzzle(id)) {
      for member_id in [di_id, ed_id] {
        _ = ann.post_call(Server.hands.lower(Seen.of(Sighting {
          puzzle_id: id,
          member_id,
          raised_at,
          note,
        })))
      }
    }

    hand_in(bo, id)
    open_one(bo, id)
  })
}

fn guess_hand(outsider: TestClient, puzzle_id: Str, member_id: Str) {
  guess = Sighting { puzzle_id, member_id, raised_at: Moment.epoch(), note: "Is it rabbits?" }
  _ = outsider.post_call(Server.hands.lower(Seen.of(guess)))
  _ = outsider.post_call(Server.hands.reword(puzzle_id, Edit.of(guess.note, "")))
}

// The two worlds' replies are compared, so this fails a test if a search can find its secret.
fn search(outsider: TestClient, words: Str) {
  _ = outsider.send(Server.puzzles.list(words, :everything, 1))
}

// List what a lower role may use after `except`, so that a route that's added later is refused too.
const only_for_admins = """
  /_calls/people/* except /_calls/people/list /_calls/people/invite /_calls/people/withdraw
  /_calls/people/set_disabled
  """

// This is called for each of two users, on one server. If the test can't make an export work, it
// prints a line to add here, and a release waits for that.
fn set_up_users(name: Str) -> Customer {
  (user, signed_out, admin) = (joined(name), joined("old-{name}"), signed_in("admin"))
  expect signed_out.post("/_calls/sign_out", "").status() == 204
  ((clerk, _), (leaver, leaver_id)) =
    (invited("clerk-{name}", :leader), invited("left-{name}", :leader))
  take_part(user, admin, name)
  Customer {
    people: [user],
    staff: [copy admin, copy clerk],  // They may see every user's data.
    staff_only: [
      "/_calls/marking/*", "/_calls/people/*", "/_calls/posting/*", "/_calls/progress/*",
    ],
    refused: [(signed_out, "/_calls/account/me"), (clerk, only_for_admins)],
    leavers: [(leaver, admin.new_call(Server.people.set_disabled(leaver_id, true)))],
  }
}

// Uses each export once, with the member's name in whatever is meant to be private.
fn take_part(member: TestClient, leader: TestClient, name: Str) {
  puzzle_id = posted(leader)
  [a, b, c] = ["A", "B", "C"].map(text => written(leader, puzzle_id, text)) else never
  open_one(member, puzzle_id)
  member_id = member.send(Server.account.me()).id
  member.send(Server.questions.send(a.id, member_id, "A question from {name}"))
  member.send(Server.questions.mark_read(a.id, member_id, 1))
  leader.send(Server.questions.send(a.id, member_id, "An answer for {name}"))
  raise_hand(member, puzzle_id)
  _ = member.send(Server.hands.reword(puzzle_id, Edit.of("", "A note by {name}")))
  lower_hand(member, puzzle_id)
  hand_in(member, puzzle_id, name)
  _ = member.send(Server.solutions.revise(puzzle_id, 1, Edit.of(work(name), work("{name}?"))))
  mark_newest(leader, :correct, "Well done, {name}")
  hint = written(member, puzzle_id, "A hint by {name}")
  _ = member.send(Server.hints.reword(hint.id, Edit.of(hint.text, "A nudge by {name}")))
  member.send(Server.hints.withdraw(Seen.of(written(member, puzzle_id, "A slip by {name}"))))
  judged(member, puzzle_id, b, a)
  judged(member, puzzle_id, c, a)
  member.send(Server.comparing.take_back(puzzle_id, Choice { gave_more: c.id, gave_less: a.id }))
  stuck = joined("stuck-{name}")
  for _ in [a, b] { open_one(stuck, puzzle_id) }
  raise_hand(stuck, puzzle_id, "A note for {name} to read")
}
