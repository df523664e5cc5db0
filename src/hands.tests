import tasks
import server/backend { fake_user }
import server/saved_state
import server/scenarios { TestClient, kill, set_disk_fault, start, wait }
import ./account { joined, signed_in }
import ./comparing { judged }
import ./hints { written }
import ./main { play }
import ./marking { mark_newest }
import ./opening { open_one }
import ./people { invited }
import ./posting { posted }
import ./setups { Circle, sample_puzzle }
import ./solutions { hand_in }

with scenarios

pub fn raise_hand(member: TestClient, puzzle_id: Str, note: Str = "") {
  member.send(Server.hands.raise(puzzle_id, Note(note)))
}

pub fn sighting(member: TestClient, puzzle_id: Str) -> Sighting {
  own = member.send(Server.hands.mine()).map(it => it.sighting)
  copy own.first_where(it => it.puzzle_id == puzzle_id) else panic("they have no hand up there")
}

pub fn lower_hand(member: TestClient, puzzle_id: Str) {
  member.send(Server.hands.lower(Seen.of(sighting(member, puzzle_id))))
}

pub fn states(member: TestClient) -> List<HandState> {
  member.send(Server.hands.mine()).map(it => it.state)
}

test "a hand can be raised just when no compared hint is left to open" {
  play(() => {
    (Circle { leader, puzzle_id, a, b, .. }, di) = (Circle(), joined("di"))
    judged(leader, puzzle_id, b, a)
    for _ in [a, b] {
      expect raise_hand(di, puzzle_id) fails e and e.message.contains("has been compared")
      open_one(di, puzzle_id)
    }

    has_opened_all = each(false, true)
    if has_opened_all { open_one(di, puzzle_id) }
    raise_hand(di, puzzle_id)
    expect states(di) == [if has_opened_all { :needs_hint } else { :needs_comparing }]
  })
}

test "a member has three hands up at most, Ready or not, through a restart and a race" {
  play(() => {
    (leader, di) = (signed_in("admin"), joined("di"))
    ids = List.filled_by(5, _ => posted(leader))
    for id in ids[..3] { raise_hand(di, id) }
    judged(leader, ids[1], written(leader, ids[1], "A"), written(leader, ids[1], "B"))
    for _ in 0..2 {
      expect states(di) == [:needs_hint, :ready, :needs_hint]
      expect raise_hand(di, ids[3]) fails e and e.message.contains("at most 3 hands")
      kill()
      start([])
    }

    lower_hand(di, ids[0])
    simulate(only: [], () => {
      replies = tasks.map_index(2, i => di.post_call(Server.hands.raise(ids[3 + i], "")))
      expect replies.map(reply => reply.status()).sorted() == [200, 400]
      expect states(di) == [:ready, :needs_hint, :needs_hint]
    })
  })
}

test "a note has up to 500 characters, and a second hand doesn't replace it" {
  play(() => {
    (id, ed) = (posted(signed_in("admin")), joined("ed"))
    longest = each("x", "ő", "😀").repeat(500)
    too_long = ed.post("/_calls/hands/raise", "\{\"puzzle_id\":\"{id}\",\"note\":\"{longest}!\"}")
    expect too_long.status() == 400 and too_long.contains("500 characters") and states(ed) == []
    raise_hand(ed, id, longest)
    expect raise_hand(ed, id, "Again") fails e and e.message.contains("already have a hand up")
    expect sighting(ed, id).note == longest
  })
}

test "rewording keeps a hand's time, and a hand that has changed isn't lowered unseen" {
  play(() => {
    (id, di) = (posted(signed_in("admin")), joined("di"))
    raise_hand(di, id, "Stuck")
    first = sighting(di, id)
    wait(1h)
    if each(true, false) {
      expect di.send(Server.hands.reword(id, Edit.of("Stuck", "Lost"))) == "Lost"
      expect sighting(di, id) == Sighting { ..first, note: "Lost" }
    } else {
      lower_hand(di, id)
      raise_hand(di, id, "Stuck")
      expect sighting(di, id).raised_at >= first.raised_at + 1h
    }

    expect di.post_call(Server.hands.lower(Seen.of(first))).status() / 100 == 4
    expect states(di) == [:needs_hint]
  })
}

test "only its member rewords a hand, and only they or a leader lowers it" {
  play(() => {
    circle = Circle()
    (leader, id) = (circle.leader, circle.puzzle_id)
    (ann, di, ed) = (circle.solver("ann"), joined("di"), joined("ed"))
    raise_hand(di, id, "Di's")
    dis = sighting(di, id)
    expect raise_hand(ann, id) fails e and e.message.contains("already solved")
    expect raise_hand(leader, id) fails e and e.message.contains("Leaders count")
    for other in [copy ann, copy ed, copy leader] {
      expect other.send(Server.hands.reword(id, Edit.of("Di's", "Mine"))) fails e
        and e.kind is :not_found
    }

    for other in [ann, ed] {
      expect other.send(Server.hands.lower(Seen.of(dis))) fails e and e.kind is :forbidden
    }

    expect sighting(di, id) == dis
    leader.send(Server.hands.lower(Seen.of(dis)))
    expect states(di) == []
  })
}

test "hands that are raised at one instant are shown in that order, whoever's they are" {
  var db = State {}
  db.puzzles.insert("stairs", sample_puzzle(1))
  ids = each(["di", "ed"], ["ed", "di"])
  for i, id in ids {
    var tx = saved_state.fake_tx(id, Moment.epoch())
    raise(edit db, edit tx, "stairs", Note("{i}"))
  }

  db.solvers.insert(("stairs", "ann"), 1)
  expect on_puzzle(fake_user("ann"), db, "stairs").map(it => Text(it.note)) == ["0", "1"]
}

// ## How a hand goes down

fn raised_on(member: TestClient) -> List<Text> {
  member.send(Server.hands.mine()).map(it => it.sighting.puzzle_id)
}

test "opening a hint or solving the puzzle lowers just that member's hand on that puzzle" {
  play(() => {
    (Circle { leader, puzzle_id, .. }, di, ed) = (Circle(), joined("di"), joined("ed"))
    other_id = posted(leader, "Beads")
    hand_in(di, puzzle_id)
    for id in [puzzle_id, other_id] { raise_hand(di, id) }
    raise_hand(ed, puzzle_id)
    mark_newest(leader, :not_yet)
    expect di.send(Server.opening.open_next(puzzle_id, 0, false)) fails _
    hand_in(di, puzzle_id)
    expect raised_on(di) == [puzzle_id, other_id]

    if each(true, false) { open_one(di, puzzle_id) } else { mark_newest(leader, :correct) }
    expect raised_on(di) == [other_id] and raised_on(ed) == [puzzle_id]
  })
}

test "a member's hands don't come back after they've been a leader, or disabled" {
  play(() => {
    (leader, di, (ed, ed_id)) = (signed_in("admin"), joined("di"), invited("ed"))
    ids = List.filled_by(2, _ => posted(leader))
    raise_hand(di, ids[0])
    for id in ids { raise_hand(ed, id) }
    leader.send(Server.people.set_role(ed_id, :member))
    leader.send(Server.people.set_disabled(ed_id, false))
    expect raised_on(ed) == ids

    leader.send(Server.people.set_role(ed_id, each(:leader, :admin)))
    leader.send(Server.people.set_role(ed_id, :member))
    expect raised_on(ed) == []

    for id in ids { raise_hand(ed, id) }
    for is_disabled in [true, false] { leader.send(Server.people.set_disabled(ed_id, is_disabled)) }
    expect raised_on(signed_in("ed")) == [] and raised_on(di) == ids[..1]
  })
}

test "a hand that's raised while its member is being promoted or disabled is refused" {
  play(() => {
    (leader, (ed, ed_id)) = (signed_in("admin"), invited("ed"))
    id = posted(leader)
    change = if each(true, false) {
      leader.new_call(Server.people.set_role(ed_id, :leader))
    } else {
      leader.new_call(Server.people.set_disabled(ed_id, true))
    }

    set_disk_fault(:slow(200ms))
    statuses = tasks.map_index(2, i => {
      wait(10ms * i)
      (if i == 0 { change.send() } else { ed.post_call(Server.hands.raise(id, "")) }).status()
    })

    set_disk_fault(:ok)
    expect statuses.map(status => status / 100) == [2, 4]
  })
}

test "a hand goes with its puzzle, and leaves room for another" {
  play(() => {
    (leader, ed) = (signed_in("admin"), joined("ed"))
    ids = List.filled_by(4, _ => posted(leader))
    for id in ids[..3] { raise_hand(ed, id) }
    leader.send(Server.posting.delete(ids[0], Seen.of(leader.send(Server.posting.wording(ids[0])))))
    raise_hand(ed, ids[3])
    expect raised_on(ed) == ids[1..]
  })
}
