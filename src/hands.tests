import tasks
import server/scenarios { TestClient, kill, start, wait }
import ./account { joined, signed_in }
import ./comparing { Circle, judged }
import ./hints { written }
import ./main { play }
import ./opening { open_one }
import ./posting { posted }

with scenarios

pub fn raise_hand(member: TestClient, puzzle_id: Str, note: Str = "") {
  member.send(Server.hands.raise(puzzle_id, Note(note)))
}

pub fn sighting(member: TestClient, puzzle_id: Str) -> Sighting {
  own = member.send(Server.hands.mine()).map(it => it.sighting)
  copy own.first_where(it => it.puzzle_id == puzzle_id) else panic("they have no hand up there")
}

pub fn lower_hand(member: TestClient, puzzle_id: Str) {
  member.send(Server.hands.lower(Seen.of(sighting(member, puzzle_id))))
}

pub fn states(member: TestClient) -> List<HandState> {
  member.send(Server.hands.mine()).map(it => it.state)
}

test "a hand can be raised just when no compared hint is left to open" {
  play(() => {
    (Circle { leader, puzzle_id, a, b, .. }, di) = (Circle(), joined("di"))
    judged(leader, puzzle_id, b, a)
    for _ in [a, b] {
      expect raise_hand(di, puzzle_id) fails e and e.message.contains("has been compared")
      open_one(di, puzzle_id)
    }

    has_opened_all = each(false, true)
    if has_opened_all { open_one(di, puzzle_id) }
    raise_hand(di, puzzle_id)
    expect states(di) == [if has_opened_all { :needs_hint } else { :needs_comparing }]
  })
}

test "a member has three hands up at most, Ready or not, through a restart and a race" {
  play(() => {
    (leader, di) = (signed_in("admin"), joined("di"))
    ids = List.filled_by(5, _ => posted(leader))
    for id in ids[..3] { raise_hand(di, id) }
    judged(leader, ids[1], written(leader, ids[1], "A"), written(leader, ids[1], "B"))
    for _ in 0..2 {
      expect states(di) == [:needs_hint, :ready, :needs_hint]
      expect raise_hand(di, ids[3]) fails e and e.message.contains("at most 3 hands")
      kill()
      start([])
    }

    lower_hand(di, ids[0])
    simulate(only: [], () => {
      replies = tasks.map_index(2, i => di.post_call(Server.hands.raise(ids[3 + i], "")))
      expect replies.map(reply => reply.status()).sorted() == [200, 400]
      expect states(di) == [:ready, :needs_hint, :needs_hint]
    })
  })
}

test "a note has up to 500 characters, and a second hand doesn't replace it" {
  play(() => {
    (id, ed) = (posted(signed_in("admin")), joined("ed"))
    longest = each("x", "ő", "😀").repeat(500)
    too_long = ed.post("/_calls/hands/raise", "\{\"puzzle_id\":\"{id}\",\"note\":\"{longest}!\"}")
    expect too_long.status() == 400 and too_long.contains("500 characters") and states(ed) == []
    raise_hand(ed, id, longest)
    expect raise_hand(ed, id, "Again") fails e and e.message.contains("already have a hand up")
    expect sighting(ed, id).note == longest
  })
}

test "rewording keeps a hand's time, and a hand that has changed isn't lowered unseen" {
  play(() => {
    (id, di) = (posted(signed_in("admin")), joined("di"))
    raise_hand(di, id, "Stuck")
    first = sighting(di, id)
    wait(1h)
    if each(true, false) {
      expect di.send(Server.hands.reword(id, Edit.of("Stuck", "Lost"))) == "Lost"
      expect sighting(di, id) == Sighting { ..first, note: "Lost" }
    } else {
      lower_hand(di, id)
      raise_hand(di, id, "Stuck")
      expect sighting(di, id).raised_at >= first.raised_at + 1h
    }

    expect di.post_call(Server.hands.lower(Seen.of(first))).status() / 100 == 4
    expect states(di) == [:needs_hint]
  })
}

test "only its member rewords a hand, and only they or a leader lowers it" {
  play(() => {
    circle = Circle()
    (leader, id) = (circle.leader, circle.puzzle_id)
    (ann, di, ed) = (circle.solver("ann"), joined("di"), joined("ed"))
    raise_hand(di, id, "Di's")
    dis = sighting(di, id)
    expect raise_hand(ann, id) fails e and e.message.contains("already solved")
    expect raise_hand(leader, id) fails e and e.message.contains("Leaders count")
    for other in [copy ann, copy ed, copy leader] {
      expect other.send(Server.hands.reword(id, Edit.of("Di's", "Mine"))) fails e
        and e.kind is :not_found
    }

    for other in [ann, ed] {
      expect other.send(Server.hands.lower(Seen.of(dis))) fails e and e.kind is :forbidden
    }

    expect sighting(di, id) == dis
    leader.send(Server.hands.lower(Seen.of(dis)))
    expect states(di) == []
  })
}
