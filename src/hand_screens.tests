// What each person's page shows of raised hands.
import calls { Edit, Seen }
import test_tabs { BrowserTab, css }
import server/scenarios { wait }
import ./account { joined, signed_in }
import ./comparing { Choice, judged }
import ./hands { raise_hand, sighting, states }
import ./hints { written }
import ./main { play }
import ./marking { solve }
import ./opening { open_one }
import ./posting { posted }
import ./setups { Circle }

with scenarios

const note_field = "Where are you stuck? (optional)"

// The count beside a link in the navigation, or "" if it has none.
pub fn nav_count(tab: BrowserTab, address: Str) -> Text {
  tab.texts(css("nav a[href='{address}'] .count")).join("")
}

test "a member raises a hand, rewords its note and lowers it" with test_tabs {
  play(() => {
    (id, di) = (posted(signed_in("admin")), joined("di"))
    tab = di.open_tab("/puzzles/{id}")
    expect tab.has_text(css(".new-hand"), "solvers and the leaders will read it")
    tab.type(note_field, "x".repeat(501))
    tab.click("Raise a hand")
    expect tab.is_visible("Keep the note to 500 characters.") and tab.value(note_field).size == 501

    tab.type(note_field, "Stuck")
    tab.click("Raise a hand")
    expect tab.texts(css(".own-hand .prose")) == ["Stuck"] and tab.is_visible("Needs a hint")
    expect not tab.is_visible("Raise a hand")

    for (typed, shown) in [("Lost", "Lost"), ("", "No note.")] {
      wait(1s)
      tab.click("Reword your note")
      expect tab.has_text(css(".own-hand form"), "Only leaders see your name")
      tab.type("Your note", typed)
      tab.click("Save")
      expect tab.is_visible(shown) and sighting(di, id).note == typed
    }

    wait(1s)
    tab.click("Lower your hand")
    tab.click(css("dialog button", text: "Lower"))
    expect states(di) == [] and tab.value(note_field) == ""
  })
}

test "the list of puzzles begins with your hands, and the navigation counts the Ready ones"
    with test_tabs {
  play(() => {
    (Circle { leader, puzzle_id, a, b, .. }, di, ed) = (Circle(), joined("di"), joined("ed"))
    ids = [posted(leader, "Beads"), posted(leader, "Coins"), posted(leader, "Dice")]
    (dis, eds) = (di.open_tab("/"), ed.open_tab("/"))
    for id in [ids[1], puzzle_id, ids[0]] { raise_hand(di, id) }
    wait(1s)
    expect dis.texts(css(".own-hands li a")) == ["Coins", "Stairs", "Beads"]
    expect dis.texts(css(".state")) == ["Needs a hint", "Needs comparing", "Needs a hint"]
    expect nav_count(dis, "/") == ""

    judged(leader, puzzle_id, b, a)
    wait(1s)
    expect dis.texts(css(".state")) == ["Needs a hint", "Ready", "Needs a hint"]
    expect nav_count(dis, "/") == "1"
    expect nav_count(eds, "/") == "" and not eds.screen().contains("raised hands")

    dis.click("Dice")
    dis.type(note_field, "One more")
    dis.click("Raise a hand")
    expect dis.screen().contains("at most 3 hands up") and dis.value(note_field) == "One more"
  })
}

test "a hand from a screen that's behind is refused with its reason, and keeps its note"
    with test_tabs {
  play(() => {
    (Circle { leader, puzzle_id, a, b, .. }, di) = (Circle(), joined("di"))
    (tab, typed, is_up) = (di.open_tab("/puzzles/{puzzle_id}"), each("", "Late"), each(true, false))
    tab.type(note_field, typed)
    tab.set_network(:offline)
    if is_up { raise_hand(di, puzzle_id, "First") } else { judged(leader, puzzle_id, b, a) }
    tab.click("Raise a hand")
    tab.set_network(:ok)
    wait(20s)
    expect tab.screen().contains(if is_up { "already have a hand up" } else { "Open that before" })
    expect tab.texts(css(".own-hand .prose")).join("") == if is_up { "First" } else { "" }
    if typed != "" {
      expect tab.value(note_field) == typed
      tab.click("Discard")
    }

    expect not tab.is_visible("Raise a hand")
  })
}

test "a new wording isn't lost when its hand is lowered meanwhile" with test_tabs {
  play(() => {
    (leader, di) = (signed_in("admin"), joined("di"))
    id = posted(leader)
    raise_hand(di, id)
    tab = di.open_tab("/puzzles/{id}")
    tab.click("Reword your note")
    tab.type("Your note", "Half a thought")
    is_sent = each(true, false)
    if is_sent { tab.set_network(:offline) }
    leader.send(Server.hands.lower(Seen.of(sighting(di, id))))
    if is_sent { tab.click("Save") }
    tab.set_network(:ok)
    wait(20s)
    expect tab.screen().contains("Half a thought") and states(di) == []
    expect tab.screen().contains("isn't up any more") == is_sent
  })
}

// ## Beside the ladder

test "solvers see the hands oldest first, and only leaders see whose they are" with test_tabs {
  play(() => {
    circle = Circle()
    Circle { leader, puzzle_id, a, .. } = circle
    (ann, di, ed) = (circle.solver("ann"), joined("di"), joined("ed"))
    for _ in 0..3 { open_one(ed, puzzle_id) }
    raise_hand(ed, puzzle_id, "First")
    wait(2h)
    raise_hand(di, puzzle_id)
    _ = ed.send(Server.hands.reword(puzzle_id, Edit.of("First", "Reworded")))
    leader.send(Server.hints.withdraw(Seen.of(a)))
    wait(5m)
    (anns, leaders) =
      (ann.open_tab("/puzzles/{puzzle_id}"), leader.open_tab("/puzzles/{puzzle_id}"))
    for tab in [copy anns, copy leaders] {
      expect tab.texts(css(".hands li > :first-child")) == ["Reworded", "No note."]
      expect tab.texts(css(".hands .state")) == ["Needs a hint", "Needs comparing"]
      expect tab.texts(css(".hands time")) == ["2 hours ago", "5 minutes ago"]
      expect tab.texts(css(".opened-count")) == ["3 hints opened", "No hints opened"]
      expect tab.count(css(".needs-second")) == 0
    }

    expect leaders.texts(css(".raiser")) == ["ed", "di"]
    expect anns.count(css(".raiser, .hands button")) == 0
    expect ann.send(Server.hands.on_puzzle(puzzle_id)).all(hand => hand.raiser is none)
  })
}

test "a stuck member sees only their own hand until they solve it, and a leader can lower it"
    with test_tabs {
  play(() => {
    (leader, di, ed) = (signed_in("admin"), joined("di"), joined("ed"))
    id = posted(leader)
    raise_hand(di, id, "Di's note")
    raise_hand(ed, id, "Ed's note")
    [dis, eds, leaders] = [di, ed, leader].map(who => who.open_tab("/puzzles/{id}")) else never
    expect dis.is_visible("Di's note") and not dis.screen().contains("Ed's note")
    expect eds.is_visible("Ed's note") and not eds.screen().contains("Di's note")

    solve(ed, leader, id)
    wait(2s)
    eds.click("Hint ladder")
    expect eds.texts(css(".hands .prose")) == ["Di's note"] and eds.count(css(".raiser")) == 0

    leaders.click("Lower di's hand")
    leaders.click(css("dialog button", text: "Lower"))
    wait(1s)
    expect [dis, eds, leaders].all(tab => not tab.screen().contains("Di's note"))
  })
}

test "a hand's state goes back with the ladder, and it keeps its first time" with test_tabs {
  play(() => {
    (leader, ann, di) = (signed_in("admin"), joined("ann"), joined("di"))
    id = posted(leader)
    solve(ann, leader, id)
    raise_hand(di, id)
    first = sighting(di, id)
    (a, b) = (written(ann, id, "A"), written(leader, id, "B"))
    judged(ann, id, b, a)
    (anns, dis) = (ann.open_tab("/puzzles/{id}"), di.open_tab("/puzzles/{id}"))
    expect both_show(anns, dis, "Ready")
    ann.send(Server.comparing.take_back(id, Choice { gave_more: b.id, gave_less: a.id }))
    expect both_show(anns, dis, "Needs comparing")
    for hint in [a, b] { leader.send(Server.hints.withdraw(Seen.of(hint))) }
    expect both_show(anns, dis, "Needs a hint")
    _ = written(ann, id, "C")
    expect both_show(anns, dis, "Needs comparing") and sighting(di, id) == first

    expect dis.has_text(css(".opener"), "may give away a lot")
    dis.click("Open the gentlest hint")
    expect both_show(anns, dis, "") and dis.texts(css(".opened .prose")) == ["C"]
  })
}

fn both_show(solvers: BrowserTab, members: BrowserTab, state: Str) -> Bool {
  wait(1s)
  solvers.texts(css(".state")).join("") == state and members.texts(css(".state")).join("") == state
}
