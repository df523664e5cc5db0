// What each person's page shows of raised hands.
import calls { Seen }
import test_tabs { BrowserTab, css }
import server/scenarios { wait }
import ./account { joined, signed_in }
import ./comparing { Circle, judged }
import ./hands { raise_hand, sighting, states }
import ./main { play }
import ./posting { posted }

with scenarios

const note_field = "Where are you stuck? (optional)"

// The count beside a link in the navigation, or "" if it has none.
pub fn nav_count(tab: BrowserTab, address: Str) -> Text {
  tab.texts(css("nav a[href='{address}'] .count")).join("")
}

test "a member raises a hand, rewords its note and lowers it" with test_tabs {
  play(() => {
    (id, di) = (posted(signed_in("admin")), joined("di"))
    tab = di.open_tab("/puzzles/{id}")
    expect tab.has_text(css(".new-hand"), "solvers and the leaders will read it")
    tab.type(note_field, "x".repeat(501))
    tab.click("Raise a hand")
    expect tab.is_visible("Keep the note to 500 characters.") and tab.value(note_field).size == 501

    tab.type(note_field, "Stuck")
    tab.click("Raise a hand")
    expect tab.texts(css(".own-hand .prose")) == ["Stuck"] and tab.is_visible("Needs a hint")
    expect not tab.is_visible("Raise a hand")

    for (typed, shown) in [("Lost", "Lost"), ("", "No note.")] {
      wait(1s)
      tab.click("Reword your note")
      expect tab.has_text(css(".own-hand form"), "Only leaders see your name")
      tab.type("Your note", typed)
      tab.click("Save")
      expect tab.is_visible(shown) and sighting(di, id).note == typed
    }

    wait(1s)
    tab.click("Lower your hand")
    tab.click(css("dialog button", text: "Lower"))
    expect states(di) == [] and tab.value(note_field) == ""
  })
}

test "the list of puzzles begins with your hands, and the navigation counts the Ready ones"
    with test_tabs {
  play(() => {
    (Circle { leader, puzzle_id, a, b, .. }, di, ed) = (Circle(), joined("di"), joined("ed"))
    ids = [posted(leader, "Beads"), posted(leader, "Coins"), posted(leader, "Dice")]
    (dis, eds) = (di.open_tab("/"), ed.open_tab("/"))
    for id in [ids[1], puzzle_id, ids[0]] { raise_hand(di, id) }
    wait(1s)
    expect dis.texts(css(".own-hands li a")) == ["Coins", "Stairs", "Beads"]
    expect dis.texts(css(".state")) == ["Needs a hint", "Needs comparing", "Needs a hint"]
    expect nav_count(dis, "/") == ""

    judged(leader, puzzle_id, b, a)
    wait(1s)
    expect dis.texts(css(".state")) == ["Needs a hint", "Ready", "Needs a hint"]
    expect nav_count(dis, "/") == "1"
    expect nav_count(eds, "/") == "" and not eds.screen().contains("raised hands")

    dis.click("Dice")
    dis.type(note_field, "One more")
    dis.click("Raise a hand")
    expect dis.screen().contains("at most 3 hands up") and dis.value(note_field) == "One more"
  })
}

test "a hand from a screen that's behind is refused with its reason, and keeps its note"
    with test_tabs {
  play(() => {
    (Circle { leader, puzzle_id, a, b, .. }, di) = (Circle(), joined("di"))
    (tab, typed, is_up) = (di.open_tab("/puzzles/{puzzle_id}"), each("", "Late"), each(true, false))
    tab.type(note_field, typed)
    tab.set_network(:offline)
    if is_up { raise_hand(di, puzzle_id, "First") } else { judged(leader, puzzle_id, b, a) }
    tab.click("Raise a hand")
    tab.set_network(:ok)
    wait(20s)
    expect tab.screen().contains(if is_up { "already have a hand up" } else { "Open that before" })
    expect tab.texts(css(".own-hand .prose")).join("") == if is_up { "First" } else { "" }
    if typed != "" {
      expect tab.value(note_field) == typed
      tab.click("Discard")
    }

    expect not tab.is_visible("Raise a hand")
  })
}

test "a new wording isn't lost when its hand is lowered meanwhile" with test_tabs {
  play(() => {
    (leader, di) = (signed_in("admin"), joined("di"))
    id = posted(leader)
    raise_hand(di, id)
    tab = di.open_tab("/puzzles/{id}")
    tab.click("Reword your note")
    tab.type("Your note", "Half a thought")
    is_sent = each(true, false)
    if is_sent { tab.set_network(:offline) }
    leader.send(Server.hands.lower(Seen.of(sighting(di, id))))
    if is_sent { tab.click("Save") }
    tab.set_network(:ok)
    wait(20s)
    expect tab.screen().contains("Half a thought") and states(di) == []
    expect tab.screen().contains("isn't up any more") == is_sent
  })
}
