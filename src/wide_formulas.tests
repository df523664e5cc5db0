// A number that's wider than its line is scrolled in its place, on every screen that shows one.
import test_tabs { BrowserTab, css }
import server/scenarios { wait }
import ./account { signed_in }
import ./comparing { judged }
import ./hints { written }
import ./main { play }
import ./opening { open_one }
import ./people { invited }
import ./posting { Wording }
import ./rows { Work }
import ./hands
import ./solutions
import ./questions

with scenarios

const wide = "Shuffles: $52!=80658175170943878571660636856403766975289505440883277824000000000000$"

// The wheel has to bring the last digit into the box, and leave the box where it is.
fn check_scrolls(tab: BrowserTab, place: Str) {
  scroller = css("{place} .long-run > span")
  tab.hover(scroller)
  (before, equals) = (tab.bounding_box(scroller), css("{place} .operator"))
  expect tab.overflows_horizontally(scroller) and tab.bounding_box(equals).x >= before.x
  tab.scroll_by(scroller, 2_000.0, 0.0)
  wait(1s)
  expect tab.bounding_box(scroller).x == before.x and tab.bounding_box(equals).x < before.x - 100.0
}

test "a huge number widens no screen, and no text around it" with test_tabs {
  set_time_limit(3m)
  play(() => {
    (leader, (bo, bo_id)) = (signed_in("admin"), invited("bo"))
    id = leader.send(Server.posting.post(Wording {
      title: "Cards",
      statement: wide,
      answer_key: wide,
    }))

    [first, second, _] = [wide, wide, wide].map(text => written(leader, id, text)) else never
    judged(leader, id, second, first)
    for _ in 0..2 { open_one(bo, id) }
    bo.send(Server.hands.raise(id, wide))
    bo.send(Server.solutions.send(id, Work { answer: wide, reasoning: wide }))
    bo.send(Server.questions.send(first.id, bo_id, wide))
    for (reader, address) in [
      (copy leader, "/?search=shuffles"),
      (copy leader, "/puzzles/{id}"),
      (copy leader, "/puzzles/{id}/compare"),
      (copy leader, "/puzzles/{id}/edit"),
      (copy leader, "/marking/{id}/{bo_id}"),
      (copy bo, "/puzzles/{id}"),
      (copy bo, "/questions/{first.id}/{bo_id}"),
    ] {
      tab = reader.open_tab(address)
      for width in [360, 660, 900] {
        tab.resize(width, 800)
        expect tab.bounding_boxes(css(".long-run")).all(box => box.x + box.width < F64(width))
        expect not tab.overflows_horizontally(css("html, .prose, .card"))
      }

      tab.close()
    }
  })
}

test "on a card it can be scrolled, and a click on it opens the puzzle" with test_tabs {
  place = each(".preview", "blockquote")
  play(() => {
    leader = signed_in("admin")
    id = leader.send(Server.posting.post(Wording { title: "Cards", statement: wide }))
    _ = written(leader, id, wide)
    tab = leader.open_tab("/?search=shuffles")
    tab.resize(390, 800)
    check_scrolls(tab, place)
    tab.click(css("{place} .long-run"))
    expect tab.address() == "/puzzles/{id}"
  })
}
