// A stuck member can always reach the hint button, and read its warning. These run in Chromium.
import test_tabs { BoundingBox, BrowserTab, css }
import server/scenarios { TestClient }
import ../share/limits { most_hints }
import ./account { joined, signed_in }
import ./hints { Quote, written }
import ./main { play }
import ./marking { solve }
import ./posting { posted }
import ./rows { HintText }

with scenarios

// Returns a ladder of hints that nobody has compared, from the oldest.
fn long_ladder(leader: TestClient, puzzle_id: Str, size: Int) -> List<Quote> {
  var ladder = List<Quote>()
  while ladder.size < size {
    solver = joined("solver{ladder.size}")
    solve(solver, leader, puzzle_id)
    for _ in 0..min(most_hints, size - ladder.size) {
      ladder.push(written(solver, puzzle_id, HintText("Hint number {ladder.size + 1}")))
    }
  }

  ladder
}

// Browsers round to a fraction of a pixel.
const slack = 0.5

fn is_inside(inner: BoundingBox, outer: BoundingBox) -> Bool {
  inner.x >= outer.x - slack
    and inner.y >= outer.y - slack
    and inner.x + inner.width <= outer.x + outer.width + slack
    and inner.y + inner.height <= outer.y + outer.height + slack
}

fn check_in_reach(tab: BrowserTab, width: Int) {
  opener = tab.bounding_box(css(".opener"))
  expect opener.x >= 0.0 and opener.x + opener.width <= F64(width)
  expect tab.bounding_boxes(css(".opener *")).all(box => is_inside(box, opener))

  // This fails if anything lies over that point.
  for target in [css(".steps"), css(".opener button"), css(".opener .alert")] {
    box = tab.bounding_box(target)
    for x in [2.0, box.width - 2.0] { tab.point_at(target, x, box.height / 2.0) }
  }
}

test "a long ladder leaves the button and its warning in their box" with test_tabs {
  set_time_limit(3m)
  size = each(12, 20, 60, 200)
  play(() => {
    leader = signed_in("admin")
    puzzle_id = posted(leader)
    _ = long_ladder(leader, puzzle_id, size)
    tab = joined("di").open_tab("/puzzles/{puzzle_id}")
    for width in [1_920, 1_280, 390, 360] {
      tab.resize(width, 800)
      check_in_reach(tab, width)
      expect not tab.overflows_horizontally(css("html"))
    }

    tab.click("Open the gentlest hint")
    expect tab.texts(css(".opened .prose")) == ["Hint number 1"]
    (picture, opened) = (tab.bounding_box(css(".steps div")), tab.bounding_box(css(".step-opened")))
    expect opened.x <= picture.x + slack and opened.width >= 2.0
  })
}
