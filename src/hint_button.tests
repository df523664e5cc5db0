// A stuck member can always reach the hint button, and read its warning. These run in Chromium.
import calls { Edit }
import test_tabs { BoundingBox, BrowserTab, css }
import server/scenarios { TestClient }
import ../share/limits { most_hints }
import ./account { joined, signed_in }
import ./comparing { judged }
import ./hints { Quote, written }
import ./main { play }
import ./marking { solve }
import ./opening { Step, open_one }
import ./posting { posted }
import ./rows { HintText, UserName }

with scenarios

// Returns a ladder of hints that nobody has compared, from the oldest.
fn long_ladder(leader: TestClient, puzzle_id: Str, size: Int) -> List<Quote> {
  var ladder = List<Quote>()
  while ladder.size < size {
    solver = joined("solver{ladder.size}")
    solve(solver, leader, puzzle_id)
    for _ in 0..min(most_hints, size - ladder.size) {
      ladder.push(written(solver, puzzle_id, HintText("Hint number {ladder.size + 1}")))
    }
  }

  ladder
}

// Browsers round to a fraction of a pixel.
const slack = 0.5

fn is_inside(inner: BoundingBox, outer: BoundingBox) -> Bool {
  inner.x >= outer.x - slack
    and inner.y >= outer.y - slack
    and inner.x + inner.width <= outer.x + outer.width + slack
    and inner.y + inner.height <= outer.y + outer.height + slack
}

fn check_in_reach(tab: BrowserTab, width: Int, has_warning: Bool = true) {
  opener = tab.bounding_box(css(".opener"))
  expect opener.x >= 0.0 and opener.x + opener.width <= F64(width)
  expect tab.bounding_boxes(css(".opener *")).all(box => is_inside(box, opener))

  // Pointing fails if anything lies over that point.
  for target in [css(".steps"), css(".opener button"), css(".opener .alert")] {
    if target == css(".opener .alert") and not has_warning { continue }
    box = tab.bounding_box(target)
    for x in [2.0, box.width - 2.0] { tab.point_at(target, x, box.height / 2.0) }
  }
}

test "a long ladder leaves the button and its warning in their box" with test_tabs {
  set_time_limit(3m)
  size = each(12, 20, 60, 200)
  play(() => {
    leader = signed_in("admin")
    puzzle_id = posted(leader)
    _ = long_ladder(leader, puzzle_id, size)
    tab = joined("di").open_tab("/puzzles/{puzzle_id}")
    for width in [1_920, 1_280, 390, 360] {
      tab.resize(width, 800)
      check_in_reach(tab, width)
      expect not tab.overflows_horizontally(css("html"))
    }

    tab.click("Open the gentlest hint")
    expect tab.texts(css(".opened .prose")) == ["Hint number 1"]
    (picture, opened) = (tab.bounding_box(css(".steps div")), tab.bounding_box(css(".step-opened")))
    expect opened.x <= picture.x + slack and opened.width >= 2.0
  })
}

// ## Any ladder in any window

// The steps go from left to right, each near its share of the way, and those that matter show.
fn check_picture(tab: BrowserTab, steps: [Step]) {
  picture = tab.bounding_box(css(".steps div"))
  for kind in [Step.opened, Step.next] {
    places = List.filled_by(steps.size, i => i).filter(i => steps[i] == kind)
    if places.is_empty() { continue }
    boxes = tab.bounding_boxes(css(".step-{kind.name}"))
    expect boxes.size == places.size and boxes.sum(box => box.width) >= 3.0
    for i, box in boxes {
      share = (box.x + box.width / 2.0 - picture.x) / picture.width
      expect (share - (F64(places[i]) + 0.5) / F64(steps.size)).abs() <= 0.15
    }
  }

  marked = tab.bounding_boxes(css(".step-opened, .step-next"))
  for i in 1..marked.size {
    expect marked[i].x >= marked[i - 1].x + marked[i - 1].width - slack
  }
}

test "the button, its warning and the picture fit any window, however the ladder stands"
    with test_tabs {
  set_time_limit(10m)
  size = each(2, 9, 33, 140, 600)
  play(() => {
    (leader, di) = (signed_in("admin"), joined("di"))
    puzzle_id = posted(leader)
    ladder = long_ladder(leader, puzzle_id, size)

    // Di opens the oldest, then a third of them, and then the newest third overtakes those.
    for (presses, overtaking) in [(1, 0), (size / 3, 0), (0, size / 3)] {
      for _ in 0..presses { open_one(di, puzzle_id) }
      for hint in ladder[size - overtaking..] { judged(leader, puzzle_id, ladder[0], hint) }
      climb = di.send(Server.opening.climb(puzzle_id))
      tab = di.open_tab("/puzzles/{puzzle_id}")
      for width in [360, 480, 640, 768, 900, 1_100, 2_560] {
        tab.resize(width, 800)
        check_in_reach(tab, width, has_warning: climb.is_next_uncompared)
        check_picture(tab, climb.steps)
      }

      tab.close()
    }
  })
}

test "nothing in an opened hint pushes the button out of the window" with test_tabs {
  play(() => {
    (leader, di) = (signed_in("admin"), joined("di"))
    puzzle_id = posted(leader)
    _ = leader.send(Server.account.rename(Edit.of("Admin", UserName("W".repeat(100)))))
    for text in ["{"w".repeat(300)} ${"7".repeat(300)}$", "More."] {
      _ = written(leader, puzzle_id, HintText(text))
    }

    open_one(di, puzzle_id)
    tab = di.open_tab("/puzzles/{puzzle_id}")
    for width in [360, 1_280] {
      tab.resize(width, 800)
      check_in_reach(tab, width)
    }
  })
}
