import calls { Edit, Seen }
import server/backend { fake_user }
import server/private_rows { Private }
import server/scenarios { TestClient }
import ./account { joined }
import ./comparing { judged }
import ./hints { Quote, written }
import ./main { play }
import ./marking { solve }
import ./opening { open_one }
import ./people { invited }
import ./puzzles { Show }
import ./rows { Hint, Opening, Puzzle, Statement, Title }
import ./setups { Shelf, sample_puzzle }

with scenarios

// Each puzzle's number, and what its card quotes.
fn found(member: TestClient, search: Str, show: Show = :everything) -> List<(Int, Match?)> {
  member.send(Server.puzzles.list(search, show, 1)).puzzles.map(it => (it.number, it.matching_hint))
}

fn quoting(hint: Quote, more: Int = 0) -> Match? { Match { text: hint.text, more } }

test "a puzzle is found by its title or by a hint, by a solver as by a leader" {
  play(() => {
    Shelf { leader, ann, d, .. } = Shelf()
    for solver in [leader, ann] {
      expect found(solver, "catalan") == [(3, none), (2, quoting(d))]
    }
  })
}

test "case, accents and outer spaces don't matter, and a match lies within one hint" {
  play(() => {
    Shelf { ann, c, d, .. } = Shelf()
    expect found(ann, "TUKROZD ") == [(2, quoting(c))]
    expect found(ann, "binom") == [(2, quoting(d))] and found(ann, `{1}{n+1}\`) == [(2, quoting(d))]
    for across in ["utat. These", "utat.These", "utat.\nThese", "diagonal. Tükrözd"] {
      expect found(ann, across) == []
    }
  })
}

test "the gentlest hint that matches is quoted, even if a gentler one doesn't match" {
  play(() => {
    Shelf { ann, dominoes, a, b, .. } = Shelf()
    expect found(ann, "small") == [(1, quoting(a, more: 1))]
    judged(ann, dominoes, a, b)
    expect found(ann, "small") == [(1, quoting(b, more: 1))]
    expect found(ann, "try") == [(1, quoting(a))]
  })
}

test "a withdrawn hint isn't searched, and a reworded one is searched in its new words" {
  play(() => {
    Shelf { leader, ann, c, d, .. } = Shelf()
    ann.send(Server.hints.withdraw(Seen.of(d)))
    expect found(ann, "catalan") == [(3, none)] and found(leader, "catalan") == [(3, none)]
    _ = ann.send(Server.hints.reword(c.id, Edit.of(c.text, "Reflect the path.")))
    expect found(ann, "tukrozd") == []
    expect found(ann, "path") == [(2, some(Match { text: "Reflect the path.", more: 0 }))]
  })
}

test "an empty search finds every puzzle and quotes no hint" {
  play(() => {
    ann = Shelf().ann
    for empty in ["", "   ", "\u{301}", " \u{301} "] {
      expect found(ann, empty) == [(3, none), (2, none), (1, none)]
    }
  })
}

test "a stuck member finds, is quoted and counts only the hints that they've opened" {
  play(() => {
    (Shelf { leader, ann, dominoes, a, b, .. }, di) = (Shelf(), joined("di"))
    expect found(di, "small") == [] and found(di, "catalan") == [(3, none)]
    expect found(di, "the") == [(3, none), (2, none)]

    open_one(di, dominoes)
    expect found(di, "small") == [(1, quoting(a))] and found(di, "column") == []
    judged(ann, dominoes, a, b)
    expect found(di, "small") == [(1, quoting(a))]

    open_one(di, dominoes)
    expect found(di, "small") == [(1, quoting(b, more: 1))]
    expect found(di, "column") == [(1, quoting(b))]
    expect found(di, "column", show: :unsolved) == [(1, quoting(b))]
    expect found(di, "column", show: :solved) == []

    // She keeps a withdrawn hint, but it isn't searched. Solving one puzzle reveals no other's.
    ann.send(Server.hints.withdraw(Seen.of(b)))
    expect found(di, "column") == []
    later = written(ann, dominoes, "Think of rabbits.")
    solve(di, leader, dominoes)
    expect found(di, "rabbits", show: :solved) == [(1, quoting(later))]
    expect found(di, "rabbits", show: :unsolved) == [] and found(di, "binom") == []
  })
}

test "a leader who is a member again finds only their own hints" {
  play(() => {
    (Shelf { leader, dominoes, a, .. }, (lea, lea_id)) = (Shelf(), invited("lea", :leader))
    own = written(lea, dominoes, "Start small.")
    expect found(lea, "small") == [(1, quoting(a, more: 2))]
    leader.send(Server.people.set_role(lea_id, :member))
    expect found(lea, "small") == [(1, quoting(own))] and found(lea, "boards") == []
  })
}

// ## A plain version, written from the rules in NOTES.md
// twins.tests covers the ladder's order. This has many puzzles, and texts that often nearly match.

table Sign | typed: Str | plain: Str {
  small_o  | "o"        | "o"
  accented | "Ő"        | "o"
  combined | "o\u{308}" | "o"
  dollar   | "$"        | "$"
  space    | " "        | " "
}

type Signs = List<Sign> where it.size <= 4

// The x keeps a text from being blank, and is in no search.
fn typed(signs: [Sign]) -> Text { signs.map(it => it.typed).join("") + "x" }

fn plain(signs: [Sign]) -> Text { signs.map(it => it.plain).join("") }

data PlainHint { words: Signs, is_withdrawn: Bool, is_opened: Bool, is_own: Bool }

data PlainPuzzle { title: Signs, statement: Signs, is_solved: Bool, hints: List<PlainHint> }
  where hints.size <= 4

type PlainPuzzles = List<PlainPuzzle> where it.size <= 60

// Di is the one who searches. No hint is compared, so the oldest is the gentlest.
fn saved(circle: [PlainPuzzle]) -> State {
  var db = State {}
  for at, puzzle in circle {
    id = at.zero_pad(2)
    (title, statement) = (Title(typed(puzzle.title)), Statement(typed(puzzle.statement)))
    db.puzzles.insert(id, Puzzle { ..sample_puzzle(at + 1), title, statement })
    if puzzle.is_solved { db.solvers.insert((id, "di"), 1) }
    for slot, PlainHint { words, is_withdrawn, is_opened, is_own } in puzzle.hints {
      author_id = if is_own { "di" } else { "ann" }
      text = Private(author_id, HintText(typed(words)))
      db.hints.insert("{id}/{slot}", Hint { puzzle_id: id, author_id, text, is_withdrawn })
      if is_opened {
        db.openings.insert(("{id}/{slot}", "di"), Opening { turn: slot + 1 })
      }
    }
  }

  db
}

test "a search agrees with a plain version on every page, and loses nothing that it found before" (
  circle: PlainPuzzles,
  search: Signs,
  show: Show,
) {
  (db, di, sought) = (saved(circle), fake_user("di"), Text(plain(search).trim()))
  typed_search = search.map(it => it.typed).join("")
  last_page = puzzles.list(di, db, typed_search, show, 1).last_page
  listed = List
    .filled_by(last_page, i => puzzles.list(di, db, typed_search, show, i + 1))
    .flat_map(page => page.puzzles.map(it => (it.number, it.matching_hint)))

  var expected = List<(Int, Match?)>()
  for at, puzzle in reverse circle {
    if show is (:solved | :unsolved) and puzzle.is_solved != (show is :solved) { continue }
    readable = puzzle.hints.filter(it => puzzle.is_solved or it.is_opened or it.is_own)
    hits = readable.filter(
      it => sought != "" and not it.is_withdrawn and plain(it.words).contains(sought)
    )
    quote = hits.first().map(it => Match { text: HintText(typed(it.words)), more: hits.size - 1 })
    headings = [puzzle.title, puzzle.statement]
    if quote is not none or headings.any(it => plain(it).contains(sought)) {
      expected.push((at + 1, quote))
    }

    was_found = headings.any(it => text_search.contains(typed(it), typed_search))
    if was_found { expect listed.count(it => it.0 == at + 1) == 1 }
  }

  expect listed == expected
}
