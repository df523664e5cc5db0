// The people, puzzles and hints that tests start from. A helper that takes just one step, such as
// `posted` or `solve`, is in the .tests file beside the export that it calls.
import server/private_rows { Private }
import server/scenarios { TestClient }
import ./account { joined, signed_in }
import ./hints { Quote, written }
import ./marking { solve }
import ./opening { open_one }
import ./people { invited }
import ./posting { posted }
import ./questions
import ./rows { MessageText, Puzzle }

// Someone who has joined, and solved each of these puzzles.
pub fn solver_of(leader: TestClient, puzzle_ids: [Text], name: Str) -> TestClient {
  member = joined(name)
  for id in puzzle_ids { solve(member, leader, id) }
  member
}

// The leader has posted a puzzle and written the hints "A", "B" and "C", in that order.
pub data Circle { leader: TestClient, puzzle_id: Text, a: Quote, b: Quote, c: Quote }

pub fn Circle.new() -> Circle {
  leader = signed_in("admin")
  puzzle_id = posted(leader)
  [a, b, c] = ["A", "B", "C"].map(text => written(leader, puzzle_id, text)) else never
  Circle { leader, puzzle_id, a, b, c }
}

pub fn Circle.solver(self, name: Str) -> TestClient { solver_of(@leader, [@puzzle_id], name) }

// A puzzle with no hints, which Ann, Bo and Cy have solved.
pub data Solvers {
  leader: TestClient,
  puzzle_id: Text,
  ann: TestClient,
  bo: TestClient,
  cy: TestClient,
}

pub fn Solvers.new() -> Solvers {
  leader = signed_in("admin")
  puzzle_id = posted(leader)
  [ann, bo, cy] = ["ann", "bo", "cy"].map(name => solver_of(leader, [puzzle_id], name)) else never
  Solvers { leader, puzzle_id, ann, bo, cy }
}

// Ann has solved a puzzle and written its only hint, which Bo has opened.
pub data Pupils {
  leader: TestClient,
  ann: TestClient,
  ann_id: Text,
  bo: TestClient,
  bo_id: Text,
  puzzle_id: Text,
  hint: Quote,
}

pub fn Pupils.new() -> Pupils {
  leader = signed_in("admin")
  puzzle_id = posted(leader)
  (ann, (bo, bo_id)) = (solver_of(leader, [puzzle_id], "ann"), invited("bo"))
  hint = written(ann, puzzle_id, "Start small.")
  open_one(bo, puzzle_id)
  Pupils { leader, ann, ann_id: ann.send(Server.account.me()).id, bo, bo_id, puzzle_id, hint }
}

// Sends a message in Bo's conversation about the hint.
pub fn Pupils.say(self, speaker: TestClient, text: MessageText) {
  speaker.send(Server.questions.send(@hint.id, @bo_id, text))
}

// Ann has solved three puzzles, and written A and B for the first and C and D for the second.
pub data Shelf {
  leader: TestClient,
  ann: TestClient,
  dominoes: Text,
  paths: Text,
  a: Quote,
  b: Quote,
  c: Quote,
  d: Quote,
}

pub fn Shelf.new() -> Shelf {
  leader = signed_in("admin")
  dominoes = posted(leader, "Dominoes", "Tile a strip.")
  paths = posted(leader, "Lattice paths", "Count the paths under the diagonal.")
  handshakes = posted(leader, "Catalan handshakes", "Count the ways to shake hands.")
  ann = solver_of(leader, [dominoes, paths, handshakes], "ann")
  a = written(ann, dominoes, "Try small boards.")
  b = written(ann, dominoes, "Look at the last column of small boards.")
  c = written(ann, paths, "Tükrözd az utat.")
  d = written(ann, paths, `These are Catalan numbers: $\frac{1}{n+1}\binom{2n}{n}$.`)
  Shelf { leader, ann, dominoes, paths, a, b, c, d }
}

// A row, for a test that fills a State by hand. Its accents give a search something to fold.
pub fn sample_puzzle(number: Int) -> Puzzle {
  Puzzle {
    number,
    title: "Lépcsők",
    statement: "Hányféleképpen?",
    heat: :mild,
    answer_key: Private("lea", "89"),
    posted_by: "lea",
    posted_at: Moment.epoch(),
  }
}
