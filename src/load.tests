// Anyone can join, so what a member piles up mustn't add to the cost of anyone's other screens.
// Allocated bytes stand for that cost, since they're the same on every run.
import sim
import server/backend { User, fake_user }
import server/private_rows { Private }
import server/saved_state
import ./account
import ./comparing
import ./hands
import ./helping
import ./hints
import ./opening
import ./puzzles
import ./questions
import ./rows { Hint, Opening, UserName }
import ./setups { sample_puzzle }
import ./solutions
import ./state { State }

type Asker = bo | cy

// Ann has solved "stairs" and written its only hint, which both askers have opened and asked about.
fn circle() -> State {
  var db = State {}
  db.names.insert("ann", "Ann")
  db.puzzles.insert("stairs", sample_puzzle(1))
  db.solvers.insert(("stairs", "ann"), 1)
  db.hints.insert("a", Hint { puzzle_id: "stairs", author_id: "ann", text: Private("ann", "Try.") })
  for asker in Asker.all {
    db.names.insert(asker.name, UserName(asker.name))
    db.openings.insert(("a", asker.name), Opening { turn: 1 })
    say(edit db, asker.name, asker)
  }

  db
}

fn say(edit db: State, speaker_id: Str, asker: Asker) {
  key = ("a", asker.name)
  message = rows.Message {
    sender_id: speaker_id,
    text: Private(asker.name, "Hm."),
    sent_at: Moment.epoch(),
  }

  db.messages.insert((key.0, key.1, db.messages.count_under(key) + 1), message)
  db.threads.put(key, db.threads.get(key) else rows.Thread { author_id: "ann" })
}

// Makes every query that a member can, apart from the one for a whole conversation.
fn cost_of_screens(db: State, user: User) -> Int {
  sim.bytes_allocated(() => {
    _ = account.me(user, db)
    _ = comparing.mine(user, db, "stairs")
    _ = hands.mine(user, db)
    _ = hands.on_puzzle(user, db, "stairs")
    _ = helping.list(user, db)
    _ = helping.waiting_count(user, db)
    _ = hints.all(user, db, "stairs")
    _ = opening.climb(user, db, "stairs")
    _ = puzzles.list(user, db, "", :everything, 1)
    _ = puzzles.list(user, db, "try", :everything, 1)
    _ = puzzles.one(user, db, "stairs")
    _ = questions.list(user, db)
    _ = questions.unread_count(user, db)
    _ = solutions.mine(user, db, "stairs")
  })
}

// Ann is one end of each conversation. A reader reads all that has been said so far.
type Deed = says | reads
data Turn { asker: Asker, is_by_ann: Bool, deed: Deed }
type Turns = List<Turn> where it.size <= 12

test "messages are counted as unread without adding to the cost of any other screen" (
  turns: Turns,
) {
  var db = circle()
  var unread = Map.of(Asker.all, asker => (("ann", asker), 1))
  for Turn { asker, is_by_ann, deed } in turns {
    (actor_id, partner_id) = if is_by_ann { ("ann", asker.name) } else { (asker.name, "ann") }
    match deed {
      :says => {
        for _ in 0..100 { say(edit db, actor_id, asker) }
        unread.get_or_insert((partner_id, asker), 0) += 100
      }
      :reads => {
        var tx = saved_state.fake_tx(actor_id, Moment.epoch(), 0)
        questions.mark_read(edit db, edit tx, "a", asker.name, Int.max_value())
        unread[(actor_id, asker)] = 0
      }
    }
  }

  for id in ["ann", "bo", "cy"] {
    user = fake_user(id)
    expect questions.unread_count(user, db)
      == Asker.all.sum(asker => unread.get((id, asker)) else 0)
    expect cost_of_screens(db, user) <= 2 * cost_of_screens(circle(), user)
  }
}

test "a long search isn't gone through again for each puzzle" {
  var db = circle()
  search = each("ő", "Ő", "x").repeat(100_000)
  among_one = cost_of_search(db, "bo", search)
  for number in 2..=50 { db.puzzles.insert("{number}", sample_puzzle(number)) }
  expect cost_of_search(db, "bo", search) <= among_one + cost_of_search(db, "bo", "ő")
}

fn cost_of_search(db: State, user_id: Str, search: Text) -> Int {
  sim.bytes_allocated(() => {
    _ = puzzles.list(fake_user(user_id), db, search, :everything, 1)
  })
}

test "a conversation that was over the limit before there was one still opens" {
  var db = circle()
  for _ in 1..1_200 { say(edit db, "bo", :bo) }
  talk = questions.one(fake_user("ann"), db, "a", "bo")
  expect talk.messages.size == 1_200 and talk.is_full
}

// Ann has solved 300 puzzles, each with this many hints that nobody has compared.
fn many_puzzles(hint_count: Int) -> State {
  var db = State {}
  for number in 1..=300 {
    id: Text = "{number}"
    db.puzzles.insert(id, sample_puzzle(number))
    db.solvers.insert((id, "ann"), 1)
    for i in 0..hint_count {
      db.hints.insert("{id}/{i}", Hint {
        puzzle_id: id,
        author_id: "ann",
        text: Private("ann", "Try."),
      })
    }
  }

  db
}

test "Help out's cost follows the hints and not their pairs, and its count reads no idle ladder" {
  (ann, few, many) = (fake_user("ann"), many_puzzles(4), many_puzzles(40))
  expect helping.list(ann, many).map(it => it.needy_pairs) == List.filled(300, 780)
  expect sim.bytes_allocated(() => { _ = helping.list(ann, many) })
    <= 15 * sim.bytes_allocated(() => { _ = helping.list(ann, few) })
  expect sim.bytes_allocated(() => { _ = helping.waiting_count(ann, many) })
    == sim.bytes_allocated(() => { _ = helping.waiting_count(ann, few) })
}

test "a search's cost follows the hints, and a long one isn't gone through again for each" {
  (few, many) = (many_puzzles(1), many_puzzles(10))
  for search in ["try", "no such hint"] {
    expect cost_of_search(many, "ann", search) <= 10 * cost_of_search(few, "ann", search)
  }

  long = "Ő".repeat(100_000)
  expect cost_of_search(many, "ann", long)
    <= cost_of_search(circle(), "ann", long) + cost_of_search(many, "ann", "no such hint")
}
