// A member who has opened a hint talks to its author about it, in private.
import calls
import server/backend { Tx, User }
import server/private_rows { Private }
import ../share/limits { longest_conversation, most_daily_messages }
import ./access
import ./account
import ./keys { ThreadKey }
import ./rows { Message, MessageText, Thread }
import ./state { State }

pub data ShownMessage { key number: Int, text: Text, is_mine: Bool, sent_at: Moment }

pub data Conversation {
  hint_id: Text,
  asker_id: Text,
  puzzle_id: Text,
  title: Text,
  hint: Text,
  partner: Text,
  is_partner_leader: Bool,
  is_asker: Bool,
  has_asker_solved: Bool,
  messages: List<ShownMessage>,
  is_full: Bool,
  unread: Int,
}

// An asker gets this with no messages before they've asked anything.
export query one(user: User, db: State, hint_id: Text, asker_id: Text) -> Conversation {
  key = (hint_id, asker_id)
  thread = access.thread(db, user.id, key)
  puzzle_id = access.hint(db, hint_id).puzzle_id
  Conversation {
    hint_id,
    asker_id,
    puzzle_id,
    title: access.puzzle(db, puzzle_id).title,
    hint: access.hint_text(db, user, hint_id),
    partner: account.name_of(db, partner_id(user.id, key, thread)),
    is_partner_leader: db.leaders.has(partner_id(user.id, key, thread)),
    is_asker: user.id == asker_id,
    has_asker_solved: db.solvers.has((puzzle_id, asker_id)),
    messages: db.messages.all().under(key).to_list().map(((message_key, message)) => ShownMessage {
      number: message_key.2,
      text: access.message_text(db, user, message_key),
      is_mine: message.sender_id == user.id,
      sent_at: message.sent_at,
    }),
    is_full: is_full(db, key),
    unread: unread(db, user.id, key, thread),
  }
}

pub data Summary {
  hint_id: Text,
  asker_id: Text,
  title: Text,
  partner: Text,
  is_partner_leader: Bool,
  last_message: Text,
  last_at: Moment,
  unread: Int,
}

// The conversation with the latest message comes first.
export query list(user: User, db: State) -> List<Summary> {
  var summaries = access.threads(db, user).map(((key, thread)) => {
    summary(db, user, key, thread) catch _ { panic("a thread is listed for those who may read it") }
  })

  summaries.sort_with((a, b) => a.last_at > b.last_at)
  summaries
}

fn summary(db: State, user: User, key: ThreadKey, thread: Thread) -> Summary {
  (hint_id, asker_id) = key
  last_key = (hint_id, asker_id, db.messages.count_under(key))
  Summary {
    hint_id,
    asker_id,
    title: access.puzzle(db, access.hint(db, hint_id).puzzle_id).title,
    partner: account.name_of(db, partner_id(user.id, key, thread)),
    is_partner_leader: db.leaders.has(partner_id(user.id, key, thread)),
    last_message: access.message_text(db, user, last_key),
    last_at: db.messages.get(last_key)?.sent_at else panic("a thread is saved with a message"),
    unread: unread(db, user.id, key, thread),
  }
}

export query unread_count(user: User, db: State) -> Int {
  access.threads(db, user).sum(((key, thread)) => unread(db, user.id, key, thread))
}

fn partner_id(user_id: Str, key: ThreadKey, thread: Thread) -> Text {
  if user_id == key.1 { thread.author_id } else { key.1 }
}

// Every screen shows this count, and a conversation may be long. So this reads no message.
fn unread(db: State, user_id: Str, key: ThreadKey, thread: Thread) -> Int {
  last_read = if user_id == key.1 { thread.asker_has_read } else { thread.author_has_read }
  from_partner = db.messages.all_with_key(it => it.sender, partner_id(user_id, key, thread))
  from_partner.under(key).after((key.0, key.1, last_read)).count()
}

export mutation send(
  edit db: State,
  edit tx: Tx,
  hint_id: Text,
  asker_id: Text,
  text: MessageText,
) {
  // Someone who may speak is refused just if their partner has left or they've met a limit.
  spec length = (old db).messages.count_in(:under((hint_id, asker_id)))
  spec today = (old db).daily_count((old tx).user_id, (old tx).now)
  claim succeeds
    == (may_write(old db, old tx, (hint_id, asker_id)) and length < 1_000 and today < 200)
  claim if fails { identical(db, old db) }

  key = (hint_id, asker_id)
  thread = access.thread(db, tx.user_id, key)
  recipient_id = partner_id(tx.user_id, key, thread)
  if tx.members.get(recipient_id)?.disabled != false {
    fail calls.invalid(
      "{account.name_of(db, recipient_id)} has left the circle, so wouldn't see this."
    )
  }

  check_limits(db, tx.user_id, key, tx.now)
  message = Message { sender_id: tx.user_id, text: Private(asker_id, text), sent_at: tx.now }
  db.messages.insert((hint_id, asker_id, db.messages.count_under(key) + 1), message)
  db.threads.put(key, thread)
}

spec fn may_write(db: State, tx: Tx, key: ThreadKey) -> Bool {
  author_id = db.hints.row(key.0)?.author_id else return false
  is_asker = tx.user_id == key.1
  recipient_id = if is_asker { db.threads.row(key)?.author_id else author_id } else { key.1 }
  db.openings.has(key)
    and (if is_asker {
      tx.user_id != author_id
    } else {
      tx.user_id == author_id and db.threads.has(key)
    })
    and tx.members.get(recipient_id)?.disabled == false
}

fn is_full(db: State, key: ThreadKey) -> Bool {
  db.messages.count_under(key) >= longest_conversation
}

// A full conversation is named first, since waiting won't help with that.
fn check_limits(db: State, sender_id: Str, key: ThreadKey, now: Moment) {
  if is_full(db, key) {
    fail calls.invalid(
      "This wasn't sent, since a conversation holds at most {longest_conversation.with_commas()} messages."
    )
  }

  if db.daily_count(sender_id, now) >= most_daily_messages {
    fail calls.invalid(
      "You can send at most {most_daily_messages} messages in any 24 hours. Try again later."
    )
  }
}

// `count` is how many messages the page has shown, so one that's still on its way stays unread.
export mutation mark_read(edit db: State, edit tx: Tx, hint_id: Text, asker_id: Text, count: Int) {
  key = (hint_id, asker_id)
  var thread = access.thread(db, tx.user_id, key)
  if not db.threads.has(key) { return }
  edit last_read = if tx.user_id == asker_id {
    thread.asker_has_read
  } else {
    thread.author_has_read
  }

  last_read = max(last_read, min(count, db.messages.count_under(key)))
  db.threads.put(key, thread)
}
