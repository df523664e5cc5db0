// The keys and indexes by which the saved rows are found.
import server/store
import ./rows { Hand, Hint, Judgment, Message, Solution, Thread }

// A puzzle, a member and an attempt. A member's attempts at a puzzle are numbered from 1.
pub type SolutionKey = (Text, Text, Int)

pub data SolutionIndexes { waiting: store.Index<Moment>, marked: store.Index<Moment> }

pub SolutionIndexes is store.Indexes<SolutionKey, Solution> {
  fn add_keys(edit self, _key: SolutionKey, solution: Solution) {
    match solution.mark {
      some(mark) => @marked.add(mark.marked_at)
      none => @waiting.add(solution.sent_at)
    }
  }
}

pub data HintIndexes { puzzle: store.Index<Text>, puzzle_and_author: store.Index<(Text, Text)> }

pub HintIndexes is store.Indexes<Text, Hint> {
  fn add_keys(edit self, _id: Text, hint: Hint) {
    @puzzle.add(hint.puzzle_id)
    @puzzle_and_author.add((hint.puzzle_id, hint.author_id))
  }
}

// A puzzle, a judge, the older hint and the newer one.
pub type JudgmentKey = (Text, Text, Text, Text)

// A pair has the same key whichever way it's judged, so each judge has only one say on it.
pub fn judgment_key(puzzle_id: Str, judge_id: Str, judgment: Judgment) -> JudgmentKey {
  Judgment { gave_more, gave_less } = judgment
  if gave_more < gave_less {
    (puzzle_id, judge_id, gave_more, gave_less)
  } else {
    (puzzle_id, judge_id, gave_less, gave_more)
  }
}

pub data JudgmentIndexes { gave_more: store.Index<Text>, gave_less: store.Index<Text> }

pub JudgmentIndexes is store.Indexes<JudgmentKey, Judgment> {
  fn add_keys(edit self, _key: JudgmentKey, judgment: Judgment) {
    @gave_more.add(judgment.gave_more)
    @gave_less.add(judgment.gave_less)
  }
}

pub type Judgments = store.Table<JudgmentKey, Judgment, store.InMemory, JudgmentIndexes>

// The keys of one judge's judgments of the pairs that a hint is in.
pub fn judgments_of(judgments: Judgments, hint_id: Str, judge_id: Str) -> List<JudgmentKey> {
  claim every key: JudgmentKey {
    result.has(key) == (key.1 == judge_id and is_about(judgments.row(key), hint_id))
  }

  gave_more = judgments.all_with_key(it => it.gave_more, hint_id).keys()
  gave_less = judgments.all_with_key(it => it.gave_less, hint_id).keys()
  (gave_more + gave_less).filter(key => key.1 == judge_id)
}

pub spec fn is_about(judgment: Judgment?, hint_id: Str) -> Bool {
  judgment?.gave_more == hint_id or judgment?.gave_less == hint_id
}

// A puzzle, and the member whose hand is up. So nobody has two on one puzzle.
pub type HandKey = (Text, Text)

pub data HandIndexes { member: store.Index<Text> }

pub HandIndexes is store.Indexes<HandKey, Hand> {
  fn add_keys(edit self, key: HandKey, _hand: Hand) { @member.add(key.1) }
}

pub type Hands = store.Table<HandKey, Hand, store.InMemory, HandIndexes>

// A hint, and the member who is asking about it.
pub type ThreadKey = (Text, Text)

// A thread's key, and the message's number in it, from 1.
pub type MessageKey = (Text, Text, Int)

pub data ThreadIndexes { participant: store.Index<Text> }

pub ThreadIndexes is store.Indexes<ThreadKey, Thread> {
  fn add_keys(edit self, key: ThreadKey, thread: Thread) {
    @participant.add(key.1)
    @participant.add(thread.author_id)
  }
}

pub data MessageIndexes { sender: store.Index<Text>, sender_and_time: store.Index<(Text, Moment)> }

pub MessageIndexes is store.Indexes<MessageKey, Message> {
  fn add_keys(edit self, _key: MessageKey, message: Message) {
    @sender.add(message.sender_id)
    @sender_and_time.add((message.sender_id, message.sent_at))
  }
}
