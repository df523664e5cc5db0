// A slow, plain version of one puzzle's circle, written from SPEC.md and NOTES.md. It calls none of
// the server's code. twins.tests holds the server to it.
import ../share/hand_state { HandState }
import ./rows { Verdict }

// Lea is the leader.
pub type Person = lea | ann | bo | cy

// A hint, counted from the oldest. There are few, so that steps often name the same one.
pub type Slot = Int where 0 <= it <= 3

// A step that's about a solution means that member's latest.
pub type Step =
  | send(Person)
  | revise(Person)
  | mark(Person, Verdict)
  | write(Person)
  | reword(Person, Slot)
  | withdraw(Person, Slot)
  | judge(Person, gave_more: Slot, gave_less: Slot)
  | take_back(Person, Slot, Slot)
  | press(Person)
  | raise(Person)
  | reword_note(Person)
  | lower(by: Person, whose: Person)
  | say(speaker: Person, Slot, asker: Person)

pub data Attempt { sender: Person, answer: Text, verdict: Verdict? = none }
pub data Hint { author: Person, text: Text, is_withdrawn: Bool = false }
pub data Say { judge: Person, gave_more: Int, gave_less: Int }
pub data Opening { member: Person, slot: Int }
pub data Hand { member: Person, note: Text, number: Int, hour: Int }
pub data Message { speaker: Person, slot: Int, asker: Person, hour: Int }

// Each list has the oldest first.
pub data Model {
  attempts: List<Attempt> = [],
  hints: List<Hint> = [],
  says: List<Say> = [],
  openings: List<Opening> = [],
  hands: List<Hand> = [],
  hands_raised: Int = 0,
  messages: List<Message> = [],
  hour: Int = 0,  // by the server's clock
}

pub fn Model.attempts_by(self, who: Person) -> List<Attempt> {
  @attempts.filter(it => it.sender == who)
}

pub fn Model.has_solved(self, who: Person) -> Bool {
  who is :lea or @attempts_by(who).any(it => it.verdict == :correct)
}

pub fn Model.opened_by(self, who: Person) -> List<Int> {
  @openings.filter(it => it.member == who).map(it => it.slot)
}

pub fn Model.gave_more(self, slot: Int) -> Int { @says.count(it => it.gave_more == slot) }

pub fn Model.comparisons(self, slot: Int) -> Int {
  @says.count(it => it.gave_more == slot or it.gave_less == slot)
}

// The sort is stable, so a tie goes to the older. Equal fractions round to the same float.
pub fn Model.ladder(self) -> List<Int> {
  var slots = List.filled_by(@hints.size, i => i).filter(i => not @hints[i].is_withdrawn)
  slots.sort_with((a, b) => @share(a) < @share(b))
  slots
}

fn Model.share(self, slot: Int) -> F64 {
  if @comparisons(slot) == 0 { 2.0 } else { F64(@gave_more(slot)) / F64(@comparisons(slot)) }
}

pub fn Model.next_for(self, who: Person) -> Int? {
  @ladder().filter(slot => not @opened_by(who).has(slot)).first().map(slot => slot)
}

pub fn Model.warns(self, who: Person) -> Bool {
  @next_for(who) is some(slot) and @comparisons(slot) == 0
}

pub fn Model.hand_of(self, who: Person) -> Hand? { @hands.first_where(it => it.member == who) }

pub fn Model.hand_state(self, who: Person) -> HandState {
  if @next_for(who) is none { :needs_hint } else if @warns(who) { :needs_comparing } else { :ready }
}

pub fn Model.needy_pairs(self, who: Person) -> Int {
  @ladder().sum(a => @ladder().count(b => {
    a < b
      and min(@comparisons(a), @comparisons(b)) < 5
      and not @says.has(Say { judge: who, gave_more: a, gave_less: b })
      and not @says.has(Say { judge: who, gave_more: b, gave_less: a })
  }))
}

// The hints that a search matches, with the gentlest first. The model's texts are all ASCII.
pub fn Model.matching(self, who: Person, search: Str) -> List<Int> {
  if search.is_blank() { return [] }
  @ladder()
    .filter(slot => @has_solved(who) or @opened_by(who).has(slot))
    .filter(slot => @hints[slot].text.lower_ascii().contains(search.trim().lower_ascii()))
}

// Takes a step from a screen that shows `seen`, which may be out of date. Returns false if it's
// refused.
pub fn Model.apply(edit self, step: Step, seen: Model) -> Bool {
  match step {
    :send(who) => {
      if @has_solved(who) or @attempts_by(who).any(it => it.verdict is none) { return false }
      @attempts.push(Attempt { sender: who, answer: "89" })
    }
    :revise(who) => {
      at = @still_waiting(who, seen) else return false
      @attempts[at].answer.add("?")
    }
    :mark(who, verdict) => {
      at = @still_waiting(who, seen) else return false
      @attempts[at].verdict = verdict
      if verdict is :correct { @hands.retain(it => it.member != who) }
    }
    :write(who) => {
      if not @has_solved(who) or @hints.count(it => it.author == who) >= 20 { return false }
      @hints.push(Hint { author: who, text: "By {who.name}" })
    }
    :reword(who, slot) => {
      if not @is_comparable(slot, seen) or @hints[slot].author != who { return false }
      if @comparisons(slot) > 0 or @openings.any(it => it.slot == slot) { return false }
      @hints[slot].text.add("!")
    }
    :withdraw(who, slot) => {
      if not @reads_as(slot, seen) or not (who is :lea or @hints[slot].author == who) {
        return false
      }

      @hints[slot].is_withdrawn = true
      for other in 0..@hints.size { @forget(copy @hints[slot].author, slot, other) }
    }
    :judge(who, gave_more, gave_less) => {
      if not @has_solved(who) or gave_more == gave_less { return false }
      if not (@is_comparable(gave_more, seen) and @is_comparable(gave_less, seen)) { return false }
      @forget(who, gave_more, gave_less)
      @says.push(Say { judge: who, gave_more, gave_less })
    }
    :take_back(who, a, b) => {
      if not @has_solved(who) { return false }
      if max(a, b) < seen.hints.size { @forget(who, a, b) }
    }
    :press(who) => {
      if @has_solved(who) or @opened_by(who) != seen.opened_by(who) { return false }
      slot = @next_for(who) else return false
      if @warns(who) and not seen.warns(who) { return false }
      @openings.push(Opening { member: who, slot })
      @hands.retain(it => it.member != who)
    }
    :raise(who) => {
      if @has_solved(who) or @hand_of(who) is not none or @hand_state(who) is :ready {
        return false
      }

      @hands.push(Hand { member: who, note: "Stuck", number: @hands_raised, hour: @hour })
      @hands_raised += 1
    }
    :reword_note(who) => {
      at = @hands.find_where(it => it.member == who) else return false
      if @hands[at].note != seen.hand_of(who)?.note { return false }
      @hands[at].note.add("?")
    }
    :lower(by, whose) => {
      if by != whose and by is not :lea { return false }
      if @hand_of(whose) is none or @hand_of(whose) != seen.hand_of(whose) { return false }
      @hands.retain(it => it.member != whose)
    }
    :say(speaker, slot, asker) => {
      if slot >= seen.hints.size or not @opened_by(asker).has(slot) { return false }
      length = @messages.count(it => it.slot == slot and it.asker == asker)
      if speaker != asker and not (speaker == @hints[slot].author and length > 0) { return false }
      today = @messages.count(it => it.speaker == speaker and (@hour - it.hour).abs() < 24)
      if length >= 1_000 or today >= 200 { return false }
      @messages.push(Message { speaker, slot, asker, hour: @hour })
    }
  }

  true
}

// Finds the member's latest solution on the screen, if it's still unmarked and in the same words.
fn Model.still_waiting(self, who: Person, seen: Model) -> Int? {
  at = try seen.attempts.find_last_where(it => it.sender == who)
  if @attempts[at].verdict is none and @attempts[at].answer == seen.attempts[at].answer {
    at
  } else {
    none
  }
}

fn Model.reads_as(self, slot: Int, seen: Model) -> Bool {
  slot < seen.hints.size and @hints[slot].text == seen.hints[slot].text
}

fn Model.is_comparable(self, slot: Int, seen: Model) -> Bool {
  @reads_as(slot, seen) and not @hints[slot].is_withdrawn
}

fn Model.forget(edit self, who: Person, a: Int, b: Int) {
  @says.retain(it => it != Say { judge: who, gave_more: a, gave_less: b })
  @says.retain(it => it != Say { judge: who, gave_more: b, gave_less: a })
}
