// A stuck member's own hand on a puzzle, and the form for raising it.
import editing { Draft }
import icons { Icon }
import widgets/relative_time { RelativeTime }
import ../../share/hand_state { HandState }
import ../../src/hands { OwnHand, Sighting }
import ../../src/rows { Note }
import ./hand_parts { HandBadge, HandNote, LowerButton }
import ./prose_field { ProseField }

table what_next(state: HandState) -> Str {
  :needs_hint      => "Solvers can see that you need another hint."
  :needs_comparing => "Solvers can see that your next hint needs comparing."
  :ready           => "Your next hint has been compared. Opening it lowers your hand."
}

pub view OwnHandPanel(puzzle_id: Text, hand: OwnHand?, is_dead_end: Bool) {
  if hand is some(raised) { <RaisedHand hand={raised}/> }
  <NewHand puzzle_id={puzzle_id} may_raise={is_dead_end and hand is none}/>
}

view RaisedHand(hand: OwnHand) {
  var is_rewording = false

  <div class="own-hand card stack">
    <p class="facts">
      <b><Icon name={icons.hand}/>" Your hand is up"</b>
      <HandBadge state={hand.state}/>
      <RelativeTime at={hand.sighting.raised_at} is_past={true}/>
    </p>
    if @is_rewording {
      <Reworder sighting={hand.sighting} on.close={@is_rewording = false}/>
    } else {
      <HandNote note={hand.sighting.note}/>
      <div class="facts">
        <span role="status">{what_next(hand.state)}</span>
        <span class="row end">
          <button class="link" aria-label="Reword your note" on.click={@is_rewording = true}>
            "Reword"
          </button>
          <LowerButton sighting={hand.sighting} whose="your"/>
        </span>
      </div>
    }
  </div>
}

view Reworder(sighting: Sighting, on.close) {
  var draft = Draft.of(sighting.note)

  <form
    edits={edit @draft}
    key={sighting.puzzle_id}
    on.submit={
      await Server.hands.reword(sighting.puzzle_id, form)
      on.close()
    }
  >
    <ProseField label="Your note" typed={@draft.text()} value={edit @draft} autofocus/>
    <Readers/>
    <footer>
      <button type="button" on.click={on.close()}>"Cancel"</button>
      <button class="primary">"Save"</button>
    </footer>
  </form>
}

// Once a hand can't be raised, the form stays for as long as there's typing in it.
view NewHand(puzzle_id: Text, may_raise: Bool) {
  var draft = Draft<Note>.blank()

  if not may_raise and @draft.text().is_empty() { return }
  <form
    class="new-hand card"
    edits={edit @draft}
    key={puzzle_id}
    on.submit={
      await Server.hands.raise(puzzle_id, form)
      form.reset()
    }
  >
    <ProseField label="Where are you stuck? (optional)" typed={@draft.text()} value={edit @draft}/>
    <Readers/>
    <footer>
      if not may_raise {
        <button type="button" on.click={@draft.set("")}>"Discard"</button>
      }
      <button><Icon name={icons.hand}/>"Raise a hand"</button>
    </footer>
  </form>
}

view Readers() {
  <small class="muted">
    "This puzzle's solvers and the leaders will read it, and see how many of its hints you've opened. Only leaders see your name, though a solver might guess. Others who are stuck see nothing."
  </small>
}
