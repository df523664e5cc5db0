// The hands that are up on a puzzle, as its solvers see them.
import icons { Icon }
import widgets/relative_time { RelativeTime }
import ../../src/hands { ShownHand }
import ./hand_parts { HandBadge, HandNote, LowerButton }

pub view HandsPanel(raised: List<ShownHand>, hint_count: Int) {
  if raised.is_empty() { return }
  <hgroup>
    <h2><Icon name={icons.hand}/>" Raised hands"</h2>
    <p class="facts">"You can answer by writing and comparing hints."</p>
  </hgroup>
  <ol class="hands" tabindex="-1">
    // Only a leader's rows have a button, and only theirs say whose they are.
    for i, hand in raised key hand.raiser?.sighting.member_id else "{i}" {
      <HandRow hand={hand}/>
    }
  </ol>
  if raised.any(hand => hand.state.needs_second(hint_count)) {
    <p class="needs-second alert">"The ladder's only hint needs a second to be compared with."</p>
  }
}

view HandRow(hand: ShownHand) {
  <li class="card stack">
    <HandNote note={hand.note}/>
    <p class="facts">
      <HandBadge state={hand.state}/>
      <span>"Raised " <RelativeTime at={hand.raised_at} is_past={true}/></span>
      <span class="opened-count">
        if hand.hints_opened == 0 {
          "No hints opened"
        } else {
          "{hand.hints_opened.with_noun("hint", "hints")} opened"
        }
      </span>
    </p>
    if hand.raiser is some(raiser) {
      <p class="facts">
        <b class="raiser">{raiser.name}</b>
        <span class="row end">
          <LowerButton sighting={raiser.sighting} whose="{raiser.name}'s"/>
        </span>
      </p>
    }
  </li>
}
