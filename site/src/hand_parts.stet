// What a raised hand has wherever it's shown.
import calls
import widgets/dialog
import ../../share/hand_state { HandState }
import ../../src/hands { Sighting }
import ./prose { Prose }

pub view HandBadge(state: HandState) {
  match state {
    :needs_hint => <span class="state badge warning">"Needs a hint"</span>
    :needs_comparing => <span class="state badge warning">"Needs comparing"</span>
    :ready => <span class="state badge success">"Ready"</span>
  }
}

pub view HandNote(note: Str) {
  if note.is_blank() { <p class="muted">"No note."</p> } else { <Prose text={note}/> }
}

// `whose` is "your", or a name with its 's.
pub view LowerButton(sighting: Sighting, whose: Text) {
  live decision = calls.deciding_on(sighting)

  fn lower() {
    is_sure = await dialog.confirm(
      "Lower {whose} hand?",
      detail: "It goes down for good, with its note.",
      accept: "Lower",
      is_destructive: true,
    )
    if is_sure { await Server.hands.lower(@decision.seen) }
  }

  <button class="link" aria-label="Lower {whose} hand" on.click={await lower()}>"Lower"</button>
}
