// The hints that a member has opened, and the button that opens one more.
import icons { Icon }
import ../../src/hands { OwnHand }
import ../../src/opening { Climb, OpenedHint, Step }
import ./own_hand { OwnHandPanel }
import ./prose { Prose }
import ./role_badge { RoleBadge }

pub view ClimbPanel(puzzle_id: Text, climb: Climb, hand: OwnHand?, may_open: Bool) {
  live is_dead_end = climb.is_next_uncompared or not climb.steps.has(:next)

  <section class="stack" aria-label="Your hints">
    <hgroup>
      <h2>"Your hints"</h2>
      <p class="facts">"Those you open are yours to keep. Leaders see how many."</p>
    </hgroup>
    <ol class="opened" aria-live="polite">
      for i, hint in climb.opened { <OpenedCard hint={hint} turn={i + 1}/> }
    </ol>
    if may_open {
      <Opener puzzle_id={puzzle_id} climb={climb}/>
      <OwnHandPanel puzzle_id={puzzle_id} hand={hand} is_dead_end={@is_dead_end}/>
    } else if climb.opened.is_empty() {
      <p class="empty">"You didn't open any hints."</p>
    }
  </section>
}

view OpenedCard(hint: OpenedHint, turn: Int) {
  <li class="card stack">
    <p class="facts">
      <b>"Hint {turn}"</b>
      <span>"by " <RoleBadge is_leader={hint.is_by_leader}/> {hint.author}</span>
      if hint.is_withdrawn { <span class="badge warning end">"Withdrawn since"</span> }
    </p>
    <Prose text={hint.text}/>
    if hint.asker_id is some(asker_id) {
      <a class="ask" href="/questions/{hint.id}/{asker_id}">
        <Icon name={icons.message_circle_question_mark}/>
        if hint.has_asked {
          "Your conversation with {hint.author}"
        } else {
          "Ask {hint.author} in private"
        }
      </a>
    }
  </li>
}

view Opener(puzzle_id: Text, climb: Climb) {
  live left = climb.steps.count(step => step != :opened)

  if climb.steps.is_empty() {
    <p class="empty">"There are no hints to open yet. They appear as people solve the puzzle."</p>
    return
  }
  <div class="opener">
    <Steps steps={climb.steps}/>
    if @left == 0 {
      <p>"You've opened every hint for now."</p>
    } else {
      <button
        class="primary"
        on.click={
          await Server.opening.open_next(puzzle_id, climb.opened.size, climb.is_next_uncompared)
        }
      >
        <Icon name={icons.feather}/>
        if climb.opened.is_empty() {
          "Open the gentlest hint"
        } else {
          "Open the next gentlest hint"
        }
      </button>
      <p class="muted">"{@left.with_noun("hint", "hints")} left to open."</p>
      if climb.is_next_uncompared {
        <p class="alert warning">
          "Nobody has compared the next hint yet, so it may give away a lot."
        </p>
      }
    }
  </div>
}

// The ladder from the side, with nothing of the hints but their places.
view Steps(steps: [Step]) {
  live opened = steps.count(step => step == :opened)

  <div class="steps" role="img" aria-label="You've opened {@opened} of the ladder's {steps.size}">
    <small>"gentlest"</small>
    <div style.--count={steps.size} style.--opened={@opened}>
      for i, step in steps key i {
        <span class="step-{step.name}" style.height="{30 + 70 * (i + 1) / steps.size}%"></span>
      }
    </div>
    <small>"strongest"</small>
  </div>
}
