// What a solver sees: every hint from the gentlest to the strongest, and a form for one more.
import calls
import editing { Draft }
import icons { Icon }
import router
import widgets/dialog
import widgets/toasts
import ../../src/comparing { Choice }
import ../../src/hands { ShownHand }
import ../../src/hints { Quote, ShownHint }
import ../../src/rows { HintText }
import ./hands_panel { HandsPanel }
import ./pairs
import ./prose { Prose }
import ./prose_field { ProseField }
import ./role_badge { RoleBadge }

pub view LadderPanel(
  puzzle_id: Text,
  ladder: List<ShownHint>,
  choices: List<Choice>,
  raised: List<ShownHand>,
) {
  <div class="solver-columns">
    <section class="stack">
      <h2>"From gentlest to strongest"</h2>
      if ladder.is_empty() {
        <p class="empty">"There are no hints yet. Write the first one."</p>
      }
      <ol class="ladder" tabindex="-1">
        for hint in ladder key hint.quote.id { <RungRow hint={hint}/> }
      </ol>
    </section>
    <section class="stack">
      <HandsPanel raised={raised} hint_count={ladder.size}/>
      if ladder.size >= 2 or not pairs.still_counting(ladder, choices).is_empty() {
        <CompareInvitation puzzle_id={puzzle_id} pairs_left={pairs.unjudged(ladder, choices).size}/>
      }
      <NewHint puzzle_id={puzzle_id}/>
    </section>
  </div>
}

view RungRow(hint: ShownHint) {
  live decision = calls.deciding_on(hint.quote)
  var is_rewording = false

  fn withdraw() {
    is_sure = await dialog.confirm(
      "Withdraw this hint?",
      detail: "It leaves the ladder for good, but whoever has opened it keeps it. Its author's own judgments of it stop counting, and everyone else's still count.",
      accept: "Withdraw",
      is_destructive: true,
    )
    if is_sure { await Server.hints.withdraw(@decision.seen) }
  }

  <li>
    <span class="step">{hint.place}</span>
    <div class="card stack">
      if @is_rewording {
        <Reworder quote={hint.quote} on.close={@is_rewording = false}/>
      } else {
        <Prose text={hint.quote.text}/>
        <div class="facts">
          <span>
            <RoleBadge is_leader={hint.is_by_leader}/> <span class="author">{hint.author}</span>
          </span>
          <Share hint={hint}/>
          if hint.openings > 0 { <span class="openings">"Opened by {hint.openings}"</span> }
          <span class="row end">
            if hint.may_reword {
              <button
                class="link"
                aria-label="Reword hint {hint.place}"
                on.click={@is_rewording = true}
              >
                "Reword"
              </button>
            }
            if hint.may_withdraw {
              <button
                class="link"
                aria-label="Withdraw hint {hint.place}"
                on.click={await withdraw()}
              >
                "Withdraw"
              </button>
            }
          </span>
        </div>
      }
    </div>
  </li>
}

view Share(hint: ShownHint) {
  if hint.comparisons == 0 {
    <span class="share badge">"Not compared yet"</span>
  } else {
    <span class="share">
      <span class="meter" aria-hidden="true">
        <span style.width="{100 * hint.gave_more / hint.comparisons}%"></span>
      </span>
      "Gave away more in {hint.gave_more} of {hint.comparisons}"
    </span>
  }
}

view Reworder(quote: Quote, on.close) {
  var draft = Draft.of(quote.text)

  <form
    edits={edit @draft}
    key={quote.id}
    on.submit={
      await Server.hints.reword(quote.id, form)
      on.close()
    }
  >
    <ProseField label="New wording" typed={@draft.text()} value={edit @draft} required autofocus/>
    <footer>
      <button type="button" on.click={on.close()}>"Cancel"</button>
      <button class="primary">"Save"</button>
    </footer>
  </form>
}

view CompareInvitation(puzzle_id: Text, pairs_left: Int) {
  <div class="card stack invitation">
    if pairs_left == 0 {
      <p>"You've judged every pair."</p>
      <a class="button" href="/puzzles/{puzzle_id}/compare">"Review your judgments"</a>
    } else {
      <p>"You have {pairs_left.with_noun("pair", "pairs")} left to judge."</p>
      <a class="button primary" href="/puzzles/{puzzle_id}/compare">
        <Icon name={icons.scale}/>"Compare hints"
      </a>
    }
  </div>
}

view NewHint(puzzle_id: Text) {
  var draft = Draft<HintText>.blank()

  <h2 id="write">"Write a hint"</h2>
  <form
    edits={edit @draft}
    key={puzzle_id}
    on.submit={
      _ = await Server.hints.write(puzzle_id, form)
      form.reset()
      toasts.show("Your hint stays at the end of the ladder until it's compared.", kind: :success)
    }
  >
    <ProseField
      label="What would have nudged you along?"
      typed={@draft.text()}
      value={edit @draft}
      required
      autofocus={router.fragment() == "write"}
    />
    <footer><button>"Add hint"</button></footer>
  </form>
}
