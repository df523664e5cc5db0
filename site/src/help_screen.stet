// The puzzles where a solver is needed, with the most pressing first.
import icons { Icon }
import widgets/relative_time { RelativeTime }
import ../../src/helping { Need }
import ./layout { CircleLayout }

view HelpScreen() at "/help-out" in CircleLayout {
  live needs = await Server.helping.list()

  <title>"Help out"</title>
  <header>
    <hgroup>
      <h1>"Help out"</h1>
      <p>"Puzzles you've solved where a hand is waiting, or hints need more comparing."</p>
    </hgroup>
  </header>
  if @needs.is_empty() {
    <p class="empty">"No puzzle that you've solved needs your help for now."</p>
  }
  <ol class="needs" tabindex="-1">
    for need in @needs { <NeedRow need={need}/> }
  </ol>
}

view NeedRow(need: Need) {
  <li class="card">
    <div class="stack">
      <h2>
        <span class="numeral">"{need.number}. "</span>
        <a href="/puzzles/{need.puzzle_id}">{need.title}</a>
      </h2>
      <p class="facts">
        <span
          class="figure"
          class.badge={need.waiting_hands > 0}
          class.warning={need.waiting_hands > 0}
        >
          {need.waiting_hands.with_noun("waiting hand", "waiting hands")}
        </span>
        <span class="figure">{need.needy_pairs.with_noun("pair", "pairs")} " to compare"</span>
        if need.waiting_since is some(since) {
          <span>"First raised " <RelativeTime at={since} is_past={true}/></span>
        }
      </p>
      if need.needs_second { <p>"Its only hint needs a second to be compared with."</p> }
    </div>
    <div class="row">
      if need.needs_hint or need.needs_second {
        <a
          class="button"
          href="/puzzles/{need.puzzle_id}#write"
          aria-label="Write a hint for puzzle {need.number}"
        >
          <Icon name={icons.pencil}/>"Write a hint"
        </a>
      }
      if need.needy_pairs > 0 {
        <a
          class="button"
          href="/puzzles/{need.puzzle_id}/compare"
          aria-label="Compare hints for puzzle {need.number}"
        >
          <Icon name={icons.scale}/>"Compare hints"
        </a>
      }
    </div>
  </li>
}
