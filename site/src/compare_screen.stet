// A solver judges one pair of hints after another. Authors and shares aren't shown here, so that
// only the words count.
import calls { Seen }
import icons { Icon }
import ../../src/comparing { Choice }
import ../../src/hints { Quote, ShownHint }
import ../../src/puzzles
import ./layout { CircleLayout }
import ./pairs { Pair }
import ./prose { Prose }

view CompareScreen(id: Text) at "/puzzles/{id}/compare" in CircleLayout {
  live puzzle = await Server.puzzles.one(id)
  live ladder = await Server.hints.all(id)
  live choices = await Server.comparing.mine(id)

  <title>"Compare hints"</title>
  <header>
    <hgroup>
      <a class="back" href="/puzzles/{id}"><Icon name={icons.arrow_left}/>{@puzzle.title}</a>
      <h1>"Which gives away more?"</h1>
    </hgroup>
  </header>
  <div class="statement"><Prose text={@puzzle.statement}/></div>
  match @ladder {
    none => <p class="empty">"You can compare hints once you've solved the puzzle."</p>
    some([] | [_]) => <p class="empty">"It takes two hints to make a pair."</p>
    some(ladder) => <Judging puzzle_id={id} ladder={ladder} choices={@choices}/>
  }
  if @ladder is some(ladder) {
    <PastChoices puzzle_id={id} ladder={ladder} choices={pairs.still_counting(ladder, @choices)}/>
  }
}

fn find_quote(ladder: [ShownHint], id: Str) -> Quote? {
  ladder.first_where(hint => hint.quote.id == id)?.quote
}

view Judging(puzzle_id: Text, ladder: List<ShownHint>, choices: List<Choice>) {
  var skipped = List<Pair>()
  var pinned: Pair? = none
  live unjudged = pairs.unjudged(ladder, choices)
  live queue = @unjudged.filter(pair => not @skipped.has(pair))
  live current = if @pinned is some(pair) and @queue.has(pair) { @pinned } else { @queue.first() }
  live total = ladder.size * (ladder.size - 1) / 2
  live done = @total - @unjudged.size

  // Other people's judgments reorder the queue, but mustn't swap the pair that's being read.
  task pin {
    restart on @current

    @pinned = @current
  }

  <div class="stack" tabindex="-1">
    if @current is some(pair) {
      (left_id, right_id) = pair.sides()
      if (find_quote(ladder, left_id), find_quote(ladder, right_id)) is (some(left), some(right)) {
        <Duel key={pair} puzzle_id={puzzle_id} left={left} right={right}/>
      }
    } else {
      <div class="empty">
        if @unjudged.is_empty() {
          <p>"You've judged every pair. Thank you!"</p>
        } else {
          <button on.click={@skipped.clear()}>"Go back to the pairs you skipped"</button>
        }
        <a class="button primary" href="/puzzles/{puzzle_id}">"See the ladder"</a>
      </div>
    }
    <div class="row">
      <progress aria-label="Pairs judged" max={@total} value={@done}></progress>
      <span class="muted" role="status">
        "{@done} of {@total.with_noun("pair", "pairs")} judged"
      </span>
      if @current is some(pair) {
        <button class="end" on.click={@skipped.push(pair)}>"Too close to call"</button>
      }
    </div>
  </div>
}

view Duel(puzzle_id: Text, left: Quote, right: Quote) {
  live on_left = calls.deciding_on(left)
  live on_right = calls.deciding_on(right)

  <div class="duel">
    <Contender
      side="first"
      quote={left}
      on.choose={await Server.comparing.judge(puzzle_id, @on_left.seen, @on_right.seen)}
    />
    <span class="or">"or"</span>
    <Contender
      side="second"
      quote={right}
      on.choose={await Server.comparing.judge(puzzle_id, @on_right.seen, @on_left.seen)}
    />
  </div>
}

view Contender(side: Str, quote: Quote, on.choose) {
  <div class="card">
    <Prose text={quote.text}/>
    <button aria-label="This gives away more: the {side} hint" on.click={await on.choose()}>
      "This gives away more"
    </button>
  </div>
}

view PastChoices(puzzle_id: Text, ladder: List<ShownHint>, choices: List<Choice>) {
  if choices.is_empty() { return }
  <section>
    <h2>"Your judgments"</h2>
    <ul class="choices" tabindex="-1">
      for choice in choices key Pair(choice.gave_more, choice.gave_less) {
        more = find_quote(ladder, choice.gave_more)
        less = find_quote(ladder, choice.gave_less)
        <li>
          <JudgedHint label="Gives away more" quote={more}/>
          <JudgedHint label="Gentler" quote={less}/>
          <div class="row">
            if (more, less) is (some(higher), some(lower)) {
              <button class="small" on.click={await swap(puzzle_id, higher, lower)}>"Swap"</button>
            }
            <button
              class="small ghost"
              on.click={await Server.comparing.take_back(puzzle_id, choice)}
            >
              "Take back"
            </button>
          </div>
        </li>
      }
    </ul>
  </section>
}

view JudgedHint(label: Str, quote: Quote?) {
  <div>
    <small class="muted">{label}</small>
    match quote {
      some(hint) => <Prose text={hint.text}/>
      none => <p class="muted">"A withdrawn hint"</p>
    }
  </div>
}

fn swap(puzzle_id: Text, more: Quote, less: Quote) {
  // allow(unchecked-edit): a hint that has been judged can't be reworded.
  await Server.comparing.judge(puzzle_id, Seen.of(less), Seen.of(more))
}
