// The first screen, which lists the circle's puzzles.
import icons { Icon }
import router
import extra/data_table/pagination { Pagination }
import ../../src/account
import ../../src/hands { OwnHand }
import ../../src/hint_search { Match }
import ../../src/puzzles { Show, ShownPuzzle }
import ./hand_parts { HandBadge }
import ./heat { Paprikas }
import ./layout { CircleLayout }
import ./prose { Prose }
import ./standing { StandingBadge }

table show_label(show: Show) -> Str {
  :everything => "All"
  :unsolved   => "To solve"
  :solved     => "Solved"
}

view PuzzlesScreen(
  edit search: Text = "",
  edit show: Show = :everything,
  edit page: Int = 1,
) at "/" in CircleLayout {
  live me = await Server.account.me()
  live listing = await Server.puzzles.list(@search, @show, @page)
  live own_hands = await Server.hands.mine()

  <title>"Puzzles"</title>
  <header>
    <hgroup>
      <h1>"Puzzles"</h1>
      if not @me.is_leader and @listing.total > 0 {
        <p>"You've solved {@listing.solved_count} of {@listing.total}."</p>
      }
    </hgroup>
    if @me.is_leader {
      <a class="button primary" href="/new-puzzle"><Icon name={icons.plus}/>"Post a puzzle"</a>
    }
  </header>
  if @listing.total == 0 {
    <p class="empty">"No puzzles have been posted yet."</p>
    return
  }
  if not @own_hands.is_empty() { <OwnHands own={@own_hands}/> }
  <div class="row">
    <input
      type="search"
      aria-label="Search the puzzles"
      placeholder="Search"
      value={edit @search}
      on.input={@page = 1}
    />
    if not @me.is_leader {
      <div class="segmented" role="group" aria-label="Show">
        for choice in Show.all key choice {
          <button aria-pressed={choice == @show} on.click={(@show, @page) = (choice, 1)}>
            {show_label(choice)}
          </button>
        }
      </div>
    }
  </div>
  if @listing.puzzles.is_empty() { <p class="empty">"No puzzles match."</p> }
  <ul class="puzzles">
    for puzzle in @listing.puzzles { <PuzzleCard puzzle={puzzle}/> }
  </ul>
  if @listing.last_page > 1 {
    <Pagination page={@listing.page} page_count={@listing.last_page} on.change={@page = value}/>
  }
}

view OwnHands(own: List<OwnHand>) {
  <div class="own-hands stack">
    <h2><Icon name={icons.hand}/>" Your raised hands"</h2>
    <ul class="list">
      for hand in own key hand.sighting.puzzle_id {
        <li>
          <div>
            <span class="numeral">"{hand.number}. "</span>
            <a href="/puzzles/{hand.sighting.puzzle_id}">{hand.title}</a>
          </div>
          <HandBadge state={hand.state}/>
        </li>
      }
    </ul>
  </div>
}

view PuzzleCard(puzzle: ShownPuzzle) {
  <li class="card">
    <h2>
      <span class="numeral">"{puzzle.number}. "</span>
      <a href="/puzzles/{puzzle.id}">{puzzle.title}</a>
    </h2>
    <div class="preview"><CardProse text={puzzle.statement} puzzle_id={puzzle.id}/></div>
    if puzzle.matching_hint is some(found) { <MatchingHint found={found} puzzle_id={puzzle.id}/> }
    <p class="facts">
      <Paprikas heat={puzzle.heat}/>
      <span class="solvers">
        if puzzle.solvers.is_empty() {
          "No solvers yet"
        } else {
          "{puzzle.solvers.size.with_noun("solver", "solvers")}"
        }
      </span>
      <span>{puzzle.hint_count.with_noun("hint", "hints")}</span>
      <StandingBadge standing={puzzle.standing}/>
    </p>
  </li>
}

// A click on a long formula doesn't reach the link that covers the rest of its card.
view CardProse(text: Str, puzzle_id: Text) {
  <div class="card-prose" role="presentation" on.click={router.push("/puzzles/{puzzle_id}")}>
    <Prose text={text}/>
  </div>
}

view MatchingHint(found: Match, puzzle_id: Text) {
  <figure class="matching-hint">
    <figcaption><Icon name={icons.lightbulb}/>"Found in a hint"</figcaption>
    <blockquote><CardProse text={found.text} puzzle_id={puzzle_id}/></blockquote>
    if found.more > 0 {
      <small>{found.more.with_noun("more hint matches", "more hints match")}</small>
    }
  </figure>
}
