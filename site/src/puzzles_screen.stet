// The first screen, which lists the circle's puzzles.
import icons { Icon }
import ../../src/account
import ../../src/puzzles { ShownPuzzle }
import ./heat { Paprikas }
import ./layout { CircleLayout }
import ./prose { Prose }
import ./standing { StandingBadge }

view PuzzlesScreen() at "/" in CircleLayout {
  live me = await Server.account.me()
  live all = await Server.puzzles.list()

  <title>"Puzzles"</title>
  <header>
    <h1>"Puzzles"</h1>
    if @me.is_leader {
      <a class="button primary" href="/new-puzzle"><Icon name={icons.plus}/>"Post a puzzle"</a>
    }
  </header>
  if @all.is_empty() { <p class="empty">"No puzzles have been posted yet."</p> }
  <ul class="puzzles">
    for puzzle in @all { <PuzzleCard puzzle={puzzle}/> }
  </ul>
}

view PuzzleCard(puzzle: ShownPuzzle) {
  <li class="card">
    <h2>
      <span class="numeral">"{puzzle.number}. "</span>
      <a href="/puzzles/{puzzle.id}">{puzzle.title}</a>
    </h2>
    <div class="preview"><Prose text={puzzle.statement}/></div>
    <p class="facts">
      <Paprikas heat={puzzle.heat}/>
      <span>
        if puzzle.solvers.is_empty() {
          "No solvers yet"
        } else {
          "{puzzle.solvers.size.with_noun("solver", "solvers")}"
        }
      </span>
      <span>{puzzle.hint_count.with_noun("hint", "hints")}</span>
      <StandingBadge standing={puzzle.standing}/>
    </p>
  </li>
}
