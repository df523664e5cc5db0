// One puzzle.
import icons { Icon }
import locale
import ../../src/account
import ../../src/puzzles { ShownPuzzle }
import ../../src/solutions
import ./heat { Paprikas }
import ./layout { CircleLayout }
import ./prose { Prose }
import ./solution_panel { SolutionPanel }

view PuzzleScreen(id: Text) at "/puzzles/{id}" in CircleLayout {
  live me = await Server.account.me()
  live puzzle = await Server.puzzles.one(id)
  live attempts = await Server.solutions.mine(id)

  <title>{@puzzle.title}</title>
  <header>
    <Heading puzzle={@puzzle}/>
    if @me.is_leader {
      <a class="button" href="/puzzles/{id}/edit"><Icon name={icons.pencil}/>"Edit"</a>
    }
  </header>
  <div class="statement"><Prose text={@puzzle.statement}/></div>
  if not @me.is_leader {
    <SolutionPanel
      puzzle_id={id}
      attempts={@attempts}
      may_send={@puzzle.standing is :untried | :not_yet}
    />
  }
}

view Heading(puzzle: ShownPuzzle) {
  <hgroup>
    <h1><span class="numeral">"{puzzle.number}. "</span> {puzzle.title}</h1>
    <p class="facts">
      <Paprikas heat={puzzle.heat}/>
      <span>"Posted by {puzzle.poster} on {locale.moment_date(puzzle.posted_at)}"</span>
      if not puzzle.solvers.is_empty() { <span>"Solved by {locale.list(puzzle.solvers)}"</span> }
    </p>
  </hgroup>
}
