// One puzzle. What's below it depends on whether the member has solved it.
import icons { Icon }
import locale
import widgets/tabs
import ../../src/account
import ../../src/comparing
import ../../src/hints
import ../../src/puzzles { ShownPuzzle }
import ../../src/solutions
import ./heat { Paprikas }
import ./ladder_panel { LadderPanel }
import ./layout { CircleLayout }
import ./prose { Prose }
import ./solution_panel { SolutionPanel }

table Part | label: Str {
  ladder   | "Hint ladder"
  own_work | "Your work"
}

view PuzzleScreen(id: Text) at "/puzzles/{id}" in CircleLayout {
  live me = await Server.account.me()
  live puzzle = await Server.puzzles.one(id)
  live attempts = await Server.solutions.mine(id)
  live ladder = await Server.hints.all(id)
  live choices = await Server.comparing.mine(id)
  live parts = Part.all.filter(it => it is :ladder or not @attempts.is_empty())

  // Someone whose solution is marked correct as they watch stays with it, to read the comment.
  var part = if @ladder is none { Part.own_work } else { Part.ladder }

  <title>{@puzzle.title}</title>
  <header>
    <Heading puzzle={@puzzle}/>
    if @me.is_leader {
      <a class="button" href="/puzzles/{id}/edit"><Icon name={icons.pencil}/>"Edit"</a>
    }
  </header>
  <div class="statement"><Prose text={@puzzle.statement}/></div>
  if @ladder is some(ladder) {
    <tabs.Tabs
      id="parts"
      aria-label="Parts"
      items={@parts}
      selected={@part}
      on.select={@part = value}
    >
      view label(item) { "{item.label}" }
    </tabs.Tabs>
    <tabs.Panel id="parts">
      match @part {
        :ladder => <LadderPanel puzzle_id={id} ladder={ladder} choices={@choices}/>
        :own_work => <SolutionPanel puzzle_id={id} attempts={@attempts} may_send={false}/>
      }
    </tabs.Panel>
  } else {
    <SolutionPanel
      puzzle_id={id}
      attempts={@attempts}
      may_send={@puzzle.standing is :untried | :not_yet}
    />
  }
}

view Heading(puzzle: ShownPuzzle) {
  <hgroup>
    <h1><span class="numeral">"{puzzle.number}. "</span> {puzzle.title}</h1>
    <p class="facts">
      <Paprikas heat={puzzle.heat}/>
      <span>"Posted by {puzzle.poster} on {locale.moment_date(puzzle.posted_at)}"</span>
      if not puzzle.solvers.is_empty() { <span>"Solved by {locale.list(puzzle.solvers)}"</span> }
    </p>
  </hgroup>
}
