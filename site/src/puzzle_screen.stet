// One puzzle. What's below it depends on whether the member has solved it.
import icons { Icon }
import locale
import widgets/tabs
import ../../src/account
import ../../src/comparing
import ../../src/hands { OwnHand }
import ../../src/hints
import ../../src/opening { Climb }
import ../../src/puzzles { ShownPuzzle }
import ../../src/solutions { ShownSolution }
import ./climb_panel { ClimbPanel }
import ./heat { Paprikas }
import ./ladder_panel { LadderPanel }
import ./layout { CircleLayout }
import ./progress_panel { ProgressPanel }
import ./prose { Prose }
import ./solution_panel { SolutionPanel }

table Part | label: Str {
  ladder   | "Hint ladder"
  own_work | "Your work"
  members  | "Members"
}

view PuzzleScreen(id: Text) at "/puzzles/{id}" in CircleLayout {
  live me = await Server.account.me()
  live puzzle = await Server.puzzles.one(id)
  live attempts = await Server.solutions.mine(id)
  live ladder = await Server.hints.all(id)
  live choices = await Server.comparing.mine(id)
  live climb = await Server.opening.climb(id)
  live raised = await Server.hands.on_puzzle(id)
  live own_hands = await Server.hands.mine()
  live own_hand = @own_hands.first_where(hand => hand.sighting.puzzle_id == id)
  live parts = Part.all.filter(it => match it {
    :ladder => true
    :own_work => not @attempts.is_empty() or not @climb.opened.is_empty()
    :members => @me.is_leader
  })

  // Someone whose solution is marked correct as they watch stays with it, to read the comment.
  var chosen = if @ladder is none { Part.own_work } else { Part.ladder }

  // A change of role can take the chosen tab away.
  live part = if @parts.has(@chosen) { @chosen } else { Part.ladder }

  <title>{@puzzle.title}</title>
  <header>
    <Heading puzzle={@puzzle}/>
    if @me.is_leader {
      <a class="button" href="/puzzles/{id}/edit"><Icon name={icons.pencil}/>"Edit"</a>
    }
  </header>
  <div class="statement"><Prose text={@puzzle.statement}/></div>
  if @ladder is some(ladder) {
    <tabs.Tabs
      id="parts"
      aria-label="Parts"
      items={@parts}
      selected={@part}
      on.select={@chosen = value}
    >
      view label(item) { "{item.label}" }
    </tabs.Tabs>
    <tabs.Panel id="parts">
      // These two have forms, so they stay drawn, or a change of tab would lose what's typed.
      <div hidden={@part != :ladder}>
        <LadderPanel puzzle_id={id} ladder={ladder} choices={@choices} raised={@raised}/>
      </div>
      <div hidden={@part != :own_work}>
        <OwnWork puzzle={@puzzle} attempts={@attempts} climb={@climb} is_solved={true}/>
      </div>
      if @part == :members { <ProgressPanel puzzle_id={id}/> }
    </tabs.Panel>
  } else {
    <OwnWork puzzle={@puzzle} attempts={@attempts} climb={@climb} hand={@own_hand}/>
  }
}

view OwnWork(
  puzzle: ShownPuzzle,
  attempts: List<ShownSolution>,
  climb: Climb,
  hand: OwnHand? = none,
  is_solved: Bool = false,
) {
  live may_send = not is_solved and puzzle.standing != :waiting

  <div class="columns" style.--column-width="19rem">
    <ClimbPanel puzzle_id={puzzle.id} climb={climb} hand={hand} may_open={not is_solved}/>
    <SolutionPanel puzzle_id={puzzle.id} attempts={attempts} may_send={@may_send}/>
  </div>
}

view Heading(puzzle: ShownPuzzle) {
  <hgroup>
    <h1><span class="numeral">"{puzzle.number}. "</span> {puzzle.title}</h1>
    <p class="facts">
      <Paprikas heat={puzzle.heat}/>
      <span>"Posted by {puzzle.poster} on {locale.moment_date(puzzle.posted_at)}"</span>
      if not puzzle.solvers.is_empty() { <span>"Solved by {locale.list(puzzle.solvers)}"</span> }
    </p>
  </hgroup>
}
