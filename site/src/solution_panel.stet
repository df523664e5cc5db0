// A member's own solutions to a puzzle, and the form for sending one.
import editing { Draft }
import icons { Icon }
import ../../src/rows { Work }
import ../../src/solutions { ShownSolution }
import ./layout { Field }
import ./prose_field { ProseField }
import ./solution_card { SolutionCard }

pub view SolutionPanel(puzzle_id: Text, attempts: List<ShownSolution>, may_send: Bool) {
  <section class="stack" aria-label="Your solution">
    <hgroup>
      <h2>"Your solution"</h2>
      <p class="facts">
        <span><Icon name={icons.lock}/>" Only you and the leaders see this."</span>
      </p>
    </hgroup>
    for solution in attempts { <OwnSolution puzzle_id={puzzle_id} solution={solution}/> }
    if may_send { <NewSolution puzzle_id={puzzle_id}/> }
  </section>
}

view OwnSolution(puzzle_id: Text, solution: ShownSolution) {
  var is_revising = false

  if @is_revising and solution.mark is none {
    <Reviser puzzle_id={puzzle_id} solution={solution} on.close={@is_revising = false}/>
  } else {
    <SolutionCard solution={solution}>
      if solution.mark is none {
        <div class="row">
          <button class="small" on.click={@is_revising = true}>"Revise"</button>
        </div>
      }
    </SolutionCard>
  }
}

view NewSolution(puzzle_id: Text) {
  var draft = Draft<Work>.blank()

  <form
    class="card"
    edits={edit @draft}
    key={puzzle_id}
    on.submit={
      await Server.solutions.send(puzzle_id, form)
      form.reset()
    }
  >
    <WorkFields work={edit @draft}/>
    <footer><button class="primary">"Send to the leader"</button></footer>
  </form>
}

view Reviser(puzzle_id: Text, solution: ShownSolution, on.close) {
  var draft = Draft.of(solution.work)

  <form
    class="card"
    edits={edit @draft}
    key={solution.attempt}
    on.submit={
      await Server.solutions.revise(puzzle_id, solution.attempt, form)
      on.close()
    }
  >
    <WorkFields work={edit @draft}/>
    <footer>
      <button type="button" on.click={on.close()}>"Cancel"</button>
      <button class="primary">"Save"</button>
    </footer>
  </form>
}

view WorkFields(edit work: Draft<Work>) {
  <Field label="Answer" value={edit @work.answer} required autocomplete="off"/>
  <ProseField
    label="How you counted"
    typed={@work.reasoning.text()}
    value={edit @work.reasoning}
    required
  />
}
