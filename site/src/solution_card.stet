// One attempt at a puzzle, with its mark if it has one.
import widgets/relative_time { RelativeTime }
import ../../src/solutions { ShownSolution }
import ./prose { Prose }

pub view SolutionCard(solution: ShownSolution, children: view()) {
  <div class="card stack solution">
    <p class="facts">
      <b>"Attempt {solution.attempt}"</b>
      <RelativeTime at={solution.sent_at} is_past={true}/>
      match solution.mark?.verdict {
        none => <span class="badge end">"Waiting to be marked"</span>
        some(:not_yet) => <span class="badge warning end">"Not yet"</span>
        some(:correct) => <span class="badge success end">"Correct"</span>
      }
    </p>
    <div class="answer"><Prose text={solution.work.answer}/></div>
    <Prose text={solution.work.reasoning}/>
    if solution.mark is some(mark) and not mark.comment.is_blank() {
      <blockquote>
        <small class="muted">{mark.marker}</small> <Prose text={mark.comment}/>
      </blockquote>
    }
    children()
  </div>
}
