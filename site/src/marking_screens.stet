// A leader's queue of solutions, beside the one that they're marking.
import calls
import icons { Icon }
import router
import widgets/dialog
import widgets/relative_time { RelativeTime }
import widgets/toasts
import ../../src/marking { Entry, Reading }
import ../../src/rows { Comment, Verdict }
import ./layout { CircleLayout }
import ./prose { Prose }
import ./prose_field { ProseField }
import ./solution_card { SolutionCard }

view MarkingLayout(children: view()) in CircleLayout {
  live queue = await Server.marking.queue()

  <title>"Marking"</title>
  <h1>"Marking"</h1>
  <div class="inbox">
    <div class="stack">
      <h2>"Waiting"</h2>
      if @queue.waiting.is_empty() { <p class="muted">"Everything has been marked."</p> }
      <Entries entries={@queue.waiting} aria-label="Waiting"/>
      if not @queue.marked.is_empty() {
        <h2>"Lately marked"</h2>
        <Entries entries={@queue.marked} aria-label="Lately marked"/>
      }
    </div>
    <article class="stack">children()</article>
  </div>
}

view Entries(entries: [Entry], ...ul) {
  <ul ...>
    for entry in entries key (entry.puzzle_id, entry.member_id, entry.attempt) {
      is_open = router.segments() == ["marking", entry.puzzle_id, entry.member_id]
      <li>
        <a
          href="/marking/{entry.puzzle_id}/{entry.member_id}"
          aria-label="{entry.member}, {entry.title}, attempt {entry.attempt}"
          aria-current={if is_open { "page" }}
        >
          <b>{entry.member}</b>
          match entry.verdict {
            none => <small><RelativeTime at={entry.sent_at} is_past={true}/></small>
            some(:correct) => <span class="badge success">"Correct"</span>
            some(:not_yet) => <span class="badge warning">"Not yet"</span>
          }
          <p>{entry.title}</p>
        </a>
      </li>
    }
  </ul>
}

view NothingOpen() at "/marking" in MarkingLayout {
  <p class="empty">"Choose a solution to read it beside your answer key."</p>
}

view ScriptScreen(
  puzzle_id: Text,
  member_id: Text,
) at "/marking/{puzzle_id}/{member_id}" in MarkingLayout {
  live script = await Server.marking.script(puzzle_id, member_id)

  <a class="back" href="/marking"><Icon name={icons.arrow_left}/>"All solutions"</a>
  <h2>"{@script.member} on " <a href="/puzzles/{puzzle_id}">{@script.title}</a></h2>
  <div class="statement stack">
    <Prose text={@script.statement}/>
    if not @script.answer_key.is_blank() {
      <div>
        <small class="muted">"Answer key"</small>
        <Prose text={@script.answer_key}/>
      </div>
    }
  </div>
  for solution in @script.attempts {
    <SolutionCard solution={solution}>
      if solution.mark is none and @script.is_own {
        <p class="muted">"This is your own solution, so another leader has to mark it."</p>
      } else if solution.mark is none {
        <MarkForm
          reading={Reading { puzzle_id, member_id, attempt: solution.attempt, work: solution.work }}
          member={@script.member}
        />
      }
    </SolutionCard>
  }
}

view MarkForm(reading: Reading, member: Text) {
  live decision = calls.deciding_on(reading)
  var comment = ""

  fn mark(verdict: Verdict) {
    typed = Comment.of(@comment) else fail calls.invalid("Keep the comment to 2,000 characters.")
    if verdict is :correct and not await confirm_correct(member) { return }
    await Server.marking.mark(@decision.seen, verdict, typed)
    toasts.show("{member}'s solution has been marked.", kind: :success)
    router.push("/marking")
  }

  <hr/>
  <form key={reading.attempt} on.submit={await mark(:correct)}>
    <ProseField label="Comment (optional)" typed={@comment} value={edit @comment}/>
    <footer>
      <button type="button" on.click={await mark(:not_yet)}>"Not yet"</button>
      <button class="primary"><Icon name={icons.check}/>"Mark correct"</button>
    </footer>
  </form>
}

fn confirm_correct(member: Str) -> Bool {
  await dialog.confirm(
    "Has {member} solved it?",
    detail: "They'll be able to read every hint, so this can't be undone.",
    accept: "Yes, it's correct",
  )
}
