// The screens where a leader posts a puzzle or corrects one.
import calls
import editing { Draft }
import router
import widgets/dialog
import ../../src/account
import ../../src/posting { Wording }
import ../../src/rows { Heat }
import ./heat { heat_label }
import ./layout { CircleLayout, Field }
import ./prose_field { ProseField }

view NewPuzzle() at "/new-puzzle" in CircleLayout {
  live me = await Server.account.me()
  var draft = Draft<Wording>.blank()

  <title>"Post a puzzle"</title>
  <h1>"Post a puzzle"</h1>
  if not @me.is_leader {
    <p class="empty">"Only a leader can post a puzzle."</p>
    return
  }
  <form
    class="card sheet"
    edits={edit @draft}
    key={1}
    on.submit={
      id = await Server.posting.post(form)
      router.push("/puzzles/{id}")
    }
  >
    <WordingFields wording={edit @draft}/>
    <footer>
      <button type="button" on.click={router.push("/")}>"Cancel"</button>
      <button class="primary">"Post"</button>
    </footer>
  </form>
}

view EditPuzzle(id: Text) at "/puzzles/{id}/edit" in CircleLayout {
  live saved = await Server.posting.wording(id)
  var draft = Draft.of(@saved)
  live decision = calls.deciding_on(@saved)

  fn delete() {
    if await dialog.confirm("Delete “{@saved.title}”?", accept: "Delete", is_destructive: true) {
      await Server.posting.delete(id, @decision.seen)
      router.push("/")
    }
  }

  <title>"Edit a puzzle"</title>
  <h1>"Edit a puzzle"</h1>
  <form
    class="card sheet"
    edits={edit @draft}
    key={id}
    on.submit={
      await Server.posting.update(id, form)
      router.push("/puzzles/{id}")
    }
  >
    <WordingFields wording={edit @draft}/>
    <footer>
      <button type="button" class="ghost danger" on.click={await delete()}>"Delete puzzle"</button>
      <button type="button" class="end" on.click={router.push("/puzzles/{id}")}>"Cancel"</button>
      <button class="primary">"Save"</button>
    </footer>
  </form>
}

view WordingFields(edit wording: Draft<Wording>) {
  <Field label="Title" value={edit @wording.title} required/>
  <ProseField
    label="Puzzle"
    typed={@wording.statement.text()}
    value={edit @wording.statement}
    required
  />
  <label>
    "Difficulty"
    <select value={edit @wording.heat}>
      for heat in Heat.all key heat { <option value={heat}>{heat_label(heat)}</option> }
    </select>
  </label>
  <ProseField
    label="Answer key, for leaders only"
    typed={@wording.answer_key.text()}
    value={edit @wording.answer_key}
  />
}
