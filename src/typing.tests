// Whatever someone has written and not yet saved has to outlast a look at something else.
import test_tabs { BrowserTab, css }
import server/scenarios
import ./hands { raise_hand }
import ./hints { written }
import ./main { play }
import ./people { invited }
import ./setups { Pupils }
import ./solutions { hand_in }

with scenarios

// Every field that takes more than a line. `opener` is the button that shows it, if one has to.
table Field  | label: Str                          | opener: Str {
  statement  | "Puzzle"                            | ""
  answer_key | "Answer key, for leaders only"      | ""
  solution   | "How you counted"                   | ""
  revision   | "How you counted"                   | "Revise"
  comment    | "Comment (optional)"                | ""
  hint       | "What would have nudged you along?" | ""
  rewording  | "New wording"                       | "Reword hint 2"
  note       | "Where are you stuck? (optional)"   | ""
  new_note   | "Your note"                         | "Reword your note"
  question   | "Your question"                     | ""
}

// Lea was made a leader while her solution was waiting, so her screen has all three tabs.
fn screen_with(field: Field) -> BrowserTab {
  (Pupils { leader, bo, bo_id, puzzle_id, hint, .. }, (lea, lea_id)) = (Pupils(), invited("lea"))
  hand_in(lea, puzzle_id)
  leader.send(Server.people.set_role(lea_id, :leader))
  _ = written(lea, puzzle_id, "Draw it.")
  if field is :new_note { raise_hand(bo, puzzle_id) }
  tab = match field {
    :statement => lea.open_tab("/new-puzzle")
    :answer_key => lea.open_tab("/puzzles/{puzzle_id}/edit")
    :solution | :note | :new_note => bo.open_tab("/puzzles/{puzzle_id}")
    :revision | :hint | :rewording => lea.open_tab("/puzzles/{puzzle_id}")
    :comment => leader.open_tab("/marking/{puzzle_id}/{lea_id}")
    :question => bo.open_tab("/questions/{hint.id}/{bo_id}")
  }

  if field is :revision { tab.click("Your work") }
  if field.opener != "" { tab.click(field.opener) }
  tab
}

const unsaved = "Half a thought"

test "typing stays in its field through a look at every tab of its screen" with test_tabs {
  set_time_limit(2m)
  field = Field.all[each(0..Field.all.size)]
  play(() => {
    tab = screen_with(field)
    tab.type(field.label, unsaved)
    for label in tab.texts(css("[aria-selected=false]")) + tab.texts(css("[aria-selected=true]")) {
      tab.click(label)
    }

    expect tab.value(field.label) == unsaved
  })
}

// The page quotes what it can't put back, as when the field's button hasn't been pressed again.
test "typing is put back or quoted after a reload, or any other section and Back" with test_tabs {
  set_time_limit(5m)
  field = Field.all[each(0..Field.all.size)]
  play(() => {
    tab = screen_with(field)
    tab.resize(each(1280, 390), 800)
    tab.type(field.label, unsaved)
    link = each(0..=tab.count(css("nav a")))
    if link == 0 {
      tab.reload()
    } else {
      tab.click(css("nav a:nth-child({link})"))
      tab.back()
    }

    expect tab.screen().contains(unsaved)
  })
}
