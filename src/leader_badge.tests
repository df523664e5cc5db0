// Anyone can type any name, so only the badge says who is a leader.
import calls { Edit }
import test_tabs { BrowserTab, css }
import server/members
import server/rules
import server/saved_state
import server/scenarios { TestClient, wait }
import server/store
import ./account { UserName, signed_in }
import ./hints { written }
import ./main { play, play_after }
import ./marking { solve }
import ./opening { open_one }
import ./people { invited }
import ./posting { posted }
import ./roles { Role }
import ./setups { Pupils }
import ./state

with scenarios

fn rename(member: TestClient, name: UserName) {
  _ = member.send(Server.account.rename(Edit.of(member.send(Server.account.me()).name, name)))
}

fn badges(tab: BrowserTab, place: Str) -> List<Text> { tab.texts(css("{place} .leader-badge")) }

test "a conversation's badge follows the asker's role, and not their name" with test_tabs {
  play(() => {
    pupils = Pupils()
    Pupils { leader, ann, bo, bo_id, hint, .. } = pupils
    pupils.say(bo, "What's the answer?")
    tab = ann.open_tab("/questions/{hint.id}/{bo_id}")
    for name in ["Admin", "Leader Admin", "Admin Leader"] {
      rename(bo, name)
      wait(20s)
      expect badges(tab, "main") == [] and tab.texts(css("h2")) == ["Member {name}, about Stairs"]
      expect tab.name_of(css(".inbox ul a")) == "Member {name}, Stairs"
    }

    rename(bo, "Admin")
    leader.send(Server.people.set_role(bo_id, each(Role.leader, Role.admin)))
    wait(20s)
    expect badges(tab, "h2") == ["Leader"] and badges(tab, ".inbox ul") == ["Leader"]
    expect tab.name_of(css(".inbox ul a")) == "Leader Admin, Stairs"
    expect badges(bo.open_tab("/questions/{hint.id}/{bo_id}"), "main") == []

    leader.send(Server.people.set_role(bo_id, :member))
    wait(20s)
    expect badges(tab, "main") == []
  })
}

// Which of the first two hints in a list have the badge.
fn with_badge(tab: BrowserTab, list: Str) -> List<Bool> {
  [1, 2].map(place => badges(tab, "{list} li:nth-child({place})") == ["Leader"])
}

test "a hint's badge follows its author's role, and isn't shown while comparing" with test_tabs {
  play(() => {
    (Pupils { leader, ann, ann_id, bo, puzzle_id, .. }, (lea, _)) =
      (Pupils(), invited("lea", :leader))
    rename(ann, "Admin")
    _ = written(leader, puzzle_id, "Draw it.")
    open_one(bo, puzzle_id)
    (bos, leas) = (bo.open_tab("/puzzles/{puzzle_id}"), lea.open_tab("/puzzles/{puzzle_id}"))
    for role in [Role.member, Role.leader, Role.member] {
      leader.send(Server.people.set_role(ann_id, role))
      wait(20s)
      expect with_badge(bos, ".opened") == [role is :leader, true]
      expect with_badge(leas, ".ladder") == [role is :leader, true]
    }

    bos.click(css(".opened li:nth-child(2) a"))
    expect badges(bos, "h2") == ["Leader"]
    leas.click("Compare hints")
    expect leas.count(css(".duel .prose")) == 2
    expect ["Admin", "Leader", "Member"].all(word => not leas.has_text(css("main"), word))
  })
}

// What a build saved before the leaders were listed.
type Earlier { names: store.Table<Text, UserName> = store.Table() }

Earlier is store.Tables

Earlier is saved_state.Stored {
  keeps_members = true
  keeps_jobs = true

  fn rules(_before: Earlier, _after: Earlier, edit _tx: saved_state.Tx) {}
}

// Lea is a leader, and Ann is a member.
fn earlier_main() {
  database = saved_state.Database<Earlier>.new()
  with saved_state.Store = database.open(state.store_options) {
    for (name, role) in [("lea", Role.leader), ("ann", Role.member)] {
      password = members.hash_password("a-password", database)
      database.change(rules.no_caller(), (db, tx) => {
        id = members.add_account(edit tx, "{name}@example.com", password, database).id
        members.confirm_address(
          edit tx,
          id,
          "{name}@example.com",
          members.allowed_by_app(),
          database,
        )
        members.set_role(edit tx, id, role.rank(), members.allowed_by_app(), database)
        db.names.insert(id, UserName(name))
      })
    }
  }
}

test "whoever was a leader under an earlier build has the badge, and nobody else" {
  play_after(earlier_main, () => {
    (lea, ann) = (signed_in("lea"), signed_in("ann"))
    puzzle_id = posted(lea)
    solve(ann, lea, puzzle_id)
    for solver in [copy lea, copy ann] { _ = written(solver, puzzle_id, "Draw it.") }
    ladder = lea.send(Server.hints.all(puzzle_id)) else never
    expect ladder.map(it => (it.author, it.is_by_leader)) == [("lea", true), ("ann", false)]
  })
}
