// Starts the server on a desk that was saved before names were checked for flaws, and before the
// senders of invitations were recorded.
import calls { Edit }
import test_tabs { css }
import server/members
import server/private_rows { Private }
import server/rules
import server/saved_state
import server/scenarios { start }
import server/store
import ../share/contrast { Condition }
import ./account { signed_in }
import ./issues { issue_named }
import ./lists { restore, retire }
import ./main { settings_for_scenes }
import ./people { invited }
import ./state { Call, CallIndexes, Entry, EntryIndexes, Issue, NoteText, UserName }

with scenarios, test_tabs

// The tables as they were then, with none of the rules.
type EarlierState {
  names: store.Table<Text, UserName> = store.Table(),
  entries: store.Table<Int, Entry, store.InMemory, EntryIndexes> = store.Table(),
  calls: store.Table<Int, Call, store.InMemory, CallIndexes> = store.Table(),
  notes: store.Table<Int, Private<NoteText>> = store.Table(),
  issues: store.Table<Text, Issue> = store.Table(),
  last_call_number: Int = 0,
}

EarlierState is store.Tables

EarlierState is saved_state.Stored {
  keeps_members = true
  keeps_jobs = true

  fn rules(_before: EarlierState, _after: EarlierState, edit _tx: saved_state.Tx) {}
}

const earlier = saved_state.Database<EarlierState>.new()

fn save_earlier_desk() {
  with saved_state.Store = earlier.open(state.store_options) {
    earlier.change(rules.no_caller(), (db, tx) => {
      db.entries.insert(1, Entry { list: :complaints, name: "Restarts" })
      db.entries.insert(2, Entry { list: :traits, name: "Software" })
      db.entries.insert(3, Entry { list: :values_of(2), name: "4.2" })
      db.entries.insert(4, Entry { list: :values_of(2), name: "4.2\u{2800}" })
      setup = Map.of([2], id => (id, 4))
      db.calls.insert(1, Call { agent_id: "ann", logged_at: tx.now, complaint_id: 1, setup })
      db.last_call_number = 1
      db.names.insert("ann", "Ann\u{2800}")
      flo = members.add_account(edit tx, "flo@example.com", members.no_password(), earlier)
      db.names.insert(flo.id, "Flo\u{200e}")
      db.issues.insert("a", Issue {
        complaint_id: 1,
        conditions: [Condition(2, 4)],
        name: "Power\ndip",
        advice: "",
      })
    })
  }
}

fn either_release() -> u8 {
  if Env.get("RELEASE") != "earlier" { return main.main() }
  save_earlier_desk() catch e { panic("{e}") }
  0
}

fn play_after_upgrade(scene: fn()) {
  settings = settings_for_scenes() + ["RELEASE=earlier"]
  scenarios.run(either_release, autostart: false, settings: settings, () => {
    start([])
    start(["RELEASE=this"])
    scene()
  })
}

test "names that are already saved keep working, and can be put right" {
  play_after_upgrade(() => {
    lead = signed_in("lead")
    tab = lead.open_tab("/calls/1")
    expect tab.texts(css("dd")) == ["Restarts", "4.2\u{2800}"]
      and tab.screen().contains("Ann\u{2800}")

    retire(lead, "4.2\u{2800}")
    restore(lead, "4.2\u{2800}")
    _ = lead.send(Server.lists.rename(4, Edit.of("4.2\u{2800}", "4.2\u{2800}")))
    expect lead.send(Server.lists.rename(4, Edit.of("4.2\u{2800}", "4.3\u{2800}"))) fails e
      and e.kind is :invalid
    expect lead.send(Server.lists.rename(4, Edit.of("4.2\u{2800}", "4.2b"))) == "4.2b"

    tab.visit("/issues")
    tab.click(css(".issue button"))
    tab.click("Edit")
    tab.type("Advice for agents", "Ring back")
    tab.click("Save")
    expect issue_named(lead, "Power\ndip").description.advice == "Ring back"
  })
}

test "an invitation with no recorded sender stays, until it's sent again" {
  play_after_upgrade(() => {
    (lead, (di, di_id)) = (signed_in("lead"), invited("di", :lead))
    lead.send(Server.people.set_role(di_id, :agent))
    expect lead.send(Server.people.list()).count(it => it.is_invited) == 1
    lead.send(Server.people.set_role(di_id, :lead))
    di.send(Server.people.invite("Flo\u{200e}", "flo@example.com", :agent))
    lead.send(Server.people.set_role(di_id, :agent))
    expect lead.send(Server.people.list()).count(it => it.is_invited) == 0
  })
}
