// Whatever interrupts an agent, the call that they then save has all that they had entered.
import test_tabs { BrowserTab, css }
import server/scenarios { TestClient, wait }
import ./account { joined, sign_in_by_form, signed_in }
import ./call_log
import ./desk { add_lists, details, log }
import ./main { play }
import ./lists

with scenarios, test_tabs

table Wiring | label: Str {
  unknown    | "Wiring unknown"
  c_wire     | "C wire"
  two_wires  | "Two wires"
}

type Interruption = reload | link_and_back | link_and_link | new_trait_and_reload

fn interrupt(tab: BrowserTab, lead: TestClient, how: Interruption, link: Str) {
  match how {
    :reload => tab.reload()
    :link_and_back => {
      tab.click("Calls")
      tab.back()
    }
    :link_and_link => for step in ["Calls", link] { tab.click(step) }
    :new_trait_and_reload => {
      _ = lead.send(Server.lists.add(:traits, "Furnace"))
      tab.reload()
      if tab.is_visible("Continue here") { tab.click("Continue here") }
    }
  }
}

// The last click counts. The first is there since changing an answer takes another path.
fn enter(tab: BrowserTab, first: Wiring, last: Wiring, note: Str) {
  for choice in ["No heat", first.label, "4.2", last.label] { tab.click(choice) }
  if not note.is_empty() { tab.type("Note", note) }
}

test "a new call outlasts any interruption" (
  first: Wiring,
  last: Wiring,
  has_note: Bool,
  follows_another: Bool,
) {
  set_time_limit(3m)
  how = each(Interruption.all)
  play(() => {
    (lead, note) = (add_lists(), if has_note { "Ring back" } else { "" })
    tab = lead.open_tab("/log")
    if follows_another {
      for step in ["Restarts", "4.1", "Log this call"] { tab.click(step) }
    }

    enter(tab, first, last, note)
    interrupt(tab, lead, how, "Log a call")
    tab.click("Log this call")
    expect lead.send(Server.call_log.one(if follows_another { 2 } else { 1 })).details
      == details(lead, "No heat", [last.label, "4.2"], note)
  })
}

test "a correction outlasts any interruption" (first: Wiring, last: Wiring, has_note: Bool) {
  set_time_limit(3m)
  how = each(Interruption.all)
  play(() => {
    (lead, note) = (add_lists(), if has_note { "Ring back" } else { "" })
    log(lead, 1, "Restarts", ["C wire", "4.1"])
    tab = lead.open_tab("/calls/1")
    enter(tab, first, last, note)
    interrupt(tab, lead, how, "#1")

    // The first press only points out that the call has a new trait.
    if how is :new_trait_and_reload { tab.click("Save changes") }
    tab.click("Save changes")
    expect lead.send(Server.call_log.one(1)).details
      == details(lead, "No heat", [last.label, "4.2"], note)
  })
}

test "an unsent note is erased when its author signs out" {
  play(() => {
    _ = add_lists()
    tab = joined("ann").open_tab("/log")
    tab.type("Note", "Mrs. Okafor")
    for step in ["Account", "Sign out"] { tab.click(step) }
    sign_in_by_form(tab, "ann", "a-password")
    tab.click("Log a call")
    expect tab.value("Note") == "" and not tab.screen().contains("Okafor")
  })
}

test "once a session has ended, a reload erases its half-entered call, but a sign-in keeps it" {
  is_reloaded = each(false, true)
  play(() => {
    (_, ann) = (add_lists(), joined("ann"))
    tab = ann.open_tab("/log")
    tab.type("Note", "Mrs. Okafor")
    signed_in("ann").send(Server.account.change_password("a-password", "another-password"))
    wait(1m)
    if is_reloaded { tab.reload() }
    sign_in_by_form(tab, "ann", "another-password")
    expect tab.value("Note") == if is_reloaded { "" } else { "Mrs. Okafor" }
  })
}

test "a deleted call leaves no correction behind" {
  play(() => {
    lead = add_lists()
    log(lead, 1, "Restarts", [])
    tab = lead.open_tab("/calls/1")
    tab.type("Note", "Mrs. Okafor")
    for step in ["Delete this call", "Delete it"] { tab.click(step) }
    tab.visit("/calls/1")
    expect not tab.screen().contains("Okafor")
  })
}
