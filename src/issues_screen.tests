import test_tabs { BrowserTab, css, open_tab }
import server/scenarios { day, kill, move_clock, start, wait }
import ./account { joined, signed_in }
import ./desk { log }
import ./issues { issue_named, mark, record_as, record_power_dip }
import ./lists { retire }
import ./main { play }
import ./samples

with scenarios, test_tabs

fn weeks(tab: BrowserTab) -> Text { tab.texts(css(".weeks li")).join(" ") }

test "an agent sees an issue's figures, and a visitor sees none of it" {
  play(() => {
    tab = joined("ann").open_tab("/issues")
    expect tab.has_text(css(".empty"), "There are no known issues.")
    _ = record_power_dip()
    wait(3s)
    expect tab.texts(css(".issue :is(h2, .badge, h3, p)")) == [
      "Power dip", "Open", "Complaint Restarts", "Software 4.2 + Wiring No C-wire",
      "Send a power adapter.", "Sets aside 166 calls.",
    ]
    expect tab.texts(css(".tally")) == ["44 of 66", "76 of 572"]
    expect weeks(tab) == "9 3 4 1 3 8 6 8"
    expect tab.count(css("main button")) == 0

    visitor = open_tab("/issues", browser: "visitor")
    expect visitor.is_visible("Password") and not visitor.screen().contains("Power dip")
  })
}

test "open issues come before fixed ones, each newest first, and each ignores the others" {
  play(() => {
    lead = record_power_dip()
    record_as(lead, "Mesh", "Wi-Fi drops", ["Mesh"])
    tab = lead.open_tab("/issues")
    expect tab.texts(css(".issue h2, .set-aside"))
      == ["Mesh", "Sets aside 571 calls.", "Power dip", "Sets aside 166 calls."]
    expect tab.texts(css(".tally"))[2..] == ["44 of 66", "76 of 572"]

    for name in ["Gas", "Oil"] { record_as(lead, name, "No heat", [name]) }
    for name in ["Oil", "Mesh"] { mark(lead, name, true) }
    wait(3s)
    expect tab.texts(css(".issue h2")) == ["Gas", "Power dip", "Oil", "Mesh"]
  })
}

test "a fixed issue has its date, and its bars before and since" {
  play(() => {
    lead = record_power_dip()
    mark(lead, "Power dip", true)
    expect lead.open_tab("/issues").texts(css(".tally"))
      == ["44 of 66", "76 of 572", "No calls", "No calls"]
    log(lead, 5, "Restarts", ["4.2", "No C-wire"])
    log(lead, 5, "No heat", ["4.1", "C-wire"])
    move_clock(day * 8)
    tab = signed_in("lead").open_tab("/issues")
    expect tab.texts(css(".issue .badge, .set-aside"))
      == ["Marked fixed on Mar 1, 2027", "Sets aside 166 calls."]
    expect tab.texts(css(".tally")) == ["44 of 66", "76 of 572", "5 of 5", "0 of 5"]
    expect weeks(tab).ends_with(" 0")
  })
}

test "an issue is paused by a retired trait, but not by a retired value or complaint" {
  play(() => {
    lead = record_power_dip()
    for name in ["4.2", "Restarts"] { retire(lead, name) }
    tab = lead.open_tab("/issues")
    expect tab.is_visible("Sets aside 166 calls.") and not tab.screen().contains("Paused")
    retire(lead, "Wiring")
    wait(3s)
    expect tab.is_visible("Sets aside 0 calls.") and tab.has_text(css(".issue .alert"), "Paused")
  })
}

test "an issue outlasts a restart, and the sample" {
  play(() => {
    lead = record_power_dip()
    kill()
    start([])
    tab = lead.open_tab("/issues")
    expect tab.texts(css(".issue h2, .tally")) == ["Power dip", "44 of 66", "76 of 572"]
    lead.send(Server.samples.remove())
    wait(3s)
    expect tab.texts(css(".issue h2, .tally, .set-aside"))
      == ["Power dip", "No calls", "No calls", "Sets aside 0 calls."]
    expect weeks(tab) == "0 0 0 0 0 0 0 0"
  })
}

fn start_recording(tab: BrowserTab, list: Str) {
  tab.click(css("#{list} article:nth-of-type(1) button", text: "Record as a known issue"))
}

test "a lead records a finding from its card, which then names the issue" {
  play(() => {
    (lead, ann) = (signed_in("lead"), joined("ann"))
    lead.send(Server.samples.set_up(true))
    expect not ann.open_tab("/").screen().contains("Record as")
    tab = lead.open_tab("/")
    start_recording(tab, "pairs")
    expect tab.is_visible("“Restarts” with Software: 4.2 and Wiring: No C-wire.")
    tab.type("Name", "Power dip")
    tab.type("Advice for agents", "Send a power adapter.")
    tab.click("Record it")
    expect tab.count(css("dialog")) == 0 and tab.is_visible("Restarts 98 calls")
    expect issue_named(ann, "Power dip").description.advice == "Send a power adapter."

    tab.click("Include known issues")
    expect tab.texts(css("#pairs article:nth-of-type(1) :is(.recorded, button)"))
      == ["Known issue: Power dip"]
    expect tab.count(css(".recorded")) == 1
    mark(lead, "Power dip", true)
    log(lead, 5, "Restarts", ["4.2", "No C-wire"])
    expect ann.open_tab("/").texts(css(".recorded")) == ["Known issue: Power dip, marked fixed"]
  })
}

test "a card names only its own complaint's issue" {
  play(() => {
    lead = signed_in("lead")
    lead.send(Server.samples.set_up(true))
    record_as(lead, "Cold", "No heat", ["4.2", "No C-wire"])
    expect lead.open_tab("/?include_issues=true").count(css(".recorded")) == 0
  })
}

test "a blank name, a taken one and advice of 1,001 characters are refused, and the typing stays" {
  play(() => {
    lead = record_power_dip()
    tab = lead.open_tab("/?complaint=2")
    start_recording(tab, "singles")
    refusals = [
      (" ", 0, "Enter a name of up to 60 characters."),
      ("power  DIP", 0, "There's already an issue called “Power dip”."),
      ("Mesh", 1001, "Keep the advice to 1,000 characters."),
    ]

    for (name, length, message) in refusals {
      tab.type("Name", name)
      tab.type("Advice for agents", "é".repeat(length))
      tab.click("Record it")
      expect tab.is_visible(message) and lead.send(Server.issues.all()).size == 1
    }

    // The card goes, and the dialog doesn't.
    lead.send(Server.samples.remove())
    wait(3s)
    tab.type("Advice for agents", "é".repeat(1000))
    tab.click("Record it")
    expect issue_named(lead, "Mesh").description.advice.char_count() == 1000
  })
}

fn manage(tab: BrowserTab, name: Str, choice: Str) {
  tab.click("Manage {name}")
  tab.click(choice)
}

test "a lead edits an issue, marks it fixed, reopens it, and deletes it after confirming" {
  play(() => {
    tab = record_power_dip().open_tab("/issues")
    manage(tab, "Power dip", "Edit")
    tab.type("Name", "Brownout")
    tab.type("Advice for agents", "Update to 4.3.")
    tab.click("Save")
    expect tab.texts(css(".issue :is(h2, .advice)")) == ["Brownout", "Update to 4.3."]
    manage(tab, "Brownout", "Mark fixed")
    expect tab.is_visible("Marked fixed on Mar 1, 2027")
    manage(tab, "Brownout", "Reopen")
    expect tab.texts(css(".issue :is(.badge, .tally)")) == ["Open", "44 of 66", "76 of 572"]

    manage(tab, "Brownout", "Delete")
    tab.click("Cancel")
    expect tab.count(css(".issue")) == 1
    manage(tab, "Brownout", "Delete")
    tab.click("Delete it")
    expect tab.count(css(".issue")) == 0
  })
}
