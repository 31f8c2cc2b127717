import calls { Edit }
import test_tabs { BrowserTab, css }
import server/scenarios { TestClient, wait }
import ./account { joined, signed_in }
import ./call_log
import ./desk { add_lists, details, log }
import ./findings { Report }
import ./issues { erase, mark, record_as, record_power_dip }
import ./lists { entry_named, restore, retire }
import ./main { play }
import ./samples

with scenarios, test_tabs

fn report_on(user: TestClient, complaint: Str) -> Report {
  user.send(Server.findings.report(entry_named(user, complaint).id, :ever))
    else panic("it's listed")
}

// How many calls are set aside, and how many are counted.
pub fn split(user: TestClient) -> (Int, Int) {
  report = report_on(user, "Restarts")
  (report.set_aside.calls, report.overall.calls)
}

fn headline(user: TestClient, complaint: Str) -> Text {
  found = report_on(user, complaint).headline else return "nothing"
  catalog = user.send(Server.lists.all())
  names = found.conditions.map(it => catalog.name_of(it.value_id)).join(" + ")
  (inside, rest) = (found.contrast.inside, found.contrast.outside)
  "{found.evidence.name} {names}: {inside.hits} of {inside.calls}, {rest.hits} of {rest.calls}"
}

fn notice(tab: BrowserTab) -> Text { tab.texts(css(".set-aside")).join(" | ") }

test "the findings look past an issue, and a card's link opens just the calls that it counts" {
  play(() => {
    _ = record_power_dip()
    tab = joined("ann").open_tab("/")
    expect notice(tab) == "The figures leave out 166 calls, set aside by known issues."
    expect tab.texts(css(".status")) == ["The figures include 734 made-up calls."]
    expect tab.is_visible("Restarts 98 calls")
      and tab.is_visible("Nothing sets these calls apart yet")
    tab.click("Wi-Fi drops 195 calls")
    expect tab.texts(css(".headline em")) == ["Router: Mesh"]
    expect tab.texts(css("#singles .tally"))[..2] == ["59 of 131", "43 of 270"]

    tab.click("See the 59 calls")
    expect tab.screen().contains("of 59")
      and notice(tab).starts_with("This leaves out 7 matching calls")
    tab.click("known issues")
    expect tab.address() == "/issues"
    tab.click("Calls")
    expect tab.screen().contains("of 900") and notice(tab) == ""
  })
}

test "the grid looks past an issue too, and so does its link" {
  play(() => {
    tab = record_power_dip().open_tab("/compare")
    expect notice(tab) == "The figures leave out 166 calls, set aside by known issues."
    expect tab.is_disabled("4.2 with No C-wire: 0 of 0")
    tab.click("Include known issues")
    tab.click("4.2 with No C-wire: 44 of 66")
    tab.click("See the 44 calls with both")
    expect tab.screen().contains("of 44") and notice(tab) == ""
  })
}

test "the switch brings the old figures back, and is kept across complaints, periods and screens" {
  play(() => {
    tab = record_power_dip().open_tab("/")
    tab.click("Include known issues")
    tab.reload()
    expect notice(tab) == "The figures include 166 calls otherwise set aside by known issues."
    expect tab.texts(css(".headline em")) == ["Software: 4.2", "Wiring: No C-wire"]
    expect tab.texts(css("#pairs .tally"))[..2] == ["44 of 66", "76 of 572"]
    tab.click("Restarts 174 calls")
    tab.type("Period", "Last 90 days")
    tab.click(css("#pairs article:nth-of-type(1) a", text: "Compare these traits"))
    expect tab.is_checked("Include known issues") and tab.is_visible("4.2 with No C-wire: 44 of 66")
    for screen in ["Findings", "Compare"] {
      tab.click(screen)
      expect tab.is_checked("Include known issues")
    }

    tab.click("Include known issues")
    tab.click("Findings")
    expect not tab.is_checked("Include known issues") and tab.is_visible("Restarts 98 calls")
  })
}

test "a call that two issues set aside counts once, and deleting both restores every figure" {
  play(() => {
    lead = signed_in("lead")
    lead.send(Server.samples.set_up(true))
    complaints = lead.send(Server.lists.all()).complaints
    at_first = complaints.map(it => report_on(lead, it.name))
    record_as(lead, "Power dip", "Restarts", ["4.2", "No C-wire"])
    expect headline(lead, "No heat") == "strong Standard: 53 of 270, 9 of 131"
    record_as(lead, "Mesh", "Wi-Fi drops", ["Mesh"])
    expect split(lead) == (630, 270) and headline(lead, "No heat") == "nothing"
    for name in ["Power dip", "Mesh"] { erase(lead, name) }
    expect complaints.map(it => report_on(lead, it.name)) == at_first
  })
}

test "a call in doubt is set aside, whatever its complaint, until a correction clears it" {
  play(() => {
    (_, ann) = (record_power_dip(), joined("ann"))
    log(ann, 1, "Restarts", ["4.2", "No C-wire"])
    log(ann, 1, "Restarts", ["4.2"])
    log(ann, 1, "No heat", ["4.2", "No C-wire"])
    log(ann, 1, "Restarts", ["4.1"])
    expect split(ann) == (169, 735)
    change = Edit.of(details(ann, "Restarts", ["4.2"]), details(ann, "Restarts", ["4.2", "C-wire"]))
    _ = ann.send(Server.call_log.update(902, change))
    expect split(ann) == (168, 736)
  })
}

test "a fault that persists comes back once its issue is marked fixed" {
  play(() => {
    lead = record_power_dip()
    mark(lead, "Power dip", true)
    log(lead, 5, "Restarts", ["4.2", "No C-wire"])
    log(lead, 5, "No heat", ["4.1", "C-wire"])
    expect split(lead) == (166, 744)
    expect headline(lead, "Restarts").ends_with(" 4.2 + No C-wire: 5 of 5, 76 of 577")
    mark(lead, "Power dip", false)
    expect split(lead) == (171, 739)
  })
}

test "a paused issue sets nothing aside" {
  play(() => {
    lead = record_power_dip()
    retire(lead, "Wiring")
    expect notice(lead.open_tab("/")) == "No calls are set aside by known issues."
    expect headline(lead, "Restarts").ends_with(" 4.2: 86 of 314, 73 of 506")
    restore(lead, "Wiring")
    retire(lead, "4.2")
    expect split(lead) == (166, 734)
  })
}

test "if all of a complaint's calls are set aside, both screens say so, and not that there are none" {
  play(() => {
    lead = record_power_dip()
    lead.send(Server.samples.remove())
    log(lead, 1, "Restarts", [])
    (tab, grid) = (lead.open_tab("/"), lead.open_tab("/compare"))
    only_call: Text = "The one call about “Restarts” in this period is set aside."
    expect tab.texts(css(".empty")) == [only_call]
    expect grid.texts(css(".empty"))
      == [only_call, "Apart from those set aside, no call in this period has both of these traits."]

    log(lead, 1, "Restarts", ["4.2"])
    wait(3s)
    expect tab.is_visible("All 2 calls about “Restarts” in this period are set aside.")
    tab.click("No heat 0 calls")
    expect tab.is_visible("No calls about this have been logged in this period.")
    tab.click("Include known issues")
    tab.click("Restarts 2 calls")
    expect tab.is_visible("In all, it's 2 of 2 calls (100%).")
  })
}

// The issues that are named under "Nothing sets these calls apart yet".
fn causes(tab: BrowserTab) -> List<Text> {
  expect tab.is_visible("Nothing sets these calls apart yet")
  tab.texts(css(".headline a"))
}

test "a panel with nothing to say names the complaint's issue, until that's marked fixed" {
  play(() => {
    lead = record_power_dip()
    tab = joined("ann").open_tab("/")
    expect causes(tab) == ["Power dip"]
      and tab.is_visible("This complaint already has a known issue: Power dip")
    tab.click("Power dip")
    expect tab.address() == "/issues"
    mark(lead, "Power dip", true)
    tab.click("Findings")
    expect causes(tab).is_empty() and not tab.screen().contains("already has")
  })
}

test "it names the oldest first, and none that's paused or another complaint's, or with the switch on" {
  play(() => {
    lead = add_lists()
    record_as(lead, "Sag", "Restarts", ["Two wires"])
    record_as(lead, "Cold", "No heat", ["4.2"])
    record_as(lead, "Crash", "Restarts", ["4.2"])
    log(lead, 1, "Restarts", ["C wire", "4.1"])
    tab = lead.open_tab("/")
    expect causes(tab) == ["Sag", "Crash"]
    expect tab.is_visible("This complaint already has known issues: Sag, Crash")
    tab.click("Include known issues")
    expect causes(tab).is_empty()
    tab.click("Include known issues")
    for name in ["Wiring", "4.2"] { retire(lead, name) }
    wait(3s)
    expect causes(tab) == ["Crash"]
  })
}

test "a panel that has a headline names no issue" {
  play(() => {
    lead = record_power_dip()
    record_as(lead, "Old firmware", "Wi-Fi drops", ["4.0"])
    tab = lead.open_tab("/?complaint={entry_named(lead, "Wi-Fi drops").id}")
    expect tab.texts(css(".headline em")) == ["Router: Mesh"] and tab.count(css(".headline a")) == 0
  })
}
