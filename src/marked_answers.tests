// Each trait on a call's form has exactly one answer marked, which is the one that would be saved.
import test_tabs { BrowserTab, css }
import server/scenarios { wait }
import ./account { signed_in }
import ./call_log
import ./desk { add_lists, details, log }
import ./main { play }
import ./samples

with scenarios, test_tabs

fn marked(tab: BrowserTab) -> List<Text> { tab.texts(css(".options label:has(:checked)")) }

test "a discarded draft leaves every trait unknown" {
  play(() => {
    lead = signed_in("lead")
    lead.send(Server.samples.set_up(false))
    tab = lead.open_tab("/log")
    for step in ["No heat", "Findings", "Log a call", "Gas", "Discard", "Discard them all"] {
      tab.click(step)
    }

    expect marked(tab) == ["Unknown", "Unknown", "Unknown", "Unknown", "Unknown"]
    for step in ["Restarts", "Oil", "Log this call"] { tab.click(step) }
    expect lead.send(Server.call_log.one(1)).details == details(lead, "Restarts", ["Oil"])
  })
}

test "a draft that another tab continues leaves every trait unknown in the first" {
  play(() => {
    lead = add_lists()
    tab = lead.open_tab("/log")
    for step in ["No heat", "4.2"] { tab.click(step) }
    other = lead.open_tab("/log")
    other.click("Continue here")
    wait(3s)
    expect marked(tab) == ["Unknown", "Unknown"] and marked(other) == ["No heat", "Unknown", "4.2"]
  })
}

test "taking the other device's correction marks its answer" {
  (mine, theirs) = each(("4.2", "Version unknown"), ("Version unknown", "4.2"))
  play(() => {
    lead = add_lists()
    log(lead, 1, "Restarts", ["4.1"])
    (desktop, phone) = (lead.open_tab("/calls/1"), lead.open_tab("/calls/1", browser: "phone"))
    desktop.click(mine)
    for step in [theirs, "Save changes"] { phone.click(step) }
    wait(3s)
    for step in ["Save changes", "Use theirs"] { desktop.click(step) }
    expect marked(desktop)
      == ["Restarts", "Unknown", if theirs == "4.2" { "4.2" } else { "Unknown" }]
  })
}
