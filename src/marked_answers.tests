// Each trait on a call's form has exactly one answer marked, which is the one that would be saved.
import random
import test_tabs { BrowserTab, css, role }
import server/scenarios { TestClient, wait }
import ./account { signed_in }
import ./call_log { Details }
import ./call_search
import ./desk { add_lists, details, log }
import ./main { play }
import ./samples

with scenarios, test_tabs

fn marked(tab: BrowserTab) -> List<Text> { tab.texts(css(".options label:has(:checked)")) }

test "a discarded draft leaves every trait unknown" {
  play(() => {
    lead = signed_in("lead")
    lead.send(Server.samples.set_up(false))
    tab = lead.open_tab("/log")
    for step in ["No heat", "Findings", "Log a call", "Gas", "Discard", "Discard them all"] {
      tab.click(step)
    }

    expect marked(tab) == ["Unknown", "Unknown", "Unknown", "Unknown", "Unknown"]
    for step in ["Restarts", "Oil", "Log this call"] { tab.click(step) }
    expect lead.send(Server.call_log.one(1)).details == details(lead, "Restarts", ["Oil"])
  })
}

test "a draft that another tab continues leaves every trait unknown in the first" {
  play(() => {
    lead = add_lists()
    tab = lead.open_tab("/log")
    for step in ["No heat", "4.2"] { tab.click(step) }
    other = lead.open_tab("/log")
    other.click("Continue here")
    wait(3s)
    expect marked(tab) == ["Unknown", "Unknown"] and marked(other) == ["No heat", "Unknown", "4.2"]
  })
}

test "taking the other device's correction marks its answer" {
  (mine, theirs) = each(("4.2", "Version unknown"), ("Version unknown", "4.2"))
  play(() => {
    lead = add_lists()
    log(lead, 1, "Restarts", ["4.1"])
    (desktop, phone) = (lead.open_tab("/calls/1"), lead.open_tab("/calls/1", browser: "phone"))
    desktop.click(mine)
    for step in [theirs, "Save changes"] { phone.click(step) }
    wait(3s)
    for step in ["Save changes", "Use theirs"] { desktop.click(step) }
    expect marked(desktop)
      == ["Restarts", "Unknown", if theirs == "4.2" { "4.2" } else { "Unknown" }]
  })
}

test "the arrow keys go round one trait's answers, including Unknown" {
  play(() => {
    tab = add_lists().open_tab("/log")
    tab.click("Two wires")
    tab.press("right")
    expect marked(tab) == ["Unknown", "Unknown"] and tab.is_focused("Wiring unknown")
    tab.press("right")
    expect marked(tab) == ["C wire", "Unknown"]
  })
}

const answers: [Str] = [
  "Restarts", "No heat", "Wiring unknown", "C wire", "Two wires", "Version unknown", "4.1", "4.2",
]

const buttons: [Str] = [
  "Log this call", "Save changes", "Clear", "Continue here", "Discard", "Use theirs", "Keep mine",
]

fn newest_call(lead: TestClient) -> (Int, Details) {
  number = lead.send(Server.call_search.my_latest())[0].number
  (number, lead.send(Server.call_log.one(number)).details)
}

fn press_any_button(tab: BrowserTab, edit rng: random.Rng) {
  offered = buttons.filter(it => tab.count(css("button", text: it)) == 1)
  tab.click(offered[rng.below(offered.size)])
  if tab.is_visible("Discard them all") { tab.click("Discard them all") }
}

test "whatever is done in three tabs, each trait has one answer marked, and that's what's saved" {
  set_time_limit(5m)
  (address, seed) = (each("/log", "/calls/1"), each(0..8))
  play(() => {
    lead = add_lists()
    log(lead, 1, "Restarts", ["4.1"])
    tabs = [
      lead.open_tab(address),
      lead.open_tab(address),
      lead.open_tab(address, browser: "phone"),
    ]
    var rng = random.new(seed)
    for _ in 0..60 {
      tab = tabs[rng.below(tabs.size)]
      (shown, before) = (marked(tab), newest_call(lead))
      match rng.below(8) {
        0 => tab.reload()
        1 => {
          tab.click("Calls")
          tab.back()
        }
        2..=4 => press_any_button(tab, edit rng)
        else => tab.click(role(:radio, answers[rng.below(answers.size)]))
      }

      wait(3s)
      after = newest_call(lead)
      if after != before {
        expect after.1 == details(lead, shown[0], shown.map(it => it[..]))
      }

      for open in tabs {
        for name in ["Wiring", "Version"] {
          expect open.count(css("[aria-label={name}] label:has(:checked)")) == 1
        }
      }
    }
  })
}
