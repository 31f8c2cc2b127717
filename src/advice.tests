import test_tabs { BrowserTab, css }
import server/scenarios { wait }
import ./account { joined }
import ./desk { log }
import ./findings { log_by_form }
import ./issues { erase, mark, record_as, record_power_dip }
import ./lists { retire }
import ./main { play }

with scenarios, test_tabs

fn hints(tab: BrowserTab) -> Text {
  tab.texts(css(".fitted-issue :is(h2, p), .pattern h2")).join(" | ")
}

test "an agent is given an issue's advice only if their call has its complaint and all its values" {
  play(() => {
    _ = record_power_dip()
    tab = joined("ann").open_tab("/log")
    log_by_form(tab, ["Restarts", "4.2", "No C-wire"])
    expect hints(tab) == "Power dip | Send a power adapter."
    others: List<List<Str>> = [
      ["Restarts", "4.2"],
      ["No heat", "4.2", "No C-wire"],
      ["Restarts", "4.1"],
    ]
    for at, choices in others {
      log_by_form(tab, choices)
      expect tab.is_visible("Call {902 + at} is logged.") and hints(tab) == ""
    }
  })
}

test "each open issue's advice is given, oldest first, in place of a known pattern" {
  play(() => {
    lead = record_power_dip()
    tab = joined("ann").open_tab("/log")
    log_by_form(tab, ["Wi-Fi drops", "Mesh", "Oil", "Power adapter"])
    expect hints(tab) == "It fits a known pattern"

    record_as(lead, "Soot", "Wi-Fi drops", ["Oil"])
    record_as(lead, "Noise", "Wi-Fi drops", ["Power adapter"], advice: "Move it.")
    wait(3s)
    expect hints(tab) == "Soot | Noise | Move it."
    for name in ["Soot", "Noise"] { erase(lead, name) }
    wait(3s)
    expect hints(tab) == "It fits a known pattern"
  })
}

test "a fixed issue gives no advice, and the calls from before it are no pattern" {
  play(() => {
    lead = record_power_dip()
    mark(lead, "Power dip", true)
    tab = joined("ann").open_tab("/log")
    for _ in 0..4 {
      log_by_form(tab, ["Restarts", "4.2", "No C-wire"])
      expect hints(tab) == ""
    }

    // Five calls since the fix are enough to show the fault afresh.
    log_by_form(tab, ["Restarts", "4.2", "No C-wire"])
    expect hints(tab) == "It fits a known pattern"
  })
}

test "a paused issue gives no advice, but one with a retired value does" {
  play(() => {
    (lead, ann) = (record_power_dip(), joined("ann"))
    log(ann, 1, "Restarts", ["4.2", "No C-wire"])
    retire(lead, "4.2")
    tab = ann.open_tab("/calls/901")
    expect hints(tab) == "Power dip | Send a power adapter."
    retire(lead, "Wiring")
    wait(3s)
    expect hints(tab) == "It fits a known pattern"
  })
}
