import random
import test_tabs { BrowserTab, css, role }
import server/backend { fake_user }
import server/scenarios { TestClient, day, move_clock, wait }
import ./account { joined, signed_in }
import ./call_search { numbers }
import ./desk { add_lists, log }
import ./lists { entry_named, retire }
import ./main { play }

with scenarios, test_tabs

// Restarts are 9 of the 10 calls with two wires and 4.2, and 3 of the other 22 where both are
// known. Six more calls lack a trait.
pub fn log_restarts() -> TestClient {
  lead = add_lists()
  log_group(lead, ["Two wires", "4.2"], 9, 1)
  log_group(lead, ["Two wires", "4.1"], 1, 7)
  log_group(lead, ["C wire", "4.2"], 1, 8)
  log_group(lead, ["C wire", "4.1"], 1, 4)
  log_group(lead, ["Two wires"], 2, 1)
  log_group(lead, ["4.1"], 0, 2)
  log_group(lead, [], 1, 0)
  lead
}

fn log_group(agent: TestClient, values: [Str], restarts: Int, others: Int) {
  log(agent, restarts, "Restarts", values)
  log(agent, others, "No heat", values)
}

fn headline(tab: BrowserTab) -> Text { tab.texts(css(".headline > *")).join(" | ") }

test "the pair's bars and figures are those worked out by hand" {
  play(() => {
    _ = log_restarts()
    tab = joined("ann").open_tab("/")
    expect tab.texts(css(".complaints a")) == ["Restarts 15 calls", "No heat 23 calls"]
    expect tab.texts(css(".headline > *")) == [
      "These calls cluster where Wiring: Two wires meets Version: 4.2",
      "“Restarts” is 90% of the calls from those homes, and 14% of the rest.",
      "In all, it's 15 of 38 calls (39%).",
    ]
    expect tab.texts(css("#pairs h3")) == ["Wiring Two wires + Version 4.2"]
    expect tab.texts(css("#pairs .tally")) == ["9 of 10", "3 of 22"]
    expect tab.texts(css("#pairs .share")) == ["90%", "14%"]
    expect tab.attribute(css("#pairs .inside .fill"), "style")?.contains("90%") == true
    expect tab.attribute(css("#pairs .bar:not(.inside) .fill"), "style")?.contains("14%") == true
    expect tab.texts(css("#pairs .badge, #pairs .gap")) == ["Strong evidence", "+76 points"]
    expect tab.texts(css("#pairs li"))
      == ["Wiring: Two wires alone has 57%, +43 points", "Version: 4.2 alone has 53%, +40 points"]
    expect tab.texts(css("#pairs .left-out")) == ["6 left out as unknown"]

    tab.click("How to read this")
    expect tab.has_text(css(".guide"), "in all 8 comparisons")
    tab.click("See the 9 calls")
    expect numbers(tab).join(" ") == "#9 #8 #7 #6 #5 #4 #3 #2 #1"
  })
}

test "each single trait leaves out just the calls where it's unknown" {
  play(() => {
    tab = log_restarts().open_tab("/")
    expect tab.texts(css("#singles h3")) == ["Wiring Two wires", "Version 4.2"]
    expect tab.texts(css("#singles .tally")) == ["12 of 21", "2 of 14", "10 of 19", "2 of 15"]
    expect tab.texts(css("#singles .left-out"))
      == ["3 left out as unknown", "4 left out as unknown"]

    tab.click("No heat 23 calls")
    expect tab.texts(css("#singles .tally")) == ["12 of 14", "9 of 21", "13 of 15", "9 of 19"]
    expect tab.is_visible("No pair beats its traits alone.")
    expect headline(tab).starts_with("Nothing sets these calls apart yet")
  })
}

test "a retired trait is no longer compared, but a retired value or complaint still counts" {
  play(() => {
    lead = log_restarts()
    tab = joined("ann").open_tab("/")
    for name in ["4.2", "No heat"] { retire(lead, name) }
    wait(3s)
    expect tab.texts(css("#pairs .tally")) == ["9 of 10", "3 of 22"]
    retire(lead, "Version")
    wait(3s)
    expect tab.texts(css(".finding h3")) == ["Wiring Two wires"]
  })
}

test "a period counts only its own calls, and so does its link" {
  play(() => {
    _ = log_restarts()
    move_clock(day * 8)
    lead = signed_in("lead")
    tab = lead.open_tab("/")
    tab.type("Period", "Last 7 days")
    expect tab.is_visible("No calls about this have been logged in this period.")
    log_group(lead, ["4.1"], 5, 0)
    log_group(lead, ["4.2"], 1, 6)
    wait(3s)
    expect tab.texts(css(".tally")) == ["5 of 5", "1 of 7"]
    expect tab.texts(css(".finding :is(h3, .badge)")) == ["Version 4.1", "Worth watching"]
    expect headline(tab).starts_with("Nothing sets these calls apart yet")
    tab.click("See the 5 calls")
    expect numbers(tab).size == 5
  })
}

pub fn log_by_form(tab: BrowserTab, choices: [Str]) {
  for choice in choices { tab.click(role(:radio, choice)) }
  tab.click("Log this call")
}

test "an agent is told if their call fits the whole of a known pattern" {
  play(() => {
    tab = log_restarts().open_tab("/log")
    log_by_form(tab, ["Restarts", "Two wires", "4.2"])
    expect tab.texts(css(".pattern p")) == [
      "With Wiring: Two wires and Version: 4.2, “Restarts” is 91% of calls, against 14% elsewhere.",
    ]
    log_by_form(tab, ["No heat", "Two wires", "4.2"])
    expect tab.count(css(".pattern")) == 0
  })
}

fn rated(value_id: Int, hits: Int, rating: Evidence) -> Finding {
  contrast = Contrast { inside: Tally { calls: 10, hits }, outside: Tally { calls: 10 } }
  Finding { conditions: [Condition(0, value_id)], contrast, evidence: rating }
}

test "the surest findings come first, and then the widest gaps" {
  unordered = [
    rated(1, 9, :weak), rated(2, 3, :strong), rated(3, 8, :possible), rated(4, 5, :strong),
  ]
  expect strongest_first(unordered).map(it => it.conditions[0].value_id) == [4, 2, 3, 1]
}

test "equal gaps are in the order of their values, however they'd be rounded" {
  var first = rated(1, 7, :weak)
  first.contrast.outside.hits = 4
  expect strongest_first([rated(2, 3, :weak), first]).map(it => it.conditions[0].value_id) == [1, 2]
}

test "on pure noise, at most one desk in 20 is shown strong evidence" {
  traits = List.filled_by(4, id => {
    values = List.filled_by(3, i => Choice { id: id * 3 + i, name: "Value", is_retired: false })
    Trait { id, name: "Trait", is_retired: false, values }
  })

  var rng = random.new(0), misled = 0
  for _ in 0..200 {
    noise = List.filled_by(200, _ => Observation {
      is_hit: rng.chance(0.3),
      setup: Map.of(traits, it => (it.id, it.id * 3 + rng.below(3))),
    })

    found = pair_findings(noise, traits) + single_findings(noise, traits)
    if found.any(it => it.evidence == :strong) { misled += 1 }
  }

  expect misled <= 10
}

test "on wholly random calls with many traits, hardly any complaint has a headline" {
  set_time_limit(3m)
  var rng = random.new(0), headlines = 0
  for _ in 0..3 {
    var db = state.empty()
    complaints = List.filled_by(6, i => lists.add_entry(edit db, :complaints, "Complaint {i}"))
    traits = List.filled_by(10, i => {
      id = lists.add_entry(edit db, :traits, "Trait {i}")
      (id, List.filled_by(6, j => lists.add_entry(edit db, :values_of(id), "Value {j}")))
    })

    for _ in 0..3_000 {
      setup = Map.of(traits, ((id, values)) => (id, values[rng.below(6)]))
      complaint_id = complaints[rng.below(6)]
      _ = db.add_call(Call { agent_id: "ann", logged_at: Moment.epoch(), complaint_id, setup })
    }

    headlines += complaints.count(id => {
      report(fake_user("ann"), db, Moment.epoch(), id, :ever)?.headline is not none
    })
  }

  // "Strong" still lets luck through for up to one complaint in 20.
  expect headlines <= 1
}
