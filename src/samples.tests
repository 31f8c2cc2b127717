import test_tabs { css }
import server/scenarios { day, move_clock, wait }
import ./account { joined, signed_in }
import ./desk { log }
import ./findings
import ./lists { entry_named }
import ./main { play }

with scenarios, test_tabs

test "the findings name each planted cause, and invent none" {
  play(() => {
    lead = signed_in("lead")
    lead.send(Server.samples.set_up(true))
    catalog = lead.send(Server.lists.all())
    causes = catalog.complaints.map(complaint => {
      headline = lead.send(Server.findings.report(complaint.id, :ever))?.headline else return ""
      headline.conditions.map(it => catalog.name_of(it.value_id)).join(" + ")
    })

    expect causes == ["4.2 + No C-wire", "Mesh", "Heat pump + Homeowner", "", "", ""]
  })
}

test "a finding that's only worth watching keeps its card, but isn't the headline" {
  play(() => {
    lead = signed_in("lead")
    lead.send(Server.samples.set_up(true))
    tab = lead.open_tab("/")
    headings = ["Restarts", "Wi-Fi drops", "Short cycling", "Blank screen", "No heat"].map(name => {
      tab.visit("/?complaint={entry_named(lead, name).id}")
      tab.texts(css(".headline h2")).join("")
    })

    expect headings == [
      "These calls cluster where Software: 4.2 meets Wiring: No C-wire",
      "These calls cluster under Router: Mesh",
      "These calls cluster where Furnace: Heat pump meets Installer: Homeowner",
      "Nothing sets these calls apart yet",
      "Nothing sets these calls apart yet",
    ]
    expect tab.texts(css("#singles article:nth-of-type(1) :is(h3, .badge, .tally)"))
      == ["Router Standard", "Worth watching", "59 of 329", "13 of 173"]
  })
}

test "a lead tries the sample and removes it, which leaves the team's own calls" {
  play(() => {
    (tab, ann) = (signed_in("lead").open_tab("/"), joined("ann"))
    tab.click("Try it with sample calls")
    expect tab.is_visible("The figures include 900 made-up calls.")
    log(ann, 1, "Restarts", ["4.2"])
    expect not ann.open_tab("/").is_visible("Remove the sample")
    tab.click("Remove the sample")
    tab.click("Remove")
    expect tab.is_visible("In all, it's 1 of 1 calls (100%).")
      and not tab.screen().contains("made-up")
  })
}

test "only a lead sets up the lists, and only once" {
  play(() => {
    (lead, ann) = (signed_in("lead"), joined("ann"))
    expect not ann.open_tab("/").is_visible("Start with the usual lists")
    expect ann.send(Server.samples.set_up(true)) fails e and e.kind is :forbidden
    expect ann.send(Server.samples.remove()) fails e and e.kind is :forbidden
    lead.open_tab("/").click("Start with the usual lists")
    expect lead.send(Server.samples.set_up(true)) fails e and e.kind is :invalid
    expect lead.send(Server.samples.count()) == 0
  })
}

test "a strong single trait is a pattern, unless it's half of a strong pair" {
  play(() => {
    lead = signed_in("lead")
    lead.send(Server.samples.set_up(true))
    log(lead, 1, "Wi-Fi drops", ["Mesh"])
    log(lead, 1, "Restarts", ["No C-wire", "4.1"])
    expect lead.send(Server.findings.pattern_of(901)) is not none
    expect lead.send(Server.findings.pattern_of(902)) is none
  })
}

test "three pairs are shown at first, and more on request" {
  play(() => {
    tab = signed_in("lead").open_tab("/")
    tab.click("Try it with sample calls")
    first = tab.texts(css("#pairs h3"))
    tab.click(css("#pairs > button"))
    more = tab.texts(css("#pairs h3"))
    expect first.size == 3 and more.size > 3 and more[..3] == first[..]
  })
}

test "a pattern that only the sample shows goes when the sample does" {
  play(() => {
    (lead, ann) = (signed_in("lead"), joined("ann"))
    lead.send(Server.samples.set_up(true))
    log(ann, 1, "Restarts", ["No C-wire", "4.2"])
    tab = ann.open_tab("/calls/901")
    expect tab.has_text(css(".pattern"), "The figures include 900 made-up calls.")
    lead.send(Server.samples.remove())
    wait(3s)
    expect tab.count(css(".pattern")) == 0
  })
}

test "a week's figures own up to just that week's made-up calls" {
  play(() => {
    lead = signed_in("lead")
    lead.send(Server.samples.set_up(true))
    tab = lead.open_tab("/?period=week")
    expect tab.is_visible("In all, it's 23 of 103 calls (22%).")
    expect tab.texts(css(".status")) == ["The figures include 103 made-up calls."]
  })
}

// Returns the warnings that are due on figures from the last so many days, once the sample is
// `age` days old. Its 900 calls are 97 minutes apart.
fn warnings_due(days: Int, age: Int) -> List<Text> {
  count = ((days - age) * 24 * 60 / 97).clamp(0, 900)
  if count == 0 { [] } else { ["The figures include {count} made-up calls."] }
}

test "every screen's figures say just how many made-up calls they rest on" {
  set_time_limit(5m)
  age = each(0, 8, 40)
  play(() => {
    signed_in("lead").send(Server.samples.set_up(true))
    move_clock(day * age)
    (lead, ann) = (signed_in("lead"), joined("ann"))
    log(ann, 1, "Restarts", ["No C-wire", "4.2"])
    screens = [
      ("/?period=week", 7), ("/?period=quarter", 90), ("/", 1000), ("/compare?period=week", 7),
      ("/compare?period=month", 30), ("/compare", 1000), ("/calls/901", 1000),
    ]

    tabs = screens.map(((address, _)) => ann.open_tab(address))
    for at, tab in tabs {
      expect tab.texts(css(".status")) == warnings_due(screens[at].1, age)
    }

    // The one real call that's left can't be evidence of anything.
    lead.send(Server.samples.remove())
    wait(5s)
    for tab in tabs {
      expect tab.count(css(".status, .pattern, .finding, .verdict .badge")) == 0
    }
  })
}
