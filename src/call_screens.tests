// Logging, reading and correcting a call through the page.
import test_tabs { css }
import server/scenarios { wait }
import ./account { joined }
import ./call_log
import ./desk { add_lists, details, log }
import ./lists { retire }
import ./main { play }

with scenarios, test_tabs

test "an agent logs what they learned, and the next call starts blank" {
  play(() => {
    (_, ann) = (add_lists(), joined("ann"))
    tab = ann.open_tab("/log")
    for choice in ["No heat", "C wire", "Wiring unknown", "4.2"] { tab.click(choice) }
    tab.type("Note", "Ring back")
    tab.click("Log this call")
    expect tab.is_visible("Call 1 is logged.")
    expect ann.send(Server.call_log.one(1)).details
      == details(ann, "No heat", ["4.2"], note: "Ring back")

    tab.click("Log this call")
    expect tab.texts(css(".field-error")) == ["This is required."]
    for step in ["Restarts", "Two wires", "Log this call"] { tab.click(step) }
    expect ann.send(Server.call_log.one(2)).details == details(ann, "Restarts", ["Two wires"])
  })
}

test "with no complaints listed, an agent is told why they can't log a call" {
  play(() => {
    expect joined("ann").open_tab("/log").has_text(css(".empty"), "A lead has to list")
  })
}

test "a call whose reply is lost is logged once" {
  play(() => {
    lead = add_lists()
    tab = lead.open_tab("/log")
    tab.click("Restarts")
    tab.set_network(:lost_reply(1))
    tab.click("Log this call")
    wait(20s)
    expect tab.is_visible("Call 1 is logged.")
    expect lead.send(Server.call_log.one(2)) fails e and e.kind is :not_found
  })
}

test "if a trait is retired during a call, the agent clears it and keeps the rest" {
  play(() => {
    (lead, ann) = (add_lists(), joined("ann"))
    tab = ann.open_tab("/log")
    for choice in ["Restarts", "C wire", "4.2"] { tab.click(choice) }
    for name in ["Wiring", "4.1", "No heat"] { retire(lead, name) }
    wait(3s)
    expect not tab.screen().contains("4.1") and not tab.screen().contains("No heat")
    tab.click("Log this call")
    expect tab.is_visible("“Wiring” has been retired. Change that answer, and save again.")
    tab.click("Wiring unknown")
    tab.click("Log this call")
    expect ann.send(Server.call_log.one(1)).details == details(ann, "Restarts", ["4.2"])
    expect not tab.screen().contains("Wiring")
  })
}

test "a call's author corrects and deletes it, and the others only read it" {
  play(() => {
    (lead, ann, bo) = (add_lists(), joined("ann"), joined("bo"))
    log(ann, 1, "Restarts", ["4.1"], note: "Mrs. Okafor")
    tab = ann.open_tab("/calls/1")
    for step in ["Two wires", "Version unknown", "Save changes"] { tab.click(step) }

    (bos_tab, leads_tab) = (bo.open_tab("/calls/1"), lead.open_tab("/calls/1"))
    expect bos_tab.texts(css("dd")) == ["Restarts", "Two wires", "Unknown"]
    expect leads_tab.texts(css("dd")) == ["Restarts", "Two wires", "Unknown", "Mrs. Okafor"]
    expect not bos_tab.is_visible("Save changes") and not leads_tab.is_visible("Save changes")

    tab.click("Delete this call")
    tab.click("Delete it")
    wait(3s)
    expect tab.address() == "/log" and tab.is_visible("Call 1 has been deleted.")
    expect bos_tab.is_visible("There's no such call. It may have been deleted.")
  })
}

test "a trait that's added during a call loses nothing, and is asked about on the next" {
  play(() => {
    lead = add_lists()
    tab = joined("ann").open_tab("/log")
    for choice in ["Restarts", "4.2"] { tab.click(choice) }
    furnace = lead.send(Server.lists.add(:traits, "Furnace"))
    _ = lead.send(Server.lists.add(:values_of(furnace), "Gas"))
    wait(3s)
    tab.click("Log this call")
    for step in ["No heat", "Gas", "Log this call"] { tab.click(step) }
    expect lead.send(Server.call_log.one(1)).details == details(lead, "Restarts", ["4.2"])
    expect lead.send(Server.call_log.one(2)).details == details(lead, "No heat", ["Gas"])
  })
}

test "corrections to one call from two devices are both kept" {
  play(() => {
    lead = add_lists()
    log(lead, 1, "Restarts", ["4.1"])
    (desktop, phone) = (lead.open_tab("/calls/1"), lead.open_tab("/calls/1", browser: "phone"))
    desktop.click("C wire")
    for step in ["Version unknown", "Save changes"] { phone.click(step) }
    wait(3s)

    // The first press only points out the other change.
    desktop.click("Save changes")
    expect lead.send(Server.call_log.one(1)).details == details(lead, "Restarts", [])
    desktop.click("Save changes")
    expect lead.send(Server.call_log.one(1)).details == details(lead, "Restarts", ["C wire"])
  })
}

test "a call that's half logged is still there after a look at the findings" {
  play(() => {
    lead = add_lists()
    tab = lead.open_tab("/log")
    for step in ["Restarts", "C wire", "Findings", "Log a call", "4.2", "Log this call"] {
      tab.click(step)
    }

    expect lead.send(Server.call_log.one(1)).details == details(lead, "Restarts", ["C wire", "4.2"])
  })
}

test "a retired answer that's cleared by a slip can be put back" {
  play(() => {
    lead = add_lists()
    log(lead, 1, "Restarts", ["C wire"])
    retire(lead, "C wire")
    tab = lead.open_tab("/calls/1")
    for step in ["Two wires", "C wire (retired)", "4.2", "Save changes"] { tab.click(step) }
    expect lead.send(Server.call_log.one(1)).details == details(lead, "Restarts", ["C wire", "4.2"])
  })
}

// The server takes a choice if the call already has it, or if it and its trait are both in use.
test "whatever is clicked, a correction offers just what the server would take" (
  retired_places: List<u8>,
  clicked_places: List<u8>,
) {
  set_time_limit(3m)
  names: [Str] = ["Restarts", "No heat", "C wire", "Two wires", "4.1", "4.2", "Wiring", "Version"]
  (choices, saved) = (names[..6], ["Restarts", "C wire"])
  retired = retired_places.map(place => names[Int(place) % names.size])
  acceptable = choices.filter(name => {
    trait_name = if name.contains("wire") {
      "Wiring"
    } else if name.has('.') {
      "Version"
    } else {
      ""
    }

    saved.has(name) or not (retired.has(name) or retired.has(trait_name))
  })

  play(() => {
    lead = add_lists()
    log(lead, 1, "Restarts", ["C wire"])
    for name in names.filter(it => retired.has(it)) { retire(lead, name) }
    tab = lead.open_tab("/calls/1")
    labels = acceptable.map(it => if retired.has(it) { "{it} (retired)" } else { Text(it) })
    expect tab.texts(css(".options label:not(.unknown)")) == labels

    clickable = labels + ["Wiring unknown"]
    for place in clicked_places[..min(4, clicked_places.size)] {
      tab.click(clickable[Int(place) % clickable.size])
      expect tab.texts(css(".options label:not(.unknown)")) == labels
    }
  })
}
