import random
import test_tabs { BrowserTab, css }
import server/scenarios { TestClient, anonymous }
import ./account { joined, signed_in }
import ./main { play }
import ./people { invited }

pub fn entry_named(user: TestClient, name: Str) -> Choice {
  listed = user.send(Server.lists.all())
  traits = listed.traits.map(it => it.as_choice())
  entries = listed.complaints + traits + listed.traits.flat_map(it => it.values)
  entries.first_where(it => it.name == name) else panic("{name} isn't listed")
}

pub fn retire(lead: TestClient, name: Str) {
  lead.send(Server.lists.set_retired(Seen.of(entry_named(lead, name)), true))
}

pub fn restore(lead: TestClient, name: Str) {
  lead.send(Server.lists.set_retired(Seen.of(entry_named(lead, name)), false))
}

fn add_by_form(tab: BrowserTab, label: Str, name: Str) {
  tab.type(label, name)
  tab.click("Add: {label}")
}

test "a lead adds, renames, retires and restores entries" with scenarios, test_tabs {
  play(() => {
    lead = signed_in("lead")
    tab = lead.open_tab("/lists")
    add_by_form(tab, "New complaint", " Restarts ")
    add_by_form(tab, "New trait", "Wiring")
    add_by_form(tab, "New value of Wiring", "C wire")
    tab.click("Manage C wire")
    tab.click("Rename")
    tab.type("New name", "C Wire")
    tab.click("Save")
    expect tab.texts(css(".entry")) == ["Restarts", "C Wire"]

    tab.click("Manage Wiring")
    tab.click("Retire")
    tab.click("Retire it")
    expect entry_named(lead, "Wiring").is_retired and tab.is_visible("Retired")
    tab.click("Manage Wiring")
    tab.click("Restore")
    expect not entry_named(lead, "Wiring").is_retired
  })
}

test "a name is refused if its list has it, or if it's a value called Unknown"
    with scenarios, test_tabs {
  play(() => {
    lead = signed_in("lead")
    tab = lead.open_tab("/lists")
    add_by_form(tab, "New trait", "Wiring")
    add_by_form(tab, "New complaint", "Wiring")
    add_by_form(tab, "New trait", "WIRING ")
    expect tab.is_visible("“Wiring” is already on this list.")
    add_by_form(tab, "New value of Wiring", "Unknown")
    expect tab.is_visible("Every trait can already be left unknown.")
    expect tab.texts(css("h3")) == ["Wiring"] and tab.texts(css(".entry")) == ["Wiring"]

    retire(lead, "Wiring")
    add_by_form(tab, "New complaint", "wiring")
    expect tab.is_visible("“Wiring” is retired. You can restore it.")
  })
}

test "an agent can only read the lists, and a visitor can't do that" with scenarios, test_tabs {
  play(() => {
    (id, ann) = (signed_in("lead").send(Server.lists.add(:traits, "Wiring")), joined("ann"))
    expect retire(ann, "Wiring") fails e and e.kind is :forbidden
    expect ann.send(Server.lists.add(:traits, "Model")) fails e and e.kind is :forbidden
    expect ann.send(Server.lists.rename(id, Edit.of("Wiring", "Wires"))) fails e
      and e.kind is :forbidden
    expect ann.open_tab("/lists").is_visible("Only a lead can change the lists.")
    expect anonymous().send(Server.lists.all()) fails e and e.kind is :signed_out
  })
}

test "only a trait has values" with scenarios {
  play(() => {
    lead = signed_in("lead")
    complaint = lead.send(Server.lists.add(:complaints, "Restarts"))
    for id in [complaint, 99] {
      expect lead.send(Server.lists.add(:values_of(id), "Gas")) fails e and e.kind is :not_found
    }
  })
}

test "a trait isn't retired if another lead has renamed it since it was seen" with scenarios {
  play(() => {
    (lead, (other, _)) = (signed_in("lead"), invited("lee", :lead))
    id = lead.send(Server.lists.add(:traits, "Wiring"))
    seen = Seen.of(entry_named(lead, "Wiring"))
    _ = other.send(Server.lists.rename(id, Edit.of("Wiring", "Power")))
    expect lead.send(Server.lists.set_retired(seen, true)) fails e
      and e.message.contains("changed since you saw it")
  })
}

test "a value isn't added again just because it's typed with an extra space" with scenarios {
  play(() => {
    lead = signed_in("lead")
    wiring = lead.send(Server.lists.add(:traits, "Wiring"))
    _ = lead.send(Server.lists.add(:values_of(wiring), "C wire"))
    expect lead.send(Server.lists.add(:values_of(wiring), "C  wire")) fails e
      and e.message == "“C wire” is already on this list."
  })
}

// Each of these is drawn as one space, or as nothing.
const gaps: [Str] = [" ", "  ", "\t", "\u{a0}", " \u{200b}", "\u{ad} "]
const unseen: [Str] = ["", "\u{200b}", "\u{ad}", "\u{200e}", "\u{feff}"]

fn disguised(name: Str, edit rng: random.Rng) -> Text {
  var typed = ""
  for c in name.chars {
    typed.add(unseen[rng.below(unseen.size)])
    if c == ' ' {
      typed.add(gaps[rng.below(gaps.size)])
    } else {
      typed.push_char(if rng.chance(0.5) { unicode.upper_char(c) } else { c })
    }
  }

  typed
}

test "however names are typed, a list takes just those that read as new" (seed: u32) {
  var rng = random.new(seed), db = state.empty(), taken = Set.of(["unknown"])
  names: [Str] = ["c wire", "cwire", "no c wire", "unknown"]
  list = ListId.values_of(add_entry(edit db, :traits, "Wiring"))
  for _ in 0..6 {
    name = names[rng.below(names.size)]
    var typed = disguised(name, edit rng)

    // A tab inside, or a mark of direction, is refused even in a new name.
    if typed.has('\t') or typed.contains("\u{200e}") {
      expect add_entry(edit db, list, typed) fails _
      typed = typed.replace("\t", " ").replace("\u{200e}", "")
    }

    if taken.add(name) {
      expect add_entry(edit db, list, typed) succeeds
    } else {
      expect add_entry(edit db, list, typed) fails _
    }
  }
}
