import test_tabs { css }
import server/scenarios { TestClient }
import ./account { joined, signed_in }
import ./call_log { Answer, Details }
import ./desk { add_lists, log }
import ./findings { log_restarts }
import ./lists { entry_named }
import ./main { play }
import ./samples

with scenarios, test_tabs

test "a finding opens its grid, whose squares are those worked out by hand" {
  play(() => {
    tab = log_restarts().open_tab("/")
    tab.click("Compare these traits")
    expect tab.texts(css("thead th")) == ["Wiring", "4.1", "4.2"]
    expect tab.texts(css("tbody strong, .square"))
      == ["C wire", "20% 1 of 5", "11% 1 of 9", "Two wires", "13% 1 of 8", "90% 9 of 10"]
    expect tab.attribute(css(".square[aria-pressed=true]"), "style")?.contains("90%") == true
    expect tab.has_text(css(".left-out"), "6 calls left out")
    expect tab.texts(css(".verdict"))
      == ["Listed, since it beats each trait alone. Strong evidence"]
    expect tab.texts(css(".tally"))
      == ["9 of 10", "3 of 22", "12 of 21", "2 of 14", "10 of 19", "2 of 15"]

    tab.type("Rows", "Version")
    expect tab.texts(css(".square small")) == ["1 of 5", "1 of 8", "1 of 9", "9 of 10"]
  })
}

test "a square says why its pair isn't listed" {
  play(() => {
    tab = log_restarts().open_tab("/compare")
    tab.click("C wire with 4.1: 1 of 5")
    expect tab.has_text(css(".verdict"), "no more common here")
    tab.type("Complaint", "No heat")
    expect tab.texts(css(".verdict"))
      == ["Not listed, since it doesn't beat “Wiring: C wire” alone."]
    expect tab.texts(css(".gap")) == ["+21 points", "+43 points", "+40 points"]
  })
}

test "a pair that only wins by leaving calls out is explained" {
  play(() => {
    lead = add_lists()
    log(lead, 5, "Restarts", ["Two wires", "4.2"])
    expect lead.open_tab("/compare").has_text(css(".verdict"), "each side needs at least 5 calls")
    log(lead, 5, "No heat", ["C wire", "4.1"])
    log(lead, 2, "No heat", ["Two wires"])
    expect lead.open_tab("/compare")
      .has_text(css(".verdict"), "“Wiring: Two wires” alone, which has 100% and +100 points there")
  })
}

test "with no lists or no calls, the screen says what's missing" {
  play(() => {
    expect joined("ann")
      .open_tab("/compare")
      .is_visible("A lead has to list a complaint and two traits first.")
    expect add_lists()
      .open_tab("/compare")
      .is_visible("No call in this period has both of these traits.")
  })
}

test "a finding's link opens its own complaint, traits and square" {
  play(() => {
    lead = signed_in("lead")
    lead.send(Server.samples.set_up(true))
    tab = lead.open_tab("/?complaint={entry_named(lead, "Short cycling").id}&period=month")
    (names, tallies) = (tab.texts(css("#pairs h3")), tab.texts(css("#pairs .tally")))
    tab.click(css("#pairs article:nth-of-type(2) a", text: "Compare these traits"))
    expect tab.texts(css("h3"))[0] == names[1]
    expect tab.texts(css(".tally"))[..2] == tallies[2..4]
  })
}

// Two traits that are both answered Yes or No. Restarts follow the pair, or else the first alone.
fn log_yes_or_no(needs_both: Bool) -> TestClient {
  lead = signed_in("lead")
  (restarts, other) = (
    lead.send(Server.lists.add(:complaints, "Restarts")),
    lead.send(Server.lists.add(:complaints, "No heat")),
  )

  answers = ["Heat pump", "Mesh"].map(name => {
    trait_id = lead.send(Server.lists.add(:traits, name))
    [
      Answer { trait_id, value_id: lead.send(Server.lists.add(:values_of(trait_id), "Yes")) },
      Answer { trait_id, value_id: lead.send(Server.lists.add(:values_of(trait_id), "No")) },
    ]
  })

  for i in 0..40 {
    (first, second) = (i % 2, i / 2 % 2)
    complaint_id = if first == 0 and (second == 0 or not needs_both) { restarts } else { other }
    call = Details { complaint_id, answers: [answers[0][first], answers[1][second]], note: "" }
    _ = lead.send(Server.call_log.add(call))
  }

  lead
}

test "a square says which of two traits its pair doesn't beat, if both are answered Yes" {
  play(() => {
    tab = log_yes_or_no(false).open_tab("/compare")
    tab.click("Yes with Yes: 10 of 10")
    expect tab.texts(css(".verdict"))
      == ["Not listed, since it doesn't beat “Heat pump: Yes” alone."]
  })
}

test "no sentence or heading names a value without its trait" {
  needs_both = each(false, true)
  play(() => {
    lead = log_yes_or_no(needs_both)
    for address in ["/", "/compare", "/calls/1"] {
      for shown in lead.open_tab(address).texts(css("main :is(h2, h3, p, li)")) {
        var rest = shown.replace(":", "")
        for named in ["Heat pump Yes", "Mesh Yes"] { rest = rest.replace(named, "") }
        expect not rest.contains("Yes")
      }
    }
  })
}
