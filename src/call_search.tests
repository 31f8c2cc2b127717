import test_tabs { BrowserTab, css, role }
import server/scenarios { day, move_clock, wait }
import ./account { joined, signed_in }
import ./desk { add_lists, log }
import ./issues { record_as }
import ./lists { entry_named }
import ./main { play }
import ./people { invited }

with scenarios, test_tabs

pub fn numbers(tab: BrowserTab) -> List<Text> { tab.texts(css(".row-link")) }

test "the table shows each call's setup, newest first, and follows other people's calls" {
  play(() => {
    (lead, ann) = (add_lists(), joined("ann"))
    tab = ann.open_tab("/calls")
    expect tab.is_visible("No calls have been logged yet.")
    log(ann, 1, "Restarts", ["4.2"])
    log(lead, 1, "No heat", ["C wire", "4.1"])
    wait(3s)
    expect tab.texts(css("tbody tr > :not(:last-child)")).join("|")
      == "#2|No heat|C wire|4.1|Support lead|#1|Restarts|–|4.2|ann"
  })
}

test "calls are filtered by complaint, value, unknown trait and agent, and sorted" {
  play(() => {
    (lead, (ann, ann_id)) = (add_lists(), invited("ann"))
    log(ann, 1, "Restarts", ["4.2"])
    log(lead, 1, "No heat", ["4.2"])
    log(lead, 1, "Restarts", ["4.1"])
    log(ann, 1, "No heat", [])
    version = trait_filter(entry_named(ann, "Version").id)
    (restarts, newest) = (entry_named(ann, "Restarts").id, entry_named(ann, "4.2").id)
    expect numbers(ann.open_tab("/calls?filter={version}:{newest}")) == ["#2", "#1"]
    expect numbers(ann.open_tab("/calls?filter={version}:{newest},complaint:{restarts}")) == ["#1"]
    expect numbers(ann.open_tab("/calls?filter={version}:unknown")) == ["#4"]
    expect numbers(ann.open_tab("/calls?filter=agent:{ann_id}")) == ["#4", "#1"]
    expect numbers(ann.open_tab("/calls?sort=complaint")) == ["#2", "#4", "#1", "#3"]
    expect numbers(ann.open_tab("/calls?sort=agent")) == ["#1", "#4", "#2", "#3"]
  })
}

test "a period leaves out older calls, and the second page starts where the first ends" {
  play(() => {
    log(add_lists(), 26, "Restarts", [])
    move_clock(day * 8)
    lead = signed_in("lead")
    log(lead, 1, "No heat", [])
    tab = lead.open_tab("/calls?page=2")
    expect numbers(tab) == ["#2", "#1"]
    tab.type("Period", "Last 7 days")
    expect numbers(tab) == ["#27"]
  })
}

test "a search finds a note only for its author and the lead" {
  play(() => {
    (lead, ann, bo) = (add_lists(), joined("ann"), joined("bo"))
    log(ann, 1, "Restarts", [], note: "Mrs. Okafor")
    log(ann, 1, "Restarts", ["C wire"])
    for reader in [lead, ann] {
      expect numbers(reader.open_tab("/calls?search=OKAFOR")) == ["#1"]
    }

    expect numbers(bo.open_tab("/calls?search=OKAFOR")).is_empty()
    expect numbers(bo.open_tab("/calls?search=wire")) == ["#2"]
  })
}

test "among filtered calls, a search matches each by its own note" {
  play(() => {
    (lead, ann) = (add_lists(), joined("ann"))
    log(ann, 1, "No heat", [], note: "Okafor")
    log(lead, 1, "Restarts", [], note: "Okafor")
    log(ann, 1, "Restarts", [])
    log(ann, 1, "Restarts", [], note: "Okafor")
    address: Text = "/calls?search=okafor&filter=complaint:{entry_named(ann, "Restarts").id}"
    expect numbers(ann.open_tab(address)) == ["#4"]
    expect numbers(lead.open_tab(address)) == ["#4", "#2"]
  })
}

test "the form lists an agent's own five latest calls" {
  play(() => {
    (lead, ann) = (add_lists(), joined("ann"))
    log(ann, 5, "Restarts", [])
    log(ann, 1, "No heat", [])
    log(lead, 1, "No heat", [])
    expect ann.open_tab("/log").texts(css("aside li a"))
      == ["No heat", "Restarts", "Restarts", "Restarts", "Restarts"]
  })
}

test "every filter of a large desk can be ticked at once, but a far longer search is refused" {
  play(() => {
    lead = add_lists()
    values = List.filled_by(30 * 12, i => "{trait_filter(100 + i / 12)}:{200 + i}")
    agents = List.filled_by(200, i => "agent:m{i.zero_pad(32)}")
    largest = Query { filter: (values + agents).join(","), search: "word ".repeat(200) }
    expect lead.send(Server.call_search.list(largest)).total == 0

    long = "a,".repeat(10_000)
    for query in [Query { search: long }, Query { filter: long }, Query { sort: long }] {
      expect lead.send(Server.call_search.list(query)) fails e and e.kind is :invalid
    }
  })
}

test "a call is found by its number, typed as the table shows it" {
  play(() => {
    lead = add_lists()
    log(lead, 3, "Restarts", [])
    expect numbers(lead.open_tab("/calls?search=%232")) == ["#2"]
  })
}

test "a call is found by whatever its row shows" {
  play(() => {
    (lead, ann) = (add_lists(), joined("ann"))
    log(ann, 1, "Restarts", ["Two wires", "4.2"])
    log(lead, 1, "No heat", ["C wire", "4.1"])
    tab = lead.open_tab("/calls")
    for at, number in numbers(tab) {
      // The last cell has the time, which the period is for.
      for shown in tab.texts(css("tbody tr:nth-child({at + 1}) > :not(:last-child)")) {
        found = lead.send(Server.call_search.list(Query { search: shown }))
        expect found.rows.map(it => "#{it.number}") == [number]
      }
    }
  })
}

test "the table only leaves out what's set aside if it's asked to, and then says how many match" {
  play(() => {
    (lead, ann) = (add_lists(), joined("ann"))
    log(lead, 1, "Restarts", ["4.1"])
    log(lead, 1, "Restarts", ["4.2"], note: "Okafor")
    log(lead, 1, "No heat", [])
    record_as(lead, "Dip", "Restarts", ["4.2"])
    tab = ann.open_tab("/calls")
    expect numbers(tab) == ["#3", "#2", "#1"] and tab.count(css(".set-aside")) == 0

    tab.visit("/calls?filter=set_aside:hide,complaint:1")
    expect numbers(tab) == ["#1"]
    expect tab.is_visible("This leaves out 1 matching call, set aside by known issues.")
    tab.click("Include them")
    expect numbers(tab) == ["#2", "#1"] and tab.count(css(".set-aside")) == 0

    // The count mustn't give away what's in another's note.
    query = Query { filter: "set_aside:hide", search: "okafor" }
    expect [lead, ann].map(it => it.send(Server.call_search.list(query)).set_aside) == [1, 0]
  })
}
