import calls { Edit }
import csv
import test_tabs { BrowserTab, css }
import server/scenarios { TestClient, anonymous, wait }
import ../share/catalog { EntryName }
import ./account { joined, signed_in }
import ./call_log { NoteText }
import ./desk { add_lists, log }
import ./issues { record_power_dip }
import ./lists { entry_named, retire }
import ./main { play }
import ./samples

with scenarios, test_tabs

fn minute_of(timestamp: Str) -> Text {
  to_the_minute(time.parse(timestamp) else panic("that's a time"))
}

expect minute_of("2027-03-01T09:05:00Z") == "2027-03-01 09:05"
expect minute_of("2027-12-31T23:59:59.999Z") == "2027-12-31 23:59"
expect minute_of("2027-03-01T01:30:00+02:00") == "2027-02-28 23:30"

fn whole_file(user: TestClient) -> Text { user.send(Server.call_sheet.download(Query {})) }

fn notes_in(file: Str) -> List<Text> { csv.rows(file, ',')[1..].map(it => copy it[it.size - 1]) }

fn rename(lead: TestClient, name: EntryName, new_name: EntryName) {
  _ = lead.send(Server.lists.rename(entry_named(lead, name).id, Edit.of(name, new_name)))
}

test "the file has a mark for Excel, the headings and a row for each call, under today's names" {
  play(() => {
    (lead, ann) = (add_lists(), joined("ann"))
    log(ann, 1, "Restarts", ["4.2"], note: "Café")
    wait(5m)
    log(lead, 1, "No heat", ["C wire", "4.1"])
    _ = ann.send(Server.account.rename(Edit.of("ann", "@ann")))
    rename(lead, "Wiring", "=Wiring")
    rename(lead, "No heat", "+Cold")
    rename(lead, "4.1", "4.10")
    expect whole_file(lead).split_text("\r\n").list() == [
      "\u{feff}Call,Logged (UTC),Agent,Complaint,'=Wiring,Version,Note",
      "2,2027-03-01 09:05,Support lead,'+Cold,C wire,4.10,",
      "1,2027-03-01 09:00,'@ann,Restarts,,4.2,Café",
      "",
    ]
  })
}

test "an agent's file has only their own notes, a lead's has them all, and a visitor gets none" {
  play(() => {
    (lead, ann, bo) = (add_lists(), joined("ann"), joined("bo"))
    longest = NoteText.of("é\n- ,".repeat(200)) else panic("it has 1,000 characters")
    log(ann, 1, "Restarts", [], note: longest)
    log(bo, 1, "Restarts", [], note: "Mrs. Okafor")
    log(lead, 1, "Restarts", [], note: "Mr. Lund")
    expect notes_in(whole_file(lead)) == ["Mr. Lund", "Mrs. Okafor", longest]
    expect notes_in(whole_file(ann)) == ["", "", longest]
    expect notes_in(whole_file(bo)) == ["", "Mrs. Okafor", ""]

    search = Query { search: "okafor" }
    expect notes_in(bo.send(Server.call_sheet.download(search))) == ["Mrs. Okafor"]
    expect notes_in(ann.send(Server.call_sheet.download(search))).is_empty()
    expect anonymous().post_call(Server.call_sheet.download(Query {})).status() == 401
  })
}

// ## The button

fn load_sample() -> TestClient {
  lead = signed_in("lead")
  lead.send(Server.samples.set_up(true))
  lead
}

// Presses the button, and returns the text of the one file that's saved.
fn save(tab: BrowserTab) -> Text {
  earlier = tab.downloads().size
  tab.click("Download")
  files = tab.downloads()
  expect files.size == earlier + 1 and files[earlier].name == "calls.csv"
  expect files[earlier].body.starts_with([0xEF, 0xBB, 0xBF])
  files[earlier].body[3..].utf8() else panic("it isn't UTF-8")
}

fn numbers_in(file: Str) -> List<Int> {
  csv.rows(file, ',')[1..].map(it => it[0].to_int() else panic("it isn't a bare number"))
}

test "the file has every page's calls, in the table's order" {
  play(() => {
    tab = load_sample().open_tab("/calls")
    tab.click("Next page")
    file = save(tab)
    expect numbers_in(file) == List.filled_by(900, i => 900 - i)
    expect file.lines()[..2] == [
      "Call,Logged (UTC),Agent,Complaint,Software,Wiring,Furnace,Installer,Router,Note",
      "900,2027-03-01 07:23,Sample,No heat,4.1,,,Contractor,Standard,",
    ]

    tab.click(css("th button", text: "Call"))
    expect save(tab).lines()[1]
      == "1,2026-12-30 18:00,Sample,Blank screen,4.1,C-wire,Heat pump,Contractor,,"
  })
}

test "an agent downloads a finding's calls, and then just the last week's" {
  play(() => {
    _ = load_sample()
    tab = joined("ann").open_tab("/")
    tab.click("See the 44 calls")
    numbers = numbers_in(save(tab))
    expect numbers.size == 44 and numbers[..3] == [892, 884, 865] and numbers.last() == 19
    tab.type("Period", "Last 7 days")
    expect numbers_in(save(tab)) == numbers[..8]
  })
}

test "the file leaves out what's set aside only while the table does" {
  play(() => {
    tab = record_power_dip().open_tab("/")
    tab.click("Wi-Fi drops 195 calls")
    tab.click("See the 59 calls")
    clear = numbers_in(save(tab))
    expect clear.size == 59 and clear[0] == 872
    tab.click("Include them")
    all = numbers_in(save(tab))
    expect all.size == 66 and all[0] == 883
  })
}

test "a note is kept as it was typed, unless it could run as a formula" {
  play(() => {
    lead = load_sample()
    log(lead, 1, "Restarts", ["4.2"], note: "Café, \"twice\" a night\nsince Monday")
    log(lead, 1, "Restarts", ["4.2"], note: "=1+1")
    tab = lead.open_tab("/calls")
    notes = notes_in(save(tab))
    expect notes.size == 902 and notes[..2] == ["'=1+1", "Café, \"twice\" a night\nsince Monday"]
    tab.type("Search", "café")
    wait(1s)
    expect numbers_in(save(tab)) == [901]
  })
}

test "a retired trait has no column, but a retired value is still named" {
  play(() => {
    lead = load_sample()
    for name in ["Router", "4.1"] { retire(lead, name) }
    rename(lead, "Contractor", "Pro, licensed")
    expect save(lead.open_tab("/calls")).lines()[..2] == [
      "Call,Logged (UTC),Agent,Complaint,Software,Wiring,Furnace,Installer,Note",
      `900,2027-03-01 07:23,Sample,No heat,4.1,,,"Pro, licensed",`,
    ]
  })
}

test "the button is disabled while no call matches" {
  play(() => {
    tab = load_sample().open_tab("/calls")
    expect tab.is_enabled("Download")
    tab.type("Search", "zebra")
    wait(1s)
    expect tab.is_disabled("Download")
  })
}

test "with more than 10,000 calls, nothing is saved until the search is narrowed" {
  set_time_limit(5m)
  play(() => {
    lead = load_sample()
    log(lead, 9_100, "Restarts", ["4.2"])
    tab = lead.open_tab("/calls")
    expect numbers_in(save(tab)) == List.filled_by(10_000, i => 10_000 - i)

    // The table hasn't yet heard of this one.
    log(lead, 1, "Restarts", ["4.2"])
    tab.click("Download")
    expect tab.downloads().size == 1 and tab.screen().contains("narrow the search")
    tab.type("Period", "Last 7 days")
    expect numbers_in(save(tab)).size == 9_101 + 103
    expect not tab.screen().contains("narrow the search")
  })
}

test "a lost reply gives one whole file, and an outage gives none" {
  play(() => {
    tab = load_sample().open_tab("/calls")
    tab.set_network(:lost_reply(1), only: "call_sheet/download")
    tab.click("Download")
    wait(1m)
    expect tab.downloads().map(it => numbers_in(it.text()).size) == [900]
    tab.set_network(:offline)
    tab.click("Download")
    wait(1m)
    expect tab.downloads().size == 1
  })
}
