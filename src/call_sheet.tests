import calls { Edit }
import csv
import server/scenarios { TestClient, anonymous, wait }
import ../share/catalog { EntryName }
import ./account { joined, signed_in }
import ./call_log { NoteText }
import ./desk { add_lists, log }
import ./lists { entry_named }
import ./main { play }

with scenarios

fn minute_of(timestamp: Str) -> Text {
  to_the_minute(time.parse(timestamp) else panic("that's a time"))
}

expect minute_of("2027-03-01T09:05:00Z") == "2027-03-01 09:05"
expect minute_of("2027-12-31T23:59:59.999Z") == "2027-12-31 23:59"
expect minute_of("2027-03-01T01:30:00+02:00") == "2027-02-28 23:30"

fn whole_file(user: TestClient) -> Text { user.send(Server.call_sheet.download(Query {})) }

fn notes_in(file: Str) -> List<Text> { csv.rows(file, ',')[1..].map(it => copy it[it.size - 1]) }

fn rename(lead: TestClient, name: EntryName, new_name: EntryName) {
  _ = lead.send(Server.lists.rename(entry_named(lead, name).id, Edit.of(name, new_name)))
}

test "the file has a mark for Excel, the headings and a row for each call, under today's names" {
  play(() => {
    (lead, ann) = (add_lists(), joined("ann"))
    log(ann, 1, "Restarts", ["4.2"], note: "Café")
    wait(5m)
    log(lead, 1, "No heat", ["C wire", "4.1"])
    _ = ann.send(Server.account.rename(Edit.of("ann", "@ann")))
    rename(lead, "Wiring", "=Wiring")
    rename(lead, "No heat", "+Cold")
    rename(lead, "4.1", "4.10")
    expect whole_file(lead).split_text("\r\n").list() == [
      "\u{feff}Call,Logged (UTC),Agent,Complaint,'=Wiring,Version,Note",
      "2,2027-03-01 09:05,Support lead,'+Cold,C wire,4.10,",
      "1,2027-03-01 09:00,'@ann,Restarts,,4.2,Café",
      "",
    ]
  })
}

test "an agent's file has only their own notes, a lead's has them all, and a visitor gets none" {
  play(() => {
    (lead, ann, bo) = (add_lists(), joined("ann"), joined("bo"))
    longest = NoteText.of("é\n- ,".repeat(200)) else panic("it has 1,000 characters")
    log(ann, 1, "Restarts", [], note: longest)
    log(bo, 1, "Restarts", [], note: "Mrs. Okafor")
    log(lead, 1, "Restarts", [], note: "Mr. Lund")
    expect notes_in(whole_file(lead)) == ["Mr. Lund", "Mrs. Okafor", longest]
    expect notes_in(whole_file(ann)) == ["", "", longest]
    expect notes_in(whole_file(bo)) == ["", "Mrs. Okafor", ""]

    search = Query { search: "okafor" }
    expect notes_in(bo.send(Server.call_sheet.download(search))) == ["Mrs. Okafor"]
    expect notes_in(ann.send(Server.call_sheet.download(search))).is_empty()
    expect anonymous().post_call(Server.call_sheet.download(Query {})).status() == 401
  })
}
