import calls { Edit }
import test_tabs
import server/scenarios { TestClient }
import ../share/catalog { EntryName }
import ./account { joined }
import ./desk { add_lists }
import ./issues { Description, issue_named, record_as }
import ./lists { entry_named }
import ./main { play }
import ./people

type Way = rename_self | invite | add_entry | rename_entry | record_issue | rename_issue

// Returns the reason that the name is refused, or none if it's accepted.
fn refusal(way: Way, name: EntryName) -> Text? {
  (lead, bo) = (add_lists(), joined("bo"))
  record_as(lead, "Dip", "Restarts", ["4.1"])
  give(lead, bo, way, name) catch e {
    expect e.kind is :invalid
    return copy e.message
  }

  none
}

fn give(lead: TestClient, bo: TestClient, way: Way, name: EntryName) {
  match way {
    :rename_self => _ = bo.send(Server.account.rename(Edit.of("bo", name)))
    :invite => lead.send(Server.people.invite(name, "cy@example.com", :agent))
    :add_entry => _ = lead.send(Server.lists.add(:values_of(entry_named(lead, "Version").id), name))
    :rename_entry =>
      _ = lead.send(Server.lists.rename(entry_named(lead, "4.1").id, Edit.of("4.1", name)))
    :record_issue => record_as(lead, name, "No heat", ["4.2"])
    :rename_issue => {
      issue = issue_named(lead, "Dip")
      change = Edit.of(issue.description, Description { name, advice: "" })
      _ = lead.send(Server.issues.update(issue.id, change))
    }
  }
}

test "a name that could be drawn as another is refused, with the reason" with scenarios {
  way = each(Way.all)
  (name, reason) = each(
    ("Ann\u{2800}", "drawn blank"),
    ("\u{2800}", "drawn blank"),
    ("\u{202e}nnA", "direction"),
    ("A\u{1}nn", "control character"),
    ("4.3\nbeta", "line break"),
  )

  play(() => {
    expect refusal(way, EntryName(name))?.contains(reason) == true
  })
}

test "a form shows why its name was refused" with scenarios, test_tabs {
  play(() => {
    tab = joined("bo").open_tab("/account")
    tab.type("Your name", "Ann\u{2800}")
    tab.click("Change name")
    expect tab.is_visible(
      "A name can't have a symbol that's drawn blank, since it could then be mistaken for another."
    )
  })
}

test "an ordinary name is accepted, in any alphabet" with scenarios {
  way = each(Way.all)
  name: EntryName = each("Zoë O’Neil-Smith", "李明", "24 V ±10%", "علی\u{200c}رضا", "Pasted\r\n")
  play(() => { expect refusal(way, name) is none })
}

test "every control, line break and change of direction that Unicode lists is a flaw" {
  (property, due) = each(
    ("Cc", Flaw.control),
    ("Zl", Flaw.control),
    ("Zp", Flaw.control),
    ("Bidi_Control", Flaw.direction),
  )
  ranges = unicode.property_ranges(property) else panic("Unicode has that property")
  for range in ranges.chunks(2) {
    for code in range[0]..=range[1] { expect flaw("A{Char(code)}nn") == due }
  }
}

test "no letter, mark, digit or symbol of any alphabet is a flaw, unless it's drawn blank" {
  var blanks = List<Int>()
  for code in 0..0x110000 {
    c = Char.of(code) else continue
    found = flaw_of(c) else continue
    if found is :blank { blanks.push(code) } else { expect not unicode.is_printable(c) }
  }

  expect blanks
    == [0x115f, 0x1160, 0x2800, 0x303f, 0x3164, 0xffa0, 0xfffc, 0x13441, 0x13442, 0x16fe4, 0x1d159]
}
