// The table of calls as a spreadsheet, for people who have no account.
import calls
import time
import extra/data_table { Query }
import server/backend { Now, User }
import ../share/catalog { Trait }
import ./access
import ./account
import ./call_search
import ./lists
import ./spreadsheet
import ./state { Call, State }

const most_calls = 10_000

// Returns the text of calls.csv, whichever page the query is on.
export query download(user: User, db: State, now: Now, query: Query) -> Text {
  (found, _) = call_search.matching_calls(db, user, now, query)
  if found.size > most_calls {
    fail calls.invalid(
      "More than {most_calls.with_commas()} calls match. To download them, narrow the search."
    )
  }

  ordered = call_search.in_order(db, found, query)

  // The notes are fetched apart from the writing, so that privacy.stet can follow them.
  notes = ordered.map(((number, _)) => access.note(db, user, number) else "")
  written(db, ordered, notes)
}

// `notes` has each call's note, or "" if the user can't see one.
fn written(db: State, ordered: [(Int, Call)], notes: [Text]) -> Text {
  traits = lists.active_traits(db)
  var file = Text(spreadsheet.byte_order_mark)
  spreadsheet.add_row(edit file, headings(traits))
  for at, (number, call) in ordered {
    spreadsheet.add_row(edit file, cells(db, traits, number, call, notes[at]))
  }

  file
}

fn headings(traits: [Trait]) -> List<Text> {
  first: List<Text> = ["Call", "Logged (UTC)", "Agent", "Complaint"]
  first + traits.map(it => Text(it.name)) + ["Note"]
}

fn cells(db: State, traits: [Trait], number: Int, call: Call, note: Text) -> List<Text> {
  first: List<Text> = [
    "{number}",
    to_the_minute(call.logged_at),
    account.author_of(db, call),
    lists.name_of(db, call.complaint_id),
  ]

  first + traits.map(it => lists.name_of(db, call.setup.get(it.id) else return "")) + [note]
}

fn to_the_minute(at: Moment) -> Text {
  clock = time.time_of_day(at)
  "{time.date(at)} {clock.hour.zero_pad(2)}:{clock.minute.zero_pad(2)}"
}
