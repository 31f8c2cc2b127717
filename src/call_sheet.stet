// The table of calls as a spreadsheet, for people who have no account.
import calls
import time
import extra/data_table { Query }
import server/backend { Now, User }
import ../share/catalog { Trait }
import ./access
import ./account
import ./call_search
import ./lists
import ./spreadsheet
import ./state { Call, State }

const most_calls = 10_000

// Returns the text of calls.csv, whichever page the query is on.
export query download(user: User, db: State, now: Now, query: Query) -> Text {
  claim if succeeds {
    matching = call_search.matching_calls(db, user, now, query).0
    listed = call_search.in_order(db, matching, query)
    is_file_of(result, db, listed, notes_of(db, user, listed))
  }

  claim succeeds
    == (call_search.matching_calls(db, user, now, query) succeeds
      and call_search.matching_calls(db, user, now, query).0.size <= 10_000)

  (found, _) = call_search.matching_calls(db, user, now, query)
  if found.size > most_calls {
    fail calls.invalid(
      "More than {most_calls.with_commas()} calls match. To download them, narrow the search."
    )
  }

  ordered = call_search.in_order(db, found, query)

  // The notes are fetched apart from the writing, so that privacy.stet can follow them.
  written(db, ordered, notes_of(db, user, ordered))
}

// Returns each call's note, or "" if the user can't see one.
fn notes_of(db: State, user: User, ordered: [(Int, Call)]) -> List<Text> {
  ordered.map(((number, _)) => access.note(db, user, number) else "")
}

fn written(db: State, ordered: [(Int, Call)], notes: [Text]) -> Text {
  proved require notes.size == ordered.size
  claim is_file_of(result, db, ordered, notes)

  traits = lists.active_traits(db)
  var file = spreadsheet.byte_order_mark + spreadsheet.row(headings(traits))
  spec top = file.bytes
  for at, (number, call) in ordered {
    invariant file.bytes == top + rows_up_to(at, db, traits, ordered, notes)

    file.add(spreadsheet.row(cells(db, traits, number, call, notes[at])))
  }

  file
}

fn headings(traits: [Trait]) -> List<Text> {
  first: List<Text> = ["Call", "Logged (UTC)", "Agent", "Complaint"]
  first + traits.map(it => Text(it.name)) + ["Note"]
}

fn cells(db: State, traits: [Trait], number: Int, call: Call, note: Text) -> List<Text> {
  first: List<Text> = [
    "{number}",
    to_the_minute(call.logged_at),
    account.author_of(db, call),
    lists.name_of(db, call.complaint_id),
  ]

  first + traits.map(it => lists.name_of(db, call.setup.get(it.id) else return "")) + [note]
}

fn to_the_minute(at: Moment) -> Text {
  clock = time.time_of_day(at)
  "{time.date(at)} {clock.hour.zero_pad(2)}:{clock.minute.zero_pad(2)}"
}

// It has the headings, a row for each of the calls in turn, and nothing else.
spec fn is_file_of(file: Text, db: State, ordered: [(Int, Call)], notes: [Text]) -> Bool {
  traits = lists.active_traits(db)
  top = "\u{feff}".bytes + spreadsheet.row(headings(traits)).bytes
  file.bytes == top + rows_up_to(ordered.size, db, traits, ordered, notes)
}

spec fn rows_up_to(
  end: Int,
  db: State,
  traits: [Trait],
  ordered: [(Int, Call)],
  notes: [Text],
) -> [u8] {
  range_list(0, end).flat_map(at => {
    spreadsheet.row(cells(db, traits, ordered[at].0, ordered[at].1, notes[at])).bytes
  })
}
