// Finding calls, for the table of them.
import calls
import fields
import text_search
import extra/data_table { Query }
import extra/text_order
import server/backend { Now, User }
import ../share/catalog { set_aside_filter, trait_filter, unknown_filter_value }
import ../share/period { Period }
import ./access
import ./account
import ./lists
import ./setting_aside
import ./state { Call, State }

pub data KnownValue { trait_id: Int, name: Text }

pub data CallRow {
  key number: Int,
  logged_at: Moment,
  complaint: Text,
  agent: Text,
  values: List<KnownValue>,
}

pub CallRow is fields.Fields

// `set_aside` is how many more calls match, but are left out because of a known issue.
pub data CallPage { rows: List<CallRow>, total: Int, query: Query, set_aside: Int }

// Reading a Query takes time that grows with the square of its length. This is enough to tick every
// filter on a desk with 200 agents, and 30 traits of 12 values each.
const most_query_bytes = 16_000

export query list(user: User, db: State, now: Now, query: Query) -> CallPage {
  claim if succeeds { result.total == matching_calls(db, user, now, query).0.size }

  (found, set_aside) = matching_calls(db, user, now, query)
  page = query.page_of(in_order(db, found, query))
  CallPage {
    rows: page.rows.map(((number, call)) => row(db, number, call)),
    total: page.total,
    query: page.query,
    set_aside,
  }
}

// Returns the calls of all the table's pages, and how many more match but are set aside.
pub fn matching_calls(
  db: State,
  user: User,
  now: Moment,
  query: Query,
) -> (List<(Int, Call)>, Int) {
  claim if succeeds { are_saved_once(db, result.0) }

  if query.search.size + query.filter.size + query.sort.size > most_query_bytes {
    fail calls.invalid("That search is too long. Try fewer words or filters.")
  }

  wanted = Wanted.read(db, query)
  var found = wanted.allowed(access.calls_in(db, user, wanted.period, now))
  if not wanted.words.is_empty() {
    // The notes are fetched apart from the search, so that privacy.stet can follow them.
    notes = found.map(((number, _)) => access.note(db, user, number) else "")
    found = with_words(db, found, notes, wanted.words)
  }

  matching = found.size
  if wanted.hides_set_aside {
    found = setting_aside.without_set_aside(found, setting_aside.in_force(db, user))
  }

  set_aside = matching - found.size
  (found, set_aside)
}

pub spec fn are_saved_once(db: State, found: [(Int, Call)]) -> Bool {
  (every (number, call) in found { identical(db.calls.row(number), some(call)) })
    and every j in 0..found.size {
      every i in 0..j { found[i].0 < found[j].0 }
    }
}

pub fn in_order(db: State, take found: List<(Int, Call)>, query: Query) -> List<(Int, Call)> {
  claim is_permutation(result, old found)

  order = query.order("-number")
  match order.field {
    "complaint" =>
      found.sort_by(((_, call)) => text_order.sort_key(lists.name_of(db, call.complaint_id)))
    "agent" => found.sort_by(((_, call)) => text_order.sort_key(account.author_of(db, call)))
    "logged_at" => found.sort_by(((_, call)) => call.logged_at)
    else => {}
  }

  if order.is_descending { found.reverse() }
  found
}

export query my_latest(user: User, db: State) -> List<CallRow> {
  access.own_latest_calls(db, user, 5).map(((number, call)) => row(db, number, call))
}

export query agents(_user: User, db: State) -> List<data_table.FilterOption> {
  var options =
    db.names.all().map(it => data_table.FilterOption { value: it.key(), label: it.value() })
  text_order.sort_by(edit options, it => it.label)
  options
}

fn row(db: State, number: Int, call: Call) -> CallRow {
  CallRow {
    number,
    logged_at: call.logged_at,
    complaint: lists.name_of(db, call.complaint_id),
    agent: account.author_of(db, call),
    values: call.setup.map((trait_id, id) => KnownValue { trait_id, name: lists.name_of(db, id) }),
  }
}

// A table's filters. Each lists the ids that are ticked, and one with none lets every call through.
data Wanted {
  period: Period,
  complaints: List<Text>,
  agents: List<Text>,
  values_by_trait: Map<Int, List<Text>>,
  words: List<Text>,
  hides_set_aside: Bool,
}

fn Wanted.read(db: State, query: Query) -> Wanted {
  traits = lists.catalog_of(db).active_traits()
  Wanted {
    period: Period.from_name(query.filter_value("period")) else :ever,
    complaints: query.filter_values("complaint"),
    agents: query.filter_values("agent"),
    values_by_trait: Map.of(traits, it => (it.id, query.filter_values(trait_filter(it.id)))),
    words: query.search_words(),
    hides_set_aside: not query.filter_value(set_aside_filter).is_empty(),
  }
}

fn Wanted.allowed(self, take logged: List<(Int, Call)>) -> List<(Int, Call)> {
  logged.retain(((_, call)) => @allows(call))
  logged
}

fn Wanted.allows(self, call: Call) -> Bool {
  passes(@complaints, call.complaint_id)
    and (@agents.is_empty() or @agents.any(id => call.agent_id == id))
    and @values_by_trait.all((trait_id, ticked) => passes(ticked, call.setup.get(trait_id)))
}

fn passes(ticked: [Text], entry_id: Int?) -> Bool {
  if ticked.is_empty() { return true }
  id = entry_id else return ticked.has(unknown_filter_value)
  ticked.has("{id}")
}

// `notes` has each call's note, or "" if the user can't see one.
fn with_words(
  db: State,
  take found: List<(Int, Call)>,
  notes: [Text],
  words: [Text],
) -> List<(Int, Call)> {
  proved require are_saved_once(db, found)
  claim are_saved_once(db, result)

  spec all = found
  var kept = List<(Int, Call)>()
  for at, (number, call) in take found {
    invariant are_saved_once(db, kept)
    invariant every (earlier, _) in kept {
      every i in at..all.size { earlier < all[i].0 }
    }

    if has_words(row(db, number, call), notes[at], words) { kept.push((number, call)) }
  }

  kept
}

fn has_words(shown: CallRow, note: Str, words: [Text]) -> Bool {
  values = shown.values.map(it => it.name).join(" ")
  text = text_search.fold("#{shown.number} {shown.complaint} {shown.agent} {values} {note}")
  words.all(word => text.contains(word))
}
