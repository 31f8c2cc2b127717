// Ready-made lists for a new desk, and made-up calls to try the app with.
import calls
import random
import server/backend { Staff, Tx, User }
import ./call_log { Answer }
import ./lists
import ./naming
import ./state { Call, Setup, State }

const usual_complaints: [Str] = [
  "Restarts", "Wi-Fi drops", "Short cycling", "No heat", "Blank screen", "Wrong reading",
]

// In the sample, `weights` says how common each value is, and `known` how often an agent learns it.
data UsualTrait { name: Text, values: List<Text>, weights: List<F64>, known: F64 }

const usual_traits: List<UsualTrait> = [
  UsualTrait {
    name: "Software",
    values: ["4.0", "4.1", "4.2", "4.3"],
    weights: [1.0, 3.0, 4.0, 2.0],
    known: 0.9,
  },
  UsualTrait {
    name: "Wiring",
    values: ["C-wire", "No C-wire", "Power adapter"],
    weights: [5.0, 3.0, 2.0],
    known: 0.8,
  },
  UsualTrait {
    name: "Furnace",
    values: ["Gas", "Heat pump", "Electric", "Oil"],
    weights: [5.0, 3.0, 1.5, 1.0],
    known: 0.85,
  },
  UsualTrait {
    name: "Installer",
    values: ["Homeowner", "Contractor"],
    weights: [1.0, 1.0],
    known: 0.75,
  },
  UsualTrait { name: "Router", values: ["Standard", "Mesh"], weights: [2.0, 1.0], known: 0.55 },
]

const sample_size = 900

export mutation set_up(_lead: Staff, edit db: State, edit tx: Tx, with_calls: Bool) {
  if db.entries.size() > 0 { fail calls.invalid("Someone has already started the lists.") }
  ids = add_usual_lists(edit db)
  if with_calls { add_sample_calls(edit db, ids, tx.now) }
}

fn add_sample_calls(edit db: State, ids: Map<Text, Int>, now: Moment) {
  claim adds_only_samples(old db, db, now)

  var rng = random.new(2)
  for age in reverse 1..=sample_size {
    invariant adds_only_samples(old db, db, now)

    // These are checked just as an agent's are.
    (complaint_id, answers) = make_up_call(edit rng, ids)
    call_log.check_offered(db, :complaints, complaint_id)
    setup = call_log.setup_from(db, answers, Setup())
    _ = db.add_call(Call { agent_id: none, logged_at: now - 97m * age, complaint_id, setup })
  }
}

export query count(_user: User, db: State) -> Int { db.calls.count_by(it => it.sample, 0) }

export mutation remove(_lead: Staff, edit db: State) { remove_sample_calls(edit db) }

fn remove_sample_calls(edit db: State) {
  claim removes_only_samples(old db, db)

  for number in db.calls.all_with_key(it => it.sample, 0).keys() {
    invariant removes_only_samples(old db, db)

    if db.notes.has(number) { panic("nobody can add a note to a sample call") }
    db.calls.remove(number)
  }
}

spec fn adds_only_samples(before: State, after: State, now: Moment) -> Bool {
  before.last_number() <= after.last_number() and every number: Int {
    identical(after.calls.row(number), before.calls.row(number))
      or (before.calls.row(number) is none
        and before.last_number() < number <= after.last_number()
        and after.calls.row(number) is some(call)
        and call.agent_id is none
        and call.logged_at <= now
        and after.offers(:complaints, call.complaint_id)
        and call.setup.all((trait_id, value_id) => after.offers_value(trait_id, value_id)))
  }
}

spec fn removes_only_samples(before: State, after: State) -> Bool {
  every number: Int {
    identical(after.calls.row(number), before.calls.row(number))
      or (after.calls.row(number) is none
        and after.notes.row(number) is none
        and is_sample(before, number))
  }
}

spec fn is_sample(db: State, number: Int) -> Bool {
  db.calls.row(number) is some(call) and call.agent_id is none
}

// Returns each entry's id, by its name.
fn add_usual_lists(edit db: State) -> Map<Text, Int> {
  claim adds_only_fit_names(old db, db)

  var ids = Map<Text, Int>()
  for name in usual_complaints { ids[name] = lists.add_entry(edit db, :complaints, name) }

  for usual in usual_traits {
    trait_id = lists.add_entry(edit db, :traits, usual.name)
    ids[usual.name] = trait_id
    for name in usual.values {
      ids[name] = lists.add_entry(edit db, :values_of(trait_id), name)
    }
  }

  ids
}

spec fn adds_only_fit_names(before: State, after: State) -> Bool {
  every id: Int {
    identical(after.entries.row(id), before.entries.row(id))
      or (before.entries.row(id) is none
        and after.entries.row(id) is some(entry)
        and naming.flaw(entry.name) is none
        and (entry.list is not :values_of(_) or naming.key(entry.name) != "unknown"))
  }
}

fn make_up_call(edit rng: random.Rng, ids: Map<Text, Int>) -> (Int, List<Answer>) {
  var home = List<Text>(), answers = List<Answer>()
  for usual in usual_traits {
    value = usual.values[pick(edit rng, usual.weights)]
    home.push(value)
    if rng.chance(usual.known) {
      answers.push(Answer { trait_id: id_of(ids, usual.name), value_id: id_of(ids, value) })
    }
  }

  complaint = usual_complaints[pick(edit rng, usual_complaints.map(it => likelihood(it, home)))]
  (id_of(ids, complaint), answers)
}

// Two pairs and one single trait are planted here. The other complaints have no cause to find.
fn likelihood(complaint: Str, home: [Text]) -> F64 {
  match complaint {
    "Restarts" if home.has("4.2") and home.has("No C-wire") => 12.0
    "Short cycling" if home.has("Heat pump") and home.has("Homeowner") => 7.0
    "Wi-Fi drops" if home.has("Mesh") => 4.0
    else => 1.0
  }
}

fn pick(edit rng: random.Rng, weights: [F64]) -> Int {
  rng.weighted(weights) else panic("the weights are positive")
}

fn id_of(ids: Map<Text, Int>, name: Str) -> Int {
  ids.get(name) else panic("it has just been listed")
}
