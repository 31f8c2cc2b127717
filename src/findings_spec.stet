// What the findings have to be, in terms of the saved rows. It's written from NOTES.md, and none of
// it runs.
part of findings

// What some findings are drawn from.
pub spec data Basis { calls: List<Observation>, trait_ids: List<Int>, comparison_count: Int }

// The period's calls that count, under the traits that haven't been retired.
pub spec fn basis(
  db: State,
  complaint_id: Int,
  period: Period,
  now: Moment,
  include_issues: Bool,
) -> Basis {
  Basis {
    calls: observed(setting_aside.counted_in(db, period, now, include_issues), complaint_id),
    trait_ids: lists.active_trait_ids(db),
    comparison_count: comparisons_in(db),
  }
}

spec fn observed(logged: [(Int, Call)], complaint_id: Int) -> [Observation] {
  logged.map(((_, call)) => Observation {
    is_hit: call.complaint_id == complaint_id,
    setup: call.setup,
  })
}

pub spec fn samples_in(db: State, period: Period, now: Moment, include_issues: Bool) -> Int {
  setting_aside.counted_in(db, period, now, include_issues)
    .count(((_, call)) => call.agent_id is none)
}

spec fn basis_of(calls: [Observation], traits: [Trait]) -> Basis {
  Basis { calls, trait_ids: traits.map(it => it.id), comparison_count: count_comparisons(traits) }
}

// This and the ratings are the code's own, so the proofs only say that they're given the right
// figures. Tests compare them with a model.
spec fn comparisons_in(db: State) -> Int { count_comparisons(lists.active_traits(db)) }

pub spec fn is_chosen(db: State, asked_id: Int?, chosen: Choice) -> Bool {
  lists.is_on(db, :complaints, chosen)
    and if asked_id is some(id) { chosen.id == id } else { not chosen.is_retired }
}

pub spec fn can_choose(db: State, asked_id: Int?) -> Bool {
  if asked_id is some(id) { return db.entries.row(id)?.list == :complaints }
  any id: Int {
    db.entries.row(id) is some(entry) and entry.list is :complaints and not entry.is_retired
  }
}

spec fn counts_overall(found: Report, from: Basis) -> Bool {
  found.overall.calls == from.calls.size and found.overall.hits == from.calls.count(it => it.is_hit)
}

spec fn is_single(found: Finding, from: Basis) -> Bool {
  found.conditions.size == 1
    and found.halves.is_empty()
    and from.trait_ids.has(found.conditions[0].trait_id)
    and comparing.is_due(
      Single { condition: found.conditions[0], contrast: found.contrast },
      from.calls,
    )
    and found.evidence == evidence.for_single(found.contrast, from.comparison_count)
}

spec fn is_pair(found: Finding, from: Basis) -> Bool {
  if found.halves.size != 2 { return false }
  pair = Pair { first: found.halves[0], second: found.halves[1], together: found.contrast }
  found.conditions == [pair.first.condition, pair.second.condition]
    and comparing.crosses_two_of(pair, from.trait_ids)
    and comparing.is_due_pair(pair, from.calls)
    and found.evidence == evidence.for_pair(pair, from.comparison_count)
}

spec fn are_the_singles(listed: [Finding], from: Basis) -> Bool {
  (every found in listed { is_single(found, from) }) and every found: Finding {
    if is_single(found, from) { listed.has(found) }
  }
}

spec fn are_the_pairs(listed: [Finding], from: Basis) -> Bool {
  (every found in listed { is_pair(found, from) }) and every found: Finding {
    if is_pair(found, from) { listed.has(found) }
  }
}

spec fn is_stronger(one: Finding, other: Finding) -> Bool {
  if one.evidence == other.evidence {
    comparing.has_wider_gap(one.contrast, other.contrast)
  } else {
    one.evidence is :strong or other.evidence is :weak
  }
}

spec fn is_in_order(listed: [Finding]) -> Bool {
  every j in 0..listed.size {
    every i in 0..j { not is_stronger(listed[j], listed[i]) }
  }
}

spec fn is_headline(headline: Finding?, listed: [Finding]) -> Bool {
  first = headline else return every found in listed { found.evidence is not :strong }
  listed.has(first)
    and first.evidence is :strong
    and every found in listed { not is_stronger(found, first) }
}

spec fn is_known_pattern(found: Finding, from: Basis) -> Bool {
  found.evidence is :strong
    and (is_pair(found, from)
      or (is_single(found, from) and not is_half_of_a_strong_pair(found.conditions[0], from)))
}

spec fn is_half_of_a_strong_pair(condition: Condition, from: Basis) -> Bool {
  any pair: Finding {
    is_pair(pair, from) and pair.evidence is :strong and pair.conditions.has(condition)
  }
}

// A call whose trait is unknown has none of its values.
spec fn has_values_of(call: Call, found: Finding) -> Bool {
  every condition in found.conditions { call.setup.get(condition.trait_id) == condition.value_id }
}

// It's the strongest known pattern that the call has, and is none only if the call has none.
spec fn is_pattern_of(pattern: Finding?, call: Call, from: Basis) -> Bool {
  (if pattern is some(given) { is_known_pattern(given, from) and has_values_of(call, given) })
    and every other: Finding {
      if is_known_pattern(other, from) and has_values_of(call, other) {
        pattern is some(given) and not is_stronger(other, given)
      }
    }
}
