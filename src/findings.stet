// What sets a complaint apart. findings_spec.stet defines what the claims here mean.
part findings_spec

import calls
import server/backend { Now, User }
import ../share/catalog { Choice, Trait }
import ../share/contrast { Condition, Contrast, Half, Pair, Tally }
import ../share/period { Period }
import ./access
import ./comparing { Observation, Single }
import ./evidence
import ./lists
import ./setting_aside
import ./state { Call, State }

pub type Evidence = evidence.Evidence
pub type SetAside = setting_aside.SetAside

// A value, or a pair of values, that's listed. Only a pair has `halves`.
pub data Finding {
  conditions: List<Condition>,
  contrast: Contrast,
  evidence: Evidence,
  halves: List<Half> = [],
}

pub data ComplaintCount { complaint: Choice, calls: Int }

// The lists have the strongest first. `headline` is the strongest of all, if its evidence is
// strong. `sample_count` is how many of the calls that it counts are made up.
pub data Report {
  complaints: List<ComplaintCount>,
  chosen: Choice,
  overall: Tally,
  sample_count: Int,
  set_aside: SetAside,
  comparison_count: Int,
  headline: Finding?,
  pairs: List<Finding>,
  singles: List<Finding>,
}

// With no complaint asked for, it's about the first that isn't retired, and is none if there's
// none.
export query report(
  user: User,
  db: State,
  now: Now,
  complaint_id: Int?,
  period: Period,
  include_issues: Bool = false,
) -> Report? {
  claim (succeeds and result is not none) == can_choose(db, complaint_id)
  claim if succeeds and result is some(found) {
    is_chosen(db, complaint_id, found.chosen)
      and found.comparison_count == comparisons_in(db)
      and found.sample_count == samples_in(db, period, now, include_issues)
      and setting_aside.tells_of(
        found.set_aside,
        db,
        access.logged_in(db, period, now),
        found.chosen.id,
        include_issues,
      )
      and counts_overall(found, basis(db, found.chosen.id, period, now, include_issues))
  }

  claim if succeeds and result is some(found) {
    are_the_singles(found.singles, basis(db, found.chosen.id, period, now, include_issues))
      and are_the_pairs(found.pairs, basis(db, found.chosen.id, period, now, include_issues))
  }

  claim if succeeds and result is some(found) {
    is_in_order(found.singles)
      and is_in_order(found.pairs)
      and is_headline(found.headline, found.pairs + found.singles)
  }

  claim if succeeds and result is some(found) {
    every counted in found.complaints {
      lists.is_on(db, :complaints, counted.complaint)
        and counted.calls == setting_aside.counted_in(db, period, now, include_issues)
          .count(((_, call)) => call.complaint_id == counted.complaint.id)
    }
  }

  complaints = lists.choices(db, :complaints)
  chosen = try choose(complaints, complaint_id)
  (logged, set_aside) =
    setting_aside.counted_calls(db, user, period, now, chosen.id, include_issues)
  (counted, sample_count) = (count_complaints(complaints, logged), count_samples(logged))
  observations = observe(logged, chosen.id)
  traits = lists.active_traits(db)
  (pairs, singles) = (pair_findings(observations, traits), single_findings(observations, traits))
  Report {
    complaints: counted,
    chosen,
    overall: Tally { calls: observations.size, hits: observations.count(it => it.is_hit) },
    sample_count,
    set_aside,
    comparison_count: count_comparisons(traits),
    headline: headline_of(pairs + singles),
    pairs,
    singles,
  }
}

fn headline_of(found: [Finding]) -> Finding? {
  claim is_headline(result, found)

  strongest_first(found).first_where(it => it.evidence is :strong)
}

pub data Pattern { complaint_id: Int, finding: Finding, sample_count: Int }

// Returns the strongest finding that a call fits, if there's strong evidence for it. Half of a pair
// doesn't count, since that value may be harmless without the other.
export query pattern_of(user: User, db: State, now: Now, number: Int) -> Pattern? {
  claim succeeds == (db.calls.row(number) is not none)
  claim if succeeds and db.calls.row(number) is some(saved) {
    is_pattern_of(result?.finding, saved, basis(db, saved.complaint_id, :ever, now, false))
      and (result is none or result?.complaint_id == saved.complaint_id)
  }

  claim if succeeds and result is some(found) {
    found.sample_count == samples_in(db, :ever, now, false)
  }

  call = access.call(db, user, number)
  (logged, _) = setting_aside.counted_calls(db, user, :ever, now, call.complaint_id, false)
  sample_count = count_samples(logged)
  observations = observe(logged, call.complaint_id)
  known = known_patterns(observations, lists.active_traits(db))
  finding = try strongest_first(known).first_where(it => fits(call, it))
  Pattern { complaint_id: call.complaint_id, finding, sample_count }
}

fn known_patterns(observations: [Observation], traits: [Trait]) -> List<Finding> {
  spec from = basis_of(observations, traits)
  claim every found in result { is_known_pattern(found, from) }
  claim every found: Finding {
    if is_known_pattern(found, from) { result.has(found) }
  }

  pairs = pair_findings(observations, traits).filter(it => it.evidence == :strong)
  paired = pairs.flat_map(it => it.conditions)
  singles = single_findings(observations, traits)
    .filter(it => it.evidence == :strong and not paired.has(it.conditions[0]))

  prove every pair in pairs { is_pair(pair, from) and pair.evidence is :strong }
  prove every condition in paired { is_half_of_a_strong_pair(condition, from) }
  prove every found: Finding {
    if is_single(found, from)
        and found.evidence is :strong
        and not paired.has(found.conditions[0]) {
      singles.has(found)
    }
  }

  pairs + singles
}

fn fits(call: Call, found: Finding) -> Bool {
  found.conditions.all(it => call.setup.get(it.trait_id) == it.value_id)
}

pub fn choose(complaints: [Choice], asked_id: Int?) -> Choice? {
  id = asked_id else return complaints.first_where(it => not it.is_retired)
  complaints.first_where(it => it.id == id) else fail calls.not_found("There's no such complaint.")
}

// A retired complaint is left out once it has no calls in the period.
fn count_complaints(complaints: [Choice], logged: [(Int, Call)]) -> List<ComplaintCount> {
  complaints
    .map(complaint => ComplaintCount {
      complaint,
      calls: logged.count(((_, call)) => call.complaint_id == complaint.id),
    })
    .filter(it => it.calls > 0 or not it.complaint.is_retired)
}

pub fn count_samples(logged: [(Int, Call)]) -> Int {
  logged.count(((_, call)) => call.agent_id is none)
}

// This takes the calls apart, since a copy of their setups would double what a request holds.
pub fn observe(take logged: List<(Int, Call)>, complaint_id: Int) -> List<Observation> {
  claim identical(result, observed(old logged, complaint_id))

  var observations = List<Observation>()
  for (_, call) in take logged {
    observations.push(Observation {
      is_hit: call.complaint_id == complaint_id,
      setup: take call.setup,
    })
  }

  observations
}

// Each value is compared alone, and with each value of every earlier trait.
pub fn count_comparisons(traits: [Trait]) -> Int {
  var count = 0, earlier_values = 0
  for listed in traits {
    count += listed.values.size * (1 + earlier_values)
    earlier_values += listed.values.size
  }

  count
}

fn single_findings(observations: [Observation], traits: [Trait]) -> List<Finding> {
  claim are_the_singles(result, basis_of(observations, traits)) and is_in_order(result)

  singles = comparing.listed_singles(observations, traits.map(it => it.id))
  strongest_first(singles.map(single => Finding {
    conditions: [single.condition],
    contrast: single.contrast,
    evidence: evidence.for_single(single.contrast, count_comparisons(traits)),
  }))
}

fn pair_findings(observations: [Observation], traits: [Trait]) -> List<Finding> {
  claim are_the_pairs(result, basis_of(observations, traits)) and is_in_order(result)

  pairs = comparing.listed_pairs(observations, traits.map(it => it.id))
  strongest_first(pairs.map(pair => Finding {
    conditions: [pair.first.condition, pair.second.condition],
    contrast: pair.together,
    evidence: evidence.for_pair(pair, count_comparisons(traits)),
    halves: [pair.first, pair.second],
  }))
}

// Evidence comes before the gap, since the widest gaps tend to be those of the smallest groups.
fn strongest_first(findings: [Finding]) -> List<Finding> {
  claim is_permutation(result, findings) and is_in_order(result)

  var ordered = findings.map(it => (it.contrast.gap(), copy it))
  ordered.sort_by(((_, found)) => found.conditions.map(it => it.value_id))
  ordered.sort_with((one, other) => one.0.is_wider_than(other.0))
  ordered.sort_by(((_, found)) => Int(found.evidence))

  // The last sort is stable, so findings with the same evidence are still in the order of their
  // gaps.
  prove every (gap, found) in ordered { comparing.is_gap_of(gap, found.contrast) }
  prove every j in 0..ordered.size {
    every i in 0..j {
      ordered[i].1.evidence != ordered[j].1.evidence or not ordered[j].0.is_wider_than(ordered[i].0)
    }
  }

  ordered.map(((_, found)) => copy found)
}
