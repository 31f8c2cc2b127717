// What sets a complaint apart.
import calls
import server/backend { Now, User }
import ../share/catalog { Choice, Trait }
import ../share/contrast { Condition, Contrast, Half, Tally }
import ../share/period { Period }
import ./access
import ./comparing { Observation }
import ./evidence
import ./lists
import ./state { Call, State }

pub type Evidence = evidence.Evidence

// A value, or a pair of values, that's listed. Only a pair has `halves`.
pub data Finding {
  conditions: List<Condition>,
  contrast: Contrast,
  evidence: Evidence,
  halves: List<Half> = [],
}

pub data ComplaintCount { complaint: Choice, calls: Int }

// The lists have the strongest first. `headline` is the strongest of all, unless that could be
// luck.
pub data Report {
  complaints: List<ComplaintCount>,
  chosen: Choice,
  overall: Tally,
  comparison_count: Int,
  headline: Finding?,
  pairs: List<Finding>,
  singles: List<Finding>,
}

// With no complaint asked for, it's about the first that isn't retired, and is none if there's
// none.
export query report(
  user: User,
  db: State,
  now: Now,
  complaint_id: Int?,
  period: Period,
) -> Report? {
  catalog = lists.catalog_of(db)
  chosen = try choose(catalog.complaints, complaint_id)
  logged = access.calls_in(db, user, period, now)
  observations = observe(logged, chosen.id)
  traits = catalog.active_traits()
  (pairs, singles) = (pair_findings(observations, traits), single_findings(observations, traits))
  Report {
    complaints: count_complaints(catalog.complaints, logged),
    chosen,
    overall: Tally { calls: observations.size, hits: observations.count(it => it.is_hit) },
    comparison_count: count_comparisons(traits),
    headline: strongest_first(pairs + singles).first_where(it => it.evidence != :weak),
    pairs,
    singles,
  }
}

pub data Pattern { complaint_id: Int, finding: Finding }

// Returns the strongest finding that a call fits, if there's strong evidence for it. Half of a pair
// doesn't count, since that value may be harmless without the other.
export query pattern_of(user: User, db: State, now: Now, number: Int) -> Pattern? {
  call = access.call(db, user, number)
  observations = observe(access.calls_in(db, user, :ever, now), call.complaint_id)
  traits = lists.catalog_of(db).active_traits()
  pairs = pair_findings(observations, traits).filter(it => it.evidence == :strong)
  paired = pairs.flat_map(it => it.conditions)
  singles = single_findings(observations, traits)
    .filter(it => it.evidence == :strong and not paired.has(it.conditions[0]))
  finding = try strongest_first(pairs + singles).first_where(it => fits(call, it))
  Pattern { complaint_id: call.complaint_id, finding }
}

fn fits(call: Call, found: Finding) -> Bool {
  found.conditions.all(it => call.setup.get(it.trait_id) == it.value_id)
}

pub fn choose(complaints: [Choice], asked_id: Int?) -> Choice? {
  id = asked_id else return complaints.first_where(it => not it.is_retired)
  complaints.first_where(it => it.id == id) else fail calls.not_found("There's no such complaint.")
}

// A retired complaint is left out once it has no calls in the period.
fn count_complaints(complaints: [Choice], logged: [(Int, Call)]) -> List<ComplaintCount> {
  complaints
    .map(complaint => ComplaintCount {
      complaint,
      calls: logged.count(((_, call)) => call.complaint_id == complaint.id),
    })
    .filter(it => it.calls > 0 or not it.complaint.is_retired)
}

pub fn observe(logged: [(Int, Call)], complaint_id: Int) -> List<Observation> {
  logged.map(((_, call)) => Observation {
    is_hit: call.complaint_id == complaint_id,
    setup: call.setup,
  })
}

// Each value is compared alone, and with each value of every earlier trait.
pub fn count_comparisons(traits: [Trait]) -> Int {
  var count = 0, earlier_values = 0
  for listed in traits {
    count += listed.values.size * (1 + earlier_values)
    earlier_values += listed.values.size
  }

  count
}

fn single_findings(observations: [Observation], traits: [Trait]) -> List<Finding> {
  singles = comparing.listed_singles(observations, traits.map(it => it.id))
  strongest_first(singles.map(single => Finding {
    conditions: [single.condition],
    contrast: single.contrast,
    evidence: evidence.for_single(single.contrast, count_comparisons(traits)),
  }))
}

fn pair_findings(observations: [Observation], traits: [Trait]) -> List<Finding> {
  pairs = comparing.listed_pairs(observations, traits.map(it => it.id))
  strongest_first(pairs.map(pair => Finding {
    conditions: [pair.first.condition, pair.second.condition],
    contrast: pair.together,
    evidence: evidence.for_pair(pair, count_comparisons(traits)),
    halves: [pair.first, pair.second],
  }))
}

// Evidence comes before the gap, since the widest gaps tend to be those of the smallest groups.
fn strongest_first(findings: [Finding]) -> List<Finding> {
  var ordered = findings.sorted_by(it => it.conditions.map(condition => condition.value_id))
  ordered.sort_with((one, other) => one.contrast.has_wider_gap(other.contrast))
  ordered.sort_by(it => Int(it.evidence))
  ordered
}
