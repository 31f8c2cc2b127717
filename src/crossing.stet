// Two traits side by side, with every pair of their values, whether or not it's listed.
import server/backend { Now, User }
import ../share/catalog { Choice, Trait }
import ../share/contrast { Pair }
import ../share/period { Period }
import ./access
import ./comparing
import ./evidence
import ./findings { Basis, Evidence, SetAside }
import ./lists
import ./setting_aside
import ./state { State }

pub data Cell { pair: Pair, evidence: Evidence }

// `left_out` is how many calls lack one of the traits, or both, and `sample_count` is how many of
// the period's calls are made up. Both are of the calls that count.
pub data Crossing {
  complaint: Choice,
  rows: Trait,
  columns: Trait,
  cells: List<Cell>,
  left_out: Int,
  sample_count: Int,
  set_aside: SetAside,
}

// A trait that isn't given, or has been retired, is replaced by the first that's free. The result
// is none until there's a complaint and two traits.
export query grid(
  user: User,
  db: State,
  now: Now,
  complaint_id: Int?,
  rows_id: Int?,
  columns_id: Int?,
  period: Period,
  include_issues: Bool = false,
) -> Crossing? {
  claim (succeeds and result is not none)
    == (findings.can_choose(db, complaint_id) and lists.active_trait_ids(db).size >= 2)
  claim if succeeds and result is some(found) {
    findings.is_chosen(db, complaint_id, found.complaint)
      and are_as_asked(found.rows, found.columns, lists.active_trait_ids(db), rows_id, columns_id)
  }

  claim if succeeds and result is some(found) {
    has_just_its_cells(found, findings.basis(db, found.complaint.id, period, now, include_issues))
      and found.sample_count == findings.samples_in(db, period, now, include_issues)
      and setting_aside.tells_of(
        found.set_aside,
        db,
        access.logged_in(db, period, now),
        found.complaint.id,
        include_issues,
      )
  }

  traits = lists.active_traits(db)
  complaint = try findings.choose(lists.choices(db, :complaints), complaint_id)
  (rows, columns) = try choose_two(traits, rows_id, columns_id)

  (logged, set_aside) =
    setting_aside.counted_calls(db, user, period, now, complaint.id, include_issues)
  sample_count = findings.count_samples(logged)
  observations = findings.observe(logged, complaint.id)
  pairs = comparing.pairs_of(observations, rows.id, columns.id)
  comparison_count = findings.count_comparisons(traits)
  Crossing {
    complaint,
    rows,
    columns,
    cells: pairs.map(pair => Cell { pair, evidence: evidence.for_pair(pair, comparison_count) }),
    left_out: observations.count(it => not (it.setup.has(rows.id) and it.setup.has(columns.id))),
    sample_count,
    set_aside,
  }
}

fn choose_two(traits: [Trait], rows_id: Int?, columns_id: Int?) -> (Trait, Trait)? {
  proved require traits.size < 2 or traits[0].id != traits[1].id
  claim (result is none) == (traits.size < 2)
  claim if result is some((rows, columns)) {
    are_as_asked(rows, columns, traits.map(it => it.id), rows_id, columns_id)
  }

  rows = try asked_or_first(traits, rows_id)
  (rows, try asked_or_first(traits.filter(it => it.id != rows.id), columns_id))
}

fn asked_or_first(traits: [Trait], asked_id: Int?) -> Trait? {
  claim (result is none) == traits.is_empty()
  claim if result is some(found) {
    traits.has(found) and if traits.any(it => it.id == asked_id) { found.id == asked_id }
  }

  copy (traits.first_where(it => it.id == asked_id) else try traits.first())
}

// They're two different traits that aren't retired, and are the ones that were asked for if they
// can be.
spec fn are_as_asked(
  rows: Trait,
  columns: Trait,
  active_ids: [Int],
  rows_id: Int?,
  columns_id: Int?,
) -> Bool {
  active_ids.has(rows.id)
    and active_ids.has(columns.id)
    and rows.id != columns.id
    and (if rows_id is some(id) and active_ids.has(id) { rows.id == id })
    and (if columns_id is some(id) and active_ids.has(id) and id != rows.id { columns.id == id })
}

spec fn has_just_its_cells(found: Crossing, from: Basis) -> Bool {
  (rows_id, columns_id) = (found.rows.id, found.columns.id)
  found.left_out == from.calls.count(it => not (it.setup.has(rows_id) and it.setup.has(columns_id)))
    and (every cell in found.cells {
      comparing.is_seen(cell.pair, from.calls, rows_id, columns_id)
        and cell.evidence == evidence.for_pair(cell.pair, from.comparison_count)
    })
    and every pair: Pair {
      if comparing.is_seen(pair, from.calls, rows_id, columns_id) {
        any cell in found.cells { cell.pair == pair }
      }
    }
}
