// Two traits side by side, with every pair of their values, whether or not it's listed.
import server/backend { Now, User }
import ../share/catalog { Choice, Trait }
import ../share/contrast { Pair }
import ../share/period { Period }
import ./access
import ./comparing
import ./evidence
import ./findings { Evidence }
import ./lists
import ./state { State }

pub data Cell { pair: Pair, evidence: Evidence }

// `left_out` is how many calls lack one of the traits, or both.
pub data Crossing {
  complaint: Choice,
  rows: Trait,
  columns: Trait,
  cells: List<Cell>,
  left_out: Int,
}

// A trait that isn't given, or has been retired, is replaced by the first that's free. The result
// is none until there's a complaint and two traits.
export query grid(
  user: User,
  db: State,
  now: Now,
  complaint_id: Int?,
  rows_id: Int?,
  columns_id: Int?,
  period: Period,
) -> Crossing? {
  catalog = lists.catalog_of(db)
  traits = catalog.active_traits()
  complaint = try findings.choose(catalog.complaints, complaint_id)
  rows = try asked_or_first(traits, rows_id)
  columns = try asked_or_first(traits.filter(it => it.id != rows.id), columns_id)

  observations = findings.observe(access.calls_in(db, user, period, now), complaint.id)
  pairs = comparing.pairs_of(observations, rows.id, columns.id)
  comparison_count = findings.count_comparisons(traits)
  Crossing {
    complaint,
    rows,
    columns,
    cells: pairs.map(pair => Cell { pair, evidence: evidence.for_pair(pair, comparison_count) }),
    left_out: observations.size - pairs.sum(pair => pair.together.inside.calls),
  }
}

fn asked_or_first(traits: [Trait], asked_id: Int?) -> Trait? {
  copy (traits.first_where(it => it.id == asked_id) else try traits.first())
}
