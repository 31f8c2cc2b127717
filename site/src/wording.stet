// How comparisons are put into words and links.
import ../../share/catalog { Catalog, set_aside_filter, trait_filter }
import ../../share/contrast { Condition, Contrast, Tally }
import ../../share/period { Period }

// Rounds to the nearest whole number, and a half up.
pub fn percent(tally: Tally) -> Int {
  claim if tally.calls > 0 and tally.hits >= 0 {
    -tally.calls < 2 * (result * tally.calls - 100 * tally.hits) <= tally.calls
  }

  if tally.calls <= 0 { 0 } else { (tally.hits * 200 + tally.calls) / (tally.calls * 2) }
}

expect percent(Tally { calls: 8, hits: 1 }) == 13 and percent(Tally { calls: 3, hits: 1 }) == 33

// This subtracts the rounded shares, so that it agrees with the bars beside it.
pub fn gap_in_points(contrast: Contrast) -> Text {
  if contrast.outside.calls == 0 { return "no gap" }
  points = percent(contrast.inside) - percent(contrast.outside)
  sign = if points < 0 { "−" } else { "+" }
  "{sign}{points.abs().with_noun("point", "points")}"
}

pub fn hits_of_calls(tally: Tally) -> Text {
  "{tally.hits.with_commas()} of {tally.calls.with_commas()}"
}

pub fn trait_name(catalog: Catalog, condition: Condition) -> Text {
  listed = catalog.find_trait(condition.trait_id) else return ""
  listed.name
}

pub fn describe(catalog: Catalog, condition: Condition) -> Text {
  "{trait_name(catalog, condition)}: {catalog.name_of(condition.value_id)}"
}

pub fn describe_all(catalog: Catalog, conditions: [Condition]) -> Text {
  conditions.map(it => describe(catalog, it)).join(" and ")
}

// The table of calls, showing just those that meet all the conditions.
pub fn calls_link(
  complaint_id: Int,
  conditions: [Condition],
  period: Period,
  include_issues: Bool,
) -> Href {
  var filters = conditions.map(it => "{trait_filter(it.trait_id)}:{it.value_id}")
  filters.push("complaint:{complaint_id}")
  if period is not :ever { filters.push("period:{period.name}") }
  if not include_issues { filters.push("{set_aside_filter}:hide") }
  "/calls?filter={filters.join(",")}"
}

pub fn grid_link(
  complaint_id: Int,
  row: Condition,
  column: Condition,
  period: Period,
  include_issues: Bool,
) -> Href {
  "/compare?complaint={complaint_id}&rows={row.trait_id}&columns={column.trait_id}&row={row.value_id}&column={column.value_id}&period={period.name}&include_issues={include_issues}"
}
