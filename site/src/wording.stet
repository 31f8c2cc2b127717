// How comparisons are put into words and links.
import ../../share/catalog { Catalog, set_aside_filter, trait_filter }
import ../../share/contrast { Condition, Contrast, Tally }
import ../../share/period { Period }
import ./shares { Decimals }

// A comparison's share inside, and its share outside.
pub fn both_shares(contrast: Contrast) -> (Text, Text) {
  shown = shares.of(contrast)
  ("{number(shown.inside, shown.decimals)}%", "{number(shown.outside, shown.decimals)}%")
}

// Only for a share that isn't being compared with another.
pub fn share(tally: Tally) -> Text { both_shares(Contrast { inside: tally, outside: Tally {} }).0 }

// This subtracts the rounded shares, so that it agrees with the bars beside it.
pub fn gap_in_points(contrast: Contrast) -> Text {
  if contrast.outside.calls == 0 { return "no gap" }
  shown = shares.of(contrast)
  sign = if shown.inside < shown.outside { "−" } else { "+" }
  points = number((shown.inside - shown.outside).abs(), shown.decimals)
  "{sign}{points} {if points == "1" { "point" } else { "points" }}"
}

// Writes no trailing zeros.
fn number(steps: Int, decimals: Decimals) -> Text {
  if decimals == 0 { return "{steps}" }
  if steps % 10 == 0 { return number(steps / 10, decimals - 1) }
  per_point = shares.steps_per_point(decimals)
  "{steps / per_point}.{(steps % per_point).zero_pad(decimals)}"
}

pub fn hits_of_calls(tally: Tally) -> Text {
  "{tally.hits.with_commas()} of {tally.calls.with_commas()}"
}

pub fn trait_name(catalog: Catalog, condition: Condition) -> Text {
  listed = catalog.find_trait(condition.trait_id) else return ""
  listed.name
}

pub fn describe(catalog: Catalog, condition: Condition) -> Text {
  "{trait_name(catalog, condition)}: {catalog.name_of(condition.value_id)}"
}

pub fn describe_all(catalog: Catalog, conditions: [Condition]) -> Text {
  conditions.map(it => describe(catalog, it)).join(" and ")
}

// The table of calls, showing just those that meet all the conditions.
pub fn calls_link(
  complaint_id: Int,
  conditions: [Condition],
  period: Period,
  include_issues: Bool,
) -> Href {
  var filters = conditions.map(it => "{trait_filter(it.trait_id)}:{it.value_id}")
  filters.push("complaint:{complaint_id}")
  if period is not :ever { filters.push("period:{period.name}") }
  if not include_issues { filters.push("{set_aside_filter}:hide") }
  "/calls?filter={filters.join(",")}"
}

pub fn grid_link(
  complaint_id: Int,
  row: Condition,
  column: Condition,
  period: Period,
  include_issues: Bool,
) -> Href {
  "/compare?complaint={complaint_id}&rows={row.trait_id}&columns={column.trait_id}&row={row.value_id}&column={column.value_id}&period={period.name}&include_issues={include_issues}"
}
