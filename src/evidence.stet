// How sure we can be that a contrast isn't luck. Among hundreds of comparisons, a few will always
// look striking.
import ../share/contrast { Contrast, Half, Pair }

// The surest comes first.
pub type Evidence = strong | possible | weak

pub fn for_single(contrast: Contrast, comparison_count: Int) -> Evidence {
  rate(chance(contrast), comparison_count)
}

// Any pair that includes a guilty value stands out from the rest. So it's only as sure as its lead
// over the calls that have just one of its values.
pub fn for_pair(pair: Pair, comparison_count: Int) -> Evidence {
  by_halves = max(chance(against_half(pair, pair.first)), chance(against_half(pair, pair.second)))
  rate(max(chance(pair.together), by_halves), comparison_count)
}

fn against_half(pair: Pair, half: Half) -> Contrast {
  both = pair.together.inside
  Contrast { inside: both, outside: half.on_same_calls.inside.without(both) }
}

// To be strong, it has to pass a 5% test that allows for all the comparisons, by Bonferroni's rule.
fn rate(probability: F64, comparison_count: Int) -> Evidence {
  // A chance that's exactly on a threshold passes, even if it has been rounded up.
  least = probability * (1.0 - 1e-12)
  if least * F64(comparison_count) <= 0.05 { return :strong }
  if least <= 0.01 { :possible } else { :weak }
}

// The probability that at least this many hits would fall inside if they were dealt out at random,
// which is Fisher's exact test, one-sided.
fn chance(contrast: Contrast) -> F64 {
  Contrast { inside, outside } = contrast
  at_least = 1.0 + weight_of_more(contrast)
  at_least / (at_least + weight_of_more(Contrast { inside: outside, outside: inside }))
}

// How likely all the deals with more hits inside are, relative to the one that was seen. Each one's
// weight follows from the last's, so no factorial is needed.
fn weight_of_more(contrast: Contrast) -> F64 {
  Contrast { inside, outside } = contrast
  (inside_misses, outside_misses) = (inside.calls - inside.hits, outside.calls - outside.hits)
  var weight = 1.0, total = 0.0
  for moved in 0..min(inside_misses, outside.hits) {
    weight *= F64((inside_misses - moved) * (outside.hits - moved))
    weight /= F64((inside.hits + moved + 1) * (outside_misses + moved + 1))
    total += weight
    if total > 1e100 or weight < 1e-100 { break }  // The rest can't change the rating.
  }

  total
}
