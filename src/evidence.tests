import ./comparing { contrast_of, group, listed_pairs }

fn is_near(found: F64, expected: F64) -> Bool { (found - expected).abs() < 1e-9 }

test "chances match the ones worked out by counting deals" {
  // These two are Fisher's lady tasting tea.
  expect is_near(chance(contrast_of(4, 4, 0, 4)), 1.0 / 70.0)
  expect is_near(chance(contrast_of(3, 4, 1, 4)), 17.0 / 70.0)

  // Of the 120 ways to choose 3 calls from 10, 36 have two of the 4 hits, and 4 have three.
  expect is_near(chance(contrast_of(2, 3, 2, 7)), 40.0 / 120.0)
  expect is_near(chance(contrast_of(0, 5, 5, 5)), 1.0)
    and is_near(chance(contrast_of(0, 0, 0, 0)), 1.0)
}

test "a million calls don't overflow the weights" {
  expect is_near(chance(contrast_of(400_000, 500_000, 1_000, 500_000)), 0.0)
  expect is_near(chance(contrast_of(1_000, 500_000, 400_000, 500_000)), 1.0)
}

test "the same contrast counts for less among more comparisons" {
  one_in_252 = contrast_of(5, 5, 0, 5)
  expect for_single(one_in_252, 12) == :strong and for_single(one_in_252, 13) == :possible
  expect for_single(contrast_of(4, 4, 0, 4), 13) == :weak
}

test "a chance that's exactly on the threshold passes it" {
  one_in_4620 = contrast_of(3, 3, 4, 97)
  expect for_single(one_in_4620, 231) == :strong and for_single(one_in_4620, 232) == :possible
}

test "a pair that only edges out a guilty value is weak, however far it is from the rest" {
  (with_first, with_second) = each((7, 0), (0, 7))
  calls = group(10, 20, 45, 50)
    + group(10, 21, with_first, 10)
    + group(11, 20, with_second, 10)
    + group(11, 21, 0, 500)
  expect listed_pairs(calls, [1, 2]).map(pair => for_pair(pair, 8)) == [:weak]
}

test "a pair whose values are harmless apart is strong" {
  calls = group(10, 20, 45, 50) + group(10, 21, 1, 10) + group(11, 20, 1, 10)
  expect listed_pairs(calls, [1, 2]).map(pair => for_pair(pair, 8)) == [:strong]
}

// ## A slow model
// It counts the deals in whole numbers, so nothing is rounded.

// With more calls than this, the number of deals wouldn't fit.
pub const most_modeled_calls = 125

fn pascals_triangle() -> List<List<i128>> {
  var rows: List<List<i128>> = [[1]]
  for n in 1..=most_modeled_calls {
    row = List.filled_by(n + 1, k => {
      if k == 0 or k == n { i128(1) } else { rows[n - 1][k - 1] + rows[n - 1][k] }
    })

    rows.push(row)
  }

  rows
}

const ways_to_choose = pascals_triangle()

pub fn slow_rating(contrast: Contrast, comparison_count: Int) -> Evidence {
  Contrast { inside, outside } = contrast
  hits = inside.hits + outside.hits
  var as_striking: i128 = 0
  for dealt in inside.hits..=min(hits, inside.calls) {
    as_striking += ways_to_choose[inside.calls][dealt] * ways_to_choose[outside.calls][hits - dealt]
  }

  deals = ways_to_choose[inside.calls + outside.calls][hits]
  if as_striking <= deals / i128(20 * comparison_count) { return :strong }
  if as_striking <= deals / 100 { :possible } else { :weak }
}

test "every small contrast is rated as counting the deals rates it, even on a threshold" {
  (calls, comparison_count) = (each(0..=12), each(2, 3, 5, 8, 11, 21))
  var misrated = List<Contrast>()
  for other_calls in 0..=100 {
    for hits in 0..=calls {
      for other_hits in 0..=min(other_calls, 4) {
        contrast = contrast_of(hits, calls, other_hits, other_calls)
        if for_single(contrast, comparison_count) != slow_rating(contrast, comparison_count) {
          misrated.push(contrast)
        }
      }
    }
  }

  expect misrated == []
}
