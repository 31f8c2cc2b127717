import ./comparing { contrast_of, group, listed_pairs }

fn is_near(found: F64, expected: F64) -> Bool { (found - expected).abs() < 1e-9 }

test "chances match the ones worked out by counting deals" {
  // These two are Fisher's lady tasting tea.
  expect is_near(chance(contrast_of(4, 4, 0, 4)), 1.0 / 70.0)
  expect is_near(chance(contrast_of(3, 4, 1, 4)), 17.0 / 70.0)

  // Of the 120 ways to choose 3 calls from 10, 36 have two of the 4 hits, and 4 have three.
  expect is_near(chance(contrast_of(2, 3, 2, 7)), 40.0 / 120.0)
  expect is_near(chance(contrast_of(0, 5, 5, 5)), 1.0)
    and is_near(chance(contrast_of(0, 0, 0, 0)), 1.0)
}

test "a million calls don't overflow the weights" {
  expect is_near(chance(contrast_of(400_000, 500_000, 1_000, 500_000)), 0.0)
  expect is_near(chance(contrast_of(1_000, 500_000, 400_000, 500_000)), 1.0)
}

test "the same contrast counts for less among more comparisons" {
  one_in_252 = contrast_of(5, 5, 0, 5)
  expect for_single(one_in_252, 12) == :strong and for_single(one_in_252, 13) == :possible
  expect for_single(contrast_of(4, 4, 0, 4), 13) == :weak
}

test "a pair that only edges out a guilty value is weak, however far it is from the rest" {
  (with_first, with_second) = each((7, 0), (0, 7))
  calls = group(10, 20, 45, 50)
    + group(10, 21, with_first, 10)
    + group(11, 20, with_second, 10)
    + group(11, 21, 0, 500)
  expect listed_pairs(calls, [1, 2]).map(pair => for_pair(pair, 8)) == [:weak]
}

test "a pair whose values are harmless apart is strong" {
  calls = group(10, 20, 45, 50) + group(10, 21, 1, 10) + group(11, 20, 1, 10)
  expect listed_pairs(calls, [1, 2]).map(pair => for_pair(pair, 8)) == [:strong]
}
