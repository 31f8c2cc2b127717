import random

const wiring = 1
const version = 2

// Returns `count` calls with this setup, of which `hits` are about the complaint.
pub fn group(wiring_value: Int?, version_value: Int?, hits: Int, count: Size) -> List<Observation> {
  var setup = Map<Int, Int>()
  if wiring_value is some(id) { setup[wiring] = id }
  if version_value is some(id) { setup[version] = id }
  List.filled_by(count, i => Observation { is_hit: i < hits, setup })
}

fn listed_values(calls: [Observation]) -> List<(Int, Int)> {
  listed_pairs(calls, [wiring, version])
    .map(it => (it.first.condition.value_id, it.second.condition.value_id))
}

pub fn contrast_of(hits: Int, calls: Int, other_hits: Int, other_calls: Int) -> Contrast {
  Contrast {
    inside: Tally { calls, hits },
    outside: Tally { calls: other_calls, hits: other_hits },
  }
}

expect listed_values([]).is_empty() and listed_singles([], [wiring]).is_empty()

test "a call with one unknown trait counts for the other alone, but on neither side of the pair" {
  calls = group(10, 20, 8, 10)
    + group(10, 21, 1, 10)
    + group(11, 20, 1, 10)
    + group(10, none, 3, 4)
    + group(11, none, 0, 7)
  [pair] = listed_pairs(calls, [wiring, version])[..] else panic("there should be one pair")
  expect pair.together == contrast_of(8, 10, 2, 20)
  expect pair.first.alone == contrast_of(12, 24, 1, 17)
  expect pair.second.alone == contrast_of(9, 20, 1, 10)
}

test "a pair isn't listed if one trait explains it" {
  calls = group(10, 20, 9, 10) + group(10, 21, 8, 10) + group(11, 20, 1, 10) + group(11, 21, 1, 10)
  expect listed_values(calls).is_empty()
}

test "a pair isn't listed if it only ties, or only wins by leaving out unknown calls" {
  twins = group(10, 20, 9, 10) + group(11, 21, 1, 10)
  expect listed_values(twins).is_empty()
  expect listed_values(twins + group(10, none, 0, 10) + group(none, 20, 0, 10)).is_empty()
}

test "a pair isn't listed if a trait does better over all the calls where it's known" {
  calls = group(10, 20, 6, 10) + group(10, 21, 2, 10) + group(11, 20, 2, 10)
  expect listed_values(calls) == [(10, 20)]
  expect listed_values(calls + group(10, none, 50, 50)).is_empty()
}

test "each side needs five calls" {
  rest = group(10, 21, 0, 10) + group(11, 20, 0, 10)
  expect listed_values(group(10, 20, 4, 4) + rest).is_empty()
  expect listed_values(group(10, 20, 5, 5) + rest) == [(10, 20)]
}

// ## A slow model
// This is a second reading of the brief, beside the one in comparing_spec.stet.

fn slow_contrast(calls: [Observation], known: [Condition], wanted: [Condition]) -> Contrast {
  counted = calls.filter(call => known.all(it => call.setup.has(it.trait_id)))
  inside = counted.filter(call => wanted.all(it => call.setup.get(it.trait_id) == it.value_id))
  outside = counted.filter(call => wanted.any(it => call.setup.get(it.trait_id) != it.value_id))
  contrast_of(
    inside.count(it => it.is_hit),
    inside.size,
    outside.count(it => it.is_hit),
    outside.size,
  )
}

fn slow_share(tally: Tally) -> F64 { F64(tally.hits) / F64(max(1, tally.calls)) }

fn slow_gap(contrast: Contrast) -> F64 {
  if contrast.outside.calls == 0 {
    0.0
  } else {
    slow_share(contrast.inside) - slow_share(contrast.outside)
  }
}

// With 100 calls or fewer, two gaps that differ do so by far more than this.
const rounding = 1e-12

fn slow_stands_out(contrast: Contrast) -> Bool {
  min(contrast.inside.calls, contrast.outside.calls) >= 5 and slow_gap(contrast) > rounding
}

fn slow_is_listed(calls: [Observation], both: [Condition]) -> Bool {
  together = slow_contrast(calls, both, both)
  rivals = both.map(it => slow_contrast(calls, [it], [it]))
    + both.map(it => slow_contrast(calls, both, [it]))
  slow_stands_out(together) and rivals.all(rival => {
    slow_gap(together) > slow_gap(rival) + rounding
      and slow_share(together.inside) > slow_share(rival.inside) + rounding
  })
}

fn random_call(edit rng: random.Rng) -> Observation {
  var setup = Map<Int, Int>()
  for trait_id in 0..3 {
    if rng.chance(0.8) { setup[trait_id] = trait_id * 3 + rng.below(3) }
  }

  Observation { is_hit: rng.chance(0.4), setup }
}

test "lists just what a slow model does" (seed: u32) {
  var rng = random.new(seed)
  count = rng.below(101)
  calls = List.filled_by(count, _ => random_call(edit rng))
  conditions = List.filled_by(9, id => Condition { trait_id: id / 3, value_id: id })

  singles = conditions.filter(it => slow_stands_out(slow_contrast(calls, [it], [it])))
  expect listed_singles(calls, [0, 1, 2]).map(it => it.condition).sorted_by(it => it.value_id)
    == singles

  var pairs = List<(Int, Int)>()
  for first in conditions {
    for second in conditions.filter(it => it.trait_id > first.trait_id) {
      if slow_is_listed(calls, [first, second]) { pairs.push((first.value_id, second.value_id)) }
    }
  }

  expect listed_pairs(calls, [0, 1, 2])
      .map(it => (it.first.condition.value_id, it.second.condition.value_id))
      .sorted()
    == pairs
}
