// Counts one complaint's calls under every value, and every pair of values. comparing_spec.stet
// defines what the claims here mean.
part comparing_spec

import ../share/contrast { Condition, Contrast, Gap, Half, Pair, Tally }

// A call, as far as one complaint is concerned. `setup` has the value of each trait that's known.
pub data Observation { is_hit: Bool, setup: Map<Int, Int> }

pub data Single { condition: Condition, contrast: Contrast }

// Returns the values under which the complaint has a raised share, in no useful order.
pub fn listed_singles(calls: [Observation], trait_ids: [Int]) -> List<Single> {
  claim every single in result {
    trait_ids.has(single.condition.trait_id) and is_due(single, calls)
  }

  claim every single: Single {
    if trait_ids.has(single.condition.trait_id) and is_due(single, calls) { result.has(single) }
  }

  trait_ids.flat_map(trait_id => listed_values_of(calls, trait_id))
}

fn listed_values_of(calls: [Observation], trait_id: Int) -> List<Single> {
  claim every single in result {
    single.condition.trait_id == trait_id and is_due(single, calls)
  }

  claim every single: Single {
    if single.condition.trait_id == trait_id and is_due(single, calls) { result.has(single) }
  }

  counts = count_one(calls, trait_id)
  var listed = List<Single>()
  for value_id, _ in counts.by_key {
    invariant every single in listed {
      single.condition.trait_id == trait_id and is_due(single, calls)
    }

    invariant every single: Single {
      if single.condition.trait_id == trait_id and is_due(single, calls) {
        listed.has(single) or _rest.has(single.condition.value_id)
      }
    }

    contrast = counts.contrast(value_id)
    prove compares_one(counts_of(contrast), calls, Condition(trait_id, value_id))
    prove every single: Single {
      if single.condition == Condition(trait_id, value_id) and is_due(single, calls) {
        single.contrast == contrast
      }
    }

    if contrast.has_enough_calls() and contrast.is_raised() {
      listed.push(Single { condition: Condition { trait_id, value_id }, contrast })
    }
  }

  listed
}

// Returns the pairs of values that beat each of their halves, in no useful order.
pub fn listed_pairs(calls: [Observation], trait_ids: [Int]) -> List<Pair> {
  claim every pair in result { crosses_two_of(pair, trait_ids) and is_due_pair(pair, calls) }

  claim every pair: Pair {
    if crosses_two_of(pair, trait_ids) and is_due_pair(pair, calls) { result.has(pair) }
  }

  alone = trait_ids.map(id => count_one(calls, id))
  var listed = List<Pair>()
  for first in 0..trait_ids.size {
    for second in first + 1..trait_ids.size {
      invariant every pair in listed {
        crosses_two_of(pair, trait_ids) and is_due_pair(pair, calls)
      }

      invariant every i in 0..first {
        every j in i + 1..trait_ids.size { has_all_due(listed, calls, trait_ids[i], trait_ids[j]) }
      }

      invariant every j in first + 1..second {
        has_all_due(listed, calls, trait_ids[first], trait_ids[j])
      }

      pairs = pair_up(calls, trait_ids[first], alone[first], trait_ids[second], alone[second])
      listed.extend(only_listed(pairs))
    }
  }

  listed
}

fn only_listed(pairs: [Pair]) -> List<Pair> {
  claim every pair in result { pairs.has(pair) and deserves_listing(pair) }
  claim every pair in pairs {
    if deserves_listing(pair) { result.has(pair) }
  }

  pairs.filter(pair => is_listed(pair))
}

fn is_listed(pair: Pair) -> Bool {
  claim result == deserves_listing(pair)

  // The pair has four rivals, and the code's arithmetic agrees with the spec's against each.
  proof beating_is_outdoing(pair.together, pair.first.alone)
  proof beating_is_outdoing(pair.together, pair.second.alone)
  proof beating_is_outdoing(pair.together, pair.first.on_same_calls)
  proof beating_is_outdoing(pair.together, pair.second.on_same_calls)
  pair.verdict() is :listed
}

// Returns each pair of these two traits' values that some call has.
pub fn pairs_of(calls: [Observation], first_id: Int, second_id: Int) -> List<Pair> {
  claim every pair in result { is_seen(pair, calls, first_id, second_id) }
  claim every pair: Pair {
    if is_seen(pair, calls, first_id, second_id) { result.has(pair) }
  }

  pair_up(calls, first_id, count_one(calls, first_id), second_id, count_one(calls, second_id))
}

// `first` and `second` are the two traits' own counts, which all their pairs share.
fn pair_up(
  calls: [Observation],
  first_id: Int,
  first: Groups<Int>,
  second_id: Int,
  second: Groups<Int>,
) -> List<Pair> {
  proved require groups_alone(first, calls, first_id) and groups_alone(second, calls, second_id)
  claim every pair in result { is_seen(pair, calls, first_id, second_id) }
  claim every pair: Pair {
    if is_seen(pair, calls, first_id, second_id) { result.has(pair) }
  }

  same_calls = count_two(calls, first_id, second_id)
  var pairs = List<Pair>()
  prove every pair: Pair {
    if is_seen(pair, calls, first_id, second_id) { same_calls.by_both.by_key.has(pair.value_ids()) }
  }

  for values, _ in same_calls.by_both.by_key {
    invariant every pair in pairs { is_seen(pair, calls, first_id, second_id) }
    invariant every pair: Pair {
      if is_seen(pair, calls, first_id, second_id) {
        pairs.has(pair) or _rest.has(pair.value_ids())
      }
    }

    found = Pair {
      first: Half {
        condition: Condition(first_id, values.0),
        alone: first.contrast(values.0),
        on_same_calls: same_calls.by_first.contrast(values.0),
      },
      second: Half {
        condition: Condition(second_id, values.1),
        alone: second.contrast(values.1),
        on_same_calls: same_calls.by_second.contrast(values.1),
      },
      together: same_calls.by_both.contrast(values),
    }

    prove is_seen(found, calls, first_id, second_id)
    prove every pair: Pair {
      if is_seen(pair, calls, first_id, second_id) and pair.value_ids() == values { pair == found }
    } by {
      counts_one_way(pair, found, calls)
    }

    pairs.push(found)
  }

  pairs
}

// Some calls, tallied in all and under each key.
data Groups<K: Key + Copy + Owned> { all: Tally = Tally {}, by_key: Map<K, Tally> = Map() }

fn Groups.add(edit self, key: K, call: Observation) {
  @all.add(call.is_hit)
  @by_key.get_or_insert(key, Tally {}).add(call.is_hit)
}

// Sets one key's calls against the rest.
fn Groups.contrast(self, key: K) -> Contrast {
  inside = @by_key.get(key) else Tally {}
  Contrast { inside, outside: @all.without(inside) }
}

// Groups the calls where the trait is known, by its value.
fn count_one(calls: [Observation], trait_id: Int) -> Groups<Int> {
  claim groups_alone(result, calls, trait_id)

  var groups = Groups<Int> {}
  for at, call in calls {
    invariant groups_alone(groups, calls[..at], trait_id)

    if call.setup.get(trait_id) is some(value_id) { groups.add(value_id, call) }
  }

  groups
}

// The calls where both of two traits are known, grouped in three ways.
data TwoTraits {
  by_first: Groups<Int> = Groups {},
  by_second: Groups<Int> = Groups {},
  by_both: Groups<(Int, Int)> = Groups {},
}

fn count_two(calls: [Observation], first_id: Int, second_id: Int) -> TwoTraits {
  claim groups_by_half(result.by_first, calls, first_id, second_id)
  claim groups_by_half(result.by_second, calls, second_id, first_id)
  claim groups_by_both(result.by_both, calls, first_id, second_id)
  claim every _, tally in result.by_both.by_key { tally.calls > 0 }

  var counts = TwoTraits {}
  for at, call in calls {
    invariant groups_by_half(counts.by_first, calls[..at], first_id, second_id)
    invariant groups_by_half(counts.by_second, calls[..at], second_id, first_id)
    invariant groups_by_both(counts.by_both, calls[..at], first_id, second_id)

    first = call.setup.get(first_id) else continue
    second = call.setup.get(second_id) else continue
    counts.by_first.add(first, call)
    counts.by_second.add(second, call)
    counts.by_both.add((first, second), call)
  }

  counts
}
