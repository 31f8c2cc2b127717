// What a comparison means, written plainly from the brief. None of this runs, and it shares no
// arithmetic with the code that's proved against it.
part of comparing

spec fn Observation.knows(self, condition: Condition) -> Bool { @setup.has(condition.trait_id) }

spec fn Observation.meets(self, condition: Condition) -> Bool {
  @setup.get(condition.trait_id) == condition.value_id
}

// The four numbers of a comparison. Unlike a Contrast's, these can't overflow.
spec data Counts { inside_calls: Int, inside_hits: Int, outside_calls: Int, outside_hits: Int }

spec fn counts_of(contrast: Contrast) -> Counts {
  Contrast { inside, outside } = contrast
  Counts {
    inside_calls: inside.calls,
    inside_hits: inside.hits,
    outside_calls: outside.calls,
    outside_hits: outside.hits,
  }
}

spec fn Groups.counts(self, key: K) -> Counts {
  inside = @by_key.get(key) else Tally {}
  Tally { calls, hits } = inside
  Counts {
    inside_calls: calls,
    inside_hits: hits,
    outside_calls: @all.calls - calls,
    outside_hits: @all.hits - hits,
  }
}

// Whether `counts` sets the known calls that are inside against the known calls that aren't.
spec fn compares(
  counts: Counts,
  calls: [Observation],
  is_known: fn(Observation) -> Bool,
  is_inside: fn(Observation) -> Bool,
) -> Bool {
  counts.inside_calls == calls.count(it => is_known(it) and is_inside(it))
    and counts.inside_hits == calls.count(it => is_known(it) and is_inside(it) and it.is_hit)
    and counts.outside_calls == calls.count(it => is_known(it) and not is_inside(it))
    and counts.outside_hits == calls.count(it => is_known(it) and not is_inside(it) and it.is_hit)
}

spec fn compares_one(counts: Counts, calls: [Observation], condition: Condition) -> Bool {
  compares(counts, calls, it => it.knows(condition), it => it.meets(condition))
}

spec fn compares_both(
  counts: Counts,
  calls: [Observation],
  first: Condition,
  second: Condition,
) -> Bool {
  compares(
    counts,
    calls,
    it => it.knows(first) and it.knows(second),
    it => it.meets(first) and it.meets(second),
  )
}

// One condition, on just the calls where another trait is known too.
spec fn compares_half(
  counts: Counts,
  calls: [Observation],
  half: Condition,
  other_id: Int,
) -> Bool {
  compares(counts, calls, it => it.knows(half) and it.setup.has(other_id), it => it.meets(half))
}

spec fn groups_alone(groups: Groups<Int>, calls: [Observation], trait_id: Int) -> Bool {
  every id: Int {
    compares_one(groups.counts(id), calls, Condition(trait_id, id))
  }
}

spec fn groups_by_half(
  groups: Groups<Int>,
  calls: [Observation],
  trait_id: Int,
  other_id: Int,
) -> Bool {
  every id: Int {
    compares_half(groups.counts(id), calls, Condition(trait_id, id), other_id)
  }
}

spec fn groups_by_both(
  groups: Groups<(Int, Int)>,
  calls: [Observation],
  first_id: Int,
  second_id: Int,
) -> Bool {
  every ids: (Int, Int) {
    compares_both(
      groups.counts(ids),
      calls,
      Condition(first_id, ids.0),
      Condition(second_id, ids.1),
    )
  }
}

spec fn is_counted_from(pair: Pair, calls: [Observation]) -> Bool {
  opaque

  Pair { first, second, together } = pair
  compares_both(counts_of(together), calls, first.condition, second.condition)
    and compares_one(counts_of(first.alone), calls, first.condition)
    and compares_one(counts_of(second.alone), calls, second.condition)
    and compares_half(
      counts_of(first.on_same_calls),
      calls,
      first.condition,
      second.condition.trait_id,
    )
    and compares_half(
      counts_of(second.on_same_calls),
      calls,
      second.condition,
      first.condition.trait_id,
    )
}

spec data Fraction { top: Int, bottom: Int }

spec fn Fraction.exceeds(self, other: Fraction) -> Bool {
  @top * other.bottom > other.top * @bottom
}

spec fn share(tally: Tally) -> Fraction { Fraction { top: tally.hits, bottom: tally.calls } }

spec fn gap(contrast: Contrast) -> Fraction {
  (inside, outside) = (share(contrast.inside), share(contrast.outside))
  Fraction {
    top: inside.top * outside.bottom - outside.top * inside.bottom,
    bottom: max(1, inside.bottom * outside.bottom),
  }
}

spec fn stands_out(contrast: Contrast) -> Bool {
  contrast.inside.calls >= 5
    and contrast.outside.calls >= 5
    and share(contrast.inside).exceeds(share(contrast.outside))
}

pub spec fn has_wider_gap(one: Contrast, other: Contrast) -> Bool { gap(one).exceeds(gap(other)) }

pub spec fn is_gap_of(found: Gap, contrast: Contrast) -> Bool {
  found.top == gap(contrast).top and found.bottom == gap(contrast).bottom
}

spec fn outdoes(one: Contrast, other: Contrast) -> Bool {
  share(one.inside).exceeds(share(other.inside)) and gap(one).exceeds(gap(other))
}

spec fn deserves_listing(pair: Pair) -> Bool {
  opaque

  claim if result { pair.together.inside.calls > 0 }

  Pair { first, second, together } = pair
  stands_out(together)
    and outdoes(together, first.alone)
    and outdoes(together, second.alone)
    and outdoes(together, first.on_same_calls)
    and outdoes(together, second.on_same_calls)
}

pub spec fn is_due(single: Single, calls: [Observation]) -> Bool {
  compares_one(counts_of(single.contrast), calls, single.condition) and stands_out(single.contrast)
}

pub spec fn is_due_pair(pair: Pair, calls: [Observation]) -> Bool {
  is_counted_from(pair, calls) and deserves_listing(pair)
}

spec fn has_all_due(listed: [Pair], calls: [Observation], first_id: Int, second_id: Int) -> Bool {
  every pair: Pair {
    if crosses(pair, first_id, second_id) and is_due_pair(pair, calls) { listed.has(pair) }
  }
}

proof fn counts_one_way(one: Pair, other: Pair, calls: [Observation]) {
  require is_counted_from(one, calls) and is_counted_from(other, calls)
  require one.first.condition == other.first.condition
    and one.second.condition == other.second.condition
  claim one == other
}

spec fn crosses(pair: Pair, first_id: Int, second_id: Int) -> Bool {
  pair.first.condition.trait_id == first_id and pair.second.condition.trait_id == second_id
}

// The earlier trait in the list comes first in the pair.
pub spec fn crosses_two_of(pair: Pair, trait_ids: [Int]) -> Bool {
  any first in 0..trait_ids.size {
    any second in first + 1..trait_ids.size { crosses(pair, trait_ids[first], trait_ids[second]) }
  }
}

// Whether it's a rightly counted pair of these two traits' values, which some call has.
pub spec fn is_seen(pair: Pair, calls: [Observation], first_id: Int, second_id: Int) -> Bool {
  crosses(pair, first_id, second_id)
    and is_counted_from(pair, calls)
    and pair.together.inside.calls > 0
}

proof fn beating_is_outdoing(one: Contrast, other: Contrast) {
  claim one.beats(other) == outdoes(one, other)
}

// A trait is never blamed for merely coming along with another. A listed pair always has calls to
// set it against that have its first value with a different second one, and the other way round.
pub proof fn never_blames_a_bystander(pair: Pair, calls: [Observation]) {
  require is_counted_from(pair, calls) and pair.verdict() is :listed

  spec first = pair.first.condition
  spec second = pair.second.condition
  claim any call in calls {
    call.meets(first) and call.knows(second) and not call.meets(second)
  }

  claim any call in calls {
    call.meets(second) and call.knows(first) and not call.meets(first)
  }

  proof differs_from_half(pair.together, pair.first.on_same_calls, calls, first, second)
  proof order_is_irrelevant(pair.together, calls, first, second)
  proof differs_from_half(pair.together, pair.second.on_same_calls, calls, second, first)
}

// With no such call, the pair would split the calls just as its half does, and so only tie.
proof fn differs_from_half(
  together: Contrast,
  alone: Contrast,
  calls: [Observation],
  half: Condition,
  other: Condition,
) {
  require compares_both(counts_of(together), calls, half, other)
  require compares_half(counts_of(alone), calls, half, other.trait_id)
  require together != alone
  claim any call in calls {
    call.meets(half) and call.knows(other) and not call.meets(other)
  }
}

proof fn order_is_irrelevant(
  together: Contrast,
  calls: [Observation],
  first: Condition,
  second: Condition,
) {
  require compares_both(counts_of(together), calls, first, second)
  claim compares_both(counts_of(together), calls, second, first)
}

// An agent who didn't learn a trait can't move either of its bars, or those of its pairs.
pub proof fn unknowns_change_nothing(
  before: Pair,
  after: Pair,
  calls: [Observation],
  added: Observation,
) {
  require is_counted_from(before, calls) and is_counted_from(after, calls + [added])
  require before.first.condition == after.first.condition
    and before.second.condition == after.second.condition
  claim if not added.knows(before.first.condition) {
    after.together == before.together and after.first == before.first
  }

  claim if not added.knows(before.second.condition) {
    after.together == before.together and after.second == before.second
  }
}
