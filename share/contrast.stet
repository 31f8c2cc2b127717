// A comparison of one complaint's share in two groups of calls, and what it takes to be listed.

// A handful of calls can show any share at all, so each side needs at least this many.
pub const least_calls = 5

// `hits` is how many of the calls are about the chosen complaint.
pub data Tally { calls: Int = 0, hits: Int = 0 }

pub fn Tally.add(edit self, is_hit: Bool) {
  @calls += 1
  if is_hit { @hits += 1 }
}

pub fn Tally.without(self, part: Tally) -> Tally {
  Tally { calls: @calls - part.calls, hits: @hits - part.hits }
}

// `inside` is the calls that have some value, or pair of values, and `outside` is those that are
// known not to.
pub data Contrast { inside: Tally, outside: Tally }

pub fn Contrast.has_enough_calls(self) -> Bool {
  @inside.calls >= least_calls and @outside.calls >= least_calls
}

pub fn Contrast.is_raised(self) -> Bool { has_higher_share(@inside, @outside) }

// Whether this has both a higher share than `other`, and a wider gap.
pub fn Contrast.beats(self, other: Contrast) -> Bool {
  has_higher_share(@inside, other.inside) and @gap().is_wider_than(other.gap())
}

// Fractions are compared by multiplying across, so that rounding never breaks a tie.
fn has_higher_share(one: Tally, other: Tally) -> Bool {
  one.hits * other.calls > other.hits * one.calls
}

// The share inside less the share outside, as an exact fraction.
pub data Gap { top: Int, bottom: Int } where bottom >= 1

// A value that every call has can't set any apart, so its gap is 0 over 1.
pub fn Contrast.gap(self) -> Gap {
  Gap {
    top: @inside.hits * @outside.calls - @outside.hits * @inside.calls,
    bottom: max(1, @inside.calls * @outside.calls),
  }
}

pub fn Gap.is_wider_than(self, other: Gap) -> Bool {
  i128(@top) * i128(other.bottom) > i128(other.top) * i128(@bottom)
}

// A trait with one of its values.
pub data Condition { trait_id: Int, value_id: Int }

pub fn Condition.new(trait_id: Int, value_id: Int) -> Condition { Condition { trait_id, value_id } }

// One of a pair's two conditions, and how it does by itself. `alone` is over all the calls where
// its trait is known, and `on_same_calls` is over just those where the other trait is too.
pub data Half { condition: Condition, alone: Contrast, on_same_calls: Contrast }

pub data Pair { first: Half, second: Half, together: Contrast }

pub fn Pair.value_ids(self) -> (Int, Int) {
  (@first.condition.value_id, @second.condition.value_id)
}

// Without the second test, a pair could win just by leaving out the calls where a trait is unknown.
pub fn Pair.beats(self, half: Half) -> Bool {
  @together.beats(half.alone) and @together.beats(half.on_same_calls)
}

pub type Verdict = listed | too_few_calls | not_raised | no_better_than(Half)

pub fn Pair.verdict(self) -> Verdict {
  if not @together.has_enough_calls() { return :too_few_calls }
  if not @together.is_raised() { return :not_raised }
  if not @beats(@first) { return :no_better_than(@first) }
  if not @beats(@second) { return :no_better_than(@second) }
  :listed
}
