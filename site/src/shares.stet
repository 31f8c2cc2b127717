// How shares are rounded to be shown. What's listed, and how it's rated, never depends on this.
import ../../share/contrast { Contrast, Tally }

pub const most_decimals = 4

pub type Decimals = Int where 0 <= it <= most_decimals

pub table steps_per_point(decimals: Decimals) -> Int {
  0    => 1
  1    => 10
  2    => 100
  3    => 1_000
  else => 10_000
}

// A comparison's two percentages, counted in their last decimal. With one decimal, 5 is 0.5%.
pub data Shares { inside: Int, outside: Int, decimals: Decimals }

// Uses the fewest decimals that hide no difference, either between the sides or from zero.
pub fn of(contrast: Contrast) -> Shares {
  claim is_nearest(result.inside, 100 * steps_per_point(result.decimals), contrast.inside)
  claim is_nearest(result.outside, 100 * steps_per_point(result.decimals), contrast.outside)
  claim result.decimals == most_decimals or result.is_true_to(contrast)
  claim every fewer: Decimals {
    if fewer < result.decimals { not rounded(contrast, fewer).is_true_to(contrast) }
  }

  // Unequal shares only read alike when all four decimals have been tried.
  claim if result.inside == result.outside and result.decimals < 4 {
    contrast.inside.hits * contrast.outside.calls == contrast.outside.hits * contrast.inside.calls
  }

  // Four decimals are enough for one call on any desk that the server can hold.
  claim if 0 < contrast.inside.hits and 0 < contrast.inside.calls <= 2_000_000 { result.inside > 0 }
  claim if 0 < contrast.outside.hits and 0 < contrast.outside.calls <= 2_000_000 {
    result.outside > 0
  }

  for decimals in 0..most_decimals {
    shares = rounded(contrast, decimals)
    if shares.is_true_to(contrast) { return shares }
  }

  rounded(contrast, most_decimals)
}

// A side with no calls differs from nothing, so the other stands alone.
fn Shares.is_true_to(self, contrast: Contrast) -> Bool {
  (@inside > 0 or contrast.inside.hits == 0)
    and (@outside > 0 or contrast.outside.hits == 0)
    and (@inside != @outside or contrast.gap().top == 0)
}

fn rounded(contrast: Contrast, decimals: Decimals) -> Shares {
  whole = 100 * steps_per_point(decimals)
  Shares {
    inside: out_of(whole, contrast.inside),
    outside: out_of(whole, contrast.outside),
    decimals,
  }
}

// Whether `part` of `whole` is the nearest to the share, with a half rounded up.
spec fn is_nearest(part: Int, whole: Int, tally: Tally) -> Bool {
  if tally.calls <= 0 or tally.hits < 0 { return true }
  -tally.calls < 2 * (part * tally.calls - whole * tally.hits) <= tally.calls
}

fn out_of(whole: Size, tally: Tally) -> Int {
  claim is_nearest(result, whole, tally)

  if tally.calls <= 0 { 0 } else { (tally.hits * whole * 2 + tally.calls) / (tally.calls * 2) }
}

expect out_of(100, Tally { calls: 8, hits: 1 }) == 13
expect out_of(100, Tally { calls: 3, hits: 1 }) == 33

// The percentage at which a bar's track ends.
pub table Track | end: Int {
  whole         | 100
  magnified     | 2
}

// One card's or panel's bars all get the same track, so any two of them can be compared by eye.
pub fn track_for(contrasts: [Contrast]) -> Track {
  claim if result is :magnified {
    every it in contrasts {
      every side in [it.inside, it.outside] { side.calls <= 0 or 50 * side.hits < side.calls }
    }
  }

  sides = contrasts.flat_map(it => [it.inside, it.outside]).filter(it => it.calls > 0)
  are_low = sides.all(it => 100 * it.hits < Track.magnified.end * it.calls)
  if are_low and not sides.is_empty() { :magnified } else { :whole }
}

// How much of the track a share fills, in percent.
pub fn Track.filled_by(self, tally: Tally) -> Int {
  claim (result > 0) == (tally.hits > 0)

  if tally.hits <= 0 { 0 } else { max(1, out_of(100 * 100 / @end, tally)) }
}
