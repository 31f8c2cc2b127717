fn compared(hits: Int, calls: Int, other_hits: Int, other_calls: Int) -> Text {
  contrast = Contrast {
    inside: Tally { calls, hits },
    outside: Tally { calls: other_calls, hits: other_hits },
  }

  (inside, outside) = both_shares(contrast)
  "{inside} {outside}, {gap_in_points(contrast)}, to {shares.track_for([contrast]).end}%"
}

test compared {
  44, 66, 76, 572       => "67% 13%, +54 points, to 100%"
  14, 1_000, 6, 1_000   => "1.4% 0.6%, +0.8 points, to 2%"
  30, 100, 3, 1_000     => "30% 0.3%, +29.7 points, to 100%"
  1, 2_500, 0, 2_500    => "0.04% 0%, +0.04 points, to 2%"
  2, 100, 1, 100        => "2% 1%, +1 point, to 100%"
  5, 25, 10, 50         => "20% 20%, +0 points, to 100%"
  1, 3, 2, 6            => "33% 33%, +0 points, to 100%"
  1, 400, 2, 800        => "0.3% 0.3%, +0 points, to 2%"
  3, 1_000, 13, 1_000   => "0.3% 1.3%, −1 point, to 2%"
  1, 10_000, 11, 10_000 => "0.01% 0.11%, −0.1 points, to 2%"
  199, 10_000, 0, 5     => "2% 0%, +2 points, to 2%"
  999, 1_000, 5, 5      => "99.9% 100%, −0.1 points, to 100%"
  1, 2_000, 1, 2_001    => "0.05% 0.05%, +0 points, to 2%"
  1, 3_000, 1, 3_001    => "0.0333% 0.0333%, +0 points, to 2%"
  1, 2_000_000, 0, 5    => "0.0001% 0%, +0.0001 points, to 2%"
  1, 301, 0, 0          => "0.3% 0%, no gap, to 2%"
  0, 0, 0, 0            => "0% 0%, no gap, to 100%"
}

expect share(Tally { calls: 301, hits: 1 }) == "0.3%" and share(Tally { calls: 301 }) == "0%"
expect share(Tally { calls: 200, hits: 1 }) == "1%"
