// Checks that a loaded field has edges that some release could have given it.

import ./flaws { Flaw }
import ./quantiles { BinCount }
import ./spreads { Spread }

pub fn check(spread: Spread, max_bins: BinCount, is_rounded: Bool) fails Flaw {
  is_possible = if spread.edges.is_empty() {
    spread.is_constant() or (max_bins == 1 and spread.size >= 2)
  } else if is_rounded {
    // Rounding moves numbers between bins, so the counts needn't be those of quantiles.
    spread.edges.size < max_bins
  } else {
    held = quantiles_in_each_bin(spread, max_bins)
    fits_todays_rule(spread, held, max_bins) or fits_earlier_rule(spread, held, max_bins)
  }

  if not is_possible { fail :not_quantiles }
}

// `quantile_edges` puts an edge below every tie, so a tie doesn't share a bin with a lower number.
// `held` is how many quantiles each bin holds.
fn fits_todays_rule(spread: Spread, held: [Int], max_bins: BinCount) -> Bool {
  has_reason_for_each_edge(held)
    and (spread.smallest == spread.edges[0]
      or (could_share_first_bin(spread, max_bins) and held[0] < 2))
}

// An earlier release put an edge below a tie only if that was on the largest number. So only the
// last edge could end a bin that has no quantile, and a tie could share a bin with lower numbers.
fn fits_earlier_rule(spread: Spread, held: [Int], max_bins: BinCount) -> Bool {
  has_reason_for_each_edge(held)
    and not held[..spread.edges.size - 1].has(0)
    and (spread.smallest == spread.edges[0] or could_share_first_bin(spread, max_bins))
}

// Each edge ends a bin that holds a quantile, or else is below a tie.
fn has_reason_for_each_edge(held: [Int]) -> Bool {
  for at in 1..held.size {
    if held[at - 1] == 0 and held[at] < 2 { return false }
  }

  true
}

// If the smallest number isn't an edge, it shares its bin, and isn't a quantile itself.
fn could_share_first_bin(spread: Spread, max_bins: BinCount) -> Bool {
  spread.counts[0] >= 2 and max_bins < spread.size
}

// The largest number counts as the last quantile.
fn quantiles_in_each_bin(spread: Spread, max_bins: BinCount) -> List<Int> {
  claim result.size == spread.counts.size

  bin_count = min(max_bins, spread.size)
  var held = List<Int>(), ranks = 0, steps = 0
  for at, count in spread.counts {
    invariant ranks == spread.counts[..at].sum() and held.size == at

    ranks += count
    steps_so_far = Int(i128(ranks) * bin_count / spread.size)
    held.push(steps_so_far - steps)
    steps = steps_so_far
  }

  held
}
