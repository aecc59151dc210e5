// Rounds a percentile's weights to whole numbers, so that its running totals are exact. The weights
// that homes are spread by are never rounded, and are in site_weight.stet.

const weight_bits = 52

pub type PercentileWeight = Int where 1 <= it <= 1 << weight_bits

// Multiplies by a power of two, which keeps the ratios of whole numbers exact.
pub type Scale { exponent: Int }

pub spec fn largest_of(weights: [F64]) -> F64 {
  last = weights.last() else return 0.0
  earlier = largest_of(weights[..weights.size - 1])
  if last > earlier { last } else { earlier }
}

// Returns the scale for weights up to `largest`, which is finite and above 0.
pub fn Scale.up_to(largest: F64) -> Scale { Scale { exponent: weight_bits - largest.frexp().1 } }

// A weight that's tiny beside the largest becomes 1, since 0 would leave its cell out.
pub fn Scale.whole(self, weight: F64) -> PercentileWeight {
  weight.ldexp(@exponent).round().to_int_clamped(1, 1 << weight_bits)
}
