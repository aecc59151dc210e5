import random
import ./coverage { whole_cell }

// The claims about shares take this reading of a double's bits as given.
test "a density is exactly its digits times a power of two, at any size" (seed: u64) {
  var rng = random.new(seed)
  any_size = (1.0 + rng.float()).ldexp(rng.below(2098) - 1074)
  tiny = (1.0 + rng.float()).ldexp(rng.below(56) - 1074)
  for density in [any_size, tiny, 5e-324, F64.smallest_normal(), 1.0, F64.max_value()] {
    expect F64(digits_of(density)).ldexp(exponent_of(density) - 1074) == density
  }
}

fn looks_rounded(density: F64) -> Bool { SiteWeight { density, cover: whole_cell }.looks_rounded() }

expect looks_rounded(each(0.1, 1.0 / 3.0, 1234.56))
expect not looks_rounded(each(1.0, 3.5, 0.0625, 4_320_489_140_986_505.0))
