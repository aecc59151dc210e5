// Checks a caller's percentages, and finds weighted percentiles.

import ./percentile_weight { PercentileWeight }
import ./problem { Problem }

pub type Number = F64 where not it.is_nan()
pub data Weighted { value: Number, weight: PercentileWeight }

// A percentage in whole millionths, so that 99.9% of 1,000 cells is exactly 999.
const full_rank = 100_000_000

pub type Rank = Int where 0 <= it <= full_rank

spec fn is_good_percent(percent: F64) -> Bool { 0.0 <= percent <= 100.0 }

pub spec fn are_good_percents(percents: [F64]) -> Bool {
  percents.all(percent => is_good_percent(percent))
}

pub spec fn is_bad_percent(percents: [F64], index: Int) -> Bool {
  percents.get(index) is some(percent) and not is_good_percent(percent)
}

// Returns none unless the percentage is from 0 to 100.
pub fn rank_of(percent: F64) -> Rank? {
  claim (result is not none) == is_good_percent(percent)
  claim if result is some(rank) { (F64(rank) / 1e6 - percent).abs() <= 5.001e-7 }

  if not 0.0 <= percent <= 100.0 { return none }
  (percent * 1e6).round().to_int(0, full_rank)
}

pub fn to_ranks(percents: [F64]) -> List<Rank> fails Problem {
  claim if succeeds {
    result.size == percents.size and every i, percent in percents { rank_of(percent) == result[i] }
  }

  claim succeeds == are_good_percents(percents)
  claim if fails problem {
    problem is :bad_percent(index) and is_bad_percent(percents, index)
  }

  var ranks = List<Rank>()
  for index, percent in percents { ranks.push(rank_of(percent) else fail :bad_percent(index)) }

  ranks
}

pub spec fn total_item_weight(items: [Weighted]) -> Int { items.sum(item => item.weight) }

pub spec fn weight_below(items: [Weighted], value: F64) -> Int {
  items.sum(item => if item.value < value { item.weight } else { 0 })
}

pub spec fn weight_up_to(items: [Weighted], value: F64) -> Int {
  items.sum(item => if item.value <= value { item.weight } else { 0 })
}

// `part` is the rank's share of `whole`, or is short of it by at most 10⁻¹² of `whole`. Without
// that margin, the rounding of the weights would decide a share that's reached exactly. 100% has no
// margin, so that it's always the maximum.
pub spec fn has_share(part: Int, whole: Int, rank: Int) -> Bool {
  if rank == full_rank { return part >= whole }
  part * 1_000_000_000_000 >= rank * whole * 10_000 - whole
}

// The value is one of the items', enough of the weight is at or below it, and that's so of no
// smaller one.
pub spec fn is_percentile(items: [Weighted], rank: Int, value: F64) -> Bool {
  whole = total_item_weight(items)
  below = weight_below(items, value)
  items.any(item => item.value == value)
    and has_share(weight_up_to(items, value), whole, rank)
    and (below == 0 or not has_share(below, whole, rank))
}

pub fn percentiles(take items: List<Weighted>, ranks: [Rank]) -> List<F64> {
  require not items.is_empty()

  claim result.size == ranks.size
  claim every i in 0..ranks.size { is_percentile(old items, ranks[i], result[i]) }

  items.sort_by(item => item.value)
  totals = running_totals(items)
  var found = List<F64>()
  for done, rank in ranks {
    invariant found.size == done

    value = percentile_of_sorted(items, totals, rank)
    proof order_is_ignored(items, old items, rank, value)
    found.push(value)
  }

  found
}

fn running_totals(items: [Weighted]) -> List<i128> {
  claim are_running_totals(result, items)

  var totals = List<i128>(), total: i128 = 0
  for item in items {
    total += item.weight
    totals.push(total)
  }

  totals
}

fn percentile_of_sorted(items: [Weighted], totals: [i128], rank: Rank) -> F64 {
  proved require items.size > 0, is_in_order(items), are_running_totals(totals, items)
  claim is_percentile(items, rank, result)

  // No list is long enough for a total times a rank to overflow.
  prove every i in 0..items.size { 0 <= totals[i] <= (i + 1) * (1 << 52) }

  whole = totals[totals.size - 1]
  margin = if rank == full_rank { 0 } else { whole / 10_000 }
  wanted = whole * rank - margin
  at = totals.partition_point(total => total * full_rank < wanted)
  prove total_item_weight(items[..at + 1]) * full_rank >= wanted
  prove at == 0 or total_item_weight(items[..at]) * full_rank < wanted
  proof split_at(items, at)
  items[at].value
}

spec fn is_in_order(items: [Weighted]) -> Bool {
  every j in 0..items.size {
    every i in 0..j { items[i].value <= items[j].value }
  }
}

spec fn are_running_totals(totals: [i128], items: [Weighted]) -> Bool {
  totals.size == items.size
    and every i in 0..items.size { totals[i] == total_item_weight(items[..i + 1]) }
}

// In a sorted list, the running totals on each side of an item bound the weight around its value,
// however many items tie with it.
proof fn split_at(items: [Weighted], at: Int) {
  require 0 <= at < items.size, is_in_order(items)
  claim 0 <= weight_below(items, items[at].value) <= total_item_weight(items[..at])
  claim weight_up_to(items, items[at].value) >= total_item_weight(items[..at + 1])
}

proof fn order_is_ignored(a: [Weighted], b: [Weighted], rank: Int, value: F64) {
  require is_permutation(a, b), is_percentile(a, rank, value)
  claim is_percentile(b, rank, value)
}
