// Works out each cell's room, and which cells are filled to it.

import big { Integer, exponents_add, power, power_of_two_is_shift }
import ./amount { Amount }
import ./coverage { Cover, whole_cell }
import ./site { Site }
import ./true_weight { Unit }

pub type Room = Int where it >= 0

// No district has more homes than this.
pub const no_limit = Int.max_value()

// A suitable cell, with the most homes that it may get.
pub data Lot { site: Site, room: Room }

// The ceiling times the covered fraction, to the nearest whole number, with a half going up.
pub fn room_of(ceiling: Int?, cover: Cover) -> Room {
  proved require (ceiling else 1) >= 1

  claim if ceiling is some(most) {
    -whole_cell < 2 * (result * whole_cell - most * cover) <= whole_cell and result <= most
  } else {
    result == no_limit
  }

  most = ceiling else return no_limit
  Int((i128(most) * cover + whole_cell / 2) / whole_cell)
}

pub spec fn total_room(lots: [Lot]) -> Int { lots.sum(lot => lot.room) }

pub spec fn total_weight(lots: [Lot]) -> Int { lots.sum(lot => lot.site.weight.value()) }

// The lot's share of the homes is above its room, when they're shared among these lots.
pub spec fn is_over(lot: Lot, homes: Int, lots: [Lot]) -> Bool {
  homes * lot.site.weight.value() > lot.room * total_weight(lots)
}

pub spec fn all_fit(homes: Int, lots: [Lot]) -> Bool {
  every lot in lots { not is_over(lot, homes, lots) }
}

spec fn over_lots(homes: Int, lots: [Lot]) -> [Lot] {
  lots.filter(lot => is_over(lot, homes, lots))
}

spec fn other_lots(homes: Int, lots: [Lot]) -> [Lot] {
  lots.filter(lot => not is_over(lot, homes, lots))
}

pub spec data Round { full: [Lot], open: [Lot], left: Int }

// Fills each open lot whose share is above its room, and repeats that until none is.
pub spec fn last_round(full: [Lot], open: [Lot], left: Int) -> Round {
  decreases open.size

  if all_fit(left, open) { return Round { full, open, left } }
  over = over_lots(left, open)
  last_round(full + over, other_lots(left, open), left - total_room(over))
}

// Homes that are shared among some lots, whose weights add up to `whole` units. `leading` is that
// without its last `dropped` bits.
type Sharing { homes: Int, unit: Unit, whole: Amount, leading: i128, dropped: Size }
  where homes >= 0 and 0 <= leading < 1 << 64
  claim @leading * power(2, @dropped) <= @whole.value()

spec fn Sharing.is_among(self, lots: [Lot]) -> Bool {
  @whole.value() * @unit.value() == total_weight(lots)
    and every lot in lots { @unit.measures(lot.site.weight) }
}

fn Sharing.new(homes: Int, unit: Unit, whole: Integer) -> Sharing {
  proved require homes >= 0 and whole.value() >= 0
  claim result.homes == homes and identical(result.unit, unit)
  claim result.whole.value() == whole.value()

  dropped = max(whole.magnitude.bit_length() - 64, 0)
  proof leading_bits_fit(whole.value(), whole.magnitude.bit_length(), dropped)
  shifted = whole.shr(dropped)
  prove 0 <= shifted.value() < 1 << 64
  leading = shifted.to_i128() else never
  Sharing { homes, unit, whole: Amount.of(whole), leading, dropped }
}

proof fn leading_bits_fit(number: Int, length: Int, dropped: Int) {
  require length >= 0, number < power(2, length), dropped == max(length - 64, 0)
  claim number < (1 << 64) * power(2, dropped)

  exponents_add(2, dropped, length - dropped)
  power_of_two_is_shift(length - dropped)
}

fn Sharing.overfills(self, lot: Lot) -> Bool {
  proved require @unit.measures(lot.site.weight)
  claim result == (@homes * lot.site.weight.value() > lot.room * (@whole.value() * @unit.value()))

  not @clearly_fits(lot)
    and @unit.count(lot.site.weight).times(@homes).is_above(@whole.times(lot.room))
}

// Weights that are far apart take thousands of bits, and may need hundreds of rounds. This settles
// most lots by the leading bits alone.
fn Sharing.clearly_fits(self, lot: Lot) -> Bool {
  claim if result {
    @homes * lot.site.weight.value() <= lot.room * (@whole.value() * @unit.value())
  }

  weight = @unit.count_roughly(lot.site.weight, @dropped) else return false
  if not 0 < weight < 1 << 64 or weight * @homes > @leading * lot.room { return false }

  spec step = power(2, @dropped) * @unit.value()
  prove step > 0 and @leading * step <= @whole.value() * @unit.value()
  prove @homes * lot.site.weight.value() <= @homes * (weight * step)
  true
}

// The full lots get exactly their room, and the open ones share the homes that are left.
pub data Filling { full: List<Lot>, open: List<Lot>, left: Int }

// Fills the lots whose shares are above their rooms, and repeats that until none is.
//
// There are few rounds, however many land uses there are, since each but the last at least halves
// either the open weight or the homes that are above their rooms.
pub fn fill(homes: Int, take lots: List<Lot>) -> Filling {
  proved require 0 <= homes <= total_room(lots) and not lots.is_empty()

  spec last = last_round([], old lots, homes)
  claim identical(result.full[..], last.full) and identical(result.open[..], last.open)
  claim result.left == last.left and all_fit(result.left, result.open)
  claim result.left >= 0 and result.left + total_room(result.full) == homes
  claim is_permutation(result.full + result.open, old lots) and not result.open.is_empty()

  weights = lots.map(lot => lot.site.weight)
  unit = Unit.for_all(weights)
  var full = List<Lot>()
  var open = lots
  var sharing = Sharing(homes, unit, unit.count_all(weights).to_big())
  loop {
    invariant identical(last_round(full, open, sharing.homes), last)
    invariant sharing.homes <= total_room(open) and sharing.homes + total_room(full) == homes
    invariant sharing.is_among(open) and identical(sharing.unit, unit)
    invariant is_permutation(full + open, old lots) and not open.is_empty()
    decreases open.size

    proof one_round(sharing.homes, open)
    over = take_overfilled(sharing, edit open)
    if over.is_empty() { return Filling { full, open, left: sharing.homes } }

    prove 0 <= total_room(over) < sharing.homes
    filled = unit.count_all(over.map(lot => lot.site.weight))
    prove filled.value() * unit.value() == total_weight(over)
    prove (sharing.whole.value() - filled.value()) * unit.value() == total_weight(open)
    prove total_weight(open) >= 0
    prove sharing.whole.value() >= filled.value()
    left = sharing.homes - over.sum(lot => lot.room)
    sharing = Sharing(left, unit, sharing.whole.to_big().sub(filled.to_big()))
    full.append(over)
  }
}

// Removes the lots whose shares are above their rooms, and returns them.
fn take_overfilled(sharing: Sharing, edit lots: List<Lot>) -> List<Lot> {
  proved require sharing.is_among(lots)

  claim identical(result[..], over_lots(sharing.homes, old lots))
  claim identical(lots[..], other_lots(sharing.homes, old lots))

  spec all = old lots
  var over = List<Lot>(), kept = 0
  for i in 0..lots.size {
    invariant 0 <= kept <= i and lots.size == all.size and identical(lots[i..], all[i..])
    invariant identical(over[..], all[..i].filter(lot => is_over(lot, sharing.homes, all)))
    invariant identical(lots[..kept], all[..i].filter(lot => not is_over(lot, sharing.homes, all)))

    if sharing.overfills(lots[i]) {
      over.push(lots[i])
    } else {
      lots[kept] = lots[i]
      kept += 1
    }
  }

  lots.truncate(kept)
  over
}

// A round that fills some lots always leaves homes for the others.
proof fn one_round(homes: Int, lots: [Lot]) {
  require homes >= 0

  spec over = over_lots(homes, lots)
  spec others = other_lots(homes, lots)
  claim is_permutation(over + others, lots) and over.size + others.size == lots.size
  claim total_room(over) + total_room(others) == total_room(lots)
  claim total_weight(over) + total_weight(others) == total_weight(lots)
  claim if over.is_empty() {
    all_fit(homes, lots) and identical(others, lots)
  } else {
    not all_fit(homes, lots) and 0 <= total_room(over) < homes
  }

  spec whole = total_weight(lots)
  rooms_are_below_shares(over, homes, whole)
  prove 0 <= total_weight(over) <= whole
  prove homes * total_weight(over) <= homes * whole
}

proof fn rooms_are_below_shares(over: [Lot], homes: Int, whole: Int) {
  require every lot in over { homes * lot.site.weight.value() > lot.room * whole }
  claim homes * total_weight(over) >= total_room(over) * whole + over.size
}
